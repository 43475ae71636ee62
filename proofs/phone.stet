// Lemmas for the proofs in phone.stet.

part of phone

proof fn filter_twice(
  plans: [Plan],
  first: fn(Plan) -> Bool,
  second: fn(Plan) -> Bool,
  both: fn(Plan) -> Bool,
) {
  require every plan in plans { both(plan) == (first(plan) and second(plan)) }
  claim plans.filter(first).filter(second) == plans.filter(both)
}
