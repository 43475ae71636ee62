// Lemmas for the proofs in phone.stet.

part of phone

proof fn filters_agree(plans: [Plan], first: fn(Plan) -> Bool, second: fn(Plan) -> Bool) {
  require every plan in plans { first(plan) == second(plan) }
  claim plans.filter(first) == plans.filter(second)
}
