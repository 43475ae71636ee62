// Lemmas for the proofs in phone.stet.

part of phone

proof fn longest_matches_own(plans: [Plan], number: Number, longest: Int) {
  require are_searchable(plans)
  require every plan in plans {
    (plan.match_size(number) == longest) == owns(plans, plan, number)
  }

  claim plans.filter(plan => plan.match_size(number) == longest)
    == plans.filter(plan => owns(plans, plan, number))
}
