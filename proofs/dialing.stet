// Lemmas for the proofs in dialing.stet.

part of dialing

// Whether the readings say what's wrong with the digits just as the rules do.
spec fn show_misfit(readings: [Reading], written: Written, home: Plan, plans: [Plan]) -> Bool {
  is_abroad = written.has_plus or starts_with_exit(written, home)
  stops_short(written, home, plans) == (any it in readings { is_short(it.national.bytes, it.plan) })
    and runs_over(written, home, plans)
      == (any it in readings { is_long(it.national.bytes, it.plan) })
    and has_unknown_code(written, home, plans) == (is_abroad and readings.is_empty())
}

proof fn all_splits_judge(readings: [Reading], written: Written, home: Plan, plans: [Plan]) {
  require are_all_splits(readings, written, home, plans)
  claim show_misfit(readings, written, home, plans)
}

proof fn best_are_candidates(readings: [Reading], written: Written, home: Plan, plans: [Plan]) {
  require are_all_readings(readings, written, home, plans)
  claim every number: Number {
    is_best(readings, written, number) == is_candidate(written, home, plans, number)
  }

  prove every number: Number {
    offers(readings, :proper, written, number) == is_preferred(written, home, plans, number)
  }

  // With the loose ones, the readings are all the accepted spellings.
  prove every number: Number {
    (offers(readings, :proper, written, number) or offers(readings, :loose, written, number))
      == can_mean(written, home, plans, number)
  }
}

proof fn plus_readings_are_all(written: Written, home: Plan, plans: [Plan]) {
  require written.has_plus, have_clear_codes(plans)
  claim if readings_from_abroad(written.digits, written, plans) returns readings {
    show_misfit(readings, written, home, plans) and every number: Number {
      is_best(readings, written, number) == is_candidate(written, home, plans, number)
    }
  }

  if readings_from_abroad(written.digits, written, plans) returns readings {
    best_are_candidates(readings, written, home, plans)
  }
}
