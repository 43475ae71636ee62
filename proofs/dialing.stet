// Lemmas for the proofs in dialing.stet.

part of dialing

proof fn all_splits_judge(readings: [Reading], written: Written, home: Plan, plans: [Plan]) {
  require are_all_splits(readings, written, home, plans)
  claim stops_short(written, home, plans)
    == any reading in readings { is_short(reading.national.bytes, reading.plan) }
  claim runs_over(written, home, plans)
    == any reading in readings { is_long(reading.national.bytes, reading.plan) }
  claim has_unknown_code(written, home, plans)
    == ((written.has_plus or starts_with_exit(written, home)) and readings.is_empty())
}
