// Terms and lemmas for the proofs in dialing.stet. A reading with no national number comes from
// digits that were cut off, and no plan allows it.

part of dialing

spec fn Reading.follows_code(self, digits: Str) -> Bool {
  @national.size == 0
    or digits.bytes == with_code(@plan, @national.bytes)
    or digits.bytes == with_code_and_prefix(@plan, @national.bytes)
}

spec fn Reading.is_sound(self, written: Written, home: Plan, plans: [Plan]) -> Bool {
  plans.has(@plan) and (@national.size == 0 or spells(written, home, @plan, @national.bytes))
}

// Whether a valid reading of this rank gives the number.
spec fn offers(readings: [Reading], rank: Rank, written: Written, number: Number) -> Bool {
  number.extension == written.extension and any reading in readings {
    reading.rank == rank
      and reading.plan.country_code == number.country_code
      and reading.national == number.national
      and is_valid(number.national.bytes, reading.plan)
  }
}

// Whether the readings include this one, as a proper one.
spec fn lists(readings: [Reading], plan: Plan, national: Str) -> Bool {
  any reading in readings {
    reading.rank == :proper and reading.plan == plan and reading.national == national
  }
}

spec fn Reading.is_split_abroad(self, digits: [u8]) -> Bool {
  rest_after(@plan.country_code.bytes, digits) == @national.bytes
    or rest_after(code_and_prefix(@plan), digits) == @national.bytes
}

// Whether the readings include this one, of either rank, if there is one.
spec fn covers(readings: [Reading], plan: Plan, rest: [u8]?) -> Bool {
  if rest is some(national) {
    any reading in readings { reading.plan == plan and reading.national.bytes == national }
  }
}

// Whether the readings are just what each opening leaves of the digits.
spec fn are_all_splits(readings: [Reading], written: Written, home: Plan, plans: [Plan]) -> Bool {
  digits = written.digits.bytes
  (every reading in readings {
    plans.has(reading.plan) and any opening in openings(written, home, reading.plan) {
      rest_after(opening, digits) == reading.national.bytes
    }
  })
    and every plan in plans {
      every opening in openings(written, home, plan) {
        covers(readings, plan, rest_after(opening, digits))
      }
    }
}

// Whether the readings offer the number at the best rank that offers any.
spec fn is_best(readings: [Reading], written: Written, number: Number) -> Bool {
  opaque
  offers(readings, :proper, written, number)
    or (offers(readings, :loose, written, number)
      and not any other: Number { offers(readings, :proper, written, other) })
}

// Whether each reading with a domestic prefix is there, and is proper just if that's in brackets.
spec fn are_ranked_abroad(
  readings: [Reading],
  digits: Str,
  written: Written,
  plans: [Plan],
) -> Bool {
  (every reading in readings {
    if reading.rank == :proper and reading.national.size > 0 {
      digits.bytes == with_code(reading.plan, reading.national.bytes)
        or brackets_prefix(written, reading.plan, reading.national.size)
    }
  })
    and every plan in plans {
      every national: Text {
        if plan.country_code.size > 0
            and digits.bytes == with_code_and_prefix(plan, national.bytes) {
          covers(readings, plan, national.bytes)
            and if brackets_prefix(written, plan, national.size) { lists(readings, plan, national) }
        }
      }
    }
}

// Whether each reading that lacks a plus sign is there, and is loose unless a prefix was lost too.
spec fn are_ranked_at_home(
  readings: [Reading],
  written: Written,
  home: Plan,
  plans: [Plan],
) -> Bool {
  (every reading in readings {
    if reading.rank == :proper and reading.national.size > 0 {
      dials_at_home(written, home, reading.plan, reading.national.bytes)
        or (lacks_plus(written, home, reading.plan, reading.national.bytes)
          and any number: Number { lost_its_prefix(written, home, plans, number) })
    }
  })
    and every plan in plans {
      every national: Text {
        if plan.country_code.size > 0 and lacks_plus(written, home, plan, national.bytes) {
          covers(readings, plan, national.bytes)
        }
      }
    }
}

// Whether the readings are just the accepted spellings, with the preferred ones ranked as proper.
spec fn are_all_readings(readings: [Reading], written: Written, home: Plan, plans: [Plan]) -> Bool {
  (every reading in readings {
    reading.is_sound(written, home, plans)
      and if reading.rank == :proper and reading.national.size > 0 {
        ranks_as_proper(written, home, plans, reading.plan, reading.national.bytes)
      }
  })
    and every plan in plans {
      every national: Text {
        (if spells(written, home, plan, national.bytes) { covers(readings, plan, national.bytes) })
          and if ranks_as_proper(written, home, plans, plan, national.bytes) {
            lists(readings, plan, national)
          }
      }
    }
}

spec fn ranks_as_proper(
  written: Written,
  home: Plan,
  plans: [Plan],
  plan: Plan,
  national: [u8],
) -> Bool {
  spells_properly(written, home, plan, national)
    or dials_bracketed(written, home, plan, national)
    or (lacks_plus(written, home, plan, national)
      and any number: Number { lost_its_prefix(written, home, plans, number) })
}

// Whether the readings say what's wrong with the digits just as the rules do.
spec fn show_misfit(readings: [Reading], written: Written, home: Plan, plans: [Plan]) -> Bool {
  is_abroad = written.has_plus or starts_with_exit(written, home)
  stops_short(written, home, plans) == (any it in readings { is_short(it.national.bytes, it.plan) })
    and runs_over(written, home, plans)
      == (any it in readings { is_long(it.national.bytes, it.plan) })
    and has_unknown_code(written, home, plans) == (is_abroad and readings.is_empty())
}

proof fn all_splits_judge(readings: [Reading], written: Written, home: Plan, plans: [Plan]) {
  require are_all_splits(readings, written, home, plans)
  claim show_misfit(readings, written, home, plans)
}

proof fn best_are_candidates(readings: [Reading], written: Written, home: Plan, plans: [Plan]) {
  require are_all_readings(readings, written, home, plans)
  claim every number: Number {
    is_best(readings, written, number) == is_candidate(written, home, plans, number)
  }

  prove every number: Number {
    offers(readings, :proper, written, number) == is_preferred(written, home, plans, number)
  }

  // With the loose ones, the readings are all the accepted spellings.
  prove every number: Number {
    (offers(readings, :proper, written, number) or offers(readings, :loose, written, number))
      == can_mean(written, home, plans, number)
  }
}

proof fn plus_readings_are_all(written: Written, home: Plan, plans: [Plan]) {
  require written.has_plus, have_clear_codes(plans)
  claim if readings_from_abroad(written.digits, written, plans) returns readings {
    show_misfit(readings, written, home, plans) and every number: Number {
      is_best(readings, written, number) == is_candidate(written, home, plans, number)
    }
  }

  if readings_from_abroad(written.digits, written, plans) returns readings {
    best_are_candidates(readings, written, home, plans)
  }
}
