// Works out which opening digits are dialing instructions. It lists every way to split the digits
// into instructions and a national number, and keeps the ones that the plans allow.

part proofs/dialing

import ./numbers { Number, Problem }
import ./plans { Plan }
import ./rules {
  are_choices, are_searchable, brackets_prefix, can_mean, code_and_prefix, dials_at_home,
  dials_bracketed, has_unknown_code, have_clear_codes, is_candidate, is_dialed, is_long,
  is_plainly_international, is_preferred, is_real_choice, is_right_misfit, is_short, is_valid,
  lacks_plus, lost_its_plus, lost_its_prefix, openings, rest_after, runs_over, spells,
  spells_properly, starts_with_exit, stops_short, with_code, with_code_and_prefix,
}
import ./written { Span, Written }

// One way to split the digits. The plan may or may not allow the national number that's left.
type Reading { plan: read Plan, national: Str, rank: Rank }

// A loose reading is a common way to miswrite a number, and counts only if no proper one is
// allowed. Otherwise it would make some correctly written numbers ambiguous.
type Rank = proper | loose

pub fn resolve(written: Written, plans: [Plan], home: Plan) -> Number fails Problem {
  proved require have_clear_codes(plans) and are_searchable(plans)
  claim if succeeds { can_mean(written, home, plans, result) }
  claim if fails :ambiguous(choices) { are_choices(written, home, plans, choices) }
  claim every number: Number {
    if is_plainly_international(written) and is_dialed(written, home, plans, number) { succeeds }
  }

  claim every number: Number {
    if is_dialed(written, home, plans, number) {
      if succeeds { result == number } else { fails :ambiguous(choices) and choices.has(number) }
    }
  }

  claim every one: Number {
    every other: Number {
      if lost_its_plus(written, home, plans, one) and lost_its_prefix(written, home, plans, other) {
        fails :ambiguous(choices) and choices.has(one) and choices.has(other)
      }
    }
  }

  claim if fails problem and problem is not :ambiguous(_) {
    is_right_misfit(written, home, plans, problem)
  }

  claim every number: Number {
    is_candidate(written, home, plans, number)
      == if succeeds { result == number } else { fails :ambiguous(choices) and choices.has(number) }
  }

  // With a plus sign, the answer comes from a function that isn't told the home.
  claim if written.has_plus {
    if succeeds {
      resolve_with_plus(written, plans) == result
    } else {
      fails problem and resolve_with_plus(written, plans) fails other and other == problem
    }
  }

  if written.has_plus {
    proof plus_readings_are_all(written, home, plans)
    return resolve_with_plus(written, plans)
  }

  after_exit = after(home.exit_prefix, written.digits)
  from_abroad = if after_exit is some(digits) {
    readings_from_abroad(digits, written, plans)
  } else {
    []
  }

  at_home = readings_at_home(written, plans, home)
  readings = from_abroad + at_home
  proof best_are_candidates(readings, written, home, plans)
  if choose_best(readings, written) is some(number) { return number }
  proof all_splits_judge(
    if after_exit is none { at_home } else { from_abroad },
    written,
    home,
    plans,
  )
  fail if after_exit is none { misfit(at_home) } else { misfit_abroad(from_abroad) }
}

fn resolve_with_plus(written: Written, plans: [Plan]) -> Number fails Problem {
  proved require are_searchable(plans)

  readings = readings_from_abroad(written.digits, written, plans)
  choose_best(readings, written) else fail misfit_abroad(readings)
}

// `digits` is the end of the written digits, from where a country code should start.
fn readings_from_abroad(digits: Str, written: Written, plans: [Plan]) -> List<Reading> {
  require digits.size <= written.digits.size
  claim every reading in result { plans.has(reading.plan) and reading.follows_code(digits) }
  claim every reading in result {
    if written.bracketed.is_empty() and reading.rank == :proper and reading.national.size > 0 {
      digits.bytes == with_code(reading.plan, reading.national.bytes)
    }
  }

  claim every plan in plans {
    every national: Text {
      if plan.country_code.size > 0 and digits.bytes == with_code(plan, national.bytes) {
        lists(result, plan, national)
      }
    }
  }

  claim are_ranked_abroad(result, digits, written, plans)
  claim every reading in result { reading.is_split_abroad(digits.bytes) }
  claim every plan in plans {
    if plan.country_code.size > 0 {
      covers(result, plan, rest_after(plan.country_code.bytes, digits.bytes))
        and covers(result, plan, rest_after(code_and_prefix(plan), digits.bytes))
    }
  }

  var readings = List<Reading>()
  for plan in plans {
    after_code = after(plan.country_code, digits) else continue
    readings.push(Reading { plan, national: after_code, rank: :proper })

    // In +44 (0)20 7946 0958, the brackets say that the 0 may be a prefix.
    national = after(plan.domestic_prefix, after_code) else continue
    size = written.digits.size
    prefix = Span { start: size - after_code.size, end: size - national.size }
    readings.push(Reading {
      plan,
      national,
      rank: if written.bracketed.has(prefix) { :proper } else { :loose },
    })
  }

  readings
}

// A domestic call reaches every region that shares the home's country code.
fn readings_at_home(written: Written, plans: [Plan], home: Plan) -> List<Reading> {
  require not written.has_plus
  proved require are_searchable(plans)
  claim every reading in result { reading.is_sound(written, home, plans) }
  claim every plan in plans {
    every national: Text {
      if dials_at_home(written, home, plan, national.bytes) { lists(result, plan, national) }
    }
  }

  claim if any number: Number { lost_its_prefix(written, home, plans, number) } {
    every plan in plans {
      every national: Text {
        if plan.country_code.size > 0 and lacks_plus(written, home, plan, national.bytes) {
          lists(result, plan, national)
        }
      }
    }
  }

  claim are_ranked_at_home(result, written, home, plans)
  claim if have_clear_codes(plans) and not starts_with_exit(written, home) {
    are_all_splits(result, written, home, plans)
  }

  digits = written.digits
  var readings = List<Reading>(), is_valid_as_is = false
  for at, plan in plans {
    invariant every done in plans[..at] {
      every national: Text {
        if done.country_code.size > 0 and lacks_plus(written, home, done, national.bytes) {
          any reading in readings { reading.plan == done and reading.national == national }
        }
      }
    }

    invariant every reading in readings {
      national = reading.national.bytes
      national.size == 0 or match reading.rank {
        :proper => dials_at_home(written, home, reading.plan, national)
        :loose => lacks_plus(written, home, reading.plan, national)
      }
    }

    if plan.country_code != home.country_code { continue }
    if plan.allows(digits) { is_valid_as_is = true }

    // The exchange would send a call that starts with the exit prefix abroad.
    stays_home = not home.is_exit(digits)
    if stays_home and after(home.domestic_prefix, digits) is some(national) {
      readings.push(Reading { plan, national, rank: :proper })
    }

    // A domestic prefix may have been left off, as when a spreadsheet drops an opening zero.
    if stays_home or not home.domestic_prefix.is_empty() {
      readings.push(Reading { plan, national: digits, rank: :proper })
    }

    // Spreadsheets drop a plus sign too.
    after_code = after(plan.country_code, digits) else continue
    readings.push(Reading { plan, national: after_code, rank: :loose })
    national = after(plan.domestic_prefix, after_code) else continue
    readings.push(Reading { plan, national, rank: :loose })
  }

  // Digits that may have lost a domestic prefix could as well have lost a plus sign, so neither
  // reading outranks the other. In a home with no such prefix, they've lost nothing.
  if is_valid_as_is and not home.domestic_prefix.is_empty() {
    prove lost_its_prefix(written, home, plans, Number {
      country_code: home.country_code,
      national: digits,
      extension: written.extension,
    })

    return readings.map(reading => Reading { ..reading, rank: :proper })
  }

  readings
}

// Returns the digits that follow a prefix or a code, or none if they don't start with it or the
// plan has none. Digits that stop partway through it have nothing after it, and so are too short.
fn after(opening: Str, digits: Str) -> Str? {
  from digits
  claim if result is some(rest) {
    rest.is_empty() or digits.bytes == opening.bytes + rest.bytes
  }

  claim if result is some(rest) {
    opening.size > 0 and rest_after(opening.bytes, digits.bytes) == rest.bytes
  } else {
    opening.size == 0 or rest_after(opening.bytes, digits.bytes) is none
  }

  claim if result is some(rest) { rest.size <= digits.size }
  claim every rest: Text {
    if opening.size > 0 and digits.bytes == opening.bytes + rest.bytes { result == rest[..] }
  }

  if opening.is_empty() { return none }
  if opening.starts_with(digits) { "" } else { digits.strip_prefix(opening) }
}

fn choose_best(readings: [Reading], written: Written) -> Number? fails Problem {
  proved require every reading in readings { reading.plan.leading_digits.is_sorted() }
  claim every number: Number {
    is_best(readings, written, number)
      == if succeeds { result == number } else { fails :ambiguous(choices) and choices.has(number) }
  }

  choose(readings, :proper, written) else choose(readings, :loose, written)
}

// Returns the one number of this rank that the plans allow, or none if they allow none.
fn choose(readings: [Reading], rank: Rank, written: Written) -> Number? fails Problem {
  proved require every reading in readings { reading.plan.leading_digits.is_sorted() }
  claim if succeeds and result is some(number) { offers(readings, rank, written, number) }

  // It follows that the first two choices differ, but saying so gives the prover two to compare.
  // It needs them to show that a number with a plus sign and no brackets is never ambiguous.
  claim if fails {
    fails :ambiguous(choices)
      and is_real_choice(choices)
      and choices[0] != choices[1]
      and every number in choices { offers(readings, rank, written, number) }
  }

  claim every number: Number {
    if offers(readings, rank, written, number) {
      if succeeds { result == number } else { fails :ambiguous(choices) and choices.has(number) }
    }
  }

  var allowed = List<Number>()
  for reading in readings {
    if reading.rank == rank and reading.plan.allows(reading.national) {
      allowed.push_unique(reading.number(written))
    }
  }

  if allowed.size > 1 { fail :ambiguous(allowed) }
  allowed.first()
}

fn Reading.number(self, written: Written) -> Number {
  Number { country_code: @plan.country_code, national: @national, extension: written.extension }
}

fn misfit_abroad(readings: [Reading]) -> Problem {
  if readings.is_empty() { :unknown_country } else { misfit(readings) }
}

// Says what's wrong when no reading is allowed. Only those that start well count, so that a prefix
// isn't blamed for making a number too long.
fn misfit(readings: [Reading]) -> Problem {
  claim result is :too_short | :too_long | :wrong_length | :wrong_leading_digits
  claim (result is :too_short | :wrong_length)
    == any reading in readings { is_short(reading.national.bytes, reading.plan) }
  claim (result is :too_long | :wrong_length)
    == any reading in readings { is_long(reading.national.bytes, reading.plan) }

  falls_short = readings.any(it => it.national.is_empty() or it.plan.allows_longer(it.national))
  runs_long = readings.any(it => it.plan.allows_shorter(it.national))
  match (falls_short, runs_long) {
    (true, true) => :wrong_length
    (true, false) => :too_short
    (false, true) => :too_long
    (false, false) => :wrong_leading_digits
  }
}
