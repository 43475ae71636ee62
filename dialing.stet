// Works out which opening digits are dialing instructions. It lists every way to split the digits
// into instructions and a national number, and keeps the ones that the plans allow.

import ./numbers { Number, Problem }
import ./plans { Plan }
import ./written { Written }

// One way to split the digits. The plan may or may not allow the national number that's left.
type Reading { plan: read Plan, national: Str }

pub fn resolve(written: Written, plans: [Plan]) -> Number fails Problem {
  if not written.has_plus { fail :unknown_country }
  readings = readings_from_abroad(written.digits, plans)
  if readings.is_empty() { fail missing_country(written.digits, plans) }
  reading = readings.first_where(it => it.plan.allows(it.national)) else fail misfit(readings)
  Number { country_code: reading.plan.country_code, national: reading.national }
}

// The digits start with a country code.
fn readings_from_abroad(digits: Str, plans: [Plan]) -> List<Reading> {
  var readings = List<Reading>()
  for plan in plans {
    national = digits.strip_prefix(plan.country_code) else continue
    readings.push(Reading { plan, national })
  }

  readings
}

// Says what's wrong with digits that should start with a country code, and don't.
fn missing_country(digits: Str, plans: [Plan]) -> Problem {
  is_cut_off = plans.any(plan => plan.country_code.starts_with(digits))
  if is_cut_off { :too_short } else { :unknown_country }
}

// Says what's wrong when no reading is allowed. Only those that start well count, so that a prefix
// isn't blamed for making a number too long.
fn misfit(readings: [Reading]) -> Problem {
  near = readings.filter(reading => reading.starts_well())
  if near.is_empty() { return :wrong_leading_digits }
  if near.all(it => it.plan.lengths.all(length => it.national.size < length)) { return :too_short }
  if near.all(it => it.plan.lengths.all(length => it.national.size > length)) { return :too_long }
  :wrong_length
}

// Whether the national number agrees with some leading digits, as far as it goes.
fn Reading.starts_well(self) -> Bool {
  @plan.leading_digits.any(it => @national.starts_with(it) or it.starts_with(@national))
}
