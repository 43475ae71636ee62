// Reads phone numbers as people write them, by numbering plans that the caller supplies.

pub module

// Contact lists hold anything, and one odd entry mustn't end the caller's program.
must not panic

part proofs/phone

import ./entries
import ./field_rules { digits_of_entries, is_just, is_valid_outcome }
import ./fields
import ./labels { Labels }
import ./local_numbers { resolve_with_local }
import ./numbers
import ./plans { check, is_digits, leading_digits_start_numbers }
import ./rules {
  are_searchable, are_sound, can_be_area_code, can_mean, have_clear_codes, have_fault, is_candidate,
  is_dialed, is_in_any_plan, is_plainly_international, is_real_choice, is_right_misfit, is_short,
  is_valid, lost_its_area_code, lost_its_plus, lost_its_prefix, owns,
}
import ./text_rules {
  can_be_label, digits_of, has_break_among_digits, is_plain, is_plus, is_whole_decimal,
}
import ./written { Written, plain_text_is_scanned, scan }

pub type Plan = plans.Plan
pub type PlanError = plans.PlanError
pub type Number = numbers.Number
pub type Problem = numbers.Problem
pub type Entry = entries.Entry
pub type Outcome = entries.Outcome

// Reads the numbers that people write in one home region.
pub type Reader {
  internal readonly plans: List<Plan>,
  internal readonly home: Plan,
  internal readonly area_code: Text?,
  internal readonly labels: Labels,
}
  claim have_clear_codes(@plans) and are_searchable(@plans) and @plans.has(@home)
  claim if @area_code is some(code) { can_be_area_code(code.bytes, @home) }

// `home` is the region of one of the plans. `labels` are the words that `parse_field` sets aside.
// `area_code` is written as it starts a national number, so London's is 20.
pub fn Reader.new(plans: [Plan], home: Str, labels: [Text] = [], area_code: Str? = none) -> Reader
    fails PlanError {
  spec has_sound_home = any plan in plans {
    plan.region == home and if area_code is some(code) { can_be_area_code(code.bytes, plan) }
  }

  // What's sound is always accepted, and a refusal names a fault that's really there.
  claim succeeds
    == (are_sound(plans) and has_sound_home and labels.all(label => can_be_label(label)))
  claim if fails error and error is not :bad_label(_) | :bad_area_code(_) {
    have_fault(plans, error)
  }

  claim if fails :bad_label(label) { labels.has(label) and not can_be_label(label) }
  claim if fails :bad_area_code(code) { area_code == code[..] and not has_sound_home }
  claim if fails :unknown_home(region) { region == home }
  claim if succeeds { result.plans == plans.map(plan => plan.sorted()) }
  claim if succeeds { result.plans.has(result.home) and result.home.region == home }

  claim if succeeds { result.area_code == area_code }

  // Each entry of a plan's leading digits is a valid number, or the start of one.
  claim if succeeds {
    every plan in plans {
      every leading in plan.leading_digits {
        is_valid(leading.bytes, plan) or is_short(leading.bytes, plan)
      }
    }
  }

  check(plans)
  proof leading_digits_start_numbers(plans)
  home_plan = plans.first_where(plan => plan.region == home) else fail :unknown_home(home)
  if area_code is some(code) and not home_plan.allows_area_code(code) { fail :bad_area_code(code) }
  Reader {
    plans: plans.map(plan => plan.sorted()),
    home: home_plan.sorted(),
    area_code,
    labels: Labels.new(labels),
  }
}

// Returns the one number that the text can mean, or fails and says why there isn't just one.
pub fn Reader.parse(self, text: Str) -> Number fails Problem {
  claim terminates
  claim if scan(text) fails problem { fails reported and reported == problem }

  // The number is valid, and only dialing instructions were taken off it, or the area code put on.
  claim if succeeds { @accepts(scan(text), result) }

  // A number that's dialed correctly is never refused, and never taken for another.
  claim every number: Number {
    if scan(text) returns written and is_dialed(written, @home, @plans, number) {
      if succeeds { result == number } else { fails :ambiguous(choices) and choices.has(number) }
    }
  }

  // If the text is one number that lost its plus sign, and another that lost its domestic prefix,
  // both are shown and neither is picked.
  claim every one: Number {
    every other: Number {
      if scan(text) returns written
          and lost_its_plus(written, @home, @plans, one)
          and lost_its_prefix(written, @home, @plans, other) {
        fails :ambiguous(choices) and choices.has(one) and choices.has(other)
      }
    }
  }

  // Whatever the plans are, each valid number has a spelling that isn't ambiguous.
  claim every number: Number {
    if scan(text) returns written
        and is_plainly_international(written)
        and is_dialed(written, @home, @plans, number) {
      succeeds
    }
  }

  claim if fails :ambiguous(choices) {
    scan(text) returns written
      and is_real_choice(choices)
      and every number in choices { @accepts(written, number) }
  }

  // The answer, or the choices, are just the candidates and any local reading. So +44 (0)20 and
  // +44 020 are never refused, and a loose spelling never makes a correct full one ambiguous.
  claim every number: Number {
    if scan(text) returns written {
      (is_candidate(written, @home, @plans, number) or @is_local(written, number))
        == if succeeds {
          result == number
        } else {
          fails :ambiguous(choices) and choices.has(number)
        }
    }
  }

  // Too short and too long are told the right way round, and so is every other misfit.
  claim if scan(text) returns written and fails problem and problem is not :ambiguous(_) {
    is_right_misfit(written, @home, @plans, problem)
  }

  resolve_with_local(self, scan(text))
}

// Reads a contact's whole phone field, and returns its entries in the order written. Each has a
// number or a problem, so a bad one doesn't spoil the others.
pub fn Reader.parse_field(self, text: Str) -> List<Entry> {
  claim terminates

  // Every digit is in the text of just one entry, in order.
  claim digits_of_entries(result) == digits_of(text.char_list())

  // A single number stays that number, unless a slash leaves it unclear.
  claim if @parse(text) returns number { is_just(result, number, text.char_list()) }

  // No entry has a number that the plans don't allow.
  claim every entry in result { is_valid_outcome(@plans, entry.outcome) }

  fields.entries_of(self, text)
}

// Returns the regions that a number belongs to, in the order of their plans. Where several plans
// allow it, the longest leading digits win, so a plan can carve its area codes out of another's.
pub fn Reader.regions(self, number: Number) -> List<Text> {
  claim result == @plans.filter(plan => owns(@plans, plan, number)).map(plan => plan.region)
  claim result.is_empty() == not is_in_any_plan(@plans, number)

  // The caller may have built the number, and put anything in it.
  if not is_digits(number.national) { return [] }

  var regions = List<Text>(), longest = 0
  for at, plan in @plans {
    invariant regions
      == @plans[..at].filter(done => done.match_size(number) == longest).map(done => done.region)
    invariant every done in @plans[..at] { (done.match_size(number) else 0) <= longest }
    invariant longest == 0 or any done in @plans[..at] { done.match_size(number) == longest }

    size = plan.match_size(number) else continue
    if size > longest {
      regions.clear()
      longest = size
    }

    if size == longest { regions.push(plan.region) }
  }

  proof longest_matches_own(@plans, number, longest)
  regions
}

// Whether the number is the local reading of what's written.
internal spec fn Reader.is_local(self, written: Written, number: Number) -> Bool {
  lost_its_area_code(written, @home, @area_code, number)
}

// Whether the number is valid, and is written in full or as a local number.
internal spec fn Reader.accepts(self, written: Written, number: Number) -> Bool {
  can_mean(written, @home, @plans, number) or @is_local(written, number)
}

// Two correct spellings of a number give equal values, even to readers with different homes.
pub proof fn spellings_agree(a: Reader, a_text: Str, b: Reader, b_text: Str, number: Number) {
  require scan(a_text) returns written and is_dialed(written, a.home, a.plans, number)
  require scan(b_text) returns written and is_dialed(written, b.home, b.plans, number)
  claim if a.parse(a_text) returns first and b.parse(b_text) returns second { first == second }
}

// Text with a plus sign gives the same number, or the same problem, in every home.
pub proof fn plus_sign_ignores_home(a: Reader, b: Reader, text: Str) {
  require a.plans == b.plans
  require any c in text.char_list() { is_plus(c) }
  claim if a.parse(text) returns number { b.parse(text) == number }
  claim if a.parse(text) fails problem { b.parse(text) fails other and other == problem }
}

// A number that's given for local text is the one that a plus sign, the country code, the area code
// and the same digits give, in any home.
pub proof fn local_number_equals_full(a: Reader, local_text: Str, b: Reader, full_text: Str) {
  require a.plans == b.plans
  require scan(local_text) returns local
    and scan(full_text) returns full
    and a.area_code is some(area_code)
    and (any number: Number { a.is_local(local, number) })
    and is_plainly_international(full)
    and full.digits.bytes == a.home.country_code.bytes + (area_code.bytes + local.digits.bytes)
    and full.extension == local.extension

  claim if a.parse(local_text) returns number { b.parse(full_text) == number }
}

// Text that has no local reading gives the same number, or the same problem, as with no area code.
pub proof fn other_text_ignores_area_code(a: Reader, without: Reader, text: Str) {
  require a.plans == without.plans, a.home == without.home, without.area_code is none
  require if scan(text) returns written {
    not any number: Number { a.is_local(written, number) }
  }

  claim if without.parse(text) returns number { a.parse(text) == number }
  claim if without.parse(text) fails problem { a.parse(text) fails other and other == problem }
}

// Supplying an area code never turns a number into another one, or hides one of the choices.
pub proof fn area_code_hides_no_number(a: Reader, without: Reader, text: Str) {
  require a.plans == without.plans, a.home == without.home, without.area_code is none
  claim if without.parse(text) returns number {
    (a.parse(text) returns same and same == number)
      or (a.parse(text) fails :ambiguous(choices) and choices.has(number))
  }

  claim if without.parse(text) fails :ambiguous(before) {
    a.parse(text) fails :ambiguous(choices) and every number in before { choices.has(number) }
  }
}

// From the text to the answer: a plus sign and then a valid number's digits, spaced in any way,
// always give that number, unless they span cells or lines, or look like a spreadsheet's decimal.
pub proof fn plain_text_is_read(reader: Reader, text: Str, number: Number) {
  require is_plain(text.char_list())
  require not has_break_among_digits(text.char_list()), not is_whole_decimal(text.char_list())
  require digits_of(text.char_list()) == number.country_code.bytes + number.national.bytes
  require is_in_any_plan(reader.plans, number) and number.extension is none

  claim reader.parse(text) == number

  plain_text_is_scanned(text)
}
