// The terms that the claims use. They say how a number is written out, where the code says how to
// take one apart, and they call none of that code.

import ./numbers { Number, Problem }
import ./plans { Plan, PlanError }
import ./written { Written }

// No country code is empty, or is the start of another.
pub spec fn have_clear_codes(plans: [Plan]) -> Bool {
  every plan in plans {
    plan.country_code.size > 0 and every other in plans {
      if other.country_code.bytes.is_prefix_of(plan.country_code.bytes) {
        other.country_code == plan.country_code
      }
    }
  }
}

pub spec fn are_searchable(plans: [Plan]) -> Bool {
  every plan in plans { plan.leading_digits.is_sorted() }
}

// Whether they differ only in the order of their leading digits.
pub spec fn is_same_plan(a: Plan, b: Plan) -> Bool {
  a.region == b.region
    and a.country_code == b.country_code
    and a.exit_prefix == b.exit_prefix
    and a.domestic_prefix == b.domestic_prefix
    and is_permutation(a.leading_digits, b.leading_digits)
    and a.lengths == b.lengths
}

// Whether the plans are ones that a reader has to accept.
pub spec fn are_sound(plans: [Plan]) -> Bool {
  have_clear_codes(plans) and every at, plan in plans {
    has_sound_code(plan)
      and are_digits(plan.exit_prefix.bytes)
      and has_sound_domestic_prefix(plan)
      and has_sound_leading_digits(plan)
      and has_sound_lengths(plan)
      and every earlier in plans[..at] { earlier.region != plan.region }
  }
}

// Whether the plans really have the fault that the error names.
pub spec fn have_fault(plans: [Plan], error: PlanError) -> Bool {
  match error {
    :bad_country_code(region) => any plan in plans {
      plan.region == region and not has_sound_code(plan)
    }
    :bad_exit_prefix(region) => any plan in plans {
      plan.region == region and not are_digits(plan.exit_prefix.bytes)
    }
    :bad_domestic_prefix(region) => any plan in plans {
      plan.region == region and not has_sound_domestic_prefix(plan)
    }
    :bad_leading_digits(region) => any plan in plans {
      plan.region == region and not has_sound_leading_digits(plan)
    }
    :bad_lengths(region) => any plan in plans {
      plan.region == region and not has_sound_lengths(plan)
    }
    :repeated_region(region) => any at, plan in plans {
      plan.region == region and any earlier in plans[..at] { earlier.region == region }
    }
    :overlapping_codes(shorter, longer) => any plan in plans {
      plan.region == longer and any other in plans {
        other.region == shorter
          and other.country_code != plan.country_code
          and other.country_code.bytes.is_prefix_of(plan.country_code.bytes)
      }
    }
    :unknown_home(region) => every plan in plans { plan.region != region }
    :bad_label(_) | :bad_area_code(_) => false
  }
}

spec fn has_sound_code(plan: Plan) -> Bool {
  code = plan.country_code.bytes
  code.size > 0 and code[0] != '0' and are_digits(code)
}

spec fn has_sound_domestic_prefix(plan: Plan) -> Bool {
  are_digits(plan.domestic_prefix.bytes)
    and not (plan.exit_prefix.size > 0
      and plan.exit_prefix.bytes.is_prefix_of(plan.domestic_prefix.bytes))
}

// The leading digits aren't blamed for failing to fit in lengths that are themselves at fault.
spec fn has_sound_leading_digits(plan: Plan) -> Bool {
  plan.leading_digits.size > 0 and every leading in plan.leading_digits {
    leading.size > 0
      and are_digits(leading.bytes)
      and if has_sound_lengths(plan) {
        any length in plan.lengths { leading.size <= length }
      }
  }
}

spec fn has_sound_lengths(plan: Plan) -> Bool {
  plan.lengths.size > 0 and every length in plan.lengths { length >= 1 }
}

pub spec fn are_digits(bytes: [u8]) -> Bool {
  every byte in bytes { '0' <= byte <= '9' }
}

pub spec fn is_valid(national: [u8], plan: Plan) -> Bool {
  national.size > 0
    and plan.lengths.has(national.size)
    and any leading in plan.leading_digits { leading.bytes.is_prefix_of(national) }
}

// Whether it's one or more digits, and the plan allows a longer number that starts with them.
pub spec fn can_be_area_code(code: [u8], plan: Plan) -> Bool {
  code.size > 0 and are_digits(code) and is_short(code, plan)
}

pub spec fn is_in_any_plan(plans: [Plan], number: Number) -> Bool {
  any plan in plans { is_in_plan(plan, number) }
}

// A national number after its country code, as in 44 20 7946 0958.
pub spec fn with_code(plan: Plan, national: [u8]) -> [u8] { plan.country_code.bytes + national }

// The same with the domestic prefix between them, as in 44 0 20 7946 0958.
pub spec fn with_code_and_prefix(plan: Plan, national: [u8]) -> [u8] {
  with_code(plan, plan.domestic_prefix.bytes + national)
}

// Just the country code and the domestic prefix, as in 44 0.
pub spec fn code_and_prefix(plan: Plan) -> [u8] { with_code(plan, plan.domestic_prefix.bytes) }

// Whether the digits are a correct way to dial a national number of this plan from home.
pub spec fn spells_properly(written: Written, home: Plan, plan: Plan, national: [u8]) -> Bool {
  dials_abroad(written, home, with_code(plan, national))
    or dials_at_home(written, home, plan, national)
}

pub spec fn dials_at_home(written: Written, home: Plan, plan: Plan, national: [u8]) -> Bool {
  digits = written.digits.bytes
  goes_abroad = home.exit_prefix.size > 0 and home.exit_prefix.bytes.is_prefix_of(digits)
  is_domestic = digits == home.domestic_prefix.bytes + national and not goes_abroad
  (is_in_home_country(written, home, plan) and is_domestic)
    or lacks_prefix(written, home, plan, national)
}

// Whether the digits are the national number alone, in a home that has a domestic prefix.
pub spec fn lacks_prefix(written: Written, home: Plan, plan: Plan, national: [u8]) -> Bool {
  is_in_home_country(written, home, plan)
    and home.domestic_prefix.size > 0
    and written.digits.bytes == national
}

// Whether the digits are the home's country code, perhaps a domestic prefix, and the number.
pub spec fn lacks_plus(written: Written, home: Plan, plan: Plan, national: [u8]) -> Bool {
  digits = written.digits.bytes
  is_in_home_country(written, home, plan)
    and (digits == with_code(plan, national) or digits == with_code_and_prefix(plan, national))
}

// Whether the digits are any way that's accepted to write it. They're always the whole national
// number, after nothing but a country code and prefixes from the plans.
pub spec fn spells(written: Written, home: Plan, plan: Plan, national: [u8]) -> Bool {
  spells_properly(written, home, plan, national)
    or dials_abroad(written, home, with_code_and_prefix(plan, national))
    or lacks_plus(written, home, plan, national)
}

// Whether it's a plus sign or the exit prefix, and then `rest`.
pub spec fn dials_abroad(written: Written, home: Plan, rest: [u8]) -> Bool {
  if written.has_plus {
    written.digits.bytes == rest
  } else {
    home.exit_prefix.size > 0 and written.digits.bytes == home.exit_prefix.bytes + rest
  }
}

// Whether it's a call abroad with the domestic prefix in brackets, as in +44 (0)20 7946 0958.
pub spec fn dials_bracketed(written: Written, home: Plan, plan: Plan, national: [u8]) -> Bool {
  dials_abroad(written, home, with_code_and_prefix(plan, national))
    and brackets_prefix(written, plan, national.size)
}

// Whether brackets hold just as many digits as the domestic prefix, before the national number.
pub spec fn brackets_prefix(written: Written, plan: Plan, national_size: Int) -> Bool {
  any span in written.bracketed {
    span.start + plan.domestic_prefix.size == span.end
      and span.end + national_size == written.digits.size
  }
}

pub spec fn is_plainly_international(written: Written) -> Bool {
  written.has_plus and written.bracketed.is_empty()
}

pub spec fn is_in_home_country(written: Written, home: Plan, plan: Plan) -> Bool {
  not written.has_plus and plan.country_code == home.country_code
}

// Whether a number has the extension that's written, and is valid by a plan that passes the test.
// The five terms below differ only in that test, which says how the national number is spelled.
spec fn is_valid_where(
  written: Written,
  plans: [Plan],
  number: Number,
  is_spelled: fn(Plan, [u8]) -> Bool,
) -> Bool {
  number.extension == written.extension and any plan in plans {
    plan.country_code == number.country_code
      and is_valid(number.national.bytes, plan)
      and is_spelled(plan, number.national.bytes)
  }
}

// Whether a number is valid, and is one that the writer could have meant.
pub spec fn can_mean(written: Written, home: Plan, plans: [Plan], number: Number) -> Bool {
  is_valid_where(written, plans, number, (plan, it) => spells(written, home, plan, it))
}

// Whether a number is valid, and is written in one of the correct ways to dial it.
pub spec fn is_dialed(written: Written, home: Plan, plans: [Plan], number: Number) -> Bool {
  is_valid_where(written, plans, number, (plan, it) => spells_properly(written, home, plan, it))
}

// Whether a number is valid, and is written without the domestic prefix that the home has.
pub spec fn lost_its_prefix(written: Written, home: Plan, plans: [Plan], number: Number) -> Bool {
  is_valid_where(written, plans, number, (plan, it) => lacks_prefix(written, home, plan, it))
}

// Whether a number is valid, and is written with the home's country code but no plus sign.
pub spec fn lost_its_plus(written: Written, home: Plan, plans: [Plan], number: Number) -> Bool {
  is_valid_where(written, plans, number, (plan, it) => lacks_plus(written, home, plan, it))
}

// Whether a number is valid, and is dialed from abroad with its domestic prefix in brackets.
spec fn has_bracketed_prefix(written: Written, home: Plan, plans: [Plan], number: Number) -> Bool {
  is_valid_where(written, plans, number, (plan, it) => dials_bracketed(written, home, plan, it))
}

// Whether a number is valid in the home region, and is written without the area code that was
// supplied. A plus sign or a prefix says that nothing was left off.
pub spec fn lost_its_area_code(
  written: Written,
  home: Plan,
  area_code: Text?,
  number: Number,
) -> Bool {
  code = area_code else return false
  digits = written.digits.bytes
  not written.has_plus
    and digits.size > 0
    and not (home.exit_prefix.size > 0 and home.exit_prefix.bytes.is_prefix_of(digits))
    and not (home.domestic_prefix.size > 0 and home.domestic_prefix.bytes.is_prefix_of(digits))
    and number.country_code == home.country_code
    and number.national.bytes == code.bytes + digits
    and number.extension == written.extension
    and is_valid(number.national.bytes, home)
}

// Whether a number is written in a way that ranks with the correct ones.
pub spec fn is_preferred(written: Written, home: Plan, plans: [Plan], number: Number) -> Bool {
  is_dialed(written, home, plans, number)
    or has_bracketed_prefix(written, home, plans, number)
    or (lost_its_plus(written, home, plans, number)
      and any other: Number { lost_its_prefix(written, home, plans, other) })
}

// Whether a number has to be the answer, or one of the choices. A loose spelling counts only if no
// preferred one fits.
pub spec fn is_candidate(written: Written, home: Plan, plans: [Plan], number: Number) -> Bool {
  opaque
  is_preferred(written, home, plans, number)
    or (can_mean(written, home, plans, number)
      and not any other: Number { is_preferred(written, home, plans, other) })
}

// Whether there's a real choice to make, among numbers that the writer could have meant.
pub spec fn are_choices(written: Written, home: Plan, plans: [Plan], choices: [Number]) -> Bool {
  is_real_choice(choices) and every number in choices { can_mean(written, home, plans, number) }
}

pub spec fn is_real_choice(choices: [Number]) -> Bool {
  choices.size >= 2 and has_no_repeats(choices)
}

pub spec fn has_no_repeats(numbers: [Number]) -> Bool {
  every at, number in numbers { not numbers[..at].has(number) }
}

// Whether a problem is the one to report for digits that spell no valid number.
pub spec fn is_right_misfit(written: Written, home: Plan, plans: [Plan], problem: Problem) -> Bool {
  short = stops_short(written, home, plans)
  long = runs_over(written, home, plans)
  match problem {
    :too_short => short and not long
    :too_long => long and not short
    :wrong_length => short and long
    :wrong_leading_digits => not (short or long or has_unknown_code(written, home, plans))
    :unknown_country => not (short or long) and has_unknown_code(written, home, plans)
    :ambiguous(_) | :unexpected(_) | :unclear_extension | :unclear_boundary => false
  }
}

// Whether it's a call abroad whose digits start like no plan's country code.
pub spec fn has_unknown_code(written: Written, home: Plan, plans: [Plan]) -> Bool {
  (written.has_plus or starts_with_exit(written, home)) and every plan in plans {
    every opening in openings(written, home, plan) {
      rest_after(opening, written.digits.bytes) is none
    }
  }
}

// Whether the digits stop before a valid number's spelling does.
pub spec fn stops_short(written: Written, home: Plan, plans: [Plan]) -> Bool {
  any plan in plans {
    any opening in openings(written, home, plan) {
      is_short(rest_after(opening, written.digits.bytes), plan)
    }
  }
}

// Whether the digits go on after a valid number's spelling has ended.
pub spec fn runs_over(written: Written, home: Plan, plans: [Plan]) -> Bool {
  any plan in plans {
    any opening in openings(written, home, plan) {
      is_long(rest_after(opening, written.digits.bytes), plan)
    }
  }
}

// What may come before a national number of this plan. Digits that start out as a call abroad are
// only judged as one.
pub spec fn openings(written: Written, home: Plan, plan: Plan) -> [[u8]] {
  code = plan.country_code.bytes
  exit = home.exit_prefix.bytes
  if written.has_plus { return [code, code_and_prefix(plan)] }
  if starts_with_exit(written, home) { return [exit + code, exit + code_and_prefix(plan)] }
  if plan.country_code != home.country_code { return [] }
  [[], home.domestic_prefix.bytes, code, code_and_prefix(plan)]
}

// Whether the digits start with the home's exit prefix, as far as they go.
pub spec fn starts_with_exit(written: Written, home: Plan) -> Bool {
  home.exit_prefix.size > 0 and rest_after(home.exit_prefix.bytes, written.digits.bytes) is not none
}

// What follows an opening, which is nothing if the digits stop partway through it.
pub spec fn rest_after(opening: [u8], digits: [u8]) -> [u8]? {
  opaque
  if opening.is_prefix_of(digits) { return digits[opening.size..] }
  if digits.is_prefix_of(opening) { return [] }
  none
}

// Taking off two openings in turn is the same as taking off both at once.
pub proof fn rest_after_both(first: [u8], second: [u8], digits: [u8]) {
  about rest_after(first + second, digits)
  claim rest_after(first + second, digits)
    == if rest_after(first, digits) is some(rest) { rest_after(second, rest) } else { none }
}

// Any number of digits, since a plan's lengths have no limit.
pub spec data Digits { bytes: List<u8> }

pub spec fn is_short(rest: [u8]?, plan: Plan) -> Bool {
  opaque
  rest is some(national)
    and (national.size == 0 or any more: Digits {
      more.bytes.size > 0 and is_valid(national + more.bytes, plan)
    })
}

pub spec fn is_long(rest: [u8]?, plan: Plan) -> Bool {
  opaque
  rest is some(national) and any size in 0..national.size { is_valid(national[..size], plan) }
}

// Whether a plan allows a number, and no other that does has longer leading digits for it.
pub spec fn owns(plans: [Plan], plan: Plan, number: Number) -> Bool {
  national = number.national.bytes
  is_in_plan(plan, number) and every other in plans {
    if is_in_plan(other, number) {
      every theirs in other.leading_digits {
        if theirs.bytes.is_prefix_of(national) {
          any ours in plan.leading_digits {
            ours.bytes.is_prefix_of(national) and ours.size >= theirs.size
          }
        }
      }
    }
  }
}

// A caller can put any text in a Number, and a plan's lengths count only digits.
spec fn is_in_plan(plan: Plan, number: Number) -> Bool {
  national = number.national.bytes
  plan.country_code == number.country_code and are_digits(national) and is_valid(national, plan)
}
