// The terms that the claims use. They say how a number is written out, where the code says how to
// take one apart, and they call none of that code.

import unicode
import ./numbers { Number }
import ./plans { Plan, PlanError }
import ./written { Span, Written }

// No country code is empty, or is the start of another.
pub spec fn have_clear_codes(plans: [Plan]) -> Bool {
  every plan in plans {
    plan.country_code.size > 0 and every other in plans {
      if other.country_code.bytes.is_prefix_of(plan.country_code.bytes) {
        other.country_code == plan.country_code
      }
    }
  }
}

// Whether the plans are ones that a reader has to accept.
pub spec fn are_sound(plans: [Plan]) -> Bool {
  have_clear_codes(plans) and every at, plan in plans {
    has_sound_code(plan)
      and are_digits(plan.exit_prefix.bytes)
      and has_sound_domestic_prefix(plan)
      and has_sound_leading_digits(plan)
      and has_sound_lengths(plan)
      and every earlier in plans[..at] { earlier.region != plan.region }
  }
}

// Whether the plans really have the fault that the error names.
pub spec fn have_fault(plans: [Plan], error: PlanError) -> Bool {
  match error {
    :bad_country_code(region) => any plan in plans {
      plan.region == region and not has_sound_code(plan)
    }
    :bad_exit_prefix(region) => any plan in plans {
      plan.region == region and not are_digits(plan.exit_prefix.bytes)
    }
    :bad_domestic_prefix(region) => any plan in plans {
      plan.region == region and not has_sound_domestic_prefix(plan)
    }
    :bad_leading_digits(region) => any plan in plans {
      plan.region == region and not has_sound_leading_digits(plan)
    }
    :bad_lengths(region) => any plan in plans {
      plan.region == region and not has_sound_lengths(plan)
    }
    :repeated_region(region) => any at, plan in plans {
      plan.region == region and any earlier in plans[..at] { earlier.region == region }
    }
    :overlapping_codes(shorter, longer) => any plan in plans {
      plan.region == longer and any other in plans {
        other.region == shorter
          and other.country_code != plan.country_code
          and other.country_code.bytes.is_prefix_of(plan.country_code.bytes)
      }
    }
    :unknown_home(region) => every plan in plans { plan.region != region }
  }
}

spec fn has_sound_code(plan: Plan) -> Bool {
  code = plan.country_code.bytes
  code.size > 0 and code[0] != '0' and are_digits(code)
}

spec fn has_sound_domestic_prefix(plan: Plan) -> Bool {
  are_digits(plan.domestic_prefix.bytes)
    and not (plan.exit_prefix.size > 0
      and plan.exit_prefix.bytes.is_prefix_of(plan.domestic_prefix.bytes))
}

spec fn has_sound_leading_digits(plan: Plan) -> Bool {
  plan.leading_digits.size > 0
    and every leading in plan.leading_digits { leading.size > 0 and are_digits(leading.bytes) }
}

spec fn has_sound_lengths(plan: Plan) -> Bool {
  plan.lengths.size > 0 and every length in plan.lengths { length >= 1 }
}

pub spec fn are_digits(bytes: [u8]) -> Bool {
  every byte in bytes { '0' <= byte <= '9' }
}

pub spec fn is_valid(national: [u8], plan: Plan) -> Bool {
  national.size > 0
    and plan.lengths.has(national.size)
    and any leading in plan.leading_digits { leading.bytes.is_prefix_of(national) }
}

// Whether the digits are a correct way to dial a national number of this plan from home.
pub spec fn spells_properly(written: Written, home: Plan, plan: Plan, national: [u8]) -> Bool {
  dials_abroad(written, home, plan.country_code.bytes + national)
    or dials_at_home(written, home, plan, national)
}

pub spec fn dials_at_home(written: Written, home: Plan, plan: Plan, national: [u8]) -> Bool {
  digits = written.digits.bytes
  goes_abroad = home.exit_prefix.size > 0 and home.exit_prefix.bytes.is_prefix_of(digits)
  is_domestic = digits == home.domestic_prefix.bytes + national and not goes_abroad
  (is_local(written, home, plan) and is_domestic) or lacks_prefix(written, home, plan, national)
}

// Whether the digits are the national number alone, in a home that has a domestic prefix.
pub spec fn lacks_prefix(written: Written, home: Plan, plan: Plan, national: [u8]) -> Bool {
  is_local(written, home, plan)
    and home.domestic_prefix.size > 0
    and written.digits.bytes == national
}

// Whether the digits are the home's country code, perhaps a domestic prefix, and the number.
pub spec fn lacks_plus(written: Written, home: Plan, plan: Plan, national: [u8]) -> Bool {
  coded = plan.country_code.bytes + national
  coded_with_prefix = plan.country_code.bytes + (plan.domestic_prefix.bytes + national)
  is_local(written, home, plan)
    and (written.digits.bytes == coded or written.digits.bytes == coded_with_prefix)
}

// Whether the digits are any way that's accepted to write it. They're always the whole national
// number, after nothing but a country code and prefixes from the plans.
pub spec fn spells(written: Written, home: Plan, plan: Plan, national: [u8]) -> Bool {
  coded_with_prefix = plan.country_code.bytes + (plan.domestic_prefix.bytes + national)
  spells_properly(written, home, plan, national)
    or dials_abroad(written, home, coded_with_prefix)
    or lacks_plus(written, home, plan, national)
}

// Whether it's a plus sign or the exit prefix, and then `rest`.
pub spec fn dials_abroad(written: Written, home: Plan, rest: [u8]) -> Bool {
  if written.has_plus {
    written.digits.bytes == rest
  } else {
    home.exit_prefix.size > 0 and written.digits.bytes == home.exit_prefix.bytes + rest
  }
}

pub spec fn is_plainly_international(written: Written) -> Bool {
  written.has_plus and written.bracketed.is_empty()
}

pub spec fn is_local(written: Written, home: Plan, plan: Plan) -> Bool {
  not written.has_plus and plan.country_code == home.country_code
}

// Whether a number is valid, and is one that the writer could have meant.
pub spec fn can_mean(written: Written, home: Plan, plans: [Plan], number: Number) -> Bool {
  number.extension == written.extension and any plan in plans {
    plan.country_code == number.country_code
      and is_valid(number.national.bytes, plan)
      and spells(written, home, plan, number.national.bytes)
  }
}

// Whether a number is valid, and is written in one of the correct ways to dial it.
pub spec fn is_dialed(written: Written, home: Plan, plans: [Plan], number: Number) -> Bool {
  number.extension == written.extension and any plan in plans {
    plan.country_code == number.country_code
      and is_valid(number.national.bytes, plan)
      and spells_properly(written, home, plan, number.national.bytes)
  }
}

// Whether a number is valid, and is written without the domestic prefix that the home has.
pub spec fn lost_its_prefix(written: Written, home: Plan, plans: [Plan], number: Number) -> Bool {
  number.extension == written.extension and any plan in plans {
    plan.country_code == number.country_code
      and is_valid(number.national.bytes, plan)
      and lacks_prefix(written, home, plan, number.national.bytes)
  }
}

// Whether a number is valid, and is written with the home's country code but no plus sign.
pub spec fn lost_its_plus(written: Written, home: Plan, plans: [Plan], number: Number) -> Bool {
  number.extension == written.extension and any plan in plans {
    plan.country_code == number.country_code
      and is_valid(number.national.bytes, plan)
      and lacks_plus(written, home, plan, number.national.bytes)
  }
}

// Whether there's a real choice to make, among numbers that the writer could have meant.
pub spec fn are_choices(written: Written, home: Plan, plans: [Plan], choices: [Number]) -> Bool {
  choices.size >= 2
    and choices[0] != choices[1]
    and every number in choices { can_mean(written, home, plans, number) }
}

// The digits among some characters, in ASCII.
pub spec fn digits_of(chars: [Char]) -> [u8] {
  chars.filter_map(c => if unicode.digit_value(c) is some(value) {
    some(u8(0x30 + value))
  } else {
    none
  })
}

pub spec fn could_start_extension(c: Char) -> Bool {
  c is 'a'..='z' | 'A'..='Z' | '#' | '*' | '~' | ',' | ';'
    or c is '＃' | '＊' | '，' | '；' | '\u{ff5e}' | '\u{301c}' | '\u{3030}'
}

// Whether it's digits and punctuation, and then perhaps an extension.
pub spec fn is_well_written(chars: [Char]) -> Bool {
  main = main_part(chars)
  has_no_late_plus(main)
    and not ends_in_brackets(main)
    and (main.size == chars.size or is_extension(chars[main.size..]))
}

pub spec fn has_no_late_plus(chars: [Char]) -> Bool {
  every at, c in chars {
    if is_plus(c) { digits_of(chars[..at]).size == 0 }
  }
}

// A label, one run of digits, and perhaps some closing punctuation.
pub spec fn is_extension(chars: [Char]) -> Bool {
  start = chars.find_where(is_digit) else return false
  rest = chars[start..]
  end = rest.find_where(c => not is_digit(c)) else rest.size
  is_label(chars[..start]) and every c in rest[end..] { c == '#' or is_gap(c) or is_close(c) }
}

pub spec fn is_label(chars: [Char]) -> Bool {
  word = word_of(chars)
  (every c in chars { c is ',' | ';' })
    or word == "x"
    or word == "ext"
    or word == "extn"
    or word == "extension"
    or word == "#"
}

// What's left of a label without its punctuation, in lowercase.
pub spec fn word_of(chars: [Char]) -> [u8] {
  chars.flat_map(c => if c is ',' | ';' | ':' | '=' or is_gap(c) or is_open(c) or is_close(c) {
    []
  } else {
    utf8_of(Int(c.lower_ascii()))
  })
}

// The characters before the first word or unfamiliar sign.
pub spec fn main_part(chars: [Char]) -> [Char] {
  chars[..chars.find_where(c => not is_in_main(c)) else chars.size]
}

// Whether just these digits are inside a pair of brackets.
pub spec fn is_bracketed(chars: [Char], span: Span) -> Bool {
  span.start < span.end and any close in 0..chars.size {
    is_close(chars[close])
      and span.end == digits_of(chars[..close]).size
      and is_open_at(chars[..close], span.start)
  }
}

// Whether the last bracket is an opening one, and has this many digits before it.
pub spec fn is_open_at(chars: [Char], digit_count: Int) -> Bool {
  chars.find_last_where(c => is_open(c) or is_close(c)) is some(at)
    and is_open(chars[at])
    and digits_of(chars[..at]).size == digit_count
}

// Whether the last digits are in brackets that the first digit isn't in.
pub spec fn ends_in_brackets(chars: [Char]) -> Bool {
  any span: Span {
    is_bracketed(chars, span) and span.start > 0 and span.end == digits_of(chars).size
  }
}

// Whether a character may come before a digit of the main number.
pub spec fn is_in_main(c: Char) -> Bool {
  is_digit(c) or is_plus(c) or is_open(c) or is_close(c) or is_gap(c)
}

pub spec fn is_digit(c: Char) -> Bool { unicode.digit_value(c) is not none }

pub spec fn is_open(c: Char) -> Bool { c is '(' | '[' | '（' }

pub spec fn is_close(c: Char) -> Bool { c is ')' | ']' | '）' }

// A space, a dot, a slash, a dash or an invisible mark.
pub spec fn is_gap(c: Char) -> Bool {
  if is_digit(c) { return false }
  is_dash = unicode.category(c) is :dash_punctuation and c is not '\u{301c}' | '\u{3030}'
  c.is_space()
    or c is '.' | '·' | '．' | '/' | '\u{ff0f}' | '-' | '−' | 'ー'
    or (Int(c) >= 0x80 and (is_dash or unicode.is_default_ignorable(c)))
}

pub spec fn is_plus(c: Char) -> Bool { c is '+' | '＋' }

// Whether a character can be part of an opening `tel:`, with any spaces around its letters.
pub spec fn is_in_scheme(c: Char) -> Bool {
  c is 't' | 'e' | 'l' | 'T' | 'E' | 'L' | ':' | ' ' | '\t' | '\n' | '\r' | '\u{c}'
}
