// Separates a written number's digits from its punctuation and its extension. Nothing here depends
// on a plan.

part proofs/written

import ./characters { ascii_digit, digits_in, is_tab_or_line_break, kind_of }
import ./extensions { extension_in }
import ./numbers { Problem }
import ./text_rules {
  digits_of, ends_cell, ends_in_brackets, has_break_among_digits, has_no_late_plus, is_bracketed,
  is_break, is_close, is_digit, is_in_main, is_in_marker, is_in_scheme, is_open, is_open_at,
  is_plain, is_plus, is_well_written, is_whole_decimal, leaves_each_bracket, main_part,
}

pub data Written {
  has_plus: Bool,
  // These are ASCII, and still include any dialing prefixes.
  digits: Text,
  // The groups of digits that were in brackets.
  bracketed: List<Span>,
  extension: Text?,
}

// Positions in `digits`, up to but not including `end`.
pub data Span { start: Size, end: Size }

// The claims are grouped by rule. Most say what the result is, by the definitions in
// text_rules.stet. A cross-check says in other words what must never happen, so that it catches a
// slip that's in both a definition and the code.
pub fn scan(text: Str) -> Written fails Problem {
  spec all = without_scheme(text).char_list()

  // Refusals: just the text that's well written is accepted, and a refusal blames a character
  // that's there.
  claim succeeds == is_well_written(all)
  claim if fails problem { problem is :unexpected(_) | :unclear_extension }
  claim if fails :unexpected(c) { all.has(c) }

  // Digits: each one ends up in the main number or the extension, once and in order. The main
  // number has those of the main part, and there's an extension just if something follows that.
  claim if succeeds {
    if result.extension is some(extension) {
      extension.size > 0 and result.digits.bytes + extension.bytes == digits_of(text.char_list())
    } else {
      result.digits.bytes == digits_of(text.char_list())
    }
  }

  claim if succeeds {
    result.digits.bytes == digits_of(main_part(all))
      and (result.extension is none) == (main_part(all) == all)
  }

  // Cross-check of `main_part`: the main number has no digit from after a marker, a pause or any
  // other word or sign, in any script.
  claim if succeeds {
    every at, c in all {
      if not is_in_main(c) { result.digits.size <= digits_of(all[..at]).size }
    }
  }

  // Tabs and line breaks: one among the main number's digits is blamed.
  claim if has_break_among_digits(main_part(all)) { fails :unexpected(c) and is_break(c) }

  // Cross-check of `has_break_among_digits`: the main number is all on one side of each.
  claim if succeeds {
    every at, c in all {
      digits_before = digits_of(all[..at]).size
      if is_break(c) { digits_before == 0 or digits_before >= result.digits.size }
    }
  }

  // A spreadsheet's decimal: its full stop is blamed, so its .0 never adds a digit.
  claim if is_whole_decimal(main_part(all)) { fails :unexpected('.') }

  // The six-digit rule is part of `is_well_written`. Cross-check of `has_long_run_after_pause`:
  // where a pause joins digits as in a list, a long second number is never lost in the extension.
  claim if succeeds and result.extension is some(extension) and not all.has('#') {
    every at in 1..all.size - 1 {
      if is_digit(all[at - 1]) and all[at] is ',' | ';' and is_digit(all[at + 1]) {
        extension.size <= 6
      }
    }
  }

  // Cross-check of `has_long_run_apart`: nor is one that's in a later cell or line than the marker.
  claim if succeeds and result.extension is some(extension) and extension.size > 6 {
    every at, c in all {
      if ends_cell(c) and all[..at].any(is_in_marker) and all[at..].any(is_digit) {
        all[at..].any(is_in_marker)
      }
    }
  }

  // Plus signs: one is never missed or made up.
  claim if succeeds {
    result.has_plus == any c in text.char_list() { is_plus(c) }
  }

  // Cross-check of `has_no_late_plus`: no digit comes before one, even in an extension.
  claim if succeeds {
    every at, c in all {
      if is_plus(c) { digits_of(all[..at]).size == 0 }
    }
  }

  // Brackets: the bracketed groups are those of the text, and digits in brackets at the end never
  // join the main number, however the brackets close.
  claim if succeeds {
    every span: Span {
      result.bracketed.has(span) == is_bracketed(main_part(all), span)
    }
  }

  claim if succeeds { not ends_in_brackets(main_part(all)) }

  // Cross-check of `ends_in_brackets`: a bracket that opens among the digits closes among them.
  claim if succeeds { leaves_each_bracket(main_part(all)) }

  // The main part ends at anything unfamiliar, so even a marker that isn't known here keeps an
  // extension's digits out of it.
  chars = without_scheme(text).char_list()
  end = chars.find_where(c => kind_of(c) is :other) else chars.size
  main = chars[..end]
  prove main == main_part(all)
  prove digits_of(chars) == digits_of(main) + digits_of(chars[end..])
  proof decimal_has_no_break(main)
  if break_among_digits(main) is some(c) { fail :unexpected(c) }
  if has_zero_fraction(main) { fail :unexpected('.') }
  written = Written {
    has_plus: has_plus(main),
    digits: digits_in(main),
    bracketed: bracketed_in(main),
    extension: if end < chars.size { extension_digits(chars[end..]) } else { none },
  }

  // In 030 123456 (12) or 030 123456 (12,13), the 12 may well be an extension.
  if is_last_digit_in_brackets(main) { fail :unclear_extension }
  proof each_bracket_is_left(main)
  proof digits_stay_on_one_side(all)
  written
}

// In a single number, an extension that may be the next number is refused.
fn extension_digits(tail: [Char]) -> Text fails Problem {
  require not tail.is_empty()

  extension = extension_in(tail)
  if extension.may_be_next_number() { fail :unclear_extension }
  extension.digits
}

// Address books export numbers as links, such as tel:+1-212-555-0123.
fn without_scheme(text: Str) -> Str {
  spec chars = text.char_list()
  spec size = text.size - result.size

  // Only an opening `tel:` is dropped, and so no digit is.
  claim 0 <= size <= chars.size and chars[size..] == result.char_list()
  claim size == 0
    or (chars[size - 1] == ':' and text.bytes[..size - 1].trim().equals_no_case_ascii("tel"))
  claim every c in chars[..size] { is_in_scheme(c) }
  claim digits_of(result.char_list()) == digits_of(chars)
  claim if text.starts_with("tel:") { size == 4 }

  (scheme, rest) = text.cut(':')
  if rest is some(number) and scheme.trim().equals_no_case_ascii("tel") {
    proof scheme_is_whole_chars(text, number)
    return number
  }

  text
}

// A plus sign after a digit may start a second number or an extension, so it's refused.
fn has_plus(chars: [Char]) -> Bool fails Problem {
  claim if fails problem { problem is :unexpected(c) and is_plus(c) and chars.has(c) }
  claim if succeeds {
    result == any c in chars { is_plus(c) }
  }

  claim succeeds == has_no_late_plus(chars)

  at = chars.find_last_where(c => kind_of(c) is :plus) else return false
  if chars[..at].any(c => kind_of(c) is :digit) { fail :unexpected(chars[at]) }
  true
}

// The digits after a tab or a line break may be another cell's, such as an extension or a second
// number. Returns the first one that has digits on both sides.
fn break_among_digits(chars: [Char]) -> Char? {
  claim (result is not none) == has_break_among_digits(chars)
  claim if result is some(c) { is_break(c) and chars.has(c) }

  first = try chars.find_where(c => kind_of(c) is :digit)
  last = try chars.find_last_where(c => kind_of(c) is :digit)
  chars[first..last].first_where(is_tab_or_line_break)
}

// A spreadsheet that holds 1711234567 as a number may write it out as 1711234567.0.
fn has_zero_fraction(chars: [Char]) -> Bool {
  claim result == is_whole_decimal(chars)

  first = chars.find_where(c => kind_of(c) is :digit) else return false
  last = chars.find_last_where(c => kind_of(c) is :digit) else return false
  point = first + (chars[first..last].find_where(c => kind_of(c) is not :digit) else return false)
  chars[point] == '.' and chars[point + 1..=last].all(c => ascii_digit(c) == '0')
}

// A bracket that opens before the first digit doesn't count, since it may hold the whole number.
fn is_last_digit_in_brackets(chars: [Char]) -> Bool {
  claim result == ends_in_brackets(chars)

  first = chars.find_where(c => kind_of(c) is :digit) else return false
  last = chars.find_last_where(c => kind_of(c) is :digit) else return false
  var unmatched_closes = 0
  for at in reverse first..last {
    invariant unmatched_closes == chars[at..last].count(is_close) - chars[at..last].count(is_open)
    invariant every start in at..last {
      chars[start..last].count(is_open) <= chars[start..last].count(is_close)
    }

    match kind_of(chars[at]) {
      :open if unmatched_closes == 0 => {
        prove chars[at..last].count(is_open) > chars[at..last].count(is_close)
        return true
      }
      :open => unmatched_closes -= 1
      :close => unmatched_closes += 1
      :digit | :plus | :spacer | :other => {}
    }
  }

  false
}

// Only an innermost pair of brackets makes a group.
fn bracketed_in(chars: [Char]) -> List<Span> {
  claim every span: Span { result.has(span) == is_bracketed(chars, span) }

  var spans = List<Span>(), digit_count = 0
  var opened_at: Size? = none
  for at, c in chars {
    invariant digit_count == digits_of(chars[..at]).size
    invariant if opened_at is some(start) { is_open_at(chars[..at], start) }

    invariant every start: Size {
      if is_open_at(chars[..at], start) { opened_at == start }
    }

    // The spans so far are those of the text so far.
    invariant every span: Span { spans.has(span) == is_bracketed(chars[..at], span) }

    match kind_of(c) {
      :digit => digit_count += 1
      :open => opened_at = digit_count
      :close => if opened_at.take() is some(start) and start < digit_count {
        spans.push(Span { start, end: digit_count })
      }
      :plus | :spacer | :other => {}
    }
  }

  spans
}
