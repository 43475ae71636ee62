// The terms that the claims use for the text itself. They call none of the code that scans it.

import unicode
import ./written { Span }

// The digits among some characters, in ASCII.
pub spec fn digits_of(chars: [Char]) -> [u8] {
  chars.filter_map(c => if unicode.digit_value(c) is some(value) {
    some(u8(0x30 + value))
  } else {
    none
  })
}

pub spec fn could_start_extension(c: Char) -> Bool {
  c is 'a'..='z' | 'A'..='Z' | '#' | '*' | '~' | ',' | ';'
    or c is '＃' | '＊' | '，' | '；' | '\u{ff5e}' | '\u{301c}' | '\u{3030}'
}

// Whether it's digits and punctuation, and then perhaps an extension.
pub spec fn is_well_written(chars: [Char]) -> Bool {
  main = main_part(chars)
  has_no_late_plus(main)
    and not has_break_among_digits(main)
    and not is_whole_decimal(main)
    and not ends_in_brackets(main)
    and (main.size == chars.size or is_extension(chars[main.size..]))
    and not has_long_run_after_pause(chars[main.size..])
    and not has_long_run_apart(chars[main.size..])
}

// A plus sign, and then nothing but digits and spacing.
pub spec fn is_plain(chars: [Char]) -> Bool {
  chars.size > 0 and is_plus(chars[0]) and every c in chars[1..] { is_digit(c) or is_gap(c) }
}

pub spec fn has_no_late_plus(chars: [Char]) -> Bool {
  every at, c in chars {
    if is_plus(c) { digits_of(chars[..at]).size == 0 }
  }
}

pub spec fn has_break_among_digits(chars: [Char]) -> Bool {
  any at, c in chars {
    is_break(c) and chars[..at].any(is_digit) and chars[at..].any(is_digit)
  }
}

// Whether the digits are one unbroken run, a full stop, and then only zeros.
pub spec fn is_whole_decimal(chars: [Char]) -> Bool {
  first = chars.find_where(is_digit) else return false
  last = chars.find_last_where(is_digit) else return false
  any point in first..last {
    chars[point] == '.'
      and (every c in chars[first..point] { is_digit(c) })
      and every c in chars[point + 1..last + 1] { unicode.digit_value(c) == 0 }
  }
}

// A lead-in, one run of digits, and perhaps some closing punctuation.
pub spec fn is_extension(chars: [Char]) -> Bool {
  start = chars.find_where(is_digit) else return false
  rest = chars[start..]
  end = rest.find_where(c => not is_digit(c)) else rest.size
  is_lead_in(chars[..start]) and every c in rest[end..] { c == '#' or is_gap(c) or is_close(c) }
}

// Whether an extension has more than six digits straight after one pause, with no # to close them.
pub spec fn has_long_run_after_pause(chars: [Char]) -> Bool {
  digits_of(chars).size > 6 and chars[0] is ',' | ';' and is_digit(chars[1]) and not chars.has('#')
}

// Whether an extension has more than six digits, and a cell ends between its marker and them, with
// no # to close them.
pub spec fn has_long_run_apart(chars: [Char]) -> Bool {
  digits_of(chars).size > 6 and any at, c in chars {
    ends_cell(c)
      and chars[..at].any(is_in_marker)
      and chars[at..].any(is_digit)
      and not chars[at..].any(is_in_marker)
  }
}

// Whether a cell ends after a lead-in's marker.
pub spec fn ends_cell_after_marker(chars: [Char]) -> Bool {
  any at, c in chars {
    ends_cell(c) and chars[..at].any(is_in_marker) and not chars[at..].any(is_in_marker)
  }
}

pub spec fn ends_cell(c: Char) -> Bool { c is ',' | ';' or is_break(c) }

pub spec fn is_in_marker(c: Char) -> Bool { c is 'a'..='z' | 'A'..='Z' | '#' }

// Whether it can come before an extension's digits, as pauses alone or as a marker.
pub spec fn is_lead_in(chars: [Char]) -> Bool {
  word = word_of(chars)
  (every c in chars { c is ',' | ';' })
    or word == "x"
    or word == "ext"
    or word == "extn"
    or word == "extension"
    or word == "#"
}

// What's left of a lead-in without its punctuation, in lowercase.
pub spec fn word_of(chars: [Char]) -> [u8] {
  chars.flat_map(c => if c is ',' | ';' | ':' | '=' or is_gap(c) or is_open(c) or is_close(c) {
    []
  } else {
    utf8_of(Int(c.lower_ascii()))
  })
}

// The characters before the first word or unfamiliar sign.
pub spec fn main_part(chars: [Char]) -> [Char] {
  chars[..chars.find_where(c => not is_in_main(c)) else chars.size]
}

// Whether just these digits are inside a pair of brackets.
pub spec fn is_bracketed(chars: [Char], span: Span) -> Bool {
  span.start < span.end and any close in 0..chars.size {
    is_close(chars[close])
      and span.end == digits_of(chars[..close]).size
      and is_open_at(chars[..close], span.start)
  }
}

// Whether the last bracket is an opening one, and has this many digits before it.
pub spec fn is_open_at(chars: [Char], digit_count: Int) -> Bool {
  chars.find_last_where(c => is_open(c) or is_close(c)) is some(at)
    and is_open(chars[at])
    and digits_of(chars[..at]).size == digit_count
}

// Whether a bracket that opens after the first digit is still open at the last. It may close later,
// or never.
pub spec fn ends_in_brackets(chars: [Char]) -> Bool {
  first = chars.find_where(is_digit) else return false
  last = chars.find_last_where(is_digit) else return false
  any at in first..last {
    chars[at..last].count(is_open) > chars[at..last].count(is_close)
  }
}

// Whether each opening bracket among the digits is followed by a closing one, and then by a digit.
pub spec fn leaves_each_bracket(chars: [Char]) -> Bool {
  every at, c in chars {
    if is_open(c) and chars[..at].any(is_digit) and chars[at..].any(is_digit) {
      any close in at..chars.size { is_close(chars[close]) and chars[close..].any(is_digit) }
    }
  }
}

// Whether a character may come before a digit of the main number.
pub spec fn is_in_main(c: Char) -> Bool {
  is_digit(c) or is_plus(c) or is_open(c) or is_close(c) or is_gap(c)
}

pub spec fn is_digit(c: Char) -> Bool { unicode.digit_value(c) is not none }

pub spec fn is_open(c: Char) -> Bool { c is '(' | '[' | '（' }

pub spec fn is_close(c: Char) -> Bool { c is ')' | ']' | '）' }

// A space, a dot, a slash, a dash or an invisible mark.
pub spec fn is_gap(c: Char) -> Bool {
  if is_digit(c) { return false }
  is_dash = unicode.category(c) is :dash_punctuation and c is not '\u{301c}' | '\u{3030}'
  c.is_space()
    or c is '.' | '·' | '．' | '/' | '\u{ff0f}' | '-' | '−' | 'ー'
    or (Int(c) >= 0x80 and (is_dash or unicode.is_default_ignorable(c)))
}

// A tab, or a line break of any kind.
pub spec fn is_break(c: Char) -> Bool {
  c is '\t' | '\n' | '\u{b}' | '\u{c}' | '\r' | '\u{85}' | '\u{2028}' | '\u{2029}'
}

pub spec fn is_plus(c: Char) -> Bool { c is '+' | '＋' }

// Whether a caller may supply the word as a label for a field's numbers.
pub spec fn can_be_label(word: Str) -> Bool {
  chars = word.char_list()
  key = unicode.name_key(word)
  chars.size > 0
    and unicode.is_letter(chars[0])
    and (every c in chars {
      unicode.is_letter(c) or unicode.category(c) is :nonspacing_mark | :spacing_mark
    })
    and key != "or"
    and key != "x"
    and key != "ext"
    and key != "extn"
    and key != "extension"
    and key != "#"
}

// Whether a character can be part of an opening `tel:`, with any spaces around its letters.
pub spec fn is_in_scheme(c: Char) -> Bool {
  c is 't' | 'e' | 'l' | 'T' | 'E' | 'L' | ':' | ' ' | '\t' | '\n' | '\r' | '\u{c}'
}

// Whether it has no control character, and nothing else that could mislead on a terminal.
pub spec fn is_safe_to_print(text: Str) -> Bool {
  every c in text.char_list() { not c.is_unsafe_to_print() }
}

pub proof fn spaces_have_no_digits(chars: [Char]) {
  require every c in chars { c.is_space() }
  claim digits_of(chars).size == 0

  prove every c in chars { not is_digit(c) }
}
