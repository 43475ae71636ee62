// Separates a written number's digits from its punctuation. Nothing here depends on a plan.

import unicode
import ./numbers { Problem }

pub data Written {
  has_plus: Bool,
  // These are ASCII, and still include any dialing prefixes.
  digits: Text,
  // The groups of digits that were in brackets.
  bracketed: List<Span>,
}

// Positions in `digits`, up to but not including `end`.
pub data Span { start: Size, end: Size }

// What a character means in the main part of a number.
type Mark = digit | plus | open | close | spacer | other

pub fn scan(text: Str) -> Written fails Problem {
  chars = without_scheme(text).char_list()
  if chars.first_where(c => mark(c) is :other) is some(c) { fail :unexpected(c) }
  Written { has_plus: has_plus(chars), digits: digits_in(chars), bracketed: bracketed_in(chars) }
}

// Address books export numbers as links, such as tel:+1-212-555-0123.
fn without_scheme(text: Str) -> Str {
  (scheme, rest) = text.cut(':')
  if rest is some(number) and scheme.trim().equals_no_case_ascii("tel") { number } else { text }
}

// A plus sign after a digit may start a second number or an extension, so it's refused.
fn has_plus(chars: [Char]) -> Bool fails Problem {
  at = chars.find_last_where(c => mark(c) is :plus) else return false
  if chars[..at].any(c => mark(c) is :digit) { fail :unexpected(chars[at]) }
  true
}

fn digits_in(chars: [Char]) -> Text {
  var digits = ""
  for c in chars {
    if ascii_digit(c) is some(digit) { digits.push(digit) }
  }

  digits
}

// A bracket with no partner is ignored, since it changes no digit.
fn bracketed_in(chars: [Char]) -> List<Span> {
  var spans = List<Span>(), digit_count = 0
  var opened_at: Size? = none
  for c in chars {
    match mark(c) {
      :digit => digit_count += 1
      :open => opened_at = digit_count
      :close => if opened_at.take() is some(start) and start < digit_count {
        spans.push(Span { start, end: digit_count })
      }
      :plus | :spacer | :other => {}
    }
  }

  spans
}

fn ascii_digit(c: Char) -> Ascii? { u8(0x30 + try unicode.digit_value(c)) }

fn mark(c: Char) -> Mark {
  match c {
    '+' | '＋' => :plus
    '(' | '[' | '（' => :open
    ')' | ']' | '）' => :close
    else => if unicode.is_digit(c) { :digit } else if is_spacer(c) { :spacer } else { :other }
  }
}

// Text that's copied from a phone or a web page often has invisible marks and unusual dashes.
fn is_spacer(c: Char) -> Bool {
  c is '.' | '/' | '·' | '−' | '．' | '\u{ff0f}' | 'ー'
    or c.is_space()
    or unicode.category(c) is :dash_punctuation
    or unicode.is_default_ignorable(c)
}
