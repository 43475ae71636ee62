// Tells the kinds of character apart, and steps over runs of them.

import unicode
import ./text_rules {
  could_start_extension, digits_of, is_close, is_digit, is_gap, is_in_main, is_open, is_plus,
}

// What a character means in the main part of a number.
internal type Kind = digit | plus | open | close | spacer | other

internal fn kind_of(c: Char) -> Kind {
  claim (result is not :other) == is_in_main(c)
  claim (result is :plus) == is_plus(c)
  claim (result is :digit) == is_digit(c)
  claim (result is :spacer) == is_gap(c)
  claim (result is :open) == is_open(c)
  claim (result is :close) == is_close(c)

  // Cross-check of `is_in_main`: whatever might start an extension ends the main number.
  claim if could_start_extension(c) { result is :other }

  if ascii_digit(c) is not none { return :digit }
  match c {
    '+' | '＋' => :plus
    '(' | '[' | '（' => :open
    ')' | ']' | '）' => :close
    else => if is_spacer(c) { :spacer } else { :other }
  }
}

fn is_spacer(c: Char) -> Bool {
  if Int(c) < 0x80 { return c is '-' | '.' | '/' or c.is_space() }

  // Unicode calls these dashes, but they're the tilde of Japanese text, and may start an extension.
  if c is '\u{301c}' | '\u{3030}' { return false }

  // Text that's copied from a phone or a web page often has invisible marks and unusual dashes.
  c is '·' | '−' | '．' | '\u{ff0f}' | 'ー'
    or c.is_space()
    or unicode.category(c) is :dash_punctuation
    or unicode.is_default_ignorable(c)
}

// A phone that dials one of these waits before it goes on.
internal fn is_pause(c: Char) -> Bool { c is ',' | ';' }

internal fn is_tab_or_line_break(c: Char) -> Bool {
  c is '\t'..='\r' | '\u{85}' | '\u{2028}' | '\u{2029}'
}

internal fn is_slash(c: Char) -> Bool { c is '/' | '\u{ff0f}' }

internal fn ascii_digit(c: Char) -> Ascii? { u8(0x30 + try unicode.digit_value(c)) }

internal fn digits_in(chars: [Char]) -> Text {
  claim result.bytes == digits_of(chars)

  var digits = ""
  for c in chars {
    if ascii_digit(c) is some(digit) { digits.push(digit) }
  }

  digits
}

// Returns the position of the first character from `start` on that isn't skipped, or else the end.
internal fn skip_from(chars: [Char], start: Size, skips: fn(Char) -> Bool) -> Size {
  require start <= chars.size

  start + (chars[start..].find_where(c => not skips(c)) else return chars.size)
}

internal fn skip_start(chars: [Char], skips: fn(Char) -> Bool) -> [Char] {
  from chars

  chars[chars.find_where(c => not skips(c)) else chars.size..]
}

internal fn skip_end(chars: [Char], skips: fn(Char) -> Bool) -> [Char] {
  from chars

  last = chars.find_last_where(c => not skips(c)) else return chars[..0]
  chars[..=last]
}
