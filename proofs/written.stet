// Lemmas for the proofs in written.stet.

part of written

// ASCII bytes at the start of a text are its first characters.
proof fn ascii_opening(bytes: [u8], size: Int) {
  require 0 <= size <= bytes.size
  require every byte in bytes[..size] { byte < 0x80 }
  claim utf8_chars(bytes) == bytes[..size].map(byte => Int(byte)) + utf8_chars(bytes[size..])

  if size > 0 { ascii_opening(bytes[1..], size - 1) }
}

proof fn scheme_is_whole_chars(text: Str, rest: Str) {
  spec size = text.size - rest.size
  spec chars = text.char_list()

  require size >= 0 and text.bytes[size..] == rest.bytes
  require every byte in text.bytes[..size] { is_in_scheme(Char(byte)) }

  claim size <= chars.size and chars[size..] == rest.char_list()
  claim every at in 0..size { chars[at] == Char(text.bytes[at]) }
  claim digits_of(chars) == digits_of(rest.char_list())
  ascii_opening(text.bytes, size)
}

proof fn each_bracket_is_left(chars: [Char]) {
  require not ends_in_brackets(chars)
  claim leaves_each_bracket(chars)

  first = chars.find_where(is_digit) else return
  last = chars.find_last_where(is_digit) else return

  // From a bracket to the last digit, at least as many close as open, and so at least one does.
  prove every at in first..last {
    if is_open(chars[at]) {
      any close in at..last { is_close(chars[close]) }
    }
  }
}

proof fn digits_stay_on_one_side(chars: [Char]) {
  spec main = main_part(chars)

  require not has_break_among_digits(main)

  claim every at, c in chars {
    digits_before = digits_of(chars[..at]).size
    if is_break(c) { digits_before == 0 or digits_before >= digits_of(main).size }
  } by {
    // One side of a break in the main part has no digits, so the other has them all.
    if at < main.size {
      prove digits_of(main) == digits_of(main[..at]) + digits_of(main[at..])
    }
  }
}

proof fn decimal_has_no_break(chars: [Char]) {
  claim not (is_whole_decimal(chars) and has_break_among_digits(chars))

  first = chars.find_where(is_digit) else return
  last = chars.find_last_where(is_digit) else return
  if is_whole_decimal(chars) {
    prove every at in first..last { is_digit(chars[at]) or chars[at] == '.' }
  }
}

pub proof fn plain_text_is_scanned(text: Str) {
  spec chars = text.char_list()

  require is_plain(chars), not has_break_among_digits(chars), not is_whole_decimal(chars)

  claim scan(text) succeeds
  claim if scan(text) returns written {
    written.has_plus
      and written.digits.bytes == digits_of(chars)
      and written.bracketed.is_empty()
      and written.extension is none
  }

  prove every c in chars {
    is_in_main(c) and c != ':' and not is_open(c) and not is_close(c)
  }

  prove without_scheme(text).char_list() == chars
  prove every at, c in chars {
    if is_plus(c) { at == 0 }
  }

  // A group would have to come from brackets, and the text has none.
  if scan(text) returns written {
    if written.bracketed.first() is some(span) { prove is_bracketed(chars, span) }
  }
}
