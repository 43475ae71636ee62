// The rule for digits between a comma or semicolon and a slash. They may be an extension, as in
// 030 123456,12 / 030 654321, or the next number's area code, as in 020/7946 0958,020/7946 0959.

import ./characters { digits_in, kind_of, skip_end, skip_from }
import ./labels { Labels }
import ./phone { Reader }
import ./pieces { ExtensionSpan, extension_at, next_cut }
import ./slashes { first_slash, part_of, starts_with_number }

internal type Role = extension | next_number | unclear

// Says what the digits are, in something that's spelled like an extension.
internal fn role_of(reader: Reader, field: [Char], span: ExtensionSpan) -> Role {
  require span.digits_start <= field.size

  // An area code has no marker and no closing #, and here it needs a slash after it.
  if span.has_marker or span.ends_in_hash { return :extension }
  chars = field[span.digits_start..next_number_end(field, span.digits_start, reader.labels)]
  slash = first_slash(chars) else return :extension

  after_slash = part_of(chars, slash, chars.size)
  next_digit = skip_from(chars, slash, c => kind_of(c) is not :digit)
  role(
    number_starts_before: starts_with_number(reader, chars, past: next_digit),
    number_starts_after: starts_with_number(reader, after_slash, past: 0),
    prefix_before: starts_with_prefix(reader, chars[..slash]),
    prefix_after: starts_with_prefix(reader, after_slash),
  )
}

// Each column is about what comes before the slash, or what comes after it.
table role(
  number_starts_before: Bool,
  number_starts_after: Bool,
  prefix_before: Bool,
  prefix_after: Bool,
) -> Role {
  false | true | _     | _    => :extension
  _     | _    | false | true => :extension
  true  | true | _     | _    => :unclear
  _     | _    | _     | _    => :next_number
}

// Digits that may be an extension never go in front of what's a number without them.
claim every starts: Bool {
  every before: Bool {
    every after: Bool { role(starts, true, before, after) is not :next_number }
  }
}

// Returns how far the next number could reach, which is to the next cut. But if that cut is inside
// the number's own extension, all of that is left off, since half of one would hide the number.
fn next_number_end(field: [Char], start: Size, labels: Labels) -> Size {
  require start <= field.size
  claim start <= result <= field.size

  cut = next_cut(field, start)
  if cut == field.size { return cut }
  digits_end = start + skip_end(field[start..cut], c => kind_of(c) is not :digit).size
  if extension_at(field, digits_end, labels) is none { cut } else { digits_end }
}

// A plus sign counts as a prefix.
fn starts_with_prefix(reader: Reader, chars: [Char]) -> Bool {
  first = chars.first_where(c => kind_of(c) is :plus | :digit) else return false
  kind_of(first) is :plus or reader.home.is_prefixed(digits_in(chars))
}
