// The two outcomes of reading a phone number.

import ./printing { printable }
import ./text_rules { is_safe_to_print }

// A number in canonical form, which is the same however it was written and wherever it was read.
pub data Number {
  country_code: Text,
  // This has no dialing prefix, but may start with a zero, as Rome's numbers do.
  national: Text,
  // Its digits, with any opening zeros.
  extension: Text? = none,
}

// Prints as +442079460958, or +442079460958;ext=12, which reads back as the same number.
Number is Shown {
  fn text(self) -> Text {
    main = "+{@country_code}{@national}"
    if @extension is some(digits) { "{main};ext={digits}" } else { main }
  }
}

// Why some text wasn't read as a number.
pub type Problem =
  | too_short
  | too_long
  // The plans allow each of these readings, and nothing in the text says which was meant.
  | ambiguous(List<Number>)
  // It's between two valid lengths, so it could have too few digits or too many.
  | wrong_length
  // No number in that country starts that way.
  | wrong_leading_digits
  // It's international, and no plan has its country code.
  | unknown_country
  // A character that has no place there, such as a letter or a plus sign among the digits.
  | unexpected(Char)
  // A marker or a pause isn't followed by one run of digits. Or the text ends with digits that may
  // or may not be an extension: some in brackets, or over six after a lone comma or semicolon, or
  // in a later cell than their marker.
  | unclear_extension
  // There are several ways to tell a field's numbers apart at its slashes. `parse` never gives it.
  | unclear_boundary

Problem is Shown {
  fn text(self) -> Text {
    claim is_safe_to_print(result)

    printable(match self {
      :too_short => "the number is too short"
      :too_long => "the number is too long"
      :ambiguous(numbers) => "the number could be {numbers.map(it => it.text()).join(" or ")}"
      :wrong_length => "the number has too few or too many digits"
      :wrong_leading_digits => "no number in that country starts with those digits"
      :unknown_country => "there's no plan for that country code"
      :unexpected(c) if c.is_unsafe_to_print() => "unexpected character {c}"
      :unexpected(c) => "unexpected character '{c}'"
      :unclear_extension => "the extension is unclear"
      :unclear_boundary => "it's unclear where one number ends and the next begins"
    })
  }
}
