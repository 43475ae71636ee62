// The two outcomes of reading a phone number.

// Why some text wasn't read as a number.
pub type Problem =
  // A character that has no place there, such as a letter or a plus sign among the digits.
  | unexpected(Char)

Problem is Shown {
  fn text(self) -> Text {
    match self {
      :unexpected(c) => "unexpected character '{c}'"
    }
  }
}
