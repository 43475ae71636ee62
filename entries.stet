// What a field is read as: an entry for each number in it, or for each try at one.

import ./characters { skip_end, skip_start }
import ./field_rules { is_valid_outcome }
import ./numbers { Number, Problem }
import ./phone { Reader }
import ./text_rules { digits_of, spaces_have_no_digits }

pub data Entry {
  // As it was written, without white space at its ends.
  text: Text,
  // Those at its start and its end, in the order written, and spelled as the caller supplied them.
  labels: List<Text>,
  outcome: Outcome,
}

pub type Outcome = number(Number) | problem(Problem)

Outcome is Shown {
  fn text(self) -> Text {
    match self {
      :number(number) => number.text()
      :problem(problem) => problem.text()
    }
  }
}

// Whether the text was read as a number, or as a choice of numbers.
internal fn Outcome.is_read(self) -> Bool { self is :number(_) | :problem(:ambiguous(_)) }

internal fn entry_of(reader: Reader, chars: [Char]) -> Entry {
  claim digits_of(result.text.char_list()) == digits_of(chars)
  claim is_valid_outcome(reader.plans, result.outcome)

  trimmed = trim(chars)
  labeled = reader.labels.set_aside(trimmed)
  text = Text.from_chars(trimmed)
  Entry { text, labels: labeled.labels, outcome: outcome_of(reader, Text.from_chars(labeled.rest)) }
}

internal fn outcome_of(reader: Reader, text: Str) -> Outcome {
  claim if reader.parse(text) returns number { result == :number(number) }
  claim is_valid_outcome(reader.plans, result)

  number = reader.parse(text) catch problem { return :problem(problem) }
  :number(number)
}

fn trim(chars: [Char]) -> [Char] {
  claim digits_of(result) == digits_of(chars)

  from_first = skip_start(chars, c => c.is_space())
  trimmed = skip_end(from_first, c => c.is_space())
  proof spaces_have_no_digits(chars[..chars.size - from_first.size])
  proof spaces_have_no_digits(from_first[trimmed.size..])
  trimmed
}
