// What a field is read as: an entry for each number in it, or for each try at one.

import ./labels { skip_end, skip_start }
import ./numbers { Number, Problem }
import ./phone { Reader }

pub data Entry {
  // As it was written, without white space at its ends.
  text: Text,
  // Those at its start and its end, in the order written, and spelled as the caller supplied them.
  labels: List<Text>,
  outcome: Outcome,
}

pub type Outcome = number(Number) | problem(Problem)

Outcome is Shown {
  fn text(self) -> Text {
    match self {
      :number(number) => number.text()
      :problem(problem) => problem.text()
    }
  }
}

// Whether the text was read as a number, or as a choice of numbers.
internal fn Outcome.is_read(self) -> Bool { self is :number(_) | :problem(:ambiguous(_)) }

internal fn entry_of(reader: Reader, chars: [Char]) -> Entry {
  trimmed = skip_end(skip_start(chars, c => c.is_space()), c => c.is_space())
  labeled = reader.labels.set_aside(trimmed)
  Entry {
    text: Text.from_chars(trimmed),
    labels: labeled.labels,
    outcome: outcome_of(reader, Text.from_chars(labeled.rest)),
  }
}

internal fn outcome_of(reader: Reader, text: Str) -> Outcome {
  number = reader.parse(text) catch problem { return :problem(problem) }
  :number(number)
}
