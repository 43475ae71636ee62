// What a field is read as: an entry for each number in it, or for each try at one.

import ./numbers { Number, Problem }

pub data Entry {
  // As it was written, without white space at its ends.
  text: Text,
  // Those at its start and its end, in the order written, and spelled as the caller supplied them.
  labels: List<Text>,
  outcome: Outcome,
}

pub type Outcome = number(Number) | problem(Problem)

Outcome is Shown {
  fn text(self) -> Text {
    match self {
      :number(number) => number.text()
      :problem(problem) => problem.text()
    }
  }
}

// Whether the text was read as a number, or as a choice of numbers.
internal fn Outcome.is_read(self) -> Bool { self is :number(_) | :problem(:ambiguous(_)) }
