// Reads text by the sample plans, and gives the answers as text that's easy to compare.

import ./phone { Entry, Plan, Reader }
import ./samples { world }

// A home is a region and perhaps an area code, as in "GB" or "US 212".
pub fn reader_in(home: Str, plans: [Plan] = world) -> Reader {
  (region, area_code) = home.cut(' ')
  Reader.new(plans, region, labels: ["tel", "work", "mobile", "fax", "Büro"], area_code)
}

// Reads a single number, and prints it.
pub fn read_in(home: Str, text: Str, plans: [Plan] = world) -> Text {
  reader_in(home, plans).parse(text).text()
}

// The numbers that some text could be, or none if it isn't ambiguous.
pub fn choices_in(home: Str, text: Str, plans: [Plan] = world) -> List<Text> {
  _ = read_in(home, text, plans) catch :ambiguous(choices) { return choices.map(it => it.text()) }
  []
}

// An entry's labels, and then its number or problem.
pub fn summary(entry: Entry) -> Text { (entry.labels + [entry.outcome.text()]).join(": ") }

pub fn field_in(home: Str, field: Str) -> List<Text> {
  reader_in(home).parse_field(field).map(summary)
}

// Each entry's number or problem, without its labels.
pub fn outcomes_in(home: Str, field: Str) -> List<Text> {
  reader_in(home).parse_field(field).map(entry => entry.outcome.text())
}

// Each entry as it was written.
pub fn texts_in(home: Str, field: Str) -> List<Text> {
  reader_in(home).parse_field(field).map(entry => entry.text)
}

pub const too_short = "the number is too short"
pub const too_long = "the number is too long"
pub const unclear_extension = "the extension is unclear"
pub const unclear_boundary = "it's unclear where one number ends and the next begins"

// The homes that a test can draw.
pub table Home | text: Str {
  us           | "US"
  new_york     | "US 212"
  gb           | "GB"
  london       | "GB 20"
  de           | "DE"
  berlin       | "DE 30"
}

// Digits this low often start like a prefix or an area code.
pub type Digit = Int where 0 <= it <= 4
pub type Run = List<Digit> where 1 <= it.size <= 12

pub fn text_of(digits: [Digit]) -> Text { digits.map(digit => "{digit}").join("") }
