// Compares the reading of a field with a slow model, which tries every way to cut it, and asks
// `parse` about each part.

import phone { Entry, Outcome, Reader }
import unicode
import ../samples { germany }

const labels: List<Text> = ["fax", "work"]

// It's long enough to make a local number of the shortest digits here.
const area_code = "3012"

fn reader_with(code: Str?) -> Reader { Reader.new([germany], "DE", labels, area_code: code) }

// The only ways that the fields here write their labels.
const spellings: List<(Text, Text)> = [("Fax:", "fax"), ("(work)", "work")]

fn model_entry(reader: Reader, part: Str) -> Entry {
  var rest = part.trim(), opening = List<Text>(), closing = List<Text>()
  while spellings.first_where(it => rest.starts_with(it.0)) is some((written, label)) {
    opening.push(label)
    rest = rest[written.size..].trim()
  }

  while spellings.first_where(it => rest.ends_with(it.0)) is some((written, label)) {
    closing.insert(0, label)
    rest = rest[..rest.size - written.size].trim()
  }

  Entry { text: part.trim(), labels: opening + closing, outcome: outcome_of(reader, rest) }
}

fn outcome_of(reader: Reader, text: Str) -> Outcome {
  Outcome.number(reader.parse(text)) catch problem { Outcome.problem(problem) }
}

fn is_read(outcome: Outcome) -> Bool { outcome is :number(_) | :problem(:ambiguous(_)) }

// Every way to cut the text that works.
fn working_ways(reader: Reader, text: Str) -> List<List<Entry>> {
  var ways = List<List<Entry>>()
  uncut = model_entry(reader, text)
  if is_read(uncut.outcome) { ways.push([uncut]) }
  for at in 0..text.size {
    if text[at] != '/' or text[..at].trim().ends_with("/") { continue }
    first = model_entry(reader, text[..at])
    if not is_read(first.outcome) { continue }
    for way in working_ways(reader, text[at..].trim_start_chars(ascii_set("/ "))) {
      ways.push([first] + way)
    }
  }

  ways
}

fn model_of_piece(reader: Reader, piece: Str) -> List<Entry> {
  if piece.is_blank() { return [] }
  match working_ways(reader, piece) {
    [] => [model_entry(reader, piece)]
    [way] => way
    else => [Entry { ..model_entry(reader, piece), outcome: :problem(:unclear_boundary) }]
  }
}

table Digits | text: Str {
  zero       | "0"
  area       | "030"
  short      | "12"
  local      | "654321"
  whole      | "030123456"
  no_plus    | "491711234567"
  with_plus  | "+4930"
}

table Filler | text: Str {
  slash      | "/"
  spaced     | " / "
  dashed     | "/-"
  plus       | "+"
  hash       | "#"
  marker     | "x"
  brackets   | "()"
  fax        | " Fax: "
  work       | " (work) "
}

type Fillers = List<Filler> where it.size <= 3
type Groups = List<(Digits, Fillers)> where it.size <= 6

test "a piece is read as if every way to cut it at slashes were tried" (groups: Groups) {
  reader = reader_with(each(none, area_code))
  between = each("", "/")
  piece = groups.map(((digits, fillers)) => digits.text + fillers.map(it => it.text).join(""))
  expect reader.parse_field(piece.join(between)) == model_of_piece(reader, piece.join(between))
}

// The reader tries only a few of the slashes between two digits.
test "no slash that matters is passed over among many between two numbers" {
  reader = reader_with(none)
  first = each("030123456", "030123456 x1")
  var gaps: List<Text> = ["/"]
  for _ in 0..4 {
    gaps = gaps.flat_map(gap => ["-", "+", "#", "(", "Fax:", "Fax: -"].map(it => "{gap} {it} /"))
  }

  for gap in gaps {
    piece = "{first}{gap}4930654321"
    expect reader.parse_field(piece) == model_of_piece(reader, piece)
  }
}

fn cut_size(field: Str, at: Int) -> Int {
  if field[at] is ',' | ';' | '|' | '\t' | '\n' { return 1 }
  has_spaces =
    at > 0 and at + 2 < field.size and field[at - 1].is_space() and field[at + 2].is_space()
  if has_spaces and field[at..at + 2] == "or" { 2 } else { 0 }
}

// Puts a # after the digits, if they follow a marker.
fn closed_after_marker(tail: Str) -> Text {
  last = tail.bytes.find_last_where(c => c.is_digit()) else return tail
  has_marker = tail[..last].has('x') or tail[..last].has('#')
  if has_marker { "{tail[..=last]}#{tail[last + 1..]}" } else { tail }
}

// Where the longest extension ends, among those that `parse` reads after the digit at `at`. A long
// one that's in a later cell than its marker is kept too, though it's unclear.
fn extension_end(reader: Reader, field: Str, at: Int) -> Int? {
  for end in reverse at + 1..=field.size {
    if end < field.size and cut_size(field, end) == 0 { continue }
    tail = field[at + 1..end]
    :number(number) =
      model_entry(reader, "030123456{closed_after_marker(tail)}").outcome else continue
    if number.national == "30123456" and number.extension is not none {
      return at + 2 + try tail.bytes.find_last_where(c => c.is_digit() or c == '#')
    }
  }

  none
}

// Where the next digits end, if they and their pauses would be an extension after a main number.
// `start` is where an extension ends, and a word in a later cell parts them from it.
fn pin_end(reader: Reader, field: Str, start: Int) -> Int? {
  digits = start + try field.bytes[start..].find_where(c => c.is_digit())
  pauses = field[..digits].trim_end_chars(ascii_set(",;")).size
  if pauses == digits { return none }

  var first_cut = start
  while cut_size(field, first_cut) == 0 { first_cut += 1 }
  if ["x", "Fax", "work"].any(word => field[first_cut..digits].contains(word)) { return none }
  extension_end(reader, field, pauses - 1)
}

fn model_of_field(reader: Reader, field: Str) -> List<Entry> {
  if is_read(outcome_of(reader, field)) { return model_of_piece(reader, field) }

  var entries = List<Entry>(), start = 0, kept_until = 0
  for at in 0..field.size {
    if at < kept_until { continue }
    if cut_size(field, at) > 0 {
      entries.append(model_of_piece(reader, field[start..at]))
      start = at + cut_size(field, at)
    } else if field[at].is_digit() and extension_end(reader, field, at) is some(end) {
      kept_until = end
      while pin_end(reader, field, kept_until) is some(after_pin) { kept_until = after_pin }
    }
  }

  entries + model_of_piece(reader, field[start..])
}

table Separator | text: Str {
  comma         | ","
  semicolon     | ";"
  bar           | "|"
  tab           | "\t"
  line          | "\n"
  word          | " or "
  space         | " "
  hash          | "#"
  marker        | "x"
  fax           | " Fax: "
  work          | " (work) "
}

type Separators = List<Separator> where it.size <= 3
type Cells = List<(Separators, Digits)> where it.size <= 6

test "a field is cut wherever parse wouldn't read an extension, or one more after it" (
  cells: Cells,
  last: Separators,
) {
  reader = reader_with(each(none, area_code))
  texts = cells.map(((before, digits)) => before.map(it => it.text).join("") + digits.text)
  field = texts.join("") + last.map(it => it.text).join("")
  expect reader.parse_field(field) == model_of_field(reader, field)
}

type Token = digits(Digits) | filler(Filler) | separator(Separator) | other(Char)

fn digits_in(text: Str) -> List<u8> { text.bytes.filter(c => c.is_digit()) }

test "any field keeps its digits, and a single number stays one entry" (tokens: List<Token>) {
  reader = reader_with(each(none, area_code))
  field = tokens
    .map(token => match token {
      :digits(it) => "{it.text}"
      :filler(it) => "{it.text}"
      :separator(it) => "{it.text}"
      :other(c) => "{c}"
    })
    .join("")

  entries = reader.parse_field(field)
  expect entries.flat_map(entry => digits_in(entry.text)) == digits_in(field)
  expect entries.all(entry => not unicode.trim(entry.text).is_empty())

  number = reader.parse(field) catch _ { return }
  expect entries.size == 1
  expect entries[0].outcome == :number(number)
    or (field.contains("/") and entries[0].outcome == :problem(:unclear_boundary))
}
