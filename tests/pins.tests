// A dial string may go on after its extension with a PIN, which mustn't pass for a second number.

import ../helpers {
  Home, Run, field_in, outcomes_in, reader_in, text_of, texts_in, unclear_extension,
}

test "a PIN after an extension stays in its entry, which is unclear" {
  field = "212-555-0123,,1234567#,,7654321; 917-555-0199"
  expect field_in("US 212", field) == [unclear_extension, "+19175550199"]
  expect texts_in("US 212", field)[0] == "212-555-0123,,1234567#,,7654321"
  expect field_in("US 212", "212-555-0123,,1,,2,,2345678") == [unclear_extension]
  expect field_in("DE", each("030 123456 x1,,654321", "030 123456 x1,654321"))
    == [unclear_extension]
}

test "an entry with a PIN keeps its labels, and ends at the next cut" {
  field = "030 123456 x1,,654321 (work) | 030 654321"
  expect field_in("DE", field) == ["work: {unclear_extension}", "+4930654321"]
  expect texts_in("DE", field)[0] == "030 123456 x1,,654321 (work)"

  local = "555-0123 x12,34 or 555-0124"
  expect field_in("US 212", local) == [unclear_extension, "+12125550124"]
  expect texts_in("US 212", local)[0] == "555-0123 x12,34"
}

test "an entry with a PIN is blamed for an earlier fault" {
  expect field_in("DE", "Telex 030 123456 x1,,654321") == ["unexpected character 'T'"]
}

test "a number has just one extension" {
  expect field_in("DE", "030123456,12,654321") == [unclear_extension]
  expect field_in("DE", "030123456 x12,,030654321") == [unclear_extension]
}

test "a label, an empty cell or a lone # doesn't make a number of a PIN" {
  between = each(" (work)", " / fax", ", ", " | ", " or ", ",,#")
  expect outcomes_in("US 212", "212-555-0123 x12{between},,7654321") == [unclear_extension]
}

test "what wouldn't be an extension after a main number is still a number after an extension" {
  next = each(",9175550199", ",,917-555-0199", ", 9175550199")
  expect field_in("US 212", "212-555-0123 x12{next}") == ["+12125550123;ext=12", "+19175550199"]
  expect field_in("US 212", "212-555-0123 x12,7654321") == ["+12125550123;ext=12", "+12127654321"]
  expect field_in("GB", "020/7946 0958 x12,020/7946 0959")
    == ["+442079460958;ext=12", "+442079460959"]
}

test "a word in a cell of its own parts an extension from the next number" {
  expect field_in("DE", "030 123456 x1\nSam,654321")
    == ["+4930123456;ext=1", "unexpected character 'S'", "+49654321"]
}

// What may be left in a field after an extension's digits.
table Trailer | text: Str {
  hash        | "#"
  space       | " "
  stop        | "."
  bracket     | ")"
  slash       | "/"
  comma       | ","
  semicolon   | ";"
  bar         | "|"
  line        | "\r\n"
  word        | " or "
  label       | " (work)"
  invisible   | "\u{200e}"
}

type Trailers = List<Trailer> where it.size <= 4
type Runs = List<Run> where it.size <= 3

test "no digits that are added after an extension and two commas are a second number" (
  home: Home,
  extension: Run,
  trailers: Trailers,
  pins: Runs,
) {
  lead_in = each(",", ";;", " x", ", (ext. ", "\n#", ";ext=")
  field = "+44 20 7946 0958{lead_in}{text_of(extension)}{trailers.map(it => it.text).join("")}"
  [entry] = reader_in(home.text).parse_field(field) else return
  if entry.outcome is not :number(_) { return }

  for last in ["654321", "7654321", "2079460959"] {
    dialed = (pins.map(pin => text_of(pin)) + [last]).join(each(",,", "#,,"))
    expect outcomes_in(home.text, "{field},,{dialed}") == [unclear_extension]
  }
}
