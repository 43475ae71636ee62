// In a field, an extension mustn't pass for a number, nor a number for an extension.

import ../helpers {
  Home, Run, field_in, outcomes_in, read_in, reader_in, text_of, texts_in, too_short,
  unclear_extension,
}

test "a PIN after an extension stays in its entry, which is unclear" {
  field = "212-555-0123,,1234567#,,7654321; 917-555-0199"
  expect field_in("US 212", field) == [unclear_extension, "+19175550199"]
  expect texts_in("US 212", field)[0] == "212-555-0123,,1234567#,,7654321"
  expect field_in("US 212", "212-555-0123,,1,,2,,2345678") == [unclear_extension]
  expect field_in("DE", each("030 123456 x1,,654321", "030 123456 x1,654321"))
    == [unclear_extension]
}

test "a label, an empty cell or a lone # doesn't make a number of a PIN" {
  between = each(" (work)", " / fax", ", ", " | ", " or ", ",,#")
  expect outcomes_in("US 212", "212-555-0123 x12{between},,7654321") == [unclear_extension]
}

test "what wouldn't be an extension after a main number is still a number after an extension" {
  next = each(",9175550199", ",,917-555-0199", ", 9175550199")
  expect field_in("US 212", "212-555-0123 x12{next}") == ["+12125550123;ext=12", "+19175550199"]
  expect field_in("US 212", "212-555-0123 x12,7654321") == ["+12125550123;ext=12", "+12127654321"]
  expect field_in("GB", "020/7946 0958 x12,020/7946 0959")
    == ["+442079460958;ext=12", "+442079460959"]
}

test "a word in a cell of its own parts an extension from the next number" {
  expect field_in("DE", "030 123456 x1\nSam,654321")
    == ["+4930123456;ext=1", "unexpected character 'S'", "+49654321"]
}

// What may be left in a field after an extension's digits.
table Trailer | text: Str {
  hash        | "#"
  space       | " "
  stop        | "."
  bracket     | ")"
  slash       | "/"
  comma       | ","
  semicolon   | ";"
  bar         | "|"
  line        | "\r\n"
  word        | " or "
  label       | " (work)"
  invisible   | "\u{200e}"
}

type Trailers = List<Trailer> where it.size <= 4
type Runs = List<Run> where it.size <= 3

test "no digits that are added after an extension and two commas are a second number" (
  home: Home,
  extension: Run,
  trailers: Trailers,
  pins: Runs,
) {
  marker = each(",", ";;", " x", ", (ext. ", "\n#", ";ext=")
  field = "+44 20 7946 0958{marker}{text_of(extension)}{trailers.map(it => it.text).join("")}"
  [entry] = reader_in(home.text).parse_field(field) else return
  if entry.outcome is not :number(_) { return }

  for last in ["654321", "7654321", "2079460959"] {
    dialed = (pins.map(pin => text_of(pin)) + [last]).join(each(",,", "#,,"))
    expect outcomes_in(home.text, "{field},,{dialed}") == [unclear_extension]
  }
}

test "a long run in another cell than its marker is unclear, alone or in a field" {
  text = each(
    "2125550123,x,9175550199",
    "212-555-0123 ext: \n9175550199",
    "212-555-0123 x\t1234567",
    "212-555-0123 #;٩١٧٥٥٥٠١٩٩",
  )

  expect read_in("US", text) fails :unclear_extension
  expect field_in("US", text) == [unclear_extension]
  expect outcomes_in("US", "2125550124, {text} (work), 2125550125")
    == ["+12125550124", unclear_extension, "+12125550125"]
}

test "a run is read if it's short, beside its marker or closed by a #, alone or in a field" {
  (text, extension) = each(
    ("212-555-0123\nExt:\t123456", "123456"),
    ("212-555-0123 ext. 9175550199", "9175550199"),
    ("212-555-0123 ext:\n9175550199#", "9175550199"),
    ("2125550123,,9175550199", "9175550199"),
    ("+12125550123;ext=9175550199", "9175550199"),
    ("212-555-0123\n#9175550199\n", "9175550199"),
  )

  expect read_in("US", text) == "+12125550123;ext={extension}"
  expect field_in("US", text) == ["+12125550123;ext={extension}"]
}

// What may come between a marker and its digits.
table Filler | text: Str  | ends_cell: Bool {
  space      | " "        | false
  colon      | ":"        | false
  stop       | "."        | false
  bracket    | "("        | false
  slash      | "/"        | false
  comma      | ","        | true
  semicolon  | ";"        | true
  tab        | "\t"       | true
  line       | "\r\n"     | true
  paragraph  | "\u{2029}" | true
}

type Fillers = List<Filler> where it.size <= 3

test "digits after a marker are its extension unless they could be the next cell's number" (
  fillers: Fillers,
  run: Run,
) {
  marker = each("x", ",X", "\text", " Extn", "\nextension", "#")
  closing = each("", " ", "#")
  text = "2125550123{marker}{fillers.map(it => it.text).join("")}{text_of(run)}{closing}"
  is_unclear = run.size > 6 and fillers.any(it => it.ends_cell) and closing != "#"
  expected: Text = if is_unclear { unclear_extension } else { "+12125550123;ext={text_of(run)}" }
  expect (read_in("US", text) catch problem { "{problem}" }) == expected
  expect field_in("US", "{text}, 2125550124") == [expected, "+12125550124"]
}

// README.md gives these as limits.

test "digits that are cut off from what they belong to are read alone" {
  expect field_in("US", "+44\t2079460958") == [too_short, "+12079460958"]
}

test "a number may be given without its extension, which is the next entry's problem" {
  expect field_in("US", "212-555-0123, ext. 12 (days)") == ["+12125550123", unclear_extension]
}

test "where lengths vary, digits beside a number can join it" {
  expect field_in("DE", "2) 0171 1234567") == ["+49201711234567"]
  expect field_in("DE", "030/123456 030/654321") == ["+4930123456030", "+49654321"]
}
