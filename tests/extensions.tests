// In a field, an extension mustn't pass for a number, nor a number for an extension.

import ../helpers {
  field_in, outcomes_in, read_in, reader_in, texts_in, too_short, unclear_boundary,
  unclear_extension,
}

table Home | text: Str {
  us       | "US"
  new_york | "US 212"
  gb       | "GB"
  london   | "GB 20"
  de       | "DE"
  berlin   | "DE 30"
}

test "an extension that starts like a prefix doesn't join the number after a slash" {
  expect field_in("US 212", "555-0123,1234 / 555-0124") == [unclear_boundary]
  expect field_in("DE", each("030 123456,01 / 171 1234567", "030/123456;030/654321"))
    == [unclear_boundary]
}

test "nor does it if that number's own extension is in the next cell" {
  expect field_in("US 212", "555-0123,{each("1234", "234")} / 555-0124 ext:\t12")
    == [unclear_boundary]
}

test "digits between a comma and a slash are read where it's clear what they are" {
  expect field_in("US 212", "555-0123,2345 / 555-0124") == ["+12125550123;ext=2345", "+12125550124"]
  expect field_in("DE", "030 123456,12 / 030 654321") == ["+4930123456;ext=12", "+4930654321"]
  expect field_in("DE", "030/123456; 030/654321") == ["+4930123456", "+4930654321"]
  expect field_in("GB", "020/7946 0958,020/7946 0959") == ["+442079460958", "+442079460959"]
  expect field_in("US", "2125550123,9175550199/2125550124")
    == ["+12125550123", "+19175550199", "+12125550124"]
}

// Ways to write one number in a home, with its prefix and without.
fn spellings_in(home: Home) -> List<Text> {
  match home {
    :us => ["212-555-0124", "1 212 555 0124", "+1 212 555 0124"]
    :new_york => ["555-0124", "212-555-0124", "1 212 555 0124"]
    :gb => ["20 7946 0959", "020 7946 0959", "0044 20 7946 0959"]
    :london => ["7946 0959", "20 7946 0959", "020 7946 0959"]
    :de => ["171 1234567", "030 654321", "+49 30 654321"]
    :berlin => ["4321", "030 654321", "+49 30 654321"]
  }
}

// Such digits often start like a prefix or an area code.
type Digit = Int where 0 <= it <= 4
type ShortRun = List<Digit> where 1 <= it.size <= 6

fn text_of(digits: [Digit]) -> Text { digits.map(digit => "{digit}").join("") }

test "an extension and a number after a slash are read as written, or are unclear" (run: ShortRun) {
  home = each(Home.all)
  first = "+44 20 7946 0958{each(",", ";", ",,")}{text_of(run)}"
  for number in spellings_in(home) {
    for tail in ["", " (work)", ",5", " x5", ", ext. 5", " ext:\n5", " x,5", " #\t5 (work)"] {
      entries = outcomes_in(home.text, "{first} / {number}{tail}")
      expect entries == outcomes_in(home.text, first) + outcomes_in(home.text, "{number}{tail}")
        or entries == [unclear_boundary]
    }
  }
}

test "a PIN after an extension stays in its entry, which is unclear" {
  field = "212-555-0123,,1234567#,,7654321; 917-555-0199"
  expect field_in("US 212", field) == [unclear_extension, "+19175550199"]
  expect texts_in("US 212", field)[0] == "212-555-0123,,1234567#,,7654321"
  expect field_in("US 212", "212-555-0123,,1,,2,,2345678") == [unclear_extension]
  expect field_in("DE", each("030 123456 x1,,654321", "030 123456 x1,654321"))
    == [unclear_extension]
}

test "a label, an empty cell or a lone # doesn't make a number of a PIN" {
  between = each(" (work)", " / fax", ", ", " | ", " or ", ",,#")
  expect outcomes_in("US 212", "212-555-0123 x12{between},,7654321") == [unclear_extension]
}

test "digits that a # closes before a slash are the extension" {
  expect field_in("US 212", "212-555-0123,,1234# / 917-555-019") == [unclear_extension]
  expect field_in("DE", "030 123456,,123456#/7") == [unclear_extension]
  expect field_in("US 212", "212-555-0123,,1234# / 917-555-0199")
    == ["+12125550123;ext=1234", "+19175550199"]
}

test "digits between an extension's comma and a slash don't join the next number" {
  expect field_in("US 212", "555-0123 x12,1234 / 555-0124") == [unclear_boundary]
  expect field_in("DE", "030 123456 x1,12 / 030 654321") == [unclear_extension]
}

test "what wouldn't be an extension after a main number is still a number after an extension" {
  next = each(",9175550199", ",,917-555-0199", ", 9175550199")
  expect field_in("US 212", "212-555-0123 x12{next}") == ["+12125550123;ext=12", "+19175550199"]
  expect field_in("US 212", "212-555-0123 x12,7654321") == ["+12125550123;ext=12", "+12127654321"]
  expect field_in("GB", "020/7946 0958 x12,020/7946 0959")
    == ["+442079460958;ext=12", "+442079460959"]
}

test "a word in a cell of its own parts an extension from the next number" {
  expect field_in("DE", "030 123456 x1\nSam,654321")
    == ["+4930123456;ext=1", "unexpected character 'S'", "+49654321"]
}

// What may be left in a field after an extension's digits.
table Trailer | text: Str {
  hash        | "#"
  space       | " "
  stop        | "."
  bracket     | ")"
  slash       | "/"
  comma       | ","
  semicolon   | ";"
  bar         | "|"
  line        | "\r\n"
  word        | " or "
  label       | " (work)"
  invisible   | "\u{200e}"
}

type Trailers = List<Trailer> where it.size <= 4
type Run = List<Digit> where 1 <= it.size <= 12
type Runs = List<Run> where it.size <= 3

test "no digits that are added after an extension and two commas are a second number" (
  home: Home,
  extension: Run,
  trailers: Trailers,
  pins: Runs,
) {
  marker = each(",", ";;", " x", ", (ext. ", "\n#", ";ext=")
  field = "+44 20 7946 0958{marker}{text_of(extension)}{trailers.map(it => it.text).join("")}"
  [entry] = reader_in(home.text).parse_field(field) else return
  if entry.outcome is not :number(_) { return }

  for last in ["654321", "7654321", "2079460959"] {
    dialed = (pins.map(pin => text_of(pin)) + [last]).join(each(",,", "#,,"))
    expect outcomes_in(home.text, "{field},,{dialed}") == [unclear_extension]
  }
}

test "digits that a # closes stay with their number, whatever follows the slash" (
  home: Home,
  pin: Run,
  rest: Run,
) {
  first = "+44 20 7946 0958{each(",", ";", ",,")}{text_of(pin)}{each("#", ") #")}"
  entries = reader_in(home.text).parse_field("{first}/{text_of(rest)}")
  expect entries[0].text.starts_with(first)
}

test "a long run in another cell than its marker is unclear, alone or in a field" {
  text = each(
    "2125550123,x,9175550199",
    "212-555-0123 ext: \n9175550199",
    "212-555-0123 x\t1234567",
    "212-555-0123 #;٩١٧٥٥٥٠١٩٩",
  )

  expect read_in("US", text) fails :unclear_extension
  expect field_in("US", text) == [unclear_extension]
  expect outcomes_in("US", "2125550124, {text} (work), 2125550125")
    == ["+12125550124", unclear_extension, "+12125550125"]
}

test "a run is read if it's short, beside its marker or closed by a #, alone or in a field" {
  (text, extension) = each(
    ("212-555-0123\nExt:\t123456", "123456"),
    ("212-555-0123 ext. 9175550199", "9175550199"),
    ("212-555-0123 ext:\n9175550199#", "9175550199"),
    ("2125550123,,9175550199", "9175550199"),
    ("+12125550123;ext=9175550199", "9175550199"),
    ("212-555-0123\n#9175550199\n", "9175550199"),
  )

  expect read_in("US", text) == "+12125550123;ext={extension}"
  expect field_in("US", text) == ["+12125550123;ext={extension}"]
}

// What may come between a marker and its digits.
table Filler | text: Str  | ends_cell: Bool {
  space      | " "        | false
  colon      | ":"        | false
  stop       | "."        | false
  bracket    | "("        | false
  slash      | "/"        | false
  comma      | ","        | true
  semicolon  | ";"        | true
  tab        | "\t"       | true
  line       | "\r\n"     | true
  paragraph  | "\u{2029}" | true
}

type Fillers = List<Filler> where it.size <= 3

test "digits after a marker are its extension unless they could be the next cell's number" (
  fillers: Fillers,
  run: Run,
) {
  marker = each("x", ",X", "\text", " Extn", "\nextension", "#")
  closing = each("", " ", "#")
  text = "2125550123{marker}{fillers.map(it => it.text).join("")}{text_of(run)}{closing}"
  is_unclear = run.size > 6 and fillers.any(it => it.ends_cell) and closing != "#"
  expected: Text = if is_unclear { unclear_extension } else { "+12125550123;ext={text_of(run)}" }
  expect (read_in("US", text) catch problem { "{problem}" }) == expected
  expect field_in("US", "{text}, 2125550124") == [expected, "+12125550124"]
}

// README.md gives these as limits.

test "digits that are cut off from what they belong to are read alone" {
  expect field_in("US", "+44\t2079460958") == [too_short, "+12079460958"]
}

test "a number may be given without its extension, which is the next entry's problem" {
  expect field_in("US", "212-555-0123, ext. 12 (days)") == ["+12125550123", unclear_extension]
}

test "where lengths vary, digits beside a number can join it" {
  expect field_in("DE", "2) 0171 1234567") == ["+49201711234567"]
  expect field_in("DE", "030/123456 030/654321") == ["+4930123456030", "+49654321"]
}
