// More than six digits where an extension could be may be the next number instead.

import ../helpers { Run, field_in, outcomes_in, read_in, text_of, too_short, unclear_extension }

test "an extension after one pause can have six digits, in any script" {
  expect read_in("DE", "030123456{each(",654321", ";654321 ", ",٦٥٤٣٢١")}")
    == "+4930123456;ext=654321"
}

test "a second number after one pause isn't taken for an extension" {
  text = each("030123456;030654321", "+49 30 123456,7654321", "(030123456 ,7654321).")
  expect read_in("DE", text) fails :unclear_extension
}

test "two numbers in a list are never read as one" (first: u32, second: u32) {
  between = "{each("", " ")}{each(",", ";")}{each("", " ")}"
  text = "0{first.zero_pad(6)}{between}0{second.zero_pad(6)}{each("", ".", "\r\n", ",", ";12")}"
  expect read_in("DE", text) fails :unclear_extension | :unexpected(',') | :unexpected(';')
}

test "a long extension is read after a marker, after two pauses or with a closing #" {
  text = each(
    "030123456,,030654321",
    "030123456;,030654321",
    "030123456,030654321#",
    "030123456;030654321 #",
    "030123456 x030654321",
    "030123456#030654321",
    "+4930123456;ext=030654321",
  )

  expect read_in("DE", text) == "+4930123456;ext=030654321"
}

test "in a field, a long run after one pause is an extension only with its closing #" {
  expect field_in("DE", "030123456,030654321{each("#", "\t#")} | 030111111")
    == ["+4930123456;ext=030654321", "+4930111111"]
  expect field_in("DE", "030123456,030654321\t#12") == ["+4930123456", "+4930654321;ext=12"]
  expect field_in("DE", "030123456 x12\n#34") == ["+4930123456;ext=12", too_short]
}

test "a long run in another cell than its marker is unclear, alone or in a field" {
  text = each(
    "2125550123,x,9175550199",
    "212-555-0123 ext: \n9175550199",
    "212-555-0123 x\t1234567",
    "212-555-0123 #;٩١٧٥٥٥٠١٩٩",
  )

  expect read_in("US", text) fails :unclear_extension
  expect field_in("US", text) == [unclear_extension]
  expect outcomes_in("US", "2125550124, {text} (work), 2125550125")
    == ["+12125550124", unclear_extension, "+12125550125"]
}

test "a local number on the line after a marker is unclear, unless a # closes it" {
  expect field_in("US 212", "555-0123 ext:\n5550124") == [unclear_extension]
  expect field_in("US 212", "555-0123 x\n5550124#") == ["+12125550123;ext=5550124"]
}

test "a run is an extension if it's short, beside its marker or closed by a #" {
  (text, extension) = each(
    ("212-555-0123\nExt:\t123456", "123456"),
    ("212-555-0123 ext. 9175550199", "9175550199"),
    ("212-555-0123 ext:\n9175550199#", "9175550199"),
    ("2125550123,,9175550199", "9175550199"),
    ("+12125550123;ext=9175550199", "9175550199"),
    ("212-555-0123\n#9175550199\n", "9175550199"),
  )

  expect read_in("US", text) == "+12125550123;ext={extension}"
  expect field_in("US", text) == ["+12125550123;ext={extension}"]
}

// What may come between a marker and its digits.
table Filler | text: Str  | ends_cell: Bool {
  space      | " "        | false
  colon      | ":"        | false
  stop       | "."        | false
  bracket    | "("        | false
  slash      | "/"        | false
  comma      | ","        | true
  semicolon  | ";"        | true
  tab        | "\t"       | true
  line       | "\r\n"     | true
  paragraph  | "\u{2029}" | true
}

type Fillers = List<Filler> where it.size <= 3

test "digits after a marker are its extension unless they could be the next cell's number" (
  fillers: Fillers,
  run: Run,
) {
  marker = each("x", ",X", "\text", " Extn", "\nextension", "#")
  closing = each("", " ", "#")
  text = "2125550123{marker}{fillers.map(it => it.text).join("")}{text_of(run)}{closing}"
  is_unclear = run.size > 6 and fillers.any(it => it.ends_cell) and closing != "#"
  expected: Text = if is_unclear { unclear_extension } else { "+12125550123;ext={text_of(run)}" }
  expect (read_in("US", text) catch problem { "{problem}" }) == expected
  expect field_in("US", "{text}, 2125550124") == [expected, "+12125550124"]
}
