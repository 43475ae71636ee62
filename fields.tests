import ./samples { britain, germany }

fn reader_in(home: Str) -> Reader { Reader.new([britain, germany], home) }

// Each entry's number or problem, as it prints.
fn read_in(home: Str, field: Str) -> List<Text> {
  reader_in(home).parse_field(field).map(entry => entry.outcome.text())
}

fn texts_in(home: Str, field: Str) -> List<Text> {
  reader_in(home).parse_field(field).map(entry => entry.text)
}

const too_short = "the number is too short"

test "a field is cut at each sign, break and or" {
  cut = each(",", "; ", "|", "\t", "\r\n", "\u{85}", "\u{2028}", " or ", "\u{a0}OR\n", " Or or ")
  field = " 020 7946 0958{cut}07700 900123\u{a0}"
  expect read_in("GB", field) == ["+442079460958", "+447700900123"]
  expect texts_in("GB", field) == ["020 7946 0958", "07700 900123"]
}

test "spaces alone never cut, and nor does an or that lacks white space on one side" {
  expect read_in("GB", "020 7946 0958   020 7946 0959") == ["the number is too long"]
  field = each("020 7946 0958 or020", "020 7946 0958or 020", "or 020 7946 0958", "020 7946 0958 or")
  expect read_in("GB", field) == ["unexpected character 'o'"]
}

test "one bad entry doesn't spoil the others" {
  field = "020 7946 0958 or 020 7946\nask Sam | +49 30 123456,"
  expect read_in("GB", field)
    == ["+442079460958", too_short, "unexpected character 'a'", "+4930123456"]
  expect texts_in("GB", field) == ["020 7946 0958", "020 7946", "ask Sam", "+49 30 123456"]
}

test "a blank piece gives no entry" { expect read_in("GB", each("", " ,;\n", "\u{3000}")) == [] }

test "digits after a cut are an entry of their own" {
  expect read_in("GB", "020 7946 0958, 12") == ["+442079460958", too_short]
  expect texts_in("GB", "020 7946 0958, 12") == ["020 7946 0958", "12"]
  expect read_in("DE", "030123456;030654321") == ["+4930123456", "+4930654321"]
  expect read_in("DE", "030 123456\t12") == ["+4930123456", too_short]
}

test "a field that's read as a single number is one piece" {
  expect read_in("DE", each("+\t49 30 123456", "tel:\n030 123456", "(\t030 123456\n)"))
    == ["+4930123456"]
  expect read_in("GB", "020 7946 0958\nx12") == ["+442079460958;ext=12"]
  expect read_in("DE", "030123456,654321") == ["+4930123456;ext=654321"]
  expect read_in("DE", "1711234567,0") == ["+491711234567;ext=0"]
  expect texts_in("DE", "(\t49 171 1234567\n) ") == ["(\t49 171 1234567\n)"]
}
