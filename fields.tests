import ./entries { Outcome }
import ./helpers { field_in, reader_in, texts_in, too_long, too_short }
import ./numbers { Number }

test "a field is cut at each sign, break and or" {
  cut = each(",", "; ", "|", "\t", "\r\n", "\u{85}", "\u{2028}", " or ", "\u{a0}OR\n", " Or or ")
  field = " 020 7946 0958{cut}07700 900123\u{a0}"
  expect field_in("GB", field) == ["+442079460958", "+447700900123"]
  expect texts_in("GB", field) == ["020 7946 0958", "07700 900123"]
}

test "spaces alone never cut, and nor does an or that lacks white space on one side" {
  expect field_in("GB", "020 7946 0958   020 7946 0959") == [too_long]
  expect field_in("DE", "030 1234 030 5678") == ["+493012340305678"]
  field = each("020 7946 0958 or020", "020 7946 0958or 020", "or 020 7946 0958", "020 7946 0958 or")
  expect field_in("GB", field) == ["unexpected character 'o'"]
}

test "one bad entry doesn't spoil the others" {
  field = "020 7946 0958 or 020 7946\nask Sam | +49 30 123456,"
  expect field_in("GB", field)
    == ["+442079460958", too_short, "unexpected character 'a'", "+4930123456"]
  expect texts_in("GB", field) == ["020 7946 0958", "020 7946", "ask Sam", "+49 30 123456"]
}

test "a blank piece gives no entry" { expect field_in("GB", each("", " ,;\n", "\u{3000}")) == [] }

test "an invisible mark isn't white space" { expect field_in("GB", "\u{feff}") == [too_short] }

test "digits after a cut are an entry of their own" {
  expect field_in("GB", "020 7946 0958, 12") == ["+442079460958", too_short]
  expect texts_in("GB", "020 7946 0958, 12") == ["020 7946 0958", "12"]
  expect field_in("DE", "030123456;030654321") == ["+4930123456", "+4930654321"]
  expect field_in("DE", "030 123456\t12") == ["+4930123456", too_short]
}

test "a field that's read as a single number is one piece" {
  expect field_in("DE", each("+\t49 30 123456", "(\t030 123456\n)")) == ["+4930123456"]
  expect field_in("DE", "tel:\n030 123456") == ["tel: +4930123456"]
  expect field_in("GB", "020 7946 0958\nx12") == ["+442079460958;ext=12"]
  expect field_in("DE", "030123456,654321") == ["+4930123456;ext=654321"]
  expect field_in("DE", "1711234567,0") == ["+491711234567;ext=0"]
  expect texts_in("DE", "(\t49 171 1234567\n) ") == ["(\t49 171 1234567\n)"]
}

test "digits that are cut off from what they belong to are read alone" {
  expect field_in("US", "+44\t2079460958") == [too_short, "+12079460958"]
}

test "a local number that's cut off from its own area code gets the home's" {
  expect field_in("US 212", "(917)\n555-0199") == [too_short, "+12125550199"]
  expect field_in("US 212", "tel:555-0199;phone-context=+1-917")
    == ["tel: +12125550199", "unexpected character 'p'"]
}

test "a plus sign before a line break counts only if the field has nothing else" {
  expect field_in("DE", "+\n49 30 123456") == ["+4930123456"]

  field = "030 654321 | +\n49 30 123456"
  expect field_in("DE", field)
    == ["+4930654321", too_short, "the number could be +494930123456 or +4930123456"]
  expect texts_in("DE", field) == ["030 654321", "+", "49 30 123456"]

  expect field_in("IT", "+\n393/1234567") == ["+3931234567"]
  expect field_in("IT", "06 123456 | +\n393/1234567") == ["+3906123456", too_short, "+393931234567"]
}

test "where lengths vary, digits beside a number can join it" {
  expect field_in("DE", "2) 0171 1234567") == ["+49201711234567"]
  expect field_in("DE", "Mobile 2 (0171) 1234567") == ["mobile: +49201711234567"]
  expect field_in("DE", "030/123456 030/654321") == ["+4930123456030", "+49654321"]
}

test "printed numbers, joined by a comma and a space, read back" (draws: List<(u32, u64?)>) {
  numbers = draws.map(((local, extension)) => Number {
    country_code: "49",
    national: "30{local.zero_pad(4)}",
    extension: extension.map(it => "0{it}"),
  })

  entries = reader_in(each("DE", "GB")).parse_field(numbers.map(it => it.text()).join(", "))
  expect entries.map(entry => entry.outcome) == numbers.map(number => Outcome.number(number))
}

// test/large_fields.stet tries other text between them.
test "a field of 10,000 numbers is read" {
  field = List<Text>.filled(10_000, "020 7946 0958").join(" / ")
  expect field_in("GB", field) == List<Text>.filled(10_000, "+442079460958")
}
