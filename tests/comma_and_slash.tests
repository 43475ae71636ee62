// Digits between a comma or semicolon and a slash may be an extension, or start the next number.

import ../helpers {
  Digit, Home, Run, field_in, outcomes_in, reader_in, text_of, too_short, unclear_boundary,
  unclear_extension,
}

test "digits between a comma and a slash are read where it's clear what they are" {
  expect field_in("US 212", "555-0123,2345 / 555-0124") == ["+12125550123;ext=2345", "+12125550124"]
  expect field_in("DE", "030 123456,12 / 030 654321") == ["+4930123456;ext=12", "+4930654321"]
  expect field_in("DE", "030/123456; 030/654321") == ["+4930123456", "+4930654321"]
  expect field_in("GB", "020/7946 0958,020/7946 0959") == ["+442079460958", "+442079460959"]
  expect field_in("US", "2125550123,9175550199/2125550124")
    == ["+12125550123", "+19175550199", "+12125550124"]
}

test "an extension stays before a number whose own extension is in the next cell" {
  expect field_in("US 212", "555-0123,2345 / 555-0124 ext:\t12")
    == ["+12125550123;ext=2345", "+12125550124;ext=12"]
}

test "an extension stays between a semicolon and a full-width slash" {
  expect field_in("US 212", "555-0123;2345\u{ff0f}555-0124")
    == ["+12125550123;ext=2345", "+12125550124"]
}

test "an extension between a comma and a slash doesn't join the next number" {
  pause = each(",", ",,")
  expect field_in("DE", "030 123456{pause}12 / {each("030", "+49 30", "0049 30")} 654321")
    == ["+4930123456;ext=12", "+4930654321"]
  expect field_in("DE", "030 123456{pause}654321 / 171 1234567")
    == ["+4930123456;ext=654321", "+491711234567"]
  expect field_in("US", "212 555 0123{pause}12 / 212 555 0124")
    == ["+12125550123;ext=12", "+12125550124"]

  // As one number, 12 / 020 7946 would be valid.
  expect field_in("GB", "020 7946 0958{pause}12 / 020 7946") == [unclear_extension]
}

test "an extension stays with its number before a slash and a local number" {
  expect field_in("US 212", "555-0123,12 / 555-0124") == ["+12125550123;ext=12", "+12125550124"]
  expect field_in("US 212", "555-0123,555/0124") == ["+12125550123", "+12125550124"]
}

test "what looks like a prefix after a slash keeps the digits before it as an extension" {
  expect field_in("GB 20", "7946/0958,7946/0959") == [unclear_extension]
  expect field_in("GB 20", "7946/0958, 7946/0959") == ["+442079460958", "+442079460959"]
}

test "digits that a # closes before a slash are the extension" {
  expect field_in("US 212", "212-555-0123,,1234# / 917-555-019") == [unclear_extension]
  expect field_in("DE", "030 123456,,123456#/7") == [unclear_extension]
  expect field_in("US 212", "212-555-0123,,1234# / 917-555-0199")
    == ["+12125550123;ext=1234", "+19175550199"]
}

test "a # before a slash doesn't close an extension if another follows the slash" {
  expect field_in("GB", "020 7946 0958,12#/#34") == ["+442079460958", "unexpected character '#'"]
}

test "an area code between a comma and a slash isn't taken for an extension" {
  pause = each(",", ";", ";;")
  expect field_in("GB", "020/7946 0958{pause}{each("020", "20")}/7946 0959")
    == ["+442079460958", "+442079460959"]
  expect field_in("US", "212/555-0123{pause}212/555-0124") == ["+12125550123", "+12125550124"]

  // Here a number starts after the slash too.
  expect field_in("DE", "030/123456{pause}{each("030/", "030 / ", "0049/30/")}654321")
    == [unclear_boundary]
}

test "digits between a comma and a slash start the next number if only that reading is valid" {
  expect field_in("GB", "020 7946 0958,12 / 7946 0959") == ["+442079460958", "+441279460959"]
}

test "a bad number with a slash doesn't spoil the one before its comma" {
  expect field_in("GB", "020/7946 0958;020/7946") == ["+442079460958", too_short]
  expect field_in("US", "212/555-0123,212/555") == ["+12125550123", too_short]
}

test "digits between a comma and a slash are unclear if nothing says what they are" {
  expect field_in("IT", "06/123456,06/354321; 06 111111") == [unclear_boundary, "+3906111111"]
  expect field_in("DE", each("030 123456,012 / 030 654321", "030 123456,30/654321"))
    == [unclear_boundary]
}

test "digits that could be an area code, or an extension before a local number, are unclear" {
  field = "917/555-0123;917/555-0124"
  expect field_in("US 212", field) == [unclear_boundary]
  expect field_in("US", field) == ["+19175550123", "+19175550124"]
  expect field_in("GB 20", "020/7946 0958;020/7946 0959") == [unclear_boundary]
}

test "an extension that starts like a prefix doesn't join the number after a slash" {
  expect field_in("US 212", "555-0123,1234 / 555-0124") == [unclear_boundary]
  expect field_in("DE", each("030 123456,01 / 171 1234567", "030/123456;030/654321"))
    == [unclear_boundary]
}

test "an extension doesn't join a number after a slash whose own extension is in the next cell" {
  expect field_in("US 212", "555-0123,{each("1234", "234")} / 555-0124 ext:\t12")
    == [unclear_boundary]
}

test "digits between an extension's comma and a slash don't join the next number" {
  expect field_in("US 212", "555-0123 x12,1234 / 555-0124") == [unclear_boundary]
  expect field_in("DE", "030 123456 x1,12 / 030 654321") == [unclear_extension]
}

// Ways to write one number in a home, with its prefix and without.
fn spellings_in(home: Home) -> List<Text> {
  match home {
    :us => ["212-555-0124", "1 212 555 0124", "+1 212 555 0124"]
    :new_york => ["555-0124", "212-555-0124", "1 212 555 0124"]
    :gb => ["20 7946 0959", "020 7946 0959", "0044 20 7946 0959"]
    :london => ["7946 0959", "20 7946 0959", "020 7946 0959"]
    :de => ["171 1234567", "030 654321", "+49 30 654321"]
    :berlin => ["4321", "030 654321", "+49 30 654321"]
  }
}

type ShortRun = List<Digit> where 1 <= it.size <= 6

test "an extension and a number after a slash are read as written, or are unclear" (run: ShortRun) {
  home = each(Home.all)
  first = "+44 20 7946 0958{each(",", ";", ",,")}{text_of(run)}"
  for number in spellings_in(home) {
    for tail in ["", " (work)", ",5", " x5", ", ext. 5", " ext:\n5", " x,5", " #\t5 (work)"] {
      entries = outcomes_in(home.text, "{first} / {number}{tail}")
      expect entries == outcomes_in(home.text, first) + outcomes_in(home.text, "{number}{tail}")
        or entries == [unclear_boundary]
    }
  }
}

test "digits that a # closes stay with their number, whatever follows the slash" (
  home: Home,
  pin: Run,
  rest: Run,
) {
  first = "+44 20 7946 0958{each(",", ";", ",,")}{text_of(pin)}{each("#", ") #")}"
  entries = reader_in(home.text).parse_field("{first}/{text_of(rest)}")
  expect entries[0].text.starts_with(first)
}
