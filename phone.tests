import ./samples { britain, niue, world }

// Reads a number in one of the sample regions, and prints it.
fn read_in(home: Str, text: Str) -> Text { Reader.new(world, home).parse(text).text() }

test "a reader needs sound plans, and one for its home" {
  expect Reader.new(world, "FR") fails :unknown_home("FR")
  expect Reader.new([], "GB") fails :unknown_home("GB")
  expect Reader.new([britain, Plan { ..niue, lengths: [] }], "GB") fails :bad_lengths("NU")
}

test "a number with a plus sign is the same in every home" {
  reader = Reader.new(world, each("GB", "US", "IT", "RU"))
  expect reader.parse("+44 20 7946 0958") == Number { country_code: "44", national: "2079460958" }
  expect reader.parse("+39 06 1234 5678") == Number { country_code: "39", national: "0612345678" }
}

test "any plan with the country code can allow a number" {
  expect read_in("GB", "+1 (212) 555-0123") == "+12125550123"
  expect read_in("GB", "+1 (416) 555-0123") == "+14165550123"
}

test "a number that's cut off anywhere is too short" {
  expect read_in("GB", "+1 800 555 0123"[..each(1..15)]) fails :too_short
  expect read_in("GB", "+683 4002"[..each(1..9)]) fails :too_short
}

test "a number with an extra digit is too long" {
  expect read_in("GB", "+44 20 7946 09580") fails :too_long
}

test "a number between two valid lengths is neither too short nor too long" {
  expect read_in("GB", each("+683 40021", "+683 400212")) fails :wrong_length
}

test "a number that no plan covers is refused" {
  expect read_in("GB", "+33 1 23 45 67 89") fails :unknown_country
  expect read_in("GB", "+44 60 7946 0958") fails :wrong_leading_digits
}
