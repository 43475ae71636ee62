// A slash in a field may be inside a number, or between two.

import ../helpers { field_in, reader_in, texts_in, too_long, unclear_boundary }

test "a slash inside a number doesn't cut" {
  expect field_in("DE", each("030 / 123456", "/030/123456//")) == ["+4930123456"]
  expect texts_in("DE", " /030/123456// ") == ["/030/123456//"]
}

test "a piece is cut at slashes if just one way to cut it gives numbers" {
  field = "030123456{each("/", "//", " / / ", "\u{ff0f}")}030654321"
  expect field_in("DE", field) == ["+4930123456", "+4930654321"]
  expect texts_in("DE", field) == ["030123456", "030654321"]
  expect field_in("DE", "030 123456 / Fax 030 654321") == ["+4930123456", "fax: +4930654321"]
  expect field_in("GB", "020/7946 0958 / 07700/900123") == ["+442079460958", "+447700900123"]
  expect field_in("DE", "+44 20 7946 0958 / 49 171 1234567")
    == ["+442079460958", "the number could be +49491711234567 or +491711234567"]
}

test "a piece is unclear if several ways to cut it at slashes give numbers" {
  expect field_in("DE", "030 1234 / 030 5678") == [unclear_boundary]
  expect reader_in("DE").parse("030 1234 / 030 5678").text() == "+493012340305678"
  expect field_in("DE", "Tel 030 1234/030 5678; 030 123456")
    == ["tel: {unclear_boundary}", "+4930123456"]
  expect field_in("GB", "020 7946 0958 / Fax / 020 7946 0959") == [unclear_boundary]
  expect field_in("DE", "+49 30 1234/567890") == [unclear_boundary]
  expect field_in("GB", "+49 30 1234/567890") == ["+49301234567890"]
}

test "a piece keeps its uncut problem if no way to cut it at slashes gives numbers" {
  expect field_in("GB", "020 7946 0958/9") == [too_long]
  expect field_in("GB", "020 7946 0958 / ask Sam") == ["unexpected character 'a'"]
}

test "the one slash that parts two numbers is found among many" {
  field = "020 7946 0958{" /-".repeat(9)} / Fax {"-/".repeat(9)} 020 7946 0959"
  expect field_in("GB", field) == ["+442079460958", "fax: +442079460959"]
}

test "the longest spelling can have a slash after each digit, and an extension of any length" {
  number = "0/0/4/9/0/1/2/3/4/5/6/7/8/9/0/1/2/3/x{"7".repeat(40)}"
  expect field_in("GB", "{number} / +44 20 7946 0958")
    == ["+491234567890123;ext={"7".repeat(40)}", "+442079460958"]
}

test "an extension stays with its number before a slash" {
  tail = each(",12", ",,12", ", ext. 12", "\nx12#")
  expect field_in("GB", "020 7946 0958{tail} (work) / 020 7946 0959{tail}/+44 20 7946 0950")
    == ["work: +442079460958;ext=12", "+442079460959;ext=12", "+442079460950"]
}

test "a local number can be on either side of a slash, and have one inside it" {
  expect field_in("US 212", "555-0123 / Fax 555-0124") == ["+12125550123", "fax: +12125550124"]
  expect field_in("US 212", "555/0123/555/0124") == ["+12125550123", "+12125550124"]
}

test "a slash after an area code doesn't leave a local number" {
  expect field_in("US 212", "917/555-0199") == ["+19175550199"]
  expect field_in("GB 20", "020/7946 0958; 020/7946 0959") == ["+442079460958", "+442079460959"]
}

test "a slash is unclear if it could be inside one number or before a local one" {
  expect field_in("DE 30", "030 123456/7890") == [unclear_boundary]
  expect field_in("DE", "030 123456/7890") == ["+49301234567890"]

  // The first number could be 555-012-3917.
  expect field_in("US 212", "555-0123 / 917/555-0199") == [unclear_boundary]
}
