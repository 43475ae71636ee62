// An extension stays with its number, and its digits stay out of the main number.

import phone { Number, Reader }
import ../helpers { choices_in, field_in, read_in, texts_in, too_short, unclear_extension }
import ../samples { world }

test "an extension is part of the value" {
  reader = Reader.new(world, "GB")
  number = Number { country_code: "44", national: "2079460958", extension: "12" }
  expect reader.parse(each("020 7946 0958 x12", "+44 20 7946 0958 ext. 12", "{number}")) == number
  expect reader.parse(each("020 7946 0958", "020 7946 0958 x012")) != number
  expect "{number}" == "+442079460958;ext=12"
}

test "each choice for an ambiguous number has the extension" {
  expect choices_in("BY", "8 201 234 567 x9") == ["+375201234567;ext=9", "+3758201234567;ext=9"]
}

test "a printed number reads back, however long its extension is" (groups: List<u16>, last: u8) {
  reader = Reader.new(world, each("DE", "US"))
  extension = "{groups.map(it => it.zero_pad(3)).join("")}{last}"
  number = Number { country_code: "49", national: "30123450", extension }
  expect reader.parse("{number}") == number
}

test "an extension doesn't make up for missing digits, or make a number too long" {
  expect read_in("US", "212 555 01 x23") fails :too_short
  expect read_in("US", "x2125550123") fails :too_short
  expect read_in("IT", "06 1234 x5678") == "+39061234;ext=5678"
}

test "an extension in brackets stays out of the main number, however the brackets end" {
  tail = each("(12,13)", "(12;13)", "(12 x3)", "(12", "[12", "(1(2)3)", "(()12)")
  expect read_in("DE", "030 123456 {tail}") fails :unclear_extension
}

test "an extension in a bracket that's never closed doesn't make up for missing digits" {
  expect read_in("US", "212 555 01 (23") fails :unclear_extension
}

// What someone might put in brackets after a number. Its own brackets are in pairs, or left open.
table Aside | text: Str {
  digits    | "12"
  space     | " "
  slash     | "/"
  pause     | ","
  marker    | "x"
  group     | "(3)"
  empty     | "[]"
  open      | "("
}

test "nothing in brackets after a number changes it" (asides: List<Aside>, is_closed: Bool) {
  inside = asides.map(it => it.text).join("")
  text = "030 123456 {each("(", "[", "（")}{inside}{if is_closed { ")" } else { "" }}"
  number = Reader.new(world, "DE").parse(text) catch :unclear_extension | :unexpected(_) { return }
  expect number.country_code == "49" and number.national == "30123456"
}

test "an extension stays with its number, and may have labels after it" {
  field = "020 7946 0958, ext. 12 (work), 020 7946 0959,,34"
  expect field_in("GB", field) == ["work: +442079460958;ext=12", "+442079460959;ext=34"]
  expect texts_in("GB", field) == ["020 7946 0958, ext. 12 (work)", "020 7946 0959,,34"]
}

test "an extension stays with its number wherever that is in a field" {
  tail = each(",12", " ;12", ",,12#", ";ext=12", "\nx12", " x\t12", ", (Ext, 12)", "\t,12\n#")
  cut = each(", ", ",", ";;", "|", "\n", " or ")
  expect field_in("GB", ["020 7946 0958{tail}"].repeat(3).join(cut))
    == List<Text>.filled(3, "+442079460958;ext=12")
}

test "in a field, a bad number's extension doesn't pass for a number" {
  expect field_in("DE", "030 12,654321") == [too_short]
  expect field_in("DE", "Telex 030 123456,654321") == ["unexpected character 'T'"]
}

test "in a field, what isn't read as an extension is cut off" {
  expect field_in("GB", "020 7946 0958,,020 7946 0959") == ["+442079460958", "+442079460959"]
  expect field_in("GB", "020 7946 0958, ext.") == ["+442079460958", unclear_extension]
  expect field_in("GB", "020 7946 0958 (work), ext. 12") == ["work: +442079460958", too_short]
  expect field_in("DE", "030 123456 (work),654321") == ["work: +4930123456", "+49654321"]
  expect field_in("DE", "Fax,,030654321") == ["fax: {too_short}", "+4930654321"]
}

test "a number may be given without its extension, which is the next entry's problem" {
  expect field_in("US", "212-555-0123, ext. 12 (days)") == ["+12125550123", unclear_extension]
}

test "a bar parts a number from its extension" {
  field = "020 7946 0958 | ext. 12"
  expect field_in("GB", field) == ["+442079460958", too_short]
  expect texts_in("GB", field)[1] == "ext. 12"
}
