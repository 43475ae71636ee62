// Reads numbers that are written without the home's area code.

import phone { Plan, Reader }
import ../helpers { choices_in, field_in, read_in, reader_in, too_short }
import ../samples { belarus, niue, world }

test "an area code that isn't digits that start a longer number is refused and named" {
  code = each("020", "4", "(20)", "2079460958", "", "20 ", "2٠", "20794609580")
  expect reader_in("GB {code}") fails :bad_area_code(named) and named == code
}

test "an area code may be a whole number if a longer one starts with it" {
  _ = reader_in("GB {each("2", "20", "1632", "207946095")}")
}

test "an area code may stop partway through the leading digits, or start like a prefix" {
  _ = reader_in("CA 41")
  _ = reader_in("RU 812")
}

test "only the home's own plan can allow an area code" {
  expect reader_in("CA 212") fails :bad_area_code("212")
}

test "an area code is checked after the plans and before the labels" {
  expect Reader.new([Plan { ..niue, lengths: [] }], "NU", area_code: "") fails :bad_lengths("NU")
  expect Reader.new(world, "FR", area_code: "") fails :unknown_home("FR")
  expect Reader.new(world, "GB", labels: ["x"], area_code: "") fails :bad_area_code("")
}

test "a refused area code's message is safe to print" {
  expect reader_in("GB 20\r") fails error
    and error.text()
      == "the area code '20U+000D' has to be digits that start a longer national number in the "
        + "home region, with no dialing prefix"
}

test "a local number equals the same number written in full" {
  expect read_in("US 212", each("555-0123", "(212) 555-0123", "+1 212 555 0123")) == "+12125550123"
  expect read_in("US 212", "555.0123 x45") == "+12125550123;ext=45"
  expect read_in("US 212", "tel:٥٥٥-٠١٢٣") == "+12125550123"
  expect read_in("GB 20", "7946 0958") == "+442079460958"
  expect read_in("GB 1632", "960123") == "+441632960123"
}

test "no number is local if no area code is supplied" {
  expect read_in("US", "555-0123") fails :too_short
  expect Reader.new(world, "US").parse("555-0123") fails :too_short
}

test "a number from another area or country keeps its own code" {
  expect read_in("US 212", each("917-555-0199", "1 917 555 0199")) == "+19175550199"
  expect read_in("US 212", "011 44 20 7946 0958") == "+442079460958"
}

test "text with no local reading has the problem that it has with no area code" {
  text = each("555-012", "555-01234", "155-0123", "011-4420", "+1 555 0123", "", "+442 0123")
  expect read_in("US 212", text) fails :too_short
  expect read_in("GB 1632", "7946 0958") fails :too_short
  expect read_in("GB 20", "5946 09") fails :wrong_leading_digits
}

test "an area code that's valid by itself isn't a local number" {
  expect read_in("GB 207946095", each("", "()", "x8")) fails :too_short
  expect read_in("GB 207946095", "8") == "+442079460958"
}

test "digits that stop partway through a prefix may be local" {
  expect read_in("US 21255501", "01") == "+12125550101"
}

test "only the home's own plan can allow a local reading" {
  expect read_in("CA 41", "6555 0123") == "+14165550123"
  expect read_in("CA 41", "5555 0123") fails :too_short
}

test "what's refused in a full number is refused in a local one" {
  expect read_in("US 212", "555\t0123") fails :unexpected('\t')
  expect read_in("US 212", each("555012.0", "5550123.0", "555.0000")) fails :unexpected('.')
  expect read_in("US 212", each("5550123,5550124", "555 01 (23)")) fails :unclear_extension
}

test "an extension doesn't make up for a local number's missing digits" {
  expect read_in("US 212", each("555-01 x23", "555,0123", "x5550123")) fails :too_short
}

test "digits that are valid both as they stand and as a local number are ambiguous" {
  expect choices_in("DE 30", "654321 x9").sorted() == ["+4930654321;ext=9", "+49654321;ext=9"]
  expect read_in("DE 30", each("030 654321", "+49 30 654321")) == "+4930654321"
  expect read_in("DE 30", "4321") == "+49304321"
  expect choices_in("GB 2", "794609581").sorted() == ["+442794609581", "+44794609581"]
}

test "a local reading joins the choices of a number that's already ambiguous" {
  expect choices_in("DE 30", "49 89 123456").sorted()
    == ["+49304989123456", "+494989123456", "+4989123456"]
}

test "a number that lost its plus sign and a local one are both shown" {
  plan = Plan { ..belarus, lengths: [6, 11] }
  expect choices_in("BY 17", "375 201234", [plan]).sorted() == ["+37517375201234", "+375201234"]
}

test "where the home has no domestic prefix, a full number may be a local one too" {
  expect read_in("IT 06", each("1234 5678", "+39 06 1234 5678", "06 1234 5678")) == "+390612345678"
  expect choices_in("IT 06", "06 123456").sorted() == ["+390606123456", "+3906123456"]
}

test "a field's local number never borrows its neighbor's area code" {
  cut = each(" or ", ", ", " / ")
  expect field_in("US 212", "917-555-0199{cut}555-0123 (work)")
    == ["+19175550199", "work: +12125550123"]
  expect field_in("US 212", "555-0123{cut}917-555-0199") == ["+12125550123", "+19175550199"]
}

test "an extension in a field doesn't pass for a local number" {
  expect field_in("GB 1632", "960123{each(",", ",,", ", ext. ")}960124 | 960125")
    == ["+441632960123;ext=960124", "+441632960125"]
  expect field_in("GB 1632", "9601,960124")
    == ["no number in that country starts with those digits"]
  expect field_in("US 212", "555-0123 (work), x5550124") == ["work: +12125550123", too_short]
}

test "part of a number can pass for a local one" {
  expect read_in("US 212", "917-555-0") == "+12129175550"
  expect field_in("US 212", "917, 555-0199") == [too_short, "+12125550199"]
}

test "a date or a stray extension can pass for a local number" {
  expect read_in("US 212", "3/14/2027") == "+12123142027"
  expect field_in("DE 30", each("030 123456 x1234 or 1235", "030 123456, ext. 1234/1235"))
    == ["+4930123456;ext=1234", "+49301235"]
  expect field_in("DE 30", "030 123456\t1234") == ["+4930123456", "+49301234"]
}
