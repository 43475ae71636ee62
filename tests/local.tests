// Reads numbers that are written without the home's area code.

import phone { Plan, Reader }
import ../samples { britain, canada, niue, russia, united_states }

const plans: List<Plan> = [
  Plan { ..united_states, leading_digits: ["2", "3", "4", "5", "6", "7", "8", "9"] },
  canada,
  britain,
  russia,
]

fn reader_in(home: Str, area_code: Str?) -> Reader {
  Reader.new(plans, home, labels: ["work", "fax"], area_code)
}

test "an area code that isn't digits that start a longer number is refused and named" {
  code = each("020", "4", "(20)", "2079460958", "", "20 ", "2٠", "20794609580")
  expect reader_in("GB", code) fails :bad_area_code(named) and named == code
}

test "an area code may be a whole number if a longer one starts with it" {
  _ = reader_in("GB", each("2", "20", "1632", "207946095"))
}

test "an area code may stop partway through the leading digits, or start like a prefix" {
  _ = reader_in("CA", "41")
  _ = reader_in("RU", "812")
}

test "only the home's own plan can allow an area code" {
  expect reader_in("CA", "212") fails :bad_area_code("212")
}

test "an area code is checked after the plans and before the labels" {
  expect Reader.new([Plan { ..niue, lengths: [] }], "NU", area_code: "") fails :bad_lengths("NU")
  expect reader_in("FR", "") fails :unknown_home("FR")
  expect Reader.new(plans, "GB", labels: ["x"], area_code: "") fails :bad_area_code("")
}

test "a refused area code's message is safe to print" {
  expect reader_in("GB", "20\r") fails error
    and error.text()
      == "the area code '20U+000D' has to be digits that start a longer national number in the "
        + "home region, with no dialing prefix"
}
