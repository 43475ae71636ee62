// Reads fields of 10,000 numbers. Work that grew with the square of their size would take minutes.

import json
import phone { Plan, Reader }

const plans_json: [u8] = embed "../demo/plans.json"

const count = 10_000

const number = "+442079460958"

const unclear: List<Text> = ["it's unclear where one number ends and the next begins"]

fn main() {
  plans = json.decode<List<Plan>>(plans_json)
  reader = Reader.new(plans, home: "GB", labels: ["fax"])
  london = Reader.new(plans, home: "GB", labels: ["fax"], area_code: "20")
  for between in [" / ", "//", ",", "; ", "|", "\t", "\r\n", " or ", " / Fax: ", " (fax)/"] {
    numbers = List<Text>.filled(count, number)
    check(reader, between, numbers)
    check_one(london, "020 7946 0958", between, numbers)
    check_one(london, "7946 0958", between, numbers)

    // Straight after a comma, 020 could be an extension before a local number.
    check_one(london, "020/7946/0958", between, if between == "," { unclear } else { numbers })

    // The 0 after the slash looks like a prefix, so digits straight after a comma are an extension.
    with_slashes: List<Text> = if between == "," { ["the extension is unclear"] } else { numbers }
    check_one(london, "7946/0958", between, with_slashes)
  }

  var with_extensions = List<Text>.filled(count - 1, "{number};ext=12")
  with_extensions.push(number)
  for between in [",12/", ",,12,", "\nx12 / "] { check(reader, between, with_extensions) }

  for between in [" / Fax / ", "/-".repeat(50)] { check(reader, between, unclear) }

  // A PIN follows each extension, and then one extension has them all.
  var with_pins = List<Text>.filled(count - 1, "the extension is unclear")
  with_pins.push(number)
  check(reader, " x12 (fax),,34; ", with_pins)
  check_one(london, "79460958", ",,", ["the extension is unclear"])

  check(reader, " ", ["the number is too long"])
  check(reader, " Fax ", ["unexpected character 'F'"])
  check(reader, " / ask Sam / ", ["unexpected character 'a'"])
}

fn check(reader: Reader, between: Str, expected: [Text]) {
  for written in ["020 7946 0958", "020/7946/0958"] {
    check_one(reader, written, between, expected)
  }
}

fn check_one(reader: Reader, written: Str, between: Str, expected: [Text]) {
  start = Clock.monotonic()
  entries = reader.parse_field(List<Text>.filled(count, written).join(between))
  time = Clock.monotonic() - start
  if entries.map(entry => entry.outcome.text()) != expected {
    panic("wrong entries for {written} with '{between}'")
  }

  if time > 20s { panic("took {time} for {written} with '{between}'") }
}
