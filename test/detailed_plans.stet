// Reads 10,000 numbers and lists their regions, by plans with 160,000 leading digits. Going through
// all of those for each number would take most of a minute.

import phone { Plan, Reader }

const count = 10_000

// Every fifth number from 200000 to 999995.
fn exchanges() -> List<Text> { List.filled_by(160_000, at => "{200_000 + 5 * at}") }

fn plan(region: Str, leading_digits: [Text]) -> Plan {
  Plan {
    region,
    country_code: "1",
    exit_prefix: "011",
    domestic_prefix: "1",
    leading_digits,
    lengths: [10],
  }
}

fn main() {
  detailed = plan("US", exchanges())
  broad = plan("US", ["2", "3", "4", "5", "6", "7", "8", "9"])
  canada = plan("CA", exchanges())
  nested = plan("US", exchanges().flat_map(it => ["{it}00", "{it}011", "{it[..3]}"]))
  check("one plan", [detailed], ["US"])
  check("its entries reversed", [plan("US", exchanges().reversed())], ["US"])
  check("a tie", [canada, detailed], ["CA", "US"])
  check("one carved out of another", [broad, canada], ["CA"])
  check("no entry that fits", [plan("CA", exchanges().map(it => "{it}9")), broad], ["US"])
  check("near misses and repeats", [nested], ["US"])
}

// The numbers are spread over all the exchanges.
fn check(name: Str, plans: [Plan], regions: [Text]) {
  for prefix in ["", "1 ", "+1 ", "011 1 "] {
    start = Clock.monotonic()
    reader = Reader.new(plans, home: "US")
    for at in 0..count {
      national = "{200_000 + 80 * at}0123"
      number = reader.parse("{prefix}{national}")
      if number.national != national or reader.regions(number) != regions {
        panic("wrong answer for {prefix}{national} with {name}")
      }

      time = Clock.monotonic() - start
      if time > 5s { panic("took {time} for {at + 1} numbers with {name}") }
    }
  }
}
