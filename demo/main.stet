// Finds the duplicates in a British contact list. The plans in plans.json are only illustrations.

import json
import phone { Number, Plan, Reader }

const plans_json: [u8] = embed "plans.json"

const labels: List<Text> = ["tel", "work", "home", "mobile", "fax"]

const contacts: List<(Text, Text)> = [
  ("Ada", "Tel. 020 7946 0958 (work); Mobile: 07700 900123"),
  ("Ada (work)", "+44 (0)20 7946-0958"),
  ("A. Byron", "07700/900123 / 020/7946 0959"),
  ("Front desk", "(020) 7946 0958, ext. 12, Fax 020 7946 0959"),
  ("Giulia", "0039 06 1234 5678"),
  ("Giulia R.", "+39.06.1234.5678"),
  ("Marc", "tel:+1-416-555-0123"),
  ("Sam", "020 7946 09 x58"),
  ("Tom", "020 7946 09588 or 07700 900456"),
  ("Volha", "+375 (8) 291 234 567"),
]

fn main() {
  reader = Reader.new(json.decode<List<Plan>>(plans_json), home: "GB", labels)
  var names_by_number = Map<Number, List<Text>>()
  for (name, field) in contacts {
    for entry in reader.parse_field(field) {
      match entry.outcome {
        :number(number) => names_by_number.get_or_insert(number, []).push_unique(name)
        :problem(problem) => Console.print("Check {name}'s {entry.text}: {problem}")
      }
    }
  }

  for number, names in names_by_number {
    Console.print("{number} in {reader.regions(number).join(" or ")}: {names.join(", ")}")
  }
}
