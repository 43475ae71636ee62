// Finds the duplicates in a British contact list. The plans in plans.json are only illustrations.

import json
import phone { Number, Plan, Reader }

const plans_json: [u8] = embed "plans.json"

const contacts: List<(Text, Text)> = [
  ("Ada", "020 7946 0958"),
  ("Ada (work)", "+44 (0)20 7946-0958"),
  ("Front desk", "(020) 7946 0958 ext. 12"),
  ("Giulia", "0039 06 1234 5678"),
  ("Giulia R.", "+39.06.1234.5678"),
  ("Marc", "tel:+1-416-555-0123"),
  ("Sam", "020 7946 09 x58"),
  ("Tom", "020 7946 09588"),
  ("Volha", "+375 (8) 291 234 567"),
]

fn main() {
  reader = Reader.new(json.decode<List<Plan>>(plans_json), home: "GB")
  var names_by_number = Map<Number, List<Text>>()
  for (name, text) in contacts {
    number = reader.parse(text) catch problem {
      Console.print("Check {name}: {problem}")
      continue
    }

    names_by_number.get_or_insert(number, []).push(name)
  }

  for number, names in names_by_number {
    Console.print("{number} in {reader.regions(number).join(" or ")}: {names.join(", ")}")
  }
}
