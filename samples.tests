// Plans for the tests. They're simpler than the real ones, but keep what makes each country
// awkward.

import ./plans { Plan }

pub const britain = Plan {
  region: "GB",
  country_code: "44",
  exit_prefix: "00",
  domestic_prefix: "0",
  leading_digits: ["1", "2", "3", "7", "8"],
  lengths: [9, 10],
}

// The domestic prefix is the same as the country code, which Canada shares.
pub const united_states = Plan {
  region: "US",
  country_code: "1",
  exit_prefix: "011",
  domestic_prefix: "1",
  leading_digits: ["2", "3", "4", "5", "6", "7", "8", "9"],
  lengths: [10],
}

pub const canada = Plan { ..united_states, region: "CA", leading_digits: ["416", "604", "800"] }

// There's no domestic prefix, and the opening zero is part of the number.
pub const italy = Plan {
  region: "IT",
  country_code: "39",
  exit_prefix: "00",
  domestic_prefix: "",
  leading_digits: ["0", "3"],
  lengths: [6, 7, 8, 9, 10, 11],
}

// Both prefixes start with 8, and so do some numbers.
pub const russia = Plan {
  region: "RU",
  country_code: "7",
  exit_prefix: "810",
  domestic_prefix: "8",
  leading_digits: ["3", "4", "8", "9"],
  lengths: [10],
}

// As in Russia, but the lengths vary, so they can't always settle what an opening 8 is.
pub const belarus = Plan {
  ..russia,
  region: "BY",
  country_code: "375",
  leading_digits: ["1", "2", "8"],
  lengths: [9, 10],
}

// Its numbers are short enough to pass for other countries' national numbers, code and all.
pub const niue = Plan {
  region: "NU",
  country_code: "683",
  exit_prefix: "00",
  domestic_prefix: "",
  leading_digits: ["4", "8"],
  lengths: [4, 7],
}

// Its lengths vary so widely that a number with the country code in front is often valid too.
pub const germany = Plan {
  region: "DE",
  country_code: "49",
  exit_prefix: "00",
  domestic_prefix: "0",
  leading_digits: ["1", "2", "3", "4", "5", "6", "7", "8", "9"],
  lengths: [6, 7, 8, 9, 10, 11, 12, 13],
}

pub const world: List<Plan> = [
  britain,
  united_states,
  canada,
  italy,
  russia,
  belarus,
  niue,
  germany,
]
