import json
import ./samples { britain, italy, united_states, world }

test "plans that share a country code or lack a prefix are accepted" {
  check(world)
  check([Plan { ..britain, exit_prefix: "" }])
}

test "a number needs both its leading digits and a valid length" {
  expect britain.allows("2079460958") and italy.allows("0612345678")
  expect not britain.allows(each("0207946095", "20794609", "20794609580", ""))
}

test "a country code is digits, with no plus sign or exit prefix" {
  expect check([
    Plan { ..britain, country_code: each("", "+44", "0044", "4 4") },
  ]) fails :bad_country_code("GB")
}

test "a prefix is digits" {
  expect check([Plan { ..britain, exit_prefix: "+" }]) fails :bad_exit_prefix("GB")
  expect check([Plan { ..britain, domestic_prefix: "(0)" }]) fails :bad_domestic_prefix("GB")
}

test "a domestic prefix can't dial abroad" {
  expect check([Plan { ..britain, domestic_prefix: each("00", "001") }]) fails :bad_domestic_prefix(
    "GB"
  )
}

test "a plan has to say how its numbers start" {
  expect check([Plan { ..britain, leading_digits: [] }]) fails :bad_leading_digits("GB")
  expect check([
    Plan { ..britain, leading_digits: ["1", each("", "[2-9]")] },
  ]) fails :bad_leading_digits("GB")
}

test "a plan has to say how long its numbers are" {
  expect check([Plan { ..britain, lengths: [] }]) fails :bad_lengths("GB")
  expect check([Plan { ..britain, lengths: [10, each(0, -1)] }]) fails :bad_lengths("GB")
  check([Plan { ..britain, lengths: [1] }])
}

test "a region has one plan" {
  expect check([britain, italy, britain]) fails :repeated_region("GB")
}

test "no country code starts with another, in either order" {
  anguilla = Plan { ..united_states, region: "AI", country_code: "1264" }
  expect check([united_states, anguilla]) fails :overlapping_codes("US", "AI")
  expect check([anguilla, united_states]) fails :overlapping_codes("US", "AI")
  expect "{PlanError.overlapping_codes("US", "AI")}" == "AI's country code starts with US's"
}

test "a plan can be read from JSON" {
  text = `{"region": "GB", "country_code": "44", "exit_prefix": "00", "domestic_prefix": "0", `
    + `"leading_digits": ["1", "2", "3", "7", "8"], "lengths": [9, 10]}`

  expect json.decode<Plan>(text) == britain
}

test "each refusal says what's wrong, and with which region" {
  errors: List<PlanError> = [
    :bad_country_code("GB"),
    :bad_exit_prefix("GB"),
    :bad_domestic_prefix("GB"),
    :bad_leading_digits("GB"),
    :bad_lengths("GB"),
    :repeated_region("GB"),
    :unknown_home("GB"),
  ]

  expect errors.map(it => it.text()) == [
    "GB's country code has to be digits, and not start with 0",
    "GB's exit prefix has to be digits",
    "GB's domestic prefix has to be digits, and not start with its exit prefix",
    "GB needs leading digits, and each has to be digits, "
      + "and no longer than the plan's longest length",
    "GB needs lengths, and each has to be at least 1",
    "GB has more than one plan",
    "there's no plan for the home region, GB",
  ]
}
