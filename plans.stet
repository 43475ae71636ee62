// Numbering plans, and the checks that a list of them has to pass before it's used.

part proofs/plans

import json { Json }
import ./numbers { Number }
import ./printing { printable }
import ./rules { Digits, are_sound, have_fault, is_long, is_same_plan, is_short, is_valid }
import ./text_rules { is_safe_to_print }

// How one region's numbers are dialed. Digits are held as text, since their opening zeros matter.
pub data Plan {
  // Any name that the caller likes, such as "GB".
  region: Text,
  // What follows the plus sign, such as "44". Several regions may share one.
  country_code: Text,
  // What's dialed in this region to call abroad, such as "00", or "" if there's nothing.
  exit_prefix: Text,
  // What's dialed in this region before a national number, such as "0", or "" if there's nothing.
  domestic_prefix: Text,
  // A national number starts with one of these.
  leading_digits: List<Text>,
  // A national number has one of these counts of digits. Prefixes don't count.
  lengths: List<Int>,
}

pub Plan is Json

// Why a reader wasn't made. Each case names the regions, label or area code that's at fault.
pub type PlanError =
  | bad_country_code(Text)
  | bad_exit_prefix(Text)
  | bad_domestic_prefix(Text)
  | bad_leading_digits(Text)
  | bad_lengths(Text)
  | repeated_region(Text)
  | overlapping_codes(Text, Text)
  | unknown_home(Text)
  | bad_label(Text)
  | bad_area_code(Text)

PlanError is Shown {
  fn text(self) -> Text {
    claim is_safe_to_print(result)

    printable(match self {
      :bad_country_code(region) => "{region}'s country code has to be digits, and not start with 0"
      :bad_exit_prefix(region) => "{region}'s exit prefix has to be digits"
      :bad_domestic_prefix(region) =>
        "{region}'s domestic prefix has to be digits, and not start with its exit prefix"
      :bad_leading_digits(region) => "{region} needs leading digits, and each has to be digits, "
        + "and no longer than the plan's longest length"
      :bad_lengths(region) => "{region} needs lengths, and each has to be at least 1"
      :repeated_region(region) => "{region} has more than one plan"
      :overlapping_codes(shorter, longer) => "{longer}'s country code starts with {shorter}'s"
      :unknown_home(region) => "there's no plan for the home region, {region}"
      :bad_label(label) => "the label '{label}' has to be one word of letters, "
        + "and not 'or' or a word that marks an extension"
      :bad_area_code(code) => "the area code '{code}' has to be digits that start a longer "
        + "national number in the home region, with no dialing prefix"
    })
  }
}

// The same plan, with its leading digits in order so that they can be searched.
internal fn Plan.sorted(self) -> Plan {
  claim result.leading_digits.is_sorted() and is_same_plan(result, self)

  Plan { ..self, leading_digits: @leading_digits.sorted() }
}

// Whether these digits, with no prefixes, are a valid national number in this region.
internal fn Plan.allows(self, national: Str) -> Bool {
  proved require @leading_digits.is_sorted()
  claim result == is_valid(national.bytes, self)

  not national.is_empty() and @lengths.has(national.size) and @leading_size(national) is not none
}

// The size of the number's longest leading digits in this plan, or none if it isn't allowed here.
internal fn Plan.match_size(self, number: Number) -> Int? {
  proved require @leading_digits.is_sorted()

  if @country_code != number.country_code or not @allows(number.national) { return none }
  @leading_size(number.national)
}

// Whether more digits could make this a valid national number. A length only counts for leading
// digits that fit in it.
internal fn Plan.allows_longer(self, national: Str) -> Bool {
  claim if national.size > 0 { result == is_short(national.bytes, self) }

  proof every_fit_can_be_finished(self, national.bytes)
  @leading_digits.any(
    leading => (national.starts_with(leading) or leading.starts_with(national))
      and @lengths.any(length => length > national.size and length >= leading.size)
  )
}

// Whether it's a valid national number and then some more digits.
internal fn Plan.allows_shorter(self, national: Str) -> Bool {
  claim result == is_long(national.bytes, self)

  proof every_fit_can_be_cut(self, national.bytes)
  @leading_digits.any(
    leading => national.starts_with(leading)
      and @lengths.any(length => max(leading.size, 1) <= length < national.size)
  )
}

// Whether these are digits that some longer national number starts with.
internal fn Plan.allows_area_code(self, code: Str) -> Bool {
  not code.is_empty() and is_digits(code) and @allows_longer(code)
}

// The size of the longest leading digits that a national number starts with, if it has any.
fn Plan.leading_size(self, national: Str) -> Int? {
  proved require @leading_digits.is_sorted()
  claim if result is some(size) {
    any it in @leading_digits { national.starts_with(it) and it.size == size }
  }

  claim every leading in @leading_digits {
    if national.starts_with(leading) { result is some(size) and leading.size <= size }
  }

  // A plan may have an entry for each exchange, so this is a binary search. Any entry that fits is
  // the start of the nearest one, so if that doesn't fit, only what they share is searched again.
  var start = national.bytes, end = @leading_digits.size
  while end > 0 {
    invariant end <= @leading_digits.size and start.is_prefix_of(national.bytes)
    invariant every at, leading in @leading_digits {
      if national.starts_with(leading) { at < end and leading.bytes.is_prefix_of(start) }
    }

    after = @leading_digits[..end].partition_point(leading => leading.bytes <= start)
    proof fits_are_before(@leading_digits[..end], start, after)
    nearest = try @leading_digits[..after].last()
    if start.starts_with(nearest.bytes) { return nearest.size }
    start = start.common_prefix(nearest.bytes)
    end = after - 1
  }

  none
}

// Whether someone in this region who dials these digits is calling abroad.
internal fn Plan.is_exit(self, digits: Str) -> Bool {
  not @exit_prefix.is_empty() and digits.starts_with(@exit_prefix)
}

// Whether the digits start with either of this region's prefixes.
internal fn Plan.is_prefixed(self, digits: Str) -> Bool {
  @is_exit(digits) or (not @domestic_prefix.is_empty() and digits.starts_with(@domestic_prefix))
}

// Fails with the first fault in the plans, if they have one.
internal fn check(plans: [Plan]) fails PlanError {
  claim succeeds == are_sound(plans)
  claim if fails error { have_fault(plans, error) and error is not :unknown_home(_) }

  for at, plan in plans {
    plan.check_fields()
    if plans[..at].any(earlier => earlier.region == plan.region) {
      fail :repeated_region(plan.region)
    }

    // With both 1 and 1264 as codes, one number would have two values.
    if plans.first_where(other => plan.code_extends(other)) is some(shorter) {
      fail :overlapping_codes(shorter.region, plan.region)
    }
  }
}

fn Plan.check_fields(self) fails PlanError {
  // A code such as 0044 has an exit prefix in it, and would match no number.
  if @country_code.is_empty() or @country_code.starts_with("0") or not is_digits(@country_code) {
    fail :bad_country_code(@region)
  }

  if not is_digits(@exit_prefix) { fail :bad_exit_prefix(@region) }

  // If it started with the exit prefix, every domestic call would go abroad.
  if not is_digits(@domestic_prefix) or @is_exit(@domestic_prefix) {
    fail :bad_domestic_prefix(@region)
  }

  // An empty entry would match anything, and so take a domestic prefix for part of the number.
  if @leading_digits.is_empty() or @leading_digits.any(it => it.is_empty() or not is_digits(it)) {
    fail :bad_leading_digits(@region)
  }

  if @lengths.is_empty() or @lengths.any(length => length < 1) { fail :bad_lengths(@region) }

  // No number could start that way. This comes last, so that bad lengths are blamed as such.
  if @leading_digits.any(leading => @lengths.all(length => length < leading.size)) {
    fail :bad_leading_digits(@region)
  }
}

fn Plan.code_extends(self, other: Plan) -> Bool {
  @country_code != other.country_code and @country_code.starts_with(other.country_code)
}

internal fn is_digits(text: Str) -> Bool { text.bytes.all(byte => byte.is_digit()) }
