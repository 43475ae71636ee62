// Compares the reader with a model that works the other way round. In a world with only three
// digits, the model lists every valid number and writes out each of its spellings. The reader is
// then given every string of digits that's short enough to matter.

import phone { Number, Plan, Problem, Reader }

const longest_text = 6

// The numbers that each text is a spelling of.
type Spellings = Map<Text, Set<Number>>

type Model {
  proper: Spellings = Map(),
  loose: Spellings = Map(),
  // The proper spellings that lack a domestic prefix, and the loose ones that lack a plus sign.
  lost_prefix: Set<Text> = Set(),
  lost_plus: Spellings = Map(),
  // The spellings, proper or loose, that start with a plus sign or the exit prefix to call abroad.
  abroad: Set<Text> = Set(),
}

fn digit_strings(max_size: Int) -> List<Text> {
  if max_size == 0 { return [""] }
  shorter = digit_strings(max_size - 1)
  var strings: List<Text> = [""]
  for first in ["0", "1", "2"] { strings.append(shorter.map(rest => "{first}{rest}")) }
  strings
}

fn model_of(plans: [Plan], home: Plan) -> Model {
  var model = Model {}
  for plan in plans {
    for leading in plan.leading_digits {
      for rest in digit_strings(3) {
        national = "{leading}{rest}"
        if plan.lengths.has(national.size) { model.add(plan, national, home) }
      }
    }
  }

  model
}

fn Model.add(edit self, plan: Plan, national: Str, home: Plan) {
  code = plan.country_code
  number = Number { country_code: code, national }
  var proper: List<Text> = ["+{code}"], loose: List<Text> = ["+{code}{plan.domestic_prefix}"]
  has_exit = home.exit_prefix != ""
  if has_exit {
    proper.push("{home.exit_prefix}{code}")
    loose.push("{home.exit_prefix}{code}{plan.domestic_prefix}")
  }

  for opening in proper + loose { @abroad.add("{opening}{national}") }

  if code == home.country_code {
    goes_abroad = has_exit and "{home.domestic_prefix}{national}".starts_with(home.exit_prefix)
    if not goes_abroad { proper.push(home.domestic_prefix) }
    if home.domestic_prefix != "" {
      proper.push("")
      @lost_prefix.add(national)
    }

    for opening in [code, "{code}{plan.domestic_prefix}"] {
      loose.push(opening)
      @lost_plus.get_or_insert("{opening}{national}", Set()).add(number)
    }
  }

  for opening in proper {
    @proper.get_or_insert("{opening}{national}", Set()).add(number)
  }

  for opening in loose {
    @loose.get_or_insert("{opening}{national}", Set()).add(number)
  }
}

fn Model.meanings(self, text: Str) -> Set<Number> {
  if @proper.get(text) is some(numbers) {
    if @lost_prefix.has(text) and @lost_plus.get(text) is some(rivals) {
      return numbers.union(rivals)
    }

    return numbers
  }

  if @loose.get(text) is some(numbers) { return numbers }
  Set()
}

fn meanings(reader: Reader, text: Str) -> Set<Number> {
  number = reader.parse(text) catch problem {
    :ambiguous(choices) = problem else return Set()
    expect choices.size >= 2 and Set.of(choices).size == choices.size
    return Set.of(choices)
  }

  Set.of([number])
}

// With so few values to draw from, prefixes, codes and leading digits often collide.
table Code   | digits: Str {
  one        | "1"
  twenty     | "20"
  twenty_one | "21"
}

table Exit    | digits: Str {
  absent      | ""
  double_zero | "00"
  zero_one    | "01"
  twelve      | "12"
}

table Domestic | digits: Str {
  absent       | ""
  zero         | "0"
  one          | "1"
  two_zero     | "20"
}

table Leading | digits: Str {
  zero        | "0"
  one         | "1"
  two         | "2"
  twelve      | "12"
  zero_two    | "02"
}

type Length = Int where 1 <= it <= 4

data AnyDraw {
  code: Code,
  exit: Exit,
  domestic: Domestic,
  leading: [Leading; 2],
  lengths: [Length; 2],
}

// A reader refuses any other plan.
type Draw = AnyDraw
  where it.leading.all(leading => it.lengths.any(length => leading.digits.size <= length))

fn AnyDraw.plan(self, region: Str) -> Plan {
  Plan {
    region,
    country_code: @code.digits,
    exit_prefix: @exit.digits,
    domestic_prefix: @domestic.digits,
    leading_digits: @leading.map(it => "{it.digits}"),
    lengths: copy @lengths[..],
  }
}

test "a plan is accepted just if each of its leading digits starts a number" (draw: AnyDraw) {
  plan = draw.plan("home")
  nationals = digit_strings(4).filter(it => plan.lengths.has(it.size))
  if plan.leading_digits.all(leading => nationals.any(it => it.starts_with(leading))) {
    _ = Reader.new([plan], "home")
  } else {
    expect Reader.new([plan], "home") fails :bad_leading_digits("home")
  }
}

test "a text means just the numbers that it's a spelling of" (home: Draw, b: Draw, c: Draw) {
  plans = [b.plan("B"), home.plan("home"), c.plan("C")]
  reader = Reader.new(plans, "home")
  model = model_of(plans, plans[1])
  for digits in digit_strings(longest_text) {
    for text in [digits, "+{digits}"] { expect meanings(reader, text) == model.meanings(text) }
  }

  // Some spellings are longer than those.
  for text in model.proper.keys() + model.loose.keys() {
    expect meanings(reader, text) == model.meanings(text)
  }
}

test "every valid number reads back from how it prints" (home: Draw, other: Draw, extension: u16?) {
  plans = [home.plan("home"), other.plan("other")]
  reader = Reader.new(plans, "home")
  for _, numbers in model_of(plans, plans[0]).proper {
    for main in numbers {
      number = Number { ..main, extension: extension.map(it => it.zero_pad(3)) }
      expect reader.parse("{number}") == number
    }
  }
}

test "a domestic prefix in brackets never hides the number after it" (home: Draw, other: Draw) {
  plans = [home.plan("home"), other.plan("other")]
  reader = Reader.new(plans, "home")
  for _, numbers in model_of([plans[1]], plans[0]).proper {
    for number in numbers {
      text = "+{number.country_code} ({other.domestic.digits}) {number.national}"
      expect meanings(reader, text).has(number)
    }
  }
}

fn problem_with(reader: Reader, text: Str) -> Problem? {
  _ = reader.parse(text) catch problem { return problem }
  none
}

test "a number that's too short can be finished, and one that's too long can be cut down" {
  plans = [
    AnyDraw {
      code: :one,
      exit: :zero_one,
      domestic: :one,
      leading: [:two, :twelve],
      lengths: [3, 3],
    }.plan("A"),
    AnyDraw {
      code: :twenty,
      exit: :double_zero,
      domestic: :zero,
      leading: [:one, :two],
      lengths: [2, 4],
    }.plan("B"),
    AnyDraw {
      code: :twenty_one,
      exit: :double_zero,
      domestic: :absent,
      leading: [:zero_two, :one],
      lengths: [2, 3],
    }.plan("C"),
  ]

  home = plans[each(0..3)]
  reader = Reader.new(plans, home.region)
  model = model_of(plans, home)
  spellings = model.proper.keys() + model.loose.keys()
  plus = each("", "+")
  for digits in digit_strings(longest_text) {
    text = "{plus}{digits}"
    can_finish = spellings.any(it => it.size > text.size and it.starts_with(text))
    can_cut = spellings.any(it => it.size < text.size and text.starts_with(it))
    match problem_with(reader, text) else continue {
      :too_short => expect can_finish
      :too_long => expect can_cut
      :wrong_length => expect can_finish and can_cut
      :wrong_leading_digits | :unknown_country => expect not can_finish and not can_cut
      :ambiguous(_) => {}
      :unexpected(_) | :unclear_extension | :unclear_boundary => expect false
    }
  }
}

fn Model.spellings(self) -> Set<Text> { Set.of(@proper.keys() + @loose.keys()) }

// Returns the texts that stop partway through a spelling, or before any national number starts.
fn unfinished(spellings: Set<Text>, openings: Set<Text>) -> Set<Text> {
  var texts = copy openings
  for whole in spellings.union(openings) {
    for size in 0..whole.size { texts.add(whole[..size]) }
  }

  texts
}

test "a refusal says just whether digits are missing or left over" (home: Draw, b: Draw, c: Draw) {
  plans = [b.plan("B"), home.plan("home"), c.plan("C")]
  reader = Reader.new(plans, "home")
  model = model_of(plans, plans[1])
  var openings = Model {}
  for plan in plans { openings.add(plan, "", plans[1]) }

  all_spellings = model.spellings()
  short_anywhere = unfinished(all_spellings, openings.spellings())
  short_abroad = unfinished(model.abroad, openings.abroad)
  exit = home.exit.digits
  for digits in digit_strings(longest_text) {
    for text in [digits, "+{digits}"] {
      problem = problem_with(reader, text) else continue
      if problem is :ambiguous(_) { continue }

      // A call that starts out as one to abroad isn't taken for a broken domestic one.
      has_exit = exit != "" and (text.starts_with(exit) or exit.starts_with(text))
      is_abroad = text.starts_with("+") or has_exit
      spellings = if is_abroad { model.abroad } else { all_spellings }
      is_short = if is_abroad { short_abroad.has(text) } else { short_anywhere.has(text) }
      is_long = List.filled_by(text.size, size => spellings.has(text[..size])).has(true)
      is_known = not is_abroad or openings.abroad.any(it => text.starts_with(it))
      expect problem == match (is_short, is_long) {
        (true, true) => :wrong_length
        (true, false) => :too_short
        (false, true) => :too_long
        (false, false) => if is_known { :wrong_leading_digits } else { :unknown_country }
      }
    }
  }
}

// The valid numbers of one plan, without their country code.
fn nationals_of(plan: Plan) -> List<Text> {
  digit_strings(4).filter(
    it => plan.lengths.has(it.size) and plan.leading_digits.any(leading => it.starts_with(leading))
  )
}

// Each number in the area, by how it's written without its area code.
fn local_spellings(home: Plan, area_code: Str) -> Map<Text, Number> {
  prefixes = [home.exit_prefix, home.domestic_prefix].filter(it => it != "")
  var spellings = Map<Text, Number>()
  for national in nationals_of(home) {
    local = national.strip_prefix(area_code) else continue
    if local == "" or prefixes.any(prefix => local.starts_with(prefix)) { continue }
    spellings[local] = Number { country_code: home.country_code, national }
  }

  spellings
}

fn is_area_code(code: Str, home: Plan) -> Bool {
  code != "" and nationals_of(home).any(it => it.size > code.size and it.starts_with(code))
}

test "an area code is accepted just if a longer number starts with it" (home: Draw, other: Draw) {
  plans = [other.plan("other"), home.plan("home")]
  for code in digit_strings(4) {
    if is_area_code(code, plans[1]) {
      _ = Reader.new(plans, "home", area_code: code)
    } else {
      expect Reader.new(plans, "home", area_code: code) fails :bad_area_code(named)
        and named == code
    }
  }
}

test "an area code adds each local spelling, and changes nothing else" (home: Draw, other: Draw) {
  plans = [other.plan("other"), home.plan("home")]
  model = model_of(plans, plans[1])
  without = Reader.new(plans, "home")
  for code in digit_strings(2).filter(it => is_area_code(it, plans[1])) {
    reader = Reader.new(plans, "home", area_code: code)
    locals = local_spellings(plans[1], code)
    for digits in digit_strings(4) {
      for text in [digits, "+{digits}"] {
        if locals.get(text) is some(local) {
          expect meanings(reader, text) == model.meanings(text).union(Set.of([local]))
        } else {
          expect meanings(reader, text) == model.meanings(text)
          expect problem_with(reader, text) == problem_with(without, text)
        }
      }
    }
  }
}
