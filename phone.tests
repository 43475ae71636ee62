import ./helpers { choices_in, read_in }
import ./samples { belarus, britain, canada, niue, united_states, world }

// Here the US has leading digits as exact as Canada's for the 800 numbers that they share.
const sharing_800: List<Plan> = [
  britain,
  Plan { ..united_states, leading_digits: ["2", "3", "4", "5", "6", "7", "800", "9"] },
  canada,
]

test "a reader needs sound plans, and one for its home" {
  expect Reader.new(world, "FR") fails :unknown_home("FR")
  expect Reader.new([], "GB") fails :unknown_home("GB")
  expect Reader.new([britain, Plan { ..niue, lengths: [] }], "GB") fails :bad_lengths("NU")
}

test "a number with a plus sign is the same in every home" {
  reader = Reader.new(world, each("GB", "US", "IT", "RU"))
  expect reader.parse("+44 20 7946 0958") == Number { country_code: "44", national: "2079460958" }
  expect reader.parse("+39 06 1234 5678") == Number { country_code: "39", national: "0612345678" }
}

test "a loose spelling or a refusal with a plus sign is the same in every home" {
  home = world[each(0..world.size)].region
  expect read_in(home, each("+44 (0)20 7946 0958", "+44 020 7946 0958")) == "+442079460958"
  expect choices_in(home, "+375 (8) 201 234 567").sorted() == ["+375201234567", "+3758201234567"]
  expect read_in(home, "+44 020 7946") fails :too_short
  expect read_in(home, each("+0044 20 7946 0958", "+020 7946 0958")) fails :unknown_country
}

test "any plan with the country code can allow a number" {
  expect read_in("GB", "+1 (212) 555-0123") == "+12125550123"
  expect read_in("GB", "+1 (416) 555-0123") == "+14165550123"
}

test "a number that's cut off anywhere is too short" {
  expect read_in("GB", "+1 800 555 0123"[..each(1..15)], sharing_800) fails :too_short
  expect read_in("GB", "+683 4002"[..each(1..9)]) fails :too_short
}

test "a number with an extra digit is too long" {
  expect read_in("GB", "+44 20 7946 09580") fails :too_long
}

test "a number between two valid lengths is neither too short nor too long" {
  expect read_in("GB", each("+683 40021", "+683 400212")) fails :wrong_length
}

test "a length that's shorter than a number's leading digits isn't one that it could have" {
  reader = Reader.new([Plan { ..niue, leading_digits: ["4", "88888"] }], "NU")
  expect reader.parse(each("+683 888", "+683 8888", "+683 88888", "+683 888881")) fails :too_short
  expect reader.parse("+683 8888812").text() == "+6838888812"
  expect reader.parse("+683 40021") fails :wrong_length
}

test "a plan is refused if some of its leading digits are longer than all its lengths" {
  plan = Plan { ..niue, region: "XX", leading_digits: ["2", "7700900"], lengths: [4, 6] }
  expect Reader.new([britain, plan], each("XX", "GB")) fails :bad_leading_digits("XX")

  reader = Reader.new([Plan { ..plan, lengths: [4, 7] }], "XX")
  expect reader.parse("+683 7700900").text() == "+6837700900"
}

test "empty text is too short, even in a home with no prefixes" {
  plan = Plan { ..niue, exit_prefix: "", leading_digits: ["88888"], lengths: [5] }
  expect Reader.new([plan], "NU").parse(each("", "+", "+68", "+683")) fails :too_short
}

test "a number that no plan covers is refused" {
  expect read_in("GB", "+33 1 23 45 67 89") fails :unknown_country
  expect read_in("GB", "+44 60 7946 0958") fails :wrong_leading_digits
}

test "domestic and international spellings are equal" {
  expect read_in("GB", each("020 7946 0958", "20 7946 0958", "00 44 20 7946 0958"))
    == "+442079460958"
  expect read_in("US", "011 44 20 7946 0958") == "+442079460958"
  expect read_in("RU", "8-10-44-20-7946-0958") == "+442079460958"
  expect read_in("US", each("(212) 555-0123", "1-212-555-0123")) == "+12125550123"
}

test "only the home's prefixes are dialing instructions" {
  expect read_in("US", each("00 44 20 7946 0958", "0 212 555 0123")) fails :wrong_leading_digits
  expect read_in("GB", "011 44 20 7946 0958") fails :too_long
}

test "a domestic call reaches regions that share the country code" {
  expect read_in("CA", each("212 555 0123", "1 212 555 0123")) == "+12125550123"
  expect read_in("GB", "4002") fails :wrong_leading_digits
}

test "a zero stays where the plan has no domestic prefix" {
  expect read_in("IT", each("06 1234 5678", "0039 06 1234 5678")) == "+390612345678"
  expect read_in("IT", "6 1234 5678") fails :wrong_leading_digits
}

test "an opening digit is a prefix only if the rest is a number" {
  expect read_in("RU", each("8 800 555 3535", "800 555 3535")) == "+78005553535"
}

test "a broken international number isn't taken for a domestic one" {
  expect read_in("IT", "0044 20 7946") fails :too_short
  expect read_in("IT", "0099 123456") fails :unknown_country
  expect read_in("RU", "810 44 20 7946") fails :too_short
}

test "a home with no exit prefix needs a plus sign to call abroad" {
  reader = Reader.new([britain, Plan { ..canada, exit_prefix: "" }], "CA")
  expect reader.parse("416 555 0123").text() == "+14165550123"
  expect reader.parse("44 20 7946 0958") fails :wrong_leading_digits
}

test "a prefix doesn't count toward the length" {
  expect read_in("GB", each("020 7946 09", "0", "00", "")) fails :too_short
  expect read_in("GB", "020 7946 09580") fails :too_long
}

test "digits that stop partway through a prefix are too short" {
  expect read_in("US", each("0", "01")) fails :too_short
  expect read_in("GB", "4") fails :too_short
}

test "a digit that could be the domestic prefix or part of the number is ambiguous" {
  expect choices_in("BY", "8 201 234 567") == ["+375201234567", "+3758201234567"]
  expect read_in("BY", "+375 201 234 567") == "+375201234567"
  expect read_in("BY", "8 8201 234 567") == "+3758201234567"
}

test "digits that could be the exit prefix or part of the number are ambiguous" {
  expect choices_in("RU", "810 683 4002") == ["+6834002", "+78106834002"]
}

test "a number that two regions allow isn't ambiguous" {
  text = each("800 555 0123", "+1 800 555 0123")
  expect read_in(each("US", "CA"), text, sharing_800) == "+18005550123"
}

test "a domestic prefix after the country code is dropped" {
  text = each("+44 (0)20 7946 0958", "+44 020 7946 0958", "0044 (0) 20 7946 0958")
  expect read_in("IT", text) == "+442079460958"
  expect read_in("GB", "+44 (0)20 7946 09") fails :too_short
  expect read_in("GB", "+44 00 20 7946 0958") fails :wrong_leading_digits
}

test "a domestic prefix after the country code needs no brackets, so a digit too many can pass" {
  expect read_in("DE", "+7 8 916 123 45 67") == "+79161234567"
  expect read_in("DE", "+7 843 123 45 678") == "+74312345678"
}

test "a zero after the country code stays unless that country's plan calls it a prefix" {
  expect read_in("GB", "+39 (0)6 1234 5678") == "+390612345678"
  expect read_in("GB", "+1 (0)212 555 0123") fails :wrong_leading_digits
}

test "a correct international number is read as it's written" {
  expect read_in("GB", each("+375 8 201 234 567", "+375 (820) 1234567")) == "+3758201234567"
}

test "a bracketed prefix that could be part of the number is ambiguous" {
  expect choices_in("GB", "+375 (8) 201 234 567") == ["+3758201234567", "+375201234567"]
  expect choices_in("GB", "00375 (8) 201 234 567") == ["+3758201234567", "+375201234567"]
}

test "the home's country code needs no plus sign" {
  expect read_in("GB", each("442079460958", "44 (0)20 7946 0958")) == "+442079460958"
  expect read_in("IT", "39 06 1234 5678") == "+390612345678"
  expect read_in("GB", "39 06 1234 5678") fails :too_long
}

test "where the home has no domestic prefix, digits that are valid as they stand win" {
  expect read_in("IT", "393 123 4567") == "+393931234567"
  expect read_in("IT", "39 06 123 4567") == "+3939061234567"
}

test "digits that lost either a plus sign or a domestic prefix are ambiguous" {
  expect choices_in("DE", "49 171 1234567").sorted() == ["+491711234567", "+49491711234567"]
  expect choices_in("DE", "49 (0)30 123456").sorted() == ["+4930123456", "+4949030123456"]
  expect choices_in("DE", "4930123456 x12").sorted()
    == ["+4930123456;ext=12", "+494930123456;ext=12"]
}

test "a lost plus sign gives a choice with the digit after the code, and one without it" {
  plan = Plan { ..belarus, leading_digits: ["2", "3", "8"], lengths: [6, 7, 10] }
  reader = Reader.new([plan], "BY")
  expect reader.parse("375 8 201234") fails :ambiguous(choices)
    and choices.map(it => it.national).sorted() == ["201234", "3758201234", "8201234"]
}

test "another country's code with no plus sign isn't a choice" {
  expect read_in("DE", "44 20 7946 0958") == "+49442079460958"
}

test "a plus sign or a prefix says whether the opening digits are the country code" {
  text = each("+49 171 1234567", "0049 171 1234567", "0171 1234567", "171 1234567")
  expect read_in("DE", text) == "+491711234567"
  expect read_in("DE", "0491 123456") == "+49491123456"
}

test "digits that start with the home's country code are read if only one length fits" {
  expect read_in("DE", "49 89 1234567890") == "+49891234567890"
  expect read_in("DE", "491234") == "+49491234"
}

test "digits in the next cell or on the next line don't join the main number" {
  expect read_in("DE", "030 123456\t12") fails :unexpected('\t')
  expect read_in("DE", "030 1234\n030 5678") fails :unexpected('\n')
  expect read_in("DE", "030 123456 \r\n12") fails :unexpected('\r')
}

test "a tab or a line break that isn't between the main number's digits is spacing" {
  text = each("\t030 123456\r\n", "+\t49 30 123456", "tel:\n030 123456", "(\t030 123456\n)")
  expect read_in("DE", text) == "+4930123456"
  expect read_in("DE", "030 123456{each("\tx12", "\nExt. 12", " x\t12\n", "\t,12")}")
    == "+4930123456;ext=12"
}

test "an invisible mark may come after an opening tel:, but not before it" {
  expect read_in("GB", "\u{feff}tel:+442079460958") fails :unexpected('t')
  expect read_in("GB", "tel:\u{feff}+442079460958") == "+442079460958"
}

test "a space, a dash or a slash never ends the main number" {
  expect read_in("DE", "030 123456{each(" ", "-", "/")}12") == "+493012345612"
}

test "a spreadsheet's decimal doesn't add a digit" {
  text = each("1711234567.0", "1711234567.00", "+491711234567.0 x12", "+491711234567.0")
  expect read_in("DE", text) fails :unexpected('.')
}

test "no number that was stored as a decimal is read" (stored: u64, more_places: u8) {
  decimal = "{stored}.{each("0", "٠").repeat(1 + Int(more_places))}"
  text = "{each("", "+", "+49", " (", "tel:")}{decimal}{each("", "\r\n", ").", " x12", ",12")}"
  expect read_in("DE", text) fails :unexpected('.')
}

test "a dot that isn't a spreadsheet's decimal point is spacing" {
  expect read_in("DE", each("+49.1711234567", "1711234567.", ".1711234567", "171123456.7"))
    == "+491711234567"
  text = each("030.123456.0", "030 123456.0", "030123456. 0", "030123456·0", "030123456．0")
  expect read_in("DE", each(text, "030 123456-0")) == "+49301234560"
  expect read_in("DE", "030123456.01") == "+493012345601"
  expect read_in("DE", "030123456.010") == "+4930123456010"
  expect read_in("DE", "030123456.0.0") == "+493012345600"
  expect read_in("DE", "030123456 ext.0") == "+4930123456;ext=0"
}

test "equal numbers are one key" {
  reader = Reader.new(world, "GB")
  spellings = ["020 7946 0958", "+44 (0)20 7946 0958", "020 7946 0958 x1"]
  expect Set.of(spellings.map(text => reader.parse(text))).size == 2
}

test "the longest leading digits say which region has a number" {
  reader = Reader.new(sharing_800, each("GB", "US", "CA"))
  expect reader.regions(reader.parse("+44 20 7946 0958")) == ["GB"]
  expect reader.regions(reader.parse("+1 212 555 0123")) == ["US"]
  expect reader.regions(reader.parse("+1 416 555 0123")) == ["CA"]
  expect reader.regions(reader.parse("+1 800 555 0123")) == ["US", "CA"]
}

test "leading digits may be out of order, repeated or the start of one another" {
  a = Plan { ..united_states, region: "A", leading_digits: ["4165", "41", "41"] }
  b = Plan { ..united_states, region: "B", leading_digits: ["416", "2"] }
  reader = Reader.new([a, b], "A")
  expect reader.regions(reader.parse("4165550123")) == ["A"]
  expect reader.regions(reader.parse("4162220123")) == ["B"]
  expect reader.regions(reader.parse("4172220123")) == ["A"]
  expect reader.parse("4222220123") fails :wrong_leading_digits
}

test "a number that no plan allows has no region" {
  reader = Reader.new(world, "GB")
  expect reader.regions(Number { country_code: "33", national: "2079460958" }).is_empty()
  expect reader.regions(Number { country_code: "44", national: "207946" }).is_empty()
}

test "a number that was built with anything but digits has no region" {
  national = each("20 7946 09", "2abcdefghi", "207946;x=1", "20794609٥")
  expect Reader.new(world, "GB").regions(Number { country_code: "44", national }).is_empty()
}

test "each problem has its own message" {
  texts = ["020 7946", "020 7946 09580", "+683 40021", "060 7946 0958", "+33 1", "020 79?", "020 x"]
  messages = texts.map(text => read_in("GB", text) catch problem { "{problem}" })
  expect messages == [
    "the number is too short",
    "the number is too long",
    "the number has too few or too many digits",
    "no number in that country starts with those digits",
    "there's no plan for that country code",
    "unexpected character '?'",
    "the extension is unclear",
  ]
}

test "a message names a control character by its code, and never holds one" {
  expect "{Problem.unexpected('\u{1b}')}" == "unexpected character U+001B"

  reader = Reader.new(world, "GB")
  for code in 0..0xa0 {
    c = Char(u8(code))
    message = reader.parse("020 7946 0958{c}").text() catch problem { "{problem}" }
    expect message.bytes.all(byte => byte is ' '..='~')
  }
}

test "a message gives a region's control characters by their codes" {
  expect Reader.new([britain], "GB\r") fails error
    and error.text() == "there's no plan for the home region, GBU+000D"

  odd = Plan { ..britain, region: "G\u{1b}B" }
  expect Reader.new([Plan { ..odd, lengths: [] }], "GB") fails error
    and error.text() == "GU+001BB needs lengths, and each has to be at least 1"
  expect Reader.new([odd, odd], "GB") fails error
    and error.text() == "GU+001BB has more than one plan"
}

test "a message gives a direction mark or a line separator by its code, and a letter as it is" {
  (home, shown) = each(("GB\u{202e}", "GBU+202E"), ("G\u{2028}B", "GU+2028B"), ("Öst", "Öst"))
  expect Reader.new([britain], home) fails error
    and error.text() == "there's no plan for the home region, {shown}"
}

// Work that grew with the square of the size would run past the time limit.
test "a very long entry is read like any other" {
  size = 200_000
  expect read_in("GB", "020{"7".repeat(size)}") fails :too_long
  expect read_in("GB", "(2)".repeat(size)) fails :unclear_extension
  expect read_in("GB", "{"+( ".repeat(size)}44 20 7946 0958") == "+442079460958"
  expect read_in("GB", "020 7946 0958 {"x".repeat(size)}1") fails :unexpected('x')
  expect read_in("GB", "020{"\t".repeat(size)}7946 0958") fails :unexpected('\t')
  expect read_in("GB", "{"7".repeat(size)}.{"0".repeat(size)}") fails :unexpected('.')
  expect read_in("GB", "020 7946 0958,{"1".repeat(size)}") fails :unclear_extension
  expect read_in("GB", "020 7946 0958 x{"1".repeat(size)}")
    == "+442079460958;ext={"1".repeat(size)}"
}
