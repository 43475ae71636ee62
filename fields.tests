import ./entries { Outcome }
import ./helpers {
  field_in, reader_in, summary, texts_in, too_long, too_short, unclear_boundary, unclear_extension,
}
import ./numbers { Number }
import ./samples { britain }

test "a field is cut at each sign, break and or" {
  cut = each(",", "; ", "|", "\t", "\r\n", "\u{85}", "\u{2028}", " or ", "\u{a0}OR\n", " Or or ")
  field = " 020 7946 0958{cut}07700 900123\u{a0}"
  expect field_in("GB", field) == ["+442079460958", "+447700900123"]
  expect texts_in("GB", field) == ["020 7946 0958", "07700 900123"]
}

test "spaces alone never cut, and nor does an or that lacks white space on one side" {
  expect field_in("GB", "020 7946 0958   020 7946 0959") == [too_long]
  expect field_in("DE", "030 1234 030 5678") == ["+493012340305678"]
  field = each("020 7946 0958 or020", "020 7946 0958or 020", "or 020 7946 0958", "020 7946 0958 or")
  expect field_in("GB", field) == ["unexpected character 'o'"]
}

test "one bad entry doesn't spoil the others" {
  field = "020 7946 0958 or 020 7946\nask Sam | +49 30 123456,"
  expect field_in("GB", field)
    == ["+442079460958", too_short, "unexpected character 'a'", "+4930123456"]
  expect texts_in("GB", field) == ["020 7946 0958", "020 7946", "ask Sam", "+49 30 123456"]
}

test "a blank piece gives no entry" { expect field_in("GB", each("", " ,;\n", "\u{3000}")) == [] }

test "an invisible mark isn't white space" { expect field_in("GB", "\u{feff}") == [too_short] }

test "digits after a cut are an entry of their own" {
  expect field_in("GB", "020 7946 0958, 12") == ["+442079460958", too_short]
  expect texts_in("GB", "020 7946 0958, 12") == ["020 7946 0958", "12"]
  expect field_in("DE", "030123456;030654321") == ["+4930123456", "+4930654321"]
  expect field_in("DE", "030 123456\t12") == ["+4930123456", too_short]
}

test "a field that's read as a single number is one piece" {
  expect field_in("DE", each("+\t49 30 123456", "(\t030 123456\n)")) == ["+4930123456"]
  expect field_in("DE", "tel:\n030 123456") == ["tel: +4930123456"]
  expect field_in("GB", "020 7946 0958\nx12") == ["+442079460958;ext=12"]
  expect field_in("DE", "030123456,654321") == ["+4930123456;ext=654321"]
  expect field_in("DE", "1711234567,0") == ["+491711234567;ext=0"]
  expect texts_in("DE", "(\t49 171 1234567\n) ") == ["(\t49 171 1234567\n)"]
}

test "labels are set aside, and listed in order as they were supplied" {
  field = "Tel. 020 7946 0958 (WORK); Mobile: 07700 900123"
  expect field_in("GB", field) == ["tel: work: +442079460958", "mobile: +447700900123"]
  expect texts_in("GB", field) == ["Tel. 020 7946 0958 (WORK)", "Mobile: 07700 900123"]
  expect reader_in("GB").parse(field) fails :unexpected('T')
  expect field_in("GB", "Work fax 020 7946 0958 tel (work mobile)")
    == ["work: fax: tel: work: mobile: +442079460958"]
}

test "a label's brackets, full stop and colon go with it" {
  field = each(
    "Fax.: (020) 7946 0958",
    "[Fax]: 020 7946 0958",
    "(Fax:)020 7946 0958",
    "Fax\u{a0}: +44 (0)20 7946 0958",
    "(Fax 020 7946 0958)",
    "\u{202a}Fax\u{200e} 020 7946 0958\u{202c}",
    "020 7946 0958（fax）.",
    "020 7946 0958 - fax:",
  )

  expect field_in("GB", field) == ["fax: +442079460958"]
}

test "an entry with a problem has its labels too" {
  expect field_in("GB", "Fax:") == ["fax: {too_short}"]
  expect field_in("DE", "030 123456 (12) work") == ["work: {unclear_extension}"]
  expect field_in("DE", "BÜRO 49 171 1234567; 1711234567.0")
    == ["Büro: the number could be +49491711234567 or +491711234567", "unexpected character '.'"]
}

test "a label is a whole word, so a digit that touches one doesn't join the number" {
  expect field_in("GB", "Telex 020 7946 0958") == ["unexpected character 'T'"]
  expect field_in("DE", "Tel2 030 123456") == ["unexpected character 'T'"]
  expect field_in("DE", "030 123456 {each("telefax", "2tel")}") == ["unexpected character 't'"]
}

test "a label between two numbers is unexpected" {
  expect field_in("GB", "Tel 020 7946 0958 Fax 020 7946 0959") == ["tel: unexpected character 'F'"]
}

test "no label is built in" {
  entries = Reader.new([britain], "GB").parse_field("020 7946 0958, Fax 020 7946 0959")
  expect entries.map(summary) == ["+442079460958", "unexpected character 'F'"]
  expect Reader.new([britain], "GB").parse_field("tel:020 7946 0958").map(summary)
    == ["+442079460958"]
}

test "a label can be in any script, and matches in either case" {
  (label, written) = each(
    ("тел", "ТЕЛ"),
    ("携帯", "携帯"),
    ("मोबाइल", "मोबाइल"),
    ("โทรศัพท์", "โทรศัพท์"),
    ("Büro", "BU\u{308}RO"),
    ("Außendienst", "AUSSENDIENST"),
  )

  reader = Reader.new([britain], "GB", labels: [label, written])
  expect reader.parse_field("{written}: 020 7946 0958 ({written})").map(summary)
    == ["{label}: {label}: +442079460958"]
}

test "a label that isn't one word of letters, or that has another meaning, is refused and named" {
  label = each("Ext", "x", "or", "line2", "home phone", "", "OR", "extn", "Extension", "#", " tel")
  expect Reader.new([britain], "GB", labels: ["tel", label]) fails :bad_label(named)
    and named == label
}

test "a refused label's message is safe to print" {
  expect Reader.new([britain], "GB", labels: ["tel\r"]) fails error
    and error.text()
      == "the label 'telU+000D' has to be one word of letters, "
        + "and not 'or' or a word that marks an extension"
}

test "an extension stays with its number, and may have labels after it" {
  field = "020 7946 0958, ext. 12 (work), 020 7946 0959,,34"
  expect field_in("GB", field) == ["work: +442079460958;ext=12", "+442079460959;ext=34"]
  expect texts_in("GB", field) == ["020 7946 0958, ext. 12 (work)", "020 7946 0959,,34"]
}

test "an extension stays wherever it is in the field" {
  tail = each(",12", " ;12", ",,12#", ";ext=12", "\nx12", " x\t12", ", (Ext, 12)", "\t,12\n#")
  cut = each(", ", ",", ";;", "|", "\n", " or ")
  expect field_in("GB", ["020 7946 0958{tail}"].repeat(3).join(cut))
    == List<Text>.filled(3, "+442079460958;ext=12")
}

test "a long run after one pause is an extension only with its closing #" {
  expect field_in("DE", "030123456,030654321{each("#", "\t#")} | 030111111")
    == ["+4930123456;ext=030654321", "+4930111111"]
  expect field_in("DE", "030123456,030654321\t#12") == ["+4930123456", "+4930654321;ext=12"]
  expect field_in("DE", "030123456 x12\n#34") == ["+4930123456;ext=12", too_short]
}

test "a number has just one extension" {
  expect field_in("DE", "030123456,12,654321") == [unclear_extension]
  expect field_in("DE", "030123456 x12,,030654321") == [unclear_extension]
}

test "what isn't read as an extension is cut off" {
  expect field_in("GB", "020 7946 0958,,020 7946 0959") == ["+442079460958", "+442079460959"]
  expect field_in("GB", "020 7946 0958, ext.") == ["+442079460958", unclear_extension]
  expect field_in("GB", "020 7946 0958 (work), ext. 12") == ["work: +442079460958", too_short]
  expect field_in("DE", "030 123456 (work),654321") == ["work: +4930123456", "+49654321"]
  expect field_in("DE", "Fax,,030654321") == ["fax: {too_short}", "+4930654321"]
}

test "a bad number's extension doesn't pass for a number" {
  expect field_in("DE", "030 12,654321") == [too_short]
  expect field_in("DE", "Telex 030 123456,654321") == ["unexpected character 'T'"]
}

test "printed numbers, joined by a comma and a space, read back" (draws: List<(u32, u64?)>) {
  numbers = draws.map(((local, extension)) => Number {
    country_code: "49",
    national: "30{local.zero_pad(4)}",
    extension: extension.map(it => "0{it}"),
  })

  entries = reader_in(each("DE", "GB")).parse_field(numbers.map(it => it.text()).join(", "))
  expect entries.map(entry => entry.outcome) == numbers.map(number => Outcome.number(number))
}

test "a slash inside a number doesn't cut" {
  expect field_in("DE", each("030 / 123456", "/030/123456//")) == ["+4930123456"]
  expect texts_in("DE", " /030/123456// ") == ["/030/123456//"]
}

test "a slash cuts where just one way works" {
  field = "030123456{each("/", "//", " / / ", "\u{ff0f}")}030654321"
  expect field_in("DE", field) == ["+4930123456", "+4930654321"]
  expect texts_in("DE", field) == ["030123456", "030654321"]
  expect field_in("DE", "030 123456 / Fax 030 654321") == ["+4930123456", "fax: +4930654321"]
  expect field_in("GB", "020/7946 0958 / 07700/900123") == ["+442079460958", "+447700900123"]
  expect field_in("DE", "+44 20 7946 0958 / 49 171 1234567")
    == ["+442079460958", "the number could be +49491711234567 or +491711234567"]
}

test "a piece is unclear if several ways work" {
  expect field_in("DE", "030 1234 / 030 5678") == [unclear_boundary]
  expect reader_in("DE").parse("030 1234 / 030 5678").text() == "+493012340305678"
  expect field_in("DE", "Tel 030 1234/030 5678; 030 123456")
    == ["tel: {unclear_boundary}", "+4930123456"]
  expect field_in("GB", "020 7946 0958 / Fax / 020 7946 0959") == [unclear_boundary]
  expect field_in("DE", "+49 30 1234/567890") == [unclear_boundary]
  expect field_in("GB", "+49 30 1234/567890") == ["+49301234567890"]
}

test "a piece keeps the problem that it has uncut if no way works" {
  expect field_in("GB", "020 7946 0958/9") == [too_long]
  expect field_in("GB", "020 7946 0958 / ask Sam") == ["unexpected character 'a'"]
}

test "the one slash that works is found among many" {
  field = "020 7946 0958{" /-".repeat(9)} / Fax {"-/".repeat(9)} 020 7946 0959"
  expect field_in("GB", field) == ["+442079460958", "fax: +442079460959"]
}

test "the longest spelling can have a slash after each digit, and an extension of any length" {
  number = "0/0/4/9/0/1/2/3/4/5/6/7/8/9/0/1/2/3/x{"7".repeat(40)}"
  expect field_in("GB", "{number} / +44 20 7946 0958")
    == ["+491234567890123;ext={"7".repeat(40)}", "+442079460958"]
}

test "an extension stays with its number before a slash" {
  tail = each(",12", ",,12", ", ext. 12", "\nx12#")
  expect field_in("GB", "020 7946 0958{tail} (work) / 020 7946 0959{tail}/+44 20 7946 0950")
    == ["work: +442079460958;ext=12", "+442079460959;ext=12", "+442079460950"]
}

// test/large_fields.stet tries other text between them.
test "a field of 10,000 numbers is read" {
  field = List<Text>.filled(10_000, "020 7946 0958").join(" / ")
  expect field_in("GB", field) == List<Text>.filled(10_000, "+442079460958")
}
