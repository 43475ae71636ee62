// Labels are the caller's words, such as tel or work, which a field's entry sets aside.

import phone { Reader }
import ../helpers { field_in, reader_in, summary, texts_in, too_short, unclear_extension }
import ../samples { britain }

test "labels are set aside, and listed in order as they were supplied" {
  field = "Tel. 020 7946 0958 (WORK); Mobile: 07700 900123"
  expect field_in("GB", field) == ["tel: work: +442079460958", "mobile: +447700900123"]
  expect texts_in("GB", field) == ["Tel. 020 7946 0958 (WORK)", "Mobile: 07700 900123"]
  expect reader_in("GB").parse(field) fails :unexpected('T')
  expect field_in("GB", "Work fax 020 7946 0958 tel (work mobile)")
    == ["work: fax: tel: work: mobile: +442079460958"]
}

test "a label's brackets, full stop and colon go with it" {
  field = each(
    "Fax.: (020) 7946 0958",
    "[Fax]: 020 7946 0958",
    "(Fax:)020 7946 0958",
    "Fax\u{a0}: +44 (0)20 7946 0958",
    "(Fax 020 7946 0958)",
    "\u{202a}Fax\u{200e} 020 7946 0958\u{202c}",
    "020 7946 0958（fax）.",
    "020 7946 0958 - fax:",
  )

  expect field_in("GB", field) == ["fax: +442079460958"]
}

test "a full-width colon after a label is unexpected" {
  expect field_in("GB", "Tel： 020 7946 0958") == ["tel: unexpected character '：'"]
}

test "an entry with a problem has its labels too" {
  expect field_in("GB", "Fax:") == ["fax: {too_short}"]
  expect field_in("DE", "030 123456 (12) work") == ["work: {unclear_extension}"]
  expect field_in("DE", "BÜRO 49 171 1234567; 1711234567.0")
    == ["Büro: the number could be +49491711234567 or +491711234567", "unexpected character '.'"]
}

test "a label is a whole word, so a digit that touches one doesn't join the number" {
  expect field_in("GB", "Telex 020 7946 0958") == ["unexpected character 'T'"]
  expect field_in("DE", "Tel2 030 123456") == ["unexpected character 'T'"]
  expect field_in("DE", "030 123456 {each("telefax", "2tel")}") == ["unexpected character 't'"]
}

test "a label between two numbers is unexpected" {
  expect field_in("GB", "Tel 020 7946 0958 Fax 020 7946 0959") == ["tel: unexpected character 'F'"]
}

test "no label is built in" {
  entries = Reader.new([britain], "GB").parse_field("020 7946 0958, Fax 020 7946 0959")
  expect entries.map(summary) == ["+442079460958", "unexpected character 'F'"]
  expect Reader.new([britain], "GB").parse_field("tel:020 7946 0958").map(summary)
    == ["+442079460958"]
}

test "a label can be in any script, and matches in either case" {
  (label, written) = each(
    ("тел", "ТЕЛ"),
    ("携帯", "携帯"),
    ("मोबाइल", "मोबाइल"),
    ("โทรศัพท์", "โทรศัพท์"),
    ("Büro", "BU\u{308}RO"),
    ("Außendienst", "AUSSENDIENST"),
  )

  reader = Reader.new([britain], "GB", labels: [label, written])
  expect reader.parse_field("{written}: 020 7946 0958 ({written})").map(summary)
    == ["{label}: {label}: +442079460958"]
}

test "a label that isn't one word of letters, or that has another meaning, is refused and named" {
  label = each("Ext", "x", "or", "line2", "home phone", "", "OR", "extn", "Extension", "#", " tel")
  expect Reader.new([britain], "GB", labels: ["tel", label]) fails :bad_label(named)
    and named == label
}

test "a refused label's message is safe to print" {
  expect Reader.new([britain], "GB", labels: ["tel\r"]) fails error
    and error.text()
      == "the label 'telU+000D' has to be one word of letters, "
        + "and not 'or' or a word that marks an extension"
}
