test "punctuation is dropped" {
  text = each("2125550123", "(212) 555-0123", "212.555.0123", " 212/555 01 23\r\n", "[212]5550123")
  expect scan(text).digits == "2125550123"
  expect not scan(text).has_plus
}

test "opening zeros are kept" { expect scan("00 44 (0)20").digits == "0044020" }

test "a plus sign can come anywhere before the first digit" {
  text = each("+44 20", "(+44) 20", " + 44 20", "++44 20", "＋44 20")
  expect scan(text).has_plus and scan(text).digits == "4420"
}

test "a plus sign after a digit is refused" {
  expect scan(each("212 555 0123 +45", "+44 20 / +44 21")) fails :unexpected('+')
}

test "digits of any script become ASCII" {
  expect scan(each("（０３）１２ー３４", "٠٣ ١٢٣٤", "०३ १२३४")).digits == "031234"
}

test "invisible marks, special spaces and dashes are dropped" {
  expect scan("\u{202a}+1\u{a0}212\u{2011}555\u{2013}01\u{2212}23\u{202c}").digits == "12125550123"
}

test "a tel: link is read" {
  expect scan(each("tel:+1-212", " TEL: +1 212")) == scan("+1212")
  expect scan("fax:+1-212") fails :unexpected('f')
}

test "letters and footnote marks are refused, and not skipped" {
  expect scan("1-800-FLOWERS") fails :unexpected('F')
  expect scan("212 555 0123²") fails :unexpected('²')
}

test "bracketed groups are found by their digits" {
  expect scan("(+44) (0)20 ( 79 46 ) 0958").bracketed
    == [Span { start: 0, end: 2 }, Span { start: 2, end: 3 }, Span { start: 5, end: 9 }]

  expect scan(each("020) 7946", "(020 7946", "(+)44 20")).bracketed.is_empty()
}
