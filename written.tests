import unicode

test "punctuation is dropped" {
  text = each("2125550123", "(212) 555-0123", "212.555.0123", " 212/555 01 23\r\n", "[212]5550123")
  expect scan(text).digits == "2125550123"
  expect not scan(text).has_plus
}

test "opening zeros are kept" { expect scan("00 44 (0)20").digits == "0044020" }

test "a plus sign can come anywhere before the first digit" {
  text = each("+44 20", "(+44) 20", " + 44 20", "++44 20", "＋44 20")
  expect scan(text).has_plus and scan(text).digits == "4420"
}

test "a plus sign after a digit is refused" {
  expect scan(each("212 555 0123 +45", "+44 20 / +44 21")) fails :unexpected('+')
}

test "digits of any script become ASCII" {
  expect scan(each("（０３）１２ー３４", "٠٣ ١٢٣٤", "०३ १२३४")).digits == "031234"
}

test "invisible marks, special spaces and dashes are dropped" {
  expect scan("\u{202a}+1\u{a0}212\u{2011}555\u{2013}01\u{2212}23\u{202c}").digits == "12125550123"
}

test "a tel: link is read" {
  expect scan(each("tel:+1-212", " TEL: +1 212")) == scan("+1212")
  expect scan("fax:+1-212") fails :unexpected('f')
}

test "letters and footnote marks are refused, and not skipped" {
  expect scan("1-800-FLOWERS") fails :unexpected('F')
  expect scan("212 555 0123²") fails :unexpected('²')
}

test "bracketed groups are found by their digits" {
  expect scan("(+44) (0)20 ( 79 46 ) 0958").bracketed
    == [Span { start: 0, end: 2 }, Span { start: 2, end: 3 }, Span { start: 5, end: 9 }]

  expect scan(each("020) 7946", "(020 7946", "(+)44 20")).bracketed.is_empty()
}

test "where brackets nest, only the innermost are partners" {
  expect scan("(+44 (0)20) 7946").bracketed == [Span { start: 2, end: 3 }]
}

test "an extension can be introduced in many ways" {
  tail = each(
    "x45",
    " X 45",
    " ext. 45",
    ", Ext: 45.",
    " extn 45",
    " extension 45",
    " (ext. 45)",
    " - x45",
    " #45",
    ";ext=45",
    ",45",
    ",,45#",
    ";45",
    " x(45) ",
    " x٤٥",
  )

  written = scan("212 555 0123{tail}")
  expect written.digits == "2125550123" and written.extension == "45"
}

test "an extension keeps its opening zeros" {
  expect scan("212 555 0123 x007").extension == "007"
  expect scan("212 555 0123").extension is none
}

test "digits after an unknown marker are refused, and not added to the number" {
  expect scan("030 123456 Durchwahl 12") fails :unexpected('D')
  expect scan("030 123456 extra 12") fails :unexpected('e')
  expect scan("030 123456*12") fails :unexpected('*')
  expect scan("030 123456, 654321") fails :unexpected(',')
}

test "digits after a marker in another script are refused, and not added to the number" {
  marker = each("доб.", "内線", "داخلي", "εσωτ.", "ｘ", "＃", "，", "→", "☎")
  expect scan("030 123456 {marker} 12") fails :unexpected(c) and c == marker.char_list()[0]
}

// The code and the claims each list the tabs and line breaks, so this asks Unicode's tables.
test "the only white space that digits join across is a space within a line" {
  for code in 0..=0x10ffff {
    c = Char.of(u32(code)) else continue
    if not c.is_space() { continue }
    expect scan("{c}030 123456{c}x{c}12{c}") == scan("030 123456 x12")
    for text in ["030 123456{c}12", "0{c}3012345612", "(030) -{c} 12345612 x3"] {
      if unicode.category(c) is :space_separator {
        expect scan(text).digits == "03012345612"
      } else {
        expect scan(text) fails :unexpected(blamed) and blamed == c
      }
    }
  }
}

test "digits after a tilde are refused, even one that Unicode calls a dash" {
  tilde = each('~', '\u{ff5e}', '\u{301c}', '\u{3030}')
  expect scan("030 123456{tilde}12") fails :unexpected(c) and c == tilde
}

test "an extension is one run of digits, and comes last" {
  expect scan(
    "212 555 0123{each(" x", " ext.", " x1 x2", " x12-34", " x12 home", ",212 555 0124")}"
  ) fails :unclear_extension
}

test "digits in brackets at the end may be an extension" {
  expect scan(each("030 123456 (12)", "(030) 123456 [12] ()")) fails :unclear_extension
  expect scan("(030 123456)").digits == "030123456"
}

test "a bracket that's closed before the last digit, or opens before the first, is no extension" {
  text = each(
    "+44 ((0)20) 7946 0958",
    "(+44 (0)20 7946 0958)",
    "((+44) 020 7946 0958",
    "+44 020) 7946 0958)",
    "+44 (020) 7946 0958 (",
    "(+44 (020) 7946 0958 x12)",
  )

  expect scan(text).digits == "4402079460958"
}

test "an area code whose bracket is never closed can't be told from an extension" {
  expect scan("+1 (212 555-0123") fails :unclear_extension
}
