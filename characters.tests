import unicode

// The prover can't see into Unicode's tables, so this tries every character.
test "no letter or sign of any script lets the digits after it join the main number" {
  var skipped = List<Char>()
  for code in 0..=0x10ffff {
    c = Char.of(u32(code)) else continue
    if kind_of(c) is :other or unicode.is_digit(c) { continue }
    is_blank = c.is_space() or unicode.is_default_ignorable(c)
    if not is_blank and unicode.category(c) is not :dash_punctuation { skipped.push(c) }
  }

  // Unicode calls ー a letter, but a Japanese keyboard types it for a dash.
  expect skipped == "()+./[]·−ー（）＋．\u{ff0f}".char_list()
}
