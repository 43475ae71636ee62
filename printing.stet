// Keeps messages safe to print, whatever text they quote.

import ./text_rules { is_safe_to_print }

// Gives each character that's unsafe to print by its code.
internal fn printable(message: Str) -> Text {
  claim is_safe_to_print(result)

  var chars = List<Char>()
  for c in message.char_list() {
    invariant every done in chars { not done.is_unsafe_to_print() }

    if c.is_unsafe_to_print() { chars.append(code_of(c)) } else { chars.push(c) }
  }

  Text.from_chars(chars)
}

fn code_of(c: Char) -> List<Char> {
  claim every shown in result { ' ' <= shown <= '~' }

  "U+{Int(c).hex(4).upper_ascii()}".bytes.map(byte => Char(byte))
}
