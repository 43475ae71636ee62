// Cuts a field into the pieces that may each hold a number. Slashes are left for later.

import ./written { is_tab_or_line_break, is_pause }

// Some of the pieces may be blank.
internal fn pieces_of(field: [Char]) -> List<[Char]> {
  var pieces = List<[Char]>(), start = 0, at = 0
  while at < field.size {
    if cut_size(field, at) is some(size) {
      pieces.push(field[start..at])
      at += size
      start = at
    } else {
      at += 1
    }
  }

  pieces.push(field[start..])
  pieces
}

// The number of characters in the sign or the word that cuts here, if one does.
fn cut_size(field: [Char], at: Size) -> Size? {
  require at < field.size

  c = field[at]
  if is_pause(c) or c == '|' or is_tab_or_line_break(c) { return 1 }
  [before, 'o' | 'O', 'r' | 'R', after] = try field.slice(at - 1, at + 3) else return none
  if before.is_space() and after.is_space() { 2 } else { none }
}
