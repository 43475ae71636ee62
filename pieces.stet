// Cuts a field into the pieces that may each hold a number. Slashes are left for later.

import ./labels { Labels, skip_end, skip_start }
import ./slashes { is_slash }
import ./written { can_close_extension, extension_in, mark, is_tab_or_line_break, is_pause }

// Some of the pieces may be blank.
internal fn pieces_of(field: [Char], labels: Labels) -> List<[Char]> {
  var pieces = List<[Char]>(), start = 0, at = 0
  while at < field.size {
    if cut_size(field, at) is some(size) {
      pieces.push(field[start..at])
      at += size
      start = at
    } else if mark(field[at]) is :digit and extension_size(field[at + 1..], labels) is some(size) {
      at += 1 + size
    } else {
      at += 1
    }
  }

  pieces.push(field[start..])
  pieces
}

// The number of characters in the sign or the word that cuts here, if one does.
fn cut_size(field: [Char], at: Size) -> Size? {
  require at < field.size

  c = field[at]
  if is_pause(c) or c == '|' or is_tab_or_line_break(c) { return 1 }
  [before, 'o' | 'O', 'r' | 'R', after] = try field.slice(at - 1, at + 3) else return none
  if before.is_space() and after.is_space() { 2 } else { none }
}

// If the text after a digit starts with an extension, returns its size up to its last digit or #.
// The number itself isn't looked at, so even a bad one's extension never passes for another number.
fn extension_size(chars: [Char], labels: Labels) -> Size? {
  tail = skip_start(chars, c => mark(c) is :spacer | :open | :close)
  if mark(try tail.first()) is not :other { return none }

  from_digits = skip_start(tail, c => mark(c) is not :digit)
  digits_end = tail.size - skip_start(from_digits, c => mark(c) is :digit).size
  closing_end = tail.size - skip_start(tail[digits_end..], can_close_extension).size
  hash_end = digits_end + skip_end(tail[digits_end..closing_end], c => c != '#').size

  // A # on the next line may close this extension, or belong to what follows it.
  for end in [hash_end, digits_end] {
    if is_whole_extension(tail, end, labels) { return chars.size - tail.size + end }
  }

  none
}

// Whether the text is an extension and perhaps some labels, up to a cut or slash from `end` on.
fn is_whole_extension(tail: [Char], end: Size, labels: Labels) -> Bool {
  var stop = end
  while stop < tail.size and cut_size(tail, stop) is none and not is_slash(tail[stop]) {
    if mark(tail[stop]) is :digit { return false }
    stop += 1
  }

  extension = labels.at_end(tail[..stop]).rest
  if extension.is_empty() { return false }
  _ = extension_in(extension) catch _ { return false }
  true
}
