// Cuts a field into the pieces that may each hold a number. Slashes are left for later.

import ./characters { is_pause, is_slash, is_tab_or_line_break, kind_of, skip_end, skip_start }
import ./extensions { can_close_extension, extension_in }
import ./labels { Labels }
import ./phone { Reader }
import ./slashes { role_of_first_digits }
import ./text_rules { digits_of }

// It's unclear if what's kept in it as an extension could as well start another number.
internal data Piece { chars: [Char], is_unclear: Bool }

// `size` counts from the end of the number, or of the extension before, to the last digit or #.
type Extension { size: Size, is_unclear: Bool }

// Where an extension is in the text after a digit. It's marked if it has a word such as ext, or a #
// on either side, and then it can't be an area code.
type Spelling { digits_start: Size, size: Size, is_marked: Bool }

// Some of the pieces may be blank.
internal fn pieces_of(reader: Reader, field: [Char]) -> List<Piece> {
  from field
  claim result.flat_map(piece => digits_of(piece.chars)) == digits_of(field)

  var pieces = List<Piece>(), start = 0, at = 0, is_unclear = false
  while at < field.size {
    invariant pieces.flat_map(piece => digits_of(piece.chars)) == digits_of(field[..start])

    if cut_size(field, at) is some(size) {
      pieces.push(Piece { chars: field[start..at], is_unclear })
      at += size
      start = at
      is_unclear = false
    } else if kind_of(field[at]) is :digit
        and extension_after(reader, field[at + 1..]) is some(extension) {
      at += 1 + extension.size
      if extension.is_unclear { is_unclear = true }

      // A dial string may go on with a PIN. It stays in the piece, which `parse` then refuses.
      while run_after(reader, field[at..]) is some(run) {
        at += run.size
        if run.is_unclear { is_unclear = true }
      }
    } else {
      at += 1
    }
  }

  pieces.push(Piece { chars: field[start..], is_unclear })
  pieces
}

// The number of characters in the sign or the word that cuts here, if one does.
fn cut_size(field: [Char], at: Size) -> Size? {
  require at < field.size
  claim if result is some(size) {
    0 < size <= field.size - at and digits_of(field[at..at + size]).size == 0
  }

  c = field[at]
  if is_pause(c) or c == '|' or is_tab_or_line_break(c) { return 1 }
  [before, 'o' | 'O', 'r' | 'R', after] = try field.slice(at - 1, at + 3) else return none
  if before.is_space() and after.is_space() { 2 } else { none }
}

// Returns the extension that the text after a digit starts with, if any. The number itself isn't
// looked at, so even a bad one's extension never passes for another number.
fn extension_after(reader: Reader, chars: [Char]) -> Extension? {
  claim if result is some(extension) { extension.size <= chars.size }

  Spelling { digits_start, size, is_marked } = try spelling_after(chars, reader.labels)
  if is_marked { return Extension { size, is_unclear: false } }

  match role_of_first_digits(reader, up_to_cut(chars[digits_start..], reader.labels)) {
    :extension => Extension { size, is_unclear: false }
    :unclear => Extension { size, is_unclear: true }
    :next_number => none
  }
}

// Returns the next pauses and digits after an extension, if they'd be one after a main number.
fn run_after(reader: Reader, chars: [Char]) -> Extension? {
  claim if result is some(run) { 0 < run.size <= chars.size }

  to_digits = chars[..try chars.find_where(c => kind_of(c) is :digit)]
  to_pauses = skip_end(to_digits, is_pause)
  if to_pauses.size == to_digits.size or has_word_after_cut(to_digits) { return none }

  run = try extension_after(reader, chars[to_pauses.size..])
  Extension { ..run, size: to_pauses.size + run.size }
}

// Such a word starts another entry. A lone # doesn't, since a dial string may have one.
fn has_word_after_cut(chars: [Char]) -> Bool {
  var at = 0, is_cut = false
  while at < chars.size {
    if cut_size(chars, at) is some(size) {
      is_cut = true
      at += size
    } else if is_cut and kind_of(chars[at]) is :other and chars[at] != '#' {
      return true
    } else {
      at += 1
    }
  }

  false
}

// Returns what's spelled like an extension after a digit, whatever the plans make of it.
fn spelling_after(chars: [Char], labels: Labels) -> Spelling? {
  claim if result is some(it) { it.digits_start <= it.size <= chars.size }

  tail = skip_start(chars, c => kind_of(c) is :spacer | :open | :close)
  if kind_of(try tail.first()) is not :other { return none }

  from_digits = skip_start(tail, c => kind_of(c) is not :digit)
  digits_end = tail.size - skip_start(from_digits, c => kind_of(c) is :digit).size
  closing_end = tail.size - skip_start(tail[digits_end..], can_close_extension).size
  hash_end = digits_end + skip_end(tail[digits_end..closing_end], c => c != '#').size

  // A # on the next line may close this extension, or belong to what follows it.
  end = try [hash_end, digits_end].first_where(end => is_whole_extension(tail, end, labels))
  Spelling {
    digits_start: chars.size - from_digits.size,
    size: chars.size - tail.size + end,
    is_marked: end > digits_end or not tail[..tail.size - from_digits.size].all(is_pause),
  }
}

// If the first cut is inside an extension, all of that is left off, since half of one would hide
// the number before it.
fn up_to_cut(chars: [Char], labels: Labels) -> [Char] {
  from chars

  for at in 0..chars.size {
    if cut_size(chars, at) is none { continue }
    to_digit = skip_end(chars[..at], c => kind_of(c) is not :digit)
    has_extension = spelling_after(chars[to_digit.size..], labels) is not none
    return if has_extension { to_digit } else { chars[..at] }
  }

  chars
}

// Whether the text is an extension and perhaps some labels, up to a cut or slash from `end` on.
fn is_whole_extension(tail: [Char], end: Size, labels: Labels) -> Bool {
  require end <= tail.size

  var stop = end
  while stop < tail.size and cut_size(tail, stop) is none and not is_slash(tail[stop]) {
    if kind_of(tail[stop]) is :digit { return false }
    stop += 1
  }

  unlabeled = labels.at_end(tail[..stop]).rest
  if unlabeled.is_empty() { return false }
  extension = extension_in(unlabeled) catch _ { return false }

  // A long run after one pause is cut off as the next number. After a marker it could be either,
  // so it stays in the piece, which `parse` then refuses.
  not (extension.may_be_next_number() and extension.lead_in is :one_pause)
}
