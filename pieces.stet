// Cuts a field into the pieces that may each hold a number. Slashes are left for later. Every
// position here is one in the whole field.

import ./characters { is_pause, is_slash, is_tab_or_line_break, kind_of, skip_end, skip_from }
import ./comma_and_slash { role_of }
import ./extensions { can_close_extension, extension_in }
import ./labels { Labels }
import ./phone { Reader }
import ./text_rules { digits_of, is_digit }

// It's unclear if what's kept in it as an extension could as well start another number.
internal data Piece { chars: [Char], is_unclear: Bool }

// Where something that's spelled like an extension is. It ends after its digits, or after the #
// that closes them.
internal data ExtensionSpan { digits_start: Size, end: Size, has_marker: Bool, ends_in_hash: Bool }

// Some of the pieces may be blank.
internal fn pieces_of(reader: Reader, field: [Char]) -> List<Piece> {
  from field
  claim result.flat_map(piece => digits_of(piece.chars)) == digits_of(field)

  var pieces = List<Piece>(), start = 0, at = 0, is_unclear = false
  while at < field.size {
    invariant pieces.flat_map(piece => digits_of(piece.chars)) == digits_of(field[..start])

    if is_cut(field, at) {
      pieces.push(Piece { chars: field[start..at], is_unclear })
      at += 1
      start = at
      is_unclear = false
    } else if kind_of(field[at]) is :digit {
      at = skip_from(field, at + 1, c => kind_of(c) is :digit)

      // Nothing cuts inside an extension, even a bad number's, or it could pass for another number.
      // Any PINs after it stay in the piece too, which `parse` then refuses.
      var next = extension_at(field, at, reader.labels)
      while next is some(span) {
        match role_of(reader, field, span) {
          :extension => {}
          :unclear => is_unclear = true
          :next_number => break
        }

        at = span.end
        next = pin_at(field, at, reader.labels)
      }
    } else {
      at += 1
    }
  }

  pieces.push(Piece { chars: field[start..], is_unclear })
  pieces
}

// Whether the character is a sign that cuts, or either letter of an `or` that does. It's inline
// because it runs for every character of a field.
inline fn is_cut(field: [Char], at: Size) -> Bool {
  require at < field.size
  claim if result { not is_digit(field[at]) }

  match field[at] {
    'o' | 'O' => is_spaced_or(field, at)
    'r' | 'R' => is_spaced_or(field, at - 1)
    c => is_pause(c) or c == '|' or is_tab_or_line_break(c)
  }
}

fn is_spaced_or(field: [Char], start: Int) -> Bool {
  require -1 <= start < field.size

  field.slice(start - 1, start + 3) is some([before, 'o' | 'O', 'r' | 'R', after])
    and before.is_space()
    and after.is_space()
}

// Returns the position of the first cut from `start` on, or else the field's end.
internal fn next_cut(field: [Char], start: Size) -> Size {
  require start <= field.size

  next_cut_or(field, start, _ => false)
}

// Like `next_cut`, but it also stops at any character that passes the test.
fn next_cut_or(field: [Char], start: Size, is_stop: fn(Char) -> Bool) -> Size {
  require start <= field.size
  claim start <= result <= field.size

  for at in start..field.size {
    if is_cut(field, at) or is_stop(field[at]) { return at }
  }

  field.size
}

// Returns what's spelled like an extension from `start` on, whatever the plans make of it.
internal fn extension_at(field: [Char], start: Size, labels: Labels) -> ExtensionSpan? {
  require start <= field.size
  claim if result is some(span) { start < span.digits_start <= span.end <= field.size }

  lead_in = skip_from(field, start, c => kind_of(c) is :spacer | :open | :close)
  if kind_of(try field.get(lead_in)) is not :other { return none }

  digits_start = skip_from(field, lead_in, c => kind_of(c) is not :digit)
  digits_end = skip_from(field, digits_start, c => kind_of(c) is :digit)
  has_marker = not field[lead_in..digits_start].all(is_pause)

  // A # on the next line may close this extension, or belong to what follows it.
  closing = field[digits_end..skip_from(field, digits_end, can_close_extension)]
  if closing.find_last_where(c => c == '#') is some(hash) {
    end = digits_end + hash + 1
    if is_whole_extension(field, lead_in, end, labels) {
      return ExtensionSpan { digits_start, end, has_marker, ends_in_hash: true }
    }
  }

  if not is_whole_extension(field, lead_in, digits_end, labels) { return none }
  ExtensionSpan { digits_start, end: digits_end, has_marker, ends_in_hash: false }
}

// Whether the text from `start` is an extension and perhaps some labels, up to the first cut or
// slash from `end` on.
fn is_whole_extension(field: [Char], start: Size, end: Size, labels: Labels) -> Bool {
  require start <= end <= field.size

  stop = next_cut_or(field, end, c => is_slash(c) or kind_of(c) is :digit)
  if field.get(stop) is some(c) and kind_of(c) is :digit { return false }

  unlabeled = labels.at_end(field[start..stop]).rest
  if unlabeled.is_empty() { return false }
  extension = extension_in(unlabeled) catch _ { return false }

  // A long run after one pause is cut off as the next number. After a marker it could be either,
  // so it stays in the piece, which `parse` then refuses.
  not (extension.may_be_next_number() and extension.lead_in is :one_pause)
}

// Returns the PIN after an extension that ends at `start`. That's the next digits, if pauses come
// straight before them, and they'd be an extension after a main number.
fn pin_at(field: [Char], start: Size, labels: Labels) -> ExtensionSpan? {
  require start <= field.size
  claim if result is some(span) { start < span.digits_start <= span.end <= field.size }

  digits_start = skip_from(field, start, c => kind_of(c) is not :digit)
  pauses = start + skip_end(field[start..digits_start], is_pause).size
  if digits_start == field.size or pauses == digits_start { return none }

  // A word after a cut starts another entry. A lone # doesn't, since a dial string may have one.
  for at in next_cut(field, start)..pauses {
    if kind_of(field[at]) is :other and field[at] != '#' and not is_cut(field, at) { return none }
  }

  extension_at(field, pauses, labels)
}
