// Works out which of a piece's slashes come between two numbers, and which are inside one.

import ./entries { entry_of }
import ./labels { skip_start }
import ./phone { Reader }
import ./written { mark }

// The ways to cut a piece at one or more slashes so that each part is read.
internal type Cuts = no_way | one_way(List<[Char]>) | several_ways

// The ways to read a piece from one of its bounds on. A single way has its first part's end.
type Ways = zero | one(Size) | several

// The ways aren't listed, since there can be exponentially many. They're counted from the end back.
internal fn cuts_of(reader: Reader, piece: [Char]) -> Cuts {
  from piece

  bounds = bounds_of(piece)
  last = bounds.size - 1
  var ways = List<Ways>.filled(bounds.size, :zero)
  ways[last] = :one(last)
  for start in reverse 0..last {
    for end in start + 1..=farthest_end(reader, piece, bounds, start) {
      is_uncut = start == 0 and end == last
      if is_uncut or ways[end] is :zero { continue }
      if not entry_of(reader, part_of(piece, bounds[start], bounds[end])).outcome.is_read() {
        continue
      }

      ways[start] = if ways[start] is :zero and ways[end] is :one(_) { :one(end) } else { :several }
      if ways[start] is :several { break }
    }
  }

  var parts = List<[Char]>(), start = 0
  while start < last {
    match ways[start] {
      :zero => return :no_way
      :several => return :several_ways
      :one(end) => {
        parts.push(part_of(piece, bounds[start], bounds[end]))
        start = end
      }
    }
  }

  :one_way(parts)
}

// Returns where a part could start or end: the piece's two ends, and slashes between its digits.
//
// Three slashes between two digits are enough to try, however many there are. A part can't have a
// word before a slash that's before its first digit, so they start at the last slash before any
// word. If a cut works after the next two, it works at both of those, which is already unclear.
fn bounds_of(piece: [Char]) -> List<Size> {
  var bounds: List<Size> = [0], slashes = List<Size>()
  var follows_digit = false, follows_slash = false
  for at, c in piece {
    match mark(c) {
      :digit => {
        if follows_digit { bounds.extend(slashes.first_items(3)) }
        slashes.clear()
        follows_digit = true
      }
      :other => if slashes.size > 1 { slashes.remove_range(0, slashes.size - 1) }
      :spacer => if is_slash(c) and not follows_slash { slashes.push(at) }
      :plus | :open | :close => {}
    }

    if not c.is_space() { follows_slash = is_slash(c) }
  }

  bounds.push(piece.size)
  bounds
}

// The last bound that's worth trying as the end of a part. An extension is one run of digits and
// comes last, so digits that have a slash and more digits after them are all the main number's.
fn farthest_end(reader: Reader, piece: [Char], bounds: [Size], start: Size) -> Size {
  var digit_count = 0
  for end in start..bounds.size - 1 {
    more = piece[bounds[end]..bounds[end + 1]].count(c => mark(c) is :digit)
    if more > 0 and reader.is_too_many(digit_count) { return end }
    digit_count += more
  }

  bounds.size - 1
}

// The text between two bounds, without the slashes that it was cut at.
fn part_of(piece: [Char], start: Size, end: Size) -> [Char] {
  if start == 0 { return piece[..end] }
  skip_start(piece[start..end], c => is_slash(c) or c.is_space())
}

internal fn is_slash(c: Char) -> Bool { c is '/' | '\u{ff0f}' }
