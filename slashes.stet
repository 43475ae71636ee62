// Works out which of a piece's slashes come between two numbers, and which are inside one.

import ./characters { is_slash, kind_of, skip_start }
import ./entries { entry_of }
import ./field_rules { has_slash }
import ./numbers { Number }
import ./phone { Reader }
import ./text_rules { digits_of }
import ./written { Written }

// The ways to cut a piece at one or more slashes so that each part is read.
internal type Cuts = no_way | one_way(List<[Char]>) | several_ways

// The ways to read a piece from one of its bounds on. A single way has its first part's end.
type Ways = zero | one(Size) | several

// The ways aren't listed, since there can be exponentially many. They're counted from the end back.
internal fn cuts_of(reader: Reader, piece: [Char]) -> Cuts {
  from piece
  claim if result is :one_way(parts) { parts.flat_map(part => digits_of(part)) == digits_of(piece) }
  claim result is :no_way or has_slash(piece)

  bounds = bounds_of(piece)
  last = bounds.size - 1
  var ways = List<Ways>.filled(bounds.size, :zero)
  ways[last] = :one(last)
  for start in reverse 0..last {
    invariant lead_forward(ways, last)

    for end in start + 1..farthest_end(reader, piece, bounds, start) + 1 {
      is_uncut = start == 0 and end == last
      if is_uncut or ways[end] is :zero { continue }
      if not is_read(reader, part_of(piece, bounds[start], bounds[end])) { continue }
      ways[start] = if ways[start] is :zero and ways[end] is :one(_) { :one(end) } else { :several }
      if ways[start] is :several { break }
    }
  }

  var parts = List<[Char]>(), start = 0
  while start < last {
    invariant parts.flat_map(part => digits_of(part)) == digits_of(piece[..bounds[start]])
    invariant start == 0 or last > 1
    decreases last - start

    match ways[start] {
      :zero => return :no_way
      :several => return :several_ways
      :one(end) => {
        parts.push(part_of(piece, bounds[start], bounds[end]))
        start = end
      }
    }
  }

  :one_way(parts)
}

// Returns the position of the first slash between two digits at which the text could be cut.
internal fn first_slash(chars: [Char]) -> Size? {
  claim if result is some(slash) { slash <= chars.size }

  [_, slash, _, ..] = bounds_of(chars) else return none
  slash
}

// Whether a first part that goes beyond the position `past` is read.
internal fn starts_with_number(reader: Reader, chars: [Char], past: Int) -> Bool {
  bounds = bounds_of(chars)
  ends = bounds[..=farthest_end(reader, chars, bounds, 0)]
  ends.any(end => end > past and is_read(reader, chars[..end]))
}

fn is_read(reader: Reader, part: [Char]) -> Bool { entry_of(reader, part).outcome.is_read() }

// Returns where a part could start or end: the piece's two ends, and slashes between its digits.
//
// However many slashes are between two digits, three are enough to try: the one before the last
// word or unfamiliar sign, and the next two. An earlier cut would leave that word behind a slash,
// where it can't be a label. If a later cut works, so do those two, and the piece is unclear
// anyway.
fn bounds_of(piece: [Char]) -> List<Size> {
  claim are_bounds(result, piece)
  claim result.size == 2 or has_slash(piece)

  var bounds: List<Size> = [0], slashes = List<Size>()
  var follows_digit = false, follows_slash = false
  for at, c in piece {
    invariant bounds.size > 0 and bounds[0] == 0 and bounds.is_sorted() and slashes.is_sorted()
    invariant every bound in bounds {
      bound <= at and every slash in slashes { bound <= slash }
    }

    invariant every slash in slashes { slash <= at }

    match kind_of(c) {
      :digit => {
        if follows_digit { bounds.extend(slashes.first_items(3)) }
        slashes.clear()
        follows_digit = true
      }
      :other => if slashes.size > 1 { slashes.remove_range(0, slashes.size - 1) }
      :spacer => if is_slash(c) and not follows_slash { slashes.push(at) }
      :plus | :open | :close => {}
    }

    if not c.is_space() { follows_slash = is_slash(c) }
  }

  bounds.push(piece.size)
  bounds
}

// The last bound that's worth trying as the end of a part. An extension is one run of digits and
// comes last, so digits that have a slash and more digits after them are all the main number's.
fn farthest_end(reader: Reader, piece: [Char], bounds: [Size], start: Size) -> Size {
  proved require are_bounds(bounds, piece) and start < bounds.size
  claim start <= result < bounds.size

  var digit_count = 0
  for end in start..bounds.size - 1 {
    invariant 0 <= digit_count <= bounds[end]

    more = piece[bounds[end]..bounds[end + 1]].count(c => kind_of(c) is :digit)
    if more > 0 and is_too_many(reader, digit_count) { return end }
    digit_count += more
  }

  bounds.size - 1
}

// Whether it's more digits than any number has, even with every prefix in front of it.
fn is_too_many(reader: Reader, digit_count: Size) -> Bool {
  claim every written: Written {
    every number: Number {
      if result and written.digits.size >= digit_count { not reader.accepts(written, number) }
    }
  }

  home = reader.home
  after_home_prefix = digit_count - max(home.exit_prefix.size, home.domestic_prefix.size)
  reader.plans.all(plan => {
    national_size = after_home_prefix - plan.country_code.size - plan.domestic_prefix.size
    plan.lengths.all(length => national_size > length)
  })
}

// The text between two bounds, without the slashes that it was cut at.
internal fn part_of(piece: [Char], start: Size, end: Size) -> [Char] {
  require start <= end <= piece.size
  claim result.size <= end - start and digits_of(result) == digits_of(piece[start..end])

  if start == 0 { return piece[..end] }
  skip_start(piece[start..end], c => is_slash(c) or c.is_space())
}

// Whether the positions go in order from the piece's start to its end.
spec fn are_bounds(bounds: [Size], piece: [Char]) -> Bool {
  bounds.size >= 2
    and bounds[0] == 0
    and bounds[bounds.size - 1] == piece.size
    and bounds.is_sorted()
}

// Whether each single way's first part ends after it starts, and there's no way without a slash.
spec fn lead_forward(ways: [Ways], last: Int) -> Bool {
  ways.size == last + 1 and every start in 0..last {
    (if ways[start] is :one(end) { start < end <= last }) and (ways[start] is :zero or last > 1)
  }
}
