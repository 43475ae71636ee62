// Reads an extension, which is a lead-in, one run of digits and perhaps some closing punctuation.

import ./characters { digits_in, is_pause, is_tab_or_line_break, kind_of }
import ./numbers { Problem }
import ./text_rules {
  digits_of, ends_cell, ends_cell_after_marker, has_long_run_after_pause, has_long_run_apart,
  is_digit, is_extension, is_in_marker, is_lead_in, is_plus, word_of,
}

// The words that announce an extension.
internal const markers: List<Text> = ["x", "ext", "extn", "extension", "#"]

// All that comes before an extension's digits. A marker may have punctuation around it, and it's
// in an earlier cell if a pause, a tab or a line break comes between it and the digits.
internal type LeadIn = one_pause | several_pauses | marker | marker_in_earlier_cell

// It's closed if a # comes after its digits.
internal data Extension { lead_in: LeadIn, digits: Text, is_closed: Bool }

// The six-digit rule. More digits than that may be the next number in a list, as in
// 2125550123,9175550199, or in a row of cells, as in 2125550123,x,9175550199, where the x ticks a
// column. A second pause, a marker beside them or a closing # shows that they aren't.
internal fn Extension.may_be_next_number(self) -> Bool {
  @digits.size > 6 and not @is_closed and @lead_in is :one_pause | :marker_in_earlier_cell
}

// Reads all that follows the main part of a number. The six-digit rule is left to the caller,
// since a field and a single number act on it differently.
internal fn extension_in(tail: [Char]) -> Extension fails Problem {
  require not tail.is_empty()
  claim succeeds == is_extension(tail)
  claim if fails problem {
    problem is :unclear_extension or problem == :unexpected(tail[0])
  }

  claim if succeeds {
    result.digits.size > 0 and result.digits.bytes == digits_of(tail)
  }

  claim if succeeds {
    every c in tail { not is_plus(c) }
  }

  // The six-digit rule catches just these two kinds of long run, and the lead-in says which.
  claim if succeeds {
    is_one_pause = result.lead_in is :one_pause
    has_long_run_after_pause(tail) == (result.may_be_next_number() and is_one_pause)
      and has_long_run_apart(tail) == (result.may_be_next_number() and not is_one_pause)
  }

  start = tail.find_where(c => kind_of(c) is :digit) else tail.size
  lead_in = lead_in_of(tail[..start]) else fail :unexpected(tail[0])

  // More digits after a gap may be another extension, or a second number.
  rest = tail[start..]
  end = rest.find_where(c => kind_of(c) is not :digit) else rest.size
  if end == 0 or not rest[end..].all(can_close_extension) { fail :unclear_extension }

  // The digits are one run, so a cell that ends before any of them ends in the lead-in.
  prove every at, c in tail {
    if ends_cell(c) and tail[at..].any(is_digit) { at < start }
  }

  Extension { lead_in, digits: digits_in(rest), is_closed: rest[end..].has('#') }
}

fn lead_in_of(chars: [Char]) -> LeadIn? {
  claim (result is not none) == is_lead_in(chars)
  claim if result is some(lead_in) {
    (lead_in is :one_pause) == (chars.size == 1 and chars[0] is ',' | ';')
      and (lead_in is :marker_in_earlier_cell) == ends_cell_after_marker(chars)
      and every c in chars { not is_plus(c) }
  }

  // A phone dials the digits after a pause. With a space, the comma is more likely part of a list.
  if chars.all(is_pause) {
    return if chars.size == 1 { :one_pause } else { :several_pauses }
  }

  var word = "", word_end = 0
  for at, c in chars {
    invariant word.bytes == word_of(chars[..at])
    invariant if any done in chars[..at] { not is_filler(done) and not is_in_marker(done) } {
      any byte in word.bytes { byte is not 'a'..='z' | '#' }
    }

    invariant 0 <= word_end <= at and every done in chars[word_end..at] { is_filler(done) }
    invariant if word_end == 0 { word.size == 0 } else { not is_filler(chars[word_end - 1]) }

    if is_filler(c) { continue }
    word.push_char(c.lower_ascii())
    word_end = at + 1
  }

  if not markers.has(word) { return none }
  is_apart = chars[word_end..].any(c => is_pause(c) or is_tab_or_line_break(c))
  if is_apart { :marker_in_earlier_cell } else { :marker }
}

// The punctuation that a marker may have around it.
fn is_filler(c: Char) -> Bool {
  is_pause(c) or c is ':' | '=' or kind_of(c) is :spacer | :open | :close
}

internal fn can_close_extension(c: Char) -> Bool { c == '#' or kind_of(c) is :spacer | :close }
