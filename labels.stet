// The words, such as tel or work, that may stand at the start or the end of a field's piece.

import unicode
import ./characters { kind_of, skip_end, skip_start }
import ./extensions { markers }
import ./plans { PlanError }
import ./text_rules { can_be_label }

// Each label as the caller spelled it, by a key that ignores case.
internal type Labels { spellings: Map<Text, Text> }

// Some text, without the labels at its ends.
internal data Labeled { labels: List<Text>, rest: [Char] }

// Fails with the first word that can't be a label.
internal fn Labels.new(words: [Text]) -> Labels fails PlanError {
  claim succeeds == words.all(word => can_be_label(word))
  claim if fails error {
    error is :bad_label(word) and words.has(word) and not can_be_label(word)
  }

  var spellings = Map<Text, Text>()
  for word in words {
    key = unicode.name_key(word)
    if not is_word(word.char_list()) or key == "or" or markers.has(key) { fail :bad_label(word) }

    if not spellings.has(key) { spellings[key] = word }
  }

  Labels { spellings }
}

internal fn Labels.set_aside(self, chars: [Char]) -> Labeled {
  opening = @at_start(chars)
  closing = @at_end(opening.rest)
  Labeled { labels: opening.labels + closing.labels, rest: closing.rest }
}

fn Labels.at_start(self, chars: [Char]) -> Labeled {
  from chars

  var labels = List<Text>(), rest = chars
  loop {
    from_word = skip_start(rest, can_precede_label)
    after_word = skip_start(from_word, is_in_word)
    labels.push(@spelling_of(from_word[..from_word.size - after_word.size]) else break)
    rest = skip_start(after_word, can_follow_label)
  }

  Labeled { labels, rest }
}

internal fn Labels.at_end(self, chars: [Char]) -> Labeled {
  from chars

  var labels = List<Text>(), rest = chars
  loop {
    to_word = skip_end(rest, can_follow_label)
    before_word = skip_end(to_word, is_in_word)
    labels.push(@spelling_of(to_word[before_word.size..]) else break)
    rest = skip_end(before_word, can_precede_label)
  }

  Labeled { labels: labels.reversed(), rest }
}

fn Labels.spelling_of(self, word: [Char]) -> Text? {
  if not is_word(word) { return none }
  @spellings.get(unicode.name_key(Text.from_chars(word)))
}

// Many scripts write their accents and vowels as marks that follow a letter.
fn is_word(chars: [Char]) -> Bool {
  chars.first() is some(first) and unicode.is_letter(first) and chars.all(is_letter_or_mark)
}

fn is_letter_or_mark(c: Char) -> Bool {
  unicode.is_letter(c) or unicode.category(c) is :nonspacing_mark | :spacing_mark
}

// If a digit ended a word, the 2 of Tel2 would join the number.
fn is_in_word(c: Char) -> Bool { is_letter_or_mark(c) or kind_of(c) is :digit }

fn can_precede_label(c: Char) -> Bool { is_blank(c) or kind_of(c) is :open }

fn can_follow_label(c: Char) -> Bool { is_blank(c) or c is '.' | ':' or kind_of(c) is :close }

// White space or an invisible mark.
fn is_blank(c: Char) -> Bool {
  c.is_space() or (kind_of(c) is :spacer and unicode.is_default_ignorable(c))
}
