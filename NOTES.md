# Notes

## Rules that always hold
1. However I dial a number, at home or from abroad, I get the same value or I'm asked to choose. A
   local number that I'm given equals the same number written in full.
2. No digit of my number is lost. An opening zero goes only if the plan calls it a dialing prefix.
3. My extension's digits never end up in my main number.
4. If what I dial could be two different numbers, I'm shown both, and neither is picked for me. That
   includes text that's one valid number of my home country that lost its plus sign, and another
   that lost its domestic prefix.
5. I'm never given a number that its country's plan doesn't allow.
6. Whatever is in a contact list, reading it doesn't crash my program.
7. A number that I write with its plus sign reads the same in every home. In a field, though, a
   slash after it may start a second number that has none. So +49 30 1234/567890 is unclear in
   Germany, and is one number in Britain.
8. Digits on two sides of a tab or a line break never end up in one main number.
9. A number that the reader prints reads back as the same number, however long its extension is.
   Several, joined by a comma and a space, read back as the same list.
10. Every digit of a field is in the text of just one entry, in order.
11. A field that's read as a single number gives just that number, unless its slashes leave it
    unclear, and then I'm told so.
12. If I supply no area code, no number is read as local. If I supply one, it changes no answer and
    no problem for text that has no local reading.
13. If my field is one number with an extension, adding two commas and digits never gives me a
    second number.
14. No message holds a raw control character, whatever I supplied. It gives the character's code,
    such as U+001B, as it does for a line or paragraph separator, and for a character that changes
    the direction of text.

## Plans
- A reader checks the plans first, then the area code, and then the labels.
- A region has one plan, with at least one length and one entry of leading digits. Its domestic
  prefix can't start with its exit prefix.
- A country code can't start with 0 or with another plan's code. Write Anguilla as code 1, with the
  leading digits 264.
- An entry of leading digits can't be longer than all its plan's lengths. But if the plan has no
  lengths, or one below 1, those are blamed instead.
- A length counts only for the leading digits that fit in it. With 88888 and the lengths 4 and 7,
  8888 is too short.
- A number that I build has no region unless its national number is all ASCII digits.

## Dialing
- A number's country is its calling code and not its region, so a +1 800 number is the same in the
  US and in Canada, and a domestic call reaches every region that shares the home's code.
- Digits that start with the home's exit prefix aren't a domestic call. Where the home has a
  domestic prefix, they may still be a national number that lacks it.
- +44 (0)20…, with its brackets, ranks with the correct spellings. Where brackets nest, only the
  innermost pair counts.
- If the home has a domestic prefix, and the digits are a valid national number as they stand, each
  valid number that follows the home's country code is a choice too, with or without a domestic
  prefix after the code. So in Germany, 49 171 1234567 is +491711234567 or +49491711234567.
- Digits that spell no number are too short if they stop before a valid spelling ends, or before any
  national number starts, as empty text does. They're too long if they go on after one, and the
  wrong length if they do both. Otherwise a call abroad that matches no code has an unknown country,
  and the rest have the wrong leading digits. Digits that start like the exit prefix are judged only
  as a call abroad. My area code plays no part, so a local number that's too long may be too short.

## Local numbers
- An area code is one or more ASCII digits, and the home's plan has to allow a longer number that
  starts with it.
- A main number may be local if it has at least one digit and no plus sign, and doesn't start with
  the whole of either of the home's prefixes. Its local reading is my area code and then its digits,
  and counts only if the home's own plan allows it.
- A local reading neither wins over another valid one, even a loose one, nor loses to it. So in
  Italy with the area code 06, 06 123456 is ambiguous, since no prefix shows that it's in full.
- In a field, a local number gets my area code and never its neighbor's. It counts as a number
  wherever a slash is judged.

## Punctuation
- In a single number, a space, a dash or a slash never ends the main number, as in 030 123456-78.
  The wave dashes 〜 and 〰 count as tildes and not as dashes, so they're refused.
- A tab or a line break is spacing, except among the main number's digits. There the first one is
  unexpected, whatever else is wrong with the text. The line breaks are LF, CR, the vertical tab,
  the form feed, U+0085, U+2028 and U+2029.
- A spreadsheet's decimal is a main number whose digits are one unbroken run, a full stop and then
  only zeros, with or without a plus sign or an extension. Its full stop is unexpected, whatever
  else is wrong. Other dots are spacing, as in +49.1711234567 and 030.123456.0.
- A bracket that opens among the digits and is still open at the last of them may hold an extension.
  So 030 123456 (12) is an unclear extension, and so is +1 (212 555-0123. Any other bracket with no
  partner is ignored.
- A plus sign after a digit is unexpected, and a second one before the first digit is ignored.

## Extensions
- An extension keeps its opening zeros, and numbers with different extensions aren't equal.
- A comma with a space after it doesn't start an extension, since it's more likely part of a list.
- A # may close an extension, and may have spacing or a closing bracket before it.
- More than six digits with no closing # are an unclear extension in two places, since they may be
  the next number. One is straight after a single pause, as in 030123456;030654321, where a field is
  cut instead. The other is after a marker with a pause, a tab or a line break in between, as in
  030123456,x,030654321, which is one entry in a field.

## Fields
- A field that `parse` finds ambiguous is one entry, as a single number is.
- The word `or` cuts only with white space on both sides.
- A blank piece gives no entry. An invisible mark isn't white space, so a piece with nothing else
  gives an entry that's too short.
- An extension stays with its number even if the number is refused.
- A PIN is any further pauses and digits that would be an extension after a main number. It stays in
  its entry, which is an unclear extension, as in 212-555-0123,,1234567#,,7654321. Labels, cuts,
  punctuation or a # may come before it, as in 030 123456 x1 (work),654321, but a word after a cut
  parts it from the extension. If it could also start a number across a slash, the boundary is
  what's unclear. An earlier fault in the entry, such as an unknown word, is blamed first.
- A way to cut a piece, at some of its slashes or at none, works if each part is a number or is
  ambiguous. If several work, the piece is one entry with an unclear boundary. If none does, it's
  one entry with the problem that it has uncut.
- The full-width ／ is a slash. Slashes with only white space between them are in a row.
- Digits between a pause and a slash are judged by the steps below, if they could be an extension.
  So 030/123456; 030/654321, with its space, is simply two numbers, and
  2125550123,9175550199/2125550124 is three. A number counts in these steps even if its own
  extension is in the next cell.
  1. They're an extension if they have a marker or a closing #. But a # doesn't count if another
     follows the slash and doesn't close them, as in 020 7946 0958,12#/#34.
  2. They're one if a number starts after the slash and none starts with them.
  3. They're one if what follows the slash starts with a plus sign or one of the home's prefixes,
     and they don't.
  4. Otherwise the boundary is unclear if a number starts on both sides, and the field is cut at the
     pause if not.

## Labels
- No label is built in. Each is one word of letters in any script, which may have accents and vowel
  signs, and can't be a marker or the word `or`.
- Labels match as whole words in either case, however their accents are encoded, and ß matches SS.
  Of two that match each other, the first that I supplied is listed.
- A label that touches a digit isn't a whole word, since the 2 of Tel2 would join the number. It's
  unexpected, as is a label between two numbers with nothing that cuts.
- A label is set aside with its brackets, which need no partner, as in (Tel. 020 7946 0958). So are
  a full stop and a colon after it, with any spaces or invisible marks among them.
