# Notes

## Rules that always hold
1. However I dial a number, at home or from abroad, I get the same value or I'm asked to choose. A
   local number that I'm given equals the same number written in full.
2. No digit of my number is lost. An opening zero goes only if the plan calls it a dialing prefix.
3. My extension's digits never end up in my main number.
4. If what I dial could be two different numbers, I'm shown both, and neither is picked for me. That
   includes text that's one valid number of my home country that lost its plus sign, and another
   that lost its domestic prefix.
5. I'm never given a number that its country's plan doesn't allow.
6. Whatever is in a contact list, reading it doesn't crash my program.
7. A number that I write with its plus sign reads the same in every home. In a field, though, a
   slash after it may start a second number that has none. So +49 30 1234/567890 is unclear in
   Germany, and is one number in Britain.
8. Digits on two sides of a tab or a line break never end up in one main number.
9. A number that the reader prints reads back as the same number, however long its extension is.
   Several, joined by a comma and a space, read back as the same list.
10. Every digit of a field is in the text of just one entry, in order.
11. A field that's read as a single number gives just that number, unless its slashes leave it
    unclear, and then I'm told so.
12. If I supply no area code, no number is read as local. If I supply one, it changes no answer and
    no problem for text that has no local reading.
13. If my field is one number with an extension, adding two commas and digits never gives me a
    second number.
14. No message holds a raw control character, whatever I supplied. It gives the character's code,
    such as U+001B, as it does for a line or paragraph separator, and for a character that changes
    the direction of text.

## Plans
- A reader checks the plans first, then the area code, and then the labels.
- A region has one plan, with at least one length and one entry of leading digits. Its domestic
  prefix can't start with its exit prefix.
- A country code can't start with 0 or with another plan's code. Write Anguilla as code 1, with the
  leading digits 264.
- If a plan has no lengths, or one below 1, those are blamed, and not leading digits that don't fit.
- A length counts only for the leading digits that fit in it. With 88888 and the lengths 4 and 7,
  8888 is too short.

## Dialing
- A number's country is its calling code and not its region, so a +1 800 number is the same in the
  US and in Canada, and a domestic call reaches every region that shares the home's code.
- A domestic prefix may always be left off. Where lengths vary widely, a local number can then pass
  for a national one, unless I supply my area code.
- Digits that start with the home's exit prefix aren't a domestic call. Where the home has a
  domestic prefix, they may still be a national number that lacks it.
- Empty text is too short, and so are digits that stop partway through a prefix or a country code.
  Those don't count as starting with the prefix, so they may be local.
- Only the home's own plan judges an area code or a local reading, and not others with its country
  code.
- A local reading neither wins over another valid one nor loses to it. So in Italy with the area
  code 06, even 06 123456 is ambiguous, since no prefix shows that it's in full.

## Punctuation and extensions
- In a single number, a space, a dash or a slash never ends the main number, as in 030 123456-78.
  The wave dashes 〜 and 〰 count as tildes and not as dashes, so they're refused.
- The line breaks are LF, CR, the vertical tab, the form feed, U+0085, U+2028 and U+2029. The first
  tab or line break among the main number's digits is blamed, whatever else is wrong with the text.
  So is the full stop of a spreadsheet's decimal.
- A bracket that opens among the digits and is never closed may hold an extension, so even
  +1 (212 555-0123 is refused. Any other bracket with no partner is ignored, and so is a second plus
  sign before the first digit.
- Where brackets nest, only the innermost pair can hold a domestic prefix.
- An extension keeps its opening zeros, and numbers with different extensions aren't equal.
- A comma with a space after it doesn't start an extension, since it's more likely part of a list.
- The # that closes an extension may have spacing or a closing bracket before it.

## Fields
- An invisible mark isn't white space, so a piece with nothing else gives an entry that's too short.
- The full-width ／ is a slash. Slashes with only white space between them are in a row.
- Digits between a comma or semicolon and a slash are judged by the steps below, if they could be an
  extension and have no marker and no closing #. So 030/123456; 030/654321, with its space, is
  simply two numbers, and 2125550123,9175550199/2125550124 is three. In these steps a local number
  counts as a number, and so does one whose own extension is in the next cell.
  1. They're an extension if a number starts after the slash and none starts with them.
  2. They're one too if what follows the slash starts with a plus sign or one of the home's
     prefixes, and they don't.
  3. Otherwise the piece is unclear if a number starts on both sides, and is cut at the comma if
     not.
- A PIN still follows an extension if only its labels, cuts, punctuation or a # come between, as in
  030 123456 x1 (work),654321. A word after a cut parts them.
- If a PIN could also start a number across a slash, the boundary is what's unclear. An entry that
  has another fault before its extension, such as an unknown word, is blamed for that.

## Labels
- A label's letters may have accents and vowel signs. Labels match however their accents are
  encoded, and ß matches SS. Of two that match each other, the first that I supplied is listed.
- A label that touches a digit isn't a whole word, since the 2 of Tel2 would join the number.
- A label's bracket needs no partner, as in (Tel. 020 7946 0958). A label may have both a full stop
  and a colon after it, with spaces or invisible marks among them.
