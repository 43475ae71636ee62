# Notes

## Open questions
- Is the full-width ． a full stop, when a spreadsheet's decimal is refused? Here it's one of the
  other dots, and so is spacing, and 1711234567．0 gains a 0. The digits can be in any script.
- Should a decimal comma be refused too? Here a German spreadsheet's 1711234567,0 is the right main
  number, with the extension 0.

## Rules that always hold
1. However I dial a number, at home or from abroad, I get the same value or I'm asked to choose.
2. No digit of my number is lost. An opening zero goes only if the plan calls it a dialing prefix.
3. My extension's digits never end up in my main number.
4. If what I dial could be two different numbers, I'm told so, and neither is picked for me.
5. I'm never given a number that its country's plan doesn't allow.
6. Whatever is in a contact list, reading it doesn't crash my program.
7. If my text is one valid number of my home country that lost its plus sign, and another that lost
   its domestic prefix, I'm shown both, and neither is picked for me.
8. A number that I write with its plus sign reads the same in every home.
9. Digits on two sides of a tab or a line break never end up in one main number.
10. A number that the reader prints reads back as the same number, however long its extension is.

## Other rules
- A domestic prefix may always be left off. Where lengths vary widely, a local number with no area
  code can then pass for a national one.
- A number's country is its calling code and not its region, so a +1 800 number is the same in the
  US and in Canada.
- Digits that start with the home's exit prefix aren't a domestic call. Where the home has a domestic
  prefix, they may still be a national number that lacks it.
- A domestic call reaches every region that shares the home's country code.
- A space, a dash or a slash never ends the main number, as in 030 123456-78. The wave dashes 〜 and
  〰 count as tildes and not as dashes, so they're refused.
- The line breaks are LF, CR, the vertical tab, the form feed, U+0085, U+2028 and U+2029. The first
  tab or line break among the main number's digits is blamed, whatever else is wrong with the text.
  So is the full stop of a spreadsheet's decimal.
- An extension keeps its opening zeros, and numbers with different extensions aren't equal.
- A comma with a space after it doesn't start an extension, since it's more likely part of a list.
- The # that lets a long extension follow one pause may have spacing or a closing bracket before it.
- Empty text is too short, and so are digits that stop partway through a prefix or a country code.
- A length counts only for the leading digits that fit in it. With 88888 and the lengths 4 and 7,
  8888 is too short.
- A bracket that opens among the digits and is never closed may hold an extension, so even
  +1 (212 555-0123 is refused. Any other bracket with no partner is ignored, and so is a second plus
  sign before the first digit.
- Where brackets nest, only the innermost pair can mark a domestic prefix.
- A message gives a control character by its code, such as U+001B, so it's safe to print.
- A country code can't start with 0 or with another plan's code. Write Anguilla as code 1, with the
  leading digits 264.
- A region has one plan, with at least one length and one entry of leading digits. Its domestic
  prefix can't start with its exit prefix.
- If a plan has no lengths, or one below 1, those are blamed, and not leading digits that don't fit.
