# Notes

## Open questions
- SPEC.md names three refusals: too short, too long and ambiguous. Some input is none of these, such
  as an unknown country code or a stray word. It gets a refusal of its own, so that nobody is told
  to add or drop digits when that wouldn't help.
- Is a number's "country" its calling code or its region? Here it's the code, since +1 800 numbers
  belong to both the US and Canada, and their spellings have to be equal in either home.
- May a domestic number leave its prefix off? A plan can't say, so it always may. Where lengths vary
  widely, a local number with no area code can then pass for a national one.
- Should digits that are valid at home be ambiguous if they also start with the home's country code?
  Here they aren't, or ordinary Italian mobiles such as 393 123 4567 would be refused. The cost is
  that 39 06 123 4567, with its plus sign lost, is read as a domestic number if the plan allows one.

## Rules that always hold
1. However I dial a number, at home or from abroad, I get the same value or I'm asked to choose.
2. No digit of my number is lost. An opening zero goes only if the plan calls it a dialing prefix.
3. My extension's digits never end up in my main number.
4. If what I dial could be two different numbers, I'm told so, and neither is picked for me.
5. I'm never given a number that its country's plan doesn't allow.
6. Whatever is in a contact list, reading it doesn't crash my program.

## Other rules
- Digits that start with the home's exit prefix aren't a domestic call. Where the home has a domestic
  prefix, they may still be a national number that lacks it.
- A domestic call reaches every region that shares the home's country code.
- Digits after only a space, a dash or a slash are part of the main number, as in 030 123456-78.
- An extension keeps its opening zeros, and numbers with different extensions aren't equal.
- A comma with a space after it doesn't start an extension, since it's more likely part of a list.
- Empty text is too short, and so are digits that stop partway through a prefix or a country code.
- A bracket with no partner is ignored, and so is a second plus sign before the first digit.
- A country code can't start with 0 or with another plan's code. Write Anguilla as code 1, with the
  leading digits 264.
- A region has one plan, with at least one length and one entry of leading digits. Its domestic
  prefix can't start with its exit prefix.
