# Notes

## Open questions
- SPEC.md names three refusals: too short, too long and ambiguous. Some input is none of these, such
  as an unknown country code or a stray word. It gets a refusal of its own, so that nobody is told
  to add or drop digits when that wouldn't help.
- Is a number's "country" its calling code or its region? Here it's the code, since +1 800 numbers
  belong to both the US and Canada, and their spellings have to be equal in either home.

## Rules that always hold
1. However I write a number, at home or from abroad, I get the same value.
2. No digit of my number is lost. An opening zero goes only if the plan calls it a dialing prefix.
3. My extension's digits never end up in my main number.
4. If what I dial could be two different numbers, I'm told so, and neither is picked for me.
5. I'm never given a number that its country's plan doesn't allow.
6. Whatever is in a contact list, reading it doesn't crash my program.
