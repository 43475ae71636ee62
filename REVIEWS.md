# Reviews

## 2027-01-07, at 4717231
**I found no bug.** Each wrong number below follows a rule that the owner gave or settled, or a limit
in README.md. They could still hurt a user, so they're listed for the owner to decide.

### What I tried
I called the library from a program that isn't committed.
- 330,000 fields built from known numbers, with labels, extensions and each kind of separator, in
  five homes, with an area code and without. I read the shortest of those that gave a wrong number.
  Setting aside six-digit runs after a comma (see 2), all that I read were of kind 1 or 4.
- About 150 texts by hand: the edges of the rules for slashes, extensions and local numbers, the
  limits that README.md names, and dates, postcodes and dial-in codes that resemble numbers.
- Digits in 66 scripts and styles, and each assigned character in the middle of a local number.
- 56 fields of 10,000 numbers, with about 250 plans. The slowest took 3.8 s, with a slash after
  every digit. Runs of 100,000 commas, brackets, labels, accents and the like took under 0.4 s.

### For the owner to decide, worst first
The examples are fields. US 212 means the home US with the area code 212.

1. **An extension that starts like a prefix joins the number after a slash,** with no warning.
   - In US 212, `555-0123,1234 / 555-0124` gives +12125550123 and **+12345550124**. It could as well
     be +12125550123;ext=1234 and +12125550124, which is how it's read with the extension 2345. Of
     the extensions from 1000 to 1999, 800 go wrong in this way.
   - In Germany with no area code, `030 123456,01 / 171 1234567` gives **+4911711234567** second.
   - The settled rule under "Fields" in NOTES.md asks for this, but it goes against rules 3 and 4
     there, and README.md warns only of the case where just one reading is valid. The rule was made
     before local numbers, which make it likelier. Should it be unclear where both readings work?
2. **A second number becomes an extension,** with no warning. An empty cell is enough: in Britain,
   `02079460958,,07700900123` gives just +442079460958;ext=07700900123, and `;;` does the same. With
   the area code 1632, so does one comma between local numbers, as in `960123,960124`.
3. **With an area code, stray digits become a local number.** In Germany with 30, each of these has
   a second entry that's a number, where with no area code there's a problem:
   - `030 123456 x1234 or 1235` and `030 123456, ext. 1234/1235` give +49301235.
   - `030 123456<tab>1234`, with its extension in the next cell, gives +49301234.

   In US 212, the wrapped `(917)<lf>555-0199` gives a problem and then +12125550199, the cut-off
   `917-555-0` gives +12129175550, and the date `3/14/2027` gives +12123142027.
4. **A number loses its extension to a bad neighbor.** In the US, `212-555-0123,,1234# / 917-555-019`
   gives a plain +12125550123, and then a problem for `1234# / 917-555-019`. The `#` shows that 1234
   is no area code, but the rule cuts at the comma. The first entry looks good, and isn't.
5. **Where lengths vary, digits beside a number join it,** with no warning. In Germany,
   `Mobile 2 (0171) 1234567` and `2) 0171 1234567` give +49201711234567, though `Tel2` is refused for
   just that reason. So do the cases in README.md: `030 1234 030 5678`, `030 123456 12`,
   `171 1234567.0` and `1711234567．0`.
6. **The other limits in README.md give wrong numbers as it says:** a lost plus sign in
   `39 06 123 4567` (Italy) and `44 20 7946 0958` (Germany), the digit too many in
   `+7 843 123 45 678`, the extension 0 of `1711234567,0`, and the parted extension in
   `030 123456 (work),654321`.
7. **Some good text is refused,** though never silently. In Germany with 30, even the mobile
   `171 1234567` is ambiguous, which bears on the open question in NOTES.md. The full-width `：` after
   a label and `，` between numbers are unexpected, though full-width digits and brackets are read.
