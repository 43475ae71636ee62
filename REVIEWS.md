# Reviews

## 2027-01-07, at 4717231
**I found no bug.** Each wrong number below follows a rule that the owner gave or settled, or a limit
in README.md. They could still hurt a user, so they're listed for the owner to decide.

### What I tried
I called the library from a program that isn't committed.
- 330,000 fields built from known numbers, with labels, extensions and each kind of separator, in
  five homes, with an area code and without. I read the shortest of those that gave a wrong number.
  Setting aside six-digit runs after a comma (see 2), all that I read were of kind 1 or 4.
- About 150 texts by hand: the edges of the rules for slashes, extensions and local numbers, the
  limits that README.md names, and dates, postcodes and dial-in codes that resemble numbers.
- Digits in 66 scripts and styles, and each assigned character in the middle of a local number.
- 56 fields of 10,000 numbers, with about 250 plans. The slowest took 3.8 s, with a slash after
  every digit. Runs of 100,000 commas, brackets, labels, accents and the like took under 0.4 s.

### For the owner to decide, worst first
The examples are fields. US 212 means the home US with the area code 212.

1. **An extension that starts like a prefix joins the number after a slash,** with no warning.
   - In US 212, `555-0123,1234 / 555-0124` gives +12125550123 and **+12345550124**. It could as well
     be +12125550123;ext=1234 and +12125550124, which is how it's read with the extension 2345. Of
     the extensions from 1000 to 1999, 800 go wrong in this way.
   - In Germany with no area code, `030 123456,01 / 171 1234567` gives **+4911711234567** second.
   - The settled rule under "Fields" in NOTES.md asks for this, but it goes against rules 3 and 4
     there, and README.md warns only of the case where just one reading is valid. The rule was made
     before local numbers, which make it likelier. Should it be unclear where both readings work?
2. **A second number becomes an extension,** with no warning. An empty cell is enough: in Britain,
   `02079460958,,07700900123` gives just +442079460958;ext=07700900123, and `;;` does the same. With
   the area code 1632, so does one comma between local numbers, as in `960123,960124`.
3. **With an area code, stray digits become a local number.** In Germany with 30, each of these has
   a second entry that's a number, where with no area code there's a problem:
   - `030 123456 x1234 or 1235` and `030 123456, ext. 1234/1235` give +49301235.
   - `030 123456<tab>1234`, with its extension in the next cell, gives +49301234.

   In US 212, the wrapped `(917)<lf>555-0199` gives a problem and then +12125550199, the cut-off
   `917-555-0` gives +12129175550, and the date `3/14/2027` gives +12123142027.
4. **A number loses its extension to a bad neighbor.** In the US, `212-555-0123,,1234# / 917-555-019`
   gives a plain +12125550123, and then a problem for `1234# / 917-555-019`. The `#` shows that 1234
   is no area code, but the rule cuts at the comma. The first entry looks good, and isn't.
5. **Where lengths vary, digits beside a number join it,** with no warning. In Germany,
   `Mobile 2 (0171) 1234567` and `2) 0171 1234567` give +49201711234567, though `Tel2` is refused for
   just that reason. So do the cases in README.md: `030 1234 030 5678`, `030 123456 12`,
   `171 1234567.0` and `1711234567．0`.
6. **The other limits in README.md give wrong numbers as it says:** a lost plus sign in
   `39 06 123 4567` (Italy) and `44 20 7946 0958` (Germany), the digit too many in
   `+7 843 123 45 678`, the extension 0 of `1711234567,0`, and the parted extension in
   `030 123456 (work),654321`.
7. **Some good text is refused,** though never silently. In Germany with 30, even the mobile
   `171 1234567` is ambiguous, which bears on the open question in NOTES.md. The full-width `：` after
   a label and `，` between numbers are unexpected, though full-width digits and brackets are read.

## 2027-01-07, at 0576eec
**I found two bugs,** and neither gives a wrong number. I looked where the review above didn't.

### What I tried
I added the package to another project with `stet add`, and called it from there.
- Each kind of message that names the caller's own text, with control characters in that text.
- Detailed plans: up to 170,000 leading digits in one, and 5,200 plans with one country code.
- 400,000 fields of random numbers, signs and words, in seven homes, with an area code and without.
  I compared each with itself in full-width digits, with CR LF, with the plans reversed and between
  other numbers, and read each entry again alone and as printed. Only gap 4 below changed a number,
  apart from short numbers straight after a semicolon, which README.md gives as a limit.
- 140,000 fields with digits between a comma and a slash, against a model of the rule in NOTES.md,
  which the tests cover only by examples. They all agreed.
- 14,600 letters in a label, in each case and with their accents decomposed. Only the Turkish `ı`
  didn't match its capital, as README.md warns.
- About 70 texts by hand: `tel:` links, rows of cells, dial strings and brackets across a cut.

### Bugs, worst first
1. **`regions` takes minutes for a contact list, if a plan is detailed.**
   - **Input:** one plan, US (code 1, exit prefix 011, domestic prefix 1, length 10), whose leading
     digits are every fifth number from 200000 to 999995. That's 160,000, which stands in for a list
     of North America's exchanges. Parse 30,000 valid numbers, and call `regions` once on each.
   - **Right:** seconds. README.md asks for leading digits that are as exact as can be, and sets no
     limit on them. Parsing the same numbers by the same plan takes 14 s.
   - **Seen:** the right regions, after **162 s**. For +12000000123, which has the plan's first
     entry, 1,000 calls of `parse` take 0.5 ms, and 1,000 of `regions` take 5.6 s.
2. **A message that names a region passes its control characters through.**
   - **Input:** `Reader.new([britain], home: "GB\r")`, as from a settings file with CR LF. Print the
     failure.
   - **Right:** `there's no plan for the home region, GBU+000D`. NOTES.md says that a message gives
     a control character by its code, so it's safe to print, and those for a label and an area code
     do.
   - **Seen:** the message ends in a raw CR, so on a terminal it says that there's no plan for GB,
     when there is one. With the home `"GB\u{1b}[2J"`, it holds the sequence that clears the screen.
     A plan's own region comes out raw too, as I saw with `:bad_lengths` and `:repeated_region`.

### For the owner to decide, worst first
These follow the rules as written, and are in addition to the seven above. The examples are fields.

1. **A marker with nothing after it takes the next cell or line as its extension,** with no warning.
   In the US, `2125550123,x,9175550199`, where x ticks a column, gives just
   +12125550123;ext=9175550199. So do `212-555-0123 ext: <lf>9175550199` and
   `212-555-0123<lf>#9175550199`.
2. **Part of a dial string becomes a number,** with no warning.
   - In US 212, `212-555-0123,,1234567#,,7654321` gives its passcode as +12127654321.
   - In Germany, `030 123456,,123456#/7` gives a plain +4930123456 and then +49123456;ext=7. The `#`
     shows that 123456 is a PIN, as in gap 4 above, but here no entry has a problem.
3. **A country code or an area code that's cut off leaves a good-looking wrong number,** though the
   entry beside it does have a problem. In the US, the cells `+44<tab>2079460958` give +12079460958
   second. In US 212, the link `tel:555-0199;phone-context=+1-917` gives +12125550199 first.
4. **A plus sign before a tab or a line break counts only if the field has nothing else.** In Italy,
   `+<lf>393/1234567` gives +3931234567. Between other numbers, it gives an entry that's too short
   and then +393931234567.
5. **A number loses its extension, and still looks good,** in more ways than gap 4 above. In the US,
   `212-555-0123, ext. 12 (days)` and `212-555-0123 | ext. 12` each give a plain +12125550123, and
   then a problem.
6. **`parse` refuses `tel:` beside an invisible mark or a no-break space,** though both are spacing
   elsewhere. I saw it with a byte-order mark or U+202A before `tel:+442079460958`, and with the
   French spelling `Tel<no-break space>: 020 7946 0958`.
7. **Detailed plans slow a field past the few seconds that its ticket allowed.** 10,000 numbers with
   slashes between them took 16 s with 170,000 leading digits, and 19 s with a plan for each of
   5,200 German area codes. With those area codes in one plan, they took 2.5 s.
