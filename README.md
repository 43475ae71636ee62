# phone
A Stet package that turns phone numbers, as people write them, into a country code, a national
number and an extension. You supply the numbering plans as data, and it has none built in.

Add it with `stet add DIR contacts/phone`, where DIR is this folder.

```stet
import contacts/phone { Plan, Reader }

fn main() {
  britain = Plan {
    region: "GB",
    country_code: "44",
    exit_prefix: "00",
    domestic_prefix: "0",
    leading_digits: ["1", "2", "3", "7", "8"],
    lengths: [9, 10],
  }

  reader = Reader.new([britain], home: "GB", labels: ["tel", "work", "mobile"])
  for text in ["(020) 7946 0958 x12", "+44 (0)20 7946 0958 ext. 12", "020 7946"] {
    number = reader.parse(text) catch problem {
      Console.print("{problem}")
      continue
    }

    Console.print("{number}")
  }

  // A whole contact field may have labels and several numbers.
  for entry in reader.parse_field("Tel. 020 7946 0958 (work); Mobile: 07700 900123 or ask Sam") {
    match entry.outcome {
      :number(number) => Console.print("{number} [{entry.labels.join(", ")}]")
      :problem(problem) => Console.print("{entry.text}: {problem}")
    }
  }

  // If you supply your area code, a local number can leave it off.
  london = Reader.new([britain], home: "GB", area_code: "20")
  Console.print("{london.parse("7946 0958")}")
}
```
```
+442079460958;ext=12
+442079460958;ext=12
the number is too short
+442079460958 [tel, work]
+447700900123 [mobile]
ask Sam: unexpected character 'a'
+442079460958
```
demo/main.stet loads its plans from JSON, and finds the duplicates among a contact list's fields.

| Call | What it does |
|-|-|
| `Reader.new(plans, home, labels = [], area_code = none)` | Checks the plans, the area code and the labels, and fails with a `PlanError` that names a bad one. |
| `reader.parse(text)` | Returns a `Number { country_code, national, extension }`, which you can compare, print and use as a key. Otherwise it fails with a `Problem`. |
| `reader.parse_field(text)` | Returns a field's entries in the order written. An `Entry` has its `text`, its `labels` and an `outcome`, which is `:number(number)` or `:problem(problem)`. |
| `reader.regions(number)` | Lists the regions that a number belongs to. Where they share a country code, the longest leading digits win, and a tie lists them all. A number that you build has none unless its `national` is all ASCII digits. |

In a plan, a prefix is `""` if the region has none. `leading_digits` and `lengths` describe the
national number, without any prefix. The more exact they are, the more mistakes are caught, and the
fewer numbers are ambiguous. A plan is refused with `:bad_leading_digits` if an entry of them is
longer than all its lengths, since no number could start that way.

| Problem | It means |
|-|-|
| `:too_short`, `:too_long` | The number starts well, but has too few digits or too many. |
| `:ambiguous(numbers)` | The plans allow each of these readings, so ask which was meant. |
| `:wrong_length` | It could have either too few or too many, as when it's between two valid lengths. |
| `:wrong_leading_digits`, `:unknown_country` | No plan has numbers that start that way. |
| `:unexpected(char)` | There's a word or a sign that isn't understood. Nothing is skipped silently. |
| `:unclear_extension` | A marker or a pause isn't followed by one run of digits, the extension may be a second number, or the number ends inside brackets, as `030 123456 (12)` and `030 123456 (12` do. |
| `:unclear_boundary` | Only in a field: its slashes leave it unclear where one number ends and the next begins. |

## What it reads
- **Correct spellings:** `+44 20…`, the home's exit prefix and then `44 20…`, and at home, `020…`
  or `20…`. If two of these give different valid numbers, the text is ambiguous. A domestic call
  can't start with the exit prefix.
- **Loose spellings,** only if no correct one fits: `+44 020…`, and at home, `44 20…`.
  `+44 (0)20…`, with its brackets, ranks with the correct ones, and so does `44 20…` in the case
  below.
- **A lost plus sign or a lost prefix:** if the home has a domestic prefix, and the digits are a
  valid national number as they stand, then each valid number that follows the home's country code
  is a choice too, with or without a domestic prefix after the code. In Germany, `49 171 1234567` is
  ambiguous between +491711234567 and +49491711234567. Don't rely on the order of the choices.
- **Punctuation:** spaces, tabs, line breaks, brackets, dots, dashes, slashes, invisible marks and an
  opening `tel:`, apart from the cases in "What it refuses". Digits can be in any script.
- **Extensions,** after `x`, `ext`, `extn`, `extension` or `#`, in either case, or directly after
  `,` or `;`.

## Local numbers
An area code is written as it starts a national number, so London's is `20` and not `020`. It's one
or more ASCII digits, and the home's plan has to allow a longer number that starts with it, or else
it's refused with `:bad_area_code`.
- **A main number may be local** if it has at least one digit and no plus sign, and starts with
  neither of the home's prefixes. Its local reading is your area code and then its digits, and
  counts only if the home's plan allows it. Text with no local reading has the same answer, or the
  same problem, as with no area code.
- **If the digits can be read in full too,** even by a loose spelling, the text is ambiguous. In
  Germany with the area code 30, `654321` is +4930654321 or +49654321.
- **In a field,** a local number always gets your area code, and never its neighbor's. It counts as
  a number where a slash is judged, so more pieces are `:unclear_boundary`. In the US with 212,
  `917/555-0123;917/555-0124` is, since it could be the extension 917 and then a local number.

## What it refuses
Some text from an export would otherwise pass for another number. The examples are in Germany.
- **A tab or a line break of any kind between two digits of the main number** is `:unexpected`,
  since the rest may be another cell, as in `"030 123456\t12"`. So a number that's wrapped over two
  lines is refused too. Anywhere else, such as around the number or before a marker, it's spacing.
- **A spreadsheet's decimal** is `:unexpected('.')`. That's a main number whose digits are one
  unbroken run, a full stop and then only zeros, as in `1711234567.0`, with or without a plus sign
  or an extension. Other dots are spacing, as in `+49.1711234567` and `030.123456.0`.
- **More than six digits directly after a single comma or semicolon,** with no marker, are an
  `:unclear_extension`, since they may be a second number, as in `030123456;030654321`. A long PIN
  is read after a marker, after two pauses (`,,030654321`) or with a closing `#` (`,030654321#`).
- **More than six digits with a comma, semicolon, tab or line break between them and their marker**
  are an `:unclear_extension` too, unless a `#` closes them. In `030123456,x,030654321`, the `x` may
  tick a column. In a field, that's one entry, since the digits could be either.

## Reading a field
`parse_field` cuts a field up, and reads each part as `parse` would.
- **It cuts** at each comma, semicolon, `|`, tab and line break, and at `or` with white space on
  both sides. A blank piece gives no entry. An extension stays with its number, as in
  `020 7946 0958, ext. 12` and `020 7946 0958,,12`, even if the number is refused. A field that
  `parse` reads as a number, or as ambiguous, is one piece.
- **A PIN after an extension** stays in its entry, which is an `:unclear_extension`, as in
  `212-555-0123,,1234567#,,7654321`. That's any further commas or semicolons and digits that would
  be an extension after a main number, so `212-555-0123 x12,9175550199` is still two numbers.
- **Labels** are the words that you supply, and none is built in. Each is one word of letters in any
  script, and isn't `or` or a word that marks an extension, or else it's refused with `:bad_label`.
  They match as whole words in either case, at the start or the end of a piece, and are set aside
  with their brackets and any full stop or colon. Any other word is `:unexpected`, and so is a label
  between two numbers with nothing that cuts.
- **A slash** cuts if there's just one way to cut the piece, at some of its slashes or at none, so
  that each part is a number or is ambiguous. If there are several, the piece is one entry with
  `:unclear_boundary`, as `030 1234 / 030 5678` is in Germany. If there's none, it's one entry with
  the problem that it has uncut, so one bad number does spoil those that slashes join it to.
- **Digits between a comma or semicolon and a slash** may be an extension, as in
  `030 123456,12 / 030 654321`, or an area code, as in the British
  `020/7946 0958,020/7946 0959`. They're always the extension if a `#` closes them, and never start
  the next number if one also starts after the slash. The plans and the dialing prefixes settle the
  rest, by a rule in NOTES.md, or else the piece is `:unclear_boundary`, as `030/123456;030/654321`
  is in Germany, and `555-0123,1234 / 555-0124` is in the US with 212.

## What it can't tell
**Spaces alone never cut a field.** In Britain, `020 7946 0958 020 7946 0959` is too long. Where
lengths vary, two numbers can pass for one with no warning: in Germany, `030 1234 030 5678` gives
+493012340305678.

**Where lengths vary, digits beside a number can join it.** In Germany, `2) 0171 1234567` gives one
wrong number, and `030/123456 030/654321` gives two.

**Digits that are cut off from what they belong to are read alone.** In the US, the cells `+44` and
`2079460958` give +12079460958 second. With the area code 212, a PIN of seven digits after an
extension and just one comma is still a local number, as in `212-555-0123 x12,7654321`.

**A number may be given without its extension,** which is then the next entry's problem, as in
`212-555-0123, ext. 12 (days)`.

A word between a number and its extension parts them, so `030 123456 (work),654321` gives two
numbers. Digits between a comma and a slash start the next number if only that reading is valid, so
`020 7946 0958,12 / 7946 0959` gives +441279460959 as its second.

With an area code, **part of a number can pass for a local one,** with no warning. In the US with
212, `917-555-0` gives +12129175550, and the field `917, 555-0199` gives +12125550199 as its second
entry. A short local number straight after a comma is still an extension, as in `960123,960124`.
Some good local numbers are refused: `555.0000` looks like a spreadsheet's decimal, and in the
British field `7946/0958,7946/0959` the last 0959 looks like the start of another number.

Labels follow Unicode's default rules for case, so the Turkish `İŞ` matches `İş` but not `iş`.

A lost plus sign can still give another number, with no warning:
- **Where the home has no domestic prefix,** digits that are valid as they stand are the proper way
  to dial, and win. In Italy, `393 123 4567` is the mobile +393931234567. So `39 06 123 4567` gives
  +3939061234567, even if it was once +39 06 123 4567.
- **If the number is foreign,** since only the home's country code is looked for. In Germany,
  `44 20 7946 0958` gives +49442079460958.
- **If the home's country code starts like one of its prefixes,** and the digits aren't valid as
  they stand, a correct spelling with that prefix wins.

A domestic prefix after the country code needs no brackets, so that `+7 8 916 123 45 67` is read.
A digit too many can then pass, with no warning: `+7 843 123 45 678` loses its 8, and gives
+74312345678.

Only `.` is refused as a spreadsheet's decimal point. The full-width `．` is spacing, so
`1711234567．0` gains a 0. A decimal comma starts an extension, so `1711234567,0` has the
extension 0.

## What's proved
These hold for any plans and any text. **The rules for reading a number are proved for `parse`, and
not for `parse_field`,** which has just those under "A field". The claims are in phone.stet and
written.stet, or beside a message, and their terms are in rules.stet, text_rules.stet and
field_rules.stet.

**Plans**
- `Reader.new` succeeds just when the plans have none of the faults that `PlanError` lists, one of
  them is the home's, and your labels and any area code are allowed. A refusal names a fault that's
  really there.
- In plans that are accepted, each entry of leading digits is a valid number or the start of one.

**The text**
- Nothing panics, and `parse` always ends.
- Text has to be digits and punctuation, perhaps with `tel:` before them and an extension after.
  An extension is a marker such as `ext`, or pauses, and then one run of digits. Any other text is
  refused as `:unexpected` or `:unclear_extension`.
- So is text with a plus sign after a digit, text with a bracket that opens among the main number's
  digits and is still open at the last of them, and text that "What it refuses" describes. Nothing
  else gets those two problems.
- The main number's digits are all on one side of each tab or line break. One that's between two of
  them is reported as `:unexpected`, and so is the full stop of a spreadsheet's decimal.
- Every digit goes to the main number or to the extension, once and in order. Only digits, plus
  signs, brackets and spacing can come before a digit of the main number, so a word in any script
  ends it. Spacing means spaces, tabs, line breaks, dots, slashes, dashes and invisible marks.
- A plus sign, or an innermost pair of brackets in the main number, is never missed or made up.

**The number,** for text that those rules don't refuse
- A number that's returned is valid by one of the plans. Only a country code and the plans' prefixes
  are ever taken off its front, so a zero goes only if it's in one of those. Only your area code is
  ever put on, and then every digit is kept.
- A correct spelling of a valid number gives that number, or is reported as ambiguous with that
  number among the choices. So two correct spellings never give different values, even in different
  homes.
- If the digits are one valid number with the home's country code and no plus sign, and another that
  lacks the home's domestic prefix, the text is ambiguous, with both among the choices.
- The answer, or the list of choices, has just the numbers that "What it reads" gives for correct
  spellings, loose ones and `(0)`, and the local reading if there is one. An ambiguous number has at
  least two choices, each listed once.
- With a plus sign and no brackets, a correct spelling always gives that number.
- Any other refusal is `:too_short` if the digits stop before a valid spelling ends, or before any
  national number starts. It's `:too_long` if they go on after one, and `:wrong_length` if they do
  both. Otherwise it's `:unknown_country` for a call abroad that matches no code, or else
  `:wrong_leading_digits`. Digits that start like the exit prefix are judged only as a call abroad.
  Your area code plays no part, so a local number with a digit too many may be `:too_short`.

**From the text to the answer**
- With the same plans, text with a plus sign gives the same number, choices or problem in every
  home.
- A plus sign and then a valid number's digits, with any spacing, always give that number, unless
  a tab or a line break is between two digits, or they're written as a spreadsheet's decimal.
- `regions` lists just the plans that allow the number with the longest leading digits, in order.

**An area code**
- A local number that you're given equals the same number written in full, with a plus sign and no
  brackets, and read in any home with the same plans.
- Text with no local reading gives the same number, choices or problem as with no area code.
- A number or a choice that's given with no area code is still the answer, or a choice, with one.

**A field**
- Nothing panics, and `parse_field` always ends.
- Every digit of a field is in the text of just one entry, in order.
- A field that `parse` reads as a number gives one entry. That has the same number, or, only if the
  field has a slash, `:unclear_boundary`.
- An entry's number is valid by one of the plans.

**Messages**
- No message of a `Problem` or a `PlanError` holds a control character, whatever you supplied. That
  it gives the character's code instead, such as `U+000D`, is only tested.

## Where the proofs stop
- They don't say that your plans match the real ones, or what the writer meant. An extension with
  no marker is read as part of the main number, unless it's inside a bracket at the end. So
  `030 123456 12`, `030 123456 12)` and `030 123456 (1) 2` all give +493012345612. A decimal
  with other spacing in it still gains a digit, as `171 1234567.0` does.
- A second number can pass for an extension, with no warning. After one comma or semicolon, that's
  one of up to six digits. After two, as an empty cell leaves, it's one of any length, so in Britain
  `02079460958,,07700900123` gives +442079460958;ext=07700900123. So it is straight after a marker,
  even one that starts a line, as in `"02079460958\n#07700900123"`.
- Unicode's tables say which characters are digits, spaces, dashes and invisible. That no visible
  letter counts as spacing, apart from `ー`, is tested for every character, and isn't proved. So is
  the list of tabs and line breaks.
- They don't limit time or memory. Entries of several hundred kilobytes are tested, and so are
  fields of 10,000 numbers, and 10,000 valid numbers with 160,000 leading digits in a plan. A field
  takes longer the more slashes there are inside each number. Saying why digits don't fit still goes
  through all the leading digits, so with a plan like that, a refusal takes a millisecond or two,
  and so may each slash in a field.

These are only tested: printing, that a printed number reads back, `tel:` in capitals or with spaces
around it, the choice between `:unexpected` and `:unclear_extension` and which character is blamed
(except as above), and reading plans from JSON. No rule is left to a check at run time.
tests/model.tests also compares the answers and the refusals with a model that writes out every
spelling of every number, local ones included, in small generated plans.

For a field, these are only tested: where it's cut, which slashes cut and when they're unclear, how
labels are found, that an entry's number, choices or problem fit its text, that an extension stays
with its number, that a PIN after one gives no second number, that a local number gets your area
code, and that printed numbers joined by a comma and a space read back. tests/field_model.tests
compares fields with a model that tries every way to cut them, with an area code and without.
tests/extensions.tests draws extensions between a comma and a slash, and PINs after an extension,
and checks that neither gives a number that wasn't written.
