# phone
This Stet package turns phone numbers, as people write them in contact lists, into a country code, a
national number and an extension, so that you can compare and store them. You supply the numbering
plans as data, and it has none built in.

## How to use it
Add it with `stet add DIR contacts/phone`, where DIR is this folder.

```stet
import contacts/phone { Plan, Reader }

fn main() {
  britain = Plan {
    region: "GB",
    country_code: "44",
    exit_prefix: "00",
    domestic_prefix: "0",
    leading_digits: ["1", "2", "3", "7", "8"],
    lengths: [9, 10],
  }

  reader = Reader.new([britain], home: "GB", labels: ["tel", "work", "mobile"])
  for text in ["(020) 7946 0958 x12", "+44 (0)20 7946 0958 ext. 12", "020 7946"] {
    number = reader.parse(text) catch problem {
      Console.print("{problem}")
      continue
    }

    Console.print("{number}")
  }

  // A whole contact field may have labels and several numbers.
  for entry in reader.parse_field("Tel. 020 7946 0958 (work); Mobile: 07700 900123 or ask Sam") {
    match entry.outcome {
      :number(number) => Console.print("{number} [{entry.labels.join(", ")}]")
      :problem(problem) => Console.print("{entry.text}: {problem}")
    }
  }

  // If you supply your area code, a local number can leave it off.
  london = Reader.new([britain], home: "GB", area_code: "20")
  Console.print("{london.parse("7946 0958")}")
}
```
```
+442079460958;ext=12
+442079460958;ext=12
the number is too short
+442079460958 [tel, work]
+447700900123 [mobile]
ask Sam: unexpected character 'a'
+442079460958
```
demo/main.stet loads its plans from JSON, and finds the duplicates in a contact list.

- `Reader.new` takes the plans and your home region, and perhaps labels and your area code. It fails
  with a `PlanError` that names a bad one. In a plan, a prefix is `""` if the region has none, and
  `leading_digits` and `lengths` describe the national number, without any prefix. The more exact
  they are, the more mistakes are caught.
- `parse` returns a `Number { country_code, national, extension }`, which you can compare, print and
  use as a key. Otherwise it fails with a `Problem`.
- `parse_field` returns a field's entries in the order written. Each has its `text`, its `labels`
  and an `outcome`, which is a number or a problem.
- `regions` lists the regions that a number belongs to. Where they share a country code, the longest
  leading digits win, and a tie lists them all.

| Problem | What it means |
|-|-|
| `:too_short`, `:too_long` | The number starts well, but has too few digits or too many. |
| `:wrong_length` | It could have either too few or too many. |
| `:wrong_leading_digits`, `:unknown_country` | No plan has numbers that start that way. |
| `:ambiguous(numbers)` | The plans allow each of these, in no set order, so ask which was meant. |
| `:unexpected(char)` | There's a word or a sign that isn't understood. |
| `:unclear_extension` | The extension isn't one run of digits, or some digits may or may not be one. |
| `:unclear_boundary` | A field's slashes leave it unclear where one number ends. |

## What it reads
The **correct spellings** of a number are `+44 20…`, your exit prefix and then `44 20…`, and at home
`020…` or `20…`. The **loose spellings** `+44 020…` and, at home, `44 20…` count only if no correct
one fits. Digits can be in any script, and can have brackets, spacing and an opening `tel:`. Spacing
means white space, dots, dashes, slashes and invisible marks.

An **extension** follows a **marker** (`x`, `ext`, `extn`, `extension` or `#`, in either case), or
comes directly after one or more **pauses** (`,` or `;`).

A **local number** leaves off your area code, which you supply as it starts a national number, so
London's is `20`. If the digits can be read in full too, they're ambiguous.

A **field** is cut at commas, semicolons, `|`, tabs, line breaks and the word `or`, but an extension
stays with its number. A slash cuts if there's just one way to get numbers by cutting at slashes.
Your **labels**, which are words such as `tel` or `work`, are set aside at each end of an entry.

NOTES.md has the exact rules.

## Limits
The reader knows only your plans, and not what the writer meant. Below, "US 212" means the home US
with the area code 212.

### It can give a wrong number with no warning
- **Where lengths vary, digits beside a number join it,** since spaces never cut a field. In
  Germany, `030 1234 030 5678`, `2) 0171 1234567` and `Mobile 2 (0171) 1234567` each give one wrong
  number, and `030/123456 030/654321` gives two.
- **An extension with no marker or pause joins the main number,** unless it's in brackets at the
  end. So `030 123456 12`, `030 123456 12)` and `030 123456 (1) 2` all give +493012345612.
- **A second number can pass for an extension.** After one pause, it can have up to six digits, as
  in the local `960123,960124`. It can have any length after two pauses, which an empty cell leaves
  (`02079460958,,07700900123`), or straight after a marker, even one that starts a line
  (`"02079460958\n#07700900123"`).
- **An extension can pass for a second number, or for its start.** That happens after a word, as in
  the German `030 123456 (work),654321`. It also happens before a slash if only that reading is
  valid, so the British `020 7946 0958,12 / 7946 0959` gives +441279460959 second.
- **With an area code, stray digits can pass for a local number.** In US 212, `917-555-0` gives
  +12129175550, the date `3/14/2027` gives +12123142027, and the PIN in `212-555-0123 x12,7654321`
  gives +12127654321. In Germany with 30, `030 123456 x1234 or 1235` and
  `030 123456, ext. 1234/1235` give +49301235 second, and `"030 123456\t1234"` gives +49301234.
- **With no area code, a local number can pass for a national one** where lengths vary widely.
- **A lost plus sign can give another number** in three ways.
  - The number is foreign. In Germany, `44 20 7946 0958` gives +49442079460958.
  - The home has no domestic prefix, so digits that are valid as they stand win. In Italy,
    `39 06 123 4567` gives +3939061234567.
  - The home's country code starts like one of its prefixes, and the digits aren't valid as they
    stand, so a correct spelling with that prefix wins.
- **A digit too many can pass for a domestic prefix,** which needs no brackets after a country code.
  So `+7 843 123 45 678` loses its 8, and gives +74312345678.
- **Only a spreadsheet's plain decimal, such as `1711234567.0`, is refused.** Both `171 1234567.0`
  and the full-width `1711234567．0` gain a 0, and `1711234567,0` has the extension 0.

### It can give a wrong number beside an entry with a problem
- **Digits that are cut off from their country code or area code are read alone.** In the US,
  `"+44\t2079460958"` gives +12079460958. In US 212, `917, 555-0199`, `"(917)\n555-0199"` and
  `tel:555-0199;phone-context=+1-917` each give +12125550199.
- **A plus sign before a tab or a line break counts only if the field has nothing else.** In Italy,
  `"+\n393/1234567"` gives +3931234567 alone, but +393931234567 after another number. In Germany,
  `"+\n49 30 123456"` is ambiguous after another number.
- **A number may be given without its extension,** which is then the next entry's problem, as in
  `212-555-0123, ext. 12 (days)` and `020 7946 0958 | ext. 12`.

### It refuses some good text
- A number that's wrapped over two lines is refused, since the rest may be another cell.
- In Britain, `020 7946 0958 020 7946 0959` is too long, since spaces don't cut it.
- One bad number spoils those that slashes join it to.
- An area code makes more text unclear. In Germany with 30, even the mobile `171 1234567` is
  ambiguous. In US 212, the field `917/555-0123;917/555-0124` is unclear, and `555.0000` looks like
  a decimal. In Britain with 20, the last 0959 of `7946/0958,7946/0959` looks like the start of
  another number.
- The full-width `：` after a label and `，` between numbers are unexpected.
- `parse` refuses `tel:` with an invisible mark or a no-break space before its colon, even a
  byte-order mark at the start of the text.
- Labels follow Unicode's default rules for case, so the Turkish `İŞ` matches `İş` but not `iş`.

### Detailed plans can make it slow
With 160,000 leading digits in a plan, a refusal takes a millisecond or two, and so may each slash
in a field. Thousands of plans slow a field too, and so do many slashes inside each number.

## What's proved
These hold for any plans and any text. The claims are in phone.stet and written.stet, or beside a
message, and their terms are in rules.stet, text_rules.stet and field_rules.stet.

- Nothing panics, and `parse` and `parse_field` always end.
- `Reader.new` succeeds just when your plans, home, labels and area code are allowed, and a refusal
  names a fault that's really there.
- `regions` lists just the plans that allow the number with the longest leading digits, in order.
- No message of a `Problem` or a `PlanError` holds a control character.

**The rules for reading a number are proved for `parse` alone.**
- Text is `:unexpected` or `:unclear_extension` just when it breaks the rules for punctuation and
  extensions. The remaining points are about other text.
- Every digit goes to the main number or to the extension, once and in order. No digit after a word
  joins the main number, and nor do digits on both sides of a tab or a line break.
- A number that's returned is valid by one of the plans. Only a country code and the plans' prefixes
  are ever taken off it, and only your area code is ever put on.
- A correct spelling gives its number, or is ambiguous with that number among the choices, so two
  correct spellings never give different values. With a plus sign and no brackets, it always gives
  its number.
- The answer, or the list of choices, has just the numbers that the rules for spellings give. So
  digits that may have lost either a plus sign or a domestic prefix are ambiguous. There are always
  at least two choices, and none is repeated.
- A wrong length, wrong leading digits and an unknown country are told apart as NOTES.md says.
- With the same plans, text with a plus sign has the same answer in every home.
- A local number that you're given equals the same number written with a plus sign and no brackets.
  An area code never hides a number or a choice, and changes nothing for text that has no local
  reading.

**Three things are proved for `parse_field`.**
- Every digit is in the text of just one entry, in order.
- An entry's number is valid by one of the plans.
- A field that `parse` reads as a number gives one entry. That has the same number, or, only if the
  field has a slash, `:unclear_boundary`.

## What's only tested
- For a field, the rest is only tested. That includes where it's cut, how labels are found, that an
  entry's number or problem fits its text, that extensions and PINs stay with their number, and that
  a local number gets your area code. tests/field_model.tests compares fields with a model that
  tries every way to cut them.
- Printing is only tested, and so is reading back a printed number or list, giving a control
  character by its code, and reading plans from JSON.
- So are `tel:` in capitals or with spaces, and in most cases the choice between `:unexpected` and
  `:unclear_extension` and the character that's blamed.
- The proofs can't see into Unicode's tables. So every character is tested, to check the list of
  line breaks and that no visible letter but `ー` counts as spacing.
- Time and memory have no proved limit. The tests read entries of several hundred kilobytes, fields
  of 10,000 numbers, and 10,000 numbers by a plan with 160,000 leading digits.

tests/model.tests also compares `parse` with a model that writes out every spelling of every number
in small generated plans. No rule is left to a check at run time.
