// The terms that the claims use for a field's entries. They call none of the code that cuts it.

import ./entries { Entry, Outcome }
import ./numbers { Number }
import ./plans { Plan }
import ./rules { is_valid }
import ./text_rules { digits_of }

// The digits in the entries' texts, one entry after another.
pub spec fn digits_of_entries(entries: [Entry]) -> [u8] {
  entries.flat_map(entry => digits_of(entry.text.char_list()))
}

// Whether there's one entry, which has the number or says that the field's slashes are unclear.
pub spec fn is_just(entries: [Entry], number: Number, field: [Char]) -> Bool {
  entries.size == 1
    and (entries[0].outcome == :number(number)
      or (has_slash(field) and entries[0].outcome is :problem(:unclear_boundary)))
}

// Whether it's a problem, or a number that's valid by one of the plans.
pub spec fn is_valid_outcome(plans: [Plan], outcome: Outcome) -> Bool {
  if outcome is :number(number) {
    any plan in plans {
      plan.country_code == number.country_code and is_valid(number.national.bytes, plan)
    }
  }
}

pub spec fn has_slash(chars: [Char]) -> Bool {
  any c in chars { c is '/' | '\u{ff0f}' }
}
