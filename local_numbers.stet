// Reads a number that may have been written without the home's area code.

import ./dialing { resolve }
import ./numbers { Number, Problem }
import ./phone { Reader }
import ./rules { has_no_repeats }
import ./written { Written }

// Adds any local reading to those that take the number to be written in full.
internal fn resolve_with_local(reader: Reader, written: Written) -> Number fails Problem {
  local = local_reading(reader, written) else return resolve(written, reader.plans, reader.home)

  // Nothing in the text says whether its area code was left off, so neither reading wins.
  in_full = resolve(written, reader.plans, reader.home) catch problem {
    :ambiguous(choices) = problem else return local

    // The local reading is a new choice, since it alone has more digits than were written.
    prove every number in choices { number.national.size <= written.digits.size }
    prove not choices.has(local)
    prove has_no_repeats(choices + [local])
    fail :ambiguous(choices + [local])
  }

  fail :ambiguous([in_full, local])
}

// The number that's meant if the home's area code was left off, where that's possible.
fn local_reading(reader: Reader, written: Written) -> Number? {
  claim every number: Number { (result == number) == reader.is_local(written, number) }

  area_code = try reader.area_code
  home = reader.home
  if written.has_plus or written.digits.is_empty() or home.is_prefixed(written.digits) {
    return none
  }

  national = area_code + written.digits
  if not home.allows(national) { return none }
  Number { country_code: home.country_code, national, extension: written.extension }
}
