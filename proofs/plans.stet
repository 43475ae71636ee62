// Lemmas for the proofs in plans.stet.

part of plans

// The rest of the leading digits, and then zeros, finish the number.
proof fn every_fit_can_be_finished(plan: Plan, national: [u8]) {
  claim every leading in plan.leading_digits {
    every length in plan.lengths {
      if (leading.bytes.is_prefix_of(national) or national.is_prefix_of(leading.bytes))
          and length > national.size
          and length >= leading.size {
        is_short(national, plan)
      }
    }
  } by {
    missing = leading.bytes[min(national.size, leading.size)..]
    more = Digits { bytes: missing + repeated_byte('0', length - national.size - missing.size) }
    prove leading.bytes.is_prefix_of(national + more.bytes)
    prove more.bytes.size > 0 and is_valid(national + more.bytes, plan)
  }
}

internal proof fn leading_digits_start_numbers(plans: [Plan]) {
  require are_sound(plans)
  claim every plan in plans {
    every leading in plan.leading_digits {
      is_valid(leading.bytes, plan) or is_short(leading.bytes, plan)
    }
  } by {
    every_fit_can_be_finished(plan, leading.bytes)
  }
}

proof fn every_fit_can_be_cut(plan: Plan, national: [u8]) {
  claim every leading in plan.leading_digits {
    every length in plan.lengths {
      if leading.bytes.is_prefix_of(national) and max(leading.size, 1) <= length < national.size {
        is_long(national, plan)
      }
    }
  } by {
    prove is_valid(national[..length], plan)
  }
}

// In dictionary order, all that's between some digits and their start has that start too.
proof fn start_is_shared(start: [u8], between: [u8], digits: [u8]) {
  require start.is_prefix_of(digits)
  claim not digits.less(start)
  claim if not between.less(start) and not digits.less(between) { start.is_prefix_of(between) }
}

// `after` is where the digits would go among the entries.
proof fn fits_are_before(entries: [Text], digits: [u8], after: Int) {
  require every at in 1..entries.size { entries[at - 1] <= entries[at] }
  require 0 <= after <= entries.size
  require after == 0 or not digits.less(entries[after - 1].bytes)
  require after == entries.size or digits.less(entries[after].bytes)

  claim every at, entry in entries {
    if entry.bytes.is_prefix_of(digits) {
      at < after and entry.bytes.is_prefix_of(entries[after - 1].bytes)
    }
  } by {
    if entry.bytes.is_prefix_of(digits) {
      start_is_shared(entry.bytes, entries[max(after - 1, 0)].bytes, digits)
    }
  }
}
