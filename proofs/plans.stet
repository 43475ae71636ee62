// Lemmas for the proofs in plans.stet.

part of plans

// The rest of the leading digits, and then zeros, finish the number.
proof fn every_fit_can_be_finished(plan: Plan, national: [u8]) {
  claim every leading in plan.leading_digits {
    every length in plan.lengths {
      if (leading.bytes.is_prefix_of(national) or national.is_prefix_of(leading.bytes))
          and length > national.size
          and length >= leading.size {
        is_short(national, plan)
      }
    }
  } by {
    missing = leading.bytes[min(national.size, leading.size)..]
    more = Digits { bytes: missing + repeated_byte('0', length - national.size - missing.size) }
    prove leading.bytes.is_prefix_of(national + more.bytes)
    prove more.bytes.size > 0 and is_valid(national + more.bytes, plan)
  }
}

internal proof fn leading_digits_start_numbers(plans: [Plan]) {
  require are_sound(plans)
  claim every plan in plans {
    every leading in plan.leading_digits {
      is_valid(leading.bytes, plan) or is_short(leading.bytes, plan)
    }
  } by {
    every_fit_can_be_finished(plan, leading.bytes)
  }
}

proof fn every_fit_can_be_cut(plan: Plan, national: [u8]) {
  claim every leading in plan.leading_digits {
    every length in plan.lengths {
      if leading.bytes.is_prefix_of(national) and max(leading.size, 1) <= length < national.size {
        is_long(national, plan)
      }
    }
  } by {
    prove is_valid(national[..length], plan)
  }
}
