// In a field, an extension mustn't pass for a number, nor a number for an extension.

import ../helpers { field_in, too_short, unclear_extension }

// README.md gives these as limits.

test "digits that are cut off from what they belong to are read alone" {
  expect field_in("US", "+44\t2079460958") == [too_short, "+12079460958"]
}

test "a number may be given without its extension, which is the next entry's problem" {
  expect field_in("US", "212-555-0123, ext. 12 (days)") == ["+12125550123", unclear_extension]
}

test "where lengths vary, digits beside a number can join it" {
  expect field_in("DE", "2) 0171 1234567") == ["+49201711234567"]
  expect field_in("DE", "030/123456 030/654321") == ["+4930123456030", "+49654321"]
}
