// Reads phone numbers as people write them, by numbering plans that the caller supplies.

pub module

import ./dialing
import ./numbers
import ./plans { check }
import ./written

pub type Plan = plans.Plan
pub type PlanError = plans.PlanError
pub type Number = numbers.Number
pub type Problem = numbers.Problem

// Reads the numbers that people write in one home region.
pub type Reader { plans: List<Plan>, home: Plan }

// `home` is the region of one of the plans.
pub fn Reader.new(plans: [Plan], home: Str) -> Reader fails PlanError {
  check(plans)
  home_plan = plans.first_where(plan => plan.region == home) else fail :unknown_home(home)
  Reader { plans, home: home_plan }
}

pub fn Reader.parse(self, text: Str) -> Number fails Problem {
  dialing.resolve(written.scan(text), @plans, @home)
}
