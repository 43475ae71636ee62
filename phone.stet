// Reads phone numbers as people write them, by numbering plans that the caller supplies.

pub module

import ./numbers
import ./plans

pub type Plan = plans.Plan
pub type PlanError = plans.PlanError
pub type Problem = numbers.Problem
