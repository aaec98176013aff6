// Tracks the error budget of an objective, and alerts when it burns too fast.

pub module

import ./core/objective as objectives

pub type Rate = objectives.Rate
pub type Burn = objectives.Burn
pub type Rule = objectives.Rule
pub type Objective = objectives.Objective
pub type InvalidObjective = objectives.InvalidObjective
