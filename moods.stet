// Finds a few themes in the tags that readers give to books, and describes each book as a mixture
// of them. Add tags to a Tally, pass it to `Moods.find`, and ask the result your questions.

pub module

import ./src/factoring
import ./src/model
import ./src/problem
import ./src/shares
import ./src/tally

pub type Tally = tally.Tally
pub type Outcome = tally.Outcome
pub type BlankTag = tally.BlankTag

pub type Moods = model.Moods
pub type Options = factoring.Options
pub type Fit = factoring.Fit
pub type Problem = problem.Problem

pub type Shares = shares.Shares
pub type Profile = model.Profile
pub type Theme = model.Theme
pub type WeightedTag = model.WeightedTag
pub type Request = model.Request
