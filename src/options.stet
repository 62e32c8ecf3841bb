import ./folds { Folds }
import ./holdout { Holdout }
import ./means { Quality }
import ./ranking { Cutoff }
import ./readable { Digits }

pub type Gain = Quality where 0 <= it <= 1
pub type Allowance = Quality where 0 <= it <= 1

pub data Options {
  // Which queries are kept out of training, to evaluate on.
  holdout: Holdout = :percent(20),
  // Another seed draws other queries for a percentage, and deals a number of folds afresh.
  seed: u64 = 0,
  // How many of the top places count toward a query's quality.
  cutoff: Cutoff = 10,
  // The most significant digits that a weight is given when it moves.
  digits: Digits = 3,
  // A weight only moves if the mean training quality rises by more than this.
  min_gain: Gain = 0.0001,
  // A round tries each weight once. Tuning stops sooner if a round moves none.
  max_rounds: Size = 25,
  // The folds to cross-validate the training queries in, if any.
  folds: Folds? = none,
  // How much mean training quality to give up, in all, to drop signals once tuning has ended.
  drop_allowance: Allowance? = none,
}
