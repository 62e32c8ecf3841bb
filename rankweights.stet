// Tunes the weights of a linear scoring formula from graded examples, by coordinate ascent.
//
// Declare each Signal, give each Query its graded candidates, and call `tune`.

pub module

import ./src/ascent
import ./src/checks
import ./src/cross_validation
import ./src/estimate
import ./src/fitting
import ./src/folds
import ./src/formula
import ./src/holdout
import ./src/means
import ./src/options
import ./src/promises
import ./src/queries
import ./src/ranking
import ./src/readable
import ./src/report
import ./src/results { Comparison }
import ./src/shortening
import ./src/signals

// What goes in.
pub type Signal = signals.Signal
pub type Limit = signals.Limit
pub type Query = queries.Query
pub type Candidate = queries.Candidate
pub type Options = options.Options
pub type Holdout = holdout.Holdout
pub type Percent = holdout.Percent
pub type Folds = folds.Folds
pub type Cutoff = ranking.Cutoff
pub type Digits = readable.Digits
pub type Gain = options.Gain
pub type Allowance = options.Allowance

// What comes out.
pub type Report = report.Report
pub type Formula = formula.Formula
pub type Quality = means.Quality
pub type Results = results.Results
pub type Outcome = results.Outcome
pub type Setback = results.Setback
pub type Side = results.Side
pub type Step = ascent.Step
pub type Drop = shortening.Drop
pub type CrossValidation = cross_validation.CrossValidation
pub type Fold = cross_validation.Fold
pub type FoldOutcome = cross_validation.FoldOutcome
pub type WeightRange = cross_validation.WeightRange
pub type Estimate = estimate.Estimate
pub type Verdict = estimate.Verdict
pub type Problem = checks.Problem
pub type Place = checks.Place

// Holds some queries out, tunes the weights on the rest, and reports how every query fared. If
// the options give an allowance, it drops the signals that hardly matter, and if they give folds,
// it cross-validates too. The same arguments always give the same report.
pub fn tune(signals: [Signal], queries: [Query], options: Options = Options {}) -> Report
    fails Problem {
  // The two sides, and the weights before any drops. src/promises.stet spells out each promise.
  spec divided = holdout.split(queries, options.holdout, options.seed)
  spec trained = divided.training
  spec tuned = ascent.ascend(signals, trained, options).weights
  spec cutoff = options.cutoff

  // Bad input is refused, and good input is accepted if it can be divided.
  claim succeeds == promises.is_acceptable(signals, queries, options)

  // Training quality never ends below that of the starting weights, and the limits are kept.
  claim if succeeds {
    identical(result.start.weights, signals.map(signal => signal.start))
  }

  claim if succeeds { promises.quality_never_falls(result, trained, cutoff) }

  claim if succeeds { ascent.keeps_limits(signals, result.formula.weights) }

  // No query is on both sides, and the formula comes from the training side alone.
  claim if succeeds { promises.keeps_sides_apart(result) }
  claim if succeeds and options.holdout is :named(ids) { promises.holds_out_just(result, ids) }
  claim if succeeds { promises.is_fitted_to(result, signals, trained, options) }

  // Weights only move if that raises quality, and it has only converged if no move is left to find.
  claim if succeeds { promises.moves_only_to_gain(result, tuned, trained, cutoff) }

  claim if succeeds and result.converged {
    ascent.are_settled(signals.size, signals, tuned, trained, options)
  }

  // Each query is skipped, or is reported on its own side with its own quality.
  claim if succeeds { promises.reports_each_side(result, divided) }
  claim if succeeds { promises.skips_just_the_uninformative(result, queries) }
  claim if succeeds { promises.has_true_outcomes(result, queries, cutoff) }
  claim if succeeds { promises.has_true_means(result, divided, cutoff) }

  // The queries that suffered are exactly those whose quality fell, each with its top candidates.
  claim if succeeds { result.lists_exactly_its_losses() }
  claim if succeeds { promises.lists_just_what_fell(result, queries, cutoff) }

  claim if succeeds { promises.lists_own_candidates(result, queries, cutoff) }

  // Dropping costs no more than the allowance, and only changes the weights that it lists.
  claim if succeeds { promises.keeps_allowance(result, tuned, trained, options) }
  claim if succeeds { promises.has_true_drops(result, signals, tuned) }

  // It cross-validates just as it's asked to, and measures each query by the other folds' formula.
  claim if succeeds { (result.cross_validation is none) == (options.folds is none) }
  claim if succeeds and result.cross_validation is some(found) and options.folds is some(asked) {
    found.divides(trained)
      and promises.has_folds_as_asked(found, asked)
      and (every fold in found.folds { fold.is_fitted_to_others(signals, trained, options) })
      and found.has_true_outcomes(result.start.weights, trained, cutoff)
      and found.has_true_means(result.start.weights, trained, cutoff)
      and found.lists_exactly_its_losses()
  }

  names = signals.map(signal => signal.name)
  checks.check_signals(signals)
  checks.check_queries(queries, names)
  sides = holdout.split(queries, options.holdout, options.seed)
  validated = if options.folds is some(asked) {
    division = folds.divide(queries, sides.training, asked, options.seed)
    cross_validation.cross_validate(signals, sides.training, division, options)
  } else {
    none
  }

  fitted = fitting.fit(signals, sides.training, options)
  comparison = Comparison {
    start: ascent.starts(signals),
    final: fitted.formula.weights,
    cutoff: options.cutoff,
  }

  training = comparison.results(sides.training)
  prove training.after >= training.before

  held_out = if sides.held_out.is_empty() { none } else { comparison.results(sides.held_out) }
  var suffered = comparison.setbacks(:training, sides.training, training.outcomes)
  if held_out is some(held) {
    suffered.append(comparison.setbacks(:held_out, sides.held_out, held.outcomes))
  }

  suffered.sort_by_int(setback => (setback.after - setback.before).units)
  prove results.lists_all_losses(suffered, :training, training.outcomes)
  prove if held_out is some(held) { results.lists_all_losses(suffered, :held_out, held.outcomes) }

  Report {
    start: Formula { names, weights: comparison.start },
    formula: fitted.formula,
    training,
    held_out,
    suffered,
    skipped: queries.filter_map(query => if query.is_informative() { none } else { query.id }),
    steps: fitted.steps,
    converged: fitted.converged,
    drops: fitted.drops,
    undone: fitted.undone,
    cross_validation: validated,
  }
}
