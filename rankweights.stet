// Tunes the weights of a linear scoring formula from graded examples, by coordinate ascent.
//
// Declare each Signal, give each Query its graded candidates, and call `tune`.

pub module

import ./src/ascent
import ./src/checks
import ./src/cross_validation
import ./src/estimate
import ./src/fitting
import ./src/folds
import ./src/formula
import ./src/holdout
import ./src/means
import ./src/ndcg
import ./src/options
import ./src/queries
import ./src/ranking
import ./src/readable
import ./src/report
import ./src/results { Comparison }
import ./src/shortening
import ./src/signals

// What goes in.
pub type Signal = signals.Signal
pub type Limit = signals.Limit
pub type Query = queries.Query
pub type Candidate = queries.Candidate
pub type Options = options.Options
pub type Holdout = holdout.Holdout
pub type Percent = holdout.Percent
pub type Folds = folds.Folds
pub type Cutoff = ranking.Cutoff
pub type Digits = readable.Digits
pub type Gain = options.Gain
pub type Allowance = options.Allowance

// What comes out.
pub type Report = report.Report
pub type Formula = formula.Formula
pub type Quality = means.Quality
pub type Results = results.Results
pub type Outcome = results.Outcome
pub type Setback = results.Setback
pub type Side = results.Side
pub type Step = ascent.Step
pub type Drop = shortening.Drop
pub type CrossValidation = cross_validation.CrossValidation
pub type Fold = cross_validation.Fold
pub type FoldOutcome = cross_validation.FoldOutcome
pub type WeightRange = cross_validation.WeightRange
pub type Estimate = estimate.Estimate
pub type Verdict = estimate.Verdict
pub type Problem = checks.Problem
pub type Place = checks.Place

// Holds some queries out, tunes the weights on the rest, and reports how every query fared. If
// the options give an allowance, it drops the signals that hardly matter, and if they give folds,
// it cross-validates too. The same arguments always give the same report.
pub fn tune(signals: [Signal], queries: [Query], options: Options = Options {}) -> Report
    fails Problem {
  // Bad input is refused, and good input is accepted if it can be divided.
  claim succeeds
    == (checks.are_good_signals(signals)
      and checks.are_good_queries(queries, signals.size)
      and holdout.split(queries, options.holdout, options.seed) returns divided
      and (if options.folds is some(asked) {
        folds.divide(queries, divided.training, asked, options.seed) succeeds
      }))

  // The limits are kept.
  claim if succeeds { ascent.keeps_limits(signals, result.formula.weights) }

  // Training quality doesn't fall, either as it's reported or when it's measured afresh. Here and
  // below, means that are within 10 points, which is 1e-14, count as equal.
  claim if succeeds { result.training.after >= result.training.before }
  claim if succeeds and holdout.split(queries, options.holdout, options.seed) returns divided {
    ndcg.total_points(result.formula.weights, divided.training, options.cutoff)
      >= ndcg.total_points(ascent.starts(signals), divided.training, options.cutoff)
        - 10 * divided.training.size
  }

  // Tuning only moves weights if that really raises training quality.
  claim if succeeds and holdout.split(queries, options.holdout, options.seed) returns divided {
    reached = ascent.ascend(signals, divided.training, options)
    (result.steps.is_empty() and identical(reached.weights, result.start.weights))
      or ndcg.total_points(reached.weights, divided.training, options.cutoff)
        > ndcg.total_points(result.start.weights, divided.training, options.cutoff)
          + 10 * divided.training.size
  }

  // No query is on both sides, and the weights come from the training side alone.
  claim if succeeds and result.held_out is some(evaluation) {
    every trained in result.training.outcomes {
      every evaluated in evaluation.outcomes { trained.query != evaluated.query }
    }
  }

  claim if succeeds and holdout.split(queries, options.holdout, options.seed) returns divided {
    reached = ascent.ascend(signals, divided.training, options)
    left = shortening.shorten(signals, reached.weights, divided.training, options)
    identical(result.formula.weights, left.weights)
      and identical(result.drops, left.drops)
      and identical(result.undone, left.undone)
      and identical(result.steps, reached.steps)
  }

  // It has only converged if the search finds nothing more for any weight, before the drops.
  claim if succeeds and holdout.split(queries, options.holdout, options.seed) returns divided {
    if result.converged {
      reached = ascent.ascend(signals, divided.training, options)
      ascent.are_settled(signals.size, signals, reached.weights, divided.training, options)
    }
  }

  // Without an allowance, the formula is the one that tuning reached.
  claim if succeeds and holdout.split(queries, options.holdout, options.seed) returns divided {
    if options.drop_allowance is none {
      result.drops.is_empty()
        and identical(
          result.formula.weights,
          ascent.ascend(signals, divided.training, options).weights,
        )
    }
  }

  // Dropping costs no more than the allowance, and only changes the weights that it lists.
  claim if succeeds and holdout.split(queries, options.holdout, options.seed) returns divided {
    if options.drop_allowance is some(allowed) {
      reached = ascent.ascend(signals, divided.training, options)
      ndcg.total_points(reached.weights, divided.training, options.cutoff)
          - ndcg.total_points(result.formula.weights, divided.training, options.cutoff)
        <= (allowed.units * 1_000_000 + 10) * divided.training.size
    }
  }

  claim if succeeds and holdout.split(queries, options.holdout, options.seed) returns divided {
    reached = ascent.ascend(signals, divided.training, options)
    shortening.lists_exactly_its_drops(
      signals, reached.weights, result.formula.weights, result.drops,
    )
  }

  claim if succeeds and result.drops.last() is some(last) { last.quality == result.training.after }

  // The queries that are named are held out, and no others.
  claim if succeeds and options.holdout is :named(ids) {
    (every trained in result.training.outcomes { not ids.has(trained.query) })
      and (every evaluated in result.evaluated() { ids.has(evaluated.query) })
  }

  // Whoever names a query to hold out gets held-out results, or else a refusal.
  claim if succeeds and options.holdout is :named(ids) {
    (result.held_out is none) == ids.is_empty()
  }

  // Each side's results are for that side's queries, in order.
  claim if succeeds and holdout.split(queries, options.holdout, options.seed) returns divided {
    results.are_for(result.training.outcomes, divided.training)
      and results.are_for(result.evaluated(), divided.held_out)
      and (result.held_out is none) == divided.held_out.is_empty()
  }

  // A query's quality is that of its own candidates under the two formulas.
  claim if succeeds {
    identical(result.start.weights, signals.map(signal => signal.start))
  }

  claim if succeeds {
    every query in queries {
      every outcome in result.training.outcomes + result.evaluated() {
        if outcome.query == query.id {
          outcome.before == ndcg.quality(result.start.weights, query, options.cutoff)
            and outcome.after == ndcg.quality(result.formula.weights, query, options.cutoff)
        }
      }
    }
  }

  claim if succeeds and holdout.split(queries, options.holdout, options.seed) returns divided {
    (start, final) = (result.start.weights, result.formula.weights)
    result.training.before == ndcg.mean_quality(start, divided.training, options.cutoff)
      and result.training.after == ndcg.mean_quality(final, divided.training, options.cutoff)
      and (if result.held_out is some(evaluation) {
        evaluation.before == ndcg.mean_quality(start, divided.held_out, options.cutoff)
          and evaluation.after == ndcg.mean_quality(final, divided.held_out, options.cutoff)
      })
  }

  // The queries that suffered are exactly those whose quality fell.
  claim if succeeds { result.lists_exactly_its_losses() }
  claim if succeeds {
    every query in queries {
      if query.is_informative() {
        (any setback in result.suffered { setback.query == query.id })
          == (ndcg.quality(result.formula.weights, query, options.cutoff)
            < ndcg.quality(result.start.weights, query, options.cutoff))
      }
    }
  }

  // Each is listed with its own top candidates.
  claim if succeeds {
    every setback in result.suffered {
      any query in queries {
        query.id == setback.query
          and identical(
            setback.top_before,
            results.top_candidates(result.start.weights, query, options.cutoff),
          )
          and identical(
            setback.top_after,
            results.top_candidates(result.formula.weights, query, options.cutoff),
          )
      }
    }
  }

  // A query is skipped exactly if its candidates don't differ in grade.
  claim if succeeds {
    every query in queries { result.skipped.has(query.id) != query.is_informative() }
  }

  // It cross-validates just when it's asked to, and in the folds that were asked for.
  claim if succeeds { (result.cross_validation is none) == (options.folds is none) }
  claim if succeeds
      and result.cross_validation is some(found)
      and options.folds is some(:count(count)) {
    found.folds.size == count
  }

  claim if succeeds
      and result.cross_validation is some(found)
      and options.folds is some(:listed(lists)) {
    found.folds.size == lists.size
      and every outcome in found.outcomes { lists[outcome.fold - 1].has(outcome.query) }
  }

  // The folds divide the training side, so no held-out or skipped query is in one.
  claim if succeeds and holdout.split(queries, options.holdout, options.seed) returns divided {
    if result.cross_validation is some(found) { found.divides(divided.training) }
  }

  // A fold's weights keep the limits, and come from the other folds' queries alone.
  claim if succeeds and holdout.split(queries, options.holdout, options.seed) returns divided {
    if result.cross_validation is some(found) {
      every fold in found.folds { fold.is_fitted_to_others(signals, divided.training, options) }
    }
  }

  // Each training query is measured with the starting weights, and with those of its own fold.
  claim if succeeds and holdout.split(queries, options.holdout, options.seed) returns divided {
    if result.cross_validation is some(found) {
      every i, query in divided.training {
        outcome = found.outcomes[i]
        outcome.before == ndcg.quality(result.start.weights, query, options.cutoff)
          and outcome.after
            == ndcg.quality(found.folds[outcome.fold - 1].formula.weights, query, options.cutoff)
      }
    }
  }

  claim if succeeds and holdout.split(queries, options.holdout, options.seed) returns divided {
    if result.cross_validation is some(found) {
      found.has_true_means(result.start.weights, divided.training, options.cutoff)
        and found.lists_exactly_its_losses()
    }
  }

  names = signals.map(signal => signal.name)
  checks.check_signals(signals)
  checks.check_queries(queries, names)
  sides = holdout.split(queries, options.holdout, options.seed)
  validated = if options.folds is some(asked) {
    division = folds.divide(queries, sides.training, asked, options.seed)
    cross_validation.cross_validate(signals, sides.training, division, options)
  } else {
    none
  }

  fitted = fitting.fit(signals, sides.training, options)
  comparison = Comparison {
    start: ascent.starts(signals),
    final: fitted.formula.weights,
    cutoff: options.cutoff,
  }

  training = comparison.results(sides.training)
  held_out = if sides.held_out.is_empty() { none } else { comparison.results(sides.held_out) }
  var suffered = comparison.setbacks(:training, sides.training, training.outcomes)
  if held_out is some(held) {
    suffered.append(comparison.setbacks(:held_out, sides.held_out, held.outcomes))
  }

  suffered.sort_by_int(setback => (setback.after - setback.before).units)
  prove results.lists_all_losses(suffered, :training, training.outcomes)
  prove if held_out is some(held) { results.lists_all_losses(suffered, :held_out, held.outcomes) }

  Report {
    start: Formula { names, weights: comparison.start },
    formula: fitted.formula,
    training,
    held_out,
    suffered,
    skipped: queries.filter_map(query => if query.is_informative() { none } else { query.id }),
    steps: fitted.steps,
    converged: fitted.converged,
    drops: fitted.drops,
    undone: fitted.undone,
    cross_validation: validated,
  }
}
