// What `tune` promises of its report, in full. Only claims use these.
//
// Numbers are written out, so that a slip in one of the code's constants can't change a promise
// too. A billionth is 1_000_000 points, and means within 10 points, or 1e-14, count as equal.
import ./ascent
import ./checks
import ./cross_validation { CrossValidation }
import ./fitting
import ./folds { Folds }
import ./holdout { Split }
import ./ndcg
import ./options { Options }
import ./queries { Query }
import ./ranking { Cutoff }
import ./report { Report }
import ./results
import ./shortening
import ./signals { Signal }

pub spec fn is_acceptable(signals: [Signal], queries: [Query], options: Options) -> Bool {
  checks.are_good_signals(signals)
    and checks.are_good_queries(queries, signals.size)
    and holdout.split(queries, options.holdout, options.seed) returns sides
    and (if options.folds is some(asked) {
      folds.divide(queries, sides.training, asked, options.seed) succeeds
    })
}

// It doesn't fall as it's reported, or when it's measured afresh.
pub spec fn quality_never_falls(report: Report, training: [Query], cutoff: Cutoff) -> Bool {
  report.training.after >= report.training.before
    and ndcg.total_points(report.formula.weights, training, cutoff)
      >= ndcg.total_points(report.start.weights, training, cutoff) - 10 * training.size
}

// `tuned` are the weights before any drops, here and below.
pub spec fn moves_only_to_gain(
  report: Report,
  tuned: [F64],
  training: [Query],
  cutoff: Cutoff,
) -> Bool {
  (report.steps.is_empty() and identical(tuned, report.start.weights))
    or ndcg.total_points(tuned, training, cutoff)
      > ndcg.total_points(report.start.weights, training, cutoff) + 10 * training.size
}

pub spec fn keeps_sides_apart(report: Report) -> Bool {
  every trained in report.training.outcomes {
    every evaluated in report.evaluated() { trained.query != evaluated.query }
  }
}

// The named queries are held out and no others, and whoever names one gets held-out results.
pub spec fn holds_out_just(report: Report, ids: [Text]) -> Bool {
  (every trained in report.training.outcomes { not ids.has(trained.query) })
    and (every evaluated in report.evaluated() { ids.has(evaluated.query) })
    and (report.held_out is none) == ids.is_empty()
}

// The weights, the steps and the drops come from these queries alone.
pub spec fn is_fitted_to(
  report: Report,
  signals: [Signal],
  training: [Query],
  options: Options,
) -> Bool {
  reached = ascent.ascend(signals, training, options)
  left = shortening.shorten(signals, reached.weights, training, options)
  fitting.is_fitted(report.formula.weights, report.converged, signals, training, options)
    and identical(report.steps, reached.steps)
    and identical(report.drops, left.drops)
    and identical(report.undone, left.undone)
}

// Each side's results are for that side's queries, in order.
pub spec fn reports_each_side(report: Report, sides: Split) -> Bool {
  results.are_for(report.training.outcomes, sides.training)
    and results.are_for(report.evaluated(), sides.held_out)
    and (report.held_out is none) == sides.held_out.is_empty()
}

pub spec fn skips_just_the_uninformative(report: Report, queries: [Query]) -> Bool {
  every query in queries { report.skipped.has(query.id) != query.is_informative() }
}

// A query's quality is that of its own candidates under the two formulas.
pub spec fn has_true_outcomes(report: Report, queries: [Query], cutoff: Cutoff) -> Bool {
  every query in queries {
    every outcome in report.training.outcomes + report.evaluated() {
      if outcome.query == query.id {
        outcome.before == ndcg.quality(report.start.weights, query, cutoff)
          and outcome.after == ndcg.quality(report.formula.weights, query, cutoff)
      }
    }
  }
}

pub spec fn has_true_means(report: Report, sides: Split, cutoff: Cutoff) -> Bool {
  (start, final) = (report.start.weights, report.formula.weights)
  report.training.before == ndcg.mean_quality(start, sides.training, cutoff)
    and report.training.after == ndcg.mean_quality(final, sides.training, cutoff)
    and (if report.held_out is some(evaluation) {
      evaluation.before == ndcg.mean_quality(start, sides.held_out, cutoff)
        and evaluation.after == ndcg.mean_quality(final, sides.held_out, cutoff)
    })
}

// The queries that suffered are exactly those whose quality falls when it's measured afresh.
pub spec fn lists_just_what_fell(report: Report, queries: [Query], cutoff: Cutoff) -> Bool {
  every query in queries {
    if query.is_informative() {
      (any setback in report.suffered { setback.query == query.id })
        == (ndcg.quality(report.formula.weights, query, cutoff)
          < ndcg.quality(report.start.weights, query, cutoff))
    }
  }
}

pub spec fn lists_own_candidates(report: Report, queries: [Query], cutoff: Cutoff) -> Bool {
  (start, final) = (report.start.weights, report.formula.weights)
  every setback in report.suffered {
    any query in queries {
      query.id == setback.query
        and identical(setback.top_before, results.top_candidates(start, query, cutoff))
        and identical(setback.top_after, results.top_candidates(final, query, cutoff))
    }
  }
}

// Without an allowance, nothing is dropped.
pub spec fn keeps_allowance(
  report: Report,
  tuned: [F64],
  training: [Query],
  options: Options,
) -> Bool {
  allowed = options.drop_allowance else return report.drops.is_empty()
  ndcg.total_points(tuned, training, options.cutoff)
      - ndcg.total_points(report.formula.weights, training, options.cutoff)
    <= (allowed.units * 1_000_000 + 10) * training.size
}

// Only the weights that are listed changed, and the last drop leaves the final quality.
pub spec fn has_true_drops(report: Report, signals: [Signal], tuned: [F64]) -> Bool {
  shortening.lists_exactly_its_drops(signals, tuned, report.formula.weights, report.drops)
    and (if report.drops.last() is some(last) { last.quality == report.training.after })
}

pub spec fn has_folds_as_asked(found: CrossValidation, asked: Folds) -> Bool {
  match asked {
    :count(count) => found.folds.size == count
    :listed(lists) => found.folds.size == lists.size
      and every outcome in found.outcomes { lists[outcome.fold - 1].has(outcome.query) }
  }
}
