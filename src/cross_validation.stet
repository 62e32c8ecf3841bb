// Measures each training query with weights that were tuned without it.
import ./ascent
import ./estimate { Estimate }
import ./fitting
import ./folds { Division }
import ./formula { Formula }
import ./means { Quality }
import ./ndcg
import ./options { Options }
import ./queries { Query }
import ./ranking { Cutoff }
import ./signals { Signal }

// The ids of a fold's queries, in the order that the queries were given, and what tuning on the
// other folds gave, after any drops.
pub data Fold { queries: List<Text>, formula: Formula, converged: Bool }

// One query's quality with the starting weights and with its fold's formula. Folds count from 1.
pub data FoldOutcome { query: Text, fold: Int, before: Quality, after: Quality }

// A signal's lowest and highest weight over the folds. It's unsteady unless its weights are all
// positive, all negative or all zero.
pub data WeightRange { signal: Text, lowest: F64, highest: F64, is_unsteady: Bool }

pub data CrossValidation {
  folds: List<Fold>,
  // The mean quality over the training queries.
  before: Quality,
  after: Quality,
  // One for each training query, in the order that they were given.
  outcomes: List<FoldOutcome>,
  // Every query that got worse under its fold's formula, with the largest loss first.
  suffered: List<FoldOutcome>,
  estimate: Estimate,
  // One for each signal, in the order that they were declared.
  weights: List<WeightRange>,
}

// The folds hold the training queries and no others, and each is in just the fold that its outcome
// names.
pub spec fn CrossValidation.divides(self, training: [Query]) -> Bool {
  @outcomes.size == training.size
    and (every i, query in training {
      @outcomes[i].query == query.id
        and 1 <= @outcomes[i].fold <= @folds.size
        and every at, fold in @folds { fold.queries.has(query.id) == (@outcomes[i].fold == at + 1) }
    })
    and every fold in @folds {
      every id in fold.queries {
        any query in training { query.id == id }
      }
    }
}

pub spec fn CrossValidation.lists_exactly_its_losses(self) -> Bool {
  (every outcome in @outcomes {
    if outcome.after < outcome.before { @suffered.has(outcome) }
  }) and every loss in @suffered { loss.after < loss.before and @outcomes.has(loss) }
}

// Each training query is measured with the starting weights, and with those of its own fold.
pub spec fn CrossValidation.has_true_outcomes(
  self,
  start: [F64],
  training: [Query],
  cutoff: Cutoff,
) -> Bool {
  every i, query in training {
    outcome = @outcomes[i]
    outcome.before == ndcg.quality(start, query, cutoff)
      and outcome.after == ndcg.quality(@folds[outcome.fold - 1].formula.weights, query, cutoff)
  }
}

// The means are taken before each query's quality is rounded.
pub spec fn CrossValidation.has_true_means(
  self,
  start: [F64],
  training: [Query],
  cutoff: Cutoff,
) -> Bool {
  total = range_list(0, training.size).sum(i => {
    ndcg.points(@folds[@outcomes[i].fold - 1].formula.weights, training[i], cutoff)
  })

  @before == ndcg.mean_quality(start, training, cutoff)
    and means.is_nearest(@after, total, training.size)
}

// The training queries that aren't in this fold.
pub spec fn Fold.others(self, training: [Query]) -> [Query] {
  training.filter(query => not @queries.has(query.id))
}

// A fold's formula keeps the limits, and comes from the other folds' queries alone.
pub spec fn Fold.is_fitted_to_others(
  self,
  signals: [Signal],
  training: [Query],
  options: Options,
) -> Bool {
  not @others(training).is_empty()
    and ascent.keeps_limits(signals, @formula.weights)
    and fitting.is_fitted(@formula.weights, @converged, signals, @others(training), options)
}

pub fn cross_validate(
  signals: [Signal],
  training: [Query],
  division: Division,
  options: Options,
) -> CrossValidation {
  claim result.folds.size == division.count
  claim result.divides(training)
  claim every outcome in result.outcomes { division.by_id.get(outcome.query) == outcome.fold }
  claim every fold in result.folds { fold.is_fitted_to_others(signals, training, options) }
  claim result.has_true_outcomes(ascent.starts(signals), training, options.cutoff)
  claim result.has_true_means(ascent.starts(signals), training, options.cutoff)
  claim result.lists_exactly_its_losses()

  fitted =
    List.filled_by(division.count, i => tune_fold(signals, training, division, i + 1, options))

  start = ascent.starts(signals)
  outcomes = training.map(query => {
    fold = division.fold_of(query)
    FoldOutcome {
      query: query.id,
      fold,
      before: ndcg.quality(start, query, options.cutoff),
      after: ndcg.quality(fitted[fold - 1].formula.weights, query, options.cutoff),
    }
  })

  points_after = List.filled_by(training.size, i => {
    i128(ndcg.points(fitted[outcomes[i].fold - 1].formula.weights, training[i], options.cutoff))
  })

  var suffered = outcomes.filter(outcome => outcome.after < outcome.before)
  suffered.sort_by_int(outcome => outcome.change())

  weights = List.filled_by(signals.size, i => {
    range_of(signals[i].name, fitted.map(fold => fold.formula.weights[i]))
  })

  CrossValidation {
    folds: fitted,
    before: ndcg.mean_quality(start, training, options.cutoff),
    after: means.mean(points_after.sum(), training.size),
    outcomes,
    suffered,
    estimate: estimate.of_changes(outcomes.map(outcome => outcome.change())),
    weights,
  }
}

fn FoldOutcome.change(self) -> Int { @after.units - @before.units }

fn tune_fold(
  signals: [Signal],
  training: [Query],
  division: Division,
  fold: Int,
  options: Options,
) -> Fold {
  claim every query in training {
    result.queries.has(query.id) == (division.fold_of(query) == fold)
  }

  claim every id in result.queries {
    any query in training { query.id == id }
  }

  claim result.is_fitted_to_others(signals, training, options)

  others = training.filter(query => division.fold_of(query) != fold)
  fitted = fitting.fit(signals, others, options)
  Fold {
    queries: training.filter_map(query => {
      if division.fold_of(query) == fold { query.id } else { none }
    }),
    formula: fitted.formula,
    converged: fitted.converged,
  }
}

fn range_of(signal: Str, weights: [F64]) -> WeightRange {
  require not weights.is_empty()

  var lowest = weights[0], highest = weights[0]
  for weight in weights {
    if weight < lowest { lowest = weight }
    if weight > highest { highest = weight }
  }

  is_steady = lowest > 0.0 or highest < 0.0 or lowest == highest
  WeightRange { signal, lowest, highest, is_unsteady: not is_steady }
}
