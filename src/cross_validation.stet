// Measures each training query with weights that were tuned without it.
import ./ascent
import ./estimate { Estimate }
import ./folds { Division }
import ./formula { Formula }
import ./ndcg { Quality }
import ./options { Options }
import ./queries { Query }
import ./signals { Signal }

// The ids of a fold's queries, in the order that the queries were given, and what tuning on the
// other folds gave.
pub data Fold { queries: List<Text>, formula: Formula, converged: Bool }

// One query's quality with the starting weights and with its fold's formula. Folds count from 1.
pub data FoldOutcome { query: Text, fold: Int, before: Quality, after: Quality }

// A signal's lowest and highest weight over the folds. It's unsteady unless its weights are all
// positive, all negative or all zero.
pub data WeightRange { signal: Text, lowest: F64, highest: F64, is_unsteady: Bool }

pub data CrossValidation {
  folds: List<Fold>,
  // The mean quality over the training queries.
  before: Quality,
  after: Quality,
  // One for each training query, in the order that they were given.
  outcomes: List<FoldOutcome>,
  // Every query that got worse under its fold's formula, with the largest loss first.
  suffered: List<FoldOutcome>,
  estimate: Estimate,
  // One for each signal, in the order that they were declared.
  weights: List<WeightRange>,
}

pub fn cross_validate(
  signals: [Signal],
  training: [Query],
  division: Division,
  options: Options,
) -> CrossValidation {
  tuned =
    List.filled_by(division.count, i => tune_fold(signals, training, division, i + 1, options))

  start = ascent.starts(signals)
  outcomes = training.map(query => {
    fold = division.fold_of(query)
    FoldOutcome {
      query: query.id,
      fold,
      before: Quality.units(ndcg.points(start, query, options.cutoff)),
      after: Quality.units(ndcg.points(tuned[fold - 1].formula.weights, query, options.cutoff)),
    }
  })

  var suffered = outcomes.filter(outcome => outcome.after < outcome.before)
  suffered.sort_by_int(outcome => outcome.change())

  weights = List.filled_by(signals.size, i => {
    range_of(signals[i].name, tuned.map(fold => fold.formula.weights[i]))
  })

  CrossValidation {
    folds: tuned,
    before: ndcg.mean(outcomes.sum(outcome => outcome.before.units), outcomes.size),
    after: ndcg.mean(outcomes.sum(outcome => outcome.after.units), outcomes.size),
    outcomes,
    suffered,
    estimate: estimate.of_changes(outcomes.map(outcome => outcome.change())),
    weights,
  }
}

fn FoldOutcome.change(self) -> Int { @after.units - @before.units }

fn tune_fold(
  signals: [Signal],
  training: [Query],
  division: Division,
  fold: Int,
  options: Options,
) -> Fold {
  others = training.filter(query => division.fold_of(query) != fold)
  tuned = ascent.ascend(signals, others, options)
  Fold {
    queries: training.filter_map(query => {
      if division.fold_of(query) == fold { query.id } else { none }
    }),
    formula: Formula { names: signals.map(signal => signal.name), weights: tuned.weights },
    converged: tuned.converged,
  }
}

fn range_of(signal: Str, weights: [F64]) -> WeightRange {
  require not weights.is_empty()

  var lowest = weights[0], highest = weights[0]
  for weight in weights {
    if weight < lowest { lowest = weight }
    if weight > highest { highest = weight }
  }

  is_steady = lowest > 0.0 or highest < 0.0 or lowest == highest
  WeightRange { signal, lowest, highest, is_unsteady: not is_steady }
}
