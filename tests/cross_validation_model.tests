// Checks cross-validation of generated queries against plain calls of `tune` and a slow model.
import rankweights { CrossValidation, Fold, Folds, Options, Problem, Query, Signal, tune }
import /src/helpers {
  FewRounds, SmallAllowance, SmallCutoff, SmallRows, SmallSignal, ids_of, queries_in, queries_of,
  query, signals_of,
}
import /src/model

// A fold's formula is what plain tuning gives on the other folds' queries alone.
fn expect_plain_tuning(fold: Fold, declared: [Signal], training: [Query], options: Options) {
  others = training.filter(each => not fold.queries.has(each.id))
  alone = tune(declared, others, Options { ..options, holdout: :percent(0), folds: none })
  expect fold.formula == alone.formula and fold.converged == alone.converged
  for i, signal in declared {
    weight = fold.formula.weights[i]
    expect signal.limit != :helpful or weight >= 0.0
    expect signal.limit != :harmful or weight <= 0.0
    expect signal.limit != :frozen or weight.bits() == signal.start.bits()
  }
}

fn expect_true_outcomes(found: CrossValidation, start: [F64], training: [Query], cutoff: Int) {
  expect found.outcomes.map(outcome => outcome.query) == ids_of(training)
  for i, fold in found.folds {
    members = found.outcomes.filter(outcome => outcome.fold == i + 1)
    expect not members.is_empty() and fold.queries == members.map(outcome => outcome.query)
  }

  var total_before = 0.0, total_after = 0.0
  for i, outcome in found.outcomes {
    before = model.quality(start, training[i], cutoff)
    after = model.quality(found.folds[outcome.fold - 1].formula.weights, training[i], cutoff)
    expect F64(outcome.before).is_near(before, 1e-8) and F64(outcome.after).is_near(after, 1e-8)
    expect found.suffered.count(loss => loss == outcome) == Int(after < before - 1e-8)
    total_before += before
    total_after += after
  }

  count = F64(training.size)
  expect F64(found.before).is_near(total_before / count, 1e-8)
  expect F64(found.after).is_near(total_after / count, 1e-8)
  expect F64(found.estimate.gain).is_near((total_after - total_before) / count, 1e-8)
  expect found.suffered.all(loss => found.outcomes.has(loss))
  expect found.suffered.map(loss => loss.after - loss.before).is_sorted()
}

fn expect_true_ranges(found: CrossValidation, declared: [Signal]) {
  expect found.weights.map(range => range.signal) == declared.map(signal => signal.name)
  for i, range in found.weights {
    weights = found.folds.map(fold => fold.formula.weights[i])
    expect weights.has(range.lowest) and weights.has(range.highest)
    expect weights.all(weight => range.lowest <= weight <= range.highest)
    is_steady = weights.all(weight => weight > 0.0)
      or weights.all(weight => weight < 0.0)
      or weights.all(weight => weight == 0.0)
    expect range.is_unsteady == not is_steady
  }
}

type Table = List<SmallRows> where it.size <= 14
type FewFolds = Int where 2 <= it <= 4
type FewDigits = Int where 1 <= it <= 3

data Settings {
  cutoff: SmallCutoff,
  digits: FewDigits,
  max_rounds: FewRounds,
  is_strict: Bool,
  allowance: SmallAllowance?,
}

test "cross-validation is true to plain tuning, and changes nothing else" (
  small: Table,
  small_signals: [SmallSignal; 3],
  settings: Settings,
  count: FewFolds,
  seed: u64,
) {
  (examples, declared) = (queries_of(small), signals_of(small_signals))
  if examples.count(example => example.is_informative()) < 2 { return }
  options = Options {
    seed,
    cutoff: settings.cutoff,
    digits: settings.digits,
    min_gain: if settings.is_strict { 0.05 } else { 0 },
    max_rounds: settings.max_rounds,
    drop_allowance: settings.allowance.map(allowance => allowance.amount),
  }

  plain = tune(declared, examples, options)
  expect plain.cross_validation is none
  training = queries_in(plain.training, examples)
  if count > training.size {
    expect tune(declared, examples, Options {
      ..options,
      folds: :count(count),
    }) fails :too_many_folds

    return
  }

  report = tune(declared, examples, Options { ..options, folds: :count(count) })
  expect rankweights.Report { ..report, cross_validation: none } == plain
  found = report.cross_validation else panic("folds were given")
  expect found.folds.size == count
  for fold in found.folds { expect_plain_tuning(fold, declared, training, options) }
  expect_true_outcomes(found, plain.start.weights, training, options.cutoff)
  expect_true_ranges(found, declared)

  // Listing the same folds gives the same report, whatever else the lists name.
  passed_over = ids_of(examples).filter(id => not ids_of(training).has(id))
  lists = found.folds.map(fold => passed_over + fold.queries.reversed())
  expect tune(declared, examples, Options { ..options, folds: :listed(lists) }) == report
}

// The first three are for training, and no query has the last id.
type Id = a | b | c | held | flat | lost

// The first of the six reasons that applies to these lists, if any does.
fn model_refusal(lists: [List<Id>]) -> Problem? {
  (training, all) = ([Id.a, :b, :c], lists.flat_map(list => list))
  if lists.size < 2 { return :too_few_folds }
  if all.has(:lost) { return :unknown_query_in_fold("lost") }
  for i, id in all {
    if training.has(id) and all[..i].has(id) { return :query_listed_twice(id.name) }
  }

  for id in training {
    if not all.has(id) { return :query_in_no_fold(id.name) }
  }

  for i, list in lists {
    if not training.any(id => list.has(id)) { return :empty_fold(i + 1) }
  }

  none
}

fn refusal(lists: [List<Id>]) -> Problem? {
  examples = ["a", "b", "c", "held"].map(id => query(id, [(1, []), (0, [])])) + [query("flat", [])]
  folds = Folds.listed(lists.map(list => list.map(id => Text(id.name))))
  _ = tune([], examples, Options { holdout: :named(["held"]), folds }) catch e { return e }
  none
}

test "every way to put four ids in two or three lists is refused or accepted as the model says" {
  (first_cut, second_cut) = (each(0..=4), each(0..=4))
  if first_cut > second_cut { return }
  for code in 0..6.pow(4) {
    all = List.filled_by(4, place => Id.all[code / 6.pow(place) % 6])
    var lists = [copy all[..first_cut], copy all[first_cut..second_cut]].map(list => list)
    if second_cut < 4 { lists.push(copy all[second_cut..]) }
    expect refusal(lists) == model_refusal(lists)
  }
}
