// Checks the drops from generated formulas against a slow model, written from the rules.
import random
import rankweights { Allowance, Drop, Options, Quality, Query, Signal, tune }
import /src/helpers {
  FewRounds, SmallAllowance, SmallCutoff, SmallSignal, SmallTable, queries_in, queries_of, query,
  signals_of,
}
import /src/model

// The mean quality that a call with no rounds reports.
fn reported(weights: [F64], training: [Query], cutoff: Int) -> Quality {
  fixed = List.filled_by(weights.size, i => Signal { name: "s{i}", start: weights[i] })
  report = tune(fixed, training, Options { holdout: :percent(0), cutoff, max_rounds: 0 })
  expect F64(report.training.after).is_near(model.mean_quality(weights, training, cutoff), 1e-8)
  report.training.after
}

// The model's means are floats, so equal ones may differ in their last places.
fn is_below(mean: F64, other: F64) -> Bool { mean < other - 1e-13 }

fn without(weights: [F64], gone: [Int]) -> List<F64> {
  List.filled_by(weights.size, i => if gone.has(i) { 0.0 } else { weights[i] })
}

// The positions of the signals that go, and of those whose drops are undone, each in order.
fn model_drops(
  declared: [Signal],
  tuned: [F64],
  training: [Query],
  cutoff: Int,
  allowance: Allowance,
) -> (List<Int>, List<Int>) {
  reached = model.mean_quality(tuned, training, cutoff)
  var gone = List<Int>()
  loop {
    offers = List
      .filled_by(declared.size, i => i)
      .filter(i => declared[i].limit != :frozen and tuned[i] != 0.0 and not gone.has(i))
      .map(i => (model.mean_quality(without(tuned, gone + [i]), training, cutoff), i))
    (left, _) = offers.sorted().last() else break
    if is_below(left, reached - F64(allowance)) { break }
    (_, next) =
      offers.last_where(offer => not is_below(offer.0, left)) else panic("the best is there")
    gone.push(next)
  }

  start = model.mean_quality(declared.map(signal => signal.start), training, cutoff)
  var undone = List<Int>()
  while is_below(model.mean_quality(without(tuned, gone), training, cutoff), start) {
    undone.insert(0, gone.pop() else panic("tuning never ends below the start"))
  }

  (gone, undone)
}

fn expect_true_drops(
  declared: [Signal],
  examples: [Query],
  options: Options,
  allowance: Allowance,
) {
  plain = tune(declared, examples, options)
  found = tune(declared, examples, Options { ..options, drop_allowance: allowance })
  training = queries_in(plain.training, examples)
  tuned = plain.formula.weights
  (gone, undone) = model_drops(declared, tuned, training, options.cutoff, allowance)

  expect found.formula.weights == without(tuned, gone)
  expect found.drops == List.filled_by(gone.size, i => {
    Drop {
      signal: declared[gone[i]].name,
      weight: tuned[gone[i]],
      quality: reported(without(tuned, gone[..i + 1]), training, options.cutoff),
    }
  })

  names = undone.map(i => declared[i].name)
  expect found.undone == names
  expect "{found}".lines().filter(line => line.starts_with("Kept")).join("\n")
    == if undone.is_empty() {
      ""
    } else {
      "Kept, to rank no worse than the start: {names.join(", ")}."
    }

  expect found.training.after >= max(plain.training.after - allowance, found.training.before)
  expect found.steps == plain.steps and found.converged == plain.converged
  expect plain.drops.is_empty() and (found == plain) == (gone + undone).is_empty()
}

test "on small tables, the drops are the model's" (
  small: SmallTable,
  declared: [SmallSignal; 3],
  cutoff: SmallCutoff,
  max_rounds: FewRounds,
  allowance: SmallAllowance,
) {
  examples = queries_of(small)
  if examples.count(example => example.is_informative()) < 2 { return }
  options = Options { cutoff, max_rounds }
  expect_true_drops(signals_of(declared), examples, options, allowance.amount)
}

test "with seven signals, the drops are the model's" {
  var rng = random.new(u64(each(0..40))), declared = List<Signal>(), examples = List<Query>()
  for i in 0..7 {
    limit: rankweights.Limit = if rng.below(7) == 0 { :frozen } else { :free }
    declared.push(Signal { name: "s{i}", start: F64(rng.below(3) - 1), limit })
  }

  for q in 0..10 {
    var rows = List<(u8, List<F64>)>()
    for grade in 0..4 {
      rows.push((u8(grade), List.filled_by(7, _ => F64(rng.below(3)))))
    }

    examples.push(query("q{q}", rows))
  }

  options = Options { cutoff: 1 + rng.below(4), max_rounds: rng.below(3) }
  for allowance in SmallAllowance.all {
    expect_true_drops(declared, examples, options, allowance.amount)
  }
}
