import ./helpers { SmallCutoff, SmallSignal, SmallTable, queries_of, query, signals_of }

// The right order needs a positive weight for `title` and a negative one for `spam`.
fn examples() -> List<Query> {
  [
    query("tea", [(0, [1.0, 0.0]), (1, [2.0, 0.0])]),
    query("cups", [(0, [1.0, 0.0]), (1, [2.0, 0.0])]),
    query("urns", [(0, [1.0, 0.0]), (1, [2.0, 0.0])]),
    query("pots", [(0, [3.0, 1.0]), (1, [2.0, 0.0])]),
  ]
}

const title = Signal { name: "title" }
const spam = Signal { name: "spam" }

test "each weight moves in turn until the ranking is right" {
  ascent = ascend([title, spam], examples(), Options { cutoff: 1 })
  expect ascent.weights == [1.0, -2.0] and ascent.converged
  expect ascent.steps == [
    Step { round: 1, signal: "title", from: 0.0, to: 1.0, quality: 0.75 },
    Step { round: 1, signal: "spam", from: 0.0, to: -2.0, quality: 1 },
  ]
}

test "a helpful signal stays at zero though a negative weight would rank better" {
  expect ascend([title, Signal { ..spam, limit: :helpful }], examples(), Options {}).weights
    == [1.0, 0.0]
}

test "a frozen weight keeps all of its digits, and the others work around it" {
  third = Signal { ..title, start: 1.0 / 3.0, limit: :frozen }
  expect ascend([third, spam], examples(), Options {}).weights == [1.0 / 3.0, -0.8]
}

test "weights that can't be bettered are left alone" {
  ascent = ascend(
    [Signal { ..title, start: 0.123456 }, Signal { ..spam, start: -77.7 }],
    examples(),
    Options {},
  )
  expect ascent == Ascent { weights: [0.123456, -77.7], steps: [], converged: true }
}

test "a move has to gain more than min_gain" {
  expect ascend([title, spam], examples(), Options { cutoff: 1, min_gain: 0.25 }).steps.size == 0
  expect ascend([title, spam], examples(), Options { cutoff: 1, min_gain: 0.24 }).steps.size == 2
}

test "running out of rounds isn't converging" {
  expect ascend([title, spam], examples(), Options { max_rounds: 0 })
    == Ascent { weights: [0.0, 0.0], steps: [], converged: false }
  expect not ascend([title, spam], examples(), Options { max_rounds: 1 }).converged
  expect ascend([title, spam], examples(), Options { max_rounds: 2 }).converged
}

test "the steps lead from the start to the result, and each one helps" (
  small: SmallTable,
  declared: [SmallSignal; 3],
  cutoff: SmallCutoff,
) {
  training = queries_of(small).filter(example => example.is_informative())
  if training.is_empty() { return }
  signals = signals_of(declared)
  ascent = ascend(signals, training, Options { cutoff, min_gain: 0 })

  var weights = starts(signals), points = ndcg.total_points(weights, training, cutoff)
  for step in ascent.steps {
    i = signals.find_where(signal => signal.name == step.signal) else panic("it names a signal")
    expect weights[i] == step.from and signals[i].allows(step.to)
    expect step.to.decimal_digits() is some((digits, _)) and digits.abs() < 1000
    weights[i] = step.to
    next_points = ndcg.total_points(weights, training, cutoff)
    expect means.beats(next_points, points, training.size)
    expect step.quality == means.mean(next_points, training.size)
    points = next_points
  }

  expect weights == ascent.weights and ascent.converged
}
