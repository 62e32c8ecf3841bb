// Replays whole calls of `tune`, and checks each weight's turn against a search of every crossing.
import random
import rankweights { Limit, Options, Query, Signal, tune }
import /src/helpers {
  FewRounds, SmallCutoff, SmallGrade, SmallSignal, SmallTable, SmallValue, frozen_at_1, queries_in,
  queries_of, query, signals_of, window,
}
import /src/model

// The report rounds each quality to nine places, and the model doesn't round.
const rounding = 1e-8

fn has_at_most(digits: Int, weight: F64) -> Bool {
  weight.decimal_digits() is some((whole, _)) and whole.abs() < 10.pow(digits)
}

// In each round, each weight that isn't frozen either moves to a best readable value, or has none
// that gains enough. With `skips_blur`, it needn't match a weight near which rounding ties scores,
// and such a tie may reach the weight that it takes.
fn expect_best_moves(
  declared: [Signal],
  examples: [Query],
  options: Options,
  skips_blur: Bool = false,
) {
  found = tune(declared, examples, options)
  training = queries_in(found.training, examples)
  var weights = declared.map(signal => signal.start), taken = 0, is_settled = false
  for round in 1..=options.max_rounds {
    is_settled = true
    for i, signal in declared {
      if signal.limit == :frozen { continue }
      enough = model.mean_quality(weights, training, options.cutoff) + F64(options.min_gain)
      best = model.best_quality(
        weights, i, signal.limit, training, options.cutoff, options.digits, skips_blur,
      )
      if found.steps.get(taken) is some(step)
          and step.round == round
          and step.signal == signal.name {
        expect step.from == weights[i] and has_at_most(options.digits, step.to)
        weights[i] = step.to
        expect skips_blur or model.is_inside_interval(weights, i, training, options.cutoff)
        reached = model.mean_quality(weights, training, options.cutoff)
        expect reached > best - rounding and reached > enough - rounding
        expect (F64(step.quality) - reached).abs() < rounding
        taken += 1
        is_settled = false
      } else {
        expect best < enough + rounding
      }
    }

    if is_settled { break }
  }

  expect taken == found.steps.size and weights == found.formula.weights
  expect found.converged == is_settled
}

// The model's arithmetic is only good for this many.
type ModelDigits = Int where 1 <= it <= 6
type SmallGain = none_needed | default | large

data Settings { digits: ModelDigits, max_rounds: FewRounds, min_gain: SmallGain, seed: u64 }

fn Settings.options(self, cutoff: rankweights.Cutoff) -> Options {
  Options {
    holdout: :percent(20),
    seed: @seed,
    cutoff,
    digits: @digits,
    min_gain: match @min_gain {
      :none_needed => 0
      :default => 0.0001
      :large => 0.05
    },
    max_rounds: @max_rounds,
  }
}

test "on small tables, every move is a best one and none is missed" (
  small: SmallTable,
  declared: [SmallSignal; 3],
  cutoff: SmallCutoff,
  settings: Settings,
) {
  examples = queries_of(small)
  if examples.count(example => example.is_informative()) < 2 { return }
  expect_best_moves(signals_of(declared), examples, settings.options(cutoff))
}

// Queries with three signals, whose values come from `draw`.
fn random_queries(
  seed: u64,
  count: Int,
  size: Int,
  draw: fn(edit random.Rng, Int) -> F64,
) -> List<Query> {
  var rng = random.new(seed), examples = List<Query>()
  for q in 0..count {
    var rows = List<(u8, List<F64>)>()
    for c in 0..size {
      var values = List<F64>()
      for signal in 0..3 { values.push(draw(edit rng, signal)) }

      // The first two differ in grade, so that no query is skipped.
      rows.push((u8(if c < 2 { c } else { rng.below(3) }), values))
    }

    examples.push(query("q{q}", rows))
  }

  examples
}

type LongCutoff = Int where 1 <= it <= 13

test "on longer queries with signals of any scale, every move is a best one and none is missed" (
  declared: [SmallSignal; 3],
  cutoff: LongCutoff,
  settings: Settings,
) {
  scales = [1e-3, 1.0, 1e4]
  examples =
    random_queries(settings.seed, 3, 12, (edit rng, signal) => scales[signal] * rng.normal())
  expect_best_moves(signals_of(declared), examples, settings.options(cutoff))
}

test "with values that only rounding sets apart, every move is a best one and none is missed" (
  declared: [SmallSignal; 3],
  cutoff: SmallCutoff,
  settings: Settings,
) {
  values = [0.0, 0.3, 0.1 + 0.2, -0.3, -0.1 - 0.2, 1.0]
  examples = random_queries(settings.seed, 4, 3, (edit rng, _) => values[rng.below(values.size)])
  expect_best_moves(signals_of(declared), examples, settings.options(cutoff))
}

test "a weight needn't chase a crossing that rounding makes with a score of zero" {
  // In q2, 0.1 * (0.1 + 0.2) - 0.1 * 0.3 isn't quite 0, so it seems to cross a 0 when s1 is tiny.
  values = [0.0, 0.3, 0.1 + 0.2, -0.3, -0.1 - 0.2, 1.0]
  seed: u64 = 12_717_851_124_889_317_352
  examples = random_queries(seed, 4, 3, (edit rng, _) => values[rng.below(values.size)])
  declared = [
    Signal { name: "s0", start: 0.1, limit: :frozen },
    Signal { name: "s1" },
    Signal { name: "s2", start: -0.1, limit: :harmful },
  ]

  options = Options { seed, cutoff: 2, digits: 1, min_gain: 0, max_rounds: 1 }
  expect_best_moves(declared, examples, options)
}

test "with tiny values beside large ones, no weight that's clear of rounding is better" (
  declared: [SmallSignal; 3],
  cutoff: SmallCutoff,
  settings: Settings,
) {
  values = [0.0, 0.1 + 0.2 - 0.3, 1e-30, 0.5, 1.0]
  examples = random_queries(settings.seed, 4, 3, (edit rng, _) => values[rng.below(values.size)])
  expect_best_moves(signals_of(declared), examples, settings.options(cutoff), skips_blur: true)
}

test "a weight may be missed where rounding ties scores that differ by only a tiny value" {
  // In q3, 0.1 - 0.2 * 0.5 ties with -0.2 * 1e-30 at any weight of s1, and -4e15 would gain by it.
  values = [0.0, 0.1 + 0.2 - 0.3, 1e-30, 0.5, 1.0]
  examples = random_queries(589_874, 4, 3, (edit rng, _) => values[rng.below(values.size)])
  declared = [
    Signal { name: "s0", start: 0.1, limit: :frozen },
    Signal { name: "s1", start: -0.2 },
    Signal { name: "s2", start: -0.2, limit: :harmful },
  ]

  options = Options { seed: 589_874, cutoff: 2, digits: 1, min_gain: 0.05, max_rounds: 1 }
  expect_best_moves(declared, examples, options, skips_blur: true)
}

test "with dates in milliseconds or saturated chances, no weight that's clear of rounding is better" (
  declared: [SmallSignal; 3],
  cutoff: SmallCutoff,
  settings: Settings,
  has_dates: Bool,
) {
  examples = random_queries(settings.seed, 4, 4, (edit rng, signal) => {
    if signal > 0 { return F64(rng.below(11)) / 100.0 }
    if has_dates { return 1.7e12 + F64(rng.below(3)) * 86_400_000.0 }
    1.0 / (1.0 + (20.0 * rng.normal()).exp())
  })

  expect_best_moves(signals_of(declared), examples, settings.options(cutoff), skips_blur: true)
}

test "beside a large shared value, every move is a best one and none is missed" (
  declared: [SmallSignal; 3],
  cutoff: SmallCutoff,
  settings: Settings,
) {
  examples = random_queries(settings.seed, 4, 3, (edit rng, signal) => {
    if signal == 0 { 1e9 } else { F64(rng.below(7) - 3) }
  })

  expect_best_moves(signals_of(declared), examples, settings.options(cutoff))
}

test "a weight needn't go into the wide tie that a large shared value makes of a crossing" {
  // Beside 1e8, -0.00700001 still ties the two that cross at -0.007, and would gain by it.
  examples = random_queries(10, 4, 3, (edit rng, signal) => {
    if signal == 0 { 1e9 } else { F64(rng.below(7) - 3) }
  })

  declared = List.filled_by(3, i => Signal { name: "s{i}", start: if i == 1 { 0.0 } else { 0.1 } })
  expect_best_moves(declared, examples, Options { seed: 10, cutoff: 3, digits: 6, min_gain: 0 })
}

test "a weight needn't go into one query's wide tie, just past another's narrow one" {
  // Two queries have a crossing at 0.07, and 0.0700001 is past the tie of only one of them.
  examples = random_queries(23, 4, 3, (edit rng, signal) => {
    if signal == 0 { 1e9 } else { F64(rng.below(7) - 3) }
  })

  declared = [
    Signal { name: "s0", start: -0.1, limit: :harmful },
    Signal { name: "s1", limit: :harmful },
    Signal { name: "s2", start: 0.1, limit: :helpful },
  ]

  expect_best_moves(declared, examples, Options { seed: 23, cutoff: 2, digits: 6, min_gain: 0 })
}

type Digit = Int where 1 <= it <= 9
data Passer { grade: SmallGrade, height: SmallHeight, slope: SmallValue }
type SmallHeight = Int where 0 <= it <= 1
type Crowd = List<Passer> where it.size <= 8

test "where many candidates meet at the only good weight, it's taken if that costs nothing" (
  crowd: Crowd,
  digit: Digit,
  cutoff: SmallCutoff,
) {
  // All the candidates of one height meet at this weight, but for rounding.
  meeting = F64(digit) / 10.0
  rows = crowd.map(passer => {
    slope = F64(passer.slope)
    (u8(passer.grade), [F64(passer.height) - slope * meeting, slope].map(x => x))
  })

  // The last candidate is always at the bottom, so that a crowd of one grade isn't skipped.
  crowded = query("crowd", rows + [(u8(4), [-99.0, 0.0].map(x => x))])
  declared = [frozen_at_1("base"), Signal { name: "x" }]
  examples = window(meeting - 0.04, meeting + 0.04) + [crowded]
  expect_best_moves(declared, examples, Options { holdout: :percent(0), cutoff, digits: 1 })
}
