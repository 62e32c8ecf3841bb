// Replays whole calls of `tune`, and checks each weight's turn against a search of every crossing.
import random
import rankweights { Limit, Options, Query, Signal, tune }
import /src/helpers {
  FewRounds, SmallCutoff, SmallGrade, SmallSignal, SmallTable, SmallValue, frozen_at_1,
  nothing_held_out, queries_in, queries_of, query, signals_of,
}
import /src/model

// The package counts in billionths, and the model doesn't round.
const rounding = 1e-8

fn has_at_most(digits: Int, weight: F64) -> Bool {
  weight.decimal_digits() is some((whole, _)) and whole.abs() < 10.pow(digits)
}

// In each round, each weight that isn't frozen either moves to a best readable value, or has none
// that gains enough. With `skips_blur`, it needn't match a weight near which rounding ties scores,
// and such a tie may reach the weight that it takes.
fn expect_best_moves(
  declared: [Signal],
  examples: [Query],
  options: Options,
  skips_blur: Bool = false,
) {
  found = tune(declared, examples, options)
  training = queries_in(found.training, examples)
  var weights = declared.map(signal => signal.start), taken = 0, is_settled = false
  for round in 1..=options.max_rounds {
    is_settled = true
    for i, signal in declared {
      if signal.limit == :frozen { continue }
      enough = model.mean_quality(weights, training, options.cutoff) + F64(options.min_gain)
      best = model.best_quality(
        weights, i, signal.limit, training, options.cutoff, options.digits, skips_blur,
      )
      if found.steps.get(taken) is some(step)
          and step.round == round
          and step.signal == signal.name {
        expect step.from == weights[i] and has_at_most(options.digits, step.to)
        weights[i] = step.to
        expect skips_blur or model.is_inside_interval(weights, i, training, options.cutoff)
        reached = model.mean_quality(weights, training, options.cutoff)
        expect reached > best - rounding and reached > enough - rounding
        expect (F64(step.quality) - reached).abs() < rounding
        taken += 1
        is_settled = false
      } else {
        expect best < enough + rounding
      }
    }

    if is_settled { break }
  }

  expect taken == found.steps.size and weights == found.formula.weights
  expect found.converged == is_settled
}

// The model's arithmetic is only good for this many.
type ModelDigits = Int where 1 <= it <= 6
type SmallGain = none_needed | default | large

data Settings { digits: ModelDigits, max_rounds: FewRounds, min_gain: SmallGain, seed: u64 }

fn Settings.options(self, cutoff: rankweights.Cutoff) -> Options {
  Options {
    holdout: :percent(20),
    seed: @seed,
    cutoff,
    digits: @digits,
    min_gain: match @min_gain {
      :none_needed => 0
      :default => 0.0001
      :large => 0.05
    },
    max_rounds: @max_rounds,
  }
}

test "on small tables, every move is a best one and none is missed" (
  small: SmallTable,
  declared: [SmallSignal; 3],
  cutoff: SmallCutoff,
  settings: Settings,
) {
  examples = queries_of(small)
  if examples.count(example => example.is_informative()) < 2 { return }
  expect_best_moves(signals_of(declared), examples, settings.options(cutoff))
}

// Queries with three signals, whose values come from `draw`.
fn random_queries(
  seed: u64,
  count: Int,
  size: Int,
  draw: fn(edit random.Rng, Int) -> F64,
) -> List<Query> {
  var rng = random.new(seed), examples = List<Query>()
  for q in 0..count {
    var rows = List<(u8, List<F64>)>()
    for c in 0..size {
      var values = List<F64>()
      for signal in 0..3 { values.push(draw(edit rng, signal)) }

      // The first two differ in grade, so that no query is skipped.
      rows.push((u8(if c < 2 { c } else { rng.below(3) }), values))
    }

    examples.push(query("q{q}", rows))
  }

  examples
}

type LongCutoff = Int where 1 <= it <= 13

test "on longer queries with signals of any scale, every move is a best one and none is missed" (
  declared: [SmallSignal; 3],
  cutoff: LongCutoff,
  settings: Settings,
) {
  scales = [1e-3, 1.0, 1e4]
  examples =
    random_queries(settings.seed, 3, 12, (edit rng, signal) => scales[signal] * rng.normal())
  expect_best_moves(signals_of(declared), examples, settings.options(cutoff))
}

// With `base` frozen at 1, the first query is right above `low` and the second below `high`.
fn window(low: F64, high: F64) -> List<Query> {
  [
    query("low", [(0, [low, 0.0]), (1, [0.0, 1.0])]),
    query("high", [(1, [high, 0.0]), (0, [0.0, 1.0])]),
  ]
}

fn tuned_weight(examples: [Query], limit: Limit, options: Options) -> F64 {
  declared = [frozen_at_1("base"), Signal { name: "x", limit }]
  tune(declared, examples, Options { ..options, holdout: :percent(0) }).formula.weights[1]
}

test "a weight moves to whichever side its limit allows" {
  expect Limit.all.map(limit => tuned_weight(window(1.0, 3.0), limit, Options {}))
    == [2.0, 2.0, 0.0, 0.0]
  expect Limit.all.map(limit => tuned_weight(window(-3.0, -1.0), limit, Options {}))
    == [-2.0, 0.0, -2.0, 0.0]
}

test "a weight has as many digits as the options allow" {
  expect tuned_weight(window(1.2, 1.4), :free, Options { digits: 1 }) == 0.0
  expect tuned_weight(window(1.2, 1.4), :free, Options { digits: 2 }) == 1.3
  expect tuned_weight(window(1.2341, 1.2349), :free, Options { digits: 4 }) == 0.0
  expect tuned_weight(window(1.2341, 1.2349), :free, Options { digits: 5 }) == 1.2345
}

test "the search looks as deep as the cutoff" {
  // At a weight of 1, the relevant candidate rises from thirteenth place to twelfth, and no higher.
  var rows = List.filled(11, (u8(0), [9.0, 1.0].map(x => x)))
  rows.push((0, [1.0, 0.0]))
  rows.push((1, [0.0, 1.0]))
  expect tuned_weight([query("deep", rows)], :free, Options { cutoff: 11 }) == 0.0
  expect tuned_weight([query("deep", rows)], :free, Options { cutoff: 12 }) == 2.0
}

test "with values that only rounding sets apart, every move is a best one and none is missed" (
  declared: [SmallSignal; 3],
  cutoff: SmallCutoff,
  settings: Settings,
) {
  values = [0.0, 0.3, 0.1 + 0.2, -0.3, -0.1 - 0.2, 1.0]
  examples = random_queries(settings.seed, 4, 3, (edit rng, _) => values[rng.below(values.size)])
  expect_best_moves(signals_of(declared), examples, settings.options(cutoff))
}

test "a weight needn't chase a crossing that rounding makes with a score of zero" {
  // In q2, 0.1 * (0.1 + 0.2) - 0.1 * 0.3 isn't quite 0, so it seems to cross a 0 when s1 is tiny.
  values = [0.0, 0.3, 0.1 + 0.2, -0.3, -0.1 - 0.2, 1.0]
  seed: u64 = 12_717_851_124_889_317_352
  examples = random_queries(seed, 4, 3, (edit rng, _) => values[rng.below(values.size)])
  declared = [
    Signal { name: "s0", start: 0.1, limit: :frozen },
    Signal { name: "s1" },
    Signal { name: "s2", start: -0.1, limit: :harmful },
  ]

  options = Options { seed, cutoff: 2, digits: 1, min_gain: 0, max_rounds: 1 }
  expect_best_moves(declared, examples, options)
}

test "a gain isn't passed over for one that rounding only seems to offer" {
  // No positive weight sets the candidates of `tied` apart. A negative one puts `real` right.
  tied = query("tied", [(0, [1.0, 0.3]), (1, [1.0, 0.1 + 0.2])])
  real = query("real", [(0, [2.0, 1.0]), (1, [1.0, 0.0])])
  examples = [tied, Query { ..tied, id: "tied too" }, real]
  expect tuned_weight(examples, :free, Options {}) == -2.0
}

test "with tiny values beside large ones, no weight that's clear of rounding is better" (
  declared: [SmallSignal; 3],
  cutoff: SmallCutoff,
  settings: Settings,
) {
  values = [0.0, 0.1 + 0.2 - 0.3, 1e-30, 0.5, 1.0]
  examples = random_queries(settings.seed, 4, 3, (edit rng, _) => values[rng.below(values.size)])
  expect_best_moves(signals_of(declared), examples, settings.options(cutoff), skips_blur: true)
}

test "a weight may be missed where rounding ties scores that differ by only a tiny value" {
  // In q3, 0.1 - 0.2 * 0.5 ties with -0.2 * 1e-30 at any weight of s1, and -4e15 would gain by it.
  values = [0.0, 0.1 + 0.2 - 0.3, 1e-30, 0.5, 1.0]
  examples = random_queries(589_874, 4, 3, (edit rng, _) => values[rng.below(values.size)])
  declared = [
    Signal { name: "s0", start: 0.1, limit: :frozen },
    Signal { name: "s1", start: -0.2 },
    Signal { name: "s2", start: -0.2, limit: :harmful },
  ]

  options = Options { seed: 589_874, cutoff: 2, digits: 1, min_gain: 0.05, max_rounds: 1 }
  expect_best_moves(declared, examples, options, skips_blur: true)
}

test "with dates in milliseconds or saturated chances, no weight that's clear of rounding is better" (
  declared: [SmallSignal; 3],
  cutoff: SmallCutoff,
  settings: Settings,
  has_dates: Bool,
) {
  examples = random_queries(settings.seed, 4, 4, (edit rng, signal) => {
    if signal > 0 { return F64(rng.below(11)) / 100.0 }
    if has_dates { return 1.7e12 + F64(rng.below(3)) * 86_400_000.0 }
    1.0 / (1.0 + (20.0 * rng.normal()).exp())
  })

  expect_best_moves(signals_of(declared), examples, settings.options(cutoff), skips_blur: true)
}

fn copies(count: Int, example: Query) -> List<Query> {
  List.filled_by(count, i => Query { ..example, id: "{example.id} {i}" })
}

test "a weight too large to gain doesn't hide a modest one that does" {
  // `faint` is right above 1e30, where rounding ties the candidates of `even`, which were right.
  faint = query("faint", [(0, [1.0, 0.0]), (1, [0.0, 1e-30])])
  even = query("even", [(0, [1.0, 1.0]), (1, [2.0, 1.0])])
  plain = query("plain", [(0, [3.0, 0.0]), (1, [0.0, 1.0])])
  examples = [faint, plain] + copies(4, even)
  expect tuned_weight(examples, each(:free, :helpful), Options {}) == 6.0

  mirrored = examples.map(example => {
    query(
      example.id,
      example.candidates.map(it => (it.grade, [it.values[0], -it.values[1]].map(x => x))),
    )
  })

  expect tuned_weight(mirrored, :harmful, Options {}) == -6.0
}

test "a weight too small to break a tie doesn't hide a larger one that does" {
  faint = query("faint", [(0, [1.0, 0.0]), (1, [1.0, 1e-30])])
  expect tuned_weight([faint], :free, Options {}) == 3e14

  fainter = query("fainter", [(0, [1.0, 0.0]), (1, [1.0, 1e-114])])
  expect tuned_weight([fainter], :free, Options {}) == 3e98
}

test "where rounding spoils the best weight, the others are still searched in full" {
  // A weight of 1e16 or more would suit `faint`, but costs as much in the `even` queries.
  even = query("even", [(0, [1.0, 1.0]), (1, [2.0, 1.0])])
  faint = query("faint", [(0, [1.0, 0.0]), (1, [0.0, 1e-30])])
  lure = copies(2, faint) + copies(4, even)
  expect tuned_weight(lure, :free, Options { min_gain: 0 }) == 0.0
  expect tuned_weight(lure + window(0.95, 1.05), :free, Options { digits: 1 }) == 1.0
  expect tuned_weight(lure + window(1e-9, 3e-9), :free, Options {}) == 2e-9

  // Any weight from 1e-5 to 1e14 is as good, so it takes one near 1.
  expect tuned_weight(lure + window(1e-5, 1e14), :free, Options {}) == 3.0
}

test "a weight that falls short of its promise loses a tie with zero" {
  faint = query("faint", [(0, [1.0, 0.0]), (1, [1.0, 1e-300])])
  wants_less = query("less", [(1, [1.0, 0.0]), (0, [0.0, 1.0])])
  declared = [frozen_at_1("base"), Signal { name: "x", start: 9.0 }]
  expect tune(declared, [faint, wants_less], nothing_held_out).formula.weights == [1.0, 0.0]
}

test "a large value that all the candidates share doesn't hide an interval" {
  // Beside 2e7, the crossing at 0.2 comes out as 0.200000003, though the two still tie at 0.2.
  examples = [
    query("low", [(0, [0.0, 0.1, 0.0]), (1, [0.0, 0.0, 1.0])]),
    query("high", [(1, [2e7, 0.0, 0.5]), (0, [2e7, -0.1, 1.0])]),
  ]

  declared = [frozen_at_1("date"), frozen_at_1("base"), Signal { name: "x" }]

  expect tune(declared, examples, nothing_held_out).formula.weight("x") == 0.15
}

test "a date that two candidates share doesn't hide a narrow interval" {
  examples = window(0.010, 0.011).map(example => {
    query(example.id, example.candidates.map(each => (each.grade, [1.7e12] + each.values)))
  })

  declared = [frozen_at_1("date"), frozen_at_1("base"), Signal { name: "x" }]

  expect tune(declared, examples, nothing_held_out).formula.weight("x") == 0.0105
}

test "beside a large shared value, every move is a best one and none is missed" (
  declared: [SmallSignal; 3],
  cutoff: SmallCutoff,
  settings: Settings,
) {
  examples = random_queries(settings.seed, 4, 3, (edit rng, signal) => {
    if signal == 0 { 1e9 } else { F64(rng.below(7) - 3) }
  })

  expect_best_moves(signals_of(declared), examples, settings.options(cutoff))
}

test "a weight needn't go into the wide tie that a large shared value makes of a crossing" {
  // Beside 1e8, -0.00700001 still ties the two that cross at -0.007, and would gain by it.
  examples = random_queries(10, 4, 3, (edit rng, signal) => {
    if signal == 0 { 1e9 } else { F64(rng.below(7) - 3) }
  })

  declared = List.filled_by(3, i => Signal { name: "s{i}", start: if i == 1 { 0.0 } else { 0.1 } })
  expect_best_moves(declared, examples, Options { seed: 10, cutoff: 3, digits: 6, min_gain: 0 })
}

test "a weight needn't go into one query's wide tie, just past another's narrow one" {
  // Two queries have a crossing at 0.07, and 0.0700001 is past the tie of only one of them.
  examples = random_queries(23, 4, 3, (edit rng, signal) => {
    if signal == 0 { 1e9 } else { F64(rng.below(7) - 3) }
  })

  declared = [
    Signal { name: "s0", start: -0.1, limit: :harmful },
    Signal { name: "s1", limit: :harmful },
    Signal { name: "s2", start: 0.1, limit: :helpful },
  ]

  expect_best_moves(declared, examples, Options { seed: 23, cutoff: 2, digits: 6, min_gain: 0 })
}

test "a weight keeps off a crossing whose tie is wider than its margin" {
  // Of the window's weights, only 1 would gain in `wide`, by a tie that ends near 1.00000002.
  wide = query("wide", [(0, [2e7 + 1.0, 0.0]), (1, [2e7, 1.0])])
  examples = window(0.95, 1.0000001).flat_map(example => copies(2, example)) + [wide]
  expect tuned_weight(examples, :free, Options { digits: 2 }) == 0.97
}

test "a weight may sit where candidates of one grade trade places" {
  // At 2, the third candidate of `alike` passes two twins, which changes nothing.
  alike = query("alike", [(1, [2.0, 0.0]), (1, [2.0, 0.0]), (1, [0.0, 1.0]), (0, [-1.0, 0.0])])
  expect tuned_weight(window(1.5, 2.5) + [alike], :free, Options { digits: 1 }) == 2.0
  expect tuned_weight(window(1.995, 2.005) + [alike], :free, Options {}) == 2.0
}

test "a weight keeps off a crossing whose tie is better than both of its sides" {
  // The relevant candidate is only in the top when all three tie, at 2.
  meeting = query("meeting", [(0, [4.0, 0.0]), (1, [2.0, 1.0]), (0, [0.0, 2.0])])
  examples = window(1.5, 2.5) + [meeting]
  expect tuned_weight(examples, :free, Options { cutoff: 1 }) == 1.7
  expect tuned_weight(examples, :free, Options { cutoff: 1, digits: 1 }) == 0.0
}

test "a weight may sit on a crossing whose tie is just as good as its sides" {
  // A grade of 1 leads on each side of 2, and there all four tie, with a mean of 1.
  meeting = query("meeting", [(1, [6.0, 0.0]), (0, [4.0, 1.0]), (2, [2.0, 2.0]), (1, [0.0, 3.0])])
  expect tuned_weight(window(1.5, 2.5) + [meeting], :free, Options { cutoff: 1, digits: 1 }) == 2.0
}

type Digit = Int where 1 <= it <= 9
data Passer { grade: SmallGrade, height: SmallHeight, slope: SmallValue }
type SmallHeight = Int where 0 <= it <= 1
type Crowd = List<Passer> where it.size <= 8

test "where many candidates meet at the only good weight, it's taken if that costs nothing" (
  crowd: Crowd,
  digit: Digit,
  cutoff: SmallCutoff,
) {
  // All the candidates of one height meet at this weight, but for rounding.
  meeting = F64(digit) / 10.0
  rows = crowd.map(passer => {
    slope = F64(passer.slope)
    (u8(passer.grade), [F64(passer.height) - slope * meeting, slope].map(x => x))
  })

  // The last candidate is always at the bottom, so that a crowd of one grade isn't skipped.
  crowded = query("crowd", rows + [(u8(4), [-99.0, 0.0].map(x => x))])
  declared = [frozen_at_1("base"), Signal { name: "x" }]
  examples = window(meeting - 0.04, meeting + 0.04) + [crowded]
  expect_best_moves(declared, examples, Options { holdout: :percent(0), cutoff, digits: 1 })
}
