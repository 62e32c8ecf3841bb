import random
import ./helpers { SignalIndex, SmallCutoff, SmallTable, SmallValue, floats, queries_of, query }
import ./queries { Query }
import ./readable { Digits }
import ./signals { Limit }

const full = means.full_points

// With the first weight at 1, this query is right when the second is above `at`.
fn wants_above(at: F64) -> Query { query("above {at}", [(0, [at, 0.0]), (1, [0.0, 1.0])]) }

fn wants_below(at: F64) -> Query { query("below {at}", [(1, [at, 0.0]), (0, [0.0, 1.0])]) }

fn search(queries: [Query], limit: Limit = :free, digits: Digits = 3, from: F64 = 0.0) -> Proposal {
  propose(Axis { weights: [1.0, from], signal: 1, limit, queries, cutoff: 1, digits }, [])
}

test "it finds the one interval that suits every query" {
  expect search([wants_above(0.31), wants_below(0.47)])
    == Proposal { weight: 0.4, points: 2 * full }
  expect search([wants_above(-7e-6), wants_below(-6e-6)]).weight == -6.5e-6
}

test "past the last crossing, the weight stays near it" {
  expect search([wants_above(0.002)]).weight == 0.005
  expect search([wants_above(0.0)]).weight == 1.0
}

test "in a wide interval, the weight is near the geometric middle" {
  expect search([wants_above(1.0), wants_below(10_000.0)]).weight == 100.0
  expect search([wants_above(-1e-2), wants_below(-1e-8)]).weight == -1e-5
}

test "a sign limit hides the better side" {
  expect search([wants_below(-2.0)], :helpful) == Proposal { weight: 0.0, points: 0 }
  expect search([wants_above(2.0)], :harmful) == Proposal { weight: 0.0, points: 0 }
}

test "a narrow interval is only used if enough digits are allowed" {
  narrow = [wants_above(1.2341), wants_below(1.2349)]
  expect search(narrow, digits: 5) == Proposal { weight: 1.2345, points: 2 * full }
  expect search(narrow, digits: 4).points == full
}

test "of equally good intervals it takes zero, or else the nearest" {
  expect search([wants_below(5.0)], from: 9.0).weight == 0.0

  twins = [wants_above(1.0), wants_below(3.0), wants_above(7.0), wants_below(9.0)]
  expect search(twins, from: 4.0).weight == 2.0
  expect search(twins, from: 6.0).weight == 8.0
}

test "crossings that only rounding sets apart have no interval between them" {
  expect search([wants_above(0.3 - 1e-15), wants_below(0.3 + 1e-15)], digits: 15).points == full
}

test "a weight stays a billionth from a crossing, and no further" {
  expect search([wants_above(1.0 - 2e-9), wants_below(1.0 + 2e-9)]).weight == 1.0
  expect search([wants_above(1.0 - 5e-10), wants_below(1.0 + 5e-10)]).points == full
}

test "a weight can't break a tie by how it's rounded" {
  // The first two candidates tie at any weight, but 0.9 + 6 - 9 rounds higher than 0.9 - 3.
  rows: List<(u8, List<F64>)> = [
    (0, [3.0, 0.0, 1.0]),
    (1, [3.0, -2.0, 3.0]),
    (1, [-2.0, -3.0, 3.0]),
    (0, [0.0, -2.0, 3.0]),
  ]

  examples = [query("q", rows)]
  weights = [0.0, -3.0, -3.0]
  axis = Axis { weights, signal: 0, limit: :helpful, queries: examples, cutoff: 3, digits: 6 }
  proposal = propose(axis, [])
  expect proposal.points < full
  expect ndcg.total_points([proposal.weight, -3.0, -3.0], examples, 3) == proposal.points
}

test "no weight is large enough to make a score overflow" {
  far = query("far", [(0, [1e100, 0.0]), (1, [0.0, each(1e-3, 1e-300)])])
  expect search([far]) == Proposal { weight: 0.0, points: 0 }
}

// A model that shares nothing with the search. Its scores are exact, as its weights are integers.
fn model_ndcg(small: SmallTable, weights: [Int], cutoff: Int) -> F64 {
  var total = 0.0
  for rows in small {
    if rows.all(row => row.grade == rows[0].grade) { continue }
    ranked = rows
      .map(row => {
        score = weights[0] * row.values[0] + weights[1] * row.values[1] + weights[2] * row.values[2]
        (-score, Int(row.grade))
      })
      .sorted()

    ideal = rows.sorted_by(row => -Int(row.grade))
    var gain = 0.0, ideal_gain = 0.0
    for i in 0..min(cutoff, rows.size) {
      tie = ranked.filter(each => each.0 == ranked[i].0)
      gain += F64(tie.sum(each => each.1)) / F64(tie.size) / F64(i + 2).log2()
      ideal_gain += F64(ideal[i].grade) / F64(i + 2).log2()
    }

    total += gain / ideal_gain
  }

  total
}

test "no weight that the limit allows beats the proposal" (
  small: SmallTable,
  start: [SmallValue; 3],
  signal: SignalIndex,
  limit: Limit,
  cutoff: SmallCutoff,
) {
  if limit == :frozen { return }
  examples = queries_of(small).filter(example => example.is_informative())
  var weights = floats(start)
  axis = Axis { weights, signal, limit, queries: examples, cutoff, digits: 6 }
  proposal = propose(axis, [])

  // Lines cross at multiples of 1/60, up to 36. So the odd 120ths are a point between each two
  // crossings. A weight may take one of those, or zero.
  var scaled = start.map(weight => weight * 120), best = 0.0
  low = if limit == :helpful { 0 } else { -37 * 120 }
  high = if limit == :harmful { 0 } else { 37 * 120 }
  for weight in low..=high {
    if weight != 0 and weight % 2 == 0 { continue }
    scaled[signal] = weight
    best = max(best, model_ndcg(small, scaled, cutoff))
  }

  expect (F64(proposal.points) / F64(full) - best).abs() < 1e-7
  move = find_move(axis, -full) else panic("any weight beats that")
  weights[signal] = move.weight
  expect (ndcg.total_points(weights, examples, cutoff) - proposal.points).abs()
    <= means.slack * examples.size
}

// Generated tables are small. These queries are long enough for most candidates to be dropped as
// never reaching the top, and their signals differ widely in scale.
test "on longer queries, the proposal is as good as it says and no round weight is better" (
  seed: u64,
  signal: SignalIndex,
  cutoff: SmallCutoff,
) {
  scales = [1e-3, 1.0, 1e4]
  var rng = random.new(seed), examples = List<Query>()
  for q in 0..5 {
    var rows = List<(u8, List<F64>)>()
    for _ in 0..30 {
      rows.push((u8(rng.below(4)), scales.map(scale => scale * rng.normal())))
    }

    examples.push(query("q{q}", rows))
  }

  var weights = scales.map(scale => rng.normal() / scale)
  axis = Axis { weights, signal, limit: :free, queries: examples, cutoff, digits: 1 }
  proposal = propose(axis, [])
  weights[signal] = proposal.weight
  expect ndcg.total_points(weights, examples, cutoff) == proposal.points

  for exponent in -7..=6 {
    for digit in -9..=9 {
      weights[signal] = F64.from_decimal(digit, exponent)
      expect not means.beats(
        ndcg.total_points(weights, examples, cutoff),
        proposal.points,
        examples.size,
      )
    }
  }
}
