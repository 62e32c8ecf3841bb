import ./helpers { SignalIndex, SmallCutoff, SmallRows, SmallValue, floats, queries_of, query }

const full = means.full_points

test "the quality changes where two candidates trade places" {
  // The scores are 3 and 2 * weight. They tie around 1.5, and the change comes where the tie ends.
  pair = query("q", [(0, [3.0, 0.0]), (1, [0.0, 2.0])])
  expect profile([1.0, 9.0], 1, :up, pair, 1)
    == Profile { first_points: 0, changes: [Change { at: 1.5000000000000013, points: full }] }
  expect profile([1.0, 9.0], 1, :down, pair, 1) == Profile { first_points: 0, changes: [] }
}

test "trades between equal grades or below the cutoff aren't changes" {
  equals = query("q", [(1, [3.0, 1.0]), (1, [2.0, 2.0]), (0, [0.0, 0.0])])
  expect profile([1.0, 0.0], 1, :up, equals, 10) == Profile { first_points: full, changes: [] }

  below = query("q", [(2, [9.0, 9.0]), (0, [3.0, 0.0]), (1, [0.0, 2.0])])
  expect profile([1.0, 0.0], 1, :up, below, 1) == Profile { first_points: full, changes: [] }
}

test "rounding makes no crossing near zero or far away" {
  same_base = query("q", [(1, [0.1, 0.2, 0.0]), (0, [0.3, 0.0, 1.0])])
  expect profile([1.0, 1.0, 0.0], 2, :up, same_base, 1) == Profile { first_points: 0, changes: [] }

  same_slope = query("q", [(0, [1.0, 0.3]), (1, [0.0, 0.1 + 0.2])])
  expect profile([1.0, 0.0], 1, :up, same_slope, 1).changes.is_empty()
}

test "lines that only rounding sets apart stay tied" {
  twins = query("q", [(0, [1.0, 0.3]), (1, [1.0, 0.1 + 0.2])])
  expect profile([1.0, 0.0], 1, each(Direction.all), twins, 1)
    == Profile { first_points: full / 2, changes: [] }
}

test "lines that start equal on paper rank by their slopes, and never cross" {
  // The slopes are just too far apart to tie, and rounding starts the steepest a hair higher.
  gap = 3.0 * F64.epsilon()
  fan = query("q", [(0, [0.3, 1.0]), (1, [0.3, 1.0 + gap]), (2, [0.1 + 0.2, 1.0 + 2.0 * gap])])
  expect profile([1.0, 0.0], 1, :up, fan, 3).changes.is_empty()
}

test "tiny scores keep their order beside one whose large terms cancel" {
  // At zero the first score is 1 - 1, whose noise covers both of the others but ties neither.
  rows: List<(u8, List<F64>)> = [
    (0, [1.0, 1.0, -1.0]),
    (0, [1e-20, 0.0, 0.0]),
    (1, [2e-20, 0.0, 0.0]),
  ]
  expect profile([1.0, -1.0, 0.0], 2, :up, query("q", rows), 1)
    == Profile { first_points: full, changes: [] }
}

test "a meeting whose tie changes the quality is kept, though no decimal falls on it" {
  // All three meet at 13/15, and to either side the relevant one is second.
  meeting = query("q", [(0, [0.2, 0.9, 1.0]), (0, [0.4, 0.3, 0.4]), (2, [0.3, 0.6, 0.7])])
  changes = profile([-2.0, 0.0, 0.2], 1, :down, meeting, 10).changes
  expect changes.map(change => change.at.to_fixed(9)) == ["0.866666667", "0.866666667"]
}

test "where large terms cancel, a meeting is still told from a tie that rounding makes" {
  // On paper the first leads by 1, so they meet when the last weight is 1.
  pair = query("q", [(0, [3e9 + 10.0, 0.0, 0.0]), (1, [0.0, 1e9, 1.0])])
  weight = each(1.0, 1.00000005)
  expect ranking.best_first([0.1, 0.3, weight], pair)[0].ties_with_next
  expect has_meeting([0.1, 0.3, weight], 2, pair) == (weight == 1.0)

  // Neither the ends nor the middle of `scores.lead` would tell.
  gap = scores.lead([0.1, 0.3, 0.0], pair.candidates[0].values, pair.candidates[1].values)
  expect gap.least < weight < gap.most and ((gap.least + gap.most) / 2.0 - weight).abs() > margin
}

test "the profile gives the quality that ranking afresh does" (
  rows: SmallRows,
  start: [SmallValue; 3],
  signal: SignalIndex,
  direction: Direction,
  cutoff: SmallCutoff,
) {
  example = queries_of([rows])[0]
  if not example.is_informative() { return }
  var weights = floats(start)
  found = profile(weights, signal, direction, example, cutoff)

  // Lines cross at fractions up to 36 whose denominators are at most 6. These distances are exact,
  // and there's one between each two of those fractions.
  for odd in 1..37 * 64 by 2 {
    distance = F64(odd) / 64.0
    weights[signal] = direction.sign * distance
    passed = found.changes.filter(change => change.at < distance)
    expect found.first_points + passed.sum(change => change.points)
      == ndcg.points(weights, example, cutoff)
  }
}
