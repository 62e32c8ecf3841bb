import ./helpers { query }
import ./options { Allowance }

// At a cutoff of 1, the first query scores 1 with a positive weight for a, and 0.5 with none. The
// second does the same for b.
fn one_for_each() -> List<Query> {
  [query("a1", [(0, [0.0, 0.0]), (1, [1.0, 0.0])]), query("b1", [(0, [0.0, 0.0]), (1, [0.0, 1.0])])]
}

fn shortened(
  start: [F64],
  tuned: [F64],
  drop_allowance: Allowance?,
  training: [Query] = one_for_each(),
) -> Shortened {
  signals = [Signal { name: "a", start: start[0] }, Signal { name: "b", start: start[1] }]
  shorten(signals, tuned, training, Options { cutoff: 1, drop_allowance })
}

test "without an allowance, even a signal that does harm stays" {
  expect shortened([0.0, -3.0], [2.0, -3.0], none) == Shortened { weights: [2.0, -3.0], drops: [] }
}

test "a drop may cost the whole allowance, but not a billionth more" {
  expect shortened([0.0, 0.0], [2.0, 3.0], 0.25)
    == Shortened { weights: [2.0, 0.0], drops: [Drop { signal: "b", weight: 3.0, quality: 0.75 }] }
  expect shortened([0.0, 0.0], [2.0, 3.0], 0.249_999_999).drops.is_empty()
}

test "the allowance is for all of the drops together, and may take every signal" {
  expect shortened([0.0, 0.0], [2.0, 3.0], 0.499_999_999).weights == [2.0, 0.0]
  expect shortened([0.0, 0.0], [2.0, 3.0], each(0.5, 1)).weights == [0.0, 0.0]
}

test "what one drop gains, a later one may spend" {
  expect shortened([0.0, -3.0], [2.0, -3.0], 0).drops == [
    Drop { signal: "b", weight: -3.0, quality: 0.75 },
    Drop { signal: "a", weight: 2.0, quality: 0.5 },
  ]
}

test "a weight of zero isn't dropped, whatever its sign" {
  expect shortened([0.0, -0.0], [0.0, -0.0], 1).drops.is_empty()
}

test "no allowance takes quality below that of the start" {
  expect shortened([2.0, 3.0], [2.0, 3.0], 1).drops.is_empty()
  expect shortened([2.0, 0.0], [2.0, 3.0], 1).weights == [2.0, 0.0]
}

test "a dip below the start stands if a later drop makes it up" {
  // The weights cancel, so all three tie. Either one alone puts an irrelevant candidate first.
  training = [query("q", [(0, [1.0, -1.0]), (1, [0.0, 0.0]), (0, [-1.0, 1.0])])]
  expect shortened([2.0, 2.0], [2.0, 2.0], 0.4, training).drops == [
    Drop { signal: "b", weight: 2.0, quality: 0 },
    Drop { signal: "a", weight: 2.0, quality: 0.333_333_333 },
  ]

  expect shortened([2.0, 2.0], [2.0, 2.0], 0.3, training).drops.is_empty()
}
