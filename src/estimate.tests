const full = 1_000_000_000

test "the interval is two standard errors to each side, by the sample's deviation" {
  // The deviation of 0.1 and 0.3 is 0.1 times the root of 2, so the standard error is 0.1.
  expect of_changes([full / 10, 3 * full / 10])
    == Estimate { gain: 0.2, low: 0, high: 0.4, verdict: :too_few_queries }
  expect of_changes([full, -full])
    == Estimate { gain: 0, low: -2, high: 2, verdict: :too_few_queries }
}

test "each number is rounded to the nearest billionth, whatever its sign" {
  expect of_changes([full, full, 0])
    == Estimate { gain: 0.666_666_667, low: 0, high: 1.333_333_333, verdict: :too_few_queries }
  expect of_changes([-full, -full, 0])
    == Estimate { gain: -0.666_666_667, low: -1.333_333_333, high: 0, verdict: :too_few_queries }
}

test "equal changes have no scatter, and ten of them get a verdict" {
  (change, verdict) = each((1, Verdict.better), (-1, :worse), (0, :unclear), (full - 1, :better))
  gain = Quality.units(change)
  expect of_changes(List.filled(each(10, 100_000), change))
    == Estimate { gain, low: gain, high: gain, verdict }
  expect of_changes(List.filled(9, change)).verdict == :too_few_queries
}

test "an interval that ends just at zero is unclear" {
  // With 13 gains, 5 losses and 6 unchanged, the mean is exactly two standard errors.
  change = each(1, -1) * each(184_535_123, 369_070_246, 500_000_000, full)
  found = of_changes(List.filled(13, change) + List.filled(5, -change) + List.filled(6, 0))
  expect (found.low == 0 or found.high == 0) and found.verdict == :unclear
}

type Change = Int where -full <= it <= full

test "it agrees with the textbook's formulas, in any order" (drawn: List<Change>) {
  if drawn.size < 2 { return }
  changes = drawn.map(change => Int(change))
  count = F64(changes.size)
  var mean = 0.0, squares = 0.0
  for change in changes { mean += F64(change) / 1e9 / count }
  for change in changes { squares += (F64(change) / 1e9 - mean).powi(2) }
  error = (squares / (count - 1.0)).sqrt() / count.sqrt()

  found = of_changes(changes)
  expect F64(found.gain).is_near(mean, 0.501e-9)
  expect F64(found.low).is_near(mean - 2.0 * error, 0.501e-9)
  expect F64(found.high).is_near(mean + 2.0 * error, 0.501e-9)
  expect of_changes(changes.reversed()) == found
}
