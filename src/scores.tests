test "a score is the weighted sum of the values" {
  expect score([2.0, -0.5, 0.0], [3.0, 4.0, 9.0]).value == 4.0
}

// The earlier of two tied scores wins.
fn ranking(scores: [Score]) -> List<Int> {
  var order = List.filled_by(scores.size, i => i)
  rank(edit order, at => scores[at], (edit tied) => tied.sort())
  order
}

fn sum_of(a: F64, b: F64) -> Score { score([1.0, 1.0], [a, b]) }

test "rounding doesn't break a tie, but a tiny real difference does" {
  expect ranking([sum_of(0.3, 0.0), sum_of(0.1, 0.2), sum_of(0.4, 0.0)]) == [2, 0, 1]
  expect ranking([sum_of(0.3, 0.0), sum_of(0.3, 1e-14)]) == [1, 0]
  expect ranking([sum_of(1e-300, 0.0), sum_of(2e-300, 0.0), sum_of(1e100, 0.0)]) == [2, 1, 0]
}

test "two scores that are tied with a third are tied with each other" {
  (low, high) = (Score { value: 1.0, noise: 0.0 }, Score { value: 2.0, noise: 0.0 })
  expect ranking([low, high, Score { value: 1.5, noise: 0.5 }]) == [0, 1, 2]
}

// Each run of tied scores is marked by being put in the order that it was given.
fn direct_ranking(scores: [Score]) -> List<Int> {
  var order = List.filled_by(scores.size, i => i)
  rank_directly(edit order, at => scores[at], (edit tied) => tied.sort())
  order
}

test "ranked directly, scores don't tie through a third, and equal values always tie" {
  (high, wide) = (Score { value: 2.0, noise: 0.0 }, Score { value: 1.5, noise: 0.5 })
  expect direct_ranking([Score { value: 1.0, noise: 0.0 }, wide, high]) == [1, 2, 0]
  expect direct_ranking([wide, Score { ..wide, noise: 0.0 }, high]) == [2, 0, 1]
}
