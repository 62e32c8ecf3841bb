test "a score is the weighted sum of the values" {
  expect score([2.0, -0.5, 0.0], [3.0, 4.0, 9.0]).value == 4.0
}

// Ranks by the plain sum of each row. Each tie is listed in the order given, joined by "=".
fn ranking(rows: [List<F64>]) -> Text {
  weights = rows[0].map(_ => 1.0)
  candidates = rows.map(values => Candidate { id: "", grade: 0, values })
  var order = List.filled_by(rows.size, at => (at, false))
  rank(
    edit order,
    weights,
    candidates,
    ((at, _)) => Scored { at, score: score(weights, rows[at]) },
    (edit tied) => {
      tied.sort()
      for edit item in tied[..tied.size - 1] { item.1 = true }
    },
  )

  order.map(((at, is_tied)) => "{at}{if is_tied { "=" } else { " " }}").join("").trim_end()
}

test "rounding doesn't break a tie, but a tiny real difference does" {
  expect ranking([[0.3, 0.0], [0.1, 0.2], [0.4, 0.0]]) == "2 0=1"
  expect ranking([[0.3], [0.1 + 0.2]]) == "0=1"
  expect ranking([[0.3, 0.0], [0.3, 1e-16]]) == "1 0"
  expect ranking([[1e-300, 0.0], [2e-300, 0.0], [1e100, 0.0]]) == "2 1 0"
}

test "a shared value neither makes a tie nor breaks one" {
  expect score([1.0; 3], [1.7e12, 0.1, 0.1]).value != score([1.0; 3], [1.7e12, 0.2, 0.0]).value
  expect ranking([[1.7e12, 0.2, 0.0], [1.7e12, 0.1, 0.1], [1.7e12, 0.2005, 0.0]]) == "2 0=1"
}

test "whole numbers aren't taken to be rounded" {
  expect ranking([[8e15 + 1.0], [8e15 + 2.0]]) == "1 0"
  expect ranking([[2.0, 1.0, 0.0], [1.0, 2.0, 0.5.powi(51)]]) == "1 0"
  expect lead([20.0, 15.0], [1.7e15 + 1.0, 0.0], [1.7e15, 1.0]) == Gap { least: 5.0, most: 5.0 }
}

test "a difference is the lead that a weight of 1 gives" {
  values = [0.0, 1.0, -3.0, 0.3, 0.1 + 0.2, 5e-324, 8e15 + 1.0, -8e15, 1e16, 1e100]
  (a, b) = (each(values), each(values))
  expect difference(a, b) == lead([1.0], [a], [b])
}

test "two scores don't tie through a third" {
  // The noise of 0.1 - 0.1 covers both of the others, whether it's above, between or below them.
  expect ranking([[0.0, -2e-20], [0.0, -1e-20], [0.1, -0.1]]) == "1=2 0"
  expect ranking([[0.0, -1e-20], [0.0, 1e-20], [0.1, -0.1]]) == "1=2 0"
  expect ranking([[0.0, 1e-20], [0.0, 2e-20], [0.1, -0.1]]) == "1 0=2"
}

test "a run of scores that are each within rounding of the next isn't one tie" {
  rows = List.filled_by(9, i => List.filled(1, 1.0 + F64(i + 1) * F64.epsilon()))
  expect ranking(rows) == "6=7=8 3=4=5 0=1=2"
}

test "the same scores always tie, even if that parts one from its equal on paper" {
  expect ranking([[1.7e12, 0.2, 0.0], [1.7e12, 0.1, 0.1], [1.7e12, 0.2002, 0.0]]) == "1=2 0"
}
