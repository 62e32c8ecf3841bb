import ./helpers { numbered, query }

fn dealt(training: [Query], count: Int, seed: u64) -> Division {
  divide(training, training, :count(count), seed)
}

test "a deal's folds differ in size by one at most, and ignore the order of the queries" (
  extra_folds: u8,
  extra_queries: u8,
  seed: u64,
) {
  count = 2 + Int(extra_folds)
  training = numbered(count + Int(extra_queries))
  division = dealt(training, count, seed)
  sizes = List.filled_by(count, i => training.count(each => division.fold_of(each) == i + 1))
  expect division.count == count and sizes.sum() == training.size
  expect sizes.all(size => 0 <= sizes[0] - size <= 1)
  expect dealt(training.reversed(), count, seed) == division
}

test "a deal ignores the other queries, and the candidates" {
  regraded = numbered(20).map(each => query(each.id, [(0, [5.0]), (2, [7.0]), (3, [0.0])]))
  expect divide(numbered(30), regraded, :count(3), 7) == dealt(numbered(20), 3, 7)
}

test "another seed deals afresh, and doesn't just renumber the folds" {
  training = numbered(100)
  (first, second) = (dealt(training, 2, 0), dealt(training, 2, u64(1) << each(0..64)))
  expect 25 < training.count(each => first.fold_of(each) == second.fold_of(each)) < 75
}

test "a number of folds runs from two to the number of training queries" {
  expect divide(numbered(9), numbered(4), :count(each(2, 4)), 0) succeeds
  expect divide(numbered(9), numbered(4), :count(each(5, Int.max_value())), 0) fails :too_many_folds
  expect dealt(numbered(1), each(1, 0, Int.min_value()), 0) fails :too_few_folds
}

// Of q0 to q4, the first three are for training.
fn following(lists: List<List<Text>>) -> Division {
  divide(numbered(5), numbered(3), :listed(lists), 0)
}

test "lists are followed, and other queries are passed over however often they're named" {
  division = following([["q4", "q2", "q3", "q0", "q4"], ["q1", "q4"]])
  expect division.count == 2 and division.by_id.size == 3
  expect numbered(3).map(each => division.fold_of(each)) == [1, 2, 1]
}

test "the faults of lists are refused in order, wherever they stand" {
  expect following([]) fails :too_few_folds
  expect following([["q0", "q0", "zz"]]) fails :too_few_folds
  expect following([[], ["q0", "q0"], ["zz", "yy"]]) fails :unknown_query_in_fold("zz")
  expect following([[], ["q0", "q1"], ["q1", "q0"]]) fails :query_listed_twice("q1")
  expect following([["q0", "q1", "q0"], ["q2"]]) fails :query_listed_twice("q0")
  expect following([[], ["q0"]]) fails :query_in_no_fold("q1")
  expect following([["q0", "q1", "q2"], ["q3"], []]) fails :empty_fold(2)
  expect following([["q0"], ["q1"], ["q2"], []]) fails :empty_fold(4)
}
