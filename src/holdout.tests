import ./helpers { ids_of, numbered, query }

fn held_ids(queries: [Query], percent: Percent, seed: u64 = 0) -> Set<Text> {
  Set.of(ids_of(split(queries, :percent(percent), seed).held_out))
}

test "a percentage is rounded, and leaves a query on each side" {
  expect held_ids(numbered(100), 20).size == 20
  expect held_ids(numbered(13), 20).size == 3
  expect held_ids(numbered(12), 20).size == 2
  expect held_ids(numbered(10), 25).size == 3
  expect held_ids(numbered(2), each(1, 99)).size == 1
  expect held_ids(numbered(1), 0).size == 0
}

test "something has to be left to train on" {
  expect split([], :percent(each(0, 20)), 0) fails :too_few_queries
  expect split(numbered(1), :percent(20), 0) fails :too_few_queries
  expect split(numbered(2), :named(["q0", "q1"]), 0) fails :all_held_out
}

test "named queries are held out, and have to exist" {
  sides = split(numbered(4), :named(["q3", "q1", "q3"]), 0)
  expect ids_of(sides.training) == ["q0", "q2"] and ids_of(sides.held_out) == ["q1", "q3"]
  expect split(numbered(4), :named(["q1", "Q2"]), 0) fails :unknown_query("Q2")
}

test "queries with nothing to rank are on neither side, and don't count toward the share" {
  dull = [query("empty", []), query("one", [(3, [1.0])]), query("same", [(2, [1.0]), (2, [0.0])])]
  expect split(numbered(4) + dull, :percent(50), 0) == split(numbered(4), :percent(50), 0)
}

test "another seed draws other queries" {
  expect held_ids(numbered(100), 20, 1) != held_ids(numbered(100), 20, 2)
  expect held_ids(numbered(100), 20, 0) != held_ids(numbered(100), 20, u64(1) << each(0..64))
}

test "the draw ignores order, and a new query moves at most one old one" (
  extra: u8,
  percent: Percent,
  seed: u64,
) {
  count = 2 + Int(extra)
  before = held_ids(numbered(count), percent, seed)
  expect held_ids(numbered(count).reversed(), percent, seed) == before

  after = held_ids(numbered(count + 1), percent, seed)
  expect ids_of(numbered(count)).count(id => before.has(id) != after.has(id)) <= 1
}
