import ./helpers { query }

const names: List<Text> = ["title", "clicks"]

test "a start has to keep its own sign limit" {
  expect check_signals([
    Signal { name: "a", start: -0.5, limit: :helpful },
  ]) fails :start_has_wrong_sign("a")
  expect check_signals([
    Signal { name: "a", start: 0.5, limit: :harmful },
  ]) fails :start_has_wrong_sign("a")
  expect check_signals([Signal { name: "a", limit: each(:helpful, :harmful) }]) succeeds
  expect check_signals([Signal { name: "a", start: -1e100, limit: each(:free, :frozen) }]) succeeds
}

test "a number that could make a score overflow is refused" {
  bad = each(F64.nan(), F64.infinity(), -2e100)
  expect check_signals([Signal { name: "a", start: bad }]) fails :start_out_of_range("a")
  expect check_queries(
    [query("q", [(1, [1e100, 0.0]), (0, [0.0, bad])])],
    names,
  ) fails :value_out_of_range(Place { query: "q", position: 1 }, "clicks")
}

test "names and ids can't be used twice" {
  expect check_signals([
    Signal { name: "a" },
    Signal { name: "b" },
    Signal { name: "a" },
  ]) fails :duplicate_signal("a")
  expect check_queries(
    [query("q", []), query("Q", []), query("q", [])],
    names,
  ) fails :duplicate_query("q")
}

test "a candidate needs one value for each signal" {
  expect check_queries(
    [query("q", [(1, List.filled(each(0, 1, 3), 1.0))])],
    names,
  ) fails :wrong_value_count(Place { query: "q", position: 0 })
}

test "a message says where the trouble is" {
  problem = Problem.value_out_of_range(Place { query: "tea", position: 4 }, "clicks")
  expect "{problem}"
    == "the value of clicks for candidate 4 of query tea isn't a number between -1e+100 and 1e+100"
}

fn message(problem: Problem) -> Text { "{problem}" }

test message {
  :duplicate_signal("a")     => "two signals are named a"
  :start_out_of_range("a")   => "the starting weight of a isn't a number between -1e+100 and 1e+100"
  :start_has_wrong_sign("a") => "the starting weight of a breaks its sign limit"
  :duplicate_query("q")      => "two queries have the id q: put all of its candidates in one"
  :unknown_query("q")        => "query q is to be held out, but no query has that id"
  :too_few_queries           => "there are too few queries whose candidates differ in grade"
}

expect message(:wrong_value_count(Place { query: "q", position: 2 }))
  == "candidate 2 of query q doesn't have one value for each signal"

test "a refusal of folds names its query or its fold" {
  expect message(:too_few_folds) == "cross-validation needs at least two folds"
  expect message(:too_many_folds) == "there are more folds than training queries"
  expect message(:unknown_query_in_fold("q"))
    == "query q is listed in a fold, but no query has that id"
  expect message(:query_listed_twice("q")) == "training query q is listed twice in the folds"
  expect message(:query_in_no_fold("q")) == "training query q isn't listed in any fold"
  expect message(:empty_fold(2)) == "fold 2 has no training query"
}
