// Worked cases of cross-validation. The title is frozen at 1, and extra starts at 0.
import rankweights { CrossValidation, Folds, Limit, Options, Quality, Query, Report, Signal, tune }
import /src/helpers { allowing, change, change_of, frozen_at_1, ids, query, short, title_and }

// A query whose id starts with u wants extra to go up, and one with d wants it to go down.
fn example(id: Str) -> Query {
  if id == "flat" { return query(id, [(1, [1.0, 0.0]), (1, [0.0, 0.0])]) }
  (relevant, irrelevant) = if id.starts_with("u") { (1.0, 0.0) } else { (0.0, 1.0) }
  query(id, [(1, [1.0, relevant]), (0, [1.0, irrelevant])])
}

fn examples(words: Str) -> List<Query> { ids(words).map(id => example(id)) }

// Reads "u1 u2 / u3" as two lists.
fn listed(lists: Str) -> Folds { :listed(lists.split('/').map(list => ids(list))) }

// Tunes on just the queries that are listed.
fn tuned_in(lists: Str, limit: Limit = :free, max_rounds: Size = 25) -> Report {
  options = Options { holdout: :percent(0), folds: listed(lists), max_rounds }
  tune(title_and(Signal { name: "extra", limit }), examples(lists.replace("/", "")), options)
}

fn validation(report: Report) -> CrossValidation {
  report.cross_validation else panic("folds were given")
}

fn estimate_of(found: CrossValidation) -> Text {
  estimate = found.estimate
  "{short(estimate.gain)} ({short(estimate.low)} to {short(estimate.high)}) {estimate.verdict.title}"
}

fn extras(found: CrossValidation) -> List<F64> { found.folds.map(fold => fold.formula.weights[1]) }

fn losses(found: CrossValidation) -> List<Text> { found.suffered.map(outcome => outcome.query) }

fn unsteady(found: CrossValidation) -> List<Text> {
  found.weights.filter(range => range.is_unsteady).map(range => range.signal)
}

const ten = "u1 u2 u3 u4 u5 u6 u7 u8 u9 u10"

fn dealt_in_five(queries: [Query]) -> CrossValidation {
  validation(tune(title_and(), queries, Options { holdout: :percent(0), folds: :count(5) }))
}

test "ten queries that agree are dealt in pairs, and are better" {
  found = dealt_in_five(examples(ten))
  expect found.folds.map(fold => fold.queries.size) == [2, 2, 2, 2, 2]
  expect dealt_in_five(examples(ten).reversed()).folds.map(fold => fold.queries.reversed())
    == found.folds.map(fold => fold.queries)
  expect change(found.before, found.after) == "0.8155 to 1.0000"
  expect estimate_of(found) == "0.1845 (0.1845 to 0.1845) better" and unsteady(found).is_empty()
}

test "nine queries are too few for a verdict" {
  found = dealt_in_five(examples(ten)[..9])
  expect found.folds.map(fold => fold.queries.size) == [2, 2, 2, 2, 1]
  expect change(found.before, found.after) == "0.8155 to 1.0000"
  expect estimate_of(found) == "0.1845 (0.1845 to 0.1845) too few queries"
}

test "the seed deals the folds" {
  examples = List.filled_by(30, q => query("q{q}", [(1, []), (0, [])]))
  options = Options { holdout: :percent(0), folds: :count(3) }
  expect tune([], examples, Options { ..options, seed: 1 }).cross_validation
    != tune([], examples, Options { ..options, seed: 2 }).cross_validation
}

const opposed = "u1 u2 u3 u4 u5 u6 / d1 d2 d3 d4 d5 d6"

test "folds that disagree are worse, though the final formula hurts no query" {
  report = tuned_in(opposed)
  found = validation(report)
  expect extras(found) == [-1.0, 1.0] and found.folds.all(fold => fold.converged)
  expect change(found.before, found.after) == "0.8155 to 0.6309"
    and found.estimate.verdict == :worse
  expect found.weights.map(range => (range.lowest, range.highest)) == [(1.0, 1.0), (-1.0, 1.0)]
  expect unsteady(found) == ["extra"]
  expect losses(found) == ids(opposed.replace("/", ""))
  expect report.formula.weights == [1.0, 0.0] and report.suffered.is_empty()
}

test "a sign limit is kept in each fold" {
  found = validation(tuned_in(opposed, :helpful))
  expect extras(found) == [0.0, 1.0] and change(found.before, found.after) == "0.8155 to 0.7232"
  expect estimate_of(found) == "-0.0923 (-0.1479 to -0.0366) worse"
  expect losses(found) == ids("d1 d2 d3 d4 d5 d6") and unsteady(found) == ["extra"]
}

test "with no rounds, no fold converges and nothing is gained" {
  found = validation(tuned_in(opposed, max_rounds: 0))
  expect estimate_of(found) == "0.0000 (0.0000 to 0.0000) unclear" and unsteady(found).is_empty()
  expect found.folds.map(fold => fold.converged) == [false, false]
}

test "with every weight frozen, nothing moves or is dropped, and every fold converges" {
  queries = List.filled_by(10, i => query("q{i}", [(3, [0.0]), (2, [1.0])]))
  report = tune([frozen_at_1("b")], queries, Options { ..allowing(1), folds: :count(5) })
  expect report.steps.is_empty() and report.drops.is_empty() and report.undone.is_empty()
  expect report.converged and change_of(report.training) == "0.9134 to 0.9134"

  found = validation(report)
  expect found.folds.count(fold => fold.converged) == 5
  expect change(found.before, found.after) == "0.9134 to 0.9134"
  expect found.estimate.verdict == :unclear
}

test "a gain is only better if its interval is above zero" {
  expect estimate_of(validation(tuned_in("u1 u2 u3 u4 d1 / u5 u6 u7 u8 d2")))
    == "0.1107 (0.0123 to 0.2091) better"
  expect estimate_of(validation(tuned_in("u1 u2 u3 u4 d1 / u5 u6 u7 d3 d2")))
    == "0.0738 (-0.0389 to 0.1866) unclear"
}

test "the means are over queries, and not over folds" {
  found = validation(tuned_in("u1 u2 u3 d1 / u4"))
  expect change(found.before, found.after) == "0.8155 to 0.9262"
}

fn with_hold_out(folds: Folds?) -> Report {
  options = Options { holdout: :named(ids("d1 d2 d3 d4 d5 d6")), folds }
  tune(title_and(), examples("u1 u2 u3 u4 d1 d2 d3 d4 d5 d6 flat"), options)
}

test "held-out and skipped queries take no part, and the rest of the report stays as it was" {
  report = with_hold_out(each(Folds.count(2), listed("u1 u2 d1 flat / u3 u4")))
  found = validation(report)
  expect found.folds.map(fold => fold.queries.size) == [2, 2]
  expect found.folds.flat_map(fold => fold.queries).sorted() == ids("u1 u2 u3 u4")
  expect extras(found) == [1.0, 1.0] and change(found.before, found.after) == "0.8155 to 1.0000"
  expect Report { ..report, cross_validation: none } == with_hold_out(none)
  expect report.suffered.map(setback => setback.query) == ids("d1 d2 d3 d4 d5 d6")
}

test "folds that can't work are refused" {
  expect with_hold_out(:count(4)) succeeds
  expect with_hold_out(:count(1)) fails :too_few_folds
  expect with_hold_out(listed("u1 u2 u3 u4")) fails :too_few_folds
  expect with_hold_out(:count(5)) fails :too_many_folds
  expect with_hold_out(listed("u1 u2 zz / u2 u3")) fails :unknown_query_in_fold("zz")
  expect with_hold_out(listed("u1 u2 / u2 u3")) fails :query_listed_twice("u2")
  expect with_hold_out(listed("u1 u2 / u3")) fails :query_in_no_fold("u4")
  expect with_hold_out(listed("u1 u2 u3 u4 / d1 flat")) fails :empty_fold(2)
}

test "other refusals come before those of folds" {
  options = Options { folds: :count(1) }
  expect tune(title_and(), examples("u1 u1"), options) fails :duplicate_query("u1")
  expect tune(title_and(), examples("flat"), options) fails :too_few_queries
  naming_zz = Options { ..options, holdout: :named(["zz"]) }
  expect tune(title_and(), examples("u1 u2"), naming_zz) fails :unknown_query("zz")
}

test "the page shows the verdict, the unsteady signals and ten losses, and counts the rest" {
  expect "{tuned_in(opposed)}" == """
    score = 1 * title

    signal  start  tuned
    title       1      1
    extra       0      0

    NDCG             queries  before   after  better  worse
    training              12  0.8155  0.8155       0      0
    cross-validated       12  0.8155  0.6309       0     12

    No query got worse.

    Cross-validated gain: -0.1845 (-0.1845 to -0.1845), worse.

    over the folds  lowest  highest
    title                1        1
    extra               -1        1  unsteady

    cross-validated loss  fold  before   after
    u1                       1  0.8155  0.6309
    u2                       1  0.8155  0.6309
    u3                       1  0.8155  0.6309
    u4                       1  0.8155  0.6309
    u5                       1  0.8155  0.6309
    u6                       1  0.8155  0.6309
    d1                       2  0.8155  0.6309
    d2                       2  0.8155  0.6309
    d3                       2  0.8155  0.6309
    d4                       2  0.8155  0.6309
    and 2 more
    """
}

test "the page only counts losses past the tenth, and has no table for none" {
  expect "{tuned_in("u1 u2 u3 u4 u5 / d1 d2 d3 d4 d5")}".ends_with("2  0.8155  0.6309")
  expect "{tuned_in("u1 u2 u3 u4 u5 / d1 d2 d3 d4 d5 d6")}".ends_with("\nand 1 more")
  expect not "{tuned_in("u1 / u2")}".contains("loss")
}

test "the page has the held-out row too, and gives the interval from low to high" {
  expect "{with_hold_out(:count(2))}".contains("""
    held out               6  0.8155  0.6309       0      6
    cross-validated        4  0.8155  1.0000       4      0
    """)
  expect "{tuned_in("u1 u2 u3 u4 d1 / u5 u6 u7 d3 d2")}".contains(
    "\nCross-validated gain: 0.0738 (-0.0389 to 0.1866), unclear.\n"
  )
}

test "the page says how many folds ran out of rounds" {
  expect "{tuned_in(opposed, max_rounds: 0)}".contains("\n2 folds ran out of rounds.\n")

  // One round is enough to see that a helpful weight should stay at 0, but not after it has moved.
  expect "{tuned_in(opposed, :helpful, 1)}".contains("\n1 fold ran out of rounds.\n")
}
