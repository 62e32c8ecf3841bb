import ./src/helpers {
  SmallAllowance, SmallCutoff, SmallSignal, SmallTable, change_of, frozen_at_1, nothing_held_out,
  queries_in, queries_of, query, query_a, query_b, signals_of, title_and,
}
import ./src/model

const title_and_fresh: List<Signal> = [
  frozen_at_1("title"),
  Signal { name: "fresh", limit: :helpful },
]

// Three queries want the fresh candidate first, and two want the old one.
fn news_and_history() -> List<Query> {
  [
    query("news", [(0, [2.0, 0.0]), (1, [1.0, 1.0])]),
    query("rome", [(2, [2.0, 0.0]), (1, [1.0, 1.0])]),
    query("blank", [(0, [2.0, 0.0]), (0, [1.0, 1.0])]),
    query("weather", [(0, [3.0, 0.0]), (1, [1.0, 1.0])]),
    query("scores", [(0, [2.0, 0.0]), (1, [1.0, 1.0])]),
    query("troy", [(1, [2.0, 0.0]), (0, [1.0, 1.0])]),
  ]
}

fn tuned_on_news() -> Report {
  tune(title_and_fresh, news_and_history(), Options {
    holdout: :named(["scores", "troy"]),
    cutoff: 1,
  })
}

test "it returns the weights, the held-out results and the queries that suffered" {
  found = tuned_on_news()
  expect "{found.start}" == "1 * title" and "{found.formula}" == "1 * title + 5 * fresh"
  expect found.training.before == 0.333_333_333 and found.training.after == 0.833_333_333
  expect found.held_out == Results {
    before: 0.5,
    after: 0.5,
    outcomes: [
      Outcome { query: "scores", before: 0, after: 1 },
      Outcome { query: "troy", before: 1, after: 0 },
    ],
  }

  expect found.suffered.map(each => (each.query, each.side))
    == [("troy", :held_out), ("rome", :training)]
  expect found.skipped == ["blank"] and found.converged
  expect found.steps
    == [Step { round: 1, signal: "fresh", from: 0.0, to: 5.0, quality: 0.833_333_333 }]
}

test "the defaults are those in the README" {
  expect Options {} == Options {
    holdout: :percent(20),
    seed: 0,
    cutoff: 10,
    digits: 3,
    min_gain: 0.0001,
    max_rounds: 25,
    folds: none,
    drop_allowance: none,
  }

  expect Signal { name: "a" } == Signal { name: "a", start: 0.0, limit: :free }
}

test "with no options, a fifth is held out and ten places count" {
  // The only relevant candidate is tenth in the even queries, and eleventh in the odd ones.
  examples = List.filled_by(100, q => {
    query("q{q}", List.filled_by(11, i => (u8(Int(i == 9 + q % 2)), List.filled(1, F64(-i)))))
  })

  declared = [frozen_at_1("a")]
  found = tune(declared, examples)
  expect found == tune(declared, examples, Options {})
  held = found.held_out?.outcomes else []
  expect held.size == 20
  expect (found.training.outcomes + held).count(outcome => outcome.after > 0) == 50
}

test "the seed picks the held-out queries" {
  examples = List.filled_by(50, q => query("q{q}", [(1, [1.0, 0.0]), (0, [0.0, 1.0])]))
  expect tune(title_and_fresh, examples, Options { seed: 1 }).held_out
    != tune(title_and_fresh, examples, Options { seed: 2 }).held_out
}

test "the page lists every loss with its top grades, and counts no unchanged query" {
  examples = [
    query("news", [(0, [2.0, 0.0]), (1, [1.0, 1.0])]),
    query("same", [(1, [2.0, 1.0]), (0, [1.0, 1.0])]),
    query("a", [(3, [2.0, 0.0]), (2, [1.0, 1.0])]),
    query("b", [(3, [2.0, 0.0]), (0, [1.0, 1.0])]),
    query("c", [(3, [2.0, 0.0]), (1, [1.0, 1.0])]),
  ]

  page = "{tune(title_and_fresh, examples, Options { holdout: :named(["a", "b", "c"]) })}"
  expect page.ends_with("""
    training        2  0.8155  1.0000       1      0
    held out        3  1.0000  0.7803       0      3

    got worse  side      before   after  top grades before  top grades after
    b          held out  1.0000  0.6309  3 0                0 3
    c          held out  1.0000  0.7967  3 1                1 3
    a          held out  1.0000  0.9134  3 2                2 3
    """)
}

test "a setback lists as many candidates as the cutoff counts" {
  // Two queries gain from a weight that turns the long one upside down.
  long = query("long", List.filled_by(14, i => (u8(14 - i), [F64(-i), F64(i)].map(x => x))))
  wants_fresh = news_and_history().filter(example => example.id is "news" | "scores")
  cutoff = each(1, 3, 12, 20)
  found = tune(title_and_fresh, wants_fresh + [long], Options { holdout: :named(["long"]), cutoff })
  expect found.suffered.map(setback => (setback.top_before, setback.top_after)) == [
    (copy long.candidates.first_items(cutoff), copy long.candidates.reversed().first_items(cutoff)),
  ]
}

test "the report prints as a page" {
  expect "{tuned_on_news()}" == """
    score = 1 * title + 5 * fresh

    signal  start  tuned
    title       1      1
    fresh       0      5

    NDCG      queries  before   after  better  worse
    training        3  0.3333  0.8333       2      1
    held out        2  0.5000  0.5000       1      1

    Skipped 1 query whose candidates don't differ in grade.

    got worse  side      before   after  top grades before  top grades after
    troy       held out  1.0000  0.0000  1                  0
    rome       training  1.0000  0.5000  2                  1
    """
}

test "the page says when tuning was cut short, and when nothing got worse" {
  page = "{tune(title_and_fresh, news_and_history(), Options { max_rounds: 0 })}"
  expect page.contains("ran out of rounds") and page.ends_with("No query got worse.")
}

test "with nothing held out there are no held-out results" {
  found =
    tune(title_and_fresh, news_and_history(), Options { holdout: each(:percent(0), :named([])) })

  expect found.held_out is none and found.training.outcomes.size == 5
}

test "with no signals there's nothing to tune" {
  found = tune([], [query("q", [(1, []), (0, [])])], nothing_held_out)
  expect "{found.formula}" == "0" and found.training.after == found.training.before
}

test "bad input is refused" {
  expect tune(title_and_fresh, news_and_history() + [query("rome", [])]) fails :duplicate_query(
    "rome"
  )
  expect tune([Signal { name: "a", start: -1.0, limit: :helpful }], []) fails :start_has_wrong_sign(
    "a"
  )
  expect tune(title_and_fresh, []) fails :too_few_queries
}

fn is_close(reported: Quality, expected: F64) -> Bool { (F64(reported) - expected).abs() < 1e-8 }

fn expect_true_means(side: Results, examples: [Query], cutoff: Cutoff, found: Report) {
  members = queries_in(side, examples)
  expect side.outcomes.map(outcome => outcome.query) == members.map(member => member.id)
  expect is_close(side.before, model.mean_quality(found.start.weights, members, cutoff))
  expect is_close(side.after, model.mean_quality(found.formula.weights, members, cutoff))
}

// Candidates that tie and have the same grade may be listed in either order.
fn expect_true_top(
  listed: [Candidate],
  ties: [Int],
  weights: [F64],
  example: Query,
  cutoff: Cutoff,
) {
  standings = model.standings(weights, example)
  positions = listed.filter_map(candidate => example.candidates.find(candidate))
  expect Set.of(positions).size == listed.size
  ranked = standings.sorted()
  expect positions.map(at => standings[at]) == ranked.first_items(cutoff)
  places = List.filled_by(min(cutoff, ranked.size - 1), place => place)
  expect ties == places.filter(place => ranked[place].0 == ranked[place + 1].0)
}

fn expect_true_report(declared: [Signal], examples: [Query], settings: Options, found: Report) {
  names = declared.map(signal => signal.name)
  expect found.start == Formula { names, weights: declared.map(signal => signal.start) }
  expect found.formula.names == names
  for i, signal in declared {
    weight = found.formula.weights[i]
    expect signal.limit != :helpful or weight >= 0.0
    expect signal.limit != :harmful or weight <= 0.0
    expect signal.limit != :frozen or weight.bits() == signal.start.bits()
  }

  held = found.held_out?.outcomes else []
  var training_gain = 0.0
  for example in examples {
    trained = found.training.outcomes.filter(outcome => outcome.query == example.id)
    outcomes = trained + held.filter(outcome => outcome.query == example.id)
    expect outcomes.size + found.skipped.count(id => id == example.id) == 1
    expect outcomes.is_empty() == (Set.of(example.candidates.map(each => each.grade)).size < 2)
    outcome = outcomes.first() else continue

    before = model.quality(found.start.weights, example, settings.cutoff)
    after = model.quality(found.formula.weights, example, settings.cutoff)
    expect is_close(outcome.before, before) and is_close(outcome.after, after)
    if not trained.is_empty() { training_gain += after - before }

    setbacks = found.suffered.filter(setback => setback.query == example.id)
    expect setbacks.size == Int(after < before - 1e-8)
    for setback in setbacks {
      expect (setback.side == :held_out) == trained.is_empty()
      expect setback.before == outcome.before and setback.after == outcome.after
      expect_true_top(
        setback.top_before, setback.ties_before, found.start.weights, example, settings.cutoff,
      )
      expect_true_top(
        setback.top_after, setback.ties_after, found.formula.weights, example, settings.cutoff,
      )
    }
  }

  expect training_gain > -1e-8
  expect found.suffered.map(setback => setback.after - setback.before).is_sorted()
  expect_true_means(found.training, examples, settings.cutoff, found)
  if found.held_out is some(side) { expect_true_means(side, examples, settings.cutoff, found) }
}

test "the report is true, and the limits are kept" (
  small: SmallTable,
  declared: [SmallSignal; 3],
  cutoff: SmallCutoff,
  seed: u64,
  allowance: SmallAllowance?,
) {
  examples = queries_of(small)
  drop_allowance = allowance.map(each => each.amount)
  settings = Options { holdout: :percent(40), seed, cutoff, drop_allowance }
  if examples.count(example => example.is_informative()) < 2 {
    expect tune(signals_of(declared), examples, settings) fails :too_few_queries
    return
  }

  expect_true_report(
    signals_of(declared),
    examples,
    settings,
    tune(signals_of(declared), examples, settings),
  )
}

data WildRow { grade: u8, values: [F64; 2] }

test "any floats at all are either refused or tuned on" (
  rows: List<List<WildRow>>,
  starts: [F64; 2],
  limits: [Limit; 2],
  cutoff: Cutoff,
  digits: Digits,
  drop_allowance: Allowance?,
) {
  declared = List.filled_by(2, i => Signal { name: "s{i}", start: starts[i], limit: limits[i] })
  examples = List.filled_by(rows.size, i => {
    query("q{i}", rows[i].map(row => (row.grade, row.values.map(value => value))))
  })

  settings = Options { holdout: :percent(0), cutoff, digits, min_gain: 0, drop_allowance }
  found = tune(declared, examples, settings) catch e {
    expect match e {
      :start_out_of_range(_) => not starts.all(start => start.abs() <= 1e100)
      :start_has_wrong_sign(_) => not declared.all(signal => signal.allows(signal.start))
      :value_out_of_range(_, _) =>
        not rows.all(each => each.all(row => row.values.all(value => value.abs() <= 1e100)))
      :too_few_queries => not examples.any(example => example.is_informative())
      :duplicate_signal(_) | :duplicate_query(_) | :wrong_value_count(_) | :unknown_query(_) =>
        false
      :nothing_to_evaluate | :all_held_out => false
      :too_few_folds | :too_many_folds | :unknown_query_in_fold(_) => false
      :query_listed_twice(_) | :query_in_no_fold(_) | :empty_fold(_) => false
    }

    return
  }

  expect_true_report(declared, examples, settings, found)
}

test "held-out queries have no say in the weights" (
  small: SmallTable,
  declared: [SmallSignal; 3],
  allowance: SmallAllowance?,
) {
  drop_allowance = allowance.map(each => each.amount)
  examples = queries_of(small).filter(example => example.is_informative())
  if examples.size < 2 { return }
  found = tune(signals_of(declared), examples, Options { holdout: :percent(50), drop_allowance })
  trained = queries_in(found.training, examples)
  alone = tune(signals_of(declared), trained, Options { holdout: :percent(0), drop_allowance })
  expect alone.formula == found.formula and alone.training == found.training
  expect alone.drops == found.drops
}

test "the order of the queries and their candidates doesn't matter" (
  small: SmallTable,
  declared: [SmallSignal; 3],
) {
  examples = queries_of(small).filter(example => example.is_informative())
  if examples.size < 2 { return }
  flipped =
    examples.reversed().map(each => Query { ..each, candidates: each.candidates.reversed() })
  expect tune(signals_of(declared), flipped).formula == tune(signals_of(declared), examples).formula
}

fn query_flat() -> Query { query("flat", [(1, [1.0, 0.0]), (1, [0.0, 0.0])]) }

fn tuned_holding_out(ids: List<Text>) -> Report {
  tune(title_and(), [query_a(), query_b(), query_flat()], Options { holdout: :named(ids) })
}

fn refusal_of(ids: List<Text>) -> Text {
  _ = tuned_holding_out(ids) catch e { return "{e}" }
  "accepted"
}

test "naming only queries that would be skipped is refused" {
  expect refusal_of(["flat"]) == "no held-out query has candidates that differ in grade"
}

test "a skipped query may be named beside a usable one, and naming none holds none out" {
  found = tuned_holding_out(["a", "flat"])
  expect (found.held_out?.outcomes else []).map(outcome => outcome.query) == ["a"]
  expect found.skipped == ["flat"]
  expect tuned_holding_out([]).held_out is none
}

test "naming every usable query is refused for leaving none to train on" {
  expected =
    "all the queries whose candidates differ in grade are held out, so none is left to train on"
  expect refusal_of(["a", "b"]) == expected and refusal_of(["a", "b", "flat"]) == expected
}

test "an unknown name is reported first, and then input with no usable query" {
  expect tuned_holding_out(["flat", "lost"]) fails :unknown_query("lost")
  expect tuned_holding_out(["a", "b", "lost"]) fails :unknown_query("lost")
  expect tune(title_and(), [query_flat()], Options {
    holdout: :named(["flat"]),
  }) fails :too_few_queries
}

test "ids that differ only in case are different queries" {
  examples = ["Shoes", "shoes"].map(id => query(id, [(3, [0.0]), (2, [1.0])]))
  declared = [Signal { name: "b" }]
  found = tune(declared, examples, Options { holdout: :named(["shoes"]) })
  expect found.training.outcomes.map(outcome => outcome.query) == ["Shoes"]
  expect "{found.formula}" == "-1 * b" and change_of(found.training) == "0.9567 to 1.0000"
  expect found.held_out is some(side) and change_of(side) == "0.9567 to 1.0000"

  in_capitals = Options { holdout: :named(["SHOES"]) }
  expect tune(declared, examples, in_capitals) fails :unknown_query("SHOES")
}

test "a name with an operator is in parentheses in the formula, but not in the table" {
  (name, printed) = each(
    ("price - discount", "-1 * (price - discount)"),
    ("log(price)", "-1 * log(price)"),
    ("net price", "-1 * net price"),
  )

  found = tune([Signal { name }], [query("x", [(3, [0.0]), (2, [1.0])])], nothing_held_out)
  expect "{found.formula}" == printed and found.formula.weight(name) == -1.0
  expect "{found}".starts_with("score = {printed}\n") and "{found}".contains("\n{name}  ")
}
