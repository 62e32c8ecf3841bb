import ./src/helpers { SmallCutoff, SmallSignal, SmallTable, queries_of, query, signals_of }

const title_and_fresh: List<Signal> = [
  Signal { name: "title", start: 1.0, limit: :frozen },
  Signal { name: "fresh", limit: :helpful },
]

// Three queries want the fresh candidate first, and two want the old one.
fn news_and_history() -> List<Query> {
  [
    query("news", [(0, [2.0, 0.0]), (1, [1.0, 1.0])]),
    query("rome", [(2, [2.0, 0.0]), (1, [1.0, 1.0])]),
    query("blank", [(0, [2.0, 0.0]), (0, [1.0, 1.0])]),
    query("weather", [(0, [3.0, 0.0]), (1, [1.0, 1.0])]),
    query("scores", [(0, [2.0, 0.0]), (1, [1.0, 1.0])]),
    query("troy", [(1, [2.0, 0.0]), (0, [1.0, 1.0])]),
  ]
}

fn tuned_on_news() -> Report {
  tune(title_and_fresh, news_and_history(), Options {
    holdout: :named(["scores", "troy"]),
    cutoff: 1,
  })
}

test "it returns the weights, the held-out results and the queries that suffered" {
  found = tuned_on_news()
  expect "{found.start}" == "1 * title" and "{found.formula}" == "1 * title + 5 * fresh"
  expect found.training.before == 0.333_333_333 and found.training.after == 0.833_333_333
  expect found.held_out == Results {
    before: 0.5,
    after: 0.5,
    outcomes: [
      Outcome { query: "scores", before: 0, after: 1 },
      Outcome { query: "troy", before: 1, after: 0 },
    ],
  }

  expect found.suffered.map(each => (each.query, each.side))
    == [("troy", :held_out), ("rome", :training)]
  expect found.skipped == ["blank"] and found.converged
}

test "the report prints as a page" {
  expect "{tuned_on_news()}" == """
    score = 1 * title + 5 * fresh

    signal  start  tuned
    title       1      1
    fresh       0      5

    NDCG      queries  before   after  better  worse
    training        3  0.3333  0.8333       2      1
    held out        2  0.5000  0.5000       1      1

    Skipped 1 query whose candidates don't differ in grade.

    got worse  side      before   after  top grades before  top grades after
    troy       held out  1.0000  0.0000  1                  0
    rome       training  1.0000  0.5000  2                  1
    """
}

test "the page says when tuning was cut short, and when nothing got worse" {
  page = "{tune(title_and_fresh, news_and_history(), Options { max_rounds: 0 })}"
  expect page.contains("ran out of rounds") and page.ends_with("No query got worse.")
}

test "with nothing held out there are no held-out results" {
  found = tune(title_and_fresh, news_and_history(), Options {
    holdout: each(:percent(0), :named(["blank"])),
  })

  expect found.held_out is none and found.training.outcomes.size == 5
}

test "with no signals there's nothing to tune" {
  found = tune([], [query("q", [(1, []), (0, [])])], Options { holdout: :percent(0) })
  expect "{found.formula}" == "0" and found.training.after == found.training.before
}

test "bad input is refused" {
  expect tune(title_and_fresh, news_and_history() + [query("rome", [])]) fails :duplicate_query(
    "rome"
  )
  expect tune([Signal { name: "a", start: -1.0, limit: :helpful }], []) fails :start_has_wrong_sign(
    "a"
  )
  expect tune(title_and_fresh, []) fails :too_few_queries
}

// The least and the most that a score could be, but for rounding.
fn model_bounds(weights: [F64], candidate: Candidate) -> (F64, F64) {
  terms = List.filled_by(weights.size, i => weights[i] * candidate.values[i])
  var score = 0.0, magnitude = 0.0
  for term in terms {
    score += term
    magnitude += term.abs()
  }

  noise = magnitude * F64(terms.size) * F64.epsilon()
  (score - noise, score + noise)
}

// NDCG from its definition, with nothing of the package's. One candidate is only ahead of another
// if there's a line between them that no candidate's bounds straddle.
fn model_quality(weights: [F64], example: Query, cutoff: Int) -> F64 {
  bounds = example.candidates.map(candidate => model_bounds(weights, candidate))
  lines = bounds.map(each => each.0).filter(line => not bounds.any(each => each.0 < line <= each.1))
  ranked = example.candidates.sorted_by(candidate => {
    (lines.count(line => line > model_bounds(weights, candidate).1), candidate.grade)
  })

  ideal = example.candidates.sorted_by(candidate => -Int(candidate.grade))
  var gain = 0.0, ideal_gain = 0.0
  for i in 0..min(cutoff, ranked.size) {
    gain += F64(ranked[i].grade) / F64(i + 2).log2()
    ideal_gain += F64(ideal[i].grade) / F64(i + 2).log2()
  }

  gain / ideal_gain
}

fn expect_true_report(declared: [Signal], examples: [Query], settings: Options, found: Report) {
  for i, signal in declared {
    weight = found.formula.weights[i]
    expect signal.limit != :helpful or weight >= 0.0
    expect signal.limit != :harmful or weight <= 0.0
    expect signal.limit != :frozen or weight.bits() == signal.start.bits()
  }

  held = found.held_out?.outcomes else []
  var training_gain = 0.0
  for example in examples {
    trained = found.training.outcomes.filter(outcome => outcome.query == example.id)
    outcomes = trained + held.filter(outcome => outcome.query == example.id)
    expect outcomes.size + found.skipped.count(id => id == example.id) == 1
    outcome = outcomes.first() else continue

    before = model_quality(declared.map(signal => signal.start), example, settings.cutoff)
    after = model_quality(found.formula.weights, example, settings.cutoff)
    expect (F64(outcome.before) - before).abs() < 1e-8 and (F64(outcome.after) - after).abs() < 1e-8
    expect found.suffered.count(setback => setback.query == example.id)
      == Int(after < before - 1e-8)
    if not trained.is_empty() { training_gain += after - before }
  }

  expect training_gain > -1e-8
  expect found.suffered.map(setback => setback.after - setback.before).is_sorted()
}

test "the report is true, and the limits are kept" (
  small: SmallTable,
  declared: [SmallSignal; 3],
  cutoff: SmallCutoff,
  seed: u64,
) {
  examples = queries_of(small)
  settings = Options { holdout: :percent(40), seed, cutoff }
  if examples.count(example => example.is_informative()) < 2 {
    expect tune(signals_of(declared), examples, settings) fails :too_few_queries
    return
  }

  expect_true_report(
    signals_of(declared),
    examples,
    settings,
    tune(signals_of(declared), examples, settings),
  )
}

data WildRow { grade: u8, values: [F64; 2] }

test "any floats at all are either refused or tuned on" (
  rows: List<List<WildRow>>,
  starts: [F64; 2],
  limits: [Limit; 2],
  cutoff: Cutoff,
  digits: Digits,
) {
  declared = List.filled_by(2, i => Signal { name: "s{i}", start: starts[i], limit: limits[i] })
  examples = List.filled_by(rows.size, i => {
    query("q{i}", rows[i].map(row => (row.grade, row.values.map(value => value))))
  })

  settings = Options { holdout: :percent(0), cutoff, digits, min_gain: 0 }
  found = tune(declared, examples, settings) catch e {
    expect match e {
      :start_out_of_range(_) => not starts.all(start => start.abs() <= 1e100)
      :start_has_wrong_sign(_) => not declared.all(signal => signal.allows(signal.start))
      :value_out_of_range(_, _) =>
        not rows.all(each => each.all(row => row.values.all(value => value.abs() <= 1e100)))
      :too_few_queries => not examples.any(example => example.is_informative())
      :duplicate_signal(_) | :duplicate_query(_) | :wrong_value_count(_) | :unknown_query(_) =>
        false
    }

    return
  }

  expect_true_report(declared, examples, settings, found)
}

test "held-out queries have no say in the weights" (small: SmallTable, declared: [SmallSignal; 3]) {
  examples = queries_of(small).filter(example => example.is_informative())
  if examples.size < 2 { return }
  found = tune(signals_of(declared), examples, Options { holdout: :percent(50) })
  trained =
    examples.filter(example => found.training.outcomes.any(each => each.query == example.id))
  alone = tune(signals_of(declared), trained, Options { holdout: :percent(0) })
  expect alone.formula == found.formula and alone.training == found.training
}

test "the order of the queries and their candidates doesn't matter" (
  small: SmallTable,
  declared: [SmallSignal; 3],
) {
  examples = queries_of(small).filter(example => example.is_informative())
  if examples.size < 2 { return }
  flipped =
    examples.reversed().map(each => Query { ..each, candidates: each.candidates.reversed() })
  expect tune(signals_of(declared), flipped).formula == tune(signals_of(declared), examples).formula
}
