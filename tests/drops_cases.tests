// Worked cases of dropping signals. The title is frozen at 1, and a, b and c start at 0.
import rankweights { Allowance, Options, Quality, Query, Report, Signal, tune }
import /src/helpers { allowing, change, change_of, frozen_at_1, ids, query, short }

// Any signal that's given takes the place of the one with its name.
fn declared(changed: [Signal] = []) -> List<Signal> {
  [frozen_at_1("title")] + ["a", "b", "c"].map(name => {
    changed.first_where(signal => signal.name == name) else Signal { name }
  })
}

// Each query wants a positive weight for the signal that its id starts with.
fn examples(words: Str, signals: Str = "a b c") -> List<Query> {
  ids(words).map(id => {
    relevant = ids(signals).map(name => F64(Int(id.starts_with(name))))
    query(id, [(0, [1.0] + relevant.map(_ => 0.0)), (1, [1.0] + relevant)])
  })
}

fn tuned_on(words: Str, drop_allowance: Allowance?, changed: [Signal] = []) -> Report {
  tune(declared(changed), examples(words), allowing(drop_allowance))
}

fn drops(report: Report) -> List<Text> {
  report.drops.map(drop => "{drop.signal} from {drop.weight}, leaving {short(drop.quality)}")
}

const nine_and_one = "a1 a2 a3 a4 a5 a6 a7 a8 a9 b1"

test "a signal that hardly matters is dropped, and the steps still tell of the tuning" {
  report = tuned_on(nine_and_one, 0.02)
  expect drops(report) == ["b from 1, leaving 0.9815"]
  expect "{report.formula}" == "1 * title + 1 * a"
    and change_of(report.training) == "0.8155 to 0.9815"
  expect report.steps.map(step => (step.signal, step.to)) == [("a", 1.0), ("b", 1.0)]
  expect report.steps == tuned_on(nine_and_one, none).steps and report.converged
}

test "an allowance that covers no drop changes nothing" {
  (report, plain) = (tuned_on(nine_and_one, 0.018), tuned_on(nine_and_one, none))
  expect report.drops.is_empty() and report == plain and "{report}" == "{plain}"
}

const eight_and_two = "a1 a2 a3 a4 a5 a6 a7 a8 b1 c1"

test "of equals, the signal that was declared last goes first" {
  expect drops(tuned_on(eight_and_two, 0.02)) == ["c from 1, leaving 0.9815"]
  expect drops(tuned_on(eight_and_two, 0.04))
    == ["c from 1, leaving 0.9815", "b from 1, leaving 0.9631"]
}

test "the cheapest goes first, and the allowance is for all of the drops together" {
  words = "a1 a2 a3 a4 a5 a6 a7 b1 c1 c2"
  expect drops(tuned_on(words, 0.04)) == ["b from 1, leaving 0.9815"]
  expect drops(tuned_on(words, 0.06)) == ["b from 1, leaving 0.9815", "c from 1, leaving 0.9446"]
}

test "an allowance of 0 drops a signal that makes no difference, unless it's frozen" {
  helpful = tuned_on(nine_and_one, 0, [Signal { name: "c", start: 5.0, limit: :helpful }])
  expect drops(helpful) == ["c from 5, leaving 1.0000"] and helpful.training.after == 1

  frozen = tuned_on(nine_and_one, 0, [Signal { name: "c", start: 5.0, limit: :frozen }])
  expect frozen.drops.is_empty() and frozen.formula.weights == [1.0, 1.0, 1.0, 5.0]
}

test "held-out queries have no say in a drop, and are reported if they suffer from it" {
  options = Options { holdout: :named(ids("b2 b3 b4")), drop_allowance: 0.02 }
  report =
    tune(declared([Signal { name: "b", start: 1.0 }]), examples("{nine_and_one} b2 b3 b4"), options)
  expect drops(report) == ["b from 1, leaving 0.9815"]
  expect change_of(report.training) == "0.8339 to 0.9815"
  expect report.held_out is some(side) and change(side.before, side.after) == "1.0000 to 0.8155"
  expect report.suffered.map(setback => setback.query) == ids("b1 b2 b3 b4")
  expect report.suffered.all(setback => change(setback.before, setback.after) == "1.0000 to 0.8155")
}

test "signals are dropped though tuning didn't converge, and a drop may raise quality" {
  options = Options { ..allowing(0), max_rounds: 0 }
  report = tune(declared([Signal { name: "b", start: -1.0 }]), examples("a1 b1"), options)
  expect report.steps.is_empty() and not report.converged
  expect drops(report) == ["b from -1, leaving 0.8155"]
  expect change_of(report.training) == "0.7232 to 0.8155"
}

test "training quality never ends below the start, whatever the allowance" {
  (a, b) = (Signal { name: "a", start: 1.0 }, Signal { name: "b", start: 1.0 })
  allowance: Allowance = each(0.04, 1)
  undone = ids(if allowance == 1 { "b a" } else { "b" })
  expect tuned_on(nine_and_one, allowance, [a, b])
    == Report { ..tuned_on(nine_and_one, none, [a, b]), undone }

  // Tuning gains just what one drop costs.
  report = tuned_on(eight_and_two, allowance, [a, b])
  expect drops(report) == ["c from 1, leaving 0.9815"]
  expect report.training.after == report.training.before
}

test "the page lists the drops under its table of weights, in order" {
  expect "{tuned_on(nine_and_one, 0.02)}".contains("\nDropped: b.\n")
  expect "{tuned_on(eight_and_two, 0.04)}" == """
    score = 1 * title + 1 * a

    signal  start  tuned
    title       1      1
    a           0      1
    b           0      0
    c           0      0

    Dropped: c, b.

    NDCG      queries  before   after  better  worse
    training       10  0.8155  0.9631       8      0

    No query got worse.
    """
}

fn paragraphs(report: Report) -> List<Text> {
  "{report}".split_text("\n\n").map(paragraph => Text(paragraph))
}

// What the page has between its table of weights and its table of quality.
fn paragraphs_under_weights(report: Report) -> List<Text> {
  all = paragraphs(report)
  copy all[2..(all.find_where(each => each.starts_with("NDCG")) else panic("it's always there"))]
}

test "the page says which signals were kept for the sake of the start" {
  tuned = [Signal { name: "a", start: 1.0 }, Signal { name: "b", start: 1.0 }]
  expect paragraphs_under_weights(tuned_on(nine_and_one, 0.02, tuned))
    == ["Kept, to rank no worse than the start: b."]
  expect paragraphs_under_weights(tuned_on(nine_and_one, 1, tuned))
    == ["Kept, to rank no worse than the start: b, a."]
  expect paragraphs_under_weights(tuned_on(nine_and_one, 0.018, tuned)).is_empty()
  expect paragraphs_under_weights(tuned_on(nine_and_one, none, tuned)).is_empty()
  expect paragraphs_under_weights(tuned_on("a1 b1 b2 b3", 0.2, tuned[1..]))
    == ["Dropped: a.", "Kept, to rank no worse than the start: b."]
}

test "each fold is shortened by the queries that it was tuned on" {
  lists = [ids("a1 a2 a3 a4 b1"), ids("a5 a6 a7 a8 a9 a10 a11 a12 a13 b2")]
  queries = examples("a1 a2 a3 a4 a5 a6 a7 a8 a9 a10 a11 a12 a13 b1 b2")
  report = tune(declared(), queries, Options { ..allowing(0.02), folds: :listed(lists) })
  expect report.drops.is_empty() and "{report.formula}" == "1 * title + 1 * a + 1 * b"

  found = report.cross_validation else panic("folds were given")
  expect found.folds.map(fold => fold.formula.weights[2]) == [0.0, 1.0]
  expect found.weights.filter(range => range.is_unsteady).map(range => range.signal) == ["b"]
  expect change(found.before, found.after) == "0.8155 to 0.9877"
}

test "a dropped or kept name with an operator has no parentheses" {
  signals = [frozen_at_1("title"), Signal { name: "a/b" }, Signal { name: "c-d", start: 1.0 }]
  report = tune(signals, examples("a1 b1 b2 b3", "a b"), allowing(0.2))
  expect "{report.formula}" == "1 * title + 1 * (c-d)"
  expect paragraphs_under_weights(report)
    == ["Dropped: a/b.", "Kept, to rank no worse than the start: c-d."]
}

test "a fold's drop is undone by its own queries, and the report lists only the final formula's" {
  signals = [frozen_at_1("title"), Signal { name: "a" }, Signal { name: "b", start: 1.0 }]
  options = Options { ..allowing(0.2), folds: :listed([ids("a1 a2 b1"), ids("b2")]) }
  report = tune(signals, examples("a1 a2 b1 b2", "a b"), options)
  expect "{report.formula}" == "1 * title + 1 * a"
  expect report.drops.map(drop => drop.signal) == ["b"] and report.undone == ["a"]
  expect change_of(report.training) == "0.9077 to 0.9077"
  expect report.suffered.map(setback => setback.query) == ids("b1 b2")

  found = report.cross_validation else panic("folds were given")
  expect found.folds.map(fold => "{fold.formula}") == ["1 * title + 1 * b", "1 * title + 1 * a"]
  expect change(found.before, found.after) == "0.9077 to 0.8616"
  expect found.suffered.map(loss => loss.query) == ["b2"]
}

test "the page has its paragraphs in order, with drops, a skipped query and folds" {
  signals = [frozen_at_1("title")] + ids("a b").map(name => Signal { name, start: 1.0 })
  options = Options { ..allowing(1), max_rounds: 0, folds: :count(2) }
  report = tune(signals, examples("b1 b2", "a b") + [query("empty", [])], options)
  expect paragraphs(report).map(paragraph => Text(paragraph.lines()[0])) == [
    "score = 1 * title + 1 * b",
    "signal  start  tuned",
    "Dropped: a.",
    "Kept, to rank no worse than the start: b.",
    "NDCG             queries  before   after  better  worse",
    "Tuning ran out of rounds, so more of them might help.",
    "Skipped 1 query whose candidates don't differ in grade.",
    "No query got worse.",
    "Cross-validated gain: 0.0000 (0.0000 to 0.0000), too few queries.",
    "2 folds ran out of rounds.",
    "over the folds  lowest  highest",
  ]
}
