// Worked cases of ties: what they're worth, how they're reported, and which scores have them.
import random
import rankweights { Cutoff, Options, Query, Report, Signal, tune }
import /src/helpers { change_of, frozen_at_1, nothing_held_out, query, query_a, query_b, title_and }

test "a signal that only breaks ties at random gets no weight" {
  found = tune(title_and(), [query_a(), query_b()], nothing_held_out)
  expect found.formula.weights == [1.0, 0.0] and found.steps.is_empty()
  expect change_of(found.training) == "0.8155 to 0.8155"
}

test "a signal of random numbers shows no gain on held-out queries, and its losses are listed" {
  var rng = random.new(each(u64(1), u64(2), u64(3))), examples = List<Query>()
  for q in 0..400 {
    var rows = List<(u8, List<F64>)>()
    for _ in 0..30 {
      flag = rng.below(2)
      rows.push((u8(flag + rng.below(3)), [F64(flag), rng.float()]))
    }

    examples.push(query("q{q}", rows))
  }

  declared = [frozen_at_1("flag"), Signal { name: "noise" }]
  found = tune(declared, examples, Options { holdout: :percent(50) })
  expect found.held_out is some(side) and (side.after - side.before).abs() < 0.03
  expect found.steps.is_empty() or found.suffered.size > 150
}

test "a query suffers if its tie is broken the wrong way" {
  (cutoff, training, held_out) =
    each((10, "0.8155 to 1.0000", "0.8155 to 0.6309"), (1, "0.5000 to 1.0000", "0.5000 to 0.0000"))
  found = tune(title_and(), [query_a(), query_b()], Options { holdout: :named(["b"]), cutoff })
  expect found.formula.weights[1] > 0.0 and change_of(found.training) == training
  expect found.held_out is some(side) and change_of(side) == held_out
  expect found.suffered.map(setback => setback.query) == ["b"]
}

// The last line of the page, if this query is held out while `a` makes extra positive.
fn setback_line(held: Query, cutoff: Cutoff) -> Text {
  page = "{tune(title_and(), [query_a(), held], Options { holdout: :named([held.id]), cutoff })}"
  page.lines().last() else panic("a page has lines")
}

test "the page joins tied grades with =, and ends a list with it if the tie goes on" {
  expect setback_line(query_b(), 10)
    == "b          held out  0.8155  0.6309  0=1                0 1"
  expect setback_line(query_b(), 1) == "b          held out  0.5000  0.0000  0=                 0"

  mixed = query("m", [
    (3, [2.0, 0.0]),
    (1, [1.0, 9.0]),
    (1, [1.0, 9.0]),
    (2, [0.0, 0.0]),
    (0, [0.0, 0.0]),
  ])
  expect setback_line(mixed, 4).ends_with("  3 1=1 0=           1=1 3 0=")
  expect setback_line(mixed, 5).ends_with("  3 1=1 0=2          1=1 3 0=2")
}

test "zero is judged with the ties that it leaves" {
  extra = Signal { name: "extra", start: 1.0, limit: :helpful }
  found = tune(title_and(extra), [query_b()], nothing_held_out)
  expect found.formula.weights == [1.0, 0.0] and change_of(found.training) == "0.6309 to 0.8155"
}

test "a tie's members below the cutoff count toward its mean, in any order" {
  var rows: List<(u8, List<F64>)> = [
    (1, [2.0, 0.0]),
    (3, [1.0, 0.0]),
    (0, [1.0, 0.0]),
    (0, [1.0, 0.0]),
  ]
  rows.swap(0, each(0..4))
  rows.swap(1, each(1..4))
  found = tune(title_and(), [query("q", rows)], Options { ..nothing_held_out, cutoff: 2 })
  expect change_of(found.training) == "0.4492 to 0.4492"
}

test "a weight doesn't move onto a crossing for its tie, but may start on one" {
  // All three tie when extra is 1, and to either side the relevant one is second.
  meeting = query("q", [(0, [2.0, 0.0]), (1, [1.0, 1.0]), (0, [0.0, 2.0])])
  (start, expected) = each((0.5, "0.6309 to 0.6309"), (1.0, "0.7103 to 0.7103"))
  found = tune(title_and(Signal { name: "extra", start }), [meeting], nothing_held_out)
  expect found.formula.weights == [1.0, start] and found.converged
  expect change_of(found.training) == expected
}

test "breaking a tie within one grade changes nothing" {
  alike = query("alike", [(2, [1.0, 3.0]), (2, [1.0, 2.0]), (2, [1.0, 1.0]), (3, [0.0, 0.0])])
  found = tune(title_and(), [query_a(), alike], Options { holdout: :named(["alike"]) })
  expect found.formula.weights[1] > 0.0 and found.suffered.is_empty()
  expect found.held_out is some(side)
    and change_of(side) == "0.9070 to 0.9070"
    and side.after == side.before
}

test "a query doesn't suffer from a ranking that's just as good" {
  shuffled = query("shuffled", [
    (1, [8.0, -7.0]),
    (2, [7.0, 0.0]),
    (0, [6.0, 0.0]),
    (0, [5.0, 0.0]),
    (0, [4.0, 0.0]),
    (0, [3.0, 0.0]),
    (0, [2.0, 6.0]),
    (3, [1.0, 1.0]),
  ])

  // Its top grades go from 1 2 0 0 0 0 0 to 0 2 0 0 0 0 3.
  options = Options { holdout: :named(["shuffled"]), cutoff: 7 }
  found = tune(title_and(), [query_a(), shuffled], options)
  expect found.formula.weights == [1.0, 1.0] and found.suffered.is_empty()
  expect found.held_out is some(side)
    and change_of(side) == "0.4750 to 0.4750"
    and side.after == side.before
}

// The values are a date in milliseconds, a text score that ranks perfectly, and a misleading flag.
fn dated(id: Str, signal_count: Int = 3) -> Query {
  query(id, List.filled_by(100, i => {
    values = [1.7e12, F64(i) / 1000.0, F64(Int(i >= 80 and i % 2 == 0))]
    (u8(Int(i >= 90)), copy values[..signal_count])
  }))
}

test "beside a date in milliseconds, a perfect ranking is left alone" {
  declared = [frozen_at_1("date"), frozen_at_1("text"), Signal { name: "flag" }]
  report = tune(declared, [dated("q")], nothing_held_out)
  expect change_of(report.training) == "1.0000 to 1.0000" and report.steps.is_empty()

  many = List.filled_by(20, i => dated("q{i}"))
  validated = tune(declared, many, Options { ..nothing_held_out, folds: :count(5) })
  expect validated.cross_validation is some(found)
    and found.estimate.gain == 0
    and found.estimate.verdict == :unclear
}

test "beside a date in milliseconds, the only useful signal isn't dropped" {
  options = Options { ..nothing_held_out, max_rounds: 0, drop_allowance: 0 }
  report =
    tune([frozen_at_1("date"), Signal { name: "text", start: 1.0 }], [dated("q", 2)], options)
  expect change_of(report.training) == "1.0000 to 1.0000" and report.drops.is_empty()
}

test "year-old pages aren't put in the worst order for a tie that they don't have" {
  pages = query("q", [
    (0, [1.0, 0.5.powi(50), 3.0]),
    (2, [1.0, 0.5.powi(52), 2.0]),
    (1, [1.0, 0.5.powi(51), 1.0]),
  ])

  (stars, max_rounds, expected) = each((1.0, 25, "0.6697 to 0.6697"), (0.0, 0, "0.6199 to 0.6199"))
  declared = [
    frozen_at_1("title"),
    Signal { name: "fresh", start: 1.0, limit: :helpful },
    Signal { name: "stars", start: stars, limit: :helpful },
  ]

  report = tune(declared, [pages], Options { ..nothing_held_out, max_rounds })
  expect change_of(report.training) == expected and report.steps.is_empty()
}

test "scores tie if they're equal on paper, or come out the same" {
  on_paper = query("q", [(1, [0.1, 0.2]), (0, [0.3, 0.0])])
  same = query("q", [(1, [1.0, 0.5.powi(60)]), (0, [1.0, 0.5.powi(61)])])
  report = tune([frozen_at_1("a"), frozen_at_1("b")], [each(on_paper, same)], nothing_held_out)
  expect change_of(report.training) == "0.8155 to 0.8155"
}
