// Formulas whose mean qualities are equal count as equal, however each query's is rounded.
import rankweights { Allowance, Options, Quality, Query, Signal, tune }
import /src/helpers {
  SmallCutoff, SmallRows, SmallSignal, SmallTable, allowing, frozen_at_1, queries_of, query, short,
  signals_of,
}

// Whatever one of these gains from a weight, the other loses.
fn mirrored() -> List<Query> {
  [query("x", [(3, [0.0]), (2, [1.0])]), query("y", [(3, [1.0]), (2, [0.0])])]
}

test "a signal that makes no difference to the mean is dropped" {
  report = tune([Signal { name: "b", start: 1.0 }], mirrored(), allowing(each(0, 1)))
  expect report.drops.map(drop => drop.signal) == ["b"] and "{report.formula}" == "0"
  expect short(report.training.before) == "0.9567"
    and report.training.after == report.training.before
  expect report.suffered.map(loss => "{loss.query} {short(loss.before)} {short(loss.after)}")
    == ["y 1.0000 0.9567"]
}

test "a signal that makes no difference to the mean doesn't move" {
  report = tune([Signal { name: "b" }], mirrored(), Options { ..allowing(none), min_gain: 0 })
  expect report.steps.is_empty() and report.suffered.is_empty()
}

test "of two drops that leave the same mean, the one declared last is made" {
  declared = [frozen_at_1("title"), Signal { name: "a" }, Signal { name: "b" }]

  examples = [
    query("x", [(3, [1.0, 0.0, 0.0]), (2, [1.0, 0.0, 1.0])]),
    query("y", [(3, [1.0, 0.0, 1.0]), (2, [1.0, 0.0, 0.0])]),
    query("a1", [(0, [1.0, 0.0, 0.0]), (1, [1.0, 1.0, 0.0])]),
    query("b1", [(0, [1.0, 0.0, 0.0]), (1, [1.0, 0.0, 1.0])]),
  ]

  report = tune(declared, examples, allowing(0.05))
  expect report.drops.map(drop => "{drop.signal} {short(drop.quality)}") == ["b 0.9322"]
  expect report.suffered.is_empty()
}

// A positive weight ranks these grades in the order given, and a negative one in reverse.
fn in_order(id: Str, grades: [u8]) -> Query {
  query(id, List.filled_by(grades.size, i => (grades[i], List.filled(1, F64(-i)))))
}

test "a gain of just min_gain isn't a move, and a cost of just the allowance is a drop" {
  // At a cutoff of 1 they gain 1/3, 1/3, 1/3 and 0 over their ties, or 1/6 three times and 0.
  (low, exact) = each((u8(1), Quality.units(250_000_000)), (u8(2), Quality.units(125_000_000)))
  examples = ["a", "b", "c"].map(id => in_order(id, [3, low])) + [in_order("d", [1, 0, 2])]
  for amount in [exact, exact - 0.000_000_001] {
    moved = tune([Signal { name: "s" }], examples, Options {
      ..allowing(none),
      cutoff: 1,
      min_gain: amount,
    })

    shortened = tune([Signal { name: "s" }], examples, Options { ..allowing(amount), cutoff: 1 })
    expect moved.steps.size == Int(amount < exact) and shortened.drops.size == Int(amount == exact)
  }
}

test "a small real gain still counts among many queries" {
  // The weight only parts the last two candidates, which adds about 1e-10 to the mean.
  rows = List.filled(40, (u8(255), List.filled(1, 2.0))) + [(1, [1.0]), (0, [0.0])]
  slight = query("slight", rows.map(((grade, values)) => (grade, [F64(grade / 255)] + values)))
  idle = List.filled_by(500, i => query("q{i}", [(0, [0.0, 0.0]), (1, [0.0, 0.0])]))
  declared = [frozen_at_1("title"), Signal { name: "s" }]
  report = tune(declared, [slight] + idle, Options { ..allowing(0), cutoff: 42, min_gain: 0 })
  expect report.formula.weights == [1.0, 1.0]
}

// Only one signal sets these candidates apart, and each has each grade in turn, at some scale. So
// the queries' mean quality is the same for every formula.
fn neutral(rows: SmallRows, signal: Int) -> List<Query> {
  List.filled_by(rows.size, turn => {
    query("neutral {signal} {turn}", List.filled_by(rows.size, c => {
      grade = rows[(c + turn) % rows.size].grade * u8(1 + 12 * turn)
      (grade, List.filled_by(3, i => if i == signal { F64(rows[c].values[i]) } else { 0.0 }))
    }))
  })
}

test "queries whose mean is the same for every formula change no move and no drop" (
  small: SmallTable,
  declared: [SmallSignal; 3],
  rows: SmallRows,
  cutoff: SmallCutoff,
  allows_all: Bool,
) {
  examples = queries_of(small) + [query("tied", [(0, [0.0, 0.0, 0.0]), (1, [0.0, 0.0, 0.0])])]
  options = Options { ..allowing(if allows_all { 1 } else { 0 }), cutoff, min_gain: 0 }
  plain = tune(signals_of(declared), examples, options)
  padded = tune(signals_of(declared), examples + [0, 1, 2].flat_map(i => neutral(rows, i)), options)

  expect padded.steps.map(step => (step.signal, step.to))
    == plain.steps.map(step => (step.signal, step.to))
  expect padded.drops.map(drop => drop.signal) == plain.drops.map(drop => drop.signal)
  expect (padded.training.after - padded.training.before).units.sign()
    == (plain.training.after - plain.training.before).units.sign()
}
