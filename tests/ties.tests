// Checks the reported quality against the plain NDCG of each order that a tie could come out in.
import random
import rankweights { Candidate, Options, Query, Signal, tune }
import /src/helpers { SmallCutoff, frozen_at_1, query }
import /src/model

// Few scores, so that most candidates tie.
type Level = Int where 0 <= it <= 2
data Row { grade: u8, score: Level }
type FewRows = List<Row> where it.size <= 6

// The grades in every order that never puts a lower score first.
fn every_order(rows: [Row]) -> List<List<u8>> {
  if rows.is_empty() { return [[]] }
  var orders = List<List<u8>>()
  for i, row in rows {
    if rows.any(other => other.score > row.score) { continue }
    for rest in every_order(rows[..i] + rows[i + 1..]) { orders.push([row.grade] + rest) }
  }

  orders
}

fn reported_quality(rows: [Row], cutoff: rankweights.Cutoff) -> F64 {
  example = query("q", rows.map(row => (row.grade, List.filled(1, F64(row.score)))))
  declared = [frozen_at_1("score")]
  F64(tune(declared, [example], Options { holdout: :percent(0), cutoff }).training.before)
}

test "a query's quality is the mean of its NDCG over every order of its ties" (
  rows: FewRows,
  cutoff: SmallCutoff,
) {
  if rows.all(row => row.grade == rows[0].grade) { return }
  orders = every_order(rows)
  var total = 0.0
  for grades in orders {
    total += model.dcg(grades, cutoff) / model.dcg(grades.sorted().reversed(), cutoff)
  }

  expect (reported_quality(rows, cutoff) - total / F64(orders.size)).abs() < 2e-9
}

test "a long tie loses nothing to rounding" {
  // The one relevant candidate is as likely to be in any place as in another.
  (size, cutoff) = each((3, 1), (30_000, 10), (30_000, 30_000))
  rows = List.filled_by(size, i => Row { grade: u8(Int(i == 0)), score: 0 })
  expected = model.dcg(List.filled(size, u8(1)), cutoff) / F64(size)
  expect (reported_quality(rows, cutoff) - expected).abs() < 2e-9
}

test "a signal of random numbers shows no gain on held-out queries, and its losses are listed" {
  var rng = random.new(each(u64(1), u64(2), u64(3))), examples = List<Query>()
  for q in 0..400 {
    var rows = List<(u8, List<F64>)>()
    for _ in 0..30 {
      flag = rng.below(2)
      rows.push((u8(flag + rng.below(3)), [F64(flag), rng.float()]))
    }

    examples.push(query("q{q}", rows))
  }

  declared = [frozen_at_1("flag"), Signal { name: "noise" }]
  found = tune(declared, examples, Options { holdout: :percent(50) })
  expect found.held_out is some(side) and (side.after - side.before).abs() < 0.03
  expect found.steps.is_empty() or found.suffered.size > 150
}
