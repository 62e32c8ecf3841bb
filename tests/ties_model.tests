// Checks ties against two slow models. The first says what a tie is worth, by listing every order
// that it could come out in. The second says which candidates tie, by ranking with `Formula.score`
// as a report's reader would, and working out what's equal on paper in exact decimals.
import big { Integer }
import random
import rankweights { Candidate, Formula, Options, Query, Signal, tune }
import /src/helpers { SmallAllowance, SmallCutoff, frozen_at_1, query }
import /src/model

// Few scores, so that most candidates tie.
type Level = Int where 0 <= it <= 2
data Row { grade: u8, score: Level }
type FewRows = List<Row> where it.size <= 6

// The grades in every order that never puts a lower score first.
fn every_order(rows: [Row]) -> List<List<u8>> {
  if rows.is_empty() { return [[]] }
  var orders = List<List<u8>>()
  for i, row in rows {
    if rows.any(other => other.score > row.score) { continue }
    for rest in every_order(rows[..i] + rows[i + 1..]) { orders.push([row.grade] + rest) }
  }

  orders
}

fn reported_quality(rows: [Row], cutoff: rankweights.Cutoff) -> F64 {
  example = query("q", rows.map(row => (row.grade, List.filled(1, F64(row.score)))))
  declared = [frozen_at_1("score")]
  F64(tune(declared, [example], Options { holdout: :percent(0), cutoff }).training.before)
}

test "a query's quality is the mean of its NDCG over every order of its ties" (
  rows: FewRows,
  cutoff: SmallCutoff,
) {
  if rows.all(row => row.grade == rows[0].grade) { return }
  orders = every_order(rows)
  var total = 0.0
  for grades in orders {
    total += model.dcg(grades, cutoff) / model.dcg(grades.sorted().reversed(), cutoff)
  }

  expect (reported_quality(rows, cutoff) - total / F64(orders.size)).abs() < 2e-9
}

test "a long tie loses nothing to rounding" {
  // The one relevant candidate is as likely to be in any place as in another.
  (size, cutoff) = each((3, 1), (30_000, 10), (30_000, 30_000))
  rows = List.filled_by(size, i => Row { grade: u8(Int(i == 0)), score: 0 })
  expected = model.dcg(List.filled(size, u8(1)), cutoff) / F64(size)
  expect (reported_quality(rows, cutoff) - expected).abs() < 2e-9
}

// Scores on paper are counted in units of this power of ten.
const least_exponent = -120

// The score if each number is the decimal that it prints as.
fn on_paper(formula: Formula, candidate: Candidate) -> Integer {
  var total = Integer.from_int(0)
  for i, weight in formula.weights {
    (a, a_exponent) = weight.decimal_digits() else panic("it's finite")
    (b, b_exponent) = candidate.values[i].decimal_digits() else panic("it's finite")
    unit = Integer.from_int(10).pow(a_exponent + b_exponent - least_exponent)
    total = total.add(unit.mul_int(a).mul_int(b))
  }

  total
}

// Whether the gap on paper is so small that it could be rounding in the fractions that differ.
fn could_be_rounding(formula: Formula, a: Candidate, b: Candidate, gap: Integer) -> Bool {
  var size = 0.0
  for i, weight in formula.weights {
    (x, y) = (a.values[i], b.values[i])
    if x != y and [weight, x, y].any(number => number != number.round()) {
      size += weight.abs() * (x.abs() + y.abs())
    }
  }

  gap.abs().to_float() is some(units) and units * F64.from_decimal(1, least_exponent) < 4e-16 * size
}

// For each candidate, best first, how many are ahead of it, and its grade. It's none if the numbers
// can't tell whether two are equal on paper, or if no ranking has just the right ties, as when
// another score falls between two that are.
fn standings(formula: Formula, example: Query) -> List<(Int, u8)>? {
  scores = example.candidates.map(each => (formula.score(each.values), on_paper(formula, each)))
  ahead = scores.map(own => scores.count(other => other.0 > own.0 and other.1 != own.1))
  for i, a in scores {
    for j, b in scores {
      if (ahead[i] == ahead[j]) != (a.0 == b.0 or a.1 == b.1) { return none }
      if ahead[i] != ahead[j]
          and could_be_rounding(
            formula,
            example.candidates[i],
            example.candidates[j],
            a.1.sub(b.1),
          ) {
        return none
      }
    }
  }

  List.filled_by(ahead.size, i => (Int(ahead[i]), example.candidates[i].grade)).sorted()
}

fn quality(formula: Formula, example: Query, cutoff: Int) -> F64? {
  model.quality_of(try standings(formula, example), cutoff)
}

fn total_quality(formula: Formula, examples: [Query], cutoff: Int) -> F64? {
  var total = 0.0
  for example in examples { total += try quality(formula, example, cutoff) }
  total
}

fn expect_true_ties(ties: [Int], formula: Formula, example: Query, cutoff: Int) {
  ranked = standings(formula, example) else return
  places = List.filled_by(min(cutoff, ranked.size - 1), place => place)
  expect ties == places.filter(place => ranked[place].0 == ranked[place + 1].0)
}

// Kinds of signal that bring scores close together.
type Kind = flag | tenths | thousandths | one_date | days | microseconds | decayed | nearly_one

fn Kind.draw(self, edit rng: random.Rng) -> F64 {
  match self {
    :flag => F64(rng.below(2))
    :tenths => F64(rng.below(4)) / 10.0
    :thousandths => F64(rng.below(9)) / 1000.0
    :one_date => 1.7e12
    :days => 1.7e12 + F64(rng.below(2)) * 86_400_000.0
    :microseconds => 1.7e15 + F64(rng.below(9))
    :decayed => 0.5.powi(48 + rng.below(8))
    :nearly_one => 1.0 - F64(rng.below(9)) * 0.5.powi(48)
  }
}

test "ranked by its own scores, a formula is as good as the report says, and each move gained" {
  kinds = [each(Kind.all), each(Kind.all), each(Kind.flag, Kind.tenths)]
  var rng = random.new(u64(each(0..4))), examples = List<Query>()
  for q in 0..3 {
    rows = List.filled_by(6, c => (u8(c % 3), kinds.map(kind => kind.draw(edit rng))))
    examples.push(query("q{q}", rows))
  }

  declared = List.filled_by(3, i => {
    Signal { name: "s{i}", start: 1.0, limit: if i + rng.below(3) < 2 { :frozen } else { :free } }
  })

  cutoff = 1 + rng.below(6)
  drop_allowance = SmallAllowance.all.get(rng.below(6)).map(allowance => allowance.amount)
  found = tune(declared, examples, Options { holdout: :percent(0), cutoff, drop_allowance })

  for i, example in examples {
    before = quality(found.start, example, cutoff) else continue
    after = quality(found.formula, example, cutoff) else continue
    outcome = found.training.outcomes[i]
    expect F64(outcome.before).is_near(before, 1e-8) and F64(outcome.after).is_near(after, 1e-8)

    setbacks = found.suffered.filter(setback => setback.query == example.id)
    expect setbacks.size == Int(after < before - 1e-8)
    for setback in setbacks {
      expect_true_ties(setback.ties_before, found.start, example, cutoff)
      expect_true_ties(setback.ties_after, found.formula, example, cutoff)
    }
  }

  var formula = found.start
  at_start = total_quality(formula, examples, cutoff) else return
  if total_quality(found.formula, examples, cutoff) is some(at_end) {
    expect at_end > at_start - 1e-12
  }

  var reached = at_start
  for step in found.steps {
    formula.weights[formula.names.find(step.signal) else panic("it names a signal")] = step.to
    next = total_quality(formula, examples, cutoff) else return
    expect next > reached + 1e-12
    reached = next
  }
}
