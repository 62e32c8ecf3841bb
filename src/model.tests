// Ranking, NDCG and the best weight from their definitions, slowly. It calls none of the package's
// code.
import big { Integer }
import ./queries { Candidate, Query }
import ./signals { Limit }

// The least and the most that a score could be, but for rounding.
fn score_bounds(weights: [F64], candidate: Candidate) -> (F64, F64) {
  terms = List.filled_by(weights.size, i => weights[i] * candidate.values[i])
  var score = 0.0, magnitude = 0.0
  for term in terms {
    score += term
    magnitude += term.abs()
  }

  noise = magnitude * F64(terms.size) * F64.epsilon()
  (score - noise, score + noise)
}

// The exact product, in units of 2^-2400.
fn exact_term(weight: F64, value: F64) -> Integer {
  ((a, a_exponent), (b, b_exponent)) = (weight.frexp(), value.frexp())
  [some(x), some(y)] =
    [a, b].map(part => Integer.from_float(part.ldexp(53))) else panic("it's finite")
  x.mul(y).shl(2400 + a_exponent + b_exponent - 106)
}

// README.md's rule: the terms in which they differ cancel, to within 2^-52 of those that aren't
// whole.
fn is_equal_on_paper(weights: [F64], a: Candidate, b: Candidate) -> Bool {
  var gap = Integer.from_int(0), size = Integer.from_int(0)
  for i, weight in weights {
    if a.values[i] == b.values[i] { continue }
    for value in [a.values[i], -b.values[i]] {
      term = exact_term(weight, value)
      gap = gap.add(term)
      if [weight, value].any(number => number != number.round() or number.abs() > 2.0.powi(53)) {
        size = size.add(term.abs())
      }
    }
  }

  gap.abs().shl(52).compare(size) <= 0
}

fn score(weights: [F64], candidate: Candidate) -> F64 {
  List.filled_by(weights.size, i => weights[i] * candidate.values[i]).sum()
}

fn is_tied(weights: [F64], a: Candidate, b: Candidate) -> Bool {
  score(weights, a) == score(weights, b) or is_equal_on_paper(weights, a, b)
}

// For each candidate, how far down it ranks, and its grade. From the top down, the candidates with
// one score join the tie above them if each is equal on paper to each of its members.
pub fn standings(weights: [F64], example: Query) -> List<(Int, u8)> {
  all = example.candidates
  scores = all.map(candidate => score(weights, candidate))
  order = List.filled_by(all.size, i => i).sorted_by(i => -scores[i])
  var found = all.map(candidate => (0, candidate.grade)), tie = List<Int>(), depth = 0
  for level in order.chunks_by(i => scores[i]) {
    if not level.all(i => tie.all(j => is_equal_on_paper(weights, all[i], all[j]))) {
      tie.clear()
      depth += 1
    }

    tie.extend(level)
    for i in level { found[i].0 = depth }
  }

  found
}

// The discounted cumulative gain of grades in this order, with no ties.
pub fn dcg(grades: [u8], cutoff: Int) -> F64 {
  var total = 0.0
  for i, grade in grades.first_items(cutoff) { total += F64(grade) / F64(i + 2).log2() }
  total
}

pub fn quality(weights: [F64], example: Query, cutoff: Int) -> F64 {
  quality_of(standings(weights, example).sorted(), cutoff)
}

// `ranked` is a query's standings, best first.
pub fn quality_of(ranked: [(Int, u8)], cutoff: Int) -> F64 {
  ideal = ranked.map(each => each.1).sorted().reversed()
  var gain = 0.0, ideal_gain = 0.0
  for i in 0..min(cutoff, ranked.size) {
    tie = ranked.filter(each => each.0 == ranked[i].0)
    gain += F64(tie.sum(each => Int(each.1))) / F64(tie.size) / F64(i + 2).log2()
    ideal_gain += F64(ideal[i]) / F64(i + 2).log2()
  }

  gain / ideal_gain
}

pub fn mean_quality(weights: [F64], examples: [Query], cutoff: Int) -> F64 {
  var total = 0.0
  for example in examples { total += quality(weights, example, cutoff) }
  total / F64(examples.size)
}

// How much higher `a` scores than `b`. Values that they share cancel before anything is rounded.
fn lead(weights: [F64], a: Candidate, b: Candidate) -> F64 {
  var total = 0.0
  for i, weight in weights { total += weight * (a.values[i] - b.values[i]) }
  total
}

fn is_rounding_apart(weights: [F64], a: Candidate, b: Candidate) -> Bool {
  var size = 0.0
  for i, weight in weights {
    if a.values[i] != b.values[i] {
      size += weight.abs() * max(a.values[i].abs(), b.values[i].abs())
    }
  }

  lead(weights, a, b).abs() <= size * 1e-15
}

// A weight is on a crossing if it's within `reach`, which covers the margin and the tie.
data Crossing { at: F64, reach: F64 }

fn crossing_of(others: [F64], signal: Int, a: Candidate, b: Candidate) -> Crossing {
  rate = b.values[signal] - a.values[signal]
  at = lead(others, a, b) / rate
  var there = copy others
  there[signal] = at
  (a_bounds, b_bounds) = (score_bounds(there, a), score_bounds(there, b))
  noise = (a_bounds.1 - a_bounds.0) + (b_bounds.1 - b_bounds.0)
  Crossing { at, reach: at.abs() * 2e-9 + noise / rate.abs() }
}

// Where two candidates of different grades would trade places. Rounding alone would add some near
// 1e-17 and 1e16, where all that a weight could gain is a tie.
fn crossings(weights: [F64], signal: Int, examples: [Query]) -> List<Crossing> {
  var found = List<Crossing>(), others = copy weights
  others[signal] = 0.0
  alone = List.filled_by(weights.size, i => F64(Int(i == signal)))
  for example in examples {
    for a in example.candidates {
      for b in example.candidates {
        if a.grade <= b.grade { continue }
        if is_rounding_apart(others, a, b) or is_rounding_apart(alone, a, b) { continue }
        found.push_unique(crossing_of(others, signal, a, b))
      }
    }
  }

  found.filter(crossing => crossing.reach.is_finite())
}

// The first number past this distance that has at most so many significant digits.
fn next_readable(distance: F64, digits: Int) -> F64 {
  exponent = distance.log10().floor().to_int_clamped(-400, 400) - digits + 1
  units = (distance / F64.from_decimal(1, exponent)).to_int() else panic("it has few digits")
  F64.from_decimal(units + 1, exponent)
}

// Zero, and the next readable weight past each crossing, unless `is_allowed` refuses it.
fn readable_weights(points: [Crossing], digits: Int, is_allowed: fn(F64) -> Bool) -> List<F64> {
  var found: List<F64> = [0.0]
  for sign in [1.0, -1.0] {
    ahead = points.filter(point => sign * point.at > 0.0)
    nearest = ahead.map(point => point.at.abs()).min_by(distance => distance) else 1.0
    for distance in ahead.map(point => point.at.abs() + point.reach) + [nearest / 10.0] {
      weight = sign * next_readable(distance, digits)
      if is_allowed(weight) { found.push(weight) }
    }
  }

  found
}

// A weight has to keep clear of a query's crossings, at `points`, unless that query has the same
// quality there as in its intervals to either side.
fn is_clear_of(
  points: [Crossing],
  weights: [F64],
  signal: Int,
  example: Query,
  cutoff: Int,
) -> Bool {
  weight = weights[signal]
  gaps = points.map(point => (weight - point.at).abs() - point.reach).filter(gap => gap > 0.0)
  if gaps.size == points.size { return true }
  step = min(gaps.min_by(gap => gap) else F64.infinity(), weight.abs()) / 2.0
  [below, at, above] = [-step, 0.0, step].map(offset => {
    var trial = copy weights
    trial[signal] = weight + offset
    quality(trial, example, cutoff)
  }) else panic("there are three offsets")

  below == at and at == above
}

pub fn is_inside_interval(weights: [F64], signal: Int, examples: [Query], cutoff: Int) -> Bool {
  examples.all(example => {
    is_clear_of(crossings(weights, signal, [example]), weights, signal, example, cutoff)
  })
}

// The part of `lead` which is rounded away, as 1e-30 is when it's taken from 0.5.
fn lost_lead(weights: [F64], a: Candidate, b: Candidate) -> F64 {
  var total = 0.0
  for i, weight in weights {
    (x, y) = (a.values[i], b.values[i])
    total += weight * if x.abs() >= y.abs() { (x - (x - y)) - y } else { x - ((x - y) + y) }
  }

  total
}

// Whether rounding ties two candidates whose scores aren't truly equal, or that this signal sets
// apart.
fn is_blurred(weights: [F64], signal: Int, example: Query) -> Bool {
  example.candidates.any(a => example.candidates.any(b => {
    true_lead = lead(weights, a, b) + lost_lead(weights, a, b)
    is_tied(weights, a, b) and (true_lead != 0.0 or a.values[signal] != b.values[signal])
  }))
}

// Whether that happens at about this weight, or within a factor of 20.
fn is_near_blur(weights: [F64], signal: Int, examples: [Query]) -> Bool {
  var trial = copy weights
  for factor in [0.049, 0.21, 1.0, 4.9, 21.0] {
    trial[signal] = weights[signal] * factor
    if examples.any(example => is_blurred(trial, signal, example)) { return true }
  }

  false
}

// The best mean quality that's found by trying each of those weights that the limit allows.
pub fn best_quality(
  weights: [F64],
  signal: Int,
  limit: Limit,
  examples: [Query],
  cutoff: Int,
  digits: Int,
  skips_blur: Bool,
) -> F64 {
  points = crossings(weights, signal, examples)
  own_points = examples.map(example => (example, crossings(weights, signal, [example])))
  allowed = readable_weights(points, digits, weight => {
    var moved = copy weights
    moved[signal] = weight
    own_points.all(((example, own)) => is_clear_of(own, moved, signal, example, cutoff))
  })

  var trial = copy weights, best = 0.0
  for weight in allowed {
    if (limit == :helpful and weight < 0.0) or (limit == :harmful and weight > 0.0) { continue }
    trial[signal] = weight
    reached = mean_quality(trial, examples, cutoff)
    if reached > best and not (skips_blur and is_near_blur(trial, signal, examples)) {
      best = reached
    }
  }

  best
}
