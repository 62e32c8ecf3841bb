// Ranking, NDCG and the best weight from their definitions, slowly. It calls none of the package's
// code.
import ./queries { Candidate, Query }
import ./signals { Limit }

// The least and the most that a score could be, but for rounding.
fn score_bounds(weights: [F64], candidate: Candidate) -> (F64, F64) {
  terms = List.filled_by(weights.size, i => weights[i] * candidate.values[i])
  var score = 0.0, magnitude = 0.0
  for term in terms {
    score += term
    magnitude += term.abs()
  }

  noise = magnitude * F64(terms.size) * F64.epsilon()
  (score - noise, score + noise)
}

// For each candidate, how far down it ranks, and its grade, which settles ties. One candidate is
// only ahead of another if there's a line between them that no candidate's bounds straddle.
pub fn standings(weights: [F64], example: Query) -> List<(Int, u8)> {
  bounds = example.candidates.map(candidate => score_bounds(weights, candidate))
  lines = bounds.map(each => each.0).filter(line => not bounds.any(each => each.0 < line <= each.1))
  List.filled_by(bounds.size, i => {
    (lines.count(line => line > bounds[i].1), example.candidates[i].grade)
  })
}

pub fn quality(weights: [F64], example: Query, cutoff: Int) -> F64 {
  ranked = standings(weights, example).sorted()
  ideal = example.candidates.map(candidate => candidate.grade).sorted().reversed()
  var gain = 0.0, ideal_gain = 0.0
  for i in 0..min(cutoff, ranked.size) {
    gain += F64(ranked[i].1) / F64(i + 2).log2()
    ideal_gain += F64(ideal[i]) / F64(i + 2).log2()
  }

  gain / ideal_gain
}

pub fn mean_quality(weights: [F64], examples: [Query], cutoff: Int) -> F64 {
  var total = 0.0
  for example in examples { total += quality(weights, example, cutoff) }
  total / F64(examples.size)
}

// The weights at which two candidates of different grades would trade places.
fn crossings(weights: [F64], signal: Int, examples: [Query]) -> List<F64> {
  var found = Set<u64>()
  for example in examples {
    for a in example.candidates {
      for b in example.candidates {
        if a.grade <= b.grade { continue }
        var lead = 0.0
        for i, weight in weights {
          if i != signal { lead += weight * (a.values[i] - b.values[i]) }
        }

        found.add((lead / (b.values[signal] - a.values[signal])).bits())
      }
    }
  }

  found.map(bits => F64.from_bits(bits)).filter(at => at.is_finite())
}

// The first number past this distance that has at most so many significant digits.
fn next_readable(distance: F64, digits: Int) -> F64 {
  exponent = distance.log10().floor().to_int_clamped(-400, 400) - digits + 1
  units = (distance / F64.from_decimal(1, exponent)).to_int() else panic("it has few digits")
  F64.from_decimal(units + 1, exponent)
}

// Zero, and a readable weight from each interval between crossings that has room for one.
fn readable_weights(points: [F64], digits: Int) -> List<F64> {
  var found: List<F64> = [0.0]
  for sign in [1.0, -1.0] {
    distances = points.map(at => sign * at).filter(distance => distance > 0.0)
    nearest = distances.min_by(distance => distance) else 1.0
    for distance in distances + [nearest / 10.0] {
      weight = sign * next_readable(distance * (1.0 + 2e-9), digits)
      if points.all(at => (weight - at).abs() > weight.abs() * 2e-9) { found.push(weight) }
    }
  }

  found
}

// The best mean quality that's found by trying each of those weights that the limit allows.
pub fn best_quality(
  weights: [F64],
  signal: Int,
  limit: Limit,
  examples: [Query],
  cutoff: Int,
  digits: Int,
) -> F64 {
  var trial = copy weights, best = 0.0
  for weight in readable_weights(crossings(weights, signal, examples), digits) {
    if (limit == :helpful and weight < 0.0) or (limit == :harmful and weight > 0.0) { continue }
    trial[signal] = weight
    best = max(best, mean_quality(trial, examples, cutoff))
  }

  best
}
