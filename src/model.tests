// Ranking and NDCG from their definitions, slowly. It calls none of the package's code.
import ./queries { Candidate, Query }

// The least and the most that a score could be, but for rounding.
fn score_bounds(weights: [F64], candidate: Candidate) -> (F64, F64) {
  terms = List.filled_by(weights.size, i => weights[i] * candidate.values[i])
  var score = 0.0, magnitude = 0.0
  for term in terms {
    score += term
    magnitude += term.abs()
  }

  noise = magnitude * F64(terms.size) * F64.epsilon()
  (score - noise, score + noise)
}

// For each candidate, how far down it ranks, and its grade, which settles ties. One candidate is
// only ahead of another if there's a line between them that no candidate's bounds straddle.
pub fn standings(weights: [F64], example: Query) -> List<(Int, u8)> {
  bounds = example.candidates.map(candidate => score_bounds(weights, candidate))
  lines = bounds.map(each => each.0).filter(line => not bounds.any(each => each.0 < line <= each.1))
  List.filled_by(bounds.size, i => {
    (lines.count(line => line > bounds[i].1), example.candidates[i].grade)
  })
}

pub fn quality(weights: [F64], example: Query, cutoff: Int) -> F64 {
  ranked = standings(weights, example).sorted()
  ideal = example.candidates.map(candidate => candidate.grade).sorted().reversed()
  var gain = 0.0, ideal_gain = 0.0
  for i in 0..min(cutoff, ranked.size) {
    gain += F64(ranked[i].1) / F64(i + 2).log2()
    ideal_gain += F64(ideal[i]) / F64(i + 2).log2()
  }

  gain / ideal_gain
}

pub fn mean_quality(weights: [F64], examples: [Query], cutoff: Int) -> F64 {
  var total = 0.0
  for example in examples { total += quality(weights, example, cutoff) }
  total / F64(examples.size)
}
