// Ranks a query's candidates by a linear formula, and measures the ranking by normalized discounted
// cumulative gain (NDCG).
import parallel
import ./queries { Query }
import ./scores

// How many of the top places count.
pub type Cutoff = Int where it >= 1

// A query's quality is a whole number of points, so that totals are exact whatever order they're
// added in. A perfect ranking gets this many.
pub const full_points = 1_000_000_000

// NDCG as callers see it, from 0 to 1. One unit is one point.
pub type Quality = Decimal(9)

// What a grade of 1 earns in first place.
const first_place_discount = 1e9

// Returns the positions of the best `cutoff` candidates, best first. Among tied scores the lowest
// grade goes first. Examples often arrive sorted by grade, and if ties kept that order, weights
// that were all zero would look perfect.
pub fn top(weights: [F64], query: Query, cutoff: Cutoff) -> List<Int> {
  scored = query.candidates.map(candidate => scores.score(weights, candidate.values))
  var order = List.filled_by(scored.size, i => i)
  scores.rank(
    edit order,
    at => scored[at],
    (a, b) => query.candidates[a].grade < query.candidates[b].grade,
  )
  order.truncate(cutoff)
  order
}

// Turns the places of one query's candidates into points.
pub type Yardstick { discounts: List<Int>, ideal_gain: Int }

pub fn Yardstick.new(query: Query, cutoff: Cutoff) -> Yardstick {
  discounts = List.filled_by(min(cutoff, query.candidates.size), discount)
  var grades = query.candidates.map(candidate => candidate.grade)
  grades.sort()
  grades.reverse()
  var ideal_gain = 0
  for place, each in discounts { ideal_gain += each * grades[place] }
  Yardstick { discounts, ideal_gain }
}

// Places count from 0.
fn discount(place: Int) -> Int {
  (first_place_discount / F64(place + 2).log2()).round().to_int() else panic("it's at most 1e9")
}

// What a candidate with this grade earns in this place.
pub fn Yardstick.gain(self, grade: u8, place: Int) -> Int {
  if place < @discounts.size { @discounts[place] * grade } else { 0 }
}

// The points of a ranking whose candidates earn `gain` between them.
pub fn Yardstick.points(self, gain: Int) -> Int {
  // If every grade is 0, no ranking could be better.
  if @ideal_gain == 0 { return full_points }
  share = F64(gain) / F64(@ideal_gain)
  (share * F64(full_points)).round().to_int() else panic("the ideal gain is positive")
}

pub fn points(weights: [F64], query: Query, cutoff: Cutoff) -> Int {
  yardstick = Yardstick(query, cutoff)
  var gain = 0
  for place, at in top(weights, query, cutoff) {
    gain += yardstick.gain(query.candidates[at].grade, place)
  }

  yardstick.points(gain)
}

pub fn points_of_each(weights: [F64], queries: [Query], cutoff: Cutoff) -> List<Int> {
  parallel.map(queries, query => points(weights, query, cutoff))
}

pub fn total_points(weights: [F64], queries: [Query], cutoff: Cutoff) -> Int {
  points_of_each(weights, queries, cutoff).sum()
}

pub fn mean(total: Int, query_count: Int) -> Quality {
  require query_count > 0

  Quality.units(total / query_count)
}
