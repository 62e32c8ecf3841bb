// Measures a formula's ranking by NDCG: what its candidates earn, as a share of what they would in
// the best order.
import parallel
import ./earnings { Discount, Earnings }
import ./means { Quality }
import ./queries { Query }
import ./ranking { Cutoff, Worth }
import ./signals { with_weight }

// Turns the places of one query's candidates into points. `ideal` is what the best order earns.
pub type Yardstick { discounts: List<Discount>, ideal: F64 }

pub fn Yardstick.new(query: Query, cutoff: Cutoff) -> Yardstick {
  discounts = earnings.discounts_of(min(cutoff, query.candidates.size))
  var grades = query.candidates.map(candidate => candidate.grade)
  grades.sort()
  grades.reverse()
  var ideal = Earnings {}
  for place, each in discounts { ideal.add(each.times(ranking.worth_of(grades[place]))) }
  Yardstick { discounts, ideal: ideal.to_float() }
}

// What a candidate of this worth earns in this place.
pub fn Yardstick.earnings(self, worth: Worth, place: Int) -> Earnings {
  if place < @discounts.size { @discounts[place].times(worth) } else { Earnings {} }
}

// The points of a ranking whose candidates have `earned` this between them.
pub fn Yardstick.points(self, earned: Earnings) -> Int {
  // If every grade is 0, no ranking could be better.
  if @ideal == 0.0 { return means.full_points }
  share = earned.to_float() / @ideal
  (share * F64(means.full_points)).round().to_int() else panic("the best order earns something")
}

pub fn points(weights: [F64], query: Query, cutoff: Cutoff) -> Int {
  yardstick = Yardstick(query, cutoff)
  var earned = Earnings {}
  for place, entry in ranking.top(weights, query, cutoff) {
    earned.add(yardstick.earnings(entry.worth, place))
  }

  yardstick.points(earned)
}

pub fn total_points(weights: [F64], queries: [Query], cutoff: Cutoff) -> i128 {
  parallel.map(queries, query => i128(points(weights, query, cutoff))).sum()
}

// The total points that the queries get if one weight is changed.
pub fn total_with(
  weights: [F64],
  signal: Int,
  weight: F64,
  queries: [Query],
  cutoff: Cutoff,
) -> i128 {
  total_points(with_weight(weights, signal, weight), queries, cutoff)
}

pub fn quality(weights: [F64], query: Query, cutoff: Cutoff) -> Quality {
  means.mean(points(weights, query, cutoff), 1)
}

pub fn mean_quality(weights: [F64], queries: [Query], cutoff: Cutoff) -> Quality {
  require not queries.is_empty()

  means.mean(total_points(weights, queries, cutoff), queries.size)
}
