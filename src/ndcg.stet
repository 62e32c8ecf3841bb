// Ranks a query's candidates by a linear formula, and measures the ranking by normalized discounted
// cumulative gain (NDCG).
import parallel
import ./queries { Query }
import ./scores

// How many of the top places count.
pub type Cutoff = Int where it >= 1

// A query's quality is a whole number of points, so that totals are exact whatever order they're
// added in. A perfect ranking gets this many.
pub const full_points = 1_000_000_000

// NDCG as callers see it, from 0 to 1. One unit is one point.
pub type Quality = Decimal(9)

// What a grade of 1 earns in first place.
const first_place_discount = 1e9

// A candidate's worth is the mean grade of those that it ties with, itself included. Counting that
// in place of its grade gives the mean NDCG over every order of the tie. It's a whole number of
// units, so that gains add up exactly, and a tie within one grade is worth just that grade.
pub type Worth = Int

const units_per_grade = 1 << 52

pub fn worth_of(grade: u8) -> Worth { Int(grade) * units_per_grade }

pub fn mean_worth<T>(tied: [T], worth: fn(T) -> Worth) -> Worth {
  require not tied.is_empty()

  var total = i128(0)
  for each in tied { total += worth(each) }
  Int(total / tied.size)
}

// A ranked candidate, which is `at` this position in its query.
pub data Entry { at: Int, worth: Worth, ties_with_next: Bool = false }

// Returns the candidates, best first. A tie is listed lowest grade first.
pub fn ranking(weights: [F64], query: Query) -> List<Entry> {
  scored = query.candidates.map(candidate => scores.score(weights, candidate.values))
  var ranked =
    List.filled_by(scored.size, at => Entry { at, worth: worth_of(query.candidates[at].grade) })
  scores.rank(
    edit ranked,
    entry => scored[entry.at],
    (edit tied) => {
      tied.sort_with((a, b) => a.worth < b.worth)
      worth = mean_worth(tied, entry => entry.worth)
      for edit entry in tied { entry.worth = worth }
      for edit entry in tied[..tied.size - 1] { entry.ties_with_next = true }
    },
  )
  ranked
}

pub fn top(weights: [F64], query: Query, cutoff: Cutoff) -> List<Entry> {
  var ranked = ranking(weights, query)
  ranked.truncate(cutoff)
  ranked
}

// Turns the places of one query's candidates into points.
pub type Yardstick { discounts: List<Int>, ideal_gain: i128 }

pub fn Yardstick.new(query: Query, cutoff: Cutoff) -> Yardstick {
  discounts = List.filled_by(min(cutoff, query.candidates.size), discount)
  var grades = query.candidates.map(candidate => candidate.grade)
  grades.sort()
  grades.reverse()
  var ideal_gain = i128(0)
  for place, each in discounts { ideal_gain += i128(each) * worth_of(grades[place]) }
  Yardstick { discounts, ideal_gain }
}

// Places count from 0.
fn discount(place: Int) -> Int {
  (first_place_discount / F64(place + 2).log2()).round().to_int() else panic("it's at most 1e9")
}

// What a candidate of this worth earns in this place.
pub fn Yardstick.gain(self, worth: Worth, place: Int) -> i128 {
  if place < @discounts.size { i128(@discounts[place]) * worth } else { 0 }
}

// The points of a ranking whose candidates earn `gain` between them.
pub fn Yardstick.points(self, gain: i128) -> Int {
  // If every grade is 0, no ranking could be better.
  if @ideal_gain == 0 { return full_points }
  share = F64(gain) / F64(@ideal_gain)
  (share * F64(full_points)).round().to_int() else panic("the ideal gain is positive")
}

pub fn points(weights: [F64], query: Query, cutoff: Cutoff) -> Int {
  yardstick = Yardstick(query, cutoff)
  var gain = i128(0)
  for place, entry in top(weights, query, cutoff) { gain += yardstick.gain(entry.worth, place) }
  yardstick.points(gain)
}

pub fn points_of_each(weights: [F64], queries: [Query], cutoff: Cutoff) -> List<Int> {
  parallel.map(queries, query => points(weights, query, cutoff))
}

pub fn total_points(weights: [F64], queries: [Query], cutoff: Cutoff) -> Int {
  points_of_each(weights, queries, cutoff).sum()
}

pub fn mean(total: Int, query_count: Int) -> Quality {
  require query_count > 0

  Quality.units(total / query_count)
}
