// Ranks a query's candidates by a linear formula, and measures the ranking by normalized discounted
// cumulative gain (NDCG).
import parallel
import ./queries { Query }
import ./scores { Scored }

// How many of the top places count.
pub type Cutoff = Int where it >= 1

// A query's quality is a whole number of points, so that totals are exact whatever order they're
// added in. A perfect ranking gets this many.
pub const full_points = 1_000_000_000

// NDCG as callers see it, from 0 to 1. One unit is one point.
pub type Quality = Decimal(9)

// A discount is rounded to a whole number of steps, and first place has this many.
const first_place_steps = 1e9

// Each number up to 12 divides this, so a half or a third of a discount is exact.
const units_per_step = 27_720

// A candidate's worth is the mean grade of those that it ties with, itself included. Counting that
// in place of its grade gives the mean NDCG over every order of the tie. It's a whole number of
// units, so that gains add up exactly, and a tie within one grade is worth just that grade.
pub type Worth = Int

// Each number up to 40 divides this, so the mean of a tie of that size is exact.
const units_per_grade = 5_342_931_457_063_200

pub fn worth_of(grade: u8) -> Worth { Int(grade) * units_per_grade }

pub fn mean_worth<T>(tied: [T], worth: fn(T) -> Worth) -> Worth {
  require not tied.is_empty()

  var total = i128(0)
  for each in tied { total += worth(each) }
  Int(total / tied.size)
}

// A ranked candidate, which is `at` this position in its query.
pub data Entry { at: Int, worth: Worth, ties_with_next: Bool = false }

// Returns the candidates, best first. A tie is listed lowest grade first.
pub fn ranking(weights: [F64], query: Query) -> List<Entry> {
  scored = query.candidates.map(candidate => scores.score(weights, candidate.values))
  var ranked =
    List.filled_by(scored.size, at => Entry { at, worth: worth_of(query.candidates[at].grade) })
  scores.rank(
    edit ranked,
    weights,
    query.candidates,
    entry => Scored { at: entry.at, score: scored[entry.at] },
    (edit tied) => {
      tied.sort_with((a, b) => a.worth < b.worth)
      worth = mean_worth(tied, entry => entry.worth)
      for edit entry in tied { entry.worth = worth }
      for edit entry in tied[..tied.size - 1] { entry.ties_with_next = true }
    },
  )
  ranked
}

pub fn top(weights: [F64], query: Query, cutoff: Cutoff) -> List<Entry> {
  var ranked = ranking(weights, query)
  ranked.truncate(cutoff)
  ranked
}

// Turns the places of one query's candidates into points.
pub type Yardstick { discounts: List<Int>, ideal_gain: i128 }

pub fn Yardstick.new(query: Query, cutoff: Cutoff) -> Yardstick {
  discounts = discounts_of(min(cutoff, query.candidates.size))
  var grades = query.candidates.map(candidate => candidate.grade)
  grades.sort()
  grades.reverse()
  var ideal_gain = i128(0)
  for place, each in discounts { ideal_gain += i128(each) * worth_of(grades[place]) }
  Yardstick { discounts, ideal_gain }
}

// Place p, counting from 0, is discounted by log2(p + 2). So where p + 2 is the kth power of a
// base, it earns 1/k of what the base's place does. Those shares are kept exact, or else two
// rankings that are equally good could come out a billionth apart.
fn discounts_of(place_count: Size) -> List<Int> {
  var discounts = List.filled(place_count, 0)
  for place in 0..place_count {
    if discounts[place] != 0 { continue }
    base = place + 2
    steps = (first_place_steps / F64(base).log2()).round().to_int() else panic("it's at most 1e9")
    discounts[place] = steps * units_per_step

    var power = base * base, exponent = 2
    while power - 2 < place_count {
      discounts[power - 2] = discounts[place] / exponent
      power *= base
      exponent += 1
    }
  }

  discounts
}

// What a candidate of this worth earns in this place.
pub fn Yardstick.gain(self, worth: Worth, place: Int) -> i128 {
  if place < @discounts.size { i128(@discounts[place]) * worth } else { 0 }
}

// The points of a ranking whose candidates earn `gain` between them.
pub fn Yardstick.points(self, gain: i128) -> Int {
  // If every grade is 0, no ranking could be better.
  if @ideal_gain == 0 { return full_points }
  share = F64(gain) / F64(@ideal_gain)
  (share * F64(full_points)).round().to_int() else panic("the ideal gain is positive")
}

pub fn points(weights: [F64], query: Query, cutoff: Cutoff) -> Int {
  yardstick = Yardstick(query, cutoff)
  var gain = i128(0)
  for place, entry in top(weights, query, cutoff) { gain += yardstick.gain(entry.worth, place) }
  yardstick.points(gain)
}

pub fn points_of_each(weights: [F64], queries: [Query], cutoff: Cutoff) -> List<Int> {
  parallel.map(queries, query => points(weights, query, cutoff))
}

pub fn total_points(weights: [F64], queries: [Query], cutoff: Cutoff) -> Int {
  points_of_each(weights, queries, cutoff).sum()
}

pub fn mean(total: Int, query_count: Int) -> Quality {
  require query_count > 0

  Quality.units(total / query_count)
}
