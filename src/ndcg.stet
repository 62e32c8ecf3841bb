// Ranks a query's candidates by a linear formula, and measures the ranking by normalized discounted
// cumulative gain (NDCG).
import parallel
import ./queries { Query }
import ./scores { Scored }

// How many of the top places count.
pub type Cutoff = Int where it >= 1

// A query's quality is a whole number of points, so that totals are exact whatever order they're
// added in. A perfect ranking gets this many.
pub const full_points = 1_000_000_000_000_000

// Rounding may move a query's quality by a point or two. So totals count as equal if they're within
// this many points for each query.
pub const slack = 10

// Whether one total of some queries' points is really higher than another.
pub fn beats(total: i128, other: i128, query_count: Int) -> Bool {
  total > other + slack * query_count
}

// Whether two of one query's qualities count as equal.
pub fn are_equal(a: Int, b: Int) -> Bool { (a - b).abs() <= slack }

// NDCG as callers see it, from 0 to 1.
pub type Quality = Decimal(9)

pub const points_per_billionth = 1_000_000

// A discount is a whole number of coarse steps, and first place has this many. What's left over is
// rounded to fine steps, of which a coarse one has as many again.
const first_place_steps = 1e9

// Each number up to 12 divides this, so a half or a third of a discount is exact.
const units_per_step = 27_720

// A candidate's worth is the mean grade of those that it ties with, itself included. Counting that
// in place of its grade gives the mean NDCG over every order of the tie. It's a whole number of
// units, so that gains add up exactly, and a tie within one grade is worth just that grade.
pub type Worth = Int

// Each number up to 40 divides this, so the mean of a tie of that size is exact.
const units_per_grade = 5_342_931_457_063_200

pub fn worth_of(grade: u8) -> Worth { Int(grade) * units_per_grade }

pub fn mean_worth<T>(tied: [T], worth: fn(T) -> Worth) -> Worth {
  require not tied.is_empty()

  var total = i128(0)
  for each in tied { total += worth(each) }
  Int(total / tied.size)
}

// A ranked candidate, which is `at` this position in its query.
pub data Entry { at: Int, worth: Worth, ties_with_next: Bool = false }

// Returns the candidates, best first. A tie is listed lowest grade first.
pub fn ranking(weights: [F64], query: Query) -> List<Entry> {
  scored = query.candidates.map(candidate => scores.score(weights, candidate.values))
  var ranked =
    List.filled_by(scored.size, at => Entry { at, worth: worth_of(query.candidates[at].grade) })
  scores.rank(
    edit ranked,
    weights,
    query.candidates,
    entry => Scored { at: entry.at, score: scored[entry.at] },
    (edit tied) => {
      tied.sort_with((a, b) => a.worth < b.worth)
      worth = mean_worth(tied, entry => entry.worth)
      for edit entry in tied { entry.worth = worth }
      for edit entry in tied[..tied.size - 1] { entry.ties_with_next = true }
    },
  )
  ranked
}

pub fn top(weights: [F64], query: Query, cutoff: Cutoff) -> List<Entry> {
  var ranked = ranking(weights, query)
  ranked.truncate(cutoff)
  ranked
}

// Discounted gain. It's exact, so it takes two numbers to be fine enough without overflowing.
pub data Earnings { coarse: i128 = 0, fine: i128 = 0 }

pub fn Earnings.add(edit self, more: Earnings) {
  @coarse += more.coarse
  @fine += more.fine
}

pub fn Earnings.minus(self, other: Earnings) -> Earnings {
  Earnings { coarse: @coarse - other.coarse, fine: @fine - other.fine }
}

fn Earnings.to_float(self) -> F64 { F64(@coarse) + F64(@fine) / first_place_steps }

type Discount { coarse: Int = 0, fine: Int = 0 }

// Turns the places of one query's candidates into points.
pub type Yardstick { discounts: List<Discount>, ideal_gain: F64 }

pub fn Yardstick.new(query: Query, cutoff: Cutoff) -> Yardstick {
  discounts = discounts_of(min(cutoff, query.candidates.size))
  var grades = query.candidates.map(candidate => candidate.grade)
  grades.sort()
  grades.reverse()
  var ideal_gain = Earnings {}
  for place, each in discounts { ideal_gain.add(each.times(worth_of(grades[place]))) }
  Yardstick { discounts, ideal_gain: ideal_gain.to_float() }
}

fn Discount.times(self, worth: Worth) -> Earnings {
  Earnings { coarse: i128(@coarse) * worth, fine: i128(@fine) * worth }
}

// Place p, counting from 0, is discounted by log2(p + 2). So where p + 2 is the kth power of a
// base, it earns 1/k of what the base's place does. Those shares are kept exact, or else two
// rankings that are equally good could come out a billionth apart.
fn discounts_of(place_count: Size) -> List<Discount> {
  var discounts = List.filled(place_count, Discount {})
  for place in 0..place_count {
    if discounts[place].coarse != 0 { continue }
    base = place + 2
    steps = first_place_steps / F64(base).log2()
    coarse = units_of(steps)
    fine = units_of((steps - steps.round()) * first_place_steps)
    discounts[place] = Discount { coarse, fine }

    var power = base * base, exponent = 2
    while power - 2 < place_count {
      discounts[power - 2] = Discount { coarse: coarse / exponent, fine: fine / exponent }
      power *= base
      exponent += 1
    }
  }

  discounts
}

fn units_of(steps: F64) -> Int {
  (steps.round().to_int() else panic("it's at most 1e9")) * units_per_step
}

// What a candidate of this worth earns in this place.
pub fn Yardstick.gain(self, worth: Worth, place: Int) -> Earnings {
  if place < @discounts.size { @discounts[place].times(worth) } else { Earnings {} }
}

// The points of a ranking whose candidates earn `gain` between them.
pub fn Yardstick.points(self, gain: Earnings) -> Int {
  // If every grade is 0, no ranking could be better.
  if @ideal_gain == 0.0 { return full_points }
  share = gain.to_float() / @ideal_gain
  (share * F64(full_points)).round().to_int() else panic("the ideal gain is positive")
}

pub fn points(weights: [F64], query: Query, cutoff: Cutoff) -> Int {
  yardstick = Yardstick(query, cutoff)
  var gain = Earnings {}
  for place, entry in top(weights, query, cutoff) { gain.add(yardstick.gain(entry.worth, place)) }
  yardstick.points(gain)
}

pub fn total_points(weights: [F64], queries: [Query], cutoff: Cutoff) -> i128 {
  parallel.map(queries, query => i128(points(weights, query, cutoff))).sum()
}

// The total points of this many queries, if their mean quality is `amount`.
pub fn total_of(amount: Quality, query_count: Int) -> i128 {
  i128(amount.units) * points_per_billionth * query_count
}

pub spec fn is_nearest(shown: Quality, total: Int, query_count: Int) -> Bool {
  (shown.units * 1_000_000 * query_count - total).abs() <= 500_010 * query_count
}

// Rounds to the nearest billionth. The slack is added so that totals which count as equal to one
// that's halfway, as a mean of 1/1024 is, are all rounded up.
pub fn mean(total: i128, query_count: Int) -> Quality {
  require query_count > 0

  claim is_nearest(result, total, query_count)

  each_query = total.floor_div(query_count)
  Quality.units(
    Int((each_query + points_per_billionth / 2 + slack).floor_div(points_per_billionth))
  )
}

pub fn quality(weights: [F64], query: Query, cutoff: Cutoff) -> Quality {
  mean(points(weights, query, cutoff), 1)
}

pub fn mean_quality(weights: [F64], queries: [Query], cutoff: Cutoff) -> Quality {
  require not queries.is_empty()

  mean(total_points(weights, queries, cutoff), queries.size)
}
