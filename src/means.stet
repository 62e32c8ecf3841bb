// Compares mean qualities, and rounds them for the report.

// A query's quality is a whole number of points, so that totals are exact whatever order they're
// added in. A perfect ranking gets this many.
pub const full_points = 1_000_000_000_000_000

// Rounding may move a query's quality by a point or two. So totals count as equal if they're within
// this many points for each query.
pub const slack = 10

// Whether one total of some queries' points is really higher than another.
pub fn beats(total: i128, other: i128, query_count: Int) -> Bool {
  total > other + slack * query_count
}

// Whether two of one query's qualities count as equal.
pub fn are_equal(a: Int, b: Int) -> Bool { (a - b).abs() <= slack }

// NDCG as callers see it, from 0 to 1.
pub type Quality = Decimal(9)

pub const points_per_billionth = 1_000_000

// The total points of this many queries, if their mean quality is `amount`.
pub fn total_of(amount: Quality, query_count: Int) -> i128 {
  i128(amount.units) * points_per_billionth * query_count
}

// The mean that's shown is within 500_010 points of the true one. That's half a billionth, or
// 500_000 points, and the slack of 10 that `mean` adds before it rounds. The numbers are written
// out so that a slip in a constant above can't change the claim too.
pub spec fn is_nearest(shown: Quality, total: Int, query_count: Int) -> Bool {
  (shown.units * 1_000_000 * query_count - total).abs() <= 500_010 * query_count
}

// Rounds to the nearest billionth. The slack is added so that totals which count as equal to one
// that's halfway, as a mean of 1/1024 is, are all rounded up.
pub fn mean(total: i128, query_count: Int) -> Quality {
  require query_count > 0

  claim is_nearest(result, total, query_count)

  each_query = total.floor_div(query_count)
  Quality.units(
    Int((each_query + points_per_billionth / 2 + slack).floor_div(points_per_billionth))
  )
}
