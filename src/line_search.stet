// Finds the best value for one weight while the others stay put.
import parallel
import ./crossings { Change, Direction }
import ./ndcg { Cutoff }
import ./queries { Query }
import ./readable { Digits }
import ./signals { Limit, max_magnitude }

// A weight, and the total points that the search expects the queries to get with it.
pub data Proposal { weight: F64, points: Int }

// Between these two distances from zero, the queries get this many points in total.
type Interval { low: F64, high: F64, points: Int }

// A weight keeps this far from a crossing, as a share of its size, since any closer it may be
// rounding that decides who is ahead.
const margin = 1e-9

// Returns a readable weight from the best interval that has one. If several are as good, it prefers
// zero, which shortens the formula, and then the smallest move.
pub fn best_weight(
  weights: [F64],
  signal: Int,
  limit: Limit,
  queries: [Query],
  cutoff: Cutoff,
  digits: Digits,
) -> Proposal {
  require limit != :frozen

  claim if limit == :helpful { result.weight >= 0.0 }
  claim if limit == :harmful { result.weight <= 0.0 }

  current = weights[signal]
  var without = copy weights
  without[signal] = 0.0
  var best = Proposal { weight: 0.0, points: ndcg.total_points(without, queries, cutoff) }

  for direction in Direction.all {
    if not may_go(limit, direction) { continue }
    for interval in intervals(weights, signal, direction, queries, cutoff) {
      if interval.points < best.points { continue }
      distance = interval.readable_distance(digits) else continue
      weight = if direction == :up { distance } else { -distance }
      is_nearer = best.weight != 0.0 and (weight - current).abs() < (best.weight - current).abs()
      if interval.points > best.points or is_nearer {
        best = Proposal { weight, points: interval.points }
      }
    }
  }

  best
}

table may_go(limit: Limit, direction: Direction) -> Bool {
  :free or :helpful | :up   => true
  :free or :harmful | :down => true
  _                 | _     => false
}

// Cuts one side of zero at every point where some query's quality changes.
fn intervals(
  weights: [F64],
  signal: Int,
  direction: Direction,
  queries: [Query],
  cutoff: Cutoff,
) -> List<Interval> {
  profiles =
    parallel.map(queries, query => { crossings.profile(weights, signal, direction, query, cutoff) })

  var points = 0, changes = List<Change>()
  for profile in take profiles {
    points += profile.first_points
    changes.extend(profile.changes)
  }

  parallel.sort_by_int(edit changes, change => crossings.distance_key(change.at))

  var found = List<Interval>(), low = 0.0
  for change in changes {
    if change.at > low { found.push(Interval { low, high: change.at, points }) }
    low = change.at
    points += change.points
  }

  found.push(Interval { low, high: F64.infinity(), points })
  found
}

fn Interval.readable_distance(self, digits: Digits) -> F64? {
  claim if result is some(distance) { distance > 0.0 }

  low = @low * (1.0 + margin)

  // Past the last crossing any weight would do, so it takes one of about that crossing's size.
  end = if @high.is_finite() { @high } else if @low > 0.0 { 4.0 * @low } else { 2.0 }
  high = min(end * (1.0 - margin), max_magnitude)

  // Weights act by their ratios, so the middle of 1 to 10,000 is 100 and not 5,000.
  if low > 0.0 and high > 4.0 * low {
    middle = low.sqrt() * high.sqrt()
    return readable.roundest(middle / 2.0, middle * 2.0, digits)
  }

  readable.roundest(low, high, digits)
}
