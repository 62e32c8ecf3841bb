// Cuts an axis into intervals of even quality, and picks a readable weight from each.
import parallel
import ./axis { Axis }
import ./crossings { Change, Direction, margin }
import ./readable { Digits }
import ./signals { max_magnitude }

// Between these two distances from zero, the queries get this many points in total.
pub data Interval { low: F64, high: F64, points: i128 }

// Cuts one side of zero at every point where some query's quality changes, and at `cuts`.
pub fn along(axis: Axis, direction: Direction, cuts: [F64]) -> List<Interval> {
  profiles = parallel.map(axis.queries, query => {
    crossings.profile(axis.weights, axis.signal, direction, query, axis.cutoff)
  })

  var points = i128(0), changes = List<Change>()
  for profile in take profiles {
    points += profile.first_points
    changes.extend(profile.changes)
  }

  for cut in cuts {
    if direction.sign * cut > 0.0 { changes.push(Change { at: cut.abs(), points: 0 }) }
  }

  parallel.sort_by_int(edit changes, change => crossings.distance_key(change.at))

  var found = List<Interval>(), low = 0.0
  for change in changes {
    if change.at > low { found.push(Interval { low, high: change.at, points }) }
    low = change.at
    points += change.points
  }

  found.push(Interval { low, high: F64.infinity(), points })
  found
}

pub spec fn is_toward(direction: Direction, weight: F64) -> Bool {
  if direction == :up { weight > 0.0 } else { weight < 0.0 }
}

pub fn Interval.readable_weight(self, direction: Direction, digits: Digits) -> F64? {
  distance = try @readable_distance(digits)
  if direction == :up { distance } else { -distance }
}

fn Interval.readable_distance(self, digits: Digits) -> F64? {
  claim if result is some(distance) { distance > 0.0 }

  low = @low * (1.0 + margin)

  // Past the last crossing any weight would do, so it takes one of about that crossing's size.
  end = if @high.is_finite() { @high } else if @low > 0.0 { 4.0 * @low } else { 2.0 }
  high = min(end * (1.0 - margin), max_magnitude)

  // Weights act by their ratios, so the middle of 1 to 10,000 is 100 and not 5,000.
  if low > 0.0 and high > 4.0 * low {
    middle = low.sqrt() * high.sqrt()
    return readable.roundest(middle / 2.0, middle * 2.0, digits)
  }

  readable.roundest(low, high, digits)
}
