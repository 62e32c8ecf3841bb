// Follows one query's quality as one weight moves away from zero and the others stay put.
//
// Each candidate's score is then a straight line, and the ranking only changes where two lines
// cross.
import ./ndcg { Cutoff, Yardstick }
import ./queries { Query }
import ./scores { Score }

pub table Direction | sign: F64 {
  up                | 1.0
  down              | -1.0
}

// A weight keeps this far from a crossing, as a share of its size, since any closer it may be
// rounding that decides who is ahead.
pub const margin = 1e-9

// The quality changes by `points` when the weight is `at` this distance from zero.
pub data Change { at: F64, points: Int }

// The quality before any of the changes, and the changes in order.
pub data Profile { first_points: Int, changes: List<Change> }

// A candidate's score is base + slope * distance.
type Line { base: Score, slope: Score, grade: u8 }

// One line overtakes another. Both are named by their places in the ranking at zero.
type Crossing { at: F64, rising: Int, falling: Int }

pub fn profile(
  weights: [F64],
  signal: Int,
  direction: Direction,
  query: Query,
  cutoff: Cutoff,
) -> Profile {
  yardstick = Yardstick(query, cutoff)
  lines = contenders(ranked_lines(weights, signal, direction, query), cutoff)
  var places = List.filled_by(lines.size, i => i), gain = 0
  for place, line in lines { gain += yardstick.gain(line.grade, place) }
  first_points = yardstick.points(gain)

  // A line's place is the count of lines above it, so crossings at one point can come in any order.
  var changes = List<Change>(), points = first_points
  for crossing in crossings(lines) {
    change = shift(edit places[crossing.rising], -1, lines[crossing.rising].grade, yardstick)
      + shift(edit places[crossing.falling], 1, lines[crossing.falling].grade, yardstick)
    if change == 0 { continue }
    gain += change
    next_points = yardstick.points(gain)
    changes.push(Change { at: crossing.at, points: next_points - points })
    points = next_points
  }

  Profile { first_points, changes }
}

// Moves a candidate, and returns how much more it now earns.
fn shift(edit place: Int, step: Int, grade: u8, yardstick: Yardstick) -> Int {
  before = yardstick.gain(grade, place)
  place += step
  yardstick.gain(grade, place) - before
}

// Returns the lines as they rank just past zero. Lines that only rounding sets apart go lowest
// grade first, as in ndcg.top.
fn ranked_lines(weights: [F64], signal: Int, direction: Direction, query: Query) -> List<Line> {
  var others = copy weights
  others[signal] = 0.0
  var lines = query.candidates.map(candidate => Line {
    base: scores.score(others, candidate.values),
    slope: scores.term(direction.sign * candidate.values[signal], weights.size),
    grade: candidate.grade,
  })

  scores.rank_directly(
    edit lines,
    line => line.base,
    (edit tied) => {
      scores.rank(edit tied, line => line.slope, (a, b) => a.grade < b.grade)
    },
  )

  lines
}

// Drops the lines that can never reach the top, so that their crossings needn't be listed. A line
// never passes one that starts above it and is at least as steep.
fn contenders(ranked: [Line], cutoff: Cutoff) -> List<Line> {
  var kept = List<Line>(), steepest = Heap<F64>()
  for line in ranked {
    if steepest.size < cutoff {
      steepest.push(line.slope.value, is_flatter)
    } else if steepest.peek() is some(flattest) and line.slope.value > flattest {
      _ = steepest.replace_first(line.slope.value, is_flatter)
    } else {
      continue
    }

    kept.push(line)
  }

  kept
}

fn is_flatter(a: F64, b: F64) -> Bool { a < b }

// Returns every crossing, nearest to zero first.
fn crossings(ranked: [Line]) -> List<Crossing> {
  var found = List<Crossing>()
  for rising, lower in ranked {
    for falling, upper in ranked[..rising] {
      if overtakes_at(lower, upper) is some(at) { found.push(Crossing { at, rising, falling }) }
    }
  }

  found.sort_by_int(crossing => distance_key(crossing.at))
  found
}

fn overtakes_at(lower: Line, upper: Line) -> F64? {
  // Slopes that only rounding sets apart are parallel. Otherwise the search would chase their
  // crossing with a weight such as 1e16.
  if not lower.slope.is_above(upper.slope) { return none }

  // Of two lines that are tied at zero the steeper is above already, unless a third line's slope
  // ties with both of theirs.
  lead = upper.base.value - lower.base.value
  if lead <= 0.0 { return none }
  speed = lower.slope.value - upper.slope.value
  at = lead / speed

  // Around the crossing the two are tied, and the lower grade is ahead. If the scores are large
  // beside their difference, that reaches past the margin, so the trade comes early or late.
  noise = upper.base.noise + lower.base.noise + at * (upper.slope.noise + lower.slope.noise)
  reach = noise / speed
  if lower.grade == upper.grade or not (reach > at * margin) { return at }
  if lower.grade > upper.grade { at + reach } else { max(at - reach, 0.0) }
}

// Distances aren't negative, so their bits are in the same order as they are.
pub fn distance_key(distance: F64) -> Int { Int(distance.bits()) }
