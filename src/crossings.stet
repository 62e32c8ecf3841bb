// Follows one query's quality as one weight moves away from zero and the others stay put.
//
// Each candidate's score is then a straight line, and the ranking only changes where two lines
// cross.
import ./ndcg { Cutoff, Yardstick }
import ./queries { Query }

pub table Direction | sign: F64 {
  up                | 1.0
  down              | -1.0
}

// The quality changes by `points` when the weight is `at` this distance from zero.
pub data Change { at: F64, points: Int }

// The quality before any of the changes, and the changes in order.
pub data Profile { first_points: Int, changes: List<Change> }

// A candidate's score is base + slope * distance. Rounding may have moved the base by `noise`.
type Line { base: F64, slope: F64, noise: F64, grade: u8 }

// One line overtakes another. Both are named by their places in the ranking at zero.
type Crossing { at: F64, rising: Int, falling: Int }

pub fn profile(
  weights: [F64],
  signal: Int,
  direction: Direction,
  query: Query,
  cutoff: Cutoff,
) -> Profile {
  yardstick = Yardstick(query, cutoff)
  lines = contenders(ranked_lines(weights, signal, direction, query), cutoff)
  var places = List.filled_by(lines.size, i => i), gain = 0
  for place, line in lines { gain += yardstick.gain(line.grade, place) }
  first_points = yardstick.points(gain)

  // A line's place is the count of lines above it, so crossings at one point can come in any order.
  var changes = List<Change>(), points = first_points
  for crossing in crossings(lines) {
    change = shift(edit places[crossing.rising], -1, lines[crossing.rising].grade, yardstick)
      + shift(edit places[crossing.falling], 1, lines[crossing.falling].grade, yardstick)
    if change == 0 { continue }
    gain += change
    next_points = yardstick.points(gain)
    changes.push(Change { at: crossing.at, points: next_points - points })
    points = next_points
  }

  Profile { first_points, changes }
}

// Moves a candidate, and returns how much more it now earns.
fn shift(edit place: Int, step: Int, grade: u8, yardstick: Yardstick) -> Int {
  before = yardstick.gain(grade, place)
  place += step
  yardstick.gain(grade, place) - before
}

// Returns the lines as they rank just past zero. Equal lines go lowest grade first, as in ndcg.top.
fn ranked_lines(weights: [F64], signal: Int, direction: Direction, query: Query) -> List<Line> {
  var lines = query.candidates.map(candidate => {
    var base = 0.0, magnitude = 0.0
    for i, weight in weights {
      if i == signal { continue }
      term = weight * candidate.values[i]
      base += term
      magnitude += term.abs()
    }

    Line {
      base,
      slope: direction.sign * candidate.values[signal],
      noise: magnitude * F64(weights.size) * F64.epsilon(),
      grade: candidate.grade,
    }
  })

  lines.sort_with((a, b) => {
    if a.base != b.base { return a.base > b.base }
    if a.slope != b.slope { return a.slope > b.slope }
    a.grade < b.grade
  })

  lines
}

// Drops the lines that can never reach the top, so that their crossings needn't be listed. A line
// never passes one that starts above it and is at least as steep.
fn contenders(ranked: [Line], cutoff: Cutoff) -> List<Line> {
  var kept = List<Line>(), steepest = Heap<F64>()
  for line in ranked {
    if steepest.size < cutoff {
      steepest.push(line.slope, is_flatter)
    } else if steepest.peek() is some(flattest) and line.slope > flattest {
      _ = steepest.replace_first(line.slope, is_flatter)
    } else {
      continue
    }

    kept.push(line)
  }

  kept
}

fn is_flatter(a: F64, b: F64) -> Bool { a < b }

// Returns every crossing, nearest to zero first.
fn crossings(ranked: [Line]) -> List<Crossing> {
  var found = List<Crossing>()
  for rising, lower in ranked {
    for falling, upper in ranked[..rising] {
      if overtakes_at(lower, upper) is some(at) { found.push(Crossing { at, rising, falling }) }
    }
  }

  found.sort_by_int(crossing => distance_key(crossing.at))
  found
}

// A difference that's only rounding, as between 0.1 + 0.2 and 0.3, counts as none. Otherwise the
// search would chase it with a weight such as 1e-17 or 1e16.
fn overtakes_at(lower: Line, upper: Line) -> F64? {
  speed = lower.slope - upper.slope
  if speed <= (lower.slope.abs() + upper.slope.abs()) * F64.epsilon() { return none }
  gap = upper.base - lower.base
  if gap <= upper.noise + lower.noise { 0.0 } else { gap / speed }
}

// Distances aren't negative, so their bits are in the same order as they are.
pub fn distance_key(distance: F64) -> Int { Int(distance.bits()) }
