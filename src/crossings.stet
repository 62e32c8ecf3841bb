// Follows one query's quality as one weight moves away from zero and the others stay put.
//
// Each candidate's score is then a straight line, and the ranking only changes where two lines
// cross.
import ./ndcg { Cutoff, Yardstick }
import ./queries { Query }
import ./scores { Score }

pub table Direction | sign: F64 {
  up                | 1.0
  down              | -1.0
}

// The quality changes by `points` when the weight is `at` this distance from zero.
pub data Change { at: F64, points: Int }

// The quality before any of the changes, and the changes in order.
pub data Profile { first_points: Int, changes: List<Change> }

// A candidate's score is base + slope * distance.
type Line { base: Score, slope: Score, grade: u8 }

// A line's rivals are the lines of other grades. When the weight is `at` this distance, one more of
// them is above it, or one fewer. The line is named by its place in the ranking at zero.
type Crossing { at: F64, line: Int, step: Int }

// Lines of one grade can trade places without changing the quality, so their order isn't followed.
// The nth best of a grade is behind n of its own, and behind the nth smallest count of rivals.
type Standings {
  // For each line, how many rivals are above it.
  rivals_above: List<Int>,
  // For each grade, those counts for its lines, smallest first.
  by_grade: List<List<Int>>,
}

fn Standings.new(ranked: [Line]) -> Standings {
  var rivals_above = List<Int>(), by_grade = List<List<Int>>()
  for place, line in ranked {
    by_grade.grow_to(Int(line.grade) + 1, [])
    count = place - by_grade[line.grade].size
    rivals_above.push(count)
    by_grade[line.grade].push(count)
  }

  Standings { rivals_above, by_grade }
}

// Follows a crossing, and returns how much more the lines of that grade now earn.
fn Standings.shift(edit self, crossing: Crossing, grade: u8, yardstick: Yardstick) -> Int {
  count = @rivals_above[crossing.line]
  @rivals_above[crossing.line] += crossing.step

  // Of the lines with this count, the last one falls or the first one rises, which keeps the order.
  edit counts = @by_grade[grade]
  nth = if crossing.step > 0 {
    counts.partition_point(each => each <= count) - 1
  } else {
    counts.partition_point(each => each < count)
  }

  counts[nth] += crossing.step
  yardstick.gain(grade, nth + counts[nth]) - yardstick.gain(grade, nth + count)
}

// No weight is taken near a change, so the profile only has one where the quality really differs.
pub fn profile(
  weights: [F64],
  signal: Int,
  direction: Direction,
  query: Query,
  cutoff: Cutoff,
) -> Profile {
  yardstick = Yardstick(query, cutoff)
  lines = contenders(ranked_lines(weights, signal, direction, query), cutoff)
  var standings = Standings(lines), gain = 0
  for place, line in lines { gain += yardstick.gain(line.grade, place) }
  first_points = yardstick.points(gain)

  var changes = List<Change>(), points = first_points
  all = crossings(lines)
  for together in all.chunks_by(crossing => crossing.at) {
    for crossing in together {
      gain += standings.shift(crossing, lines[crossing.line].grade, yardstick)
    }

    next_points = yardstick.points(gain)
    if next_points == points { continue }
    changes.push(Change { at: together[0].at, points: next_points - points })
    points = next_points
  }

  Profile { first_points, changes }
}

// Returns the lines as they rank just past zero. Lines that only rounding sets apart go lowest
// grade first, as in ndcg.top.
fn ranked_lines(weights: [F64], signal: Int, direction: Direction, query: Query) -> List<Line> {
  var others = copy weights
  others[signal] = 0.0
  var lines = query.candidates.map(candidate => Line {
    base: scores.score(others, candidate.values),
    slope: scores.term(direction.sign * candidate.values[signal], weights.size),
    grade: candidate.grade,
  })

  scores.rank_directly(
    edit lines,
    line => line.base,
    (edit tied) => {
      scores.rank(edit tied, line => line.slope, (a, b) => a.grade < b.grade)
    },
  )

  lines
}

// Drops the lines that can never reach the top, so that their crossings needn't be listed. A line
// never passes one that starts above it and is at least as steep.
fn contenders(ranked: [Line], cutoff: Cutoff) -> List<Line> {
  var kept = List<Line>(), steepest = Heap<F64>()
  for line in ranked {
    if steepest.size < cutoff {
      steepest.push(line.slope.value, is_flatter)
    } else if steepest.peek() is some(flattest) and line.slope.value > flattest {
      _ = steepest.replace_first(line.slope.value, is_flatter)
    } else {
      continue
    }

    kept.push(line)
  }

  kept
}

fn is_flatter(a: F64, b: F64) -> Bool { a < b }

// Returns every crossing of two rivals, once for each of them, nearest to zero first.
fn crossings(ranked: [Line]) -> List<Crossing> {
  var found = List<Crossing>()
  for rising, lower in ranked {
    for falling, upper in ranked[..rising] {
      if lower.grade == upper.grade { continue }
      at = overtakes_at(lower, upper) else continue
      found.push(Crossing { at, line: rising, step: -1 })
      found.push(Crossing { at, line: falling, step: 1 })
    }
  }

  found.sort_by_int(crossing => distance_key(crossing.at))
  found
}

fn overtakes_at(lower: Line, upper: Line) -> F64? {
  // Slopes that only rounding sets apart are parallel. Otherwise the search would chase their
  // crossing with a weight such as 1e16.
  if not lower.slope.is_above(upper.slope) { return none }

  // Of two lines that are tied at zero the steeper is above already, unless a third line's slope
  // ties with both of theirs.
  if lower.base.value >= upper.base.value { return none }

  // Around the crossing the two are tied, and the lower grade is ahead. So a better line passes
  // where the tie ends, and a worse one where it begins. Where many lines meet, that puts every
  // loss before every gain, however their crossings are rounded.
  if lower.grade > upper.grade {
    (upper.base.highest() - lower.base.lowest()) / (lower.slope.lowest() - upper.slope.highest())
  } else {
    lead = max(upper.base.lowest() - lower.base.highest(), 0.0)
    lead / (lower.slope.highest() - upper.slope.lowest())
  }
}

// Distances aren't negative, so their bits are in the same order as they are.
pub fn distance_key(distance: F64) -> Int { Int(distance.bits()) }
