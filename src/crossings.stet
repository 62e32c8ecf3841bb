// Follows one query's quality as one weight moves away from zero and the others stay put.
//
// Each candidate's score is then a straight line, and the ranking only changes where two lines
// cross.
import ./ndcg { Cutoff, Yardstick }
import ./queries { Query }
import ./scores { Score }

pub table Direction | sign: F64 {
  up                | 1.0
  down              | -1.0
}

// The quality changes by `points` when the weight is `at` this distance from zero.
pub data Change { at: F64, points: Int }

// The quality before any of the changes, and the changes in order.
pub data Profile { first_points: Int, changes: List<Change> }

// A candidate's score is base + slope * distance.
type Line { base: Score, slope: Score, grade: u8 }

// A line's rivals are the lines of other grades. When the weight is `at` this distance, one more of
// them is above it, or one fewer. The line is named by its place in the ranking at zero.
type Crossing { at: F64, line: Int, step: Int }

// Lines of one grade can trade places without changing the quality, so their order isn't followed.
// The nth best of a grade is behind n of its own, and behind the nth smallest count of rivals.
type Standings {
  // For each line, how many rivals are above it.
  rivals_above: List<Int>,
  // For each grade, those counts for its lines, smallest first.
  by_grade: List<List<Int>>,
}

fn Standings.new(lines: [Line], take rivals_above: List<Int>) -> Standings {
  var by_grade = List<List<Int>>()
  for i, line in lines {
    by_grade.grow_to(Int(line.grade) + 1, [])
    by_grade[line.grade].push(rivals_above[i])
  }

  for edit counts in by_grade { counts.sort() }
  Standings { rivals_above, by_grade }
}

// Follows a crossing, and returns how much more the lines of that grade now earn.
fn Standings.shift(edit self, crossing: Crossing, grade: u8, yardstick: Yardstick) -> Int {
  count = @rivals_above[crossing.line]
  @rivals_above[crossing.line] += crossing.step

  // Of the lines with this count, the last one falls or the first one rises, which keeps the order.
  edit counts = @by_grade[grade]
  nth = if crossing.step > 0 {
    counts.partition_point(each => each <= count) - 1
  } else {
    counts.partition_point(each => each < count)
  }

  counts[nth] += crossing.step
  yardstick.gain(grade, nth + counts[nth]) - yardstick.gain(grade, nth + count)
}

// No weight is taken near a change, so the profile only has one where the quality really differs.
pub fn profile(
  weights: [F64],
  signal: Int,
  direction: Direction,
  query: Query,
  cutoff: Cutoff,
) -> Profile {
  yardstick = Yardstick(query, cutoff)
  lines = contenders(ranked_lines(weights, signal, direction, query), cutoff)
  var gain = 0
  for place, line in lines { gain += yardstick.gain(line.grade, place) }
  first_points = yardstick.points(gain)

  var crossings = List<Crossing>(), rivals_above = List<Int>()
  for place, line in lines {
    // An irrelevant candidate earns nothing in any place.
    rivals_above.push(
      if line.grade == 0 { 0 } else { follow(lines, place, cutoff, edit crossings) }
    )
  }

  crossings.sort_by_int(crossing => distance_key(crossing.at))

  var standings = Standings(lines, rivals_above), changes = List<Change>(), points = first_points
  for together in crossings.chunks_by(crossing => crossing.at) {
    for crossing in together {
      gain += standings.shift(crossing, lines[crossing.line].grade, yardstick)
    }

    next_points = yardstick.points(gain)
    if next_points == points { continue }
    changes.push(Change { at: together[0].at, points: next_points - points })
    points = next_points
  }

  Profile { first_points, changes }
}

// Returns the lines as they rank just past zero. Lines that only rounding sets apart go lowest
// grade first, as in ndcg.top.
fn ranked_lines(weights: [F64], signal: Int, direction: Direction, query: Query) -> List<Line> {
  var others = copy weights
  others[signal] = 0.0
  var lines = query.candidates.map(candidate => Line {
    base: scores.score(others, candidate.values),
    slope: scores.term(direction.sign * candidate.values[signal], weights.size),
    grade: candidate.grade,
  })

  scores.rank_directly(
    edit lines,
    line => line.base,
    (edit tied) => {
      scores.rank(edit tied, line => line.slope, (a, b) => a.grade < b.grade)
    },
  )

  lines
}

// Drops the lines that can never reach the top, so that their crossings needn't be listed. A line
// never passes one that starts above it and is at least as steep.
fn contenders(ranked: [Line], cutoff: Cutoff) -> List<Line> {
  var kept = List<Line>(), steepest = Heap<F64>()
  for line in ranked {
    if keep_best(edit steepest, cutoff, line.slope.value, is_smaller) { kept.push(line) }
  }

  kept
}

// Adds the crossings that can matter to one line, and returns how many rivals it starts behind.
//
// If two signals rise together, every pair of lines crosses, which is too many to list. But a line
// is out of the top while it has `cutoff` rivals still to pass, and once that many have passed it.
// So its earlier rises count as made from the start, and its later falls are left out.
fn follow(ranked: [Line], place: Int, cutoff: Cutoff, edit found: List<Crossing>) -> Int {
  line = ranked[place]
  var never_passed = 0, last_rises = Heap<F64>(), first_falls = Heap<F64>()
  for upper in ranked[..place] {
    if upper.grade == line.grade { continue }
    match overtakes_at(line, upper) {
      some(at) => _ = keep_best(edit last_rises, cutoff, at, is_smaller)
      none => never_passed += 1
    }
  }

  for lower in ranked[place + 1..] {
    if lower.grade == line.grade { continue }
    at = overtakes_at(lower, line) else continue
    _ = keep_best(edit first_falls, cutoff, at, is_larger)
  }

  for at in last_rises.unordered() { found.push(Crossing { at, line: place, step: -1 }) }
  for at in first_falls.unordered() { found.push(Crossing { at, line: place, step: 1 }) }
  never_passed + last_rises.size
}

// Keeps the best `count` of the numbers that are offered, and returns whether this is one so far.
fn keep_best(
  edit best: Heap<F64>,
  count: Cutoff,
  number: F64,
  is_worse: fn(F64, F64) -> Bool,
) -> Bool {
  if best.size < count {
    best.push(number, is_worse)
  } else if best.peek() is some(worst) and is_worse(worst, number) {
    best.replace_first(number, is_worse)
  } else {
    return false
  }

  true
}

fn is_smaller(a: F64, b: F64) -> Bool { a < b }
fn is_larger(a: F64, b: F64) -> Bool { a > b }

fn overtakes_at(lower: Line, upper: Line) -> F64? {
  // Slopes that only rounding sets apart are parallel. Otherwise the search would chase their
  // crossing with a weight such as 1e16.
  if not lower.slope.is_above(upper.slope) { return none }

  // Of two lines that are tied at zero the steeper is above already, unless a third line's slope
  // ties with both of theirs.
  if lower.base.value >= upper.base.value { return none }

  // Around the crossing the two are tied, and the lower grade is ahead. So a better line passes
  // where the tie ends, and a worse one where it begins. Where many lines meet, that puts every
  // loss before every gain, however their crossings are rounded.
  if lower.grade > upper.grade {
    (upper.base.highest() - lower.base.lowest()) / (lower.slope.lowest() - upper.slope.highest())
  } else {
    lead = max(upper.base.lowest() - lower.base.highest(), 0.0)
    lead / (lower.slope.highest() - upper.slope.lowest())
  }
}

// Distances aren't negative, so their bits are in the same order as they are.
pub fn distance_key(distance: F64) -> Int { Int(distance.bits()) }
