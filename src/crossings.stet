// Follows one query's quality as one weight moves away from zero and the others stay put.
//
// Each candidate's score is then a straight line, and the ranking only changes where two lines
// cross.
import ./earnings { Earnings }
import ./means
import ./ndcg { Yardstick }
import ./queries { Query }
import ./ranking { Cutoff, Worth }
import ./readable
import ./scores { Gap, Score, Scored }
import ./signals { with_weight }

pub table Direction | sign: F64 {
  up                | 1.0
  down              | -1.0
}

// A weight keeps this far from a change, as a share of its size, since any closer it may be
// rounding that decides who is ahead.
pub const margin = 1e-9

// The quality changes by `points` when the weight is `at` this distance from zero.
pub data Change { at: F64, points: Int }

// The quality before any of the changes, and the changes in order.
pub data Profile { first_points: Int, changes: List<Change> }

// A candidate's score is base + slope * distance. Lines that tie at every distance share a worth.
type Line { candidate: Int, base: Score, slope: Score, worth: Worth }

// A line's rivals are the lines of another worth. When the weight is `at` this distance, one more
// of them is above it, or one fewer. The line is named by its place in the ranking at zero.
type Crossing { at: F64, line: Int, more_above: Int }

// Lines of one worth can trade places without changing the quality, so their order isn't followed.
// The nth best of them is behind n of its own, and behind the nth smallest count of rivals.
type Standings {
  // For each line, how many rivals are above it.
  rivals_above: List<Int>,
  // For each worth, those counts for its lines, smallest first.
  by_worth: Map<Worth, List<Int>>,
}

fn Standings.new(lines: [Line], take rivals_above: List<Int>) -> Standings {
  var by_worth = Map<Worth, List<Int>>()
  for i, line in lines { by_worth.get_or_insert(line.worth, []).push(rivals_above[i]) }
  for _, edit counts in by_worth { counts.sort() }
  Standings { rivals_above, by_worth }
}

// Follows a crossing, and returns how much more the lines of that worth now earn.
fn Standings.shift(edit self, crossing: Crossing, worth: Worth, yardstick: Yardstick) -> Earnings {
  count = @rivals_above[crossing.line]
  @rivals_above[crossing.line] += crossing.more_above

  // Of the lines with this count, the last one falls or the first one rises, which keeps the order.
  edit counts = @by_worth.get(worth) else panic("every line's worth is listed")
  nth = if crossing.more_above > 0 {
    counts.partition_point(each => each <= count) - 1
  } else {
    counts.partition_point(each => each < count)
  }

  counts[nth] += crossing.more_above
  yardstick.earnings(worth, nth + counts[nth]).minus(yardstick.earnings(worth, nth + count))
}

// No weight is taken near a change, so the profile only has one where the quality really differs.
pub fn profile(
  weights: [F64],
  signal: Int,
  direction: Direction,
  query: Query,
  cutoff: Cutoff,
) -> Profile {
  yardstick = Yardstick(query, cutoff)
  others = with_weight(weights, signal, 0.0)
  lines = contenders(ranked_lines(others, signal, direction, query), cutoff)
  var earned = Earnings {}
  for place, line in lines { earned.add(yardstick.earnings(line.worth, place)) }
  first_points = yardstick.points(earned)

  var crossings = List<Crossing>(), rivals_above = List<Int>()
  for place, line in lines {
    // An irrelevant candidate earns nothing in any place.
    rivals_above.push(
      if line.worth == 0 { 0 } else { follow(lines, place, others, query, cutoff, edit crossings) }
    )
  }

  crossings.sort_by_int(crossing => distance_key(crossing.at))

  var standings = Standings(lines, rivals_above), changes = List<Change>(), points = first_points
  for together in crossings.chunks_by(crossing => crossing.at) {
    earned_before = earned
    for crossing in together {
      earned.add(standings.shift(crossing, lines[crossing.line].worth, yardstick))
    }

    if earned == earned_before { continue }
    next_points = yardstick.points(earned)
    if means.are_equal(next_points, points) { continue }
    changes.push(Change { at: together[0].at, points: next_points - points })
    points = next_points
  }

  found = Profile { first_points, changes }
  found.without_idle_meetings(distance => {
    trial = with_weight(weights, signal, direction.sign * distance)
    if has_meeting(trial, signal, query) { ndcg.points(trial, query, cutoff) } else { none }
  })
}

// Where many lines meet, their losses and gains may cancel. If their tie is as good as the ranking
// to either side, nothing changes there, and it may hold the only readable weight of an interval.
// `tied_points` is none at a distance that misses the tie, as a decimal may if they meet at 13/15.
fn Profile.without_idle_meetings(self, tied_points: fn(F64) -> Int?) -> Profile {
  var changes = List<Change>(), points = @first_points, rest = @changes[..]
  while rest.first() is some(first) {
    decreases rest.size

    count = rest.find_where(change => change.at > first.at * (1.0 + margin)) else rest.size
    meeting = rest[..count]
    rest = rest[count..]
    net = meeting.sum(change => change.points)
    points += net
    is_idle = means.are_equal(points, points - net)
      and meeting[count - 1].at.is_finite()
      and readable.roundest(first.at, meeting[count - 1].at, 15) is some(distance)
      and tied_points(distance) is some(tied)
      and means.are_equal(tied, points)
    if not is_idle { changes.extend(meeting) }
  }

  Profile { first_points: @first_points, changes }
}

// Whether a weight is on a crossing whose tie changes the quality. The profile needn't have a
// change there, since the rankings to either side may be as good as each other.
pub fn is_on_crossing(weights: [F64], signal: Int, query: Query, cutoff: Cutoff) -> Bool {
  if not has_meeting(weights, signal, query) { return false }
  direction = if weights[signal] > 0.0 { Direction.up } else { :down }
  found = profile(weights, signal, direction, query, cutoff)
  passed = found.changes.filter(change => change.at < weights[signal].abs())
  promised = found.first_points + passed.sum(change => change.points)
  not means.are_equal(ndcg.points(weights, query, cutoff), promised)
}

// Whether two candidates tie because they cross at this weight, and not just through rounding.
fn has_meeting(weights: [F64], signal: Int, query: Query) -> Bool {
  ranked = ranking.best_first(weights, query)
  for place, entry in ranked {
    if not entry.ties_with_next { continue }
    a = query.candidates[entry.at].values
    b = query.candidates[ranked[place + 1].at].values
    lead = rounded_lead(weights, signal, a, b)
    made_up = weights[signal] * (b[signal] - a[signal])
    if (lead - made_up).abs() < margin * made_up.abs() { return true }
  }

  false
}

// How much higher the values `a` score than `b` without this signal. Large values that the two
// share cancel before anything is rounded.
//
// `scores.lead` won't do here, since it doesn't round its terms, and so keeps the error in a weight
// such as 0.1. Where large terms cancel, as 0.1 * 3e9 and 0.3 * 1e9 do, that's more than the
// margin. And its whole Gap would take in the ties that only rounding makes.
fn rounded_lead(weights: [F64], signal: Int, a: [F64], b: [F64]) -> F64 {
  var lead = 0.0
  for i, weight in weights {
    if i != signal { lead += weight * (a[i] - b[i]) }
  }

  lead
}

// Returns the lines as they rank just past zero, with ties as in ranking.top. `others` are the
// weights with this signal's at zero.
fn ranked_lines(others: [F64], signal: Int, direction: Direction, query: Query) -> List<Line> {
  var lines = List.filled_by(query.candidates.size, at => {
    candidate = query.candidates[at]
    Line {
      candidate: at,
      base: scores.score(others, candidate.values),
      slope: scores.term(direction.sign * candidate.values[signal], others.size),
      worth: ranking.worth_of(candidate.grade),
    }
  })

  alone = List.filled_by(others.size, i => if i == signal { direction.sign } else { 0.0 })
  scores.rank(edit lines, others, query.candidates, base_of, (edit level) => {
    scores.rank(edit level, alone, query.candidates, slope_of, share_worth)
  })

  lines
}

fn base_of(line: Line) -> Scored { Scored { at: line.candidate, score: line.base } }
fn slope_of(line: Line) -> Scored { Scored { at: line.candidate, score: line.slope } }

fn share_worth(edit twins: [Line]) {
  worth = ranking.mean_worth(twins, line => line.worth)
  for edit line in twins { line.worth = worth }
}

// Drops the lines that can never reach the top, so that their crossings needn't be listed. A line
// never passes one that starts above it and is at least as steep.
fn contenders(ranked: [Line], cutoff: Cutoff) -> List<Line> {
  var kept = List<Line>(), steepest = Heap<F64>()
  for line in ranked {
    if keep_best(edit steepest, cutoff, line.slope.value, is_smaller) { kept.push(line) }
  }

  kept
}

// Adds the crossings that can matter to one line, and returns how many rivals it starts behind.
//
// If two signals rise together, every pair of lines crosses, which is too many to list. But a line
// is out of the top while it has `cutoff` rivals still to pass, and once that many have passed it.
// So its earlier rises count as made from the start, and its later falls are left out.
fn follow(
  ranked: [Line],
  place: Int,
  others: [F64],
  query: Query,
  cutoff: Cutoff,
  edit found: List<Crossing>,
) -> Int {
  line = ranked[place]
  var never_passed = 0, last_rises = Heap<F64>(), first_falls = Heap<F64>()
  for upper in ranked[..place] {
    if upper.worth == line.worth { continue }
    match overtakes_at(line, upper, others, query) {
      some(at) => _ = keep_best(edit last_rises, cutoff, at, is_smaller)
      none => never_passed += 1
    }
  }

  for lower in ranked[place + 1..] {
    if lower.worth == line.worth { continue }
    at = overtakes_at(lower, line, others, query) else continue
    _ = keep_best(edit first_falls, cutoff, at, is_larger)
  }

  for at in last_rises.unordered() { found.push(Crossing { at, line: place, more_above: -1 }) }
  for at in first_falls.unordered() { found.push(Crossing { at, line: place, more_above: 1 }) }
  never_passed + last_rises.size
}

// Keeps the best `count` of the numbers that are offered, and returns whether this is one so far.
fn keep_best(
  edit best: Heap<F64>,
  count: Cutoff,
  number: F64,
  is_worse: fn(F64, F64) -> Bool,
) -> Bool {
  if best.size < count {
    best.push(number, is_worse)
  } else if best.peek() is some(worst) and is_worse(worst, number) {
    best.replace_first(number, is_worse)
  } else {
    return false
  }

  true
}

fn is_smaller(a: F64, b: F64) -> Bool { a < b }
fn is_larger(a: F64, b: F64) -> Bool { a > b }

// The distance at which a line passes one that starts above it, if it ever does.
fn overtakes_at(lower: Line, upper: Line, others: [F64], query: Query) -> F64? {
  if lower.slope.value <= upper.slope.value { return none }
  is_better = lower.worth > upper.worth
  if is_far_above(lower.slope, upper.slope) and is_far_above(upper.base, lower.base) {
    lead = upper.base.gap_above(lower.base)
    return passing_distance(lead, lower.slope.gap_above(upper.slope), is_better)
  }

  // Slopes that only rounding sets apart are parallel. Otherwise the search would chase their
  // crossing with a weight such as 1e16.
  rate = scores.difference(lower.slope.value, upper.slope.value)
  if rate.least <= 0.0 { return none }

  // The noise may come from a large value that the two share, so this measures one from the other.
  lead = scores.lead(
    others,
    query.candidates[upper.candidate].values,
    query.candidates[lower.candidate].values,
  )

  passing_distance(lead, rate, is_better)
}

// Whether the gap is so wide that the margin covers its noise.
fn is_far_above(high: Score, low: Score) -> Bool {
  (high.value - low.value) * margin > high.noise + low.noise
}

// Where a line makes up another's `lead`, if it closes on it at this `rate`.
//
// Around their crossing two lines are tied. That mustn't draw a weight there, so a better line
// passes where the tie ends, and a worse one where it begins. Where many lines meet, that puts
// every loss before every gain, however their crossings are rounded.
fn passing_distance(lead: Gap, rate: Gap, is_better: Bool) -> F64 {
  (behind, speed) = if is_better { (lead.most, rate.least) } else { (lead.least, rate.most) }
  max(behind, 0.0) / speed
}

// Distances aren't negative, so their bits are in the same order as they are.
pub fn distance_key(distance: F64) -> Int { Int(distance.bits()) }
