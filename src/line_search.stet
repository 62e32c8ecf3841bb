// Finds the best value for one weight while the others stay put.
import parallel
import ./crossings { Change, Direction, margin }
import ./means
import ./ndcg
import ./queries { Query }
import ./ranking { Cutoff }
import ./readable { Digits }
import ./scores
import ./signals { Limit, max_magnitude, with_weight }

// A weight, and the total points that the queries get with it, or are expected to.
pub data Proposal { weight: F64, points: i128 }

// Between these two distances from zero, the queries get this many points in total.
type Interval { low: F64, high: F64, points: i128 }

// The powers of ten from the smallest F64 up to max_magnitude.
const min_exponent = -323
const max_exponent = 99

// Returns the best readable weight and the points that it really gets, if those beat `to_beat`.
pub fn find_move(
  weights: [F64],
  signal: Int,
  limit: Limit,
  queries: [Query],
  cutoff: Cutoff,
  digits: Digits,
  to_beat: i128,
) -> Proposal? {
  require limit != :frozen

  claim if result is some(move) {
    keeps_sign(limit, move.weight)
      and move.points > to_beat + means.slack * queries.size
      and move.points == ndcg.total_with(weights, signal, move.weight, queries, cutoff)
  }

  // A weight may land on a crossing that only its tie shows. The interval is then cut there too.
  var cuts = List<F64>()
  loop {
    move = try best_move(weights, signal, limit, queries, cutoff, digits, to_beat, cuts)
    trial = with_weight(weights, signal, move.weight)
    landings =
      parallel.map(queries, query => crossings.is_on_crossing(trial, signal, query, cutoff))
    if not landings.has(true) { return move }
    cuts.push(move.weight)
  }
}

// The same, but it only keeps off the crossings that the profiles show, and the weights in `cuts`.
fn best_move(
  weights: [F64],
  signal: Int,
  limit: Limit,
  queries: [Query],
  cutoff: Cutoff,
  digits: Digits,
  to_beat: i128,
  cuts: [F64],
) -> Proposal? {
  require limit != :frozen

  claim if result is some(move) {
    keeps_sign(limit, move.weight)
      and move.points > to_beat + means.slack * queries.size
      and move.points == ndcg.total_with(weights, signal, move.weight, queries, cutoff)
  }

  // The crossings don't show where rounding ties two scores, so a weight may get less than they
  // promise. It may get more too, but that's no reason to move, so a poor promise isn't measured.
  proposal = best_weight(weights, signal, limit, queries, cutoff, digits, cuts)
  if not means.beats(proposal.points, to_beat, queries.size) { return none }
  points = ndcg.total_with(weights, signal, proposal.weight, queries, cutoff)
  if means.beats(points, to_beat, queries.size)
      and not means.beats(proposal.points, points, queries.size) {
    return Proposal { ..proposal, points }
  }

  // That weight is so large or so small that it falls short, so other sizes get their turn.
  zero = Proposal { weight: 0.0, points: ndcg.total_with(weights, signal, 0.0, queries, cutoff) }
  var best = if means.beats(points, zero.points, queries.size) {
    Proposal { ..proposal, points }
  } else {
    zero
  }

  for hope in best_of_each_size(weights, signal, limit, queries, cutoff, digits, cuts) {
    if not means.beats(hope.points, max(to_beat, best.points), queries.size) { break }
    measured = ndcg.total_with(weights, signal, hope.weight, queries, cutoff)
    if means.beats(measured, best.points, queries.size) {
      best = Proposal { ..hope, points: measured }
    }
  }

  if means.beats(best.points, to_beat, queries.size) { best } else { none }
}

spec fn keeps_sign(limit: Limit, weight: F64) -> Bool {
  (if limit == :helpful { weight >= 0.0 }) and (if limit == :harmful { weight <= 0.0 })
}

// Returns a readable weight from the best interval that has one. If several are as good, it prefers
// zero, which shortens the formula, and then the smallest move.
fn best_weight(
  weights: [F64],
  signal: Int,
  limit: Limit,
  queries: [Query],
  cutoff: Cutoff,
  digits: Digits,
  cuts: [F64],
) -> Proposal {
  require limit != :frozen

  claim keeps_sign(limit, result.weight)

  current = weights[signal]
  var best = Proposal {
    weight: 0.0,
    points: ndcg.total_with(weights, signal, 0.0, queries, cutoff),
  }

  for direction in Direction.all {
    if not may_go(limit, direction) { continue }
    for interval in intervals(weights, signal, direction, queries, cutoff, cuts) {
      if means.beats(best.points, interval.points, queries.size) { continue }
      weight = interval.readable_weight(direction, digits) else continue
      is_nearer = best.weight != 0.0 and (weight - current).abs() < (best.weight - current).abs()
      if means.beats(interval.points, best.points, queries.size) or is_nearer {
        best = Proposal { weight, points: interval.points }
      }
    }
  }

  best
}

// Returns the most promising weight for each sign and power of ten, which limits how many have to
// be measured. The best come first, and of those the ones nearest to 1 in size.
fn best_of_each_size(
  weights: [F64],
  signal: Int,
  limit: Limit,
  queries: [Query],
  cutoff: Cutoff,
  digits: Digits,
  cuts: [F64],
) -> List<Proposal> {
  claim every hope in result { keeps_sign(limit, hope.weight) }

  lowest = negligible_exponent(weights, signal, queries)
  var found = List<Proposal>()
  for direction in Direction.all {
    if not may_go(limit, direction) { continue }
    all = intervals(weights, signal, direction, queries, cutoff, cuts)
    for exponent in lowest..=max_exponent {
      // The ranges overlap, so that each power of ten is well inside one.
      (low, high) = (F64.from_decimal(5, exponent - 1), F64.from_decimal(10, exponent))
      if best_between(all, low, high, direction, digits, queries.size) is some(hope) {
        found.push(hope)
      }
    }
  }

  // Promises that count as equal are made the same, so that only their sizes order them.
  found.sort_by(hope => -hope.points)
  for i in 1..found.size {
    if not means.beats(found[i - 1].points, found[i].points, queries.size) {
      found[i].points = found[i - 1].points
    }
  }

  found.sort_by(hope => (-hope.points, hope.weight.abs().log10().abs()))
  found
}

// A weight of this power of ten adds far less to any score than rounding does, so every smaller one
// ranks alike.
fn negligible_exponent(weights: [F64], signal: Int, queries: [Query]) -> Int {
  others = with_weight(weights, signal, 0.0)
  var least_noise = 1.0, steepest = 0.0
  for query in queries {
    for candidate in query.candidates {
      noise = scores.score(others, candidate.values).noise
      if noise > 0.0 { least_noise = min(least_noise, noise) }
      steepest = max(steepest, candidate.values[signal].abs())
    }
  }

  (least_noise.log10() - steepest.log10() - 3.0).to_int_clamped(min_exponent, max_exponent)
}

fn best_between(
  all: [Interval],
  low: F64,
  high: F64,
  direction: Direction,
  digits: Digits,
  query_count: Int,
) -> Proposal? {
  claim if result is some(hope) { is_toward(direction, hope.weight) }

  var best: Proposal? = none
  for interval in all[all.partition_point(each => each.high <= low)..] {
    if interval.low >= high { break }
    if best is some(known) and not means.beats(interval.points, known.points, query_count) {
      continue
    }

    part = Interval { ..interval, low: max(interval.low, low), high: min(interval.high, high) }
    weight = part.readable_weight(direction, digits) else continue
    best = Proposal { weight, points: interval.points }
  }

  best
}

table may_go(limit: Limit, direction: Direction) -> Bool {
  :free or :helpful | :up   => true
  :free or :harmful | :down => true
  _                 | _     => false
}

// Cuts one side of zero at every point where some query's quality changes, and at `cuts`.
fn intervals(
  weights: [F64],
  signal: Int,
  direction: Direction,
  queries: [Query],
  cutoff: Cutoff,
  cuts: [F64],
) -> List<Interval> {
  profiles =
    parallel.map(queries, query => { crossings.profile(weights, signal, direction, query, cutoff) })

  var points = i128(0), changes = List<Change>()
  for profile in take profiles {
    points += profile.first_points
    changes.extend(profile.changes)
  }

  for cut in cuts {
    if direction.sign * cut > 0.0 { changes.push(Change { at: cut.abs(), points: 0 }) }
  }

  parallel.sort_by_int(edit changes, change => crossings.distance_key(change.at))

  var found = List<Interval>(), low = 0.0
  for change in changes {
    if change.at > low { found.push(Interval { low, high: change.at, points }) }
    low = change.at
    points += change.points
  }

  found.push(Interval { low, high: F64.infinity(), points })
  found
}

spec fn is_toward(direction: Direction, weight: F64) -> Bool {
  if direction == :up { weight > 0.0 } else { weight < 0.0 }
}

fn Interval.readable_weight(self, direction: Direction, digits: Digits) -> F64? {
  distance = try @readable_distance(digits)
  if direction == :up { distance } else { -distance }
}

fn Interval.readable_distance(self, digits: Digits) -> F64? {
  claim if result is some(distance) { distance > 0.0 }

  low = @low * (1.0 + margin)

  // Past the last crossing any weight would do, so it takes one of about that crossing's size.
  end = if @high.is_finite() { @high } else if @low > 0.0 { 4.0 * @low } else { 2.0 }
  high = min(end * (1.0 - margin), max_magnitude)

  // Weights act by their ratios, so the middle of 1 to 10,000 is 100 and not 5,000.
  if low > 0.0 and high > 4.0 * low {
    middle = low.sqrt() * high.sqrt()
    return readable.roundest(middle / 2.0, middle * 2.0, digits)
  }

  readable.roundest(low, high, digits)
}
