// Searches an axis by powers of ten, when its best interval's weight is so large or so small that
// rounding ties scores. Measuring every readable weight there would take far too long.
import ./axis { Axis, Move, Proposal, may_go }
import ./crossings { Direction }
import ./intervals { Interval }
import ./scores
import ./signals { with_weight }

// The powers of ten from the smallest F64 up to max_magnitude.
const min_exponent = -323
const max_exponent = 99

// Returns the best of zero, the move that fell short, and one weight of each size. It only measures
// those that promise to beat both `to_beat` and the best so far.
pub fn try_each_size(axis: Axis, fell_short: Move, to_beat: i128, cuts: [F64]) -> Move {
  var best = axis.measure(0.0)
  if axis.beats(fell_short.points, best.points) { best = fell_short }
  for proposal in propose_each_size(axis, cuts) {
    if not axis.beats(proposal.points, max(to_beat, best.points)) { break }
    move = axis.measure(proposal.weight)
    if axis.beats(move.points, best.points) { best = move }
  }

  best
}

// Returns the most promising weight for each sign and power of ten. The best come first, and of
// those the ones nearest to 1 in size.
fn propose_each_size(axis: Axis, cuts: [F64]) -> List<Proposal> {
  claim every proposal in result { axis.keeps_sign(proposal.weight) }

  lowest = negligible_exponent(axis)
  var found = List<Proposal>()
  for direction in Direction.all {
    if not may_go(axis.limit, direction) { continue }
    all = intervals.along(axis, direction, cuts)
    for exponent in lowest..=max_exponent {
      if propose_of_size(axis, direction, all, exponent) is some(proposal) { found.push(proposal) }
    }
  }

  // Promises that count as equal are made the same, so that only their sizes order them.
  found.sort_by(proposal => -proposal.points)
  for i in 1..found.size {
    if not axis.beats(found[i - 1].points, found[i].points) {
      found[i].points = found[i - 1].points
    }
  }

  found.sort_by(proposal => (-proposal.points, proposal.weight.abs().log10().abs()))
  found
}

// Returns the most promising weight of about this power of ten. `all` are one side's intervals.
fn propose_of_size(axis: Axis, direction: Direction, all: [Interval], exponent: Int) -> Proposal? {
  claim if result is some(proposal) { intervals.is_toward(direction, proposal.weight) }

  // The ranges overlap, so that each power of ten is well inside one.
  (low, high) = (F64.from_decimal(5, exponent - 1), F64.from_decimal(10, exponent))
  var best: Proposal? = none
  for interval in all[all.partition_point(each => each.high <= low)..] {
    if interval.low >= high { break }
    if best is some(known) and not axis.beats(interval.points, known.points) { continue }
    part = Interval { ..interval, low: max(interval.low, low), high: min(interval.high, high) }
    weight = part.readable_weight(direction, axis.digits) else continue
    best = Proposal { weight, points: interval.points }
  }

  best
}

// A weight of this power of ten adds far less to any score than rounding does, so every smaller one
// ranks alike.
fn negligible_exponent(axis: Axis) -> Int {
  others = with_weight(axis.weights, axis.signal, 0.0)
  var least_noise = 1.0, steepest = 0.0
  for query in axis.queries {
    for candidate in query.candidates {
      noise = scores.score(others, candidate.values).noise
      if noise > 0.0 { least_noise = min(least_noise, noise) }
      steepest = max(steepest, candidate.values[axis.signal].abs())
    }
  }

  (least_noise.log10() - steepest.log10() - 3.0).to_int_clamped(min_exponent, max_exponent)
}
