// Finds the best value for one weight while the others stay put.
import parallel
import ./axis { Axis, Move, Proposal, may_go }
import ./crossings { Direction }
import ./fallback
import ./intervals
import ./means
import ./ndcg
import ./signals { with_weight }

// Returns the best readable weight and the points that it really gets, if those beat `to_beat`.
pub fn find_move(axis: Axis, to_beat: i128) -> Move? {
  require axis.limit != :frozen

  claim if result is some(found) {
    axis.keeps_sign(found.weight)
      and found.points > to_beat + means.slack * axis.queries.size
      and found.points
        == ndcg.total_with(axis.weights, axis.signal, found.weight, axis.queries, axis.cutoff)
  }

  var cuts = List<F64>()
  loop {
    // Rounding may give a weight more than it's promised, but that's no reason to move.
    proposal = propose(axis, cuts)
    if not axis.beats(proposal.points, to_beat) { return none }

    tried = axis.measure(proposal.weight)
    falls_short = axis.beats(proposal.points, tried.points) or not axis.beats(tried.points, to_beat)
    move = if falls_short { fallback.try_each_size(axis, tried, to_beat, cuts) } else { tried }
    if not axis.beats(move.points, to_beat) { return none }

    // A weight may land on a crossing that only its tie shows. The interval is then cut there too.
    if not lands_on_crossing(axis, move.weight) { return move }
    cuts.push(move.weight)
  }
}

// Returns a readable weight from the best interval that has one. If several are as good, it prefers
// zero, which shortens the formula, and then the smallest move.
fn propose(axis: Axis, cuts: [F64]) -> Proposal {
  claim axis.keeps_sign(result.weight)

  current = axis.weights[axis.signal]
  var best = Proposal { weight: 0.0, points: axis.measure(0.0).points }
  for direction in Direction.all {
    if not may_go(axis.limit, direction) { continue }
    for interval in intervals.along(axis, direction, cuts) {
      if axis.beats(best.points, interval.points) { continue }
      weight = interval.readable_weight(direction, axis.digits) else continue
      is_nearer = best.weight != 0.0 and (weight - current).abs() < (best.weight - current).abs()
      if axis.beats(interval.points, best.points) or is_nearer {
        best = Proposal { weight, points: interval.points }
      }
    }
  }

  best
}

fn lands_on_crossing(axis: Axis, weight: F64) -> Bool {
  trial = with_weight(axis.weights, axis.signal, weight)
  landings = parallel.map(axis.queries, query => {
    crossings.is_on_crossing(trial, axis.signal, query, axis.cutoff)
  })

  landings.has(true)
}
