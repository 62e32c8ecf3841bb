// Shortens a tuned formula, by dropping the signals that hardly matter.
import ./ascent
import ./ndcg { Cutoff, Quality }
import ./options { Options }
import ./queries { Query }
import ./signals { Signal }

// A signal whose weight was set to zero, the weight that it had, and the mean training quality
// after that.
pub data Drop { signal: Text, weight: F64, quality: Quality }

pub data Shortened { weights: List<F64>, drops: List<Drop> }

// The signals that are listed lost a weight that they had, and no other weight changed.
pub spec fn lists_exactly_its_drops(
  signals: [Signal],
  tuned: [F64],
  weights: [F64],
  drops: [Drop],
) -> Bool {
  tuned.size == signals.size
    and weights.size == signals.size
    and (every i, signal in signals {
      identical(weights[i], tuned[i])
        or any drop in drops { drop.tells_of(signal, tuned[i], weights[i]) }
    })
    and every drop in drops {
      any i in 0..signals.size { drop.tells_of(signals[i], tuned[i], weights[i]) }
    }
}

spec fn Drop.tells_of(self, signal: Signal, before: F64, after: F64) -> Bool {
  @signal == signal.name
    and signal.limit != :frozen
    and identical(@weight, before)
    and before != 0.0
    and identical(after, 0.0)
}

// Drops one signal at a time for as long as the allowance lasts. Without one, it drops none.
pub fn shorten(signals: [Signal], tuned: [F64], training: [Query], options: Options) -> Shortened {
  require not training.is_empty(), tuned.size == signals.size

  spec reached = ndcg.total_points(tuned, training, options.cutoff)
  spec at_start = ndcg.total_points(ascent.starts(signals), training, options.cutoff)

  claim lists_exactly_its_drops(signals, tuned, result.weights, result.drops)
  claim if ascent.keeps_limits(signals, tuned) { ascent.keeps_limits(signals, result.weights) }
  claim if options.drop_allowance is none {
    identical(result.weights, tuned) and result.drops.is_empty()
  }

  claim if options.drop_allowance is some(allowed) {
    reached - ndcg.total_points(result.weights, training, options.cutoff)
      <= allowed.units * training.size
  }

  claim ndcg.total_points(result.weights, training, options.cutoff) >= min(reached, at_start)
  claim if result.drops.last() is some(last) {
    last.quality.units
      == ndcg.total_points(result.weights, training, options.cutoff) / training.size
  }

  // It doesn't stop while the next drop is within the allowance and no worse than the start.
  claim if options.drop_allowance is some(allowed)
      and cheapest_drop(signals, result.weights, training, options.cutoff) is some(next) {
    reached - next.points > allowed.units * training.size or next.points < at_start
  }

  var kept = Shortened { weights: tuned, drops: [] }
  allowance = options.drop_allowance else return kept
  lowest = ndcg.total_points(tuned, training, options.cutoff) - allowance.units * training.size
  start_points = ndcg.total_points(ascent.starts(signals), training, options.cutoff)

  var trial = copy kept
  loop {
    invariant lists_exactly_its_drops(signals, tuned, trial.weights, trial.drops)
    invariant identical(kept.weights, trial.weights)
      or (cheapest_drop(signals, kept.weights, training, options.cutoff) is some(dip)
        and dip.points < at_start)

    next = cheapest_drop(signals, trial.weights, training, options.cutoff) else return kept
    if next.points < lowest { return kept }
    trial.drops.push(Drop {
      signal: signals[next.at].name,
      weight: trial.weights[next.at],
      quality: ndcg.mean(next.points, training.size),
    })

    trial.weights[next.at] = 0.0

    // A formula that's worse than the start is never returned, but a later drop may make it good.
    if next.points >= start_points { kept = trial }
  }
}

// The position of a signal, and the total points that the queries get without it.
data Choice { at: Int, points: Int }

// The drop that leaves the most points, and of equals the last. It's none if no signal can go.
fn cheapest_drop(signals: [Signal], weights: [F64], training: [Query], cutoff: Cutoff) -> Choice? {
  require weights.size == signals.size

  claim if result is some(choice) {
    0 <= choice.at < signals.size
      and signals[choice.at].limit != :frozen
      and weights[choice.at] != 0.0
      and choice.points == points_without(weights, choice.at, training, cutoff)
  }

  claim every i, signal in signals {
    if signal.limit != :frozen and weights[i] != 0.0 {
      left = points_without(weights, i, training, cutoff)
      result is some(choice)
        and (left < choice.points or (left == choice.points and i <= choice.at))
    }
  }

  var best: Choice? = none
  for at, signal in signals {
    if signal.limit == :frozen or weights[at] == 0.0 { continue }
    points = points_without(weights, at, training, cutoff)
    if best is some(known) and known.points > points { continue }
    best = Choice { at, points }
  }

  best
}

fn points_without(weights: [F64], at: Int, training: [Query], cutoff: Cutoff) -> Int {
  var others = copy weights
  others[at] = 0.0
  ndcg.total_points(others, training, cutoff)
}
