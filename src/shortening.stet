// Shortens a tuned formula, by dropping the signals that hardly matter.
import ./ascent
import ./ndcg { Cutoff, Quality }
import ./options { Options }
import ./queries { Query }
import ./signals { Signal }

// A signal whose weight was set to zero, the weight that it had, and the mean training quality
// after that.
pub data Drop { signal: Text, weight: F64, quality: Quality }

pub data Shortened { weights: List<F64>, drops: List<Drop> }

// Drops one signal at a time for as long as the allowance lasts. Without one, it drops none.
pub fn shorten(signals: [Signal], tuned: [F64], training: [Query], options: Options) -> Shortened {
  require not training.is_empty(), tuned.size == signals.size

  var kept = Shortened { weights: tuned, drops: [] }
  allowance = options.drop_allowance else return kept
  lowest = ndcg.total_points(tuned, training, options.cutoff) - allowance.units * training.size
  start_points = ndcg.total_points(ascent.starts(signals), training, options.cutoff)

  var trial = copy kept
  loop {
    next = cheapest_drop(signals, trial.weights, training, options.cutoff) else return kept
    if next.points < lowest { return kept }
    trial.drops.push(Drop {
      signal: signals[next.at].name,
      weight: trial.weights[next.at],
      quality: ndcg.mean(next.points, training.size),
    })

    trial.weights[next.at] = 0.0

    // A formula that's worse than the start is never returned, but a later drop may make it good.
    if next.points >= start_points { kept = trial }
  }
}

// The position of a signal, and the total points that the queries get without it.
data Choice { at: Int, points: Int }

// The drop that leaves the most points, and of equals the last. It's none if no signal can go.
fn cheapest_drop(signals: [Signal], weights: [F64], training: [Query], cutoff: Cutoff) -> Choice? {
  var best: Choice? = none
  for at, signal in signals {
    if signal.limit == :frozen or weights[at] == 0.0 { continue }
    points = points_without(weights, at, training, cutoff)
    if best is some(known) and known.points > points { continue }
    best = Choice { at, points }
  }

  best
}

fn points_without(weights: [F64], at: Int, training: [Query], cutoff: Cutoff) -> Int {
  var others = copy weights
  others[at] = 0.0
  ndcg.total_points(others, training, cutoff)
}
