// Shortens a tuned formula, by dropping the signals that hardly matter.
import ./ascent
import ./means { Quality }
import ./ndcg
import ./options { Options }
import ./queries { Query }
import ./ranking { Cutoff }
import ./signals { Signal }

// A signal whose weight was set to zero, the weight that it had, and the mean training quality
// after that.
pub data Drop { signal: Text, weight: F64, quality: Quality }

// `undone` names the signals that would have gone next, but for the starting weights' quality.
pub data Shortened { weights: List<F64>, drops: List<Drop>, undone: List<Text> = [] }

// The signals that are listed lost a weight that they had, and no other weight changed.
pub spec fn lists_exactly_its_drops(
  signals: [Signal],
  tuned: [F64],
  weights: [F64],
  drops: [Drop],
) -> Bool {
  tuned.size == signals.size
    and weights.size == signals.size
    and (every i, signal in signals {
      identical(weights[i], tuned[i])
        or any drop in drops { drop.tells_of(signal, tuned[i], weights[i]) }
    })
    and every drop in drops {
      any i in 0..signals.size { drop.tells_of(signals[i], tuned[i], weights[i]) }
    }
}

spec fn Drop.tells_of(self, signal: Signal, before: F64, after: F64) -> Bool {
  @signal == signal.name
    and signal.limit != :frozen
    and identical(@weight, before)
    and before != 0.0
    and identical(after, 0.0)
}

// Drops one signal at a time for as long as the allowance lasts. Without one, it drops none.
pub fn shorten(signals: [Signal], tuned: [F64], training: [Query], options: Options) -> Shortened {
  require not training.is_empty(), tuned.size == signals.size

  spec reached = ndcg.total_points(tuned, training, options.cutoff)
  spec at_start = ndcg.total_points(ascent.starts(signals), training, options.cutoff)

  claim lists_exactly_its_drops(signals, tuned, result.weights, result.drops)
  claim if ascent.keeps_limits(signals, tuned) { ascent.keeps_limits(signals, result.weights) }
  claim if options.drop_allowance is none {
    identical(result.weights, tuned) and result.drops.is_empty()
  }

  claim if options.drop_allowance is some(allowed) {
    reached - ndcg.total_points(result.weights, training, options.cutoff)
      <= (allowed.units * means.points_per_billionth + means.slack) * training.size
  }

  claim identical(result.weights, tuned)
    or is_no_worse(
      ndcg.total_points(result.weights, training, options.cutoff),
      at_start,
      training.size,
    )

  claim if result.drops.last() is some(last) {
    last.quality == ndcg.mean_quality(result.weights, training, options.cutoff)
  }

  // It doesn't stop while the next drop is within the allowance and no worse than the start.
  claim if options.drop_allowance is some(allowed)
      and cheapest_drop(signals, result.weights, training, options.cutoff) is some(next) {
    reached - next.points
        > (allowed.units * means.points_per_billionth + means.slack) * training.size
      or not is_no_worse(next.points, at_start, training.size)
  }

  var kept = Shortened { weights: tuned, drops: [] }
  allowance = options.drop_allowance else return kept
  lowest =
    ndcg.total_points(tuned, training, options.cutoff) - means.total_of(allowance, training.size)
  start_points = ndcg.total_points(ascent.starts(signals), training, options.cutoff)

  var trial = copy kept
  loop {
    invariant lists_exactly_its_drops(signals, tuned, trial.weights, trial.drops)
    invariant identical(kept.weights, trial.weights)
      or (cheapest_drop(signals, kept.weights, training, options.cutoff) is some(dip)
        and not is_no_worse(dip.points, at_start, training.size))

    next = cheapest_drop(signals, trial.weights, training, options.cutoff) else return kept
    if means.beats(lowest, next.points, training.size) { return kept }
    trial.drops.push(Drop {
      signal: signals[next.at].name,
      weight: trial.weights[next.at],
      quality: means.mean(next.points, training.size),
    })

    trial.weights[next.at] = 0.0

    // A formula that's worse than the start is never returned, but a later drop may make it good.
    if is_no_worse(next.points, start_points, training.size) {
      kept = trial
    } else {
      kept.undone.push(signals[next.at].name)
    }
  }
}

// Totals that count as equal could still be rounded apart, and the report must never show a fall.
fn is_no_worse(points: i128, start_points: i128, query_count: Int) -> Bool {
  require query_count > 0

  not means.beats(start_points, points, query_count)
    and means.mean(points, query_count) >= means.mean(start_points, query_count)
}

// The position of a signal, and the total points that the queries get without it.
data Choice { at: Int, points: i128 }

// The drop that leaves the most points, and of equals the last. It's none if no signal can go.
fn cheapest_drop(signals: [Signal], weights: [F64], training: [Query], cutoff: Cutoff) -> Choice? {
  require weights.size == signals.size

  claim if result is some(choice) {
    0 <= choice.at < signals.size
      and signals[choice.at].limit != :frozen
      and weights[choice.at] != 0.0
      and choice.points == ndcg.total_with(weights, choice.at, 0.0, training, cutoff)
  }

  claim every i, signal in signals {
    if signal.limit != :frozen and weights[i] != 0.0 {
      left = ndcg.total_with(weights, i, 0.0, training, cutoff)
      result is some(choice)
        and left <= choice.points + means.slack * training.size
        and (i <= choice.at or any j, rival in signals {
          rival.limit != :frozen
            and weights[j] != 0.0
            and ndcg.total_with(weights, j, 0.0, training, cutoff)
              > left + means.slack * training.size
        })
    }
  }

  var choices = List<Choice>()
  for at, signal in signals {
    invariant every i in 0..at {
      if signals[i].limit != :frozen and weights[i] != 0.0 {
        any choice in choices { choice.at == i }
      }
    }

    invariant every k, choice in choices {
      0 <= choice.at < at
        and signals[choice.at].limit != :frozen
        and weights[choice.at] != 0.0
        and choice.points == ndcg.total_with(weights, choice.at, 0.0, training, cutoff)
        and every earlier in 0..k { choices[earlier].at < choice.at }
    }

    if signal.limit == :frozen or weights[at] == 0.0 { continue }
    choices.push(Choice { at, points: ndcg.total_with(weights, at, 0.0, training, cutoff) })
  }

  best = try choices.max_by(choice => choice.points)
  choices.last_where(choice => not means.beats(best.points, choice.points, training.size))
}
