// Coordinate ascent: moves one weight at a time for as long as that helps.
import ./axis { Axis }
import ./line_search
import ./means { Quality }
import ./ndcg
import ./options { Options }
import ./queries { Query }
import ./signals { Signal }

// One move of one weight, and the mean training quality after it. Rounds count from 1.
pub data Step { round: Int, signal: Text, from: F64, to: F64, quality: Quality }

// It has converged if its last round moved no weight.
pub data Ascent { weights: List<F64>, steps: List<Step>, converged: Bool }

pub fn starts(signals: [Signal]) -> List<F64> { signals.map(signal => signal.start) }

// What the limits promise, in the spec's words.
pub spec fn keeps_limits(signals: [Signal], weights: [F64]) -> Bool {
  weights.size == signals.size and every i, signal in signals {
    (if signal.limit == :helpful { weights[i] >= 0.0 })
      and (if signal.limit == :harmful { weights[i] <= 0.0 })
      and (if signal.limit == :frozen { identical(weights[i], signal.start) })
  }
}

// Of the first `count` weights, none that's free to move has a value that gains more than min_gain,
// as far as a search with the caller's cutoff and digits can tell.
pub spec fn are_settled(
  count: Int,
  signals: [Signal],
  weights: [F64],
  training: [Query],
  options: Options,
) -> Bool {
  to_beat = ndcg.total_points(weights, training, options.cutoff)
    + options.min_gain.units * means.points_per_billionth * training.size
  every i, signal in signals {
    if i < count and signal.limit != :frozen {
      axis = Axis {
        weights,
        signal: i,
        limit: signal.limit,
        queries: training,
        cutoff: options.cutoff,
        digits: options.digits,
      }

      i128.min_value() <= to_beat <= i128.max_value()
        and line_search.find_move(axis, to_beat) is none
    }
  }
}

pub fn ascend(signals: [Signal], training: [Query], options: Options) -> Ascent {
  require not training.is_empty(), signals.all(signal => signal.allows(signal.start))

  claim keeps_limits(signals, result.weights)

  // Quality rises by more than rounding could explain, once for each step.
  claim ndcg.total_points(result.weights, training, options.cutoff)
    >= ndcg.total_points(starts(signals), training, options.cutoff)
      + result.steps.size * (means.slack * training.size + 1)
  claim if result.steps.is_empty() { identical(result.weights, starts(signals)) }

  claim if result.converged {
    are_settled(signals.size, signals, result.weights, training, options)
  }

  var weights = starts(signals), steps = List<Step>()
  var points = ndcg.total_points(weights, training, options.cutoff)
  spec start_points = points
  for round in 0..options.max_rounds {
    steps_before = steps.size
    for i, signal in signals {
      invariant points == ndcg.total_points(weights, training, options.cutoff)
        and points >= start_points + steps.size * (means.slack * training.size + 1)
      invariant steps.size >= steps_before
      invariant if steps.size == steps_before {
        are_settled(i, signals, weights, training, options)
      }

      if signal.limit == :frozen { continue }
      axis = Axis {
        weights,
        signal: i,
        limit: signal.limit,
        queries: training,
        cutoff: options.cutoff,
        digits: options.digits,
      }

      to_beat = points + means.total_of(options.min_gain, training.size)
      move = line_search.find_move(axis, to_beat) else continue

      quality = means.mean(move.points, training.size)
      steps.push(Step {
        round: round + 1,
        signal: signal.name,
        from: weights[i],
        to: move.weight,
        quality,
      })

      weights[i] = move.weight
      points = move.points
    }

    if steps.size == steps_before { return Ascent { weights, steps, converged: true } }
  }

  Ascent { weights, steps, converged: false }
}
