// Fits a formula to some queries. The final formula and each fold's are all made here.
import ./ascent { Step }
import ./formula { Formula }
import ./options { Options }
import ./queries { Query }
import ./shortening { Drop }
import ./signals { Signal }

// `steps` and `converged` tell of the ascent, and `formula` is what the drops then left.
pub data Fit {
  formula: Formula,
  steps: List<Step>,
  converged: Bool,
  drops: List<Drop>,
  undone: List<Text>,
}

// The weights are what the ascent reaches on these queries alone, less what's then dropped by the
// same queries. Without an allowance, they're just what it reaches.
pub spec fn is_fitted(
  weights: [F64],
  converged: Bool,
  signals: [Signal],
  training: [Query],
  options: Options,
) -> Bool {
  reached = ascent.ascend(signals, training, options)
  identical(weights, shortening.shorten(signals, reached.weights, training, options).weights)
    and converged == reached.converged
    and (if options.drop_allowance is none { identical(weights, reached.weights) })
}

pub fn fit(signals: [Signal], training: [Query], options: Options) -> Fit {
  claim is_fitted(result.formula.weights, result.converged, signals, training, options)

  tuned = ascent.ascend(signals, training, options)
  shortened = shortening.shorten(signals, tuned.weights, training, options)
  Fit {
    formula: Formula { names: signals.map(signal => signal.name), weights: shortened.weights },
    steps: tuned.steps,
    converged: tuned.converged,
    drops: shortened.drops,
    undone: shortened.undone,
  }
}
