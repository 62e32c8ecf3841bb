// The signals that a formula weighs, and the limits on their weights.

pub type Limit =
  | free     // The weight may have either sign.
  | helpful  // The weight is never negative.
  | harmful  // The weight is never positive.
  | frozen   // The weight stays at its start.

pub data Signal { name: Text, start: F64 = 0.0, limit: Limit = :free }

pub fn Signal.allows(self, weight: F64) -> Bool {
  match @limit {
    :free => true
    :helpful => weight >= 0.0
    :harmful => weight <= 0.0
    :frozen => weight == @start
  }
}

// A copy of the weights in which the signal at this position has another.
pub fn with_weight(weights: [F64], signal: Int, weight: F64) -> List<F64> {
  claim identical(result, weights.with_item_at(signal, weight))

  var changed = copy weights
  changed[signal] = weight
  changed
}

// No weight or value is further from zero than this, so no score can overflow an F64.
pub const max_magnitude = 1e100

// This is false for NaN.
pub fn is_in_range(number: F64) -> Bool { number.abs() <= max_magnitude }
