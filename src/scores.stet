// Adds up scores, and ranks by them without trusting differences that are only rounding.

// Rounding may have moved `value` by as much as `noise`.
pub data Score { value: F64, noise: F64 }

pub fn score(weights: [F64], values: [F64]) -> Score {
  require weights.size == values.size

  var value = 0.0, magnitude = 0.0
  for i, weight in weights {
    term = weight * values[i]
    value += term
    magnitude += term.abs()
  }

  Score { value, noise: magnitude * F64(weights.size) * F64.epsilon() }
}

fn Score.lowest(self) -> F64 { @value - @noise }
fn Score.highest(self) -> F64 { @value + @noise }

// Puts the highest score first. Scores whose noise overlaps are tied, as 0.1 + 0.2 and 0.3 are, and
// go in the order of `wins_tie`. Otherwise tuning would take credit for lucky rounding.
pub fn rank<T: Plain>(edit items: [T], score_of: fn(T) -> Score, wins_tie: fn(T, T) -> Bool) {
  items.sort_with((a, b) => score_of(a).highest() > score_of(b).highest())
  var start = 0
  while start < items.size {
    decreases items.size - start

    var end = start + 1, floor = score_of(items[start]).lowest()
    while end < items.size and score_of(items[end]).highest() >= floor {
      floor = min(floor, score_of(items[end]).lowest())
      end += 1
    }

    if end - start > 1 { items[start..end].sort_with(wins_tie) }
    start = end
  }
}
