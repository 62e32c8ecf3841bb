// Adds up scores, and ranks by them without trusting differences that are only rounding.

// Rounding may have moved `value` by as much as `noise`.
pub data Score { value: F64, noise: F64 }

pub fn score(weights: [F64], values: [F64]) -> Score {
  require weights.size == values.size

  var value = 0.0, magnitude = 0.0
  for i, weight in weights {
    product = weight * values[i]
    value += product
    magnitude += product.abs()
  }

  Score { value, noise: noise_of(magnitude, weights.size) }
}

// What one value adds to a score of `term_count` terms, for each unit of its weight.
pub fn term(value: F64, term_count: Int) -> Score {
  Score { value, noise: noise_of(value.abs(), term_count) }
}

fn noise_of(magnitude: F64, term_count: Int) -> F64 { magnitude * F64(term_count) * F64.epsilon() }

pub fn Score.lowest(self) -> F64 { @value - @noise }
pub fn Score.highest(self) -> F64 { @value + @noise }

// Whether it's higher by more than rounding could explain.
pub fn Score.is_above(self, other: Score) -> Bool { @lowest() > other.highest() }

// Puts the highest score first. Scores whose noise overlaps are tied, as 0.1 + 0.2 and 0.3 are, and
// each tie is passed to `settle`. Otherwise tuning would take credit for lucky rounding.
pub fn rank<T: Plain>(edit items: [T], score_of: fn(T) -> Score, settle: fn(edit [T])) {
  items.sort_with((a, b) => score_of(a).highest() > score_of(b).highest())
  var start = 0
  while start < items.size {
    decreases items.size - start

    var end = start + 1, floor = score_of(items[start]).lowest()
    while end < items.size and score_of(items[end]).highest() >= floor {
      floor = min(floor, score_of(items[end]).lowest())
      end += 1
    }

    if end - start > 1 { settle(edit items[start..end]) }
    start = end
  }
}

// Puts the highest score first, and has `settle` order each run whose scores all overlap. Unlike
// `rank`, it never ties two scores through a third, so it suits scores that are about to move
// apart.
pub fn rank_directly<T: Plain>(edit items: [T], score_of: fn(T) -> Score, settle: fn(edit [T])) {
  items.sort_with((a, b) => score_of(a).comes_before(score_of(b)))
  var start = 0
  while start < items.size {
    decreases items.size - start

    var end = start + 1, floor = score_of(items[start]).lowest()
    while end < items.size and score_of(items[end]).highest() >= floor {
      floor = max(floor, score_of(items[end]).lowest())
      end += 1
    }

    if end - start > 1 { settle(edit items[start..end]) }
    start = end
  }
}

// Of equal values the less noisy goes first, so that a run never ends between them.
fn Score.comes_before(self, other: Score) -> Bool {
  @value > other.value or (@value == other.value and @noise < other.noise)
}
