// Adds up scores, and ranks by them without trusting differences that are only rounding.
import ./queries { Candidate }

// Rounding may have moved `value` by as much as `noise`, which is an epsilon of the terms' total
// size for each term.
pub data Score { value: F64, noise: F64 }

pub fn score(weights: [F64], values: [F64]) -> Score {
  require weights.size == values.size

  var value = 0.0, magnitude = 0.0
  for i, weight in weights {
    product = weight * values[i]
    value += product
    magnitude += product.abs()
  }

  Score { value, noise: noise_of(magnitude, weights.size) }
}

// What one value adds to a score of `term_count` terms, for each unit of its weight.
pub fn term(value: F64, term_count: Int) -> Score {
  Score { value, noise: noise_of(value.abs(), term_count) }
}

fn noise_of(magnitude: F64, term_count: Int) -> F64 { magnitude * F64(term_count) * F64.epsilon() }

// The least and the most that one number could be above another, but for rounding.
pub data Gap { least: F64, most: F64 }

// This is quick, but a large value that the two share makes it far wider than their `lead`.
pub fn Score.gap_above(self, lower: Score) -> Gap {
  Gap {
    least: (@value - @noise) - (lower.value + lower.noise),
    most: (@value + @noise) - (lower.value - lower.noise),
  }
}

// How much higher the values `a` score than `b` on paper. A value that they share has no part in
// it, and a whole weight times a whole value is taken to be exact.
pub fn lead(weights: [F64], a: [F64], b: [F64]) -> Gap {
  require weights.size == a.size, weights.size == b.size

  var whole = i128(0), rest = FineSum {}, inexact_size = 0.0
  for i, weight in weights {
    if a[i] == b[i] { continue }
    for value in [a[i], -b[i]] {
      if exact_whole(weight) is some(x) and exact_whole(value) is some(y) {
        whole += i128(x) * y
      } else {
        rest.add_product(weight, value)
        inexact_size += (weight * value).abs()
      }
    }
  }

  gap_around(F64(whole) + rest.rounded + rest.lost, inexact_size)
}

// How much higher one value is than another on paper, by the same rule.
pub fn difference(a: F64, b: F64) -> Gap {
  var inexact_size = 0.0
  for value in [a, b] {
    if a != b and exact_whole(value) is none { inexact_size += value.abs() }
  }

  gap_around(a - b, inexact_size)
}

// `inexact_size` is the total size of the terms that aren't whole. In those, the weight and the
// value may each be half an epsilon from what was written.
fn gap_around(middle: F64, inexact_size: F64) -> Gap {
  doubt = inexact_size * F64.epsilon()
  Gap { least: middle - doubt, most: middle + doubt }
}

// A sum that adds no error of its own, since it keeps what rounding takes from it.
type FineSum { rounded: F64 = 0.0, lost: F64 = 0.0 }

fn FineSum.add_product(edit self, a: F64, b: F64) {
  product = a * b
  sum = @rounded + product
  added = sum - @rounded
  @lost += a.mul_add(b, -product) + ((@rounded - (sum - added)) + (product - added))
  @rounded = sum
}

// Up to here, an F64 holds every whole number.
const max_exact = 1 << 53

fn exact_whole(number: F64) -> Int? {
  whole = try number.to_int(-max_exact, max_exact)
  if F64(whole) == number { whole } else { none }
}

fn are_equal_on_paper(weights: [F64], a: [F64], b: [F64]) -> Bool {
  gap = lead(weights, a, b)
  gap.least <= 0.0 <= gap.most
}

// The score of the candidate that's `at` this position in its query.
pub data Scored { at: Int, score: Score }

// Puts the highest score first, and passes each tie to `settle`. Each item stands for one of the
// candidates, scored by `weights`.
//
// The same scores always tie. The next score down joins them if it's equal to them all on paper, as
// 0.3 is to 0.1 + 0.2. Otherwise tuning would take credit for lucky rounding.
pub fn rank<T: Plain>(
  edit items: [T],
  weights: [F64],
  candidates: [Candidate],
  scored: fn(T) -> Scored,
  settle: fn(edit [T]),
) {
  items.sort_with((a, b) => scored(a).score.comes_before(scored(b).score))
  var start = 0
  while start < items.size {
    decreases items.size - start

    var end = end_of_same_score(items, start, scored)
    while end < items.size and scored(items[start]).score.is_close_above(scored(items[end]).score) {
      decreases items.size - end

      next_end = end_of_same_score(items, end, scored)
      if not may_join(items[start..end], items[end..next_end], weights, candidates, scored) {
        break
      }

      end = next_end
    }

    if end - start > 1 { settle(edit items[start..end]) }
    start = end
  }
}

// Of equal values the less noisy goes first, so that the order they came in has no say in a search.
fn Score.comes_before(self, other: Score) -> Bool {
  @value > other.value or (@value == other.value and @noise < other.noise)
}

fn end_of_same_score<T: Plain>(items: [T], start: Int, scored: fn(T) -> Scored) -> Int {
  require 0 <= start < items.size

  claim start < result <= items.size

  value = scored(items[start]).score.value
  var end = start + 1
  while end < items.size and scored(items[end]).score.value == value { end += 1 }
  end
}

// Scores that are further apart than this can't be equal on paper, so most need no closer look.
// If two are equal, their exact sums are within their joint noise, and adding up the terms moves
// them by at most half as much again. So a factor of 1.5 is needed, and 4 leaves room to spare,
// since the noise is itself rounded.
fn Score.is_close_above(self, lower: Score) -> Bool {
  @value - lower.value <= 4.0 * (@noise + lower.noise)
}

// Whether each item on either side is equal on paper to a sample from the other. Trying every pair
// would be too slow for a long tie.
fn may_join<T: Plain>(
  upper: [T],
  lower: [T],
  weights: [F64],
  candidates: [Candidate],
  scored: fn(T) -> Scored,
) -> Bool {
  [(upper, lower), (lower, upper)].all(((side, other)) => {
    // The sample goes by its values, so that the order of the candidates has no say.
    least =
      other.min_by(item => candidates[scored(item).at].values[..]) else panic("no side is empty")
    sample = candidates[scored(least).at].values
    side.all(item => are_equal_on_paper(weights, candidates[scored(item).at].values, sample))
  })
}
