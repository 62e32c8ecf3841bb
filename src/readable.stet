// Picks a number that a person can read out of an interval.

// A count of significant digits. Any decimal of up to 15 digits prints from an F64 as it was
// written.
pub type Digits = Int where 1 <= it <= 15

// Returns the number with the fewest significant digits that's strictly between `low` and `high`,
// and of those the one nearest the middle. Returns none if each needs more than `max_digits`.
pub fn roundest(low: F64, high: F64, max_digits: Digits) -> F64? {
  require low >= 0.0, high.is_finite()

  claim if result is some(number) { low < number < high }

  middle = low + (high - low) / 2.0
  if not (low < middle < high) { return none }
  for digits in 1..=max_digits {
    number = rounded(middle, digits)
    if low < number < high { return number }
  }

  none
}

fn rounded(number: F64, digits: Digits) -> F64 {
  (all_digits, exponent) = number.decimal_digits() else panic("the middle is finite")
  var unit = 1, dropped = 0
  while all_digits / unit >= 10.pow(digits) {
    unit *= 10
    dropped += 1
  }

  F64.from_decimal((all_digits + unit / 2) / unit, exponent + dropped)
}
