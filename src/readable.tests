test "the roundest number near the middle is picked, at any scale" {
  expect roundest(0.0, 2.0, 3) == 1.0
  expect roundest(0.31, 0.47, 3) == 0.4
  expect roundest(0.3, 0.4, 3) == 0.35
  expect roundest(0.96, 1.01, 3) == 1.0
  expect roundest(1234.5, 1235.9, 4) == 1235.0
  expect roundest(2.1e-9, 2.3e-9, 2) == 2.2e-9
  expect roundest(1e99, 9e99, 1) == 5e99
}

test "an interval that's too narrow or empty has none" {
  expect roundest(0.3, 0.4, 1) is none
  expect roundest(1234.5, 1236.1, 3) is none
  expect roundest(0.0, 5e-324, 15) is none
  expect roundest(2.0, 2.0, 15) is none
  expect roundest(2.0, 1.0, 15) is none
}

fn digit_count(whole: Int) -> Int {
  if whole % 10 == 0 { digit_count(whole / 10) } else { "{whole}".size }
}

type Low = Int where 0 <= it <= 20_000
type Width = Int where 2 <= it <= 300
type Exponent = Int where -40 <= it <= 40

test "no number in the interval has fewer digits" (low: Low, width: Width, exponent: Exponent) {
  var fewest = 15
  for whole in low + 1..low + width { fewest = min(fewest, digit_count(whole)) }
  (from, to) = (F64.from_decimal(low, exponent), F64.from_decimal(low + width, exponent))

  number = roundest(from, to, 15) else panic("the interval holds a whole number of units")
  (digits, _) = number.decimal_digits() else panic("it's finite")
  expect from < number < to
  expect digit_count(digits) == fewest
  if fewest > 1 { expect roundest(from, to, fewest - 1) is none }
}
