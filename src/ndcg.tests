import ./helpers { query }
import ./model

// A query that a weight of 1 ranks in the order given.
fn ranked(grades: [u8]) -> Query {
  query("q", List.filled_by(grades.size, i => (grades[i], List.filled(1, F64(-i)))))
}

fn ndcg_of(grades: [u8], cutoff: Cutoff) -> F64 {
  F64(points([1.0], ranked(grades), cutoff)) / F64(means.full_points)
}

test "the textbook example has the textbook answer" {
  expect ndcg_of([3, 2, 3, 0, 1, 2], 6).to_fixed(3) == "0.961"

  // Two more graded candidates fall outside the cutoff, but still raise the ideal.
  expect ndcg_of([3, 2, 3, 0, 1, 2, 3, 2], 6).to_fixed(3) == "0.785"
}

test "a perfect order gets full points, and one with nothing relevant on top gets none" {
  expect points([1.0], ranked([255, 7, 7, 0]), each(1, 3, Int.max_value())) == means.full_points
  expect points([1.0], ranked([0, 0, 3]), 2) == 0
}

test "any order is perfect if the grades don't differ" {
  expect points([1.0], ranked([]), 10) == means.full_points
  expect points([1.0], ranked(List.filled(3, each(u8(0), u8(2)))), 10) == means.full_points
}

test "a tie earns nothing from the order that the candidates came in" {
  expect ranking.top([0.0], ranked([2, 1, 0]), 10).map(entry => entry.at) == [2, 1, 0]
  expect ranking.top([0.0], ranked([0, 1, 2]), 10).map(entry => entry.at) == [0, 1, 2]
  expect points([0.0], ranked(each([u8(2), 1, 0], [u8(0), 1, 2])), 1) == means.full_points / 2
}

test "points agree with the formula for NDCG" (grades: List<u8>, cutoff: Cutoff) {
  if not ranked(grades).is_informative() { return }
  expected = model.dcg(grades, cutoff) / model.dcg(grades.sorted().reversed(), cutoff)
  expect (ndcg_of(grades, cutoff) - expected).abs() < 1e-14
}

// A query whose only relevant candidates are in these places, which count from 1.
fn with_grades_at(size: Int, placed: [(Int, u8)]) -> Query {
  var grades = List.filled(size, u8(0))
  for (place, grade) in placed { grades[place - 1] = grade }
  ranked(grades)
}

test "rankings that are equally good by coincidence get the same points" {
  // Seventh place earns a third of what first does, and eighth earns half of what second does.
  other = u8(each(0, 1, 2, 7))
  for grade in 1..=85 {
    (one, two, three) = (u8(grade), u8(2 * grade), u8(3 * grade))
    expect points([1.0], with_grades_at(9, [(1, one), (4, other), (9, three)]), 8)
      == points([1.0], with_grades_at(9, [(7, three), (4, other), (9, one)]), 8)
    expect points([1.0], with_grades_at(9, [(2, one), (4, other), (9, two)]), 8)
      == points([1.0], with_grades_at(9, [(8, two), (4, other), (9, one)]), 8)
  }
}

test "a place's share of an earlier place is exact, down to place 8,190" {
  yardstick = Yardstick(with_grades_at(8190, [(1, 1)]), 8190)
  for base in 2..=90 {
    for exponent in 2..=12 {
      if F64(base).powi(exponent) > 8191.0 { break }
      expect yardstick.earnings(ranking.worth_of(u8(exponent)), base.pow(exponent) - 2)
        == yardstick.earnings(ranking.worth_of(1), base - 2)
    }
  }
}

test "qualities that are equal by a law of logarithms count as equal" {
  // As log2(6) is 1 + log2(3), fifth place alone is worth second place out of the top two.
  alone = points([1.0], with_grades_at(6, [(5, 1)]), 5)
  expect means.are_equal(alone, points([1.0], with_grades_at(6, [(2, 1), (6, 1)]), 5))
}
