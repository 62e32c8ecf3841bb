import ./helpers { query }

test "a tie of up to 40 shares its grades exactly" {
  size = each(2..=40)
  tied = query("q", List.filled_by(size, i => (u8(Int(i == 0)), List.filled(1, 0.0))))
  expect best_first([1.0], tied).sum(entry => entry.worth) == worth_of(1)
}
