test "a range runs from the lowest weight to the highest, in any order" {
  var weights = [3.0, -0.5, 20.0, 1.0]
  weights.swap(0, each(0..4))
  expect range_of("a", weights)
    == WeightRange { signal: "a", lowest: -0.5, highest: 20.0, is_unsteady: true }
}

fn is_unsteady(weights: [F64]) -> Bool { range_of("a", weights).is_unsteady }

test is_unsteady {
  [1e-300, 5.0]    => false
  [-2.0, -1e9]     => false
  [0.0, -0.0]      => false
  [0.0, 1.0]       => true
  [-1.0, 0.0]      => true
  [1.0, -1.0, 1.0] => true
}
