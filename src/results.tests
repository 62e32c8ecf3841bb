import ./helpers { query }

// The weights go from all on the first signal to all on the second.
const comparison = Comparison { start: [1.0, 0.0], final: [0.0, 1.0], cutoff: 1 }

fn examples() -> List<Query> {
  [
    query("better", [(0, [1.0, 0.0]), (1, [0.0, 1.0])]),
    query("worse", [(2, [1.0, 0.0]), (1, [0.0, 1.0])]),
    query("same", [(1, [1.0, 1.0]), (0, [0.0, 0.0])]),
  ]
}

test "results have each query's quality, and the means" {
  expect comparison.results(examples()) == Results {
    before: 0.666_666_667,
    after: 0.833_333_333,
    outcomes: [
      Outcome { query: "better", before: 0, after: 1 },
      Outcome { query: "worse", before: 1, after: 0.5 },
      Outcome { query: "same", before: 1, after: 1 },
    ],
  }
}

test "a setback shows what took the top" {
  [better, worse] = examples()[1].candidates else panic("it has two")
  outcomes = comparison.results(examples()).outcomes
  expect comparison.setbacks(:held_out, examples(), outcomes) == [
    Setback {
      query: "worse",
      side: :held_out,
      before: 1,
      after: 0.5,
      top_before: [better],
      top_after: [worse],
    },
  ]
}
