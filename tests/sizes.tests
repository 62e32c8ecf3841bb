// Tunes on long queries, with a limit on memory.
import rankweights { Options, Query, Report, Signal, tune }
import tasks
import /src/helpers { query }

const candidate_count = 3000

// It allows 10 KB for each candidate, which is far less than their pairs would take.
fn tune_in_little_memory(example: Query) -> Report {
  declared = [Signal { name: "a", start: 1.0 }, Signal { name: "b" }]
  tasks.isolated(limits: tasks.Limits { memory: 10_000 * candidate_count }, () => {
    tune(declared, [example], Options { holdout: :percent(0) })
  })
}

test "a signal and its logarithm don't fill the memory" {
  rows = List.filled_by(candidate_count, i => {
    clicks = F64(i + 1)
    (u8(i % 3), [clicks, clicks.ln()].map(x => x))
  })

  expect tune_in_little_memory(query("long", rows)).converged
}
