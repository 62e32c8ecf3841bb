// Tunes on long queries, with a limit on memory.
import random
import rankweights { Options, Query, Report, Signal, tune }
import tasks
import /src/helpers { nothing_held_out, query }

const candidate_count = 3000

// It allows 10 KB for each candidate, which is far less than their pairs would take.
fn tune_in_little_memory(example: Query) -> Report {
  declared = [Signal { name: "a", start: 1.0 }, Signal { name: "b" }]
  tasks.isolated(limits: tasks.Limits { memory: 10_000 * candidate_count }, () => {
    tune(declared, [example], nothing_held_out)
  })
}

test "a signal and its logarithm don't fill the memory" {
  rows = List.filled_by(candidate_count, i => {
    clicks = F64(i + 1)
    (u8(i % 3), [clicks, clicks.ln()].map(x => x))
  })

  expect tune_in_little_memory(query("long", rows)).converged
}

// How the second signal follows the first.
type Relation = same | opposite | squared | inverse | noisy | in_steps | constant | unrelated

fn Relation.follow(self, first: F64, edit rng: random.Rng) -> F64 {
  match self {
    :same => first
    :opposite => -first
    :squared => first * first
    :inverse => 1.0 / first
    :noisy => first + 0.001 * rng.normal()
    :in_steps => (first * 100.0).floor()
    :constant => 1.0
    :unrelated => rng.float()
  }
}

test "memory stays in proportion to the candidates, however the signals and grades are related" {
  (relation, grade_count, follows_signal) = (each(Relation.all), each(2, 256), each(false, true))
  var rng = random.new(1), rows = List<(u8, List<F64>)>()
  for _ in 0..candidate_count {
    first = rng.float()
    merit = if follows_signal { first } else { rng.float() }
    grade = u8((merit * F64(grade_count)).to_int_clamped(0, 255))
    rows.push((grade, [first, relation.follow(first, edit rng)]))
  }

  expect tune_in_little_memory(query("long", rows)).converged
}
