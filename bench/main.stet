// Tunes a dozen signals on made-up queries, and checks that the result is nearly as good as the
// hidden formula that the grades came from. Its arguments are the count of queries, the count of
// candidates in each, the cutoff, and optionally a number of folds to cross-validate in. With
// --drop, it also allows a little quality for drops, and checks that the useless signals go.
import random
import rankweights { Allowance, Candidate, Cutoff, Folds, Options, Query, Results, Signal }

// A signal's values are about `scale` in size, and the hidden formula's weight is worth / scale.
data Source { scale: F64, worth: F64, is_flag: Bool = false }

const sources = [
  Source { scale: 20.0, worth: 3.0 },
  Source { scale: 10.0, worth: 2.0 },
  Source { scale: 1.0, worth: 1.5 },
  Source { scale: 1e5, worth: 1.0 },
  Source { scale: 1e-6, worth: 1.0 },
  Source { scale: 1.0, worth: 1.0, is_flag: true },
  Source { scale: 1.0, worth: -2.0, is_flag: true },
  Source { scale: 365.0, worth: -1.0 },
  Source { scale: 5.0, worth: 0.5 },
  Source { scale: 100.0, worth: -0.5 },
  Source { scale: 1.0, worth: 0.0 },
  Source { scale: 1e3, worth: 0.0 },
]

fn made_up_candidate(edit rng: random.Rng, take id: Text) -> Candidate {
  // Real signals tend to rise and fall together.
  common = rng.normal()
  var values = List<F64>(), merit = rng.normal()
  for source in sources {
    level = 0.5 * common + rng.normal()
    value = if source.is_flag { F64(Int(level > 0.5)) } else { level }
    values.push(value * source.scale)
    merit += value * source.worth
  }

  Candidate { id, grade: u8((merit / 3.0).to_int_clamped(0, 4)), values }
}

fn held_out(report: rankweights.Report) -> Results {
  report.held_out else panic("a fifth is held out")
}

fn main() -> u8 {
  drop_allowance: Allowance? = if Env.args().any(arg => arg == "--drop") { 0.002 } else { none }
  numbers = Env.args().filter(arg => arg != "--drop").map(arg => Cutoff.of(arg.to_int() else 0))
  (query_count, candidate_count, cutoff, folds): (Int, Int, Cutoff, Folds?) = match numbers {
    [some(a), some(b), some(c)] => (a, b, c, none)
    [some(a), some(b), some(c), some(count)] => (a, b, c, :count(count))
    else => {
      Log.line("usage: bench QUERIES CANDIDATES CUTOFF [FOLDS] [--drop]")
      return 2
    }
  }

  var rng = random.new(1), queries = List<Query>()
  for q in 0..query_count {
    var candidates = List<Candidate>()
    for c in 0..candidate_count { candidates.push(made_up_candidate(edit rng, "c{c}")) }
    queries.push(Query { id: "q{q}", candidates })
  }

  guessed = List.filled_by(sources.size, i => Signal { name: "s{i}", start: 1.0 })
  began = Clock.monotonic()
  report = rankweights.tune(guessed, queries, Options { cutoff, folds, drop_allowance })
  Console.print("{report.steps.size} moves in {Clock.monotonic() - began}: {report.formula}")

  hidden = List.filled_by(sources.size, i => Signal {
    name: "s{i}",
    start: sources[i].worth / sources[i].scale,
  })

  ideal = rankweights.tune(hidden, queries, Options { cutoff, max_rounds: 0 })
  best = held_out(ideal).after
  found = held_out(report)
  Console.print(
    "held out: {found.before} before, {found.after} after, {best} for the hidden formula"
  )

  if report.cross_validation is some(validated) {
    aim = ideal.training.after
    Console.print("cross-validated: {validated.after} after, {aim} for the hidden formula")
    if validated.estimate.verdict != :better or validated.after < aim - 0.01 { return 1 }
  }

  if drop_allowance is not none {
    Console.print("dropped: {report.drops.map(drop => drop.signal).join(", ")}")
    for i, source in sources {
      if source.worth == 0.0 and report.formula.weights[i] != 0.0 { return 1 }
    }
  }

  if found.after >= best - 0.01 { 0 } else { 1 }
}
