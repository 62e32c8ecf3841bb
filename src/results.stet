// Compares the starting weights with the tuned ones, query by query.
import ./ndcg { Cutoff, Quality }
import ./queries { Candidate, Query }

// One query's quality with the starting weights and with the tuned ones.
pub data Outcome { query: Text, before: Quality, after: Quality }

// The mean quality of some queries, and the outcome for each, in the order that they were given.
pub data Results { before: Quality, after: Quality, outcomes: List<Outcome> }

pub table Side | title: Str {
  training     | "training"
  held_out     | "held out"
}

// A query that got worse, with its top candidates, best first, under each set of weights.
pub data Setback {
  query: Text,
  side: Side,
  before: Quality,
  after: Quality,
  top_before: List<Candidate>,
  top_after: List<Candidate>,
}

pub data Comparison { start: List<F64>, tuned: List<F64>, cutoff: Cutoff }

pub fn Comparison.results(self, queries: [Query]) -> Results {
  require not queries.is_empty()

  before = ndcg.points_of_each(@start, queries, @cutoff)
  after = ndcg.points_of_each(@tuned, queries, @cutoff)
  Results {
    before: ndcg.mean(before.sum(), queries.size),
    after: ndcg.mean(after.sum(), queries.size),
    outcomes: List.filled_by(queries.size, i => {
      Outcome {
        query: queries[i].id,
        before: Quality.units(before[i]),
        after: Quality.units(after[i]),
      }
    }),
  }
}

// `outcomes` has one for each of the queries.
pub fn Comparison.setbacks(
  self,
  side: Side,
  queries: [Query],
  outcomes: [Outcome],
) -> List<Setback> {
  require outcomes.size == queries.size

  var found = List<Setback>()
  for i, outcome in outcomes {
    if outcome.after >= outcome.before { continue }
    found.push(Setback {
      query: outcome.query,
      side,
      before: outcome.before,
      after: outcome.after,
      top_before: top_candidates(@start, queries[i], @cutoff),
      top_after: top_candidates(@tuned, queries[i], @cutoff),
    })
  }

  found
}

fn top_candidates(weights: [F64], query: Query, cutoff: Cutoff) -> List<Candidate> {
  ndcg.top(weights, query, cutoff).map(at => query.candidates[at])
}
