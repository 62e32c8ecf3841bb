// Compares the starting weights with the final ones, query by query.
import parallel
import ./means { Quality }
import ./ndcg
import ./queries { Candidate, Query }
import ./ranking { Cutoff }

// One query's quality with the starting weights and with the final ones.
pub data Outcome { query: Text, before: Quality, after: Quality }

// The mean quality of some queries, and the outcome for each, in the order that they were given.
pub data Results { before: Quality, after: Quality, outcomes: List<Outcome> }

pub spec fn are_for(outcomes: [Outcome], queries: [Query]) -> Bool {
  outcomes.size == queries.size and every i, query in queries { outcomes[i].query == query.id }
}

pub table Side | title: Str {
  training     | "training"
  held_out     | "held out"
}

// A query that got worse, with its top candidates, best first, under each set of weights. Tied
// candidates are listed lowest grade first.
pub data Setback {
  query: Text,
  side: Side,
  before: Quality,
  after: Quality,
  top_before: List<Candidate>,
  top_after: List<Candidate>,
  // The places in those lists, from 0, whose candidate ties with the next in the ranking. For the
  // last place, that one is below the cutoff.
  ties_before: List<Int> = [],
  ties_after: List<Int> = [],
}

spec fn Setback.tells_of(self, outcome: Outcome) -> Bool {
  @query == outcome.query and @before == outcome.before and @after == outcome.after
}

pub spec fn lists_all_losses(setbacks: [Setback], side: Side, outcomes: [Outcome]) -> Bool {
  every outcome in outcomes {
    if outcome.after < outcome.before {
      any setback in setbacks { setback.side == side and setback.tells_of(outcome) }
    }
  }
}

pub spec fn is_a_loss_in(setback: Setback, outcomes: [Outcome]) -> Bool {
  setback.after < setback.before and any outcome in outcomes { setback.tells_of(outcome) }
}

// The final weights are those that are left after any drops.
pub data Comparison { start: List<F64>, final: List<F64>, cutoff: Cutoff }

pub fn Comparison.results(self, queries: [Query]) -> Results {
  require not queries.is_empty()

  claim result.before == ndcg.mean_quality(@start, queries, @cutoff)
  claim result.after == ndcg.mean_quality(@final, queries, @cutoff)
  claim result.outcomes.size == queries.size
  claim every i, query in queries {
    result.outcomes[i].query == query.id
      and result.outcomes[i].before == ndcg.quality(@start, query, @cutoff)
      and result.outcomes[i].after == ndcg.quality(@final, query, @cutoff)
  }

  Results {
    before: ndcg.mean_quality(@start, queries, @cutoff),
    after: ndcg.mean_quality(@final, queries, @cutoff),
    outcomes: parallel.map(queries, query => {
      Outcome {
        query: query.id,
        before: ndcg.quality(@start, query, @cutoff),
        after: ndcg.quality(@final, query, @cutoff),
      }
    }),
  }
}

// `outcomes` has one for each of the queries.
pub fn Comparison.setbacks(
  self,
  side: Side,
  queries: [Query],
  outcomes: [Outcome],
) -> List<Setback> {
  require outcomes.size == queries.size

  claim lists_all_losses(result, side, outcomes)
  claim every setback in result { setback.side == side and is_a_loss_in(setback, outcomes) }
  claim every setback in result {
    any i in 0..queries.size {
      setback.query == outcomes[i].query
        and identical(setback.top_before, top_candidates(@start, queries[i], @cutoff))
        and identical(setback.top_after, top_candidates(@final, queries[i], @cutoff))
    }
  }

  var found = List<Setback>()
  for i, outcome in outcomes {
    if outcome.after >= outcome.before { continue }
    found.push(Setback {
      query: outcome.query,
      side,
      before: outcome.before,
      after: outcome.after,
      top_before: top_candidates(@start, queries[i], @cutoff),
      top_after: top_candidates(@final, queries[i], @cutoff),
      ties_before: tied_places(@start, queries[i], @cutoff),
      ties_after: tied_places(@final, queries[i], @cutoff),
    })
  }

  found
}

pub fn top_candidates(weights: [F64], query: Query, cutoff: Cutoff) -> List<Candidate> {
  claim result.size == min(cutoff, query.candidates.size)
  claim every listed in result {
    any candidate in query.candidates { identical(listed, candidate) }
  }

  ranking.top(weights, query, cutoff).map(entry => query.candidates[entry.at])
}

fn tied_places(weights: [F64], query: Query, cutoff: Cutoff) -> List<Int> {
  var places = List<Int>()
  for place, entry in ranking.top(weights, query, cutoff) {
    if entry.ties_with_next { places.push(place) }
  }

  places
}
