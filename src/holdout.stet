// Divides the queries, each one whole, between training and evaluation.
import siphash
import ./checks { Problem }
import ./queries { Query }

pub type Percent = Int where 0 <= it < 100

pub type Holdout =
  // About this share of the queries. Any share above 0 leaves at least one query on each side.
  | percent(Percent)
  // The queries with these ids.
  | named(List<Text>)

pub data Split { training: List<Query>, held_out: List<Query> }

// The query is there whole, with every one of its candidates.
pub spec fn is_among(query: Query, side: [Query]) -> Bool {
  any each in side { identical(each, query) }
}

// Queries that aren't informative go on neither side.
pub fn split(queries: [Query], holdout: Holdout, seed: u64) -> Split fails Problem {
  claim if succeeds { not result.training.is_empty() }
  claim if succeeds {
    every trained in result.training {
      every held in result.held_out { trained.id != held.id }
    }
  }

  claim if succeeds {
    every query in queries {
      if query.is_informative() {
        is_among(query, result.training) or is_among(query, result.held_out)
      }
    }
  }

  // A side holds nothing but those queries, and none is counted twice.
  claim if succeeds {
    result.training.size + result.held_out.size == queries.count(query => query.is_informative())
      and (every query in result.training { query.is_informative() and is_among(query, queries) })
      and (every query in result.held_out { query.is_informative() and is_among(query, queries) })
  }

  // The queries that are named are held out, and no others.
  claim if succeeds and holdout is :named(ids) {
    (every trained in result.training { not ids.has(trained.id) })
      and (every held in result.held_out { ids.has(held.id) })
  }

  claim if succeeds and holdout == :percent(0) { result.held_out.is_empty() }

  claim if succeeds and holdout is :named(ids) { result.held_out.is_empty() == ids.is_empty() }

  // Named queries are only refused if one is unknown, or they leave a side with nothing.
  claim if holdout is :named(ids) {
    succeeds
      == ((every id in ids {
        any query in queries { query.id == id }
      })
        and (any query in queries { query.is_informative() and not ids.has(query.id) })
        and (ids.is_empty()
          or any query in queries { query.is_informative() and ids.has(query.id) }))
  }

  // A refusal of names gives a cause that's true of the input.
  claim if holdout is :named(ids) {
    has_usable = any query in queries { query.is_informative() }
    has_named = any query in queries { query.is_informative() and ids.has(query.id) }
    has_unnamed = any query in queries { query.is_informative() and not ids.has(query.id) }
    (if fails :too_few_queries { not has_usable })
      and (if fails :nothing_to_evaluate { has_usable and not has_named })
      and (if fails :all_held_out { has_usable and not has_unnamed })
  }

  claim if holdout == :percent(0) { succeeds == queries.any(query => query.is_informative()) }

  held_ids = match holdout {
    :percent(percent) => drawn_ids(queries, percent, seed)
    :named(ids) => named_ids(queries, ids)
  }

  training = queries.filter(query => query.is_informative() and not held_ids.has(query.id))
  held_out = queries.filter(query => query.is_informative() and held_ids.has(query.id))
  if holdout is :named(ids) and not ids.is_empty() {
    if training.is_empty() and not held_out.is_empty() { fail :all_held_out }
    if held_out.is_empty() and not training.is_empty() { fail :nothing_to_evaluate }
  }

  if training.is_empty() { fail :too_few_queries }
  Split { training, held_out }
}

// The draw goes by a hash of each id and not by position. So it's the same in any order, and as the
// examples grow, few queries that were once trained on come to be evaluated on.
fn drawn_ids(queries: [Query], percent: Percent, seed: u64) -> Set<Text> {
  if percent == 0 { return Set() }
  ids = shuffled_ids(queries, seed)
  count = max(1, min((ids.size * percent + 50) / 100, ids.size - 1))
  Set.of(ids.first_items(count))
}

// The ids of the informative queries, in an order that only those ids and the seed decide.
pub fn shuffled_ids(queries: [Query], seed: u64) -> List<Text> {
  var key = [u8(0); 16]
  key[..8].copy_from(seed.le_bytes())

  var tickets = List<(u64, Text)>()
  for query in queries {
    if query.is_informative() { tickets.push((siphash.siphash(key, query.id), query.id)) }
  }

  tickets.sort()
  tickets.map(ticket => ticket.1)
}

fn named_ids(queries: [Query], ids: [Text]) -> Set<Text> fails Problem {
  known = Set.of(queries.map(query => query.id))

  // A misspelled id would leave the query that was meant in training.
  if ids.first_where(id => not known.has(id)) is some(id) { fail :unknown_query(id) }
  Set.of(ids)
}
