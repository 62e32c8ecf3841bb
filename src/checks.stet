// Refuses input that can't be tuned on, and says where the trouble is.
import ./queries { Query, has_distinct_ids }
import ./signals { Signal, is_in_range, max_magnitude }

// Where a candidate is in the input. Its position in the query counts from 0.
pub data Place { query: Text, position: Int }

pub type Problem =
  | duplicate_signal(Text)
  | start_out_of_range(Text)
  | start_has_wrong_sign(Text)
  | duplicate_query(Text)
  | wrong_value_count(Place)
  | value_out_of_range(Place, Text)
  | unknown_query(Text)
  | too_few_queries
  | nothing_to_evaluate
  | all_held_out
  | too_few_folds
  | too_many_folds
  | unknown_query_in_fold(Text)
  | query_listed_twice(Text)
  | query_in_no_fold(Text)
  | empty_fold(Int)

pub Problem is Shown {
  fn text(self) -> Text {
    range = "a number between -{max_magnitude} and {max_magnitude}"
    match self {
      :duplicate_signal(name) => "two signals are named {name}"
      :start_out_of_range(name) => "the starting weight of {name} isn't {range}"
      :start_has_wrong_sign(name) => "the starting weight of {name} breaks its sign limit"
      :duplicate_query(id) => "two queries have the id {id}: put all of its candidates in one"
      :wrong_value_count(place) => "{describe(place)} doesn't have one value for each signal"
      :value_out_of_range(place, name) => "the value of {name} for {describe(place)} isn't {range}"
      :unknown_query(id) => "query {id} is to be held out, but no query has that id"
      :too_few_queries => "there are too few queries whose candidates differ in grade"
      :nothing_to_evaluate => "no held-out query has candidates that differ in grade"
      :all_held_out =>
        "all the queries whose candidates differ in grade are held out, so none is left to train on"
      :too_few_folds => "cross-validation needs at least two folds"
      :too_many_folds => "there are more folds than training queries"
      :unknown_query_in_fold(id) => "query {id} is listed in a fold, but no query has that id"
      :query_listed_twice(id) => "training query {id} is listed twice in the folds"
      :query_in_no_fold(id) => "training query {id} isn't listed in any fold"
      :empty_fold(fold) => "fold {fold} has no training query"
    }
  }
}

fn describe(place: Place) -> Text { "candidate {place.position} of query {place.query}" }

spec fn is_usable(number: F64) -> Bool { -1e100 <= number <= 1e100 }

// What the README asks of the signals.
pub spec fn are_good_signals(signals: [Signal]) -> Bool {
  every i, signal in signals {
    is_usable(signal.start)
      and (if signal.limit == :helpful { signal.start >= 0.0 })
      and (if signal.limit == :harmful { signal.start <= 0.0 })
      and (every j in 0..i { signals[j].name != signal.name })
  }
}

// What it asks of the queries.
pub spec fn are_good_queries(queries: [Query], signal_count: Int) -> Bool {
  has_distinct_ids(queries) and every query in queries {
    every candidate in query.candidates {
      candidate.values.size == signal_count and every value in candidate.values { is_usable(value) }
    }
  }
}

pub fn check_signals(signals: [Signal]) fails Problem {
  claim succeeds == are_good_signals(signals)
  claim if succeeds {
    every signal in signals { signal.allows(signal.start) }
  }

  var names = Set<Text>()
  for at, signal in signals {
    invariant every name in names {
      any j in 0..at { signals[j].name == name }
    }

    if names.has(signal.name) { fail :duplicate_signal(signal.name) }
    names.add(signal.name)
    if not is_in_range(signal.start) { fail :start_out_of_range(signal.name) }

    // Flipping or zeroing the weight could leave the result worse than the start that was given.
    if not signal.allows(signal.start) { fail :start_has_wrong_sign(signal.name) }
  }
}

pub fn check_queries(queries: [Query], signal_names: [Text]) fails Problem {
  claim succeeds == are_good_queries(queries, signal_names.size)

  var ids = Set<Text>()
  for at, query in queries {
    invariant are_good_queries(queries[..at], signal_names.size)
    invariant every seen in queries[..at] { ids.has(seen.id) }
    invariant every id in ids {
      any j in 0..at { queries[j].id == id }
    }

    // The two parts would each be ranked alone, and count as two queries.
    if ids.has(query.id) { fail :duplicate_query(query.id) }
    ids.add(query.id)

    for position, candidate in query.candidates {
      if candidate.values.size != signal_names.size {
        fail :wrong_value_count(Place { query: query.id, position })
      }

      if candidate.values.find_where(value => not is_in_range(value)) is some(i) {
        fail :value_out_of_range(Place { query: query.id, position }, signal_names[i])
      }
    }
  }
}
