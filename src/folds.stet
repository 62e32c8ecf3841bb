// Divides the training queries, each one whole, among the folds of a cross-validation.
import ./checks { Problem }
import ./holdout
import ./queries { Query }

pub type Folds =
  // This many folds, whose sizes differ by one at most.
  | count(Int)
  // The ids in each fold. Those of held-out and skipped queries are passed over.
  | listed(List<List<Text>>)

// The fold of each training query, by its id. Folds count from 1.
pub data Division { count: Int, by_id: Map<Text, Int> }

pub fn Division.fold_of(self, query: Query) -> Int {
  @by_id.get(query.id) else panic("every training query has a fold")
}

// There's a fold for each list, and each training query is in the fold of a list that names it.
pub spec fn Division.follows(self, lists: [List<Text>], training: [Query]) -> Bool {
  @count == lists.size and every query in training {
    @by_id.get(query.id) is some(fold) and 1 <= fold <= lists.size and lists[fold - 1].has(query.id)
  }
}

// `training` is the training side of `queries`.
pub fn divide(queries: [Query], training: [Query], folds: Folds, seed: u64) -> Division
    fails Problem {
  claim if folds is :count(count) {
    succeeds == (2 <= count <= training.size) and if succeeds { result.count == count }
  }

  claim if succeeds and folds is :listed(lists) { result.follows(lists, training) }

  match folds {
    :count(count) => deal(training, count, seed)
    :listed(lists) => follow_lists(queries, training, lists)
  }
}

fn deal(training: [Query], count: Int, seed: u64) -> Division fails Problem {
  if count < 2 { fail :too_few_folds }
  if count > training.size { fail :too_many_folds }

  var by_id = Map<Text, Int>()
  for turn, id in holdout.shuffled_ids(training, seed) { by_id[id] = turn % count + 1 }
  Division { count, by_id }
}

// Each kind of fault is looked for in all of the lists before the next kind is.
fn follow_lists(queries: [Query], training: [Query], lists: [List<Text>]) -> Division
    fails Problem {
  claim if succeeds { result.follows(lists, training) }

  if lists.size < 2 { fail :too_few_folds }

  known = Set.of(queries.map(query => query.id))
  for list in lists {
    if list.first_where(id => not known.has(id)) is some(id) { fail :unknown_query_in_fold(id) }
  }

  trained = Set.of(training.map(query => query.id))
  var by_id = Map<Text, Int>()
  for at, list in lists {
    for id in list {
      if not trained.has(id) { continue }
      if by_id.has(id) { fail :query_listed_twice(id) }
      by_id[id] = at + 1
    }
  }

  if training.first_where(query => not by_id.has(query.id)) is some(query) {
    fail :query_in_no_fold(query.id)
  }

  if lists.find_where(list => not list.any(id => trained.has(id))) is some(at) {
    fail :empty_fold(at + 1)
  }

  Division { count: lists.size, by_id }
}
