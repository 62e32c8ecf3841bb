// Ranks a query's candidates by a linear formula, and shares the grades within each tie.
import ./queries { Query }
import ./scores { Scored }

// How many of the top places count.
pub type Cutoff = Int where it >= 1

// A candidate's worth is the mean grade of those that it ties with, itself included. Counting that
// in place of its grade gives the mean NDCG over every order of the tie. It's a whole number of
// units, so that earnings add up exactly, and a tie within one grade is worth just that grade.
pub type Worth = Int

// Each number up to 40 divides this, so the mean of a tie of that size is exact.
const units_per_grade = 5_342_931_457_063_200

pub fn worth_of(grade: u8) -> Worth { Int(grade) * units_per_grade }

pub fn mean_worth<T>(tied: [T], worth: fn(T) -> Worth) -> Worth {
  require not tied.is_empty()

  var total = i128(0)
  for each in tied { total += worth(each) }
  Int(total / tied.size)
}

// A ranked candidate, which is `at` this position in its query.
pub data Entry { at: Int, worth: Worth, ties_with_next: Bool = false }

// Returns the candidates, best first. A tie is listed lowest grade first.
pub fn best_first(weights: [F64], query: Query) -> List<Entry> {
  scored = query.candidates.map(candidate => scores.score(weights, candidate.values))
  var ranked =
    List.filled_by(scored.size, at => Entry { at, worth: worth_of(query.candidates[at].grade) })
  scores.rank(
    edit ranked,
    weights,
    query.candidates,
    entry => Scored { at: entry.at, score: scored[entry.at] },
    (edit tied) => {
      tied.sort_with((a, b) => a.worth < b.worth)
      worth = mean_worth(tied, entry => entry.worth)
      for edit entry in tied { entry.worth = worth }
      for edit entry in tied[..tied.size - 1] { entry.ties_with_next = true }
    },
  )
  ranked
}

pub fn top(weights: [F64], query: Query, cutoff: Cutoff) -> List<Entry> {
  var ranked = best_first(weights, query)
  ranked.truncate(cutoff)
  ranked
}
