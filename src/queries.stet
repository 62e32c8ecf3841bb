// The graded examples that a team supplies.

// `values` has one number for each signal, in the order that the signals were declared. A higher
// grade is better, and 0 means irrelevant. The id is only there to be shown in reports.
pub data Candidate { id: Text, grade: u8, values: List<F64> }

pub data Query { id: Text, candidates: List<Candidate> }

// Whether some orders of the candidates are better than others. If not, the query says nothing
// about any weights.
pub fn Query.is_informative(self) -> Bool {
  claim result == any a in @candidates {
    any b in @candidates { a.grade != b.grade }
  }

  @candidates.any(candidate => candidate.grade != @candidates[0].grade)
}

pub spec fn has_distinct_ids(queries: [Query]) -> Bool {
  every i in 0..queries.size {
    every j in 0..i { queries[i].id != queries[j].id }
  }
}
