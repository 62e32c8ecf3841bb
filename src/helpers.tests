// Examples for the tests of every module.
import ./queries { Candidate, Query }

// Each row is a grade and the signals' values. The candidates are named c0, c1 and so on.
pub fn query(id: Str, rows: [(u8, List<F64>)]) -> Query {
  candidates = List.filled_by(rows.size, i => {
    Candidate { id: "c{i}", grade: rows[i].0, values: rows[i].1 }
  })

  Query { id, candidates }
}
