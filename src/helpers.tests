// Examples for the tests of every module.
import ./options { Allowance }
import ./queries { Candidate, Query }
import ./signals { Limit, Signal }

// Each row is a grade and the signals' values. The candidates are named c0, c1 and so on.
pub fn query(id: Str, rows: [(u8, List<F64>)]) -> Query {
  candidates = List.filled_by(rows.size, i => {
    Candidate { id: "c{i}", grade: rows[i].0, values: rows[i].1 }
  })

  Query { id, candidates }
}

// Generated examples have three signals with few values, so that ties and shared crossings are
// common.
pub type SmallValue = Int where -3 <= it <= 3
pub type SmallGrade = u8 where it <= 3
pub type SmallCutoff = Int where 1 <= it <= 6
pub data SmallRow { grade: SmallGrade, values: [SmallValue; 3] }
pub type SmallRows = List<SmallRow> where it.size <= 8
pub type SmallTable = List<SmallRows> where it.size <= 6

pub fn floats(values: [SmallValue; 3]) -> List<F64> { values.map(value => F64(value)) }

// The queries are named q0, q1 and so on.
pub fn queries_of(small: [SmallRows]) -> List<Query> {
  List.filled_by(small.size, i => {
    query("q{i}", small[i].map(row => (u8(row.grade), floats(row.values))))
  })
}

pub data SmallSignal { start: SmallValue, limit: Limit }

// The signals are named s0, s1 and s2. A start takes the sign that its limit asks for.
pub fn signals_of(small: [SmallSignal; 3]) -> List<Signal> {
  List.filled_by(3, i => {
    start = match small[i].limit {
      :helpful => small[i].start.abs()
      :harmful => -small[i].start.abs()
      :free | :frozen => small[i].start
    }

    // Tenths aren't exact, so sums of them bring rounding in.
    Signal { name: "s{i}", start: F64(start) / 10.0, limit: small[i].limit }
  })
}

pub table SmallAllowance | amount: Allowance {
  nothing                | 0
  little                 | 0.02
  much                   | 0.1
  everything             | 1
}
