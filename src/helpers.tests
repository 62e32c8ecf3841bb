// The examples and helpers that several files of tests share. The slow model is in model.tests.
import ./means { Quality }
import ./options { Allowance, Options }
import ./queries { Candidate, Query }
import ./results { Results }
import ./signals { Limit, Signal }

// Each row is a grade and the signals' values. The candidates are named c0, c1 and so on.
pub fn query(id: Str, rows: [(u8, List<F64>)]) -> Query {
  candidates = List.filled_by(rows.size, i => {
    Candidate { id: "c{i}", grade: rows[i].0, values: rows[i].1 }
  })

  Query { id, candidates }
}

// Queries named q0, q1 and so on, for tests in which only the ids matter.
pub fn numbered(count: Int) -> List<Query> {
  List.filled_by(count, i => query("q{i}", [(1, [1.0]), (0, [0.0])]))
}

// With the first weight at 1, both queries are right when the second is between `low` and `high`.
pub fn window(low: F64, high: F64) -> List<Query> {
  [
    query("low", [(0, [low, 0.0]), (1, [0.0, 1.0])]),
    query("high", [(1, [high, 0.0]), (0, [0.0, 1.0])]),
  ]
}

// Reads "a1 a2" as two ids.
pub fn ids(words: Str) -> List<Text> { words.words().map(word => Text(word)) }

pub fn ids_of(queries: [Query]) -> List<Text> { queries.map(each => each.id) }

// The queries that these results tell of, in the order that they were given.
pub fn queries_in(side: Results, examples: [Query]) -> List<Query> {
  examples.filter(example => side.outcomes.any(outcome => outcome.query == example.id))
}

pub fn frozen_at_1(name: Str) -> Signal { Signal { name, start: 1.0, limit: :frozen } }

pub fn title_and(extra: Signal = Signal { name: "extra" }) -> List<Signal> {
  [frozen_at_1("title"), extra]
}

// The title ties the candidates of `a` and of `b`. A positive extra puts `a` right and `b` wrong.
pub fn query_a() -> Query { query("a", [(1, [1.0, 1.0]), (0, [1.0, 0.0])]) }
pub fn query_b() -> Query { query("b", [(1, [1.0, 0.0]), (0, [1.0, 1.0])]) }

pub const nothing_held_out = Options { holdout: :percent(0) }

pub fn allowing(drop_allowance: Allowance?) -> Options {
  Options { ..nothing_held_out, drop_allowance }
}

pub fn short(quality: Quality) -> Text { F64(quality).to_fixed(4) }

// Reads as "0.8155 to 1.0000".
pub fn change(before: Quality, after: Quality) -> Text { "{short(before)} to {short(after)}" }

pub fn change_of(side: Results) -> Text { change(side.before, side.after) }

// Generated examples have three signals with few values, so that ties and shared crossings are
// common.
pub type SmallValue = Int where -3 <= it <= 3
pub type SmallGrade = u8 where it <= 3
pub type SmallCutoff = Int where 1 <= it <= 6
pub type SignalIndex = Int where 0 <= it < 3
pub type FewRounds = Int where 0 <= it <= 4
pub data SmallRow { grade: SmallGrade, values: [SmallValue; 3] }
pub type SmallRows = List<SmallRow> where it.size <= 8
pub type SmallTable = List<SmallRows> where it.size <= 6

pub fn floats(values: [SmallValue; 3]) -> List<F64> { values.map(value => F64(value)) }

// The queries are named q0, q1 and so on.
pub fn queries_of(small: [SmallRows]) -> List<Query> {
  List.filled_by(small.size, i => {
    query("q{i}", small[i].map(row => (u8(row.grade), floats(row.values))))
  })
}

pub data SmallSignal { start: SmallValue, limit: Limit }

// The signals are named s0, s1 and s2. A start takes the sign that its limit asks for.
pub fn signals_of(small: [SmallSignal; 3]) -> List<Signal> {
  List.filled_by(3, i => {
    start = match small[i].limit {
      :helpful => small[i].start.abs()
      :harmful => -small[i].start.abs()
      :free | :frozen => small[i].start
    }

    // Tenths aren't exact, so sums of them bring rounding in.
    Signal { name: "s{i}", start: F64(start) / 10.0, limit: small[i].limit }
  })
}

pub table SmallAllowance | amount: Allowance {
  nothing                | 0
  little                 | 0.02
  much                   | 0.1
  everything             | 1
}
