// One weight that may move, and everything that stays put while it does.
import ./crossings { Direction }
import ./means
import ./ndcg
import ./queries { Query }
import ./ranking { Cutoff }
import ./readable { Digits }
import ./signals { Limit }

// `signal` is the position of the weight that may move, and `limit` is that signal's.
pub data Axis {
  weights: [F64],
  signal: Int,
  limit: Limit,
  queries: [Query],
  cutoff: Cutoff,
  digits: Digits,
}

// A weight, and the total points that its interval promises. The intervals don't show where
// rounding ties two scores, so it may get fewer or more.
pub data Proposal { weight: F64, points: i128 }

// A weight, and the total points that the queries really get with it.
pub data Move { weight: F64, points: i128 }

pub fn Axis.measure(self, weight: F64) -> Move {
  Move { weight, points: ndcg.total_with(@weights, @signal, weight, @queries, @cutoff) }
}

pub fn Axis.beats(self, points: i128, other: i128) -> Bool {
  means.beats(points, other, @queries.size)
}

pub table may_go(limit: Limit, direction: Direction) -> Bool {
  :free or :helpful | :up   => true
  :free or :harmful | :down => true
  _                 | _     => false
}

pub spec fn Axis.keeps_sign(self, weight: F64) -> Bool {
  (if @limit == :helpful { weight >= 0.0 }) and (if @limit == :harmful { weight <= 0.0 })
}
