// Says how much some queries gained, and whether that stands out from their scatter.
import ./means { Quality }

pub table Verdict | title: Str {
  too_few_queries | "too few queries"
  better          | "better"
  worse           | "worse"
  unclear         | "unclear"
}

// With fewer queries than this, the interval is too unreliable for a verdict.
const min_queries = 10

// The mean change in quality, and the interval of two standard errors to each side of it.
pub data Estimate { gain: Quality, low: Quality, high: Quality, verdict: Verdict }

// Each change is one query's, in billionths.
pub fn of_changes(changes: [Int]) -> Estimate {
  require changes.size >= 2

  // The gain is the mean, to the nearest billionth.
  claim 2 * (result.gain.units * changes.size - changes.sum()).abs() <= changes.size

  claim (result.verdict == :too_few_queries) == (changes.size < 10)
  claim (result.verdict == :better) == (changes.size >= 10 and result.low > 0)
  claim if changes.size >= 10 and result.low <= 0 {
    (result.verdict == :worse) == (result.high < 0)
  }

  total = changes.sum()
  gain = Quality.units(total).div(changes.size, :half_up)
  mean = F64(total) / F64(changes.size)
  margin = 2.0 * standard_error(changes)
  (low, high) = (nearest(mean - margin), nearest(mean + margin))
  Estimate { gain, low, high, verdict: verdict_on(changes.size, low, high) }
}

fn standard_error(changes: [Int]) -> F64 {
  var total = i128(0), squares = i128(0)
  for change in changes {
    total += change
    squares += i128(change) * change
  }

  // This is n times the sum of the squared deviations. It's exact, so the order of the queries
  // can't affect it, and equal changes give 0.
  spread = squares * changes.size - total * total
  count = F64(changes.size)
  (F64(spread) / (count - 1.0)).sqrt() / count
}

fn nearest(billionths: F64) -> Quality {
  Quality.units(billionths.round().to_int() else panic("a change in quality is at most 1"))
}

fn verdict_on(query_count: Int, low: Quality, high: Quality) -> Verdict {
  if query_count < min_queries { return :too_few_queries }
  if low > 0 { :better } else if high < 0 { :worse } else { :unclear }
}
