// Quality is that of the ranking that the formula's own scores give, however close they are.
import rankweights { Options, Query, Report, Signal, tune }
import /src/helpers { change_of, frozen_at_1, nothing_held_out, query }

// The values are a date in milliseconds, a text score that ranks perfectly, and a misleading flag.
fn dated(id: Str, signal_count: Int = 3) -> Query {
  query(id, List.filled_by(100, i => {
    values = [1.7e12, F64(i) / 1000.0, F64(Int(i >= 80 and i % 2 == 0))]
    (u8(Int(i >= 90)), copy values[..signal_count])
  }))
}

test "beside a date in milliseconds, a perfect ranking is left alone" {
  declared = [frozen_at_1("date"), frozen_at_1("text"), Signal { name: "flag" }]
  report = tune(declared, [dated("q")], nothing_held_out)
  expect change_of(report.training) == "1.0000 to 1.0000" and report.steps.is_empty()

  many = List.filled_by(20, i => dated("q{i}"))
  validated = tune(declared, many, Options { ..nothing_held_out, folds: :count(5) })
  expect validated.cross_validation is some(found)
    and found.estimate.gain == 0
    and found.estimate.verdict == :unclear
}

test "beside a date in milliseconds, the only useful signal isn't dropped" {
  options = Options { ..nothing_held_out, max_rounds: 0, drop_allowance: 0 }
  report =
    tune([frozen_at_1("date"), Signal { name: "text", start: 1.0 }], [dated("q", 2)], options)
  expect change_of(report.training) == "1.0000 to 1.0000" and report.drops.is_empty()
}

test "year-old pages aren't put in the worst order for a tie that they don't have" {
  pages = query("q", [
    (0, [1.0, 0.5.powi(50), 3.0]),
    (2, [1.0, 0.5.powi(52), 2.0]),
    (1, [1.0, 0.5.powi(51), 1.0]),
  ])

  (stars, max_rounds, expected) = each((1.0, 25, "0.6697 to 0.6697"), (0.0, 0, "0.6199 to 0.6199"))
  declared = [
    frozen_at_1("title"),
    Signal { name: "fresh", start: 1.0, limit: :helpful },
    Signal { name: "stars", start: stars, limit: :helpful },
  ]

  report = tune(declared, [pages], Options { ..nothing_held_out, max_rounds })
  expect change_of(report.training) == expected and report.steps.is_empty()
}

test "scores tie if they're equal on paper, or come out the same" {
  on_paper = query("q", [(1, [0.1, 0.2]), (0, [0.3, 0.0])])
  same = query("q", [(1, [1.0, 0.5.powi(60)]), (0, [1.0, 0.5.powi(61)])])
  report = tune([frozen_at_1("a"), frozen_at_1("b")], [each(on_paper, same)], nothing_held_out)
  expect change_of(report.training) == "0.8155 to 0.8155"
}
