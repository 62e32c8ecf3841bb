// Worked cases of where a weight moves to.
import rankweights { Limit, Options, Query, Signal, tune }
import /src/helpers { change_of, frozen_at_1, nothing_held_out, query, window }

fn tuned_weight(examples: [Query], limit: Limit, options: Options) -> F64 {
  declared = [frozen_at_1("base"), Signal { name: "x", limit }]
  tune(declared, examples, Options { ..options, holdout: :percent(0) }).formula.weights[1]
}

test "a weight moves to whichever side its limit allows" {
  expect Limit.all.map(limit => tuned_weight(window(1.0, 3.0), limit, Options {}))
    == [2.0, 2.0, 0.0, 0.0]
  expect Limit.all.map(limit => tuned_weight(window(-3.0, -1.0), limit, Options {}))
    == [-2.0, 0.0, -2.0, 0.0]
}

test "a weight has as many digits as the options allow" {
  expect tuned_weight(window(1.2, 1.4), :free, Options { digits: 1 }) == 0.0
  expect tuned_weight(window(1.2, 1.4), :free, Options { digits: 2 }) == 1.3
  expect tuned_weight(window(1.2341, 1.2349), :free, Options { digits: 4 }) == 0.0
  expect tuned_weight(window(1.2341, 1.2349), :free, Options { digits: 5 }) == 1.2345
}

test "the search looks as deep as the cutoff" {
  // At a weight of 1, the relevant candidate rises from thirteenth place to twelfth, and no higher.
  var rows = List.filled(11, (u8(0), [9.0, 1.0].map(x => x)))
  rows.push((0, [1.0, 0.0]))
  rows.push((1, [0.0, 1.0]))
  expect tuned_weight([query("deep", rows)], :free, Options { cutoff: 11 }) == 0.0
  expect tuned_weight([query("deep", rows)], :free, Options { cutoff: 12 }) == 2.0
}

test "a gain isn't passed over for one that rounding only seems to offer" {
  // No positive weight sets the candidates of `tied` apart. A negative one puts `real` right.
  tied = query("tied", [(0, [1.0, 0.3]), (1, [1.0, 0.1 + 0.2])])
  real = query("real", [(0, [2.0, 1.0]), (1, [1.0, 0.0])])
  examples = [tied, Query { ..tied, id: "tied too" }, real]
  expect tuned_weight(examples, :free, Options {}) == -2.0
}

fn copies(count: Int, example: Query) -> List<Query> {
  List.filled_by(count, i => Query { ..example, id: "{example.id} {i}" })
}

test "a weight too large to gain doesn't hide a modest one that does" {
  // `faint` is right above 1e30, where rounding ties the candidates of `even`, which were right.
  faint = query("faint", [(0, [1.0, 0.0]), (1, [0.0, 1e-30])])
  even = query("even", [(0, [1.0, 1.0]), (1, [2.0, 1.0])])
  plain = query("plain", [(0, [3.0, 0.0]), (1, [0.0, 1.0])])
  examples = [faint, plain] + copies(4, even)
  expect tuned_weight(examples, each(:free, :helpful), Options {}) == 6.0

  mirrored = examples.map(example => {
    query(
      example.id,
      example.candidates.map(it => (it.grade, [it.values[0], -it.values[1]].map(x => x))),
    )
  })

  expect tuned_weight(mirrored, :harmful, Options {}) == -6.0
}

test "a weight too small to break a tie doesn't hide a larger one that does" {
  faint = query("faint", [(0, [1.0, 0.0]), (1, [1.0, 1e-30])])
  expect tuned_weight([faint], :free, Options {}) == 3e14

  fainter = query("fainter", [(0, [1.0, 0.0]), (1, [1.0, 1e-114])])
  expect tuned_weight([fainter], :free, Options {}) == 3e98
}

test "where rounding spoils the best weight, the others are still searched in full" {
  // A weight of 1e16 or more would suit `faint`, but costs as much in the `even` queries.
  even = query("even", [(0, [1.0, 1.0]), (1, [2.0, 1.0])])
  faint = query("faint", [(0, [1.0, 0.0]), (1, [0.0, 1e-30])])
  lure = copies(2, faint) + copies(4, even)
  expect tuned_weight(lure, :free, Options { min_gain: 0 }) == 0.0
  expect tuned_weight(lure + window(0.95, 1.05), :free, Options { digits: 1 }) == 1.0
  expect tuned_weight(lure + window(1e-9, 3e-9), :free, Options {}) == 2e-9

  // Any weight from 1e-5 to 1e14 is as good, so it takes one near 1.
  expect tuned_weight(lure + window(1e-5, 1e14), :free, Options {}) == 3.0
}

test "a weight that falls short of its promise loses a tie with zero" {
  faint = query("faint", [(0, [1.0, 0.0]), (1, [1.0, 1e-300])])
  wants_less = query("less", [(1, [1.0, 0.0]), (0, [0.0, 1.0])])
  declared = [frozen_at_1("base"), Signal { name: "x", start: 9.0 }]
  expect tune(declared, [faint, wants_less], nothing_held_out).formula.weights == [1.0, 0.0]
}

test "a large value that all the candidates share doesn't hide an interval" {
  // Beside 2e7, the crossing at 0.2 comes out as 0.200000003, though the two still tie at 0.2.
  examples = [
    query("low", [(0, [0.0, 0.1, 0.0]), (1, [0.0, 0.0, 1.0])]),
    query("high", [(1, [2e7, 0.0, 0.5]), (0, [2e7, -0.1, 1.0])]),
  ]

  declared = [frozen_at_1("date"), frozen_at_1("base"), Signal { name: "x" }]

  expect tune(declared, examples, nothing_held_out).formula.weight("x") == 0.15
}

test "a date that two candidates share doesn't hide a narrow interval" {
  examples = window(0.010, 0.011).map(example => {
    query(example.id, example.candidates.map(each => (each.grade, [1.7e12] + each.values)))
  })

  declared = [frozen_at_1("date"), frozen_at_1("base"), Signal { name: "x" }]

  expect tune(declared, examples, nothing_held_out).formula.weight("x") == 0.0105
}

test "a weight keeps off a crossing whose tie is wider than its margin" {
  // Of the window's weights, only 1 would gain in `wide`, by a tie that ends near 1.00000002.
  wide = query("wide", [(0, [2e7 + 1.0, 0.0]), (1, [2e7, 1.0])])
  examples = window(0.95, 1.0000001).flat_map(example => copies(2, example)) + [wide]
  expect tuned_weight(examples, :free, Options { digits: 2 }) == 0.97
}

test "a weight may sit where candidates of one grade trade places" {
  // At 2, the third candidate of `alike` passes two twins, which changes nothing.
  alike = query("alike", [(1, [2.0, 0.0]), (1, [2.0, 0.0]), (1, [0.0, 1.0]), (0, [-1.0, 0.0])])
  expect tuned_weight(window(1.5, 2.5) + [alike], :free, Options { digits: 1 }) == 2.0
  expect tuned_weight(window(1.995, 2.005) + [alike], :free, Options {}) == 2.0
}

test "a weight keeps off a crossing whose tie is better than both of its sides" {
  // The relevant candidate is only in the top when all three tie, at 2.
  meeting = query("meeting", [(0, [4.0, 0.0]), (1, [2.0, 1.0]), (0, [0.0, 2.0])])
  examples = window(1.5, 2.5) + [meeting]
  expect tuned_weight(examples, :free, Options { cutoff: 1 }) == 1.7
  expect tuned_weight(examples, :free, Options { cutoff: 1, digits: 1 }) == 0.0
}

test "a weight may sit on a crossing whose tie is just as good as its sides" {
  // A grade of 1 leads on each side of 2, and there all four tie, with a mean of 1.
  meeting = query("meeting", [(1, [6.0, 0.0]), (0, [4.0, 1.0]), (2, [2.0, 2.0]), (1, [0.0, 3.0])])
  expect tuned_weight(window(1.5, 2.5) + [meeting], :free, Options { cutoff: 1, digits: 1 }) == 2.0
}

test "a decaying signal can get a huge weight, where an age gets a modest one" {
  fresh = Signal { name: "fresh", start: 1.0, limit: :helpful }
  age = Signal { name: "age", limit: :harmful }
  (signal, newer, older, expected) = each(
    (fresh, 0.5.powi(100), 0.5.powi(110), "1 * text + 3e+30 * fresh"),
    (age, 700.0, 770.0, "1 * text - 0.04 * age"),
  )

  pages = query("q", [(1, [1.0, newer]), (0, [2.0, older])])
  found = tune([frozen_at_1("text"), signal], [pages], nothing_held_out)
  expect "{found.formula}" == expected and change_of(found.training) == "0.6309 to 1.0000"
}
