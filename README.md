# rankweights
This package is for a team that ranks results by a weighted sum of signals, and has been guessing at
the weights. You give it your signals, and queries whose candidates have signal values and human
grades. It returns a formula that you can read, its results on queries that it never trained on, and
the queries that got worse.

It moves one weight at a time. For each, it finds the points where candidates would trade places, and
takes a round number from the best interval that holds one. It stops when no single weight can do
better, which needn't be the best of all formulas.

## Tuning a formula
Add the package to your project with `stet add PATH/TO/THIS/FOLDER team/rankweights`. Save this as
src/main.stet, and run it with `stet run src/main.stet`.

```stet
import team/rankweights { Candidate, Options, Query, Signal }

fn main() {
  signals = [
    Signal { name: "title", start: 1.0, limit: :frozen },
    Signal { name: "fresh", limit: :helpful },
  ]

  // Each candidate has a value for each signal, in the same order.
  queries = [
    Query { id: "election", candidates: [
      Candidate { id: "archive", grade: 0, values: [2.0, 0.0] },
      Candidate { id: "live results", grade: 3, values: [1.0, 1.0] },
    ] },
    Query { id: "rome", candidates: [
      Candidate { id: "history", grade: 2, values: [5.0, 0.0] },
      Candidate { id: "traffic", grade: 0, values: [1.0, 1.0] },
    ] },
    Query { id: "weather", candidates: [
      Candidate { id: "climate", grade: 1, values: [2.5, 0.0] },
      Candidate { id: "forecast", grade: 3, values: [1.0, 1.0] },
    ] },
  ]

  report = rankweights.tune(signals, queries, Options { holdout: :named(["weather"]) })
  Console.print("{report}")
}
```
```text
score = 1 * title + 2 * fresh

signal  start  tuned
title       1      1
fresh       0      2

NDCG      queries  before   after  better  worse
training        2  0.8155  1.0000       1      0
held out        1  0.7967  1.0000       1      0

No query got worse.
```
demo/main.stet is a larger example, in which a query suffers.

A signal's `limit` is `:free` (the default), `:helpful` (never negative), `:harmful` (never positive)
or `:frozen`. Signals needn't share a scale. Grades run from 0, for irrelevant, to 255.

A query's quality is its NDCG, from 0 to 1, which is highest when the best grades come first. It counts
the grade itself, so if you want 2^grade - 1, pass that as the grade. Tied candidates count as the mean
over all of their orders, including any below the cutoff. Every query counts equally.

| Option | Default | Meaning |
|-|-|-|
| `holdout` | `:percent(20)` | The queries to evaluate on: a share from 0 to 99, or `:named(ids)` |
| `seed` | 0 | Another seed draws another share, and deals other folds |
| `cutoff` | 10 | How many of the top places count |
| `digits` | 3 | The most significant digits in a weight that moves, up to 15 |
| `min_gain` | 0.0001 | A weight only moves if mean training quality rises by more than this |
| `max_rounds` | 25 | The most passes over the weights. With 0, none moves |
| `drop_allowance` | none | How much mean training quality, from 0 to 1, you'll give up to drop signals |
| `folds` | none | The folds to cross-validate in: `:count(n)`, or `:listed(lists)` of query ids |

| In the report | What it holds |
|-|-|
| `formula`, `start` | The final and starting `weights`, with `weight(name)` and `score(values)` |
| `training`, `held_out` | Quality `before` and `after`, as a mean and for each query. `held_out` is none if nothing was held out |
| `suffered` | Each query that got worse, largest loss first, with its top candidates and their ties |
| `skipped` | The queries whose candidates don't differ in grade. They count on neither side, even if you name them |
| `steps`, `converged` | Each move, and whether tuning finished within `max_rounds` |
| `drops`, `undone`, `cross_validation` | The results of the next two sections |

`tune` fails with a `Problem` if a name or a query's id is used twice, a candidate has the wrong number
of values, a number is NaN or beyond ±1e100, or a starting weight breaks its sign limit. It also fails
if `holdout` names an unknown query or only skipped ones, or if nothing is left to train on.

## Dropping signals
To trade a little quality for a shorter formula, pass `Options { drop_allowance: 0.04 }`. When tuning
ends, converged or not, weights that aren't frozen are set to zero one at a time, cheapest first. The
allowance is for all of the drops together, and 0 still drops what costs nothing.

If the drops would end below your starting weights' training quality, the last ones are undone. So if
you start from tuned weights, little or nothing may be dropped, whatever the allowance.

The report's `drops` has each dropped `signal` in order, its `weight` and the `quality` after it.
`undone` names those that were kept, in the order that they would have gone. `steps` and `converged`
describe the tuning before the drops, and the rest is about the shortened formula.

## Cross-validating
With few queries, one hold-out can't tell you whether tuning helped. Pass `Options { folds: :count(5) }`,
and each training query is also measured with a formula that was tuned on the other folds. To keep
related queries together, list the folds yourself. Held-out and skipped queries take no part.

With nothing held out, the demo's training quality rises from 0.8686 to 0.9557, but five folds don't
show that new queries would gain:
```text
Cross-validated gain: -0.0074 (-0.1548 to 0.1399), unclear.
```

| In `cross_validation` | What it holds |
|-|-|
| `estimate` | The mean `gain`, an interval from `low` to `high` of two standard errors to each side, and a `verdict` |
| `folds` | Each fold's `queries`, its `formula`, and whether it `converged` |
| `outcomes` | Each training query's `fold`, counting from 1, and its quality `before` and `after` |
| `before`, `after` | Their means, over queries and not over folds |
| `suffered` | The outcomes that got worse, largest loss first |
| `weights` | Each signal's `lowest` and `highest` weight. It `is_unsteady` unless they're all positive, all negative or all zero |

The verdict is `:too_few_queries` with fewer than ten training queries. Otherwise it's `:better` if
`low` is above zero, `:worse` if `high` is below zero, and else `:unclear`.

## Limits
- A decaying signal can get a weight such as 3e+30, so that other signals stop counting for new pages.
  Give an age or a logarithm instead.
- The cross-validated interval is only a rough guide, since the folds share training data. More folds
  can make the verdict less reliable. With 100 queries of pure noise, it said "better" in 11, 20 and
  32 runs of 200, with 5, 10 and 100 folds.
- Ids are compared byte for byte, so "Shoes" may be trained on while "shoes" is held out.
- With a dozen signals, 10,000 queries of 100 candidates take about 10 seconds on four cores, and
  450 MB (bench/main.stet). Drops add about a tenth to the time. Five folds take about five times as
  long, and 550 MB.
- Memory grows with the candidates times the cutoff. On long lists, a deep cutoff takes much more
  time, and so do two signals that rise together. A signal whose values span more than 15 powers of
  ten can make tuning take six times as long.

## What's proved
These hold for every call of `tune` that ends without a panic. "Quality" here is the package's own
measure, and means within 1e-14 count as equal.
- **Training quality never ends below that of your starting weights,** and the report never shows it
  falling. That holds because each move and each drop is measured before it's kept.
- **Sign limits are kept, and a frozen weight comes back exactly as you gave it,** in every fold too.
- **No query is divided between training and evaluation.** Each goes whole to one side, unless it's
  skipped. The formula comes from the training side alone.
- **`suffered` has each query whose rounded quality fell, and no other.**
- A query's reported qualities are those of its own candidates under the two formulas, and each side's
  are their means.
- If you name queries to hold out, you get results for just those that aren't skipped, or a refusal.
- If any weight moves, tuning ends with a higher training quality. If it converged, the search could
  find no further move that gains more than `min_gain`.
- The drops together cost no more than the allowance, and without one there are none. They change just
  the weights that `drops` lists. They don't stop while the cheapest is within the allowance and no
  worse than the start, rounded or not.
- You get the folds that you asked for. Each training query is in exactly one, and is measured with a
  formula that comes from the other folds alone, by the same tuning and dropping. The cross-validated
  means and losses are true to those measurements.
- Bad signals and queries are refused, and other input is refused only over its hold-out or its folds.
  Named queries and `:percent(0)` are refused only for the reasons above. A number of folds is accepted
  just when it's from 2 to the number of training queries.

## What's only tested
- **Quality is NDCG by the formula's own scores,** averaged over every order of any ties.
- **Each move is a best one within its limit and digits, and none is missed,** except as the next
  section says. Moves keep off crossings that change quality, and `steps` lists them all.
- **`tune` doesn't panic,** whatever floats it's given.
- The drops are made cheapest first, no more are undone than need be, and `undone` and the quality
  after each drop are right.
- The cross-validated gain, interval, verdict and ranges of weights are right. Each fold matches a
  separate call of `tune`, and giving `folds` changes nothing else in the report.
- The held-out share and the dealt folds have the right sizes, and depend only on the ids and the seed.
- Other percentages and lists of folds are refused just when they should be, and each refusal names
  the right `Problem`.
- The report's lists are in order and have no repeats, and a suffered query shows its true top
  candidates and ties.
- Equally good rankings get equal qualities.
- The defaults, the formula's names and methods, and the printed page are as described.
- A long query takes memory in proportion to its candidates.
- On large made-up data, held-out and cross-validated quality come within 0.01 of the formula behind
  the grades, and a small allowance drops the signals that are pure noise.

## The fine print on rounding
Candidates tie if `formula.score` gives them the same score, or if they're equal on paper, as 0.1 + 0.2
and 0.3 are. That means that the terms in which they differ, each a weight times a value, cancel to
within 2^-52 (about 2e-16) of their total size. A whole weight times a whole value, each up to 2^53, is
exact and adds nothing to that size.
- A real difference that's smaller than that ties. Values that you rounded more than once, or to F32,
  may not.
- The same scores are never parted, and no score is ranked above a higher one. So two scores that are
  equal on paper may not tie if a third candidate, which isn't equal to both, has either score or one
  between them. Or it may join their tie, if it has the score of one and is equal on paper to the other.
- Where rounding ties scores, as it does 1 + 2^-60 and 1 + 2^-61, a better weight within a factor of
  20 of such ties may be missed, even when tuning says that it converged.

Mean qualities count as equal if they're within 1e-14, so a real difference that small is overlooked.
Equal means may go unrecognized past place 8,190, or where one tie covers hundreds of places within the
cutoff.

The report rounds each quality and each mean to nine places, so a loss of under a billionth may go
unlisted. About one time in a million, a drop that's just as good as the start would be shown a
billionth below it, and is undone for that.

## Changing the package
Start at `tune` in rankweights.stet, whose claims list its promises. NOTES.md has the finer rules. Each
module in src/ has its own tests beside it, if any. In tests/, a topic's worked cases are in
TOPIC_cases.tests, and its checks against a slow model are in TOPIC_model.tests.
