# rankweights
Tunes the weights of a linear scoring formula from graded examples. You give it your signals, and
queries whose candidates have signal values and human grades. It returns a formula that you can read,
its results on queries that it never trained on, and the queries that got worse. It can also
drop the signals that hardly matter, and cross-validate, to tell you whether tuning helped.

It moves one weight at a time. For each, it finds the points where candidates would trade places,
and takes a round number from the interval with the best ranking quality (NDCG). It stops when no
single weight can do better, which needn't be the best of all formulas.

## Using it
Add the package to your project with `stet add PATH/TO/THIS/FOLDER team/rankweights`.

```stet
import team/rankweights { Candidate, Options, Query, Signal }

fn main() {
  signals = [
    Signal { name: "title", start: 1.0, limit: :frozen },
    Signal { name: "fresh", limit: :helpful },
  ]

  // Each candidate has a value for each signal, in the same order.
  queries = [
    Query { id: "election", candidates: [
      Candidate { id: "archive", grade: 0, values: [2.0, 0.0] },
      Candidate { id: "live results", grade: 3, values: [1.0, 1.0] },
    ] },
    Query { id: "rome", candidates: [
      Candidate { id: "history", grade: 2, values: [5.0, 0.0] },
      Candidate { id: "traffic", grade: 0, values: [1.0, 1.0] },
    ] },
    Query { id: "weather", candidates: [
      Candidate { id: "climate", grade: 1, values: [2.5, 0.0] },
      Candidate { id: "forecast", grade: 3, values: [1.0, 1.0] },
    ] },
  ]

  report = rankweights.tune(signals, queries, Options { holdout: :named(["weather"]) })
  Console.print("{report}")
}
```
```text
score = 1 * title + 2 * fresh

signal  start  tuned
title       1      1
fresh       0      2

NDCG      queries  before   after  better  worse
training        2  0.8155  1.0000       1      0
held out        1  0.7967  1.0000       1      0

No query got worse.
```
demo/main.stet is a larger example, in which a query suffers. Run it with `stet run demo/main.stet`.

A signal's `limit` is `:free` (the default), `:helpful` (never negative), `:harmful` (never positive)
or `:frozen`. Signals needn't share a scale. Grades run from 0, for irrelevant, to at most 255.
A printed formula puts a name in parentheses if it has any of `+ - * / % ^ < > =`.

NDCG counts the grade itself, so if you want 2^grade - 1, pass that as the grade. Every query counts
equally, however many candidates it has. Ids are compared byte for byte, so "Shoes" may be trained on
while "shoes" is held out.

| Option | Default | Meaning |
|-|-|-|
| `holdout` | `:percent(20)` | The queries to evaluate on: a share from 0 to 99, or `:named(ids)` |
| `seed` | 0 | Another seed draws another share, and deals a number of folds afresh |
| `cutoff` | 10 | How many of the top places count |
| `digits` | 3 | The most significant digits in a weight that moves, up to 15 |
| `min_gain` | 0.0001 | A weight only moves if mean training quality rises by more than this |
| `max_rounds` | 25 | The most passes over the weights. With 0, it only measures the starting ones |
| `folds` | none | The folds to cross-validate in: `:count(n)`, or `:listed(lists)` of query ids |
| `drop_allowance` | none | How much mean training quality, from 0 to 1, you'll give up to drop signals |

| In the report | What it holds |
|-|-|
| `formula`, `start` | The final and starting `weights`, with `weight(name)` and `score(values)` |
| `training`, `held_out` | Mean quality `before` and `after`, from 0 to 1, and the same for each query. `held_out` is none if nothing was held out |
| `suffered` | Each query that got worse, largest loss first, with its top candidates before and after, and the places that tie with the next |
| `skipped` | The ids of queries whose candidates don't differ in grade, which count on neither side |
| `steps`, `converged` | Each move, and whether tuning finished within `max_rounds` |
| `drops` | Each dropped `signal` in order, with the `weight` that it had and the mean training `quality` after it |
| `undone` | The signals whose drops were undone to rank no worse than the start, in the order that they would have gone |
| `cross_validation` | None, unless you gave `folds` (see below) |

`tune` fails with a `Problem` if a name or a query's id is used twice, a candidate has the wrong
number of values, a number is NaN or beyond ±1e100, a starting weight breaks its sign limit, a query
named in `holdout` doesn't exist, none of the named queries has candidates that differ in grade, or
there's nothing left to train on, as when you name every usable query.

Tied candidates count as the mean over all of their orders, as if you showed them in a random order.
So a signal that only breaks ties at random gains nothing on average. On the page, "=" joins the
tied grades of a query that got worse, as in "3 0=1", and ends the list if the tie goes on below the
cutoff.

With a dozen signals, 10,000 queries of 100 candidates take about 10 seconds on four cores, and 450 MB
(bench/main.stet). Memory grows with the candidates times the cutoff. Time grows with the pairs of a
query's candidates that could reach the top, so on long lists a deep cutoff costs much more, and so
do two signals that rise together. A signal whose values span more than 15 powers of ten, as a
saturated probability's do, can make it take six times as long.

## Ties and rounding
Quality is that of the ranking that `formula.score` gives. Candidates tie if their scores are the same,
or equal on paper, as 0.1 + 0.2 and 0.3 are. Otherwise the higher score ranks first.

Floats can't always tell rounding from a real difference, so "equal on paper" goes by one rule. Leave
out the signals whose values the two candidates share. They're equal if their remaining terms, each a
weight times a value, cancel to within 2^-52 (about 2e-16) of those terms' total size. A whole weight
times a whole value, each up to 2^53, is exact and adds nothing to that size. The limits are:
- A real difference that's smaller than that ties. Values that you rounded more than once, or to F32,
  may not.
- The same scores are never parted, and no score is ranked above a higher one. So two different scores
  that are equal on paper may not tie if a third candidate, which isn't equal to both, has either score
  or one between them. Or that candidate may join their tie, if it has the same score as one and is
  equal on paper to the other.

Mean qualities count as equal if they're within 1e-14, in choosing moves and drops, and against
`min_gain`, the allowance and your starting weights. So a real difference that small is overlooked.
Equal means may go unrecognized past place 8,190, or where one tie covers hundreds of places within the
cutoff. And about one time in a million, a drop that's just as good as the start would be shown a
billionth below it, and is undone for that.

The report rounds each quality and each mean to nine places. A query got worse if its rounded quality
fell, so a loss of under a billionth may not be listed.

## Dropping signals
Give `drop_allowance` to trade a little quality for a shorter formula. When tuning ends, converged or
not, signals are dropped one at a time. A drop sets one weight to zero and changes no other. Here are
the demo's ten searches, where tuning alone reaches 0.9557 with three signals:

```stet
options = Options { holdout: :percent(0), drop_allowance: 0.04 }
Console.print("{rankweights.tune(signals, graded_searches(), options)}")
```
```text
score = 1 * text_match + 15 * stars

signal      start  tuned
text_match      1      1
stars           1     15
saves       0.005      0
minutes         0      0

Dropped: minutes.

NDCG      queries  before   after  better  worse
training       10  0.8686  0.9216       3      1

got worse  side      before   after  top grades before  top grades after
cookies    training  1.0000  0.9639  3 1 0              3 0 1
```
Any signal can go unless it's frozen or its weight is already zero. The next is the one whose dropping
leaves the highest mean training quality, and of equals the one declared last. Dropping stops when that
would be more than the allowance below what tuning reached, so the allowance is for all of the drops
together. An allowance of 0 still drops what costs nothing.

**Training quality still never ends below that of your starting weights.** If the drops would take it
there, the last ones are undone. So if you start from weights that are already tuned, little or
nothing may be dropped, whatever the allowance. The report's `undone` lists the signals that the final
formula kept for that reason, and the page says "Kept, to rank no worse than the start: b, a."

`formula`, `training`, `held_out` and `suffered` are about the shortened formula, while `steps` and
`converged` describe the tuning before the drops. In cross-validation, each fold's formula is
shortened in the same way, by the queries that it was tuned on.

Each drop measures the training queries once for each signal that could go. With a dozen signals,
that adds about a tenth to the time.

## Cross-validating
With few queries, one hold-out can't tell you whether tuning helped. Give `folds`, and each training
query is also measured with weights that were tuned on the other folds, from your starting weights
and with your limits and options. The rest of the report stays as it was. Here are the demo's ten
searches:

```stet
options = Options { holdout: :percent(0), folds: :count(5) }
report = rankweights.tune(signals, graded_searches(), options)
Console.print("{report}")

if report.cross_validation is some(found) and found.estimate.verdict == :better {
  Console.print("Ship {report.formula}")
}
```
```text
score = 1 * text_match + 15 * stars - 0.007 * minutes

signal      start   tuned
text_match      1       1
stars           1      15
saves       0.005       0
minutes         0  -0.007

NDCG             queries  before   after  better  worse
training              10  0.8686  0.9557       4      0
cross-validated       10  0.8686  0.8611       4      5

No query got worse.

Cross-validated gain: -0.0074 (-0.1548 to 0.1399), unclear.

over the folds  lowest  highest
text_match           1        1
stars                3       80
saves                0    0.005  unsteady
minutes          -0.03        0  unsteady

cross-validated loss  fold  before   after
brisket                  2  1.0000  0.6885
sourdough                1  1.0000  0.6885
omelette                 3  1.0000  0.8212
weeknight chili          3  0.7967  0.6885
cookies                  5  1.0000  0.9639
```
The final formula gains on the queries that it was tuned on, but nothing here shows that it would on
new ones. The page lists the ten largest cross-validated losses, and counts any others.

**The interval is only a rough guide,** since the folds share training data, so the queries' changes
aren't independent.

`:count(n)` deals the training queries by their ids and the seed, into folds whose sizes differ by one
at most. To keep related queries together, list the folds yourself, as in
`folds: :listed([["salad", "omelette"], ["brisket", "cookies"]])`. Held-out and skipped queries take no
part, and are passed over if a list names them. Folds count from 1.

| In `cross_validation` | What it holds |
|-|-|
| `folds` | Each fold's `queries`, its `formula`, and whether it `converged` |
| `outcomes` | Each training query's `fold`, and its quality `before` and `after`, in the order given |
| `before`, `after` | Their means, over queries and not over folds |
| `suffered` | The outcome of each query that got worse under its fold's formula, largest loss first |
| `estimate` | The `gain`, which is the mean change in quality, an interval from `low` to `high` of two standard errors to each side, and a `verdict` |
| `weights` | Each signal's `lowest` and `highest` weight over the folds. It `is_unsteady` unless they're all positive, all negative or all zero |

The verdict is `:too_few_queries` with fewer than ten training queries. Otherwise it's `:better` if
`low` is above zero, `:worse` if `high` is below zero, and else `:unclear`.

After its other refusals, `tune` fails with the first of these that applies: `:too_few_folds` for fewer
than two, `:too_many_folds` for a count above that of the training queries,
`:unknown_query_in_fold(id)`, `:query_listed_twice(id)`, `:query_in_no_fold(id)`, and
`:empty_fold(fold)` for a list with no training query.

Each fold costs one more tuning. Five folds make the benchmark above take about five times as long,
and 550 MB. With 150 queries of 100 candidates they take under a second.

## What's proved
These hold for every call of `tune` that ends without a panic. "Quality" here is the package's own
measure. That it's NDCG by the formula's own scores, averaged over the orders of any ties, is only
tested. Means within 1e-14 count as equal throughout.
- Training quality with the final weights is no lower than with the starting ones, and
  `training.after` is never below `training.before`. That holds because each move and each drop is
  measured before it's kept.
- If the search moves any weight, it ends with a higher mean training quality than it started with.
- A helpful signal's weight isn't negative, a harmful one's isn't positive, and a frozen one is
  exactly as it was given.
- Each of your queries whose grades differ goes whole to one side, and the sides hold nothing else.
  The other queries are in `skipped`.
- With `:named`, the held-out queries are exactly the named ones that aren't skipped, and if you
  named any there's at least one. With `:percent(0)` there are none.
- The weights, the steps and the drops are worked out from the training side alone. `training`
  reports that side, `held_out` reports the other, and no id is in both.
- A query's `before` and `after` are the quality of its own candidates, at your cutoff, with your
  starting weights and with the final ones. A side's `before` and `after` are their means. Each is
  rounded to nine places by itself.
- `suffered` has each query whose rounded quality fell, and no other. Each lists as many of its own
  candidates as the cutoff counts. That they're the top ones, and which of them tie, is only tested.
- If `converged` is true, then before any drops the search could find no further move that gains more
  than `min_gain`, with your limits, cutoff and digits. That it overlooks no move is only tested.
- The drops together cost no more mean training quality than `drop_allowance`. Without it there are
  none, and the final formula and each fold's are what the search reached.
- Each signal in `drops` isn't frozen, had the weight that's listed, which wasn't zero, and ends at
  zero. No other weight changes, and the last drop's `quality` is `training.after`.
- Dropping doesn't stop while the cheapest drop is within the allowance and no worse than the start,
  rounded or not. That the drops are made and listed cheapest first is only tested.
- A repeated name or query id, a wrong number of values, a number out of range and a starting weight
  of the wrong sign are all refused. Other input is refused only over its hold-out or its folds.
- `:percent(0)` is refused just when no query's grades differ. `:named` is refused just when an id is
  unknown, no query is left to train on, or you name only skipped queries. When other percentages are
  refused is only tested.
- A number of folds is accepted just when it's from 2 to the number of training queries. Which lists
  of folds are accepted is only tested.
- `cross_validation` is there just when you gave `folds`, and has as many folds as you asked for. Each
  training query is in exactly one, and they hold no other query. With `:listed`, a query is in the
  fold that you listed it in.
- A fold's weights, and whether it converged, come from the same search and dropping as the final
  formula's, run on just the training queries outside that fold. They keep your sign limits and frozen
  weights.
- A cross-validated query's `before` and `after` are the quality of its own candidates, with your
  starting weights and with its own fold's. The overall `before` and `after` are their means, and the
  cross-validated `suffered` has each query whose rounded quality fell, and no other.

## What's only tested
- That the quality which is measured and reported is the mean NDCG over every order of a query's
  ties, against a list of all those orders and a plain model.
- That the ranking and its ties are those of `score`, beside dates and decayed values too, against
  exact decimals.
- That a setback's lists are the top of each ranking, with its ties marked.
- That a weight which moves keeps off every crossing that changes a query's quality.
- That each move is a best one within its limit and digits, that no move is missed, and that `steps`
  lead from the start to the weights before any drops. Whole calls are replayed against a search of
  every crossing.
  Where rounding ties scores, as it does 1 + 2^-60 and 1 + 2^-61, a move may be missed, or be worse
  than a weight within a factor of 20 of such ties, even when tuning says that it converged.
- The order of the drops, the quality after each but the last, that none is listed twice, and that no
  more are undone than it takes to end no worse than the start, against a plain model. The same goes
  for which signals `undone` lists.
- Which `Problem` a refusal names, its message, and that `tune` doesn't panic on any floats.
- The defaults, the size and stability of the held-out share, the order of `suffered`, the names in a
  formula, `weight` and `score`, and the printed page.
- That no query is listed twice in `suffered` or `skipped`.
- That rankings which are equally good by coincidence get exactly the same quality (NOTES.md), and
  that equal means come out within 1e-14.
- That a fold's formula is what a separate call of `tune` gives on the other folds' queries, and that
  giving `folds` changes nothing else in the report.
- That dealt folds differ in size by one at most, and depend only on the training ids and the seed.
- The reported gain, interval and verdict, each signal's range and whether it's unsteady, and the
  order of the cross-validated losses.
- That a long query is tuned in memory proportional to its candidates, however its signals are related.
- That on large made-up data, held-out and cross-validated quality come within 0.01 of the formula
  behind the grades, and that a small allowance drops the two signals that are pure noise.
