# Reviews

## 2027-01-07, at 0f8044d
Two bugs. A candidate is written as grade (values). Options are the defaults, with
`holdout: :percent(0)`, unless a case says otherwise.

### Bug 1: beside a large value, tuning can spoil a perfect ranking and report a gain
**Input.** The signals are date and text, both frozen at 1, and flag, free from 0. One query has 100
candidates, i = 0 to 99. Each has the date 1.7e12 (one day, in milliseconds) and the text i / 1000.
The flag is 1 for an even i from 80 up, and otherwise 0. The grade is 1 from i = 90 up, and otherwise 0.

**Right answer.** Quality starts at 1, and nothing moves, as happens if every date is 0.
`report.start.score` gives 100 different scores, with the ten good candidates on top. SPEC.md says
that training quality never ends below the start, and NOTES.md's rule 5 that every query which got
worse is reported. NOTES.md lets scores tie that differ only by rounding, to about 14 digits. That
covers two neighbors here, but not the first and the last, which are 400 steps of an F64 apart.

**What it did.** It counted all 100 as tied, moved flag to 3, and reported 0.1000 before, 0.5000 after
and "No query got worse." Ranked by the report's own `score`, the top ten grades go from all 1s to
1 1 1 1 1 0 0 0 0 0, so NDCG falls from 1 to 0.6489.
- With 20 such queries, `:percent(20)` and five folds, it says
  "Cross-validated gain: 0.4000 (0.4000 to 0.4000), better."
- With no flag, text free, `max_rounds: 0` and an allowance of 0, it drops text as costing nothing.
  NDCG by `score` falls from 1 to 0.1.
- With all three signals free, the formula is good, but a gain from 0.1 to 1 is reported for a ranking
  that didn't change.
- It shows on random data too: 30 queries of 100 candidates, with a dozen signals that include a date
  and a text score of about 0.8 ± 0.03, none frozen. `training.before` was off by up to 0.5 with one
  day's dates, 0.05 with a week's and 0.001 with a year's. With one day's, each of ten runs left a
  query that got worse out of `suffered`. None of these runs ended below its start.

### Bug 2 (small): equal mean qualities count as unequal, so the wrong signal goes, or none
NOTES.md names this gap for drops, but the ticket and README.md rule these answers out. It changed the
drops in about 30 of 58,000 small random calls. Each case uses two queries that mirror each other in a signal b:
x has 3 (b = 0) and 2 (b = 1), and y has 3 (b = 1) and 2 (b = 0). Their mean NDCG is exactly the same,
0.9567, at every weight of b.

| Input | Right answer | What it did |
|-|-|-|
| x and y, with b starting at 1, and an allowance of 0 or even 1 | Drop b: "An allowance of 0 still drops what costs nothing" | Dropped nothing |
| x and y with title 1 and a 0, the ticket's a1 and b1 and its signals title, a and b, and an allowance of 0.05 | Dropping a or b leaves the same 0.9322, so b goes, as it's declared last. No query suffers | "Dropped: a.", and x suffers |
| x and y, with b starting at 0, and `min_gain: 0` | No move, since mean quality can't rise | Moved b to 1, from 0.956700796 to 0.956700796, and x suffers |

Here a1 is 0 (1, 0, 0) and 1 (1, 1, 0), b1 is 0 (1, 0, 0) and 1 (1, 0, 1), title is frozen at 1, and a
and b are free from 0.

### Known gaps, for the owner to decide
- **Starting from tuned weights can stop all dropping** (NOTES.md's open question). With nine queries
  like a1 and one like b1, an allowance of 0.02 drops b. Start a and b at their tuned 1, and nothing
  goes even with an allowance of 1. The report doesn't say why.
- **Ids that differ only in case are different queries.** With the same candidates, "Shoes" was
  trained on and "shoes" held out, with no warning, which flatters the held-out results.
- **Signals that rise together are slow on very long lists,** as README.md warns. One query with a
  count and its logarithm took 1.5 s with 10,000 candidates, and 55 s with 50,000.
- **A better weight can be missed where rounding ties scores.** Against exact arithmetic, a move was
  missed or not the best in at least 0.1% of small calls with dates and tiny values, and 1% with
  saturated, decayed or huge values, at a cost of 0.25 in one case.

### What else was tried, and held
- Those 58,000 calls, on flags, small integers and hundredths, against a separate model with exact
  scores: each quality, move and drop, `suffered`, and the cross-validated qualities and interval.
  Each fold matched a separate call with the queries and candidates reversed. Only drops differed.
- 5,000 calls on extreme floats (±1e100, 5e-324, -0), and calls with no signals, an empty query, the
  largest cutoff, and ids with newlines or Japanese. None panicked or broke the page.
- Ties of 41 to 10,000 candidates, past place 8,190 too: equally good rankings stayed equal.
- Speed with many ties, 20,000 candidates, 256 grades and 200 folds: 11 s at most. The benchmark's
  10,000 queries took 5 s with drops.

## 2027-01-07, a second review, at cffc267
No new bug. The code is unchanged, so the two above are still open. Cases are written as above, and
"fresh" is a signal that halves each week: 0.5 ^ (age in days / 7).

### Gaps, for the owner to decide, worst first
1. **Tuning can make a tie that `score` doesn't have, and so report a loss as a gain.** NOTES.md lets
   scores that agree to 14 digits tie, which is why I don't call this a bug. But the only cost that it
   names is a missed move. Unlike bug 1, this needs no large value and no long run of scores.
   - The signals are title, frozen at 1, and fresh and stars, both helpful from 1. One query is
     0 (1, 2^-50, 3), 2 (1, 2^-52, 2) and 1 (1, 2^-51, 1), which are pages about a year old.
   - It moved stars to 0, counted all three as tied, and reported 0.6697 to 0.8100 and "No query got
     worse." With 20 such queries, `:percent(20)` and five folds, the verdict was "better".
   - `score` gives three different, exact numbers. By them, the grades go from 0 2 1 to 0 1 2, the
     worst order, and NDCG falls from 0.6697 to 0.6199.
   - On small random calls with such a signal, 0.02% to 0.2% ended below their start by `score`. None
     of 1,200 with 20 or 100 queries did. But with a flag, a decaying signal and stars, about half of
     the runs of 100 queries left out of `suffered` a query that got worse by `score`.
2. **A decaying signal can get a weight so large that a frozen signal stops counting.** It is the best
   interval, as SPEC.md asks, but README.md only warns that such signals are slow.
   - The signals are text, frozen at 1, and fresh, helpful from 1. One query is 1 (1, 2^-100) and
     0 (2, 2^-110). The formula is "1 * text + 3e+30 * fresh", so two of today's pages get the same
     `score` with a text of 0 or of 1,000.
   - It happens on random data too: 100 queries of 20 pages up to five years old, with text, fresh and
     stars. Where age mattered most to the grades, text no longer counted for today's pages in 50 runs
     of 50. Where it mattered half as much as text, that happened in none.
3. **With one query in each fold, the verdict is often wrong.** README.md calls the interval a rough
   guide. With 100 queries of ten candidates and three signals of pure noise, free from 0, the true gain
   is 0. With 100 folds, it said "better" in 28 runs of 200, and "worse" in 45. With five folds those
   were 6% and 9%. Two standard errors suggest about 2.5% each.
4. **A deep cutoff is costly,** as README.md warns. The benchmark with 200 queries of 1,000 candidates
   took 0.7 s and 76 MB at a cutoff of 10, and 66 s and 1.3 GB at 1,000.
5. **A name with an operator in it makes the formula read wrongly.** A weight of -1 for the signal
   "price - discount" prints as "-1 * price - discount".

### What else was tried, and held
All calls but the benchmark's came from a separate project that used `stet add`. README.md's first
example prints as shown.
- 13,000 calls on small integers, mixing sign limits, digits, named hold-outs, listed folds and drops.
  Each was refused just when it should be. The setbacks' top candidates, ties and order were right, and
  the printed formula read back exactly. Other held-out values, extra signals frozen at 0, and giving
  every query twice changed no weight. Adding a constant to a query's values changed one, at no cost.
- In 2,800 of those, with one or two digits, no readable weight from 0.001 to 9,900 was a missed move.
  Tuning again from a converged result never moved a weight.
- 53,000 calls on signals such as counts, prices, F32 values, decays, dates in seconds and -3.4e38 for
  "missing". None panicked or took a second. Ten ended below their start by `score`, by 0.02 at most,
  each with tiny or huge values, as in gap 1 and bug 1.
- Grades made from a known formula, with 2 to 12 signals of scales from 1e-6 to 1e6: held-out quality
  was at least 0.997 in all 90 runs. One call gave the same report on one core as on four.
- 15 digits on 20,000 queries took no longer than a second, and ids with escape codes or
  direction marks print safely.
