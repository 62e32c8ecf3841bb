# Reviews

## 2027-01-07, at 0f8044d
Two bugs. A candidate is written as grade (values). Options are the defaults, with
`holdout: :percent(0)`, unless a case says otherwise.

### Bug 1: beside a large value, tuning can spoil a perfect ranking and report a gain
**Input.** The signals are date and text, both frozen at 1, and flag, free from 0. One query has 100
candidates, i = 0 to 99. Each has the date 1.7e12 (one day, in milliseconds) and the text i / 1000.
The flag is 1 for an even i from 80 up, and otherwise 0. The grade is 1 from i = 90 up, and otherwise 0.

**Right answer.** Quality starts at 1, and nothing moves, as happens if every date is 0.
`report.start.score` gives 100 different scores, with the ten good candidates on top. SPEC.md says
that training quality never ends below the start, and NOTES.md's rule 5 that every query which got
worse is reported. NOTES.md lets scores tie that differ only by rounding, to about 14 digits. That
covers two neighbors here, but not the first and the last, which are 400 steps of an F64 apart.

**What it did.** It counted all 100 as tied, moved flag to 3, and reported 0.1000 before, 0.5000 after
and "No query got worse." Ranked by the report's own `score`, the top ten grades go from all 1s to
1 1 1 1 1 0 0 0 0 0, so NDCG falls from 1 to 0.6489.
- With 20 such queries, `:percent(20)` and five folds, it says
  "Cross-validated gain: 0.4000 (0.4000 to 0.4000), better."
- With no flag, text free, `max_rounds: 0` and an allowance of 0, it drops text as costing nothing.
  NDCG by `score` falls from 1 to 0.1.
- With all three signals free, the formula is good, but a gain from 0.1 to 1 is reported for a ranking
  that didn't change.
- It shows on random data too: 30 queries of 100 candidates, with a dozen signals that include a date
  and a text score of about 0.8 ± 0.03, none frozen. `training.before` was off by up to 0.5 with one
  day's dates, 0.05 with a week's and 0.001 with a year's. With one day's, each of ten runs left a
  query that got worse out of `suffered`. None of these runs ended below its start.

### Bug 2 (small): equal mean qualities count as unequal, so the wrong signal goes, or none
NOTES.md names this gap for drops, but the ticket and README.md rule these answers out. It changed the
drops in about 30 of 58,000 small random calls. Each case uses two queries that mirror each other in a signal b:
x has 3 (b = 0) and 2 (b = 1), and y has 3 (b = 1) and 2 (b = 0). Their mean NDCG is exactly the same,
0.9567, at every weight of b.

| Input | Right answer | What it did |
|-|-|-|
| x and y, with b starting at 1, and an allowance of 0 or even 1 | Drop b: "An allowance of 0 still drops what costs nothing" | Dropped nothing |
| x and y with title 1 and a 0, the ticket's a1 and b1 and its signals title, a and b, and an allowance of 0.05 | Dropping a or b leaves the same 0.9322, so b goes, as it's declared last. No query suffers | "Dropped: a.", and x suffers |
| x and y, with b starting at 0, and `min_gain: 0` | No move, since mean quality can't rise | Moved b to 1, from 0.956700796 to 0.956700796, and x suffers |

Here a1 is 0 (1, 0, 0) and 1 (1, 1, 0), b1 is 0 (1, 0, 0) and 1 (1, 0, 1), title is frozen at 1, and a
and b are free from 0.

### Known gaps, for the owner to decide
- **Starting from tuned weights can stop all dropping** (NOTES.md's open question). With nine queries
  like a1 and one like b1, an allowance of 0.02 drops b. Start a and b at their tuned 1, and nothing
  goes even with an allowance of 1. The report doesn't say why.
- **Ids that differ only in case are different queries.** With the same candidates, "Shoes" was
  trained on and "shoes" held out, with no warning, which flatters the held-out results.
- **Signals that rise together are slow on very long lists,** as README.md warns. One query with a
  count and its logarithm took 1.5 s with 10,000 candidates, and 55 s with 50,000.
- **A better weight can be missed where rounding ties scores.** Against exact arithmetic, a move was
  missed or not the best in at least 0.1% of small calls with dates and tiny values, and 1% with
  saturated, decayed or huge values, at a cost of 0.25 in one case.

### What else was tried, and held
- Those 58,000 calls, on flags, small integers and hundredths, against a separate model with exact
  scores: each quality, move and drop, `suffered`, and the cross-validated qualities and interval.
  Each fold matched a separate call with the queries and candidates reversed. Only drops differed.
- 5,000 calls on extreme floats (±1e100, 5e-324, -0), and calls with no signals, an empty query, the
  largest cutoff, and ids with newlines or Japanese. None panicked or broke the page.
- Ties of 41 to 10,000 candidates, past place 8,190 too: equally good rankings stayed equal.
- Speed with many ties, 20,000 candidates, 256 grades and 200 folds: 11 s at most. The benchmark's
  10,000 queries took 5 s with drops.
