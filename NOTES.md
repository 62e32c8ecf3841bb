# Notes

## Rules that must always hold
1. The final weights never rank my training queries worse than my starting weights did, even after
   signals are dropped.
2. A signal that I declared helpful never gets a negative weight, nor a harmful one a positive weight,
   in the final formula or in any fold's.
3. A weight that I froze comes back exactly as I gave it, in the final formula and in every fold's.
4. No query has candidates in both training and evaluation. Only the queries that a formula was tuned
   on have a say in its weights and in what's dropped from it. So a held-out query has no say in any
   formula, and a fold's is exactly what plain tuning gives on the other folds' queries alone, with
   the same allowance for drops.
5. Every query that got worse is in the report, and no other is. The one accepted exception is that a
   loss of under a billionth may go unlisted.
6. A weight only moves if mean training quality really rises, and then it moves into the best interval
   that its limit and its digits allow. A drop isn't a move.
7. If I name any query to hold out, I get held-out results or a refusal.
8. A query's quality is the mean of its NDCG over every order of its tied candidates, ranked by the
   formula's own scores. Candidates tie if their scores are the same or equal on paper, and otherwise
   the higher ranks first. Neither a shared value nor a run of close scores ties different scores.
9. Equal means count as equal in choosing and making moves, between drops, against the allowance and
   against the starting weights.
10. Asking for cross-validation changes nothing else in the report.
11. Dropping never costs more training quality than I allowed, over all of the drops together. Without
    an allowance, nothing is dropped.

## Other rules

### Quality and ties
- Two rankings whose NDCG is equal by coincidence, as with a grade of 1 in first place and a grade of
  3 in seventh, have exactly the same quality. Only past place 8,190, or with a tie of more than 40
  candidates, might rounding still set them apart.
- Ties are formed from the top down. The candidates with one score join the tie above them together
  or not at all. They join if each candidate on either side is equal on paper to the one on the other
  side whose values sort first, unless the scores are too far apart for the candidates with the
  smallest terms to be equal.
- A suffered query's top candidates list a tie lowest grade first.

### Moves
- Weights are tried in the order that their signals were declared, and another order may end at
  another formula. The order of the queries and of their candidates doesn't affect the formula.
- Each interval offers a round number near its middle. Of equally good offers, a weight that moves
  takes zero, or else the nearest. A weight that never moves keeps all of its digits.
- A weight that moves takes zero, which is judged with the ties that it leaves, or a number inside
  an interval. It stays a billionth of its size away from any crossing where a query's quality
  differs from one side to the other, and off any whose tie changes it. A starting weight may stay
  on a crossing.
- Rule 6 has a limit where rounding ties scores, since quality then changes where no candidates cross.
  If the best interval's weight falls short, the most promising weight of each power of ten is
  measured, while it promises more than the best so far. The best of those wins, and of equals the one
  nearest to 1 in size. README.md says what can still be missed.

### Holding out
- A held-out percentage is rounded to whole queries, and above 0 it leaves at least one on each side.
  The draw goes by a hash of each id, so adding a query moves at most one other between the sides.
- An empty list of names holds nothing out.
- Of the refusals of named queries, an unknown name comes first. Next, input with no usable query is
  refused for too few queries.

### Drops
- The next drop is the one that leaves the highest mean training quality, and of equals the one
  declared last. A weight that's already zero isn't dropped.
- The allowance counts from the quality that tuning reached, so a drop that raises quality leaves
  more for later ones. `min_gain` has no say in a drop.
- A drop that dips below the starting weights' quality stands if later ones make that up, as when two
  signals cancel.
- Every signal can be dropped if none is frozen, which leaves the formula "0".

### Cross-validation
- Folds are dealt in turn, in the order of a hash of each training id and the seed. So their sizes
  differ by one at most, the first are the larger ones, and adding a query may move many others.
- A fold's ids are its training queries, in the order that the queries were given, whatever order its
  list had. The outcomes, and equal cross-validated losses, are in that order too.
- After its other refusals, `tune` fails with the first of these that applies: `:too_few_folds` for
  fewer than two, `:too_many_folds`, `:unknown_query_in_fold(id)`, `:query_listed_twice(id)`,
  `:query_in_no_fold(id)`, and `:empty_fold(fold)` for a list with no training query.
- Only a number of folds is refused for being above the number of training queries. With too many
  lists, the refusal names a query that's listed twice or a list with no training query.
- A training query that's twice in one list is listed twice. A held-out or skipped one may be listed
  any number of times.
- Of several faults of one kind in the folds, a refusal names the first that's met in reading the
  lists. Of several queries in no list, it names the first that was given.
- The gain and each end of its interval are rounded to the nearest billionth, and the verdict goes by
  those numbers. The means before and after are taken before any rounding, as a side's are, while the
  gain comes from each query's rounded qualities. So it can be two billionths from their difference.

### The printed page
- A formula puts a name in parentheses if it has any of `+ - * / % ^ < > =`. Nothing else on the page
  does.
- "=" joins the tied grades of a query that got worse, as in "3 0=1", and ends the list if the tie goes
  on below the cutoff.
- Under the table of weights, the drops read "Dropped: c." and the undone ones "Kept, to rank no worse
  than the start: b, a."
- The page lists the ten largest cross-validated losses, and counts any others.
