# Notes

## Open questions about the spec
- **Is the limit on rule 6 still acceptable, now that it's met more often?** It's kept as settled
  (see below). But a tie that rounding makes can now score more than the search expects, and the
  search doesn't look for that. With dates in milliseconds, or saturated chances beside yes-or-no
  signals, a better weight was missed in 1% to 6% of trials. With values such as 1e-30 beside 0 and
  1, it was 8% to 23%. The question was settled at about 0.1%. The cost was up to 0.13 in quality
  with 5 queries, and up to 0.01 with 100. Always measuring each sign's best offer removed three
  quarters of the misses on the last kind and few of the others, and would slow every search.
- **May the ninth place of a quality change, to make rule 5 exact?** Each place's discount is rounded
  to nine places. So two rankings whose NDCG is equal by coincidence, as with a grade of 1 in first
  place and a grade of 3 in seventh, can differ by a billionth, and that query is listed as worse.
  Finer discounts would mend it, but would also move the last digit of other qualities.

## Rules that must always hold
1. The tuned weights never rank my training queries worse than my starting weights did.
2. A signal that I declared helpful never gets a negative weight, nor a harmful one a positive weight.
3. A weight that I froze comes back exactly as I gave it.
4. No query has candidates in both training and evaluation, and the held-out queries have no say in
   the weights.
5. Every query that got worse is in the report, and no other is.
6. When a weight moves, it moves into the best interval that its limit and its digits allow.
7. If I name any query to hold out, I get held-out results or a refusal.
8. A query's quality is the mean of its NDCG over every order of its tied candidates.

## Other rules
- Ranking quality is NDCG over the top 10, or another cutoff, with the grade itself as the gain. A
  team that wants 2^grade - 1 passes that as the grade.
- A starting weight that breaks its sign limit is refused, since mending it could break rule 1.
- If the best interval is too narrow for a readable weight, readability wins. The search takes the
  best interval that holds a number of three significant digits, or as many as are asked for.
- Rule 6 has a limit where rounding ties scores. Scores that agree to about 14 digits tie, as they
  can beside a date in milliseconds or with a saturated probability. Quality then changes where no
  candidates cross, and measuring every readable weight there would take far too long. So if the
  best interval's weight falls short, the most promising weight of each power of ten is measured,
  while it promises more than the best so far, and the best of those wins. A better weight within a
  factor of 20 of such ties can still be missed, even when tuning says that it converged.
- Two queries are the same one when their ids are equal, byte for byte. "Shoes" and "shoes" are two
  queries, and may land on different sides.
- Each place that a tie covers within the cutoff earns the mean grade of the whole tie, including
  its members below the cutoff. Scores that differ only by rounding, as 0.1 + 0.2 and 0.3 do, are
  tied.
- A suffered query's top candidates list a tie lowest grade first.
- Every query counts equally, however many candidates it has.
- Weights are tried in the order that their signals were declared, and another order may end at
  another formula. The order of the queries and of their candidates doesn't affect the formula.
- Each interval offers a round number near its middle. Of equally good offers, a weight that moves
  takes zero, or else the nearest. Where rounding spoils the best interval, it takes one near 1 in
  size. A weight that never moves keeps all of its digits.
- A weight that moves takes zero, which is judged with the ties that it leaves, or a number inside
  an interval. It stays a billionth of its size away from any crossing where a query's quality
  differs from one side to the other, and off any whose tie changes it. A starting weight may stay
  on a crossing.
- A held-out percentage is rounded to whole queries, and above 0 it leaves at least one on each side.
  The draw goes by a hash of each id, so adding a query moves at most one other between the sides.
- A query that's named for holding out is still skipped if its candidates don't differ in grade.
  If every named query would be, the call is refused. An empty list holds nothing out.
- Names that take every usable query are refused for leaving none to train on. An unknown name is
  reported ahead of both refusals, and input with no usable query is refused for too few queries.
