# Notes

## Open questions about the spec
- **Which measure is "ranking quality"?** The spec names none. It's NDCG over the top 10, or another
  cutoff, with the grade itself as the gain. A team that wants 2^grade - 1 passes that as the grade.
- **What if a helpful signal starts with a negative weight?** Mending the weight could leave quality
  below that of the starting weights, and keeping it breaks the sign limit. So the call is refused.
- **What if the best interval is too narrow for a readable weight?** Readability wins. The search
  takes the best interval that holds a number of three significant digits, or as many as are asked
  for.
- **When are two queries the same one?** When their ids are equal, byte for byte. "Shoes" and "shoes"
  are two queries, and may land on different sides.

## Rules that must always hold
1. The tuned weights never rank my training queries worse than my starting weights did.
2. A signal that I declared helpful never gets a negative weight, nor a harmful one a positive weight.
3. A weight that I froze comes back exactly as I gave it.
4. No query has candidates in both training and evaluation, and the held-out queries have no say in
   the weights.
5. Every query that got worse is in the report, and no other is.
6. When a weight moves, it moves into the best interval that its limit allows.
