// Tunes the weights of a linear scoring formula from graded examples.

pub module

import ./src/ndcg
import ./src/queries

pub type Candidate = queries.Candidate
pub type Query = queries.Query
pub type Cutoff = ndcg.Cutoff
