// Why the ranks that `ranks_of` gives compare as their keys do. Only the proofs use these.
//
// `rank_runs` shows that each run of ties shares a rank, and knows nothing of keys (MAINTAINING.md,
// constraint 4). The lemmas here join that to the fact that the positions are sorted by key.

part of allot

spec fn are_distinct(positions: [Size]) -> Bool {
  every j in 0..positions.size {
    every i in 0..j { positions[i] != positions[j] }
  }
}

// Up to `done`, each position's rank is the place at which its run of ties starts.
spec fn are_runs_ranked(ranks: [Int], positions: [Size], ties: [Bool], done: Int) -> Bool {
  ranks.size == positions.size
    and ties.size == positions.size
    and (every position in positions { position < positions.size })
    and done <= positions.size
    and every place in 0..done {
      ranks[positions[place]]
        == if place > 0 and ties[place] { ranks[positions[place - 1]] } else { place }
    }
}

// The positions are in order of their keys, and `ties` marks those with the same key as the last.
spec fn is_sorted_by_key<Key: Exact + Ordered>(
  positions: [Size],
  ties: [Bool],
  keys: [Key],
) -> Bool {
  has_each_position(positions, keys.size)
    and ties.size == keys.size
    and (every at in 1..keys.size { ties[at] == (keys[positions[at]] == keys[positions[at - 1]]) })
    and every j in 0..positions.size {
      every i in 0..j {
        positions[i] != positions[j] and not has_lower_key(keys, positions[j], positions[i])
      }
    }
}

// The ranks of the first `done` positions compare as their keys do, by induction on `done`.
proof fn runs_follow_keys<Key: Exact + Ordered>(
  ranks: [Int],
  positions: [Size],
  ties: [Bool],
  keys: [Key],
  done: Int,
) {
  require is_sorted_by_key(positions, ties, keys), are_runs_ranked(ranks, positions, ties, done)
  decreases max(done, 0)

  claim every j in 0..done {
    ranks[positions[j]] <= j and every i in 0..j {
      ranks[positions[i]] <= ranks[positions[j]]
        and (ranks[positions[i]] < ranks[positions[j]])
          == has_lower_key(keys, positions[i], positions[j])
    }
  }

  if done > 0 { runs_follow_keys(ranks, positions, ties, keys, done - 1) }
}

// Once every position has its rank, the ranks compare as the keys do.
proof fn all_runs_follow_keys<Key: Exact + Ordered>(
  ranks: [Int],
  positions: [Size],
  ties: [Bool],
  keys: [Key],
) {
  require is_sorted_by_key(positions, ties, keys)
  require are_runs_ranked(ranks, positions, ties, positions.size)

  claim are_ranks_of(ranks, keys)

  runs_follow_keys(ranks, positions, ties, keys, positions.size)
}
