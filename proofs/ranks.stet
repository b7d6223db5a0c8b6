// Why the ranks that `ranks_of` gives compare as their keys do. Only the proofs use these.
//
// An importer's release proves the clauses inside `ranks_of` again for its own types of key, to
// show that no index is out of range. So those never use `<` on keys, which is slow to prove things
// about, and too hard for some types. That's left to the lemmas here, for the claim on `order_by`.

part of allot

// Up to `done`, each position's rank is the place at which its run of equal keys starts.
spec fn are_runs_ranked<Key: Exact + Ordered>(
  ranks: [Int],
  positions: [Size],
  keys: [Key],
  done: Int,
) -> Bool {
  has_each_position(positions, keys.size)
    and ranks.size == keys.size
    and done <= keys.size
    and every place in 0..done {
      is_tied = place > 0 and keys[positions[place]] == keys[positions[place - 1]]
      ranks[positions[place]] == if is_tied { ranks[positions[place - 1]] } else { place }
    }
}

spec fn is_sorted_by_key<Key: Exact + Ordered>(positions: [Size], keys: [Key]) -> Bool {
  every j in 0..positions.size {
    every i in 0..j {
      positions[i] != positions[j] and not has_lower_key(keys, positions[j], positions[i])
    }
  }
}

proof fn runs_follow_keys<Key: Exact + Ordered>(
  ranks: [Int],
  positions: [Size],
  keys: [Key],
  done: Int,
) {
  require is_sorted_by_key(positions, keys), are_runs_ranked(ranks, positions, keys, done)
  decreases max(done, 0)

  claim every j in 0..done {
    ranks[positions[j]] <= j and every i in 0..j {
      ranks[positions[i]] <= ranks[positions[j]]
        and (ranks[positions[i]] < ranks[positions[j]])
          == has_lower_key(keys, positions[i], positions[j])
    }
  }

  if done > 0 { runs_follow_keys(ranks, positions, keys, done - 1) }
}

proof fn all_runs_follow_keys<Key: Exact + Ordered>(
  ranks: [Int],
  positions: [Size],
  keys: [Key],
  done: Int,
) {
  require is_sorted_by_key(positions, keys), are_runs_ranked(ranks, positions, keys, done)
  require done == keys.size

  about are_runs_ranked(ranks, positions, keys, done)
  claim are_ranks_of(ranks, keys)

  runs_follow_keys(ranks, positions, keys, done)
}
