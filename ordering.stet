// Puts supplies and demands in order, by sorting their positions.

part of allot

// Returns the supplies' positions, starting with the one that goes first.
fn drawing_order(supplies: [Supply], order: Order) -> List<Size> {
  proved require order.fits(supplies.size)
  claim has_each_position(result, supplies.size) and is_ranked(result, supplies, order)

  var queue = positions_by(supplies.map(supply => supply.arrives))
  match order {
    :oldest_first => {}
    :newest_first => queue.reverse()
    :soonest_expiry_first =>
      sort_positions(edit queue, supplies.map(supply => supply.expires else Time.max_value()))
    :by_rank(ranks) => sort_positions(edit queue, ranks)
  }

  queue
}

// Returns how many of the keys are lower than each one.
//
// Importers need this to leave the indexing by position to `rank_runs` (MAINTAINING.md, constraints
// 1 and 4). That page also explains why `stet prove` says "Not proved" of the steps here.
fn ranks_of<Key: Ordered + Copy>(take keys: List<Key>) -> List<Int> {
  claim are_ranks_of(result, old keys)

  spec given = keys
  var entries = List<(Key, Size)>()
  entries.reserve(keys.size)
  for position, key in take keys {
    invariant entries.size == position
    invariant every at, entry in entries { entry.1 == at and identical(entry.0, given[at]) }

    entries.push((key, position))
  }

  // With a pattern in place of `entry.0`, texts take three times as long.
  entries.sort_by(entry => entry.0)
  positions = entries.map(entry => entry.1)
  ties = List.filled_by(entries.size, at => at > 0 and entries[at].0 == entries[at - 1].0)
  prove every entry in entries { entry.1 < given.size and identical(entry.0, given[entry.1]) }
  prove has_each_position(positions, given.size)
  prove are_distinct(positions)
  prove is_sorted_by_key(positions, ties, given)

  ranks = rank_runs(positions, ties)
  proof all_runs_follow_keys(ranks, positions, ties, given)
  ranks
}

// Ranks each position by the place at which its run of equal keys starts. The positions are in
// order of their keys, and `ties` says whether each has the same key as the one before it.
fn rank_runs(positions: [Size], ties: [Bool]) -> List<Int> {
  proved require ties.size == positions.size
  proved require every position in positions { position < positions.size }
  claim result.size == positions.size
  claim if are_distinct(positions) { are_runs_ranked(result, positions, ties, positions.size) }

  var ranks = List.filled(positions.size, 0)
  for place in 1..positions.size {
    ranks[positions[place]] = if ties[place] { ranks[positions[place - 1]] } else { place }
  }

  ranks
}

// Returns the keys' positions, lowest key first. Those with the same key stay in order.
fn positions_by(keys: [Int]) -> List<Size> {
  claim has_each_position(result, keys.size)
  claim every j in 0..result.size {
    every i in 0..j {
      keys[result[i]] < keys[result[j]]
        or (keys[result[i]] == keys[result[j]] and result[i] < result[j])
    }
  }

  var positions = List.filled_by(keys.size, position => Size(position))
  sort_positions(edit positions, keys)
  positions
}

// Sorts positions by the keys that are at them. Those with the same key stay in order.
fn sort_positions(edit positions: List<Size>, keys: [Int]) {
  proved require has_each_position(positions, keys.size)
  claim has_each_position(positions, keys.size)
  claim every j in 0..positions.size {
    every i in 0..j {
      keys[positions[i]] < keys[positions[j]]
        or (keys[positions[i]] == keys[positions[j]]
          and appears_before(old positions, positions[i], positions[j]))
    }
  }

  // Importers need the keys to be looked up outside the sort (MAINTAINING.md, constraint 2).
  var entries = positions.map(position => (keys[position], position))
  entries.sort_by_int(entry => entry.0)
  positions = entries.map(entry => entry.1)
}
