// Puts supplies and demands in order, by sorting their positions.

part of allot

// Returns the supplies' positions, starting with the one that goes first.
fn drawing_order(supplies: [Supply], order: Order) -> List<Size> {
  proved require order.fits(supplies.size)
  claim has_each_position(result, supplies.size) and is_ranked(result, supplies, order)

  var queue = positions_by(supplies.map(supply => supply.arrives))
  match order {
    :oldest_first => {}
    :newest_first => queue.reverse()
    :soonest_expiry_first =>
      sort_positions(edit queue, supplies.map(supply => supply.expires else Time.max_value()))
    :by_rank(ranks) => sort_positions(edit queue, ranks)
  }

  queue
}

// Returns how many of the keys are lower than each one.
fn ranks_of<Key: Ordered + Copy>(keys: [Key]) -> List<Int> {
  var positions = List.filled_by(keys.size, position => Size(position))
  positions.sort_by(position => keys[position])

  var ranks = List.filled(keys.size, 0)
  for place in 1..positions.size {
    invariant are_runs_ranked(ranks, positions, keys, min(place, keys.size))

    previous = positions[place - 1]
    current = positions[place]
    ranks[current] = if keys[current] == keys[previous] { ranks[previous] } else { place }
  }

  ranks
}

// Returns the keys' positions, lowest key first. Those with the same key stay in order.
fn positions_by(keys: [Int]) -> List<Size> {
  claim has_each_position(result, keys.size)
  claim every j in 0..result.size {
    every i in 0..j {
      keys[result[i]] < keys[result[j]]
        or (keys[result[i]] == keys[result[j]] and result[i] < result[j])
    }
  }

  var positions = List.filled_by(keys.size, position => Size(position))
  sort_positions(edit positions, keys)
  positions
}

// Sorts positions by the keys that are at them. Those with the same key stay in order.
fn sort_positions(edit positions: List<Size>, keys: [Int]) {
  proved require has_each_position(positions, keys.size)
  claim has_each_position(positions, keys.size)
  claim every j in 0..positions.size {
    every i in 0..j {
      keys[positions[i]] < keys[positions[j]]
        or (keys[positions[i]] == keys[positions[j]]
          and appears_before(old positions, positions[i], positions[j]))
    }
  }

  positions.sort_by_int(position => keys[position])
}
