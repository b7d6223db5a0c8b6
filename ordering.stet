// Puts supplies and demands in order, by sorting their positions.

part of allot

// Returns the supplies' positions, starting with the one that goes first.
fn drawing_order(supplies: [Supply], order: Order) -> List<Size> {
  var queue = positions_by(supplies.size, supply => supplies[supply].arrives)
  match order {
    :oldest_first => {}
    :newest_first => queue.reverse()
    // The sort is stable, so supplies that tie stay oldest first.
    :soonest_expiry_first =>
      queue.sort_by_int(supply => supplies[supply].expires else Time.max_value())
    :by_rank(ranks) => queue.sort_by_int(supply => ranks[supply])
  }

  queue
}

// Returns how many of the keys are lower than each one.
fn ranks_of<Key: Ordered + Copy>(keys: [Key]) -> List<Int> {
  var positions = List.filled_by(keys.size, position => position)
  positions.sort_by(position => keys[position])

  var ranks = List.filled(keys.size, 0)
  for place in 1..positions.size {
    previous = positions[place - 1]
    current = positions[place]
    ranks[current] = if keys[current] == keys[previous] { ranks[previous] } else { place }
  }

  ranks
}

// Returns the positions below `count`, lowest key first. Those with the same key stay in order.
fn positions_by(count: Size, key: pure fn(Size) -> Int) -> List<Size> {
  var positions = List.filled_by(count, position => Size(position))
  positions.sort_by_int(key)
  positions
}
