// Puts supplies and demands in order, by sorting their positions.

part of allot

// Returns the supplies' positions, starting with the one that goes first.
fn drawing_order(supplies: [Supply], order: Order) -> List<Size> {
  var queue = positions_by(supplies.size, supply => supplies[supply].arrives)
  match order {
    :oldest_first => {}
    :newest_first => queue.reverse()
  }

  queue
}

// Returns the positions below `count`, lowest key first. Those with the same key stay in order.
fn positions_by(count: Size, key: pure fn(Size) -> Int) -> List<Size> {
  var positions = List.filled_by(count, position => Size(position))
  positions.sort_by_int(key)
  positions
}
