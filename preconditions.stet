// The terms that the sorts and the walk use in a `proved require`. Importers need them to stay out
// of proofs/, and not to call our code (MAINTAINING.md, constraints 5 and 6).

part of allot

// Importers need the count to be an Int, and not a Size (MAINTAINING.md, constraint 7).
spec fn has_each_position(positions: [Size], count: Int) -> Bool {
  positions.size == count
    and (every position in positions { position < count })
    and every position in 0..count { positions.has(position) }
}

spec fn Shelf.is_sorted(self, supplies: [Supply]) -> Bool {
  has_each_position(@queue, supplies.size)
    and has_each_position(@arrivals, supplies.size)
    and @arrived <= supplies.size
    and is_heap(@stocked.items(), (a, b) => a < b)
    and every j in 0..@arrivals.size {
      every i in 0..j {
        supplies[@queue[@arrivals[i]]].arrives <= supplies[@queue[@arrivals[j]]].arrives
      }
    }
}

spec fn Shelf.has_only_arrived(self, supplies: [Supply], now: Time) -> Bool {
  every place in @stocked.items() {
    place < @queue.size and @queue[place] < supplies.size and supplies[@queue[place]].arrives <= now
  }
}

// Nothing was stocked before it arrived, and the heap has dropped nothing that could still be
// drawn.
spec fn Shelf.is_sound(self, supplies: [Supply], ledger: Ledger, now: Time) -> Bool {
  ledger.left.size == supplies.size
    and ledger.last_good_times.size == supplies.size
    and @is_sorted(supplies)
    and @has_only_arrived(supplies, now)
    and (every at in 0..@arrived { supplies[@queue[@arrivals[at]]].arrives <= now })
    and every at in 0..@arrived {
      supply = @queue[@arrivals[at]]
      @stocked.items().has(@arrivals[at])
        or ledger.left[supply] == 0
        or ledger.last_good_times[supply] < now
    }
}

spec fn Shelf.has_received(self, supplies: [Supply], now: Time) -> Bool {
  @is_sorted(supplies)
    and every at in @arrived..@arrivals.size { supplies[@queue[@arrivals[at]]].arrives > now }
}

// What each step of the walk needs, so that its indexes are in range and its shelf is right.
spec fn Walk.is_well_formed(self) -> Bool {
  @ledger.needed.size == @demands.size and @shelf.is_sound(@supplies, @ledger, @now)
}
