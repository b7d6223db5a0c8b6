// What holds between the steps of a walk. Only the proofs use these.
//
// They mustn't call our code, even a function as small as `is_lower`. An importer's proof would
// assume that such a call returns, and its release would then refuse `must not panic`.

part of allot

spec fn has_each_position(positions: [Size], count: Size) -> Bool {
  positions.size == count
    and (every position in positions { position < count })
    and every position in 0..count { positions.has(position) }
}

spec fn is_ranked(queue: [Size], supplies: [Supply], order: Order) -> Bool {
  every j in 0..queue.size {
    every i in 0..j { is_ahead(order, supplies, queue[i], queue[j]) }
  }
}

spec fn Ledger.balances(self, supplies: [Supply], demands: [Demand]) -> Bool {
  @left.size == supplies.size
    and @needed.size == demands.size
    and are_real(@portions, supplies.size, demands.size)
    and (every at, left in @left {
      total(from_supply(@portions, at)) + left == supplies[at].quantity
    })
    and every at, needed in @needed {
      total(for_demand(@portions, at)) + needed == demands[at].quantity
    }
}

spec fn is_usable(supplies: [Supply], left: [Quantity], supply: Int, now: Time) -> Bool {
  0 <= supply < supplies.size
    and supply < left.size
    and left[supply] > 0
    and is_eligible(supplies[supply], now)
}

spec fn Shelf.has_only_arrived(self, supplies: [Supply], now: Time) -> Bool {
  every place in @stocked.items() {
    place < @queue.size and @queue[place] < supplies.size and supplies[@queue[place]].arrives <= now
  }
}

spec fn Ledger.is_sound(self, supplies: [Supply], demands: [Demand], order: Order) -> Bool {
  @balances(supplies, demands)
    and are_in_date(@portions, supplies, demands)
    and are_in_turn(@portions, demands)
    and follow_order(@portions, supplies, demands, order)
    and are_whole(@portions)
    and every portion in @portions { @left[portion.supply] == 0 or @needed[portion.demand] == 0 }
}

// The demand has been met, or else all that it could use is gone, and not to a later demand.
spec fn Ledger.has_served(self, demand: Int, supplies: [Supply], demands: [Demand]) -> Bool {
  0 <= demand < demands.size
    and @needed.size == demands.size
    and @left.size == supplies.size
    and every at, supply in supplies {
      if @needed[demand] > 0 and is_eligible(supply, demands[demand].time) {
        @left[at] == 0 and every portion in @portions {
          if portion.supply == at { not is_earlier(demands, demand, portion.demand) }
        }
      }
    }
}

spec fn Shelf.is_sorted(self, supplies: [Supply]) -> Bool {
  has_each_position(@queue, supplies.size)
    and has_each_position(@arrivals, supplies.size)
    and @arrived <= supplies.size
    and is_heap(@stocked.items(), (a, b) => a < b)
    and every j in 0..@arrivals.size {
      every i in 0..j {
        supplies[@queue[@arrivals[i]]].arrives <= supplies[@queue[@arrivals[j]]].arrives
      }
    }
}

// The heap has nothing that's yet to arrive, and has dropped nothing that could still be drawn.
spec fn Shelf.is_sound(self, supplies: [Supply], left: [Quantity], now: Time) -> Bool {
  left.size == supplies.size
    and @is_sorted(supplies)
    and @has_only_arrived(supplies, now)
    and every at in 0..@arrived {
      supply = @queue[@arrivals[at]]
      @stocked.items().has(@arrivals[at])
        or left[supply] == 0
        or (supplies[supply].expires is some(expiry) and expiry < now)
    }
}

spec fn Shelf.has_received(self, supplies: [Supply], now: Time) -> Bool {
  @is_sorted(supplies)
    and every at in @arrived..@arrivals.size { supplies[@queue[@arrivals[at]]].arrives > now }
}

proof fn drawing_follows_order(
  ledger: Ledger,
  portion: Portion,
  supplies: [Supply],
  demands: [Demand],
  order: Order,
) {
  require ledger.balances(supplies, demands),
    follow_order(ledger.portions, supplies, demands, order)
  require are_real([portion], supplies.size, demands.size)
  require every other in 0..supplies.size {
    if is_usable(supplies, ledger.left, other, demands[portion.demand].time) {
      not is_ahead(order, supplies, other, portion.supply)
    }
  }

  claim follow_order(ledger.portions + [portion], supplies, demands, order)
}
