// What holds between the steps of a walk. Only the proofs use these. Importers need them not to
// call our code (MAINTAINING.md, constraint 6).

part of allot

spec fn is_ranked(queue: [Size], supplies: [Supply], order: Order) -> Bool {
  every j in 0..queue.size {
    every i in 0..j { is_ahead(order, supplies, queue[i], queue[j]) }
  }
}

spec fn Ledger.balances(self, supplies: [Supply], demands: [Demand]) -> Bool {
  @left.size == supplies.size
    and @needed.size == demands.size
    and are_real(@portions, supplies.size, demands.size)
    and (every at, left in @left {
      total(from_supply(@portions, at)) + left == supplies[at].quantity
    })
    and every at, needed in @needed {
      total(for_demand(@portions, at)) + needed == demands[at].quantity
    }
}

spec fn Ledger.tracks_expiry(self, supplies: [Supply]) -> Bool {
  @last_good_times.size == supplies.size and every at, last in @last_good_times {
    last == last_good_time(supplies[at], from_supply(@portions, at))
  }
}

// No portion is later than its supply's last good time, or more than the supply's limit before it.
spec fn Ledger.keeps_limits(self, supplies: [Supply]) -> Bool {
  @last_good_times.size == supplies.size and every portion in @portions {
    portion.supply < supplies.size
      and portion.time <= @last_good_times[portion.supply]
      and if supplies[portion.supply].keeps_for is some(span) {
        @last_good_times[portion.supply] <= portion.time + span
      } else {
        true
      }
  }
}

// The supply is eligible now, and has something left.
spec fn Ledger.is_usable(self, supplies: [Supply], supply: Int, now: Time) -> Bool {
  0 <= supply < supplies.size
    and supply < @left.size
    and supply < @last_good_times.size
    and @left[supply] > 0
    and supplies[supply].arrives <= now <= @last_good_times[supply]
}

spec fn Ledger.is_sound(
  self,
  supplies: [Supply],
  demands: [Demand],
  order: Order,
  as_of: Time?,
) -> Bool {
  @balances(supplies, demands)
    and @tracks_expiry(supplies)
    and @keeps_limits(supplies)
    and are_in_date(@portions, supplies)
    and are_for_open_demands(@portions, demands)
    and are_prompt(@portions, supplies, demands)
    and (every portion in @portions { not is_after(portion.time, as_of) })
    and @has_missed_nothing(supplies, demands)
    and are_in_turn(@portions, demands)
    and follow_order(@portions, supplies, demands, order)
    and are_whole(@portions)
    and every portion in @portions { @left[portion.supply] == 0 or @needed[portion.demand] == 0 }
}

// All of the supply is gone, and none of it went to a demand that's later than this one.
spec fn Ledger.is_gone(self, supply: Int, demand: Int, demands: [Demand]) -> Bool {
  0 <= supply < @left.size and @left[supply] == 0 and every portion in @portions {
    if portion.supply == supply { not is_earlier(demands, demand, portion.demand) }
  }
}

// The supply is eligible at some time from `start` to just before `end`.
spec fn is_offered(supply: Supply, last_good: Time, start: Time, end: Int) -> Bool {
  first = max(start, supply.arrives)
  first < end and first <= last_good
}

// No demand waited for a portion while there was something that it could have drawn sooner.
spec fn Ledger.has_missed_nothing(self, supplies: [Supply], demands: [Demand]) -> Bool {
  @last_good_times.size == supplies.size and every portion in @portions {
    portion.demand < demands.size and every at, supply in supplies {
      if is_offered(supply, @last_good_times[at], demands[portion.demand].time, portion.time) {
        @is_gone(at, portion.demand, demands)
      }
    }
  }
}

// The demand has been met, or else all that it could use is gone, and not to a later demand.
spec fn Ledger.has_served(
  self,
  demand: Int,
  supplies: [Supply],
  demands: [Demand],
  as_of: Time?,
) -> Bool {
  if not (0 <= demand < demands.size and @needed.size == demands.size) { return false }
  start = demands[demand].time
  last = min(demands[demand].deadline else start, as_of else Time.max_value())
  @last_good_times.size == supplies.size and every at, supply in supplies {
    if @needed[demand] > 0 and is_offered(supply, @last_good_times[at], start, last + 1) {
      @is_gone(at, demand, demands)
    }
  }
}

// The walk has reached `now`, and has left nothing behind that was on offer since `start`.
spec fn Ledger.has_reached(self, supplies: [Supply], start: Time, now: Time) -> Bool {
  @left.size == supplies.size
    and @last_good_times.size == supplies.size
    and (every portion in @portions { portion.time <= now })
    and every at, supply in supplies {
      if is_offered(supply, @last_good_times[at], start, now) { @left[at] == 0 }
    }
}

// Nothing that the walk has done so far breaks a rule.
spec fn Walk.is_sound(self) -> Bool {
  @ledger.is_sound(@supplies, @demands, @order, @as_of)
    and is_ranked(@shelf.queue, @supplies, @order)
}

spec fn Walk.has_served(self, demand: Int) -> Bool {
  @ledger.has_served(demand, @supplies, @demands, @as_of)
}

// Each demand that had been served before still has been.
spec fn Walk.keeps_served(self, before: Walk) -> Bool {
  every demand in 0..@demands.size {
    if before.has_served(demand) { @has_served(demand) }
  }
}

// The demands that come before `turn` have been served, and the next one can start.
spec fn Walk.is_between_turns(self, turns: [Size], turn: Int) -> Bool {
  0 <= turn <= turns.size
    and @is_sound()
    and (every done in 0..turn { @has_served(turns[done]) })
    and (turn == turns.size or @is_ready_for(turns[turn]))
}

// Only earlier demands have drawn, and the walk has passed nothing that this one could have used.
spec fn Walk.is_ready_for(self, demand: Int) -> Bool {
  0 <= demand < @demands.size
    and @is_sound()
    and @ledger.has_reached(@supplies, @demands[demand].time, @now)
    and every portion in @ledger.portions { is_earlier(@demands, portion.demand, demand) }
}

// The same, once the demand's time has come and it may have drawn too.
spec fn Walk.is_serving(self, demand: Int) -> Bool {
  0 <= demand < @demands.size
    and @is_sound()
    and @demands[demand].time <= @now
    and @ledger.has_reached(@supplies, @demands[demand].time, @now)
    and every portion in @ledger.portions { not is_earlier(@demands, demand, portion.demand) }
}

// The demand is open and still needs something, and no usable supply is ahead of this one.
spec fn Walk.is_next_draw(self, supply: Int, demand: Int) -> Bool {
  @is_serving(demand)
    and @ledger.needed[demand] > 0
    and is_open(@demands[demand], @now)
    and not is_after(@now, @as_of)
    and @ledger.is_usable(@supplies, supply, @now)
    and every other in 0..@supplies.size {
      if @ledger.is_usable(@supplies, other, @now) {
        not is_ahead(@order, @supplies, other, supply)
      }
    }
}

proof fn drawing_follows_order(
  ledger: Ledger,
  portion: Portion,
  supplies: [Supply],
  demands: [Demand],
  order: Order,
) {
  require ledger.balances(supplies, demands),
    ledger.tracks_expiry(supplies),
    follow_order(ledger.portions, supplies, demands, order)
  require are_real([portion], supplies.size, demands.size)
  require every other in 0..supplies.size {
    if ledger.is_usable(supplies, other, portion.time) {
      not is_ahead(order, supplies, other, portion.supply)
    }
  }

  claim follow_order(ledger.portions + [portion], supplies, demands, order)
}

// Whatever arrives after `now` is no sooner than the first supply that hasn't been stocked.
proof fn none_arrives_sooner(shelf: Shelf, supplies: [Supply], now: Time) {
  require shelf.is_sorted(supplies)
  require every at in 0..shelf.arrived { supplies[shelf.queue[shelf.arrivals[at]]].arrives <= now }

  claim every supply in supplies {
    if supply.arrives > now {
      shelf.arrived < supplies.size
        and supplies[shelf.queue[shelf.arrivals[shelf.arrived]]].arrives <= supply.arrives
    }
  }
}
