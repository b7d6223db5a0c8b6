// The terms that the claims on `zip`, `carry_over` and `order_by` are written in. They share no
// code with those functions, so that one mistake can't get into both.

part of allot

// Terms that several rules use

spec fn from_supply(portions: [Portion], supply: Int) -> [Portion] {
  portions.filter(portion => portion.supply == supply)
}

spec fn for_demand(portions: [Portion], demand: Int) -> [Portion] {
  portions.filter(portion => portion.demand == demand)
}

spec fn total(portions: [Portion]) -> Int { portions.sum(portion => portion.quantity) }

// Each portion is of a real supply and a real demand, and none is empty.
spec fn are_real(portions: [Portion], supply_count: Int, demand_count: Int) -> Bool {
  every portion in portions {
    portion.supply < supply_count and portion.demand < demand_count and portion.quantity > 0
  }
}

// The last time at which a supply may be drawn, given the portions that have been drawn from it.
// With no expiry, or while it's sealed, there's no end before the largest time.
spec fn last_good_time(supply: Supply, drawn: [Portion]) -> Int {
  expiry = supply.expires else Time.max_value()
  span = supply.keeps_for else return expiry
  first_draw = drawn.first()?.time else Time.max_value()
  min(expiry, min(supply.opened else first_draw, first_draw) + span)
}

// It has arrived, and neither its own expiry nor its limit once opened has passed.
spec fn is_eligible(supply: Supply, drawn: [Portion], time: Time) -> Bool {
  supply.arrives <= time <= last_good_time(supply, drawn)
}

spec fn is_open(demand: Demand, time: Time) -> Bool {
  if demand.deadline is some(last) { demand.time <= time <= last } else { time == demand.time }
}

spec fn is_after(time: Time, end: Time?) -> Bool { end is some(last) and time > last }

// When `zip` refuses its input

spec fn Order.fits(self, supply_count: Int) -> Bool {
  if self is :by_rank(ranks) { ranks.size == supply_count } else { true }
}

spec fn has_demand_after(demands: [Demand], as_of: Time?) -> Bool {
  as_of is some(now) and demands.any(demand => demand.time > now)
}

// The demand at `late` is later than `as_of`, and none that's listed before it is.
spec fn is_first_late(late: Int, demands: [Demand], as_of: Time?) -> Bool {
  as_of is some(now)
    and 0 <= late < demands.size
    and demands[late].time > now
    and every at in 0..late { demands[at].time <= now }
}

spec fn has_early_deadline(demand: Demand) -> Bool {
  demand.deadline is some(deadline) and deadline < demand.time
}

// The demand at `early` has a deadline before its own time, and none that's listed before it has.
spec fn is_first_early(early: Int, demands: [Demand]) -> Bool {
  0 <= early < demands.size
    and has_early_deadline(demands[early])
    and every at in 0..early { not has_early_deadline(demands[at]) }
}

// Nothing is lost or made up, and both sides tell the same story

spec fn Allotment.adds_up(self, supplies: [Supply], demands: [Demand]) -> Bool {
  @supplies.size == supplies.size
    and @demands.size == demands.size
    and (every at, outcome in @supplies {
      total(outcome.portions) + outcome.expired + outcome.remaining == supplies[at].quantity
    })
    and every at, outcome in @demands {
      total(outcome.portions) + outcome.shortfall + outcome.waiting == demands[at].quantity
    }
}

// Each item lists just its own portions, in order.
spec fn Allotment.is_traceable(self) -> Bool {
  are_real(@portions, @supplies.size, @demands.size)
    and (every at, outcome in @supplies { outcome.portions == from_supply(@portions, at) })
    and every at, outcome in @demands { outcome.portions == for_demand(@portions, at) }
}

// What one demand drew from one supply is a single portion.
spec fn are_whole(portions: [Portion]) -> Bool {
  every j in 0..portions.size {
    every i in 0..j {
      portions[i].supply != portions[j].supply or portions[i].demand != portions[j].demand
    }
  }
}

// Only good stock is drawn

// This goes by the supply's own dates alone, and not by its limit once opened.
spec fn is_in_date(supply: Supply, time: Time) -> Bool {
  supply.arrives <= time and if supply.expires is some(expiry) { time <= expiry } else { true }
}

spec fn are_in_date(portions: [Portion], supplies: [Supply]) -> Bool {
  every portion in portions {
    portion.supply < supplies.size and is_in_date(supplies[portion.supply], portion.time)
  }
}

// Nothing is drawn from a supply that has been open for longer than it keeps, whether it was opened
// before this call or by another portion.
spec fn are_within_limits(portions: [Portion], supplies: [Supply]) -> Bool {
  every portion in portions {
    if supplies.get(portion.supply) is some(supply) and supply.keeps_for is some(span) {
      portion.time - (supply.opened else portion.time) <= span and every other in portions {
        if other.supply == portion.supply { portion.time - other.time <= span }
      }
    }
  }
}

// Which supply goes first

spec fn is_older(supplies: [Supply], a: Int, b: Int) -> Bool {
  0 <= a < supplies.size
    and 0 <= b < supplies.size
    and (supplies[a].arrives < supplies[b].arrives
      or (supplies[a].arrives == supplies[b].arrives and a < b))
}

// Whether supply `a` goes before supply `b`.
spec fn is_ahead(order: Order, supplies: [Supply], a: Int, b: Int) -> Bool {
  if not (0 <= a < supplies.size and 0 <= b < supplies.size and order.fits(supplies.size)) {
    return false
  }

  match order {
    :oldest_first => is_older(supplies, a, b)
    :newest_first => is_older(supplies, b, a)
    :soonest_expiry_first => {
      a_expires = supplies[a].expires else Time.max_value()
      b_expires = supplies[b].expires else Time.max_value()
      a_expires < b_expires or (a_expires == b_expires and is_older(supplies, a, b))
    }
    :by_rank(ranks) => ranks[a] < ranks[b] or (ranks[a] == ranks[b] and is_older(supplies, a, b))
  }
}

// Before each portion was drawn, every eligible supply ahead of its own had been drawn in full.
spec fn follow_order(
  portions: [Portion],
  supplies: [Supply],
  demands: [Demand],
  order: Order,
) -> Bool {
  are_real(portions, supplies.size, demands.size) and every at, portion in portions {
    every other, supply in supplies {
      drawn = from_supply(portions[..at], other)
      if is_ahead(order, supplies, other, portion.supply)
          and is_eligible(supply, drawn, portion.time) {
        total(drawn) == supply.quantity
      }
    }
  }
}

// When a demand draws

spec fn are_for_open_demands(portions: [Portion], demands: [Demand]) -> Bool {
  every portion in portions {
    portion.demand < demands.size and is_open(demands[portion.demand], portion.time)
  }
}

// Each portion is drawn at its demand's own time, or else at the moment that its supply arrives.
spec fn are_prompt(portions: [Portion], supplies: [Supply], demands: [Demand]) -> Bool {
  are_real(portions, supplies.size, demands.size) and every portion in portions {
    portion.time == max(demands[portion.demand].time, supplies[portion.supply].arrives)
  }
}

spec fn is_earlier(demands: [Demand], a: Int, b: Int) -> Bool {
  0 <= a < demands.size
    and 0 <= b < demands.size
    and (demands[a].time < demands[b].time or (demands[a].time == demands[b].time and a < b))
}

// The portions are listed by time, and no demand draws after a later one has.
spec fn are_in_turn(portions: [Portion], demands: [Demand]) -> Bool {
  every j in 0..portions.size {
    every i in 0..j {
      portions[i].time <= portions[j].time
        and not is_earlier(demands, portions[j].demand, portions[i].demand)
    }
  }
}

// The demand still needs something, once everything that's drawn at `time` has been.
spec fn Allotment.is_unmet(self, demand: Int, time: Time) -> Bool {
  0 <= demand < @demands.size
    and (@demands[demand].shortfall > 0
      or @demands[demand].waiting > 0
      or any portion in @portions { portion.demand == demand and portion.time > time })
}

// The supply has nothing in it, once everything that's drawn at `time` has been.
spec fn Allotment.is_used_up(self, supply: Int, time: Time) -> Bool {
  0 <= supply < @supplies.size
    and @supplies[supply].expired == 0
    and @supplies[supply].remaining == 0
    and every portion in @portions {
      if portion.supply == supply { portion.time <= time }
    }
}

// At any time when a demand is open and unmet, no eligible supply is left with stock in it, and no
// later demand has drawn anything. If no `as_of` was given, that holds however late the time.
spec fn Allotment.has_no_needless_wait(
  self,
  supplies: [Supply],
  demands: [Demand],
  as_of: Time?,
) -> Bool {
  every unmet, demand in demands {
    every time: Time {
      if is_open(demand, time) and not is_after(time, as_of) and @is_unmet(unmet, time) {
        (every at, supply in supplies {
          if is_eligible(supply, from_supply(@portions, at), time) { @is_used_up(at, time) }
        })
          and every portion in @portions {
            if is_earlier(demands, unmet, portion.demand) { portion.time > time }
          }
      }
    }
  }
}

// Closing the books

// No demand came after `closing`, and nothing was drawn after it. It's the caller's `as_of`, or
// else a time at which a demand came or a portion was drawn.
spec fn is_closing_time(
  closing: Time?,
  as_of: Time?,
  demands: [Demand],
  portions: [Portion],
) -> Bool {
  now = closing else return as_of is none and demands.size == 0 and portions.size == 0
  demands.all(demand => demand.time <= now)
    and portions.all(portion => portion.time <= now)
    and if as_of is some(time) {
      now == time
    } else {
      demands.any(demand => demand.time == now) or portions.any(portion => portion.time == now)
    }
}

// What's left of a supply has expired if its last good time is before the closing time, and else
// it remains.
spec fn Allotment.judges_expiry(self, supplies: [Supply]) -> Bool {
  @supplies.size == supplies.size and every at, outcome in @supplies {
    if @as_of is some(closing) and closing > last_good_time(supplies[at], outcome.portions) {
      outcome.remaining == 0
    } else {
      outcome.expired == 0
    }
  }
}

// What a demand still needs is waiting if its deadline is after the closing time, and else it's its
// shortfall.
spec fn Allotment.judges_waiting(self, demands: [Demand]) -> Bool {
  @demands.size == demands.size and every at, outcome in @demands {
    if demands[at].deadline is some(deadline) and is_after(deadline, @as_of) {
      outcome.shortfall == 0
    } else {
      outcome.waiting == 0
    }
  }
}

// A supply that's still sealed, or has no limit, is written off only after its own expiry.
spec fn Allotment.spares_sealed(self, supplies: [Supply]) -> Bool {
  @supplies.size == supplies.size and every at, outcome in @supplies {
    supply = supplies[at]
    is_sealed = supply.opened is none and outcome.portions.is_empty()
    if outcome.expired > 0 and (is_sealed or supply.keeps_for is none) {
      supply.expires is some(expiry) and @as_of is some(closing) and closing > expiry
    }
  }
}

// The ranks that `order_by` gives

// A key that has a NaN is the only kind that isn't equal to itself.
spec fn has_nan<Key: Exact + Ordered>(key: Key) -> Bool { key != key }

// Whether the key at `a` goes before the one at `b`. Those that have a NaN go last, as listed.
spec fn has_lower_key<Key: Exact + Ordered>(keys: [Key], a: Int, b: Int) -> Bool {
  if not (0 <= a < keys.size and 0 <= b < keys.size) { return false }
  if has_nan(keys[a]) { has_nan(keys[b]) and a < b } else { has_nan(keys[b]) or keys[a] < keys[b] }
}

// Any two ranks compare as their keys do, so equal keys have the same rank.
spec fn are_ranks_of<Key: Exact + Ordered>(ranks: [Int], keys: [Key]) -> Bool {
  ranks.size == keys.size and every a in 0..keys.size {
    every b in 0..keys.size { (ranks[a] < ranks[b]) == has_lower_key(keys, a, b) }
  }
}
