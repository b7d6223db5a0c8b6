// The terms that the claims on `zip` are written in. They share no code with it.

part of allot

spec fn from_supply(portions: [Portion], supply: Int) -> [Portion] {
  portions.filter(portion => portion.supply == supply)
}

spec fn for_demand(portions: [Portion], demand: Int) -> [Portion] {
  portions.filter(portion => portion.demand == demand)
}

spec fn total(portions: [Portion]) -> Int { portions.sum(portion => portion.quantity) }

// Each portion is of a real supply and a real demand, and none is empty.
spec fn are_real(portions: [Portion], supply_count: Int, demand_count: Int) -> Bool {
  every portion in portions {
    portion.supply < supply_count and portion.demand < demand_count and portion.quantity > 0
  }
}

// Each item lists just its own portions, in order.
spec fn Allotment.is_traceable(self) -> Bool {
  are_real(@portions, @supplies.size, @demands.size)
    and (every at, outcome in @supplies { outcome.portions == from_supply(@portions, at) })
    and every at, outcome in @demands { outcome.portions == for_demand(@portions, at) }
}

spec fn Allotment.adds_up(self, supplies: [Supply], demands: [Demand]) -> Bool {
  @supplies.size == supplies.size
    and @demands.size == demands.size
    and (every at, outcome in @supplies {
      total(outcome.portions) + outcome.expired + outcome.remaining == supplies[at].quantity
    })
    and every at, outcome in @demands {
      total(outcome.portions) + outcome.shortfall == demands[at].quantity
    }
}

spec fn is_eligible(supply: Supply, time: Time) -> Bool {
  supply.arrives <= time and if supply.expires is some(expiry) { time <= expiry } else { true }
}

spec fn are_in_date(portions: [Portion], supplies: [Supply], demands: [Demand]) -> Bool {
  are_real(portions, supplies.size, demands.size) and every portion in portions {
    is_eligible(supplies[portion.supply], demands[portion.demand].time)
  }
}

spec fn is_earlier(demands: [Demand], a: Int, b: Int) -> Bool {
  0 <= a < demands.size
    and 0 <= b < demands.size
    and (demands[a].time < demands[b].time or (demands[a].time == demands[b].time and a < b))
}

// No demand draws after a later one has.
spec fn are_in_turn(portions: [Portion], demands: [Demand]) -> Bool {
  every j in 0..portions.size {
    every i in 0..j {
      not is_earlier(demands, portions[j].demand, portions[i].demand)
    }
  }
}

spec fn is_older(supplies: [Supply], a: Int, b: Int) -> Bool {
  0 <= a < supplies.size
    and 0 <= b < supplies.size
    and (supplies[a].arrives < supplies[b].arrives
      or (supplies[a].arrives == supplies[b].arrives and a < b))
}

// Whether supply `a` goes before supply `b`.
spec fn is_ahead(order: Order, supplies: [Supply], a: Int, b: Int) -> Bool {
  if not (0 <= a < supplies.size and 0 <= b < supplies.size and order.fits(supplies.size)) {
    return false
  }

  match order {
    :oldest_first => is_older(supplies, a, b)
    :newest_first => is_older(supplies, b, a)
    :soonest_expiry_first => {
      a_expires = supplies[a].expires else Time.max_value()
      b_expires = supplies[b].expires else Time.max_value()
      a_expires < b_expires or (a_expires == b_expires and is_older(supplies, a, b))
    }
    :by_rank(ranks) => ranks[a] < ranks[b] or (ranks[a] == ranks[b] and is_older(supplies, a, b))
  }
}

// A key that has a NaN is the only kind that isn't equal to itself.
spec fn has_nan<Key: Exact + Ordered>(key: Key) -> Bool { key != key }

// Whether the key at `a` goes before the one at `b`. Those that have a NaN go last, as listed.
spec fn has_lower_key<Key: Exact + Ordered>(keys: [Key], a: Int, b: Int) -> Bool {
  if not (0 <= a < keys.size and 0 <= b < keys.size) { return false }
  if has_nan(keys[a]) { has_nan(keys[b]) and a < b } else { has_nan(keys[b]) or keys[a] < keys[b] }
}

// Any two ranks compare as their keys do, so equal keys have the same rank.
spec fn are_ranks_of<Key: Exact + Ordered>(ranks: [Int], keys: [Key]) -> Bool {
  ranks.size == keys.size and every a in 0..keys.size {
    every b in 0..keys.size { (ranks[a] < ranks[b]) == has_lower_key(keys, a, b) }
  }
}

// Before each portion was drawn, every eligible supply ahead of its own had been drawn in full.
spec fn follow_order(
  portions: [Portion],
  supplies: [Supply],
  demands: [Demand],
  order: Order,
) -> Bool {
  are_real(portions, supplies.size, demands.size) and every at, portion in portions {
    every other, supply in supplies {
      if is_ahead(order, supplies, other, portion.supply)
          and is_eligible(supply, demands[portion.demand].time) {
        total(from_supply(portions[..at], other)) == supply.quantity
      }
    }
  }
}

// If a demand went short, none of what it could have used was left over, or went to a later demand.
spec fn Allotment.has_no_needless_shortfall(self, supplies: [Supply], demands: [Demand]) -> Bool {
  @supplies.size == supplies.size
    and @demands.size == demands.size
    and every short, demand in demands {
      every at, outcome in @supplies {
        if @demands[short].shortfall > 0 and is_eligible(supplies[at], demand.time) {
          outcome.expired == 0 and outcome.remaining == 0 and every portion in @portions {
            if portion.supply == at { not is_earlier(demands, short, portion.demand) }
          }
        }
      }
    }
}

// What one demand drew from one supply is a single portion.
spec fn are_whole(portions: [Portion]) -> Bool {
  every j in 0..portions.size {
    every i in 0..j {
      portions[i].supply != portions[j].supply or portions[i].demand != portions[j].demand
    }
  }
}

// What's left of a supply is reported as expired if it expired before `as_of`, and else remains.
spec fn Allotment.judges_expiry(self, supplies: [Supply]) -> Bool {
  @supplies.size == supplies.size and every at, outcome in @supplies {
    if supplies[at].expires is some(expiry) and @as_of is some(now) and now > expiry {
      outcome.remaining == 0
    } else {
      outcome.expired == 0
    }
  }
}

// `as_of` is the time that was given, or else the last demand's.
spec fn is_closing_time(as_of: Time?, given: Time?, demands: [Demand]) -> Bool {
  if given is not none or demands.size == 0 { return as_of == given }
  as_of is some(now)
    and demands.any(demand => demand.time == now)
    and demands.all(demand => demand.time <= now)
}

spec fn has_demand_after(demands: [Demand], as_of: Time?) -> Bool {
  as_of is some(now) and demands.any(demand => demand.time > now)
}

// The demand at `late` is later than `as_of`, and none that's listed before it is.
spec fn is_first_late(late: Int, demands: [Demand], as_of: Time?) -> Bool {
  as_of is some(now)
    and 0 <= late < demands.size
    and demands[late].time > now
    and every at in 0..late { demands[at].time <= now }
}

spec fn Order.fits(self, supply_count: Int) -> Bool {
  if self is :by_rank(ranks) { ranks.size == supply_count } else { true }
}
