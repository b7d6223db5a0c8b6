// Laws about several calls. This file is only here for its proofs, and users can't import it.
import ./allot { Allotment, Demand, Order, Portion, Supply, Time }

// A custom order, in terms of the caller's keys and not of ranks: before each portion was drawn,
// every eligible supply with a lower key, or with the same key but older, had been drawn in full.
fn zip_by_keys<Key: Ordered + Copy>(
  supplies: [Supply],
  demands: [Demand],
  keys: [Key],
  as_of: Time?,
) -> Allotment {
  claim succeeds
    == (keys.size == supplies.size and demands.all(demand => is_accepted(demand, as_of)))
  claim if succeeds {
    keys.size == supplies.size and every at, portion in result.portions {
      every other, supply in supplies {
        if goes_first(supplies, keys, other, portion.supply)
            and is_eligible_after(supply, other, result.portions[..at], portion.time) {
          drawn_from(result.portions[..at], other) == supply.quantity
        }
      }
    }
  }

  allot.zip(supplies, demands, allot.order_by(keys, key => key), as_of)
}

spec fn goes_first<Key: Exact + Ordered>(supplies: [Supply], keys: [Key], a: Int, b: Int) -> Bool {
  if not (keys.size == supplies.size and 0 <= a < keys.size and 0 <= b < keys.size) { return false }

  // Keys that have a NaN, and so aren't equal to themselves, go last, as they're listed.
  if keys[b] != keys[b] { return keys[a] == keys[a] or a < b }
  if keys[a] != keys[a] { return false }
  keys[a] < keys[b] or (keys[a] == keys[b] and (supplies[a].arrives, a) < (supplies[b].arrives, b))
}

spec fn drawn_from(portions: [Portion], supply: Int) -> Int {
  portions.filter(portion => portion.supply == supply).sum(portion => portion.quantity)
}

// A generic function is only proved for the types that it's given, so this gives it the usual ones.
pub fn zip_by_usual_keys(
  supplies: [Supply],
  demands: [Demand],
  as_of: Time?,
  ints: [Int],
  floats: [F64],
  texts: [Text],
  flagged_ints: [(Bool, Int)],
  named_ints: [(Text, Int)],
) {
  _ = zip_by_keys(supplies, demands, ints, as_of)
  _ = zip_by_keys(supplies, demands, floats, as_of)
  _ = zip_by_keys(supplies, demands, texts, as_of)
  _ = zip_by_keys(supplies, demands, flagged_ints, as_of)
  _ = zip_by_keys(supplies, demands, named_ints, as_of)
}

// Carries what remains, and what's waiting, into a second period, as README.md says to.
pub fn zip_two_periods(
  supplies: [Supply],
  earlier: [Demand],
  closing: Time,
  later: [Demand],
  end: Time?,
  order: Order,
) -> (Allotment, Allotment) {
  require later.all(demand => demand.time >= closing)

  // The second period is refused only for a demand that's after its end, or for a new demand whose
  // deadline is before its own time.
  claim if allot.zip(supplies, earlier, order, closing) succeeds {
    first = allot.zip(supplies, earlier, order, closing)
    succeeds
      == (later.all(demand => is_accepted(demand, end)) and every at, demand in earlier {
        if first.demands[at].waiting > 0 { demand.time <= (end else demand.time) }
      })
  }

  // No stock is lost or counted twice between the periods.
  claim if succeeds {
    (first, second) = result
    every at, supply in supplies {
      drawn = drawn_from(first.portions, at) + drawn_from(second.portions, at)
      expired = first.supplies[at].expired + second.supplies[at].expired
      drawn + expired + second.supplies[at].remaining == supply.quantity
    }
  }

  // A later demand goes short only if all that it could use was drawn, and none was written off.
  claim if succeeds {
    (first, second) = result
    every short, demand in later {
      outcome = second.demands[second.demands.size - later.size + short]
      every at, supply in supplies {
        if outcome.shortfall + outcome.waiting > 0
            and is_eligible_after(supply, at, first.portions, demand.time)
            and is_eligible_after(supply, at, second.portions, demand.time) {
          drawn_from(first.portions, at) + drawn_from(second.portions, at) == supply.quantity
        }
      }
    }
  }

  // A supply that's opened in the first period doesn't start its count again in the second.
  claim if succeeds {
    (first, second) = result
    every opening in first.portions {
      every portion in second.portions {
        if portion.supply == opening.supply and supplies[portion.supply].keeps_for is some(span) {
          portion.time - opening.time <= span
        }
      }
    }
  }

  // A carried demand keeps its own time, but never draws in the period that's closed.
  claim if succeeds {
    (_, second) = result
    every portion in second.portions {
      if portion.demand < second.demands.size - later.size { portion.time > closing }
    }
  }

  first = allot.zip(supplies, earlier, order, closing)
  carried = List.filled_by(supplies.size, at => supplies[at].carry_over(first.supplies[at]))

  back_orders = List
    .filled_by(earlier.size, at => Demand { ..earlier[at], quantity: first.demands[at].waiting })
    .filter(demand => demand.quantity > 0)

  // Whatever a back order could have drawn before the closing time is used up.
  prove every at, demand in earlier {
    every other, supply in supplies {
      time = max(demand.time, supply.arrives)
      if first.demands[at].waiting > 0
          and time <= closing
          and is_eligible_after(supply, other, first.portions, time) {
        first.supplies[other].remaining == 0
      }
    }
  }

  prove every demand in back_orders {
    every supply in carried {
      time = max(demand.time, supply.arrives)
      if time <= closing and is_eligible_at_start(supply, time) { supply.quantity == 0 }
    }
  }

  second = allot.zip(carried, back_orders + later, order, end)
  prove every portion in second.portions { carried[portion.supply].quantity > 0 }

  // What a new demand could use wasn't written off in the first period, and is good in the second.
  prove every demand in later {
    every at, supply in supplies {
      if is_eligible_after(supply, at, first.portions, demand.time) {
        first.supplies[at].expired == 0 and is_eligible_at_start(carried[at], demand.time)
      }
    }
  }

  (first, second)
}

// Whether the supply could be drawn now, as things stand before a call draws on it.
spec fn is_eligible_at_start(supply: Supply, now: Time) -> Bool {
  supply.arrives <= now <= (supply.expires else now)
    and is_within_limit(supply, supply.opened else now, now)
}

// Whether the supply at `at` could be drawn now, after these portions.
spec fn is_eligible_after(supply: Supply, at: Int, portions: [Portion], now: Time) -> Bool {
  is_eligible_at_start(supply, now) and every portion in portions {
    if portion.supply == at { is_within_limit(supply, portion.time, now) }
  }
}

spec fn is_within_limit(supply: Supply, opened: Time, now: Time) -> Bool {
  if supply.keeps_for is some(span) { now - opened <= span } else { true }
}

spec fn is_accepted(demand: Demand, as_of: Time?) -> Bool {
  demand.time <= (as_of else demand.time) and demand.time <= (demand.deadline else demand.time)
}
