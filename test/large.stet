// Zips a million supplies with a million demands, unsorted, in each order, and checks the sums and
// the dates. It does so with no deadlines, with every demand waiting at once, and with a limit on
// every opened supply. A walk that searched the supplies for each demand, or the demands for each
// delivery, would take hours. It also checks the orders themselves, since the proofs take std's
// sorts and heap as given.
import allot { Allotment, Demand, Order, Supply }
import random

const count = 1_000_000

fn is_sound(allotment: Allotment, supplies: [Supply], demands: [Demand]) -> Bool {
  for at, outcome in allotment.supplies {
    drawn = outcome.portions.sum(portion => portion.quantity)
    if drawn + outcome.expired + outcome.remaining != supplies[at].quantity { return false }
    if supplies[at].keeps_for is some(span) and outcome.portions.first() is some(first) {
      if outcome.portions.any(portion => portion.time > first.time + span) { return false }
    }
  }

  for at, outcome in allotment.demands {
    drawn = outcome.portions.sum(portion => portion.quantity)
    if drawn + outcome.shortfall + outcome.waiting != demands[at].quantity { return false }
  }

  allotment.portions.size > count and allotment.portions.all(portion => {
    supply = supplies[portion.supply]
    demand = demands[portion.demand]
    supply.arrives <= portion.time <= (supply.expires else portion.time)
      and demand.time <= portion.time <= (demand.deadline else demand.time)
  })
}

// The orders that are tried. The last is a custom one.
type Rule = oldest_first | newest_first | soonest_expiry_first | largest_first

fn order_of(rule: Rule, supplies: [Supply]) -> Order {
  match rule {
    :oldest_first => :oldest_first
    :newest_first => :newest_first
    :soonest_expiry_first => :soonest_expiry_first
    :largest_first => allot.order_by(supplies, supply => -supply.quantity)
  }
}

// The supply with the lowest key should go first. This goes by the rule, and not by the ranks that
// `order_by` made for it, so that those are checked too.
fn key_of(rule: Rule, supplies: [Supply], at: Int) -> (Int, Int, Int) {
  supply = supplies[at]
  match rule {
    :oldest_first => (0, supply.arrives, at)
    :newest_first => (0, -supply.arrives, -at)
    :soonest_expiry_first => (supply.expires else Int.max_value(), supply.arrives, at)
    :largest_first => (-supply.quantity, supply.arrives, at)
  }
}

// Has one demand draw all the supplies, once they've all arrived and before any has expired.
fn draws_in_order(supplies: [Supply], order: Order, rule: Rule) -> Bool {
  stock =
    supplies.map(supply => Supply { ..supply, expires: supply.expires.map(time => time + count) })
  portions = allot.zip(stock, [Demand { quantity: Int.max_value(), time: count }], order).portions
  keys = portions.map(portion => key_of(rule, stock, portion.supply))
  keys.size == stock.count(supply => supply.quantity > 0) and keys.is_sorted()
}

// Has all the demands draw on one supply.
fn serves_in_turn(demands: [Demand]) -> Bool {
  portions = allot.zip([Supply { quantity: Int.max_value(), arrives: 0 }], demands).portions
  keys = portions.map(portion => (demands[portion.demand].time, portion.demand))
  keys.size == demands.count(demand => demand.quantity > 0) and keys.is_sorted()
}

// Has every demand wait through every delivery, none of which has anything in it.
fn waits_in_vain(supplies: [Supply], demands: [Demand]) -> Bool {
  empty = supplies.map(supply => Supply { ..supply, quantity: 0 })
  outcomes = allot.zip(empty, demands).demands
  outcomes.map(outcome => outcome.waiting) == demands.map(demand => demand.quantity)
}

fn zips_soundly(name: Str, supplies: [Supply], demands: [Demand], order: Order) -> Bool {
  start = Clock.monotonic()
  allotment = allot.zip(supplies, demands, order)
  Console.print("{name}: {allotment.portions.size} portions in {Clock.monotonic() - start}")
  is_sound(allotment, supplies, demands)
}

fn main() -> u8 {
  var rng = random.new(1)
  supplies = List.filled_by(count, _ => {
    arrives = rng.below(count)
    expires = if rng.below(4) == 0 { none } else { arrives + rng.below(count / 2) }
    Supply { quantity: rng.below(120), arrives, expires }
  })

  demands = List.filled_by(count, _ => Demand { quantity: rng.below(100), time: rng.below(count) })

  // These all come before the first delivery, and are still open when it arrives.
  back_orders = demands.map(demand => Demand {
    quantity: demand.quantity,
    time: demand.time - count,
    deadline: if rng.below(4) == 0 { Int.max_value() } else { rng.below(4 * count) },
  })

  // These are so short that many supplies run out of time with something left.
  tubs = supplies.map(supply => Supply { ..supply, keeps_for: rng.below(3) })

  for rule in Rule.all {
    name = rule.name
    order = order_of(rule, supplies)
    if not zips_soundly(name, supplies, demands, order)
        or not zips_soundly("{name}, all waiting", supplies, back_orders, order)
        or not zips_soundly("{name}, with limits", tubs, demands, order) {
      Log.line("a sum or a date is wrong")
      return 1
    }

    if not draws_in_order(supplies, order, rule) {
      Log.line("the supplies weren't drawn in order")
      return 1
    }
  }

  if not serves_in_turn(demands) or not serves_in_turn(back_orders) {
    Log.line("the demands weren't served in turn")
    return 1
  }

  if not waits_in_vain(supplies, back_orders) {
    Log.line("a demand that drew nothing isn't waiting for all of its quantity")
    return 1
  }

  0
}
