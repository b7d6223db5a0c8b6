// Zips a million supplies with a million demands, unsorted, in each order, and checks the sums and
// the dates. A walk that searched the supplies for each demand would take hours.
import allot { Allotment, Demand, Order, Supply }
import random

const count = 1_000_000

fn is_sound(allotment: Allotment, supplies: [Supply], demands: [Demand]) -> Bool {
  for at, outcome in allotment.supplies {
    drawn = outcome.portions.sum(portion => portion.quantity)
    if drawn + outcome.expired + outcome.remaining != supplies[at].quantity { return false }
  }

  for at, outcome in allotment.demands {
    drawn = outcome.portions.sum(portion => portion.quantity)
    if drawn + outcome.shortfall != demands[at].quantity { return false }
  }

  allotment.portions.size > count and allotment.portions.all(portion => {
    supply = supplies[portion.supply]
    now = demands[portion.demand].time
    supply.arrives <= now <= (supply.expires else now)
  })
}

fn main() -> u8 {
  var rng = random.new(1)
  supplies = List.filled_by(count, _ => {
    arrives = rng.below(count)
    expires = if rng.below(4) == 0 { none } else { arrives + rng.below(count / 2) }
    Supply { quantity: rng.below(120), arrives, expires }
  })

  demands = List.filled_by(count, _ => Demand { quantity: rng.below(100), time: rng.below(count) })
  orders = [
    ("oldest first", Order.oldest_first),
    ("newest first", Order.newest_first),
    ("soonest expiry first", Order.soonest_expiry_first),
    ("largest first", allot.order_by(supplies, supply => -supply.quantity)),
  ]

  for (name, order) in orders {
    start = Clock.monotonic()
    allotment = allot.zip(supplies, demands, order)
    Console.print("{name}: {allotment.portions.size} portions in {Clock.monotonic() - start}")
    if not is_sound(allotment, supplies, demands) {
      Log.line("a sum or a date is wrong")
      return 1
    }
  }

  0
}
