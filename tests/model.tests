// Compares the package with a slow model that hands out one unit at a time. It sees only what a
// user would, and the model shares no code with the package.
import allot { Allotment, Demand, DemandOutcome, Order, Portion, Supply, SupplyOutcome }
import random

// With so few values, times and ranks often tie, and supplies often run out.
type Amount = Int where 0 <= it <= 6
type Day = Int where -1 <= it <= 4
type Rank = Int where -1 <= it <= 1

data Sack { amount: Amount, arrives: Day, expires: Day?, rank: Rank }
data Batch { amount: Amount, day: Day }

type Rule = oldest | newest | soonest_expiry | ranked

fn supplies_of(sacks: [Sack]) -> List<Supply> {
  sacks.map(sack => Supply { quantity: sack.amount, arrives: sack.arrives, expires: sack.expires })
}

fn demands_of(batches: [Batch]) -> List<Demand> {
  batches.map(batch => Demand { quantity: batch.amount, time: batch.day })
}

fn order_of(rule: Rule, sacks: [Sack]) -> Order {
  match rule {
    :oldest => :oldest_first
    :newest => :newest_first
    :soonest_expiry => :soonest_expiry_first
    :ranked => allot.order_by(sacks, sack => sack.rank)
  }
}

// The sack with the lowest key is used first.
fn model_key(rule: Rule, sack: Sack, position: Int) -> (Int, Int, Int) {
  arrives = Int(sack.arrives)
  match rule {
    :oldest => (0, arrives, position)
    :newest => (0, -arrives, -position)
    :soonest_expiry => (if sack.expires is some(day) { Int(day) } else { 99 }, arrives, position)
    :ranked => (Int(sack.rank), arrives, position)
  }
}

fn is_spoiled(sack: Sack, day: Int) -> Bool { sack.expires is some(last) and day > last }

fn taken_from(portions: [Portion], position: Int) -> Int {
  portions.filter(portion => portion.supply == position).sum(portion => portion.quantity)
}

fn model_portions(sacks: [Sack], batches: [Batch], rule: Rule) -> List<Portion> {
  var portions = List<Portion>()
  for day in -1..=4 {
    for demand, batch in batches {
      if batch.day != day { continue }
      for _ in 0..batch.amount {
        usable = List.filled_by(sacks.size, at => Size(at)).filter(at => {
          sack = sacks[at]
          sack.arrives <= day
            and not is_spoiled(sack, day)
            and taken_from(portions, at) < sack.amount
        })

        supply = usable.min_by(at => model_key(rule, sacks[at], at)) else break
        same = portions.find_where(portion => portion.supply == supply and portion.demand == demand)
        if same is some(at) {
          portions[at].quantity += 1
        } else {
          portions.push(Portion { supply, demand, quantity: 1 })
        }
      }
    }
  }

  portions
}

fn model(sacks: [Sack], batches: [Batch], rule: Rule, given: Int?) -> Allotment {
  portions = model_portions(sacks, batches, rule)
  as_of = given else batches.map(batch => Int(batch.day)).max()
  supplies = List.filled_by(sacks.size, at => {
    left = sacks[at].amount - taken_from(portions, at)
    expired = if as_of is some(day) and is_spoiled(sacks[at], day) { left } else { 0 }
    own = portions.filter(portion => portion.supply == at)
    SupplyOutcome { portions: own, expired, remaining: left - expired }
  })

  demands = List.filled_by(batches.size, at => {
    own = portions.filter(portion => portion.demand == at)
    shortfall = batches[at].amount - own.sum(portion => portion.quantity)
    DemandOutcome { portions: own, shortfall }
  })

  Allotment { portions, supplies, demands, as_of }
}

fn expect_agreement(sacks: [Sack], batches: [Batch], rule: Rule, as_of: Int?) {
  allotment = allot.zip(supplies_of(sacks), demands_of(batches), order_of(rule, sacks), as_of)
  expect allotment == model(sacks, batches, rule, as_of)
}

test "zip agrees with the model" (sacks: List<Sack>, batches: List<Batch>) {
  for rule in Rule.all {
    expect_agreement(sacks, batches, rule, none)
    expect_agreement(sacks, batches, rule, 4)
  }
}

// Generated lists are short, and std sorts long ones another way.
test "zip agrees with the model on long lists" {
  var rng = random.new(each(1..=3))
  sacks = List.filled_by(70, _ => Sack {
    amount: rng.below(4),
    arrives: rng.below(6) - 1,
    expires: if rng.below(3) == 0 { none } else { rng.below(6) - 1 },
    rank: rng.below(3) - 1,
  })

  batches = List.filled_by(70, _ => Batch { amount: rng.below(3), day: rng.below(6) - 1 })
  expect_agreement(sacks, batches, each(Rule.all), none)
}

test "what remains can be carried into the next period" (
  sacks: List<Sack>,
  batches: List<Batch>,
  rule: Rule,
  closing: Day,
) {
  order = order_of(rule, sacks)
  earlier = demands_of(batches.filter(batch => batch.day <= closing))
  later = demands_of(batches.filter(batch => batch.day > closing))
  var supplies = supplies_of(sacks)
  whole = allot.zip(supplies, earlier + later, order)

  first = allot.zip(supplies, earlier, order, as_of: closing)
  for at, outcome in first.supplies { supplies[at].quantity = outcome.remaining }
  second = allot.zip(supplies, later, order)

  renumbered = second.portions.map(cut => Portion { ..cut, demand: cut.demand + earlier.size })
  expect whole.portions == first.portions + renumbered
}
