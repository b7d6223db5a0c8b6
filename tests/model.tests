// Compares the package with a slow model that hands out one unit at a time. It sees only what a
// user would, and the model shares no code with the package. periods.tests uses its `pub` names.
import allot { Allotment, Demand, DemandOutcome, Order, Portion, Supply, SupplyOutcome }
import random

// With so few values, times and ranks often tie, and supplies often run out.
type Amount = Int where 0 <= it <= 6
pub type Day = Int where -1 <= it <= 4
type Wait = Int where 0 <= it <= 4
type Life = Int where 0 <= it <= 3
type Rank = Int where -1 <= it <= 1

pub data Sack { amount: Amount, arrives: Day, expires: Day?, life: Life?, opened: Day?, rank: Rank }
pub data Batch { amount: Amount, day: Day, wait: Wait? }

pub type Rule = oldest | newest | soonest_expiry | ranked

pub fn supplies_of(sacks: [Sack]) -> List<Supply> {
  sacks.map(sack => Supply {
    quantity: sack.amount,
    arrives: sack.arrives,
    expires: sack.expires,
    keeps_for: sack.life,
    opened: sack.opened,
  })
}

pub fn demands_of(batches: [Batch]) -> List<Demand> {
  batches.map(batch => Demand {
    quantity: batch.amount,
    time: batch.day,
    deadline: batch.wait.map(wait => Int(batch.day) + wait),
  })
}

pub fn without_waits(batches: [Batch]) -> List<Batch> {
  batches.map(batch => Batch { ..batch, wait: none })
}

fn without_limits(sacks: [Sack]) -> List<Sack> { sacks.map(sack => Sack { ..sack, life: none }) }

pub fn order_of(rule: Rule, sacks: [Sack]) -> Order {
  match rule {
    :oldest => :oldest_first
    :newest => :newest_first
    :soonest_expiry => :soonest_expiry_first
    :ranked => allot.order_by(sacks, sack => sack.rank)
  }
}

// The sack with the lowest key is used first.
fn model_key(rule: Rule, sack: Sack, position: Int) -> (Int, Int, Int) {
  arrives = Int(sack.arrives)
  match rule {
    :oldest => (0, arrives, position)
    :newest => (0, -arrives, -position)
    :soonest_expiry => (if sack.expires is some(day) { Int(day) } else { 99 }, arrives, position)
    :ranked => (Int(sack.rank), arrives, position)
  }
}

fn is_spoiled(sack: Sack, position: Int, portions: [Portion], day: Int) -> Bool {
  if sack.expires is some(last) and day > last { return true }
  life = sack.life else return false
  if sack.opened is some(opened) and day - opened > life { return true }
  first = portions.first_where(portion => portion.supply == position) else return false
  day - first.time > life
}

fn taken_from(portions: [Portion], position: Int) -> Int {
  portions.filter(portion => portion.supply == position).sum(portion => portion.quantity)
}

fn given_to(portions: [Portion], position: Int) -> Int {
  portions.filter(portion => portion.demand == position).sum(portion => portion.quantity)
}

fn is_open(batch: Batch, day: Int) -> Bool { batch.day <= day <= batch.day + (batch.wait else 0) }

// Goes through the days, and on each one through all the batches that are open.
fn model_portions(sacks: [Sack], batches: [Batch], rule: Rule, last_day: Int) -> List<Portion> {
  line = List.filled_by(batches.size, at => Size(at)).sorted_by(at => (batches[at].day, at))
  var portions = List<Portion>()
  for day in -1..=last_day {
    for demand in line {
      if not is_open(batches[demand], day) { continue }
      for _ in given_to(portions, demand)..batches[demand].amount {
        usable = List.filled_by(sacks.size, at => Size(at)).filter(at => {
          sack = sacks[at]
          sack.arrives <= day
            and not is_spoiled(sack, at, portions, day)
            and taken_from(portions, at) < sack.amount
        })

        supply = usable.min_by(at => model_key(rule, sacks[at], at)) else break
        same =
          portions.find_where(cut => (cut.supply, cut.demand, cut.time) == (supply, demand, day))
        if same is some(at) {
          portions[at].quantity += 1
        } else {
          portions.push(Portion { supply, demand, quantity: 1, time: day })
        }
      }
    }
  }

  portions
}

pub fn model(sacks: [Sack], batches: [Batch], rule: Rule, as_of: Int?) -> Allotment {
  portions = model_portions(sacks, batches, rule, as_of else 4)
  days = batches.map(batch => Int(batch.day)) + portions.map(portion => portion.time)
  closing = as_of else days.max()
  supplies = List.filled_by(sacks.size, at => {
    left = sacks[at].amount - taken_from(portions, at)
    expired = if closing is some(day) and is_spoiled(sacks[at], at, portions, day) {
      left
    } else {
      0
    }

    own = portions.filter(portion => portion.supply == at)
    SupplyOutcome { portions: own, expired, remaining: left - expired }
  })

  demands = List.filled_by(batches.size, at => {
    own = portions.filter(portion => portion.demand == at)
    needed = batches[at].amount - given_to(portions, at)
    waiting = if closing is some(day) and is_open(batches[at], day + 1) { needed } else { 0 }
    DemandOutcome { portions: own, shortfall: needed - waiting, waiting }
  })

  Allotment { portions, supplies, demands, as_of: closing }
}

fn expect_agreement(sacks: [Sack], batches: [Batch], rule: Rule, as_of: Int?) {
  allotment = allot.zip(supplies_of(sacks), demands_of(batches), order_of(rule, sacks), as_of)
  expect allotment == model(sacks, batches, rule, as_of)
}

test "zip agrees with the model" (sacks: List<Sack>, batches: List<Batch>, closing: Day) {
  for rule in Rule.all {
    expect_agreement(sacks, batches, rule, none)
    expect_agreement(sacks, batches, rule, 4)
    expect_agreement(sacks, batches.filter(batch => batch.day <= closing), rule, closing)
    expect_agreement(sacks, without_waits(batches), rule, none)
    expect_agreement(sacks, without_waits(batches), rule, 4)
    expect_agreement(without_limits(sacks), batches, rule, none)
    expect_agreement(without_limits(sacks), without_waits(batches), rule, 4)
  }
}

// Generated lists are short, and std sorts long ones another way.
test "zip agrees with the model on long lists" {
  var rng = random.new(each(1..=3))
  sacks = List.filled_by(70, _ => Sack {
    amount: rng.below(4),
    arrives: rng.below(6) - 1,
    expires: if rng.below(3) == 0 { none } else { rng.below(6) - 1 },
    life: if rng.below(3) == 0 { none } else { rng.below(4) },
    opened: if rng.below(5) > 0 { none } else { rng.below(6) - 1 },
    rank: rng.below(3) - 1,
  })

  batches = List.filled_by(70, _ => Batch {
    amount: rng.below(3),
    day: rng.below(6) - 1,
    wait: if rng.below(3) == 0 { none } else { rng.below(5) },
  })

  rule = each(Rule.all)
  expect_agreement(sacks, batches, rule, none)
  expect_agreement(sacks, without_waits(batches), rule, none)
  expect_agreement(without_limits(sacks), batches, rule, none)
}
