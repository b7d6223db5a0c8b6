// Compares the package with a slow model that hands out one unit at a time. It sees only what a
// user would, and the model shares no code with the package.
import allot { Allotment, Demand, DemandOutcome, Order, Portion, Supply, SupplyOutcome }
import random

// With so few values, times and ranks often tie, and supplies often run out.
type Amount = Int where 0 <= it <= 6
type Day = Int where -1 <= it <= 4
type Wait = Int where 0 <= it <= 4
type Life = Int where 0 <= it <= 3
type Rank = Int where -1 <= it <= 1

data Sack { amount: Amount, arrives: Day, expires: Day?, life: Life?, opened: Day?, rank: Rank }
data Batch { amount: Amount, day: Day, wait: Wait? }

type Rule = oldest | newest | soonest_expiry | ranked

fn supplies_of(sacks: [Sack]) -> List<Supply> {
  sacks.map(sack => Supply {
    quantity: sack.amount,
    arrives: sack.arrives,
    expires: sack.expires,
    keeps_for: sack.life,
    opened: sack.opened,
  })
}

fn demands_of(batches: [Batch]) -> List<Demand> {
  batches.map(batch => Demand {
    quantity: batch.amount,
    time: batch.day,
    deadline: batch.wait.map(wait => Int(batch.day) + wait),
  })
}

fn without_waits(batches: [Batch]) -> List<Batch> {
  batches.map(batch => Batch { ..batch, wait: none })
}

fn without_limits(sacks: [Sack]) -> List<Sack> { sacks.map(sack => Sack { ..sack, life: none }) }

fn order_of(rule: Rule, sacks: [Sack]) -> Order {
  match rule {
    :oldest => :oldest_first
    :newest => :newest_first
    :soonest_expiry => :soonest_expiry_first
    :ranked => allot.order_by(sacks, sack => sack.rank)
  }
}

// The sack with the lowest key is used first.
fn model_key(rule: Rule, sack: Sack, position: Int) -> (Int, Int, Int) {
  arrives = Int(sack.arrives)
  match rule {
    :oldest => (0, arrives, position)
    :newest => (0, -arrives, -position)
    :soonest_expiry => (if sack.expires is some(day) { Int(day) } else { 99 }, arrives, position)
    :ranked => (Int(sack.rank), arrives, position)
  }
}

fn is_spoiled(sack: Sack, position: Int, portions: [Portion], day: Int) -> Bool {
  if sack.expires is some(last) and day > last { return true }
  life = sack.life else return false
  if sack.opened is some(opened) and day - opened > life { return true }
  first = portions.first_where(portion => portion.supply == position) else return false
  day - first.time > life
}

fn taken_from(portions: [Portion], position: Int) -> Int {
  portions.filter(portion => portion.supply == position).sum(portion => portion.quantity)
}

fn given_to(portions: [Portion], position: Int) -> Int {
  portions.filter(portion => portion.demand == position).sum(portion => portion.quantity)
}

fn is_open(batch: Batch, day: Int) -> Bool { batch.day <= day <= batch.day + (batch.wait else 0) }

// Goes through the days, and on each one through all the batches that are open.
fn model_portions(sacks: [Sack], batches: [Batch], rule: Rule, last_day: Int) -> List<Portion> {
  line = List.filled_by(batches.size, at => Size(at)).sorted_by(at => (batches[at].day, at))
  var portions = List<Portion>()
  for day in -1..=last_day {
    for demand in line {
      if not is_open(batches[demand], day) { continue }
      for _ in given_to(portions, demand)..batches[demand].amount {
        usable = List.filled_by(sacks.size, at => Size(at)).filter(at => {
          sack = sacks[at]
          sack.arrives <= day
            and not is_spoiled(sack, at, portions, day)
            and taken_from(portions, at) < sack.amount
        })

        supply = usable.min_by(at => model_key(rule, sacks[at], at)) else break
        same =
          portions.find_where(cut => (cut.supply, cut.demand, cut.time) == (supply, demand, day))
        if same is some(at) {
          portions[at].quantity += 1
        } else {
          portions.push(Portion { supply, demand, quantity: 1, time: day })
        }
      }
    }
  }

  portions
}

fn model(sacks: [Sack], batches: [Batch], rule: Rule, as_of: Int?) -> Allotment {
  portions = model_portions(sacks, batches, rule, as_of else 4)
  days = batches.map(batch => Int(batch.day)) + portions.map(portion => portion.time)
  closing = as_of else days.max()
  supplies = List.filled_by(sacks.size, at => {
    left = sacks[at].amount - taken_from(portions, at)
    expired = if closing is some(day) and is_spoiled(sacks[at], at, portions, day) {
      left
    } else {
      0
    }

    own = portions.filter(portion => portion.supply == at)
    SupplyOutcome { portions: own, expired, remaining: left - expired }
  })

  demands = List.filled_by(batches.size, at => {
    own = portions.filter(portion => portion.demand == at)
    needed = batches[at].amount - given_to(portions, at)
    waiting = if closing is some(day) and is_open(batches[at], day + 1) { needed } else { 0 }
    DemandOutcome { portions: own, shortfall: needed - waiting, waiting }
  })

  Allotment { portions, supplies, demands, as_of: closing }
}

fn expect_agreement(sacks: [Sack], batches: [Batch], rule: Rule, as_of: Int?) {
  allotment = allot.zip(supplies_of(sacks), demands_of(batches), order_of(rule, sacks), as_of)
  expect allotment == model(sacks, batches, rule, as_of)
}

test "zip agrees with the model" (sacks: List<Sack>, batches: List<Batch>, closing: Day) {
  for rule in Rule.all {
    expect_agreement(sacks, batches, rule, none)
    expect_agreement(sacks, batches, rule, 4)
    expect_agreement(sacks, batches.filter(batch => batch.day <= closing), rule, closing)
    expect_agreement(sacks, without_waits(batches), rule, none)
    expect_agreement(sacks, without_waits(batches), rule, 4)
    expect_agreement(without_limits(sacks), batches, rule, none)
    expect_agreement(without_limits(sacks), without_waits(batches), rule, 4)
  }
}

// Generated lists are short, and std sorts long ones another way.
test "zip agrees with the model on long lists" {
  var rng = random.new(each(1..=3))
  sacks = List.filled_by(70, _ => Sack {
    amount: rng.below(4),
    arrives: rng.below(6) - 1,
    expires: if rng.below(3) == 0 { none } else { rng.below(6) - 1 },
    life: if rng.below(3) == 0 { none } else { rng.below(4) },
    opened: if rng.below(5) > 0 { none } else { rng.below(6) - 1 },
    rank: rng.below(3) - 1,
  })

  batches = List.filled_by(70, _ => Batch {
    amount: rng.below(3),
    day: rng.below(6) - 1,
    wait: if rng.below(3) == 0 { none } else { rng.below(5) },
  })

  rule = each(Rule.all)
  expect_agreement(sacks, batches, rule, none)
  expect_agreement(sacks, without_waits(batches), rule, none)
  expect_agreement(without_limits(sacks), batches, rule, none)
}

// The supplies to pass in the next period.
fn carried(supplies: [Supply], period: Allotment) -> List<Supply> {
  List.filled_by(supplies.size, at => supplies[at].carry_over(period.supplies[at]))
}

// Runs the next period as README.md says to, and adds it to the books. The lists have every item so
// far, with its whole quantity, and those that the books have nothing on are new.
fn continued(
  take books: Allotment,
  supplies: [Supply],
  demands: [Demand],
  order: Order,
  end: Int?,
) -> Allotment {
  for supply in supplies[books.supplies.size..] {
    books.supplies.push(SupplyOutcome { portions: [], expired: 0, remaining: supply.quantity })
  }

  old_count = books.demands.size
  for demand in demands[old_count..] {
    books.demands.push(DemandOutcome { portions: [], shortfall: 0, waiting: demand.quantity })
  }

  positions = List.filled_by(demands.size, at => Size(at))
  passed = positions.filter(at => at >= old_count or books.demands[at].waiting > 0)
  orders = passed.map(at => Demand { ..demands[at], quantity: books.demands[at].waiting })
  period = allot.zip(carried(supplies, books), orders, order, end)

  books.portions += renumbered(period.portions, passed)
  for at, outcome in period.supplies {
    books.supplies[at].portions += renumbered(outcome.portions, passed)
    books.supplies[at].expired += outcome.expired
    books.supplies[at].remaining = outcome.remaining
  }

  for at, outcome in period.demands {
    books.demands[passed[at]].portions += renumbered(outcome.portions, passed)
    books.demands[passed[at]].shortfall += outcome.shortfall
    books.demands[passed[at]].waiting = outcome.waiting
  }

  books.as_of = [books.as_of, period.as_of].filter_map(time => time).max()
  books
}

fn renumbered(portions: [Portion], positions: [Size]) -> List<Portion> {
  portions.map(portion => Portion { ..portion, demand: positions[portion.demand] })
}

test "what remains and what's waiting can be carried into the next period" (
  sacks: List<Sack>,
  batches: List<Batch>,
  rule: Rule,
  closing: Day,
) {
  order = order_of(rule, sacks)
  earlier = demands_of(batches.filter(batch => batch.day <= closing))
  later = demands_of(batches.filter(batch => batch.day > closing))
  supplies = supplies_of(sacks)
  first = allot.zip(supplies, earlier, order, as_of: closing)

  ends: List<Int?> = [none, 4, 5]
  for end in ends {
    books = continued(first, supplies, earlier + later, order, end)
    whole = allot.zip(supplies, earlier + later, order, end)

    // If the second period has no end, and nothing happens in it, the time doesn't move on.
    as_of = if whole.as_of is some(day) and day > closing { day } else { closing }
    expect books.portions == whole.portions
    expect books == allot.zip(supplies, earlier + later, order, as_of)
  }
}

test "new deliveries can join the stock that's carried over" (
  sacks: List<Sack>,
  batches: List<Batch>,
  rule: Rule,
  closing: Day,
) {
  stock = sacks.filter(sack => sack.arrives <= closing)
  deliveries = sacks.filter(sack => sack.arrives > closing)
  earlier = demands_of(batches.filter(batch => batch.day <= closing))
  later = demands_of(batches.filter(batch => batch.day > closing))
  first = allot.zip(supplies_of(stock), earlier, order_of(rule, stock), as_of: closing)

  order = order_of(rule, stock + deliveries)
  supplies = supplies_of(stock + deliveries)
  expect continued(first, supplies, earlier + later, order, 4)
    == allot.zip(supplies, earlier + later, order, as_of: 4)
}

// Here periods can share a day, and each closes at its demand's time. That has to be given if
// demands can wait, or they would draw on later deliveries.
test "a period for each demand gives the same books as one call" (
  sacks: List<Sack>,
  batches: List<Batch>,
  rule: Rule,
) {
  order = order_of(rule, sacks)
  supplies = supplies_of(sacks)
  for can_wait in [false, true] {
    sorted = batches.sorted_by(batch => batch.day)
    demands = demands_of(if can_wait { sorted } else { without_waits(sorted) })
    var books = allot.zip(supplies, [], order)
    for at, demand in demands {
      end = if can_wait { some(demand.time) } else { none }
      books = continued(books, supplies, demands[..at + 1], order, end)
      expect books == allot.zip(supplies, demands[..at + 1], order, end)
    }
  }
}

// Each delivery is first listed on the day that it arrives, and a demand may be carried many times.
test "a period for each day gives the same books as one call" (
  sacks: List<Sack>,
  batches: List<Batch>,
  rule: Rule,
) {
  var books = allot.zip([], [])
  for day in -1..=8 {
    stock = sacks.sorted_by(sack => sack.arrives).filter(sack => sack.arrives <= day)
    came = batches.sorted_by(batch => batch.day).filter(batch => batch.day <= day)
    books = continued(books, supplies_of(stock), demands_of(came), order_of(rule, stock), day)
    expect books == model(stock, came, rule, day)
  }
}

test "a back order that's carried over goes ahead of a new order" {
  sack = Supply { quantity: 3, arrives: 1 }
  back_order = Demand { quantity: 10, time: 2, deadline: 8 }
  first = allot.zip([sack], [back_order], as_of: 4)
  expect first.portions == [Portion { supply: 0, demand: 0, quantity: 3, time: 2 }]
  expect first.demands[0].waiting == 7 and first.supplies[0].remaining == 0

  delivery = Supply { quantity: 9, arrives: 6 }
  new_order = Demand { quantity: 5, time: 6 }
  supplies = [Supply { ..sack, quantity: 0 }, delivery]
  second = allot.zip(supplies, [Demand { ..back_order, quantity: 7 }, new_order], as_of: 9)
  expect second.portions == [
    Portion { supply: 1, demand: 0, quantity: 7, time: 6 },
    Portion { supply: 1, demand: 1, quantity: 2, time: 6 },
  ]

  whole = allot.zip([sack, delivery], [back_order, new_order], as_of: 9)
  expect whole.portions == first.portions + second.portions
  for books in [second, whole] {
    expect books.demands.map(outcome => (outcome.shortfall, outcome.waiting)) == [(0, 0), (3, 0)]
  }
}

test "a period with no end, and nothing but a back order, closes at that order's own time" {
  demands = [Demand { quantity: 7, time: 2, deadline: 8 }]
  first = allot.zip([], demands, as_of: 4)
  second = allot.zip([], demands)
  expect second.as_of == 2 and second.demands == first.demands
}

test "stock that's carried over is drawn, kept or written off just once" {
  supplies = [
    Supply { quantity: 5, arrives: 1, expires: 2 },
    Supply { quantity: 6, arrives: 1, expires: 3 },
    Supply { quantity: 7, arrives: 5 },
  ]

  first = allot.zip(supplies, [Demand { quantity: 2, time: 2 }], as_of: 3)
  expect first.supplies.map(outcome => (outcome.expired, outcome.remaining))
    == [(3, 0), (0, 6), (0, 7)]

  demands = [
    Demand { quantity: 4, time: 3 },
    Demand { quantity: 9, time: 4 },
    Demand { quantity: 1, time: 5 },
  ]
  second = allot.zip(carried(supplies, first), demands)
  expect second.demands.map(outcome => outcome.shortfall) == [0, 9, 0]
  expect second.supplies.map(outcome => (outcome.expired, outcome.remaining))
    == [(0, 0), (2, 0), (0, 6)]
}
