// Checks that stock and waiting demands can be carried from one period into the next.
import allot {
  Allotment, Demand, DemandOutcome, Order, Portion, Quantity, Supply, SupplyOutcome, demand, supply,
}
import ./model { Batch, Day, Rule, Sack, demands_of, order_of, supplies_of, without_waits }

// Helpers

// What has expired and what remains, for each supply.
fn leftovers(period: Allotment) -> List<(Quantity, Quantity)> {
  period.supplies.map(outcome => (outcome.expired, outcome.remaining))
}

// The supplies to pass in the next period.
fn carried(supplies: [Supply], period: Allotment) -> List<Supply> {
  List.filled_by(supplies.size, at => supplies[at].carry_over(period.supplies[at]))
}

// Runs the next period as README.md says to, and adds it to the books. The lists have every item so
// far, with its whole quantity, and those that the books have nothing on are new.
fn continued(
  take books: Allotment,
  supplies: [Supply],
  demands: [Demand],
  order: Order,
  end: Int?,
) -> Allotment {
  for supply in supplies[books.supplies.size..] {
    books.supplies.push(SupplyOutcome { portions: [], expired: 0, remaining: supply.quantity })
  }

  old_count = books.demands.size
  for demand in demands[old_count..] {
    books.demands.push(DemandOutcome { portions: [], shortfall: 0, waiting: demand.quantity })
  }

  positions = List.filled_by(demands.size, at => Size(at))
  passed = positions.filter(at => at >= old_count or books.demands[at].waiting > 0)
  orders = passed.map(at => Demand { ..demands[at], quantity: books.demands[at].waiting })
  period = allot.zip(carried(supplies, books), orders, order, end)

  books.portions += renumbered(period.portions, passed)
  for at, outcome in period.supplies {
    books.supplies[at].portions += renumbered(outcome.portions, passed)
    books.supplies[at].expired += outcome.expired
    books.supplies[at].remaining = outcome.remaining
  }

  for at, outcome in period.demands {
    books.demands[passed[at]].portions += renumbered(outcome.portions, passed)
    books.demands[passed[at]].shortfall += outcome.shortfall
    books.demands[passed[at]].waiting = outcome.waiting
  }

  books.as_of = [books.as_of, period.as_of].filter_map(time => time).max()
  books
}

fn renumbered(portions: [Portion], positions: [Size]) -> List<Portion> {
  portions.map(portion => Portion { ..portion, demand: positions[portion.demand] })
}

// Carrying one supply. A tub is a supply that has a limit once it's opened.

test "a tub that's carried over keeps the time that it was opened, or stays sealed" {
  tubs = [supply(10, 1, keeps_for: 3), supply(10, 1, keeps_for: 3)]
  first = allot.zip(tubs, [demand(4, 5), demand(1, 6)], as_of: 6)
  stock = [tubs[0].carry_over(first.supplies[0]), tubs[1].carry_over(first.supplies[1])]
  expect stock == [Supply { ..tubs[0], quantity: 5, opened: 5 }, tubs[1]]

  idle = allot.zip(stock, [], as_of: 7)
  expect stock[0].carry_over(idle.supplies[0]) == stock[0]
  expect leftovers(allot.zip(stock, [], as_of: 9)) == [(5, 0), (0, 10)]

  second = allot.zip(stock, [demand(2, 8), demand(3, 9)])
  expect second.portions == [
    Portion { supply: 0, demand: 0, quantity: 2, time: 8 },
    Portion { supply: 1, demand: 1, quantity: 3, time: 9 },
  ]

  expect leftovers(second) == [(3, 0), (0, 7)]
  expect stock[0].carry_over(second.supplies[0]) == Supply { ..stock[0], quantity: 0 }
}

test "a supply with no limit is carried over as opened, and still keeps for ever" {
  sack = supply(10, 1)
  carried_sack = sack.carry_over(allot.zip([sack], [demand(2, 4), demand(3, 6)]).supplies[0])
  expect carried_sack == Supply { ..sack, quantity: 5, opened: 4 }
  expect allot.zip([carried_sack], [demand(5, 1000)]).portions
    == [Portion { supply: 0, demand: 0, quantity: 5, time: 1000 }]
}

test "a tub that's carried as only its quantity starts its count again" {
  opened = supply(10, 1, keeps_for: 3)
  outcome = allot.zip([opened], [demand(4, 5)], as_of: 7).supplies[0]
  later = [demand(6, 20)]
  resealed = Supply { ..opened, quantity: outcome.remaining }
  expect allot.zip([resealed], later).demands[0].shortfall == 0
  expect allot.zip([opened.carry_over(outcome)], later).demands[0].shortfall == 6
}

test "carrying an opened tub over doesn't move it in the order" {
  cream = supply(10, 1, expires: 20, keeps_for: 5)
  first = allot.zip([cream], [demand(2, 2)], :soonest_expiry_first)
  stock = [cream.carry_over(first.supplies[0]), supply(4, 3, expires: 15)]
  expect allot.zip(stock, [demand(5, 4)], :soonest_expiry_first).portions == [
    Portion { supply: 1, demand: 0, quantity: 4, time: 4 },
    Portion { supply: 0, demand: 0, quantity: 1, time: 4 },
  ]
}

test "carry_over takes the outcome that it's given, even if it's another supply's" {
  other = allot.zip([supply(10, 1, keeps_for: 3)], [demand(1, 2)]).supplies[0]
  expect supply(3, 1, keeps_for: 3).carry_over(other)
    == Supply { ..supply(9, 1, keeps_for: 3), opened: 2 }
}

// Carrying a whole period

test "stock that's carried over is drawn, kept or written off just once" {
  supplies = [
    Supply { quantity: 5, arrives: 1, expires: 2 },
    Supply { quantity: 6, arrives: 1, expires: 3 },
    Supply { quantity: 7, arrives: 5 },
  ]

  first = allot.zip(supplies, [Demand { quantity: 2, time: 2 }], as_of: 3)
  expect leftovers(first) == [(3, 0), (0, 6), (0, 7)]

  demands = [
    Demand { quantity: 4, time: 3 },
    Demand { quantity: 9, time: 4 },
    Demand { quantity: 1, time: 5 },
  ]
  second = allot.zip(carried(supplies, first), demands)
  expect second.demands.map(outcome => outcome.shortfall) == [0, 9, 0]
  expect leftovers(second) == [(0, 0), (2, 0), (0, 6)]
}

test "a back order that's carried over goes ahead of a new order" {
  sack = Supply { quantity: 3, arrives: 1 }
  back_order = Demand { quantity: 10, time: 2, deadline: 8 }
  first = allot.zip([sack], [back_order], as_of: 4)
  expect first.portions == [Portion { supply: 0, demand: 0, quantity: 3, time: 2 }]
  expect first.demands[0].waiting == 7 and first.supplies[0].remaining == 0

  delivery = Supply { quantity: 9, arrives: 6 }
  new_order = Demand { quantity: 5, time: 6 }
  supplies = [Supply { ..sack, quantity: 0 }, delivery]
  second = allot.zip(supplies, [Demand { ..back_order, quantity: 7 }, new_order], as_of: 9)
  expect second.portions == [
    Portion { supply: 1, demand: 0, quantity: 7, time: 6 },
    Portion { supply: 1, demand: 1, quantity: 2, time: 6 },
  ]

  whole = allot.zip([sack, delivery], [back_order, new_order], as_of: 9)
  expect whole.portions == first.portions + second.portions
  for books in [second, whole] {
    expect books.demands.map(outcome => (outcome.shortfall, outcome.waiting)) == [(0, 0), (3, 0)]
  }
}

test "a period with no end, and nothing but a back order, closes at that order's own time" {
  demands = [Demand { quantity: 7, time: 2, deadline: 8 }]
  first = allot.zip([], demands, as_of: 4)
  second = allot.zip([], demands)
  expect second.as_of == 2 and second.demands == first.demands
}

// Several periods give the same books as one call

test "what remains and what's waiting can be carried into the next period" (
  sacks: List<Sack>,
  batches: List<Batch>,
  rule: Rule,
  closing: Day,
) {
  order = order_of(rule, sacks)
  earlier = demands_of(batches.filter(batch => batch.day <= closing))
  later = demands_of(batches.filter(batch => batch.day > closing))
  supplies = supplies_of(sacks)
  first = allot.zip(supplies, earlier, order, as_of: closing)

  ends: List<Int?> = [none, 4, 5]
  for end in ends {
    books = continued(first, supplies, earlier + later, order, end)
    whole = allot.zip(supplies, earlier + later, order, end)

    // If the second period has no end, and nothing happens in it, the time doesn't move on.
    as_of = if whole.as_of is some(day) and day > closing { day } else { closing }
    expect books.portions == whole.portions
    expect books == allot.zip(supplies, earlier + later, order, as_of)
  }
}

test "new deliveries can join the stock that's carried over" (
  sacks: List<Sack>,
  batches: List<Batch>,
  rule: Rule,
  closing: Day,
) {
  stock = sacks.filter(sack => sack.arrives <= closing)
  deliveries = sacks.filter(sack => sack.arrives > closing)
  earlier = demands_of(batches.filter(batch => batch.day <= closing))
  later = demands_of(batches.filter(batch => batch.day > closing))
  first = allot.zip(supplies_of(stock), earlier, order_of(rule, stock), as_of: closing)

  order = order_of(rule, stock + deliveries)
  supplies = supplies_of(stock + deliveries)
  expect continued(first, supplies, earlier + later, order, 4)
    == allot.zip(supplies, earlier + later, order, as_of: 4)
}

// Here periods can share a day, and each closes at its demand's time. That has to be given if
// demands can wait, or they would draw on later deliveries.
test "a period for each demand gives the same books as one call" (
  sacks: List<Sack>,
  batches: List<Batch>,
  rule: Rule,
) {
  order = order_of(rule, sacks)
  supplies = supplies_of(sacks)
  for can_wait in [false, true] {
    sorted = batches.sorted_by(batch => batch.day)
    demands = demands_of(if can_wait { sorted } else { without_waits(sorted) })
    var books = allot.zip(supplies, [], order)
    for at, demand in demands {
      end = if can_wait { some(demand.time) } else { none }
      books = continued(books, supplies, demands[..at + 1], order, end)
      expect books == allot.zip(supplies, demands[..at + 1], order, end)
    }
  }
}

// Each delivery is first listed on the day that it arrives, and a demand may be carried many times.
test "a period for each day gives the same books as one call" (
  sacks: List<Sack>,
  batches: List<Batch>,
  rule: Rule,
) {
  var books = allot.zip([], [])
  for day in -1..=8 {
    stock = sacks.sorted_by(sack => sack.arrives).filter(sack => sack.arrives <= day)
    came = batches.sorted_by(batch => batch.day).filter(batch => batch.day <= day)
    books = continued(books, supplies_of(stock), demands_of(came), order_of(rule, stock), day)
    expect books == model.model(stock, came, rule, day)
  }
}
