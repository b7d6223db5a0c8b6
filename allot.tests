// Tests of one call, with answers that were worked out by hand. In tests/, model.tests compares
// with a slow model, keys.tests tries each kind of key, and periods.tests carries stock between
// calls.

// Helpers. The tests pass an expiry, a limit or a deadline by name.

pub fn supply(
  quantity: Quantity,
  arrives: Time,
  expires: Time? = none,
  keeps_for: Span? = none,
) -> Supply {
  Supply { quantity, arrives, expires, keeps_for }
}

pub fn demand(quantity: Quantity, time: Time, deadline: Time? = none) -> Demand {
  Demand { quantity, time, deadline }
}

// Each portion, as its supply, its demand, its quantity and its time.
fn Allotment.cuts(self) -> List<(Int, Int, Int, Int)> {
  @portions.map(cut => (Int(cut.supply), Int(cut.demand), Int(cut.quantity), cut.time))
}

fn Allotment.shortfalls(self) -> List<Quantity> { @demands.map(outcome => outcome.shortfall) }

fn Allotment.waiting(self) -> List<Quantity> { @demands.map(outcome => outcome.waiting) }

fn Allotment.expired(self) -> List<Quantity> { @supplies.map(outcome => outcome.expired) }

fn Allotment.remaining(self) -> List<Quantity> { @supplies.map(outcome => outcome.remaining) }

// The supplies' positions, in the order that one large demand draws them.
fn drawn_in(order: Order, supplies: [Supply]) -> List<Size> {
  zip(supplies, [demand(1000, 10)], order).portions.map(portion => portion.supply)
}

data Sack { mill: Text, price: Int, arrives: Time }

// Cutting supplies to fit

test "a batch draws on the end of one sack and the start of another" {
  allotment = zip([supply(25, 1), supply(25, 2)], [demand(20, 3), demand(20, 4)])
  expect allotment.cuts() == [(0, 0, 20, 3), (0, 1, 5, 4), (1, 1, 15, 4)]
  expect allotment.shortfalls() == [0, 0] and allotment.remaining() == [0, 10]
}

test "a portion can be traced from its supply and from its demand" {
  supplies = [supply(25, 2), supply(25, 1), supply(25, 9)]
  allotment = zip(supplies, [demand(40, 4), demand(20, 3), demand(1, 0)])
  first = Portion { supply: 1, demand: 1, quantity: 20, time: 3 }
  second = Portion { supply: 1, demand: 0, quantity: 5, time: 4 }
  third = Portion { supply: 0, demand: 0, quantity: 25, time: 4 }
  expect allotment.portions == [first, second, third]
  expect allotment.supplies.map(outcome => outcome.portions) == [[third], [first, second], []]
  expect allotment.demands.map(outcome => outcome.portions) == [[second, third], [first], []]
}

test "neither list has to be sorted" {
  allotment = zip([supply(2, 0), supply(2, -7)], [demand(3, 9), demand(3, 8)])
  expect allotment.cuts() == [(1, 1, 2, 8), (0, 1, 1, 8), (0, 0, 1, 9)]
  expect allotment.shortfalls() == [2, 0]
}

test "empty lists and zero quantities make no portions" {
  expect zip([], []) == Allotment { portions: [], supplies: [], demands: [], as_of: none }
  expect zip([supply(4, 1)], []).remaining() == [4]
  expect zip([], [demand(4, 1)]).shortfalls() == [4]
  expect zip([supply(0, 1), supply(2, 1)], [demand(0, 1), demand(1, 1)]).cuts() == [(1, 1, 1, 1)]
}

test "quantities may total more than an Int holds, and times may be any Int" {
  most = Int.max_value()
  supplies = [supply(most, most), supply(most, Int.min_value())]
  allotment = zip(supplies, [demand(most - 1, most), demand(most, most)])
  expect allotment.cuts() == [(1, 0, most - 1, most), (1, 1, 1, most), (0, 1, most - 1, most)]
  expect allotment.remaining() == [1, 0]
}

// Arrival, expiry and the closing time

test "a supply is eligible from its arrival to its expiry, including both" {
  supplies = [supply(10, 3, expires: 5)]
  allotment = zip(supplies, [demand(1, 2), demand(1, 3), demand(1, 5), demand(1, 6)])
  expect allotment.shortfalls() == [1, 0, 0, 1]
  expect allotment.expired() == [8] and allotment.remaining() == [0]
}

test "a supply that's given no expiry keeps for ever" {
  allotment = zip([Supply { quantity: 5, arrives: 1 }], [demand(2, Int.max_value())])
  expect allotment.cuts() == [(0, 0, 2, Int.max_value())] and allotment.remaining() == [3]
}

test "a supply that expires behind another is passed over when its turn comes" {
  supplies = [supply(5, 1), supply(5, 2, expires: 3), supply(5, 3)]
  allotment = zip(supplies, [demand(1, 3), demand(6, 4)])
  expect allotment.cuts() == [(0, 0, 1, 3), (0, 1, 4, 4), (2, 1, 2, 4)]
  expect allotment.expired() == [0, 5, 0] and allotment.remaining() == [0, 0, 3]
}

test "a supply that expires before it arrives is never drawn" {
  allotment = zip([supply(5, 4, expires: 2)], [demand(1, each(1..=5))], as_of: 5)
  expect allotment.cuts() == [] and allotment.expired() == [5]
}

test "expiry is judged at the last demand, unless a later time is given" {
  supplies = [supply(5, 1, expires: 4), supply(6, 1, expires: 7), supply(7, 20)]
  demands = [demand(0, 4), demand(1, 2)]
  expect zip(supplies, demands).as_of == 4
  expect zip(supplies, demands).remaining() == [4, 6, 7]
  expect zip(supplies, demands, as_of: 4) == zip(supplies, demands)
  expect zip(supplies, demands, as_of: 7).expired() == [4, 0, 0]
  expect zip(supplies, demands, as_of: 8).expired() == [4, 6, 0]
  expect zip(supplies, []).expired() == [0, 0, 0]
  expect zip(supplies, [], as_of: 5).expired() == [5, 0, 0]
}

test "with no demands and no closing time, even a supply that can never be drawn remains" {
  supplies = [supply(2, 7, expires: 3)]
  expect zip(supplies, []).remaining() == [2] and zip(supplies, []).expired() == [0]
  expect zip(supplies, [], as_of: 6).remaining() == [0]
  expect zip(supplies, [], as_of: 6).expired() == [2]
}

// The built-in orders

test "the default order is oldest first, whatever expires sooner" {
  supplies = [supply(1, 2, expires: 5), supply(1, 3), supply(1, 1, expires: 9)]
  allotment = zip(supplies, [demand(3, 4)])
  expect allotment.cuts() == [(2, 0, 1, 4), (0, 0, 1, 4), (1, 0, 1, 4)]
}

test "of two items with the same time, the one that's listed first is the older" {
  supplies = [supply(1, 1), supply(1, 1)]
  demands = [demand(1, 1), demand(1, 1)]
  expect zip(supplies, demands, :oldest_first).cuts() == [(0, 0, 1, 1), (1, 1, 1, 1)]
  expect zip(supplies, demands, :newest_first).cuts() == [(1, 0, 1, 1), (0, 1, 1, 1)]
}

test "newest first goes back to an opened supply once a newer one is used up" {
  supplies = [supply(10, 1), supply(4, 3), supply(9, 5)]
  allotment = zip(supplies, [demand(2, 2), demand(7, 4)], :newest_first)
  expect allotment.cuts() == [(0, 0, 2, 2), (1, 1, 4, 4), (0, 1, 3, 4)]
}

test "soonest expiry first leaves what keeps for last, and breaks ties by age" {
  supplies = [
    supply(1, 0),
    supply(1, 3, expires: 20),
    supply(1, 2, expires: 20),
    supply(1, 4, expires: 11),
    supply(1, 1, expires: 9),
  ]
  expect drawn_in(:soonest_expiry_first, supplies) == [3, 2, 1, 0]
}

test "in soonest expiry first, no expiry ties with the largest one" {
  last = Time.max_value()
  supplies = [supply(1, 3, expires: last), supply(1, 2), supply(1, 1, expires: last)]
  allotment = zip(supplies, [demand(3, 5)], :soonest_expiry_first)
  expect allotment.cuts() == [(2, 0, 1, 5), (1, 0, 1, 5), (0, 0, 1, 5)]
}

// Custom orders

test "the lowest rank goes first, if it's eligible, and ties go by age" {
  supplies = [supply(1, 3), supply(1, 2), supply(1, 4), supply(1, 11), supply(1, 2)]
  expect drawn_in(:by_rank([7, 7, -1, -9, 7]), supplies) == [2, 1, 4, 0]
}

test "a rank may be any Int" {
  supplies = [supply(1, 0), supply(1, 0), supply(1, 0)]
  allotment = zip(supplies, [demand(3, 0)], :by_rank([Int.max_value(), 0, Int.min_value()]))
  expect allotment.cuts() == [(2, 0, 1, 0), (1, 0, 1, 0), (0, 0, 1, 0)]
}

test "a custom order can use any of the caller's fields" {
  sacks = [
    Sack { mill: "Weir", price: 30, arrives: 3 },
    Sack { mill: "Abbey", price: 20, arrives: 4 },
    Sack { mill: "Weir", price: 30, arrives: 1 },
    Sack { mill: "Abbey", price: 40, arrives: 5 },
  ]

  supplies = sacks.map(sack => supply(1, sack.arrives))
  expect drawn_in(order_by(sacks, sack => -sack.price), supplies) == [3, 2, 0, 1]
  expect drawn_in(order_by(sacks, sack => sack.mill), supplies) == [1, 3, 2, 0]
  expect drawn_in(order_by(sacks, sack => (sack.mill[..], -sack.price)), supplies) == [3, 1, 2, 0]
}

test "keys that are NaN go last, as they're listed" {
  supplies = [supply(1, 4), supply(1, 3), supply(1, 2), supply(1, 1)]
  expect drawn_in(order_by([0.0 / 0.0, 2.5, 0.0 / 0.0, -1.0], key => key), supplies) == [3, 1, 0, 2]
}

test "order_by ranks each item by how many keys are lower" (keys: List<(Bool, i8)>) {
  expect order_by(keys, key => key) == :by_rank(keys.map(key => keys.count(other => other < key)))
}

// Back orders

test "a demand that's given no deadline takes what there is, and doesn't wait" {
  allotment = zip([supply(3, 5), supply(9, 6)], [Demand { quantity: 10, time: 5 }])
  expect allotment.cuts() == [(0, 0, 3, 5)]
  expect allotment.shortfalls() == [7] and allotment.remaining() == [0, 9]
  expect allotment.waiting() == [0]
}

test "a back order takes the rest from a delivery that comes by its deadline" {
  supplies = [supply(10, 1), supply(25, 5)]
  met = zip(supplies, [demand(30, 3, deadline: 5)])
  expect met.cuts() == [(0, 0, 10, 3), (1, 0, 20, 5)]
  expect met.shortfalls() == [0] and met.remaining() == [0, 5] and met.as_of == 5

  missed = zip(supplies, [demand(30, 3, deadline: 4)], as_of: 5)
  expect missed.cuts() == [(0, 0, 10, 3)]
  expect missed.shortfalls() == [20] and missed.remaining() == [0, 25]
  expect met.waiting() == [0] and missed.waiting() == [0]
}

test "what a demand still needs is waiting until the books close at its deadline" {
  supplies = [supply(3, 1), supply(4, 5), supply(9, 7)]
  demands = [demand(10, 2, deadline: 6)]
  at_4 = zip(supplies, demands, as_of: 4)
  expect at_4.cuts() == [(0, 0, 3, 2)] and at_4.remaining() == [0, 4, 9]
  expect at_4.waiting() == [7] and at_4.shortfalls() == [0]

  at_5 = zip(supplies, demands, as_of: 5)
  expect at_5.cuts() == [(0, 0, 3, 2), (1, 0, 4, 5)] and at_5.remaining() == [0, 0, 9]
  expect at_5.waiting() == [3] and at_5.shortfalls() == [0]
  expect zip(supplies, demands) == at_5

  later = zip(supplies, demands, as_of: each(6, 7))
  expect later.portions == at_5.portions and later.remaining() == [0, 0, 9]
  expect later.waiting() == [0] and later.shortfalls() == [3]
}

test "open demands are served by their own times, whatever their deadlines" {
  demands = [
    demand(8, 5),
    demand(10, 2, deadline: 6),
    demand(5, 1, deadline: 9),
    demand(4, 3, deadline: 4),
  ]
  allotment = zip([supply(20, 5)], demands)
  expect allotment.cuts() == [(0, 2, 5, 5), (0, 1, 10, 5), (0, 0, 5, 5)]
  expect allotment.shortfalls() == [3, 0, 0, 4] and allotment.remaining() == [0]
  expect allotment.waiting() == [0, 0, 0, 0] and allotment.as_of == 5
}

test "a back order picks among all that arrives together, and doesn't wait for anything newer" {
  supplies = [supply(4, 3), supply(4, 4), supply(4, 4), supply(4, 5)]
  allotment = zip(supplies, [demand(10, 2, deadline: 9)], :newest_first)
  expect allotment.cuts() == [(0, 0, 4, 3), (2, 0, 4, 4), (1, 0, 2, 4)]
  expect allotment.shortfalls() == [0] and allotment.remaining() == [0, 2, 0, 4]
  expect allotment.as_of == 4
}

test "a back order doesn't wait for a better rank" {
  supplies = [supply(4, 3), supply(4, 3), supply(4, 4)]
  allotment = zip(supplies, [demand(6, 1, deadline: 9)], :by_rank([5, 2, 0]))
  expect allotment.cuts() == [(1, 0, 4, 3), (0, 0, 2, 3)]
  expect allotment.as_of == 3 and allotment.remaining() == [2, 0, 4]
}

test "a back order draws on stock that comes and goes between two demands" {
  supplies = [supply(6, 4, expires: 3), supply(10, 5, expires: 6), supply(3, 5, expires: 5)]
  demands = [demand(8, 1, deadline: 9), demand(2, 8)]
  allotment = zip(supplies, demands, :soonest_expiry_first, as_of: 9)
  expect allotment.cuts() == [(2, 0, 3, 5), (1, 0, 5, 5)]
  expect allotment.expired() == [6, 5, 0] and allotment.remaining() == [0, 0, 0]
  expect allotment.shortfalls() == [0, 2]
}

test "a demand can wait from the first time there is to the last" {
  first = Time.min_value()
  last = Time.max_value()
  allotment = zip([supply(1, last), supply(1, first)], [demand(3, first, deadline: last)])
  expect allotment.cuts() == [(1, 0, 1, first), (0, 0, 1, last)]
  expect allotment.shortfalls() == [1] and allotment.waiting() == [0] and allotment.as_of == last
}

test "with no as_of, one back order moves the closing time for all" {
  supplies = [supply(10, 30)]
  demands = [demand(5, 1, deadline: 8), demand(1, 2, deadline: 60)]
  moved = zip(supplies, demands)
  expect moved.cuts() == [(0, 1, 1, 30)] and moved.as_of == 30 and moved.remaining() == [9]
  expect moved.shortfalls() == [5, 0] and moved.waiting() == [0, 0]

  at_2 = zip(supplies, demands, as_of: 2)
  expect at_2.cuts() == [] and at_2.remaining() == [10]
  expect at_2.shortfalls() == [0, 0] and at_2.waiting() == [5, 1]
}

test "waiting without end doesn't put off the closing time" {
  supplies = [supply(5, 4, expires: 6), supply(7, 20)]
  allotment = zip(supplies, [demand(2, 1, deadline: Time.max_value())])
  expect allotment.cuts() == [(0, 0, 2, 4)] and allotment.as_of == 4
  expect allotment.remaining() == [3, 7] and allotment.expired() == [0, 0]
  expect allotment.shortfalls() == [0]
}

test "a delivery that has nothing to draw doesn't put off the closing time" {
  supplies = [supply(1, 2), supply(0, 5), supply(4, 7, expires: 6)]
  allotment = zip(supplies, [demand(3, 1, deadline: 9)])
  expect allotment.cuts() == [(0, 0, 1, 2)] and allotment.as_of == 2
  expect allotment.remaining() == [0, 0, 4] and allotment.waiting() == [2]
}

// Limits once opened. A tub is a supply that has one.

test "an opened tub keeps for only so long, and later draws don't start the count again" {
  tubs = [supply(10, 1, expires: 20, keeps_for: 3), supply(10, 1, expires: 20, keeps_for: 3)]
  allotment = zip(tubs, [demand(4, 5), demand(2, 8), demand(3, 9)])
  expect allotment.cuts() == [(0, 0, 4, 5), (0, 1, 2, 8), (1, 2, 3, 9)]
  expect allotment.expired() == [4, 0] and allotment.remaining() == [0, 7]
  expect allotment.shortfalls() == [0, 0, 0] and allotment.waiting() == [0, 0, 0]
}

test "a sealed tub expires only by its own expiry, and a demand for nothing doesn't open it" {
  tubs = [
    supply(10, 1, keeps_for: 2),
    supply(10, 1, keeps_for: 2),
    supply(10, 1, expires: 25, keeps_for: 2),
  ]
  allotment = zip(tubs, [demand(0, 2), demand(4, 20)], as_of: 30)
  expect allotment.cuts() == [(0, 1, 4, 20)]
  expect allotment.expired() == [6, 0, 10] and allotment.remaining() == [0, 10, 0]
  expect allotment.shortfalls() == [0, 0] and allotment.waiting() == [0, 0]
}

test "an opened tub's own expiry ends it, if that comes sooner" {
  demands = [demand(4, 5), demand(3, 6), demand(2, 7)]
  allotment = zip([supply(10, 1, expires: 6, keeps_for: 5)], demands)
  expect allotment.cuts() == [(0, 0, 4, 5), (0, 1, 3, 6)]
  expect allotment.expired() == [3] and allotment.remaining() == [0]
  expect allotment.shortfalls() == [0, 0, 2] and allotment.waiting() == [0, 0, 0]
}

test "what's left in an opened tub remains until the books close after its last good time" {
  at_7 = zip([supply(10, 1, keeps_for: 3)], [demand(4, 4)], as_of: 7)
  expect at_7.expired() == [0] and at_7.remaining() == [6]

  at_8 = zip([supply(10, 1, keeps_for: 3)], [demand(4, 4)], as_of: 8)
  expect at_8.expired() == [6] and at_8.remaining() == [0]

  supplies = [supply(10, 1, keeps_for: Int.max_value())]
  endless = zip(supplies, [demand(4, 4)], as_of: Time.max_value())
  expect endless.expired() == [0] and endless.remaining() == [6]
  for allotment in [at_7, at_8, endless] {
    expect allotment.cuts() == [(0, 0, 4, 4)]
    expect allotment.shortfalls() == [0] and allotment.waiting() == [0]
  }
}

test "a tub that keeps for 0 can be drawn only at the time that it's opened" {
  allotment = zip([supply(10, 1, keeps_for: 0)], [demand(3, 2), demand(4, 2), demand(1, 3)])
  expect allotment.cuts() == [(0, 0, 3, 2), (0, 1, 4, 2)]
  expect allotment.expired() == [3] and allotment.remaining() == [0]
  expect allotment.shortfalls() == [0, 0, 1] and allotment.waiting() == [0, 0, 0]
}

test "even the largest limit runs out, if the tub is opened early enough" {
  first = Time.min_value()
  tubs = [supply(10, first, keeps_for: Int.max_value())]
  allotment = zip(tubs, [demand(1, first), demand(2, -1), demand(3, 0)])
  expect allotment.cuts() == [(0, 0, 1, first), (0, 1, 2, -1)] and allotment.expired() == [7]
}

test "a supply that's given no limit keeps for ever once it's opened" {
  first = Time.min_value()
  demands = [demand(1, first), demand(1, Time.max_value())]
  allotment = zip([Supply { quantity: 5, arrives: first }], demands)
  expect allotment.shortfalls() == [0, 0] and allotment.remaining() == [3]
}

test "opening a tub doesn't move it in the order" {
  supplies = [supply(10, 1, expires: 20, keeps_for: 5), supply(4, 3, expires: 15)]
  allotment = zip(supplies, [demand(2, 2), demand(5, 4)], :soonest_expiry_first)
  expect allotment.cuts() == [(0, 0, 2, 2), (1, 1, 4, 4), (0, 1, 1, 4)]
  expect allotment.expired() == [0, 0] and allotment.remaining() == [7, 0]
  expect allotment.shortfalls() == [0, 0] and allotment.waiting() == [0, 0]
}

test "an opened tub runs out behind a newer one" {
  tubs = [supply(10, 1, keeps_for: 3), supply(5, 3, keeps_for: 3)]
  allotment = zip(tubs, [demand(4, 2), demand(3, 4), demand(4, 6)], :newest_first)
  expect allotment.cuts() == [(0, 0, 4, 2), (1, 1, 3, 4), (1, 2, 2, 6)]
  expect allotment.expired() == [6, 0] and allotment.remaining() == [0, 0]
  expect allotment.shortfalls() == [0, 0, 2] and allotment.waiting() == [0, 0, 0]
}

test "a back order opens a tub when it draws, and another waits once that has run out" {
  supplies = [supply(10, 5, keeps_for: 2), supply(6, 9)]
  allotment = zip(supplies, [demand(4, 1, deadline: 9), demand(1, 7), demand(3, 8, deadline: 12)])
  expect allotment.cuts() == [(0, 0, 4, 5), (0, 1, 1, 7), (1, 2, 3, 9)]
  expect allotment.expired() == [5, 0] and allotment.remaining() == [0, 3] and allotment.as_of == 9
  expect allotment.shortfalls() == [0, 0, 0] and allotment.waiting() == [0, 0, 0]
}

test "back orders share a tub that keeps for 0" {
  demands = [demand(3, 2, deadline: 9), demand(4, 2, deadline: 9), demand(2, 6, deadline: 9)]
  allotment = zip([supply(10, 5, keeps_for: 0)], demands)
  expect allotment.cuts() == [(0, 0, 3, 5), (0, 1, 4, 5)] and allotment.as_of == 6
  expect allotment.expired() == [3] and allotment.remaining() == [0]
  expect allotment.shortfalls() == [0, 0, 0] and allotment.waiting() == [0, 0, 2]
}

// Supplies that were opened before the call

test "a tub may have been opened before it arrives" {
  cream = Supply { ..supply(10, 5, keeps_for: 3), opened: 2 }
  allotment = zip([cream], [demand(1, 4), demand(1, 5), demand(1, 6)])
  expect allotment.shortfalls() == [1, 0, 1] and allotment.expired() == [9]
}

test "a tub's limit can run out before it arrives" {
  cream = Supply { ..supply(10, 9, keeps_for: 3), opened: 2 }
  at_5 = zip([cream], [], as_of: 5)
  expect at_5.expired() == [0] and at_5.remaining() == [10]

  at_6 = zip([cream], [], as_of: 6)
  expect at_6.expired() == [10] and at_6.remaining() == [0]
}

test "a draw opens a tub, even if it's said to be opened later" {
  cream = Supply { ..supply(10, 1, keeps_for: 3), opened: 50 }
  allotment = zip([cream], [demand(1, 2), demand(1, 5), demand(1, 6)])
  expect allotment.shortfalls() == [0, 0, 1] and allotment.expired() == [8]
  expect cream.carry_over(allotment.supplies[0]).opened == 2
}

test "with no limit, it makes no difference when a supply was opened" {
  opened = Supply { ..supply(5, 1), opened: each(Time.min_value(), 1, Time.max_value()) }
  expect zip([opened], [demand(2, 9)]) == zip([supply(5, 1)], [demand(2, 9)])
}

// Input that's refused

test "a negative number isn't a quantity" { expect Quantity.of(-1) is none and Quantity.of(0) == 0 }

test "a negative number isn't a span" { expect Span.of(-1) is none and Span.of(0) == 0 }

test "an order with too few or too many ranks is refused" {
  expect zip([supply(1, 1)], [], :by_rank([])) fails :wrong_rank_count(0, 1)
  expect zip([supply(1, 1)], [], :by_rank([1, 2])) fails :wrong_rank_count(2, 1)
  expect "{Problem.wrong_rank_count(2, 1)}"
    == "each supply needs one rank, but the order has 2 and the list has 1"
}

test "a demand that's later than as_of is refused" {
  expect zip([], [demand(1, 4), demand(1, 5)], as_of: 4) fails :demand_after_as_of(1)
  expect "{Problem.demand_after_as_of(1)}" == "demand 1 is later than as_of"
}

test "of several late demands, the one that's listed first is named" {
  demands = [demand(1, 4), demand(0, 7), demand(1, 5), demand(1, 9), demand(1, 6)]
  expect zip([], demands, as_of: 4) fails :demand_after_as_of(1)
  expect zip([], demands, as_of: 7) fails :demand_after_as_of(3)
}

test "a deadline before its demand's time is refused, even for a quantity of 0" {
  demands = [demand(1, 1, deadline: 1), demand(0, 5, deadline: 4), demand(2, 3, deadline: 2)]
  expect zip([], demands) fails :deadline_before_demand(1)
  expect zip([], demands, as_of: 5) fails :deadline_before_demand(1)
  expect "{Problem.deadline_before_demand(1)}" == "demand 1 has a deadline before its own time"
}

test "the wrong number of ranks is reported ahead of a late demand" {
  expect zip([], [demand(1, 5)], :by_rank([1]), as_of: 4) fails :wrong_rank_count(1, 0)
}

test "a late demand and the wrong number of ranks are both reported ahead of a deadline" {
  demands = [demand(1, 1, deadline: 1), demand(0, 5, deadline: 4), demand(2, 3, deadline: 2)]
  expect zip([], demands, as_of: 4) fails :demand_after_as_of(1)
  expect zip([], [demand(2, 3, deadline: 2), demand(1, 5)], as_of: 4) fails :demand_after_as_of(1)
  expect zip([], demands, :by_rank([1])) fails :wrong_rank_count(1, 0)
}
