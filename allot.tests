fn supply(quantity: Quantity, arrives: Time) -> Supply { Supply { quantity, arrives } }

fn demand(quantity: Quantity, time: Time) -> Demand { Demand { quantity, time } }

// Each portion, as its supply, its demand and its quantity.
fn Allotment.cuts(self) -> List<(Int, Int, Int)> {
  @portions.map(portion => (Int(portion.supply), Int(portion.demand), Int(portion.quantity)))
}

fn Allotment.shortfalls(self) -> List<Quantity> { @demands.map(outcome => outcome.shortfall) }

fn Allotment.remaining(self) -> List<Quantity> { @supplies.map(outcome => outcome.remaining) }

test "a batch draws on the end of one sack and the start of another" {
  allotment = zip([supply(25, 1), supply(25, 2)], [demand(20, 3), demand(20, 4)])
  expect allotment.cuts() == [(0, 0, 20), (0, 1, 5), (1, 1, 15)]
  expect allotment.shortfalls() == [0, 0] and allotment.remaining() == [0, 10]
}

test "a demand takes what there is, and a later delivery doesn't fill its shortfall" {
  allotment = zip([supply(3, 5), supply(9, 6)], [demand(10, 5)])
  expect allotment.cuts() == [(0, 0, 3)]
  expect allotment.shortfalls() == [7] and allotment.remaining() == [0, 9]
}

test "newest first goes back to an opened supply once a newer one is used up" {
  supplies = [supply(10, 1), supply(4, 3), supply(9, 5)]
  allotment = zip(supplies, [demand(2, 2), demand(7, 4)], :newest_first)
  expect allotment.cuts() == [(0, 0, 2), (1, 1, 4), (0, 1, 3)]
}

test "neither list has to be sorted" {
  allotment = zip([supply(2, 0), supply(2, -7)], [demand(3, 9), demand(3, 8)])
  expect allotment.cuts() == [(1, 1, 2), (0, 1, 1), (0, 0, 1)]
  expect allotment.shortfalls() == [2, 0]
}

test "of two items with the same time, the one that's listed first is the older" {
  supplies = [supply(1, 1), supply(1, 1)]
  demands = [demand(1, 1), demand(1, 1)]
  expect zip(supplies, demands, :oldest_first).cuts() == [(0, 0, 1), (1, 1, 1)]
  expect zip(supplies, demands, :newest_first).cuts() == [(1, 0, 1), (0, 1, 1)]
}

test "empty lists and zero quantities make no portions" {
  expect zip([], []) == Allotment { portions: [], supplies: [], demands: [] }
  expect zip([supply(4, 1)], []).remaining() == [4]
  expect zip([], [demand(4, 1)]).shortfalls() == [4]
  expect zip([supply(0, 1), supply(2, 1)], [demand(0, 1), demand(1, 1)]).cuts() == [(1, 1, 1)]
}

test "quantities may total more than an Int holds, and times may be any Int" {
  most = Int.max_value()
  supplies = [supply(most, most), supply(most, Int.min_value())]
  allotment = zip(supplies, [demand(most - 1, most), demand(most, most)])
  expect allotment.cuts() == [(1, 0, most - 1), (1, 1, 1), (0, 1, most - 1)]
  expect allotment.remaining() == [1, 0]
}
