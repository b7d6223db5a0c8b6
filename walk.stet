// Walks the demands through time, and cuts the supplies to fit.

part of allot

// What has been drawn so far, what each supply has left, and what each demand still needs.
type Ledger { portions: List<Portion>, left: List<Quantity>, needed: List<Quantity> }

// Finds the supply to draw from next. Each supply enters and leaves the heap at most once, so no
// demand has to search past those that haven't arrived or are finished.
type Shelf {
  // The supplies' positions, in drawing order. An index into this list is called a place.
  queue: List<Size>,
  // All the places, in the order that their supplies arrive, and how many of those have arrived.
  arrivals: List<Size>,
  arrived: Size = 0,
  // The places whose supplies have arrived, apart from some that can never be drawn again.
  stocked: Heap<Size> = Heap(),
}

fn walk(supplies: [Supply], demands: [Demand], order: Order) -> Ledger {
  claim result.balances(supplies, demands)

  var shelf = Shelf.new(supplies, order), ledger = Ledger.new(supplies, demands)
  for demand in positions_by(demands.size, position => demands[position].time) {
    invariant ledger.balances(supplies, demands)

    now = demands[demand].time
    shelf.receive(supplies, now)
    while ledger.needed[demand] > 0 {
      invariant ledger.balances(supplies, demands)

      supply = shelf.first_usable(supplies, ledger.left, now) else break
      ledger.draw(supply, demand)
    }
  }

  ledger
}

fn Ledger.new(supplies: [Supply], demands: [Demand]) -> Ledger {
  claim result.balances(supplies, demands)

  Ledger {
    portions: [],
    left: supplies.map(supply => supply.quantity),
    needed: demands.map(demand => demand.quantity),
  }
}

// Draws all that it can, which either empties the supply or meets the demand.
fn Ledger.draw(edit self, supply: Size, demand: Size) {
  quantity = min(@left[supply], @needed[demand])
  @left[supply] -= quantity
  @needed[demand] -= quantity
  @portions.push(Portion { supply, demand, quantity })
}

fn Shelf.new(supplies: [Supply], order: Order) -> Shelf {
  queue = drawing_order(supplies, order)
  arrivals = positions_by(queue.size, place => supplies[queue[place]].arrives)
  Shelf { queue, arrivals }
}

// Stocks the supplies that have arrived by now.
fn Shelf.receive(edit self, supplies: [Supply], now: Time) {
  while @arrivals.get(@arrived) is some(place) and supplies[@queue[place]].arrives <= now {
    @stocked.push(place, is_lower)
    @arrived += 1
  }
}

// Returns the first stocked supply that can be drawn, and drops those ahead of it. They're gone for
// good, so `now` must never go back.
fn Shelf.first_usable(edit self, supplies: [Supply], left: [Quantity], now: Time) -> Size? {
  claim if result is some(supply) { supply < left.size and left[supply] > 0 }

  while @stocked.peek() is some(place) {
    supply = @queue[place]
    if left[supply] > 0 and not supplies[supply].has_expired(now) { return supply }
    @stocked.pop(is_lower)
  }

  none
}

fn is_lower(a: Size, b: Size) -> Bool { a < b }

// The proofs above use these terms.

spec fn Ledger.balances(self, supplies: [Supply], demands: [Demand]) -> Bool {
  @left.size == supplies.size
    and @needed.size == demands.size
    and are_real(@portions, supplies.size, demands.size)
    and (every at, left in @left {
      total(from_supply(@portions, at)) + left == supplies[at].quantity
    })
    and every at, needed in @needed {
      total(for_demand(@portions, at)) + needed == demands[at].quantity
    }
}
