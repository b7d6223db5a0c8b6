// Walks the demands through time, and cuts the supplies to fit.

part of allot

// What has been drawn so far, what each supply has left, and what each demand still needs.
type Ledger { portions: List<Portion>, left: List<Quantity>, needed: List<Quantity> }

// Finds the supply to draw from next. Each supply enters and leaves the heap at most once, so no
// demand has to search past those that haven't arrived or are finished.
type Shelf {
  // The supplies' positions, in drawing order. An index into this list is called a place.
  queue: List<Size>,
  // All the places, in the order that their supplies arrive, and how many of those have arrived.
  arrivals: List<Size>,
  arrived: Size = 0,
  // The places whose supplies have arrived, apart from some that can never be drawn again.
  stocked: Heap<Size> = Heap(),
}

fn walk(supplies: [Supply], demands: [Demand], order: Order) -> Ledger {
  proved require order.fits(supplies.size)
  claim result.balances(supplies, demands)
  claim are_in_date(result.portions, supplies, demands) and are_in_turn(result.portions, demands)

  var shelf = Shelf.new(supplies, order), ledger = Ledger.new(supplies, demands)
  turns = positions_by(demands.map(demand => demand.time))
  for turn, demand in turns {
    invariant ledger.balances(supplies, demands)
    invariant are_in_date(ledger.portions, supplies, demands)
      and are_in_turn(ledger.portions, demands)
    invariant if turn < turns.size {
      shelf.has_only_arrived(supplies, demands[turns[turn]].time)
        and every portion in ledger.portions { is_earlier(demands, portion.demand, turns[turn]) }
    }

    now = demands[demand].time
    shelf.receive(supplies, now)
    while ledger.needed[demand] > 0 {
      invariant ledger.balances(supplies, demands)
      invariant are_in_date(ledger.portions, supplies, demands)
        and are_in_turn(ledger.portions, demands)
      invariant shelf.has_only_arrived(supplies, now)
      invariant every portion in ledger.portions { not is_earlier(demands, demand, portion.demand) }

      supply = shelf.first_usable(supplies, ledger.left, now) else break
      ledger.draw(supply, demand)
    }
  }

  ledger
}

fn Ledger.new(supplies: [Supply], demands: [Demand]) -> Ledger {
  claim result.balances(supplies, demands)

  Ledger {
    portions: [],
    left: supplies.map(supply => supply.quantity),
    needed: demands.map(demand => demand.quantity),
  }
}

// Draws all that it can, which either empties the supply or meets the demand.
fn Ledger.draw(edit self, supply: Size, demand: Size) {
  quantity = min(@left[supply], @needed[demand])
  @left[supply] -= quantity
  @needed[demand] -= quantity
  @portions.push(Portion { supply, demand, quantity })
}

fn Shelf.new(supplies: [Supply], order: Order) -> Shelf {
  proved require order.fits(supplies.size)
  claim result.stocked.size == 0

  queue = drawing_order(supplies, order)
  arrivals = positions_by(queue.map(supply => supplies[supply].arrives))
  Shelf { queue, arrivals }
}

// Stocks the supplies that have arrived by now.
fn Shelf.receive(edit self, supplies: [Supply], now: Time) {
  proved require @has_only_arrived(supplies, now)
  claim @has_only_arrived(supplies, now)

  while @arrivals.get(@arrived) is some(place) and supplies[@queue[place]].arrives <= now {
    invariant @has_only_arrived(supplies, now)

    @stocked.push(place, is_lower)
    @arrived += 1
  }
}

// Returns the first stocked supply that can be drawn, and drops those ahead of it. They're gone for
// good, so `now` must never go back.
fn Shelf.first_usable(edit self, supplies: [Supply], left: [Quantity], now: Time) -> Size? {
  proved require @has_only_arrived(supplies, now)
  claim @has_only_arrived(supplies, now)
  claim if result is some(supply) { is_usable(supplies, left, supply, now) }

  while @stocked.peek() is some(place) {
    invariant @has_only_arrived(supplies, now)

    supply = @queue[place]
    if left[supply] > 0 and not supplies[supply].has_expired(now) { return supply }
    @stocked.pop(is_lower)
  }

  none
}

fn is_lower(a: Size, b: Size) -> Bool { a < b }

// The proofs above use these terms.

spec fn Ledger.balances(self, supplies: [Supply], demands: [Demand]) -> Bool {
  @left.size == supplies.size
    and @needed.size == demands.size
    and are_real(@portions, supplies.size, demands.size)
    and (every at, left in @left {
      total(from_supply(@portions, at)) + left == supplies[at].quantity
    })
    and every at, needed in @needed {
      total(for_demand(@portions, at)) + needed == demands[at].quantity
    }
}

spec fn is_usable(supplies: [Supply], left: [Quantity], supply: Int, now: Time) -> Bool {
  0 <= supply < supplies.size
    and supply < left.size
    and left[supply] > 0
    and is_eligible(supplies[supply], now)
}

spec fn Shelf.has_only_arrived(self, supplies: [Supply], now: Time) -> Bool {
  every place in @stocked.items() {
    place < @queue.size and @queue[place] < supplies.size and supplies[@queue[place]].arrives <= now
  }
}
