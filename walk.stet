// Walks the demands through time, and cuts the supplies to fit.

part of allot

// What has been drawn so far, what each supply has left, and what each demand still needs.
type Ledger {
  portions: List<Portion>,
  left: List<Quantity>,
  needed: List<Quantity>,
  // The last time at which each supply may be drawn. Opening it can bring that forward.
  last_good_times: List<Time>,
}

// Finds the supply to draw from next. Each supply enters and leaves the heap at most once, so no
// demand has to search past those that haven't arrived or are finished.
type Shelf {
  // The supplies' positions, in drawing order. An index into this list is called a place.
  queue: List<Size>,
  // All the places, in the order that their supplies arrive, and how many of those have arrived.
  arrivals: List<Size>,
  arrived: Size = 0,
  // The places whose supplies have arrived, apart from some that can never be drawn again.
  stocked: Heap<Size> = Heap(),
}

// A demand only waits while there's nothing to draw, and then it's first in line for whatever
// comes. So each demand is finished before the next one starts, and the time never goes back.
fn walk(supplies: [Supply], demands: [Demand], order: Order, as_of: Time?) -> Ledger {
  proved require order.fits(supplies.size)
  claim result.is_sound(supplies, demands, order, as_of)
  claim every demand in 0..demands.size { result.has_served(demand, supplies, demands, as_of) }

  var shelf = Shelf.new(supplies, order), ledger = Ledger.new(supplies, demands)
  var now = Time.min_value()
  turns = positions_by(demands.map(demand => demand.time))
  for turn, demand in turns {
    invariant ledger.is_sound(supplies, demands, order, as_of)
      and is_ranked(shelf.queue, supplies, order)
    invariant every done in 0..turn { ledger.has_served(turns[done], supplies, demands, as_of) }
    invariant if turn < turns.size {
      start = demands[turns[turn]].time
      shelf.is_sound(supplies, ledger, max(now, start))
        and ledger.has_reached(supplies, start, now)
        and every portion in ledger.portions { is_earlier(demands, portion.demand, turns[turn]) }
    }

    // An earlier demand may have waited past this one's time, or even past its deadline.
    now = max(now, demands[demand].time)
    last_chance = min(demands[demand].open_until(), as_of else Time.max_value())
    if now > last_chance { continue }

    shelf.receive(supplies, now)
    while ledger.needed[demand] > 0 {
      invariant ledger.is_sound(supplies, demands, order, as_of)
        and is_ranked(shelf.queue, supplies, order)
      invariant every done in 0..turn { ledger.has_served(turns[done], supplies, demands, as_of) }
      invariant shelf.is_sound(supplies, ledger, now) and shelf.has_received(supplies, now)
      invariant every portion in ledger.portions { not is_earlier(demands, demand, portion.demand) }
      invariant demands[demand].time <= now <= last_chance
      invariant ledger.has_reached(supplies, demands[demand].time, now)
      decreases (ledger.needed[demand], supplies.size - shelf.arrived)

      supply = shelf.first_usable(supplies, ledger, now) else {
        prove every other in 0..supplies.size { not ledger.is_usable(supplies, other, now) }
        proof none_arrives_sooner(shelf, supplies, now)
        arrival = shelf.next_arrival(supplies) else break
        if arrival > last_chance { break }
        now = arrival
        shelf.receive(supplies, now)
        continue
      }

      prove every other in 0..supplies.size {
        if ledger.is_usable(supplies, other, now) { not is_ahead(order, supplies, other, supply) }
      }

      spec before = ledger
      ledger.draw(supplies, supply, demand, now)
      prove ledger.tracks_expiry(supplies) and ledger.keeps_limits(supplies)
      prove ledger.has_missed_nothing(supplies, demands)
      proof drawing_follows_order(
        before,
        ledger.portions[before.portions.size],
        supplies,
        demands,
        order,
      )
    }

    prove ledger.has_served(demand, supplies, demands, as_of)
  }

  ledger
}

fn Ledger.new(supplies: [Supply], demands: [Demand]) -> Ledger {
  claim result.balances(supplies, demands) and result.tracks_expiry(supplies)

  Ledger {
    portions: [],
    left: supplies.map(supply => supply.quantity),
    needed: demands.map(demand => demand.quantity),
    last_good_times: supplies.map(supply => supply.last_good_time_at_start()),
  }
}

// Draws all that it can, which either empties the supply or meets the demand.
fn Ledger.draw(edit self, supplies: [Supply], supply: Size, demand: Size, time: Time) {
  quantity = min(@left[supply], @needed[demand])
  @left[supply] -= quantity
  @needed[demand] -= quantity
  @portions.push(Portion { supply, demand, quantity, time })

  // The first draw opens the supply. A later one would give a later end, so it changes nothing.
  @last_good_times[supply] = min(@last_good_times[supply], supplies[supply].end_of_limit(time))
}

fn Shelf.new(supplies: [Supply], order: Order) -> Shelf {
  proved require order.fits(supplies.size)
  claim result.is_sorted(supplies) and is_ranked(result.queue, supplies, order)
  claim result.arrived == 0 and result.stocked.size == 0

  queue = drawing_order(supplies, order)
  arrivals = positions_by(queue.map(supply => supplies[supply].arrives))
  Shelf { queue, arrivals }
}

// Stocks the supplies that have arrived by now.
fn Shelf.receive(edit self, supplies: [Supply], now: Time) {
  proved require @is_sorted(supplies) and @has_only_arrived(supplies, now)
  claim @is_sorted(supplies) and @has_only_arrived(supplies, now) and @has_received(supplies, now)
  claim @queue == old @queue and @arrivals == old @arrivals
  claim every place in (old @stocked).items() { @stocked.items().has(place) }
  claim every at in (old @arrived)..@arrived {
    @stocked.items().has(@arrivals[at]) and supplies[@queue[@arrivals[at]]].arrives <= now
  }

  while @arrivals.get(@arrived) is some(place) and supplies[@queue[place]].arrives <= now {
    @stocked.push(place, is_lower)
    @arrived += 1
  }
}

// Returns the time at which the next supply arrives, of those that haven't been stocked.
fn Shelf.next_arrival(self, supplies: [Supply]) -> Time? {
  place = try @arrivals.get(@arrived)
  supplies[@queue[place]].arrives
}

// Returns the first stocked supply that can be drawn, and drops those ahead of it. They're gone for
// good, so `now` must never go back.
fn Shelf.first_usable(edit self, supplies: [Supply], ledger: Ledger, now: Time) -> Size? {
  proved require @is_sound(supplies, ledger, now) and @has_received(supplies, now)
  claim @is_sound(supplies, ledger, now) and @has_received(supplies, now) and @queue == old @queue
  claim if result is some(supply) { ledger.is_usable(supplies, supply, now) }
  claim every place, other in @queue {
    if ledger.is_usable(supplies, other, now) {
      result is some(supply) and any first in 0..=place { @queue[first] == supply }
    }
  }

  while @stocked.peek() is some(place) {
    supply = @queue[place]

    // The heap's top is its lowest place, so no stocked supply is ahead of this one.
    proof heap_root_is_minimum(@stocked.items(), is_lower)
    if ledger.left[supply] > 0 and now <= ledger.last_good_times[supply] { return supply }
    @stocked.pop(is_lower)
  }

  none
}

fn is_lower(a: Size, b: Size) -> Bool { a < b }
