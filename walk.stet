// Walks the demands through time, and cuts the supplies to fit. `walk` picks each demand in turn,
// and `serve` has it `draw` or `wait_for_delivery` until it's finished.
//
// To follow the walk, skip the claims, invariants and proofs, which never run. Their terms are in
// preconditions.stet and proofs/invariants.stet.

part of allot

// What has been drawn so far, what each supply has left, and what each demand still needs.
type Ledger {
  portions: List<Portion>,
  left: List<Quantity>,
  needed: List<Quantity>,
  // The last time at which each supply may be drawn. Opening it can bring that forward.
  last_good_times: List<Time>,
}

// Finds the supply to draw from next. Each supply enters and leaves the heap at most once, so no
// demand has to search past those that haven't arrived or are finished.
type Shelf {
  // The supplies' positions, in drawing order. An index into this list is called a place.
  queue: List<Size>,
  // All the places, in the order that their supplies arrive, and how many of those have arrived.
  arrivals: List<Size>,
  arrived: Size = 0,
  // The places whose supplies have arrived, apart from some that can never be drawn again.
  stocked: Heap<Size> = Heap(),
}

// A walk that's under way: what the caller passed, and how far it has got.
type Walk {
  supplies: [Supply],
  demands: [Demand],
  order: read Order,
  as_of: Time?,
  shelf: Shelf,
  ledger: Ledger,
  now: Time = Time.min_value(),
}

// Serves the demands one at a time, earliest first. A demand only waits while there's nothing to
// draw, and then it's first in line for whatever comes. So each can be finished before the next one
// starts, and the time never goes back.
fn walk(supplies: [Supply], demands: [Demand], order: Order, as_of: Time?) -> Ledger {
  proved require order.fits(supplies.size)
  claim result.is_sound(supplies, demands, order, as_of)
  claim every demand in 0..demands.size { result.has_served(demand, supplies, demands, as_of) }

  shelf = Shelf.new(supplies, order)
  ledger = Ledger.new(supplies, demands)
  var state = Walk { supplies, demands, order, as_of, shelf, ledger }
  turns = positions_by(demands.map(demand => demand.time))
  for turn, demand in turns {
    invariant state.is_well_formed() and state.is_between_turns(turns, turn)

    state.serve(demand)
  }

  state.ledger
}

// Draws for one demand, and waits whenever there's nothing to draw, until it's met or out of time.
fn Walk.serve(edit self, demand: Size) {
  proved require @is_well_formed() and demand < @demands.size
  spec was_ready = (old self).is_ready_for(demand)
  claim @is_well_formed()
  claim if was_ready { @has_served(demand) }
  claim if was_ready { @is_serving(demand) and @keeps_served(old self) }

  // An earlier demand may have waited past this one's time, or even past its deadline.
  @now = max(@now, @demands[demand].time)
  last_chance = min(@demands[demand].open_until(), @as_of else Time.max_value())
  if @now > last_chance { return }

  @shelf.receive(@supplies, @now)
  while @ledger.needed[demand] > 0 {
    invariant @is_well_formed() and @shelf.has_received(@supplies, @now) and @now <= last_chance
    invariant if was_ready { @is_serving(demand) and @keeps_served(old self) }
    decreases (@ledger.needed[demand], @supplies.size - @shelf.arrived)

    if @shelf.first_usable(@supplies, @ledger, @now) is some(supply) {
      @draw(supply, demand)
    } else if not @wait_for_delivery(last_chance) {
      return
    }
  }
}

// Draws all that it can, which either empties the supply or meets the demand.
fn Walk.draw(edit self, supply: Size, demand: Size) {
  proved require @is_well_formed() and supply < @supplies.size and demand < @demands.size
  spec was_due = (old self).is_next_draw(supply, demand)
  claim if was_due { @is_serving(demand) and @keeps_served(old self) }

  quantity = min(@ledger.left[supply], @ledger.needed[demand])
  @ledger.left[supply] -= quantity
  @ledger.needed[demand] -= quantity
  @ledger.portions.push(Portion { supply, demand, quantity, time: @now })

  // The first draw opens the supply. A later one would give a later end, so it changes nothing.
  end_of_limit = @supplies[supply].end_of_limit(@now)
  @ledger.last_good_times[supply] = min(@ledger.last_good_times[supply], end_of_limit)

  proof if was_due {
    // The supply's new last good time is the right one, and none of its portions is later.
    prove @ledger.tracks_expiry(@supplies) and @ledger.keeps_limits(@supplies)

    // The demand couldn't have drawn anything sooner.
    prove @ledger.has_missed_nothing(@supplies, @demands)

    // The supply wasn't touched ahead of its turn.
    portion = @ledger.portions[old @ledger.portions.size]
    drawing_follows_order(old @ledger, portion, @supplies, @demands, @order)
  }
}

// Moves on to the next delivery, and stocks all that arrives then. If there's none by
// `last_chance`, it changes nothing and returns false.
fn Walk.wait_for_delivery(edit self, last_chance: Time) -> Bool {
  proved require @is_well_formed() and @shelf.has_received(@supplies, @now)
  claim @is_well_formed() and @shelf.has_received(@supplies, @now)
  claim @shelf.queue == old @shelf.queue
  claim if result { old @now < @now <= last_chance } else { @now == old @now }
  claim if result { @shelf.arrived > old @shelf.arrived }
  claim every supply in @supplies {
    if old @now < supply.arrives <= last_chance { result and @now <= supply.arrives }
  }

  // No delivery is skipped, since the shelf has them in the order that they arrive.
  proof none_arrives_sooner(@shelf, @supplies, @now)

  arrival = @shelf.next_arrival(@supplies) else return false
  if arrival > last_chance { return false }
  @now = arrival
  @shelf.receive(@supplies, @now)
  true
}

fn Ledger.new(supplies: [Supply], demands: [Demand]) -> Ledger {
  claim result.balances(supplies, demands) and result.tracks_expiry(supplies)

  Ledger {
    portions: [],
    left: supplies.map(supply => supply.quantity),
    needed: demands.map(demand => demand.quantity),
    last_good_times: supplies.map(supply => supply.last_good_time_at_start()),
  }
}

fn Shelf.new(supplies: [Supply], order: Order) -> Shelf {
  proved require order.fits(supplies.size)
  claim result.is_sorted(supplies) and is_ranked(result.queue, supplies, order)
  claim result.arrived == 0 and result.stocked.size == 0

  queue = drawing_order(supplies, order)
  arrivals = positions_by(queue.map(supply => supplies[supply].arrives))
  Shelf { queue, arrivals }
}

// Stocks the supplies that have arrived by now.
fn Shelf.receive(edit self, supplies: [Supply], now: Time) {
  proved require @is_sorted(supplies) and @has_only_arrived(supplies, now)
  claim @is_sorted(supplies) and @has_only_arrived(supplies, now) and @has_received(supplies, now)
  claim @queue == old @queue and @arrivals == old @arrivals
  claim every place in (old @stocked).items() { @stocked.items().has(place) }
  claim every at in (old @arrived)..@arrived {
    @stocked.items().has(@arrivals[at]) and supplies[@queue[@arrivals[at]]].arrives <= now
  }

  while @arrivals.get(@arrived) is some(place) and supplies[@queue[place]].arrives <= now {
    @stocked.push(place, is_lower)
    @arrived += 1
  }
}

// Returns the time at which the next supply arrives, of those that haven't been stocked.
fn Shelf.next_arrival(self, supplies: [Supply]) -> Time? {
  place = try @arrivals.get(@arrived)
  supplies[@queue[place]].arrives
}

// Returns the first stocked supply that can be drawn, and drops those ahead of it. They're gone for
// good, so `now` must never go back.
fn Shelf.first_usable(edit self, supplies: [Supply], ledger: Ledger, now: Time) -> Size? {
  proved require @is_sound(supplies, ledger, now) and @has_received(supplies, now)
  claim @is_sound(supplies, ledger, now) and @has_received(supplies, now) and @queue == old @queue
  claim if result is some(supply) { ledger.is_usable(supplies, supply, now) }
  claim every place, other in @queue {
    if ledger.is_usable(supplies, other, now) {
      result is some(supply) and any first in 0..=place { @queue[first] == supply }
    }
  }

  while @stocked.peek() is some(place) {
    supply = @queue[place]

    // The heap's top is its lowest place, so no stocked supply is ahead of this one.
    proof heap_root_is_minimum(@stocked.items(), is_lower)
    if ledger.left[supply] > 0 and now <= ledger.last_good_times[supply] { return supply }
    @stocked.pop(is_lower)
  }

  none
}

fn is_lower(a: Size, b: Size) -> Bool { a < b }
