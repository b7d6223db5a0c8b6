// Matches demands against supplies by quantity, cutting the supplies to fit. Start with `zip`.
//
// A supply or a demand is known by its position in the list that you pass, so keep its name, its
// price and so on in a list of your own.

pub module

part ordering, preconditions, report, rules, walk, proofs/invariants, proofs/ranks

must not panic

// A whole number of your smallest unit, such as grams or cents.
pub type Quantity = Int where it >= 0

// A time in any unit, such as a Date's `day_number()` or a Moment's `micros()`. All times just have
// to share that unit.
pub type Time = Int

// A length of time, in the same unit as the times.
pub type Span = Int where it >= 0

// A supply is eligible from the time that it arrives to the time that it expires, including both.
// One that expires before it arrives is never eligible.
pub data Supply {
  quantity: Quantity,
  arrives: Time,
  expires: Time? = none,
  // How long it keeps once it's opened, which is when it's first drawn. If it's opened at 5 and
  // keeps for 3, it has expired after 8, unless its own expiry is sooner.
  keeps_for: Span? = none,
  // When it was opened, if that was before this call. `carry_over` fills it in.
  opened: Time? = none,
}

// Returns the supply to pass in the next period, given its outcome in this one. It has what remains
// as its quantity, and says when it was opened, so that its limit doesn't start again.
pub fn Supply.carry_over(self, outcome: SupplyOutcome) -> Supply {
  claim never panics
  claim result == Supply { ..self, quantity: outcome.remaining, opened: result.opened }
  claim (result.opened is none) == (@opened is none and outcome.portions.is_empty())
  claim last_good_time(result, []) == last_good_time(self, outcome.portions)

  opened = if outcome.portions.first() is some(first) {
    some(min(@opened else first.time, first.time))
  } else {
    @opened
  }

  Supply { ..self, quantity: outcome.remaining, opened }
}

// Returns the last time at which it may be drawn, as things stand before this call draws on it.
fn Supply.last_good_time_at_start(self) -> Time {
  expiry = @expires else Time.max_value()
  if @opened is some(time) { min(expiry, @end_of_limit(time)) } else { expiry }
}

// Returns the last time that its limit allows, if it's opened at `time`. Nothing comes after the
// largest time, so a limit that would end beyond it never runs out.
fn Supply.end_of_limit(self, time: Time) -> Time {
  if @keeps_for is some(span) { time.saturating_add(span) } else { Time.max_value() }
}

// A demand is open from its own time to its deadline, including both. With no deadline, it's open
// only at its own time. To wait without end, give `Time.max_value()`.
pub data Demand { quantity: Quantity, time: Time, deadline: Time? = none }

fn Demand.open_until(self) -> Time { @deadline else @time }

// Which supply goes first. Of two that arrive together, the one that's listed first is the older.
// The last two orders break their ties by taking the oldest first.
pub type Order =
  | oldest_first
  | newest_first
  // This goes by a supply's own expiry, even once it's opened. A supply with no expiry counts as
  // expiring at the last Time there is.
  | soonest_expiry_first
  // The list has a rank for each supply, and the lowest goes first. `order_by` makes one.
  | by_rank(List<Int>)

// Makes a custom order from your own list, which has an item for each supply, at the same position.
// The lowest key goes first, and supplies with equal keys go oldest first. A key can be a number, a
// text or a tuple, as in `order_by(sacks, sack => (sack.is_sealed, -sack.price))`. Keys that have a
// NaN go last, as they're listed.
pub fn order_by<Item, Key: Ordered + Copy>(items: [Item], key: fn(Item) -> Key) -> Order {
  claim terminates
  claim never panics

  // rules.stet defines this term.
  claim result is :by_rank(ranks) and are_ranks_of(ranks, items.map(key))

  :by_rank(ranks_of(items.map(key)))
}

// What one demand drew from one supply, and when.
pub data Portion { supply: Size, demand: Size, quantity: Quantity, time: Time }

// Where a supply went, in order. Whatever wasn't drawn has either all expired, or all remains.
pub data SupplyOutcome { portions: List<Portion>, expired: Quantity, remaining: Quantity }

// What a demand drew, in order. Whatever it still needs is all waiting if its deadline is after the
// closing time, and otherwise it's all shortfall.
pub data DemandOutcome { portions: List<Portion>, shortfall: Quantity, waiting: Quantity }

pub data Allotment {
  // In the order that they were drawn.
  portions: List<Portion>,
  // One for each supply and each demand, at the same position as in the lists that were passed.
  supplies: List<SupplyOutcome>,
  demands: List<DemandOutcome>,
  // The closing time. It's none only if there was no demand and no `as_of`.
  as_of: Time?,
}

// Why `zip` refused its input. If several apply, it reports the ranks first and a deadline last.
pub type Problem =
  // Holds the position of the first such demand in the list, which may not be the earliest.
  | demand_after_as_of(Size)
  // Holds the number of ranks, and the number of supplies.
  | wrong_rank_count(Size, Size)
  // Holds the position of the first demand in the list whose deadline is before its own time.
  | deadline_before_demand(Size)

Problem is Shown {
  fn text(self) -> Text {
    match self {
      :demand_after_as_of(demand) => "demand {demand} is later than as_of"
      :wrong_rank_count(ranks, supplies) =>
        "each supply needs one rank, but the order has {ranks} and the list has {supplies}"
      :deadline_before_demand(demand) => "demand {demand} has a deadline before its own time"
    }
  }
}

// Serves the demands by time, and those with the same time as they're listed. Each draws on the
// supplies that are eligible at its time, in the given order, and then on later ones as they
// arrive, until it's met or its deadline has passed. Neither list has to be sorted.
//
// A supply is eligible from its arrival to its last good time. That's its own expiry or, once it's
// opened, the end of its `keeps_for` if that's sooner. The first draw opens it.
//
// `as_of` is the closing time, such as today, and nothing is drawn after it. If you give none,
// every supply may be drawn, and it's the latest time at which a demand came or a portion was
// drawn. What's left of a supply counts as expired if its last good time is before then.
pub fn zip(
  supplies: [Supply],
  demands: [Demand],
  order: Order = :oldest_first,
  as_of: Time? = none,
) -> Allotment fails Problem {
  claim terminates
  claim never panics

  // It refuses its input for just three reasons, and reports the first that applies. rules.stet
  // defines the terms in these claims and the rest.
  claim fails
    == (not order.fits(supplies.size)
      or has_demand_after(demands, as_of)
      or demands.any(demand => has_early_deadline(demand)))
  claim if fails :demand_after_as_of(late) { is_first_late(late, demands, as_of) }
  claim if fails :deadline_before_demand(early) {
    is_first_early(early, demands) and not has_demand_after(demands, as_of)
  }

  claim if fails :wrong_rank_count(rank_count, supply_count) {
    order is :by_rank(ranks) and rank_count == ranks.size and supply_count == supplies.size
  }

  claim (fails :wrong_rank_count(_, _)) == not order.fits(supplies.size)

  // Nothing is lost or made up.
  claim if succeeds { result.adds_up(supplies, demands) }

  // Both sides tell the same story, and what one demand drew from one supply is one portion.
  claim if succeeds { result.is_traceable() }
  claim if succeeds { are_whole(result.portions) }

  // Only good stock is drawn, by its own dates and by its limit once opened.
  claim if succeeds { are_in_date(result.portions, supplies) }
  claim if succeeds { are_within_limits(result.portions, supplies) }

  // A supply is never touched while an eligible one ahead of it has anything left.
  claim if succeeds { follow_order(result.portions, supplies, demands, order) }

  // Demands draw while they're open, as soon as they can and in turn, and never wait needlessly.
  claim if succeeds { are_for_open_demands(result.portions, demands) }
  claim if succeeds { are_prompt(result.portions, supplies, demands) }
  claim if succeeds { are_in_turn(result.portions, demands) }
  claim if succeeds { result.has_no_needless_wait(supplies, demands, as_of) }

  // The books close at the right time, which decides what has expired and what's still waiting.
  claim if succeeds {
    is_closing_time(result.as_of, as_of, demands, result.portions)
  }

  claim if succeeds { result.judges_expiry(supplies) }
  claim if succeeds { result.judges_waiting(demands) }

  // A limit never writes off sealed stock. This follows from `judges_expiry`, but is worded without
  // `last_good_time`, so it would fail if that term and the code had the same mistake.
  claim if succeeds { result.spares_sealed(supplies) }

  if order is :by_rank(ranks) and ranks.size != supplies.size {
    fail :wrong_rank_count(ranks.size, supplies.size)
  }

  // Otherwise the result would mix two times: a supply could "remain" that this demand had to pass
  // over because it had expired.
  if as_of is some(end) and demands.find_where(demand => demand.time > end) is some(late) {
    fail :demand_after_as_of(late)
  }

  if demands.find_where(demand => demand.open_until() < demand.time) is some(early) {
    fail :deadline_before_demand(early)
  }

  ledger = walk(supplies, demands, order, as_of)
  closing = as_of else latest_time(demands, ledger.portions)
  report(ledger, supplies, demands, closing)
}

// Returns the latest time at which a demand came or a portion was drawn.
fn latest_time(demands: [Demand], portions: [Portion]) -> Time? {
  came = try demands.map(demand => demand.time).max()
  if portions.last() is some(last) { max(came, last.time) } else { came }
}
