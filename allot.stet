// Matches demands against supplies by quantity, cutting the supplies to fit. Start with `zip`.
//
// A supply or a demand is known by its position in the list that you pass, so keep its name, its
// price and so on in a list of your own.

pub module

part ordering, walk

// A whole number of your smallest unit, such as grams or cents.
pub type Quantity = Int where it >= 0

// A time in any unit, such as a Date's `day_number()` or a Moment's `micros()`. Times are only
// compared, so they just have to share that unit.
pub type Time = Int

// A supply is eligible from the time that it arrives to the time that it expires, including both.
// One that expires before it arrives is never eligible.
pub data Supply { quantity: Quantity, arrives: Time, expires: Time? = none }

fn Supply.has_expired(self, now: Time) -> Bool { @expires is some(last) and last < now }

pub data Demand { quantity: Quantity, time: Time }

// Which supply goes first. Of two that arrive together, the one that's listed first is the older.
pub type Order = oldest_first | newest_first

// What one demand drew from one supply.
pub data Portion { supply: Size, demand: Size, quantity: Quantity }

// What became of a supply. Whatever wasn't drawn has either all expired, or all remains.
pub data SupplyOutcome { expired: Quantity, remaining: Quantity }

// What became of a demand.
pub data DemandOutcome { shortfall: Quantity }

pub data Allotment {
  // In the order that they were drawn.
  portions: List<Portion>,
  // One for each supply and each demand, at the same position as in the lists that were passed.
  supplies: List<SupplyOutcome>,
  demands: List<DemandOutcome>,
  // The time by which expiry was judged. It's none only if there was no demand and no `as_of`.
  as_of: Time?,
}

pub type Problem = demand_after_as_of(Size)

Problem is Shown {
  fn text(self) -> Text {
    match self {
      :demand_after_as_of(demand) => "demand {demand} is later than as_of"
    }
  }
}

// Serves the demands by time, and those with the same time as they're listed. Each draws on the
// supplies that are eligible at its time, in the given order, until it's met or they run out.
// Neither list has to be sorted.
//
// What's left of a supply counts as expired if it expired before `as_of`, which is the last
// demand's time unless you give one, such as today.
pub fn zip(
  supplies: [Supply],
  demands: [Demand],
  order: Order = :oldest_first,
  as_of: Time? = none,
) -> Allotment fails Problem {
  closing = closing_time(demands, as_of)
  ledger = walk(supplies, demands, order)
  Allotment {
    portions: ledger.portions,
    supplies: List.filled_by(supplies.size, at => settle(supplies[at], ledger.left[at], closing)),
    demands: ledger.needed.map(shortfall => DemandOutcome { shortfall }),
    as_of: closing,
  }
}

fn closing_time(demands: [Demand], as_of: Time?) -> Time? fails Problem {
  given = as_of else return demands.map(demand => demand.time).max()

  // Otherwise the result would mix two times: a supply could "remain" that this demand had to pass
  // over because it had expired.
  if demands.find_where(demand => demand.time > given) is some(late) {
    fail :demand_after_as_of(late)
  }

  given
}

fn settle(supply: Supply, left: Quantity, closing: Time?) -> SupplyOutcome {
  if closing is some(now) and supply.has_expired(now) {
    SupplyOutcome { expired: left, remaining: 0 }
  } else {
    SupplyOutcome { expired: 0, remaining: left }
  }
}
