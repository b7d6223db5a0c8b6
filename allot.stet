// Matches demands against supplies by quantity, cutting the supplies to fit. Start with `zip`.
//
// A supply or a demand is known by its position in the list that you pass, so keep its name, its
// price and so on in a list of your own.

pub module

part ordering, walk

// A whole number of your smallest unit, such as grams or cents.
pub type Quantity = Int where it >= 0

// A time in any unit, such as a Date's `day_number()` or a Moment's `micros()`. Times are only
// compared, so they just have to share that unit.
pub type Time = Int

pub data Supply { quantity: Quantity, arrives: Time }

pub data Demand { quantity: Quantity, time: Time }

// Which supply goes first. Of two that arrive together, the one that's listed first is the older.
pub type Order = oldest_first | newest_first

// What one demand drew from one supply.
pub data Portion { supply: Size, demand: Size, quantity: Quantity }

// What became of a supply.
pub data SupplyOutcome { remaining: Quantity }

// What became of a demand.
pub data DemandOutcome { shortfall: Quantity }

pub data Allotment {
  // In the order that they were drawn.
  portions: List<Portion>,
  // One for each supply and each demand, at the same position as in the lists that were passed.
  supplies: List<SupplyOutcome>,
  demands: List<DemandOutcome>,
}

// Serves the demands by time, and those with the same time as they're listed. Each draws on the
// supplies that are eligible at its time, in the given order, until it's met or they run out.
// Neither list has to be sorted.
pub fn zip(supplies: [Supply], demands: [Demand], order: Order = :oldest_first) -> Allotment {
  ledger = walk(supplies, demands, order)
  Allotment {
    portions: ledger.portions,
    supplies: ledger.left.map(remaining => SupplyOutcome { remaining }),
    demands: ledger.needed.map(shortfall => DemandOutcome { shortfall }),
  }
}
