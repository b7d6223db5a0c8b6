// Turns a finished walk into what the caller sees.

part of allot

fn report(take ledger: Ledger, supplies: [Supply], as_of: Time?) -> Allotment {
  var by_supply = List.filled_by(supplies.size, at => settle(supplies[at], ledger.left[at], as_of))
  var by_demand = ledger.needed.map(shortfall => DemandOutcome { portions: [], shortfall })
  for portion in ledger.portions {
    by_supply[portion.supply].portions.push(portion)
    by_demand[portion.demand].portions.push(portion)
  }

  Allotment { portions: ledger.portions, supplies: by_supply, demands: by_demand, as_of }
}

fn settle(supply: Supply, left: Quantity, as_of: Time?) -> SupplyOutcome {
  if as_of is some(now) and supply.has_expired(now) {
    SupplyOutcome { portions: [], expired: left, remaining: 0 }
  } else {
    SupplyOutcome { portions: [], expired: 0, remaining: left }
  }
}
