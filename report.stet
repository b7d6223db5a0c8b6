// Turns a finished walk into what the caller sees.

part of allot

fn report(take ledger: Ledger, supplies: [Supply], demands: [Demand], closing: Time?) -> Allotment {
  proved require ledger.left.size == supplies.size and ledger.needed.size == demands.size
  proved require are_real(ledger.portions, supplies.size, ledger.needed.size)
  proved require ledger.last_good_times.size == supplies.size
  claim result.portions == old ledger.portions and result.as_of == closing
  claim result.is_traceable() and result.judges_waiting(demands)

  // Importers need this condition not to be a `proved require` (MAINTAINING.md, constraint 3).
  claim if (old ledger).tracks_expiry(supplies) { result.judges_expiry(supplies) }
  claim result.demands.size == old ledger.needed.size
  claim every at, outcome in result.demands {
    outcome.shortfall + outcome.waiting == (old ledger.needed)[at]
  }

  claim every at, outcome in result.supplies {
    outcome.expired + outcome.remaining == (old ledger.left)[at]
  }

  var by_supply = List.filled_by(
    supplies.size,
    at => settle_supply(ledger.left[at], ledger.last_good_times[at], closing),
  )
  var by_demand = List.filled_by(
    demands.size,
    at => settle_demand(ledger.needed[at], demands[at].deadline, closing),
  )
  for done, portion in ledger.portions {
    invariant every at, outcome in by_supply {
      settled = settle_supply(ledger.left[at], ledger.last_good_times[at], closing)
      outcome.portions == from_supply(ledger.portions[..done], at)
        and outcome.expired == settled.expired
        and outcome.remaining == settled.remaining
    }

    invariant every at, outcome in by_demand {
      settled = settle_demand(ledger.needed[at], demands[at].deadline, closing)
      outcome.portions == for_demand(ledger.portions[..done], at)
        and outcome.shortfall == settled.shortfall
        and outcome.waiting == settled.waiting
    }

    by_supply[portion.supply].portions.push(portion)
    by_demand[portion.demand].portions.push(portion)
  }

  Allotment { portions: ledger.portions, supplies: by_supply, demands: by_demand, as_of: closing }
}

// Says whether what's left of a supply has expired or remains. `report` adds its portions.
fn settle_supply(left: Quantity, last_good: Time, closing: Time?) -> SupplyOutcome {
  if closing is some(now) and last_good < now {
    SupplyOutcome { portions: [], expired: left, remaining: 0 }
  } else {
    SupplyOutcome { portions: [], expired: 0, remaining: left }
  }
}

// Says whether what a demand still needs is waiting or short. `report` adds its portions.
fn settle_demand(needed: Quantity, deadline: Time?, closing: Time?) -> DemandOutcome {
  if closing is some(now) and deadline is some(last) and last > now {
    DemandOutcome { portions: [], shortfall: 0, waiting: needed }
  } else {
    DemandOutcome { portions: [], shortfall: needed, waiting: 0 }
  }
}
