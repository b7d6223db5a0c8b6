// Laws about several calls. This file is only here for its proofs, and users can't import it.
import ./allot { Allotment, Demand, Portion, Supply, Time }

// A custom order, in terms of the caller's keys and not of ranks: before each portion was drawn,
// every eligible supply with a lower key, or with the same key but older, had been drawn in full.
fn zip_by_keys<Key: Ordered + Copy>(
  supplies: [Supply],
  demands: [Demand],
  keys: [Key],
  as_of: Time?,
) -> Allotment {
  claim succeeds
    == (keys.size == supplies.size
      and demands.all(demand => demand.time <= (as_of else demand.time)))
  claim if succeeds {
    keys.size == supplies.size and every at, portion in result.portions {
      every other, supply in supplies {
        now = demands[portion.demand].time
        if goes_first(supplies, keys, other, portion.supply)
            and supply.arrives <= now <= (supply.expires else now) {
          drawn_from(result.portions[..at], other) == supply.quantity
        }
      }
    }
  }

  allot.zip(supplies, demands, allot.order_by(keys, key => key), as_of)
}

spec fn goes_first<Key: Exact + Ordered>(supplies: [Supply], keys: [Key], a: Int, b: Int) -> Bool {
  if not (keys.size == supplies.size and 0 <= a < keys.size and 0 <= b < keys.size) { return false }

  // Keys that have a NaN, and so aren't equal to themselves, go last, as they're listed.
  if keys[b] != keys[b] { return keys[a] == keys[a] or a < b }
  if keys[a] != keys[a] { return false }
  keys[a] < keys[b] or (keys[a] == keys[b] and (supplies[a].arrives, a) < (supplies[b].arrives, b))
}

spec fn drawn_from(portions: [Portion], supply: Int) -> Int {
  portions.filter(portion => portion.supply == supply).sum(portion => portion.quantity)
}

// A generic function is only proved for the types that it's given, so this gives it the usual ones.
pub fn zip_by_usual_keys(
  supplies: [Supply],
  demands: [Demand],
  as_of: Time?,
  ints: [Int],
  floats: [F64],
  texts: [Text],
  flagged_ints: [(Bool, Int)],
  named_ints: [(Text, Int)],
) {
  _ = zip_by_keys(supplies, demands, ints, as_of)
  _ = zip_by_keys(supplies, demands, floats, as_of)
  _ = zip_by_keys(supplies, demands, texts, as_of)
  _ = zip_by_keys(supplies, demands, flagged_ints, as_of)
  _ = zip_by_keys(supplies, demands, named_ints, as_of)
}
