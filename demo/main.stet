// A bakery's week: which sacks of flour went into which batches of bread.
import allot { Demand, Quantity, Supply }
import time { Date }

data Sack { name: Text, kilos: Quantity, delivered: Date, use_by: Date }
data Batch { name: Text, kilos: Quantity, baked: Date }

fn march(day: Int) -> Date { Date.of(2027, 3, day) else panic("March has no day {day}") }

fn main() {
  sacks = [
    Sack { name: "sack A", kilos: 25, delivered: march(1), use_by: march(20) },
    Sack { name: "sack B", kilos: 25, delivered: march(2), use_by: march(4) },
    Sack { name: "sack C", kilos: 25, delivered: march(6), use_by: march(30) },
  ]

  batches = [
    Batch { name: "rolls", kilos: 20, baked: march(2) },
    Batch { name: "baguettes", kilos: 15, baked: march(3) },
    Batch { name: "bagels", kilos: 10, baked: march(5) },
    Batch { name: "tin loaves", kilos: 18, baked: march(6) },
  ]

  supplies = sacks.map(sack => Supply {
    quantity: sack.kilos,
    arrives: sack.delivered.day_number(),
    expires: sack.use_by.day_number(),
  })

  demands = batches.map(batch => Demand { quantity: batch.kilos, time: batch.baked.day_number() })
  week = allot.zip(supplies, demands, :oldest_first, as_of: march(7).day_number())

  for at, outcome in week.demands {
    var parts = outcome.portions.map(cut => "{cut.quantity} kg from {sacks[cut.supply].name}")
    if outcome.shortfall > 0 { parts.push("{outcome.shortfall} kg short") }
    Console.print("{batches[at].name}: {parts.join(", ")}")
  }

  for at, outcome in week.supplies {
    var parts = outcome.portions.map(cut => "{cut.quantity} kg in {batches[cut.demand].name}")
    if outcome.expired > 0 { parts.push("{outcome.expired} kg expired") }
    if outcome.remaining > 0 { parts.push("{outcome.remaining} kg left") }
    Console.print("{sacks[at].name}: {parts.join(", ")}")
  }
}
