import local/allot { Demand, Supply }

data Sack { mill: Text, price: Int, moisture: F64 }

fn main() {
  sacks = [
    Sack { mill: "Weir", price: 30, moisture: 0.11 },
    Sack { mill: "Abbey", price: 20, moisture: 0.14 },
    Sack { mill: "Abbey", price: 40, moisture: 0.12 },
  ]

  supplies = sacks.map(_ => Supply { quantity: 1, arrives: 0 })
  orders = [
    allot.order_by(sacks, sack => (sack.mill[..], -sack.price)),
    allot.order_by(sacks, sack => (-sack.moisture, sack.price)),
    allot.order_by(sacks, sack => [sack.moisture, 1.0]),
  ]

  for order in orders {
    allotment = allot.zip(supplies, [Demand { quantity: 3, time: 0 }], order)
    Console.print("{allotment.portions.map(portion => portion.supply)}")
  }
}
