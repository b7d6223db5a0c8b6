import local/allot { Demand, Supply }

must not panic

fn main() {
  week = allot.zip([Supply { quantity: 5, arrives: 1 }], [Demand { quantity: 3, time: 2 }])
  Console.print("{week.portions.size}")
}
