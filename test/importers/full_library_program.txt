import local/kitchen

MUST_LINE

fn main() {
  sacks = [
    kitchen.sack("Weir", protein: 9.5, price: 3.10, shelf: 1, arrives: 1),
    kitchen.sack("Abbey", protein: 12.0, price: 2.75, shelf: 4, arrives: 2),
  ]

  for (name, order) in kitchen.orders(sacks) {
    Console.print("{name}: {kitchen.describe(sacks, 3, order, none)}")
  }

  by_initial = kitchen.order_by(['W', 'A'], initial => initial)
  Console.print("initial, a Char: {kitchen.describe(sacks, 3, by_initial, none)}")
  Console.print("closed too soon: {kitchen.describe(sacks, 3, by_initial, 2)}")
}
