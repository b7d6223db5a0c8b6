#!/bin/sh
# Ships a library that says `must not panic` and orders by floats, to a program that says so too,
# and to callers in C.
. test/support/kitchen.sh

write_library 'must not panic' <<'END'
export fn cheapest_first(prices: [F64]) -> List<Size> fails allot.Problem {
  supplies = prices.map(_ => allot.Supply { quantity: 1, arrives: 0 })
  demand = allot.Demand { quantity: prices.size, time: 0 }
  order = allot.order_by(prices, price => price)
  allot.zip(supplies, [demand], order).portions.map(portion => portion.supply)
}
END
cleanly release
cleanly release kitchen.stet --lib c -o "$scratch/c"
publish_library

release_program "$kitchen" local/kitchen <<'END'
import local/kitchen

must not panic

fn main() { Console.print("{kitchen.cheapest_first([2.5, 1.25, 2.5, 0.75])}") }
END
echo '[3, 1, 0, 2]' | expect_output
