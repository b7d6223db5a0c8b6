#!/bin/sh
# Releases and publishes strict libraries that order by texts, and by their own records. A release
# runs the library's tests, which check the order. Run this from the package's folder.
. test/support/kitchen.sh

write_library 'must terminate' <<'END'
pub fn by_name(names: [Text]) -> List<Size> fails allot.Problem {
  supplies = names.map(_ => allot.Supply { quantity: 1, arrives: 0 })
  demand = allot.Demand { quantity: names.size, time: 0 }
  order = allot.order_by(names, name => name)
  allot.zip(supplies, [demand], order).portions.map(portion => portion.supply)
}

expect by_name(["Weir", "Abbey", "Mill"]) == [1, 2, 0]
END
cleanly release
publish_library

write_library 'must not panic' <<'END'
pub data Sack { mill: Text, price: Int }

pub fn by_mill(sacks: [Sack]) -> List<Size> fails allot.Problem {
  supplies = sacks.map(_ => allot.Supply { quantity: 1, arrives: 0 })
  demand = allot.Demand { quantity: sacks.size, time: 0 }
  order = allot.order_by(sacks, sack => (sack.mill[..], sack.price))
  allot.zip(supplies, [demand], order).portions.map(portion => portion.supply)
}

test "sacks go by mill, and then by price" {
  sacks = [
    Sack { mill: "Weir", price: 30 },
    Sack { mill: "Abbey", price: 40 },
    Sack { mill: "Abbey", price: 20 },
  ]

  expect by_mill(sacks) == [2, 1, 0]
}
END
cleanly release
publish_library
