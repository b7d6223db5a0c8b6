#!/bin/sh
# Releases two programs that import the package, as a user would: the README's example, and one with
# unusual keys. Such a release proves the guards in `order_by` again for its own types of key, so a
# change here can break it while all of our own proofs pass.
set -eu

package=$PWD
project=$(mktemp -d)
trap 'rm -rf "$project"' EXIT
cd "$project"
stet new . tool empty
rm -f src/main.tests
stet add "$package" local/allot

expect_output() {
  stet release
  printf '%s\n' "$@" > expected.txt
  out/main | diff expected.txt -
}

sed -n '/^```stet$/,/^```$/{/^```/!p;}' "$package/README.md" > src/main.stet
expect_output '25 from sack 0' '5 from sack 1' '10 short' '20 expired'

cat > src/main.stet <<'END'
import local/allot { Demand, Supply }

data Sack { mill: Text, price: Int, moisture: F64 }

fn main() {
  sacks = [
    Sack { mill: "Weir", price: 30, moisture: 0.11 },
    Sack { mill: "Abbey", price: 20, moisture: 0.14 },
    Sack { mill: "Abbey", price: 40, moisture: 0.12 },
  ]

  supplies = sacks.map(_ => Supply { quantity: 1, arrives: 0 })
  orders = [
    allot.order_by(sacks, sack => (sack.mill[..], -sack.price)),
    allot.order_by(sacks, sack => (-sack.moisture, sack.price)),
    allot.order_by(sacks, sack => [sack.moisture, 1.0]),
  ]

  for order in orders {
    allotment = allot.zip(supplies, [Demand { quantity: 3, time: 0 }], order)
    Console.print("{allotment.portions.map(portion => portion.supply)}")
  }
}
END
expect_output '[2, 1, 0]' '[1, 2, 0]' '[0, 2, 1]'

cat > src/main.stet <<'END'
import local/allot { Demand, Supply }

must not panic

fn main() {
  week = allot.zip([Supply { quantity: 5, arrives: 1 }], [Demand { quantity: 3, time: 2 }])
  Console.print("{week.portions.size}")
}
END
expect_output 1
