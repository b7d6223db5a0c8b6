#!/bin/sh
# Releases programs that import the package, as a user would: the README's examples, one with
# unusual keys, and some with `must` lines. Such a release proves for itself what it relies on, so
# a change here can break it while all of our own proofs pass.
set -eu

package=$PWD
project=$(mktemp -d)
trap 'rm -rf "$project"' EXIT
cd "$project"
stet new . tool empty
rm -f src/main.tests
stet add "$package" local/allot

expect_output() {
  stet release
  printf '%s\n' "$@" > expected.txt
  out/main | diff expected.txt -
}

readme_example() {
  awk -v wanted="$1" '/^```/ { inside = /stet/ && ++seen == wanted; next } inside' \
    "$package/README.md"
}

readme_example 1 > src/main.stet
expect_output '25 from sack 0' '5 from sack 1' '10 short' '20 expired'

readme_example 2 > src/main.stet
expect_output '7 waiting' '7 for order 0 at 6' '2 for order 1 at 6' '3 short'

readme_example 3 > src/main.stet
expect_output '2 from tub 0 at 8' '3 from tub 1 at 9' '4 expired' '7 remaining'

cat > src/main.stet <<'END'
import local/allot { Demand, Supply }

data Sack { mill: Text, price: Int, moisture: F64 }

fn main() {
  sacks = [
    Sack { mill: "Weir", price: 30, moisture: 0.11 },
    Sack { mill: "Abbey", price: 20, moisture: 0.14 },
    Sack { mill: "Abbey", price: 40, moisture: 0.12 },
  ]

  supplies = sacks.map(_ => Supply { quantity: 1, arrives: 0 })
  orders = [
    allot.order_by(sacks, sack => (sack.mill[..], -sack.price)),
    allot.order_by(sacks, sack => (-sack.moisture, sack.price)),
    allot.order_by(sacks, sack => [sack.moisture, 1.0]),
  ]

  for order in orders {
    allotment = allot.zip(supplies, [Demand { quantity: 3, time: 0 }], order)
    Console.print("{allotment.portions.map(portion => portion.supply)}")
  }
}
END
expect_output '[2, 1, 0]' '[1, 2, 0]' '[0, 2, 1]'

cat > src/main.stet <<'END'
import local/allot { Demand, Supply }

must not panic

fn main() {
  week = allot.zip([Supply { quantity: 5, arrives: 1 }], [Demand { quantity: 3, time: 2 }])
  Console.print("{week.portions.size}")
}
END
expect_output 1

# Whatever a program demands of its own release, it can still use all of the package, on input that
# isn't known until it runs, and look up its own items by the positions that come back.
cat > strict.txt <<'END'
data Sack { mill: Text, supply: Supply }

fn show(sacks: [Sack], demands: [Demand], order: Order, as_of: Time?) {
  week = allot.zip(sacks.map(sack => sack.supply), demands, order, as_of) catch problem {
    if problem is :demand_after_as_of(late) { Console.print("late at {demands[late].time}") }
    if problem is :deadline_before_demand(early) { Console.print("at {demands[early].time}") }
    Console.print("{problem}")
    return
  }

  for cut in week.portions {
    Console.print("{sacks[cut.supply].mill} at {demands[cut.demand].time}")
  }

  for at, sack in sacks { Console.print("{sack.mill} has {week.supplies[at].remaining}") }
  for at, sack in sacks {
    if sack.supply.carry_over(week.supplies[at]).opened is some(time) {
      Console.print("{sack.mill} opened at {time}")
    }
  }

  for at, outcome in week.demands { Console.print("{outcome.shortfall} of {demands[at].quantity}") }
}

fn main() {
  today = Env.args().size
  sacks = [
    Sack { mill: "Weir", supply: Supply { quantity: 5, arrives: -2, keeps_for: today } },
    Sack { mill: "Abbey", supply: Supply { quantity: 5, arrives: -1, expires: today } },
  ]

  demands = [Demand { quantity: 3, time: today }]
  show(sacks, demands, allot.order_by(sacks, sack => sack.mill), none)
  show(sacks, demands, :oldest_first, -1)
  show(sacks, [Demand { quantity: 7, time: -3, deadline: today }], :oldest_first, none)
  show(sacks, [Demand { quantity: 7, time: today, deadline: -3 }], :oldest_first, none)
}
END

for line in 'must not panic' 'must only panic explicitly' 'must terminate' 'must be proved'; do
  echo "With $line:"
  printf '%s\n\n' 'import local/allot { Demand, Order, Supply, Time }' "$line" |
    cat - strict.txt > src/main.stet
  expect_output 'Abbey at 0' 'Weir has 5' 'Abbey has 2' 'Abbey opened at 0' '0 of 3' \
    'late at 0' 'demand 0 is later than as_of' \
    'Weir at -3' 'Abbey at -3' 'Weir has 0' 'Abbey has 3' \
    'Weir opened at -2' 'Abbey opened at -1' '0 of 7' \
    'at 0' 'demand 0 has a deadline before its own time'
done
