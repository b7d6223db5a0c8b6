#!/bin/sh
# Whatever a library demands of panics and loops, it can use all of the package, with any kind of
# key, and look up its own items by the positions that come back. It's then released, published,
# and added to a program that demands the same. Run this from the package's folder.
. test/support/kitchen.sh

cat > "$scratch/code" <<'END'
pub type Usd = Decimal(2)

pub data Grade { protein: F64, mill: Text }

pub Grade is Ordered

pub data Sack { grade: Grade, price: Usd, shelf: u8, supply: allot.Supply }

pub fn orders(sacks: [Sack]) -> List<allot.Order> {
  [
    :newest_first,
    allot.order_by(sacks, sack => sack.grade.protein),
    allot.order_by(sacks, sack => sack.grade.mill),
    allot.order_by(sacks, sack => sack.grade),
    allot.order_by(sacks, sack => sack.price),
    allot.order_by(sacks, sack => sack.shelf),
    allot.order_by(sacks, sack => sack.supply.keeps_for is none),
    allot.order_by(sacks, sack => (sack.grade.mill[..], -sack.grade.protein)),
    allot.order_by(sacks, sack => List.filled(2, sack.grade.protein)),
  ]
}

pub fn describe(sacks: [Sack], time: allot.Time, order: allot.Order, as_of: allot.Time?) -> Text {
  demands = [allot.Demand { quantity: 3, time }]
  week = allot.zip(sacks.map(sack => sack.supply), demands, order, as_of) catch problem {
    if problem is :demand_after_as_of(late) { return "late at {demands[late].time}" }
    return "{problem}"
  }

  mills = week.portions.map(cut => sacks[cut.supply].grade.mill)
  left = List.filled_by(sacks.size, at => sacks[at].supply.carry_over(week.supplies[at]).quantity)
  "{mills.join(" ")} {left} {week.demands[0].shortfall}"
}

pub fn sack(mill: Str, protein: F64, price: Usd, shelf: u8, arrives: allot.Time) -> Sack {
  supply = allot.Supply { quantity: 2, arrives }
  Sack { grade: Grade { protein, mill }, price, shelf, supply }
}
END

cat > "$scratch/generic" <<'END'

// The types of these keys are left to the library's own callers.
pub fn order_by<Item, Key: Ordered + Copy>(items: [Item], key: fn(Item) -> Key) -> allot.Order {
  allot.order_by(items, key)
}
END

weir='Weir Abbey [0, 1] 0'
abbey='Abbey Weir [1, 0] 0'
for line in 'must not panic' 'must only panic explicitly' 'must terminate' 'must be proved' ''; do
  write_library "$line" < "$scratch/code"
  cleanly release

  # Generic code is checked with Int keys, and one of those can get the other kinds through. So the
  # release above had none.
  cat "$scratch/generic" >> kitchen.stet
  cleanly release
  publish_library
  release_program "$kitchen" local/kitchen <<END
import local/kitchen

$line

fn main() {
  sacks = [kitchen.sack("Weir", 9.5, 3.10, 1, 1), kitchen.sack("Abbey", 12.0, 2.75, 4, 2)]
  for order in kitchen.orders(sacks) { Console.print(kitchen.describe(sacks, 3, order, none)) }

  by_initial = kitchen.order_by(['W', 'A'], initial => initial)
  Console.print(kitchen.describe(sacks, 3, by_initial, none))
  Console.print(kitchen.describe(sacks, 3, by_initial, 2))
}
END
  printf '%s\n' "$abbey" "$weir" "$abbey" "$weir" "$abbey" "$weir" "$weir" "$abbey" "$weir" \
    "$abbey" 'late at 3' | expect_output
done
