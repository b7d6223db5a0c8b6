#!/bin/sh
# Publishes a library that only zips, and adds it to a program.
. test/support/kitchen.sh

write_library '' <<'END'
pub fn short(quantity: Size) -> Int fails allot.Problem {
  supply = allot.Supply { quantity, arrives: 1 }
  allot.zip([supply], [allot.Demand { quantity: 3, time: 2 }]).demands[0].shortfall
}
END
publish_library

expect_program 2 0 <<'END'
import local/kitchen

fn main() {
  Console.print("{kitchen.short(1)}")
  Console.print("{kitchen.short(5)}")
}
END
