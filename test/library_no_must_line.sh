#!/bin/sh
# Publishes libraries that make no demands about panics or loops, and adds one to a program.
. test/support/kitchen.sh

write_library '' <<'END'
pub fn short(quantity: Size) -> Int fails allot.Problem {
  supply = allot.Supply { quantity, arrives: 1 }
  allot.zip([supply], [allot.Demand { quantity: 3, time: 2 }]).demands[0].shortfall
}
END
publish_library

release_program "$kitchen" local/kitchen <<'END'
import local/kitchen

fn main() {
  Console.print("{kitchen.short(1)}")
  Console.print("{kitchen.short(5)}")
}
END
printf '%s\n' 2 0 | expect_output

# Publishing checks the package's guards even in code that the library never calls, and has less to
# go on there. So this tries that for all of the package at once.
write_library '' <<'END'
pub fn sack(quantity: Size) -> allot.Supply { allot.Supply { quantity, arrives: 0 } }
END
publish_library
