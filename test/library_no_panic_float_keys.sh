#!/bin/sh
# Ships a library that says `must not panic` and orders by floats, to a program that says so too,
# and to callers in C.
. test/support/kitchen.sh

write_library 'must not panic' < /dev/null
add_drawing_order export F64 item
cleanly release
cleanly release kitchen.stet --lib c -o "$scratch/c"
publish_library

release_program "$kitchen" local/kitchen <<'END'
import local/kitchen

must not panic

fn main() { Console.print("{kitchen.drawing_order([2.5, 1.25, 2.5, 0.75])}") }
END
echo '[3, 1, 0, 2]' | expect_output
