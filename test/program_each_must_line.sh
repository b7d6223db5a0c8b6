#!/bin/sh
# Releases programs that have `must` lines. Such a release proves for itself what it relies on, so
# a change here can break it while all of our own proofs pass.
. test/support/importer.sh

echo "A program that only zips, and says 'must not panic':"
release_program "$package" local/allot < "$sources/zipping_program.txt"
echo 1 | expect_output

# Whatever a program demands of its own release, it can still use all of the package, on input that
# isn't known until it runs, and look up its own items by the positions that come back.
for line in 'must not panic' 'must only panic explicitly' 'must terminate' 'must be proved'; do
  echo "A program that says '$line':"
  with_must_line "$line" "$sources/full_program.txt" | release_program "$package" local/allot
  expect_output <<'END'
Abbey at 0
Weir has 5
Abbey has 2
Abbey opened at 0
0 of 3
late at 0
demand 0 is later than as_of
Weir at -3
Abbey at -3
Weir has 0
Abbey has 3
Weir opened at -2
Abbey opened at -1
0 of 7
at 0
demand 0 has a deadline before its own time
END
done
