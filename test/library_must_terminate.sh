#!/bin/sh
# Publishes a library that says `must terminate` and zips, so the walk's loop has to be proved to
# end for whoever adds it.
. test/support/kitchen.sh

write_library 'must terminate' <<'END'
pub fn cuts(supplies: [allot.Supply], demands: [allot.Demand]) -> Int fails allot.Problem {
  allot.zip(supplies, demands).portions.size
}
END
publish_library
