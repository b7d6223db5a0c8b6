#!/bin/sh
# Releases each of the README's examples from another project, as a user would.
. test/support/importer.sh

release_example() {
  awk -v wanted="$1" '/^```/ { inside = /stet/ && ++seen == wanted; next } inside' README.md |
    release_program "$package" local/allot
}

release_example 1
expect_output <<'END'
25 from sack 0
5 from sack 1
10 short
20 expired
END

release_example 2
expect_output <<'END'
7 waiting
7 for order 0 at 6
2 for order 1 at 6
3 short
END

release_example 3
expect_output <<'END'
2 from tub 0 at 8
3 from tub 1 at 9
4 expired
7 remaining
END
