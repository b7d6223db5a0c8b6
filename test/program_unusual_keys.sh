#!/bin/sh
# Releases a program that orders by types of key that the package's own proofs don't cover.
. test/support/importer.sh

release_program "$package" local/allot < "$sources/unusual_keys_program.txt"
expect_output <<'END'
[2, 1, 0]
[1, 2, 0]
[0, 2, 1]
END
