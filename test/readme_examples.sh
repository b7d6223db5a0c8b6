#!/bin/sh
# Releases each of the README's examples from another project, as a user would, and checks that it
# prints what the README shows.
. test/support/importer.sh

# Prints the README's block of code that's number $2 of those marked $1.
block() {
  awk -v mark="$1" -v wanted="$2" \
    '/^```/ { inside = substr($0, 4) == mark && ++seen == wanted; next } inside' README.md
}

examples=$(grep -c '^```stet$' README.md)
for example in $(seq "$examples"); do
  block stet "$example" | release_program "$package" local/allot
  block text "$example" | expect_output
done
