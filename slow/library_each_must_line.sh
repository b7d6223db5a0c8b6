#!/bin/sh
# Whatever a library demands of panics and loops, it can use all of the package, with any kind of
# key, and look up its own items by the positions that come back. It's then released, published,
# and added to a program that demands the same. Run this from the package's folder.
. test/support/kitchen.sh

for line in 'must not panic' 'must only panic explicitly' 'must terminate' 'must be proved' ''; do
  write_library "$line" < "$sources/full_library.txt"
  cleanly release

  # Generic code is checked with Int keys, and one of those can get the other kinds through. So the
  # release above had none.
  cat "$sources/full_library_generic.txt" >> kitchen.stet
  cleanly release
  publish_library

  with_must_line "$line" "$sources/full_library_program.txt" |
    release_program "$kitchen" local/kitchen
  expect_output <<'END'
newest first: Abbey Weir [1, 0] 0
protein, a float: Weir Abbey [0, 1] 0
mill, a text: Abbey Weir [1, 0] 0
grade, a record: Weir Abbey [0, 1] 0
price, a decimal: Abbey Weir [1, 0] 0
shelf, a byte: Weir Abbey [0, 1] 0
no limit, a Bool: Weir Abbey [0, 1] 0
mill, in a tuple: Abbey Weir [1, 0] 0
protein, in a list: Weir Abbey [0, 1] 0
initial, a Char: Abbey Weir [1, 0] 0
closed too soon: late at 3
END
done
