#!/bin/sh
# Releases and publishes strict libraries that order by texts, and by their own records. A release
# runs the library's tests, which check the order. Run this from the package's folder.
. test/support/kitchen.sh

write_library 'must terminate' <<'END'
expect drawing_order(["Weir", "Abbey", "Mill"]) == [1, 2, 0]
END
add_drawing_order pub Text item
cleanly release
publish_library

write_library 'must not panic' <<'END'
pub data Sack { mill: Text, price: Int }

test "sacks go by mill, and then by price" {
  sacks = [
    Sack { mill: "Weir", price: 30 },
    Sack { mill: "Abbey", price: 40 },
    Sack { mill: "Abbey", price: 20 },
  ]

  expect drawing_order(sacks) == [2, 1, 0]
}
END
add_drawing_order pub Sack '(item.mill[..], item.price)'
cleanly release
publish_library
