// Checks that supplies are drawn in the order of the keys that were given to `order_by`, for each
// kind of key. The lists are of several lengths, since std picks its way to sort by the length.
import allot { Demand, Supply }
import random

const nan = 0.0 / 0.0

// A key that has a NaN is the only kind that isn't equal to itself.
fn has_nan<Key: Ordered>(key: Key) -> Bool { key != key }

// Gives each supply one of `choices` as its key, and has one demand draw them all.
fn expect_key_order<Key: Ordered + Copy>(choices: [Key]) {
  count = each(0, 1, 2, 7, 20, 21, 70, 3000)
  var rng = random.new(count)
  keys = List.filled_by(count, _ => choices[rng.below(choices.size)])
  supplies = List.filled_by(count, _ => Supply { quantity: 1, arrives: rng.below(4) })
  order = allot.order_by(keys, key => key)
  allotment = allot.zip(supplies, [Demand { quantity: count, time: 4 }], order)
  drawn = allotment.portions.map(portion => portion.supply)

  expect drawn.size == count
  for place in 1..count {
    a = drawn[place - 1]
    b = drawn[place]
    if has_nan(keys[a]) {
      expect has_nan(keys[b]) and a < b
    } else if not has_nan(keys[b]) {
      expect (keys[a], supplies[a].arrives, a) < (keys[b], supplies[b].arrives, b)
    }
  }
}

test "order_by sorts whole numbers" {
  expect_key_order([Int.min_value(), -256, -1, 0, 1, 255, 256, 1 << 32, Int.max_value()])
}

test "order_by sorts floats, where both zeros tie and NaNs go last" {
  infinity = F64.infinity()
  expect_key_order([-infinity, -1.5, -0.0, 0.0, 1.0e-320, 1.5, infinity, nan, -nan])
}

test "order_by sorts texts, including those that only differ late" {
  expect_key_order<Text>(["", "\0", "a", "a\0", "ab", "B", "é", "Abbey Mill 10", "Abbey Mill 9"])
}

test "order_by sorts tuples" {
  expect_key_order<(Bool, Text, Int)>([
    (false, "b", 1),
    (false, "b", -1),
    (false, "ab", 2),
    (true, "", 0),
    (true, "a", -9),
  ])
}

test "order_by sorts tuples of floats, where a NaN in any part goes last" {
  expect_key_order([(-0.0, 2.0), (0.0, 1.0), (0.0, 2.0), (-1.0, nan), (nan, -1.0), (3.0, 0.0)])
}

test "order_by sorts lists of floats, where a NaN in any item goes last" {
  expect_key_order<List<F64>>([[], [0.0], [-0.0, 2.0], [0.0, 1.0], [-1.0, nan], [nan], [3.0]])
}

data Grade { protein: Int, mill: Text }

Grade is Ordered

test "order_by sorts the caller's own ordered records" {
  expect_key_order([
    Grade { protein: 9, mill: "Weir" },
    Grade { protein: 12, mill: "Abbey" },
    Grade { protein: 12, mill: "Weir" },
  ])
}
