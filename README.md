# allot
A Stet package that zips two lists by quantity. You give it supplies and demands, such as sacks of flour and batches of bread. It serves the demands in time order and cuts the supplies to fit, and returns every matched portion, the shortfalls, what expired and what remains.

Add it to your project with `stet add PATH/TO/THIS/FOLDER local/allot`.

```stet
import local/allot { Demand, Supply }

fn main() {
  sacks = [Supply { quantity: 25, arrives: 1 }, Supply { quantity: 25, arrives: 2, expires: 4 }]
  batches = [Demand { quantity: 30, time: 3 }, Demand { quantity: 10, time: 5 }]
  week = allot.zip(sacks, batches, :oldest_first)

  for portion in week.demands[0].portions {
    Console.print("{portion.quantity} from sack {portion.supply}")  // 25 from sack 0, 5 from sack 1
  }

  Console.print("{week.demands[1].shortfall} short")  // 10 short
  Console.print("{week.supplies[1].expired} expired")  // 20 expired
}
```

demo/main.stet is a longer program, with names and calendar dates.

## What you pass
`zip(supplies, demands, order, as_of)` needs only the first two, and neither has to be sorted.

- An item is known by its position in your list.
- A quantity is a whole number, 0 or more. Check one from outside with `Quantity.of(n)`, since building an item from a negative number panics.
- A time is an Int in any unit that you keep to, such as `date.day_number()` or `moment.micros()`.
- A supply is eligible from when it `arrives` to when it `expires`, including both.
- A demand draws at its own time, and takes what there is. A later delivery doesn't fill its shortfall.
- Of two items with the same time, the one that's listed first counts as the earlier.
- `as_of` is the time by which leftovers are judged to have expired, such as today. It defaults to the last demand's time.

| Order | Which supply goes first |
|-|-|
| `:oldest_first` | The earliest to arrive. This is the default. |
| `:newest_first` | The latest to arrive. |
| `:soonest_expiry_first` | The soonest to expire, and then the oldest. |
| `:by_rank([2, 0, 1])` | The one with the lowest rank, and then the oldest. The list has a rank for each supply. |
| `allot.order_by(sacks, sack => -sack.quantity)` | The one with the lowest key, and then the oldest. The list can be your own records, one for each supply, and a key can be a number, a text or a tuple. |

`zip` fails if a demand is later than `as_of`, or if the order doesn't have one rank for each supply. The failure holds the position of the first late demand in your list, or the two counts.

## What you get
| Field | What it holds |
|-|-|
| `portions` | Each portion's `supply`, `demand`, `quantity` and `time`, in the order that they were drawn |
| `supplies[i]` | That supply's `portions`, and how much of it has `expired` or is `remaining` |
| `demands[i]` | That demand's `portions`, and its `shortfall` |
| `as_of` | The time by which expiry was judged |

A supply that hasn't arrived by `as_of` is `remaining` too, unless its expiry has passed. So leave those out when you count the stock on hand.

To go on in a later period, pass each supply again with its `remaining` as its quantity, and demands that are no earlier than the last `as_of`. Pass the same order too, since one that's made again from the new quantities may differ. What has expired is reported only once, so add it up over the periods.

List new deliveries after the supplies that you carry. A custom order then needs more ranks, so call `order_by` again on all of your records, with the carried ones' keys as they were. Don't join the ranks from two calls, since they don't compare.

The time grows as n log n. A million supplies and a million demands take about a second and 300 MB.

## What's proved
These hold for every call of `zip`. rules.stet spells them out.

- Each supply's portions, expired and remaining add up exactly to its quantity, and so do each demand's portions and shortfall.
- Nothing is drawn before it arrives or after it expires.
- A supply is never touched while an eligible one ahead of it has anything left.
- Demands draw in time order. If one goes short, everything that it could have used went to it or to earlier demands.
- A leftover is reported as expired if its supply expired before `as_of`, and otherwise as remaining.
- Each item lists exactly its own portions. No portion is empty, and no two have the same supply and demand.
- `zip` fails for just the two reasons above, and its failure holds the right position or counts. It always ends and never panics, given enough memory.

These take several calls. proved.stet spells them out.

- With `order_by`, a supply is never touched while an eligible one with a lower key, or with the same key but older, has anything left. Keys that have a NaN go last, as they're listed. `order_by` always ends and never panics, unless your key function hangs or panics, as `-sack.price` would for the lowest Int.
- When stock is carried into a second period as described above, with no new supplies listed, none is lost or counted twice. A demand in that period goes short only if all that it could have used was drawn.

### Where the proofs stop
- They take the standard library's claims as given, such as those of its sorts and its heap. It only assumes some of them.
- `order_by` is proved for lists of `Int`, `F64`, `Text`, `(Bool, Int)` and `(Text, Int)` that are their own keys. Picking a key out of a record, and other types of key, run the same code but aren't covered in general. They're tested, with tuples of floats, lists and ordered records among the keys.
- A negative quantity is caught at run time, as you build the item.

### What's only tested
- That carrying stock over any number of periods gives the very same portions, shortfalls, expired and remaining as one call would. With new deliveries, that's tested over two periods.
- That the default order is oldest first, that a supply has no expiry unless you give one, and the wording of failures.
- That the example above, and a program with unusual keys, can be released from another project. So can a program that says `must not panic`, `must only panic explicitly` or `must terminate`, and looks up its own items by the positions that `zip` returns.
- That a million supplies and a million demands finish, in the right order. The time and memory above were measured by hand, and no test holds them to those figures.

The tests also compare `zip` with a slow model that hands out one unit at a time.
