# allot
allot is a Stet package that works out which supplies went into which demands, such as which sacks of flour went into which batches of bread. One batch may use the end of one sack and the start of another, so it cuts the supplies to fit. It tells you every matched portion, what went short, what expired and what remains.

## Getting started
Make a program, and add the package to it. A library can add it in the same way.

```sh
stet new bakery tool empty
cd bakery
stet add PATH/TO/THIS/FOLDER local/allot
```

Put this in src/main.stet. Two sacks of 25 kg arrive on days 1 and 2, and the second expires after day 4. One batch needs 30 kg on day 3, and another needs 10 kg on day 5.

```stet
import local/allot { Demand, Supply }

fn main() {
  sacks = [Supply { quantity: 25, arrives: 1 }, Supply { quantity: 25, arrives: 2, expires: 4 }]
  batches = [Demand { quantity: 30, time: 3 }, Demand { quantity: 10, time: 5 }]
  week = allot.zip(sacks, batches, :oldest_first)

  for portion in week.demands[0].portions {
    Console.print("{portion.quantity} from sack {portion.supply}")
  }

  Console.print("{week.demands[1].shortfall} short")
  Console.print("{week.supplies[1].expired} expired")
}
```

Run it with `stet run`. The first batch draws on both sacks. The rest of the second sack expires before day 5, so the second batch goes short.

```text
25 from sack 0
5 from sack 1
10 short
20 expired
```

demo/main.stet is a longer program, with names and calendar dates. The next two sections are all that most programs need. After them come [back orders](#back-orders), [supplies that keep only so long once opened](#once-its-opened), [carrying stock into the next period](#the-next-period), and [what's proved](#whats-proved).

## What you pass
`zip(supplies, demands, order, as_of)` serves the demands in time order. It needs only the two lists, and neither has to be sorted.

- An item is known by its position in your list.
- A quantity is a whole number, 0 or more. Check one from outside with `Quantity.of(n)`, since building an item from a negative number panics.
- A time is an Int in any unit that you keep to, such as `date.day_number()` or `moment.micros()`.
- A supply is eligible from when it `arrives` to when it `expires`, including both. If you give it `keeps_for`, it can expire sooner once it's opened (see [Once it's opened](#once-its-opened)).
- A demand takes what there is at its own time. If you give it a `deadline`, it can wait for the rest (see [Back orders](#back-orders)).
- Of two items with the same time, the one that's listed first counts as the earlier.
- `as_of` is the closing time, such as today. Nothing is drawn after it, and leftovers are judged at it. If you give none, every supply may be drawn, and the closing time is the latest time at which a demand came or a portion was drawn.

The order says which of the eligible supplies is drawn first.

| Order | Which supply goes first |
|-|-|
| `:oldest_first` | The earliest to arrive. This is the default. |
| `:newest_first` | The latest to arrive. |
| `:soonest_expiry_first` | The one whose own `expires` is soonest, and then the oldest. |
| `:by_rank([2, 0, 1])` | The one with the lowest rank, and then the oldest. The list has a rank for each supply. |
| `allot.order_by(sacks, sack => -sack.quantity)` | The one with the lowest key, and then the oldest. The list can be your own records, one for each supply, and a key can be a number, a text or a tuple. |

`zip` fails for three reasons, and reports the first of them that applies.

| Failure | Why | What it holds |
|-|-|-|
| `:wrong_rank_count` | The order doesn't have one rank for each supply. | The two counts |
| `:demand_after_as_of` | A demand's own time is later than `as_of`. Its deadline may be. | The position of the first such demand in your list |
| `:deadline_before_demand` | A deadline is before its demand's own time, even if the quantity is 0. | The position of the first such demand in your list |

## What you get
`zip` returns an `Allotment`, in which you can trace each portion from either side.

| Field | What it holds |
|-|-|
| `portions` | Each portion's `supply`, `demand`, `quantity` and `time`, in the order that they were drawn |
| `supplies[i]` | That supply's `portions`, and how much of it has `expired` or is `remaining` |
| `demands[i]` | That demand's `portions`, and what it still needs. That's `waiting` if its deadline is after the closing time, and otherwise its `shortfall` |
| `as_of` | The closing time |

A supply that hasn't arrived by `as_of` is `remaining` too, unless its expiry has passed. So leave those out when you count the stock on hand.

The time grows as n log n, even if every demand waits at once. A million supplies and a million demands take about a second and 450 MB.

## Back orders
A demand is open from its own time to its `deadline`, including both. With no deadline, it's open only at its own time. To wait without end, give `Time.max_value()`.

- While it's open, a demand takes what it still needs from later supplies, at the moment that they arrive. It keeps what it drew, even if it's never met.
- Open demands are served by their own times, and then as listed, whatever their deadlines. So a back order goes ahead of a new order.
- Everything that arrives at one time is in stock before anything is drawn at that time. Eligibility, and which supply goes first, are judged at the portion's `time`.
- If you list deliveries that are yet to come, give `as_of`, or a back order will draw on them.

This program closes a period with an order still waiting, and carries it into the next.

```stet
import local/allot { Demand, Supply }

fn main() {
  sacks = [Supply { quantity: 3, arrives: 1 }]
  orders = [Demand { quantity: 10, time: 2, deadline: 8 }]
  first = allot.zip(sacks, orders, as_of: 4)
  Console.print("{first.demands[0].waiting} waiting")

  // Carry what remains and what's waiting, and then add what's new.
  var stock = List<Supply>(), open = List<Demand>()
  for at, sack in sacks { stock.push(sack.carry_over(first.supplies[at])) }
  for at, order in orders {
    waiting = first.demands[at].waiting
    if waiting > 0 { open.push(Demand { ..order, quantity: waiting }) }
  }

  stock.push(Supply { quantity: 9, arrives: 6 })
  open.push(Demand { quantity: 5, time: 6 })
  second = allot.zip(stock, open, as_of: 9)

  for cut in second.portions {
    Console.print("{cut.quantity} for order {cut.demand} at {cut.time}")
  }

  Console.print("{second.demands[1].shortfall} short")
}
```

The back order is met from the delivery on day 6, ahead of the new order.

```text
7 waiting
7 for order 0 at 6
2 for order 1 at 6
3 short
```

## Once it's opened
`keeps_for` is how long a supply keeps once it's opened, in the same unit as the times. It's a whole number, 0 or more. Check one from outside with `Span.of(n)`, since a negative one panics, as a quantity does. A supply has no such limit unless you give one.

- A supply is opened when something is first drawn from it. While it's sealed, only its own expiry applies.
- If it's opened at 5 and keeps for 3, it's eligible up to and including 8, unless its own expiry is sooner. Later draws don't start the count again.
- After that it has expired like any other supply. Demands pass over it, and what's left in it is `expired` if its last good time is before the closing time.
- Opening a supply doesn't move it in any order.
- If it was opened before this call, give that time as `opened`. `carry_over` does that for you between periods.

These tubs of cream are dated day 20, but keep for only three days once they're opened.

```stet
import local/allot { Demand, Supply }

fn main() {
  tub = Supply { quantity: 10, arrives: 1, expires: 20, keeps_for: 3 }
  tubs = [tub, tub]
  first = allot.zip(tubs, [Demand { quantity: 4, time: 5 }], as_of: 7)

  // Tub 0 was opened at 5, so it's good until 8, in the next period too. Tub 1 is still sealed.
  stock = List.filled_by(tubs.size, at => tubs[at].carry_over(first.supplies[at]))
  second = allot.zip(stock, [Demand { quantity: 2, time: 8 }, Demand { quantity: 3, time: 9 }])

  for cut in second.portions {
    Console.print("{cut.quantity} from tub {cut.supply} at {cut.time}")
  }

  Console.print("{second.supplies[0].expired} expired")
  Console.print("{second.supplies[1].remaining} remaining")
}
```

Tub 0 serves the demand on day 8, but has expired by day 9.

```text
2 from tub 0 at 8
3 from tub 1 at 9
4 expired
7 remaining
```

## The next period
You can close the books, say each week, and carry on from there in another call. These steps give the same books as one call, with the same times on the portions.

1. Pass each supply again, as `supply.carry_over(outcome)`, with that supply's own outcome. The result has what remains as its quantity, and says when it was `opened`. If you carry only the quantity, an opened supply counts as sealed again.
2. List new deliveries after those. They must arrive after the last closing time.
3. Pass each waiting demand again, with its `waiting` as its quantity, and its time and deadline unchanged. Keep them in their order, and list new demands after them. Those must be no earlier than the last closing time.
4. Pass the same order, since one that's made again from the new quantities may differ. With new deliveries, a custom order needs more ranks, so call `order_by` again on all of your records, with the carried ones' keys as they were.

What has expired or gone short is reported only once, so add it up over the periods. A carried demand's position may change, so keep track of which one it is.

It's best to give each period an `as_of`. [Rare cases](#rare-cases) says what can happen if you don't, or if you depart from these steps.

## What's proved
These hold for every call of `zip`. rules.stet spells them out. A supply's *last good time* is its expiry, or the end of its limit once opened if that's sooner.

- Each supply's portions, expired and remaining add up exactly to its quantity, and so do each demand's portions, shortfall and waiting.
- Every portion is drawn while its demand is open and its supply is eligible, and no later than the closing time. It's drawn at its demand's own time, or else at the moment that its supply arrives.
- Nothing is drawn from a supply that has been open for longer than it keeps, counting from its first portion or from `opened`, whichever is earlier.
- A supply that's still sealed, or has no limit, expires only by its own expiry.
- A supply is never touched while one that's ahead of it, and eligible at that time, has anything left.
- Portions are listed by time, and demands draw by their own times and then as listed.
- No demand goes short or is kept waiting needlessly. While it's open and unmet, no eligible supply is left with stock in it, and no later demand draws anything. If you give `as_of`, that holds up to then.
- The closing time is the one that you gave, or else the latest at which a demand came or a portion was drawn.
- A leftover is reported as expired if its supply's last good time is before the closing time, and otherwise as remaining. What a demand still needs is reported as waiting if its deadline is after the closing time, and otherwise as its shortfall.
- Each item lists exactly its own portions. No portion is empty, and no two have the same supply and demand.
- `zip` fails for just the three reasons above, reports the first that applies, and its failure holds the right position or counts. It always ends and never panics, given enough memory.

`carry_over` keeps a supply's last good time, and makes what remains its quantity. A sealed supply stays sealed, and nothing else changes but `opened`.

These hold for a custom order from `order_by`, with the keys that are listed under [Where the proofs stop](#where-the-proofs-stop).

- A supply is never touched while an eligible one with a lower key, or with the same key but older, has anything left. Keys that have a NaN go last, as they're listed.
- `order_by` always ends and never panics. Your own key function still can, as `-sack.price` does for the lowest Int.

These hold when you carry stock and waiting demands into a second period, if the first had an `as_of` and the second lists no new supplies. proved.stet spells them out.

- No stock is lost or counted twice.
- A supply that's opened in the first period isn't drawn in the second once its limit has passed.
- A carried demand draws only after the first closing time.
- A new demand is left unmet only if all the stock that was eligible at its own time was drawn.

### Where the proofs stop
- They trust the standard library, such as its sorts and its heap. Some of what it promises is assumed, and not proved.
- `order_by` is proved for a plain list of keys, as in `order_by(prices, price => price)`, where a key is an `Int`, `F64`, `Text`, `(Bool, Int)` or `(Text, Int)`. Picking a key out of your own records runs the same code, but is only tested. So are other types of key, such as tuples of floats, lists and ordered records.
- A negative quantity or limit is caught at run time, as you build the item.

## What's only tested
Tests check the following, but no proof covers it.

- Carrying stock and waiting demands over several periods, with or without new deliveries, gives the very same books as one call would.
- The `opened` that `carry_over` fills in is the very time at which the supply was opened.
- The default order is oldest first, a supply has no expiry or limit unless you give one, and a demand has no deadline. The wording of failures is tested too.
- The examples above print what's shown. They can be released from another project, and so can a program with unusual keys. So can a program that says `must not panic`, `must only panic explicitly` or `must terminate`, and looks up its own items by the positions that `zip` returns.
- A library can use all of the package, with any of those lines or none and with many kinds of key, and then be released, published and added to a program. One is also built for callers in C.
- The package itself is published with no error, and programs that trust it can assume its claims.
- A million supplies and a million demands finish, in the right order, with no deadlines and with all of them waiting at once. They also finish with a limit on every supply. The time and memory above were measured by hand, and no test holds them to those figures.

The tests also compare `zip` with a slow model that goes day by day and hands out one unit at a time.

## Rare cases
These concern a supply's limit once opened.

- With a limit of 0, a supply is eligible only at the time that it's opened.
- A limit that would end beyond the largest time never runs out.
- If a supply is drawn before the time that you gave as `opened`, the count starts at the draw.

These concern calls that have no `as_of`.

- With no demands either, nothing counts as expired. So a later period like that can differ from one call, over a new supply that expires before it arrives.
- A period that has only carried demands, and draws nothing, closes at the latest of their own times. That may be before the last period closed. For the steps under [The next period](#the-next-period), the last closing time is then still the later one.

These mistakes between periods give wrong books, with no warning.

- `carry_over` can't tell whose outcome it's given. With another supply's, a sealed supply of 3 can become an opened supply of 9.
- `zip` isn't told when the last period closed. If you list a delivery or a demand late, it can draw in a period that's already closed.
- The ranks from two calls of `order_by` don't compare, so don't join them.

## Changing the package
[MAINTAINING.md](MAINTAINING.md) says how to check a change, and what importers need of the code.
