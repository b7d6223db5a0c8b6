# Notes

## Open questions about the spec
- **Can a demand wait?** "Optional expiry" could apply to demands too. We give it to supplies only: a demand draws at its own time, and a later delivery never fills its shortfall.
- **In which order are demands walked?** We walk them by time, and those with the same time as they're listed. So the lists needn't be sorted.
- **May a supply be drawn at the very time that it expires?** We say yes, since the spec only forbids "after". It may also be drawn at the very time that it arrives.
- **Expired by when?** The spec names no closing time. We take the last demand's time, unless the caller gives a later one.
- **Does a supply that's yet to arrive "remain"?** We say yes, so the sum of `remaining` can be more than the stock on hand. It could be reported apart.
- **Should a supply that expires before it arrives be refused?** We accept it and never draw it, so swapped dates give no error. It counts as remaining until its expiry has passed.
- **Where does a key with a NaN go?** We put it last, even if only a tuple's second part is NaN, and such keys go as they're listed and not oldest first. They could be refused instead, or tie and go by age.

## Rules that must always hold
1. Nothing is lost or made up: for every supply and every demand, its portions and its leftover add up exactly to its quantity.
2. Nothing is drawn before it arrives or after it expires.
3. A supply is never touched while an eligible one ahead of it has anything left. In a custom order, that goes by the keys that were given to `order_by`.
4. No demand goes short while there's something that it could use, or because a later demand was served first.
5. Good stock is never written off, and expired stock is never reported as remaining.
6. Both sides tell the same story: each portion is listed under its supply and under its demand, and nowhere else.
7. Closing a period changes nothing: carrying what remains into the next one, in the same order, gives the same books as one call.
8. A program can use the package whatever it demands of panics and loops, as with `must not panic` or `must terminate`.

## Other rules
- With no demands and no `as_of`, nothing counts as expired.
- If the number of ranks is wrong and a demand is later than `as_of` too, the failure is about the ranks.
- In `:soonest_expiry_first`, a supply with no expiry counts as expiring at the largest Int.
- In `order_by`, 0.0 and -0.0 are the same key.
