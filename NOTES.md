# Notes

## Open questions about the spec
- **Can a demand wait?** "Optional expiry" could apply to demands too. We give it to supplies only: a demand draws at its own time, and a later delivery never fills its shortfall.
- **In which order are demands walked?** We walk them by time, and those with the same time as they're listed. So the lists needn't be sorted.
- **May a supply be drawn at the very time that it expires?** We say yes, since the spec only forbids "after". It may also be drawn at the very time that it arrives.
- **Expired by when?** The spec names no closing time. We take the last demand's time, unless the caller gives a later one.

## Rules that must always hold
1. Nothing is lost or made up: for every supply and every demand, its portions and its leftover add up exactly to its quantity.
2. Nothing is drawn before it arrives or after it expires.
3. A supply is never touched while an eligible one ahead of it has anything left. In a custom order, that goes by the keys that were given to `order_by`.
4. No demand goes short while there's something that it could use, or because a later demand was served first.
5. Good stock is never written off, and expired stock is never reported as remaining.
6. Both sides tell the same story: each portion is listed under its supply and under its demand, and nowhere else.
7. Closing a period changes nothing: carrying what remains into the next one, in the same order, gives the same books as one call.

## Other rules
- A supply that expires before it arrives is accepted, and never drawn.
- A supply that hasn't arrived by `as_of` counts as remaining, unless its expiry has already passed.
- With no demands and no `as_of`, nothing counts as expired.
- If the number of ranks is wrong and a demand is later than `as_of` too, the failure is about the ranks.
- In `:soonest_expiry_first`, a supply with no expiry counts as expiring at the largest Int.
- In `order_by`, 0.0 and -0.0 are the same key.
