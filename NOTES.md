# Notes

## Open questions about the spec
- **May the closing time go back?** A carried demand keeps its own time, so a later period that's given no `as_of`, has no new demand and draws nothing closes before the period ahead of it did. `zip` can't know that, and reports the earlier time. So we take "the last closing time", which new demands and deliveries mustn't precede, to be the latest one so far.

## Rules that must always hold
1. Nothing is lost or made up. A supply's portions, expired and remaining add up exactly to its quantity, and so do a demand's portions, shortfall and waiting.
2. Every portion is drawn while its demand is open and its supply is eligible, and no later than the closing time. So nothing is drawn before it arrives or after it expires.
3. A supply is never touched while an eligible one ahead of it has anything left, judged at the time of the draw. In a custom order, that goes by the keys that were given to `order_by`.
4. No demand goes short or is kept waiting needlessly. While it's open and unmet, up to the closing time, no eligible supply is left with stock in it, and no later demand draws anything.
5. Good stock is never written off, and expired stock is never reported as remaining.
6. Both sides tell the same story: each portion is listed under its supply and under its demand, and nowhere else.
7. Closing a period changes nothing: carrying what remains and what's waiting into the next one, in the same order, gives the same books as one call, with the same times on the portions.
8. A program can use the package whatever it demands of panics and loops, as with `must not panic` or `must terminate`.

## Other rules
- Even a demand that waits without end is short, and not waiting, if the books close at the largest Int.
- A supply that expires before it arrives is accepted and never drawn. It remains until its expiry has passed.
- With no demands and no `as_of`, nothing counts as expired.
- In `:soonest_expiry_first`, a supply with no expiry counts as expiring at the largest Int.
- In `order_by`, 0.0 and -0.0 are the same key. Keys with a NaN in any part go last, as listed.
