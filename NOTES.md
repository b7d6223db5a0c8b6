# Notes

## Open questions about the spec
None.

## Rules that must always hold
1. Nothing is lost or made up. A supply's portions, expired and remaining add up exactly to its quantity, and so do a demand's portions, shortfall and waiting.
2. Every portion is drawn while its demand is open and its supply is eligible, and no later than the closing time. So nothing is drawn before it arrives, after it expires, or once it has been open for longer than it keeps.
3. A supply is never touched while an eligible one ahead of it has anything left, judged at the time of the draw. In a custom order, that goes by the keys that were given to `order_by`. Opening a supply doesn't move it in any order.
4. No demand goes short or is kept waiting needlessly. While it's open and unmet, up to the closing time, no eligible supply is left with stock in it, and no later demand draws anything.
5. Good stock is never written off, and expired stock is never reported as remaining. A supply that's still sealed expires only by its own expiry, and an opened one by that or its limit, whichever comes sooner.
6. Both sides tell the same story: each portion is listed under its supply and under its demand, and nowhere else.
7. Closing a period changes nothing: carrying what remains and what's waiting into the next one, in the same order, gives the same books as one call, with the same times on the portions, within the limits that README.md gives under "The next period". So a supply that's carried with `carry_over` and its own outcome stays opened, and its count doesn't start again. A caller who carries only the quantity starts the count again.
8. A program or a library can use all of the package whatever it demands of panics and loops, as with `must not panic` or `must terminate`. Such a library can be released, published and added to a program with no error, and the package itself is published with none.
9. A call in which no supply has a limit once opened gives the answers that it would without that feature, at about the same speed.
10. The closing time may go back. A period that's given no `as_of`, has only carried demands and draws nothing closes at the latest of their own times, even if the period ahead of it closed later.

## Other rules
- Any time is accepted as `opened`, even one before the supply arrives. If the supply is drawn before that time, the count starts at the draw. With no limit, `opened` changes nothing.
- Even a demand that waits without end is short, and not waiting, if the books close at the largest Int.
- A supply that expires before it arrives is accepted and never drawn. It remains until its expiry has passed.
- With no demands and no `as_of`, nothing counts as expired, in a first period too.
- In `:soonest_expiry_first`, a supply with no expiry counts as expiring at the largest Int.
- In `order_by`, 0.0 and -0.0 are the same key. Keys with a NaN in any part go last, as listed.
