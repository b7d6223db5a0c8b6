# Notes

## Rules that must always hold
1. Nothing is lost or made up. A supply's portions, expired and remaining add up exactly to its quantity, and so do a demand's portions, shortfall and waiting.
2. Only good stock is drawn, and only spoiled stock is written off. A supply's last good time is its own expiry or, once it's opened, the end of its limit if that's sooner. Nothing is drawn before the supply arrives or after that time. What's left has expired if that time is before the closing time, and otherwise it remains.
3. A supply is never touched while an eligible one ahead of it has anything left, judged at the time of the draw. In a custom order, that goes by the keys that were given to `order_by`. Opening a supply doesn't move it in any order.
4. A demand draws only while it's open, and no later than the closing time. Within that time it never goes short or waits needlessly: while it's unmet, no eligible supply is left with stock in it, and no later demand draws anything.
5. Both sides tell the same story: each portion is listed under its supply and under its demand, and nowhere else.
6. Closing a period changes nothing. Carrying what remains and what's waiting into the next one gives the same books as one call, within the limits that README.md gives.
7. A program or a library can use all of the package whatever it demands of panics and loops, as with `must not panic` or `must terminate`. Such a program can be released, and such a library can be released, published and added to a program, with no error. The package itself is published with none.

## Other rules
- Any time is accepted as `opened`, even one before the supply arrives. With no limit, `opened` changes nothing.
- Even a demand that waits without end is short, and not waiting, if the books close at the largest Int.
- A supply that expires before it arrives is accepted and never drawn. It remains until its expiry has passed.
- In `:soonest_expiry_first`, a supply with no expiry counts as expiring at the largest Int.
- In `order_by`, 0.0 and -0.0 are the same key, and a key has a NaN if any part of it does.
