# Reviews

## 2027-01-07, at f1195aa
No bug found.

### What I tried
- **One call.** 100,000 random calls from another project, against a model of my own that goes through the times in order. They had every order, many ties, zeros, deadlines, limits, `opened`, refused demands, and the smallest and largest Ints. Every result, failure and `carry_over` agreed.
- **Two periods.** 60,000 cases against the books of one call, with new deliveries and back orders, and each period with and without `as_of`. They agreed, apart from the last item below.
- **Importers.** Sixteen types of key, among them dates, decimals, floats and records, under `must not panic` and `must terminate`. The README's examples and five other callers, under those and `must only panic explicitly`. All released, and gave the right answers.
- **Size.** A million supplies and a million demands in each order, with times that were all tied, sorted, reversed, in microseconds or spread over most of an Int. Each took 0.3 to 1.5 s. With no limits, the time was about the same as before `keeps_for`, and the peak was 380 MB.

### For the owner to decide
README.md or NOTES.md allows each of these, but none gives the caller any warning.

1. **Carrying only the quantity hands out spoiled stock.** A tub of 10 keeps for 3, and 4 is drawn at 5. Carried as `Supply { ..tub, quantity: 6 }`, it serves a demand at 20. With `carry_over`, the 6 have expired. This is the open question in NOTES.md.
2. **A delivery that's entered late is drawn in a closed period.** A demand for 5 at 2, with deadline 8, is still waiting when the books close at 4. The next period lists a supply of 5 that arrived and expired at 3, and the demand draws it all, at 3. The README says that new deliveries must arrive after the last closing time, but `zip` isn't told that time, so it can't refuse one.
3. **With no `as_of`, one back order can move the closing time for everyone.** A supply of 10 is due at 30. D0 is 5 at 1, with deadline 8, and D1 is 1 at 2, with deadline 60. D1 draws at 30, so the books close at 30 and D0 is 5 short. With `as_of: 2`, both are waiting.
4. **A period with no `as_of` can count expired stock as remaining.** The books close at 6. The next period has no demands, and lists a new supply of 2 that arrives at 7 and expired at 3. It has 2 remaining, where one call that closes at 6 has 2 expired. This takes a supply that expires before it arrives, so it's unlikely to matter.
