# Reviews

## 2027-01-07, at f1195aa
No bug found.

### What I tried
- **One call.** 100,000 random calls from another project, against a model of my own that goes through the times in order. They had every order, many ties, zeros, deadlines, limits, `opened`, refused demands, and the smallest and largest Ints. Every result, failure and `carry_over` agreed.
- **Two periods.** 60,000 cases against the books of one call, with new deliveries and back orders, and each period with and without `as_of`. They agreed, apart from the last item below.
- **Importers.** Sixteen types of key, among them dates, decimals, floats and records, under `must not panic` and `must terminate`. The README's examples and five other callers, under those and `must only panic explicitly`. All released, and gave the right answers.
- **Size.** A million supplies and a million demands in each order, with times that were all tied, sorted, reversed, in microseconds or spread over most of an Int. Each took 0.3 to 1.5 s. With no limits, the time was about the same as before `keeps_for`, and the peak was 380 MB.

### For the owner to decide
README.md or NOTES.md allows each of these, but none gives the caller any warning.

1. **Carrying only the quantity hands out spoiled stock.** A tub of 10 keeps for 3, and 4 is drawn at 5. Carried as `Supply { ..tub, quantity: 6 }`, it serves a demand at 20. With `carry_over`, the 6 have expired. This is the open question in NOTES.md.
2. **A delivery that's entered late is drawn in a closed period.** A demand for 5 at 2, with deadline 8, is still waiting when the books close at 4. The next period lists a supply of 5 that arrived and expired at 3, and the demand draws it all, at 3. The README says that new deliveries must arrive after the last closing time, but `zip` isn't told that time, so it can't refuse one.
3. **With no `as_of`, one back order can move the closing time for everyone.** A supply of 10 is due at 30. D0 is 5 at 1, with deadline 8, and D1 is 1 at 2, with deadline 60. D1 draws at 30, so the books close at 30 and D0 is 5 short. With `as_of: 2`, both are waiting.
4. **A period with no `as_of` can count expired stock as remaining.** The books close at 6. The next period has no demands, and lists a new supply of 2 that arrives at 7 and expired at 3. It has 2 remaining, where one call that closes at 6 has 2 expired. This takes a supply that expires before it arrives, so it's unlikely to matter.

## 2027-01-07, at 0b50ee9
Two bugs found, both met by a library that imports allot, where the last review tried only programs. They may have one cause, and I didn't settle whether the toolchain has a part in it. I found no wrong answer from `zip`, `order_by` or `carry_over`.

### Bugs
Both start in an empty folder, with `stet new . package empty --name kitchen` and `stet add PATH/TO/ALLOT local/allot`.

1. **A strict library can't be released if it gives `order_by` a key that isn't an Int.** Put this in kitchen.stet, and run `stet release`.

   ```stet
   pub module

   import local/allot

   must not panic

   pub fn cheapest_first(prices: [F64]) -> allot.Order { allot.order_by(prices, price => price) }
   ```

   - **Right answer:** it releases. Rule 8 in NOTES.md lets an importer demand `must not panic` or `must terminate`, and README.md says that `order_by` always ends and never panics, for just this list of keys.
   - **What happened:** the release fails, and so does `stet prove`. There are three errors, at allot's ordering.stet:25:33, 33:5 and 33:42: "This index may be out of range, and `must not panic` covers it. This is in package `local/allot`. Its author needs to fix it."
   - **Also fails:** `Text` keys, and either type with `must terminate` as the only `must` line. Under `must not panic`, so does a float, text, tuple, date, Bool, u8 or decimal that's picked out of a record, and so does `stet release --lib` for Python, Wasm and C.
   - **Releases:** `Int` keys, the same function in a program, and the same library with `must only panic explicitly` or no `must` line.

2. **A library that calls `zip` can't be published, even with no `must` line.** Put this in kitchen.stet, and run `stet publish SOME/FOLDER kitchen 1.0.0`.

   ```stet
   pub module

   import local/allot { Demand, Supply }

   pub fn short(n: Size) -> Int fails allot.Problem {
     allot.zip([Supply { quantity: n, arrives: 1 }], [Demand { quantity: 3, time: 2 }]).demands[0].shortfall
   }
   ```

   - **Right answer:** it's published, and a program can add it cleanly. SPEC.md asks for a package that others import, and this library passes `stet release`. A library that imports a trivial `must not panic` package in place of allot is published and added with no error.
   - **What happened:** "publish: FAILED" and "Nothing was written", with the same error at ordering.stet:25:33. Adding kitchen's folder to a program prints that error too, and exits with 3 and "NOT READY", though the program then releases and gives the right answer. It's the same if the library also calls `order_by`.

### What I tried
- **Long chains.** 300,000 runs of 3 to 12 periods, against the books of one call. They had every order, keys ranked again in each period, future deliveries, empty supplies dropped or kept, repeated closing times, periods with no `as_of`, and times near both ends of an Int. Every portion, total and `opened` agreed.
- **The sorts and the heap, which the proofs trust.** Sixteen shapes of times and ranks, at every length below 600 and around each power of two up to 262,144. Fourteen types of key, among them F32, u64, i128, Char, and NaNs inside nested lists and records. All came out in order.
- **Awkward keys.** A million that were all NaN, all the same, or alike for 200 bytes, and one huge key among small ones. Each took 2 s at most.
- **Other builds.** Smaller runs of the chains, sorts and keys with `--dev` and as JavaScript, and of the chains as Wasm. All agreed. A negative quantity or limit from JavaScript is refused.
- **Saving between periods.** Stock, demands, an order and a result read back from JSON unchanged, and an opened tub's count went on. A negative quantity or limit is refused.
- **Callers' own proofs.** A program proved its own claims from those of `zip` and `carry_over`, and released under `must not panic` and `must terminate`.

### For the owner to decide
None of these gives the caller any warning. README.md says not to do the first two.

1. **A demand that's entered late is served in a closed period.** A tub of 10 arrives at 1 and keeps for 3. A demand draws 4 at 5, and the books close at 7. The next period lists a demand for 2 at 1, and it's met at 1. The books now show draws at 1 and 5, which are further apart than the tub keeps.
2. **Ranks that are joined from two calls of `order_by` are accepted.** With the keys 10 and 20 from one call, and 99 from another, the supplies are drawn in the order 10, 99, 20.
3. **`carry_over` accepts another supply's outcome.** A sealed supply of 3, given the outcome of one that has 9 remaining, becomes an opened supply of 9.

`stet publish` of allot itself passes, but prints `malformed-claim` for ordering.stet:56, walk.stet:130 and walk.stet:153. It says that programs will therefore have to prove the claims that they rely on. The program above did that in a few seconds.
