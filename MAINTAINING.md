# Maintaining allot

## Checking a change
The gate is `stet prove --thorough`, and then `stet test --thorough --scripts`.

It leaves out the three scripts in slow/, which take several minutes together. Run each of them from this folder after you change the code or its proofs.

## What importers need of our code
Any program or library has to be able to use the package, and then be released or published. Its release proves again what it relies on, such as that our indexes are in range and our loops end, and it has less to go on than `stet prove` has here. So if you break one of these constraints, our own proofs can still pass. Only the scripts will tell you, and the gate doesn't run those in slow/.

1. **In generic code, don't use an index that takes a claim to prove.** A library can't use our claims for its own types of key, so one that says `must not panic` or `must terminate` couldn't be released. That's why `ranks_of` sorts each key along with its position, and leaves the indexing to `rank_runs`, which isn't generic.

   Held by test/library_no_panic_float_keys.sh. slow/library_text_and_record_keys.sh and slow/library_each_must_line.sh try more types of key.

2. **Don't index inside a sort's closure.** Such an index is only proved where the sort is called, so a library that never calls it couldn't be published. That's why `sort_positions` looks its keys up first.

   Held by test/library_no_must_line.sh.

3. **Have a `proved require` ask only for what keeps the code from panicking.** An importer has to prove it. If a claim needs more, make that the claim's condition, as `report` does with `tracks_expiry`, and `serve` and `draw` do with `was_ready` and `was_due`. If `report` required `tracks_expiry`, a program that says `must not panic` couldn't be released.

   Held by test/program_each_must_line.sh.

4. **Keep keys out of what `rank_runs` requires.** An importer would have to prove it for its own types of key, and facts about `<` are slow to prove, and too hard for some types. So the keys only come in afterwards, in the lemmas of proofs/ranks.stet.

   Held by test/program_unusual_keys.sh.

5. **Keep the terms of a `proved require` out of proofs/.** Importers can't use that folder, so publishing the package would print errors. Such terms go in preconditions.stet, unless rules.stet has them.

   Held by slow/publish_package.sh.

6. **Don't call our code from a spec function,** even a function as small as `is_lower`. An importer's proof would have to assume that the call returns, so a program that says `must not panic` couldn't be released.

   Held by test/program_each_must_line.sh.

7. **Keep the count in `has_each_position` an Int, and not a Size.** A Size has an upper limit, and importers can't assume a lemma that depends on one, as `none_arrives_sooner` then would. The count can also decide whether a library that says `must terminate` can be published. While the walk was one function, a Size meant that its loop couldn't be proved to end. Today's walk gets by with either, but nobody knows the prover's exact reason, so don't count on that.

   Held by slow/publish_package.sh for the lemma, and by test/library_must_terminate.sh for the library.

## The "Not proved" line
`stet prove` passes, but prints "Not proved, since this program doesn't build their code", with six lines of ordering.stet. Those are the invariants and proof steps in `ranks_of`.

"This program" is the demo, which never calls `order_by`. The same run proves those lines for the code that does call it, in test/large.stet and proved.stet, and fails if one of them is false. So nothing is missing. `stet prove ranks_of` lists the types of key that they're proved for.
