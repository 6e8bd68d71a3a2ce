# Keeping a user's release working
When a user releases a program, Stet proves this package's guards again for their type of item. It also proves each `proved require`, and the claims that any of those rely on. Their type may be recursive, and its `==` may panic or never end. None of that may stop their release.

**`stet prove` can pass here while every user's release fails.** Only a real release shows it, so run the checks below after any change to a claim.

## Rules for claims
1. **Don't call ordinary code that may overflow.** If a `proved require` calls `piece.end()`, the package's own proofs pass, but a user's release reports unproved guards all over the package, and doesn't name that line. Arithmetic in a claim or a `spec fn` is exact, so every claim and proof here uses `piece.exact_end()`, and writes a fragment's end as `start + items.size`. A plain `require` is code, and can call `end`.
2. **Keep `proved require` out of the code that lists conflicts.** Every release would have to prove it, and so the whole of the proof about conflicts, which the prover doesn't find for every `==`. That's why `Piece.add_differences`, and `add_stretch`, which it calls, say `claim if CONDITION { … }` instead. A caller has to prove the condition to use the claim, so nothing is lost, and a release only proves the claims about conflicts if the user's own claims rely on them. For the same reason, `add` claims `has_conflicts` apart from its other rules.
3. **Go by what `agree` answers, and never by an item's `==`.** A proof that mentions `==` depends on the user's test. So `differ` means that `agree` returns false, and `runs_agree` asks `agree` about each item in place of comparing two slices. `agree` has no claim of its own, since that couldn't be proved of a recursive type. proofs/differing.stet has one for each type that's proved here.
4. **Keep the invariant in `runs_agree`.** The prover finds it unaided for the types here, but may not for a harder one. Its comment stops `stet prove --prune` from removing it.

## The checks
Run these from the package's folder.

| Command | What it releases | When it runs |
|-|-|-|
| `stet test --scripts` | names.stet, whose items ignore case, and recursive.stet | In the gate |
| `slow/release_any_item.sh` | A program for each of 19 hard types of item, with claims that rely on the package's | By hand, since it takes several minutes |
| `importers/release.sh PROGRAM…` | Any program that you give it | By hand |

release.sh adds the package to an empty project, as a user would, and releases and runs each program there. any_item.sh writes the 19 programs, so add a new type of item there. The scripts in test/ and slow/ only start these two.
