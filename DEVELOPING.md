# Working on the package

README.md says what the package does, and NOTES.md has the rules that must always hold.

## From edges to levels

The rankings are in peckingorder.stet, and each takes these steps. Files without a folder in steps 2 to 7 are in solver/.

1. **Number the nodes.** numbering.stet refuses bad input, gives each node a number, and turns the entries and the limit into a range of levels for each.
2. **Make it a circulation problem.** agony.stet makes a *link* for each edge, whose capacity is the edge's weight. It adds a node, the *ground*, and ties the others to it by *unbreakable* links if a ceiling needs that. duality.stet defines the problem, and proves that levels which agree with a circulation can't be beaten.
3. **Split it.** circulation.stet runs steps 3 to 6. Flow only goes around inside a strong component, so split.stet and components.stet set the other links aside.
4. **Draft a solution.** A *draft* is any flows and levels. drafts.stet makes the first by lowering the nodes from a flat *base* until they keep their ceilings.
5. **Improve the draft until it's a solution.** primal_dual.stet does that in phases, with residual.stet and routing.stet. scaling.stet decides what it's given:
   - If some capacities are large, it tries a few rounds on the exact ones. If those aren't enough, it goes in stages from coarse capacities to the exact ones. Small capacities need just one stage.
   - If ceilings make the first stage slow, drafts.stet starts it again from a better base.
6. **Settle the ties.** lowest.stet finds the lowest levels that agree with the flows, and agony.stet adds the floors back.
7. **Do what else was asked.** highest.stet finds the highest levels that agree with the same flows, and ends.stet lines up the ends.
8. **Answer.** answering.stet gives the levels back to the caller's nodes, and lists the offenders.

The drafts and the coarse stages only affect the time, since the last stage is proved to turn any draft into a solution.

## Where the rules are

| Place | What's there |
|-|-|
| peckingorder.stet | The claims about a single call. |
| proved.stet | The claims that compare calls, and the calls that have everything proved for Int and Text nodes. |
| rules/ | The terms that the claims are written in, by subject. Users' claims name the `pub` ones. |
| proofs/, solver/proofs/ | The longer proofs. Stet writes proofs/found/, which is committed. |

## Editing a proof

A program that imports the package proves parts of it again when it's released, and more strictly. So a change can pass `stet prove` here and still stop a user's release. **`stet prove` doesn't check the rules below,** and `stet prove --prune` can delete a step that only an importer needs.

*Ordinary code* is a function that the prover has to follow like any code that runs. That includes `Int.max_value()`, a list's `max()`, a Map's `size`, and each of our own that isn't a `spec fn`, however short. It doesn't include what's built into the prover, such as a list's `size`, `get` and `sum`, or `max(a, b)`.

1. **A `proved require` mustn't call ordinary code,** even by way of a spec function. An importer's release would have to assume that the code returns, which `must not panic` doesn't allow. Use one of these instead:
   - a field, or a constant such as `max_int`
   - a spec function that says what the code does, such as `spec_count` for `count`
   - a plain `require`, which may call anything. The function's `claim never panics` proves that it holds.
2. **A list that only a proof holds mustn't be passed to ordinary code,** since its items needn't fit in an Int. That's why `agony.top_of` doesn't call `max()`. A claim may pass it a list that the code itself holds, as `is_safe_start` does.

After any change to a clause, a spec function or a proof step, run these scripts from this folder, or as part of `stet test --scripts`. Each releases programs that import the package.

| Script | What its program does |
|-|-|
| test/importer_no_panic.sh | It says `must not panic`. This is the check of rule 1. All four check rule 2. |
| test/importer_claims.sh | It claims the main rules of its own calls. One with a false claim has to be refused. |
| test/importer_every_claim.sh | It copies every claim of the rankings. slow/each_claim.sh tries those one at a time. |
| test/importer_any_node.sh | Its nodes are records, tuples and trees. |

## Tests

A change has to pass `stet prove --thorough`, and then `stet test --thorough --scripts`.

| Place | What's there |
|-|-|
| NAME.tests | The tests of the module beside it. |
| test/rankings/ | More tests of the public calls, with the slow methods that they're compared with. Those share no code with the solver or with rules/, so that one slip can't change both. |
| test/ itself | The scripts that `--scripts` runs, for what needs a built program or a release. |
| test/support/ | What the scripts share. |
| perf_tests/ | The programs that test/speed.sh and test/memory.sh build. Each one in its speed/ fails if a ranking is too slow. |
| slow/ | Scripts that take minutes, which `--scripts` leaves out. Run them from this folder after a change to the solver or a proof. |
| bench/ | The benchmark. Build it with `stet build bench/main.stet`, and run tmp/main. |
