# Reviews

## 2027-01-08, of e24e9f6

**No bug found.**

### What I tried
All of it went through a separate program that adds the package.
- 20,000 random sheets, against a model in Python that I wrote from the tickets and README.md. They were thick with ties: repeated selectors and declarations, shorthands, comments, lone and empty selectors, contradictions and missing parents. I compared every rule, group and source, with caps of 1 to 3 and none, with and without repeats, and with the limit at the size and one below it. All agreed.
- The seven cases of "Leave out repeats", and hand-made rules and groups with no declarations or no selectors.
- 21 shapes of large input over `Text`, at a quarter of a million and a million. They included one huge rule, one huge list, a million levels of nesting, a deep block used twice, and keys that differ only in the middle. Time was about linear, and no call took much over 3 s. A selector with a million `&` under two parents was refused.
- A planted slip in the order of a rule's declarations, once repeats are out. The prover refuted it, at a step that `stet prove` lists as "not proved, since this program doesn't build their code". So that step is checked.

### Gaps for the owner to decide
The first three are in README.md already, and look deliberate.
1. **A comment can go with a repeated selector.** Take `a { /* keep */; color: red } a { /* keep */; color: red }`, and leave out repeats. Flattened, it keeps both comments, from blocks 1 and 2. Grouped, it gives `a { /* keep */; color: red }`, all from block 2, and nothing names block 1. The group has its one comment as before, but the ticket says that a comment "always stays, however often it's there". Is one enough?
2. **The limit doesn't bound memory, and it can be worse than README.md's 3 GB.** One part of 50 KB, around 15 nested `&&` blocks, has a size of 65,552. Under a limit of 100,000, `flatten` took 4.7 GB. You've settled that the limit counts values, so this only matters to someone who takes 3 GB as the worst case.
3. **A parent inside a negation.** `a, b { :not(&) { color: red } }` groups as `:not(a), :not(b)`, which matches an element that's only `a`. You asked for just a warning.
4. **A limit that's out of range panics at the call.** A limit is a `Size`, so an Int from outside that's -1, or the largest Int for "no limit", stops the caller with "not a valid Size". The largest Int is also what `expanded_size` returns for blocks that are too large to count. README.md warns of this for the cap, and didn't for the limit.

## 2027-01-08, of b0cd06e

**No bug found.** This review looked where the one above didn't.

### What I tried
All of it went through separate programs that add the package.
- **Chains of calls.** 5,000 random sheets and 5,000 lists of rules that were built directly, against a model in Python. They went through `expand`, `merge`, `group_rules`, `rule.sources()` and both calls for repeats, also twice, and with repeats left out first. All agreed.
- **An engine more like a browser,** which skips values that it doesn't know, and ranks by importance and specificity. On those inputs, merging, grouping and leaving out repeats changed no winner or source.
- **Other types and targets.** The same inputs gave the same answers over 13 more types, such as optionals, i128, recursive variants, `Frozen`, lists of empty texts, and text with NUL or accents. So did builds for JavaScript and Wasm, over Int.
- **Releases of 14 awkward importers.** They had `()` for every type, a generic, borrowing or `unique` dialect, one that calls the package itself, declarations with a NaN and a stored function, or `must not panic`. All released and answered rightly. The demo from before groups still passes its test.
- **Ten more shapes of a million rules,** with keys meant to collide, such as permutations and multiples of 2^40. Time was about linear, and under 2 s for each chain. Eight tasks that grouped the same blocks at once agreed, and blocks nested 100,000 deep worked in JavaScript and Wasm.

### Gaps for the owner to decide
The first three follow from the tickets or README.md, and look deliberate.
1. **A comment that directs a tool can end up on something else.** Without repeats, `a { /* @noflip */; float: left; margin-left: 0; float: left }` gives `a { /* @noflip */; margin-left: 0; float: left }`, so the comment now comes before the margin. And `a { /* off */; x: 1 } b { y: 1 } a { /* on */ }` flattens with both comments ahead of `b`, which was between them. Should README.md say to run such tools first?
2. **Declarations that add up lose their repeats too.** Without repeats, the route `api { rewrite: strip; rewrite: prefix; rewrite: strip }` gives `api { rewrite: prefix; rewrite: strip }`. README.md assumes one winner for each property, but only warns of engines that pick a whole rule, and not of those that run every declaration.
3. **An engine that picks one whole route would miss a setting.** `api { auth: on; cache: 1; v1 { cache: 2 } cache: 3 }` ends in `api { cache: 3 }`, with no `auth`. README.md warns of it, but also offers the package for routing tables.
4. **A very deep value stops `group` in JavaScript or Wasm.** One declaration that's an expression nested 10,000 deep panics with "Depth" in JavaScript, and one nested 100,000 deep does in Wasm. `flatten` takes both, and a native build groups one that's a million deep. It only matters if you parse untrusted values with no limit on their depth.
