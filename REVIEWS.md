# Reviews

## 2027-01-08, of e24e9f6

**No bug found.**

### What I tried
All of it went through a separate program that adds the package.
- 20,000 random sheets, against a model in Python that I wrote from the tickets and README.md. They were thick with ties: repeated selectors and declarations, shorthands, comments, lone and empty selectors, contradictions and missing parents. I compared every rule, group and source, with caps of 1 to 3 and none, with and without repeats, and with the limit at the size and one below it. All agreed.
- The seven cases of "Leave out repeats", and hand-made rules and groups with no declarations or no selectors.
- 21 shapes of large input over `Text`, at a quarter of a million and a million. They included one huge rule, one huge list, a million levels of nesting, a deep block used twice, and keys that differ only in the middle. Time was about linear, and no call took much over 3 s. A selector with a million `&` under two parents was refused.
- A planted slip in the order of a rule's declarations, once repeats are out. The prover refuted it, at a step that `stet prove` lists as "not proved, since this program doesn't build their code". So that step is checked.

### Gaps for the owner to decide
The first three are in README.md already, and look deliberate.
1. **A comment can go with a repeated selector.** Take `a { /* keep */; color: red } a { /* keep */; color: red }`, and leave out repeats. Flattened, it keeps both comments, from blocks 1 and 2. Grouped, it gives `a { /* keep */; color: red }`, all from block 2, and nothing names block 1. The group has its one comment as before, but the ticket says that a comment "always stays, however often it's there". Is one enough?
2. **The limit doesn't bound memory, and it can be worse than README.md's 3 GB.** One part of 50 KB, around 15 nested `&&` blocks, has a size of 65,552. Under a limit of 100,000, `flatten` took 4.7 GB. You've settled that the limit counts values, so this only matters to someone who takes 3 GB as the worst case.
3. **A parent inside a negation.** `a, b { :not(&) { color: red } }` groups as `:not(a), :not(b)`, which matches an element that's only `a`. You asked for just a warning.
4. **A limit that's out of range panics at the call.** A limit is a `Size`, so an Int from outside that's -1, or the largest Int for "no limit", stops the caller with "not a valid Size". The largest Int is also what `expanded_size` returns for blocks that are too large to count. README.md warns of this for the cap, and didn't for the limit.
