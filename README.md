# unnest

A Stet package that expands nested blocks of selectors, conditions and declarations into a flat list of rules, in which later rules win. It works on your own types, so it suits style sheets, routing tables and the like. Parsing and printing are up to you. If your engine accepts lists of selectors, it can give you [groups](#groups) instead.

    a, b {                          a { color: red; gap: 0 }
      color: red                    b { color: red; gap: 0 }
      &:hover when screen {   =>    when screen: a:hover { color: blue }
        color: blue                 when screen: b:hover { color: blue }
      }
      gap: 0
    }

## Using it

Add this folder to your project with `stet add DIR local/unnest`. Then describe your types with a `Dialect`, and call `flatten`:

```stet
import local/unnest { Block, Dialect }

data Style { property: Text, value: Text }
data Css {}

Css is Dialect {
  Part = Text
  Condition = Text
  Declaration = Style
  Property = Text
  Source = Int  // A line number.

  // A shorthand has to list all that it sets, or it could be moved past one of them.
  fn properties(self, style: Style) -> List<Text> {
    if style.property == "gap" { ["row-gap", "column-gap"] } else { [style.property] }
  }

  fn joiner(self) -> List<Text> { [" "] }

  fn is_contradictory(self, conditions: [Text], _selector: [Text]) -> Bool {
    conditions.has("screen") and conditions.has("print")
  }
}

fn main() {
  hover = Block<Css> {
    source: 3,
    selectors: [[:parent, :part(":hover")]],
    conditions: [["screen"]],
    items: [:declaration(Style { property: "color", value: "blue" })],
  }

  links = Block<Css> {
    source: 1,
    selectors: [[:part("a")], [:part("b")]],
    items: [
      :declaration(Style { property: "color", value: "red" }),
      :block(hover),
      :declaration(Style { property: "gap", value: "0" }),
    ],
  }

  for rule in unnest.flatten(Css {}, [links], limit: 100_000) {
    styles = rule.declarations.map(each => "{each.declaration.property}: {each.declaration.value}")
    prefix = if rule.conditions.is_empty() { "" } else { "when {rule.conditions.join(" and ")}: " }
    Console.print("{prefix}{rule.selector.join("")} \{ {styles.join("; ")} }")
  }
}
```

That prints the four rules above. [demo/main.stet](demo/main.stet) does the same for a server's routes, and shows each rule's source.

| Call | What it does |
|-|-|
| `flatten(dialect, blocks, limit)` | Expands, and then merges. |
| `expand(dialect, blocks, limit)` | Only expands. |
| `merge(dialect, rules)` | Only merges. |
| `group(dialect, blocks, limit, cap)` | Expands, and then groups. The cap is optional. |
| `group_rules(dialect, rules, cap)` | Only groups. |
| `rules_without_repeats(dialect, rules)` | Leaves [repeats](#leaving-out-repeats) out of each rule. |
| `groups_without_repeats(dialect, groups)` | Leaves them out of each group. |
| `expanded_size(dialect, blocks)` | Returns the least limit that allows these blocks, without expanding them. |
| `rule.sources()` | Lists the blocks that a rule came from. Each of its declarations also has its own `source`. |

These all assume that your engine picks a winner for each property. One that picks a single whole rule would miss declarations, even after `expand`, since a block's own are split into separate rules around a nested block.

An expansion fails with `TooLarge { size, limit }` if it's over the limit, and with `NoParent { source }` if a selector refers to a parent that it doesn't have.

## What it does

- **Selectors.** A flat rule has one selector. Each `:parent` picks an alternative for itself, so `a, b { & + & {…} }` makes four rules. A nested selector with no `:parent` goes after its parent and the dialect's `joiner`, which is empty by default. So does an empty one. A block with no selectors keeps its parent's, and outside every selector, a rule's selector is empty.
- **A parent inside a negation** is multiplied out like any other, so beware: `a, b { :not(&) {…} }` gives `:not(a)` and `:not(b)`, which isn't "neither a nor b". An element that's only `a` matches the second. For neither, write `:not(a):not(b)` yourself.
- **Conditions.** A block's `[[p, q], [r]]` means "p and q, or else r", and an empty list among them always holds. A flat rule has one list, all of which must hold, with the outermost first and repeats left out. It's dropped if `is_contradictory` says so of that list and its selector.
- **Order.** Declarations that follow a nested block start a new rule, after that block's rules.
- **Merging.** A rule moves up into the nearest earlier one with the same selector and the same conditions in the same order, unless a rule between them sets a property that would move. Overridden declarations are kept, since they may be fallbacks. One that sets no property, such as a comment, moves with its rule and is in nothing's way.
- **Size.** Each rule counts 1, plus 1 for each of its conditions, selector parts and declarations, before anything is dropped or merged, and before repeated conditions are left out. A block with no declarations of its own counts as if it made empty rules. Blocks can nest to any depth, but each level counts, so 300 nested selectors with a joiner have a size of about 90,000.
- **Cost.** Counting, and so refusing, is linear in the input. The rest is linear in the size, apart from your dialect's functions and values. A million small rules have a size of 4 million, and take about half a second and 350 MB.
- **Long values.** The limit counts values and not their bytes, and each rule gets its own copies. So with the example's dialect and limit, one part of 50 KB can be multiplied to 3 GB. If you don't trust the input, limit the length of each part, condition, declaration and source as you parse it, or keep them in a `Frozen`, whose copies share one value. Merging still reads every part and condition in full.

## Groups

A group has one list of conditions, one or more selectors, and declarations. It applies when its conditions hold and any of its selectors matches, and later groups win. To get groups, add a line for `Grouping` to your dialect:

```stet
import local/unnest { Block, Dialect, Grouping }

data Style { property: Text, value: Text }
data Css {}

Css is Dialect {
  Part = Text
  Condition = Text
  Declaration = Style
  Property = Text
  Source = Int

  fn properties(self, style: Style) -> List<Text> { [style.property] }
  fn is_contradictory(self, _conditions: [Text], _selector: [Text]) -> Bool { false }
}

// If no selector has to stand alone, `Css is Grouping {}` is enough.
Css is Grouping {
  // A browser throws away a whole list for one selector that it doesn't know.
  fn stands_alone(self, selector: [Text]) -> Bool { selector.any(part => part.starts_with("::-")) }
}

fn red(source: Int, names: [Text]) -> Block<Css> {
  Block {
    source,
    selectors: names.map(name => [:part(name)]),
    items: [:declaration(Style { property: "color", value: "red" })],
  }
}

fn main() {
  blocks = [red(1, ["a", "b"]), red(2, ["c", "::-moz-selection"])]
  for group in unnest.group(Css {}, blocks, limit: 100_000, cap: 4096) {
    selectors = group.selectors.map(selector => selector.join(""))
    styles = group.declarations.map(each => {
      "{each.declaration.property}: {each.declaration.value} from {each.sources}"
    })

    Console.print("{selectors.join(", ")} \{ {styles.join("; ")} }")
  }
}
```

That prints:

    a, b, c { color: red from [1, 1, 2] }
    ::-moz-selection { color: red from [2] }

Groups are made in two steps. From blocks, they start with what `expand` returns, so the size, the limit and both refusals are those of `flatten`.

1. **Share.** In order, each rule adds its selector to the end of the nearest earlier group that has the same conditions and the same declarations, each in the same order, whatever their sources. It starts a new group instead if there's none, if that one is full, or if a later group sets a property that the rule sets. A selector that's already listed is listed again.
2. **Merge.** Then groups that have the same conditions and the same selectors, each in the same order, merge as rules do.

- **Sources.** A declaration's `sources[i]` is its block for the group's `selectors[i]`. Where several selectors match, the last one's is the source that wins.
- **Lone selectors.** The empty selector always stands alone, and so does any that your `stands_alone` picks. Its rule starts a new group, which no later rule joins or counts as its nearest. That group still merges.
- **The cap** is the most selectors that a group may have, counting repeats. By default there's none. A `Cap` can't be below 1: such a literal doesn't build, and any other such Int panics. So check a number from outside first, as in `cap = Cap.of(n) else fail …`. With a cap of 1, the groups are the rules that `flatten` gives.
- **Declarations are compared by value,** so to be grouped they have to be a `Key`. A float isn't one, so keep its text or its bits. Leaving out repeats asks the same, and the other calls don't.
- **Rules that you already have** group best if they haven't been merged, since merging makes the rules of one block differ.
- **Cost.** It's linear in the size, and reads every declaration in full. A million small rules take a fifth of a second if they make one group, and about a second and 800 MB if they make a million.

## Leaving out repeats

Flattening and grouping keep everything, so they can give `a { color: red; color: red }` or `a, b, b, c { color: red }`. To have each thing said once, pass what they return to one more call:

    rules = unnest.rules_without_repeats(Css {}, unnest.flatten(Css {}, blocks, limit))
    groups = unnest.groups_without_repeats(Css {}, unnest.group(Css {}, blocks, limit))

- **A rule or group then has each declaration once, and a group lists each selector once.** Declarations are compared by value, whatever their sources, so fallbacks stay. They have to be a `Key`, but your dialect needs no line for `Grouping`. A declaration that sets nothing, such as a comment, stays however often it's there.
- **The last copy stays,** in its own place, so that the same declaration wins, from the same source. `color: red; color: blue; color: red` becomes `color: blue; color: red`, and `a, b, a` becomes `b, a`.
- **Sources.** What stays keeps its own, and `sources[i]` is still for `selectors[i]`. Those of earlier copies go with them, so a block that only gave an earlier copy is no longer named. That's also so for a comment's source under an earlier copy of a selector.
- **Each rule or group is taken by itself.** None is added, removed, merged or moved, even if two are now alike. The size, the limit and the cap have already counted the repeats.
- **A group that you built or changed** fails with `WrongSources` unless each declaration has just one source for each selector.
- **Cost.** It's linear. A million declarations or selectors take about a tenth of a second.

## What's proved

These hold for any dialect whose functions return. [meaning.stet](meaning.stet) says what nested blocks stand for, in definitions that share no code with the package. The promises about what wins are in [proved.stet](proved.stet).

Flattening:

- **`expand` returns exactly the rules that the blocks stand for.** Each declaration gets every combination of the selectors and conditions around it and no other, in its written order, with the source of its block. A combination is dropped if your dialect calls it contradictory, and only then.
- **The last declaration that applies wins.** Whichever conditions hold and selectors match, the flat rules give a property to the same declaration as reading the nested blocks does.
- **Merging never changes what wins.** For each property, the declarations that set it stay in the same order, with the same conditions, selectors and sources.
- **Merging loses nothing.** Each selector, under each list of conditions, keeps the same declarations in the same order, even those that set no property.
- **Rules merge when they can.** Two with the same selector and conditions are only left apart if a rule between them sets a property of the later one.
- **`rule.sources()` lists each of a rule's sources once.**

The limit:

- **`expanded_size` is the size of the blocks as they were written,** or the largest Int if that doesn't fit.
- **You never get more than the limit,** and no rule is built until the size is known to be within it. Groups would fit even if each were written out as a rule for each selector. The limit counts values, so this doesn't bound memory.
- **`expand`, `flatten` and `group` have just two refusals.** If a selector refers to a parent that it doesn't have, you get `NoParent`, for the first such block. Otherwise you get `TooLarge` exactly when the size is over the limit.

Groups and repeats:

- **Grouping never changes what wins.** Whichever conditions hold and selectors match, groups give a property to the same declaration, from the same source, as the flat rules or the nested blocks that they were made from.
- **Grouping loses and adds nothing.** Each selector, under each list of conditions, has each declaration from each source as many times as it did.
- **A group has at least one selector and no more than the cap.** A lone selector is never listed with another, and each declaration has a source for each selector.
- **Leaving out repeats never changes what wins,** or the source that it wins from.
- **Leaving out repeats leaves none, and takes nothing else.** Each rule or group keeps its place and its conditions, and has just the selectors and declarations that it had, once each. One with no repeats is unchanged.
- **A comment stays in its rule or group as often as it was there,** as does anything else that sets nothing. But two blocks may already share one comment in a group: `a { /* note */ } a { /* note */ }` groups as `a, a { /* note */ }`, which becomes `a { /* note */ }`.
- **What's left has a true source,** which is a block that gave that declaration to that selector. You get `WrongSources` exactly when a group's declaration doesn't have one source for each selector.

Throughout, **the package's own code ends,** and has no index out of range and no overflow. Your own call panics if it passes a cap below 1, or a limit that isn't a `Size` (0 to 2^56).

Where the proofs stop:

- **They trust your dialect.** `properties` has to list all that a declaration sets, and `is_contradictory` mustn't rule out something that can apply. [demo/proved.stet](demo/proved.stet) shows how to prove that of an `is_contradictory`.
- **The order of fallbacks is only proved for flattening.** After grouping or leaving out repeats, the winner is proved, but the order of the declarations that it overrides is only tested.
- **What `:parent` means is only defined once,** in meaning.stet. proved.stet would catch a slip there about order, conditions or dropping, but not about how parents are substituted.

## What's only tested

- That meaning.stet says what this page does. Examples cover each point above, and generated blocks and dialects are compared with plain models that are written apart from it.
- The order of merged rules that don't compete for a property, the order of `rule.sources()`, and the failures' messages.
- That groups are just those that the two steps give, and so that any sharing or merging of them happens at all. Examples cover each point, and generated rules and blocks are compared with a plain model.
- That a declaration which you wrote once comes out of `group` at most once for each combination of the conditions around it, unless a lone selector or the cap splits its group. Also that a cap of 1 gives the rules of `flatten`.
- The order of what's left once repeats are out, and which copy's source it has, where neither decides a winner. Examples and a plain model cover both.
- Time and depth. test/large.stet flattens and groups a million rules, leaves the repeats out of a million declarations or selectors, and runs blocks that are nested 200,000 deep. Their memory was only measured by hand, and a limit that's too generous can still use it up.
- That counting and refusing take little memory, and that shorthands and `Frozen` values aren't multiplied (tests/memory.tests).
- That a program which adds the package is told of no unproved guard or loop, and can be released (test/importer.sh). That release repeats a few seconds of the package's proofs, for your types.

No rule rests on a check at run time.
