# unnest

People like to write rules nested inside one another, but an engine wants a flat list in which later rules win. This Stet package turns the first into the second, and keeps the same declarations winning. It works on your own types, so it suits style sheets, routing tables and the like. Parsing and printing are up to you.

    a, b {                          a { color: red; gap: 0 }
      color: red                    b { color: red; gap: 0 }
      &:hover when screen {   =>    when screen: a:hover { color: blue }
        color: blue                 when screen: b:hover { color: blue }
      }
      gap: 0
    }

Read the [warnings](#warnings) before you rely on it. After them come [what's proved](#whats-proved), [what's only tested](#whats-only-tested) and [the details](#details).

## Flattening blocks

You describe your types with a `Dialect`, and then call `flatten` with a limit on the size of the result. To try it, make a project and add this folder, whose path is DIR here:

    stet new . tool empty
    stet add DIR local/unnest

Then save this program as src/main.stet, and start it with `stet run`. The other two examples run in the same way.

```stet
import local/unnest { Block, Dialect }

data Style { property: Text, value: Text }
data Css {}

Css is Dialect {
  Part = Text
  Condition = Text
  Declaration = Style
  Property = Text
  Source = Int  // A line number.

  // A shorthand has to list all that it sets, or it could be moved past one of them.
  fn properties(self, style: Style) -> List<Text> {
    if style.property == "gap" { ["row-gap", "column-gap"] } else { [style.property] }
  }

  fn joiner(self) -> List<Text> { [" "] }

  fn is_contradictory(self, conditions: [Text], _selector: [Text]) -> Bool {
    conditions.has("screen") and conditions.has("print")
  }
}

fn main() {
  hover = Block<Css> {
    source: 3,
    selectors: [[:parent, :part(":hover")]],
    conditions: [["screen"]],
    items: [:declaration(Style { property: "color", value: "blue" })],
  }

  links = Block<Css> {
    source: 1,
    selectors: [[:part("a")], [:part("b")]],
    items: [
      :declaration(Style { property: "color", value: "red" }),
      :block(hover),
      :declaration(Style { property: "gap", value: "0" }),
    ],
  }

  for rule in unnest.flatten(Css {}, [links], limit: 100_000) {
    styles = rule.declarations.map(each => "{each.declaration.property}: {each.declaration.value}")
    prefix = if rule.conditions.is_empty() { "" } else { "when {rule.conditions.join(" and ")}: " }
    Console.print("{prefix}{rule.selector.join("")} \{ {styles.join("; ")} }")
  }
}
```

That prints:

    a { color: red; gap: 0 }
    b { color: red; gap: 0 }
    when screen: a:hover { color: blue }
    when screen: b:hover { color: blue }

The call fails with `TooLarge { size, limit }` if the expansion is over the limit, and with `NoParent { source }` if a selector refers to a parent that it doesn't have. [demo/main.stet](demo/main.stet) flattens a server's routes, and shows each rule's source.

## Grouping selectors

If your engine accepts lists of selectors, call `group` instead. A group has one list of conditions, one or more selectors, and declarations. It applies when its conditions hold and any of its selectors matches, and later groups win. Your dialect needs a line for `Grouping`:

```stet
import local/unnest { Block, Dialect, Grouping }

data Style { property: Text, value: Text }
data Css {}

Css is Dialect {
  Part = Text
  Condition = Text
  Declaration = Style
  Property = Text
  Source = Int

  fn properties(self, style: Style) -> List<Text> { [style.property] }
  fn is_contradictory(self, _conditions: [Text], _selector: [Text]) -> Bool { false }
}

// If no selector has to stand alone, `Css is Grouping {}` is enough.
Css is Grouping {
  // A browser throws away a whole list for one selector that it doesn't know.
  fn stands_alone(self, selector: [Text]) -> Bool { selector.any(part => part.starts_with("::-")) }
}

fn red(source: Int, names: [Text]) -> Block<Css> {
  Block {
    source,
    selectors: names.map(name => [:part(name)]),
    items: [:declaration(Style { property: "color", value: "red" })],
  }
}

fn main() {
  blocks = [red(1, ["a", "b"]), red(2, ["c", "::-moz-selection"])]
  for group in unnest.group(Css {}, blocks, limit: 100_000, cap: 4096) {
    selectors = group.selectors.map(selector => selector.join(""))
    styles = group.declarations.map(each => {
      "{each.declaration.property}: {each.declaration.value} from {each.sources}"
    })

    Console.print("{selectors.join(", ")} \{ {styles.join("; ")} }")
  }
}
```

That prints:

    a, b, c { color: red from [1, 1, 2] }
    ::-moz-selection { color: red from [2] }

## Leaving out repeats

Flattening and grouping keep everything, so they can give `a { color: red; color: red }` or `a, b, a { color: red }`. To have each thing said once, pass what they return to one more call:

```stet
import local/unnest { Block, Dialect, Grouping }

data Css {}

Css is Dialect {
  Part = Text
  Condition = Text
  Declaration = Text  // Such as "color: red".
  Property = Text
  Source = Int

  fn properties(self, declaration: Text) -> List<Text> { [declaration.cut(':').0] }
  fn is_contradictory(self, _conditions: [Text], _selector: [Text]) -> Bool { false }
}

Css is Grouping {}

fn main() {
  // a, b, a { color: red; gap: 0; color: red }
  block = Block<Css> {
    source: 1,
    selectors: [[:part("a")], [:part("b")], [:part("a")]],
    items: [:declaration("color: red"), :declaration("gap: 0"), :declaration("color: red")],
  }

  rules = unnest.flatten(Css {}, [block], limit: 100_000)
  for rule in unnest.rules_without_repeats(Css {}, rules) {
    styles = rule.declarations.map(each => each.declaration)
    Console.print("rule: {rule.selector.join("")} \{ {styles.join("; ")} }")
  }

  groups = unnest.group(Css {}, [block], limit: 100_000)
  for group in unnest.groups_without_repeats(Css {}, groups) {
    selectors = group.selectors.map(selector => selector.join(""))
    styles = group.declarations.map(each => each.declaration)
    Console.print("group: {selectors.join(", ")} \{ {styles.join("; ")} }")
  }
}
```

It's the last copy that stays, so that prints:

    rule: a { gap: 0; color: red }
    rule: b { gap: 0; color: red }
    rule: a { gap: 0; color: red }
    group: b, a { gap: 0; color: red }

There are still two rules for `a`, since `b` sets the same properties between them, and each rule is taken by itself.

## Warnings

### Your engine and your tools

- **Your engine has to pick a winner for each property.** One that picks a single whole rule or route would miss declarations, even after `expand`, since a block's own are split into separate rules around a nested block.
- **If your engine runs every declaration, don't leave out repeats,** since a step would be lost. A route's `rewrite: strip; rewrite: prefix; rewrite: strip` would become `rewrite: prefix; rewrite: strip`.
- **Run tools that comments direct, such as `/* @noflip */`, first.** Merging, grouping and leaving out repeats can change what a comment stands next to. Without repeats, `/* @noflip */; float: left; gap: 0; float: left` becomes `/* @noflip */; gap: 0; float: left`.
- **A comment or a source can go with a repeat.** `a { /* note */ } a { /* note */ }` groups as `a, a { /* note */ }`, which becomes `a { /* note */ }` without repeats. A block that only gave an earlier copy of something is then no longer named.

### Your dialect and your blocks

- **The package trusts your dialect.** `properties` has to list all that a declaration sets, or a shorthand could be moved past one of them. `is_contradictory` mustn't rule out something that can apply, or its rule is dropped.
- **A parent inside a negation is multiplied out like any other.** So `a, b { :not(&) {…} }` gives `:not(a)` and `:not(b)`, which isn't "neither a nor b". An element that's only `a` matches the second. For neither, write `:not(a):not(b)` yourself.

### Input that you don't trust

- **The limit doesn't bound memory.** It counts values and not their bytes, and each rule gets its own copies. Under a limit of 100,000, one part of 50 KB around 15 nested `&&` blocks took nearly 5 GB, and that may not be the worst case. Limit the length of each part, condition, declaration and source as you parse it, or keep them in a `Frozen`, whose copies share one value. Merging still reads every part and condition in full. Even with short values, a limit that's too generous can use up memory.
- **Limit the depth of untrusted values as you parse them.** Grouping compares declarations, as does leaving out repeats. In JavaScript, comparing two that are nested 10,000 deep stops the program.
- **A cap or a limit that's out of range panics at your call.** A `Cap` is at least 1, and a limit is a `Size`, from 0 to 2^56, so the largest Int can't stand for "no limit". A literal that's out of range doesn't build. Check any other number first, as in `cap = Cap.of(n) else fail …`.

## What's proved

The compiler proves these promises for every input, and for any dialect whose functions return. No rule rests on a check at run time. Throughout, **the package's own code ends,** and has no index out of range and no overflow.

[meaning.stet](meaning.stet) says what nested blocks stand for, in definitions that share no code with the package. The promises about what wins are in [proved.stet](proved.stet). The others are in [unnest.stet](unnest.stet), and [definitions/](definitions) has the terms that they use.

### Flattening

- **`expand` returns exactly the rules that the blocks stand for.** Each declaration gets every combination of the selectors and conditions around it and no other, in its written order, with the source of its block. A combination is dropped if your dialect calls it contradictory, and only then.
- **The last declaration that applies wins.** Whichever conditions hold and selectors match, the flat rules give a property to the same declaration as reading the nested blocks does.
- **Merging never changes what wins.** For each property, the declarations that set it stay in the same order, with the same conditions, selectors and sources.
- **Merging loses nothing.** Each selector, under each list of conditions, keeps the same declarations in the same order, even those that set no property.
- **Rules merge when they can.** Two with the same selector and conditions are only left apart if a rule between them sets a property of the later one.
- **`rule.sources()` lists each of a rule's sources once.**

### The limit

- **`expanded_size` is the size of the blocks as they were written,** or the largest Int if that doesn't fit.
- **You never get more than the limit,** and no rule is built until the size is known to be within it. Groups would fit even if each were written out as a rule for each selector. The limit counts values, so this doesn't bound memory.
- **`expand`, `flatten` and `group` have just two refusals.** If a selector refers to a parent that it doesn't have, you get `NoParent`, for the first such block. Otherwise you get `TooLarge` exactly when the size is over the limit.

### Groups and repeats

- **Grouping never changes what wins.** Whichever conditions hold and selectors match, groups give a property to the same declaration, from the same source, as the flat rules or the nested blocks that they were made from.
- **Grouping loses and adds nothing.** Each selector, under each list of conditions, has each declaration from each source as many times as it did.
- **A group has at least one selector and no more than the cap.** A lone selector is never listed with another, and each declaration has a source for each selector.
- **Leaving out repeats never changes what wins,** or the source that it wins from.
- **Leaving out repeats leaves none, and takes nothing else.** Each rule or group keeps its place and its conditions, and has just the selectors and declarations that it had, once each. One with no repeats is unchanged.
- **A comment stays in its rule or group as often as it was there,** as does anything else that sets nothing. Two blocks may already share one comment in a group, as the [warnings](#warnings) show.
- **What's left has a true source,** which is a block that gave that declaration to that selector. You get `WrongSources` exactly when a group's declaration doesn't have one source for each selector.

### Where the proofs stop

- **They trust your dialect.** They take its word for what a declaration sets and what's contradictory. [demo/proved.stet](demo/proved.stet) proves that the demo's `is_contradictory` never rules out something that can apply. Your own program can't copy that proof as it stands, since proved.stet is private to the package.
- **The order of fallbacks is only proved for flattening.** After grouping or leaving out repeats, the winner is proved, but the order of the declarations that it overrides is only tested.
- **What `:parent` means is only defined once,** in meaning.stet. proved.stet would catch a slip there about order, conditions or dropping, but not about how parents are substituted.

## What's only tested

- **This page is only tested to agree with meaning.stet.** Examples cover each point about flattening in the details, and generated blocks and dialects are compared with plain models that are written apart from it.
- **Tests check that groups are just those that the two steps give,** and so that any sharing or merging of them happens at all. Examples cover each point, and generated rules and blocks are compared with a plain model.
- **Tests check that grouping doesn't multiply a declaration.** One that you wrote once comes out of `group` at most once for each combination of the conditions around it, unless a lone selector or the cap splits its group. They also check that a cap of 1 gives the rules of `flatten`.
- **Order is only tested where it decides no winner.** That covers merged rules that don't compete for a property, `rule.sources()`, and what's left once repeats are out, along with which copy's source it has. Examples and plain models check those, and examples check the failures' messages.
- **Time and depth are tested on large input.** test/large.stet flattens and groups a million rules, leaves the repeats out of a million declarations or selectors, and runs blocks that are nested 200,000 deep. Their memory was only measured by hand.
- **Tests check that counting and refusing take little memory,** and that shorthands and `Frozen` values aren't multiplied. They're in tests/memory.tests.
- **A script checks that a program can add the package and be released,** and is told of no unproved guard or loop. That release repeats a few seconds of the package's proofs, for your types. The script, test/importer.sh, also runs this page's examples.

## Details

| Call | What it does |
|-|-|
| `flatten(dialect, blocks, limit)` | It expands the blocks, and then merges the rules. |
| `expand(dialect, blocks, limit)` | It only expands. |
| `merge(dialect, rules)` | It only merges. |
| `group(dialect, blocks, limit, cap)` | It expands the blocks, and then groups the rules. The cap is optional. |
| `group_rules(dialect, rules, cap)` | It only groups. |
| `rules_without_repeats(dialect, rules)` | It leaves repeats out of each rule. |
| `groups_without_repeats(dialect, groups)` | It leaves them out of each group. |
| `expanded_size(dialect, blocks)` | It returns the least limit that allows these blocks, without expanding them. |
| `rule.sources()` | It lists the blocks that a rule came from. Each of the rule's declarations also has its own `source`. |

### How blocks are flattened

- **Selectors.** A flat rule has one selector. Each `:parent` picks an alternative for itself, so `a, b { & + & {…} }` makes four rules. A nested selector with no `:parent` goes after its parent and the dialect's `joiner`, which is empty by default. So does an empty one. A block with no selectors keeps its parent's, and outside every selector, a rule's selector is empty.
- **Conditions.** A block's `[[p, q], [r]]` means "p and q, or else r", and an empty list among them always holds. A flat rule has one list, all of which must hold, with the outermost first and repeats left out. It's dropped if `is_contradictory` says so of that list and its selector.
- **Order.** Declarations that follow a nested block start a new rule, after that block's rules.
- **Merging.** A rule moves up into the nearest earlier one with the same selector and the same conditions in the same order, unless a rule between them sets a property that would move. Overridden declarations are kept, since they may be fallbacks. One that sets no property, such as a comment, moves with its rule and is in nothing's way.
- **Size.** Each rule counts 1, plus 1 for each of its conditions, selector parts and declarations, before anything is dropped or merged, and before repeated conditions are left out. A block with no declarations of its own counts as if it made empty rules. Blocks can nest to any depth, but each level counts, so 300 nested selectors with a joiner have a size of about 90,000.
- **Cost.** Counting, and so refusing, is linear in the input. The rest is linear in the size, apart from your dialect's functions and values. A million small rules have a size of 4 million, and take about half a second and 350 MB.

### How groups are made

Groups are made in two steps. From blocks, they start with what `expand` returns, so the size, the limit and both refusals are those of `flatten`.

1. **Share.** In order, each rule adds its selector to the end of the nearest earlier group that has the same conditions and the same declarations, each in the same order, whatever their sources. It starts a new group instead if there's none, if that one is full, or if a later group sets a property that the rule sets. A selector that's already listed is listed again.
2. **Merge.** Then groups that have the same conditions and the same selectors, each in the same order, merge as rules do.

- **Sources.** A declaration's `sources[i]` is its block for the group's `selectors[i]`. Where several selectors match, the last one's is the source that wins.
- **Lone selectors.** The empty selector always stands alone, and so does any that your `stands_alone` picks. Its rule starts a new group, which no later rule joins or counts as its nearest. That group still merges.
- **The cap** is the most selectors that a group may have, counting repeats. By default there's none. With a cap of 1, the groups are the rules that `flatten` gives.
- **Declarations are compared by value,** so to be grouped they have to be a `Key`. A float isn't one, so keep its text or its bits. Leaving out repeats asks the same, and the other calls don't.
- **Rules that you already have** group best if they haven't been merged, since merging makes the rules of one block differ.
- **Cost.** It's linear in the size, and reads every declaration in full. A million small rules take a fifth of a second if they make one group, and about a second and 800 MB if they make a million.

### How repeats are left out

- **A rule or group is left with each declaration once, and a group lists each selector once.** Declarations are compared by value, whatever their sources, so fallbacks stay. They have to be a `Key`, but your dialect needs no line for `Grouping`. A declaration that sets nothing, such as a comment, stays however often it's there.
- **The last copy stays,** in its own place, so that the same declaration wins, from the same source. `color: red; color: blue; color: red` becomes `color: blue; color: red`, and `a, b, a` becomes `b, a`.
- **Sources.** What stays keeps its own, and `sources[i]` is still for `selectors[i]`. Those of earlier copies go with them, so a block that only gave an earlier copy is no longer named. That's also so for a comment's source under an earlier copy of a selector.
- **Each rule or group is taken by itself.** None is added, removed, merged or moved, even if two are now alike. The size, the limit and the cap have already counted the repeats.
- **A group that you built or changed** fails with `WrongSources` unless each declaration has just one source for each selector.
- **Cost.** It's linear. A million declarations or selectors take about a tenth of a second.
