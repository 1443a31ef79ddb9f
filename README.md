# unnest

A Stet package that expands nested blocks of selectors, conditions and declarations into a flat list of rules, in which later rules win. It works on your own types, so it suits style sheets, routing tables and the like. Parsing and printing are up to you.

    a, b {                          a { color: red; gap: 0 }
      color: red                    b { color: red; gap: 0 }
      &:hover when screen {   =>    when screen: a:hover { color: blue }
        color: blue                 when screen: b:hover { color: blue }
      }
      gap: 0
    }

## Using it

Add this folder to your project with `stet add DIR local/unnest`. Then describe your types with a `Dialect`, and call `flatten`:

```stet
import local/unnest { Block, Dialect }

data Style { property: Text, value: Text }
data Css {}

Css is Dialect {
  Part = Text
  Condition = Text
  Declaration = Style
  Property = Text
  Source = Int  // A line number.

  // A shorthand has to list all that it sets, or it could be moved past one of them.
  fn properties(self, style: Style) -> List<Text> {
    if style.property == "gap" { ["row-gap", "column-gap"] } else { [style.property] }
  }

  fn joiner(self) -> List<Text> { [" "] }

  fn is_contradictory(self, conditions: [Text], _selector: [Text]) -> Bool {
    conditions.has("screen") and conditions.has("print")
  }
}

fn main() {
  hover = Block<Css> {
    source: 3,
    selectors: [[:parent, :part(":hover")]],
    conditions: [["screen"]],
    items: [:declaration(Style { property: "color", value: "blue" })],
  }

  links = Block<Css> {
    source: 1,
    selectors: [[:part("a")], [:part("b")]],
    items: [
      :declaration(Style { property: "color", value: "red" }),
      :block(hover),
      :declaration(Style { property: "gap", value: "0" }),
    ],
  }

  for rule in unnest.flatten(Css {}, [links], limit: 100_000) {
    styles = rule.declarations.map(each => "{each.declaration.property}: {each.declaration.value}")
    prefix = if rule.conditions.is_empty() { "" } else { "when {rule.conditions.join(" and ")}: " }
    Console.print("{prefix}{rule.selector.join("")} \{ {styles.join("; ")} }")
  }
}
```

That prints the four rules above. [demo/main.stet](demo/main.stet) does the same for a server's routes, and shows each rule's source.

| Call | What it does |
|-|-|
| `flatten(dialect, blocks, limit)` | Expands, and then merges. |
| `expand(dialect, blocks, limit)` | Only expands. Merging assumes that each property has its own winner, so use this if your engine picks one whole rule. |
| `merge(dialect, rules)` | Only merges. |
| `expanded_size(dialect, blocks)` | Returns the least limit that allows these blocks, without expanding them. |
| `rule.sources()` | Lists the blocks that a rule came from. Each of its declarations also has its own `source`. |

An expansion fails with `TooLarge { size, limit }` if it's over the limit, and with `NoParent { source }` if a selector refers to a parent that it doesn't have.

## What it does

- **Selectors.** A flat rule has one selector. Each `:parent` picks an alternative for itself, so `a, b { & + & {…} }` makes four rules. A nested selector with no `:parent` goes after its parent and the dialect's `joiner`, which is empty by default. A block with no selectors keeps its parent's, and outside every selector, a rule's selector is empty.
- **Conditions.** A block's `[[p, q], [r]]` means "p and q, or else r". A flat rule has one list, all of which must hold, with the outermost first and repeats left out. It's dropped if `is_contradictory` says so of that list and its selector.
- **Order.** Declarations that follow a nested block start a new rule, after that block's rules.
- **Merging.** A rule moves up into the nearest earlier one with the same selector and the same conditions in the same order, unless a rule between them sets a property that would move. Overridden declarations are kept, since they may be fallbacks.
- **Size.** Each rule counts 1, plus 1 for each of its conditions, selector parts and declarations, before anything is dropped or merged. A block with no declarations of its own counts as if it made empty rules. Time and memory are linear in that size and the input's, and blocks can nest to any depth. A million small rules have a size of 4 million, and take about half a second and 350 MB.

## What's proved

These hold for any dialect whose functions return:

- Merging never changes what wins. For each property, the declarations that set it stay in the same order, with the same conditions, selectors and sources. This trusts your `properties` to list all that a declaration sets.
- The rules that come out are never larger than the limit.
- Blocks that `expanded_size` can count are refused exactly when that count is over the limit.
- No rule comes out that your dialect calls contradictory.

## What's only tested

Generated blocks are compared with plain models, and with an engine that reads the nested blocks directly. That covers substituting parents, lifting conditions, keeping every combination that isn't contradictory, the order and sources of declarations before merging, that rules do merge when they can, and that `expanded_size` counts no more than it should.

Examples cover `NoParent`, and that a refusal comes before anything is built. test/large.stet runs a million rules, and blocks that are nested 200,000 deep. A few internal indexes are checked at run time.
