// The limit counts values and not their bytes, so it doesn't bound memory. These check what does
// take little: counting, refusing, shorthands and values in a Frozen.

import tasks { Limits }
import unnest { Block, Dialect, Grouping, Item, Piece, TooLarge }

data Words { between: List<Text> = [] }

Words is Dialect {
  Part = Text
  Condition = Text
  Declaration = Text
  Property = Text
  Source = Text

  // As in CSS, `all` is a shorthand for hundreds of properties.
  fn properties(self, declaration: Text) -> List<Text> {
    if declaration == "all" { List.filled_by(500, n => "property {n}") } else { [declaration] }
  }

  fn joiner(self) -> List<Text> { @between }
  fn is_contradictory(self, _conditions: [Text], _selector: [Text]) -> Bool { false }
}

Words is Grouping {}

// No input here takes more than 1 MB.
const budget = Limits { memory: 8 << 20 }

fn expect_cheap_refusal(dialect: Words, block: Block<Words>) {
  blocks = [block]
  size = tasks.isolated(budget, () => unnest.expanded_size(dialect, blocks))
  limit = min(size - 1, 1 << 56)
  expect tasks.isolated(budget, () => unnest.flatten(dialect, blocks, limit)) fails TooLarge { .. }
  expect tasks.isolated(budget, () => unnest.group(dialect, blocks, limit)) fails TooLarge { .. }
}

test "a long joiner isn't copied to each selector before a refusal" {
  inner = Block<Words> { source: "", selectors: List.filled(1000, [:part("b")]), items: [] }
  outer = Block<Words> { source: "", selectors: [[:part("a")]], items: [:block(inner)] }
  expect_cheap_refusal(Words { between: List.filled(1000, " ") }, outer)
}

test "a long source isn't copied to each declaration before a refusal" {
  items = List.filled(1000, Item<Words>.declaration("x"))
  expect_cheap_refusal(Words {}, Block { source: "s".repeat(50_000), items })
}

// The ways that an input can be large. Each adds to the input, and only expanding multiplies them.
type Extreme =
  | long_joiner
  | long_source
  | long_part
  | long_condition
  | long_declaration
  | many_selectors
  | many_references
  | many_conditions
  | many_declarations
  | many_runs
  | deep

fn stretch(edit dialect: Words, edit block: Block<Words>, extreme: Extreme) {
  long = "x".repeat(50_000)
  match extreme {
    :long_joiner => dialect.between.append(List.filled(1000, " ") + [long])
    :long_source => block.source = long
    :long_part => block.selectors.push([:part(long)])
    :long_condition => block.conditions.push([long])
    :long_declaration => block.items.push(:declaration(long))
    :many_selectors => block.selectors.grow_by(1000, [:part("a")])
    :many_references => block.selectors.push(List.filled(1000, Piece<Text>.parent))
    :many_conditions => block.conditions.grow_by(1000, ["p"])
    :many_declarations => block.items.grow_by(1000, :declaration("x"))
    :many_runs => for _ in 0..500 { block.items.extend([:declaration("x"), :block(around([]))]) }
    :deep => for _ in 0..500 {
      block.items = [:block(around(replace(edit block.items, [])))]
    }
  }
}

fn around(take items: List<Item<Words>>) -> Block<Words> {
  Block { source: "", selectors: [[:part("a")]], items }
}

test "counting and refusing take little memory, in whichever two ways the input is large" {
  var dialect = Words {}, inner = around([:declaration("x")])
  stretch(edit dialect, edit inner, each(Extreme.all))

  // The second is either in the same block, or in the one around it.
  var block = if each(true, false) { inner } else { around([:block(inner)]) }
  stretch(edit dialect, edit block, each(Extreme.all))

  expect_cheap_refusal(dialect, around([:block(block)]))
}

test "a rule with many shorthands doesn't hold all their properties at once" {
  blocks = [around(List.filled(1000, :declaration("all")))]
  rules = tasks.isolated(budget, () => unnest.flatten(Words {}, blocks, 2000))
  expect rules is [rule] and rule.declarations.size == 1000
}

test "shorthands take little memory, however they're spread over rules and whichever merge" {
  in_each_rule = each(1, 30, 900)
  targets = each(1, 2, 900)
  is_one_block = each(true, false)

  // The rules either come from a block each, or from one block's alternatives.
  selectors: List<List<Piece<Text>>> =
    List.filled_by(900 / in_each_rule, n => [:part("{n % targets}")])
  block = around(List.filled(in_each_rule, :declaration("all")))
  blocks: List<Block<Words>> = if is_one_block {
    [Block { ..block, selectors }]
  } else {
    selectors.map(selector => Block { ..block, selectors: [selector] })
  }

  rules = tasks.isolated(budget, () => unnest.flatten(Words {}, blocks, 3000))
  expect rules.sum(rule => rule.declarations.size) == 900

  groups = tasks.isolated(budget, () => unnest.group(Words {}, blocks, 3000))
  expect groups.sum(group => group.selectors.size * group.declarations.size) == 900
}

// The size counts a value as 1 however long it is, so the README says to share long ones like this.
data SharedWords {}

SharedWords is Dialect {
  Part = Frozen<Text>
  Condition = Frozen<Text>
  Declaration = Frozen<Text>
  Property = Int
  Source = Frozen<Text>

  fn properties(self, _declaration: Frozen<Text>) -> List<Int> { [0] }
  fn is_contradictory(self, _conditions: [Frozen<Text>], _selector: [Frozen<Text>]) -> Bool {
    false
  }
}

SharedWords is Grouping {}

test "a long value in a Frozen isn't copied to each rule" {
  long = Frozen.of("x".repeat(50_000))
  block = Block<SharedWords> {
    source: long,
    selectors: List.filled_by(1000, n => [:part(long), :part(Frozen.of("{n}"))]),
    conditions: [[long]],
    items: [:declaration(long)],
  }

  expect tasks.isolated(budget, () => unnest.flatten(SharedWords {}, [block], 5000).size) == 1000
  expect tasks.isolated(budget, () => unnest.group(SharedWords {}, [block], 5000).size) == 1
}
