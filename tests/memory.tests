// A limit is there to bound memory, so these run the package with little of it.

import tasks { Limits }
import unnest { Block, Dialect, Item, Piece, TooLarge }

data Words { between: List<Text> = [] }

Words is Dialect {
  Part = Text
  Condition = Text
  Declaration = Text
  Property = Text
  Source = Text

  fn properties(self, declaration: Text) -> List<Text> { [declaration] }
  fn joiner(self) -> List<Text> { @between }
  fn is_contradictory(self, _conditions: [Text], _selector: [Text]) -> Bool { false }
}

// No input here takes more than 1 MB.
const budget = Limits { memory: 8 << 20 }

fn expect_cheap_refusal(dialect: Words, block: Block<Words>) {
  blocks = [block]
  expect tasks.isolated(budget, f: () => unnest.flatten(dialect, blocks, 0)) fails TooLarge { .. }
}

test "a long joiner isn't copied to each selector before a refusal" {
  inner = Block<Words> { source: "", selectors: List.filled(1000, [:part("b")]), items: [] }
  outer = Block<Words> { source: "", selectors: [[:part("a")]], items: [:block(inner)] }
  expect_cheap_refusal(Words { between: List.filled(1000, " ") }, outer)
}

test "a long source isn't copied to each declaration before a refusal" {
  items = List.filled(1000, Item<Words>.declaration("x"))
  expect_cheap_refusal(Words {}, Block { source: "s".repeat(50_000), items })
}
