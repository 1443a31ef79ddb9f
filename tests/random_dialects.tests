// Compares the package with the models, where the dialect is generated as well as the blocks. They
// are built as values and not from a menu, so that any list can be empty, long or repetitive.

import random { Rng }
import unnest { Block, Dialect, Item, NoParent, Piece, Rule, TooLarge, Traced }
import ./model

// The id tells apart declarations that set the same properties.
data Setting { id: Int, sets: List<Int> }

// Conditions that can't all hold of a selector that starts with these parts.
data Clash { conditions: List<Int>, start: List<Int> }

data Toy { between: List<Int>, clashes: List<Clash>, most_conditions: Int }

Toy is Dialect {
  Part = Int
  Condition = Int
  Declaration = Setting
  Property = Int
  Source = Int

  fn properties(self, setting: Setting) -> List<Int> { setting.sets }
  fn joiner(self) -> List<Int> { @between }

  // Counting the conditions shows whether their repeats were left out before it was asked.
  fn is_contradictory(self, conditions: [Int], selector: [Int]) -> Bool {
    conditions.size > @most_conditions or @clashes.any(clash => {
      clash.conditions.all(each => conditions.has(each)) and selector.starts_with(clash.start)
    })
  }
}

// There are few different numbers, so that rules often overlap, contradict or merge.
fn numbers(edit rng: Rng, longest: Int) -> List<Int> {
  List.filled_by(rng.below(longest + 1), _ => rng.below(4))
}

fn random_dialect(edit rng: Rng) -> Toy {
  Toy {
    between: numbers(edit rng, 3),
    clashes: List.filled_by(rng.below(3), _ => {
      Clash { conditions: numbers(edit rng, 1) + [rng.below(4)], start: numbers(edit rng, 2) }
    }),
    most_conditions: 2 + rng.below(3),
  }
}

fn random_setting(edit rng: Rng) -> Setting {
  Setting { id: rng.below(1000), sets: numbers(edit rng, 2) }
}

fn random_selector(edit rng: Rng, may_refer: Bool) -> List<Piece<Int>> {
  List.filled_by(rng.below(4), _ => {
    if may_refer and rng.below(3) == 0 { Piece<Int>.parent } else { :part(rng.below(3)) }
  })
}

// `may_refer` says whether its selectors can have parent references.
fn random_block(edit rng: Rng, levels: Int, may_refer: Bool) -> Block<Toy> {
  selectors = List.filled_by(rng.below(2) * rng.below(4), _ => random_selector(edit rng, may_refer))
  conditions = List.filled_by(rng.below(2) * rng.below(4), _ => numbers(edit rng, 3))
  var items = List<Item<Toy>>()
  for _ in 0..rng.below(5) {
    if levels > 1 and rng.below(2) == 0 {
      items.push(:block(random_block(edit rng, levels - 1, may_refer or not selectors.is_empty())))
    } else {
      items.push(:declaration(random_setting(edit rng)))
    }
  }

  Block { source: rng.below(1000), selectors, conditions, items }
}

// Parent references can cube the number of selectors at each level, so this counts them by itself,
// and draws again if the models would take too long.
fn small_block(edit rng: Rng, may_refer: Bool) -> Block<Toy> {
  loop {
    block = random_block(edit rng, 5, may_refer)
    if is_small(block, 1) { return block }
  }
}

fn is_small(block: Block<Toy>, parents: Int) -> Bool {
  own = block.selectors.sum(pieces => parents.pow(max(1, pieces.count(piece => piece is :parent))))
  selectors = if block.selectors.is_empty() { parents } else { own }
  selectors <= 30 and block.items.all(item => if item is :block(inner) {
    is_small(inner, selectors)
  } else {
    true
  })
}

// Each seed stands for several cases, since a case takes so little time.
fn random_cases(seed: u64, may_refer: Bool = false) -> List<(Toy, List<Block<Toy>>)> {
  var rng = random.new(seed)
  List.filled_by(8, _ => {
    (random_dialect(edit rng), List.filled_by(rng.below(4), _ => small_block(edit rng, may_refer)))
  })
}

test "any dialect's blocks expand and merge as the models do" (seed: u64) {
  for (dialect, blocks) in random_cases(seed) {
    size = model.size(dialect, blocks)
    expected = model.expand(dialect, blocks)
    expect unnest.expanded_size(dialect, blocks) == size
    expect unnest.expand(dialect, blocks, size) == expected
    expect unnest.flatten(dialect, blocks, size) == model.merge(dialect, expected)
    if size > 0 {
      limit = size - 1
      expect unnest.flatten(dialect, blocks, limit) fails TooLarge(refusal)
        and refusal == TooLarge { size, limit }
    }
  }
}

test "the first block that refers to a missing parent is refused, whatever the limit" (seed: u64) {
  for (dialect, blocks) in random_cases(seed, may_refer: true) {
    if model.first_orphan(blocks) is some(source) {
      expect unnest.expanded_size(dialect, blocks) fails NoParent(refusal)
        and refusal.source == source
      expect unnest.flatten(dialect, blocks, 0) fails NoParent(refusal) and refusal.source == source
    } else {
      expect unnest.expanded_size(dialect, blocks) == model.size(dialect, blocks)
    }
  }
}

// A caller can merge rules that no expansion makes, such as those with no declarations.
fn random_rule(edit rng: Rng) -> Rule<Toy> {
  Rule {
    conditions: List.filled_by(rng.below(2) * rng.below(3), _ => rng.below(2)),
    selector: List.filled_by(rng.below(2), _ => rng.below(2)),
    declarations: List.filled_by(rng.below(3), _ => {
      Traced<Toy> { declaration: random_setting(edit rng), source: rng.below(4) }
    }),
  }
}

test "any rules merge as the model does, and list each of their sources once" (seed: u64) {
  var rng = random.new(seed)
  dialect = random_dialect(edit rng)
  rules = List.filled_by(rng.below(40), _ => random_rule(edit rng))
  merged = unnest.merge(dialect, rules)
  expect merged == model.merge(dialect, rules)
  for rule in merged {
    var sources = List<Int>()
    for traced in rule.declarations { sources.push_unique(traced.source) }
    expect rule.sources() == sources
  }
}
