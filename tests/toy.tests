// A dialect over numbers, and generators for it. They build values and don't pick from a menu, so
// that any list can be empty, long or repetitive.

import random { Rng }
import unnest { Block, Cap, Dialect, Grouping, Item, Piece, Rule, Traced }

// A case takes so little time that each seed stands for several.
const cases_per_seed = 8

// The id tells apart declarations that set the same properties.
pub data Setting { id: Int, sets: List<Int> }

// Conditions that can't all hold of a selector that starts with these parts.
pub data Clash { conditions: List<Int>, start: List<Int> }

pub data Toy {
  between: List<Int> = [],
  clashes: List<Clash> = [],
  most_conditions: Int = Int.max_value(),
  lone: List<List<Int>> = [],
}

pub Toy is Dialect {
  Part = Int
  Condition = Int
  Declaration = Setting
  Property = Int
  Source = Int

  fn properties(self, setting: Setting) -> List<Int> { setting.sets }
  fn joiner(self) -> List<Int> { @between }

  // Counting the conditions shows whether their repeats were left out before it was asked.
  fn is_contradictory(self, conditions: [Int], selector: [Int]) -> Bool {
    conditions.size > @most_conditions or @clashes.any(clash => {
      clash.conditions.all(each => conditions.has(each)) and selector.starts_with(clash.start)
    })
  }
}

pub Toy is Grouping {
  fn stands_alone(self, selector: [Int]) -> Bool { @lone.any(each => each == selector) }
}

// There are few different numbers, so that rules often overlap, contradict or merge.
pub fn numbers(edit rng: Rng, longest: Int, below: Int = 4) -> List<Int> {
  List.filled_by(rng.below(longest + 1), _ => rng.below(below))
}

pub fn random_dialect(edit rng: Rng) -> Toy {
  Toy {
    between: numbers(edit rng, 3),
    clashes: List.filled_by(rng.below(3), _ => {
      Clash { conditions: numbers(edit rng, 1) + [rng.below(4)], start: numbers(edit rng, 2) }
    }),
    most_conditions: 2 + rng.below(3),
  }
}

fn random_setting(edit rng: Rng) -> Setting {
  Setting { id: rng.below(1000), sets: numbers(edit rng, 2) }
}

fn random_selector(edit rng: Rng, may_refer: Bool) -> List<Piece<Int>> {
  List.filled_by(rng.below(4), _ => {
    if may_refer and rng.below(3) == 0 { Piece<Int>.parent } else { :part(rng.below(3)) }
  })
}

// `may_refer` says whether its selectors can have parent references.
fn random_block(edit rng: Rng, levels: Int, may_refer: Bool) -> Block<Toy> {
  selectors = List.filled_by(rng.below(2) * rng.below(4), _ => random_selector(edit rng, may_refer))
  conditions = List.filled_by(rng.below(2) * rng.below(4), _ => numbers(edit rng, 3))
  var items = List<Item<Toy>>()
  for _ in 0..rng.below(5) {
    if levels > 1 and rng.below(2) == 0 {
      items.push(:block(random_block(edit rng, levels - 1, may_refer or not selectors.is_empty())))
    } else {
      items.push(:declaration(random_setting(edit rng)))
    }
  }

  Block { source: rng.below(1000), selectors, conditions, items }
}

// Parent references can cube the number of selectors at each level, so this counts them by itself,
// and draws again if the models would take too long.
fn small_block(edit rng: Rng, may_refer: Bool) -> Block<Toy> {
  loop {
    block = random_block(edit rng, 5, may_refer)
    if is_small(block, 1) { return block }
  }
}

fn is_small(block: Block<Toy>, parents: Int) -> Bool {
  own = block.selectors.sum(pieces => parents.pow(max(1, pieces.count(piece => piece is :parent))))
  selectors = if block.selectors.is_empty() { parents } else { own }
  selectors <= 30 and block.items.all(item => if item is :block(inner) {
    is_small(inner, selectors)
  } else {
    true
  })
}

pub fn block_cases(seed: u64, may_refer: Bool = false) -> List<(Toy, List<Block<Toy>>)> {
  var rng = random.new(seed)
  List.filled_by(cases_per_seed, _ => {
    (random_dialect(edit rng), List.filled_by(rng.below(4), _ => small_block(edit rng, may_refer)))
  })
}

// A caller can merge rules that no expansion makes, such as those with no declarations.
pub fn random_rule(edit rng: Rng) -> Rule<Toy> {
  Rule {
    conditions: List.filled_by(rng.below(2) * rng.below(3), _ => rng.below(2)),
    selector: List.filled_by(rng.below(2), _ => rng.below(2)),
    declarations: List.filled_by(rng.below(3), _ => {
      Traced<Toy> { declaration: random_setting(edit rng), source: rng.below(4) }
    }),
  }
}

pub data RuleCase { dialect: Toy, rules: List<Rule<Toy>>, cap: Cap? }

// Rules are drawn from a few lists of selectors and of declarations, so that both steps of grouping
// have work. They include rules that no expansion makes.
fn rule_case(edit rng: Rng) -> RuleCase {
  lists =
    List.filled_by(3, _ => List.filled_by(1 + rng.below(3), _ => numbers(edit rng, 3, below: 2)))
  bodies = List.filled_by(5, _ => {
    List.filled_by(rng.below(3), _ => Setting { id: 0, sets: numbers(edit rng, 2, below: 6) })
  })

  var rules = List<Rule<Toy>>()
  for _ in 0..rng.below(12) {
    conditions = numbers(edit rng, 2 * rng.below(2), below: 2)
    body = bodies[rng.below(bodies.size)]
    for selector in lists[rng.below(lists.size)] {
      declarations = body.map(declaration => Traced<Toy> { declaration, source: rng.below(1000) })
      rules.push(Rule { conditions, selector, declarations })
    }
  }

  RuleCase {
    dialect: Toy { lone: List.filled_by(rng.below(3), _ => numbers(edit rng, 2, below: 2)) },
    rules,
    cap: if rng.below(2) == 0 { none } else { Cap.of(1 + rng.below(4)) },
  }
}

pub fn rule_cases(seed: u64) -> List<RuleCase> {
  var rng = random.new(seed)
  List.filled_by(cases_per_seed, _ => rule_case(edit rng))
}
