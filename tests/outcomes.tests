// What rules and groups come to, for tests that compare them before and after a step.

import random { Rng }
import unnest { Dialect, Group, Rule, Traced }
import ./toy { Toy, numbers }

// One rule for each selector.
pub fn ungrouped<D: Dialect>(groups: [Group<D>]) -> List<Rule<D>> {
  groups.flat_map(group => List.filled_by(group.selectors.size, at => Rule<D> {
    conditions: group.conditions,
    selector: group.selectors[at],
    declarations: group.declarations.map(shared => {
      Traced<D> { declaration: shared.declaration, source: shared.sources[at] }
    }),
  }))
}

fn winners(rules: [Rule<Toy>], facts: [Int], matched: [List<Int>]) -> Map<Int, Traced<Toy>> {
  var won = Map<Int, Traced<Toy>>()
  for rule in rules {
    if not (rule.conditions.all(each => facts.has(each)) and matched.has(rule.selector)) {
      continue
    }

    for traced in rule.declarations {
      for property in traced.declaration.sets { won[property] = traced }
    }
  }

  won
}

// Asks an engine about several random sets of conditions and selectors.
pub fn expect_same_winners(edit rng: Rng, after: [Rule<Toy>], before: [Rule<Toy>]) {
  for _ in 0..8 {
    facts = numbers(edit rng, 4, below: 2)
    matched = before.map(rule => rule.selector).filter(_ => rng.below(4) == 0)
    expect winners(after, facts, matched) == winners(before, facts, matched)
  }
}

// How often each selector has each declaration from each source, under each list of conditions.
pub fn tally(rules: [Rule<Toy>]) -> Map<(List<Int>, List<Int>, Traced<Toy>), Int> {
  var counts = Map<(List<Int>, List<Int>, Traced<Toy>), Int>()
  for rule in rules {
    for traced in rule.declarations { counts.increment((rule.conditions, rule.selector, traced)) }
  }

  counts
}
