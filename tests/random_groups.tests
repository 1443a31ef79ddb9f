// Compares grouping and leaving out repeats with their models, and checks the rules that must hold
// without the models' help.

import random
import unnest { Block, Cap, Dialect, Group, Rule, TooLarge, Traced }
import ./model { or_one_empty }
import ./sheet_generator { random_blocks }
import ./sheets { Css, roomy_limit }
import ./toy { RuleCase, Setting, Toy, numbers, rule_cases }

// One rule for each selector.
fn ungrouped<D: Dialect>(groups: [Group<D>]) -> List<Rule<D>> {
  groups.flat_map(group => List.filled_by(group.selectors.size, at => Rule<D> {
    conditions: group.conditions,
    selector: group.selectors[at],
    declarations: group.declarations.map(shared => {
      Traced<D> { declaration: shared.declaration, source: shared.sources[at] }
    }),
  }))
}

test "any rules are grouped as the model does" (seed: u64) {
  for RuleCase { dialect, rules, cap } in rule_cases(seed) {
    expect unnest.group_rules(dialect, rules, cap) == model.group(dialect, rules, cap)
  }
}

test "with a cap of 1, any rules are only merged" (seed: u64) {
  for RuleCase { dialect, rules, .. } in rule_cases(seed) {
    groups = unnest.group_rules(dialect, rules, cap: 1)
    expect groups.all(group => group.selectors.size == 1)
    expect ungrouped(groups) == unnest.merge(dialect, rules)
  }
}

fn winners(rules: [Rule<Toy>], facts: [Int], matched: [List<Int>]) -> Map<Int, Traced<Toy>> {
  var won = Map<Int, Traced<Toy>>()
  for rule in rules {
    if not (rule.conditions.all(each => facts.has(each)) and matched.has(rule.selector)) {
      continue
    }

    for traced in rule.declarations {
      for property in traced.declaration.sets { won[property] = traced }
    }
  }

  won
}

test "each property goes to the same declaration and source, whatever matches" (seed: u64) {
  var rng = random.new(seed)
  for RuleCase { dialect, rules, cap } in rule_cases(seed) {
    regrouped = ungrouped(unnest.group_rules(dialect, rules, cap))
    for _ in 0..8 {
      facts = numbers(edit rng, 4, below: 2)
      matched = rules.map(rule => rule.selector).filter(_ => rng.below(4) == 0)
      expect winners(regrouped, facts, matched) == winners(rules, facts, matched)
    }
  }
}

fn tally(rules: [Rule<Toy>]) -> Map<(List<Int>, List<Int>, Traced<Toy>), Int> {
  var counts = Map<(List<Int>, List<Int>, Traced<Toy>), Int>()
  for rule in rules {
    for traced in rule.declarations { counts.increment((rule.conditions, rule.selector, traced)) }
  }

  counts
}

test "every selector keeps just its own declarations, with their sources" (seed: u64) {
  for RuleCase { dialect, rules, cap } in rule_cases(seed) {
    expect tally(ungrouped(unnest.group_rules(dialect, rules, cap))) == tally(rules)
  }
}

test "blocks are grouped as the model does, within the limit of flattening" (seed: u64) {
  blocks = random_blocks(seed, values: 2)
  cap = each(none, Cap.of(2))
  size = model.size(Css {}, blocks)
  groups = unnest.group(Css {}, blocks, size, cap)
  expect groups == model.group(Css {}, model.expand(Css {}, blocks), cap)
  expect model.size_of(ungrouped(groups)) <= size
  expect unnest.group(Css {}, blocks, size - 1, cap) fails TooLarge(refusal)
    and refusal == TooLarge { size, limit: size - 1 }
}

// How often each declaration is there, by its source and its conditions.
type Copies = Map<(Text, Int, List<Text>), Int>

fn count_written(edit copies: Copies, block: Block<Css>, outer: [List<Text>]) {
  combinations = outer.flat_map(all => or_one_empty(block.conditions).map(own => all + own))
  for item in block.items {
    match item {
      :block(inner) => count_written(edit copies, inner, combinations)
      :declaration(declaration) => for all in combinations {
        copies.increment((declaration, block.source, Set.of(all).into_list()))
      }
    }
  }
}

// With few values, a block's rules often join the groups of other blocks.
test "a written declaration comes out at most once for each combination of conditions" (seed: u64) {
  blocks = random_blocks(seed, values: each(1, 2, 1000))
  var written = Copies(), grouped = Copies()
  for block in blocks { count_written(edit written, block, [[]]) }
  for group in unnest.group(Css {}, blocks, roomy_limit) {
    for shared in group.declarations {
      for source in Set.of(shared.sources) {
        grouped.increment((shared.declaration, source, group.conditions))
      }
    }
  }

  expect grouped.all((key, count) => written.get(key) is some(most) and count <= most)
}

test "repeats are left out as the models do" (seed: u64) {
  for RuleCase { dialect, rules, cap } in rule_cases(seed) {
    merged = unnest.merge(dialect, rules)
    expect unnest.rules_without_repeats(dialect, merged)
      == merged.map(rule => model.rule_without_repeats(dialect, rule))

    groups = unnest.group_rules(dialect, rules, cap)
    expect unnest.groups_without_repeats(dialect, groups)
      == groups.map(group => model.group_without_repeats(dialect, group))
  }
}

// What each selector has under each list of conditions, however often and from whichever sources.
fn given(rules: [Rule<Toy>]) -> Set<(List<Int>, List<Int>, Setting)> {
  Set.of(tally(rules).keys().map(key => (key.0, key.1, key.2.declaration)))
}

test "without repeats, each selector has the same declarations, and the same ones win" (seed: u64) {
  var rng = random.new(seed)
  for RuleCase { dialect, rules, cap } in rule_cases(seed) {
    flat = unnest.rules_without_repeats(dialect, unnest.merge(dialect, rules))
    groups = unnest.groups_without_repeats(dialect, unnest.group_rules(dialect, rules, cap))
    expect groups.all(group => Set.of(group.selectors).size == group.selectors.size)

    for tidied in [flat, ungrouped(groups)] {
      for rule in tidied {
        setters =
          rule.declarations.map(traced => traced.declaration).filter(each => each.sets.size > 0)
        expect Set.of(setters).size == setters.size
      }

      expect given(tidied) == given(rules)
      expect Set.of(tally(rules).keys()).has_all(Set.of(tally(tidied).keys()))
      for _ in 0..8 {
        facts = numbers(edit rng, 4, below: 2)
        matched = rules.map(rule => rule.selector).filter(_ => rng.below(4) == 0)
        expect winners(tidied, facts, matched) == winners(rules, facts, matched)
      }
    }
  }
}
