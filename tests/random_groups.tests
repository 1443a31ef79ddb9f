// Compares grouping with its model, and checks the rules that must hold without the model's help.

import random
import unnest { Block, Cap, TooLarge }
import ./model { or_one_empty }
import ./outcomes { expect_same_winners, tally, ungrouped }
import ./sheet_generator { random_blocks }
import ./sheets { Css, roomy_limit }
import ./toy { RuleCase, rule_cases }

test "any rules are grouped as the model does" (seed: u64) {
  for RuleCase { dialect, rules, cap } in rule_cases(seed) {
    expect unnest.group_rules(dialect, rules, cap) == model.group(dialect, rules, cap)
  }
}

test "with a cap of 1, any rules are only merged" (seed: u64) {
  for RuleCase { dialect, rules, .. } in rule_cases(seed) {
    groups = unnest.group_rules(dialect, rules, cap: 1)
    expect groups.all(group => group.selectors.size == 1)
    expect ungrouped(groups) == unnest.merge(dialect, rules)
  }
}

test "each property goes to the same declaration and source, whatever matches" (seed: u64) {
  var rng = random.new(seed)
  for RuleCase { dialect, rules, cap } in rule_cases(seed) {
    expect_same_winners(edit rng, ungrouped(unnest.group_rules(dialect, rules, cap)), rules)
  }
}

test "every selector keeps just its own declarations, with their sources" (seed: u64) {
  for RuleCase { dialect, rules, cap } in rule_cases(seed) {
    expect tally(ungrouped(unnest.group_rules(dialect, rules, cap))) == tally(rules)
  }
}

test "blocks are grouped as the model does, within the limit of flattening" (seed: u64) {
  blocks = random_blocks(seed, values: 2)
  cap = each(none, Cap.of(2))
  size = model.size(Css {}, blocks)
  groups = unnest.group(Css {}, blocks, size, cap)
  expect groups == model.group(Css {}, model.expand(Css {}, blocks), cap)
  expect model.size_of(ungrouped(groups)) <= size
  expect unnest.group(Css {}, blocks, size - 1, cap) fails TooLarge(refusal)
    and refusal == TooLarge { size, limit: size - 1 }
}

// How often each declaration is there, by its source and its conditions.
type Copies = Map<(Text, Int, List<Text>), Int>

fn count_written(edit copies: Copies, block: Block<Css>, outer: [List<Text>]) {
  combinations = outer.flat_map(all => or_one_empty(block.conditions).map(own => all + own))
  for item in block.items {
    match item {
      :block(inner) => count_written(edit copies, inner, combinations)
      :declaration(declaration) => for all in combinations {
        copies.increment((declaration, block.source, Set.of(all).into_list()))
      }
    }
  }
}

// With few values, a block's rules often join the groups of other blocks.
test "a written declaration comes out at most once for each combination of conditions" (seed: u64) {
  blocks = random_blocks(seed, values: each(1, 2, 1000))
  var written = Copies(), grouped = Copies()
  for block in blocks { count_written(edit written, block, [[]]) }
  for group in unnest.group(Css {}, blocks, roomy_limit) {
    for shared in group.declarations {
      for source in Set.of(shared.sources) {
        grouped.increment((shared.declaration, source, group.conditions))
      }
    }
  }

  expect grouped.all((key, count) => written.get(key) is some(most) and count <= most)
}
