// Compares leaving out repeats with its models, and checks the rules that must hold without them.

import random
import unnest { Rule }
import ./model
import ./outcomes { expect_same_winners, tally, ungrouped }
import ./toy { RuleCase, Setting, Toy, rule_cases }

test "repeats are left out as the models do" (seed: u64) {
  for RuleCase { dialect, rules, cap } in rule_cases(seed) {
    merged = unnest.merge(dialect, rules)
    expect unnest.rules_without_repeats(dialect, merged)
      == merged.map(rule => model.rule_without_repeats(dialect, rule))

    groups = unnest.group_rules(dialect, rules, cap)
    expect unnest.groups_without_repeats(dialect, groups)
      == groups.map(group => model.group_without_repeats(dialect, group))
  }
}

// What each selector has under each list of conditions, however often and from whichever sources.
fn given(rules: [Rule<Toy>]) -> Set<(List<Int>, List<Int>, Setting)> {
  Set.of(tally(rules).keys().map(key => (key.0, key.1, key.2.declaration)))
}

test "without repeats, each selector has the same declarations, and the same ones win" (seed: u64) {
  var rng = random.new(seed)
  for RuleCase { dialect, rules, cap } in rule_cases(seed) {
    flat = unnest.rules_without_repeats(dialect, unnest.merge(dialect, rules))
    groups = unnest.groups_without_repeats(dialect, unnest.group_rules(dialect, rules, cap))
    expect groups.all(group => Set.of(group.selectors).size == group.selectors.size)

    for without_repeats in [flat, ungrouped(groups)] {
      for rule in without_repeats {
        setters =
          rule.declarations.map(traced => traced.declaration).filter(each => each.sets.size > 0)
        expect Set.of(setters).size == setters.size
      }

      expect given(without_repeats) == given(rules)
      expect Set.of(tally(rules).keys()).has_all(Set.of(tally(without_repeats).keys()))
      expect_same_winners(edit rng, without_repeats, rules)
    }
  }
}
