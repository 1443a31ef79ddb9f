// Carries what's proved of merging rules over to the groups that they stand for.

part of group_merging

spec fn mirrors<D: Dialect>(rule: Rule<Listed<D>>, group: Group<D>) -> Bool {
  rule.conditions == group.conditions
    and rule.selector == group.selectors
    and rule.declarations.size == group.declarations.size
    and every at, traced in rule.declarations {
      identical(traced.declaration, group.declarations[at].declaration)
        and traced.source == group.declarations[at].sources
    }
}

spec fn all_mirror<D: Dialect>(rules: [Rule<Listed<D>>], groups: [Group<D>]) -> Bool {
  rules.size == groups.size and every at, rule in rules { mirrors(rule, groups[at]) }
}

// What merging keeps, target by target.
spec fn is_merged_from<D: Dialect>(before: [Rule<D>], after: [Rule<D>]) -> Bool {
  every target: Target<D> {
    identical(declarations_for(after, target), declarations_for(before, target))
      and count_with(after, target) <= count_with(before, target)
  }
}

spec fn is_traced<D: Dialect>(rule: Rule<Listed<D>>) -> Bool {
  every traced in rule.declarations { traced.source.size == rule.selector.size }
}

proof fn nothing_is_new<D: Dialect>(before: [Rule<Listed<D>>], after: [Rule<Listed<D>>]) {
  require is_merged_from(before, after)
  claim every rule in after {
    any given in before { given.selector == rule.selector }
  }

  claim if (every rule in before { is_traced(rule) }) {
    every rule in after { is_traced(rule) }
  }

  prove every rule in after {
    any given in before { given.selector == rule.selector }
  } by {
    prove count_with(after, (rule.conditions, rule.selector)) > 0
    prove count_with(before, (rule.conditions, rule.selector)) > 0
  }

  if every rule in before { is_traced(rule) } {
    prove every rule in after { is_traced(rule) } by {
      traced_by_target(before, (rule.conditions, rule.selector))
      traced_by_target(after, (rule.conditions, rule.selector))
    }
  }
}

proof fn traced_by_target<D: Dialect>(rules: [Rule<Listed<D>>], target: Target<Listed<D>>) {
  claim (every rule in rules {
    if rule.has_target(target) { is_traced(rule) }
  }) == every traced in declarations_for(rules, target) { traced.source.size == target.1.size }

  if rules.size > 0 { traced_by_target(rules[..rules.size - 1], target) }
}
