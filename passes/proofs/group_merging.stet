// Carries what's proved of merging rules over to the groups that they stand for.

part of group_merging

spec fn mirrors<D: Dialect>(rule: Rule<Listed<D>>, group: Group<D>) -> Bool {
  rule.conditions == group.conditions
    and rule.selector == group.selectors
    and rule.declarations.size == group.declarations.size
    and every at, traced in rule.declarations {
      identical(traced.declaration, group.declarations[at].declaration)
        and traced.source == group.declarations[at].sources
    }
}

spec fn all_mirror<D: Dialect>(rules: [Rule<Listed<D>>], groups: [Group<D>]) -> Bool {
  rules.size == groups.size and every at, rule in rules { mirrors(rule, groups[at]) }
}

// What merging keeps, target by target.
spec fn is_merged_from<D: Dialect>(before: [Rule<D>], after: [Rule<D>]) -> Bool {
  every target: Target<D> {
    identical(declarations_for(after, target), declarations_for(before, target))
      and count_with(after, target) <= count_with(before, target)
  }
}

spec fn is_traced<D: Dialect>(rule: Rule<Listed<D>>) -> Bool {
  every traced in rule.declarations { traced.source.size == rule.selector.size }
}

proof fn nothing_is_new<D: Dialect>(before: [Rule<Listed<D>>], after: [Rule<Listed<D>>]) {
  require is_merged_from(before, after)
  claim every rule in after {
    any given in before { given.selector == rule.selector }
  }

  claim if (every rule in before { is_traced(rule) }) {
    every rule in after { is_traced(rule) }
  }

  prove every rule in after {
    any given in before { given.selector == rule.selector }
  } by {
    prove count_with(after, (rule.conditions, rule.selector)) > 0
    prove count_with(before, (rule.conditions, rule.selector)) > 0
  }

  if every rule in before { is_traced(rule) } {
    prove every rule in after { is_traced(rule) } by {
      traced_by_target(before, (rule.conditions, rule.selector))
      traced_by_target(after, (rule.conditions, rule.selector))
    }
  }
}

proof fn traced_by_target<D: Dialect>(rules: [Rule<Listed<D>>], target: Target<Listed<D>>) {
  claim (every rule in rules {
    if rule.has_target(target) { is_traced(rule) }
  }) == every traced in declarations_for(rules, target) { traced.source.size == target.1.size }

  if rules.size > 0 { traced_by_target(rules[..rules.size - 1], target) }
}

// The winner in terms of a cascade, which merging leaves as it was.
spec fn winner_among<D: Dialect>(
  query: Query<D>,
  contenders: [Contender<Listed<D>>],
) -> Traced<D>? {
  last = try contenders.last()
  pick(query, last) else winner_among(query, contenders[..contenders.size - 1])
}

spec fn pick<D: Dialect>(query: Query<D>, contender: Contender<Listed<D>>) -> Traced<D>? {
  if not query.meets(contender.conditions) { return none }
  at = try contender.selector.find_last_where(selector => query.matched.has(selector))
  Traced<D> {
    declaration: contender.traced.declaration,
    source: try contender.traced.source.get(at),
  }
}

proof fn winner_of_groups<D: Dialect>(
  listed: Listed<D>,
  query: Query<D>,
  rules: [Rule<Listed<D>>],
  groups: [Group<D>],
) {
  require all_mirror(rules, groups), have_sources(groups)
  claim identical(
    query.group_winner(listed.dialect, groups),
    winner_among(query, cascade(listed, rules, query.property)),
  )

  last = rules.size - 1
  if last >= 0 {
    winner_of_groups(listed, query, rules[..last], groups[..last])
    winner_of_group(listed, query, rules[last], groups[last])
    later_wins(
      query,
      cascade(listed, rules[..last], query.property),
      rules[last].contenders(listed, query.property),
    )
  }
}

proof fn winner_of_group<D: Dialect>(
  listed: Listed<D>,
  query: Query<D>,
  rule: Rule<Listed<D>>,
  group: Group<D>,
) {
  spec contenders = rule.contenders(listed, query.property)

  require mirrors(rule, group), group.has_sources()

  claim identical(query.winner_in(listed.dialect, group), winner_among(query, contenders))

  if query.meets(group.conditions)
      and group.selectors.any(selector => query.matched.has(selector)) {
    prove identical(
      rule.declarations
        .filter(traced => listed.properties(traced.declaration).has(query.property))
        .last(),
      rule.declarations.last_where(
        traced => listed.properties(traced.declaration).has(query.property)
      ),
    )
  } else {
    nobody_wins(query, contenders)
  }
}

proof fn nobody_wins<D: Dialect>(query: Query<D>, contenders: [Contender<Listed<D>>]) {
  require every contender in contenders { pick(query, contender) is none }
  claim winner_among(query, contenders) is none
}

proof fn later_wins<D: Dialect>(
  query: Query<D>,
  earlier: [Contender<Listed<D>>],
  later: [Contender<Listed<D>>],
) {
  claim identical(
    winner_among(query, earlier + later),
    winner_among(query, later) else winner_among(query, earlier),
  )

  if later.size > 0 { later_wins(query, earlier, later[..later.size - 1]) }
}
