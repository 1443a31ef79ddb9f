// Carries what's proved of merging rules over to the groups that they stand for.

part of group_merging

spec fn mirrors<D: Dialect>(rule: Rule<Listed<D>>, group: Group<D>) -> Bool {
  rule.conditions == group.conditions
    and rule.selector == group.selectors
    and rule.declarations.size == group.declarations.size
    and every at, traced in rule.declarations {
      identical(traced.declaration, group.declarations[at].declaration)
        and traced.source == group.declarations[at].sources
    }
}

spec fn all_mirror<D: Dialect>(rules: [Rule<Listed<D>>], groups: [Group<D>]) -> Bool {
  rules.size == groups.size and every at, rule in rules { mirrors(rule, groups[at]) }
}

// What merging keeps, target by target.
spec fn is_merged_from<D: Dialect>(before: [Rule<D>], after: [Rule<D>]) -> Bool {
  every target: Target<D> {
    identical(declarations_for(after, target), declarations_for(before, target))
      and count_with(after, target) <= count_with(before, target)
  }
}

spec fn is_traced<D: Dialect>(rule: Rule<Listed<D>>) -> Bool {
  every traced in rule.declarations { traced.source.size == rule.selector.size }
}

proof fn nothing_is_new<D: Dialect>(before: [Rule<Listed<D>>], after: [Rule<Listed<D>>]) {
  require is_merged_from(before, after)
  claim every rule in after {
    any given in before { given.selector == rule.selector }
  }

  claim if (every rule in before { is_traced(rule) }) {
    every rule in after { is_traced(rule) }
  }

  prove every rule in after {
    any given in before { given.selector == rule.selector }
  } by {
    prove count_with(after, (rule.conditions, rule.selector)) > 0
  }

  if every rule in before { is_traced(rule) } {
    prove every rule in after { is_traced(rule) } by {
      traced_by_target(before, (rule.conditions, rule.selector))

      // The target has the same declarations afterward.
      traced_by_target(after, (rule.conditions, rule.selector))
    }
  }
}

proof fn traced_by_target<D: Dialect>(rules: [Rule<Listed<D>>], target: Target<Listed<D>>) {
  claim (every rule in rules {
    if rule.has_target(target) { is_traced(rule) }
  }) == every traced in declarations_for(rules, target) { traced.source.size == target.1.size }

  if rules.size > 0 { traced_by_target(rules[..rules.size - 1], target) }
}

// The winner in terms of a cascade, which merging leaves as it was.
spec fn winner_among<D: Dialect>(
  query: Query<D>,
  contenders: [Contender<Listed<D>>],
) -> Traced<D>? {
  last = try contenders.last()
  pick(query, last) else winner_among(query, contenders[..contenders.size - 1])
}

spec fn pick<D: Dialect>(query: Query<D>, contender: Contender<Listed<D>>) -> Traced<D>? {
  if not query.meets(contender.conditions) { return none }
  at = try contender.selector.find_last_where(selector => query.matched.has(selector))
  Traced<D> {
    declaration: contender.traced.declaration,
    source: try contender.traced.source.get(at),
  }
}

proof fn winner_of_groups<D: Dialect>(
  listed: Listed<D>,
  query: Query<D>,
  rules: [Rule<Listed<D>>],
  groups: [Group<D>],
) {
  require all_mirror(rules, groups), have_sources(groups)
  claim identical(
    query.group_winner(listed.dialect, groups),
    winner_among(query, cascade(listed, rules, query.property)),
  )

  last = rules.size - 1
  if last >= 0 {
    winner_of_groups(listed, query, rules[..last], groups[..last])
    winner_of_group(listed, query, rules[last], groups[last])
    later_contender_wins(
      query,
      cascade(listed, rules[..last], query.property),
      rules[last].contenders(listed, query.property),
    )
  }
}

proof fn winner_of_group<D: Dialect>(
  listed: Listed<D>,
  query: Query<D>,
  rule: Rule<Listed<D>>,
  group: Group<D>,
) {
  spec contenders = rule.contenders(listed, query.property)

  require mirrors(rule, group), group.has_sources()

  claim identical(query.winner_in(listed.dialect, group), winner_among(query, contenders))

  is_matched = group.selectors.any(selector => query.matched.has(selector))
  if not (query.meets(group.conditions) and is_matched) { nobody_wins(query, contenders) }
}

proof fn nobody_wins<D: Dialect>(query: Query<D>, contenders: [Contender<Listed<D>>]) {
  require every contender in contenders { pick(query, contender) is none }
  claim winner_among(query, contenders) is none
}

proof fn later_contender_wins<D: Dialect>(
  query: Query<D>,
  earlier: [Contender<Listed<D>>],
  later: [Contender<Listed<D>>],
) {
  claim identical(
    winner_among(query, earlier + later),
    winner_among(query, later) else winner_among(query, earlier),
  )

  if later.size > 0 {
    later_contender_wins(query, earlier, later[..later.size - 1])
  }
}

// A total is no larger, if it's no larger for any one target.
proof fn sum_by_target<D: Dialect>(
  smaller: [Rule<D>],
  larger: [Rule<D>],
  weigh: fn(Rule<D>) -> Int,
) {
  require every rule in larger { weigh(rule) >= 0 }
  require every target: Target<D> {
    smaller.sum(rule => if rule.has_target(target) { weigh(rule) } else { 0 })
      <= larger.sum(rule => if rule.has_target(target) { weigh(rule) } else { 0 })
  }

  decreases smaller.size
  claim smaller.sum(weigh) <= larger.sum(weigh)

  if smaller.last() is some(last) {
    taken = (last.conditions, last.selector)
    split_off(smaller, taken, weigh)

    // The same target is taken from both sides.
    split_off(larger, taken, weigh)
    sum_by_target(
      smaller.filter(rule => not rule.has_target(taken)),
      larger.filter(rule => not rule.has_target(taken)),
      weigh,
    )
  }
}

proof fn split_off<D: Dialect>(rules: [Rule<D>], taken: Target<D>, weigh: fn(Rule<D>) -> Int) {
  spec rest = rules.filter(rule => not rule.has_target(taken))

  claim rules.sum(weigh)
    == rest.sum(weigh) + rules.sum(rule => if rule.has_target(taken) { weigh(rule) } else { 0 })
  claim every target: Target<D> {
    rest.sum(rule => if rule.has_target(target) { weigh(rule) } else { 0 })
      == if target == taken {
        0
      } else {
        rules.sum(rule => if rule.has_target(target) { weigh(rule) } else { 0 })
      }
  }

  if rules.size > 0 { split_off(rules[..rules.size - 1], taken, weigh) }
}

spec fn size_of<D: Dialect>(rule: Rule<Listed<D>>) -> Int {
  claim result >= 0

  heads_size(rule.conditions, rule.selector) + rule.declarations.sum(traced => traced.source.size)
}

spec fn heads_size<Condition: Key, Part: Key>(
  conditions: [Condition],
  selectors: [List<Part>],
) -> Int {
  claim result >= 0

  selectors.sum(selector => 1 + conditions.size + selector.size)
}

proof fn size_shrinks<D: Dialect>(
  before: [Rule<Listed<D>>],
  after: [Rule<Listed<D>>],
  given: [Group<D>],
  merged: [Group<D>],
) {
  require is_merged_from(before, after), all_mirror(before, given), all_mirror(after, merged)
  claim ungrouped_size(merged) <= ungrouped_size(given)

  prove every target: Target<Listed<D>> {
    after.sum(rule => if rule.has_target(target) { size_of(rule) } else { 0 })
      <= before.sum(rule => if rule.has_target(target) { size_of(rule) } else { 0 })
  } by {
    size_for(before, target)
    size_for(after, target)
  }

  sum_by_target(after, before, rule => size_of(rule))

  // The given groups have their rules' size,
  size_of_groups(before, given)

  // and so do the merged ones.
  size_of_groups(after, merged)
}

proof fn size_for<D: Dialect>(rules: [Rule<Listed<D>>], target: Target<Listed<D>>) {
  claim rules.sum(rule => if rule.has_target(target) { size_of(rule) } else { 0 })
    == count_with(rules, target) * heads_size(target.0, target.1)
      + declarations_for(rules, target).sum(traced => traced.source.size)

  if rules.size > 0 { size_for(rules[..rules.size - 1], target) }
}

proof fn size_of_groups<D: Dialect>(rules: [Rule<Listed<D>>], groups: [Group<D>]) {
  require all_mirror(rules, groups)
  claim ungrouped_size(groups) == rules.sum(rule => size_of(rule))

  last = rules.size - 1
  if last >= 0 { size_of_groups(rules[..last], groups[..last]) }
}

// `Group.times_given`, for the rule that stands for a group.
spec fn times_in<D: Grouping of Key>(
  rule: Rule<Listed<D>>,
  target: Target<D>,
  traced: Traced<D>,
) -> Int {
  claim result >= 0

  times_among(rule.conditions, rule.selector, rule.declarations, target, traced)
}

spec fn times_among<D: Grouping of Key>(
  conditions: [D.Condition],
  selectors: [List<D.Part>],
  declarations: [Traced<Listed<D>>],
  target: Target<D>,
  traced: Traced<D>,
) -> Int {
  if conditions != target.0 { return 0 }
  declarations.sum(each => {
    if each.declaration != traced.declaration { return 0 }
    times_paired(selectors, each.source, target.1, traced.source)
  })
}

proof fn counts_stay<D: Grouping of Key>(
  before: [Rule<Listed<D>>],
  after: [Rule<Listed<D>>],
  given: [Group<D>],
  merged: [Group<D>],
) {
  require is_merged_from(before, after), all_mirror(before, given), all_mirror(after, merged)
  claim every target: Target<D> {
    every traced: Traced<D> {
      times_given(merged, target, traced) == times_given(given, target, traced)
    }
  } by {
    count_stays(before, after, target, traced)
    times_in_groups(before, given, target, traced)

    // The groups on both sides have their rules' count.
    times_in_groups(after, merged, target, traced)
  }
}

proof fn count_stays<D: Grouping of Key>(
  before: [Rule<Listed<D>>],
  after: [Rule<Listed<D>>],
  target: Target<D>,
  traced: Traced<D>,
) {
  require is_merged_from(before, after)
  claim after.sum(rule => times_in(rule, target, traced))
    == before.sum(rule => times_in(rule, target, traced))

  prove every list: Target<Listed<D>> {
    after.sum(rule => if rule.has_target(list) { times_in(rule, target, traced) } else { 0 })
      == before.sum(rule => if rule.has_target(list) { times_in(rule, target, traced) } else { 0 })
  } by {
    times_for(before, list, target, traced)

    // Each side only depends on the list's declarations, which are the same.
    times_for(after, list, target, traced)
  }

  sum_by_target(after, before, rule => times_in(rule, target, traced))
  sum_by_target(before, after, rule => times_in(rule, target, traced))
}

proof fn times_for<D: Grouping of Key>(
  rules: [Rule<Listed<D>>],
  list: Target<Listed<D>>,
  target: Target<D>,
  traced: Traced<D>,
) {
  claim rules.sum(rule => if rule.has_target(list) { times_in(rule, target, traced) } else { 0 })
    == times_among(list.0, list.1, declarations_for(rules, list), target, traced)

  if rules.size > 0 { times_for(rules[..rules.size - 1], list, target, traced) }
}

proof fn times_in_groups<D: Grouping of Key>(
  rules: [Rule<Listed<D>>],
  groups: [Group<D>],
  target: Target<D>,
  traced: Traced<D>,
) {
  require all_mirror(rules, groups)
  claim times_given(groups, target, traced) == rules.sum(rule => times_in(rule, target, traced))

  last = rules.size - 1
  if last >= 0 {
    times_in_groups(rules[..last], groups[..last], target, traced)
  }
}
