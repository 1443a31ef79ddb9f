// Why adding a selector to an earlier group is like adding its rule at the end.

part of sharing

spec fn Sharer.is_sound(self, dialect: D, cap: Cap?) -> Bool {
  (every group in @groups { group.is_well_formed(dialect, cap) })
    and every _, last in @setters.last { last < @groups.size }
    and every body, at in @last_with_body {
      at < @groups.size and is_open_to(dialect, @groups[at], body)
    }
    and every at, group in @groups {
      every property: D.Property {
        if sets(dialect, group, property) {
          @setters.last.get(property) is some(last) and at <= last
        }
      }
    }
}

spec fn sets<D: Grouping of Key>(dialect: D, group: Group<D>, property: D.Property) -> Bool {
  any shared in group.declarations { dialect.properties(shared.declaration).has(property) }
}

// The group has this body, and no lone selector.
spec fn is_open_to<D: Grouping of Key>(dialect: D, group: Group<D>, body: Body<D>) -> Bool {
  group.conditions == body.0
    and group.declarations.size == body.1.size
    and (every at, shared in group.declarations { shared.declaration == body.1[at] })
    and every selector in group.selectors {
      selector.size > 0 and not dialect.stands_alone(selector)
    }
}

// The group has gained the rule's selector and its sources, and nothing else.
spec fn has_joined<D: Grouping of Key>(before: Group<D>, after: Group<D>, rule: Rule<D>) -> Bool {
  after.conditions == before.conditions
    and after.selectors == before.selectors + [rule.selector]
    and after.declarations.size == before.declarations.size
    and after.declarations.size == rule.declarations.size
    and every at, shared in after.declarations {
      shared.declaration == before.declarations[at].declaration
        and shared.sources == before.declarations[at].sources + [rule.declarations[at].source]
    }
}

// The group is made of this rule alone.
spec fn is_only<D: Grouping of Key>(group: Group<D>, rule: Rule<D>) -> Bool {
  group.selectors == [rule.selector]
    and is_like(group, rule)
    and every at, shared in group.declarations { shared.sources == [rule.declarations[at].source] }
}

spec fn is_like<D: Grouping of Key>(group: Group<D>, rule: Rule<D>) -> Bool {
  group.conditions == rule.conditions
    and group.declarations.size == rule.declarations.size
    and every at, shared in group.declarations {
      shared.declaration == rule.declarations[at].declaration
    }
}

proof fn starting<D: Grouping of Key>(dialect: D, group: Group<D>, rule: Rule<D>) {
  require is_only(group, rule)
  claim every query: Query<D> {
    identical(query.winner_in(dialect, group), query.rule_winner(dialect, rule))
  }

  claim every property: D.Property {
    sets(dialect, group, property) == rule.sets(dialect, property)
  }

  claim group.ungrouped_size() == rule.size()
  claim every target: Target<D> {
    every traced: Traced<D> {
      group.times_given(target, traced) == times_in_rule(rule, target, traced)
    }
  }
}

proof fn joining<D: Grouping of Key>(
  dialect: D,
  before: [Group<D>],
  after: [Group<D>],
  at: Int,
  rule: Rule<D>,
) {
  require 0 <= at < before.size, after.size == before.size
  require identical(after, before.with_item_at(at, after[at]))
  require before[at].has_sources(),
    is_like(before[at], rule),
    has_joined(before[at], after[at], rule)
  require every later in at + 1..before.size {
    every property: D.Property {
      not (rule.sets(dialect, property) and sets(dialect, before[later], property))
    }
  }

  claim every query: Query<D> {
    identical(
      query.group_winner(dialect, after),
      query.rule_winner(dialect, rule) else query.group_winner(dialect, before),
    )
  } by {
    joining_keeps_the_winner(dialect, query, before, after, at, rule)
  }

  claim ungrouped_size(after) == ungrouped_size(before) + rule.size()

  claim every target: Target<D> {
    every traced: Traced<D> {
      times_given(after, target, traced)
        == times_given(before, target, traced) + times_in_rule(rule, target, traced)
    }
  } by {
    last_selector_counts(before[at], after[at], rule, target, traced)
  }
}

proof fn joining_keeps_the_winner<D: Grouping of Key>(
  dialect: D,
  query: Query<D>,
  before: [Group<D>],
  after: [Group<D>],
  at: Int,
  rule: Rule<D>,
) {
  require 0 <= at < before.size, after.size == before.size
  require identical(after, before.with_item_at(at, after[at]))
  require before[at].has_sources(),
    is_like(before[at], rule),
    has_joined(before[at], after[at], rule)
  require if rule.sets(dialect, query.property) {
    every later in at + 1..before.size { not sets(dialect, before[later], query.property) }
  }

  claim identical(
    query.group_winner(dialect, after),
    query.rule_winner(dialect, rule) else query.group_winner(dialect, before),
  )

  last = before.size - 1
  if at < last {
    joining_keeps_the_winner(dialect, query, before[..last], after[..last], at, rule)
  } else {
    last_selector_wins(dialect, query, before[at], after[at], rule)
  }
}

proof fn last_selector_wins<D: Grouping of Key>(
  dialect: D,
  query: Query<D>,
  before: Group<D>,
  after: Group<D>,
  rule: Rule<D>,
) {
  require before.has_sources(), is_like(before, rule), has_joined(before, after, rule)
  claim identical(
    query.winner_in(dialect, after),
    query.rule_winner(dialect, rule) else query.winner_in(dialect, before),
  )
}

// How many times the rule gives this declaration, from this source, to a target.
spec fn times_in_rule<D: Grouping of Key>(
  rule: Rule<D>,
  target: Target<D>,
  traced: Traced<D>,
) -> Int {
  if rule.has_target(target) { rule.declarations.count_of(traced) } else { 0 }
}

proof fn last_selector_counts<D: Grouping of Key>(
  before: Group<D>,
  after: Group<D>,
  rule: Rule<D>,
  target: Target<D>,
  traced: Traced<D>,
) {
  require before.has_sources(), is_like(before, rule), has_joined(before, after, rule)
  decreases rule.declarations.size
  claim after.times_given(target, traced)
    == before.times_given(target, traced) + times_in_rule(rule, target, traced)

  last = rule.declarations.size - 1
  if last >= 0 {
    last_selector_counts(
      Group { ..before, declarations: before.declarations[..last] },
      Group { ..after, declarations: after.declarations[..last] },
      Rule { ..rule, declarations: rule.declarations[..last] },
      target,
      traced,
    )
  }
}
