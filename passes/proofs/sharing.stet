// Why adding a selector to an earlier group is like adding its rule at the end.

part of sharing

spec fn Sharer.is_sound(self, dialect: D, cap: Cap?) -> Bool {
  (every group in @groups { group.is_well_formed(dialect, cap) })
    and every body, at in @last_with_body {
      at < @groups.size and is_open_to(dialect, @groups[at], body)
    }
}

// The group has this body, and no lone selector.
spec fn is_open_to<D: Grouping of Key>(dialect: D, group: Group<D>, body: Body<D>) -> Bool {
  group.conditions == body.0
    and group.declarations.size == body.1.size
    and (every at, shared in group.declarations { shared.declaration == body.1[at] })
    and every selector in group.selectors {
      selector.size > 0 and not dialect.stands_alone(selector)
    }
}

// The group has gained the rule's selector and its sources, and nothing else.
spec fn has_joined<D: Grouping of Key>(before: Group<D>, after: Group<D>, rule: Rule<D>) -> Bool {
  after.conditions == before.conditions
    and after.selectors == before.selectors + [rule.selector]
    and after.declarations.size == before.declarations.size
    and after.declarations.size == rule.declarations.size
    and every at, shared in after.declarations {
      shared.declaration == before.declarations[at].declaration
        and shared.sources == before.declarations[at].sources + [rule.declarations[at].source]
    }
}
