// The terms that the claims about leaving out repeats are written in.

part of unnest

// Only repeats have gone from the given rule, and all of them have.
pub spec fn is_rule_without_repeats<D: Dialect of Key>(
  dialect: D,
  rule: Rule<D>,
  given: Rule<D>,
) -> Bool {
  values = given.declarations.map(traced => traced.declaration)
  rule.has_target((given.conditions, given.selector))
    and has_each_once(dialect, rule.declarations.map(traced => traced.declaration), values)
    and (every traced in rule.declarations { given.declarations.has(traced) })
    and if has_no_repeats(dialect, values) { identical(rule, given) }
}

// The same for a group. Each selector and declaration still has a source that the two had.
pub spec fn is_group_without_repeats<D: Dialect of Key>(
  dialect: D,
  group: Group<D>,
  given: Group<D>,
) -> Bool {
  values = given.declarations.map(shared => shared.declaration)
  group.conditions == given.conditions
    and group.selectors.all_distinct(selector => selector)
    and (every selector: List<D.Part> {
      group.selectors.has(selector) == given.selectors.has(selector)
    })
    and has_each_once(dialect, group.declarations.map(shared => shared.declaration), values)
    and group.has_sources()
    and (every at, selector in group.selectors {
      every shared in group.declarations {
        gives(given, selector, shared.declaration, shared.sources[at])
      }
    })
    and if has_no_repeats(dialect, values) and given.selectors.all_distinct(selector => selector) {
      identical(group, given)
    }
}

// Each of the given declarations is kept once, or as often as it's given if it sets nothing.
pub spec fn has_each_once<D: Dialect of Key>(
  dialect: D,
  kept: [D.Declaration],
  given: [D.Declaration],
) -> Bool {
  every declaration: D.Declaration {
    times = given.count_of(declaration)
    kept.count_of(declaration)
      == if dialect.properties(declaration).is_empty() { times } else { min(times, 1) }
  }
}

pub spec fn has_no_repeats<D: Dialect of Key>(dialect: D, declarations: [D.Declaration]) -> Bool {
  every at, declaration in declarations {
    dialect.properties(declaration).is_empty() or not declarations[at + 1..].has(declaration)
  }
}

// Whether the group gives this selector this declaration, from this source.
pub spec fn gives<D: Dialect of Key>(
  group: Group<D>,
  selector: List<D.Part>,
  declaration: D.Declaration,
  source: D.Source,
) -> Bool {
  any shared in group.declarations {
    shared.declaration == declaration and any at in 0..group.selectors.size {
      group.selectors[at] == selector and shared.sources.get(at) == source
    }
  }
}
