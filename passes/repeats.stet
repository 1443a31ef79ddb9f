// Leaves repeats out of a rule or a group. The last copy is the one that stays, since an earlier
// one can never win over it: in `x: 1; x: 2; x: 1`, keeping the first would let `x: 2` win. In a
// list of selectors, it's the last one that matches whose source wins.

import ../unnest { Dialect, Group, Rule, Shared }

pub fn from_rule<D: Dialect of Key>(dialect: D, take rule: Rule<D>) -> Rule<D> {
  kept = kept_declarations(dialect, rule.declarations.map(traced => traced.declaration))
  Rule { ..rule, declarations: picked(rule.declarations, kept) }
}

pub fn from_group<D: Dialect of Key>(dialect: D, take group: Group<D>) -> Group<D> {
  require group.declarations.all(shared => shared.sources.size == group.selectors.size)

  listed = last_copies(group.selectors, _ => false)
  kept = kept_declarations(dialect, group.declarations.map(shared => shared.declaration))
  Group {
    conditions: group.conditions,
    selectors: picked(group.selectors, listed),
    declarations: kept.map(at => {
      shared = group.declarations[at]
      Shared<D> { declaration: shared.declaration, sources: picked(shared.sources, listed) }
    }),
  }
}

fn kept_declarations<D: Dialect of Key>(dialect: D, declarations: [D.Declaration]) -> List<Size> {
  claim every at in result { at < declarations.size }

  last_copies(declarations, declaration => dialect.properties(declaration).is_empty())
}

// The positions, in order, of each item that no later one equals, or that may be repeated.
fn last_copies<T: Key + Copy + Owned>(items: [T], may_repeat: pure fn(T) -> Bool) -> List<Size> {
  claim every at in result { at < items.size }

  var kept = List<Size>(), seen = Set<T>()
  for at, item in reverse items {
    if seen.add(item) or may_repeat(item) { kept.push(at) }
  }

  kept.reversed()
}

fn picked<T: Copy + Owned>(items: [T], positions: [Size]) -> List<T> {
  require positions.all(at => at < items.size)

  positions.map(at => items[at])
}
