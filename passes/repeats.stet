// Leaves repeats out of a rule or a group. The last copy is the one that stays, since an earlier
// one can never win over it: in `x: 1; x: 2; x: 1`, keeping the first would let `x: 2` win. In a
// list of selectors, it's the last one that matches whose source wins.

import ../unnest { Dialect, Group, Rule, Shared }

pub fn from_rule<D: Dialect of Key>(dialect: D, take rule: Rule<D>) -> Rule<D> {
  kept = kept_declarations(dialect, rule.declarations.map(traced => traced.declaration))
  Rule { ..rule, declarations: picked(rule.declarations, kept) }
}

pub fn from_group<D: Dialect of Key>(dialect: D, take group: Group<D>) -> Group<D> {
  require group.declarations.all(shared => shared.sources.size == group.selectors.size)

  listed = kept_selectors(group.selectors)
  kept = kept_declarations(dialect, group.declarations.map(shared => shared.declaration))
  Group {
    conditions: group.conditions,
    selectors: picked(group.selectors, listed),
    declarations: kept.map(at => {
      shared = group.declarations[at]
      Shared<D> { declaration: shared.declaration, sources: picked(shared.sources, listed) }
    }),
  }
}

// The positions of the selectors that stay, in order.
fn kept_selectors<Part: Key + Copy + Owned>(selectors: [List<Part>]) -> List<Size> {
  var kept = List<Size>()
  for at, is_last in last_copies(selectors) {
    if is_last { kept.push(at) }
  }

  kept
}

// The positions of the declarations that stay, in order.
fn kept_declarations<D: Dialect of Key>(dialect: D, declarations: [D.Declaration]) -> List<Size> {
  is_last = last_copies(declarations)
  var kept = List<Size>()
  for at, declaration in declarations {
    if is_last[at] or dialect.properties(declaration).is_empty() { kept.push(at) }
  }

  kept
}

// For each item, whether no later one equals it.
fn last_copies<T: Key + Copy + Owned>(items: [T]) -> List<Bool> {
  var is_last = List.filled(items.size, false), seen = Set<T>()
  for at, item in reverse items { is_last[at] = seen.add(item) }
  is_last
}

fn picked<T: Copy + Owned>(items: [T], positions: [Size]) -> List<T> {
  positions.map(at => items[at])
}
