// Leaves repeats out of a rule or a group. The last copy is the one that stays, since an earlier
// one can never win over it: in `x: 1; x: 2; x: 1`, keeping the first would let `x: 2` win. In a
// list of selectors, it's the last one that matches whose source wins.

part proofs/repeats

import ../proved { Query }
import ../unnest {
  Dialect, Group, Rule, Shared, Traced, WrongSources, has_each_once, has_no_repeats,
  is_group_without_repeats, is_rule_without_repeats,
}

pub fn from_rules<D: Dialect of Key>(dialect: D, take rules: List<Rule<D>>) -> List<Rule<D>> {
  claim result.size == (old rules).size
  claim every at, rule in result { is_rule_without_repeats(dialect, rule, (old rules)[at]) }
  claim every query: Query<D> {
    identical(query.flat_winner(dialect, result), query.flat_winner(dialect, old rules))
  } by {
    rules_keep_the_winner(dialect, query, result, old rules)
  }

  for edit rule in rules { rule = from_rule(dialect, rule) }
  rules
}

pub fn from_groups<D: Dialect of Key>(dialect: D, take groups: List<Group<D>>) -> List<Group<D>>
    fails WrongSources {
  claim succeeds == every group in old groups { group.has_sources() }
  claim if succeeds {
    result.size == (old groups).size
      and every at, group in result { is_group_without_repeats(dialect, group, (old groups)[at]) }
  }

  claim if succeeds {
    every query: Query<D> {
      identical(query.group_winner(dialect, result), query.group_winner(dialect, old groups))
    }
  } by {
    groups_keep_the_winner(dialect, query, result, old groups)
  }

  for edit group in groups {
    if group.declarations.any(shared => shared.sources.size != group.selectors.size) {
      fail WrongSources {}
    }

    group = from_group(dialect, group)
  }

  groups
}

fn from_rule<D: Dialect of Key>(dialect: D, take rule: Rule<D>) -> Rule<D> {
  claim is_rule_without_repeats(dialect, result, old rule)
  claim every query: Query<D> {
    identical(query.rule_winner(dialect, result), query.rule_winner(dialect, old rule))
  }

  kept = kept_declarations(dialect, rule.declarations.map(traced => traced.declaration))
  proof all_are_kept(kept, rule.declarations.size)
  after = Rule { ..rule, declarations: picked(rule.declarations, kept) }
  prove every query: Query<D> {
    identical(query.rule_winner(dialect, after), query.rule_winner(dialect, old rule))
  } by {
    last_setter_stays(dialect, query, after, old rule, kept)
  }

  after
}

fn from_group<D: Dialect of Key>(dialect: D, take group: Group<D>) -> Group<D> {
  require group.declarations.all(shared => shared.sources.size == group.selectors.size)
  claim is_group_without_repeats(dialect, result, old group)
  claim every query: Query<D> {
    identical(query.winner_in(dialect, result), query.winner_in(dialect, old group))
  }

  listed = last_copies(group.selectors, _ => false)
  kept = kept_declarations(dialect, group.declarations.map(shared => shared.declaration))
  proof all_are_kept(listed, group.selectors.size)
  proof all_are_kept(kept, group.declarations.size)
  prove every selector in group.selectors {
    any at in listed { group.selectors[at] == selector }
  }

  after = Group {
    conditions: group.conditions,
    selectors: picked(group.selectors, listed),
    declarations: kept.map(at => {
      shared = group.declarations[at]
      Shared<D> { declaration: shared.declaration, sources: picked(shared.sources, listed) }
    }),
  }

  prove every query: Query<D> {
    identical(query.winner_in(dialect, after), query.winner_in(dialect, old group))
  } by {
    winner_stays(dialect, query, after, old group, listed, kept)
  }

  after
}

fn kept_declarations<D: Dialect of Key>(dialect: D, declarations: [D.Declaration]) -> List<Size> {
  claim every at in result { at < declarations.size }
  claim has_each_once(dialect, result.map(at => declarations[at]), declarations)
  claim is_ascending(result)
  claim every at, declaration in declarations {
    result.has(at)
      == (dialect.properties(declaration).is_empty() or not declarations[at + 1..].has(declaration))
  }

  last_copies(declarations, declaration => dialect.properties(declaration).is_empty())
}

// The positions, in order, of each item that no later one equals, or that may be repeated.
fn last_copies<T: Key + Copy + Owned>(items: [T], may_repeat: pure fn(T) -> Bool) -> List<Size> {
  claim every at in result { at < items.size }
  claim is_ascending(result)
  claim every at, item in items {
    result.has(at) == (may_repeat(item) or not items[at + 1..].has(item))
  }

  claim every item: T {
    times = items.count_of(item)
    result.count(at => items.get(at) == item)
      == if may_repeat(item) { times } else { min(times, 1) }
  }

  var kept = List<Size>(), seen = Set<T>()
  for at, item in reverse items {
    invariant every each: T { seen.has(each) == items[at..].has(each) }
    invariant every done in kept { at <= done < items.size }
    invariant every later in 0..kept.size {
      every earlier in 0..later { kept[earlier] > kept[later] }
    }

    invariant every done in at..items.size {
      kept.has(done) == (may_repeat(items[done]) or not items[done + 1..].has(items[done]))
    }

    invariant every each: T {
      times = items[at..].count_of(each)
      kept.count(done => items.get(done) == each)
        == if may_repeat(each) { times } else { min(times, 1) }
    }

    if seen.add(item) or may_repeat(item) { kept.push(at) }
  }

  kept.reversed()
}

fn picked<T: Copy + Owned>(items: [T], positions: [Size]) -> List<T> {
  require positions.all(at => at < items.size)

  positions.map(at => items[at])
}
