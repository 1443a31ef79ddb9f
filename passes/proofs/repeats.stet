// Why the last copies are enough.

part of repeats

spec fn is_ascending(positions: [Size]) -> Bool {
  every later in 0..positions.size {
    every earlier in 0..later { positions[earlier] < positions[later] }
  }
}

// Where nothing is left out, each item stays in its place.
proof fn all_are_kept(positions: [Size], size: Size) {
  require is_ascending(positions), every at in positions { at < size }
  claim if every at in 0..size { positions.has(at) } {
    positions.size == size and every index, at in positions { at == index }
  }

  if size > 0 and positions.has(size - 1) {
    all_are_kept(positions[..positions.size - 1], size - 1)
  }
}

// The positions are in order, and include that of each item's last copy.
spec fn has_last_copies<T: Key>(positions: [Size], items: [T]) -> Bool {
  is_ascending(positions)
    and (every at in positions { at < items.size })
    and every at, item in items { positions.has(at) or items[at + 1..].has(item) }
}

// The last item to pass a test is a last copy, since a later copy would pass too.
proof fn last_match_stays<T: Key>(items: [T], kept: [Size], test: fn(T) -> Bool) {
  require has_last_copies(kept, items)
  claim if items.find_last_where(test) is some(last) {
    any index in 0..kept.size {
      kept[index] == last and every later in index + 1..kept.size { not test(items[kept[later]]) }
    }
  }
}

proof fn last_setter_stays<D: Dialect of Key>(
  dialect: D,
  query: Query<D>,
  after: Rule<D>,
  before: Rule<D>,
  kept: [Size],
) {
  spec values = before.declarations.map(traced => traced.declaration)

  require has_last_copies(kept, values), after.declarations.size == kept.size
  require every index, at in kept {
    identical(after.declarations[index], before.declarations[at])
  }

  claim identical(
    query.last_setter(dialect, after.declarations),
    query.last_setter(dialect, before.declarations),
  )

  // Equal declarations set the same properties, whatever their sources.
  last_match_stays(values, kept, value => dialect.properties(value).has(query.property))
}

proof fn winner_stays<D: Dialect of Key>(
  dialect: D,
  query: Query<D>,
  after: Group<D>,
  before: Group<D>,
  listed: [Size],
  kept: [Size],
) {
  spec values = before.declarations.map(shared => shared.declaration)

  require after.conditions == before.conditions, before.has_sources(), after.has_sources()
  require has_last_copies(listed, before.selectors), after.selectors.size == listed.size
  require has_last_copies(kept, values), after.declarations.size == kept.size
  require every index, at in listed { after.selectors[index] == before.selectors[at] }
  require every row, shared in after.declarations {
    given = before.declarations[kept[row]]
    shared.declaration == given.declaration
      and every index, at in listed { shared.sources[index] == given.sources[at] }
  }

  claim identical(query.winner_in(dialect, after), query.winner_in(dialect, before))

  last_match_stays(before.selectors, listed, selector => query.matched.has(selector))
  last_match_stays(values, kept, value => dialect.properties(value).has(query.property))
}

proof fn rules_keep_the_winner<D: Dialect of Key>(
  dialect: D,
  query: Query<D>,
  after: [Rule<D>],
  before: [Rule<D>],
) {
  require after.size == before.size
  require every at, rule in after {
    identical(query.rule_winner(dialect, rule), query.rule_winner(dialect, before[at]))
  }

  claim identical(query.flat_winner(dialect, after), query.flat_winner(dialect, before))

  last = after.size - 1
  if last >= 0 {
    rules_keep_the_winner(dialect, query, after[..last], before[..last])
    proved.last_rule_wins(dialect, query, after)

    // The last rule has the same winner on both sides.
    proved.last_rule_wins(dialect, query, before)
  }
}

proof fn groups_keep_the_winner<D: Dialect of Key>(
  dialect: D,
  query: Query<D>,
  after: [Group<D>],
  before: [Group<D>],
) {
  require after.size == before.size
  require every at, group in after {
    identical(query.winner_in(dialect, group), query.winner_in(dialect, before[at]))
  }

  claim identical(query.group_winner(dialect, after), query.group_winner(dialect, before))

  last = after.size - 1
  if last >= 0 {
    groups_keep_the_winner(dialect, query, after[..last], before[..last])
  }
}
