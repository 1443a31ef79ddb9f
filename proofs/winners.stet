// Why the flat rules and the nested blocks have the same winner. Each is shown to have the winner
// of the blocks' combinations.

part of proved

spec fn Query.winner(self, dialect: D, all: [Combination<D>]) -> Traced<D>? {
  last = try all.last()
  own = if @applies(last.conditions, last.selector) {
    @last_setter(dialect, last.declarations)
  } else {
    none
  }

  own else @winner(dialect, all[..all.size - 1])
}

spec fn Query.meets_any(self, alternatives: [[D.Condition]]) -> Bool {
  any conditions in alternatives { @meets(conditions) }
}

spec fn Query.matches_any(self, selectors: [[D.Part]]) -> Bool {
  any selector in selectors { @matched.has(selector) }
}

proof fn later_combination_wins<D: Dialect>(
  dialect: D,
  query: Query<D>,
  earlier: [Combination<D>],
  later: [Combination<D>],
) {
  claim identical(
    query.winner(dialect, earlier + later),
    query.winner(dialect, later) else query.winner(dialect, earlier),
  )

  if later.size > 0 {
    later_combination_wins(dialect, query, earlier, later[..later.size - 1])
  }
}

proof fn winner_of_rules<D: Dialect>(dialect: D, query: Query<D>, rules: [Rule<D>]) {
  claim identical(
    query.flat_winner(dialect, rules),
    query.winner(dialect, meaning.as_combinations(rules)),
  )

  if rules.size > 0 {
    winner_of_rules(dialect, query, rules[..rules.size - 1])
    last_rule_wins(dialect, query, rules)
  }
}

proof fn dropping_keeps_the_winner<D: Dialect>(dialect: D, query: Query<D>, all: [Combination<D>]) {
  require query.is_possible(dialect)
  claim identical(query.winner(dialect, meaning.kept(dialect, all)), query.winner(dialect, all))

  if all.last() is some(last) {
    earlier = all[..all.size - 1]
    dropping_keeps_the_winner(dialect, query, earlier)
    prove query.meets(meaning.without_repeats(last.conditions)) == query.meets(last.conditions)
  }
}

proof fn winner_of_blocks<D: Dialect>(
  dialect: D,
  query: Query<D>,
  blocks: [Block<D>],
  joiner: [D.Part],
) {
  claim identical(
    query.section_winner(dialect, meaning.sections(blocks, joiner)),
    query.written_winner(dialect, blocks, joiner),
  )

  if blocks.last() is some(last) {
    earlier = blocks[..blocks.size - 1]
    top = meaning.top_place<D>(joiner)
    winner_of_blocks(dialect, query, earlier, joiner)
    winner_of_block(dialect, query, last, top)
    later_section_wins(dialect, query, meaning.sections(earlier, joiner), top.sections(last))
  }
}

spec fn Query.section_winner(self, dialect: D, sections: [Section<D>]) -> Traced<D>? {
  @winner(dialect, meaning.combinations(sections))
}

proof fn later_section_wins<D: Dialect>(
  dialect: D,
  query: Query<D>,
  earlier: [Section<D>],
  later: [Section<D>],
) {
  claim identical(
    query.section_winner(dialect, earlier + later),
    query.section_winner(dialect, later) else query.section_winner(dialect, earlier),
  )

  later_combination_wins(dialect, query, meaning.combinations(earlier), meaning.combinations(later))
}

proof fn winner_of_block<D: Dialect>(
  dialect: D,
  query: Query<D>,
  block: Block<D>,
  place: Place<D>,
) {
  decreases 1 + weight(block.items)
  claim identical(
    query.section_winner(dialect, place.sections(block)),
    if query.meets_any(place.scope.conditions) {
      query.block_winner(dialect, block, place)
    } else {
      none
    },
  )

  inside = place.inside(block)
  meets_pairs(query, place.scope.conditions, block.conditions)
  winner_of_items(dialect, query, block.items, block.source, inside)
  winner_of_section(dialect, query, Section<D> { scope: inside.scope, declarations: [] })
  later_section_wins(
    dialect,
    query,
    inside.bare_section(block),
    inside.sections_in(block.items, block.source),
  )
}

proof fn winner_of_items<D: Dialect>(
  dialect: D,
  query: Query<D>,
  items: [Item<D>],
  source: D.Source,
  place: Place<D>,
) {
  decreases weight(items)
  claim identical(
    query.section_winner(dialect, place.sections_in(items, source)),
    if query.meets_any(place.scope.conditions) {
      query.item_winner(dialect, items, source, place)
    } else {
      none
    },
  )

  if items.first() is some(:block(block)) {
    winner_of_block(dialect, query, block, place)
    winner_of_items(dialect, query, items[1..], source, place)
    later_section_wins(dialect, query, place.sections(block), place.sections_in(items[1..], source))
  } else {
    if items.size > 0 {
      section = Section<D> {
        scope: place.scope,
        declarations: meaning.leading_declarations(items, source),
      }

      rest = items[section.declarations.size..]
      winner_of_leading(dialect, query, items, source, place)
      winner_of_section(dialect, query, section)
      winner_of_items(dialect, query, rest, source, place)
      later_section_wins(dialect, query, [section], place.sections_in(rest, source))
    }
  }
}

proof fn winner_of_leading<D: Dialect>(
  dialect: D,
  query: Query<D>,
  items: [Item<D>],
  source: D.Source,
  place: Place<D>,
) {
  spec leading = meaning.leading_declarations(items, source)
  spec own = if query.matches_any(place.scope.selectors) {
    query.last_setter(dialect, leading)
  } else {
    none
  }

  claim identical(
    query.item_winner(dialect, items, source, place),
    query.item_winner(dialect, items[leading.size..], source, place) else own,
  )

  if items.first() is some(:declaration(_)) {
    winner_of_leading(dialect, query, items[1..], source, place)
  }
}

proof fn winner_of_section<D: Dialect>(dialect: D, query: Query<D>, section: Section<D>) {
  spec is_applied =
    query.meets_any(section.scope.conditions) and query.matches_any(section.scope.selectors)

  decreases section.scope.conditions.size

  claim identical(
    query.winner(dialect, section.combinations()),
    if is_applied { query.last_setter(dialect, section.declarations) } else { none },
  )

  all = section.scope.conditions
  if all.last() is some(conditions) {
    earlier = Section<D> {
      ..section,
      scope: Scope<D> { ..section.scope, conditions: all[..all.size - 1] },
    }

    row = section.scope.selectors.map(selector => Combination<D> {
      conditions,
      selector,
      declarations: section.declarations,
    })

    winner_of_section(dialect, query, earlier)
    winner_of_row(dialect, query, conditions, section.scope.selectors, section.declarations)
    later_combination_wins(dialect, query, earlier.combinations(), row)
  }
}

proof fn winner_of_row<D: Dialect>(
  dialect: D,
  query: Query<D>,
  conditions: [D.Condition],
  selectors: [[D.Part]],
  declarations: [Traced<D>],
) {
  claim identical(
    query.winner(dialect, selectors.map(selector => Combination<D> {
      conditions,
      selector,
      declarations,
    })),
    if query.meets(conditions) and query.matches_any(selectors) {
      query.last_setter(dialect, declarations)
    } else {
      none
    },
  )

  if selectors.size > 0 {
    winner_of_row(dialect, query, conditions, selectors[..selectors.size - 1], declarations)
  }
}

// Multiplying out "p or q" and "r or s" doesn't change when both hold.
proof fn meets_pairs<D: Dialect>(query: Query<D>, heads: [[D.Condition]], tails: [[D.Condition]]) {
  claim query.meets_any(pairs(heads, tails)) == (query.meets_any(heads) and query.meets_any(tails))

  if heads.last() is some(head) { meets_pairs(query, heads[..heads.size - 1], tails) }
}
