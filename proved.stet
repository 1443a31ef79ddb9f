// The harm that must never happen: an engine that's given the flat rules picks another winner than
// someone who reads the nested blocks. That reader multiplies out no conditions, and knows nothing
// of sections, contradictions or merging, so this would show a slip there in meaning.stet too.

part proofs/rule_winner, proofs/winners

import ./meaning { Combination, Place, Scope, Section, pairs, weight }
import ./unnest { Block, Cap, Dialect, Group, Grouping, Item, Rule, Traced, cascade }

// What an engine is asked: who sets a property, where these conditions hold and these selectors
// match, and no others do.
pub spec data Query<D: Dialect> { property: D.Property, facts: [D.Condition], matched: [[D.Part]] }

pub proof fn flattening_keeps_the_winner<D: Dialect>(
  dialect: D,
  blocks: [Block<D>],
  limit: Size,
  query: Query<D>,
) {
  require query.is_possible(dialect)
  claim if unnest.flatten(dialect, blocks, limit) returns rules {
    identical(
      query.flat_winner(dialect, rules),
      query.written_winner(dialect, blocks, dialect.joiner()),
    )
  }

  expanding_keeps_the_winner(dialect, blocks, limit, query)
}

pub proof fn expanding_keeps_the_winner<D: Dialect>(
  dialect: D,
  blocks: [Block<D>],
  limit: Size,
  query: Query<D>,
) {
  require query.is_possible(dialect)
  claim if unnest.expand(dialect, blocks, limit) returns rules {
    identical(
      query.flat_winner(dialect, rules),
      query.written_winner(dialect, blocks, dialect.joiner()),
    )
  }

  dropping_keeps_the_winner(
    dialect,
    query,
    meaning.combinations(meaning.sections(blocks, dialect.joiner())),
  )
  winner_of_blocks(dialect, query, blocks, dialect.joiner())
  if unnest.expand(dialect, blocks, limit) returns rules { winner_of_rules(dialect, query, rules) }
}

pub proof fn grouping_keeps_the_winner<D: Grouping of Key>(
  dialect: D,
  blocks: [Block<D>],
  limit: Size,
  cap: Cap?,
  query: Query<D>,
) {
  require query.is_possible(dialect)
  claim if unnest.group(dialect, blocks, limit, cap) returns groups {
    identical(
      query.group_winner(dialect, groups),
      query.written_winner(dialect, blocks, dialect.joiner()),
    )
  }

  expanding_keeps_the_winner(dialect, blocks, limit, query)
}

pub proof fn grouping_rules_keeps_the_winner<D: Grouping of Key>(
  dialect: D,
  rules: [Rule<D>],
  cap: Cap?,
  query: Query<D>,
) {
  claim if unnest.group_rules(dialect, rules, cap) returns groups {
    identical(query.group_winner(dialect, groups), query.flat_winner(dialect, rules))
  }
}

pub proof fn rules_without_repeats_keep_the_winner<D: Dialect of Key>(
  dialect: D,
  rules: [Rule<D>],
  query: Query<D>,
) {
  claim if unnest.rules_without_repeats(dialect, rules) returns after {
    identical(query.flat_winner(dialect, after), query.flat_winner(dialect, rules))
  }
}

pub proof fn groups_without_repeats_keep_the_winner<D: Dialect of Key>(
  dialect: D,
  groups: [Group<D>],
  query: Query<D>,
) {
  claim if unnest.groups_without_repeats(dialect, groups) returns after {
    identical(query.group_winner(dialect, after), query.group_winner(dialect, groups))
  }
}

// The dialect doesn't call anything contradictory that applies here. It's never asked about a list
// that repeats a condition, so it may say what it likes of one.
pub spec fn Query.is_possible(self, dialect: D) -> Bool {
  every conditions: List<D.Condition> {
    every selector: List<D.Part> {
      if conditions.all_distinct(each => each) and @applies(conditions, selector) {
        not dialect.is_contradictory(conditions, selector)
      }
    }
  }
}

pub spec fn Query.applies(self, conditions: [D.Condition], selector: [D.Part]) -> Bool {
  @meets(conditions) and @matched.has(selector)
}

pub spec fn Query.meets(self, conditions: [D.Condition]) -> Bool {
  every condition in conditions { @facts.has(condition) }
}

// The last declaration that sets the property, in a rule that applies.
pub spec fn Query.flat_winner(self, dialect: D, rules: [Rule<D>]) -> Traced<D>? {
  winner = try cascade(dialect, rules, @property)
    .filter(each => @applies(each.conditions, each.selector))
    .last()
  winner.traced
}

// The last declaration that sets the property, in a group that applies.
pub spec fn Query.group_winner(self, dialect: D, groups: [Group<D>]) -> Traced<D>? {
  last = try groups.last()
  @winner_in(dialect, last) else @group_winner(dialect, groups[..groups.size - 1])
}

// Its source is the one for the last selector that matches.
pub spec fn Query.winner_in(self, dialect: D, group: Group<D>) -> Traced<D>? {
  if not @meets(group.conditions) { return none }
  at = try group.selectors.find_last_where(selector => @matched.has(selector))
  shared =
    try group.declarations.last_where(each => dialect.properties(each.declaration).has(@property))
  Traced<D> { declaration: shared.declaration, source: try shared.sources.get(at) }
}

// The last declaration that was written for the property, in a block that applies.
pub spec fn Query.written_winner(
  self,
  dialect: D,
  blocks: [Block<D>],
  joiner: [D.Part],
) -> Traced<D>? {
  last = try blocks.last()
  @block_winner(dialect, last, meaning.top_place<D>(joiner))
    else @written_winner(dialect, blocks[..blocks.size - 1], joiner)
}

pub spec fn Query.block_winner(self, dialect: D, block: Block<D>, place: Place<D>) -> Traced<D>? {
  decreases 1 + weight(block.items)

  is_met = block.conditions.is_empty() or any conditions in block.conditions { @meets(conditions) }
  if is_met {
    @item_winner(dialect, block.items, block.source, place.inside(block))
  } else {
    none
  }
}

// The place is only used for its selectors.
pub spec fn Query.item_winner(
  self,
  dialect: D,
  items: [Item<D>],
  source: D.Source,
  place: Place<D>,
) -> Traced<D>? {
  decreases weight(items)

  first = try items.first()
  if @item_winner(dialect, items[1..], source, place) is some(later) { return later }
  match first {
    :block(block) => @block_winner(dialect, block, place)
    :declaration(declaration) => {
      is_matched = any selector in place.scope.selectors { @matched.has(selector) }
      if not (is_matched and dialect.properties(declaration).has(@property)) { return none }
      Traced<D> { declaration, source }
    }
  }
}
