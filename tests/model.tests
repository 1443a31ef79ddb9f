// Slow, plain readings of the spec, for any dialect. They share no code with the package.

import unnest { Block, Dialect, Group, Grouping, Piece, Rule, Shared, Traced }

// Replaces the first piece in each possible way, and then the rest.
fn replaced<Part: Copy + Owned>(pieces: [Piece<Part>], parents: [List<Part>]) -> List<List<Part>> {
  first = pieces.first() else return [[]]
  starts: List<List<Part>> = if first is :part(part) { [[part]] } else { parents }
  starts.flat_map(start => replaced(pieces[1..], parents).map(rest => start + rest))
}

// The result is empty outside every selector.
pub fn selectors_in<D: Dialect>(
  dialect: D,
  block: Block<D>,
  parents: [List<D.Part>],
) -> List<List<D.Part>> {
  if block.selectors.is_empty() { return parents }
  block.selectors.flat_map(pieces => {
    own = replaced(pieces, parents)
    if parents.is_empty() or pieces.has(:parent) { return own }
    parents.map(parent => parent + dialect.joiner() + own[0])
  })
}

pub fn or_one_empty<T: Copy>(lists: [List<T>]) -> List<List<T>> {
  if lists.is_empty() { [[]] } else { lists }
}

// Every combination, with nothing dropped. A block without declarations gives empty rules.
fn combinations<D: Dialect>(
  dialect: D,
  block: Block<D>,
  parents: [List<D.Part>],
  outer: [List<D.Condition>],
) -> List<Rule<D>> {
  selectors = selectors_in(dialect, block, parents)
  lifted = outer.flat_map(all => or_one_empty(block.conditions).map(own => all + own))
  empty_rules = lifted.flat_map(all => {
    or_one_empty(selectors).map(selector => Rule<D> { conditions: all, selector, declarations: [] })
  })

  var rules = List<Rule<D>>()
  if block.items.all(item => item is :block(_)) { rules.extend(empty_rules) }
  for at, item in block.items {
    match item {
      :block(inner) => rules.append(combinations(dialect, inner, selectors, lifted))
      :declaration(declaration) => {
        if at == 0 or block.items[at - 1] is :block(_) { rules.extend(empty_rules) }
        for index in rules.size - empty_rules.size..rules.size {
          rules[index].declarations.push(Traced { declaration, source: block.source })
        }
      }
    }
  }

  rules
}

fn all_combinations<D: Dialect>(dialect: D, blocks: [Block<D>]) -> List<Rule<D>> {
  blocks.flat_map(block => combinations(dialect, block, [], [[]]))
}

pub fn expand<D: Dialect>(dialect: D, blocks: [Block<D>]) -> List<Rule<D>> {
  var rules = List<Rule<D>>()
  for rule in all_combinations(dialect, blocks) {
    var distinct = List<D.Condition>()
    for condition in rule.conditions { distinct.push_unique(condition) }
    if rule.declarations.is_empty() or dialect.is_contradictory(distinct, rule.selector) {
      continue
    }

    rules.push(Rule { ..rule, conditions: distinct })
  }

  rules
}

pub fn size<D: Dialect>(dialect: D, blocks: [Block<D>]) -> Int {
  size_of(all_combinations(dialect, blocks))
}

pub fn size_of<D: Dialect>(rules: [Rule<D>]) -> Int {
  rules.sum(rule => 1 + rule.conditions.size + rule.selector.size + rule.declarations.size)
}

// The source of the first block that refers to a parent, and has no selector around it.
pub fn first_orphan<D: Dialect>(blocks: [Block<D>]) -> D.Source? {
  for block in blocks {
    if block.selectors.any(pieces => pieces.has(:parent)) { return block.source }
    if not block.selectors.is_empty() { continue }
    for item in block.items {
      if item is :block(inner) and first_orphan([inner]) is some(source) { return source }
    }
  }

  none
}

fn properties_of<D: Dialect>(dialect: D, rule: Rule<D>) -> Set<D.Property> {
  Set.of(rule.declarations.flat_map(traced => dialect.properties(traced.declaration)))
}

// Walks back from the end until it meets a rule like this one, or one that's in the way.
fn merge_position<D: Dialect>(dialect: D, earlier: [Rule<D>], rule: Rule<D>) -> Int? {
  for at, other in reverse earlier {
    if other.conditions == rule.conditions and other.selector == rule.selector { return at }
    if properties_of(dialect, other).has_any(properties_of(dialect, rule)) { return none }
  }

  none
}

pub fn merge<D: Dialect>(dialect: D, rules: [Rule<D>]) -> List<Rule<D>> {
  var merged = List<Rule<D>>()
  for rule in rules {
    if merge_position(dialect, merged, rule) is some(at) {
      merged[at].declarations.extend(rule.declarations)
    } else {
      merged.push(rule)
    }
  }

  merged
}

fn values_of<D: Dialect>(group: Group<D>) -> List<D.Declaration> {
  group.declarations.map(shared => shared.declaration)
}

// Whether any of the groups sets a property that this one does.
fn is_in_the_way<D: Dialect>(dialect: D, groups: [Group<D>], moving: Group<D>) -> Bool {
  own = values_of(moving).flat_map(value => dialect.properties(value))
  groups
    .flat_map(group => values_of(group))
    .any(value => { dialect.properties(value).any(property => own.has(property)) })
}

fn is_lone<D: Grouping of Key>(dialect: D, group: Group<D>) -> Bool {
  group.selectors.any(selector => selector.size == 0 or dialect.stands_alone(selector))
}

fn share<D: Grouping of Key>(dialect: D, rules: [Rule<D>], cap: Int?) -> List<Group<D>> {
  var groups = List<Group<D>>()
  for rule in rules {
    own = Group<D> {
      conditions: rule.conditions,
      selectors: [rule.selector],
      declarations: rule.declarations.map(traced => {
        Shared<D> { declaration: traced.declaration, sources: [traced.source] }
      }),
    }

    nearest = groups.find_last_where(other => {
      not is_lone(dialect, other)
        and other.conditions == own.conditions
        and values_of(other) == values_of(own)
    })

    if nearest is some(at)
        and not is_lone(dialect, own)
        and cap != groups[at].selectors.size
        and not is_in_the_way(dialect, groups[at + 1..], own) {
      groups[at].selectors.push(rule.selector)
      for index, traced in rule.declarations {
        groups[at].declarations[index].sources.push(traced.source)
      }
    } else {
      groups.push(own)
    }
  }

  groups
}

pub fn group<D: Grouping of Key>(dialect: D, rules: [Rule<D>], cap: Int?) -> List<Group<D>> {
  var groups = List<Group<D>>()
  for own in share(dialect, rules, cap) {
    nearest = groups.find_last_where(other => {
      other.conditions == own.conditions and other.selectors == own.selectors
    })

    if nearest is some(at) and not is_in_the_way(dialect, groups[at + 1..], own) {
      groups[at].declarations.extend(own.declarations)
    } else {
      groups.push(own)
    }
  }

  groups
}

// Adds each declaration to the end, after taking out any earlier copy, if it sets something.
pub fn rule_without_repeats<D: Dialect of Key>(dialect: D, rule: Rule<D>) -> Rule<D> {
  var declarations = List<Traced<D>>()
  for traced in rule.declarations {
    if dialect.properties(traced.declaration).size > 0 {
      declarations.retain(earlier => earlier.declaration != traced.declaration)
    }

    declarations.push(traced)
  }

  Rule { ..rule, declarations }
}

// Takes out one thing that comes again later, until there's none.
pub fn group_without_repeats<D: Dialect of Key>(dialect: D, group: Group<D>) -> Group<D> {
  var rest = group
  for at, selector in group.selectors {
    if not group.selectors[at + 1..].has(selector) { continue }
    _ = rest.selectors.remove(at)
    for edit shared in rest.declarations { _ = shared.sources.remove(at) }
    return group_without_repeats(dialect, rest)
  }

  values = values_of(group)
  for at, value in values {
    if dialect.properties(value).size == 0 or not values[at + 1..].has(value) { continue }
    _ = rest.declarations.remove(at)
    return group_without_repeats(dialect, rest)
  }

  rest
}
