// Compares the package with slow, plain readings of the spec, on generated blocks.

import random
import unnest { Block, Dialect, Piece, Rule, TooLarge, Traced }
import ./sheets { Css, parse, roomy_limit }

// There are few of each, so that rules often overlap, contradict or merge.
const top_selectors: List<Text> = ["a", "b", "a, b", "#a"]
const inner_selectors: List<Text> = ["", "", "&", "a", "a, &b", "b &", "&#b", "&&", "&, &"]
const conditions: List<Text> = ["", "", "", "p", "!p", "p, q", "p !q", "p|q", "!p, !q p"]
const properties: List<Text> = ["x", "y", "z", "margin", "margin-top", "margin-left"]

fn pick(edit rng: random.Rng, choices: [Text]) -> Text { choices[rng.below(choices.size)] }

fn random_block(edit rng: random.Rng, depth: Int, has_parent: Bool) -> Text {
  selectors = if has_parent {
    pick(edit rng, inner_selectors)
  } else if rng.below(4) > 0 {
    pick(edit rng, top_selectors)
  } else {
    ""
  }

  var text = "{selectors} @ {pick(edit rng, conditions)} \{"
  for _ in 0..rng.below(5) {
    if depth < 3 and rng.below(2) == 0 {
      text.add(random_block(edit rng, depth + 1, has_parent or selectors != ""))
    } else {
      text.add("{pick(edit rng, properties)}: ")
      text.add("{rng.below(1000)};")
    }
  }

  text + "}"
}

fn random_blocks(seed: u64) -> List<Block<Css>> {
  var rng = random.new(seed), text = ""
  for _ in 0..3 { text.add(random_block(edit rng, 0, false)) }
  parse(text)
}

// Replaces the first piece in each possible way, and then the rest.
fn replaced(pieces: [Piece<Char>], parents: [List<Char>]) -> List<List<Char>> {
  first = pieces.first() else return [[]]
  starts: List<List<Char>> = if first is :part(char) { [[char]] } else { parents }
  starts.flat_map(start => replaced(pieces[1..], parents).map(rest => start + rest))
}

// The result is empty outside every selector.
fn selectors_in(block: Block<Css>, parents: [List<Char>]) -> List<List<Char>> {
  if block.selectors.is_empty() { return parents }
  block.selectors.flat_map(pieces => {
    own = replaced(pieces, parents)
    if parents.is_empty() or pieces.has(:parent) { return own }
    parents.map(parent => parent + [' '] + own[0])
  })
}

fn or_one_empty<T: Copy>(lists: [List<T>]) -> List<List<T>> {
  if lists.is_empty() { [[]] } else { lists }
}

// Every combination, with nothing dropped. A block without declarations gives empty rules.
fn combinations(block: Block<Css>, parents: [List<Char>], outer: [List<Text>]) -> List<Rule<Css>> {
  selectors = selectors_in(block, parents)
  lifted = outer.flat_map(all => or_one_empty(block.conditions).map(own => all + own))
  empty_rules = lifted.flat_map(all => {
    or_one_empty(selectors)
      .map(selector => Rule<Css> { conditions: all, selector, declarations: [] })
  })

  var rules = List<Rule<Css>>()
  if block.items.all(item => item is :block(_)) { rules.extend(empty_rules) }
  for at, item in block.items {
    match item {
      :block(inner) => rules.append(combinations(inner, selectors, lifted))
      :declaration(declaration) => {
        if at == 0 or block.items[at - 1] is :block(_) { rules.extend(empty_rules) }
        for index in rules.size - empty_rules.size..rules.size {
          rules[index].declarations.push(Traced { declaration, source: block.source })
        }
      }
    }
  }

  rules
}

fn all_combinations(blocks: [Block<Css>]) -> List<Rule<Css>> {
  blocks.flat_map(block => combinations(block, [], [[]]))
}

test "an expansion is every combination that isn't contradictory, in order" (seed: u64) {
  blocks = random_blocks(seed)
  var expected = List<Rule<Css>>()
  for rule in all_combinations(blocks) {
    var distinct = List<Text>()
    for condition in rule.conditions { distinct.push_unique(condition) }
    if rule.declarations.is_empty() or Css {}.is_contradictory(distinct, rule.selector) { continue }
    expected.push(Rule { ..rule, conditions: distinct })
  }

  expect unnest.expand(Css {}, blocks, roomy_limit) == expected
}

test "the counted size is that of the combinations, and is the least limit" (seed: u64) {
  blocks = random_blocks(seed)
  size = all_combinations(blocks).sum(rule => {
    1 + rule.conditions.size + rule.selector.size + rule.declarations.size
  })

  expect unnest.expanded_size(Css {}, blocks) == size
  expect unnest.flatten(Css {}, blocks, size) == unnest.flatten(Css {}, blocks, roomy_limit)
  expect unnest.flatten(Css {}, blocks, size - 1) fails TooLarge { .. }
}

fn properties_of(rule: Rule<Css>) -> Set<Text> {
  Set.of(rule.declarations.flat_map(traced => Css {}.properties(traced.declaration)))
}

// Walks back from the end until it meets a rule like this one, or one that's in the way.
fn merge_position(earlier: [Rule<Css>], rule: Rule<Css>) -> Int? {
  for at, other in reverse earlier {
    if other.conditions == rule.conditions and other.selector == rule.selector { return at }
    if properties_of(other).has_any(properties_of(rule)) { return none }
  }

  none
}

test "rules merge exactly when nothing is in the way" (seed: u64) {
  blocks = random_blocks(seed)
  var expected = List<Rule<Css>>()
  for rule in unnest.expand(Css {}, blocks, roomy_limit) {
    if merge_position(expected, rule) is some(at) {
      expected[at].declarations.extend(rule.declarations)
    } else {
      expected.push(rule)
    }
  }

  expect unnest.flatten(Css {}, blocks, roomy_limit) == expected
  expect unnest.merge(Css {}, expected) == expected
}

// What an engine is asked about. A selector matches if the element ends with it.
data Query { element: Text, p: Bool, q: Bool }

fn Query.meets(self, all: [Text]) -> Bool {
  all.all(condition => match condition {
    "p" => @p
    "q" => @q
    "!p" => not @p
    "!q" => not @q
    "p|q" => @p or @q
    else => panic("an unknown condition")
  })
}

fn Query.matches(self, selector: [Char]) -> Bool {
  @element.char_list().last_items(selector.size) == selector
}

type Winners = Map<Text, Traced<Css>>

fn apply(edit winners: Winners, traced: Traced<Css>) {
  for property in Css {}.properties(traced.declaration) { winners[property] = traced }
}

// An engine that reads nested blocks directly, and knows nothing of contradictions or merging.
fn apply_block(edit winners: Winners, query: Query, block: Block<Css>, parents: [List<Char>]) {
  if not or_one_empty(block.conditions).any(all => query.meets(all)) { return }
  selectors = selectors_in(block, parents)
  is_matched = or_one_empty(selectors).any(selector => query.matches(selector))
  for item in block.items {
    match item {
      :block(inner) => apply_block(edit winners, query, inner, selectors)
      :declaration(declaration) => if is_matched {
        apply(edit winners, Traced { declaration, source: block.source })
      }
    }
  }
}

test "the same declarations win in the flat rules as in the nested blocks" (
  seed: u64,
  p: Bool,
  q: Bool,
) {
  blocks = random_blocks(seed)
  rules = unnest.flatten(Css {}, blocks, roomy_limit)
  for element in ["a", "b", "b a a", "b ab", "b #a", "a#b", "aa", "bb"] {
    query = Query { element, p, q }
    var nested = Winners(), flat = Winners()
    for block in blocks { apply_block(edit nested, query, block, []) }
    for rule in rules {
      if query.meets(rule.conditions) and query.matches(rule.selector) {
        for traced in rule.declarations { apply(edit flat, traced) }
      }
    }

    expect flat == nested
  }
}
