// Compares the package with the models, and with an engine, on generated style sheets.

import random
import unnest { Block, Dialect, TooLarge, Traced }
import ./model { or_one_empty, selectors_in }
import ./sheets { Css, parse, roomy_limit }

// There are few of each, so that rules often overlap, contradict or merge.
const top_selectors: List<Text> = ["a", "b", "a, b", "#a"]
const inner_selectors: List<Text> = ["", "", "&", "a", "a, &b", "b &", "&#b", "&&", "&, &"]
const conditions: List<Text> = ["", "", "", "p", "!p", "p, q", "p !q", "p|q", "!p, !q p"]
const properties: List<Text> = ["x", "y", "z", "margin", "margin-top", "margin-left"]

fn pick(edit rng: random.Rng, choices: [Text]) -> Text { choices[rng.below(choices.size)] }

fn random_block(edit rng: random.Rng, depth: Int, has_parent: Bool, values: Int) -> Text {
  selectors = if has_parent {
    pick(edit rng, inner_selectors)
  } else if rng.below(4) > 0 {
    pick(edit rng, top_selectors)
  } else {
    ""
  }

  var text = "{selectors} @ {pick(edit rng, conditions)} \{"
  for _ in 0..rng.below(5) {
    if depth < 3 and rng.below(2) == 0 {
      text.add(random_block(edit rng, depth + 1, has_parent or selectors != "", values))
    } else {
      text.add("{pick(edit rng, properties)}: ")
      text.add("{rng.below(values)};")
    }
  }

  text + "}"
}

// Each property is given one of this many values.
pub fn random_blocks(seed: u64, values: Int = 1000) -> List<Block<Css>> {
  var rng = random.new(seed), text = ""
  for _ in 0..3 { text.add(random_block(edit rng, 0, false, values)) }
  parse(text)
}

test "an expansion is every combination that isn't contradictory, in order" (seed: u64) {
  blocks = random_blocks(seed)
  expect unnest.expand(Css {}, blocks, roomy_limit) == model.expand(Css {}, blocks)
}

test "the counted size is that of the combinations, and is the least limit" (seed: u64) {
  blocks = random_blocks(seed)
  size = model.size(Css {}, blocks)
  expect unnest.expanded_size(Css {}, blocks) == size
  expect unnest.flatten(Css {}, blocks, size) == unnest.flatten(Css {}, blocks, roomy_limit)
  expect unnest.flatten(Css {}, blocks, size - 1) fails TooLarge { .. }
}

test "rules merge exactly when nothing is in the way" (seed: u64) {
  blocks = random_blocks(seed)
  expected = model.merge(Css {}, unnest.expand(Css {}, blocks, roomy_limit))
  expect unnest.flatten(Css {}, blocks, roomy_limit) == expected
  expect unnest.merge(Css {}, expected) == expected
}

// What an engine is asked about. A selector matches if the element ends with it.
data Query { element: Text, p: Bool, q: Bool }

fn Query.meets(self, all: [Text]) -> Bool {
  all.all(condition => match condition {
    "p" => @p
    "q" => @q
    "!p" => not @p
    "!q" => not @q
    "p|q" => @p or @q
    else => panic("an unknown condition")
  })
}

fn Query.matches(self, selector: [Char]) -> Bool {
  @element.char_list().last_items(selector.size) == selector
}

type Winners = Map<Text, Traced<Css>>

fn apply(edit winners: Winners, traced: Traced<Css>) {
  for property in Css {}.properties(traced.declaration) { winners[property] = traced }
}

// An engine that reads nested blocks directly, and knows nothing of contradictions or merging.
fn apply_block(edit winners: Winners, query: Query, block: Block<Css>, parents: [List<Char>]) {
  if not or_one_empty(block.conditions).any(all => query.meets(all)) { return }
  selectors = selectors_in(Css {}, block, parents)
  is_matched = or_one_empty(selectors).any(selector => query.matches(selector))
  for item in block.items {
    match item {
      :block(inner) => apply_block(edit winners, query, inner, selectors)
      :declaration(declaration) => if is_matched {
        apply(edit winners, Traced { declaration, source: block.source })
      }
    }
  }
}

test "the same declarations win in the flat rules as in the nested blocks" (
  seed: u64,
  p: Bool,
  q: Bool,
) {
  blocks = random_blocks(seed)
  rules = unnest.flatten(Css {}, blocks, roomy_limit)
  for element in ["a", "b", "b a a", "b ab", "b #a", "a#b", "aa", "bb"] {
    query = Query { element, p, q }
    var nested = Winners(), flat = Winners()
    for block in blocks { apply_block(edit nested, query, block, []) }
    for rule in rules {
      if query.meets(rule.conditions) and query.matches(rule.selector) {
        for traced in rule.declarations { apply(edit flat, traced) }
      }
    }

    expect flat == nested
  }
}
