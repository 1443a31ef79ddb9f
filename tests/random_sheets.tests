// Compares the package with the models, and with an engine, on generated style sheets.

import unnest { Block, Dialect, TooLarge, Traced }
import ./model { or_one_empty, selectors_in }
import ./sheet_generator { random_blocks }
import ./sheets { Css, roomy_limit }

test "an expansion is every combination that isn't contradictory, in order" (seed: u64) {
  blocks = random_blocks(seed)
  expect unnest.expand(Css {}, blocks, roomy_limit) == model.expand(Css {}, blocks)
}

test "the counted size is that of the combinations, and is the least limit" (seed: u64) {
  blocks = random_blocks(seed)
  size = model.size(Css {}, blocks)
  expect unnest.expanded_size(Css {}, blocks) == size
  expect unnest.flatten(Css {}, blocks, size) == unnest.flatten(Css {}, blocks, roomy_limit)
  expect unnest.flatten(Css {}, blocks, size - 1) fails TooLarge { .. }
}

test "rules merge exactly when nothing is in the way" (seed: u64) {
  blocks = random_blocks(seed)
  expected = model.merge(Css {}, unnest.expand(Css {}, blocks, roomy_limit))
  expect unnest.flatten(Css {}, blocks, roomy_limit) == expected
  expect unnest.merge(Css {}, expected) == expected
}

// What an engine is asked about. A selector matches if the element ends with it.
data Query { element: Text, p: Bool, q: Bool }

fn Query.meets(self, all: [Text]) -> Bool {
  all.all(condition => match condition {
    "p" => @p
    "q" => @q
    "!p" => not @p
    "!q" => not @q
    "p|q" => @p or @q
    else => panic("an unknown condition")
  })
}

fn Query.matches(self, selector: [Char]) -> Bool {
  @element.char_list().last_items(selector.size) == selector
}

type Winners = Map<Text, Traced<Css>>

fn apply(edit winners: Winners, traced: Traced<Css>) {
  for property in Css {}.properties(traced.declaration) { winners[property] = traced }
}

// An engine that reads nested blocks directly, and knows nothing of contradictions or merging.
fn apply_block(edit winners: Winners, query: Query, block: Block<Css>, parents: [List<Char>]) {
  if not or_one_empty(block.conditions).any(all => query.meets(all)) { return }
  selectors = selectors_in(Css {}, block, parents)
  is_matched = or_one_empty(selectors).any(selector => query.matches(selector))
  for item in block.items {
    match item {
      :block(inner) => apply_block(edit winners, query, inner, selectors)
      :declaration(declaration) => if is_matched {
        apply(edit winners, Traced { declaration, source: block.source })
      }
    }
  }
}

test "the same declarations win in the flat rules as in the nested blocks" (
  seed: u64,
  p: Bool,
  q: Bool,
) {
  blocks = random_blocks(seed)
  rules = unnest.flatten(Css {}, blocks, roomy_limit)
  for element in ["a", "b", "b a a", "b ab", "b #a", "a#b", "aa", "bb"] {
    query = Query { element, p, q }
    var nested = Winners(), flat = Winners()
    for block in blocks { apply_block(edit nested, query, block, []) }
    for rule in rules {
      if query.meets(rule.conditions) and query.matches(rule.selector) {
        for traced in rule.declarations { apply(edit flat, traced) }
      }
    }

    expect flat == nested
  }
}
