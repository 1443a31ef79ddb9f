// Generates style sheets in the dialect of sheets.tests, from a menu of selectors and conditions.

import random
import unnest { Block }
import ./sheets { Css, parse }

// There are few of each, so that rules often overlap, contradict or merge.
const top_selectors: List<Text> = ["a", "b", "a, b", "#a"]
const inner_selectors: List<Text> = ["", "", "&", "a", "a, &b", "b &", "&#b", "&&", "&, &"]
const conditions: List<Text> = ["", "", "", "p", "!p", "p, q", "p !q", "p|q", "!p, !q p"]
const properties: List<Text> = ["x", "y", "z", "margin", "margin-top", "margin-left"]

fn pick(edit rng: random.Rng, choices: [Text]) -> Text { choices[rng.below(choices.size)] }

fn random_block(edit rng: random.Rng, depth: Int, has_parent: Bool, values: Int) -> Text {
  selectors = if has_parent {
    pick(edit rng, inner_selectors)
  } else if rng.below(4) > 0 {
    pick(edit rng, top_selectors)
  } else {
    ""
  }

  var text = "{selectors} @ {pick(edit rng, conditions)} \{"
  for _ in 0..rng.below(5) {
    if depth < 3 and rng.below(2) == 0 {
      text.add(random_block(edit rng, depth + 1, has_parent or selectors != "", values))
    } else {
      text.add("{pick(edit rng, properties)}: ")
      text.add("{rng.below(values)};")
    }
  }

  text + "}"
}

// Each property is given one of this many values.
pub fn random_blocks(seed: u64, values: Int = 1000) -> List<Block<Css>> {
  var rng = random.new(seed), text = ""
  for _ in 0..3 { text.add(random_block(edit rng, 0, false, values)) }
  parse(text)
}
