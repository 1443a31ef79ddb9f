// Compares the package with the models, where the dialect is generated as well as the blocks.

import random
import unnest { NoParent, TooLarge }
import ./model
import ./toy { block_cases, random_dialect, random_rule }

test "any dialect's blocks expand and merge as the models do" (seed: u64) {
  for (dialect, blocks) in block_cases(seed) {
    size = model.size(dialect, blocks)
    expected = model.expand(dialect, blocks)
    expect unnest.expanded_size(dialect, blocks) == size
    expect unnest.expand(dialect, blocks, size) == expected
    expect unnest.flatten(dialect, blocks, size) == model.merge(dialect, expected)
    if size > 0 {
      limit = size - 1
      expect unnest.flatten(dialect, blocks, limit) fails TooLarge(refusal)
        and refusal == TooLarge { size, limit }
    }
  }
}

test "the first block that refers to a missing parent is refused, whatever the limit" (seed: u64) {
  for (dialect, blocks) in block_cases(seed, may_refer: true) {
    if model.first_orphan(blocks) is some(source) {
      expect unnest.expanded_size(dialect, blocks) fails NoParent(refusal)
        and refusal.source == source
      expect unnest.flatten(dialect, blocks, 0) fails NoParent(refusal) and refusal.source == source
    } else {
      expect unnest.expanded_size(dialect, blocks) == model.size(dialect, blocks)
    }
  }
}

test "any rules merge as the model does, and list each of their sources once" (seed: u64) {
  var rng = random.new(seed)
  dialect = random_dialect(edit rng)
  rules = List.filled_by(rng.below(40), _ => random_rule(edit rng))
  merged = unnest.merge(dialect, rules)
  expect merged == model.merge(dialect, rules)
  for rule in merged {
    var sources = List<Int>()
    for traced in rule.declarations { sources.push_unique(traced.source) }
    expect rule.sources() == sources
  }
}
