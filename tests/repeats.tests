import unnest { Rule }
import ./sheets { Css, flattened, parse, roomy_limit, show }

fn rules_of(text: Str) -> List<Rule<Css>> {
  unnest.rules_without_repeats(Css {}, unnest.flatten(Css {}, parse(text), roomy_limit))
}

fn rule_sources(text: Str) -> List<List<Int>> {
  rules_of(text).map(rule => rule.declarations.map(traced => traced.source))
}

test "a rule has a declaration once, but only if that's asked for" {
  text = `a { color: red; color: red; gap: 0; }`
  expect show(rules_of(text)) == `a { color: red; gap: 0; }`
  expect rule_sources(text) == [[1, 1]]
  expect flattened(text) == text
}

test "a repeat that merging brought into a rule is left out" {
  expect show(rules_of(`a { color: red; &:hover { gap: 0; } color: red; }`))
    == `a { color: red; } a:hover { gap: 0; }`
  expect show(rules_of(`a, a, b { color: red; }`)) == `a { color: red; } b { color: red; }`
}

test "a rule keeps the last copy, so the same value wins from the same source" {
  text = `a { color: red; } a { color: blue; } a { color: red; }`
  expect show(rules_of(text)) == `a { color: blue; color: red; }`
  expect rule_sources(text) == [[2, 3]]
  expect show(rules_of(`a { margin: 0; margin-top: 1; margin: 0; }`))
    == `a { margin-top: 1; margin: 0; }`
}

test "a rule keeps its comments and its fallbacks" {
  text = `a { /* note */; /* note */; display: flex; display: grid; }`
  expect show(rules_of(text)) == text
}

test "each rule is taken by itself" {
  text = each(
    "",
    `a { color: red; } b { color: blue; } a { color: red; }`,
    `a @ p q { x: 1; } a @ q { x: 1; } aa { x: 1; }`,
  )

  expect show(rules_of(text)) == text
}
