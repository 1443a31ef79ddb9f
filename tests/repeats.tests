import unnest { Cap, Group, Rule, Shared, WrongSources }
import ./sheets {
  Css, flattened, group_sources, grouped, groups_of, parse, roomy_limit, rule_sources, rules_of,
  show, show_groups,
}

fn rules_without_repeats(text: Str) -> List<Rule<Css>> {
  unnest.rules_without_repeats(Css {}, rules_of(text))
}

fn groups_without_repeats(text: Str, cap: Cap? = none) -> List<Group<Css>> {
  unnest.groups_without_repeats(Css {}, groups_of(text, cap))
}

test "a rule has a declaration once, but only if that's asked for" {
  text = `a { color: red; color: red; gap: 0; }`
  expect show(rules_without_repeats(text)) == `a { color: red; gap: 0; }`
  expect rule_sources(rules_without_repeats(text)) == [[1, 1]]
  expect flattened(text) == text
}

test "a repeat that merging brought into a rule is left out" {
  expect show(rules_without_repeats(`a { color: red; &:hover { gap: 0; } color: red; }`))
    == `a { color: red; } a:hover { gap: 0; }`
  expect show(rules_without_repeats(`a, a, b { color: red; }`))
    == `a { color: red; } b { color: red; }`
}

test "a rule keeps the last copy, so the same value wins from the same source" {
  text = `a { color: red; } a { color: blue; } a { color: red; }`
  expect show(rules_without_repeats(text)) == `a { color: blue; color: red; }`
  expect rule_sources(rules_without_repeats(text)) == [[2, 3]]
  expect show(rules_without_repeats(`a { margin: 0; margin-top: 1; margin: 0; }`))
    == `a { margin-top: 1; margin: 0; }`
}

test "a block that only gave an earlier copy is no longer among a rule's sources" {
  text = `a { color: red; } a { color: red; }`
  expect rules_of(text).map(rule => rule.sources()) == [[1, 2]]
  expect rules_without_repeats(text).map(rule => rule.sources()) == [[2]]
}

test "a rule or a group keeps its comments and its fallbacks" {
  text = `a { /* note */; /* note */; display: flex; display: grid; }`
  expect show(rules_without_repeats(text)) == text
  expect show_groups(groups_without_repeats(text)) == text
}

test "two blocks' comments both stay in a rule, but are one comment in a group" {
  text = `a { /* keep */; color: red; } a { /* keep */; color: red; }`
  expect show(rules_without_repeats(text)) == `a { /* keep */; /* keep */; color: red; }`
  expect rule_sources(rules_without_repeats(text)) == [[1, 2, 2]]
  expect show_groups(groups_without_repeats(text)) == `a { /* keep */; color: red; }`
  expect group_sources(groups_without_repeats(text)) == [[[2], [2]]]
}

test "a comment can end up next to another declaration, as the README warns" {
  expect show(rules_without_repeats(`a { /* @noflip */; float: left; gap: 0; float: left; }`))
    == `a { /* @noflip */; gap: 0; float: left; }`
}

test "each rule or group is taken by itself" {
  text = each(
    "",
    `a { color: red; } b { color: blue; } a { color: red; }`,
    `a @ p q { x: 1; } a @ q { x: 1; } aa { x: 1; }`,
  )

  expect show(rules_without_repeats(text)) == text
  expect show_groups(groups_without_repeats(text)) == text
}

test "a group lists a selector once" {
  text = `a, a, b { color: red; }`
  expect show_groups(groups_without_repeats(text)) == `a, b { color: red; }`
  expect group_sources(groups_without_repeats(text)) == [[[1, 1]]]

  overlapping = `a, b { color: red; } b, c { color: red; }`
  expect show_groups(groups_without_repeats(overlapping)) == `a, b, c { color: red; }`
  expect group_sources(groups_without_repeats(overlapping)) == [[[1, 2, 2]]]
}

test "a group has a declaration once, with a source for each selector" {
  text = `a, b { gap: 0; gap: 0; } c { gap: 0; gap: 0; }`
  expect show_groups(groups_without_repeats(text)) == `a, b, c { gap: 0; }`
  expect group_sources(groups_without_repeats(text)) == [[[1, 1, 2]]]
}

test "a group keeps the last copy of a declaration, with that copy's sources" {
  text = `a, b { x: 1; } a, b { x: 2; } a { x: 1; } b { x: 1; }`
  expect show_groups(groups_without_repeats(text)) == `a, b { x: 2; x: 1; }`
  expect group_sources(groups_without_repeats(text)) == [[[2, 2], [3, 4]]]
}

test "a group keeps the last copy of a selector, so its source still wins where both match" {
  text = `a { x: 1; note; } b { x: 1; note; } a { x: 1; note; }`
  expect show_groups(groups_without_repeats(text)) == `b, a { x: 1; note; }`
  expect group_sources(groups_without_repeats(text)) == [[[2, 3], [2, 3]]]
}

test "the cap counts repeats, and groups that are left alike aren't shared or merged" {
  expect show_groups(groups_without_repeats(`a, a, b { gap: 0; }`, cap: 2))
    == `a { gap: 0; } b { gap: 0; }`
  expect show_groups(groups_without_repeats(`a, a { x: 1; } a { y: 1; }`))
    == `a { x: 1; } a { y: 1; }`
}

test "rules that differ only by a repeat share a group if it's left out first" {
  text = `a { color: red; color: red; } b { color: red; }`
  expect show_groups(groups_without_repeats(text)) == `a { color: red; } b { color: red; }`

  rules = unnest.rules_without_repeats(Css {}, unnest.expand(Css {}, parse(text), roomy_limit))
  groups = unnest.group_rules(Css {}, rules)
  expect show_groups(groups) == `a, b { color: red; }`
  expect group_sources(groups) == [[[1, 2]]]
}

test "a lone selector that's written twice repeats its declarations, until they're left out" {
  text = `::-moz, ::-moz { color: red; }`
  expect grouped(text) == `::-moz { color: red; color: red; }`
  expect show_groups(groups_without_repeats(text)) == `::-moz { color: red; }`
  expect group_sources(groups_without_repeats(text)) == [[[1]]]
}

test "alternative conditions that are the same make repeats, until they're left out" {
  text = `a @ screen, screen { gap: 0; }`
  expect flattened(text) == `a @ screen { gap: 0; gap: 0; }`
  expect grouped(text) == `a, a @ screen { gap: 0; }`
  expect show(rules_without_repeats(text)) == `a @ screen { gap: 0; }`
  expect show_groups(groups_without_repeats(text)) == `a @ screen { gap: 0; }`
}

test "a group that was made by hand needs just one source for each selector" {
  shared = Shared<Css> { declaration: "x: 1", sources: List.filled(each(0, 1, 3), 1) }
  group = Group<Css> { conditions: [], selectors: [['a'], ['b']], declarations: [shared] }
  expect unnest.groups_without_repeats(Css {}, [group]) fails WrongSources {}
}

test "a group with no declarations loses its repeats, unless a later group is refused" {
  bare = Group<Css> { conditions: [], selectors: [['a'], ['b'], ['a']], declarations: [] }
  expect show_groups(unnest.groups_without_repeats(Css {}, [bare])) == `b, a { }`

  shared = Shared<Css> { declaration: "x: 1", sources: [1] }
  wrong = Group<Css> { conditions: [], selectors: [['a'], ['b']], declarations: [shared] }
  expect unnest.groups_without_repeats(Css {}, [bare, wrong]) fails WrongSources(refusal)
    and "{refusal}" == "a group's declaration doesn't have one source for each selector"
}
