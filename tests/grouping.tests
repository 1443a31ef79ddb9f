import unnest { Group }
import ./sheets { Css, parse, roomy_limit, show_groups }

fn groups_of(text: Str) -> List<Group<Css>> {
  unnest.group_rules(Css {}, unnest.expand(Css {}, parse(text), roomy_limit))
}

fn grouped(text: Str) -> Text { show_groups(groups_of(text)) }
fn is_left_alone(text: Str) -> Bool { grouped(text) == text }

// For each group, and each of its declarations, the source for each selector.
fn sources(groups: [Group<Css>]) -> List<List<List<Int>>> {
  groups.map(group => group.declarations.map(shared => shared.sources))
}

test "no rules make no groups" { expect grouped("") == "" }

test "a rule shares a group unless a later one sets its property" {
  groups = groups_of(
    `a { color: red; } b { gap: 0; } c { color: red; } d { color: blue; } e { color: red; }`
  )
  expect show_groups(groups)
    == `a, c { color: red; } b { gap: 0; } d { color: blue; } e { color: red; }`
  expect sources(groups) == [[[1, 3]], [[2]], [[4]], [[5]]]
}

test "a rule shares the nearest group like it" {
  expect grouped(`a { x: 1; } b { x: 2; } c { x: 1; } d { y: 1; } e { x: 1; }`)
    == `a { x: 1; } b { x: 2; } c, e { x: 1; } d { y: 1; }`
}

test "a declaration that follows a nested block stays after it" {
  expect grouped(`a, b { color: red; &:hover { color: blue; } color: green; }`)
    == `a, b { color: red; } a:hover, b:hover { color: blue; } a, b { color: green; }`
}

test "rules only share if their conditions and declarations are the same, in the same order" {
  expect is_left_alone(`a { x: 1; y: 2; } b { y: 2; x: 1; } c { y: 2; }`)
  expect is_left_alone(`a @ p q { x: 1; } b @ q p { x: 1; } c @ q { x: 1; } d { x: 1; }`)
}

test "a selector that's already listed is listed again, with its own source" {
  groups = groups_of(`a, b { x: 1; } a { x: 1; }`)
  expect show_groups(groups) == `a, b, a { x: 1; }`
  expect sources(groups) == [[[1, 1, 2]]]
}

test "a selector isn't shared past a shorthand or a longhand of its property" {
  expect is_left_alone(`a { margin: 1; } b { margin-left: 2; } c { margin: 1; }`)
  expect is_left_alone(`a { margin-left: 1; } b { margin: 2; } c { margin-left: 1; }`)
}

test "a declaration that sets nothing is shared past anything, and is in nothing's way" {
  expect grouped(`a { note; } b { x: 1; } c { other; } d { note; } e { x: 1; }`)
    == `a, d { note; } b, e { x: 1; } c { other; }`
}

test "a rule that was merged before keeps the source of each declaration" {
  rules = unnest.flatten(Css {}, parse(`a { x: 1; } a { y: 2; } b { x: 1; y: 2; }`), roomy_limit)
  groups = unnest.group_rules(Css {}, rules)
  expect show_groups(groups) == `a, b { x: 1; y: 2; }`
  expect sources(groups) == [[[1, 3], [2, 3]]]
}
