import unnest { Cap, NoParent, TooLarge }
import ./sheets {
  Css, flattened, group_sources, grouped, groups_of, parse, roomy_limit, rules_of, show_groups,
}

fn is_left_alone(text: Str) -> Bool { grouped(text) == text }

test "no rules make no groups" { expect grouped("") == "" }

test "a rule shares a group unless a later one sets its property, from blocks or from rules" {
  text = `a { color: red; } b { gap: 0; } c { color: red; } d { color: blue; } e { color: red; }`
  groups = groups_of(text)
  expect show_groups(groups)
    == `a, c { color: red; } b { gap: 0; } d { color: blue; } e { color: red; }`
  expect group_sources(groups) == [[[1, 3]], [[2]], [[4]], [[5]]]
  expect unnest.group_rules(Css {}, unnest.expand(Css {}, parse(text), roomy_limit)) == groups
}

test "a rule shares the nearest group like it" {
  expect grouped(`a { x: 1; } b { x: 2; } c { x: 1; } d { y: 1; } e { x: 1; }`)
    == `a { x: 1; } b { x: 2; } c, e { x: 1; } d { y: 1; }`
}

test "a declaration that follows a nested block stays after it" {
  expect grouped(`a, b { color: red; &:hover { color: blue; } color: green; }`)
    == `a, b { color: red; } a:hover, b:hover { color: blue; } a, b { color: green; }`
}

test "rules only share if their conditions and declarations are the same, in the same order" {
  expect is_left_alone(`a { x: 1; y: 2; } b { y: 2; x: 1; } c { y: 2; }`)
  expect is_left_alone(`a @ p q { x: 1; } b @ q p { x: 1; } c @ q { x: 1; } d { x: 1; }`)
}

test "a selector that's already listed is listed again, with its own source" {
  groups = groups_of(`a, b { x: 1; } a { x: 1; }`)
  expect show_groups(groups) == `a, b, a { x: 1; }`
  expect group_sources(groups) == [[[1, 1, 2]]]
}

test "a selector isn't shared past a shorthand or a longhand of its property" {
  expect is_left_alone(`a { margin: 1; } b { margin-left: 2; } c { margin: 1; }`)
  expect is_left_alone(`a { margin-left: 1; } b { margin: 2; } c { margin-left: 1; }`)
}

test "a declaration that sets nothing is shared past anything, and is in nothing's way" {
  expect grouped(`a { note; } b { x: 1; } c { other; } d { note; } e { x: 1; }`)
    == `a, d { note; } b, e { x: 1; } c { other; }`
}

test "a rule that was merged before keeps the source of each declaration" {
  rules = rules_of(`a { x: 1; } a { y: 2; } b { x: 1; y: 2; }`)
  groups = unnest.group_rules(Css {}, rules)
  expect show_groups(groups) == `a, b { x: 1; y: 2; }`
  expect group_sources(groups) == [[[1, 3], [2, 3]]]
}

test "groups merge around an unrelated nested block, under the same limit as flattening" {
  // Each character is a part here, so `h` stands for `:hover`.
  blocks = parse(`a, b { color: red; &h @ screen { color: blue; } gap: 0; }`)
  expect show_groups(unnest.group(Css {}, blocks, 22))
    == `a, b { color: red; gap: 0; } ah, bh @ screen { color: blue; }`
  expect unnest.group(Css {}, blocks, 21) fails TooLarge { size: 22, limit: 21 }
}

test "a parent reference with no parent is refused, whatever the limit" {
  expect unnest.group(Css {}, parse(`a { x: 1; } &b { x: 1; }`), 0) fails NoParent { source: 2 }
}

test "rules are shared before they're merged" {
  expect is_left_alone(`h1, h2, h3 { margin: 0; color: red; } h1 { size: 3; } h2 { size: 2; }`)
}

test "groups only merge if their selectors and conditions are the same, in the same order" {
  expect grouped(`a, b { color: red; } a, b { color: blue; } b, a { gap: 0; }`)
    == `a, b { color: red; color: blue; } b, a { gap: 0; }`
  expect is_left_alone(`a, b @ p q { x: 1; } a, b @ q p { y: 1; } ab @ q p { z: 1; }`)
}

test "only a property that would move holds a group back, and a shorthand sets several" {
  expect grouped(`a, b { x: 1; } c { x: 2; } a, b { y: 3; }`) == `a, b { x: 1; y: 3; } c { x: 2; }`
  expect is_left_alone(`a, b { x: 1; } c { margin-top: 2; } a, b { note; margin: 3; }`)
}

test "a merged group has a source for each selector of each declaration" {
  groups = groups_of(`a { x: 1; } b { x: 1; } a { y: 2; } b { y: 2; }`)
  expect show_groups(groups) == `a, b { x: 1; y: 2; }`
  expect group_sources(groups) == [[[1, 2], [3, 4]]]
}

test "groups that merging makes alike aren't shared again" {
  expect grouped(`a { x: 1; } a { y: 2; } b { x: 1; y: 2; }`)
    == `a { x: 1; y: 2; } b { x: 1; y: 2; }`
}

test "contradictory rules are dropped before they're grouped" {
  groups = groups_of(`a, b @ screen, !screen { @ screen { color: red; } }`)
  expect show_groups(groups) == `a, b @ screen { color: red; }`
  expect group_sources(groups) == [[[2, 2]]]
  expect grouped(`a, #b, c { &#d { x: 1; } }`) == `a#d, c#d { x: 1; }`
}

test "a lone selector and the empty one share with nothing, but still merge" {
  expect grouped(`a, b, ::-moz { color: red; } ::-moz { gap: 0; } { top: 0; } c { top: 0; }`)
    == `a, b { color: red; } ::-moz { color: red; gap: 0; }  { top: 0; } c { top: 0; }`
  expect grouped(`c { top: 0; } { top: 0; } { top: 0; }`) == `c { top: 0; }  { top: 0; top: 0; }`
}

test "a lone selector's group is in the way like any other, but doesn't hide an earlier match" {
  expect grouped(`a, ::-moz, b, c { x: 1; }`) == `a { x: 1; } ::-moz { x: 1; } b, c { x: 1; }`
  expect grouped(`a, ::-moz, b { note; }`) == `a, b { note; } ::-moz { note; }`
}

test "a full group is followed by a new one, which later rules can share" {
  groups = groups_of(`a, b, c, d, e { color: red; } f { color: red; }`, cap: 2)
  expect show_groups(groups) == `a, b { color: red; } c, d { color: red; } e, f { color: red; }`
  expect group_sources(groups) == [[[1, 1]], [[1, 1]], [[1, 2]]]
}

test "a repeated selector counts toward the cap, and full groups still merge" {
  expect grouped(`a, a, b { x: 1; }`, cap: 2) == `a, a { x: 1; } b { x: 1; }`
  expect grouped(`a, b, c { x: 1; } a, b, c { y: 1; }`, cap: 2)
    == `a, b { x: 1; y: 1; } c { x: 1; y: 1; }`
}

test "a cap of 1 gives the rules that flattening does, and there's no lower cap" {
  text = `h1, h2 { margin: 0; } h1 { size: 3; }`
  expect grouped(text, cap: 1) == flattened(text)
  expect Cap.of(each(0, -1, Int.min_value())) is none
}
