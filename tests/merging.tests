import unnest
import ./sheets { Css, flattened, parse, roomy_limit }

fn is_left_alone(text: Str) -> Bool { flattened(text) == text }

test "declarations on both sides of an unrelated nested block are merged" {
  expect flattened(`a, b { x: 1; c { z: 2; } y: 3; }`)
    == `a { x: 1; y: 3; } b { x: 1; y: 3; } a c { z: 2; } b c { z: 2; }`
}

test "a declaration stays after a nested block that sets its property" {
  expect flattened(`a { y: 1; @ p { x: 2; } x: 3; }`) == `a { y: 1; } a @ p { x: 2; } a { x: 3; }`
}

test "one property in the way holds back the whole rule" {
  expect is_left_alone(`a { x: 1; } b { z: 2; } c { w: 2; } a { y: 3; z: 3; }`)
}

test "a property of the earlier rule alone isn't in the way, since it doesn't move" {
  expect flattened(`a { x: 1; } b { x: 2; } a { y: 3; }`) == `a { x: 1; y: 3; } b { x: 2; }`
}

test "a shorthand and its longhand don't pass each other" {
  expect is_left_alone(`a { x: 1; } b { margin-left: 2; } a { margin: 3; }`)
  expect is_left_alone(`a { x: 1; } b { margin: 2; } a { margin-left: 3; }`)
}

test "rules with different conditions aren't merged" {
  expect is_left_alone(`a @ p { x: 1; } a { y: 2; } a @ p q { z: 3; } a @ q p { w: 4; }`)
}

test "an overridden declaration is kept, since it may be a fallback" {
  expect flattened(`a { x: 1; } a { x: 2; }`) == `a { x: 1; x: 2; }`
}

test "a rule merges into the nearest one like it" {
  expect flattened(`a { x: 1; } b { x: 2; } a { x: 3; } a { y: 4; }`)
    == `a { x: 1; } b { x: 2; } a { x: 3; y: 4; }`
}

test "a declaration that has moved is in the way only at its new place" {
  expect flattened(`a { x: 1; } b { y: 2; } b { z: 3; } a { z: 4; }`)
    == `a { x: 1; } b { y: 2; z: 3; } a { z: 4; }`
  expect flattened(`a { x: 1; } b { y: 2; } a { z: 3; } b { z: 4; }`)
    == `a { x: 1; z: 3; } b { y: 2; z: 4; }`
}

test "a rule that sets no property is kept" {
  expect is_left_alone(`a { note; }`)
  expect is_left_alone(`a { x: 1; } b { note; } c { x: 2; }`)
}

test "a declaration that sets no property passes anything, and is in nothing's way" {
  expect flattened(`a { x: 1; } b { x: 2; note; } a { note; }`)
    == `a { x: 1; note; } b { x: 2; note; }`
  expect flattened(`a { one; } b { two; } a { x: 1; three; }`)
    == `a { one; x: 1; three; } b { two; }`
}

test "a declaration that sets no property stays with a rule that's held back" {
  expect is_left_alone(`a { x: 1; } b { x: 2; } a { note; x: 3; }`)
}

test "a merged rule is traced to each of its blocks" {
  blocks = parse(`a { x: 1; b { y: 2; } z: 3; } a { w: 4; }`)
  rules = unnest.flatten(Css {}, blocks, roomy_limit)
  expect rules.map(rule => rule.sources()) == [[1, 3], [2]]
  expect rules[0].declarations.map(traced => traced.source) == [1, 1, 3]
}
