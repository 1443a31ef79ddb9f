import unnest { Block, NoParent }
import ./sheets { Css, expanded, parse, roomy_limit, show }

test "blocks without declarations make no rules" {
  expect expanded("") == ""
  expect expanded(`a { b { } }`) == ""
}

test "a nested selector follows its parent, after the joiner" {
  expect expanded(`a { b { c { x: 1; } } }`) == `a b c { x: 1; }`
}

test "a joiner can have several parts, or none" {
  blocks = parse(`a { b { x: 1; } }`)
  expect show(unnest.expand(Css { combinator: "->" }, blocks, roomy_limit)) == `a->b { x: 1; }`
  expect show(unnest.expand(Css { combinator: "" }, blocks, roomy_limit)) == `ab { x: 1; }`
}

test "a parent reference is replaced wherever it stands" {
  expect expanded(`a { &:hover { x: 1; } }`) == `a:hover { x: 1; }`
  expect expanded(`a { b { c > & { x: 1; } } }`) == `c > a b { x: 1; }`
}

test "alternatives are multiplied out" {
  expect expanded(`a, b { c, &.d { x: 1; } }`)
    == `a c { x: 1; } b c { x: 1; } a.d { x: 1; } b.d { x: 1; }`
}

test "each parent reference picks an alternative for itself" {
  expect expanded(`a, b { &+& { x: 1; } }`)
    == `a+a { x: 1; } a+b { x: 1; } b+a { x: 1; } b+b { x: 1; }`
}

test "a parent reference inside a negation is multiplied out too, as the README warns" {
  expect expanded(`a, b { :not(&) { x: 1; } }`) == `:not(a) { x: 1; } :not(b) { x: 1; }`
}

test "a block without selectors keeps its parent's" {
  expect expanded(`a { { x: 1; &.b { y: 2; } } }`) == `a { x: 1; } a.b { y: 2; }`
}

test "outside every selector, a rule's selector is empty and nothing is joined to it" {
  expect expanded(`{ x: 1; a { y: 2; } }`) == ` { x: 1; } a { y: 2; }`
}

test "an empty selector, such as a root path, can be a parent" {
  root = Block<Css> { source: 0, selectors: [[]], items: [:block(parse(`&/a { x: 1; }`)[0])] }
  expect show(unnest.expand(Css {}, [root], roomy_limit)) == `/a { x: 1; }`
}

test "an empty nested selector follows its parent, after the joiner" {
  expect expanded(`a { b, { x: 1; } }`) == `a b { x: 1; } a  { x: 1; }`
}

test "declarations after a nested block come after its rules" {
  expect expanded(`a { x: 1; y: 1; &.b { x: 2; } x: 3; }`)
    == `a { x: 1; y: 1; } a.b { x: 2; } a { x: 3; }`
}

test "each declaration names the block that it was written in" {
  rules = unnest.expand(Css {}, parse(`a { x: 1; b, c { x: 2; } x: 3; } d { x: 4; }`), roomy_limit)
  expect rules.flat_map(rule => rule.declarations.map(traced => traced.source)) == [1, 2, 2, 1, 3]
}

test "a parent reference with no parent is refused" {
  expect expanded(`a { } b, &:hover { x: 1; }`) fails NoParent { source: 2 }
  expect expanded(`{ { & { } } }`) fails NoParent { source: 3 }
  expect "{NoParent { source: 3 }}" == "a selector refers to its parent, but has none"
}
