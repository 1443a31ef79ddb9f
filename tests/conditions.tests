import ./sheets { expanded }

test "conditions are lifted out of the selectors, outermost first" {
  expect expanded(`a { @ screen { b { @ wide { x: 1; } } } }`) == `a b @ screen wide { x: 1; }`
}

test "a condition ends with its block" {
  expect expanded(`a { @ print { x: 1; } x: 2; }`) == `a @ print { x: 1; } a { x: 2; }`
}

test "alternative conditions multiply with each other and with selectors" {
  expect expanded(`@ p, q r { a @ s, t { x: 1; } }`)
    == `a @ p s { x: 1; } a @ p t { x: 1; } a @ q r s { x: 1; } a @ q r t { x: 1; }`
  expect expanded(`a, b @ p, q { x: 1; }`)
    == `a @ p { x: 1; } b @ p { x: 1; } a @ q { x: 1; } b @ q { x: 1; }`
}

test "an empty alternative always holds, and adds no condition" {
  expect expanded(`a @ , p { x: 1; }`) == `a { x: 1; } a @ p { x: 1; }`
  expect expanded(`@ q { a @ p, { x: 1; } }`) == `a @ q p { x: 1; } a @ q { x: 1; }`
}

test "a repeated condition is given once" {
  expect expanded(`@ p q { a @ r p { x: 1; } }`) == `a @ p q r { x: 1; }`
}

test "only the contradictory combinations are dropped" {
  expect expanded(`@ p, q { a @ !p, r { x: 1; } }`)
    == `a @ p r { x: 1; } a @ q !p { x: 1; } a @ q r { x: 1; }`
}

test "a block whose every combination is contradictory doesn't become unconditional" {
  expect expanded(`a @ p { @ !p { x: 1; b { x: 2; } } x: 3; }`) == `a @ p { x: 3; }`
}

test "three conditions can be contradictory when no two are" {
  expect expanded(`a @ p|q { @ !p { x: 1; @ !q { x: 2; } } }`) == `a @ p|q !p { x: 1; }`
}

test "a selector can be contradictory too" {
  expect expanded(`#a, b { &#c { x: 1; } }`) == `b#c { x: 1; }`
}
