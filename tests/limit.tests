import unnest { TooLarge }
import ./sheets { Css, expanded, parse }

fn size_of(text: Str) -> Int { unnest.expanded_size(Css {}, parse(text)) }

// Puts `depth` blocks that have the same header around some items.
fn nested(header: Str, depth: Size, items: Str) -> Text {
  "{header} \{".repeat(depth) + items + "}".repeat(depth)
}

test "the size counts rules, conditions, parts and declarations" {
  expect size_of("") == 0
  expect size_of(`abc @ p q { x: 1; }`) == 1 + 2 + 3 + 1
  expect size_of(`a, b @ p, q, r { x: 1; y: 2; }`) == 6 * (1 + 1 + 1 + 2)
}

test "the size includes what would be dropped or merged" {
  expect size_of(`a @ p !p { x: 1; }`) == 5
  expect size_of(`a { x: 1; } a { y: 1; }`) == 6
}

test "a block with no declarations counts as empty rules" {
  expect size_of(`a { b { x: 1; } }`) == (1 + 1) + (1 + 3 + 1)
}

test "an expansion may reach its limit, but not pass it" {
  blocks = parse(`a, b { x: 1; }`)
  expect unnest.expand(Css {}, blocks, 6).size == 2
  expect unnest.expand(Css {}, blocks, 5) fails TooLarge { size: 6, limit: 5 }
  expect unnest.expand(Css {}, parse(""), 0).is_empty()
}

test "a trillion rules are counted exactly, and refused without being built" {
  text = nested("@ p, q", 40, "x: 1;")
  expect size_of(text) == List.filled_by(40, at => (2 << at) * (at + 2)).sum() + (1 << 40)
  expect expanded(text) fails TooLarge { .. }
}

test "one rule is refused if its selector doubles at each level" {
  expect expanded(nested("a", 1, nested("&&", 50, "x: 1;"))) fails TooLarge { .. }
}

test "an explosion is refused even if it has no declarations" {
  expect expanded(nested("a, b", 50, "")) fails TooLarge { .. }
}

test "a size that no Int holds is over the largest limit" {
  text = nested("a, b", 1, nested("&&", 100, "x: 1;"))
  expect size_of(text) == Int.max_value()
  expect unnest.expand(Css {}, parse(text), 1 << 56) fails TooLarge { .. }
}

test "a refusal names the size and the limit" {
  expect "{TooLarge { size: 6, limit: 5 }}"
    == "the expanded size is 6, which is over the limit of 5"
  expect "{TooLarge { size: Int.max_value(), limit: 5 }}"
    == "the expanded size is too large to count, and over the limit of 5"
}
