// Why an outline has the sections of the blocks that it was made from, and finds their orphans.

part of outline

// The sections that the open blocks have yet to add, the innermost's first.
spec fn pending<D: Dialect>(stack: [OpenBlock<D>]) -> [Section<D>] {
  top = stack.last() else return []
  top.inside.sections_in(top.rest, top.source) + pending(stack[..stack.size - 1])
}

spec fn pending_weight<D: Dialect>(stack: [OpenBlock<D>]) -> Int {
  claim result >= 0

  top = stack.last() else return 0
  weight(top.rest) + pending_weight(stack[..stack.size - 1])
}

spec fn pending_orphans<D: Dialect>(stack: [OpenBlock<D>]) -> [D.Source] {
  top = stack.last() else return []
  (if top.has_selector { [] } else { meaning.orphans_in(top.rest) })
    + pending_orphans(stack[..stack.size - 1])
}

// What's left to do once a nested block has been opened.
proof fn opening_moves_on<D: Dialect>(
  below: [OpenBlock<D>],
  current: OpenBlock<D>,
  block: Block<D>,
  inner: OpenBlock<D>,
) {
  spec before = below + [current]
  spec after = below + [OpenBlock { ..current, rest: current.rest[1..] }] + [inner]

  require current.rest.first() is some(:block(first)) and identical(first, block)
  require identical(inner.rest, block.items), identical(inner.source, block.source)
  require identical(inner.inside, current.inside.inside(block))
  require inner.has_selector == (current.has_selector or not block.selectors.is_empty())
  require current.has_selector or not block.selectors.any(selector => selector.has(:parent))

  claim identical(pending(before), inner.inside.bare_section(block) + pending(after))
  claim pending_orphans(after) == pending_orphans(before)
  claim pending_weight(after) == pending_weight(before) - 2
}

// What's left to do once the leading declarations have been taken.
proof fn a_run_moves_on<D: Dialect>(below: [OpenBlock<D>], current: OpenBlock<D>) {
  spec declarations = meaning.leading_declarations(current.rest, current.source)
  spec after = OpenBlock { ..current, rest: current.rest[declarations.size..] }
  spec run = Section<D> { scope: current.inside.scope, declarations }

  require current.rest.first() is some(:declaration(_))

  claim identical(pending(below + [current]), [run] + pending(below + [after]))
  claim pending_orphans(below + [after]) == pending_orphans(below + [current])
  claim pending_weight(below + [after]) < pending_weight(below + [current])

  declarations_are_not_orphans(current.rest, current.source)
}

proof fn declarations_are_not_orphans<D: Dialect>(items: [Item<D>], source: D.Source) {
  claim meaning.orphans_in(items[meaning.leading_declarations(items, source).size..])
    == meaning.orphans_in(items)

  if items.first() is some(:declaration(_)) { declarations_are_not_orphans(items[1..], source) }
}

spec fn OpenBlock.is_in(self, headers: [Header<D>], joiner: [D.Part]) -> Bool {
  identical(@inside, place_of(headers, some(@header), @has_selector, joiner))
}

spec fn place_of<D: Dialect>(
  headers: [Header<D>],
  parent: Size?,
  is_in_selector: Bool,
  joiner: [D.Part],
) -> Place<D> {
  scope = if parent is some(at) { scope_of(headers, at) } else { top_scope<D>() }
  Place { scope, is_in_selector, joiner }
}

// `explicit` is a parent reference, the joiner and then the selector.
spec fn is_joined<Part>(selector: [Piece<Part>], explicit: [Piece<Part>], joiner: [Part]) -> Bool {
  explicit.size == 1 + joiner.size + selector.size
    and explicit[0] is :parent
    and (every at, part in joiner { explicit[1 + at] is :part(same) and identical(same, part) })
    and identical(explicit[1 + joiner.size..], selector)
}

spec fn are_explicit<Part: Equal>(
  selectors: [List<Piece<Part>>],
  explicit: [List<Piece<Part>>],
  is_in_selector: Bool,
  joiner: [Part],
) -> Bool {
  explicit.size == selectors.size and every at, selector in selectors {
    if is_in_selector and not selector.has(:parent) {
      is_joined(selector, explicit[at], joiner)
    } else {
      identical(explicit[at], selector)
    }
  }
}

proof fn explicit_is_resolved<D: Dialect>(
  place: Place<D>,
  selectors: [List<Piece<D.Part>>],
  explicit: [List<Piece<D.Part>>],
) {
  require are_explicit(selectors, explicit, place.is_in_selector, place.joiner)
  claim identical(all_substituted(explicit, place.scope.selectors), place.resolved(selectors))

  last = selectors.size - 1
  if last >= 0 {
    explicit_is_resolved(place, selectors[..last], explicit[..last])
    if place.is_in_selector and not selectors[last].has(:parent) {
      joined_follows_parent(selectors[last], explicit[last], place.joiner, place.scope.selectors)
    }
  }
}

proof fn joined_follows_parent<Part>(
  selector: [Piece<Part>],
  explicit: [Piece<Part>],
  joiner: [Part],
  parents: [[Part]],
) {
  require is_joined(selector, explicit, joiner)
  decreases explicit.size
  claim identical(
    substituted(explicit, parents),
    pairs(pairs(parents, [joiner]), substituted(selector, parents)),
  )

  shorter = explicit[..explicit.size - 1]
  if selector.last() is some(piece) {
    rest = selector[..selector.size - 1]
    joined_follows_parent(rest, shorter, joiner, parents)
    if piece is :part(part) {
      pairs_associate(pairs(parents, [joiner]), substituted(rest, parents), [[part]])
    } else {
      pairs_associate(pairs(parents, [joiner]), substituted(rest, parents), parents)
    }
  } else {
    pairs_with_nothing(pairs(parents, [joiner]))
    if joiner.last() is some(part) {
      rest = joiner[..joiner.size - 1]
      joined_follows_parent(selector, shorter, rest, parents)
      pairs_with_nothing(pairs(parents, [rest]))
      pairs_associate(parents, [rest], [[part]])
    }
  }
}

proof fn parent_alone<Part>(parents: [[Part]]) {
  claim identical(all_substituted([[Piece<Part>.parent]], parents), parents)
}

proof fn pairs_with_nothing<T>(lists: [[T]]) {
  claim identical(pairs(lists, [[]]), lists), identical(pairs([[]], lists), lists)
}

proof fn pairs_associate<T>(a: [[T]], b: [[T]], c: [[T]]) {
  claim identical(pairs(pairs(a, b), c), pairs(a, pairs(b, c)))

  if a.last() is some(head) {
    pairs_associate(a[..a.size - 1], b, c)
    pairs_join(pairs(a[..a.size - 1], b), meaning.prefixed(head, b), c)
    prefix_associates(head, b, c)
  }
}

proof fn pairs_join<T>(a: [[T]], b: [[T]], tails: [[T]]) {
  claim identical(pairs(a + b, tails), pairs(a, tails) + pairs(b, tails))
}

proof fn prefix_associates<T>(head: [T], b: [[T]], c: [[T]]) {
  claim identical(pairs(meaning.prefixed(head, b), c), meaning.prefixed(head, pairs(b, c)))
}
