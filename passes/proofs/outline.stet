// Why an outline has the sections of the blocks that it was made from, and finds their orphans.

part of outline

// The sections that the open blocks have yet to add, the innermost's first.
spec fn pending<D: Dialect>(stack: [OpenBlock<D>]) -> [Section<D>] {
  top = stack.last() else return []
  top.inside.sections_in(top.rest, top.source) + pending(stack[..stack.size - 1])
}

spec fn pending_weight<D: Dialect>(stack: [OpenBlock<D>]) -> Int {
  claim result >= 0

  top = stack.last() else return 0
  weight(top.rest) + pending_weight(stack[..stack.size - 1])
}

spec fn pending_orphans<D: Dialect>(stack: [OpenBlock<D>]) -> [D.Source] {
  top = stack.last() else return []
  (if top.inside.is_in_selector { [] } else { meaning.orphans_in(top.rest) })
    + pending_orphans(stack[..stack.size - 1])
}

// What's left to do once a nested block has been opened.
proof fn opening_moves_on<D: Dialect>(
  below: [OpenBlock<D>],
  current: OpenBlock<D>,
  block: Block<D>,
  inner: OpenBlock<D>,
) {
  spec before = below + [current]
  spec after = below + [OpenBlock { ..current, rest: current.rest[1..] }] + [inner]

  require current.rest.first() is some(:block(first)) and identical(first, block)
  require identical(inner.rest, block.items), identical(inner.source, block.source)
  require identical(inner.inside, current.inside.inside(block))
  require current.inside.is_in_selector
    or not block.selectors.any(selector => selector.has(:parent))

  claim identical(pending(before), inner.inside.bare_section(block) + pending(after))
  claim pending_orphans(after) == pending_orphans(before)
  claim pending_weight(after) == pending_weight(before) - 2
}

// What's left to do once the leading declarations have been taken.
proof fn a_run_moves_on<D: Dialect>(below: [OpenBlock<D>], current: OpenBlock<D>) {
  spec declarations = meaning.leading_declarations(current.rest, current.source)
  spec after = OpenBlock { ..current, rest: current.rest[declarations.size..] }
  spec run = Section<D> { scope: current.inside.scope, declarations }

  require current.rest.first() is some(:declaration(_))

  claim identical(pending(below + [current]), [run] + pending(below + [after]))
  claim pending_orphans(below + [after]) == pending_orphans(below + [current])
  claim pending_weight(below + [after]) < pending_weight(below + [current])

  declarations_are_not_orphans(current.rest, current.source)
}

proof fn declarations_are_not_orphans<D: Dialect>(items: [Item<D>], source: D.Source) {
  claim meaning.orphans_in(items[meaning.leading_declarations(items, source).size..])
    == meaning.orphans_in(items)

  if items.first() is some(:declaration(_)) { declarations_are_not_orphans(items[1..], source) }
}

spec fn OpenBlock.is_in(self, headers: [Header<D>], joiner: [D.Part]) -> Bool {
  identical(@inside, place_of(headers, joiner, some(@header)))
}

// Where a block with this parent is written.
spec fn place_of<D: Dialect>(headers: [Header<D>], joiner: [D.Part], parent: Size?) -> Place<D> {
  at = parent else return top_place<D>(joiner)
  Place {
    scope: scope_of(headers, joiner, at),
    is_in_selector: headers.get(at) is some(header) and header.is_in_selector,
    joiner,
  }
}

// The last header, which was made from this block, has the scope that's inside the block.
proof fn opening_enters<D: Dialect>(headers: [Header<D>], joiner: [D.Part], block: Block<D>) {
  require headers.size > 0

  spec last = headers.size - 1
  spec header = headers[last]
  spec place = place_of(headers, joiner, header.parent)

  require if header.parent is some(parent) { parent < last }
  require header.selectors == if block.selectors.is_empty() { [[:parent]] } else { block.selectors }
  require header.conditions == if block.conditions.is_empty() { [[]] } else { block.conditions }

  claim identical(scope_of(headers, joiner, last), place.inside(block).scope)

  joining = if place.is_in_selector { some(joiner) } else { none }
  pairs_with_nothing(place.scope.conditions)
  if block.selectors.is_empty() {
    parent_alone(place.scope.selectors, joining)
  } else {
    resolves_as_written(place, block.selectors, joining)
  }
}

proof fn resolves_as_written<D: Dialect>(
  place: Place<D>,
  selectors: [List<Piece<D.Part>>],
  joiner: [D.Part]?,
) {
  require identical(joiner, if place.is_in_selector { some(place.joiner) } else { none })
  claim identical(all_resolved(selectors, place.scope.selectors, joiner), place.resolved(selectors))

  if selectors.size > 0 {
    resolves_as_written(place, selectors[..selectors.size - 1], joiner)
  }
}

proof fn parent_alone<Part: Equal>(parents: [[Part]], joiner: [Part]?) {
  claim identical(all_resolved([[Piece<Part>.parent]], parents, joiner), parents)
}

proof fn pairs_with_nothing<T>(lists: [[T]]) {
  claim identical(pairs(lists, [[]]), lists), identical(pairs([[]], lists), lists)
}
