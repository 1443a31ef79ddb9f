// Lays a tree of blocks out in lists, so that the later passes are plain loops. Nothing recurses,
// so blocks can nest to any depth.

part proofs/outline

import ../meaning {
  Place, Scope, Section, all_substituted, pairs, substituted, top_place, top_scope, weight,
}
import ../unnest { Block, Dialect, Item, NoParent, Piece, Traced }

pub type Outline<D: Dialect> {
  // One for each block, in the order that they open.
  pub readonly headers: List<Header<D>>,
  // Every declaration, in the order that they were written.
  pub readonly runs: List<Run<D>>,
}
  claim every at, header in @headers {
    if header.parent is some(parent) { parent < at }
  }
  claim every run in @runs { run.header < @headers.size }

// What a block applies to, with nothing left implicit: it has at least one selector and one list of
// conditions, and each selector says where its parent goes.
pub data Header<D: Dialect> {
  // The position of the enclosing block's header.
  parent: Size?,
  selectors: List<List<Piece<D.Part>>>,
  conditions: List<List<D.Condition>>,
}

// Declarations that follow each other in one block, with no nested block between them. A block
// with no declarations has one empty run, since it's still multiplied out and has to be counted.
pub data Run<D: Dialect> { header: Size, declarations: List<Traced<D>> }

// A block that has been opened, and the items that it has left.
type OpenBlock<D: Dialect> {
  header: Size,
  source: D.Source,
  // Whether this block or one around it has a selector.
  has_selector: Bool,
  rest: [Item<D>],
  inside: ProofOnly<Place<D>>,
}

pub fn Outline.of(dialect: D, blocks: [Block<D>]) -> Outline<D> {
  claim if succeeds {
    identical(result.sections(), meaning.sections(blocks, dialect.joiner()))
  }

  claim succeeds == meaning.orphans(blocks).is_empty()
  claim if fails NoParent(orphan) { meaning.orphans(blocks).first() == orphan.source }

  var outline = Outline<D> { headers: [], runs: [] }
  joiner = dialect.joiner()
  for at, block in blocks {
    // The blocks so far are laid out, and had no orphan.
    invariant identical(outline.sections(), meaning.sections(blocks[..at], joiner))
    invariant meaning.orphans(blocks) == meaning.orphans(blocks[at..])

    outline.add_tree(block, joiner)
  }

  outline
}

fn Outline.add_tree(edit self, root: Block<D>, joiner: [D.Part]) {
  spec whole = (old self).sections() + top_place<D>(joiner).sections(root)

  claim if succeeds { identical(@sections(), whole) }
  claim succeeds == meaning.orphans_at(root).is_empty()
  claim if fails NoParent(orphan) { meaning.orphans_at(root).first() == orphan.source }

  var stack: List<OpenBlock<D>> = [@open(root, none, false, joiner)]
  while stack.pop() is some(current) {
    invariant every open in stack { open.header < @headers.size }
    invariant every open in stack { open.is_in(@headers, joiner) }
    invariant identical(@sections() + pending(stack), whole)
    invariant pending_orphans(stack) == meaning.orphans_at(root)

    // Each pass adds a header or a run, or else closes a block, and the tree only has so many to
    // add. The measure leaves that bound out so that `stet add` can check it, without the claims.
    invariant @headers.size + @runs.size + pending_weight(stack)
      <= old @headers.size + old @runs.size + 2 + weight(root.items)
    decreases (Int.max_value() - @headers.size, Int.max_value() - @runs.size, stack.size)

    first = current.rest.first() else continue
    match first {
      :block(block) => {
        inner = @open(block, current.header, current.has_selector, joiner)

        // This lemma and the next keep the proof short, since each importer repeats some of it.
        proof opening_moves_on(stack, current, block, inner)
        stack.push(OpenBlock { ..current, rest: current.rest[1..] })
        stack.push(inner)
      }
      :declaration(_) => {
        declarations = leading_declarations(current.rest, current.source)

        proof a_run_moves_on(stack, current)
        stack.push(OpenBlock { ..current, rest: current.rest[declarations.size..] })
        @runs.push(Run { header: current.header, declarations })
      }
    }
  }
}

fn Outline.open(
  edit self,
  block: Block<D>,
  parent: Size?,
  is_in_selector: Bool,
  joiner: [D.Part],
) -> OpenBlock<D> {
  from block
  spec place = place_of(old @headers, parent, is_in_selector, joiner)

  proved require if parent is some(outer) { outer < @headers.size }
  claim if succeeds {
    @headers.size == old @headers.size + 1 and @runs.size <= old @runs.size + 1
  }

  claim fails == (not is_in_selector and block.selectors.any(selector => selector.has(:parent)))
  claim if fails NoParent(orphan) { orphan.source == block.source }
  claim if succeeds {
    identical(result.inside, place.inside(block))
      and result.is_in(@headers, joiner)
      and identical(@sections(), (old self).sections() + place.inside(block).bare_section(block))
      and every at in 0..old @headers.size {
        identical(scope_of(@headers, at), scope_of(old @headers, at))
      }
  }

  @headers.push(Header {
    parent,
    selectors: explicit_selectors(block, is_in_selector, joiner),
    conditions: if block.conditions.is_empty() { [[]] } else { block.conditions },
  })

  header = @headers.size - 1
  proof pairs_with_nothing(place.scope.conditions)
  proof if block.selectors.is_empty() {
    parent_alone(place.scope.selectors)
  } else {
    explicit_is_resolved(place, block.selectors, @headers[header].selectors)
  }

  prove identical(scope_of(@headers, header), place.inside(block).scope)
  if block.items.all(item => item is :block(_)) { @runs.push(Run { header, declarations: [] }) }

  OpenBlock {
    header,
    source: block.source,
    has_selector: is_in_selector or not block.selectors.is_empty(),
    rest: block.items,
    inside: proof_only(place.inside(block)),
  }
}

fn explicit_selectors<D: Dialect>(
  block: Block<D>,
  is_in_selector: Bool,
  joiner: [D.Part],
) -> List<List<Piece<D.Part>>> {
  claim if succeeds {
    if block.selectors.is_empty() {
      result == [[:parent]]
    } else {
      are_explicit(block.selectors, result, is_in_selector, joiner)
    }
  }

  if block.selectors.is_empty() { return [[:parent]] }
  if is_in_selector {
    return block.selectors.map(selector => with_parent(selector, joiner))
  }

  if block.selectors.any(selector => selector.has(:parent)) {
    fail NoParent { source: block.source }
  }

  block.selectors
}

fn with_parent<Part: Equal + Copy>(selector: [Piece<Part>], joiner: [Part]) -> List<Piece<Part>> {
  claim if selector.has(:parent) {
    identical(result, selector)
  } else {
    is_joined(selector, result, joiner)
  }

  var pieces = List<Piece<Part>>()
  if not selector.has(:parent) {
    pieces.push(:parent)
    for part in joiner { pieces.push(:part(part)) }
  }

  pieces.extend(selector)
  pieces
}

fn leading_declarations<D: Dialect>(items: [Item<D>], source: D.Source) -> List<Traced<D>> {
  claim identical(result, meaning.leading_declarations(items, source))
  claim result.size <= items.size
  claim if items.first() is some(:declaration(_)) { result.size > 0 }

  var declarations = List<Traced<D>>()
  for at, item in items {
    invariant identical(
      declarations + meaning.leading_declarations(items[at..], source),
      meaning.leading_declarations(items, source),
    )

    :declaration(declaration) = item else break
    declarations.push(Traced { declaration, source })
  }

  declarations
}

// What an outline stands for.
pub spec fn Outline.sections(self) -> [Section<D>] {
  @runs.map(run => Section {
    scope: scope_of(@headers, run.header),
    declarations: run.declarations,
  })
}

// The scope of the header at a position, or the top scope if there's no such header.
pub spec fn scope_of<D: Dialect>(headers: [Header<D>], at: Int) -> Scope<D> {
  decreases max(at, 0)

  header = headers.get(at) else return top_scope<D>()
  outer = if header.parent is some(parent) and parent < at {
    scope_of(headers, parent)
  } else {
    top_scope<D>()
  }

  header.scope_in(outer)
}

pub spec fn Header.scope_in(self, outer: Scope<D>) -> Scope<D> {
  Scope {
    conditions: pairs(outer.conditions, @conditions),
    selectors: all_substituted(@selectors, outer.selectors),
  }
}
