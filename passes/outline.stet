// Lays a tree of blocks out in lists, so that the later passes are plain loops. Nothing recurses,
// so blocks can nest to any depth.
//
// This comes before the limit is checked, so it mustn't copy anything more than once. That's why an
// outline only borrows the joiner and the sources.

part proofs/outline

import ../meaning { Place, Scope, Section, pairs, top_place, top_scope, weight }
import ../unnest { Block, Dialect, Item, NoParent, Piece, Traced }
import ./alternatives { all_resolved }

pub type Outline<D: Dialect> {
  // One for each block, in the order that they open.
  pub readonly headers: List<Header<D>>,
  // Every declaration, in the order that they were written.
  pub readonly runs: List<Run<D>>,
  pub readonly joiner: [D.Part],
}
  claim every at, header in @headers {
    if header.parent is some(parent) { parent < at }
  }
  claim every run in @runs { run.header < @headers.size }

// What a block applies to. It has at least one selector and one list of conditions.
pub data Header<D: Dialect> {
  // The position of the enclosing block's header.
  parent: Size?,
  selectors: List<List<Piece<D.Part>>>,
  conditions: List<List<D.Condition>>,
  // Whether the block's items are inside a selector, either its own or one around it.
  is_in_selector: Bool,
}

// Declarations that follow each other in one block, with no nested block between them. A block
// with no declarations has one empty run, since it's still multiplied out and has to be counted.
pub data Run<D: Dialect> {
  header: Size,
  source: read D.Source,
  declarations: List<read D.Declaration>,
}

// A block that has been opened, and the items that it has left.
type OpenBlock<D: Dialect> {
  header: Size,
  source: read D.Source,
  rest: [Item<D>],
  inside: ProofOnly<Place<D>>,
}

pub fn Outline.of(blocks: [Block<D>], joiner: [D.Part]) -> Outline<D> {
  claim if succeeds {
    identical(result.sections(), meaning.sections(blocks, joiner))
  }

  claim succeeds == meaning.orphans(blocks).is_empty()
  claim if fails NoParent(orphan) { meaning.orphans(blocks).first() == orphan.source }

  var outline = Outline<D> { headers: [], runs: [], joiner }
  for at, block in blocks {
    // The blocks so far are laid out, and had no orphan.
    invariant identical(outline.sections(), meaning.sections(blocks[..at], joiner))
    invariant meaning.orphans(blocks) == meaning.orphans(blocks[at..])

    outline.add_tree(block)
  }

  outline
}

// What joins this parent to a nested selector that doesn't refer to it, or none outside every
// selector.
pub fn Outline.joiner_for(self, parent: Size?) -> [D.Part]? {
  proved require if parent is some(at) { at < @headers.size }

  if @is_in_selector(parent) { @joiner } else { none }
}

fn Outline.is_in_selector(self, parent: Size?) -> Bool {
  proved require if parent is some(at) { at < @headers.size }

  parent is some(at) and @headers[at].is_in_selector
}

fn Outline.add_tree(edit self, root: Block<D>) {
  from root

  spec whole = (old self).sections() + top_place<D>(old @joiner).sections(root)

  claim if succeeds { identical(@sections(), whole) }
  claim succeeds == meaning.orphans_at(root).is_empty()
  claim if fails NoParent(orphan) { meaning.orphans_at(root).first() == orphan.source }

  var stack: List<OpenBlock<D>> = [@open(root, none)]
  while stack.pop() is some(current) {
    invariant every open in stack { open.header < @headers.size }
    invariant every open in stack { open.is_in(@headers, @joiner) }
    invariant identical(@sections() + pending(stack), whole)
    invariant pending_orphans(stack) == meaning.orphans_at(root)

    // Each pass adds a header or a run, or else closes a block, and the tree only has so many to
    // add. The measure leaves that bound out so that `stet add` can check it, without the claims.
    invariant @headers.size + @runs.size + pending_weight(stack)
      <= old @headers.size + old @runs.size + 2 + weight(root.items)
    decreases (Int.max_value() - @headers.size, Int.max_value() - @runs.size, stack.size)

    first = current.rest.first() else continue
    match first {
      :block(block) => {
        inner = @open(block, current.header)

        // This lemma and the next keep the proof short, since each importer repeats some of it.
        proof opening_moves_on(stack, current, block, inner)
        stack.push(OpenBlock { ..current, rest: current.rest[1..] })
        stack.push(inner)
      }
      :declaration(_) => {
        run = current.leading_run()

        proof a_run_moves_on(stack, current)
        stack.push(OpenBlock { ..current, rest: current.rest[run.declarations.size..] })
        @runs.push(run)
      }
    }
  }
}

// Adds a block's header, below its parent's.
fn Outline.open(edit self, take block: read Block<D>, parent: Size?) -> OpenBlock<D> {
  from block
  spec place = place_of(old @headers, old @joiner, parent)

  proved require if parent is some(outer) { outer < @headers.size }
  claim if succeeds {
    @headers.size == old @headers.size + 1 and @runs.size <= old @runs.size + 1
  }

  claim fails
    == (not place.is_in_selector and block.selectors.any(selector => selector.has(:parent)))
  claim if fails NoParent(orphan) { orphan.source == block.source }
  claim if succeeds {
    identical(result.inside, place.inside(block))
      and result.is_in(@headers, @joiner)
      and identical(@sections(), (old self).sections() + place.inside(block).bare_section(block))
      and every at in 0..old @headers.size {
        identical(place_of(@headers, @joiner, at), place_of(old @headers, @joiner, at))
      }
  }

  is_in_selector = @is_in_selector(parent)
  if not is_in_selector and block.selectors.any(selector => selector.has(:parent)) {
    fail NoParent { source: block.source }
  }

  header = @headers.size

  // The later passes multiply by a header's alternatives, and none at all would leave no rules. So
  // a block with no selectors gets a bare reference, which keeps its parent's, or the empty one at
  // the top. In the same way, one with no conditions gets an empty list, which adds none.
  @headers.push(Header {
    parent,
    selectors: if block.selectors.is_empty() { [[:parent]] } else { block.selectors },
    conditions: if block.conditions.is_empty() { [[]] } else { block.conditions },
    is_in_selector: is_in_selector or not block.selectors.is_empty(),
  })

  proof opening_enters(@headers, @joiner, block)
  if block.items.all(item => item is :block(_)) {
    @runs.push(Run { header, source: block.source, declarations: [] })
  }

  OpenBlock {
    header,
    source: block.source,
    rest: block.items,
    inside: proof_only(place.inside(block)),
  }
}

// The declarations that come before the next nested block.
fn OpenBlock.leading_run(self) -> Run<D> {
  claim identical(result.traced(), meaning.leading_declarations(@rest, @source))
  claim result.header == @header and result.declarations.size <= @rest.size
  claim if @rest.first() is some(:declaration(_)) { result.declarations.size > 0 }

  var run = Run<D> { header: @header, source: @source, declarations: [] }
  for at, item in @rest {
    invariant identical(
      run.traced() + meaning.leading_declarations(@rest[at..], @source),
      meaning.leading_declarations(@rest, @source),
    )

    :declaration(declaration) = item else break
    run.declarations.push(declaration)
  }

  run
}

pub spec fn Run.traced(self) -> [Traced<D>] {
  @declarations.map(declaration => Traced<D> { declaration, source: @source })
}

// What an outline stands for.
pub spec fn Outline.sections(self) -> [Section<D>] {
  @runs.map(run => Section {
    scope: scope_of(@headers, @joiner, run.header),
    declarations: run.traced(),
  })
}

// The scope of the header at a position, or the top scope if there's no such header.
pub spec fn scope_of<D: Dialect>(headers: [Header<D>], joiner: [D.Part], at: Int) -> Scope<D> {
  decreases max(at, 0)

  header = headers.get(at) else return top_scope<D>()
  if header.parent is some(parent) and parent < at {
    outer = scope_of(headers, joiner, parent)
    header.scope_in(outer, if headers[parent].is_in_selector { some(joiner) } else { none })
  } else {
    header.scope_in(top_scope<D>(), none)
  }
}

pub spec fn Header.scope_in(self, outer: Scope<D>, joiner: [D.Part]?) -> Scope<D> {
  Scope {
    conditions: pairs(outer.conditions, @conditions),
    selectors: all_resolved(@selectors, outer.selectors, joiner),
  }
}
