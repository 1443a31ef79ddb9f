// Counts the size of an expansion without building it, in time that's linear in the outline.
//
// A few nested blocks can multiply out to more than an Int holds, so every count here stops at the
// largest Int. That's above any limit, so it can't change what's refused.

import ../meaning { combinations, size_of, top_scope }
import ../unnest { Dialect, Piece }
import ./extents { Extent, ScopeExtent }
import ./outline { Header, Outline, scope_of }

type Count = Int where it >= 0

// How many alternatives there are, and how many parts or conditions they have between them.
type Tally { alternatives: Count, items: Count }

type ScopeTally { conditions: Tally, selectors: Tally }

pub fn size<D: Dialect>(outline: Outline<D>) -> Int {
  claim result == capped(size_of(combinations(outline.sections())))

  scopes = tally_scopes(outline)
  var total: Count = 0
  for at, run in outline.runs {
    invariant total == capped(size_of(combinations(outline.sections()[..at])))

    proof extents.measures_section(outline.sections()[at])
    total = plus(total, scopes[run.header].size_of_rules(run.declarations.size))
  }

  total
}

fn tally_scopes<D: Dialect>(outline: Outline<D>) -> List<ScopeTally> {
  claim result.size == outline.headers.size
  claim every at, scope in result {
    scope.counts(ScopeExtent.of(scope_of(outline.headers, outline.joiner, at)))
  }

  top = ScopeTally { conditions: Tally.single(0), selectors: Tally.single(0) }
  var scopes = List<ScopeTally>()
  for done, header in outline.headers {
    // A parent comes before its children, so its tally is already right.
    invariant scopes.size == done
    invariant every at, scope in scopes {
      scope.counts(ScopeExtent.of(scope_of(outline.headers, outline.joiner, at)))
    }

    outer = if header.parent is some(parent) { scopes[parent] } else { top }
    joiner = outline.joiner_for(header.parent)
    proof if header.parent is some(parent) {
      // A nested block is measured from its parent's scope, and any other from the top.
      extents.measures_scope(scope_of(outline.headers, outline.joiner, parent), header, joiner)
    } else {
      extents.measures_scope(top_scope<D>(), header, joiner)
    }

    scopes.push(outer.enter(header, joiner))
  }

  scopes
}

fn ScopeTally.enter<D: Dialect>(self, header: Header<D>, joiner: [D.Part]?) -> ScopeTally {
  claim every exact: ScopeExtent {
    if @counts(exact) { result.counts(exact.enter(header, joiner)) }
  }

  ScopeTally {
    conditions: @conditions.product(tally_conditions(header.conditions)),
    selectors: tally_selectors(header.selectors, @selectors, joiner),
  }
}

fn tally_conditions<Condition>(alternatives: [List<Condition>]) -> Tally {
  claim result.counts(Extent.of(alternatives))

  var all = Tally { alternatives: 0, items: 0 }
  for conditions in alternatives { all = all.union(Tally.single(conditions.size)) }

  all
}

fn tally_selectors<Part: Equal>(
  selectors: [List<Piece<Part>>],
  parents: Tally,
  joiner: [Part]?,
) -> Tally {
  claim every exact: Extent {
    if parents.counts(exact) {
      result.counts(extents.of_selectors(selectors, exact, joiner))
    }
  }

  var all = Tally { alternatives: 0, items: 0 }
  for selector in selectors { all = all.union(tally_resolved(selector, parents, joiner)) }

  all
}

fn tally_resolved<Part: Equal>(selector: [Piece<Part>], parents: Tally, joiner: [Part]?) -> Tally {
  claim every exact: Extent {
    if parents.counts(exact) { result.counts(extents.of_resolved(selector, exact, joiner)) }
  }

  own = tally_selector(selector, parents)
  if joiner is some(parts) and not selector.has(:parent) {
    parents.product(Tally.single(parts.size)).product(own)
  } else {
    own
  }
}

fn tally_selector<Part>(selector: [Piece<Part>], parents: Tally) -> Tally {
  claim every exact: Extent {
    if parents.counts(exact) { result.counts(extents.of_selector(selector, exact)) }
  }

  var heads = Tally.single(0)
  for piece in selector {
    heads = heads.product(if piece is :parent { parents } else { Tally.single(1) })
  }

  heads
}

// Each rule counts once for itself, and once for each condition, part and declaration.
fn ScopeTally.size_of_rules(self, declarations: Size) -> Count {
  claim every exact: ScopeExtent {
    if @counts(exact) { result == capped(exact.size_of_rules(declarations)) }
  }

  @conditions.product(@selectors).product(Tally.single(1 + declarations)).items
}

fn Tally.single(items: Count) -> Tally { Tally { alternatives: 1, items } }

// The tally of both lists of alternatives together.
fn Tally.union(self, other: Tally) -> Tally {
  Tally { alternatives: plus(@alternatives, other.alternatives), items: plus(@items, other.items) }
}

// The tally of each of these alternatives followed by each of the tails.
fn Tally.product(self, tails: Tally) -> Tally {
  claim every left: Extent {
    every right: Extent {
      if @counts(left) and tails.counts(right) { result.counts(left.product(right)) }
    }
  } by {
    // Capping its factors first doesn't change the number of alternatives,
    capping_commutes(left.alternatives, right.alternatives)

    // or of the heads' items,
    capping_commutes(left.items, right.alternatives)

    // or of the tails' items.
    capping_commutes(left.alternatives, right.items)
  }

  Tally {
    alternatives: times(@alternatives, tails.alternatives),
    items: plus(times(@items, tails.alternatives), times(@alternatives, tails.items)),
  }
}

fn plus(a: Count, b: Count) -> Count { a.saturating_add(b) }
fn times(a: Count, b: Count) -> Count { a.saturating_mul(b) }

pub spec fn capped(exact: Int) -> Int { min(exact, Int.max_value()) }

spec fn Tally.counts(self, exact: Extent) -> Bool {
  @alternatives == capped(exact.alternatives) and @items == capped(exact.items)
}

spec fn ScopeTally.counts(self, exact: ScopeExtent) -> Bool {
  @conditions.counts(exact.conditions) and @selectors.counts(exact.selectors)
}

proof fn capping_commutes(a: Int, b: Int) {
  require a >= 0, b >= 0
  claim capped(capped(a) * capped(b)) == capped(a * b)
}
