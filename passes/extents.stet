// The exact size of an expansion, in numbers that can't overflow. It's only here for proofs:
// counting is proved to return it, and expansion to build no more than it.

import ../unnest { Dialect, Piece }
import ./outline { Header, Outline, Run }

// How many alternatives there are, and how many items they have between them.
pub spec data Extent { alternatives: Int, items: Int } where alternatives >= 0 and items >= 0

pub spec fn Extent.of<T: Exact>(lists: [List<T>]) -> Extent {
  Extent { alternatives: lists.size, items: lists.sum(list => list.size) }
}

pub spec fn Extent.single(items: Int) -> Extent {
  require items >= 0

  Extent { alternatives: 1, items }
}

pub spec fn Extent.union(self, other: Extent) -> Extent {
  Extent { alternatives: @alternatives + other.alternatives, items: @items + other.items }
}

pub spec fn Extent.product(self, tails: Extent) -> Extent {
  Extent {
    alternatives: @alternatives * tails.alternatives,
    items: @items * tails.alternatives + @alternatives * tails.items,
  }
}

pub spec fn of_selector<Part>(selector: [Piece<Part>], parents: Extent) -> Extent {
  last = selector.last() else return Extent.single(0)
  heads = of_selector(selector[..selector.size - 1], parents)
  heads.product(if last is :parent { parents } else { Extent.single(1) })
}

pub spec fn of_selectors<Part>(selectors: [List<Piece<Part>>], parents: Extent) -> Extent {
  last = selectors.last() else return Extent { alternatives: 0, items: 0 }
  of_selectors(selectors[..selectors.size - 1], parents).union(of_selector(last, parents))
}

pub spec data ScopeExtent { conditions: Extent, selectors: Extent }

pub spec fn ScopeExtent.enter<D: Dialect>(self, header: Header<D>) -> ScopeExtent {
  ScopeExtent {
    conditions: @conditions.product(Extent.of(header.conditions)),
    selectors: of_selectors(header.selectors, @selectors),
  }
}

pub spec fn ScopeExtent.size_of_rules(self, declarations: Int) -> Int {
  require declarations >= 0
  claim result >= 0

  @conditions.product(@selectors).product(Extent.single(1 + declarations)).items
}

// The scope of the header at a position, or the top scope if there's no such header.
pub spec fn of_scope<D: Dialect>(headers: [Header<D>], at: Int) -> ScopeExtent {
  decreases max(at, 0)

  top = ScopeExtent { conditions: Extent.single(0), selectors: Extent.single(0) }
  header = headers.get(at) else return top
  outer = if header.parent is some(parent) and parent < at {
    of_scope(headers, parent)
  } else {
    top
  }

  outer.enter(header)
}

pub spec fn size_of_runs<D: Dialect>(headers: [Header<D>], runs: [Run<D>]) -> Int {
  claim result >= 0

  runs.sum(run => of_scope(headers, run.header).size_of_rules(run.declarations.size))
}

pub spec fn size<D: Dialect>(outline: Outline<D>) -> Int {
  size_of_runs(outline.headers, outline.runs)
}
