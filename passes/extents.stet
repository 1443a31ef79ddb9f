// The exact size of an expansion, in numbers that can't overflow. It's only here for proofs:
// counting is proved to follow these sums, and the lemmas show that they measure the real lists.

import ../meaning { Combination, Scope, Section, pairs, prefixed, size_of, substituted }
import ../unnest { Dialect, Piece, Traced }
import ./alternatives { all_resolved }
import ./outline { Header }

// How many alternatives there are, and how many items they have between them.
pub spec data Extent { alternatives: Int, items: Int } where alternatives >= 0 and items >= 0

pub spec fn Extent.of<T: Exact>(lists: [List<T>]) -> Extent {
  Extent { alternatives: lists.size, items: lists.sum(list => list.size) }
}

pub spec fn Extent.single(items: Int) -> Extent {
  require items >= 0

  Extent { alternatives: 1, items }
}

pub spec fn Extent.union(self, other: Extent) -> Extent {
  Extent { alternatives: @alternatives + other.alternatives, items: @items + other.items }
}

pub spec fn Extent.product(self, tails: Extent) -> Extent {
  Extent {
    alternatives: @alternatives * tails.alternatives,
    items: @items * tails.alternatives + @alternatives * tails.items,
  }
}

pub spec fn of_selector<Part>(selector: [Piece<Part>], parents: Extent) -> Extent {
  last = selector.last() else return Extent.single(0)
  heads = of_selector(selector[..selector.size - 1], parents)
  heads.product(if last is :parent { parents } else { Extent.single(1) })
}

pub spec fn of_resolved<Part: Equal>(
  selector: [Piece<Part>],
  parents: Extent,
  joiner: [Part]?,
) -> Extent {
  own = of_selector(selector, parents)
  if joiner is some(parts) and not selector.has(:parent) {
    parents.product(Extent.single(parts.size)).product(own)
  } else {
    own
  }
}

pub spec fn of_selectors<Part: Equal>(
  selectors: [List<Piece<Part>>],
  parents: Extent,
  joiner: [Part]?,
) -> Extent {
  last = selectors.last() else return Extent { alternatives: 0, items: 0 }
  earlier = of_selectors(selectors[..selectors.size - 1], parents, joiner)
  earlier.union(of_resolved(last, parents, joiner))
}

pub spec data ScopeExtent { conditions: Extent, selectors: Extent }

pub spec fn ScopeExtent.of<D: Dialect>(scope: Scope<D>) -> ScopeExtent {
  ScopeExtent { conditions: Extent.of(scope.conditions), selectors: Extent.of(scope.selectors) }
}

pub spec fn ScopeExtent.enter<D: Dialect>(
  self,
  header: Header<D>,
  joiner: [D.Part]?,
) -> ScopeExtent {
  ScopeExtent {
    conditions: @conditions.product(Extent.of(header.conditions)),
    selectors: of_selectors(header.selectors, @selectors, joiner),
  }
}

pub spec fn ScopeExtent.size_of_rules(self, declarations: Int) -> Int {
  require declarations >= 0
  claim result >= 0

  @conditions.product(@selectors).product(Extent.single(1 + declarations)).items
}

pub proof fn measures_scope<D: Dialect>(outer: Scope<D>, header: Header<D>, joiner: [D.Part]?) {
  claim ScopeExtent.of(header.scope_in(outer, joiner))
    == ScopeExtent.of(outer).enter(header, joiner)

  measures_pairs(outer.conditions, header.conditions)
  measures_selectors(header.selectors, outer.selectors, joiner)
}

pub proof fn measures_section<D: Dialect>(section: Section<D>) {
  decreases section.scope.conditions.size
  claim size_of(section.combinations())
    == ScopeExtent.of(section.scope).size_of_rules(section.declarations.size)

  all = section.scope.conditions
  if all.last() is some(conditions) {
    measures_section(Section<D> {
      ..section,
      scope: Scope<D> { ..section.scope, conditions: all[..all.size - 1] },
    })

    measures_row<D>(conditions, section.scope.selectors, section.declarations)
  }
}

proof fn measures_row<D: Dialect>(
  conditions: [D.Condition],
  selectors: [[D.Part]],
  declarations: [Traced<D>],
) {
  claim size_of(selectors.map(selector => Combination<D> { conditions, selector, declarations }))
    == selectors.size * (1 + conditions.size + declarations.size) + Extent.of(selectors).items
}

proof fn measures_selectors<Part: Equal>(
  selectors: [List<Piece<Part>>],
  parents: [[Part]],
  joiner: [Part]?,
) {
  claim Extent.of(all_resolved(selectors, parents, joiner))
    == of_selectors(selectors, Extent.of(parents), joiner)

  if selectors.last() is some(last) {
    measures_selectors(selectors[..selectors.size - 1], parents, joiner)
    measures_selector(last, parents)
    if joiner is some(parts) {
      measures_pairs(parents, [parts])
      measures_pairs(pairs(parents, [parts]), substituted(last, parents))
    }
  }
}

proof fn measures_selector<Part>(selector: [Piece<Part>], parents: [[Part]]) {
  claim Extent.of(substituted(selector, parents)) == of_selector(selector, Extent.of(parents))

  if selector.last() is some(last) {
    earlier = selector[..selector.size - 1]
    measures_selector(earlier, parents)
    if last is :part(part) {
      measures_pairs(substituted(earlier, parents), [[part]])
    } else {
      measures_pairs(substituted(earlier, parents), parents)
    }
  }
}

proof fn measures_pairs<T>(heads: [[T]], tails: [[T]]) {
  claim Extent.of(pairs(heads, tails)) == Extent.of(heads).product(Extent.of(tails))

  if heads.last() is some(last) {
    measures_pairs(heads[..heads.size - 1], tails)
    measures_prefixed(last, tails)
  }
}

proof fn measures_prefixed<T>(head: [T], tails: [[T]]) {
  claim Extent.of(prefixed(head, tails)) == Extent.single(head.size).product(Extent.of(tails))
}
