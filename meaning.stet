// What nested blocks mean, said as plainly as it can be. The package is proved to do just this.
// None of it is compiled, so it can be slow, and it mustn't call or be merged with the real code.
//
// Lists of lists are built by recursion, since a proof can't pass what `map` makes of them to a
// dialect.

pub module

import ./unnest { Dialect, Piece, Rule, Traced }

// All that a block applies to, with its alternatives multiplied out.
pub spec data Scope<D: Dialect> { conditions: [[D.Condition]], selectors: [[D.Part]] }

// Outside every block, there's one empty list of conditions and one empty selector.
pub spec fn top_scope<D: Dialect>() -> Scope<D> { Scope { conditions: [[]], selectors: [[]] } }

// Each of the heads followed by each of the tails.
pub spec fn pairs<T>(heads: [[T]], tails: [[T]]) -> [[T]] {
  last = heads.last() else return []
  pairs(heads[..heads.size - 1], tails) + prefixed(last, tails)
}

pub spec fn prefixed<T>(head: [T], tails: [[T]]) -> [[T]] {
  claim result.size == tails.size

  last = tails.last() else return []
  prefixed(head, tails[..tails.size - 1]) + [head + last]
}

// Every way to replace each of a selector's parent references with one of the parents.
pub spec fn substituted<Part>(selector: [Piece<Part>], parents: [[Part]]) -> [[Part]] {
  last = selector.last() else return [[]]
  heads = substituted(selector[..selector.size - 1], parents)
  match last {
    :part(part) => pairs(heads, [[part]])
    :parent => pairs(heads, parents)
  }
}

pub spec fn all_substituted<Part>(selectors: [List<Piece<Part>>], parents: [[Part]]) -> [[Part]] {
  last = selectors.last() else return []
  all_substituted(selectors[..selectors.size - 1], parents) + substituted(last, parents)
}

// Declarations that follow each other in one block, and all that they apply to.
pub spec data Section<D: Dialect> { scope: Scope<D>, declarations: [Traced<D>] }

// A rule that can be of any size.
pub spec data Combination<D: Dialect> {
  conditions: [D.Condition],
  selector: [D.Part],
  declarations: [Traced<D>],
}

pub spec fn as_combinations<D: Dialect>(rules: [Rule<D>]) -> [Combination<D>] {
  rules.map(rule => {
    Combination {
      conditions: rule.conditions,
      selector: rule.selector,
      declarations: rule.declarations,
    }
  })
}

// Each list of conditions with each selector.
pub spec fn Section.combinations(self) -> [Combination<D>] {
  @scope.conditions.flat_map(conditions => {
    @scope.selectors.map(selector => Combination {
      conditions,
      selector,
      declarations: @declarations,
    })
  })
}

pub spec fn combinations<D: Dialect>(sections: [Section<D>]) -> [Combination<D>] {
  sections.flat_map(section => section.combinations())
}

// Each combination that has declarations and isn't contradictory, without its repeated conditions.
pub spec fn kept<D: Dialect>(dialect: D, combinations: [Combination<D>]) -> [Combination<D>] {
  combinations
    .map(each => Combination { ..each, conditions: without_repeats(each.conditions) })
    .filter(each => each.declarations.size > 0 and not each.is_contradictory(dialect))
}

pub spec fn without_repeats<T: Key>(items: [T]) -> [T] {
  claim result.size <= items.size
  claim every item: T { result.has(item) == items.has(item) }

  last = items.last() else return []
  earlier = without_repeats(items[..items.size - 1])
  if earlier.has(last) { earlier } else { earlier + [last] }
}

// A dialect can only be asked about what a List has room for. Nothing longer is ever built.
pub spec fn Combination.is_contradictory(self, dialect: D) -> Bool {
  @conditions.size <= 1 << 48
    and @selector.size <= 1 << 48
    and dialect.is_contradictory(@conditions, @selector)
}
