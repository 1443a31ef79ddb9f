// Counts the size of an expansion without building it, in time that's linear in the outline.
//
// A few nested blocks can multiply out to more than an Int holds, so every count here stops at the
// largest Int. That's above any limit, so it can't change what's refused.

import ../unnest { Dialect, Piece }
import ./outline { Header, Outline }

type Count = Int where it >= 0

// How many alternatives there are, and how many parts or conditions they have between them.
type Tally { alternatives: Count, items: Count }

type ScopeTally { conditions: Tally, selectors: Tally }

pub fn size<D: Dialect>(outline: Outline<D>) -> Int {
  scopes = tally_scopes(outline.headers)
  var total: Count = 0
  for run in outline.runs {
    total = plus(total, scopes[run.header].size_of_rules(run.declarations.size))
  }

  // A block with no declarations makes no rules, but it's still multiplied out.
  for at, header in outline.headers {
    if not header.has_declarations { total = plus(total, scopes[at].size_of_rules(0)) }
  }

  total
}

fn tally_scopes<D: Dialect>(headers: [Header<D>]) -> List<ScopeTally> {
  top = ScopeTally { conditions: Tally.single(0), selectors: Tally.single(0) }
  var scopes = List<ScopeTally>()
  for header in headers {
    outer = if header.parent is some(parent) { scopes[parent] } else { top }
    scopes.push(ScopeTally {
      conditions: outer.conditions.product(tally_conditions(header.conditions)),
      selectors: tally_selectors(header.selectors, outer.selectors),
    })
  }

  scopes
}

fn tally_conditions<Condition>(alternatives: [List<Condition>]) -> Tally {
  var all = Tally { alternatives: 0, items: 0 }
  for conditions in alternatives { all = all.union(Tally.single(conditions.size)) }
  all
}

fn tally_selectors<Part>(selectors: [List<Piece<Part>>], parents: Tally) -> Tally {
  var all = Tally { alternatives: 0, items: 0 }
  for selector in selectors { all = all.union(tally_selector(selector, parents)) }
  all
}

fn tally_selector<Part>(selector: [Piece<Part>], parents: Tally) -> Tally {
  var heads = Tally.single(0)
  for piece in selector {
    heads = heads.product(if piece is :parent { parents } else { Tally.single(1) })
  }

  heads
}

// Each rule counts once for itself, and once for each condition, part and declaration.
fn ScopeTally.size_of_rules(self, declarations: Size) -> Count {
  @conditions.product(@selectors).product(Tally.single(1 + declarations)).items
}

fn Tally.single(items: Count) -> Tally { Tally { alternatives: 1, items } }

// The tally of both lists of alternatives together.
fn Tally.union(self, other: Tally) -> Tally {
  Tally { alternatives: plus(@alternatives, other.alternatives), items: plus(@items, other.items) }
}

// The tally of each of these alternatives followed by each of the tails.
fn Tally.product(self, tails: Tally) -> Tally {
  Tally {
    alternatives: times(@alternatives, tails.alternatives),
    items: plus(times(@items, tails.alternatives), times(@alternatives, tails.items)),
  }
}

fn plus(a: Count, b: Count) -> Count { a.saturating_add(b) }
fn times(a: Count, b: Count) -> Count { a.saturating_mul(b) }
