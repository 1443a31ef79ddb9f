// Multiplies out alternatives. Each alternative is a list, of a selector's parts or of conditions.

import ../meaning { pairs, substituted }
import ../unnest { Piece }

// Returns each of the heads followed by each of the tails.
pub fn product<T: Copy + Owned>(take heads: List<List<T>>, tails: [List<T>]) -> List<List<T>> {
  claim identical(result, pairs(old heads, tails))

  // Copying the heads here would make a selector with many parent references take quadratic time.
  if tails is [only] {
    extend_each(edit heads, only)
    return heads
  }

  var joined = List<List<T>>()
  for head in heads {
    for tail in tails { joined.push(head + tail) }
  }

  joined
}

fn extend_each<T: Copy + Owned>(edit heads: List<List<T>>, tail: [T]) {
  claim identical(heads, pairs(old heads, [tail]))

  for at in 0..heads.size { heads[at].extend(tail) }
}

// Returns all that the selectors stand for. If there's a joiner, one that doesn't refer to its
// parent follows it, after the joiner.
pub fn resolve<Part: Equal + Copy + Owned>(
  selectors: [List<Piece<Part>>],
  parents: [List<Part>],
  joiner: [Part]?,
) -> List<List<Part>> {
  claim identical(result, all_resolved(selectors, parents, joiner))

  var all = List<List<Part>>()
  for selector in selectors {
    own = substitute(selector, parents)
    if joiner is some(parts) and not selector.has(:parent) {
      var heads = copy parents
      extend_each(edit heads, parts)
      all.append(product(heads, own))
    } else {
      all.append(own)
    }
  }

  all
}

// Returns all the ways to replace a selector's parent references. Each reference picks one of the
// parents for itself.
fn substitute<Part: Copy + Owned>(
  selector: [Piece<Part>],
  parents: [List<Part>],
) -> List<List<Part>> {
  claim identical(result, substituted(selector, parents))

  var heads: List<List<Part>> = [[]]
  for piece in selector {
    match piece {
      :part(part) => extend_each(edit heads, [part])
      :parent => heads = product(heads, parents)
    }
  }

  heads
}

pub spec fn all_resolved<Part: Equal>(
  selectors: [List<Piece<Part>>],
  parents: [[Part]],
  joiner: [Part]?,
) -> [[Part]] {
  last = selectors.last() else return []
  own = substituted(last, parents)
  all_resolved(selectors[..selectors.size - 1], parents, joiner)
    + if joiner is some(parts) and not last.has(:parent) {
      pairs(pairs(parents, [parts]), own)
    } else {
      own
    }
}
