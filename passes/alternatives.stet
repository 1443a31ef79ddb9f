// Multiplies out alternatives. Each alternative is a list, of a selector's parts or of conditions.

import ../meaning { all_substituted, pairs, prefixed, substituted }
import ../unnest { Piece }
import ./extents { Extent }

// Returns each of the heads followed by each of the tails.
pub fn product<T: Copy + Owned>(take heads: List<List<T>>, tails: [List<T>]) -> List<List<T>> {
  claim identical(result, pairs(old heads, tails))
  claim Extent.of(result) == Extent.of(old heads).product(Extent.of(tails))

  // Copying the heads here would make a selector with many parent references take quadratic time.
  if tails is [only] {
    extend_each(edit heads, only)
    return heads
  }

  var joined = List<List<T>>()
  for row, head in heads {
    invariant identical(joined, pairs(heads[..row], tails))

    spec before = Extent.of(joined)
    for column, tail in tails {
      invariant identical(joined, pairs(heads[..row], tails) + prefixed(head, tails[..column]))
      invariant Extent.of(joined)
        == before.union(Extent.single(head.size).product(Extent.of(tails[..column])))

      joined.push(head + tail)
    }
  }

  joined
}

fn extend_each<T: Copy + Owned>(edit heads: List<List<T>>, tail: [T]) {
  claim identical(heads, pairs(old heads, [tail]))
  claim Extent.of(heads) == Extent.of(old heads).product(Extent.single(tail.size))

  for at in 0..heads.size { heads[at].extend(tail) }
}

// Returns all the ways to replace the selectors' parent references. Each reference picks one of the
// parents for itself.
pub fn substitute<Part: Copy + Owned>(
  selectors: [List<Piece<Part>>],
  parents: [List<Part>],
) -> List<List<Part>> {
  claim identical(result, all_substituted(selectors, parents))
  claim Extent.of(result) == extents.of_selectors(selectors, Extent.of(parents))

  var all = List<List<Part>>()
  for at, selector in selectors {
    invariant Extent.of(all) == extents.of_selectors(selectors[..at], Extent.of(parents))

    all.append(substitute_one(selector, parents))
  }

  all
}

fn substitute_one<Part: Copy + Owned>(
  selector: [Piece<Part>],
  parents: [List<Part>],
) -> List<List<Part>> {
  claim identical(result, substituted(selector, parents))
  claim Extent.of(result) == extents.of_selector(selector, Extent.of(parents))

  var heads: List<List<Part>> = [[]]
  for at, piece in selector {
    invariant identical(heads, substituted(selector[..at], parents))
    invariant Extent.of(heads) == extents.of_selector(selector[..at], Extent.of(parents))

    match piece {
      :part(part) => extend_each(edit heads, [part])
      :parent => heads = product(heads, parents)
    }
  }

  heads
}
