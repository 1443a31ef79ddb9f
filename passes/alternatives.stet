// Multiplies out alternatives. Each alternative is a list, of a selector's parts or of conditions.

import ../meaning { all_substituted, pairs, substituted }
import ../unnest { Piece }

// Returns each of the heads followed by each of the tails.
pub fn product<T: Copy + Owned>(take heads: List<List<T>>, tails: [List<T>]) -> List<List<T>> {
  claim identical(result, pairs(old heads, tails))

  // Copying the heads here would make a selector with many parent references take quadratic time.
  if tails is [only] {
    extend_each(edit heads, only)
    return heads
  }

  var joined = List<List<T>>()
  for head in heads {
    for tail in tails { joined.push(head + tail) }
  }

  joined
}

fn extend_each<T: Copy + Owned>(edit heads: List<List<T>>, tail: [T]) {
  claim identical(heads, pairs(old heads, [tail]))

  for at in 0..heads.size { heads[at].extend(tail) }
}

// Returns all the ways to replace the selectors' parent references. Each reference picks one of the
// parents for itself.
pub fn substitute<Part: Copy + Owned>(
  selectors: [List<Piece<Part>>],
  parents: [List<Part>],
) -> List<List<Part>> {
  claim identical(result, all_substituted(selectors, parents))

  var all = List<List<Part>>()
  for selector in selectors { all.append(substitute_one(selector, parents)) }

  all
}

fn substitute_one<Part: Copy + Owned>(
  selector: [Piece<Part>],
  parents: [List<Part>],
) -> List<List<Part>> {
  claim identical(result, substituted(selector, parents))

  var heads: List<List<Part>> = [[]]
  for piece in selector {
    match piece {
      :part(part) => extend_each(edit heads, [part])
      :parent => heads = product(heads, parents)
    }
  }

  heads
}
