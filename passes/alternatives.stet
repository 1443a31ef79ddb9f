// Multiplies out alternatives. Each alternative is a list, of a selector's parts or of conditions.

import ../unnest { Piece }

// Returns each of the heads followed by each of the tails.
pub fn product<T: Copy>(take heads: List<List<T>>, tails: [List<T>]) -> List<List<T>> {
  // Copying the heads here would make a selector with many parent references take quadratic time.
  if tails is [only] {
    for edit head in heads { head.extend(only) }
    return heads
  }

  var joined = List<List<T>>()
  for head in heads {
    for tail in tails { joined.push(head + tail) }
  }

  joined
}

// Returns all the ways to replace the selectors' parent references. Each reference picks one of the
// parents for itself.
pub fn substitute<Part: Copy>(
  selectors: [List<Piece<Part>>],
  parents: [List<Part>],
) -> List<List<Part>> {
  var all = List<List<Part>>()
  for selector in selectors { all.append(substitute_one(selector, parents)) }
  all
}

fn substitute_one<Part: Copy>(selector: [Piece<Part>], parents: [List<Part>]) -> List<List<Part>> {
  var heads: List<List<Part>> = [[]]
  for piece in selector {
    match piece {
      :part(part) => for edit head in heads { head.push(part) }
      :parent => heads = product(heads, parents)
    }
  }

  heads
}
