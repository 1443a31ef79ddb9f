// Turns an outline into flat rules.

part proofs/expansion

import ../meaning { Combination, Section, as_combinations, combinations, kept, size_of }
import ../unnest { Dialect, Rule, Traced, are_consistent, total_size }
import ./alternatives
import ./outline { Header, Outline, scope_of }

// All that a block applies to, with its alternatives multiplied out.
type Scope<D: Dialect> { conditions: List<List<D.Condition>>, selectors: List<List<D.Part>> }

pub fn rules<D: Dialect>(dialect: D, outline: Outline<D>, limit: ProofOnly<Size>) -> List<Rule<D>> {
  // Nothing is multiplied out until it's known to fit.
  proved require size_of(combinations(outline.sections())) <= limit
  claim identical(as_combinations(result), kept(dialect, combinations(outline.sections())))
  claim total_size(result) <= limit
  claim are_consistent(dialect, result)

  scopes = scopes_of(outline)
  var flat = List<Rule<D>>()
  for at, run in outline.runs {
    invariant identical(
      as_combinations(flat),
      kept(dialect, combinations(outline.sections()[..at])),
    )

    if run.declarations.is_empty() {
      proof nothing_is_kept(dialect, outline.sections()[at])
      continue
    }

    declarations =
      run.declarations.map(declaration => Traced<D> { declaration, source: run.source })
    flat.append(scopes[run.header].rules(dialect, declarations))
  }

  prove total_size(flat) == size_of(as_combinations(flat))
  flat
}

fn scopes_of<D: Dialect>(outline: Outline<D>) -> List<Scope<D>> {
  claim result.size == outline.headers.size
  claim every at, scope in result {
    identical(scope.meaning(), scope_of(outline.headers, outline.joiner, at))
  }

  top = Scope<D> { conditions: [[]], selectors: [[]] }
  var scopes = List<Scope<D>>()
  for header in outline.headers {
    outer = if header.parent is some(parent) { scopes[parent] } else { top }
    scopes.push(outer.enter(header, outline.joiner_for(header.parent)))
  }

  scopes
}

fn Scope.enter(self, header: Header<D>, joiner: [D.Part]?) -> Scope<D> {
  claim identical(result.meaning(), header.scope_in(@meaning(), joiner))

  Scope {
    conditions: alternatives.product(@conditions, header.conditions),
    selectors: alternatives.resolve(header.selectors, @selectors, joiner),
  }
}

// Returns a rule for each combination that isn't contradictory.
fn Scope.rules(self, dialect: D, declarations: [Traced<D>]) -> List<Rule<D>> {
  proved require declarations.size > 0

  claim identical(
    as_combinations(result),
    kept(dialect, Section { scope: @meaning(), declarations }.combinations()),
  )
  claim are_consistent(dialect, result)

  var flat = List<Rule<D>>()
  for row, written in @conditions {
    invariant identical(
      as_combinations(flat),
      kept(
        dialect,
        Section {
          scope: meaning.Scope<D> { conditions: @conditions[..row], selectors: @selectors },
          declarations,
        }.combinations(),
      ),
    )

    spec done = as_combinations(flat)
    conditions = first_copies(written)
    for column, selector in @selectors {
      invariant identical(
        as_combinations(flat),
        done + kept(dialect, @selectors[..column].map(each => Combination<D> {
          conditions: written,
          selector: each,
          declarations,
        })),
      )

      if not dialect.is_contradictory(conditions, selector) {
        flat.push(Rule { conditions, selector, declarations })
      }
    }
  }

  flat
}

fn first_copies<T: Key + Copy + Owned>(items: [T]) -> List<T> {
  claim identical(result, meaning.without_repeats(items))

  var seen = Set<T>()
  for at, item in items {
    invariant identical(seen.keys(), meaning.without_repeats(items[..at]))

    seen.add(item)
  }

  seen.into_list()
}

spec fn Scope.meaning(self) -> meaning.Scope<D> {
  meaning.Scope { conditions: @conditions, selectors: @selectors }
}
