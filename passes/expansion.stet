// Turns an outline into flat rules.

import ../unnest { Dialect, Rule }
import ./alternatives
import ./outline { Header, Outline }

// All that a block applies to, with its alternatives multiplied out.
type Scope<D: Dialect> { selectors: List<List<D.Part>> }

pub fn rules<D: Dialect>(outline: Outline<D>) -> List<Rule<D>> {
  scopes = scopes_of(outline.headers)
  var flat = List<Rule<D>>()
  for run in outline.runs {
    for selector in scopes[run.header].selectors {
      flat.push(Rule { selector, declarations: run.declarations })
    }
  }

  flat
}

fn scopes_of<D: Dialect>(headers: [Header<D>]) -> List<Scope<D>> {
  top = Scope<D> { selectors: [[]] }
  var scopes = List<Scope<D>>()
  for header in headers {
    outer = if header.parent is some(parent) { scopes[parent] } else { top }
    scopes.push(outer.enter(header))
  }

  scopes
}

fn Scope.enter(self, header: Header<D>) -> Scope<D> {
  Scope { selectors: alternatives.substitute(header.selectors, @selectors) }
}
