// Turns an outline into flat rules.

import ../unnest { Dialect, Rule, Traced }
import ./alternatives
import ./outline { Header, Outline }

// All that a block applies to, with its alternatives multiplied out.
type Scope<D: Dialect> { conditions: List<List<D.Condition>>, selectors: List<List<D.Part>> }

pub fn rules<D: Dialect>(dialect: D, outline: Outline<D>) -> List<Rule<D>> {
  scopes = scopes_of(outline.headers)
  var flat = List<Rule<D>>()
  for run in outline.runs {
    flat.append(scopes[run.header].rules(dialect, run.declarations))
  }

  flat
}

fn scopes_of<D: Dialect>(headers: [Header<D>]) -> List<Scope<D>> {
  top = Scope<D> { conditions: [[]], selectors: [[]] }
  var scopes = List<Scope<D>>()
  for header in headers {
    outer = if header.parent is some(parent) { scopes[parent] } else { top }
    scopes.push(outer.enter(header))
  }

  scopes
}

fn Scope.enter(self, header: Header<D>) -> Scope<D> {
  Scope {
    conditions: alternatives.product(@conditions, header.conditions),
    selectors: alternatives.substitute(header.selectors, @selectors),
  }
}

// Returns a rule for each combination that isn't contradictory.
fn Scope.rules(self, dialect: D, declarations: [Traced<D>]) -> List<Rule<D>> {
  var flat = List<Rule<D>>()
  for written in @conditions {
    conditions = Set.of(written).into_list()
    for selector in @selectors {
      if not dialect.is_contradictory(conditions, selector) {
        flat.push(Rule { conditions, selector, declarations })
      }
    }
  }

  flat
}
