// Merges groups that have the same conditions and selectors. The merger of rules does the work, in
// a dialect where a whole list of selectors is one selector, and a list of sources is one source.

import ../unnest { Dialect, Group, Rule, Shared, Traced }
import ./merging

type Listed<D: Dialect> { dialect: read D }

Listed<D> is Dialect {
  Part = List<D.Part>
  Condition = D.Condition
  Declaration = D.Declaration
  Property = D.Property
  Source = List<D.Source>

  fn properties(self, declaration: D.Declaration) -> List<D.Property> {
    @dialect.properties(declaration)
  }

  // Merging drops nothing, so it never asks.
  fn is_contradictory(self, _conditions: [D.Condition], _selectors: [List<D.Part>]) -> Bool {
    false
  }
}

pub fn merge<D: Dialect>(dialect: D, take groups: List<Group<D>>) -> List<Group<D>> {
  var rules = List<Rule<Listed<D>>>()
  for group in take groups { rules.push(as_rule(group)) }

  var merged = List<Group<D>>()
  for rule in merging.merge(Listed { dialect }, rules) { merged.push(as_group(rule)) }
  merged
}

fn as_rule<D: Dialect>(take group: Group<D>) -> Rule<Listed<D>> {
  Rule {
    conditions: group.conditions,
    selector: group.selectors,
    declarations: group.declarations.map(shared => {
      Traced<Listed<D>> { declaration: shared.declaration, source: shared.sources }
    }),
  }
}

fn as_group<D: Dialect>(take rule: Rule<Listed<D>>) -> Group<D> {
  Group {
    conditions: rule.conditions,
    selectors: rule.selector,
    declarations: rule.declarations.map(traced => {
      Shared<D> { declaration: traced.declaration, sources: traced.source }
    }),
  }
}
