// Merges groups that have the same conditions and selectors. The merger of rules does the work, in
// a dialect where a whole list of selectors is one selector, and a list of sources is one source.

part proofs/group_merging

import ../proved { Query }
import ../unnest {
  Contender, Dialect, Group, Grouping, Rule, Shared, Target, Traced, cascade, declarations_for,
  times_given, times_paired, ungrouped_size,
}
import ./merging { count_with }

type Listed<D: Dialect> { dialect: read D }

Listed<D> is Dialect {
  Part = List<D.Part>
  Condition = D.Condition
  Declaration = D.Declaration
  Property = D.Property
  Source = List<D.Source>

  fn properties(self, declaration: D.Declaration) -> List<D.Property> {
    @dialect.properties(declaration)
  }

  // Merging drops nothing, so it never asks.
  fn is_contradictory(self, _conditions: [D.Condition], _selectors: [List<D.Part>]) -> Bool {
    false
  }
}

pub fn merge<D: Grouping of Key>(dialect: D, take groups: List<Group<D>>) -> List<Group<D>> {
  claim every group in result {
    any given in old groups { given.selectors == group.selectors }
  }

  claim if have_sources(old groups) { have_sources(result) }
  claim if have_sources(old groups) {
    every query: Query<D> {
      identical(query.group_winner(dialect, result), query.group_winner(dialect, old groups))
    }
  }

  claim ungrouped_size(result) <= ungrouped_size(old groups)
  claim every target: Target<D> {
    every traced: Traced<D> {
      times_given(result, target, traced) == times_given(old groups, target, traced)
    }
  }

  rules = as_rules(groups)
  spec unmerged = rules
  merged = merging.merge(Listed { dialect }, rules)
  spec after = merged
  proof nothing_is_new(unmerged, merged)
  regrouped = as_groups(merged)
  proof size_shrinks(unmerged, after, old groups, regrouped)
  proof counts_stay(unmerged, after, old groups, regrouped)
  proof if have_sources(old groups) {
    prove every query: Query<D> {
      identical(query.group_winner(dialect, regrouped), query.group_winner(dialect, old groups))
    } by {
      winner_of_groups(Listed { dialect }, query, unmerged, old groups)
      winner_of_groups(Listed { dialect }, query, after, regrouped)
    }
  }

  regrouped
}

fn as_rules<D: Dialect>(take groups: List<Group<D>>) -> List<Rule<Listed<D>>> {
  claim all_mirror(result, old groups)

  var rules = List<Rule<Listed<D>>>()
  for group in take groups {
    rules.push(Rule {
      conditions: group.conditions,
      selector: group.selectors,
      declarations: group.declarations.map(shared => {
        Traced<Listed<D>> { declaration: shared.declaration, source: shared.sources }
      }),
    })
  }

  rules
}

fn as_groups<D: Dialect>(take rules: List<Rule<Listed<D>>>) -> List<Group<D>> {
  claim all_mirror(old rules, result)

  var groups = List<Group<D>>()
  for rule in take rules {
    groups.push(Group {
      conditions: rule.conditions,
      selectors: rule.selector,
      declarations: rule.declarations.map(traced => {
        Shared<D> { declaration: traced.declaration, sources: traced.source }
      }),
    })
  }

  groups
}

pub spec fn have_sources<D: Dialect>(groups: [Group<D>]) -> Bool {
  every group in groups { group.has_sources() }
}
