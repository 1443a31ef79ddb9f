// Lists the selectors of rules that have the same conditions and declarations, in one pass.

part proofs/sharing

import ../proved { Query }
import ../unnest {
  Cap, Dialect, Group, Grouping, Rule, Shared, Target, Traced, declarations_for, times_given,
  times_paired, total_size, ungrouped_size,
}
import ./setters { Setters }

// All of a rule but its selector and its sources.
type Body<D: Grouping of Key> = (List<D.Condition>, List<D.Declaration>)

type Sharer<D: Grouping of Key> {
  groups: List<Group<D>>,
  // The position of the last group that has each body, apart from those of lone selectors.
  last_with_body: Map<Body<D>, Size>,
  setters: Setters<D>,
}
  claim every body, at in @last_with_body {
    at < @groups.size and @groups[at].declarations.size == body.1.size
  }

pub fn share<D: Grouping of Key>(
  dialect: D,
  take rules: List<Rule<D>>,
  cap: Cap?,
) -> List<Group<D>> {
  claim every group in result { group.is_well_formed(dialect, cap) }
  claim every query: Query<D> {
    identical(query.group_winner(dialect, result), query.flat_winner(dialect, old rules))
  }

  claim ungrouped_size(result) == total_size(old rules)
  claim every target: Target<D> {
    every traced: Traced<D> {
      times_given(result, target, traced) == declarations_for(old rules, target).count_of(traced)
    }
  }

  var sharer = Sharer<D> { groups: [], last_with_body: Map(), setters: Setters() }
  for at, rule in take rules {
    // This is the condition of the claims on `add`.
    invariant sharer.is_sound(dialect, cap)

    prove every query: Query<D> {
      identical(
        query.flat_winner(dialect, (old rules)[..at + 1]),
        query.rule_winner(dialect, rule) else query.flat_winner(dialect, (old rules)[..at]),
      )
    } by {
      proved.last_rule_wins(dialect, query, (old rules)[..at + 1])
    }

    sharer.add(dialect, rule, cap)
  }

  sharer.groups
}

// Its claims are conditional for the same reason as the merger's.
fn Sharer.add(edit self, dialect: D, take rule: Rule<D>, cap: Cap?) {
  spec was_sound = (old self).is_sound(dialect, cap)

  claim if was_sound { @is_sound(dialect, cap) }
  claim if was_sound {
    every query: Query<D> {
      identical(
        query.group_winner(dialect, @groups),
        query.rule_winner(dialect, old rule) else query.group_winner(dialect, old @groups),
      )
    }
  }

  claim if was_sound {
    ungrouped_size(@groups) == ungrouped_size(old @groups) + (old rule).size()
  }

  claim if was_sound {
    every target: Target<D> {
      every traced: Traced<D> {
        times_given(@groups, target, traced)
          == times_given(old @groups, target, traced) + times_in_rule(old rule, target, traced)
      }
    }
  }

  if not is_lone(dialect, rule.selector) {
    body = (rule.conditions, rule.declarations.map(traced => traced.declaration))
    if @last_with_body.get(body) is some(earlier)
        and not is_full(@groups[earlier], cap)
        and not @setters.are_in_the_way(dialect, rule, earlier) {
      // That group already sets all of this rule's properties, so there's nothing to record.
      add_selector(edit @groups[earlier], rule)
      proof if was_sound { joining(dialect, old @groups, @groups, earlier, old rule) }
      return
    }

    @last_with_body.put(body, @groups.size)
  }

  @setters.record(dialect, rule, @groups.size)
  @groups.push(group_of(rule))
  proof starting(dialect, @groups[@groups.size - 1], old rule)
}

fn is_lone<D: Grouping of Key>(dialect: D, selector: [D.Part]) -> Bool {
  selector.is_empty() or dialect.stands_alone(selector)
}

fn is_full<D: Grouping of Key>(group: Group<D>, cap: Cap?) -> Bool {
  cap is some(most) and group.selectors.size >= most
}

fn add_selector<D: Grouping of Key>(edit group: Group<D>, take rule: Rule<D>) {
  proved require group.declarations.size == rule.declarations.size
  claim has_joined(old group, group, old rule)

  group.selectors.push(take rule.selector)
  for at, traced in rule.declarations { group.declarations[at].sources.push(traced.source) }
}

fn group_of<D: Grouping of Key>(take rule: Rule<D>) -> Group<D> {
  claim is_only(result, old rule)

  Group {
    conditions: rule.conditions,
    selectors: [rule.selector],
    declarations: rule.declarations.map(traced => {
      Shared<D> { declaration: traced.declaration, sources: [traced.source] }
    }),
  }
}
