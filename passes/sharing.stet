// Lists the selectors of rules that have the same conditions and declarations, in one pass.

import ../unnest { Cap, Group, Grouping, Rule, Shared }
import ./setters { Setters }

// All of a rule but its selector and its sources.
type Body<D: Grouping> = (List<D.Condition>, List<D.Declaration>)

type Sharer<D: Grouping> {
  groups: List<Group<D>>,
  // The position of the last group that has each body, apart from those of lone selectors.
  last_with_body: Map<Body<D>, Size>,
  setters: Setters<D>,
}

pub fn share<D: Grouping>(dialect: D, take rules: List<Rule<D>>, cap: Cap?) -> List<Group<D>> {
  var sharer = Sharer<D> { groups: [], last_with_body: Map(), setters: Setters() }
  for rule in take rules { sharer.add(dialect, rule, cap) }
  sharer.groups
}

fn Sharer.add(edit self, dialect: D, take rule: Rule<D>, cap: Cap?) {
  if not is_lone(dialect, rule.selector) {
    body = (rule.conditions, rule.declarations.map(traced => traced.declaration))
    if @last_with_body.get(body) is some(earlier)
        and not is_full(@groups[earlier], cap)
        and not @setters.blocks(dialect, rule, earlier) {
      // That group already sets all of this rule's properties, so there's nothing to record.
      add_selector(edit @groups[earlier], rule)
      return
    }

    @last_with_body.put(body, @groups.size)
  }

  @setters.record(dialect, rule, @groups.size)
  @groups.push(group_of(rule))
}

fn is_lone<D: Grouping>(dialect: D, selector: [D.Part]) -> Bool {
  selector.is_empty() or dialect.stands_alone(selector)
}

fn is_full<D: Grouping>(group: Group<D>, cap: Cap?) -> Bool {
  cap is some(most) and group.selectors.size >= most
}

fn add_selector<D: Grouping>(edit group: Group<D>, take rule: Rule<D>) {
  group.selectors.push(take rule.selector)
  for at, traced in rule.declarations { group.declarations[at].sources.push(traced.source) }
}

fn group_of<D: Grouping>(take rule: Rule<D>) -> Group<D> {
  Group {
    conditions: rule.conditions,
    selectors: [rule.selector],
    declarations: rule.declarations.map(traced => {
      Shared<D> { declaration: traced.declaration, sources: [traced.source] }
    }),
  }
}
