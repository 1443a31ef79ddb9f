// Merges rules that have the same conditions and selector, in one pass.

import ../unnest { Dialect, Rule }

// A rule's conditions and selector.
type Target<D: Dialect> = (List<D.Condition>, List<D.Part>)

type Merger<D: Dialect> {
  rules: List<Rule<D>>,
  // The position of the last rule that has each target. If a rule can't move up that far, it can't
  // reach an earlier one either.
  last_with_target: Map<Target<D>, Size>,
  // The position of the last rule that sets each property.
  last_setter: Map<D.Property, Size>,
}

pub fn merge<D: Dialect>(dialect: D, take rules: List<Rule<D>>) -> List<Rule<D>> {
  var merger = Merger<D> { rules: [], last_with_target: Map(), last_setter: Map() }
  for rule in take rules { merger.add(dialect, rule) }
  merger.rules
}

fn Merger.add(edit self, dialect: D, take rule: Rule<D>) {
  target = (rule.conditions, rule.selector)
  properties = rule.declarations.flat_map(traced => dialect.properties(traced.declaration))
  if @last_with_target.get(target) is some(earlier) and not @is_any_set_after(earlier, properties) {
    @rules[earlier].declarations.append(take rule.declarations)
    @record_setter(earlier, properties)
  } else {
    @last_with_target.put(target, @rules.size)
    @record_setter(@rules.size, properties)
    @rules.push(rule)
  }
}

fn Merger.is_any_set_after(self, position: Size, properties: [D.Property]) -> Bool {
  properties.any(property => @last_setter.get(property) is some(setter) and setter > position)
}

fn Merger.record_setter(edit self, position: Size, properties: [D.Property]) {
  for property in properties { @last_setter[property] = position }
}
