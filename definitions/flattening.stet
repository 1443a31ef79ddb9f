// The terms that the claims about expanding and merging are written in.

part of unnest

pub spec fn total_size<D: Dialect>(rules: [Rule<D>]) -> Int { rules.sum(rule => rule.size()) }

pub spec fn Rule.size(self) -> Int { 1 + @conditions.size + @selector.size + @declarations.size }

pub spec fn are_consistent<D: Dialect>(dialect: D, rules: [Rule<D>]) -> Bool {
  every rule in rules { not dialect.is_contradictory(rule.conditions, rule.selector) }
}

// One declaration, and where it applies.
pub spec data Contender<D: Dialect> {
  conditions: [D.Condition],
  selector: [D.Part],
  traced: Traced<D>,
}

// Everything that sets a property, in order. An engine gives the property to the last that applies,
// so two lists of rules mean the same if they have the same cascades.
pub spec fn cascade<D: Dialect>(
  dialect: D,
  rules: [Rule<D>],
  property: D.Property,
) -> [Contender<D>] {
  rules.flat_map(rule => rule.contenders(dialect, property))
}

pub spec fn Rule.contenders(self, dialect: D, property: D.Property) -> [Contender<D>] {
  @declarations
    .filter(traced => dialect.properties(traced.declaration).has(property))
    .map(traced => Contender { conditions: @conditions, selector: @selector, traced })
}

// A rule's conditions and selector. Merging also looks rules up by it.
pub type Target<D: Dialect> = (List<D.Condition>, List<D.Part>)

pub spec fn Rule.has_target(self, target: Target<D>) -> Bool {
  @conditions == target.0 and @selector == target.1
}

// Every declaration that has this target, in order. Unlike a cascade, it includes those that set no
// property, such as comments.
pub spec fn declarations_for<D: Dialect>(rules: [Rule<D>], target: Target<D>) -> [Traced<D>] {
  rules.flat_map(rule => if rule.has_target(target) { rule.declarations } else { [] })
}

// Two rules with the same target are only apart if a rule between them is in the way.
pub spec fn is_fully_merged<D: Dialect>(dialect: D, rules: [Rule<D>]) -> Bool {
  every later, rule in rules {
    every earlier in 0..later {
      if rules[earlier].has_target((rule.conditions, rule.selector)) {
        any between in earlier + 1..later { rules[between].competes_with(dialect, rule) }
      }
    }
  }
}

pub spec fn Rule.competes_with(self, dialect: D, other: Rule<D>) -> Bool {
  any property: D.Property { @sets(dialect, property) and other.sets(dialect, property) }
}

pub spec fn Rule.sets(self, dialect: D, property: D.Property) -> Bool {
  @contenders(dialect, property).size > 0
}
