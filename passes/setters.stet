// Remembers where each property was last set, so that a pass can tell whether a rule may move up
// without looking at all that it would pass.
//
// No function here collects a rule's properties first, since a long rule may repeat a shorthand
// that sets hundreds.

import ../unnest { Dialect, Rule }

pub type Setters<D: Dialect> { pub readonly last: Map<D.Property, Size> }

pub fn Setters.new() -> Setters<D> { Setters { last: Map() } }

// Whether one of this rule's properties is set after this position.
pub fn Setters.are_in_the_way(self, dialect: D, rule: Rule<D>, position: Size) -> Bool {
  claim result == any property: D.Property {
    rule.sets(dialect, property) and @is_set_after(property, position)
  }

  rule.declarations.any(traced => {
    dialect.properties(traced.declaration).any(property => @is_set_after(property, position))
  })
}

// Notes that this rule's properties are now last set at this position.
pub fn Setters.record(edit self, dialect: D, rule: Rule<D>, position: Size) {
  claim every property: D.Property {
    @last.get(property)
      == if rule.sets(dialect, property) { some(position) } else { (old @last).get(property) }
  }

  for at, traced in rule.declarations {
    invariant every property: D.Property {
      @last.get(property)
        == if rule.declarations[..at].any(
          done => dialect.properties(done.declaration).has(property)
        ) {
          some(position)
        } else {
          (old @last).get(property)
        }
    }

    @record_properties(dialect.properties(traced.declaration), position)
  }
}

fn Setters.record_properties(edit self, properties: [D.Property], position: Size) {
  claim every property: D.Property {
    @last.get(property)
      == if properties.has(property) { some(position) } else { (old @last).get(property) }
  }

  for property in properties { @last[property] = position }
}

pub fn Setters.is_set_after(self, property: D.Property, position: Size) -> Bool {
  @last.get(property) is some(setter) and setter > position
}
