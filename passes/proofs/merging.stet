// Why a merge leaves each property's cascade, and each target's declarations, as they were.

part of merging

spec fn Merger.is_indexed(self, dialect: D) -> Bool {
  @knows_targets() and every property: D.Property { @knows_setter(dialect, property) }
}

// Each target leads to the last rule that has it.
spec fn Merger.knows_targets(self) -> Bool {
  (every target, at in @last_with_target { at < @rules.size and @rules[at].has_target(target) })
    and every at, rule in @rules {
      @last_with_target.get((rule.conditions, rule.selector)) is some(last) and at <= last
    }
}

// The rule that's recorded as the last to set this property does set it, and no later one does.
spec fn Merger.knows_setter(self, dialect: D, property: D.Property) -> Bool {
  last = @setters.last.get(property)
    else return every rule in @rules { not rule.sets(dialect, property) }
  last < @rules.size
    and @rules[last].sets(dialect, property)
    and every later in last + 1..@rules.size { not @rules[later].sets(dialect, property) }
}

// Moving a rule's declarations up is like adding the rule at the end, if they pass no rule that has
// their target or sets one of their properties.
proof fn moving_up<D: Dialect>(
  dialect: D,
  before: [Rule<D>],
  after: [Rule<D>],
  at: Int,
  moved: Rule<D>,
) {
  spec own = (moved.conditions, moved.selector)

  require 0 <= at < before.size, after.size == before.size
  require identical(after, before.with_item_at(at, after[at]))
  require before[at].has_target(own), after[at].has_target(own)
  require identical(after[at].declarations, before[at].declarations + moved.declarations)
  require every later in at + 1..before.size {
    not before[later].has_target(own) and not before[later].competes_with(dialect, moved)
  }

  claim every property: D.Property {
    identical(
      after[at].contenders(dialect, property),
      before[at].contenders(dialect, property) + moved.contenders(dialect, property),
    )
  }

  claim every property: D.Property {
    identical(
      cascade(dialect, after, property),
      cascade(dialect, before, property) + moved.contenders(dialect, property),
    )
  } by {
    cascade_grows(dialect, before, after, at, moved, property)
  }

  claim every target: Target<D> {
    identical(declarations_for(after, target), declarations_for(before + [moved], target))
  } by {
    declarations_grow(before, after, at, moved, target)
  }
}

// Adding contenders to one rule adds them to the end of the cascade, if no later rule has any.
proof fn cascade_grows<D: Dialect>(
  dialect: D,
  before: [Rule<D>],
  after: [Rule<D>],
  at: Int,
  moved: Rule<D>,
  property: D.Property,
) {
  spec added = moved.contenders(dialect, property)

  require 0 <= at < before.size, after.size == before.size
  require identical(after, before.with_item_at(at, after[at]))
  require identical(
    after[at].contenders(dialect, property),
    before[at].contenders(dialect, property) + added,
  )
  require added.size == 0
    or every later in at + 1..before.size { before[later].contenders(dialect, property).size == 0 }

  claim identical(cascade(dialect, after, property), cascade(dialect, before, property) + added)

  last = before.size - 1
  if at < last {
    cascade_grows(dialect, before[..last], after[..last], at, moved, property)
  }
}

// Adding declarations to the last rule with their target is like adding a rule for them at the end.
proof fn declarations_grow<D: Dialect>(
  before: [Rule<D>],
  after: [Rule<D>],
  at: Int,
  moved: Rule<D>,
  target: Target<D>,
) {
  require 0 <= at < before.size, after.size == before.size
  require identical(after, before.with_item_at(at, after[at]))
  require identical(after[at].declarations, before[at].declarations + moved.declarations)
  require before[at].has_target(target) == moved.has_target(target)
  require after[at].has_target(target) == moved.has_target(target)
  require if moved.has_target(target) {
    every later in at + 1..before.size { not before[later].has_target(target) }
  }

  claim identical(declarations_for(after, target), declarations_for(before + [moved], target))

  last = before.size - 1
  if at < last {
    declarations_grow(before[..last], after[..last], at, moved, target)
  }
}
