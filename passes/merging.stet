// Merges rules that have the same conditions and selector, in one pass.

part proofs/merging

import ../unnest {
  Dialect, Rule, Target, are_consistent, cascade, declarations_for, is_fully_merged, total_size,
}
import ./setters { Setters }

type Merger<D: Dialect> {
  rules: List<Rule<D>>,
  // The position of the last rule that has each target. If a rule can't move up that far, it can't
  // reach an earlier one either.
  last_with_target: Map<Target<D>, Size>,
  setters: Setters<D>,
}
  claim every _, at in @last_with_target { at < @rules.size }

pub fn merge<D: Dialect>(dialect: D, take rules: List<Rule<D>>) -> List<Rule<D>> {
  claim total_size(result) <= total_size(old rules)
  claim if are_consistent(dialect, old rules) { are_consistent(dialect, result) }
  claim is_fully_merged(dialect, result)
  claim every property: D.Property {
    identical(cascade(dialect, result, property), cascade(dialect, old rules, property))
  }

  claim every target: Target<D> {
    identical(declarations_for(result, target), declarations_for(old rules, target))
  }

  // This and the other claims about `count_with` are for group_merging. They show it that merging
  // makes no new list of selectors, and doesn't add to the groups' size.
  claim every target: Target<D> { count_with(result, target) <= count_with(old rules, target) }

  var merger = Merger<D> { rules: [], last_with_target: Map(), setters: Setters() }
  for at, rule in take rules {
    // This is the condition of the claims on `add`.
    invariant merger.is_indexed(dialect)
    invariant total_size(merger.rules) <= total_size((old rules)[..at])
    invariant every property: D.Property {
      identical(
        cascade(dialect, merger.rules, property),
        cascade(dialect, (old rules)[..at], property),
      )
    }

    invariant every target: Target<D> {
      identical(declarations_for(merger.rules, target), declarations_for((old rules)[..at], target))
    }

    invariant every target: Target<D> {
      count_with(merger.rules, target) <= count_with((old rules)[..at], target)
    }

    merger.add(dialect, rule)
  }

  merger.rules
}

// Its claims are conditional, since a `proved require` that calls the dialect would have to be
// proved again in every importer's release.
fn Merger.add(edit self, dialect: D, take rule: Rule<D>) {
  spec was_indexed = (old self).is_indexed(dialect)

  claim total_size(@rules) <= total_size(old @rules) + (old rule).size()
  claim if are_consistent(dialect, old @rules + [old rule]) { are_consistent(dialect, @rules) }
  claim every target: Target<D> {
    count_with(@rules, target) <= count_with(old @rules + [old rule], target)
  }

  claim if was_indexed { @is_indexed(dialect) }
  claim if was_indexed and is_fully_merged(dialect, old @rules) { is_fully_merged(dialect, @rules) }
  claim if was_indexed {
    every property: D.Property {
      identical(
        cascade(dialect, @rules, property),
        cascade(dialect, old @rules, property) + (old rule).contenders(dialect, property),
      )
    }
  }

  claim if was_indexed {
    every target: Target<D> {
      identical(declarations_for(@rules, target), declarations_for(old @rules + [old rule], target))
    }
  }

  target = (rule.conditions, rule.selector)
  if @last_with_target.get(target) is some(earlier)
      and not @setters.are_in_the_way(dialect, rule, earlier) {
    @setters.record(dialect, rule, earlier)
    @rules[earlier].declarations.append(take rule.declarations)
    proof if was_indexed { moving_up(dialect, old @rules, @rules, earlier, old rule) }
  } else {
    @setters.record(dialect, rule, @rules.size)
    @last_with_target.put(target, @rules.size)
    @rules.push(rule)
  }
}

// How many rules have this target.
pub spec fn count_with<D: Dialect>(rules: [Rule<D>], target: Target<D>) -> Int {
  rules.count(rule => rule.has_target(target))
}
