// Who wins in one rule. The proofs about winners all use these, here and in passes/.

part of proved

internal spec fn Query.last_setter(self, dialect: D, declarations: [Traced<D>]) -> Traced<D>? {
  declarations.last_where(traced => dialect.properties(traced.declaration).has(@property))
}

internal spec fn Query.rule_winner(self, dialect: D, rule: Rule<D>) -> Traced<D>? {
  if not @applies(rule.conditions, rule.selector) { return none }
  @last_setter(dialect, rule.declarations)
}

// The winner of flat rules can be found a rule at a time, from the end.
internal proof fn last_rule_wins<D: Dialect>(dialect: D, query: Query<D>, rules: [Rule<D>]) {
  require rules.size > 0

  spec rule = rules[rules.size - 1]
  spec earlier = rules[..rules.size - 1]

  claim identical(
    query.flat_winner(dialect, rules),
    query.rule_winner(dialect, rule) else query.flat_winner(dialect, earlier),
  )

  own = rule.contenders(dialect, query.property)
  filter_join(
    cascade(dialect, earlier, query.property),
    own,
    each => query.applies(each.conditions, each.selector),
  )
  if query.applies(rule.conditions, rule.selector) {
    filter_all(own, each => query.applies(each.conditions, each.selector))
  } else {
    filter_none(own, each => query.applies(each.conditions, each.selector))
  }
}
