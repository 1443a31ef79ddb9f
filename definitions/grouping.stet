// The terms that the claims about groups are written in.

part of unnest

pub spec fn Group.is_well_formed<D: Grouping of Key>(self, dialect: D, cap: Cap?) -> Bool {
  may_be_listed(dialect, @selectors, cap) and @has_sources()
}

// A list isn't empty or over the cap, and a lone selector has it to itself.
pub spec fn may_be_listed<D: Grouping of Key>(
  dialect: D,
  selectors: [List<D.Part>],
  cap: Cap?,
) -> Bool {
  selectors.size >= 1
    and (if cap is some(most) { selectors.size <= most })
    and (selectors.size == 1
      or every selector in selectors { selector.size > 0 and not dialect.stands_alone(selector) })
}

pub spec fn Group.has_sources(self) -> Bool {
  every shared in @declarations { shared.sources.size == @selectors.size }
}

// The size that the groups would have, if each were written out as a rule for each selector.
pub spec fn ungrouped_size<D: Dialect>(groups: [Group<D>]) -> Int {
  groups.sum(group => group.ungrouped_size())
}

pub spec fn Group.ungrouped_size(self) -> Int {
  @selectors.sum(selector => 1 + @conditions.size + selector.size)
    + @declarations.sum(shared => shared.sources.size)
}

// How many times the groups give this declaration, from this source, to a target.
pub spec fn times_given<D: Grouping of Key>(
  groups: [Group<D>],
  target: Target<D>,
  traced: Traced<D>,
) -> Int {
  groups.sum(group => group.times_given(target, traced))
}

pub spec fn Group.times_given<D: Grouping of Key>(
  self,
  target: Target<D>,
  traced: Traced<D>,
) -> Int {
  if @conditions != target.0 { return 0 }
  @declarations.sum(shared => {
    if shared.declaration != traced.declaration { return 0 }
    times_paired(@selectors, shared.sources, target.1, traced.source)
  })
}

// How many positions have both this selector and this source.
pub spec fn times_paired<Part: Key, Source: Key>(
  selectors: [List<Part>],
  sources: [Source],
  selector: List<Part>,
  source: Source,
) -> Int {
  claim result >= 0

  last = selectors.size - 1
  if last < 0 or sources.size != selectors.size { return 0 }
  times_paired(selectors[..last], sources[..last], selector, source)
    + if selectors[last] == selector and sources[last] == source { 1 } else { 0 }
}
