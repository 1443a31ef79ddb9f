// What nested blocks mean, said as plainly as it can be. The package is proved to do just this.
// None of it is compiled, so it can be slow, and it mustn't call or be merged with the real code.
//
// Lists of lists are built by recursion, since a proof can't pass what `map` makes of them to a
// dialect.

pub module

import ./unnest { Block, Dialect, Item, Piece, Rule, Traced }

// The rules that the blocks stand for, in the order that their declarations were written.
pub spec fn rules<D: Dialect>(dialect: D, blocks: [Block<D>]) -> [Combination<D>] {
  kept(dialect, combinations(sections(blocks, dialect.joiner())))
}

// The size of the blocks' combinations, before any is dropped or has its repeats left out.
pub spec fn size<D: Dialect>(dialect: D, blocks: [Block<D>]) -> Int {
  size_of(combinations(sections(blocks, dialect.joiner())))
}

// The sources of the blocks that refer to a parent, with no selector around them.
pub spec fn orphans<D: Dialect>(blocks: [Block<D>]) -> [D.Source] {
  blocks.flat_map(block => orphans_at(block))
}

pub spec fn orphans_at<D: Dialect>(block: Block<D>) -> [D.Source] {
  decreases 1 + weight(block.items)

  if block.selectors.any(selector => selector.has(:parent)) { return [block.source] }
  if block.selectors.is_empty() { orphans_in(block.items) } else { [] }
}

pub spec fn orphans_in<D: Dialect>(items: [Item<D>]) -> [D.Source] {
  decreases weight(items)

  first = items.first() else return []
  (if first is :block(block) { orphans_at(block) } else { [] }) + orphans_in(items[1..])
}

// All that a block applies to, with its alternatives multiplied out.
pub spec data Scope<D: Dialect> { conditions: [[D.Condition]], selectors: [[D.Part]] }

// Outside every block, there's one empty list of conditions and one empty selector.
pub spec fn top_scope<D: Dialect>() -> Scope<D> { Scope { conditions: [[]], selectors: [[]] } }

// Where a block is written.
pub spec data Place<D: Dialect> {
  scope: Scope<D>,
  // Whether any block around it has a selector.
  is_in_selector: Bool,
  joiner: [D.Part],
}

pub spec fn top_place<D: Dialect>(joiner: [D.Part]) -> Place<D> {
  Place { scope: top_scope<D>(), is_in_selector: false, joiner }
}

// The place inside a block that's written here.
pub spec fn Place.inside(self, block: Block<D>) -> Place<D> {
  conditions = if block.conditions.is_empty() {
    @scope.conditions
  } else {
    pairs(@scope.conditions, block.conditions)
  }

  selectors = if block.selectors.is_empty() { @scope.selectors } else { @resolved(block.selectors) }
  Place {
    scope: Scope<D> { conditions, selectors },
    is_in_selector: @is_in_selector or not block.selectors.is_empty(),
    joiner: @joiner,
  }
}

// What selectors that are written here stand for. A nested one that doesn't refer to its parent
// follows it, after the joiner.
pub spec fn Place.resolved(self, selectors: [List<Piece<D.Part>>]) -> [[D.Part]] {
  last = selectors.last() else return []
  own = substituted(last, @scope.selectors)
  is_joined = @is_in_selector and not last.has(:parent)
  @resolved(selectors[..selectors.size - 1])
    + if is_joined { pairs(pairs(@scope.selectors, [@joiner]), own) } else { own }
}

// Each of the heads followed by each of the tails.
pub spec fn pairs<T>(heads: [[T]], tails: [[T]]) -> [[T]] {
  last = heads.last() else return []
  pairs(heads[..heads.size - 1], tails) + prefixed(last, tails)
}

pub spec fn prefixed<T>(head: [T], tails: [[T]]) -> [[T]] {
  claim result.size == tails.size
  claim every at, tail in tails { identical(result[at], head + tail) }

  last = tails.last() else return []
  prefixed(head, tails[..tails.size - 1]) + [head + last]
}

// Every way to replace each of a selector's parent references with one of the parents.
pub spec fn substituted<Part>(selector: [Piece<Part>], parents: [[Part]]) -> [[Part]] {
  last = selector.last() else return [[]]
  heads = substituted(selector[..selector.size - 1], parents)
  match last {
    :part(part) => pairs(heads, [[part]])
    :parent => pairs(heads, parents)
  }
}

// Declarations that follow each other in one block, and all that they apply to.
pub spec data Section<D: Dialect> { scope: Scope<D>, declarations: [Traced<D>] }

pub spec fn sections<D: Dialect>(blocks: [Block<D>], joiner: [D.Part]) -> [Section<D>] {
  blocks.flat_map(block => top_place<D>(joiner).sections(block))
}

// A block's sections and those of the blocks inside it, in their written order.
pub spec fn Place.sections(self, block: Block<D>) -> [Section<D>] {
  decreases 1 + weight(block.items)

  inside = @inside(block)
  inside.bare_section(block) + inside.sections_in(block.items, block.source)
}

// A block with no declarations has one empty section, which counts toward the size.
pub spec fn Place.bare_section(self, block: Block<D>) -> [Section<D>] {
  if block.items.any(item => item is :declaration(_)) { return [] }
  [Section<D> { scope: @scope, declarations: [] }]
}

pub spec fn Place.sections_in(self, items: [Item<D>], source: D.Source) -> [Section<D>] {
  decreases weight(items)

  first = items.first() else return []
  if first is :block(block) { return @sections(block) + @sections_in(items[1..], source) }
  declarations = leading_declarations(items, source)
  [Section<D> { scope: @scope, declarations }] + @sections_in(items[declarations.size..], source)
}

// The declarations that come before the first nested block.
pub spec fn leading_declarations<D: Dialect>(items: [Item<D>], source: D.Source) -> [Traced<D>] {
  claim result.size <= items.size

  some(:declaration(declaration)) = items.first() else return []
  [Traced<D> { declaration, source }] + leading_declarations(items[1..], source)
}

// Counts 1 for each declaration and 2 for each block, at any depth, to show that a walk ends.
pub spec fn weight<D: Dialect>(items: [Item<D>]) -> Int {
  claim result >= items.size

  items.sum(item => if item is :block(block) { 2 + weight(block.items) } else { 1 })
}

// A rule that can be of any size.
pub spec data Combination<D: Dialect> {
  conditions: [D.Condition],
  selector: [D.Part],
  declarations: [Traced<D>],
}

pub spec fn as_combinations<D: Dialect>(rules: [Rule<D>]) -> [Combination<D>] {
  rules.map(rule => {
    Combination {
      conditions: rule.conditions,
      selector: rule.selector,
      declarations: rule.declarations,
    }
  })
}

// Each list of conditions with each selector.
pub spec fn Section.combinations(self) -> [Combination<D>] {
  @scope.conditions.flat_map(conditions => {
    @scope.selectors.map(selector => Combination {
      conditions,
      selector,
      declarations: @declarations,
    })
  })
}

pub spec fn combinations<D: Dialect>(sections: [Section<D>]) -> [Combination<D>] {
  sections.flat_map(section => section.combinations())
}

pub spec fn size_of<D: Dialect>(combinations: [Combination<D>]) -> Int {
  claim result >= 0

  combinations.sum(each => 1 + each.conditions.size + each.selector.size + each.declarations.size)
}

// Each combination that has declarations and isn't contradictory, without its repeated conditions.
pub spec fn kept<D: Dialect>(dialect: D, combinations: [Combination<D>]) -> [Combination<D>] {
  combinations
    .map(each => Combination { ..each, conditions: without_repeats(each.conditions) })
    .filter(each => each.declarations.size > 0 and not each.is_contradictory(dialect))
}

// The first copy of each item, so that the outermost condition stays. Leaving repeats out of rules
// and groups keeps the last instead. This name can't change, since importers' proofs may use it.
pub spec fn without_repeats<T: Key>(items: [T]) -> [T] {
  claim result.size <= items.size
  claim every item: T { result.has(item) == items.has(item) }
  claim result.all_distinct(item => item)

  last = items.last() else return []
  earlier = without_repeats(items[..items.size - 1])
  if earlier.has(last) { earlier } else { earlier + [last] }
}

// A dialect can only be asked about what a List has room for. Nothing longer is ever built.
pub spec fn Combination.is_contradictory(self, dialect: D) -> Bool {
  @conditions.size <= 1 << 48
    and @selector.size <= 1 << 48
    and dialect.is_contradictory(@conditions, @selector)
}
