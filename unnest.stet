// Expands nested blocks of selectors, conditions and declarations into a flat list of rules, in
// which later rules win. Describe your own types with a Dialect, and then call `flatten`,
// or `group` if your engine accepts lists of selectors.

pub module

// These define the terms that the claims use. You don't need them to call the package.
part definitions/flattening, definitions/grouping, definitions/repeats

must only panic explicitly
must terminate

import ./meaning
import ./passes/counting
import ./passes/expansion
import ./passes/group_merging
import ./passes/merging
import ./passes/outline { Outline }
import ./passes/repeats
import ./passes/sharing

// The types that your rules are made of, and what the package has to know about them.
pub trait Dialect {
  // A selector is a list of parts, such as a class name, a combinator or a segment of a path.
  type Part: Key + Copy + Owned

  // Something that has to hold for a rule to apply, such as a medium or a request's method.
  type Condition: Key + Copy + Owned

  // What a rule sets, such as `color: red`.
  type Declaration: Copy + Owned

  // What declarations compete for, such as `color`.
  type Property: Key + Copy + Owned

  // What identifies a block to you, such as a line number.
  type Source: Key + Copy + Owned

  // Every property that a declaration sets. For a shorthand such as `margin`, list all that it
  // stands for, or a merge could move it past `margin-top`.
  properties(self, declaration: Self.Declaration) -> List<Self.Property> uses nothing

  // What goes between the parent and a nested selector that doesn't refer to it. In CSS that's the
  // descendant combinator.
  joiner(self) -> List<Self.Part> uses nothing { [] }

  // Whether nothing could meet all of these conditions and match this selector. If so, the rule is
  // dropped, so return false when in doubt. No condition is given twice.
  is_contradictory(self, conditions: [Self.Condition], selector: [Self.Part]) -> Bool uses nothing
}

// A dialect whose rules can be grouped. Equal declarations are found by hashing, so the functions
// that group also ask that they're a Key. If this trait asked that itself, their claims would only
// be proved for the package's own dialects.
pub trait Grouping: Dialect {
  // Whether a selector has to be kept out of lists, such as one that a browser may not know, and
  // would throw a whole list away for. The empty selector stands alone whatever this says.
  stands_alone(self, _selector: [Self.Part]) -> Bool uses nothing { false }
}

// The most selectors that a group may have.
pub type Cap = Int where it >= 1

// A piece of a selector as it's written: one of your parts, or a reference to the parent selector.
pub type Piece<Part> = part(Part) | parent

pub data Block<D: Dialect> {
  source: D.Source,
  // The block applies where any of these matches. With none, it keeps its parent's.
  selectors: List<List<Piece<D.Part>>> = [],
  // The block applies when all the conditions in any one of these lists hold, as well as its
  // parent's. With no lists, it adds no conditions.
  conditions: List<List<D.Condition>> = [],
  items: List<Item<D>>,
}

pub type Item<D: Dialect> = declaration(D.Declaration) | block(Block<D>)

pub data Rule<D: Dialect> {
  // All of these have to hold. The outermost is first, and none is repeated.
  conditions: List<D.Condition>,
  selector: List<D.Part>,
  declarations: List<Traced<D>>,
}

// A declaration, with the source of the block that it was written in.
pub data Traced<D: Dialect> { declaration: D.Declaration, source: D.Source }

// The blocks that this rule came from, each given once. Only a merged rule can have several.
pub fn Rule.sources(self) -> List<D.Source> {
  claim every source: D.Source {
    result.has(source) == any traced in @declarations { traced.source == source }
  }

  claim result.all_distinct(source => source)

  Set.of(@declarations.map(traced => traced.source)).into_list()
}

// Declarations that apply when all of the conditions hold, and any of the selectors matches.
pub data Group<D: Dialect> {
  conditions: List<D.Condition>,
  // There's at least one, and one may be listed more than once.
  selectors: List<List<D.Part>>,
  declarations: List<Shared<D>>,
}

// A group's declaration. `sources[i]` is the block that it was written in for `selectors[i]`. Where
// several selectors match, the last one's is the source that wins.
pub data Shared<D: Dialect> { declaration: D.Declaration, sources: List<D.Source> }

// A selector refers to its parent, but no block around it has a selector. Leaving the reference out
// would turn `&:hover` into a rule for everything that's hovered over.
pub data NoParent<Source> { source: Source }

NoParent<Source> is Shown {
  fn text(self) -> LogLine { "a selector refers to its parent, but has none" }
}

// The size is what `expanded_size` returns.
pub data TooLarge { size: Int, limit: Size }

TooLarge is Shown {
  fn text(self) -> LogLine {
    if @size == Int.max_value() {
      return "the expanded size is too large to count, and over the limit of {@limit}"
    }

    "the expanded size is {@size}, which is over the limit of {@limit}"
  }
}

// A group that you built or changed has too few or too many sources for a declaration, so there's
// no telling which of them belong to the selectors that stay.
pub data WrongSources {}

WrongSources is Shown {
  fn text(self) -> LogLine {
    "a group's declaration doesn't have one source for each selector"
  }
}

// Expands the blocks, and then merges the rules that can be merged.
pub fn flatten<D: Dialect>(dialect: D, blocks: [Block<D>], limit: Size) -> List<Rule<D>>
    fails NoParent<D.Source> | TooLarge {
  claim if succeeds {
    total_size(result) <= limit
      and are_consistent(dialect, result)
      and is_fully_merged(dialect, result)
  }

  claim (fails NoParent) == not meaning.orphans(blocks).is_empty()
  claim if fails NoParent(orphan) { meaning.orphans(blocks).first() == orphan.source }
  claim succeeds == (meaning.orphans(blocks).is_empty() and meaning.size(dialect, blocks) <= limit)
  claim if fails TooLarge(refusal) {
    refusal.size == min(meaning.size(dialect, blocks), Int.max_value()) and refusal.limit == limit
  }

  claim if expand(dialect, blocks, limit) returns unmerged {
    succeeds and every property: D.Property {
      identical(cascade(dialect, result, property), cascade(dialect, unmerged, property))
    }
  }

  claim if expand(dialect, blocks, limit) returns unmerged {
    succeeds and every target: Target<D> {
      identical(declarations_for(result, target), declarations_for(unmerged, target))
    }
  }

  merge(dialect, expand(dialect, blocks, limit))
}

// Returns flat rules in the order that their declarations were written, and merges none of them.
// If `expanded_size` is over the limit, it fails before it multiplies anything out.
pub fn expand<D: Dialect>(dialect: D, blocks: [Block<D>], limit: Size) -> List<Rule<D>>
    fails NoParent<D.Source> | TooLarge {
  claim if succeeds {
    identical(meaning.as_combinations(result), meaning.rules(dialect, blocks))
  }

  claim if succeeds {
    total_size(result) <= limit and are_consistent(dialect, result)
  }

  claim (fails NoParent) == not meaning.orphans(blocks).is_empty()
  claim if fails NoParent(orphan) { meaning.orphans(blocks).first() == orphan.source }
  claim succeeds == (meaning.orphans(blocks).is_empty() and meaning.size(dialect, blocks) <= limit)
  claim if fails TooLarge(refusal) {
    refusal.size == min(meaning.size(dialect, blocks), Int.max_value()) and refusal.limit == limit
  }

  joiner = dialect.joiner()
  outline = Outline.of(blocks, joiner)
  size = counting.size(outline)
  if size > limit { fail TooLarge { size, limit } }
  expansion.rules(dialect, outline, proof_only(limit))
}

// Moves each rule's declarations to the end of the nearest earlier rule that has the same
// conditions and selector, unless a rule between the two sets one of the properties that would
// move.
pub fn merge<D: Dialect>(dialect: D, take rules: List<Rule<D>>) -> List<Rule<D>> {
  claim total_size(result) <= total_size(old rules)
  claim if are_consistent(dialect, old rules) { are_consistent(dialect, result) }
  claim is_fully_merged(dialect, result)
  claim every property: D.Property {
    identical(cascade(dialect, result, property), cascade(dialect, old rules, property))
  }

  claim every target: Target<D> {
    identical(declarations_for(result, target), declarations_for(old rules, target))
  }

  merging.merge(dialect, rules)
}

// Expands the blocks, and then groups the rules. They aren't merged first, since that would make
// the rules of one block differ. The limit and the refusals are those of `flatten`.
pub fn group<D: Grouping of Key>(
  dialect: D,
  blocks: [Block<D>],
  limit: Size,
  cap: Cap? = none,
) -> List<Group<D>> fails NoParent<D.Source> | TooLarge {
  claim (fails NoParent) == not meaning.orphans(blocks).is_empty()
  claim if fails NoParent(orphan) { meaning.orphans(blocks).first() == orphan.source }
  claim succeeds == (meaning.orphans(blocks).is_empty() and meaning.size(dialect, blocks) <= limit)
  claim if fails TooLarge(refusal) {
    refusal.size == min(meaning.size(dialect, blocks), Int.max_value()) and refusal.limit == limit
  }

  claim if succeeds {
    every each in result { each.is_well_formed(dialect, cap) }
  }

  claim if succeeds { ungrouped_size(result) <= limit }
  claim if expand(dialect, blocks, limit) returns rules {
    succeeds and every target: Target<D> {
      every traced: Traced<D> {
        times_given(result, target, traced) == declarations_for(rules, target).count_of(traced)
      }
    }
  }

  group_rules(dialect, expand(dialect, blocks, limit), cap)
}

// Each rule adds its selector to the nearest earlier group that has the same conditions and
// declarations, unless that group is full or a later one sets one of the rule's properties. Lone
// selectors take no part in that. Then groups that have the same conditions and selectors are
// merged, as `merge` does with rules.
pub fn group_rules<D: Grouping of Key>(
  dialect: D,
  take rules: List<Rule<D>>,
  cap: Cap? = none,
) -> List<Group<D>> {
  claim every each in result { each.is_well_formed(dialect, cap) }
  claim ungrouped_size(result) <= total_size(old rules)
  claim every target: Target<D> {
    every traced: Traced<D> {
      times_given(result, target, traced) == declarations_for(old rules, target).count_of(traced)
    }
  }

  group_merging.merge(dialect, sharing.share(dialect, rules, cap))
}

// Leaves each rule with just the last copy of each declaration, whatever their sources, so the same
// ones win. A declaration that sets nothing always stays.
pub fn rules_without_repeats<D: Dialect of Key>(
  dialect: D,
  take rules: List<Rule<D>>,
) -> List<Rule<D>> {
  claim result.size == (old rules).size
  claim every at, rule in result { is_rule_without_repeats(dialect, rule, (old rules)[at]) }

  repeats.from_rules(dialect, rules)
}

// Does the same for each group, which also keeps just the last copy of each selector, with that
// copy's sources. It never fails on what `group` or `group_rules` returned.
pub fn groups_without_repeats<D: Dialect of Key>(
  dialect: D,
  take groups: List<Group<D>>,
) -> List<Group<D>> fails WrongSources {
  claim succeeds == every each in old groups { each.has_sources() }
  claim if succeeds {
    result.size == (old groups).size
      and every at, each in result { is_group_without_repeats(dialect, each, (old groups)[at]) }
  }

  repeats.from_groups(dialect, groups)
}

// Counts the rules that the blocks multiply out to, plus each one's conditions, selector parts and
// declarations, before any is dropped or merged. A block with no declarations of its own counts as
// if it made empty rules. A size that doesn't fit in an Int is given as the largest Int.
pub fn expanded_size<D: Dialect>(dialect: D, blocks: [Block<D>]) -> Int fails NoParent<D.Source> {
  claim if succeeds {
    result == min(meaning.size(dialect, blocks), Int.max_value())
  }

  claim succeeds == meaning.orphans(blocks).is_empty()
  claim if fails NoParent(orphan) { meaning.orphans(blocks).first() == orphan.source }

  counting.size(Outline.of(blocks, dialect.joiner()))
}
