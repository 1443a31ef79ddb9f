// Expands nested blocks of selectors, conditions and declarations into a flat list of rules, in
// which later rules win. Describe your own types with a Dialect, and then call `expand`.

pub module

import ./passes/expansion
import ./passes/outline { Outline }

// The types that your rules are made of, and what the package has to know about them.
pub trait Dialect {
  // A selector is a list of parts, such as a class name, a combinator or a segment of a path.
  type Part: Key + Copy + Owned

  // Something that has to hold for a rule to apply, such as a medium or a request's method.
  type Condition: Key + Copy + Owned

  // What a rule sets, such as `color: red`.
  type Declaration: Copy + Owned

  // What identifies a block to you, such as a line number.
  type Source: Key + Copy + Owned

  // What goes between the parent and a nested selector that doesn't refer to it. In CSS that's the
  // descendant combinator.
  joiner(self) -> List<Self.Part> uses nothing { [] }

  // Whether nothing could meet all of these conditions and match this selector. If so, the rule is
  // dropped, so return false when in doubt.
  is_contradictory(self, conditions: [Self.Condition], selector: [Self.Part]) -> Bool uses nothing
}

// A piece of a selector as it's written: one of your parts, or a reference to the parent selector.
pub type Piece<Part> = part(Part) | parent

pub data Block<D: Dialect> {
  source: D.Source,
  // The block applies where any of these matches. With none, it keeps its parent's.
  selectors: List<List<Piece<D.Part>>> = [],
  // The block applies when all the conditions in any one of these lists hold, as well as its
  // parent's. With no lists, it adds no conditions.
  conditions: List<List<D.Condition>> = [],
  items: List<Item<D>>,
}

pub type Item<D: Dialect> = declaration(D.Declaration) | block(Block<D>)

pub data Rule<D: Dialect> {
  // All of these have to hold. The outermost is first, and none is repeated.
  conditions: List<D.Condition>,
  selector: List<D.Part>,
  declarations: List<Traced<D>>,
}

// A declaration, with the source of the block that it was written in.
pub data Traced<D: Dialect> { declaration: D.Declaration, source: D.Source }

// A selector refers to its parent, but no block around it has a selector. Leaving the reference out
// would turn `&:hover` into a rule for everything that's hovered over.
pub data NoParent<Source> { source: Source }

pub fn expand<D: Dialect>(dialect: D, blocks: [Block<D>]) -> List<Rule<D>>
    fails NoParent<D.Source> {
  expansion.rules(dialect, Outline.of(dialect, blocks))
}
