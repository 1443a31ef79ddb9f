// A small dialect of CSS, so that the tests can give blocks and rules as text.

import unnest { Block, Cap, Dialect, Group, Grouping, Item, Piece, Rule }

pub const roomy_limit = 1_000_000

pub data Css { combinator: Text = " " }

pub Css is Dialect {
  Part = Char
  Condition = Text
  Declaration = Text
  Property = Text
  Source = Int  // Blocks are numbered from 1, in the order that they open.

  // A declaration with no colon is a comment, which sets nothing.
  fn properties(self, declaration: Text) -> List<Text> {
    (name, value) = declaration.cut(':')
    if value is none { return [] }
    if name == "margin" { ["margin-top", "margin-left"] } else { [name] }
  }

  fn joiner(self) -> List<Char> { @combinator.char_list() }

  // `!c` is the opposite of `c`, `c|d` needs one of the two, and nothing matches two ids.
  fn is_contradictory(self, conditions: [Text], selector: [Char]) -> Bool {
    conditions.any(condition => condition.split('|').all(option => conditions.has("!{option}")))
      or selector.count(char => char == '#') > 1
  }
}

pub Css is Grouping {
  fn stands_alone(self, selector: [Char]) -> Bool { selector.starts_with("::-".char_list()) }
}

// Reads text such as `a, b { x: 1; &.c { y: 2; } }`. Each declaration ends with a semicolon.
// Conditions follow an @, as in `a @ screen wide, print { … }`.
pub fn parse(text: Str) -> List<Block<Css>> {
  var blocks = List<Block<Css>>(), open = List<Block<Css>>(), pending = "", opened = 0
  for char in text.chars {
    match char {
      '{' => {
        opened += 1
        open.push(parse_header(pending.trim(), opened))
      }
      ';' => open[open.size - 1].items.push(:declaration(pending.trim()))
      '}' => {
        block = open.pop() else panic("a brace closes nothing")
        if edit open.last() is some(outer) {
          outer.items.push(:block(block))
        } else {
          blocks.push(block)
        }
      }
      else => {
        pending.push_char(char)
        continue
      }
    }

    pending.clear()
  }

  blocks
}

fn parse_header(text: Str, source: Int) -> Block<Css> {
  (selectors, conditions) = text.cut('@')
  Block {
    source,
    selectors: split_commas(selectors).map(parse_selector),
    conditions: split_commas(conditions else "").map(all => all.words().map(word => copy word)),
    items: [],
  }
}

fn split_commas(text: Str) -> List<Str> {
  if text.is_blank() { [] } else { text.split(',').map(each => each.trim()) }
}

fn parse_selector(text: Str) -> List<Piece<Char>> {
  text.char_list().map(char => if char == '&' { :parent } else { :part(char) })
}

pub fn show(rules: [Rule<Css>]) -> Text {
  rules
    .map(rule => {
      show_one([rule.selector], rule.conditions, rule.declarations.map(each => each.declaration))
    })
    .join(" ")
}

pub fn show_groups(groups: [Group<Css>]) -> Text {
  groups
    .map(group => {
      show_one(group.selectors, group.conditions, group.declarations.map(each => each.declaration))
    })
    .join(" ")
}

fn show_one(selectors: [List<Char>], conditions: [Text], declarations: [Text]) -> Text {
  var text = selectors.map(selector => selector.map(char => "{char}").join("")).join(", ")
  if not conditions.is_empty() { text.add(" @ {conditions.join(" ")}") }
  text.add(" \{ ")
  for declaration in declarations { text.add("{declaration}; ") }
  text + "}"
}

// For each rule, the source of each of its declarations.
pub fn rule_sources(rules: [Rule<Css>]) -> List<List<Int>> {
  rules.map(rule => rule.declarations.map(traced => traced.source))
}

// For each group, and each of its declarations, the source for each selector.
pub fn group_sources(groups: [Group<Css>]) -> List<List<List<Int>>> {
  groups.map(group => group.declarations.map(shared => shared.sources))
}

pub fn rules_of(text: Str) -> List<Rule<Css>> { unnest.flatten(Css {}, parse(text), roomy_limit) }

pub fn groups_of(text: Str, cap: Cap? = none) -> List<Group<Css>> {
  unnest.group(Css {}, parse(text), roomy_limit, cap)
}

pub fn expanded(text: Str) -> Text { show(unnest.expand(Css {}, parse(text), roomy_limit)) }
pub fn flattened(text: Str) -> Text { show(rules_of(text)) }
pub fn grouped(text: Str, cap: Cap? = none) -> Text { show_groups(groups_of(text, cap)) }
