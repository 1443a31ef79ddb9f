// Runs inputs that are large in each direction. A pass that recursed would overflow its stack on
// them, and one that took quadratic time wouldn't finish.

import unnest { Block, Cap, Dialect, Group, Grouping, Item, Piece, Rule }

data Numbers {}

Numbers is Dialect {
  Part = Int
  Condition = Int
  Declaration = Int
  Property = Int
  Source = Int

  fn properties(self, declaration: Int) -> List<Int> { [declaration] }
  fn is_contradictory(self, conditions: [Int], _selector: [Int]) -> Bool {
    conditions is [outer, inner] and outer != inner
  }
}

Numbers is Grouping {}

fn block(take selectors: List<List<Piece<Int>>>, take item: Item<Numbers>) -> Block<Numbers> {
  Block { source: 0, selectors, items: [item] }
}

fn alternatives(count: Size) -> List<List<Piece<Int>>> { List.filled_by(count, n => [:part(n)]) }

// Flattens the blocks under the least limit that allows them.
fn timed(name: Str, blocks: [Block<Numbers>]) -> List<Rule<Numbers>> {
  size = unnest.expanded_size(Numbers {}, blocks)
  start = Clock.monotonic()
  rules = unnest.flatten(Numbers {}, blocks, limit: size)
  Console.print("{name}: size {size}, {rules.size} rules, in {Clock.monotonic() - start}")
  rules
}

fn multiplies_to_a_million_rules() -> Bool {
  inner = block(alternatives(1000), :declaration(0))
  rules = timed("wide", [block(alternatives(1000), :block(inner))])
  rules.size == 1_000_000 and rules[999_999].selector == [999, 999]
}

fn merges_distant_rules() -> Bool {
  blocks = List.filled_by(400_000, n => block([[:part(n % 200_000)]], :declaration(n)))
  rules = timed("distant merges", blocks)
  rules.size == 200_000 and rules.all(rule => rule.declarations.size == 2)
}

fn nests_deeply() -> Bool {
  var inner = block([[:part(2)]], :declaration(0))
  for _ in 0..200_000 { inner = block([[:parent]], :block(inner)) }
  timed("deep", [block([[:part(1)]], :block(inner))]) is [rule] and rule.selector == [1, 2]
}

fn replaces_a_million_references() -> Bool {
  inner = block([List.filled(1_000_000, Piece<Int>.parent)], :declaration(0))
  rules = timed("references", [block([[:part(1)]], :block(inner))])
  rules is [rule] and rule.selector.size == 1_000_000
}

fn lifts_a_million_conditions() -> Bool {
  conditions = List.filled_by(1_000_000, n => n / 2)
  rules =
    timed("conditions", [Block { source: 0, conditions: [conditions], items: [:declaration(0)] }])
  rules is [rule] and rule.conditions.size == 500_000
}

fn drops_most_of_a_million_rules() -> Bool {
  conditions: List<List<Int>> = List.filled_by(1000, n => [n])
  inner = Block<Numbers> { source: 1, conditions, items: [:declaration(0)] }
  timed("contradictions", [Block { source: 0, conditions, items: [:block(inner)] }]).size == 1000
}

fn timed_groups(name: Str, blocks: [Block<Numbers>], cap: Cap? = none) -> List<Group<Numbers>> {
  size = unnest.expanded_size(Numbers {}, blocks)
  start = Clock.monotonic()
  groups = unnest.group(Numbers {}, blocks, limit: size, cap: cap)
  Console.print("{name}: size {size}, {groups.size} groups, in {Clock.monotonic() - start}")
  groups
}

fn groups_a_million_rules_together() -> Bool {
  blocks = [block(alternatives(1_000_000), :declaration(0))]
  timed_groups("one group", blocks) is [group]
    and group.selectors.size == 1_000_000
    and timed_groups("full groups", blocks, cap: 2).size == 500_000
}

fn keeps_a_million_groups_apart() -> Bool {
  blocks = List.filled_by(1_000_000, n => block([[:part(n)]], :declaration(n)))
  timed_groups("a group each", blocks).size == 1_000_000
}

fn shares_distant_groups() -> Bool {
  blocks = List.filled_by(1_000_000, n => block([[:part(n)]], :declaration(n % 500_000)))
  groups = timed_groups("distant shares", blocks)
  groups.size == 500_000 and groups.all(group => group.selectors.size == 2)
}

// A million rules end up in one group, however they're divided between its two dimensions.
fn merges_groups(selectors: Int) -> Bool {
  count = 1_000_000 / selectors
  blocks = List.filled_by(count, n => block(alternatives(selectors), :declaration(n)))
  timed_groups("merged lists of {selectors}", blocks) is [group]
    and group.selectors.size == selectors
    and group.declarations.size == count
}

// Leaves the repeats out of what the blocks flatten and group to.
fn timed_repeats(
  name: Str,
  blocks: [Block<Numbers>],
) -> (List<Rule<Numbers>>, List<Group<Numbers>>) {
  flat = timed(name, blocks)
  grouped = timed_groups(name, blocks)
  start = Clock.monotonic()
  rules = unnest.rules_without_repeats(Numbers {}, flat)
  groups = unnest.groups_without_repeats(Numbers {}, grouped)
  Console.print("{name}: both without repeats, in {Clock.monotonic() - start}")
  (rules, groups)
}

fn thins_a_million_declarations(different: Int) -> Bool {
  items = List.filled_by(1_000_000, n => Item<Numbers>.declaration(n % different))
  timed_repeats("{different} different declarations", [Block { source: 0, items }])
      is ([rule], [group])
    and rule.declarations.size == different
    and group.declarations.size == different
}

fn thins_a_million_selectors(different: Int) -> Bool {
  blocks = [block(List.filled_by(1_000_000, n => [:part(n % different)]), :declaration(0))]
  timed_repeats("{different} different selectors", blocks) is (_, [group])
    and group.selectors.size == different
    and group.declarations[0].sources.size == different
}

fn thins_a_million_small_rules() -> Bool {
  blocks = List.filled_by(1_000_000, n => Block<Numbers> {
    source: 0,
    selectors: [[:part(n)]],
    items: [:declaration(n), :declaration(n)],
  })

  (rules, groups) = timed_repeats("a repeat each", blocks)
  rules.count(rule => rule.declarations.size == 1) == 1_000_000
    and groups.count(group => group.declarations.size == 1) == 1_000_000
}

fn main() -> u8 {
  is_right = multiplies_to_a_million_rules()
    and merges_distant_rules()
    and nests_deeply()
    and replaces_a_million_references()
    and lifts_a_million_conditions()
    and drops_most_of_a_million_rules()
    and groups_a_million_rules_together()
    and keeps_a_million_groups_apart()
    and shares_distant_groups()
    and [1, 1000, 500_000].all(selectors => merges_groups(selectors))
    and [1, 500_000, 1_000_000].all(different => {
      thins_a_million_declarations(different) and thins_a_million_selectors(different)
    })
    and thins_a_million_small_rules()

  if is_right { return 0 }
  Log.line("the last input gave the wrong rules")
  1
}
