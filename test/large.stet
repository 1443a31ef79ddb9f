// Runs inputs that are large in each direction. A pass that recursed would overflow its stack on
// them, and one that took quadratic time wouldn't finish.

import unnest { Block, Cap, Dialect, Group, Grouping, Item, Piece, Rule }

data Numbers {}

Numbers is Dialect {
  Part = Int
  Condition = Int
  Declaration = Int
  Property = Int
  Source = Int

  fn properties(self, declaration: Int) -> List<Int> { [declaration] }
  fn is_contradictory(self, conditions: [Int], _selector: [Int]) -> Bool {
    conditions is [outer, inner] and outer != inner
  }
}

Numbers is Grouping {}

fn block(take selectors: List<List<Piece<Int>>>, take item: Item<Numbers>) -> Block<Numbers> {
  Block { source: 0, selectors, items: [item] }
}

fn alternatives(count: Size) -> List<List<Piece<Int>>> { List.filled_by(count, n => [:part(n)]) }

// The work is given its input, so that making or copying that isn't timed.
fn timed<Input: Owned, T: Owned, E>(
  step: Str,
  take input: Input,
  work: fn(take Input) -> List<T> fails E,
) -> List<T> fails E {
  start = Clock.monotonic()
  made = work(input)
  Console.print("  {step}: {made.size} came out, in {Clock.monotonic() - start}")
  made
}

fn least_limit(blocks: [Block<Numbers>]) -> Size {
  size = unnest.expanded_size(Numbers {}, blocks)
  Console.print("  size: {size}")
  size
}

fn flattened(blocks: [Block<Numbers>]) -> List<Rule<Numbers>> {
  timed("flatten", least_limit(blocks), limit => unnest.flatten(Numbers {}, blocks, limit))
}

fn grouped(blocks: [Block<Numbers>], cap: Cap? = none) -> List<Group<Numbers>> {
  timed("group", least_limit(blocks), limit => unnest.group(Numbers {}, blocks, limit, cap))
}

fn multiplies_to_a_million_rules() -> Bool {
  inner = block(alternatives(1000), :declaration(0))
  rules = flattened([block(alternatives(1000), :block(inner))])
  rules.size == 1_000_000 and rules[999_999].selector == [999, 999]
}

fn merges_distant_rules() -> Bool {
  blocks = List.filled_by(400_000, n => block([[:part(n % 200_000)]], :declaration(n)))
  rules = flattened(blocks)
  rules.size == 200_000 and rules.all(rule => rule.declarations.size == 2)
}

fn nests_deeply() -> Bool {
  var inner = block([[:part(2)]], :declaration(0))
  for _ in 0..200_000 { inner = block([[:parent]], :block(inner)) }
  flattened([block([[:part(1)]], :block(inner))]) is [rule] and rule.selector == [1, 2]
}

fn replaces_a_million_references() -> Bool {
  inner = block([List.filled(1_000_000, Piece<Int>.parent)], :declaration(0))
  rules = flattened([block([[:part(1)]], :block(inner))])
  rules is [rule] and rule.selector.size == 1_000_000
}

fn lifts_a_million_conditions() -> Bool {
  conditions = List.filled_by(1_000_000, n => n / 2)
  rules = flattened([Block { source: 0, conditions: [conditions], items: [:declaration(0)] }])
  rules is [rule] and rule.conditions.size == 500_000
}

fn drops_most_of_a_million_rules() -> Bool {
  conditions: List<List<Int>> = List.filled_by(1000, n => [n])
  inner = Block<Numbers> { source: 1, conditions, items: [:declaration(0)] }
  flattened([Block { source: 0, conditions, items: [:block(inner)] }]).size == 1000
}

fn groups_a_million_rules_together() -> Bool {
  blocks = [block(alternatives(1_000_000), :declaration(0))]
  grouped(blocks) is [group] and group.selectors.size == 1_000_000
}

fn fills_groups_to_the_cap() -> Bool {
  grouped([block(alternatives(1_000_000), :declaration(0))], cap: 2).size == 500_000
}

fn keeps_a_million_groups_apart() -> Bool {
  blocks = List.filled_by(1_000_000, n => block([[:part(n)]], :declaration(n)))
  grouped(blocks).size == 1_000_000
}

fn shares_distant_groups() -> Bool {
  blocks = List.filled_by(1_000_000, n => block([[:part(n)]], :declaration(n % 500_000)))
  groups = grouped(blocks)
  groups.size == 500_000 and groups.all(group => group.selectors.size == 2)
}

// A million rules end up in one group, however they're divided between its two dimensions.
fn merges_groups(selectors: Int) -> Bool {
  count = 1_000_000 / selectors
  blocks = List.filled_by(count, n => block(alternatives(selectors), :declaration(n)))
  grouped(blocks) is [group]
    and group.selectors.size == selectors
    and group.declarations.size == count
}

// Leaves the repeats out of what the blocks flatten and group to.
fn without_repeats(blocks: [Block<Numbers>]) -> (List<Rule<Numbers>>, List<Group<Numbers>>) {
  rules = timed("rules_without_repeats", flattened(blocks), given => {
    unnest.rules_without_repeats(Numbers {}, given)
  })

  groups = timed("groups_without_repeats", grouped(blocks), given => {
    unnest.groups_without_repeats(Numbers {}, given)
  })

  (rules, groups)
}

fn leaves_repeats_out_of_declarations(different: Int) -> Bool {
  items = List.filled_by(1_000_000, n => Item<Numbers>.declaration(n % different))
  without_repeats([Block { source: 0, items }]) is ([rule], [group])
    and rule.declarations.size == different
    and group.declarations.size == different
}

fn leaves_repeats_out_of_selectors(different: Int) -> Bool {
  blocks = [block(List.filled_by(1_000_000, n => [:part(n % different)]), :declaration(0))]
  without_repeats(blocks) is (_, [group])
    and group.selectors.size == different
    and group.declarations[0].sources.size == different
}

fn leaves_repeats_out_of_small_rules() -> Bool {
  blocks = List.filled_by(1_000_000, n => Block<Numbers> {
    source: 0,
    selectors: [[:part(n)]],
    items: [:declaration(n), :declaration(n)],
  })

  (rules, groups) = without_repeats(blocks)
  rules.count(rule => rule.declarations.size == 1) == 1_000_000
    and groups.count(group => group.declarations.size == 1) == 1_000_000
}

data WrongAnswer { check: Text }

WrongAnswer is Shown {
  fn text(self) -> LogLine { "the check {@check} got the wrong answer" }
}

// Its name is printed first, so that it also shows which check panicked or never finished.
fn check<E>(name: Str, is_right: fn() -> Bool fails E) fails E | WrongAnswer {
  Console.print(name)
  _ = Stdout.flush()
  if not is_right() { fail WrongAnswer { check: name } }
}

fn main() {
  check("wide", multiplies_to_a_million_rules)
  check("distant merges", merges_distant_rules)
  check("deep", nests_deeply)
  check("references", replaces_a_million_references)
  check("conditions", lifts_a_million_conditions)
  check("contradictions", drops_most_of_a_million_rules)

  check("one group", groups_a_million_rules_together)
  check("full groups", fills_groups_to_the_cap)
  check("a group each", keeps_a_million_groups_apart)
  check("distant shares", shares_distant_groups)
  for selectors in [1, 1000, 500_000] {
    check("merged lists of {selectors}", () => merges_groups(selectors))
  }

  for different in [1, 500_000, 1_000_000] {
    check("{different} different declarations", () => leaves_repeats_out_of_declarations(different))
    check("{different} different selectors", () => leaves_repeats_out_of_selectors(different))
  }

  check("a repeat each", leaves_repeats_out_of_small_rules)
}
