#!/bin/sh
# Adds the package to an empty program, and releases that. An importer proves the package's guards
# again for its own dialect, which can fail even though `stet prove` passes here.
set -eu

package=$PWD
program=$(mktemp -d)
trap 'rm -rf "$program"' EXIT
cd "$program"
stet new . tool empty
rm -f src/*.tests

fail() {
  echo "importer.sh: $1" >&2
  exit 1
}

# Releases and runs src/main.stet. It takes a name for the program, and what it has to print.
expect_output() {
  stet release || fail "$1 couldn't be released"
  out/main > printed.txt || fail "$1 didn't run to its end"
  printf '%s\n' "$2" | diff - printed.txt || fail "$1 printed the wrong answer"
}

# Prints the README's first example, or its second, and so on.
readme_example() {
  awk -v wanted="$1" '/^```/ { inside = /stet/ && ++seen == wanted; next } inside' \
    "$package/README.md"
}

stet add "$package" local/unnest > added.txt 2>&1 || { cat added.txt; fail "stet add failed"; }
if grep -E 'guard|panic|terminate' added.txt; then fail "stet add warned of something unproved"; fi

readme_example 1 > src/main.stet
expect_output "the README's example of flattening" 'a { color: red; gap: 0 }
b { color: red; gap: 0 }
when screen: a:hover { color: blue }
when screen: b:hover { color: blue }'

readme_example 2 > src/main.stet
expect_output "the README's example of groups" 'a, b, c { color: red from [1, 1, 2] }
::-moz-selection { color: red from [2] }'

readme_example 3 > src/main.stet
expect_output "the README's example of leaving out repeats" 'rule: a { gap: 0; color: red }
rule: b { gap: 0; color: red }
rule: a { gap: 0; color: red }
group: b, a { gap: 0; color: red }'

# The example of groups doesn't build with a cap below 1.
readme_example 2 | sed 's/cap: 4096/cap: 0/' > src/main.stet
if stet check > refused.txt 2>&1; then fail "a cap of 0 was accepted"; fi
grep 'clause of `Cap`' refused.txt || { cat refused.txt; fail "the refusal isn't about the cap"; }

# Each program below ends with this dialect, and gives it a Length. Little can be proved of it,
# since it has a loop that may not end.
awkward_dialect='
data Awkward {}

Awkward is Dialect {
  Part = Int
  Condition = Int
  Declaration = Length
  Property = Int
  Source = Int

  fn properties(self, length: Length) -> List<Int> { [hailstones(length.property)] }
  fn joiner(self) -> List<Int> { [hailstones(7)] }
  fn is_contradictory(self, conditions: [Int], _selector: [Int]) -> Bool {
    hailstones(conditions.size) > 1
  }
}

fn hailstones(start: Int) -> Int {
  var n = start
  while n > 1 { n = if n % 2 == 0 { n / 2 } else { 3 * n + 1 } }
  n
}

fn written_twice(length: Length) -> List<Block<Awkward>> {
  block = Block<Awkward> { source: 1, items: [:declaration(length)] }
  [block, block]
}'

# This declaration has a float and its own `==`, so it can't be grouped. Grouping mustn't get in the
# dialect's way, even by the name of a method.
cat > src/main.stet <<END
import local/unnest { Block, Dialect }

type Length { property: Int, pixels: F64 }
Length is Equal { fn equals(self, other: Self) -> Bool { @property == other.property } }

fn Awkward.stands_alone(self) -> Bool { true }

fn main() {
  blocks = written_twice(Length { property: 27, pixels: 0.5 })
  Console.print("rules: {unnest.flatten(Awkward {}, blocks, limit: 10).size}")
}
$awkward_dialect
END
expect_output "the program that flattens floats" 'rules: 1'

# With a declaration that can be compared, it can be grouped, however little is known of the rest.
cat > src/main.stet <<END
import local/unnest { Block, Dialect, Grouping }

type Length { property: Int, pixels: Int }

Awkward is Grouping { fn stands_alone(self, parts: [Int]) -> Bool { hailstones(parts.size) > 1 } }

fn main() {
  blocks = written_twice(Length { property: 27, pixels: 5 })
  Console.print("groups: {unnest.group(Awkward {}, blocks, limit: 10).size}")
}
$awkward_dialect
END
expect_output "the program that groups" 'groups: 1'

# Repeats can be left out of its groups.
cat > src/main.stet <<END
import local/unnest { Block, Dialect, Grouping }

type Length { property: Int, pixels: Int }

Awkward is Grouping { fn stands_alone(self, parts: [Int]) -> Bool { hailstones(parts.size) > 1 } }

fn main() {
  blocks = written_twice(Length { property: 27, pixels: 5 })
  groups = unnest.groups_without_repeats(Awkward {}, unnest.group(Awkward {}, blocks, limit: 10))
  Console.print("declarations: {groups[0].declarations.size}")
}
$awkward_dialect
END
expect_output "the program that leaves repeats out of groups" 'declarations: 1'

# They can be left out of its rules even with no line for Grouping.
cat > src/main.stet <<END
import local/unnest { Block, Dialect }

type Length { property: Int, pixels: Int }

fn main() {
  blocks = written_twice(Length { property: 27, pixels: 5 })
  rules = unnest.rules_without_repeats(Awkward {}, unnest.flatten(Awkward {}, blocks, limit: 10))
  Console.print("declarations: {rules[0].declarations.size}")
}
$awkward_dialect
END
expect_output "the program that leaves repeats out of rules" 'declarations: 1'
