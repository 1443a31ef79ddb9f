#!/bin/sh
# Adds the package to an empty program, and releases that. An importer proves the package's guards
# again for its own dialect, which can fail even though `stet prove` passes here.
set -eu

package=$PWD
program=$(mktemp -d)
trap 'rm -rf "$program"' EXIT
cd "$program"
stet new . tool empty
rm -f src/*.tests

stet add "$package" local/unnest > added.txt 2>&1 || { cat added.txt; exit 1; }
if grep -E 'guard|panic|terminate' added.txt; then exit 1; fi

run_example() {
  awk -v wanted="$1" '/^```/ { inside = /stet/ && ++seen == wanted; next } inside' \
    "$package/README.md" > src/main.stet
  stet release
  out/main > printed.txt
}

# The README's examples print what it says.
run_example 1
diff - printed.txt <<'END'
a { color: red; gap: 0 }
b { color: red; gap: 0 }
when screen: a:hover { color: blue }
when screen: b:hover { color: blue }
END

run_example 2
diff - printed.txt <<'END'
a, b, c { color: red from [1, 1, 2] }
::-moz-selection { color: red from [2] }
END

# A cap below 1 can't be given.
sed 's/cap: 4096/cap: 0/' src/main.stet > uncapped.txt
mv uncapped.txt src/main.stet
if stet check > refused.txt 2>&1; then exit 1; fi
grep 'clause of `Cap`' refused.txt

# Little can be proved of this dialect: it has a float, its own `==` and a loop that may not end.
# It can't be grouped, and grouping mustn't get in its way, even by the name of a method.
cat > src/main.stet <<'END'
import local/unnest { Block, Dialect }

type Length { property: Int, pixels: F64 }
Length is Equal { fn equals(self, other: Self) -> Bool { @property == other.property } }

data Awkward {}

Awkward is Dialect {
  Part = Int
  Condition = Int
  Declaration = Length
  Property = Int
  Source = Int

  fn properties(self, length: Length) -> List<Int> { [hailstones(length.property)] }
  fn joiner(self) -> List<Int> { [hailstones(7)] }
  fn is_contradictory(self, conditions: [Int], _selector: [Int]) -> Bool {
    hailstones(conditions.size) > 1
  }
}

fn Awkward.stands_alone(self) -> Bool { true }

fn hailstones(start: Int) -> Int {
  var n = start
  while n > 1 { n = if n % 2 == 0 { n / 2 } else { 3 * n + 1 } }
  n
}

fn main() {
  length = Length { property: 27, pixels: 0.5 }
  block = Block<Awkward> { source: 1, items: [:declaration(length)] }
  Console.print("{unnest.flatten(Awkward {}, [block, block], limit: 10).size}")
}
END
stet release
[ "$(out/main)" = 1 ]

# With a declaration that can be compared, it can be grouped, however little is known of the rest.
sed -e 's/Block, Dialect/Block, Dialect, Grouping/' -e 's/F64/Int/' -e 's/0\.5/5/' \
  -e '/is Equal/d' -e 's/unnest.flatten/unnest.group/' \
  -e 's/^fn Awkward.stands_alone.*/Awkward is Grouping { fn stands_alone(self, parts: [Int]) -> Bool { hailstones(parts.size) > 1 } }/' \
  src/main.stet > grouped.txt
mv grouped.txt src/main.stet
stet release
[ "$(out/main)" = 1 ]

# Repeats can be left out of its groups, and out of its rules even with no line for Grouping.
call='unnest.group(Awkward {}, \[block, block\], limit: 10)'
sed "s/$call/unnest.groups_without_repeats(Awkward {}, &)[0].declarations/" src/main.stet > once.txt
cp once.txt src/main.stet
stet release
[ "$(out/main)" = 1 ]

sed -e '/is Grouping/d' -e 's/, Grouping//' -e 's/groups_without/rules_without/' \
  -e 's/unnest.group(/unnest.flatten(/' once.txt > src/main.stet
stet release
[ "$(out/main)" = 1 ]
