#!/bin/sh
# Adds the package to an empty program, and releases that. An importer proves the package's guards
# again for its own dialect, which can fail even though `stet prove` passes here.
set -eu

package=$PWD
program=$(mktemp -d)
trap 'rm -rf "$program"' EXIT
cd "$program"
stet new . tool empty
rm -f src/*.tests

stet add "$package" local/unnest > added.txt 2>&1 || { cat added.txt; exit 1; }
if grep -E 'guard|panic|terminate' added.txt; then exit 1; fi

# The README's example prints the rules that it says.
sed -n '/^```stet$/,/^```$/p' "$package/README.md" | grep -v '^```' > src/main.stet
stet release
out/main > printed.txt
diff - printed.txt <<'END'
a { color: red; gap: 0 }
b { color: red; gap: 0 }
when screen: a:hover { color: blue }
when screen: b:hover { color: blue }
END

# Little can be proved of this dialect: it has a float, its own `==` and a loop that may not end.
cat > src/main.stet <<'END'
import local/unnest { Block, Dialect }

type Length { property: Int, pixels: F64 }
Length is Equal { fn equals(self, other: Self) -> Bool { @property == other.property } }

data Awkward {}

Awkward is Dialect {
  Part = Int
  Condition = Int
  Declaration = Length
  Property = Int
  Source = Int

  fn properties(self, length: Length) -> List<Int> { [hailstones(length.property)] }
  fn joiner(self) -> List<Int> { [hailstones(7)] }
  fn is_contradictory(self, conditions: [Int], _selector: [Int]) -> Bool {
    hailstones(conditions.size) > 1
  }
}

fn hailstones(start: Int) -> Int {
  var n = start
  while n > 1 { n = if n % 2 == 0 { n / 2 } else { 3 * n + 1 } }
  n
}

fn main() {
  length = Length { property: 27, pixels: 0.5 }
  block = Block<Awkward> { source: 1, items: [:declaration(length)] }
  Console.print("{unnest.flatten(Awkward {}, [block, block], limit: 10).size}")
}
END
stet release
[ "$(out/main)" = 1 ]
