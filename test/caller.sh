#!/bin/sh
# Uses the package from another project, where stricter rules on private types apply than in this
# project's own folders. The expected draws come from the package's first version.
set -eu

package=$PWD
project=$(mktemp -d)
trap 'rm -rf "$project"' EXIT
cd "$project"
stet new caller tool empty
cd caller
rm -f src/main.tests
stet add "$package" local/drawmap

cat > src/main.stet <<'END'
import local/drawmap { Change, DrawMap, Hashable }
import random

type Seat { row: Int, letter: Char }
type UserId = distinct u32

Seat is Hashable {
  fn hash(self, state: u64) -> u64 { @letter.hash(@row.hash(state)) }
}

fn print_draws<K: Key + Hashable + Copy + Owned>(key_of: fn(Int) -> K) {
  var rng = random.new(1), map = DrawMap<K>.new()
  for n in 0..100 { map.set(key_of(n % 60), n) }

  // A trial that's rolled back mustn't change the draws.
  map.begin()
  for n in 0..40 { map.remove(key_of(n)) }
  for n in 30..90 { map.set(key_of(n), n << 40) }
  changes: List<Change<K>> = map.changes()
  if changes.size != 90 or not map.roll_back() { panic("the trial went wrong") }

  first: K = map.draw(edit rng) else panic("nothing was drawn")
  var other_rng = copy rng
  other = map.draw_avoiding(edit other_rng, first) else panic("no other key was drawn")
  if other == first { panic("the avoided key was drawn") }

  map.remove(first)
  Console.print("{map.sample(edit rng, 5).filter_map(key => map.get(key))}")
}

fn main() {
  print_draws(n => n)
  print_draws(n => "x".repeat(n))
  print_draws(n => UserId(u32(n)))
  print_draws(n => Seat { row: n, letter: 'a' })
  print_draws(n => (n, true))
}
END

stet run > draws.txt
cat draws.txt
test "$(grep -cxF '[88, 86, 62, 66, 83]' draws.txt)" = 5

# A caller with no claims shouldn't have to repeat our proofs, as it would if the package had a
# `proved require` or a claim on a trait.
stet prove --fresh
test ! -e proofs/found

# Prints the first block in this language that follows this heading of the README.
first_block() {
  sed -n "/^## $1/,\$p" "$package/README.md" | awk -v fence="\`\`\`$2" '
    inside && $0 == "```" { exit }
    inside { print }
    $0 == fence { inside = 1 }'
}

# The README's examples print what the README says.
for heading in 'Running a simulation' Trials 'Saving and resuming'; do
  first_block "$heading" stet > src/main.stet
  stet run > printed.txt
  first_block "$heading" text | diff - printed.txt
done
