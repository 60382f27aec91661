#!/bin/sh
# A user's project proves the package's code afresh, and can refuse what this project's own proof
# accepts. This adds the package to a new project, and releases each of README.md's programs there.
set -eu
. test/user_project.sh
enter_new_project user "$package"

# Prints the first block of the language $2 that's under README.md's heading $1.
readme_block() {
  awk -v heading="$1" -v fence="\`\`\`$2" '
    is_inside && /^```/ { exit }
    is_inside { print; next }
    /^#+ / { sub(/^#+ /, ""); is_under_heading = ($0 == heading) }
    is_under_heading && $0 == fence { is_inside = 1 }
    END { exit !is_inside }
  ' "$package/README.md" || give_up "README.md has no $2 block under: $1" >&2
}

# Releases the program under the heading $1, followed by any code in $3, and expects it to print $2.
expect_released() {
  readme_block "$1" stet > src/main.stet
  echo "${3-}" >> src/main.stet
  stet release
  printed=$(out/main)
  expect_text "$printed" "$2"
}

# The same, for a program whose output README.md shows.
expect_released_as_shown() {
  shown=$(readme_block "$1" text)
  expect_released "$1" "$shown"
}

expect_released_as_shown 'Getting started'
expect_released_as_shown 'Keys that you name'
expect_released 'Naming a key later' ''

expect_released 'Keys and seeds' 'true' 'fn main() {
  var spent = samplemap.SampleMap<Account, Int>.new(10, 7)
  Console.print("{spent.put(Account { region: "eu", number: 42 }, 20)}")
}'

# Collecting maps in pairs gives what merging them in turn does.
expect_released 'Collecting many maps' 'true true' 'fn main() {
  var maps = List<SampleMap<Int, Int>>(), in_turn = SampleMap<Int, Int>.new(1_000_000, 7)
  for first in 0..1100 by 100 {
    var map = SampleMap<Int, Int>.new(100, 7)
    for key in first..first + 150 { map.put(key, key) }
    in_turn = in_turn.merge(map, (x, y) => x + y)
    maps.push(map)
  }

  in_pairs = collected(maps)
  Console.print("{in_pairs.entries == in_turn.entries} {in_pairs.threshold == in_turn.threshold}")
}'
