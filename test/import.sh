#!/bin/sh
# A user's project proves the package's code afresh, and can refuse what this project's own proof
# accepts. This adds the package to a new project, and releases each of README.md's programs there.
set -eu
package=$PWD
folder=$(mktemp -d)
trap 'rm -rf "$folder"' EXIT

cd "$folder"
stet new user tool empty
cd user
stet add "$package" acme/samplemap

# Releases README.md's sample number $1, followed by any code in $3, and expects it to print $2.
expect_released() {
  awk -v wanted="$1" '/^```/ { inside = 0 } inside; /^```stet/ { inside = ++count == wanted }' \
    "$package/README.md" > src/main.stet
  echo "${3-}" >> src/main.stet
  stet release
  printed=$(out/main)
  [ "$printed" = "$2" ] || { echo "README.md's sample $1 printed: $printed"; exit 1; }
}

expect_released 1 'not in the sample
about 23872 customers spent about $477437'
expect_released 2 'about $115248224'
expect_released 3 ''

# Collecting maps in pairs gives what merging them in turn does.
expect_released 4 'true true' 'fn main() {
  var maps = List<SampleMap<Int, Int>>(), in_turn = SampleMap<Int, Int>.new(1_000_000, 7)
  for first in 0..1100 by 100 {
    var map = SampleMap<Int, Int>.new(100, 7)
    for key in first..first + 150 { map.put(key, key) }
    in_turn = in_turn.merge(map, (x, y) => x + y)
    maps.push(map)
  }

  in_pairs = collected(maps)
  Console.print("{in_pairs.entries == in_turn.entries} {in_pairs.threshold == in_turn.threshold}")
}'
