#!/bin/sh
# A user's project proves the package's code afresh, and can refuse what this project's own proof
# accepts. This adds the package to a new project, and releases each of README.md's programs there.
set -eu
package=$PWD
folder=$(mktemp -d)
trap 'rm -rf "$folder"' EXIT

cd "$folder"
stet new user tool empty
cd user
stet add "$package" acme/samplemap

# Releases README.md's program number $1, and expects it to print $2.
expect_released() {
  awk -v wanted="$1" '/^```/ { inside = 0 } inside; /^```stet/ { inside = ++count == wanted }' \
    "$package/README.md" > src/main.stet
  stet release
  printed=$(out/main)
  [ "$printed" = "$2" ] || { echo "README.md's program $1 printed: $printed"; exit 1; }
}

expect_released 1 'not in the sample
about 23872 customers spent about $477437'
expect_released 2 'about $115248224'
expect_released 3 ''
