#!/bin/sh
# Adding a package proves its generic code for any type, which this project's own proof doesn't.
# This checks that a new program can add the package.
set -eu
package=$PWD
folder=$(mktemp -d)
trap 'rm -rf "$folder"' EXIT

cd "$folder"
stet new user tool empty
cd user
stet add "$package" acme/samplemap
