# What the scripts here share. It has no #! line, so `stet test --scripts` doesn't run it by itself.
package=$PWD
scratch=$(mktemp -d)
trap 'rm -rf "$scratch"' EXIT

# Creates a user's project called $1, goes into it, and adds the package that's in the folder $2.
enter_new_project() {
  cd "$scratch"
  stet new "$1" tool empty
  cd "$1"
  stet add "$2" acme/samplemap
}

give_up() {
  echo "$1"
  exit 1
}

# Gives up unless the text $1 is the same as $2.
expect_text() {
  [ "$1" = "$2" ] || give_up "$(printf 'Expected:\n%s\nBut got:\n%s' "$2" "$1")"
}
