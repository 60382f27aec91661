#!/bin/sh
# A project that recorded a saved map with an earlier version has to take this one by confirming
# alone, and then read what it saved. This tries README.md's steps for each version and format.
set -eu
package=$PWD
folder=$(mktemp -d)
trap 'rm -rf "$folder"' EXIT

for version in 17a68ef 3328b1f; do
  if ! git cat-file -e "$version"; then
    echo "This copy's history doesn't have $version." > "$SKIP_FILE"
    exit 0
  fi

  git archive --prefix="$version/" "$version" | tar -x -C "$folder"
done

# Each of these is the code that saves a State in some format, as `saved` and `restored`.
JSON='import json { Json }

State is Json { is_saved = true }

fn saved(state: State) -> Text { json.encode(state) }
fn restored(text: Str) -> State? { json.try_decode<State>(text) }'

bytes='import bytes { Bytes }
import codec

State is Bytes

fn saved(state: State) -> Text { codec.hex(bytes.encode(state)) }
fn restored(text: Str) -> State? { bytes.try_decode<State>(try codec.from_hex(text)) }'

both="import bytes { Bytes }
$JSON

State is Bytes"

# Upgrades a project from version $1 whose format is $2, by confirming the words in $3. It has to
# save the text $4, both before and after.
expect_upgraded() {
  cd "$folder"
  stet new "from_$1_$2" tool empty
  cd "from_$1_$2"
  eval "format=\$$2"
  cat > src/main.stet <<END
import acme/samplemap { SampleMap }
$format

data State { spent: SampleMap<Int, Int> }

fn main() {
  var state = State { spent: SampleMap.new(2, 7) }
  if Env.args() is [text] {
    state = restored(text) else panic("it was refused")
  } else {
    state.spent.put(6, 70)
  }

  Console.print(saved(state))
}
END
  stet add "../$1" acme/samplemap
  stet accept
  before=$(stet run)

  stet add "$package" acme/samplemap
  grep -q "^| $1 | [^|]*$2[^|]* | .stet accept $3. |" "$package/README.md" ||
    { echo "README.md doesn't give this command: stet accept $3"; exit 1; }
  stet accept $3
  stet release
  after=$(out/main "$before")
  [ "$before" = "$4" ] && [ "$after" = "$4" ] || { echo "It saved $before, then $after."; exit 1; }
}

text='{"spent":{"capacity":2,"seed":7,"threshold":9007199254740992,"entries":[[6,70]]}}'
hex=8196278491a5c1bae9ecabed021e000000000000200762061846
expect_upgraded 17a68ef JSON 'SampleMap:same Snapshot:same saved:same' "$text"
expect_upgraded 17a68ef bytes 'SampleMap:same Snapshot:same saved:same' "$hex"
expect_upgraded 17a68ef both 'SampleMap:same Snapshot:same saved:same' "$text"
expect_upgraded 3328b1f JSON 'Snapshot:same saved:same' "$text"
expect_upgraded 3328b1f bytes 'Places:same saved:same' "$hex"
expect_upgraded 3328b1f both 'Places:same Snapshot:same saved:same' "$text"
