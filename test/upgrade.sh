#!/bin/sh
# A project that recorded a saved map with an earlier version has to take this one, and then read
# what it saved. This tries README.md's steps for each version and format.
set -eu
. test/user_project.sh

for version in 17a68ef 3328b1f b709b62; do
  if ! git cat-file -e "$version"; then
    echo "This copy's history doesn't have $version." > "$SKIP_FILE"
    exit 0
  fi

  git archive --prefix="$version/" "$version" | tar -x -C "$scratch"
done

# Each of these prints the code that saves a State, as the functions `saved` and `restored`.
json_code() {
  cat <<'END'
import json { Json }

State is Json { is_saved = true }

fn saved(state: State) -> Text { json.encode(state) }
fn restored(text: Str) -> State? { json.try_decode<State>(text) }
END
}

bytes_code() {
  cat <<'END'
import bytes { Bytes }
import codec

State is Bytes

fn saved(state: State) -> Text { codec.hex(bytes.encode(state)) }
fn restored(text: Str) -> State? { bytes.try_decode<State>(try codec.from_hex(text)) }
END
}

# Prints a program that saves a map in the format $1. Given what it saved, it reads that instead,
# and saves it again.
program() {
  echo 'import acme/samplemap { SampleMap }'
  case $1 in
    JSON) json_code ;;
    bytes) bytes_code ;;
    both) echo 'import bytes { Bytes }'; json_code; echo 'State is Bytes' ;;
  esac

  cat <<'END'

data State { spent: SampleMap<Int, Int> }

fn main() {
  var state = State { spent: SampleMap.new(2, 7) }
  if Env.args() is [text] {
    state = restored(text) else panic("it was refused")
  } else {
    state.spent.put(6, 70)
  }

  Console.print(saved(state))
}
END
}

# Prints what that program has to save in the format $1, with every version.
saved_in() {
  case $1 in
    JSON | both)
      echo '{"spent":{"capacity":2,"seed":7,"threshold":9007199254740992,"entries":[[6,70]]}}' ;;
    bytes) echo 8196278491a5c1bae9ecabed021e000000000000200762061846 ;;
  esac
}

# Upgrades a project from the version $1, whose format is $2, by confirming the words in $3. With
# no words, it has to be released without another `stet accept`.
expect_upgraded() {
  version=$1 format=$2 words=${3-}
  enter_new_project "from_${version}_$format" "$scratch/$version"
  program "$format" > src/main.stet
  stet accept
  before=$(stet run)
  expect_text "$before" "$(saved_in "$format")"

  stet add "$package" acme/samplemap
  if [ -n "$words" ]; then
    grep -q "^| $version | [^|]*$format[^|]* | .stet accept $words. |" "$package/README.md" ||
      give_up "README.md doesn't give this command: stet accept $words"
    stet accept $words
  fi

  stet release
  after=$(out/main "$before")
  expect_text "$after" "$before"
}

expect_upgraded 17a68ef JSON 'SampleMap:same Snapshot:same saved:same'
expect_upgraded 17a68ef bytes 'SampleMap:same Snapshot:same saved:same'
expect_upgraded 17a68ef both 'SampleMap:same Snapshot:same saved:same'
expect_upgraded 3328b1f JSON 'Snapshot:same saved:same'
expect_upgraded 3328b1f bytes 'Places:same saved:same'
expect_upgraded 3328b1f both 'Places:same Snapshot:same saved:same'
expect_upgraded b709b62 JSON
expect_upgraded b709b62 bytes
expect_upgraded b709b62 both
