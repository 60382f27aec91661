#!/bin/sh
# A project that recorded a saved map with an earlier version has to take this one by confirming
# alone, and then read what it saved.
set -eu
package=$PWD
folder=$(mktemp -d)
trap 'rm -rf "$folder"' EXIT

git archive --prefix=17a68ef/ 17a68ef | tar -x -C "$folder"
cd "$folder"
stet new user tool empty
cd user
stet add ../17a68ef acme/samplemap

cat > src/main.stet <<'END'
import acme/samplemap { SampleMap }
import json { Json }

data State { spent: SampleMap<Int, Int> }
State is Json { is_saved = true }

fn main() {
  [saved] = Env.args() else panic("give the saved text")
  Console.print(json.encode(json.decode<State>(saved)))
}
END
stet accept

stet add "$package" acme/samplemap
stet accept SampleMap:same Snapshot:same saved:same
stet release
saved='{"spent":{"capacity":2,"seed":7,"threshold":9007199254740992,"entries":[[6,70]]}}'
[ "$(out/main "$saved")" = "$saved" ]
