#!/bin/sh
# A key that adds no part has the same hash under every seed, so it's always kept and estimates count
# it many times over. This checks that a user's proof, and so their release, refuses such a key.
set -eu
mkdir -p tmp
trap 'rm -f tmp/own_key.stet tmp/own_key.log' EXIT

# Proves a program whose key is the type $1, with the `add_to` body $2 and the sample value $3.
prove() {
  cat > tmp/own_key.stet <<END
import samplemap { Hasher, SampleKey, SampleMap }

$1

Customer is SampleKey {
  fn add_to(self, hasher: Hasher) -> Hasher {
    $2
  }
}

fn main() { Console.print("{SampleMap<Customer, Int>.new(1, 7).covers($3)}") }
END
  stet prove tmp/own_key.stet > tmp/own_key.log 2>&1
}

give_up() {
  echo "$1"
  cat tmp/own_key.log
  exit 1
}

accepted() { prove "$@" || give_up "This key should have been accepted: $2"; }

refused() {
  if prove "$@"; then give_up "This key should have been refused: $2"; fi
  grep -q 'has_part' tmp/own_key.log || give_up "This key was refused for another reason: $2"
}

variant='type Customer = guest | member(Int)'
accepted "$variant" 'match self { :guest => hasher.add(0); :member(id) => hasher.add(1).add(id) }' :guest
refused "$variant" 'match self { :guest => hasher; :member(id) => hasher.add(id) }' :guest

list='data Customer { names: List<Text> }'
add_each='
    for name in @names { added = added.add(name) }
    added'
accepted "$list" "var added = hasher.add(@names.size)$add_each" 'Customer { names: [] }'
refused "$list" "var added = hasher$add_each" 'Customer { names: [] }'
