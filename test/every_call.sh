#!/bin/sh
# A program has to be released whichever calls it makes. This releases one that makes them all, with
# each kind of key, in a new project.
set -eu
. test/user_project.sh
enter_new_project user "$package"

cat > src/main.stet <<'END'
import acme/samplemap { Hasher, SampleKey, SampleMap }
import bytes { Anywhere, Bytes }
import json { Json }
import uuid

data Account is Json, Bytes { region: Text, number: Int }

// This panics for a negative number, which no proof of the package's allows for.
Account is SampleKey {
  fn add_to(self, hasher: Hasher) -> Hasher {
    hasher.add(@region).add_bytes(u64(@number).le_bytes())
  }
}

fn make_every_call<K: Key + Copy + Owned + SampleKey + Json + Bytes<Anywhere>>(keys: [K]) {
  [first, second, third] = keys else panic("there are three keys")
  var a = SampleMap<K, Int>.new(10, 7), b = SampleMap<K, Int>.with_names(10, 7, [first])
  a.add_name(first)
  for key in keys {
    a.put(key, 1)
    b.update(key, 0, (edit count) => { count += 2 })
  }

  a.remove(second)
  b.retain((key, _) => key != third)
  merged = a.merge(b, (x, y) => x + y)
  text = json.decode<SampleMap<K, Int>>(json.encode(merged))
  binary = bytes.try_decode<SampleMap<K, Int>>(bytes.encode(merged)) else panic("it was written")

  Console.print([
    "{a.get(first) is :kept(1)} {a.covers(second)} {a.rate()}",
    "{text.entries.size} {text.names.size} {binary.capacity} {binary.seed} {binary.threshold}",
    "{a.join(b).entries.size} {a.left_join(b).entries.size} {a.subtract(b).entries.size}",
    "{merged.estimate_size().value} {merged.estimate_count((_, count) => count > 1).value}",
    "{merged.estimate_sum((_, count) => count).value} {a.compare(b).both.value}",
  ].join(", "))
}

fn main() {
  make_every_call<Int>([1, 2, 3])
  make_every_call<u32>([1, 2, 3])
  make_every_call<u64>([1, 2, 3])
  make_every_call<Text>(["ann", "bo", "cy"])
  make_every_call<(Text, Int)>([("eu", 1), ("eu", 2), ("us", 1)])
  make_every_call([uuid.dns_namespace, uuid.url_namespace, uuid.nil])
  make_every_call(List.filled_by(3, number => Account { region: "eu", number }))
}
END

# A call that's added to the package has to be added above too.
for call in $(sed -n 's/^pub fn [A-Za-z]*\.\([a-z_]*\).*/\1/p' "$package"/*.stet); do
  grep -q "\.$call(" src/main.stet || give_up "The program doesn't call $call."
done

stet accept
stet release
printed=$(out/main)

# Each kind of key prints the same line.
expect_text "$(echo "$printed" | uniq)" 'true true 1, 3 1 10 7 9007199254740992, 1 2 1, 3 2, 6 1'

# A proof that passes for these types may fail for the next user's, so a release mustn't need any.
grep -q 'has no proved claims' out/main.report || give_up "$(head -1 out/main.report)"
