import uuid

// The pinned hashes in this file come from a separate implementation of README.md's definition.
test "hashes never change" {
  expect hash_of<Text>("", 0) == 6663133188528371
  expect hash_of<Text>("ann", 7) == 2295671054215589
  expect hash_of<Text>("ann", 8) == 2101374224701657
  expect hash_of<Text>("Zoë, a customer with a long name", u64.max_value()) == 2576716893677601
  expect hash_of<Int>(42, 7) == 8849890406159547
  expect hash_of<Int>(-1, 7) == 6440052337028107
  expect hash_of<(Text, Int)>(("eu", 42), 7) == 3954687841198277
}

test "text is hashed as it is, with nothing trimmed or folded" {
  expect hash_of<Text>(" Ann\n", 7) == 671936695658409
  expect hash_of<Text>("a\u{0}", 7) == 3879603551749177
  expect hash_of<Text>("e\u{301}", 7) == 964358251234497
}

test "the hashes of large numbers and seeds never change" {
  expect hash_of<Int>(Int.max_value(), 7) == 7060219267078577
  expect hash_of<Int>(Int.min_value(), 7) == 4122936525429959
  expect hash_of<u64>(0x0123_4567_89ab_cdef, 7) == 8460732798145855
  expect hash_of<u32>(u32.max_value(), 7) == 2761101249407889
  expect hash_of<Text>("ann", 0x0123_4567_89ab_cdef) == 4983793771497635
}

test "the hashes of empty parts and nested pairs never change" {
  expect hash_of<(Text, Text)>(("eu", ""), 7) == 1183900318878911
  expect hash_of<(Text, Text)>(("", "eu"), 7) == 6621824338900437
  expect hash_of<((Text, Int), Text)>((("eu", 42), "ann"), 7) == 4429417094658711
}

data Blob { bytes: List<u8> }

Blob is SampleKey {
  fn add_to(self, hasher: Hasher) -> Hasher { hasher.add_bytes(@bytes) }
}

fn blob_of_size(size: Size) -> Blob { Blob { bytes: List.filled_by(size, i => u8(i % 256)) } }

test "the hashes of long keys never change" {
  expect hash_of<Text>("0123456789".repeat(10_000), 7) == 3471446755131875

  // One total pins a key of each size from 0 to 300 bytes.
  expect List.filled_by(301, size => hash_of(blob_of_size(size), 7)).sum() == 1343175265192240429
}

test "each byte of a long key changes its hash" {
  original = blob_of_size(300)
  for at in 0..300 {
    var changed = copy original
    changed.bytes[at] ^= 1
    expect hash_of(changed, 7) != hash_of(original, 7)
  }
}

// A map can't own a Str, but a key's `add_to` may add one, such as a literal or a slice of a field.
test "a Str has the same hash as the Text with its bytes" (text: Text, seed: u64) {
  borrowed: Str = text
  expect hash_of<Str>(borrowed, seed) == hash_of<Text>(text, seed)
  expect hash_of<(Int, Str)>((42, borrowed), seed) == hash_of<(Int, Text)>((42, text), seed)
}

test "a number has the same hash in each integer type" (number: u32, seed: u64) {
  expect hash_of<u32>(number, seed) == hash_of<Int>(number, seed)
  expect hash_of<u64>(number, seed) == hash_of<Int>(number, seed)
}

test "a UUID is hashed as its 16 bytes" {
  id = uuid.Uuid { high: 0x3031_3233_3435_3637, low: 0x3839_6162_6364_6566 }
  expect hash_of(id, 7) == hash_of<Text>("0123456789abcdef", 7)
}

test "a key's parts don't run together" {
  expect hash_of<(Text, Text)>(("ab", "c"), 7) != hash_of<(Text, Text)>(("a", "bc"), 7)
}

data Account { region: Text, number: Int }

Account is SampleKey {
  fn add_to(self, hasher: Hasher) -> Hasher { hasher.add(@region).add(@number) }
}

test "a record is hashed as its fields" {
  expect hash_of(Account { region: "eu", number: 42 }, 7) == 3954687841198277
}

test "consecutive ids are spread evenly" {
  var counts = [0; 16]
  for id in 0..16_000 { counts[hash_of(id, 0) / (hash_limit / 16)] += 1 }

  // Each count has a standard deviation of 31.
  expect counts.all(count => 880 <= count <= 1120)
}

// A key that chooses its own hash, which has to be odd. A search for real keys could never fill a
// map whose rate is very low.
pub data PlacedKey { hash: Hash, number: Int }

pub PlacedKey is SampleKey {
  fn add_to(self, hasher: Hasher) -> Hasher {
    Hasher { ..hasher, state: u64(@hash) << 11, has_part: true }
  }
}
