import uuid

// These numbers come from a separate implementation of README.md's definition.
test "hashes never change" {
  expect hash_of<Text>("", 0) == 6663133188528371
  expect hash_of<Text>("ann", 7) == 2295671054215589
  expect hash_of<Text>("ann", 8) == 2101374224701657
  expect hash_of<Text>("Zoë, a customer with a long name", u64.max_value()) == 2576716893677601
  expect hash_of<Int>(42, 7) == 8849890406159547
  expect hash_of<Int>(-1, 7) == 6440052337028107
  expect hash_of<(Text, Int)>(("eu", 42), 7) == 3954687841198277
}

test "a number has the same hash in each integer type" (number: u32, seed: u64) {
  expect hash_of<u32>(number, seed) == hash_of<Int>(number, seed)
  expect hash_of<u64>(number, seed) == hash_of<Int>(number, seed)
}

test "a UUID is hashed as its 16 bytes" {
  id = uuid.Uuid { high: 0x3031_3233_3435_3637, low: 0x3839_6162_6364_6566 }
  expect hash_of(id, 7) == hash_of<Text>("0123456789abcdef", 7)
}

test "a key's parts don't run together" {
  expect hash_of<(Text, Text)>(("ab", "c"), 7) != hash_of<(Text, Text)>(("a", "bc"), 7)
}

data Account { region: Text, number: Int }

Account is SampleKey {
  fn add_to(self, hasher: Hasher) -> Hasher { hasher.add(@region).add(@number) }
}

test "a record is hashed as its fields" {
  expect hash_of(Account { region: "eu", number: 42 }, 7) == 3954687841198277
}

test "consecutive ids are spread evenly" {
  var counts = [0; 16]
  for id in 0..16_000 { counts[hash_of(id, 0) / (hash_limit / 16)] += 1 }

  // Each count has a standard deviation of 31.
  expect counts.all(count => 880 <= count <= 1120)
}
