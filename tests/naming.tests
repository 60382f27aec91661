// Maps that name some keys from the start. helpers.tests gives the order of the keys' hashes.
import json
import ../samplemap { AlreadySampling, Count, SampleMap, SeedMismatch, TooManyNames, Total }
import ./helpers { Amounts, count_text, hash_of_7, hash_of_8, kept_keys, total_text, two_names }

// Names both of the keys that `two_names` does, but lacks 2. It has evicted only 11.
fn four_names() -> Amounts {
  var map = Amounts.with_names(8, 7, [2, 4, 6, 9])
  for key in [3, 4, 5, 6, 8, 9, 10, 11] { map.put(key, 1) }
  map
}

test "a named key is absent until it's set, and is then kept whatever its hash" {
  empty = Amounts.with_names(5, 7, [6, 2, 6])
  expect empty.names == Set.of([2, 6]) and empty.get(6) is :absent
  map = two_names()
  expect kept_keys(map) == [0, 2, 6, 7, 9] and map.threshold == hash_of_8 and map.get(8) is :outside
}

test "the names have to leave a place for an ordinary key" {
  expect Amounts.with_names(2, 7, [6, 2, 6]) fails TooManyNames {}
  expect Amounts.with_names(2, 7, [1, 2, 3]) fails TooManyNames {}
  expect Amounts.with_names(2, 7, [6, 6]).names == Set.of([6])
  expect Amounts.with_names(1, 7, []).names.is_empty()
  expect "{TooManyNames {}}" == "the names leave no place for an ordinary key"
}

test "a named key's place stays reserved after it's removed" {
  var map = two_names()
  if each(true, false) { map.remove(6) } else { map.retain((key, _) => key != 6) }
  map.put(10, 1)
  expect map.get(7) is :outside and map.threshold == hash_of_7 and map.get(6) is :absent
  expect map.put(6, 1)
  expect kept_keys(map) == [0, 2, 6, 9, 10] and map.threshold == hash_of_7
}

test "the ordinary keys are kept as a map of the remaining places would keep them" (seed: u64) {
  names = List.filled_by(30, i => i * 10)
  var named = Amounts.with_names(50, seed, names), plain = Amounts.new(20, seed)
  for key in 0..200 {
    named.put(key, key)
    if not names.has(key) { plain.put(key, key) }
  }

  expect named.entries.filter((key, _) => not names.has(key)) == plain.entries
  expect named.threshold == plain.threshold and named.rate() == plain.rate()
}

test "names fit in a map with the largest capacity" {
  var map = Amounts.with_names(Int.max_value(), 7, [2, 6])
  expect map.put(2, 1) and map.put(6, 1) and map.put(1, 1)
}

fn has_shared_names<V: Owned>(map: SampleMap<Int, V>, threshold: Int) -> Bool {
  map.names == Set.of([2, 6]) and map.threshold == threshold and map.capacity == 5
}

test "joins and differences name the keys that both maps name" {
  joined = two_names().join(four_names())
  expect kept_keys(joined) == [6, 9] and joined.get(2) is :absent and joined.get(4) is :outside
  expect has_shared_names(joined, hash_of_8)

  difference = two_names().subtract(four_names())
  expect kept_keys(difference) == [0, 2, 7] and has_shared_names(difference, hash_of_8)

  left_joined = two_names().left_join(four_names())
  expect kept_keys(left_joined) == [0, 2, 6, 7, 9] and has_shared_names(left_joined, hash_of_8)
}

test "a key that only one map names is ordinary in a join, even if both maps keep it" {
  var plain = Amounts.new(100, 7)
  for key in 0..10 { plain.put(key, 1) }
  for joined in [two_names().join(plain), plain.join(two_names())] {
    expect kept_keys(joined) == [0, 7, 9] and joined.names.is_empty() and joined.get(6) is :outside
  }
}

test "a merge lowers the threshold until its ordinary keys fit their places" {
  merged = two_names().merge(four_names(), (x, y) => x + y)
  expect has_shared_names(merged, hash_of_7)
  expect merged.entries == Map.of_pairs([(0, 10), (2, 30), (6, 71), (9, 101), (10, 1)])
}

test "merging a map with itself doubles its amounts, and not its size" {
  map = two_names()
  merged = map.merge(map, (x, y) => x + y)
  expect merged.entries == Map.of_pairs([(0, 20), (2, 60), (6, 140), (7, 160), (9, 200)])
  expect has_shared_names(merged, hash_of_8) and merged.estimate_size() == map.estimate_size()
  expect total_text(merged.estimate_sum((_, value) => value), 5)
    == "891.95279 with an error of 314.10224"
}

test "an empty map with room inherits a merged map's threshold, but not its names" {
  var merged = Amounts.new(100, 7).merge(two_names(), (x, y) => x + y)
  expect merged.threshold == hash_of_8 and merged.names.is_empty()
  expect merged.entries == Map.of_pairs([(0, 10), (7, 80), (9, 100)]) and merged.get(6) is :outside
  expect count_text(merged.estimate_size(), 5) == "5.46279, from 3.00000 to 13.90604"
  expect merged.add_name(0) fails AlreadySampling {}
}

test "an empty map with room and the same names loses nothing in a merge" {
  map = two_names()
  merged = Amounts.with_names(100, 7, [2, 6]).merge(map, (x, y) => x + y)
  expect merged.entries == Map.of_pairs([(0, 10), (2, 30), (6, 70), (7, 80), (9, 100)])
  expect merged.estimate_size() == map.estimate_size()
}

test "a map with the lowest threshold covers only its names, and so does a merge with it" {
  var map = json.decode<Amounts>(
    `{"capacity":{"total":3,"names":[2,6]},"seed":7,"threshold":1,"entries":[[6,70]]}`
  )

  expect map.get(2) is :absent and not map.put(10, 1)
  size = map.estimate_size()
  expect size.value == 1.0 and size.low == 1.0 and (size.high / 1e16).to_fixed(5) == "5.10265"

  merged = two_names().merge(map, (x, y) => x + y)
  expect has_shared_names(merged, 1) and merged.entries == Map.of_pairs([(2, 30), (6, 140)])
}

test "shared names don't excuse different seeds" {
  other = Amounts.with_names(5, 8, [2, 6])
  expect two_names().merge(other, (x, y) => x + y) fails SeedMismatch {}
  expect two_names().join(other) fails SeedMismatch {}
  expect two_names().compare(other) fails SeedMismatch {}
}

test "a named key stands for itself alone in a count and a sum" {
  map = two_names()
  expect count_text(map.estimate_size(), 5) == "7.46279, from 5.00000 to 15.90604"
  expect count_text(map.estimate_count((key, _) => key % 2 == 0), 5)
    == "3.82093, from 3.00000 to 10.95657"
  expect total_text(map.estimate_sum((_, value) => value), 5)
    == "445.97639 with an error of 157.05112"
  expect map.estimate_sum((key, _) => Int(key == 6)) == Total { value: 1.0, standard_error: none }
}

fn plus(named: Int, count: Count) -> Count {
  Count {
    value: F64(named) + count.value,
    low: F64(named) + count.low,
    high: F64(named) + count.high,
  }
}

// Some of the names are absent, and the smallest sizes leave the rate at 1.
test "each estimate is the named keys, plus what a map of the ordinary keys gives" (
  seed: u64,
  size: u8,
) {
  names = List.filled_by(30, i => i * 7)
  var map = Amounts.with_names(50, seed, names), plain = Amounts.new(20, seed)
  for key in 0..Int(size) {
    map.put(key, key - 50)
    if not names.has(key) { plain.put(key, key - 50) }
  }

  present = names.filter(key => key < size)
  expect map.estimate_size() == plus(present.size, plain.estimate_size())
  expect map.estimate_count((_, value) => value > 0)
    == plus(present.count(key => key > 50), plain.estimate_count((_, value) => value > 0))

  ordinary = plain.estimate_sum((_, value) => value)
  expect map.estimate_sum((_, value) => value)
    == Total { ..ordinary, value: F64(present.sum(key => key - 50)) + ordinary.value }
}

test "a comparison counts a key that both maps name as itself alone" {
  overlap = two_names().compare(four_names())
  expect count_text(overlap.only_first, 5) == "4.64186, from 3.00000 to 12.47970"
  expect count_text(overlap.both, 5) == "2.82093, from 2.00000 to 9.95657"
  expect count_text(overlap.only_second, 5) == "1.82093, from 1.00000 to 8.95657"
  expect overlap.similarity is some(similarity) and similarity.to_fixed(5) == "0.30386"
}

test "maps that keep only named keys have a similarity, unless those are absent" {
  var a = two_names(), b = four_names()
  a.retain((key, _) => key == 2 or key == 6)
  b.retain((key, _) => key == 6)
  expect a.compare(b).similarity == 0.5
  a.retain((_, _) => false)
  b.remove(6)
  expect a.compare(b).similarity is none
}

// Customer i spends 10,000,000 / i, which is 120,851,629 in all.
fn revenue(named: Int, seed: u64) -> Amounts {
  var map = Amounts.with_names(1000, seed, List.filled_by(named, i => i + 1))
  for customer in 1..=100_000 { map.put(customer, 10_000_000 / customer) }
  map
}

test "naming the large accounts narrows the error of a sum" {
  expect total_text(revenue(0, 7).estimate_sum((_, spent) => spent), 2)
    == "132582759.13 with an error of 76906826.12"
  named = revenue(200, 7)
  expect named.threshold == 72_993_441_015_357
  expect total_text(named.estimate_sum((_, spent) => spent), 2)
    == "115248223.68 with an error of 6427961.57"
}
