// Maps that name some keys. With seed 7, the keys 0 to 11 are in this order, from the lowest hash
// to the highest: 10, 0, 9, 7, 8, 3, 5, 1, 11, 4, 2, 6.
import ../samplemap { Count, SampleMap, SeedMismatch, TooManyNames, Total }

type Amounts = SampleMap<Int, Int>

// The hashes of 8 and 7.
const threshold_of_a = 4_946_487_344_322_113
const lowered_threshold = 2_771_575_740_111_101

fn map_a() -> Amounts {
  var map = Amounts.with_names(5, 7, [6, 2, 6])
  for key in 0..10 { map.put(key, 10 * (key + 1)) }
  map
}

fn map_b() -> Amounts {
  var map = Amounts.with_names(8, 7, [2, 4, 6, 9])
  for key in [3, 4, 5, 6, 8, 9, 10, 11] { map.put(key, 1) }
  map
}

fn kept<V: Owned>(map: SampleMap<Int, V>) -> List<Int> { map.entries.keys().sorted() }

test "a named key is absent until it's set, and is then kept whatever its hash" {
  empty = Amounts.with_names(5, 7, [6, 2, 6])
  expect empty.names == Set.of([2, 6]) and empty.get(6) is :absent
  a = map_a()
  expect kept(a) == [0, 2, 6, 7, 9] and a.threshold == threshold_of_a and a.get(8) is :outside
}

test "the names have to leave a place for an ordinary key" {
  expect Amounts.with_names(2, 7, [6, 2, 6]) fails TooManyNames {}
  expect Amounts.with_names(2, 7, [1, 2, 3]) fails TooManyNames {}
  expect Amounts.with_names(2, 7, [6, 6]).names == Set.of([6])
  expect Amounts.with_names(1, 7, []).names.is_empty()
  expect "{TooManyNames {}}" == "the names leave no place for an ordinary key"
}

test "a named key's place stays reserved after it's removed" {
  var map = map_a()
  if each(true, false) { map.remove(6) } else { map.retain((key, _) => key != 6) }
  map.put(10, 1)
  expect map.get(7) is :outside and map.threshold == lowered_threshold and map.get(6) is :absent
  expect map.put(6, 1)
  expect kept(map) == [0, 2, 6, 9, 10] and map.threshold == lowered_threshold
}

test "the ordinary keys are kept as a map of the remaining places would keep them" (seed: u64) {
  names = List.filled_by(30, i => i * 10)
  var named = Amounts.with_names(50, seed, names), plain = Amounts.new(20, seed)
  for key in 0..200 {
    named.put(key, key)
    if not names.has(key) { plain.put(key, key) }
  }

  expect named.entries.filter((key, _) => not names.has(key)) == plain.entries
  expect named.threshold == plain.threshold and named.rate() == plain.rate()
}

test "names fit in a map with the largest capacity" {
  var map = Amounts.with_names(Int.max_value(), 7, [2, 6])
  expect map.put(2, 1) and map.put(6, 1) and map.put(1, 1)
}

fn has_shared_names<V: Owned>(map: SampleMap<Int, V>, threshold: Int) -> Bool {
  map.names == Set.of([2, 6]) and map.threshold == threshold and map.capacity == 5
}

test "joins and differences name the keys that both maps name" {
  joined = map_a().join(map_b())
  expect kept(joined) == [6, 9] and joined.get(2) is :absent and joined.get(4) is :outside
  expect has_shared_names(joined, threshold_of_a)

  difference = map_a().subtract(map_b())
  expect kept(difference) == [0, 2, 7] and has_shared_names(difference, threshold_of_a)

  left_joined = map_a().left_join(map_b())
  expect kept(left_joined) == [0, 2, 6, 7, 9] and has_shared_names(left_joined, threshold_of_a)
}

test "a key that only one map names is ordinary in a join, even if both maps keep it" {
  var plain = Amounts.new(100, 7)
  for key in 0..10 { plain.put(key, 1) }
  for joined in [map_a().join(plain), plain.join(map_a())] {
    expect kept(joined) == [0, 7, 9] and joined.names.is_empty() and joined.get(6) is :outside
  }
}

test "a merge lowers the threshold until its ordinary keys fit their places" {
  merged = map_a().merge(map_b(), (x, y) => x + y)
  expect has_shared_names(merged, lowered_threshold)
  expect merged.entries == Map.of_pairs([(0, 10), (2, 30), (6, 71), (9, 101), (10, 1)])
}

test "shared names don't excuse different seeds" {
  other = Amounts.with_names(5, 8, [2, 6])
  expect map_a().merge(other, (x, y) => x + y) fails SeedMismatch {}
  expect map_a().join(other) fails SeedMismatch {}
  expect map_a().compare(other) fails SeedMismatch {}
}

fn shown(count: Count) -> Text {
  "{count.value.to_fixed(5)}, from {count.low.to_fixed(5)} to {count.high.to_fixed(5)}"
}

fn shown_total(total: Total, places: Int) -> Text {
  error = if total.standard_error is some(error) { error.to_fixed(places) } else { "none" }
  "{total.value.to_fixed(places)} with an error of {error}"
}

test "a named key stands for itself alone in a count and a sum" {
  a = map_a()
  expect shown(a.estimate_size()) == "7.46279, from 5.00000 to 15.90604"
  expect shown(a.estimate_count((key, _) => key % 2 == 0)) == "3.82093, from 3.00000 to 10.95657"
  expect shown_total(a.estimate_sum((_, value) => value), 5)
    == "445.97639 with an error of 157.05112"
  expect a.estimate_sum((key, _) => Int(key == 6)) == Total { value: 1.0, standard_error: none }
}

fn plus(named: Int, count: Count) -> Count {
  Count {
    value: F64(named) + count.value,
    low: F64(named) + count.low,
    high: F64(named) + count.high,
  }
}

// Some of the names are absent, and the smallest sizes leave the rate at 1.
test "each estimate is the named keys, plus what a map of the ordinary keys gives" (
  seed: u64,
  size: u8,
) {
  names = List.filled_by(30, i => i * 7)
  var map = Amounts.with_names(50, seed, names), plain = Amounts.new(20, seed)
  for key in 0..Int(size) {
    map.put(key, key - 50)
    if not names.has(key) { plain.put(key, key - 50) }
  }

  present = names.filter(key => key < size)
  expect map.estimate_size() == plus(present.size, plain.estimate_size())
  expect map.estimate_count((_, value) => value > 0)
    == plus(present.count(key => key > 50), plain.estimate_count((_, value) => value > 0))

  ordinary = plain.estimate_sum((_, value) => value)
  expect map.estimate_sum((_, value) => value)
    == Total { ..ordinary, value: F64(present.sum(key => key - 50)) + ordinary.value }
}

test "a comparison counts a key that both maps name as itself alone" {
  overlap = map_a().compare(map_b())
  expect shown(overlap.only_first) == "4.64186, from 3.00000 to 12.47970"
  expect shown(overlap.both) == "2.82093, from 2.00000 to 9.95657"
  expect shown(overlap.only_second) == "1.82093, from 1.00000 to 8.95657"
  expect overlap.similarity is some(similarity) and similarity.to_fixed(5) == "0.30386"
}

test "maps that keep only named keys have a similarity, unless those are absent" {
  var a = map_a(), b = map_b()
  a.retain((key, _) => key == 2 or key == 6)
  b.retain((key, _) => key == 6)
  expect a.compare(b).similarity == 0.5
  a.retain((_, _) => false)
  b.remove(6)
  expect a.compare(b).similarity is none
}

// Customer i spends 10,000,000 / i, which is 120,851,629 in all.
fn revenue(named: Int, seed: u64) -> Amounts {
  var map = Amounts.with_names(1000, seed, List.filled_by(named, i => i + 1))
  for customer in 1..=100_000 { map.put(customer, 10_000_000 / customer) }
  map
}

test "naming the large accounts narrows the error of a sum" {
  expect shown_total(revenue(0, 7).estimate_sum((_, spent) => spent), 2)
    == "132582759.13 with an error of 76906826.12"
  named = revenue(200, 7)
  expect named.threshold == 72_993_441_015_357
  expect shown_total(named.estimate_sum((_, spent) => spent), 2)
    == "115248223.68 with an error of 6427961.57"
}
