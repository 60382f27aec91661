// The maps and comparisons that several of the tests use.
import ../hashing { PlacedKey }
import ../samplemap { Count, SampleMap, Snapshot, Threshold, Total }

pub type Amounts = SampleMap<Int, Int>

// With seed 7, the keys 0 to 11 are in this order, from the lowest hash to the highest:
// 10, 0, 9, 7, 8, 3, 5, 1, 11, 4, 2, 6. A key's hash becomes the threshold when it's evicted.
pub const hash_of_7 = 2_771_575_740_111_101
pub const hash_of_8 = 4_946_487_344_322_113
pub const hash_of_3 = 5_362_268_602_435_171
pub const hash_of_2 = 7_582_143_753_368_485

// A map of the ids from `start` up to `end`, each of which has spent its last digit.
pub fn spending(start: Int, end: Int, capacity: Int, seed: u64 = 7) -> Amounts {
  var map = Amounts.new(capacity, seed)
  for id in start..end { map.put(id, id % 10) }
  map
}

// Gives each key k the amount 10 * (k + 1).
pub fn put_each(edit map: Amounts, keys: [Int]) {
  for key in keys { map.put(key, 10 * (key + 1)) }
}

// A map with seed 7 and these names, which has been given these keys by `put_each`.
pub fn map_with(capacity: Int, names: [Int], keys: [Int]) -> Amounts {
  var map = Amounts.with_names(capacity, 7, names)
  put_each(edit map, keys)
  map
}

// Names 2 and 6. Of the other keys up to 9, it has kept 0, 7 and 9, and it evicted 8 last.
pub fn two_names() -> Amounts {
  map_with(5, names: [6, 2, 6], keys: [0, 1, 2, 3, 4, 5, 6, 7, 8, 9])
}

// A map with this threshold that has kept the numbers from `start` up to `end`, each as both key
// and value. They all have the lowest hash, so every threshold but 1 covers them.
pub fn map_at(threshold: Threshold, start: Int, end: Int) -> SampleMap<PlacedKey, Int> {
  var entries = Map<PlacedKey, Int>()
  for number in start..end { entries[PlacedKey { hash: 1, number }] = number }
  snapshot = Snapshot { capacity: :plain(max(entries.size, 1)), seed: 7, threshold, entries }
  SampleMap<PlacedKey, Int>.from_stand_in(snapshot) else panic("the threshold covers its keys")
}

pub fn kept_keys<V: Owned>(map: SampleMap<Int, V>) -> List<Int> { map.entries.keys().sorted() }

pub fn is_near(got: F64, expected: F64) -> Bool { (got - expected).abs() <= 1e-12 * expected.abs() }

pub fn count_text(count: Count, digits: Int) -> Text {
  range = "from {count.low.to_fixed(digits)} to {count.high.to_fixed(digits)}"
  "{count.value.to_fixed(digits)}, {range}"
}

pub fn total_text(total: Total, digits: Int) -> Text {
  error = if total.standard_error is some(error) { error.to_fixed(digits) } else { "none" }
  "{total.value.to_fixed(digits)} with an error of {error}"
}
