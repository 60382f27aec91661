// Names that are added to a running map. With seed 7, the keys 0 to 11 are in this order, from the
// lowest hash to the highest: 10, 0, 9, 7, 8, 3, 5, 1, 11, 4, 2, 6.
import bytes
import json
import ../samplemap { AlreadySampling, SampleMap, TooManyNames }

type Amounts = SampleMap<Int, Int>

// The hashes of 3, 7 and 2.
const threshold_of_c = 5_362_268_602_435_171
const hash_of_7 = 2_771_575_740_111_101
const hash_of_2 = 7_582_143_753_368_485

fn put_each(edit map: Amounts, keys: [Int]) {
  for key in keys { map.put(key, 10 * (key + 1)) }
}

fn map_of(capacity: Int, names: [Int], keys: [Int]) -> Amounts {
  var map = Amounts.with_names(capacity, 7, names)
  put_each(edit map, keys)
  map
}

fn map_c() -> Amounts {
  var map = map_of(5, [], [2, 6, 7])
  map.add_name(6)
  expect map.names == Set.of([6]) and map.get(6) is :kept(70) and map.rate() == 1.0
  put_each(edit map, [0, 1, 3, 4, 5, 8, 9])
  map
}

fn map_d() -> Amounts { map_of(3, [], [0, 2, 7]) }

fn kept<V: Owned>(map: SampleMap<Int, V>) -> List<Int> { map.entries.keys().sorted() }

test "a kept key that's named keeps its value, and is never evicted" {
  c = map_c()
  expect kept(c) == [0, 6, 7, 8, 9] and c.threshold == threshold_of_c and c.get(6) is :kept(70)
}

test "naming a key again changes nothing, at any rate" {
  var c = map_c()
  c.add_name(6)
  expect json.encode(c) == json.encode(map_c())
}

test "an added name stands for itself alone in a count and a sum" {
  size = map_c().estimate_size()
  expect [size.value, size.low, size.high].map(n => n.to_fixed(5))
    == ["7.71895", "5.00000", "15.56601"]
  sum = map_c().estimate_sum((_, value) => value)
  expect sum.value.to_fixed(5) == "540.32627"
  expect sum.standard_error is some(error) and error.to_fixed(5) == "167.59402"
}

test "an added name is sent as any other is" {
  c = map_c()
  expect json.encode(c).contains(`"capacity":{"total":5,"names":[6]}`)
  for received in [
    json.try_decode<Amounts>(json.encode(c)),
    bytes.try_decode<Amounts>(bytes.encode(c)),
  ] {
    expect received is some(map)
      and map.names == Set.of([6])
      and map.entries == c.entries
      and map.threshold == threshold_of_c
  }
}

test "a join keeps an added name that the other map has too" {
  joined = map_c().join(map_of(8, [2, 6], [2, 3, 6, 9]))
  expect joined.names == Set.of([6]) and kept(joined) == [6, 9]
  expect joined.threshold == threshold_of_c
}

test "a kept key takes its own place along, and earlier copies and combinations don't change" {
  d = map_d()
  var map = copy d
  joined = map.join(map)
  map.add_name(2)
  expect kept(map) == [0, 2, 7] and map.rate() == 1.0
  map.put(9, 1)
  expect kept(map) == [0, 2, 9] and map.threshold == hash_of_7
  expect map.capacity == 3 and map.seed == 7
  expect d.names.is_empty() and kept(d) == [0, 2, 7]
  expect joined.names.is_empty() and kept(joined) == [0, 2, 7]
}

test "an absent key stays absent, and its place evicts the largest hash" {
  var map = map_d()
  map.add_name(6)
  expect kept(map) == [0, 7] and map.get(2) is :outside and map.threshold == hash_of_2
  expect map.get(6) is :absent and map.put(6, 1)
  expect kept(map) == [0, 6, 7] and map.threshold == hash_of_2
}

test "a key that's removed before it's named, and then set, isn't evicted" {
  var map = map_d()
  map.remove(2)
  map.add_name(2)
  expect map.get(2) is :absent and map.rate() == 1.0
  put_each(edit map, [2, 9])
  expect kept(map) == [0, 2, 9] and map.threshold == hash_of_7
}

test "a new name has to leave a place for an ordinary key" {
  var map = map_of(2, [6], [0])
  expect map.add_name(each(0, 9)) fails TooManyNames {}
  expect map.names == Set.of([6]) and kept(map) == [0] and map.rate() == 1.0
  map.add_name(6)
  expect json.encode(map) == json.encode(map_of(2, [6], [0]))
}

test "a map with a rate under 1 refuses a new name, whether it's kept, absent or outside" {
  var c = map_c()
  expect c.get(0) is :kept(_) and c.get(10) is :absent and c.get(2) is :outside
  expect c.add_name(each(0, 10, 2)) fails AlreadySampling {}
  expect json.encode(c) == json.encode(map_c())
  expect "{AlreadySampling {}}" == "the map's rate is under 1, so it's too late to name a key"
}

test "a map with no place to spare says so, at any rate" {
  var map = map_of(1, [], [0, 2])
  expect map.add_name(each(0, 2)) fails TooManyNames {}
}

test "naming the large accounts early gives the sum that naming them at the start does" {
  var map = Amounts.new(1000, 7)
  for customer in 1..=500 { map.put(customer, 10_000_000 / customer) }
  for customer in 1..=200 { map.add_name(customer) }
  for customer in 501..=100_000 { map.put(customer, 10_000_000 / customer) }

  expect map.threshold == 72_993_441_015_357
  sum = map.estimate_sum((_, spent) => spent)
  expect sum.value.to_fixed(2) == "115248223.68"
  expect sum.standard_error is some(error) and error.to_fixed(2) == "6427961.57"
}
