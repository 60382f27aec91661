// Names that are added to a running map. helpers.tests gives the order of the keys' hashes.
import bytes
import json
import ../samplemap { AlreadySampling, TooManyNames }
import ./helpers {
  Amounts, count_text, hash_of_2, hash_of_3, hash_of_7, kept_keys, map_with, put_each, total_text,
}

// Names the kept key 6, and then overflows.
fn named_then_overflowed() -> Amounts {
  var map = map_with(5, names: [], keys: [2, 6, 7])
  map.add_name(6)
  expect map.names == Set.of([6]) and map.get(6) is :kept(70) and map.rate() == 1.0
  put_each(edit map, [0, 1, 3, 4, 5, 8, 9])
  map
}

// Has no names and no room to spare, but has evicted nothing.
fn just_full() -> Amounts { map_with(3, names: [], keys: [0, 2, 7]) }

test "a kept key that's named keeps its value, and is never evicted" {
  map = named_then_overflowed()
  expect kept_keys(map) == [0, 6, 7, 8, 9]
    and map.threshold == hash_of_3
    and map.get(6) is :kept(70)
}

test "naming a key again changes nothing, at any rate" {
  var map = named_then_overflowed()
  map.add_name(6)
  expect json.encode(map) == json.encode(named_then_overflowed())
}

test "an added name stands for itself alone in a count and a sum" {
  map = named_then_overflowed()
  expect count_text(map.estimate_size(), 5) == "7.71895, from 5.00000 to 15.56601"
  expect total_text(map.estimate_sum((_, value) => value), 5)
    == "540.32627 with an error of 167.59402"
}

test "an added name is sent as any other is" {
  map = named_then_overflowed()
  expect json.encode(map).contains(`"capacity":{"total":5,"names":[6]}`)
  for received in [
    json.try_decode<Amounts>(json.encode(map)),
    bytes.try_decode<Amounts>(bytes.encode(map)),
  ] {
    expect received is some(copied)
      and copied.names == Set.of([6])
      and copied.entries == map.entries
      and copied.threshold == hash_of_3
  }
}

test "a join keeps an added name that the other map has too" {
  joined = named_then_overflowed().join(map_with(8, names: [2, 6], keys: [2, 3, 6, 9]))
  expect joined.names == Set.of([6]) and kept_keys(joined) == [6, 9]
  expect joined.threshold == hash_of_3
}

test "a kept key takes its own place along, and earlier copies and combinations don't change" {
  original = just_full()
  var map = copy original
  joined = map.join(map)
  map.add_name(2)
  expect kept_keys(map) == [0, 2, 7] and map.rate() == 1.0
  map.put(9, 1)
  expect kept_keys(map) == [0, 2, 9] and map.threshold == hash_of_7
  expect map.capacity == 3 and map.seed == 7
  expect original.names.is_empty() and kept_keys(original) == [0, 2, 7]
  expect joined.names.is_empty() and kept_keys(joined) == [0, 2, 7]
}

test "an absent key stays absent, and its place evicts the largest hash" {
  var map = just_full()
  map.add_name(6)
  expect kept_keys(map) == [0, 7] and map.get(2) is :outside and map.threshold == hash_of_2
  expect map.get(6) is :absent and map.put(6, 1)
  expect kept_keys(map) == [0, 6, 7] and map.threshold == hash_of_2
}

test "a map that was read from a message takes names as its writer would" {
  var map = json.decode<Amounts>(
    `{"capacity":3,"seed":7,"threshold":9007199254740992,"entries":[[0,10],[2,30],[7,80]]}`
  )

  map.add_name(2)
  expect kept_keys(map) == [0, 2, 7] and map.rate() == 1.0
  map.add_name(6)
  expect map.get(7) is :outside and map.threshold == hash_of_7
  expect map.add_name(9) fails TooManyNames {}
  expect map.entries == Map.of_pairs([(0, 10), (2, 30)])
  expect count_text(map.estimate_size(), 5) == "4.24985, from 2.00000 to 20.47293"
}

test "a key that's removed before it's named, and then set, isn't evicted" {
  var map = just_full()
  map.remove(2)
  map.add_name(2)
  expect map.get(2) is :absent and map.rate() == 1.0
  put_each(edit map, [2, 9])
  expect kept_keys(map) == [0, 2, 9] and map.threshold == hash_of_7
}

test "a new name has to leave a place for an ordinary key" {
  var map = map_with(2, names: [6], keys: [0])
  expect map.add_name(each(0, 9)) fails TooManyNames {}
  expect map.names == Set.of([6]) and kept_keys(map) == [0] and map.rate() == 1.0
  map.add_name(6)
  expect json.encode(map) == json.encode(map_with(2, names: [6], keys: [0]))
}

test "a map with a rate under 1 refuses a new name, whether it's kept, absent or outside" {
  var map = named_then_overflowed()
  expect map.get(0) is :kept(_) and map.get(10) is :absent and map.get(2) is :outside
  expect map.add_name(each(0, 10, 2)) fails AlreadySampling {}
  expect json.encode(map) == json.encode(named_then_overflowed())
  expect "{AlreadySampling {}}" == "the map's rate is under 1, so it's too late to name a key"
}

test "a map with no place to spare says so, at any rate" {
  var map = map_with(1, names: [], keys: [0, 2])
  expect map.add_name(each(0, 2)) fails TooManyNames {}
}

test "naming the large accounts early gives the sum that naming them at the start does" {
  var map = Amounts.new(1000, 7)
  for customer in 1..=500 { map.put(customer, 10_000_000 / customer) }
  for customer in 1..=200 { map.add_name(customer) }
  for customer in 501..=100_000 { map.put(customer, 10_000_000 / customer) }

  expect map.threshold == 72_993_441_015_357
  expect total_text(map.estimate_sum((_, spent) => spent), 2)
    == "115248223.68 with an error of 6427961.57"
}
