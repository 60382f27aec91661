// The ids under count, in the order of their hashes with seed 7.
fn ids_by_hash(count: Size) -> List<Int> {
  List.filled_by(count, id => id).sorted_by(id => hash_of(id, 7))
}

test "a map with room is an ordinary map" {
  var visits = SampleMap<Text, Int>.new(2, 7)
  for name in ["ann", "bo", "ann"] {
    visits.update(name, 0, (edit count) => { count += 1 })
  }

  expect visits.get("ann") is :kept(2) and visits.get("bo") is :kept(1)
  expect visits.get("cy") is :absent
  expect visits.put("ann", 9) and visits.get("ann") is :kept(9)
  expect visits.threshold == 1 << 53
}

test "a full map evicts its largest hash, and never takes that key back" {
  [low, unseen, middle, high] = ids_by_hash(4) else panic("there are four")
  var map = SampleMap<Int, Text>.new(2, 7)
  expect map.put(high, "high") and map.put(middle, "middle") and map.put(low, "low")
  expect map.threshold == hash_of(high, 7)
  expect map.get(low) is :kept("low") and map.get(unseen) is :absent and map.get(high) is :outside
  expect not map.put(high, "again")
  expect not map.update(high, "", (edit _) => panic("an outside key isn't updated"))
}

test "a new key with the largest hash is the one that's turned away" {
  [low, high] = ids_by_hash(2) else panic("there are two")
  var map = SampleMap<Int, Int>.new(1, 7)
  map.put(low, 1)
  expect not map.update(high, 0, (edit _) => panic("an evicted key isn't updated"))
  expect map.entries.keys() == [low] and map.get(high) is :outside
}

test "the same keys are kept whatever order they arrive in" {
  var forward = SampleMap<Int, Int>.new(100, 7), backward = SampleMap<Int, Int>.new(100, 7)
  for id in 0..5000 { forward.put(id, id) }
  for id in reverse 0..5000 { backward.put(id, id) }
  expect forward.entries == backward.entries and forward.threshold == backward.threshold
  expect Set.of(forward.entries.keys()) == Set.of(ids_by_hash(5000)[..100])
}

test "a huge capacity takes no memory until it's used" {
  var map = SampleMap<Int, Int>.new(Int.max_value(), 7)
  expect map.put(1, 1)
}

test "removals don't let an evicted key back in" {
  [low, middle, high] = ids_by_hash(3) else panic("there are three")
  var map = SampleMap<Int, Int>.new(2, 7)
  for id in [low, middle, high] { map.put(id, 1) }
  expect map.remove(low) is :kept(1) and map.remove(low) is :absent and map.remove(high) is :outside
  map.retain((_, _) => false)
  expect map.entries.is_empty() and map.threshold == hash_of(high, 7)
  expect not map.put(high, 2) and map.put(low, 2)
}

test "a removed key doesn't set the threshold" {
  [a, b, c, d, removed] = ids_by_hash(5) else panic("there are five")
  var map = SampleMap<Int, Int>.new(3, 7)
  for id in [removed, c, d] { map.put(id, 1) }
  map.remove(removed)
  map.put(a, 1)
  expect map.get(removed) is :absent
  map.put(b, 1)
  expect map.threshold == hash_of(d, 7) and Set.of(map.entries.keys()) == Set.of([a, b, c])
}

test "a steady turnover of keys needs no more memory" {
  var map = SampleMap<Int, Int>.new(10, 7)
  for id in 0..5000 {
    map.put(id, 1)
    map.remove(id - 9)
    expect map.queue.size <= 20
  }

  expect map.threshold == 1 << 53
}

test "removed keys are forgotten, whichever call removes them and however large the capacity" {
  uses_retain = each(true, false)
  var map = SampleMap<Int, Int>.new(each(10, 1_000_000), 7)
  for id in 0..5000 {
    map.put(id, 1)
    if uses_retain { map.retain((key, _) => key > id - 9) } else { map.remove(id - 9) }
    expect map.queue.size <= 20
  }
}

test "changing a kept key needs no more memory" {
  var map = SampleMap<Int, Int>.new(10, 7)
  for _ in 0..100 {
    map.put(1, 1)
    map.update(2, 0, (edit count) => { count += 1 })
  }

  expect map.queue.size == 2
}

// Rebuilding it on each removal would give the same answers, in quadratic time.
test "emptying a map rebuilds its queue with fewer keys in all than it had" {
  var map = SampleMap<Int, Int>.new(1000, 7), rebuilt = 0
  for id in 0..1000 { map.put(id, 1) }
  for id in 0..1000 {
    before = map.queue.size
    map.remove(id)
    if map.queue.size != before { rebuilt += map.queue.size }
  }

  expect rebuilt < 1000 and map.queue.is_empty()
}

// A rebuild visits every entry, so one for each removal would take 100,000 steps.
test "a turnover of ordinary keys seldom rebuilds the queue of a map with many names" {
  names = List.filled_by(100_000, i => -1 - i)
  var map = SampleMap<Int, Int>.with_names(100_002, 7, names), rebuilds = 0
  for name in names { map.put(name, 1) }
  expect map.queue.is_empty()
  for id in 0..250_000 {
    map.put(id, 1)
    before = map.queue.size
    map.remove(id - 1)
    rebuilds += Int(map.queue.size != before)
    expect rebuilds <= 2 and map.queue.size - 1 <= map.capacity
  }

  expect map.threshold == 1 << 53
}

// A rebuild for each name would give the same answers, in quadratic time.
test "naming keys seldom rebuilds the queue, whether they're kept or were removed" {
  are_removed = each(true, false)
  var map = SampleMap<Int, Int>.new(1001, 7), rebuilt = 0
  for id in 0..1000 { map.put(id, 1) }
  for id in 0..1000 {
    before = map.queue.size
    if are_removed { map.remove(id) }
    map.add_name(id)
    if map.queue.size != before { rebuilt += map.entries.size }
  }

  expect rebuilt < 1000 and map.names.size == 1000
}

test "naming keys after removals doesn't let the queue's leftovers pile up" {
  var map = SampleMap<Int, Int>.new(10, 7)
  for id in 0..10 { map.put(id, 1) }
  for id in 0..9 {
    map.remove(id)
    map.put(id, 1)
  }

  for id in 0..9 {
    map.add_name(id)
    expect map.queue.size - (9 - id) <= map.capacity
  }
}
