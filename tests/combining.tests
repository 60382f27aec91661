import ../samplemap { SampleMap, SeedMismatch }
import ./helpers { spending }

test "different seeds are refused, even for empty maps" {
  size = each(0, 100)
  a = spending(0, size, 10, seed: 1)
  b = spending(0, size, 10, seed: 2)
  expect a.merge(b, (x, y) => x + y) fails SeedMismatch {}
  expect a.join(b) fails SeedMismatch {}
  expect a.left_join(b) fails SeedMismatch {}
  expect a.subtract(b) fails SeedMismatch {}
}

test "a refusal says why, and doesn't name the seeds" {
  _ = spending(0, 5, 10, seed: 1).join(spending(0, 5, 10, seed: 2)) catch e {
    expect "{e}" == "the maps have different seeds"
    return
  }

  panic("the join should have failed")
}

test "merged shards are the map that would have seen every event" {
  var whole = SampleMap<Int, Int>.new(50, 7)
  var shards = List.filled(3, SampleMap<Int, Int>.new(50, 7))
  for event in 0..6000 {
    id = event * event % 2003
    whole.update(id, 0, (edit total) => { total += event })
    shards[event % 3].update(id, 0, (edit total) => { total += event })
  }

  var merged = SampleMap<Int, Int>.new(50, 7)
  for shard in shards { merged = merged.merge(shard, (x, y) => x + y) }
  expect merged.entries == whole.entries and merged.threshold == whole.threshold
}

test "a merge with room uses exactly the lowest threshold" {
  a = spending(0, 1000, 20)
  b = spending(1000, 1500, 20)
  merged = SampleMap<Int, Int>.new(40, 7).merge(a, (x, y) => x + y).merge(b, (x, y) => x + y)
  expect merged.threshold == min(a.threshold, b.threshold) and merged.entries.size > 20
}

test "a key that the other map evicted isn't reported as missing from it" {
  all = spending(0, 100, 100)
  few = spending(0, 100, 5)
  expect all.subtract(few).entries.is_empty()
  expect all.left_join(few).entries.all((id, pair) => pair.1 == id % 10)
  expect all.join(few).entries.size == 5
}

test "maps with different types of value can be joined" {
  var plans = SampleMap<Text, Text>.new(10, 7), spend = SampleMap<Text, Int>.new(10, 7)
  plans.put("ann", "team")
  plans.put("bo", "free")
  spend.put("ann", 500)
  expect plans.join(spend).entries.entry_list().map(entry => entry.value) == [("team", 500)]
  expect plans.subtract(spend).entries.keys() == ["bo"]
}
