import sim
import ../samplemap { SampleMap }

type Counts = SampleMap<Int, Int>

// Offers each id under `size` to a new map.
fn counted(size: Int, capacity: Int, seed: u64 = 7) -> Counts {
  var map = Counts.new(capacity, seed)
  for id in 0..size { map.put(id, 1) }
  map
}

// A copy of a map gets a hash table as large as the original's, spare room included.
fn bytes_to_copy(map: Counts) -> Int {
  var copies = List<Counts>()
  copies.reserve(1)
  sim.bytes_allocated(() => copies.push(map))
}

test "a small map is still small after a large one is merged into it" {
  merged = Counts.new(10, 7).merge(counted(20_000, 20_000), (x, y) => x + y)
  direct = counted(20_000, 10)
  expect merged.entries == direct.entries
  expect bytes_to_copy(merged) <= 2 * bytes_to_copy(direct)
}
