// Combines two maps into a new one, which stands for the same combination of their populations.
// It has the first map's capacity, and covers only the keys that both maps cover.

part of samplemap

// Maps with different seeds keep unrelated keys, so they can't be combined. This doesn't hold the
// seeds, since they may be secret and failures get logged.
pub data SeedMismatch {}

SeedMismatch is Shown {
  fn text(self) -> LogLine { "the maps have different seeds" }
}

// Returns the keys of either map. `combine` gives the value of a key that's in both. If they don't
// all fit, the threshold drops further, as it does when a map fills.
pub fn SampleMap.merge<K, V: Owned + Copy>(
  self,
  other: SampleMap<K, V>,
  combine: fn(V, V) -> V,
) -> SampleMap<K, V> fails SeedMismatch {
  threshold = @shared_threshold(other)
  var entries = @paired(other, threshold, (ours, theirs) => {
    if theirs is some(value) { some(combine(ours, value)) } else { some(ours) }
  })

  for key, value in other.entries {
    if hash_of(key, @seed) < threshold and not @entries.has(key) { entries[key] = value }
  }

  fitted(entries, @capacity, @seed, threshold)
}

// Returns the keys that are in both maps, each with its two values.
pub fn SampleMap.join<K, V: Owned + Copy, W: Owned + Copy>(
  self,
  other: SampleMap<K, W>,
) -> SampleMap<K, (V, W)> fails SeedMismatch {
  threshold = @shared_threshold(other)
  entries = @paired(other, threshold, (ours, theirs) => some((ours, copy try theirs)))
  fitted(entries, @capacity, @seed, threshold)
}

// Returns this map's keys, each with its value in both maps. A none means that the other
// population really lacks the key.
pub fn SampleMap.left_join<K, V: Owned + Copy, W: Owned + Copy>(
  self,
  other: SampleMap<K, W>,
) -> SampleMap<K, (V, W?)> fails SeedMismatch {
  threshold = @shared_threshold(other)
  entries: Map<K, (V, W?)> = @paired(other, threshold, (ours, theirs) => some((ours, theirs)))
  fitted(entries, @capacity, @seed, threshold)
}

// Returns this map's keys that the other population lacks, with their values.
pub fn SampleMap.subtract<K, V: Owned + Copy, W: Owned>(
  self,
  other: SampleMap<K, W>,
) -> SampleMap<K, V> fails SeedMismatch {
  threshold = @shared_threshold(other)
  entries =
    @paired(other, threshold, (ours, theirs) => if theirs is none { some(ours) } else { none })
  fitted(entries, @capacity, @seed, threshold)
}

fn SampleMap.shared_threshold<K, V, W: Owned>(self, other: SampleMap<K, W>) -> Threshold
    fails SeedMismatch {
  if @seed != other.seed { fail SeedMismatch {} }
  min(@threshold, other.threshold)
}

// Calls `pair` with the two values of each of this map's keys that's under the threshold, and
// keeps its results.
fn SampleMap.paired<K, V, W: Owned, R: Owned>(
  self,
  other: SampleMap<K, W>,
  threshold: Threshold,
  pair: fn(V, read W?) -> R?,
) -> Map<K, R> {
  var entries = Map<K, R>()
  for key, value in @entries {
    if hash_of(key, @seed) < threshold and pair(value, other.entries.get(key)) is some(both) {
      entries[key] = both
    }
  }

  entries
}

// Makes a map of entries that are all under the threshold, and evicts any that don't fit.
fn fitted<K: Key + Copy + Owned + SampleKey, V: Owned>(
  take entries: Map<K, V>,
  capacity: Capacity,
  seed: u64,
  threshold: Threshold,
) -> SampleMap<K, V> {
  proved require all_under(entries, seed, threshold)

  queue = queue_of(entries, seed)
  var map = SampleMap { capacity, seed, threshold, entries, queue }
  evict(edit map.entries, edit map.queue, edit map.threshold, capacity, proof_only(seed))
  map
}
