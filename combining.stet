// Combines two maps into a new one, which stands for the same combination of their populations.
// It has the first map's capacity, and covers only the keys that both maps cover.

part of samplemap

// Maps with different seeds keep unrelated keys, so they can't be combined. This doesn't hold the
// seeds, since they may be secret and failures get logged.
pub data SeedMismatch {}

SeedMismatch is Shown {
  fn text(self) -> LogLine { "the maps have different seeds" }
}

// Returns the keys of either map. `combine` gives the value of a key that's in both. If they don't
// all fit, the threshold drops further, as it does when a map fills.
pub fn SampleMap.merge<K, V: Owned + Copy>(
  self,
  other: SampleMap<K, V>,
  combine: fn(V, V) -> V,
) -> SampleMap<K, V> fails SeedMismatch {
  claim fails == (@seed != other.seed)
  claim if succeeds { result.seed == @seed and result.capacity == @capacity }
  claim if succeeds { result.threshold <= min(@threshold, other.threshold) }

  // The threshold only drops further if the keys wouldn't have fitted under any higher one.
  claim if succeeds and result.threshold < min(@threshold, other.threshold) {
    count_of_union(@entries, other.entries, @seed, result.threshold) > @capacity
  }

  claim if succeeds {
    every key: K {
      if result.covers(key) {
        if @entries.get(key) is some(ours) and other.entries.get(key) is some(theirs) {
          identical(result.entries.get(key), some(combine(ours, theirs)))
        } else {
          identical(result.entries.get(key), @entries.get(key) else other.entries.get(key))
        }
      }
    }
  }

  threshold = @shared_threshold(other)
  var entries = @paired(other, threshold, (ours, theirs) => {
    if theirs is some(value) { some(combine(ours, value)) } else { some(ours) }
  })

  add_missing(edit entries, other, threshold)
  prove every limit: Hash {
    count_up_to(entries, @seed, limit) <= count_of_union(@entries, other.entries, @seed, limit)
  } by {
    union_has_no_fewer(entries, @entries, other.entries, @seed, limit)
  }

  fitted(entries, @capacity, @seed, threshold)
}

// Returns the keys that are in both maps, each with its two values.
pub fn SampleMap.join<K, V: Owned + Copy, W: Owned + Copy>(
  self,
  other: SampleMap<K, W>,
) -> SampleMap<K, (V, W)> fails SeedMismatch {
  claim fails == (@seed != other.seed)
  claim if succeeds { result.is_narrowed_from(self, other) }
  claim if succeeds {
    every key: K {
      result.entries.has(key) == (@entries.has(key) and other.entries.has(key))
    }
  }

  claim if succeeds {
    every key, both in result.entries {
      identical(@entries.get(key), some(both.0)) and identical(other.entries.get(key), some(both.1))
    }
  }

  threshold = @shared_threshold(other)
  entries = @paired(other, threshold, (ours, theirs) => some((ours, copy try theirs)))
  fitted(entries, @capacity, @seed, threshold)
}

// Returns this map's keys, each with its value in both maps. A none means that the other
// population really lacks the key.
pub fn SampleMap.left_join<K, V: Owned + Copy, W: Owned + Copy>(
  self,
  other: SampleMap<K, W>,
) -> SampleMap<K, (V, W?)> fails SeedMismatch {
  claim fails == (@seed != other.seed)
  claim if succeeds { result.is_narrowed_from(self, other) }
  claim if succeeds {
    every key: K {
      result.entries.has(key) == (@entries.has(key) and other.covers(key))
    }
  }

  claim if succeeds {
    every key, both in result.entries {
      identical(@entries.get(key), some(both.0)) and identical(other.entries.get(key), both.1)
    }
  }

  threshold = @shared_threshold(other)
  entries: Map<K, (V, W?)> = @paired(other, threshold, (ours, theirs) => some((ours, theirs)))
  fitted(entries, @capacity, @seed, threshold)
}

// Returns this map's keys that the other population lacks, with their values.
pub fn SampleMap.subtract<K, V: Owned + Copy, W: Owned>(
  self,
  other: SampleMap<K, W>,
) -> SampleMap<K, V> fails SeedMismatch {
  claim fails == (@seed != other.seed)
  claim if succeeds { result.is_narrowed_from(self, other) }
  claim if succeeds {
    every key: K {
      identical(
        result.entries.get(key),
        if other.get(key) is :absent { @entries.get(key) } else { none },
      )
    }
  }

  threshold = @shared_threshold(other)
  entries =
    @paired(other, threshold, (ours, theirs) => if theirs is none { some(ours) } else { none })
  fitted(entries, @capacity, @seed, threshold)
}

fn SampleMap.shared_threshold<K, V, W: Owned>(self, other: SampleMap<K, W>) -> Threshold
    fails SeedMismatch {
  if @seed != other.seed { fail SeedMismatch {} }
  min(@threshold, other.threshold)
}

// Calls `pair` with the two values of each of this map's keys that's under the threshold, and
// keeps its results.
fn SampleMap.paired<K, V, W: Owned, R: Owned>(
  self,
  other: SampleMap<K, W>,
  threshold: Threshold,
  pair: fn(V, read W?) -> R?,
) -> Map<K, R> {
  claim result.size <= @entries.size
  claim every key: K {
    if @entries.get(key) is some(value) and hash_of(key, @seed) < threshold {
      identical(result.get(key), pair(value, other.entries.get(key)))
    } else {
      not result.has(key)
    }
  }

  var entries = Map<K, R>()
  for key, value in @entries {
    if hash_of(key, @seed) < threshold and pair(value, other.entries.get(key)) is some(both) {
      entries[key] = both
    }
  }

  entries
}

// Adds the other map's keys that are under the threshold and aren't there yet.
fn add_missing<K: Key + Copy + Owned + SampleKey, V: Owned + Copy>(
  edit entries: Map<K, V>,
  other: SampleMap<K, V>,
  threshold: Threshold,
) {
  claim every key: K {
    if (old entries).has(key) or hash_of(key, other.seed) >= threshold {
      identical(entries.get(key), (old entries).get(key))
    } else {
      identical(entries.get(key), other.entries.get(key))
    }
  }

  for key, value in other.entries {
    if hash_of(key, other.seed) < threshold and not entries.has(key) { entries[key] = value }
  }
}

// Makes a map of entries that are all under the threshold, and evicts any that don't fit.
fn fitted<K: Key + Copy + Owned + SampleKey, V: Owned>(
  take entries: Map<K, V>,
  capacity: Capacity,
  seed: u64,
  threshold: Threshold,
) -> SampleMap<K, V> {
  proved require all_under(entries, seed, threshold)
  claim result.capacity == capacity and result.seed == seed and result.threshold <= threshold
  claim result.queue.size <= result.entries.size
  claim if old entries.size <= capacity { result.threshold == threshold }
  claim result.threshold == threshold or count_up_to(old entries, seed, result.threshold) > capacity
  claim every key: K {
    if result.covers(key) { identical(result.entries.get(key), (old entries).get(key)) }
  }

  queue = queue_of(entries, seed)
  var map = SampleMap { capacity, seed, threshold, entries, queue }
  evict(edit map.entries, edit map.queue, edit map.threshold, capacity, proof_only(seed))
  map
}

// Whether this map has the first one's seed and capacity, and the lower of the two thresholds.
pub spec fn SampleMap.is_narrowed_from<K, V, A: Owned, B: Owned>(
  self,
  first: SampleMap<K, A>,
  second: SampleMap<K, B>,
) -> Bool {
  @seed == first.seed
    and @capacity == first.capacity
    and @threshold == min(first.threshold, second.threshold)
}

// How many different keys the two maps have with a hash up to the limit.
spec fn count_of_union<K: Key + SampleKey, V>(
  first: Map<K, V>,
  second: Map<K, V>,
  seed: u64,
  limit: Int,
) -> Int {
  count_up_to(first, seed, limit)
    + second.count((key, _) => hash_of(key, seed) <= limit and not first.has(key))
}
