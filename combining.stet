// Combines two maps into a new one, which stands for the same combination of their populations.
// It has the first map's capacity, and names the keys that both maps name. Every other key is
// ordinary there, so it covers only keys that both maps cover.

part of samplemap

// Maps with different seeds keep unrelated keys, so they can't be combined. This doesn't hold the
// seeds, since they may be secret and failures get logged.
pub data SeedMismatch {}

SeedMismatch is Shown {
  fn text(self) -> LogLine { "the maps have different seeds" }
}

// Returns the keys of either map. `combine` gives the value of a key that's in both. If the
// ordinary keys don't all fit, the threshold drops further, as it does when a map fills. It visits
// every key of both maps, so collect many maps by merging them in pairs, and not in turn.
pub fn SampleMap.merge<K, V: Owned + Copy>(
  self,
  other: SampleMap<K, V>,
  combine: fn(V, V) -> V,
) -> SampleMap<K, V> fails SeedMismatch {
  spec are_valid = @is_valid() and other.is_valid()
  claim fails == (@seed != other.seed)
  claim if succeeds and are_valid { result.is_valid() }
  claim if succeeds { result.seed == @seed and result.capacity == @capacity }
  claim if succeeds { result.names_what_both_name(self, other) }
  claim if succeeds and are_valid { result.threshold <= min(@threshold, other.threshold) }
  claim if succeeds and are_valid { result.leftovers() <= 0 }

  // The threshold only drops further if the keys wouldn't have fitted under any higher one.
  claim if succeeds and are_valid and result.threshold < min(@threshold, other.threshold) {
    count_of_union(@entries, other.entries, result.names, @seed, result.threshold)
      > @capacity - result.names.size
  }

  claim if succeeds and are_valid {
    every key: K {
      if result.covers(key) {
        if @entries.get(key) is some(ours) and other.entries.get(key) is some(theirs) {
          identical(result.entries.get(key), some(combine(ours, theirs)))
        } else {
          identical(result.entries.get(key), @entries.get(key) else other.entries.get(key))
        }
      }
    }
  }

  threshold = @shared_threshold(other)
  var merged = @paired(other, threshold, (ours, theirs) => {
    if theirs is some(value) { some(combine(ours, value)) } else { some(ours) }
  })

  // The other map may be far larger, so its keys come in one at a time, as they would by `put`.
  spec own = merged.entries
  spec names = merged.names
  for key, value in other.entries {
    invariant merged.seed == @seed and merged.capacity == @capacity
    invariant identical(merged.names, names)
    invariant if are_valid {
      merged.is_valid() and merged.threshold <= threshold and merged.leftovers() <= 0
    }

    invariant if are_valid {
      every kept, _ in merged.entries { @entries.has(kept) or other.entries.has(kept) }
    }

    invariant if are_valid and merged.threshold != threshold {
      count_of_union(@entries, other.entries, names, @seed, merged.threshold)
        > @capacity - names.size
    }

    invariant if are_valid {
      every id: K {
        if merged.covers(id) {
          if own.has(id) or _rest.has(id) {
            identical(merged.entries.get(id), own.get(id))
          } else {
            identical(merged.entries.get(id), other.entries.get(id))
          }
        }
      }
    }

    hash = hash_of(key, @seed)
    if is_covered(key, hash, merged.names, merged.threshold) and not merged.entries.has(key) {
      spec before = merged
      _ = merged.admit(key, hash, value)
      proof if are_valid and merged.threshold != before.threshold {
        union_has_more(before.entries, key, @entries, other.entries, names, @seed, merged.threshold)
      }
    }
  }

  merged
}

// Returns the keys that are in both maps, each with its two values.
pub fn SampleMap.join<K, V: Owned + Copy, W: Owned + Copy>(
  self,
  other: SampleMap<K, W>,
) -> SampleMap<K, (V, W)> fails SeedMismatch {
  claim fails == (@seed != other.seed)
  claim if succeeds and @is_valid() { result.is_valid() }
  claim if succeeds { result.is_narrowed_from(self, other) }
  claim if succeeds {
    every key: K {
      result.entries.has(key)
        == (result.covers(key) and @entries.has(key) and other.entries.has(key))
    }
  }

  claim if succeeds {
    every key, both in result.entries {
      identical(@entries.get(key), some(both.0)) and identical(other.entries.get(key), some(both.1))
    }
  }

  threshold = @shared_threshold(other)
  @paired(other, threshold, (ours, theirs) => some((ours, copy try theirs)))
}

// Returns this map's keys, each with its value in both maps. A none means that the other
// population really lacks the key.
pub fn SampleMap.left_join<K, V: Owned + Copy, W: Owned + Copy>(
  self,
  other: SampleMap<K, W>,
) -> SampleMap<K, (V, W?)> fails SeedMismatch {
  claim fails == (@seed != other.seed)
  claim if succeeds and @is_valid() { result.is_valid() }
  claim if succeeds { result.is_narrowed_from(self, other) }
  claim if succeeds {
    every key: K {
      result.entries.has(key) == (result.covers(key) and @entries.has(key))
    }
  }

  claim if succeeds {
    every key, both in result.entries {
      identical(@entries.get(key), some(both.0)) and identical(other.entries.get(key), both.1)
    }
  }

  threshold = @shared_threshold(other)
  @paired(other, threshold, (ours, theirs) => some((ours, theirs)))
}

// Returns this map's keys that the other population lacks, with their values.
pub fn SampleMap.subtract<K, V: Owned + Copy, W: Owned>(
  self,
  other: SampleMap<K, W>,
) -> SampleMap<K, V> fails SeedMismatch {
  claim fails == (@seed != other.seed)
  claim if succeeds and @is_valid() { result.is_valid() }
  claim if succeeds { result.is_narrowed_from(self, other) }
  claim if succeeds {
    every key: K {
      identical(
        result.entries.get(key),
        if result.covers(key) and other.get(key) is :absent { @entries.get(key) } else { none },
      )
    }
  }

  threshold = @shared_threshold(other)
  @paired(other, threshold, (ours, theirs) => if theirs is none { some(ours) } else { none })
}

fn SampleMap.shared_threshold<K, V, W: Owned>(self, other: SampleMap<K, W>) -> Threshold
    fails SeedMismatch {
  if @seed != other.seed { fail SeedMismatch {} }
  min(@threshold, other.threshold)
}

// Calls `pair` with the two values of each of this map's keys that both maps name, or that's under
// the threshold, and makes a map of its results. Those always fit, since a key that's no longer
// named brings its reserved place with it.
fn SampleMap.paired<K, V, W: Owned, R: Owned>(
  self,
  other: SampleMap<K, W>,
  threshold: Threshold,
  pair: fn(V, read W?) -> R?,
) -> SampleMap<K, R> {
  claim result.capacity == @capacity and result.seed == @seed and result.threshold == threshold
  claim if @is_valid() { result.is_valid() }
  claim result.names_what_both_name(self, other) and result.leftovers() <= 0
  claim every key: K {
    if @entries.get(key) is some(value) and result.covers(key) {
      identical(result.entries.get(key), pair(value, other.entries.get(key)))
    } else {
      not result.entries.has(key)
    }
  }

  names = @names.intersection(other.names)
  var entries = Map<K, R>()
  for key, value in @entries {
    invariant every id: K {
      if @entries.get(id) is some(ours)
          and not _rest.has(id)
          and (names.has(id) or hash_of(id, @seed) < threshold) {
        identical(entries.get(id), pair(ours, other.entries.get(id)))
      } else {
        not entries.has(id)
      }
    }

    if is_covered(key, hash_of(key, @seed), names, threshold)
        and pair(value, other.entries.get(key)) is some(both) {
      entries[key] = both
    }
  }

  proof if @is_valid() {
    fits_with_fewer_names(entries, names, @entries, @names, @capacity)
  }

  map_of(entries, names, @capacity, @seed, threshold)
}

// Whether this map has the first one's seed and capacity, the lower of the two thresholds, and the
// names that both have.
pub spec fn SampleMap.is_narrowed_from<K, V, A: Owned, B: Owned>(
  self,
  first: SampleMap<K, A>,
  second: SampleMap<K, B>,
) -> Bool {
  @seed == first.seed
    and @capacity == first.capacity
    and @threshold == min(first.threshold, second.threshold)
    and @names_what_both_name(first, second)
}

pub spec fn SampleMap.names_what_both_name<K, V, A: Owned, B: Owned>(
  self,
  first: SampleMap<K, A>,
  second: SampleMap<K, B>,
) -> Bool {
  every key: K {
    @names.has(key) == (first.names.has(key) and second.names.has(key))
  }
}

// How many different ordinary keys the two maps have with a hash up to the limit.
spec fn count_of_union<K: Key + SampleKey, V>(
  first: Map<K, V>,
  second: Map<K, V>,
  names: Set<K>,
  seed: u64,
  limit: Int,
) -> Int {
  count_up_to(first, names, seed, limit) + second.count(
    (key, _) => not names.has(key) and hash_of(key, seed) <= limit and not first.has(key)
  )
}
