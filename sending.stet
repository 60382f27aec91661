// Lets json and bytes write and read a map, so that services can send maps to each other.

part of samplemap

import bytes { Bytes }
import json { Json }

// What a format writes for a map. Other builds read this, so its fields can't be renamed.
pub data Snapshot<K: Key, V> {
  capacity: Capacity,
  seed: u64,
  threshold: Threshold,
  entries: Map<K, V>,
}

pub Snapshot<K: Key + Json, V: Json> is Json
pub Snapshot<K: Key + Bytes<For>, V: Bytes<For>> is Bytes

pub SampleMap<K, V: Owned + Copy> is StandIn {
  fn stand_in(self) -> Snapshot<K, V> {
    Snapshot { capacity: @capacity, seed: @seed, threshold: @threshold, entries: @entries }
  }

  rejection = "must have no more keys than its capacity, and only keys under its threshold"

  fn from_stand_in(take snapshot: Snapshot<K, V>) -> SampleMap<K, V>? { restored(snapshot) }
}

// A key above the threshold means that the data is damaged, or that its writer hashes keys in
// another way. Dropping just that key would leave a map that calls other keys absent by mistake.
fn restored<K: Key + Copy + Owned + SampleKey, V: Owned>(
  take snapshot: Snapshot<K, V>,
) -> SampleMap<K, V>? {
  spec saved = old snapshot
  claim (result is not none)
    == (saved.entries.size <= saved.capacity
      and all_under(saved.entries, Set(), saved.seed, saved.threshold))
  claim if result is some(map) {
    map.capacity == saved.capacity
      and map.seed == saved.seed
      and map.threshold == saved.threshold
      and every key: K { identical(map.entries.get(key), saved.entries.get(key)) }
  }

  Snapshot { capacity, seed, threshold, entries } = take snapshot
  if entries.size > capacity or entries.any((key, _) => hash_of(key, seed) >= threshold) {
    return none
  }

  map_of(entries, Set(), capacity, seed, threshold)
}
