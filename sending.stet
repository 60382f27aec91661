// Lets json and bytes write and read a map, so that services can send maps to each other. A
// map is written as a Snapshot, which `restored` checks before it becomes a map again.
//
// Take care when you edit this code. A project that saves a map keeps a copy of all that reads or
// writes one, and Stet compares each new version with it. The copy has this file,
// capacity_formats.stet, hashing.stet, SampleMap's fields and their types, `map_of`, `queue_of`,
// `leaves_before`, `is_covered`, `is_named` and `count_named`.
// - Comments, claims and moves between this module's parts cost a user nothing.
// - A new name, even for a local or a private function, stops their release until they run
//   `stet accept` again.
// - Any other edit, even swapping the sides of a comparison, can make them confirm with
//   `saved:same`, which a store can't be rolled back over.
// So explain that code, and don't reshape it. test/upgrade.sh fails if an edit would cost either.

part of samplemap

import bytes { Bytes }
import json { Json }

// What a format writes for a map. Other builds read this, so its fields can't be renamed.
//
// Users have no need of this type, Places or Reserved. They're public so that the tests in tests/
// can build any message, and they have to stay so, since `pub` is a part of a user's copy too.
pub data Snapshot<K: Key, V> {
  capacity: Places<K>,
  seed: u64,
  threshold: Threshold,
  entries: Map<K, V>,
}

pub Snapshot<K: Key + Json, V: Json> is Json
pub Snapshot<K: Key + Bytes<For>, V: Bytes<For>> is Bytes

// All of a map's places, and not just the ordinary ones: its capacity, with its names if it has
// any. The names are written here, where a release from before there were names expects a number,
// and so refuses the message. In JSON, it would skip a new field. capacity_formats.stet writes and
// reads this.
pub type Places<K: Key> = plain(Capacity) | reserved(Reserved<K>)

// A map's whole capacity, and the names that each reserve a place in it.
pub data Reserved<K: Key> { total: Capacity, names: Set<K> }

pub SampleMap<K, V: Owned + Copy> is StandIn {
  fn stand_in(self) -> Snapshot<K, V> {
    capacity: Places<K> = if @names.is_empty() {
      :plain(@capacity)
    } else {
      :reserved(Reserved { total: @capacity, names: @names })
    }

    Snapshot { capacity, seed: @seed, threshold: @threshold, entries: @entries }
  }

  rejection = "must have no more keys than its capacity, and only keys under its threshold, apart "
    + "from its names, which each take a place and must leave one"

  fn from_stand_in(take snapshot: Snapshot<K, V>) -> SampleMap<K, V>? { restored(snapshot) }
}

// Returns the map that a snapshot describes, or none if it would break a map's rules.
//
// An ordinary key above the threshold means that the data is damaged, or that its writer hashes
// keys in another way. Dropping just that key would leave a map that calls other keys absent by
// mistake.
fn restored<K: Key + Copy + Owned + SampleKey, V: Owned>(
  take snapshot: Snapshot<K, V>,
) -> SampleMap<K, V>? {
  spec saved = old snapshot
  spec reserved = saved.capacity.into_reserved()
  claim (result is not none)
    == (fits(saved.entries, reserved.names, reserved.total)
      and all_under(saved.entries, reserved.names, saved.seed, saved.threshold))
  claim if result is some(map) {
    map.is_valid()
      and map.capacity == reserved.total
      and identical(map.names, reserved.names)
      and map.seed == saved.seed
      and map.threshold == saved.threshold
      and every key: K { identical(map.entries.get(key), saved.entries.get(key)) }
  }

  Snapshot { capacity, seed, threshold, entries } = take snapshot
  Reserved { total, names } = capacity.into_reserved()

  // The names have to leave a place, and the ordinary keys have to fit the places that are left.
  if names.size >= total or entries.size - count_named(entries, names) > total - names.size {
    return none
  }

  if entries.any((key, _) => not is_covered(key, hash_of(key, seed), names, threshold)) {
    return none
  }

  map_of(entries, names, total, seed, threshold)
}

// Treats a plain capacity as one with no names.
fn Places.into_reserved(take self) -> Reserved<K> {
  match take self {
    :plain(total) => Reserved { total, names: Set() }
    :reserved(reserved) => reserved
  }
}
