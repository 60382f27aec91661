// Lets json and bytes write and read a map, so that services can send maps to each other.

part of samplemap

import bytes { Bytes }
import format { Levels }
import json { Json }

// What a format writes for a map. Other builds read this, so its fields can't be renamed.
pub data Snapshot<K: Key, V> {
  capacity: Places<K>,
  seed: u64,
  threshold: Threshold,
  entries: Map<K, V>,
}

pub Snapshot<K: Key + Json, V: Json> is Json
pub Snapshot<K: Key + Bytes<For>, V: Bytes<For>> is Bytes

// A map's names are written inside its capacity, where a release from before there were names
// expects a number, and so refuses the message. In JSON, it would skip a new field.
pub type Places<K: Key> = plain(Capacity) | reserved(Reserved<K>)
pub data Reserved<K: Key> { total: Capacity, names: Set<K> }

pub Places<K: Key + Json> is Json { tag = :untagged }

// Bytes has no option to leave out a case's name, so this does that by hand.
pub Places<K: Key + Bytes<For>> is Bytes {
  fn put_to(self, edit out: bytes.Out, depth: Levels) {
    match self {
      :plain(capacity) => write<For, Capacity>(capacity, edit out, depth)
      :reserved(reserved) => write<For, Reserved<K>>(reserved, edit out, depth)
    }
  }

  fn get_from<I: format.Reader of bytes.In>(edit input: I, depth: Levels) -> Places<K>? {
    if try input.own((edit own) => is_at_record(own)) {
      :reserved(try read<For, Reserved<K>, I>(edit input, depth))
    } else {
      :plain(try read<For, Capacity, I>(edit input, depth))
    }
  }
}

fn is_at_record(input: bytes.In) -> Bool {
  var ahead = copy input
  ahead.names() is not none
}

fn write<For: bytes.Use, T: Bytes<For>>(value: T, edit out: bytes.Out, depth: Levels) {
  value.put_to(edit out, depth)
}

fn read<For: bytes.Use, T: Bytes<For>, I: format.Reader of bytes.In>(
  edit input: I,
  depth: Levels,
) -> T? {
  T.get_from(edit input, depth)
}

pub SampleMap<K, V: Owned + Copy> is StandIn {
  fn stand_in(self) -> Snapshot<K, V> {
    capacity: Places<K> = if @names.is_empty() {
      :plain(@capacity)
    } else {
      :reserved(Reserved { total: @capacity, names: @names })
    }

    Snapshot { capacity, seed: @seed, threshold: @threshold, entries: @entries }
  }

  rejection = "must have no more keys than its capacity, and only keys under its threshold, apart "
    + "from its names, which each take a place and must leave one"

  fn from_stand_in(take snapshot: Snapshot<K, V>) -> SampleMap<K, V>? { restored(snapshot) }
}

// An ordinary key above the threshold means that the data is damaged, or that its writer hashes
// keys in another way. Dropping just that key would leave a map that calls other keys absent by
// mistake.
fn restored<K: Key + Copy + Owned + SampleKey, V: Owned>(
  take snapshot: Snapshot<K, V>,
) -> SampleMap<K, V>? {
  spec saved = old snapshot
  spec places = saved.capacity.into_reserved()
  claim (result is not none)
    == (fits(saved.entries, places.names, places.total)
      and all_under(saved.entries, places.names, saved.seed, saved.threshold))
  claim if result is some(map) {
    map.capacity == places.total
      and identical(map.names, places.names)
      and map.seed == saved.seed
      and map.threshold == saved.threshold
      and every key: K { identical(map.entries.get(key), saved.entries.get(key)) }
  }

  Snapshot { capacity, seed, threshold, entries } = take snapshot
  Reserved { total, names } = capacity.into_reserved()
  if names.size >= total or entries.size - count_named(entries, names) > total - names.size {
    return none
  }

  if entries.any((key, _) => not is_covered(key, hash_of(key, seed), names, threshold)) {
    return none
  }

  map_of(entries, names, total, seed, threshold)
}

fn Places.into_reserved(take self) -> Reserved<K> {
  match take self {
    :plain(total) => Reserved { total, names: Set() }
    :reserved(reserved) => reserved
  }
}
