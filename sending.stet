// Lets json and bytes write and read a map, so that services can send maps to each other.

part of samplemap

import bytes { Bytes }
import format { Levels, Name, Names }
import json { Json }

// What a format writes for a map. Other builds read this, so its fields can't be renamed.
pub data Snapshot<K: Key, V> {
  capacity: Places<K>,
  seed: u64,
  threshold: Threshold,
  entries: Map<K, V>,
}

pub Snapshot<K: Key + Json, V: Json> is Json
pub Snapshot<K: Key + Bytes<For>, V: Bytes<For>> is Bytes

// A map's names are written inside its capacity, where a release from before there were names
// expects a number, and so refuses the message. In JSON, it would skip a new field.
pub type Places<K: Key> = plain(Capacity) | reserved(Reserved<K>)
pub data Reserved<K: Key> { total: Capacity, names: Set<K> }

// `tag = :untagged` would do the same, but Stet would then say that it may misread a number, and a
// project that saved a map before there were names couldn't confirm that it doesn't. Both formats
// also write the Reserved by hand, since `stet add` can't prove that std's code for a record
// doesn't panic here.
pub Places<K: Key + Json> is Json {
  fn put_to(self, edit out: json.Out, depth: Levels) {
    match self {
      :plain(capacity) => out.put_int(capacity)
      :reserved(reserved) => {
        out.open_record(2)
        out.member(total_member, false)
        out.put_int(reserved.total)
        out.member(names_member, true)
        Json.put_to(reserved.names, edit out, depth)
        out.close(:record)
      }
    }
  }

  fn get_from<I: format.Reader of json.In>(edit input: I, depth: Levels) -> Places<K>? {
    has_names = (try input.case_by_kind(case_of_each_kind, [:number, :map])) == 1
    if has_names { return :reserved(try read_reserved<K, I>(edit input, depth)) }
    :plain(try read_json<Capacity, I>(edit input, depth))
  }
}

// In the order of format.Kind. A number is Places' first case, and an object is its second.
const case_of_each_kind: [Int?; 5] = [none, 0, none, none, 1]

const total_member = json_member("total", 0)
const names_member = json_member("names", 1)

const reserved_members = Names {
  all: ["total", "names", "stet_version"],
  in_order: ["total", "names"],
}

fn json_member(text: Str, place: Int) -> Name {
  (first, second) = json.Format.spellings(text, :member)
  Name { text, place, first, second }
}

// Reads as std reads any record: members come in any order, an unknown one is skipped, and a
// repeated one or a later version is refused.
fn read_reserved<K: Key + Json, I: format.Reader of json.In>(
  edit input: I,
  depth: Levels,
) -> Reserved<K>? {
  record = try input.begin_record()
  var total: Capacity? = none, names: Set<K>? = none, has_version = false
  for n in 0..input.most() {
    match try input.member(reserved_members, n, n) {
      -1 => _ = try input.skip_unknown(record)
      0 if total is none => total = try read_json<Capacity, I>(edit input, depth)
      1 if names is none => names = try read_json<Set<K>, I>(edit input, depth)
      2 if not has_version => {
        _ = try input.version(1)
        has_version = true
      }
      0..=2 => {
        input.unfit(:duplicate)
        return none
      }
      else => {
        if total is none { input.missing("total") } else if names is none { input.missing("names") }
        return Reserved { total: try total, names: try names }
      }
    }
  }

  input.unfit(:too_many)
  none
}

fn read_json<T: Json, I: format.Reader of json.In>(edit input: I, depth: Levels) -> T? {
  Json.get_from(edit input, depth)
}

// How a Reserved starts in bytes: a record of two fields, and the numbers for `total` and `names`.
const reserved_header: [u8; 5] = [0x82, 0x2d, 0x96, 0x6a, 0x97]

// Bytes has no option to leave out a case's name, so this does that by hand.
pub Places<K: Key + Bytes<For>> is Bytes {
  fn put_to(self, edit out: bytes.Out, depth: Levels) {
    match self {
      :plain(capacity) => out.put_int(capacity)
      :reserved(reserved) => {
        out.put_record(reserved_header)
        out.put_int(reserved.total)
        Bytes<For>.put_to(reserved.names, edit out, depth)
      }
    }
  }

  fn get_from<I: format.Reader of bytes.In>(edit input: I, depth: Levels) -> Places<K>? {
    has_names = try input.own((edit own) => skip_reserved_header(edit own))
    total = try Capacity.of(try input.int())
    if not has_names { return :plain(total) }
    names: Set<K>? = Bytes<For>.get_from(edit input, depth)
    :reserved(Reserved { total, names: try names })
  }
}

// Returns false, and reads nothing, if what comes next isn't a Reserved.
fn skip_reserved_header(edit input: bytes.In) -> Bool {
  var ahead = copy input
  if ahead.names() != reserved_header[1..] { return false }
  _ = input.names()
  true
}

pub SampleMap<K, V: Owned + Copy> is StandIn {
  fn stand_in(self) -> Snapshot<K, V> {
    capacity: Places<K> = if @names.is_empty() {
      :plain(@capacity)
    } else {
      :reserved(Reserved { total: @capacity, names: @names })
    }

    Snapshot { capacity, seed: @seed, threshold: @threshold, entries: @entries }
  }

  rejection = "must have no more keys than its capacity, and only keys under its threshold, apart "
    + "from its names, which each take a place and must leave one"

  fn from_stand_in(take snapshot: Snapshot<K, V>) -> SampleMap<K, V>? { restored(snapshot) }
}

// An ordinary key above the threshold means that the data is damaged, or that its writer hashes
// keys in another way. Dropping just that key would leave a map that calls other keys absent by
// mistake.
fn restored<K: Key + Copy + Owned + SampleKey, V: Owned>(
  take snapshot: Snapshot<K, V>,
) -> SampleMap<K, V>? {
  spec saved = old snapshot
  spec places = saved.capacity.into_reserved()
  claim (result is not none)
    == (fits(saved.entries, places.names, places.total)
      and all_under(saved.entries, places.names, saved.seed, saved.threshold))
  claim if result is some(map) {
    map.is_valid()
      and map.capacity == places.total
      and identical(map.names, places.names)
      and map.seed == saved.seed
      and map.threshold == saved.threshold
      and every key: K { identical(map.entries.get(key), saved.entries.get(key)) }
  }

  Snapshot { capacity, seed, threshold, entries } = take snapshot
  Reserved { total, names } = capacity.into_reserved()
  if names.size >= total or entries.size - count_named(entries, names) > total - names.size {
    return none
  }

  if entries.any((key, _) => not is_covered(key, hash_of(key, seed), names, threshold)) {
    return none
  }

  map_of(entries, names, total, seed, threshold)
}

fn Places.into_reserved(take self) -> Reserved<K> {
  match take self {
    :plain(total) => Reserved { total, names: Set() }
    :reserved(reserved) => reserved
  }
}
