// Writes and reads a message's `capacity`, which is a Places: a number, or a record of `total` and
// `names`. Users keep a copy of this code, so read the top of sending.stet before you edit it.

part of samplemap

import format { Levels, Name, Names }

// `tag = :untagged` would do the same, but Stet would then say that it may misread a number, and a
// project that saved a map before there were names couldn't confirm that it doesn't. Both formats
// also write the Reserved by hand, since `stet add` can't prove that std's code for a record
// doesn't panic here.
pub Places<K: Key + Json> is Json {
  fn put_to(self, edit out: json.Out, depth: Levels) {
    match self {
      :plain(capacity) => out.put_int(capacity)
      :reserved(reserved) => {
        out.open_record(2)
        out.member(total_member, false)
        out.put_int(reserved.total)
        out.member(names_member, true)
        Json.put_to(reserved.names, edit out, depth)
        out.close(:record)
      }
    }
  }

  fn get_from<I: format.Reader of json.In>(edit input: I, depth: Levels) -> Places<K>? {
    has_names = (try input.case_by_kind(case_of_each_kind, [:number, :map])) == 1
    if has_names { return :reserved(try read_reserved<K, I>(edit input, depth)) }
    :plain(try read_json<Capacity, I>(edit input, depth))
  }
}

// For each format.Kind (boolean, number, string, list and map), the case of Places that it's read
// as: 0 is `plain`, and 1 is `reserved`.
const case_of_each_kind: [Int?; 5] = [none, 0, none, none, 1]

const total_member = json_member("total", 0)
const names_member = json_member("names", 1)

const reserved_members = Names {
  all: ["total", "names", "stet_version"],
  in_order: ["total", "names"],
}

fn json_member(text: Str, place: Int) -> Name {
  (first, second) = json.Format.spellings(text, :member)
  Name { text, place, first, second }
}

// Reads as std reads any record: members come in any order, an unknown one is skipped, and a
// repeated one or a later version is refused.
fn read_reserved<K: Key + Json, I: format.Reader of json.In>(
  edit input: I,
  depth: Levels,
) -> Reserved<K>? {
  record = try input.begin_record()
  var total: Capacity? = none, names: Set<K>? = none, has_version = false
  for n in 0..input.most() {
    // This gives a position in `reserved_members.all`, so 0 is "total", 1 is "names" and 2 is
    // "stet_version". It gives -1 for an unknown member, and 3 at the end of the record.
    match try input.member(reserved_members, n, n) {
      -1 => _ = try input.skip_unknown(record)
      0 if total is none => total = try read_json<Capacity, I>(edit input, depth)
      1 if names is none => names = try read_json<Set<K>, I>(edit input, depth)
      2 if not has_version => {
        _ = try input.version(1)
        has_version = true
      }
      0..=2 => {
        // The arms above take each member just once, so this one is a repeat.
        input.unfit(:duplicate)
        return none
      }
      else => {
        // The record has ended.
        if total is none { input.missing("total") } else if names is none { input.missing("names") }
        return Reserved { total: try total, names: try names }
      }
    }
  }

  input.unfit(:too_many)
  none
}

fn read_json<T: Json, I: format.Reader of json.In>(edit input: I, depth: Levels) -> T? {
  Json.get_from(edit input, depth)
}

// How a Reserved starts in bytes. The first byte says that it's a record of two fields, and then
// `total` and `names` have two bytes each.
const reserved_header: [u8; 5] = [0x82, 0x2d, 0x96, 0x6a, 0x97]

// Bytes has no option to leave out a case's name, so this does that by hand.
pub Places<K: Key + Bytes<For>> is Bytes {
  fn put_to(self, edit out: bytes.Out, depth: Levels) {
    match self {
      :plain(capacity) => out.put_int(capacity)
      :reserved(reserved) => {
        out.put_record(reserved_header)
        out.put_int(reserved.total)
        Bytes<For>.put_to(reserved.names, edit out, depth)
      }
    }
  }

  fn get_from<I: format.Reader of bytes.In>(edit input: I, depth: Levels) -> Places<K>? {
    has_names = try input.own((edit own) => skip_reserved_header(edit own))
    total = try Capacity.of(try input.int())
    if not has_names { return :plain(total) }
    names: Set<K>? = Bytes<For>.get_from(edit input, depth)
    :reserved(Reserved { total, names: try names })
  }
}

// Returns false, and reads nothing, if what comes next isn't a Reserved.
fn skip_reserved_header(edit input: bytes.In) -> Bool {
  // `names()` reads a whole header but returns only the fields' names, so they're compared with
  // ours less its first byte. It reads from a copy first, in case this is a plain number.
  var ahead = copy input
  if ahead.names() != reserved_header[1..] { return false }
  _ = input.names()
  true
}
