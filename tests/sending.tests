import bytes { Bytes }
import json { Json }
import ../samplemap { Capacity, Places, Reserved, SampleMap, Snapshot }

type Visits = SampleMap<Text, Int>

fn read_json(text: Str) -> Visits? { json.try_decode<Visits>(text) }
fn read_bytes(message: [u8]) -> Visits? { bytes.try_decode<Visits>(message) }

// With seed 7, ann's hash is 2295671054215589.
const saved = `{"capacity":2,"seed":7,"threshold":2295671054215591,"entries":{"ann":3}}`

test "the JSON of a map doesn't change" {
  map = read_json(saved) else panic("it's valid")
  expect map.get("ann") is :kept(3) and map.threshold == 2295671054215591
  expect json.encode(map) == saved
}

test "a map that breaks the rules is refused" {
  expect read_json(saved.replace("215591", "215589")) is none
  expect read_json(saved.replace(`"capacity":2`, `"capacity":0`)) is none
  expect read_json(saved.replace(`"ann":3`, `"ann":3,"ann":4`)) is none
  expect read_json(saved.replace(`"seed":7,`, "")) is none

  whole = `{"capacity":2,"seed":7,"threshold":9007199254740992,"entries":{}}`
  expect read_json(whole) is not none
  expect read_json(whole.replace(`{}`, `{"a":1,"b":1}`)) is not none
  expect read_json(whole.replace(`{}`, `{"a":1,"b":1,"c":1}`)) is none
  expect read_json(whole.replace("9007199254740992", "9007199254740993")) is none
  expect read_json(whole.replace("9007199254740992", "0")) is none
}

// A reader that guessed a threshold, or took the entries to be empty, would call keys absent that
// the writer never said were.
test "no field of a map is optional" {
  field = each(`"capacity"`, `"seed"`, `"threshold"`, `"entries"`)
  expect read_json(saved.replace(field, `"unknown"`)) is none
}

test "bytes that break the rules are refused" {
  valid = Snapshot<Text, Int> {
    capacity: :plain(1),
    seed: 7,
    threshold: 2295671054215590,
    entries: Map.of_pairs([("ann", 3)]),
  }

  expect read_bytes(bytes.encode(valid)) is some(map) and map.get("ann") is :kept(3)
  expect read_bytes(bytes.encode(Snapshot { ..valid, threshold: 2295671054215589 })) is none

  entries = Map<Text, Int>.of_pairs([("ann", 3), ("bo", 1)])
  expect read_bytes(bytes.encode(Snapshot { ..valid, threshold: 1 << 53, entries })) is none
}

test "a message that's cut short is refused, and isn't taken for a smaller map" {
  var visits = each(Visits.new(3, 7), Visits.with_names(3, 7, ["visitor 1", "ann"]))
  for id in 0..10 { visits.put("visitor {id}", 1000 + id) }
  message = bytes.encode(visits)
  for size in 0..message.size { expect read_bytes(message[..size]) is none }
  text = json.encode(visits)
  for size in 0..text.size { expect read_json(text[..size]) is none }
}

test "a map that's read back carries on as the original does" (
  seed: u64,
  before: List<u8>,
  after: List<u8>,
) {
  var original = each(Visits.new(3, seed), Visits.with_names(3, seed, ["visitor 0", "visitor 1"]))
  for id in before { visit(edit original, id) }
  var copied = if each(true, false) {
    read_json(json.encode(original)) else panic("JSON reads back")
  } else {
    read_bytes(bytes.encode(original)) else panic("bytes read back")
  }

  for id in after {
    visit(edit original, id)
    visit(edit copied, id)
  }

  expect copied.entries == original.entries and copied.threshold == original.threshold
  expect copied.seed == seed and copied.capacity == 3 and copied.names == original.names
}

// One visit in four removes the visitor.
fn visit(edit visits: Visits, id: u8) {
  name = "visitor {id / 4 % 16}"
  if id % 4 == 3 {
    visits.remove(name)
  } else {
    visits.update(name, 0, (edit count) => { count += 1 })
  }
}

// Names ann and cy, and has these keys. Each is over a threshold of 1, and under one of 2^53.
fn is_accepted(total: Int, threshold: Int, keys: [Text]) -> Bool {
  snapshot = Snapshot<Text, Int> {
    capacity: :reserved(Reserved { total, names: Set<Text>.of(["ann", "cy"]) }),
    seed: 7,
    threshold,
    entries: Map.of(keys, key => (key, 1)),
  }

  accepted = read_json(json.encode(snapshot)) is not none
  expect (read_bytes(bytes.encode(snapshot)) is not none) == accepted
  accepted
}

test "a message whose names leave no ordinary place is refused" {
  expect is_accepted(3, 1 << 53, [])
  expect not is_accepted(2, 1 << 53, []) and not is_accepted(1, 1 << 53, [])
}

test "a message whose ordinary keys take a reserved place is refused" {
  expect is_accepted(3, 1 << 53, ["ann", "bo", "cy"])
  expect not is_accepted(3, 1 << 53, ["bo", "di"])
}

test "only a named key may be over a message's threshold" {
  expect is_accepted(3, 1, ["ann", "cy"])
  expect not is_accepted(3, 1, ["ann", "bo"])
}

test "a list of names has to be there, with each name once, and an empty one names nothing" {
  named = saved.replace(`"capacity":2`, `"capacity":{"total":2,"names":["cy"]}`)
  expect read_json(named) is some(map) and map.names.keys() == ["cy"]
  expect read_json(named.replace(each(`"total"`, `"names"`), `"unknown"`)) is none
  expect read_json(named.replace(`["cy"]`, each(`null`, `["cy","cy"]`))) is none
  expect read_json(named.replace(`["cy"]`, `[]`)) is some(plain) and json.encode(plain) == saved
}

// What a release from before there were names reads a map as, before it checks the keys.
data EarlierSnapshot is Json, Bytes {
  capacity: Int,
  seed: u64,
  threshold: Int,
  entries: Map<Int, Int>,
}

test "an earlier release refuses a map if it has names, at any rate" (names: List<u8>, size: u8) {
  var map = SampleMap<Int, Int>.with_names(names.size + 20, 7, names.map(name => Int(name)))
  for key in 0..each(0, Int(size)) { map.put(key, 1) }
  expect (json.try_decode<EarlierSnapshot>(json.encode(map)) is none) == (names.size > 0)
  expect (bytes.try_decode<EarlierSnapshot>(bytes.encode(map)) is none) == (names.size > 0)
}

test "bytes with any other header for the names are refused" {
  var message = bytes.encode(Visits.with_names(2, 7, ["ann"]))
  expect read_bytes(message) is not none

  // The map's own header takes nine bytes, and this one the next five.
  message[each(9..14)] ^= 1
  expect read_bytes(message) is none
}

// The package's JSON for a Places is written by hand. This is the same type with std's own code.
type ModelPlaces = plain(Capacity) | reserved(Reserved<Int>)
ModelPlaces is Json { tag = :untagged }

table Member | text: Str {
  total      | `"total":5`
  escaped    | `"t\u006ftal" : 3`
  zero_total | `"total":0`
  text_total | `"total":"5"`
  names      | `"names":[6,2]`
  no_names   | `"names":[]`
  repeats    | `"names":[6,6]`
  null_names | `"names":null`
  unknown    | `"totl":{"names":[1]}`
  version    | `"stet_version":1`
  later      | `"stet_version":2`
}

// What each of json's readers makes of a text: the value, written out again, or why it's refused.
fn readings<T: Json + Owned>(text: Str) -> List<Text> {
  [
    json.encode(json.try_decode<T>(text)),
    json.encode(json.decode<T>(text)) catch e { "{e}" },
    json.encode(json.decode_strict<T>(text)) catch e { "{e}" },
    json.encode(json.decode_saved<T>(text)) catch e { "{e}" },
    json.encode(json.parse(text).root().decode<T>()) catch e { "{e}" },
  ]
}

test "a capacity that isn't a record is read, written and refused as std would" {
  text =
    each("2", "9223372036854775807", "0", "-1", "2.5", "1e30", `"2"`, "null", "true", "[2]", "")
  expect readings<Places<Int>>(text) == readings<ModelPlaces>(text)
}

fn expect_read_as_std_would(members: [Member]) {
  text = "\{" + members.map(member => member.text).join(",") + "}"
  expect readings<Places<Int>>(text) == readings<ModelPlaces>(text)
}

test "a record of names is read, written and refused as std would" {
  members = [each(Member.all), each(Member.all), each(Member.all)]
  for size in 0..=3 { expect_read_as_std_would(members[..size]) }
}

test "a longer record of names is too" (members: List<Member>) { expect_read_as_std_would(members) }
