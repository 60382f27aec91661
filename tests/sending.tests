import bytes
import json
import ../samplemap { SampleMap, Snapshot }

type Visits = SampleMap<Text, Int>

fn read_json(text: Str) -> Visits? { json.try_decode<Visits>(text) }
fn read_bytes(message: [u8]) -> Visits? { bytes.try_decode<Visits>(message) }

// With seed 7, ann's hash is 2295671054215589.
const saved = `{"capacity":2,"seed":7,"threshold":2295671054215591,"entries":{"ann":3}}`

test "the JSON of a map doesn't change" {
  map = read_json(saved) else panic("it's valid")
  expect map.get("ann") is :kept(3) and map.threshold == 2295671054215591
  expect json.encode(map) == saved
}

test "a map that breaks the rules is refused" {
  expect read_json(saved.replace("215591", "215589")) is none
  expect read_json(saved.replace(`"capacity":2`, `"capacity":0`)) is none
  expect read_json(saved.replace(`"ann":3`, `"ann":3,"ann":4`)) is none
  expect read_json(saved.replace(`"seed":7,`, "")) is none

  whole = `{"capacity":2,"seed":7,"threshold":9007199254740992,"entries":{}}`
  expect read_json(whole) is not none
  expect read_json(whole.replace(`{}`, `{"a":1,"b":1}`)) is not none
  expect read_json(whole.replace(`{}`, `{"a":1,"b":1,"c":1}`)) is none
  expect read_json(whole.replace("9007199254740992", "9007199254740993")) is none
  expect read_json(whole.replace("9007199254740992", "0")) is none
}

// A reader that guessed a threshold, or took the entries to be empty, would call keys absent that
// the writer never said were.
test "no field of a map is optional" {
  field = each(`"capacity"`, `"seed"`, `"threshold"`, `"entries"`)
  expect read_json(saved.replace(field, `"unknown"`)) is none
}

test "bytes that break the rules are refused" {
  valid = Snapshot<Text, Int> {
    capacity: 1,
    seed: 7,
    threshold: 2295671054215590,
    entries: Map.of_pairs([("ann", 3)]),
  }

  expect read_bytes(bytes.encode(valid)) is some(map) and map.get("ann") is :kept(3)
  expect read_bytes(bytes.encode(Snapshot { ..valid, threshold: 2295671054215589 })) is none

  entries = Map<Text, Int>.of_pairs([("ann", 3), ("bo", 1)])
  expect read_bytes(bytes.encode(Snapshot { ..valid, threshold: 1 << 53, entries })) is none
}

test "a message that's cut short is refused, and isn't taken for a smaller map" {
  var visits = Visits.new(3, 7)
  for id in 0..10 { visits.put("visitor {id}", 1000 + id) }
  message = bytes.encode(visits)
  for size in 0..message.size { expect read_bytes(message[..size]) is none }
  text = json.encode(visits)
  for size in 0..text.size { expect read_json(text[..size]) is none }
}

test "a map that's read back carries on as the original does" (
  seed: u64,
  before: List<u8>,
  after: List<u8>,
) {
  var original = Visits.new(3, seed)
  for id in before { visit(edit original, id) }
  var copied = if each(true, false) {
    read_json(json.encode(original)) else panic("JSON reads back")
  } else {
    read_bytes(bytes.encode(original)) else panic("bytes read back")
  }

  for id in after {
    visit(edit original, id)
    visit(edit copied, id)
  }

  expect copied.entries == original.entries and copied.threshold == original.threshold
  expect copied.seed == seed and copied.capacity == 3
}

// One visit in four removes the visitor.
fn visit(edit visits: Visits, id: u8) {
  name = "visitor {id / 4 % 16}"
  if id % 4 == 3 {
    visits.remove(name)
  } else {
    visits.update(name, 0, (edit count) => { count += 1 })
  }
}
