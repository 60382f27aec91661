import bytes
import sim
import ./helpers { Amounts, spending }

// A copy of a map gets a hash table as large as the original's, spare room included.
fn bytes_to_copy(map: Amounts) -> Int {
  var copies = List<Amounts>()
  copies.reserve(1)
  sim.bytes_allocated(() => copies.push(map))
}

test "a small map is still small after a large one is merged into it" {
  merged = Amounts.new(10, 7).merge(spending(0, 20_000, 20_000), (x, y) => x + y)
  direct = spending(0, 20_000, 10)
  expect merged.entries == direct.entries
  expect bytes_to_copy(merged) <= 2 * bytes_to_copy(direct)
}

type Room = Int where 1 <= it <= 20
type Crowd = Int where 0 <= it <= 3000
type Call = put_each | merge | join | left_join | subtract | compare | send

fn make_call(call: Call, edit small: Amounts, other: Amounts) {
  match call {
    :put_each => {
      for id, count in other.entries { small.put(id, count) }
    }
    :merge => _ = small.merge(other, (x, y) => x + y)
    :join => _ = small.join(other)
    :left_join => _ = small.left_join(other)
    :subtract => _ = small.subtract(other)
    :compare => _ = small.compare(other)
    :send => _ = bytes.try_decode<Amounts>(bytes.encode(small))
  }
}

// This counts freed bytes too, so it limits both what a call needs and what its result keeps. A key
// takes about 50 bytes, and a table that grows by doubling allocates up to four times what it
// holds.
test "each call's memory is limited by the map's capacity, however many keys it's offered" (
  capacity: Room,
  own_keys: u8,
  other_keys: Crowd,
  seed: u64,
) {
  other = spending(0, other_keys, 3000, seed)
  for call in Call.all {
    var small = spending(0, own_keys, capacity, seed)
    expect sim.bytes_allocated(() => make_call(call, edit small, other)) <= 1000 + 300 * capacity
  }
}

test "a small map needs little memory to be combined with one that has many names" {
  ids = List.filled_by(20_000, id => id)
  var other = Amounts.with_names(20_001, 7, ids)
  for id in ids { other.put(id, 1) }
  for call in Call.all {
    var small = Amounts.with_names(10, 7, [1, 2, -3])
    expect sim.bytes_allocated(() => make_call(call, edit small, other)) <= 1000 + 300 * 10
  }
}

test "a name that's repeated takes no more memory" {
  repeated = Amounts.with_names(10, 7, List.filled(20_000, 6))
  expect bytes_to_copy(repeated) <= 2 * bytes_to_copy(Amounts.with_names(10, 7, [6]))
}
