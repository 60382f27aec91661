// Times a stream of events, and then the calls that visit every kept key.
import bytes
import samplemap { SampleMap, SeedMismatch }

const events = 20_000_000
const customers = 10_000_000

fn timed<R>(name: Str, work: fn() -> R fails SeedMismatch) -> R {
  start = Clock.monotonic()
  result = work()
  Console.print("  {name}: {Clock.monotonic() - start}")
  result
}

fn counted(first_customer: Int, capacity: Int) -> SampleMap<Int, Int> {
  var map = SampleMap<Int, Int>.new(capacity, 7)
  for event in 0..events {
    map.update(first_customer + event % customers, 0, (edit count) => { count += 1 })
  }

  map
}

fn time_names(count: Int) {
  Console.print("{count} names, and room for 1000 other keys")
  names = List.filled_by(count, i => i)
  var map = SampleMap<Int, Int>.with_names(count + 1000, 7, names)
  timed("{events} updates", () => {
    for event in 0..events {
      map.update(event % customers, 0, (edit seen) => { seen += 1 })
    }
  })

  // A rebuild of the queue visits every name, so this is slow if those are frequent.
  keys = map.entries.keys().filter(key => not map.names.has(key))
  timed("1000000 removals and puts", () => {
    for _ in 0..1000 {
      for key in keys {
        map.remove(key)
        map.put(key, 1)
      }
    }
  })

  merged = timed("merge", () => map.merge(map, (x, y) => x + y))
  Console.print("  size {merged.estimate_size().value.to_fixed(0)}, really {customers}")
}

fn time_added_names(count: Int) {
  Console.print("a million keys, and room for {count} more")
  var map = SampleMap<Int, Int>.new(1_000_000 + count, 7)
  for key in 0..1_000_000 { map.put(key, 1) }
  timed("remove {count} keys", () => {
    for key in 0..count { map.remove(key) }
  })

  timed("name {count} kept keys", () => {
    for key in count..2 * count {
      map.add_name(key) catch e { panic("{e}") }
    }
  })

  timed("name {count} absent keys", () => {
    for key in -count..0 {
      map.add_name(key) catch e { panic("{e}") }
    }
  })
}

fn main() {
  for capacity in [1000, 100_000, 1_000_000] {
    Console.print("capacity {capacity}")
    a = timed("{events} updates", () => counted(0, capacity))
    b = counted(customers / 2, capacity)
    merged = timed("merge", () => a.merge(b, (x, y) => x + y))
    joined = timed("join", () => a.join(b))
    copied = timed("write and read", () => bytes.try_decode<SampleMap<Int, Int>>(bytes.encode(a)))
    var emptied = copied else panic("it was just written")
    timed("remove every key", () => {
      for key, _ in a.entries { emptied.remove(key) }
    })

    Console.print("  union {merged.estimate_size().value.to_fixed(0)}, really 15000000")
    Console.print("  join {joined.estimate_size().value.to_fixed(0)}, really 5000000")
  }

  time_names(100_000)
  for count in [10_000, 500_000] { time_added_names(count) }
}
