import ../samplemap { Count, SampleMap, SeedMismatch, Total }
import ./helpers { count_text, is_near, map_at, spending, total_text }

fn exactly(count: F64) -> Count { Count { value: count, low: count, high: count } }

fn Count.includes(self, truth: F64) -> Bool { @low <= truth <= @high }

test "estimates are exact until a key is evicted" {
  map = spending(0, 20, 20)
  expect map.rate() == 1.0 and map.estimate_size() == exactly(20.0)
  expect map.estimate_count((_, spent) => spent > 6) == exactly(6.0)
  expect map.estimate_count((_, _) => false) == exactly(0.0)
  expect map.estimate_sum((_, spent) => spent) == Total { value: 90.0, standard_error: 0.0 }

  overlap = map.compare(spending(15, 25, 20))
  expect overlap.only_first == exactly(15.0) and overlap.only_second == exactly(5.0)
  expect overlap.both == exactly(5.0) and overlap.similarity == 0.2
}

// The thresholds for two rates at which estimates are easy to work out.
const one_quarter = 1 << 51
const three_quarters = 3 << 51

// At a rate of 3/4, a sum is 4/3 of the kept one, and its standard error is 2/3 of the root of the
// amounts' squares.
fn total_of(amounts: [F64]) -> Total {
  map_at(three_quarters, 0, amounts.size).estimate_sum((_, number) => amounts[number])
}

test "a sum and its standard error are scaled by the rate" {
  expect map_at(three_quarters, 0, 0).rate() == 0.75
  expect total_of([9.0, 12.0]) == Total { value: 28.0, standard_error: 10.0 }
  expect total_of([0.0, 0.375, 0.0]) == Total { value: 0.5, standard_error: 0.25 }
}

test "refunds are taken off a sum, and add to its standard error" {
  expect total_of([9.0, -12.0]) == Total { value: -4.0, standard_error: 10.0 }
  expect total_of([-9.0, -12.0]) == Total { value: -28.0, standard_error: 10.0 }
  expect spending(0, 20, 20).estimate_sum((_, spent) => spent - 5)
    == Total { value: -10.0, standard_error: 0.0 }
}

test "amounts that cancel out still have a standard error" {
  expect total_of([3.0, -3.0, -3.0, 3.0]) == Total { value: 0.0, standard_error: 4.0 }
  expect total_of([0.0, -0.0]) == Total { value: 0.0, standard_error: none }
  expect total_of([]) == Total { value: 0.0, standard_error: none }
}

test "amounts have a standard error even if an F64 can't hold their squares" {
  unit = each(1e-300, 1e-200, 1e-160, 1e-141, 1e139, 1e160, 1e300)
  total = total_of([9.0 * unit, 0.0, -12.0 * unit])
  expect is_near(total.value, -4.0 * unit)
  expect total.standard_error is some(error) and is_near(error, 10.0 * unit)
}

test "a sum may round at a rate of 1, and still has a standard error of 0" {
  var map = SampleMap<Int, F64>.new(10, 7)
  for key in 0..10 { map.put(key, 0.10) }
  expect map.estimate_sum((_, amount) => amount)
    == Total { value: 0.9999999999999999, standard_error: 0.0 }
}

test "a sum is infinite if it overflows, and NaN if the ordinary keys overflow the other way" {
  var map = SampleMap<Int, F64>.with_names(10, 7, [2, 6])
  for key in [2, 6] { map.put(key, 1e308) }
  expect map.estimate_sum((_, amount) => amount)
    == Total { value: F64.infinity(), standard_error: 0.0 }

  for key in [0, 1] { map.put(key, -1e308) }
  total = map.estimate_sum((_, amount) => amount)
  expect total.value.is_nan() and total.standard_error == 0.0
}

type Usd = Decimal(2)

test "a Decimal is added as its value, and large Ints don't overflow" {
  map = spending(0, 4, 4)
  price: Usd = 1.25
  expect map.estimate_sum((_, _) => price).value == 5.0
  expect map.estimate_sum((_, _) => Int.min_value()).value == 4.0 * F64(Int.min_value())
}

// The ends of a range are the sizes n for which x, which is 29 or 31, is 1.96 standard
// deviations from what's expected. They solve (x - 0.75 * n)^2 = 1.96^2 * n * 0.75 * 0.25.
test "a count and its range are scaled by the rate" {
  map = map_at(three_quarters, 0, 36)
  count = map.estimate_count((_, number) => number < 30)
  expect count.value == 40.0 and map.estimate_size().value == 48.0
  expect is_near(count.low, 32.24124886825848) and is_near(count.high, 49.27693160383367)
  expect map.estimate_count((_, _) => true) == map.estimate_size()
}

test "a range starts at 0 if no key was kept, and never below the keys that were" {
  nothing = map_at(one_quarter, 0, 0).estimate_size()
  expect nothing.value == 0.0 and nothing.low == 0.0 and is_near(nothing.high, 18.667704810055636)
  one = map_at(one_quarter, 0, 1).estimate_size()
  expect one.value == 4.0 and one.low == 1.0 and is_near(one.high, 24.96077728244588)
  twenty = map_at(one_quarter, 0, 20).estimate_size()
  expect twenty.value == 80.0
  expect is_near(twenty.low, 51.61127972628546) and is_near(twenty.high, 121.40554228644179)
}

test "a million keys are estimated from twenty" {
  twenty = spending(0, 20, 20)
  expect count_text(twenty.estimate_size(), 2) == "20.00, from 20.00 to 20.00"
  expect total_text(twenty.estimate_sum((_, _) => 1), 2) == "20.00 with an error of 0.00"

  million = spending(0, 1_000_000, 20)
  expect million.threshold == 202_550_668_829
  expect count_text(million.estimate_size(), 2) == "889377.39, from 540926.25 to 1427699.13"
  expect total_text(million.estimate_sum((_, _) => 1), 2) == "889377.39 with an error of 198868.59"
}

test "a map that has only just overflowed doesn't call its estimates exact" {
  map = spending(0, 10_001, 10_000)
  expect count_text(map.estimate_size(), 4) == "10000.5742, from 10000.0000 to 10003.0597"
  expect total_text(map.estimate_sum((_, _) => 1), 4) == "10000.5742 with an error of 0.7578"
}

test "finding nothing in a sample isn't taken for certainty" {
  map = spending(0, 1000, 10)
  count = map.estimate_count((_, _) => false)
  expect count.value == 0.0 and count.low == 0.0 and count.high > 3.0 / map.rate()
  expect map.estimate_sum((_, _) => 0) == Total { value: 0.0, standard_error: none }
}

test "empty maps have no similarity, and different seeds can't be compared" {
  empty = spending(0, 0, 5)
  expect empty.compare(empty).similarity is none
  expect empty.compare(spending(0, 0, 5, seed: 8)) fails SeedMismatch {}
}

test "different seeds can't be compared, even after evictions" {
  size = each(0, 100)
  expect spending(0, 100, 5).compare(spending(0, size, 5, seed: 8)) fails SeedMismatch {}
  expect spending(0, size, 5).compare(spending(0, 100, 5, seed: 8)) fails SeedMismatch {}
}

test "similarity doesn't depend on how much room each map has" {
  large = spending(0, 1000, 500)
  same = spending(0, 1000, 10)
  apart = spending(1000, 2000, 10)
  expect large.compare(same).similarity == 1.0 and same.compare(large).similarity == 1.0
  expect large.compare(apart).similarity == 0.0 and apart.compare(large).similarity == 0.0
}

test "maps have no similarity if their keys are all outside the shared sample" {
  var narrow = spending(0, 1000, 1)
  narrow.retain((_, _) => false)
  few = spending(1000, 1005, 5)
  expect few.compare(narrow).similarity is none and narrow.compare(few).similarity is none
}

test "a count's range is in order, and allows for the kept keys" (size: u8, room: u8, seed: u64) {
  map = spending(0, size, Int(room) + 1, seed)
  count = map.estimate_size()
  expect F64(map.entries.size) <= count.low <= count.value <= count.high
}

test "a comparison counts the keys of the join and the differences" (
  start: u8,
  room: u8,
  seed: u64,
) {
  a = spending(0, 200, Int(room) + 1, seed)
  b = spending(start, 300, 40, seed)
  overlap = a.compare(b)
  expect overlap.both == a.join(b).estimate_size()
  expect overlap.only_first == a.subtract(b).estimate_size()
  expect overlap.only_second == b.subtract(a).estimate_size()
}

// A small capacity makes a bias large: being off by one key would be 12%. The mean of these runs
// has a standard deviation of under 1%.
test "estimates are unbiased, even after removals" {
  runs = 4000
  var sizes = 0.0, sums = 0.0
  for seed in 0..runs {
    var map = spending(0, 60, 8, u64(seed))
    for id in 0..40 { map.remove(id) }
    for id in 60..90 { map.put(id, id % 10) }
    sizes += map.estimate_size().value
    sums += map.estimate_sum((_, spent) => spent).value
  }

  expect 0.97 < sizes / F64(runs) / 50.0 < 1.03
  expect 0.97 < sums / F64(runs) / 225.0 < 1.03
}

// Each tally should be near 950, with a standard deviation of 7. The upper limit catches a range
// that's too wide.
test "ranges include the truth for about 95% of seeds" {
  capacity = each(60, 200)
  var sizes = 0, counts = 0, sums = 0
  for seed in 0..1000 {
    map = spending(0, 400, capacity, u64(seed))
    sizes += Int(map.estimate_size().includes(400.0))
    counts += Int(map.estimate_count((_, spent) => spent < 3).includes(120.0))
    total = map.estimate_sum((_, spent) => spent)
    error = total.standard_error else panic("some amounts aren't 0")
    sums += Int((total.value - 1800.0).abs() <= 1.96 * error)
  }

  expect 925 <= sizes <= 975 and 925 <= counts <= 975 and 925 <= sums <= 975
}

// What a thousand seeds say of a number of keys that's known. `most_hits` catches a range that's
// too wide. It's higher for a group with only some 16 kept keys, whose range should hold for 98%.
data Trial { truth: F64, most_hits: Int = 975, total: F64 = 0.0, hits: Int = 0 }

fn Trial.add(edit self, count: Count) {
  @total += count.value
  @hits += Int(count.includes(@truth))
}

// The mean's standard deviation is at most 0.8% in these trials, and that of the hits is 7.
fn Trial.is_fair(self) -> Bool {
  0.975 < @total / 1000.0 / @truth < 1.025 and 925 <= @hits <= @most_hits
}

test "estimates from two maps are unbiased, and their ranges hold, when their thresholds differ" {
  var only_first = Trial { truth: 200.0 }, both = Trial { truth: 100.0, most_hits: 990 }
  var only_second = Trial { truth: 150.0 }, either = Trial { truth: 450.0 }
  var low_spenders = Trial { truth: 180.0 }, similarities = 0.0
  for seed in 0..1000 {
    a = spending(0, 300, 150, u64(seed))
    b = spending(200, 450, 40, u64(seed))
    overlap = a.compare(b)
    only_first.add(overlap.only_first)
    both.add(overlap.both)
    only_second.add(overlap.only_second)
    similarities += overlap.similarity else panic("each map has keys")

    // This merge doesn't fit, so it lowers the threshold further.
    merged = b.merge(a, (x, _) => x)
    either.add(merged.estimate_size())
    low_spenders.add(merged.estimate_count((_, spent) => spent < 4))
  }

  for trial in [only_first, both, only_second, either, low_spenders] { expect trial.is_fair() }
  expect 0.975 < similarities / 1000.0 / (100.0 / 450.0) < 1.025
}

// Each map names some keys that the other has and doesn't name, and some that nobody has.
test "estimates from two maps are unbiased, and their ranges hold, when their lists differ" {
  var only_first = Trial { truth: 200.0 }, both = Trial { truth: 100.0, most_hits: 990 }
  var only_second = Trial { truth: 150.0 }, either = Trial { truth: 450.0 }
  for seed in 0..1000 {
    var a = SampleMap<Int, Int>.with_names(150, u64(seed), List.filled_by(50, i => i * 10))
    var b = SampleMap<Int, Int>.with_names(72, u64(seed), List.filled_by(32, i => i * 15))
    for id in 0..300 { a.put(id, 1) }
    for id in 200..450 { b.put(id, 1) }
    overlap = a.compare(b)
    only_first.add(overlap.only_first)
    both.add(overlap.both)
    only_second.add(overlap.only_second)
    either.add(b.merge(a, (x, _) => x).estimate_size())
  }

  for trial in [only_first, both, only_second, either] { expect trial.is_fair() }
}

// The names are chosen without regard to hashes, so the map mustn't choose among them by theirs. It
// has room when they're asked for, or is just full, or has overflowed by a little or a lot.
test "estimates are unbiased, and their ranges hold, whenever keys are asked to be named" {
  seen = each(50, 100, 105, 400)
  var asked = Trial { truth: 40.0 }, all = Trial { truth: 400.0 }
  for seed in 0..1000 {
    var map = spending(0, seen, 100, u64(seed))
    for id in 0..400 by 10 {
      map.add_name(id) catch _ {}
    }

    for id in seen..400 { map.put(id, id % 10) }
    asked.add(map.estimate_count((id, _) => id % 10 == 0))
    all.add(map.estimate_size())
  }

  // A group that's all named is exact, so its range always holds.
  expect 0.975 < asked.total / 1000.0 / asked.truth < 1.025 and asked.hits >= 940
  expect all.is_fair()
}

test "a sum with refunds is unbiased, and its standard error holds" {
  var sums = 0.0, hits = 0
  for seed in 0..1000 {
    total = spending(0, 400, 60, u64(seed)).estimate_sum((_, spent) => spent - 4)
    error = total.standard_error else panic("some amounts aren't 0")
    sums += total.value
    hits += Int((total.value - 200.0).abs() <= 1.96 * error)
  }

  // The mean has a standard deviation of 4.5.
  expect 185.0 < sums / 1000.0 < 215.0 and 925 <= hits <= 975
}

// How many of the seeds 0 to 999 give a range that includes the truth.
fn hits_of(truth: F64, count_with: fn(u64) -> Count fails SeedMismatch) -> Int {
  var hits = 0
  for seed in 0..1000 { hits += Int(count_with(u64(seed)).includes(truth)) }
  hits
}

test "a range holds if few keys match, or few were evicted" {
  (size, capacity, matching) = each((400, 20, 3), (101, 100, 101))
  hits = hits_of(F64(matching), seed => {
    spending(0, size, capacity, seed).estimate_count((id, _) => id < matching)
  })

  expect hits >= 930
}

test "the range of a small group in a large population holds" {
  set_time_limit(120s)
  expect hits_of(17.0, seed => spending(0, 100_000, 1000, seed).estimate_count((id, _) => id < 17))
    >= 930
}

test "the range of a map's size holds just after it has overflowed" {
  expect hits_of(1001.0, seed => spending(0, 1001, 1000, seed).estimate_size()) >= 930
}

test "the range of one key in two holds" {
  expect hits_of(1.0, seed => spending(0, 2, 1, seed).estimate_count((id, _) => id == 0)) >= 930
}

test "the range of a small difference between two populations holds" {
  hits = hits_of(17.0, seed => {
    spending(0, 10_000, 100, seed).compare(spending(17, 10_000, 100, seed)).only_first
  })

  expect hits >= 930
}

// A map's own keys set its threshold, which matters most when they're few. tests/rates.tests takes
// the rate as given. Each share here has a standard deviation of under 0.2%.
test "a range holds for 94% of seeds in the smallest maps, for a group of any size" {
  size = each(2..=5)
  for capacity in 1..size {
    var hits = List.filled(size + 1, 0)
    for seed in 0..20_000 {
      map = spending(0, size, capacity, u64(seed))
      for truth, edit tally in hits {
        tally += Int(map.estimate_count((id, _) => id < truth).includes(F64(truth)))
      }
    }

    for tally in hits { expect F64(tally) / 20_000.0 >= 0.94 }
  }
}

// The keys under `staying` stay, while each round puts a batch of new keys and then removes them.
fn after_turnover(
  capacity: Int,
  staying: Int,
  rounds: Int,
  batch: Int,
  seed: u64,
) -> SampleMap<Int, Int> {
  var map = spending(0, staying, capacity, seed)
  for round in 0..rounds {
    first = 1000 + round * batch
    for id in first..first + batch { map.put(id, 1) }
    for id in first..first + batch { map.remove(id) }
  }

  map
}

test "the range of a small map's size holds when keys come and go" {
  set_time_limit(120s)
  (capacity, staying, rounds, batch) =
    each((1, 1, 30, 1), (2, 1, 400, 2), (4, 2, 150, 3), (7, 3, 400, 5))
  var hits = 0
  for seed in 0..20_000 {
    size = after_turnover(capacity, staying, rounds, batch, u64(seed)).estimate_size()
    hits += Int(size.includes(F64(staying)))
  }

  expect hits >= 19_000
}

test "the range of a key that many small maps share holds when they're merged" {
  set_time_limit(120s)
  var hits = 0
  for seed in 0..20_000 {
    var all = SampleMap<Int, Int>.new(1000, u64(seed))
    for visitor in 1000..1030 {
      var map = spending(0, 1, 1, u64(seed))
      map.put(visitor, 1)
      all = all.merge(map, (x, _) => x)
    }

    hits += Int(all.estimate_count((id, _) => id == 0).includes(1.0))
  }

  expect hits >= 19_000
}

type Room = Int where 1 <= it <= 6
type Few = Int where 1 <= it <= 4
type Rounds = Int where 10 <= it <= 40

// What may happen to a map. None of it depends on a hash.
type Event =
  | arrive(keys: Few)
  | leave(keys: Few)
  | turnover(rounds: Rounds, batch: Few)
  | merge(maps: Rounds, capacity: Room, visitors: Few)

type History = List<Event> where it.size <= 5

// Returns the map, and how many of the ids from 0 up are in its population. Visitors start at 1000.
fn after(history: History, capacity: Room, seed: u64) -> (SampleMap<Int, Int>, Int) {
  var map = spending(0, 1, capacity, seed), size = 1, visitor = 1000
  for event in history {
    match event {
      :arrive(keys) => for _ in 0..keys {
        map.put(size, 1)
        size += 1
      }
      :leave(keys) => for _ in 0..min(keys, size) {
        size -= 1
        map.remove(size)
      }
      :turnover(rounds, batch) => for _ in 0..rounds {
        for id in visitor..visitor + batch { map.put(id, 1) }
        map.retain((id, _) => id < 1000)
        visitor += batch
      }
      :merge(maps, room, visitors) => for _ in 0..maps {
        var other = spending(0, size, room, seed)
        for id in visitor..visitor + visitors { other.put(id, 1) }
        map = map.merge(other, (x, _) => x)
        visitor += visitors
      }
    }
  }

  (map, size)
}

// A range that holds for 96% of seeds would fail this less than once in a billion histories.
test "a range holds for 94% of seeds, however keys came, went or were merged" (
  history: History,
  capacity: Room,
) {
  set_time_limit(120s)
  var hits = 0
  for seed in 0..4000 {
    (map, size) = after(history, capacity, u64(seed))
    hits += Int(map.estimate_count((id, _) => id < 1000).includes(F64(size)))
  }

  expect hits >= 3760
}
