// Tries the estimates on single maps, mostly against answers that were worked out by hand.
// trials.tests has what only shows over many seeds.
import ../samplemap { Count, SampleMap, SeedMismatch, Total }
import ./helpers { count_text, is_near, map_at, spending, total_text }

fn exactly(count: F64) -> Count { Count { value: count, low: count, high: count } }

test "estimates are exact until a key is evicted" {
  map = spending(0, 20, 20)
  expect map.rate() == 1.0 and map.estimate_size() == exactly(20.0)
  expect map.estimate_count((_, spent) => spent > 6) == exactly(6.0)
  expect map.estimate_count((_, _) => false) == exactly(0.0)
  expect map.estimate_sum((_, spent) => spent) == Total { value: 90.0, standard_error: 0.0 }

  overlap = map.compare(spending(15, 25, 20))
  expect overlap.only_first == exactly(15.0) and overlap.only_second == exactly(5.0)
  expect overlap.both == exactly(5.0) and overlap.similarity == 0.2
}

// The thresholds for two rates at which estimates are easy to work out.
const one_quarter = 1 << 51
const three_quarters = 3 << 51

// At a rate of 3/4, a sum is 4/3 of the kept one, and its standard error is 2/3 of the root of the
// amounts' squares.
fn total_of(amounts: [F64]) -> Total {
  map_at(three_quarters, 0, amounts.size).estimate_sum((_, number) => amounts[number])
}

test "a sum and its standard error are scaled by the rate" {
  expect map_at(three_quarters, 0, 0).rate() == 0.75
  expect total_of([9.0, 12.0]) == Total { value: 28.0, standard_error: 10.0 }
  expect total_of([0.0, 0.375, 0.0]) == Total { value: 0.5, standard_error: 0.25 }
}

test "refunds are taken off a sum, and add to its standard error" {
  expect total_of([9.0, -12.0]) == Total { value: -4.0, standard_error: 10.0 }
  expect total_of([-9.0, -12.0]) == Total { value: -28.0, standard_error: 10.0 }
  expect spending(0, 20, 20).estimate_sum((_, spent) => spent - 5)
    == Total { value: -10.0, standard_error: 0.0 }
}

test "amounts that cancel out still have a standard error" {
  expect total_of([3.0, -3.0, -3.0, 3.0]) == Total { value: 0.0, standard_error: 4.0 }
  expect total_of([0.0, -0.0]) == Total { value: 0.0, standard_error: none }
  expect total_of([]) == Total { value: 0.0, standard_error: none }
}

test "amounts have a standard error even if an F64 can't hold their squares" {
  unit = each(1e-300, 1e-200, 1e-160, 1e-141, 1e139, 1e160, 1e300)
  total = total_of([9.0 * unit, 0.0, -12.0 * unit])
  expect is_near(total.value, -4.0 * unit)
  expect total.standard_error is some(error) and is_near(error, 10.0 * unit)
}

test "a sum may round at a rate of 1, and still has a standard error of 0" {
  var map = SampleMap<Int, F64>.new(10, 7)
  for key in 0..10 { map.put(key, 0.10) }
  expect map.estimate_sum((_, amount) => amount)
    == Total { value: 0.9999999999999999, standard_error: 0.0 }
}

test "a sum is infinite if it overflows, and NaN if the ordinary keys overflow the other way" {
  var map = SampleMap<Int, F64>.with_names(10, 7, [2, 6])
  for key in [2, 6] { map.put(key, 1e308) }
  expect map.estimate_sum((_, amount) => amount)
    == Total { value: F64.infinity(), standard_error: 0.0 }

  for key in [0, 1] { map.put(key, -1e308) }
  total = map.estimate_sum((_, amount) => amount)
  expect total.value.is_nan() and total.standard_error == 0.0
}

type Usd = Decimal(2)

test "a Decimal is added as its value, and large Ints don't overflow" {
  map = spending(0, 4, 4)
  price: Usd = 1.25
  expect map.estimate_sum((_, _) => price).value == 5.0
  expect map.estimate_sum((_, _) => Int.min_value()).value == 4.0 * F64(Int.min_value())
}

// The ends of a range are the sizes n for which x, which is 29 or 31, is 1.96 standard
// deviations from what's expected. They solve (x - 0.75 * n)^2 = 1.96^2 * n * 0.75 * 0.25.
test "a count and its range are scaled by the rate" {
  map = map_at(three_quarters, 0, 36)
  count = map.estimate_count((_, number) => number < 30)
  expect count.value == 40.0 and map.estimate_size().value == 48.0
  expect is_near(count.low, 32.24124886825848) and is_near(count.high, 49.27693160383367)
  expect map.estimate_count((_, _) => true) == map.estimate_size()
}

test "a range starts at 0 if no key was kept, and never below the keys that were" {
  nothing = map_at(one_quarter, 0, 0).estimate_size()
  expect nothing.value == 0.0 and nothing.low == 0.0 and is_near(nothing.high, 18.667704810055636)
  one = map_at(one_quarter, 0, 1).estimate_size()
  expect one.value == 4.0 and one.low == 1.0 and is_near(one.high, 24.96077728244588)
  twenty = map_at(one_quarter, 0, 20).estimate_size()
  expect twenty.value == 80.0
  expect is_near(twenty.low, 51.61127972628546) and is_near(twenty.high, 121.40554228644179)
}

test "a million keys are estimated from twenty" {
  twenty = spending(0, 20, 20)
  expect count_text(twenty.estimate_size(), 2) == "20.00, from 20.00 to 20.00"
  expect total_text(twenty.estimate_sum((_, _) => 1), 2) == "20.00 with an error of 0.00"

  million = spending(0, 1_000_000, 20)
  expect million.threshold == 202_550_668_829
  expect count_text(million.estimate_size(), 2) == "889377.39, from 540926.25 to 1427699.13"
  expect total_text(million.estimate_sum((_, _) => 1), 2) == "889377.39 with an error of 198868.59"
}

test "a map that has only just overflowed doesn't call its estimates exact" {
  map = spending(0, 10_001, 10_000)
  expect count_text(map.estimate_size(), 4) == "10000.5742, from 10000.0000 to 10003.0597"
  expect total_text(map.estimate_sum((_, _) => 1), 4) == "10000.5742 with an error of 0.7578"
}

test "finding nothing in a sample isn't taken for certainty" {
  map = spending(0, 1000, 10)
  count = map.estimate_count((_, _) => false)
  expect count.value == 0.0 and count.low == 0.0 and count.high > 3.0 / map.rate()
  expect map.estimate_sum((_, _) => 0) == Total { value: 0.0, standard_error: none }
}

test "empty maps have no similarity, and different seeds can't be compared" {
  empty = spending(0, 0, 5)
  expect empty.compare(empty).similarity is none
  expect empty.compare(spending(0, 0, 5, seed: 8)) fails SeedMismatch {}
}

test "different seeds can't be compared, even after evictions" {
  size = each(0, 100)
  expect spending(0, 100, 5).compare(spending(0, size, 5, seed: 8)) fails SeedMismatch {}
  expect spending(0, size, 5).compare(spending(0, 100, 5, seed: 8)) fails SeedMismatch {}
}

test "similarity doesn't depend on how much room each map has" {
  large = spending(0, 1000, 500)
  same = spending(0, 1000, 10)
  apart = spending(1000, 2000, 10)
  expect large.compare(same).similarity == 1.0 and same.compare(large).similarity == 1.0
  expect large.compare(apart).similarity == 0.0 and apart.compare(large).similarity == 0.0
}

test "maps have no similarity if their keys are all outside the shared sample" {
  var narrow = spending(0, 1000, 1)
  narrow.retain((_, _) => false)
  few = spending(1000, 1005, 5)
  expect few.compare(narrow).similarity is none and narrow.compare(few).similarity is none
}

test "a count's range is in order, and allows for the kept keys" (size: u8, room: u8, seed: u64) {
  map = spending(0, size, Int(room) + 1, seed)
  count = map.estimate_size()
  expect F64(map.entries.size) <= count.low <= count.value <= count.high
}

test "a comparison counts the keys of the join and the differences" (
  start: u8,
  room: u8,
  seed: u64,
) {
  a = spending(0, 200, Int(room) + 1, seed)
  b = spending(start, 300, 40, seed)
  overlap = a.compare(b)
  expect overlap.both == a.join(b).estimate_size()
  expect overlap.only_first == a.subtract(b).estimate_size()
  expect overlap.only_second == b.subtract(a).estimate_size()
}
