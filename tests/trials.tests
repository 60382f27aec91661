// Tries the estimates over many seeds, to see that they're unbiased and that their ranges hold.
// The seeds are fixed, so a test with no parameters gives the same figures on every run.
import ../samplemap { Count, SampleMap, SeedMismatch, Total }
import ./helpers { spending }

// Limits on the share of seeds whose range includes the truth. Over a thousand seeds, such a share
// has a standard deviation of 0.007.

// README.md promises this of every count.
const promised_share = 0.94

// A sum's range is 1.96 standard errors each way. That aims at 95% and promises nothing, so this
// allows it about three and a half standard deviations.
const least_share_for_sum = 0.925

// Turnover and merges once took ranges under the promise, and README.md now gives 95.7% as their
// worst case. That's five standard deviations above this, over the 20,000 seeds that they're given.
const least_share_after_turnover = 0.95

// These catch a range that's too wide. The whole key that it allows at each end takes it to 96% or
// 97% for most groups here, and to 98% for a small one, which has some 16 kept keys.
const most_share = 0.975
const most_share_for_small_group = 0.99

// What the seeds that have been tried say of a number that's known.
data Trial { truth: F64, seeds: Int = 0, total: F64 = 0.0, hits: Int = 0 }

// Adds an estimate that has no range.
fn Trial.add_value(edit self, value: F64) {
  @seeds += 1
  @total += value
}

fn Trial.add_count(edit self, count: Count) {
  @add_value(count.value)
  @hits += Int(count.low <= @truth <= count.high)
}

fn Trial.add_sum(edit self, sum: Total) {
  error = sum.standard_error else panic("some amounts aren't 0")
  @add_value(sum.value)
  @hits += Int((sum.value - @truth).abs() <= 1.96 * error)
}

fn Trial.share_held(self) -> F64 { F64(@hits) / F64(@seeds) }

// How far the mean estimate is from the truth, as a share of the truth.
fn Trial.bias(self) -> F64 { (@total / F64(@seeds) / @truth - 1.0).abs() }

// About three standard deviations of the mean, which are at most 0.8% in the trials that use this.
const most_bias = 0.025

// Expects a count to be unbiased, with a range that's neither too narrow nor too wide.
fn expect_fair(trial: Trial, most_held: F64 = most_share) {
  expect trial.bias() < most_bias
  expect promised_share <= trial.share_held() <= most_held
}

// The trial of one count, with each seed under `seeds`.
fn trial_of(truth: Int, seeds: Int, count_with: fn(u64) -> Count fails SeedMismatch) -> Trial {
  var trial = Trial { truth: F64(truth) }
  for seed in 0..seeds { trial.add_count(count_with(u64(seed))) }
  trial
}

// A small capacity makes a bias large: being off by one key would be 12%. The mean of these runs
// has a standard deviation of under 1%.
test "estimates are unbiased, even after removals" {
  var size = Trial { truth: 50.0 }, sum = Trial { truth: 225.0 }
  for seed in 0..4000 {
    var map = spending(0, 60, 8, u64(seed))
    for id in 0..40 { map.remove(id) }
    for id in 60..90 { map.put(id, id % 10) }
    size.add_count(map.estimate_size())
    sum.add_value(map.estimate_sum((_, spent) => spent).value)
  }

  expect size.bias() < 0.03 and sum.bias() < 0.03
}

test "ranges include the truth for about 95% of seeds" {
  capacity = each(60, 200)
  var size = Trial { truth: 400.0 }, low_spenders = Trial { truth: 120.0 }
  var sum = Trial { truth: 1800.0 }
  for seed in 0..1000 {
    map = spending(0, 400, capacity, u64(seed))
    size.add_count(map.estimate_size())
    low_spenders.add_count(map.estimate_count((_, spent) => spent < 3))
    sum.add_sum(map.estimate_sum((_, spent) => spent))
  }

  for trial in [size, low_spenders] { expect_fair(trial) }
  expect least_share_for_sum <= sum.share_held() <= most_share
}

test "estimates from two maps are unbiased, and their ranges hold, when their thresholds differ" {
  var only_first = Trial { truth: 200.0 }, both = Trial { truth: 100.0 }
  var only_second = Trial { truth: 150.0 }, either = Trial { truth: 450.0 }
  var low_spenders = Trial { truth: 180.0 }, similarity = Trial { truth: 100.0 / 450.0 }
  for seed in 0..1000 {
    a = spending(0, 300, 150, u64(seed))
    b = spending(200, 450, 40, u64(seed))
    overlap = a.compare(b)
    only_first.add_count(overlap.only_first)
    both.add_count(overlap.both)
    only_second.add_count(overlap.only_second)
    similarity.add_value(overlap.similarity else panic("each map has keys"))

    // This merge doesn't fit, so it lowers the threshold further.
    merged = b.merge(a, (x, _) => x)
    either.add_count(merged.estimate_size())
    low_spenders.add_count(merged.estimate_count((_, spent) => spent < 4))
  }

  for trial in [only_first, only_second, either, low_spenders] { expect_fair(trial) }
  expect_fair(both, most_held: most_share_for_small_group)
  expect similarity.bias() < most_bias
}

// Each map names some keys that the other has and doesn't name, and some that nobody has.
test "estimates from two maps are unbiased, and their ranges hold, when their lists differ" {
  var only_first = Trial { truth: 200.0 }, both = Trial { truth: 100.0 }
  var only_second = Trial { truth: 150.0 }, either = Trial { truth: 450.0 }
  for seed in 0..1000 {
    var a = SampleMap<Int, Int>.with_names(150, u64(seed), List.filled_by(50, i => i * 10))
    var b = SampleMap<Int, Int>.with_names(72, u64(seed), List.filled_by(32, i => i * 15))
    for id in 0..300 { a.put(id, 1) }
    for id in 200..450 { b.put(id, 1) }
    overlap = a.compare(b)
    only_first.add_count(overlap.only_first)
    both.add_count(overlap.both)
    only_second.add_count(overlap.only_second)
    either.add_count(b.merge(a, (x, _) => x).estimate_size())
  }

  for trial in [only_first, only_second, either] { expect_fair(trial) }
  expect_fair(both, most_held: most_share_for_small_group)
}

// The names are chosen without regard to hashes, so the map mustn't choose among them by theirs. It
// has room when they're asked for, or is just full, or has overflowed by a little or a lot.
test "estimates are unbiased, and their ranges hold, whenever keys are asked to be named" {
  seen = each(50, 100, 105, 400)
  var asked = Trial { truth: 40.0 }, all = Trial { truth: 400.0 }
  for seed in 0..1000 {
    var map = spending(0, seen, 100, u64(seed))
    for id in 0..400 by 10 {
      map.add_name(id) catch _ {}
    }

    for id in seen..400 { map.put(id, id % 10) }
    asked.add_count(map.estimate_count((id, _) => id % 10 == 0))
    all.add_count(map.estimate_size())
  }

  // A group that's all named is exact, so its range always holds.
  expect_fair(asked, most_held: 1.0)
  expect_fair(all)
}

test "a sum with refunds is unbiased, and its standard error holds" {
  var sum = Trial { truth: 200.0 }
  for seed in 0..1000 {
    sum.add_sum(spending(0, 400, 60, u64(seed)).estimate_sum((_, spent) => spent - 4))
  }

  // The refunds leave a small sum, whose mean has a standard deviation of 2.3%.
  expect sum.bias() < 0.075
  expect least_share_for_sum <= sum.share_held() <= most_share
}

test "a range holds if few keys match, or few were evicted" {
  (size, capacity, matching) = each((400, 20, 3), (101, 100, 101))
  trial = trial_of(matching, 1000, seed => {
    spending(0, size, capacity, seed).estimate_count((id, _) => id < matching)
  })

  expect trial.share_held() >= promised_share
}

test "the range of a small group in a large population holds" {
  set_time_limit(120s)
  trial = trial_of(17, 1000, seed => {
    spending(0, 100_000, 1000, seed).estimate_count((id, _) => id < 17)
  })

  expect trial.share_held() >= promised_share
}

test "the range of a map's size holds just after it has overflowed" {
  trial = trial_of(1001, 1000, seed => spending(0, 1001, 1000, seed).estimate_size())
  expect trial.share_held() >= promised_share
}

test "the range of one key in two holds" {
  trial = trial_of(1, 1000, seed => spending(0, 2, 1, seed).estimate_count((id, _) => id == 0))
  expect trial.share_held() >= promised_share
}

test "the range of a small difference between two populations holds" {
  trial = trial_of(17, 1000, seed => {
    spending(0, 10_000, 100, seed).compare(spending(17, 10_000, 100, seed)).only_first
  })

  expect trial.share_held() >= promised_share
}

// A map's own keys set its threshold, which matters most when they're few. rates.tests takes the
// rate as given. Each share here has a standard deviation of under 0.002.
test "a range holds for 94% of seeds in the smallest maps, for a group of any size" {
  size = each(2..=5)
  for capacity in 1..size {
    var trials = List.filled_by(size + 1, group => Trial { truth: F64(group) })
    for seed in 0..20_000 {
      map = spending(0, size, capacity, u64(seed))
      for group, edit trial in trials { trial.add_count(map.estimate_count((id, _) => id < group)) }
    }

    for trial in trials { expect trial.share_held() >= promised_share }
  }
}

// The keys under `staying` stay, while each round puts a batch of new keys and then removes them.
fn after_turnover(
  capacity: Int,
  staying: Int,
  rounds: Int,
  batch: Int,
  seed: u64,
) -> SampleMap<Int, Int> {
  var map = spending(0, staying, capacity, seed)
  for round in 0..rounds {
    first = 1000 + round * batch
    for id in first..first + batch { map.put(id, 1) }
    for id in first..first + batch { map.remove(id) }
  }

  map
}

test "the range of a small map's size holds when keys come and go" {
  set_time_limit(120s)
  (capacity, staying, rounds, batch) =
    each((1, 1, 30, 1), (2, 1, 400, 2), (4, 2, 150, 3), (7, 3, 400, 5))
  trial = trial_of(staying, 20_000, seed => {
    after_turnover(capacity, staying, rounds, batch, seed).estimate_size()
  })

  expect trial.share_held() >= least_share_after_turnover
}

test "the range of a key that many small maps share holds when they're merged" {
  set_time_limit(120s)
  trial = trial_of(1, 20_000, seed => {
    var all = SampleMap<Int, Int>.new(1000, seed)
    for visitor in 1000..1030 {
      var map = spending(0, 1, 1, seed)
      map.put(visitor, 1)
      all = all.merge(map, (x, _) => x)
    }

    all.estimate_count((id, _) => id == 0)
  })

  expect trial.share_held() >= least_share_after_turnover
}

type Room = Int where 1 <= it <= 6
type Few = Int where 1 <= it <= 4
type Rounds = Int where 10 <= it <= 40

// What may happen to a map. None of it depends on a hash.
type Event =
  | arrive(keys: Few)
  | leave(keys: Few)
  | turnover(rounds: Rounds, batch: Few)
  | merge(maps: Rounds, capacity: Room, visitors: Few)

type History = List<Event> where it.size <= 5

// Returns the map, and how many of the ids from 0 up are in its population. Visitors start at 1000.
fn after(history: History, capacity: Room, seed: u64) -> (SampleMap<Int, Int>, Int) {
  var map = spending(0, 1, capacity, seed), size = 1, visitor = 1000
  for event in history {
    match event {
      :arrive(keys) => for _ in 0..keys {
        map.put(size, 1)
        size += 1
      }
      :leave(keys) => for _ in 0..min(keys, size) {
        size -= 1
        map.remove(size)
      }
      :turnover(rounds, batch) => for _ in 0..rounds {
        for id in visitor..visitor + batch { map.put(id, 1) }
        map.retain((id, _) => id < 1000)
        visitor += batch
      }
      :merge(maps, room, visitors) => for _ in 0..maps {
        var other = spending(0, size, room, seed)
        for id in visitor..visitor + visitors { other.put(id, 1) }
        map = map.merge(other, (x, _) => x)
        visitor += visitors
      }
    }
  }

  (map, size)
}

// A range that holds for 96% of seeds would fail this less than once in a billion histories.
test "a range holds for 94% of seeds, however keys came, went or were merged" (
  history: History,
  capacity: Room,
) {
  set_time_limit(120s)

  // The population is the same with every seed.
  (_, size) = after(history, capacity, 0)
  trial = trial_of(size, 4000, seed => {
    after(history, capacity, seed).0.estimate_count((id, _) => id < 1000)
  })

  expect trial.share_held() >= promised_share
}
