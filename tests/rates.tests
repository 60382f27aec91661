// Tries the estimates across the whole span of rates, from one key in 2^53 to every key.
import random
import ../samplemap { Count, Threshold }
import ./helpers { is_near, map_at }

const full = 1 << 53

fn rate_at(threshold: Threshold) -> F64 { F64(threshold) * F64.epsilon() / 2.0 }

// Each thousandth of the rates under 1, and steps of about a tenth toward each end.
fn thresholds() -> List<Threshold> {
  var all = List<Threshold>(), gap = 1
  for thousandths in 1..1000 { all.push(full / 1000 * thousandths) }
  while gap < full / 2 {
    all.extend([1 + gap, full - gap])
    gap += gap.ceil_div(10)
  }

  all
}

// The size n for which `seen` = n * rate - `deviations` * sqrt(n * rate * (1 - rate)). That's a
// quadratic in sqrt(n * rate), which isn't how the package solves it.
fn size_at(deviations: F64, seen: F64, rate: F64) -> F64 {
  half = deviations * (1.0 - rate).sqrt() / 2.0
  (half + (half * half + seen).sqrt()).powi(2) / rate
}

fn expect_count(count: Count, kept: Int, threshold: Threshold) {
  seen = F64(kept)
  rate = rate_at(threshold)
  expect count.value == seen / rate
  if threshold == full {
    expect count.low == seen and count.high == seen
  } else {
    low = if kept == 0 { 0.0 } else { max(seen, size_at(-1.96, seen - 1.0, rate)) }
    expect is_near(count.low, low) and is_near(count.high, size_at(1.96, seen + 1.0, rate))
  }
}

// Checks every estimate of a map that has kept the numbers under `size`.
fn expect_estimates(threshold: Threshold, size: Int) {
  map = map_at(threshold, 0, size)
  rate = rate_at(threshold)
  expect map.rate() == rate
  expect_count(map.estimate_size(), size, threshold)
  expect_count(map.estimate_count((_, number) => number % 2 == 1), size / 2, threshold)

  amounts = List.filled_by(size, number => number - 1)
  squares = F64(amounts.sum(amount => amount * amount))
  total = map.estimate_sum((_, number) => number - 1)
  expect total.value == F64(amounts.sum()) / rate
  if threshold == full {
    expect total.standard_error == 0.0
  } else if size == 0 {
    expect total.standard_error is none
  } else {
    expect total.standard_error is some(error)
      and is_near(error, (squares * (1.0 - rate)).sqrt() / rate)
  }
}

// Checks a comparison with a map whose threshold is no lower, from each side.
fn expect_overlap(threshold: Threshold, higher: Threshold) {
  a = map_at(threshold, 0, 5)
  b = map_at(higher, 2, 9)
  for (overlap, first, second) in [(a.compare(b), 2, 4), (b.compare(a), 4, 2)] {
    expect_count(overlap.only_first, first, threshold)
    expect_count(overlap.both, 3, threshold)
    expect_count(overlap.only_second, second, threshold)
    expect overlap.similarity == 3.0 / 9.0
  }
}

test "each kept key stands for 1 / rate keys, from the lowest rate to a rate of 1" {
  expect_estimates(1, 0)
  for threshold in thresholds() + [full] {
    for size in [0, 1, 2, 7, 300] { expect_estimates(threshold, size) }
    expect_overlap(threshold, threshold)
    expect_overlap(threshold, full)
  }
}

type Bits = Int where 0 <= it <= 52

test "each kept key stands for 1 / rate keys at any threshold" (seed: u64, bits: Bits, size: u16) {
  // A threshold that was drawn evenly would hardly ever be near either end.
  var rng = random.new(seed)
  gap = rng.below(1 << bits)
  threshold = each(2 + gap, full - gap)
  expect_estimates(threshold, size)
  expect_overlap(threshold, threshold + rng.below(full - threshold + 1))
}

// The chance that the number of kept keys is at most `most` and passes a test, if each of `size`
// keys is kept with a chance of `rate`.
fn chance_of(size: F64, rate: F64, most: Int, passes: fn(Int) -> Bool) -> F64 {
  // The binomial distribution's terms can be too small for an F64, so this follows their logarithm.
  var chance = 0.0, term = size * (1.0 - rate).ln()
  for kept in 0..=most {
    if F64(kept) > size { break }
    if passes(kept) { chance += term.exp() }
    term += ((size - F64(kept)) / F64(kept + 1) * rate / (1.0 - rate)).ln()
  }

  chance
}

// The chance of a range that includes the truth. `counts` has the answer for each number of kept
// keys, and any larger number is taken as a miss.
fn chance_of_holding(truth: F64, rate: F64, counts: [Count]) -> F64 {
  chance_of(truth, rate, counts.size - 1, kept => counts[kept].low <= truth <= counts[kept].high)
}

// This works the chance out, and so has no sampling error to allow for.
test "a range has a 94.5% chance of holding, at any rate and however few keys are kept or evicted" {
  for threshold in thresholds() {
    map = map_at(threshold, 0, 80)
    counts = List.filled_by(81, kept => map.estimate_count((_, number) => number < kept))

    // The chance is lowest for a truth that one of the ranges has only just missed.
    for count in counts[..30] {
      for truth in [max(count.low.ceil() - 1.0, 0.0), count.high.floor() + 1.0] {
        expect chance_of_holding(truth, rate_at(threshold), counts) >= 0.945
      }
    }
  }
}

// The chance that at most `kept` of `size` keys are kept.
fn chance_of_at_most(kept: Int, size: F64, rate: F64) -> F64 {
  chance_of(size, rate, kept, _ => true)
}

// Turnover and merges move a map's rate by how many keys it has kept. So one map can risk a miss at
// each end at that end's worst rate, and the two chances add up.
test "each end of a range has at most a 3% chance of missing, at any rate" {
  for threshold in thresholds() {
    map = map_at(threshold, 0, 30)
    rate = rate_at(threshold)
    for kept in 0..=30 {
      count = map.estimate_count((_, number) => number < kept)
      expect chance_of_at_most(kept, count.high.floor() + 1.0, rate) <= 0.03
      below = count.low.ceil() - 1.0
      if below >= F64(kept) { expect chance_of_at_most(kept - 1, below, rate) >= 0.97 }
    }
  }
}
