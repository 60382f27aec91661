// Estimates for the whole population. Each kept key stands for 1 / rate keys (the Horvitz-Thompson
// estimator). That's unbiased although the threshold adapts, even with removals, because the
// threshold is never the hash of a key that's kept.

part of samplemap

// A number of keys. The true number is from `low` to `high` for about 95% of seeds or more, and at
// least 94% however few of those keys were kept or evicted. All three are exact if the rate is 1.
pub data Count { value: F64, low: F64, high: F64 }

// A sum over keys. Its standard error is 0 if the rate is 1. Otherwise it's none if the kept
// amounts are all 0, since they then say nothing about how large the others may be.
pub data Total { value: F64, standard_error: F64? }

// How two populations' keys overlap. `similarity` is the share of all their keys that both have
// (the Jaccard index), or none if neither map has a key that both cover.
pub data Overlap { only_first: Count, both: Count, only_second: Count, similarity: F64? }

// 95% of a normal distribution is within this many standard deviations of its mean.
const deviations = 1.96

// The share of all keys that the map covers. It's 1 until the first eviction, and never 0.
pub fn SampleMap.rate(self) -> F64 {
  claim 0.0 < result <= 1.0
  claim identical(result, rate_under(@threshold))

  rate_under(@threshold)
}

// Estimates how many keys the population has.
pub fn SampleMap.estimate_size(self) -> Count {
  claim identical(result, scaled_count(@entries.size, @rate()))

  scaled_count(@entries.size, @rate())
}

// Estimates how many of the population's keys pass a test.
pub fn SampleMap.estimate_count(self, matches: fn(K, V) -> Bool) -> Count {
  claim identical(result, scaled_count(@entries.count(matches), @rate()))

  scaled_count(@entries.count(matches), @rate())
}

// Estimates the sum of an amount over the population. If a few keys hold most of the sum, a sample
// usually misses them, and then both the value and its standard error are too low. It adds in
// floating point, so it may round even at a rate of 1. For an exact total, add up `entries`.
pub fn SampleMap.estimate_sum<K, V, N: Number>(self, amount_of: fn(K, V) -> N) -> Total {
  spec kept_sum = @entries.map((key, value) => F64(amount_of(key, value))).sum()
  claim if @rate() == 1.0 {
    identical(result.value, kept_sum) and result.standard_error == 0.0
  } else {
    identical(result.value, kept_sum / @rate())
  }

  var sum = 0.0, sum_of_squares = 0.0, root_of_extremes = 0.0
  for key, value in @entries {
    amount = F64(amount_of(key, value))
    sum += amount

    // Squares can overflow or round to 0. hypot avoids that, but is too slow for every amount.
    with_square = sum_of_squares + amount * amount
    if 1e-280 < with_square < 1e280 {
      sum_of_squares = with_square
    } else if amount != 0.0 {
      root_of_extremes = root_of_extremes.hypot(amount)
    }
  }

  if @threshold == hash_limit { return Total { value: sum, standard_error: 0.0 } }

  rate = @rate()
  root_of_squares = sum_of_squares.sqrt().hypot(root_of_extremes)
  error = root_of_squares * (1.0 - rate).sqrt() / rate
  Total { value: sum / rate, standard_error: if root_of_squares == 0.0 { none } else { error } }
}

// Estimates how this population's keys overlap with another's, from the keys that both maps cover.
pub fn SampleMap.compare<K, V, W: Owned>(self, other: SampleMap<K, W>) -> Overlap
    fails SeedMismatch {
  // The keys that the other map keeps, and that it knows to be absent. The rest aren't counted.
  spec shared = @entries.count((key, _) => other.get(key) is :kept(_))
  spec ours = @entries.count((key, _) => other.get(key) is :absent)
  spec theirs = other.entries.count((key, _) => @get(key) is :absent)
  spec lower_rate = rate_under(min(@threshold, other.threshold))

  claim fails == (@seed != other.seed)
  claim if succeeds {
    identical(result.only_first, scaled_count(ours, lower_rate))
      and identical(result.both, scaled_count(shared, lower_rate))
      and identical(result.only_second, scaled_count(theirs, lower_rate))
  }

  claim if succeeds {
    if result.similarity is some(similarity) {
      ours + shared + theirs > 0
        and identical(similarity, F64(shared) / F64(ours + shared + theirs))
    } else {
      ours + shared + theirs == 0
    }
  }

  claim if succeeds and result.similarity is some(similarity) { 0.0 <= similarity <= 1.0 }

  threshold = @shared_threshold(other)
  only_first = @count_missing_from(other, threshold)
  only_second = other.count_missing_from(self, threshold)

  // A key that both maps keep is under both thresholds.
  both = @entries.count((key, _) => other.entries.has(key))
  either = only_first + both + only_second
  rate = rate_under(threshold)
  Overlap {
    only_first: scaled_count(only_first, rate),
    both: scaled_count(both, rate),
    only_second: scaled_count(only_second, rate),
    similarity: if either == 0 { none } else { F64(both) / F64(either) },
  }
}

fn SampleMap.count_missing_from<K, V, W: Owned>(
  self,
  other: SampleMap<K, W>,
  threshold: Threshold,
) -> Size {
  @entries.count((key, _) => hash_of(key, @seed) < threshold and not other.entries.has(key))
}

fn rate_under(threshold: Threshold) -> F64 {
  claim (result * F64(hash_limit) - F64(threshold)).abs() <= 1e-15 * F64(threshold)
  claim (result == 1.0) == (threshold == hash_limit)

  F64(threshold) / F64(hash_limit)
}

// The range allows for half a kept key more at each end (a continuity correction). Keys are kept
// whole, so without that it would miss far too often when only a few were kept or evicted.
fn scaled_count(kept: Size, rate: F64) -> Count {
  claim if rate == 1.0 {
    result.value == F64(kept) and result.low == F64(kept) and result.high == F64(kept)
  } else {
    identical(result.value, F64(kept) / rate)
  }

  seen = F64(kept)
  if rate == 1.0 { return Count { value: seen, low: seen, high: seen } }

  // The population has at least the keys that were kept.
  Count {
    value: seen / rate,
    low: if kept == 0 { 0.0 } else { max(seen, score_bound(seen - 0.5, rate, -1.0)) },
    high: score_bound(seen + 0.5, rate, 1.0),
  }
}

// The lower end (if `sign` is -1) or the upper end (if it's 1) of a score interval: the sizes of
// population for which `seen` is within `deviations` of what's expected. Unlike the value plus or
// minus an error, that doesn't shrink to nothing when no key was kept.
fn score_bound(seen: F64, rate: F64, sign: F64) -> F64 {
  slack = deviations * deviations * (1.0 - rate)
  middle = seen + slack / 2.0
  spread = (slack * (seen + slack / 4.0)).sqrt()
  (middle + sign * spread) / rate
}
