// Estimates for the whole population. A named key stands for itself alone, and each kept ordinary
// key for 1 / rate keys (the Horvitz-Thompson estimator). That's unbiased although the threshold
// adapts, even with removals, because the threshold is never the hash of a kept ordinary key.

part of samplemap

// A number of keys. The true number is from `low` to `high` for about 95% of seeds or more, and at
// least 94% however few of those keys were kept or evicted. All three are exact if the rate is 1.
pub data Count { value: F64, low: F64, high: F64 }

// A sum over keys. Its standard error is that of the ordinary keys, and 0 if the rate is 1.
// Otherwise it's none if their kept amounts are all 0, since those then say nothing about how large
// the others may be.
pub data Total { value: F64, standard_error: F64? }

// How two populations' keys overlap. `similarity` is the share of all their keys that both have
// (the Jaccard index), or none if neither map has a key that their join covers.
pub data Overlap { only_first: Count, both: Count, only_second: Count, similarity: F64? }

// 95% of a normal distribution is within this many standard deviations of its mean.
const deviations = 1.96

// The share of ordinary keys that the map covers. It's 1 until the first eviction, and never 0.
pub fn SampleMap.rate(self) -> F64 {
  claim 0.0 < result <= 1.0
  claim identical(result, rate_under(@threshold))

  rate_under(@threshold)
}

// Estimates how many keys the population has.
pub fn SampleMap.estimate_size(self) -> Count {
  spec named = @entries.count((key, _) => @names.has(key))
  spec ordinary = count_ordinary(@entries, @names)
  claim identical(result, Tally { named, ordinary }.estimate(@rate()))

  Tally { named: @named_size, ordinary: @entries.size - @named_size }.estimate(@rate())
}

// Estimates how many of the population's keys pass a test.
pub fn SampleMap.estimate_count(self, matches: fn(K, V) -> Bool) -> Count {
  spec named = @entries.count((key, value) => @names.has(key) and matches(key, value))
  spec ordinary = @entries.count((key, value) => not @names.has(key) and matches(key, value))
  claim identical(result, Tally { named, ordinary }.estimate(@rate()))

  var tally = Tally {}
  for key, value in @entries {
    if matches(key, value) { tally.add(is_named(key, @names)) }
  }

  tally.estimate(@rate())
}

// Estimates the sum of an amount over the population. If a few keys hold most of the sum, name
// them: a sample usually misses them, and then the value and its standard error are too low. It
// adds in floating point, so it may round even at a rate of 1. For an exact total, add up
// `entries`.
pub fn SampleMap.estimate_sum<K, V, N: Number>(self, amount_of: fn(K, V) -> N) -> Total {
  spec of_named = @entries
    .filter_map((key, value) => if @names.has(key) { F64(amount_of(key, value)) } else { none })
    .sum()
  spec of_ordinary = @entries
    .filter_map((key, value) => if @names.has(key) { none } else { F64(amount_of(key, value)) })
    .sum()
  claim if @rate() == 1.0 {
    identical(result.value, of_named + of_ordinary) and result.standard_error == 0.0
  } else {
    identical(result.value, of_named + of_ordinary / @rate())
  }

  var named_sum = 0.0, sum = 0.0, sum_of_squares = 0.0, root_of_extremes = 0.0
  for key, value in @entries {
    amount = F64(amount_of(key, value))
    if is_named(key, @names) {
      named_sum += amount
      continue
    }

    sum += amount

    // Squares can overflow or round to 0. hypot avoids that, but is too slow for every amount.
    with_square = sum_of_squares + amount * amount
    if 1e-280 < with_square < 1e280 {
      sum_of_squares = with_square
    } else if amount != 0.0 {
      root_of_extremes = root_of_extremes.hypot(amount)
    }
  }

  if @threshold == hash_limit { return Total { value: named_sum + sum, standard_error: 0.0 } }

  rate = @rate()
  root_of_squares = sum_of_squares.sqrt().hypot(root_of_extremes)
  error = root_of_squares * (1.0 - rate).sqrt() / rate
  Total {
    value: named_sum + sum / rate,
    standard_error: if root_of_squares == 0.0 { none } else { error },
  }
}

// Estimates how this population's keys overlap with another's, from the keys that a join covers.
pub fn SampleMap.compare<K, V, W: Owned>(self, other: SampleMap<K, W>) -> Overlap
    fails SeedMismatch {
  // The keys that the other map keeps, and that it knows to be absent.
  spec shared = @tally_with(other, key => other.get(key) is :kept(_))
  spec ours = @tally_with(other, key => other.get(key) is :absent)
  spec theirs = other.tally_with(self, key => @get(key) is :absent)
  spec named = ours.named + shared.named + theirs.named
  spec ordinary = ours.ordinary + shared.ordinary + theirs.ordinary
  spec lower_rate = rate_under(min(@threshold, other.threshold))

  claim fails == (@seed != other.seed)
  claim if succeeds {
    identical(result.only_first, ours.estimate(lower_rate))
      and identical(result.both, shared.estimate(lower_rate))
      and identical(result.only_second, theirs.estimate(lower_rate))
  }

  claim if succeeds { (result.similarity is none) == (named + ordinary == 0) }
  claim if succeeds and result.similarity is some(similarity) {
    if named == 0 {
      identical(similarity, F64(shared.ordinary) / F64(ordinary))
    } else {
      identical(
        similarity,
        result.both.value
          / (result.only_first.value + result.both.value + result.only_second.value),
      )
    }
  }

  claim if succeeds and result.similarity is some(similarity) { 0.0 <= similarity <= 1.0 }

  threshold = @shared_threshold(other)
  (only_first, both) = @tally_against(other, threshold)
  (only_second, _) = other.tally_against(self, threshold)
  rate = rate_under(threshold)
  Overlap {
    only_first: only_first.estimate(rate),
    both: both.estimate(rate),
    only_second: only_second.estimate(rate),
    similarity: similarity_of(only_first, both, only_second, rate),
  }
}

// Counts the keys of this map that a join covers: those that the other lacks, and those that it
// has.
fn SampleMap.tally_against<K, V, W: Owned>(
  self,
  other: SampleMap<K, W>,
  threshold: Threshold,
) -> (Tally, Tally) {
  var missing = Tally {}, shared = Tally {}
  for key, _ in @entries {
    named = is_named(key, @names) and is_named(key, other.names)
    if named or hash_of(key, @seed) < threshold {
      if other.entries.has(key) { shared.add(named) } else { missing.add(named) }
    }
  }

  (missing, shared)
}

// This map's keys that pass a test: those that both maps name, and the rest under both thresholds.
spec fn SampleMap.tally_with<K, V, W: Owned>(
  self,
  other: SampleMap<K, W>,
  passes: fn(K) -> Bool,
) -> Tally {
  Tally {
    named: @entries.count((key, _) => @names.has(key) and other.names.has(key) and passes(key)),
    ordinary: @entries.count((key, _) => {
      not (@names.has(key) and other.names.has(key))
        and hash_of(key, @seed) < min(@threshold, other.threshold)
        and passes(key)
    }),
  }
}

fn similarity_of(only_first: Tally, both: Tally, only_second: Tally, rate: F64) -> F64? {
  // With only ordinary keys the rate cancels out, and dividing by it would just add rounding.
  if only_first.named + both.named + only_second.named == 0 {
    either = only_first.ordinary + both.ordinary + only_second.ordinary
    return if either == 0 { none } else { F64(both.ordinary) / F64(either) }
  }

  shared = both.estimate(rate).value
  shared / (only_first.estimate(rate).value + shared + only_second.estimate(rate).value)
}

// How many kept keys of each kind have been counted.
data Tally { named: Size = 0, ordinary: Size = 0 }

fn Tally.add(edit self, named: Bool) {
  if named { @named += 1 } else { @ordinary += 1 }
}

fn Tally.estimate(self, rate: F64) -> Count {
  spec scaled = scaled_count(@ordinary, rate)
  claim identical(result.value, F64(@named) + scaled.value)
    and identical(result.low, F64(@named) + scaled.low)
    and identical(result.high, F64(@named) + scaled.high)
  claim if rate == 1.0 {
    result.value == F64(@named + @ordinary)
      and result.low == result.value
      and result.high == result.value
  }

  named = F64(@named)
  ordinary = scaled_count(@ordinary, rate)
  Count { value: named + ordinary.value, low: named + ordinary.low, high: named + ordinary.high }
}

fn rate_under(threshold: Threshold) -> F64 {
  claim (result * F64(hash_limit) - F64(threshold)).abs() <= 1e-15 * F64(threshold)
  claim (result == 1.0) == (threshold == hash_limit)

  F64(threshold) / F64(hash_limit)
}

// The range allows for half a kept key more at each end (a continuity correction). Keys are kept
// whole, so without that it would miss far too often when only a few were kept or evicted.
fn scaled_count(kept: Size, rate: F64) -> Count {
  claim if rate == 1.0 {
    result.value == F64(kept) and result.low == F64(kept) and result.high == F64(kept)
  } else {
    identical(result.value, F64(kept) / rate)
  }

  seen = F64(kept)
  if rate == 1.0 { return Count { value: seen, low: seen, high: seen } }

  // The population has at least the keys that were kept.
  Count {
    value: seen / rate,
    low: if kept == 0 { 0.0 } else { max(seen, score_bound(seen - 0.5, rate, -1.0)) },
    high: score_bound(seen + 0.5, rate, 1.0),
  }
}

// The lower end (if `sign` is -1) or the upper end (if it's 1) of a score interval: the sizes of
// population for which `seen` is within `deviations` of what's expected. Unlike the value plus or
// minus an error, that doesn't shrink to nothing when no key was kept.
fn score_bound(seen: F64, rate: F64, sign: F64) -> F64 {
  slack = deviations * deviations * (1.0 - rate)
  middle = seen + slack / 2.0
  spread = (slack * (seen + slack / 4.0)).sqrt()
  (middle + sign * spread) / rate
}
