// Estimates for the whole population. A named key stands for itself alone, and each kept ordinary
// key for 1 / rate keys (the Horvitz-Thompson estimator). That's unbiased although the threshold
// adapts, even with removals, because the threshold is never the hash of a kept ordinary key.
//
// `stet prove` lists the four invariants in this file as "Not proved, since this program doesn't
// build their code". That note is about demo/ and bench/, which it checks as programs of their own,
// and which don't make every call. All four are proved, as `stet prove proved.stet` shows.

part of samplemap

// A number of keys. The true number is from `low` to `high` for about 95% of seeds or more, and at
// least 94% however keys came, went or were merged. All three are exact if the rate is 1.
pub data Count { value: F64, low: F64, high: F64 }

// A sum over keys. Its standard error is that of the ordinary keys, and 0 if the rate is 1.
// Otherwise it's none if their kept amounts are all 0, since those then say nothing about how large
// the others may be.
pub data Total { value: F64, standard_error: F64? }

// How two populations' keys overlap. `similarity` is the share of all their keys that both have
// (the Jaccard index), or none if neither map has a key that their join covers.
pub data Overlap { only_first: Count, both: Count, only_second: Count, similarity: F64? }

// 95% of a normal distribution is within this many standard deviations of its mean.
const deviations = 1.96

// Round bounds for the claims, which show that working out a similarity can't overflow. The lowest
// rate is 2^-53, or 1.1e-16. A Size is at most 2^56, so no count is much over 2^56 / 1e-16, or
// 7e32.
const below_any_rate = 1e-16
const above_any_count = 1e40

// The share of ordinary keys that the map covers. It's 1 until the first eviction, and never 0.
pub fn SampleMap.rate(self) -> F64 {
  claim 0.0 < result <= 1.0
  claim identical(result, rate_under(@threshold))

  rate_under(@threshold)
}

// Estimates how many keys the population has.
pub fn SampleMap.estimate_size(self) -> Count {
  spec kept = Tally {
    named: @entries.count((key, _) => @names.has(key)),
    ordinary: count_ordinary(@entries, @names),
  }

  claim if @is_valid() { identical(result, kept.estimate(@rate())) }

  ordinary = Size.of(@entries.size - @named_size) else panic("only entries are counted as named")
  Tally { named: @named_size, ordinary }.estimate(@rate())
}

// Estimates how many of the population's keys pass a test.
pub fn SampleMap.estimate_count(self, matches: fn(K, V) -> Bool) -> Count {
  spec named = @entries.count((key, value) => @names.has(key) and matches(key, value))
  spec ordinary = @entries.count((key, value) => not @names.has(key) and matches(key, value))
  claim identical(result, Tally { named, ordinary }.estimate(@rate()))

  @tally(matches).estimate(@rate())
}

// Estimates the sum of an amount over the population. If a few keys hold most of the sum, name
// them: a sample usually misses them, and then the value and its standard error are too low. It
// adds in floating point, so it may round even at a rate of 1. For an exact total, add up
// `entries`.
pub fn SampleMap.estimate_sum<K, V, N: Number>(self, amount_of: fn(K, V) -> N) -> Total {
  spec of_named = @kept_sum(@entries.size, true, amount_of)
  spec of_ordinary = @kept_sum(@entries.size, false, amount_of)
  claim if @rate() == 1.0 {
    identical(result.value, of_named + of_ordinary) and result.standard_error == 0.0
  } else {
    identical(result.value, of_named + of_ordinary / @rate())
  }

  var named_sum = 0.0, ordinary_sum = 0.0, squares = SumOfSquares {}
  for key, value in @entries {
    invariant identical(named_sum, @kept_sum(@entries.size - _rest.size(), true, amount_of))
    invariant identical(ordinary_sum, @kept_sum(@entries.size - _rest.size(), false, amount_of))

    amount = F64(amount_of(key, value))
    if is_named(key, @names) {
      named_sum += amount
    } else {
      ordinary_sum += amount
      squares.add(amount)
    }
  }

  rate = @rate()
  if rate == 1.0 {
    return Total { value: named_sum + ordinary_sum, standard_error: 0.0 }
  }

  root = squares.root()
  Total {
    value: named_sum + ordinary_sum / rate,
    standard_error: if root == 0.0 { none } else { root * (1.0 - rate).sqrt() / rate },
  }
}

// Adds up squares, which can overflow an F64 or round to 0. hypot avoids both, but is too slow for
// every amount, so it only gets those that would leave the plain sum near either end of its range.
type SumOfSquares { plain: F64 = 0.0, root_of_extremes: F64 = 0.0 }

fn SumOfSquares.add(edit self, amount: F64) {
  with_square = @plain + amount * amount
  if 1e-280 < with_square < 1e280 {
    @plain = with_square
  } else if amount != 0.0 {
    @root_of_extremes = @root_of_extremes.hypot(amount)
  }
}

fn SumOfSquares.root(self) -> F64 { @plain.sqrt().hypot(@root_of_extremes) }

// The amounts of the named keys, or of the ordinary ones, among the first `size` entries.
spec fn SampleMap.kept_sum<K, V, N: Number>(
  self,
  size: Int,
  named: Bool,
  amount_of: fn(K, V) -> N,
) -> F64 {
  if size <= 0 or size > @entries.size { return 0.0 }
  earlier = @kept_sum(size - 1, named, amount_of)
  key = @entries.key_at(size - 1)
  if @names.has(key) == named {
    earlier + F64(amount_of(key, @entries.value_at(size - 1)))
  } else {
    earlier
  }
}

// Estimates how this population's keys overlap with another's, from the keys that a join covers.
pub fn SampleMap.compare<K, V, W: Owned>(self, other: SampleMap<K, W>) -> Overlap
    fails SeedMismatch {
  // The keys that the other map keeps, and that it knows to be absent.
  spec shared = @tally_with(other, key => other.get(key) is :kept(_))
  spec ours = @tally_with(other, key => other.get(key) is :absent)
  spec theirs = other.tally_with(self, key => @get(key) is :absent)
  spec named = ours.named + shared.named + theirs.named
  spec ordinary = ours.ordinary + shared.ordinary + theirs.ordinary
  spec lower_rate = rate_under(min(@threshold, other.threshold))
  spec are_valid = @is_valid() and other.is_valid()

  claim fails == (@seed != other.seed)
  claim if succeeds and are_valid {
    identical(result.only_first, ours.estimate(lower_rate))
      and identical(result.both, shared.estimate(lower_rate))
      and identical(result.only_second, theirs.estimate(lower_rate))
  }

  claim if succeeds and are_valid { (result.similarity is none) == (named + ordinary == 0) }
  claim if succeeds and are_valid and result.similarity is some(similarity) {
    if named == 0 {
      identical(similarity, F64(shared.ordinary) / F64(ordinary))
    } else {
      identical(
        similarity,
        result.both.value
          / (result.only_first.value + result.both.value + result.only_second.value),
      )
    }
  }

  claim if succeeds and result.similarity is some(similarity) { 0.0 <= similarity <= 1.0 }

  threshold = @shared_threshold(other)
  names = @names.intersection(other.names)
  (both, only_first) = @tally_against(other, names, threshold)
  (_, only_second) = other.tally_against(self, names, threshold)
  rate = rate_under(threshold)
  Overlap {
    only_first: only_first.estimate(rate),
    both: both.estimate(rate),
    only_second: only_second.estimate(rate),
    similarity: similarity_of(only_first, both, only_second, rate),
  }
}

// Counts this map's keys that a join with these names and this threshold covers. The first tally
// has those that the other map keeps too, and the second has those that it lacks.
fn SampleMap.tally_against<K, V, W: Owned>(
  self,
  other: SampleMap<K, W>,
  names: Set<K>,
  threshold: Threshold,
) -> (Tally, Tally) {
  claim if @lines_up_with(other, names, threshold) {
    result.0 == @tally_with(other, key => other.get(key) is :kept(_))
      and result.1 == @tally_with(other, key => other.get(key) is :absent)
  }

  var shared = Tally {}, missing = Tally {}
  for key, _ in @entries {
    invariant if @lines_up_with(other, names, threshold) {
      shared
        == @tally_of_first(@entries.size - _rest.size(), other, id => other.get(id) is :kept(_))
    }

    invariant if @lines_up_with(other, names, threshold) {
      missing
        == @tally_of_first(@entries.size - _rest.size(), other, id => other.get(id) is :absent)
    }

    if not is_covered(key, hash_of(key, @seed), names, threshold) { continue }
    edit counted = if other.entries.has(key) { shared } else { missing }
    if is_named(key, names) { counted.named += 1 } else { counted.ordinary += 1 }
  }

  (shared, missing)
}

// Whether both maps are valid and share a seed, and these are their join's names and threshold.
spec fn SampleMap.lines_up_with<K, V, W: Owned>(
  self,
  other: SampleMap<K, W>,
  names: Set<K>,
  threshold: Threshold,
) -> Bool {
  @is_valid()
    and other.is_valid()
    and @seed == other.seed
    and threshold == min(@threshold, other.threshold)
    and every key: K { names.has(key) == (@names.has(key) and other.names.has(key)) }
}

// This map's keys that pass a test: those that both maps name, and the rest under both thresholds.
spec fn SampleMap.tally_with<K, V, W: Owned>(
  self,
  other: SampleMap<K, W>,
  passes: fn(K) -> Bool,
) -> Tally {
  @tally_of_first(@entries.size, other, passes)
}

// The same, among the first `size` entries.
spec fn SampleMap.tally_of_first<K, V, W: Owned>(
  self,
  size: Int,
  other: SampleMap<K, W>,
  passes: fn(K) -> Bool,
) -> Tally {
  first = @entries.entry_list().first_items(size)
  Tally {
    named: first.count(entry => {
      @names.has(entry.key) and other.names.has(entry.key) and passes(entry.key)
    }),
    ordinary: first.count(entry => {
      not (@names.has(entry.key) and other.names.has(entry.key))
        and hash_of(entry.key, @seed) < min(@threshold, other.threshold)
        and passes(entry.key)
    }),
  }
}

fn similarity_of(only_first: Tally, both: Tally, only_second: Tally, rate: F64) -> F64? {
  claim if below_any_rate <= rate <= 1.0 and result is some(similarity) { 0.0 <= similarity <= 1.0 }

  // With only ordinary keys the rate cancels out, and dividing by it would just add rounding.
  if only_first.named + both.named + only_second.named == 0 {
    either = only_first.ordinary + both.ordinary + only_second.ordinary
    return if either == 0 { none } else { F64(both.ordinary) / F64(either) }
  }

  ours = only_first.estimate(rate).value
  shared = both.estimate(rate).value
  theirs = only_second.estimate(rate).value
  proof if below_any_rate <= rate <= 1.0 { share_is_a_fraction(ours, shared, theirs) }
  shared / (ours + shared + theirs)
}

// How many kept keys of each kind have been counted.
data Tally { named: Size = 0, ordinary: Size = 0 }

fn SampleMap.tally(self, passes: fn(K, V) -> Bool) -> Tally {
  ordinary = @entries.count((key, value) => not is_named(key, @names) and passes(key, value))
  if @names.is_empty() { return Tally { ordinary } }
  Tally { named: @entries.count((key, value) => @names.has(key) and passes(key, value)), ordinary }
}

fn Tally.estimate(self, rate: F64) -> Count {
  spec all = F64(@named + @ordinary)
  spec scaled = scaled_count(@ordinary, rate)
  claim if rate == 1.0 {
    result.value == all and result.low == all and result.high == all
  } else {
    identical(result.value, F64(@named) + F64(@ordinary) / rate)
      and identical(result.low, F64(@named) + scaled.low)
      and identical(result.high, F64(@named) + scaled.high)
  }

  claim if below_any_rate <= rate <= 1.0 {
    0.0 <= result.value <= above_any_count and (@named == 0 or result.value >= 1.0)
  }

  if rate == 1.0 {
    exact = F64(@named + @ordinary)
    return Count { value: exact, low: exact, high: exact }
  }

  named = F64(@named)
  ordinary = scaled_count(@ordinary, rate)
  Count { value: named + ordinary.value, low: named + ordinary.low, high: named + ordinary.high }
}

fn rate_under(threshold: Threshold) -> F64 {
  claim (result * F64(hash_limit) - F64(threshold)).abs() <= 1e-15 * F64(threshold)
  claim (result == 1.0) == (threshold == hash_limit)

  F64(threshold) / F64(hash_limit)
}

// Estimates the ordinary keys from those that were kept, at a rate under 1.
//
// The range allows for a whole kept key more at each end. Keys are kept whole, and turnover or
// merges can leave the threshold at the very hash of one that left. With the usual half a key (a
// continuity correction), it would then miss too often when only a few were kept.
fn scaled_count(kept: Int, rate: F64) -> Count {
  claim identical(result.value, F64(kept) / rate)

  seen = F64(kept)

  // The population has at least the keys that were kept.
  Count {
    value: seen / rate,
    low: if kept == 0 { 0.0 } else { max(seen, score_bound(seen - 1.0, rate, -1.0)) },
    high: score_bound(seen + 1.0, rate, 1.0),
  }
}

// The lower end (if `sign` is -1) or the upper end (if it's 1) of a score interval: the sizes of
// population for which `seen` is within `deviations` of what's expected. Unlike the value plus or
// minus an error, that doesn't shrink to nothing when no key was kept.
fn score_bound(seen: F64, rate: F64, sign: F64) -> F64 {
  slack = deviations * deviations * (1.0 - rate)
  middle = seen + slack / 2.0
  spread = (slack * (seen + slack / 4.0)).sqrt()
  (middle + sign * spread) / rate
}
