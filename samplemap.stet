// A size-limited map that keeps the keys with the smallest hashes, so that separate maps keep the
// same keys and can still be joined and compared.
//
// A map stands for a *population*, which is what an ordinary Map would hold after the same calls.
// It *covers* the keys that it *names*, and the *ordinary* keys whose hashes are under its
// threshold. For those it's exactly that Map. Its capacity is a number of *places*. Each name
// reserves one, and the rest are the *ordinary places*.
//
// This file has the type, and the calls that make, read and change one map. A user's project keeps
// a copy of some of this code, which limits how it can be edited: see the top of sending.stet.

pub module

// A user's release has to prove each guard without the claims. Where only a claim rules one out,
// write `else panic(…)`, and claim in proved.stet that it's never reached.
must only panic explicitly

part capacity_formats, combining, estimates, queue, sending
part proofs/definitions, proofs/places, proofs/similarity, proofs/union

import ./hashing { Hash, hash_limit, hash_of }

pub trait SampleKey = hashing.SampleKey
pub type Hasher = hashing.Hasher

pub type Capacity = Int where it >= 1

// Starts at 2^53, which is above every hash.
pub type Threshold = Int where 0 < it <= hash_limit

// What a map knows about a key. `absent` means that the population doesn't have it, and `outside`
// that it isn't in the sample, so the map can't tell.
pub type Lookup<V> = kept(V) | absent | outside

// Each name reserves a place, and a map needs at least one more for its ordinary keys.
pub data TooManyNames {}

TooManyNames is Shown {
  fn text(self) -> LogLine { "the names leave no place for an ordinary key" }
}

// A map whose rate is under 1 takes no new names. `add_name` says why.
pub data AlreadySampling {}

AlreadySampling is Shown {
  fn text(self) -> LogLine { "the map's rate is under 1, so it's too late to name a key" }
}

pub type SampleMap<K: Key + Copy + Owned + SampleKey, V: Owned> {
  pub readonly capacity: Capacity,
  pub readonly seed: u64,
  pub readonly threshold: Threshold,

  // The keys that are covered whatever their hashes, whether they're present or not.
  pub readonly names: Set<K>,

  // The kept keys, named and ordinary, and their values, in no particular order.
  pub readonly entries: Map<K, V>,

  // How many of the entries are named.
  named_size: Size,

  // Has every kept ordinary key, with the largest hash on top, and some leftovers (queue.stet).
  queue: Heap<Queued<K>>,
}
  claim every pub method {
    if (old self).is_valid() { @is_valid() }
  }
  claim every method { @seed == old @seed and @capacity == old @capacity }
  claim every pub method {
    if (old self).is_valid() { @threshold <= old @threshold }
  }

  claim every method {
    every key in old @names { @names.has(key) }
  }
  claim every method except [add_name] { identical(@names, old @names) }

  // The queue's leftovers never outnumber the most keys ever kept.
  claim every pub method {
    if (old self).is_valid() { @leftovers() <= max((old self).leftovers(), @entries.size) }
  }

// Returns an empty map that keeps at most `capacity` keys. Maps have to share a seed to be
// combined.
pub fn SampleMap.new(capacity: Capacity, seed: u64) -> SampleMap<K, V> {
  claim result.capacity == capacity and result.seed == seed and result.entries.is_empty()
  claim result.is_valid() and result.names.is_empty()
  claim every key: K { result.covers(key) }

  map_of(Map(), Set(), capacity, seed, hash_limit)
}

// Returns an empty map that always covers the keys in `names`, and reserves a place for each. Order
// and repeats don't matter. Choose them without regard to their hashes, or estimates are biased.
pub fn SampleMap.with_names(capacity: Capacity, seed: u64, names: [K]) -> SampleMap<K, V>
    fails TooManyNames {
  claim fails == (Set.of(names).size >= capacity)
  claim if succeeds { result.is_valid() }
  claim if succeeds {
    result.capacity == capacity and result.seed == seed and result.entries.is_empty()
  }

  claim if succeeds {
    result.threshold == hash_limit and every key: K { result.names.has(key) == names.has(key) }
  }

  distinct_names = Set.of(names)
  if distinct_names.size >= capacity { fail TooManyNames {} }
  map_of(Map(), distinct_names, capacity, seed, hash_limit)
}

// Every map is made here, from entries whose ordinary keys fit their places and are all under the
// threshold.
fn map_of<K: Key + Copy + Owned + SampleKey, V: Owned>(
  take entries: Map<K, V>,
  take names: Set<K>,
  capacity: Capacity,
  seed: u64,
  threshold: Threshold,
) -> SampleMap<K, V> {
  claim if fits(old entries, old names, capacity)
      and all_under(old entries, old names, seed, threshold) {
    result.is_valid()
  }

  claim result.capacity == capacity and result.seed == seed and result.threshold == threshold
  claim result.leftovers() <= 0
  claim identical(result.entries, old entries) and identical(result.names, old names)

  proof named_keys_fit(entries, names)
  named_size = count_named(entries, names)
  queue = queue_of(entries, names, seed)
  SampleMap { capacity, seed, threshold, names, entries, named_size, queue }
}

// Names one more key. A kept key takes its own place along. An absent one stays absent, and
// reserves a place, which may evict ordinary keys. Naming a key again changes nothing.
//
// A new name is refused once the rate is under 1. A key that's outside may have missed updates. One
// that's covered is in the sample for 1 / rate keys, and as a name it would stand for itself alone,
// so taking just those would make the estimates too low.
pub fn SampleMap.add_name(edit self, key: K) fails TooManyNames | AlreadySampling {
  spec was_valid = (old self).is_valid()
  spec is_new = not (old @names).has(key)
  spec takes_last_place = (old @names).size == (old @capacity) - 1
  claim if was_valid { (fails TooManyNames) == (is_new and takes_last_place) }
  claim if was_valid {
    (fails AlreadySampling) == (is_new and not takes_last_place and old @threshold != hash_limit)
  }

  claim if fails or not is_new { identical(self, old self) }
  claim if succeeds {
    every name: K { @names.has(name) == (name == key or (old @names).has(name)) }
  }

  claim if was_valid {
    identical(@entries.get(key), (old @entries).get(key)) and @keeps_others_of(old self, key)
  }

  claim if (old @entries).has(key) {
    identical(@entries, old @entries) and @threshold == old @threshold
  }

  // The ordinary keys wouldn't have fitted under any higher threshold.
  claim if was_valid and @threshold != old @threshold {
    count_up_to(old @entries, @names, @seed, @threshold) > @capacity - @names.size
  }

  // No name is picked from a sample: a map only takes one while it covers every key.
  claim if succeeds and is_new {
    every other: K { (old self).covers(other) }
  }

  if @names.has(key) { return }
  if @names.size + 1 >= @capacity { fail TooManyNames {} }
  if @threshold < hash_limit { fail AlreadySampling {} }

  proof named_keys_fit(@entries, @names)
  @names.add(key)
  if @entries.has(key) {
    @named_size += 1
    @limit_leftovers()
  } else {
    @evict_to_fit()
  }
}

// Whether the key is named, or its hash is under the threshold. Once that's false, it stays false.
pub fn SampleMap.covers(self, key: K) -> Bool {
  claim result == (@names.has(key) or hash_of(key, @seed) < @threshold)

  is_covered(key, hash_of(key, @seed), @names, @threshold)
}

pub fn SampleMap.get(self, key: K) -> Lookup<read V> {
  from self
  claim match result {
    :kept(value) => identical(@entries.get(key), some(value))
    :absent => @covers(key) and not @entries.has(key)
    :outside => not @covers(key)
  }

  claim if @is_valid() and result is :outside { not @entries.has(key) }

  if not @covers(key) { return :outside }
  if @entries.get(key) is some(value) { :kept(value) } else { :absent }
}

// Sets a key's value. Returns false, and stores nothing, if the key is outside the sample.
pub fn SampleMap.put(edit self, key: K, take value: V) -> ignorable Bool {
  spec was_valid = (old self).is_valid()
  claim if was_valid { result == @covers(key) }
  claim if was_valid and result { identical(@entries.get(key), some(old value)) }
  claim if was_valid {
    @keeps_others_of(old self, key) and @only_made_room(old self, key)
  }

  hash = hash_of(key, @seed)
  if not is_covered(key, hash, @names, @threshold) { return false }

  if edit @entries.get(key) is some(kept) {
    kept = value
    return true
  }

  @admit(key, hash, value)
}

// Calls `change` on a key's value, which begins as `start` if the key is absent. Returns false, and
// doesn't call it, if the key is outside the sample. `change` can't fail, since that would leave a
// kept key with half an update.
pub fn SampleMap.update(edit self, key: K, take start: V, change: fn(edit V)) -> ignorable Bool {
  spec was_valid = (old self).is_valid()
  claim if was_valid { result == @covers(key) and result == @entries.has(key) }
  claim if was_valid {
    @keeps_others_of(old self, key) and @only_made_room(old self, key)
  }

  hash = hash_of(key, @seed)
  if not is_covered(key, hash, @names, @threshold) { return false }

  if not @entries.has(key) and not @admit(key, hash, start) { return false }
  edit value = @entries.get(key) else panic("the key was already kept, or was just admitted")
  change(edit value)
  true
}

// Removes a key, and returns what the map knew of it. The threshold stays where it is, since the
// keys above it have missed updates. So only a covered key can take the room.
pub fn SampleMap.remove(edit self, key: K) -> ignorable Lookup<V> {
  claim match result {
    :kept(value) => identical((old @entries).get(key), some(value))
    :absent => @covers(key) and not (old @entries).has(key)
    :outside => not @covers(key)
  }

  claim @threshold == old @threshold and @keeps_others_of(old self, key)
  claim if (old self).is_valid() { not @entries.has(key) }

  if not @covers(key) { return :outside }
  value = @entries.swap_remove(key) else return :absent
  if is_named(key, @names) {
    @named_size = Size.of(@named_size - 1) else panic("each named entry is counted")
  }

  @limit_leftovers()
  :kept(value)
}

// Removes the keys for which `keep` returns false, and leaves the threshold where it is.
pub fn SampleMap.retain(edit self, keep: fn(K, V) -> Bool) {
  claim @threshold == old @threshold
  claim every key, value in old @entries { @entries.has(key) == keep(key, value) }
  claim every key, value in @entries { identical((old @entries).get(key), some(value)) }

  @entries.retain(keep)
  @named_size = count_named(@entries, @names)
  @limit_leftovers()
}

// Adds a covered key that's absent. Returns false if that key is the one evicted to make room.
fn SampleMap.admit(edit self, key: K, hash: Hash, take value: V) -> Bool {
  spec can_admit = (old self).is_valid()
    and hash == hash_of(key, old @seed)
    and (old self).covers(key)
    and not (old @entries).has(key)
  claim if can_admit { @is_valid() and result == @covers(key) }
  claim if can_admit and result { identical(@entries.get(key), some(old value)) }
  claim if can_admit { @keeps_others_of(old self, key) }
  claim if can_admit { @only_made_room(old self, key) }
  claim if can_admit {
    @threshold <= old @threshold and @leftovers() <= (old self).leftovers()
  }

  @entries[key] = value
  proof named_keys_fit(@entries, @names)
  if is_named(key, @names) {
    @named_size += 1
    return true
  }

  spec full = @entries
  @queue.push(Queued { hash, key }, leaves_before)
  @evict_to_fit()
  prove if can_admit and @threshold != old @threshold {
    count_up_to(full, @names, @seed, @threshold) == count_ordinary(full, @names)
  }

  prove if can_admit and @threshold != old @threshold {
    all_under(full, @names, @seed, @threshold + 1)
  }

  hash < @threshold
}

fn is_covered<K: Key>(key: K, hash: Hash, names: Set<K>, threshold: Threshold) -> Bool {
  hash < threshold or is_named(key, names)
}

// Most maps have no names, and this saves them a lookup.
fn is_named<K: Key>(key: K, names: Set<K>) -> Bool { not names.is_empty() and names.has(key) }

fn count_named<K: Key, V>(entries: Map<K, V>, names: Set<K>) -> Size {
  claim result == entries.count((key, _) => names.has(key))

  if names.is_empty() { 0 } else { entries.count((key, _) => names.has(key)) }
}
