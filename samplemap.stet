// A size-limited map that keeps the keys with the smallest hashes, so that separate maps keep the
// same keys and can still be joined and compared.
//
// A map stands for a *population*, which is what an ordinary Map would hold after the same calls.
// It *covers* the keys whose hashes are under its threshold, and for those it's exactly that Map.

pub module

part combining, estimates, sending

import ./hashing { Hash, hash_limit, hash_of }

pub trait SampleKey = hashing.SampleKey
pub type Hasher = hashing.Hasher

pub type Capacity = Int where it >= 1

// Starts at 2^53, which is above every hash.
pub type Threshold = Int where 0 < it <= hash_limit

// What a map knows about a key. `absent` means that the population doesn't have it, and `outside`
// that it isn't in the sample, so the map can't tell.
pub type Lookup<V> = kept(V) | absent | outside

pub type SampleMap<K: Key + Copy + Owned + SampleKey, V: Owned> {
  pub readonly capacity: Capacity,
  pub readonly seed: u64,
  pub readonly threshold: Threshold,

  // The kept keys and their values, in no particular order.
  pub readonly entries: Map<K, V>,

  // Has every kept key, with the largest hash on top. A removed key stays here until it reaches the
  // top or the queue is rebuilt.
  queue: Heap<Queued<K>>,
}

type Queued<K> { hash: Hash, key: K }

// Returns an empty map that keeps at most `capacity` keys. Maps have to share a seed to be
// combined.
pub fn SampleMap.new(capacity: Capacity, seed: u64) -> SampleMap<K, V> {
  SampleMap { capacity, seed, threshold: hash_limit, entries: Map(), queue: Heap() }
}

// Whether the key's hash is under the threshold. Once that's false, it stays false.
pub fn SampleMap.covers(self, key: K) -> Bool { hash_of(key, @seed) < @threshold }

pub fn SampleMap.get(self, key: K) -> Lookup<read V> {
  from self

  if not @covers(key) { return :outside }
  if @entries.get(key) is some(value) { :kept(value) } else { :absent }
}

// Sets a key's value. Returns false, and stores nothing, if the key is outside the sample.
pub fn SampleMap.put(edit self, key: K, take value: V) -> ignorable Bool {
  hash = hash_of(key, @seed)
  if hash >= @threshold { return false }

  if edit @entries.get(key) is some(kept) {
    kept = value
    return true
  }

  @admit(key, hash, value)
}

// Calls `change` on a key's value, which begins as `start` if the key is absent. Returns false, and
// doesn't call it, if the key is outside the sample. `change` can't fail, since that would leave a
// kept key with half an update.
pub fn SampleMap.update(edit self, key: K, take start: V, change: fn(edit V)) -> ignorable Bool {
  hash = hash_of(key, @seed)
  if hash >= @threshold { return false }

  if not @entries.has(key) and not @admit(key, hash, start) { return false }
  change(edit @entries[key])
  true
}

// Removes a key, and returns what the map knew of it. The threshold stays where it is, since the
// keys above it have missed updates. So only a covered key can take the room.
pub fn SampleMap.remove(edit self, key: K) -> ignorable Lookup<V> {
  if not @covers(key) { return :outside }
  value = @entries.swap_remove(key) else return :absent
  @tidy_queue()
  :kept(value)
}

// Removes the keys for which `keep` returns false, and leaves the threshold where it is.
pub fn SampleMap.retain(edit self, keep: fn(K, V) -> Bool) {
  @entries.retain(keep)
  @tidy_queue()
}

// Adds a covered key that's absent. Returns false if that key is the one evicted to make room.
fn SampleMap.admit(edit self, key: K, hash: Hash, take value: V) -> Bool {
  @entries[key] = value
  @queue.push(Queued { hash, key }, leaves_before)
  evict(edit @entries, edit @queue, edit @threshold, @capacity)
  hash < @threshold
}

// Rebuilds the queue once it's mostly removed keys, which keeps it within twice the capacity.
fn SampleMap.tidy_queue(edit self) {
  if @queue.size > 2 * @entries.size { @queue = queue_of(@entries, @seed) }
}

fn queue_of<K: Key + Copy + SampleKey, V>(entries: Map<K, V>, seed: u64) -> Heap<Queued<K>> {
  Heap.of(entries.map((key, _) => Queued { hash: hash_of(key, seed), key }), leaves_before)
}

// Evicts keys until the rest fit, and lowers the threshold so that they can never come back.
fn evict<K: Key + Owned, V>(
  edit entries: Map<K, V>,
  edit queue: Heap<Queued<K>>,
  edit threshold: Threshold,
  capacity: Capacity,
) {
  // Keys with the same hash have to leave together, since no threshold can separate them.
  while queue.peek() is some(top) and (entries.size > capacity or top.hash >= threshold) {
    if entries.swap_remove(top.key) is not none { threshold = top.hash }
    _ = queue.pop(leaves_before)
  }
}

fn leaves_before<K>(a: Queued<K>, b: Queued<K>) -> Bool { a.hash > b.hash }
