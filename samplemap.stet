// A size-limited map that keeps the keys with the smallest hashes, so that separate maps keep the
// same keys and can still be joined and compared.
//
// A map stands for a *population*, which is what an ordinary Map would hold after the same calls.
// It *covers* the keys whose hashes are under its threshold, and for those it's exactly that Map.

pub module

must only panic explicitly

part combining, estimates, sending, proofs/union

import ./hashing { Hash, hash_limit, hash_of }

pub trait SampleKey = hashing.SampleKey
pub type Hasher = hashing.Hasher

pub type Capacity = Int where it >= 1

// Starts at 2^53, which is above every hash.
pub type Threshold = Int where 0 < it <= hash_limit

// What a map knows about a key. `absent` means that the population doesn't have it, and `outside`
// that it isn't in the sample, so the map can't tell.
pub type Lookup<V> = kept(V) | absent | outside

pub type SampleMap<K: Key + Copy + Owned + SampleKey, V: Owned> {
  pub readonly capacity: Capacity,
  pub readonly seed: u64,
  pub readonly threshold: Threshold,

  // The kept keys and their values, in no particular order.
  pub readonly entries: Map<K, V>,

  // Has every kept key, with the largest hash on top. A removed key stays here until it reaches the
  // top or the queue is rebuilt.
  queue: Heap<Queued<K>>,
}
  claim @entries.size <= @capacity
  claim all_under(@entries, @seed, @threshold)
  claim is_queue_for(@queue, @entries, @seed, @threshold)
  claim every method {
    @threshold <= old @threshold and @seed == old @seed and @capacity == old @capacity
  }

  // The queue's leftovers from removals never outnumber the capacity, or the most keys ever kept.
  claim @queue.size - @entries.size <= @capacity
  claim every method {
    @queue.size - @entries.size <= max(old @queue.size - old @entries.size, @entries.size)
  }

type Queued<K> { hash: Hash, key: K }

// Returns an empty map that keeps at most `capacity` keys. Maps have to share a seed to be
// combined.
pub fn SampleMap.new(capacity: Capacity, seed: u64) -> SampleMap<K, V> {
  claim result.capacity == capacity and result.seed == seed and result.entries.is_empty()
  claim every key: K { result.covers(key) }

  SampleMap { capacity, seed, threshold: hash_limit, entries: Map(), queue: Heap() }
}

// Whether the key's hash is under the threshold. Once that's false, it stays false.
pub fn SampleMap.covers(self, key: K) -> Bool { hash_of(key, @seed) < @threshold }

pub fn SampleMap.get(self, key: K) -> Lookup<read V> {
  from self
  claim match result {
    :kept(value) => identical(@entries.get(key), some(value))
    :absent => @covers(key) and not @entries.has(key)
    :outside => not @covers(key) and not @entries.has(key)
  }

  if not @covers(key) { return :outside }
  if @entries.get(key) is some(value) { :kept(value) } else { :absent }
}

// Sets a key's value. Returns false, and stores nothing, if the key is outside the sample.
pub fn SampleMap.put(edit self, key: K, take value: V) -> ignorable Bool {
  claim result == @covers(key)
  claim if result { identical(@entries.get(key), some(old value)) }
  claim @keeps_others_of(old self, key)
  claim @only_made_room(old self, key)

  hash = hash_of(key, @seed)
  if hash >= @threshold { return false }

  if edit @entries.get(key) is some(kept) {
    kept = value
    return true
  }

  @admit(key, hash, value)
}

// Calls `change` on a key's value, which begins as `start` if the key is absent. Returns false, and
// doesn't call it, if the key is outside the sample. `change` can't fail, since that would leave a
// kept key with half an update.
pub fn SampleMap.update(edit self, key: K, take start: V, change: fn(edit V)) -> ignorable Bool {
  claim result == @covers(key) and result == @entries.has(key)
  claim @keeps_others_of(old self, key)
  claim @only_made_room(old self, key)

  hash = hash_of(key, @seed)
  if hash >= @threshold { return false }

  if not @entries.has(key) and not @admit(key, hash, start) { return false }
  edit value = @entries.get(key) else panic("the key was already kept, or was just admitted")
  change(edit value)
  true
}

// Removes a key, and returns what the map knew of it. The threshold stays where it is, since the
// keys above it have missed updates. So only a covered key can take the room.
pub fn SampleMap.remove(edit self, key: K) -> ignorable Lookup<V> {
  claim match result {
    :kept(value) => identical((old @entries).get(key), some(value))
    :absent => @covers(key) and not (old @entries).has(key)
    :outside => not @covers(key)
  }

  claim not @entries.has(key) and @threshold == old @threshold
  claim @keeps_others_of(old self, key)

  if not @covers(key) { return :outside }
  value = @entries.swap_remove(key) else return :absent
  tidy(edit @queue, @entries, @seed)
  :kept(value)
}

// Removes the keys for which `keep` returns false, and leaves the threshold where it is.
pub fn SampleMap.retain(edit self, keep: fn(K, V) -> Bool) {
  claim @threshold == old @threshold
  claim every key, value in old @entries { @entries.has(key) == keep(key, value) }
  claim every key, value in @entries { identical((old @entries).get(key), some(value)) }

  @entries.retain(keep)
  tidy(edit @queue, @entries, @seed)
}

// Adds a covered key that's absent. Returns false if that key is the one evicted to make room.
fn SampleMap.admit(edit self, key: K, hash: Hash, take value: V) -> Bool {
  proved require hash == hash_of(key, @seed) and hash < @threshold and not @entries.has(key)
  claim result == @covers(key)
  claim if result { identical(@entries.get(key), some(old value)) }
  claim @keeps_others_of(old self, key)
  claim @only_made_room(old self, key)
  claim @queue.size - @entries.size <= old @queue.size - old @entries.size

  @entries[key] = value
  @queue.push(Queued { hash, key }, leaves_before)
  evict(edit @entries, edit @queue, edit @threshold, @capacity, proof_only(@seed))
  hash < @threshold
}

// Rebuilds the queue once it's mostly removed keys, which keeps it within twice the capacity.
fn tidy<K: Key + Copy + Owned + SampleKey, V>(
  edit queue: Heap<Queued<K>>,
  entries: Map<K, V>,
  seed: u64,
) {
  if queue.size > 2 * entries.size { queue = queue_of(entries, seed) }
}

fn queue_of<K: Key + Copy + SampleKey, V>(entries: Map<K, V>, seed: u64) -> Heap<Queued<K>> {
  claim result.size == entries.size
  claim every threshold: Threshold {
    if all_under(entries, seed, threshold) { is_queue_for(result, entries, seed, threshold) }
  }

  Heap.of(entries.map((key, _) => Queued { hash: hash_of(key, seed), key }), leaves_before)
}

// Evicts keys until the rest fit, and lowers the threshold so that they can never come back.
fn evict<K: Key + Owned + SampleKey, V>(
  edit entries: Map<K, V>,
  edit queue: Heap<Queued<K>>,
  edit threshold: Threshold,
  capacity: Capacity,
  seed: ProofOnly<u64>,
) {
  proved require all_under(entries, seed, threshold)
    and is_queue_for(queue, entries, seed, threshold)
  claim entries.size <= capacity and threshold <= old threshold
  claim is_queue_for(queue, entries, seed, threshold)
  claim queue.size - entries.size <= old queue.size - old entries.size
  claim every key: K {
    identical(
      entries.get(key),
      if hash_of(key, seed) < threshold { (old entries).get(key) } else { none },
    )
  }

  // The keys wouldn't have fitted under any higher threshold.
  claim threshold == old threshold or count_up_to(old entries, seed, threshold) > capacity

  // Keys with the same hash have to leave together, since no threshold can separate them.
  while queue.peek() is some(top) and (entries.size > capacity or top.hash >= threshold) {
    invariant is_queue_for(queue, entries, seed, threshold + 1)
    invariant every key: K {
      if entries.has(key) or hash_of(key, seed) < threshold {
        identical(entries.get(key), (old entries).get(key))
      }
    }

    // Keys only leave, so if too many remain up to some hash, there were too many at the start.
    invariant every limit: Hash {
      count_up_to(entries, seed, limit) <= count_up_to(old entries, seed, limit)
    }

    proof heap_root_is_minimum(queue.items(), leaves_before)
    prove all_under(entries, seed, top.hash + 1)
    prove count_up_to(entries, seed, top.hash) == entries.size
    if entries.swap_remove(top.key) is not none { threshold = top.hash }
    _ = queue.pop(leaves_before)
  }
}

fn leaves_before<K>(a: Queued<K>, b: Queued<K>) -> Bool { a.hash > b.hash }

// The claims are written in terms of these definitions, which are never compiled.

spec fn all_under<K: Key + SampleKey, V>(entries: Map<K, V>, seed: u64, threshold: Int) -> Bool {
  every key, _ in entries { hash_of(key, seed) < threshold }
}

spec fn is_queue_for<K: Key + SampleKey, V>(
  queue: Heap<Queued<K>>,
  entries: Map<K, V>,
  seed: u64,
  threshold: Int,
) -> Bool {
  is_heap(queue.items(), leaves_before)
    and (every item in queue.items() {
      item.hash == hash_of(item.key, seed) and item.hash < threshold
    })
    and every key, _ in entries {
      any item in queue.items() { item.key == key }
    }
}

spec fn count_up_to<K: Key + SampleKey, V>(entries: Map<K, V>, seed: u64, limit: Int) -> Int {
  entries.count((key, _) => hash_of(key, seed) <= limit)
}

// Whether each other key that's still covered has the value that it had before, or is still absent.
pub spec fn SampleMap.keeps_others_of(self, before: SampleMap<K, V>, key: K) -> Bool {
  every other: K {
    if other != key and @covers(other) { identical(@entries.get(other), before.entries.get(other)) }
  }
}

// The threshold only moves when a new key arrives at a full map, and then only to the largest hash.
pub spec fn SampleMap.only_made_room(self, before: SampleMap<K, V>, key: K) -> Bool {
  @threshold == before.threshold
    or (before.entries.size == @capacity
      and not before.entries.has(key)
      and hash_of(key, @seed) <= @threshold
      and all_under(before.entries, @seed, @threshold + 1))
}
