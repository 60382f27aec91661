// The terms for claims about one map. None of these is ever compiled.

part of samplemap

// True of every map: each call that makes one claims it, and each method keeps it. It isn't a claim
// on the type, and nothing here has a `proved require`, because a user's release would have to
// prove those again for the user's own types, and would be refused whenever that search failed.
pub spec fn SampleMap.is_valid(self) -> Bool {
  @entries.size <= @capacity
    and @named_size == @entries.count((key, _) => @names.has(key))
    and fits(@entries, @names, @capacity)
    and all_under(@entries, @names, @seed, @threshold)
    and is_queue_for(@queue, @entries, @names, @seed, @threshold)
    and @leftovers() <= @capacity
}

// What's still true just before an eviction, when a map may have too many keys to be valid.
spec fn SampleMap.is_sound(self) -> Bool {
  @names.size < @capacity
    and @named_size == @entries.count((key, _) => @names.has(key))
    and all_under(@entries, @names, @seed, @threshold)
    and is_queue_for(@queue, @entries, @names, @seed, @threshold)
}

spec fn count_ordinary<K: Key, V>(entries: Map<K, V>, names: Set<K>) -> Int {
  entries.count((key, _) => not names.has(key))
}

// Whether the names leave a place, and the ordinary keys fit the places that are left.
spec fn fits<K: Key, V>(entries: Map<K, V>, names: Set<K>, capacity: Int) -> Bool {
  names.size < capacity and count_ordinary(entries, names) <= capacity - names.size
}

// Whether each ordinary key's hash is under the threshold.
spec fn all_under<K: Key + SampleKey, V>(
  entries: Map<K, V>,
  names: Set<K>,
  seed: u64,
  threshold: Int,
) -> Bool {
  every key, _ in entries { names.has(key) or hash_of(key, seed) < threshold }
}

spec fn is_queue_for<K: Key + SampleKey, V>(
  queue: Heap<Queued<K>>,
  entries: Map<K, V>,
  names: Set<K>,
  seed: u64,
  threshold: Int,
) -> Bool {
  is_heap(queue.items(), leaves_before)
    and (every item in queue.items() {
      item.hash == hash_of(item.key, seed) and item.hash < threshold
    })
    and every key, _ in entries {
      names.has(key) or any item in queue.items() { item.key == key }
    }
}

// How many ordinary keys have a hash up to the limit.
spec fn count_up_to<K: Key + SampleKey, V>(
  entries: Map<K, V>,
  names: Set<K>,
  seed: u64,
  limit: Int,
) -> Int {
  entries.count((key, _) => not names.has(key) and hash_of(key, seed) <= limit)
}

// How many of the queue's items are left over from keys that were removed or named.
spec fn SampleMap.leftovers(self) -> Int { @queue.size - (@entries.size - @named_size) }

// Whether each other key that's still covered has the value that it had before, or is still absent.
pub spec fn SampleMap.keeps_others_of(self, before: SampleMap<K, V>, key: K) -> Bool {
  every other: K {
    if other != key and @covers(other) { identical(@entries.get(other), before.entries.get(other)) }
  }
}

// The threshold only moves when a new ordinary key finds the ordinary places full, and then only to
// the largest hash.
pub spec fn SampleMap.only_made_room(self, before: SampleMap<K, V>, key: K) -> Bool {
  @threshold == before.threshold
    or (count_ordinary(before.entries, @names) == @capacity - @names.size
      and not before.entries.has(key)
      and not @names.has(key)
      and hash_of(key, @seed) <= @threshold
      and all_under(before.entries, @names, @seed, @threshold + 1))
}
