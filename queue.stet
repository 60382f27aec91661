// Looks after a map's queue, which says which ordinary key is the next to be evicted.

part of samplemap

type Queued<K> { hash: Hash, key: K }

// Rebuilds the queue once its leftovers outnumber the entries, which keeps it within twice the
// capacity. A rebuild visits the named entries too, so doing it any sooner would be slow.
fn tidy<K: Key + Copy + Owned + SampleKey, V>(
  edit queue: Heap<Queued<K>>,
  entries: Map<K, V>,
  names: Set<K>,
  named_size: Size,
  seed: u64,
) {
  leftovers = queue.size - (entries.size - named_size)
  if leftovers > entries.size { queue = queue_of(entries, names, seed) }
}

fn queue_of<K: Key + Copy + SampleKey, V>(
  entries: Map<K, V>,
  names: Set<K>,
  seed: u64,
) -> Heap<Queued<K>> {
  claim result.size == count_ordinary(entries, names)
  claim every threshold: Threshold {
    if all_under(entries, names, seed, threshold) {
      is_queue_for(result, entries, names, seed, threshold)
    }
  }

  var items = entries.map((key, _) => Queued { hash: hash_of(key, seed), key })
  if not names.is_empty() { items.retain(item => not names.has(item.key)) }
  Heap.of(items, leaves_before)
}

// Evicts ordinary keys until the rest fit their places, and lowers the threshold so that they can
// never come back.
fn evict<K: Key + Owned + SampleKey, V>(
  edit entries: Map<K, V>,
  edit queue: Heap<Queued<K>>,
  edit threshold: Threshold,
  places: Int,
  names: Set<K>,
  named_size: Size,
  seed: ProofOnly<u64>,
) {
  spec was_valid = all_under(old entries, names, seed, old threshold)
    and is_queue_for(old queue, old entries, names, seed, old threshold)
    and (old entries).count((key, _) => names.has(key)) == named_size
    and places >= 1
  claim if was_valid {
    entries.size - named_size <= places and threshold <= old threshold
  }

  claim if was_valid { entries.count((key, _) => names.has(key)) == named_size }
  claim if was_valid { is_queue_for(queue, entries, names, seed, threshold) }
  claim queue.size - entries.size <= old queue.size - old entries.size
  claim if was_valid {
    every key: K {
      identical(
        entries.get(key),
        if names.has(key) or hash_of(key, seed) < threshold {
          (old entries).get(key)
        } else {
          none
        },
      )
    }
  }

  // The keys wouldn't have fitted under any higher threshold.
  claim if was_valid and threshold != old threshold {
    count_up_to(old entries, names, seed, threshold) > places
  }

  // Keys with the same hash have to leave together, since no threshold can separate them.
  while queue.peek() is some(top)
      and (entries.size - named_size > places or top.hash >= threshold) {
    invariant if was_valid { is_queue_for(queue, entries, names, seed, threshold + 1) }
    invariant if was_valid { entries.count((key, _) => names.has(key)) == named_size }
    invariant if was_valid {
      every key: K {
        if entries.has(key) or names.has(key) or hash_of(key, seed) < threshold {
          identical(entries.get(key), (old entries).get(key))
        }
      }
    }

    // Keys only leave, so if too many remain up to some hash, there were too many at the start.
    invariant every limit: Hash {
      count_up_to(entries, names, seed, limit) <= count_up_to(old entries, names, seed, limit)
    }

    proof if was_valid { heap_root_is_minimum(queue.items(), leaves_before) }
    prove if was_valid { all_under(entries, names, seed, top.hash + 1) }
    prove if was_valid {
      count_up_to(entries, names, seed, top.hash) == count_ordinary(entries, names)
    }

    if not is_named(top.key, names) and entries.swap_remove(top.key) is not none {
      threshold = top.hash
    }

    _ = queue.pop(leaves_before)
  }
}

fn leaves_before<K>(a: Queued<K>, b: Queued<K>) -> Bool { a.hash > b.hash }
