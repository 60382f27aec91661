// Looks after a map's queue, which says which ordinary key is the next to be evicted.
//
// A heap can only give up its top item quickly. So a key that's removed or named stays in the
// queue, as a *leftover*, until it reaches the top or the queue is rebuilt.
//
// Users keep a copy of `Queued`, `leaves_before` and `queue_of`: see the top of sending.stet.

part of samplemap

type Queued<K> { hash: Hash, key: K }

fn leaves_before<K>(a: Queued<K>, b: Queued<K>) -> Bool { a.hash > b.hash }

fn queue_of<K: Key + Copy + SampleKey, V>(
  entries: Map<K, V>,
  names: Set<K>,
  seed: u64,
) -> Heap<Queued<K>> {
  claim result.size == count_ordinary(entries, names)
  claim every threshold: Threshold {
    if all_under(entries, names, seed, threshold) {
      is_queue_for(result, entries, names, seed, threshold)
    }
  }

  var items = entries.map((key, _) => Queued { hash: hash_of(key, seed), key })
  if not names.is_empty() { items.retain(item => not names.has(item.key)) }
  Heap.of(items, leaves_before)
}

// Drops the leftovers, by rebuilding the queue, once they outnumber the entries. That keeps it
// within twice the capacity. A rebuild visits the named entries too, so doing it any sooner would
// be slow.
fn SampleMap.limit_leftovers(edit self) {
  leftovers = @queue.size - (@entries.size - @named_size)
  if leftovers > @entries.size { @queue = queue_of(@entries, @names, @seed) }
}

// A name's place is reserved even while its key is absent.
fn SampleMap.ordinary_places(self) -> Int { @capacity - @names.size }

// Evicts ordinary keys until the rest fit their places, and lowers the threshold so that they can
// never come back.
fn SampleMap.evict_to_fit(edit self) {
  spec was_sound = (old self).is_sound()
  claim if was_sound {
    @entries.size - @named_size <= @ordinary_places() and @threshold <= old @threshold
  }

  claim if was_sound { @entries.count((key, _) => @names.has(key)) == @named_size }
  claim if was_sound { is_queue_for(@queue, @entries, @names, @seed, @threshold) }
  claim @queue.size - @entries.size <= old @queue.size - old @entries.size
  claim if was_sound {
    every key: K {
      identical(
        @entries.get(key),
        if @names.has(key) or hash_of(key, @seed) < @threshold {
          (old @entries).get(key)
        } else {
          none
        },
      )
    }
  }

  // The keys wouldn't have fitted under any higher threshold.
  claim if was_sound and @threshold != old @threshold {
    count_up_to(old @entries, @names, @seed, @threshold) > @ordinary_places()
  }

  // Keys with the same hash have to leave together, since no threshold can separate them.
  while @queue.peek() is some(top)
      and (@entries.size - @named_size > @ordinary_places() or top.hash >= @threshold) {
    invariant if was_sound {
      is_queue_for(@queue, @entries, @names, @seed, @threshold + 1)
    }

    invariant if was_sound { @entries.count((key, _) => @names.has(key)) == @named_size }
    invariant if was_sound {
      every key: K {
        if @entries.has(key) or @names.has(key) or hash_of(key, @seed) < @threshold {
          identical(@entries.get(key), (old @entries).get(key))
        }
      }
    }

    // Keys only leave, so if too many remain up to some hash, there were too many at the start.
    invariant every limit: Hash {
      count_up_to(@entries, @names, @seed, limit) <= count_up_to(old @entries, @names, @seed, limit)
    }

    proof if was_sound { heap_root_is_minimum(@queue.items(), leaves_before) }
    prove if was_sound { all_under(@entries, @names, @seed, top.hash + 1) }
    prove if was_sound {
      count_up_to(@entries, @names, @seed, top.hash) == count_ordinary(@entries, @names)
    }

    if not is_named(top.key, @names) and @entries.swap_remove(top.key) is not none {
      @threshold = top.hash
    }

    _ = @queue.pop(leaves_before)
  }
}
