// The counting argument behind merge's claim that it evicts no more keys than it has to.

part of samplemap

proof fn union_has_more<K: Key + Copy + SampleKey, V>(
  kept: Map<K, V>,
  extra: K,
  first: Map<K, V>,
  second: Map<K, V>,
  names: Set<K>,
  seed: u64,
  limit: Int,
) {
  require every key, _ in kept { first.has(key) or second.has(key) }
  require second.has(extra) and not kept.has(extra) and not names.has(extra)
  require all_under(kept, names, seed, limit + 1) and hash_of(extra, seed) <= limit
  claim count_of_union(first, second, names, seed, limit) > count_ordinary(kept, names)

  counted = kept.keys().filter(key => not names.has(key)) + [extra]
  ours = first.keys().filter(key => not names.has(key) and hash_of(key, seed) <= limit)
  theirs = second.keys()
    .filter(key => not names.has(key) and hash_of(key, seed) <= limit and not first.has(key))
  prove every key, _ in first {
    if not names.has(key) and hash_of(key, seed) <= limit { ours.has(key) }
  }

  prove every key, _ in second {
    if not names.has(key) and hash_of(key, seed) <= limit and not first.has(key) { theirs.has(key) }
  }

  // The counted keys all differ, and each is one of the union's.
  prove every key in counted { ours.has(key) or theirs.has(key) }
  pigeonhole(counted, key => key, ours + theirs)
}
