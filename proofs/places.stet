// The counting arguments behind the claim that a map's keys fit its capacity, named ones included.

part of samplemap

proof fn named_keys_fit<K: Key + Copy, V>(entries: Map<K, V>, names: Set<K>) {
  claim entries.count((key, _) => names.has(key)) <= names.size

  pigeonhole(entries.keys().filter(key => names.has(key)), key => key, names.keys())
}

// Some of a map's keys still fit if it loses some names, since each lost name frees a place.
proof fn fits_with_fewer_names<K: Key + Copy, V, W>(
  entries: Map<K, V>,
  names: Set<K>,
  all_entries: Map<K, W>,
  all_names: Set<K>,
  capacity: Int,
) {
  require fits(all_entries, all_names, capacity)
  require every key, _ in entries { all_entries.has(key) }
  require every key in names { all_names.has(key) }
  claim fits(entries, names, capacity)

  ordinary = entries.keys().filter(key => not names.has(key))
  all_ordinary = all_entries.keys().filter(key => not all_names.has(key))
  prove every key in all_names { all_names.keys().has(key) }
  prove every key, _ in all_entries { all_names.has(key) or all_ordinary.has(key) }
  prove every key in ordinary { all_entries.has(key) }
  prove every key in ordinary { all_ordinary.has(key) or all_names.has(key) }
  prove every key in ordinary { all_ordinary.has(key) or all_names.keys().has(key) }
  prove every key in names.keys() { all_names.keys().has(key) }
  pigeonhole(names.keys(), key => key, all_names.keys())
  pigeonhole(ordinary + names.keys(), key => key, all_ordinary + all_names.keys())
}
