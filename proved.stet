// Laws about several calls. This file is only here for its proofs, and users can't import it.
import ./hashing { hash_of }
import ./samplemap { Capacity, Count, SampleMap, SeedMismatch, TooManyNames }

// Each value lists its key's events, so an update that's missed or repeated changes it.
pub type Histories = SampleMap<Text, List<Int>>
pub type Population = Map<Text, List<Int>>

pub type Change =
  | append(Text, Int)
  | restart(Text, Int)
  | remove(Text)
  | drop_longer_than(Int)
  | name(Text)

// Whether the map is valid, and each answer that it gives is true of the whole population.
pub spec fn agrees(map: Histories, population: Population) -> Bool {
  map.is_valid() and every key: Text {
    match map.get(key) {
      :kept(history) => population.get(key) == history
      :absent => not population.has(key)
      :outside => not map.covers(key)
    }
  }
}

// Makes a change to both a map and an ordinary Map that has every key.
pub fn apply(edit map: Histories, edit population: Population, change: Change) {
  claim if agrees(old map, old population) { agrees(map, population) }

  claim change is :name(_) or identical(map.names, old map.names)
  claim every name in old map.names { map.names.has(name) }

  // A key that has left the sample never comes back.
  claim if (old map).is_valid() {
    every key: Text {
      if map.covers(key) { (old map).covers(key) }
    }
  }

  // Nobody is turned away while the population's ordinary keys would all fit their places.
  claim if agrees(old map, old population)
      and population.count((key, _) => not map.names.has(key)) <= map.capacity - map.names.size {
    map.threshold == old map.threshold
  }

  match change {
    :append(key, event) => {
      map.update(key, [], (edit history) => history.push(event))
      population.get_or_insert(key, []).push(event)
    }
    :restart(key, event) => {
      map.put(key, [event])
      population[key] = [event]
    }
    :remove(key) => {
      map.remove(key)
      population.swap_remove(key)
    }
    :drop_longer_than(size) => {
      map.retain((_, history) => history.size <= size)
      population.retain((_, history) => history.size <= size)
    }
    :name(key) => map.add_name(key) catch _ {}
  }

  prove if agrees(old map, old population) and map.threshold != old map.threshold {
    population.count((key, _) => not map.names.has(key)) > map.capacity - map.names.size
  } by {
    if change is :name(_) {
      at_least_as_large((old map).entries, population, map.names)
    } else {
      larger_with_one_more((old map).entries, population, map.names)
    }
  }
}

proof fn at_least_as_large(kept: Population, population: Population, names: Set<Text>) {
  require every key, _ in kept { population.has(key) }
  claim population.count((key, _) => not names.has(key))
    >= kept.count((key, _) => not names.has(key))

  ordinary = population.keys().filter(key => not names.has(key))
  pigeonhole(kept.keys().filter(key => not names.has(key)), key => key, ordinary)
}

proof fn larger_with_one_more(kept: Population, population: Population, names: Set<Text>) {
  require every key, _ in kept { population.has(key) }
  require any key, _ in population { not kept.has(key) and not names.has(key) }
  claim population.count((key, _) => not names.has(key))
    > kept.count((key, _) => not names.has(key))

  ordinary = population.keys().filter(key => not names.has(key))
  extra = ordinary.first_where(key => not kept.has(key)) else return
  pigeonhole(kept.keys().filter(key => not names.has(key)) + [extra], key => key, ordinary)
}

// After any changes, a kept key has its whole history, and an absent key really is absent. For each
// key that was named on the way, the map has exactly what the population has.
pub fn replay(capacity: Capacity, seed: u64, changes: [Change]) -> (Histories, Population) {
  claim agrees(result.0, result.1)
  claim every name in result.0.names {
    result.0.covers(name) and result.0.entries.get(name) == result.1.get(name)
  }

  var map = Histories.new(capacity, seed), population = Population()
  for change in changes { apply(edit map, edit population, change) }

  (map, population)
}

// The same for a map with names, which also has exactly what the population has for each of them.
pub fn replay_with_names(
  capacity: Capacity,
  seed: u64,
  names: [Text],
  changes: [Change],
) -> (Histories, Population) fails TooManyNames {
  claim fails == (Set.of(names).size >= capacity)
  claim if succeeds { agrees(result.0, result.1) }
  claim if succeeds {
    every name in names {
      result.0.covers(name) and result.0.entries.get(name) == result.1.get(name)
    }
  }

  var map = Histories.with_names(capacity, seed, names), population = Population()
  for change in changes { apply(edit map, edit population, change) }

  (map, population)
}

// A map, and the whole population that it stands for.
pub data Service { map: Histories, population: Population }

spec fn Service.is_faithful(self) -> Bool { agrees(@map, @population) }

// The point of the package: if one service keeps a customer, then so does each other service that
// has seen that customer, unless its threshold is lower or only the first service names the
// customer.
pub proof fn samples_line_up(a: Service, b: Service, key: Text) {
  require a.is_faithful(), b.is_faithful()
  require a.map.seed == b.map.seed, a.map.threshold <= b.map.threshold
  claim if a.map.entries.has(key) and (b.map.names.has(key) or not a.map.names.has(key)) {
    b.map.entries.has(key) == b.population.has(key)
  }
}

// A merged key has all of the first service's events, and then all of the second's.
pub fn merged(a: Service, b: Service) -> Histories fails SeedMismatch {
  // A list has room for 2^48 items, so two such histories can always be joined.
  require a.map.entries.all((_, history) => history.size <= 1 << 47)
  require b.map.entries.all((_, history) => history.size <= 1 << 47)
  claim if succeeds and a.is_faithful() and b.is_faithful() {
    every key: Text {
      match result.get(key) {
        :kept(history) => (a.population.has(key) or b.population.has(key))
          and history == (a.population.get(key) else []) + (b.population.get(key) else [])
        :absent => not a.population.has(key) and not b.population.has(key)
        :outside => not result.covers(key)
      }
    }
  }

  a.map.merge(b.map, (ours, theirs) => ours + theirs)
}

// Whether both maps name the key, or its hash is under both thresholds.
spec fn are_lined_up_on(a: Histories, b: Histories, key: Text) -> Bool {
  (a.names.has(key) and b.names.has(key)) or hash_of(key, a.seed) < min(a.threshold, b.threshold)
}

pub fn joined(a: Service, b: Service) -> SampleMap<Text, (List<Int>, List<Int>)>
    fails SeedMismatch {
  claim if succeeds and a.is_faithful() and b.is_faithful() {
    every key: Text {
      match result.get(key) {
        :kept(both) => a.population.get(key) == both.0 and b.population.get(key) == both.1
        :absent => not a.population.has(key) or not b.population.has(key)
        :outside => not are_lined_up_on(a.map, b.map, key)
      }
    }
  }

  a.map.join(b.map)
}

// A key that the second service evicted is never paired with a none.
pub fn left_joined(a: Service, b: Service) -> SampleMap<Text, (List<Int>, List<Int>?)>
    fails SeedMismatch {
  claim if succeeds and a.is_faithful() and b.is_faithful() {
    every key: Text {
      match result.get(key) {
        :kept(both) => a.population.get(key) == both.0 and b.population.get(key) == both.1
        :absent => not a.population.has(key)
        :outside => not are_lined_up_on(a.map, b.map, key)
      }
    }
  }

  a.map.left_join(b.map)
}

// A key that the second service evicted is never taken for one that it hasn't seen.
pub fn subtracted(a: Service, b: Service) -> Histories fails SeedMismatch {
  claim if succeeds and a.is_faithful() and b.is_faithful() {
    every key: Text {
      match result.get(key) {
        :kept(history) => a.population.get(key) == history and not b.population.has(key)
        :absent => not a.population.has(key) or b.population.has(key)
        :outside => not are_lined_up_on(a.map, b.map, key)
      }
    }
  }

  a.map.subtract(b.map)
}

// A format writes a map's snapshot. No map's snapshot is refused, and none loses anything.
pub fn sent(map: Histories) -> Histories? {
  claim if map.is_valid() {
    result is some(received)
      and received.is_valid()
      and received.capacity == map.capacity
      and received.seed == map.seed
      and received.threshold == map.threshold
      and received.names == map.names
      and every key: Text { received.entries.get(key) == map.entries.get(key) }
  }

  Histories.from_stand_in(map.stand_in())
}

// The panics in `remove` and `estimate_size` are never reached.
pub fn size_without(edit map: Histories, key: Text) -> Count {
  proved require map.is_valid()
  claim never panics

  map.remove(key)
  map.estimate_size()
}
