// Laws about several calls. This file is only here for its proofs, and users can't import it.
import ./samplemap { Capacity, SampleMap }

// Each value lists its key's events, so an update that's missed or repeated changes it.
pub type Histories = SampleMap<Text, List<Int>>
pub type Change = append(Text, Int) | restart(Text, Int) | remove(Text) | drop_longer_than(Int)

// Whether each answer that the map gives is true of the whole population.
pub spec fn agrees(map: Histories, population: Map<Text, List<Int>>) -> Bool {
  every key: Text {
    match map.get(key) {
      :kept(history) => population.get(key) == history
      :absent => not population.has(key)
      :outside => not map.covers(key)
    }
  }
}

// Makes a change to both a map and an ordinary Map that has every key.
pub fn apply(edit map: Histories, edit population: Map<Text, List<Int>>, change: Change) {
  claim if agrees(old map, old population) { agrees(map, population) }

  // A key that has left the sample never comes back.
  claim every key: Text {
    if map.covers(key) { (old map).covers(key) }
  }

  match change {
    :append(key, event) => {
      map.update(key, [], (edit history) => history.push(event))
      population.get_or_insert(key, []).push(event)
    }
    :restart(key, event) => {
      map.put(key, [event])
      population[key] = [event]
    }
    :remove(key) => {
      map.remove(key)
      population.swap_remove(key)
    }
    :drop_longer_than(size) => {
      map.retain((_, history) => history.size <= size)
      population.retain((_, history) => history.size <= size)
    }
  }
}

// After any changes, a kept key has its whole history, and an absent key really is absent.
pub fn replay(
  capacity: Capacity,
  seed: u64,
  changes: [Change],
) -> (Histories, Map<Text, List<Int>>) {
  claim agrees(result.0, result.1)

  var map = Histories.new(capacity, seed), population = Map<Text, List<Int>>()
  for change in changes { apply(edit map, edit population, change) }

  (map, population)
}
