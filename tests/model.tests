// Compares the package with a model that remembers the whole population. The model shares only the
// hash with the package, and hashing.tests checks that.
import random
import ../hashing { hash_of }
import ../samplemap { AlreadySampling, Hasher, SampleKey, SampleMap, TooManyNames }

// There are few keys, so that steps often name the same one. Twins have the same hash, so that ties
// are common too.
type Number = u8 where it < 12
data Id { number: Number, is_twin: Bool }

Id is SampleKey {
  fn add_to(self, hasher: Hasher) -> Hasher { hasher.add(Int(@number)) }
}

fn all_ids() -> List<Id> {
  List.filled_by(24, i => Id { number: u8(i / 2), is_twin: i % 2 == 1 })
}

type Room = Int where 1 <= it <= 6

// A value lists its key's updates, so one that's missed or repeated shows.
type History = List<u8>
type Step = put(Id, u8) | append(Id, u8) | remove(Id) | drop_histories_of_size(Room) | name(Id)

data Model {
  capacity: Int,
  seed: u64,
  names: Set<Id>,
  threshold: Int = 1 << 53,
  population: Map<Id, History> = Map(),
}

// The threshold is the lowest that the first ordinary hash beyond the ordinary places has ever
// been.
fn Model.settle(edit self) {
  ordinary = @population.keys().filter(id => not @names.has(id))
  hashes = ordinary.map(id => hash_of(id, @seed)).sorted()
  if hashes.get(@capacity - @names.size) is some(hash) { @threshold = min(@threshold, hash) }
}

fn Model.covers(self, id: Id) -> Bool { @names.has(id) or hash_of(id, @seed) < @threshold }

// How many keys these covered ones stand for.
fn Model.estimate(self, ids: Set<Id>) -> F64 {
  rate = F64(@threshold) / F64(1 << 53)
  F64(ids.intersection(@names).size) + F64(ids.difference(@names).size) / rate
}

// A map, and the model that has taken the same steps.
data Side { map: SampleMap<Id, History>, model: Model }

// An empty map with these names, and so many places for ordinary keys.
fn new_side(places: Room, seed: u64, names: [Id]) -> Side {
  capacity = places + Set.of(names).size
  map = if names.is_empty() {
    SampleMap<Id, History>.new(capacity, seed)
  } else {
    SampleMap<Id, History>.with_names(capacity, seed, names)
  }

  Side { map, model: Model { capacity, seed, names: Set.of(names) } }
}

fn expect_same(map: SampleMap<Id, History>, model: Model) {
  expect map.threshold == model.threshold
    and map.capacity == model.capacity
    and map.seed == model.seed
    and map.names == model.names
  expect map.entries == model.population.filter((id, _) => model.covers(id))
  expect map.entries.size <= model.capacity
  expect map.estimate_size().value == model.estimate(Set.of(map.entries.keys()))
  for id in all_ids() {
    match map.get(id) {
      :kept(history) => expect model.population.get(id) == history
      :absent => expect model.covers(id) and not model.population.has(id)
      :outside => expect not model.covers(id)
    }
  }
}

fn take_step(edit map: SampleMap<Id, History>, edit model: Model, step: Step) {
  match step {
    :put(id, event) => {
      model.population[id] = [event]
      model.settle()
      expect map.put(id, [event]) == model.covers(id)
    }
    :append(id, event) => {
      model.population.get_or_insert(id, []).push(event)
      model.settle()
      expect map.update(id, [], (edit history) => history.push(event)) == model.covers(id)
    }
    :remove(id) => {
      history = model.population.swap_remove(id)
      match map.remove(id) {
        :kept(removed) => expect model.covers(id) and history == removed
        :absent => expect model.covers(id) and history is none
        :outside => expect not model.covers(id)
      }
    }
    :drop_histories_of_size(size) => {
      model.population.retain((_, history) => history.size != size)
      map.retain((_, history) => history.size != size)
    }
    :name(id) => {
      names = model.names.union(Set.of([id]))
      if names.size == model.capacity {
        expect map.add_name(id) fails TooManyNames {}
      } else if names != model.names and model.threshold != 1 << 53 {
        expect map.add_name(id) fails AlreadySampling {}
      } else {
        model.names = names
        model.settle()
        map.add_name(id)
      }
    }
  }
}

test "a map agrees with its whole population" (
  places: Room,
  seed: u64,
  names: List<Id>,
  steps: List<Step>,
) {
  var side = new_side(places, seed, names[..each(0, names.size)])
  for step in steps {
    take_step(edit side.map, edit side.model, step)
    expect_same(side.map, side.model)
  }
}

// Generated lists are short, and seldom get as far as a queue that's full of removed keys.
test "a map agrees with its population through a long turnover" (
  places: Room,
  seed: u64,
  names: List<Id>,
) {
  var side = new_side(places, seed, names[..each(0, names.size)])
  var rng = random.new(seed)
  ids = all_ids()
  for round in 0..200 {
    id = ids[rng.below(ids.size)]

    // The population grows slowly, so that evictions come between removals.
    is_removal = rng.below(200) >= round
    step: Step = if is_removal { :remove(id) } else { :append(id, u8(round)) }
    take_step(edit side.map, edit side.model, step)
    expect_same(side.map, side.model)
  }
}

// The keys are named after a turnover, so that the queue has leftovers for them, and before the map
// overflows, so that it takes them.
test "a map agrees with its population when it overflows after keys are named" (seed: u64) {
  var side = new_side(6, seed, [])
  var rng = random.new(seed)
  var ids = all_ids()
  rng.shuffle(edit ids)
  for round in 0..60 {
    id = ids[rng.below(if round < 30 { 6 } else { 6 + (round - 30) / 2 })]
    step: Step = match rng.below(6) {
      0 if round >= 20 => :name(id)
      1 | 2 => :remove(id)
      else => :append(id, u8(round))
    }

    take_step(edit side.map, edit side.model, step)
    expect_same(side.map, side.model)
  }
}

data Script { places: Room, names: List<Id>, steps: List<Step> }

fn side_after(script: Script, seed: u64, names: [Id]) -> Side {
  var side = new_side(script.places, seed, names)
  for step in script.steps { take_step(edit side.map, edit side.model, step) }
  side
}

// Tries the scripts with no names, with their own, and with lists that are sure to overlap.
fn sides_after(first: Script, second: Script, seed: u64) -> (Side, Side) {
  (ours, theirs) = each(
    (List<Id>(), List<Id>()),
    (first.names, second.names),
    (first.names + second.names, second.names),
    (first.names, first.names + second.names),
  )

  (side_after(first, seed, ours), side_after(second, seed, theirs))
}

// The first population, as a combination with the second map would sample it.
fn narrowed(a: Model, b: Model) -> Model {
  names = a.names.filter(id => b.names.has(id))
  Model { ..a, names, threshold: min(a.threshold, b.threshold) }
}

test "a merge agrees with the union of the populations, and goes on working" (
  seed: u64,
  first: Script,
  second: Script,
  later: List<Step>,
) {
  (a, b) = sides_after(first, second, seed)
  var model = narrowed(a.model, b.model)
  for id, history in b.model.population { model.population.get_or_insert(id, []).extend(history) }
  model.settle()

  var map = a.map.merge(b.map, (ours, theirs) => ours + theirs)
  expect_same(map, model)
  for step in later {
    take_step(edit map, edit model, step)
    expect_same(map, model)
  }
}

test "joins and differences agree with those of the populations" (
  seed: u64,
  first: Script,
  second: Script,
) {
  (a, b) = sides_after(first, second, seed)
  joined = a.map.join(b.map)
  left_joined = a.map.left_join(b.map)
  difference = a.map.subtract(b.map)

  model = narrowed(a.model, b.model)
  expect joined.threshold == model.threshold and left_joined.threshold == model.threshold
  expect joined.capacity == model.capacity and left_joined.capacity == model.capacity
  expect joined.names == model.names and left_joined.names == model.names
  population = a.model.population.filter((id, _) => not b.model.population.has(id))
  expect_same(difference, Model { ..model, population })

  for id in all_ids() {
    if not model.covers(id) {
      expect joined.get(id) is :outside and left_joined.get(id) is :outside
    } else if a.model.population.get(id) is some(ours) {
      theirs = b.model.population.get(id)
      expect left_joined.get(id) is :kept(pair) and pair.0 == ours and pair.1 == theirs
      match joined.get(id) {
        :kept(both) => expect both.0 == ours and both.1 == theirs
        :absent => expect theirs is none
        :outside => panic("both maps cover it")
      }
    } else {
      expect joined.get(id) is :absent and left_joined.get(id) is :absent
    }
  }
}

test "a comparison agrees with the keys of the populations that both maps cover" (
  seed: u64,
  first: Script,
  second: Script,
) {
  (a, b) = sides_after(first, second, seed)
  model = narrowed(a.model, b.model)
  covered = all_ids().filter(id => model.covers(id))
  ours = Set.of(covered.filter(id => a.model.population.has(id)))
  theirs = Set.of(covered.filter(id => b.model.population.has(id)))
  both = F64(ours.intersection(theirs).size)
  either = F64(ours.union(theirs).size)

  overlap = a.map.compare(b.map)
  expect overlap.only_first.value == model.estimate(ours.difference(theirs))
  expect overlap.only_second.value == model.estimate(theirs.difference(ours))
  expect overlap.both.value == model.estimate(ours.intersection(theirs))
  if either == 0.0 {
    expect overlap.similarity is none
  } else if model.names.has_any(ours.union(theirs)) {
    sum = overlap.only_first.value + overlap.both.value + overlap.only_second.value
    expect overlap.similarity == overlap.both.value / sum
  } else {
    expect overlap.similarity == both / either
  }
}
