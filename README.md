# samplemap
samplemap is a Stet package for services that have too many customers to keep a detailed record of each. Its `SampleMap` has a limited size, and keeps the keys with the smallest hashes. Services that use the same seed keep the same customers without talking to each other, so their maps can be merged, joined and compared afterward. You get exact records for the kept keys, and estimates for everyone.

It's proved that a kept key has never missed an update, and that combining maps gives exact results for the keys that it keeps. How close the estimates come is only tested. ["What's proved"](#whats-proved) has the details.

## Getting started
Create a project, and add the package to it:

```sh
stet new shop tool empty
cd shop
stet add PATH/TO/samplemap acme/samplemap
```

Put this program in src/main.stet. It samples what 100,000 customers spent and which of them opened a support ticket, and then estimates how much those with tickets spent.

```stet
import acme/samplemap { SampleMap }

fn main() {
  seed: u64 = 2027  // Every service uses the same one.
  var spent = SampleMap<Int, Int>.new(1000, seed), tickets = SampleMap<Int, Int>.new(500, seed)
  for customer in 0..100_000 {
    spent.update(customer, 0, (edit dollars) => { dollars += 20 })
    if customer % 4 == 0 { tickets.update(customer, 0, (edit count) => { count += 1 }) }
  }

  match tickets.get(42) {
    :kept(count) => Console.print("exactly {count} tickets")
    :absent => Console.print("certainly no tickets")
    :outside => Console.print("not in the sample")
  }

  both = spent.join(tickets)  // This fails if the seeds differ.
  customers = both.estimate_size()
  total = both.estimate_sum((_, pair) => pair.0)
  Console.print("about {customers.value.round()} customers spent about ${total.value.round()}")
}
```

`stet run` prints this, where the true figures are 25,000 customers and $500,000:

```text
not in the sample
about 23872 customers spent about $477437
```

demo/main.stet is a longer program.

## Using a map
A map admits a key only if its hash is under the map's *threshold*, which drops as the map fills and never rises. So a key that's kept now has been kept since its first update. The map *covers* the keys whose hashes are under the threshold, and any that you [name](#keys-that-you-name). Every other key is *outside* the sample. A key that isn't named is *ordinary*, and the *rate* is the share of ordinary keys that the map covers. The *population* is what a plain Map would hold after the same calls.

| Call | What it does |
|-|-|
| `new(capacity, seed)` | Makes an empty map, which covers every key until it overflows. |
| `update(key, start, change)` | Changes a key's value, which begins as `start`. It returns false if the key is outside the sample. |
| `put(key, value)` | Sets a key's value. It returns false if the key is outside the sample. |
| `get(key)` | Returns `:kept(value)`, `:absent` if the population certainly lacks the key, or `:outside` if the map can't tell. |
| `remove(key)` | Removes a key, and returns what `get` would have. |
| `retain(keep)` | Removes the keys that fail a test. |
| `covers(key)`, `rate()` | Return whether a key is covered, and the rate. |

You can also read the fields `entries`, `names`, `capacity`, `seed` and `threshold`. `entries` is a Map of the kept keys, named ones included, and `names` is a Set.

## Keys and seeds
Text, Int, u32, u64, `uuid.Uuid` and pairs of keys work as they are. For a type of your own, add each field that `==` compares:

```stet
import acme/samplemap { Hasher, SampleKey }

data Account { region: Text, number: Int }

Account is SampleKey {
  fn add_to(self, hasher: Hasher) -> Hasher { hasher.add(@region).add(@number) }
}
```

Keys that differ only in a field that you leave out are kept or evicted together, which makes ranges and standard errors too small.

Each key has to add at least one part, so begin a list with its size, and a variant or an optional with a number for its case. A key that added nothing would be kept under every seed, and inflate your estimates. So `stet prove` and `stet release` refuse an `add_to` unless they can prove that its result's `has_part` is true.

Someone who knows the seed and chooses keys can stay out of the sample, or crowd others out of it. If that matters, use a random seed and keep it private. **Keep it under 2^53,** as `u64(Random.below(1 << 53))` does. Each message has the seed, and many JSON tools round a larger number, such as 12345678901234567891 to 12345678901234567000. The map is then refused, or is read with the wrong seed and won't combine with the others. Larger seeds are allowed, and are safe in bytes and in JSON that only Stet handles.

## Combining maps
| Call | What it returns |
|-|-|
| `a.merge(b, combine)` | The keys of either map. `combine` gets the two values of a key that's in both. |
| `a.join(b)` | The keys of both maps, each with a pair of values. |
| `a.left_join(b)` | The keys of `a`, each with a pair of values. The second is none if `b`'s population lacks the key. |
| `a.subtract(b)` | The keys of `a` that `b`'s population lacks, with their values unchanged. |

Each of these fails with `SeedMismatch` if the seeds differ. Otherwise it makes a new map with `a`'s capacity, the lower threshold and the names that both maps have. If a merge's ordinary keys don't fit, it goes below that threshold, only as far as it must. To lose nothing, merge into an empty map that has room and the same names.

Subtracting takes away keys, not amounts. For a difference of amounts, use `left_join` and subtract in each pair.

### Collecting many maps
A merge builds a new map, so **its time grows with the keys that both maps hold,** however small the second one is. Spare capacity costs nothing. Merging n maps into one, a map at a time, copies all that's been collected each time, so it takes time in proportion to n², until the result is full. For 2,000 maps of 100 keys, that's about 6 s.

Instead, merge each map into its own empty one that has room for the whole result, and then merge those in pairs. Each key is then copied about log₂ n times, and the same maps take about 0.1 s:

```stet
import acme/samplemap { SampleMap }

fn collected(maps: [SampleMap<Int, Int>]) -> SampleMap<Int, Int> {
  if maps.size > 1 {
    half = maps.size / 2
    return collected(maps[..half]).merge(collected(maps[half..]), (x, y) => x + y)
  }

  // If your maps have names, make this by `with_names`, with the same list.
  roomy = SampleMap<Int, Int>.new(1_000_000, 7)
  if maps is [only] { roomy.merge(only, (x, y) => x + y) } else { roomy }
}
```

That gives the same entries, provided that `combine` doesn't depend on how its values are grouped, as adding Ints or joining lists doesn't.

## Estimates
| Call | What it returns |
|-|-|
| `estimate_size()` | The number of keys in the population, as a `value` with a 95% range from `low` to `high`. |
| `estimate_count(matches)` | The same, for the keys that pass a test. |
| `estimate_sum(amount_of)` | A sum over the population, as a `value` with its `standard_error`. |
| `a.compare(b)` | Counts of the keys that are in `only_first`, `both` and `only_second`, and the populations' Jaccard `similarity`. |

An estimate from n kept ordinary keys is typically off by one part in √n.

**A count** is exact while the rate is 1. After that, its range holds for at least 94% of seeds, however keys came, went or were merged, so long as that didn't depend on their hashes. It allows for a whole kept key more at each end, so it comes nearest to 95% when many keys are kept, and a small group's range often holds for 98% or more. The worst case measured is 95.2%, for 30,000 keys in a map with room for 10,000. The worst with turnover is 95.8%, and with merges 95.7%, each over 20,000 seeds.

**A sum** is added in floating point, and may round even at a rate of 1, where ten amounts of 0.10 come to 0.9999999999999999 with a standard error of 0. For an exact total of the kept keys, add up `entries` yourself. If a few keys hold most of a sum and you don't name them, the sample usually misses them, and then the sum and its standard error are both too low.

**A comparison** counts the keys that a join would cover, and fails as a join does if the seeds differ. Its similarity is the estimate for both over the sum of its three estimates.

## Keys that you name
If a few large accounts hold most of your revenue, name them. `with_names(capacity, seed, names)` makes a map that always covers those keys, and samples the ordinary ones in the places that are left. The list's order and repeats don't matter.

```stet
import acme/samplemap { SampleMap }

fn main() {
  large_accounts = List.filled_by(200, i => i + 1)  // Every service uses the same list.

  // This fails with TooManyNames if the names leave no place for an ordinary key.
  var spent = SampleMap<Int, Int>.with_names(1000, 7, large_accounts)
  for customer in 1..=100_000 { spent.put(customer, 10_000_000 / customer) }

  total = spent.estimate_sum((_, dollars) => dollars)
  Console.print("about ${total.value.round()}")
}
```

```text
about $115248224
```

The true total is $120,851,629, and this estimate has a standard error of $6 million. Without names, the same capacity gives $133 million, with a standard error of $77 million.

- **Share the list as you share the seed.** When you combine two maps, a key that just one of them names is ordinary in the result, and is lost unless its hash is under the result's threshold. That happens even if the other map is empty.
- **Choose the list without regard to hashes,** such as from last year's accounts. Names picked from a sample with the same seed bias the estimates.
- **Each name reserves one place** of the capacity, whether or not its key is present. The ordinary keys are kept just as a map with only the remaining places would keep them, and the threshold and the rate are theirs.
- **A named key is never outside the sample.** It's absent until it's set, and again after it's removed, and it stays named. In an estimate it stands for itself alone, and adds nothing to a range's width or to a standard error.

### Naming a key later
`add_name(key)` names one more key on a running map, **as long as its rate is still 1**:

```stet
import acme/samplemap { AlreadySampling, SampleMap, TooManyNames }

fn main() {
  var spent = SampleMap<Int, Int>.new(1000, 7)
  spent.put(42, 5000)
  spent.add_name(42) catch e {
    match e {
      TooManyNames(_) => Console.print("replay the events into a larger map")
      AlreadySampling(_) => Console.print("replay the events into a map that names 42")
    }
  }
}
```

From then on it's a name like any other, and is never dropped. A kept key keeps its value and takes its own place along, so nothing is evicted. An absent key stays absent until it's set. If the ordinary keys no longer fit their places, those with the largest hash leave, and the threshold drops only as far as it must. Naming a key that's already named always succeeds, and changes nothing.

A new name can fail in two ways, and either leaves the map as it was:

| Failure | When |
|-|-|
| `TooManyNames` | The name would leave no place for an ordinary key. This is the failure if both apply. |
| `AlreadySampling` | The rate is under 1, whether the key is kept, absent or outside the sample. A key that's outside may have missed updates. Naming only the others would make estimates too low, since each stood for 1 / rate keys and would then stand for itself alone. |

Naming an absent key when the ordinary places are full takes the rate under 1, so it's the last new name that the map takes. If you expect an account to grow, name it early.

## Sending and saving a map
`json.encode` and `bytes.encode` write a map, and their decoders read it, if they can write its keys and values. The [message](#messages) includes the seed and the names, and its format won't change between releases.

A message has no checksum, so your transport has to protect it. One that has lost an entry can still be accepted, and the map then calls that key absent.

A release from before there were names refuses a map that has any. So upgrade the readers before you give a writer names.

## Time, memory and panics
For a key that's outside the sample, the map works out one hash, which takes about 10 ns for an Int, and looks in its names if it has any. But you still pay to build the arguments, such as `update`'s `start`, and a Str that you pass for a Text key is copied first. **If `start` is costly to build, ask `covers` first.**

Admitting, removing or naming a key takes O(log capacity) time, amortized. Memory follows the names and the most keys that the map has held, even during a merge with a far larger one. bench/main.stet times the package.

Three things are checked at run time, and would panic: that `update` finds the key that it has just found or admitted, that the count of named keys doesn't overflow, and that it's from 0 to the number of entries. The last is also proved. So code under `must not panic` can't add or remove a key, or call `estimate_size`. Nor can it combine or compare maps, which reaches a guard in std's Set. Code under `must only panic explicitly` can make every call.

## What's proved
The proofs are about calls that return, and use particular types and closures, such as Int keys with counts and Text keys with lists of events (proved.stet). They don't cover your own types and closures, except that `stet prove` checks that your key adds a part to its hash. Most are about maps that meet `is_valid()`, which each call is proved to make and to keep. To rely on one in a claim of your own, say that your map meets it.

- **Histories.** After any series of `update`, `put`, `remove`, `retain` and `add_name`, a kept key has its whole history, a key that's called absent really is, and a covered key is never called outside.
- **Names.** `with_names` fails exactly when the names leave no ordinary place. A map names just the keys in its list and those that `add_name` has taken, and never drops one. A named key is always covered, and never misses an update.
- **Adding a name** fails in exactly the two ways that "Naming a key later" gives. A call that fails, or repeats a name, changes nothing. Naming a kept key changes no entry, and leaves the threshold where it is. Naming an absent key leaves it absent, and changes no key that's still covered.
- **The threshold** never rises, and removals leave it where it is. It drops only when the ordinary places are full and you add an ordinary key or name an absent one. Then only the ordinary keys with the largest hash leave. So a new map turns no key away until the population's ordinary keys outgrow their places. A combined map can do so with room to spare, since it inherits a threshold.
- **Size.** A map never has more keys than its capacity, named ones included, and its ordinary keys never take a reserved place. No call changes the capacity or the seed.
- **Removed keys don't pile up.** A map holds a spare copy of a key for a while after it's removed or named, but never has more of those than the most keys that it has kept at once. Memory in bytes is only tested.
- **Samples line up.** If a map keeps a key, so does each map with the same seed that has it in its population, unless that map's threshold is lower, or only the first map names the key.
- **Combining.** `merge`, `join`, `left_join` and `subtract` fail exactly when the seeds differ. For each key that the result covers, it has what combining the whole populations would give. It names just the keys that both maps name, and has the lower threshold. A merge goes below that only as far as it has to.
- **Comparing.** `compare` fails exactly when the seeds differ. It counts just the keys that both maps name or that are under both thresholds. Its similarity is from 0 to 1, and is `both` over the sum of its three estimates, apart from rounding. It's none exactly when no key was counted.
- **Estimates.** In each count or sum, a named key stands for itself, and a kept ordinary key for 1 / rate keys. The rate is the threshold over 2^53, to 15 digits, and is 1 only if the threshold is 2^53. At a rate of 1, a count and both ends of its range are exact, and a sum has a standard error of 0, though it may round. **At lower rates, how close an estimate comes is only tested,** as are its range and its standard error.
- **The hash** of a Text, a Str, an Int, a u32, a u64, a UUID or a pair of Texts follows [its definition](#the-hash), at any length. That relies on std's definitions of SipHash and of a number's or a UUID's bytes. Other pairs, and records, are only tested.
- **Sending.** A map is rebuilt unchanged from its four fields, names included. The reader's check of those fields passes exactly when the names leave a place, and the ordinary keys fit their places and are under the threshold. So it can pass a message whose entries were dropped or altered on the way. Turning the fields into JSON or bytes and back is only tested.

## What's only tested
- **The hash** is tested for an even spread, and against a separate implementation for keys of up to 100,000 bytes.
- **The estimates** are compared with answers worked out by hand, including refunds, amounts that cancel out, and tiny and huge ones (tests/estimates.tests). Their bias and ranges are measured over a thousand seeds or more, for single maps, merges and comparisons, and for maps that are asked to add names before or after they overflow (tests/trials.tests).
- **Each range and standard error** is compared with its formula, at about 1,700 rates from 2^-53 to 1 and at generated ones (tests/rates.tests).
- **The 94% for a count's range** is worked out across the same span of rates, for groups with few keys kept or evicted, and for each end by itself. It's also measured on small maps, including after turnover, merges and generated histories of both.
- **A map with names** is tested to have the threshold, ordinary keys and standard error of a smaller map without them, and ranges whose ends are that map's plus the named keys (tests/naming.tests).
- **Messages** are compared with exact JSON and bytes for each kind of key, and with names for Ints, Texts and records (tests/formats.tests). Tests also check that a message is refused if it's cut short or lacks a field, and that an earlier release refuses names, using a copy of the record that it reads. The JSON of `capacity` is written by hand, and is compared with what std's own code reads, writes and refuses.
- **Releasing** is tried in a new project, for the programs on this page (test/import.sh) and for one that makes every call with each kind of key (test/every_call.sh).
- **Upgrading** is tried from each of the three versions below, for each format (test/upgrade.sh). It hasn't been tried on a store.
- **Memory and time.** Tests check that the bytes which a call allocates are limited by the map's capacity, and that removing or naming keys seldom rebuilds the map's eviction queue, which for removals is tried with 100,000 names. Times are only measured, by the benchmark.

tests/model.tests also runs generated steps, combinations and comparisons against a model of the whole population, with colliding hashes, differing names and names that are added on the way.

## Reference
### The hash
A key's hash won't change between releases. Start with a state of 0. For each part of the key, the next state is the SipHash-1-3 of the state's 8 bytes and then the part's bytes, keyed by the seed's 8 bytes and 8 zeros. Integers are 8 bytes, little-endian, text is UTF-8, and a UUID is its 16 bytes. The hash is `(state >> 11) | 1`, and the threshold starts at 2^53.

### Messages
A map is a record of `capacity`, `seed`, `threshold` and `entries`. With no names, `capacity` is a number. With names, it's a record of `total`, which is the capacity, and `names`, which lists each name once, present or not, in any order. `entries` has the named keys that are present, among the others. In JSON:

```json
{"capacity":2,"seed":7,"threshold":9007199254740992,"entries":[[6,70]]}
{"capacity":{"total":5,"names":[2,6]},"seed":7,"threshold":9007199254740992,"entries":[[6,70]]}
```

The bytes have the same records, fields and lists, in Stet's binary format (`stet doc BYTES.binary`), and nothing else marks which kind of `capacity` it is. An empty map with a capacity of 2 and a seed of 7 that names 6 is this, in hex:

```text
84 91a5 c1ba e9ec abed    a record: capacity, threshold, seed, entries
  82 2d96 6a97            a record: total, names
    02  61 06             2, and a list of one name, 6
  1e 00000000000020       2^53
  07  60                  7, and no entries
```

A reader refuses a message whose names leave no ordinary place, whose ordinary keys outnumber their places, or that has an ordinary key which isn't under its threshold. A reader from before there were names refuses any `capacity` that isn't a number, in both forms.

### Upgrading a project that saves maps
This only concerns a project that has recorded a map with `stet accept`. If you recorded it with b709b62 or later, you have nothing to confirm, so just add this version and release.

If you recorded it with 17a68ef, which is from before there were names, or with 3328b1f, which has them, your project won't build with this version until you confirm that old data reads as it did. It does, so take these steps:

1. Run `stet accept` with the version that you have, and commit. Change none of your own saved types until you've finished.
2. Run `stet add PATH/TO/samplemap acme/samplemap`.
3. Run the command for your project in the table below. If one of your own types has the same name as one in it, use the longer names that `stet check` prints.
4. Commit saved/, deps/ and package.stet, and run `stet release`.

| Recorded with | Saved as | Command |
|-|-|-|
| 17a68ef | JSON, bytes or both | `stet accept SampleMap:same Snapshot:same saved:same` |
| 3328b1f | JSON | `stet accept Snapshot:same saved:same` |
| 3328b1f | bytes | `stet accept Places:same saved:same` |
| 3328b1f | both | `stet accept Places:same Snapshot:same saved:same` |

- **No saved data is converted or lost.** The command only adds a file to saved/. Each map reads as it did, and is written as the same JSON or bytes. You never need `:lost`.
- **`saved:same` vouches for all of your saved types,** and not just for maps, which is why they mustn't change in the same step. Stet asks for it because it fails to read its own copy of the earlier package ("Stet can't compare the saved types with today's").
- **Going back.** Stet warns that your last release "drops or refuses" or "loses" such data, since it can't compare the code. In fact, 3328b1f reads every map that this version writes, and 17a68ef every map that has no names. **But if your data is in a Stet store, treat the upgrade as one-way,** and take a backup first: by `stet doc SCHEMAS`, no earlier release can start on the data after `saved:same`.
