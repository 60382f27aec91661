# Reviews

## 2027-01-09, at 171453a
One small bug was found, in the ranges of counts. No kept key had a wrong value, and nothing panicked.

### Bug: in a small map whose keys come and go, a count's range holds for under 94% of seeds
**Input.** One key stays, and 30 others come and go, one at a time. For each seed in `0..1_000_000`:

```stet
var map = SampleMap<Int, Int>.new(1, u64(seed))
map.put(0, 1)
for visitor in 1000..1030 {
  map.put(visitor, 1)
  map.remove(visitor)
}

count = map.estimate_size()  // The population is just the key 0.
```

**The right answer.** `count.low <= 1.0 <= count.high` for at least 94% of seeds. Rule 10 in NOTES.md and "Estimates" in README.md promise that "however few of its keys were kept or evicted", and README.md gives 94.5% as the worst case measured.

**What it did.** The range held for 929,103 seeds, or **92.9%**. Chance accounts for about 0.03 points. It also falls short in these cases, each over the same seeds:

| Case | Held |
|-|-|
| Capacity 3. The keys 0 and 1 stay. 30 times, put two new keys (from 1000 up), and then remove both. | 93.6% |
| Capacity 4. The keys 0 and 1 stay. 150 times, put three new keys, and then remove all three. | 93.4% |
| No removals. For each i in `0..30`, a map of capacity 1 gets the keys 0 and 1000 + i. Merge them all into an empty map of capacity 1,000, and count the key 0 with `estimate_count`. | 92.9% |

I only saw it for groups of one or two keys, with a map of capacity 4 or less. Capacities of 6 and 10 held, with up to 100 batches of up to three visitors.

### For the owner to decide
README.md or NOTES.md gives each of these, so they aren't counted as bugs, but each could hurt a user. "The accounts" are README.md's 100,000 customers, who spend $120.9 million, in a map of capacity 1,000 with the seed 7.
1. **A busy map can't take a name.** On the accounts, `add_name` fails with `AlreadySampling` even for a kept key. So the replay that the ticket wanted to avoid is still needed once a map has overflowed. This is the open question in NOTES.md.
2. **Combining with a map that has no names silently drops the named accounts,** even if that map has evicted nothing. With 1 to 200 named, subtracting a map that holds only the key 5000 leaves 1 of those 200, and the sum goes from $115 million to $151 million. Merging into an empty `new(1_000_000, 7)` does the same. Should a name survive when the other map covers every key?
3. **A damaged message can be accepted.** With `[6,70]` cut from the JSON of a map that names 6, the copy says that 6 is absent. Of the 11,475 ways to change one byte of that map's 45 bytes, 2,853 were accepted.
4. **Without names, a skewed sum's standard error is too small.** On the accounts, the truth was more than two standard errors away for 469 of 1,000 seeds.
5. **Merging a map in twice counts it twice,** so a message that's delivered again doubles its amounts: 70 became 140.
6. **Each merge rebuilds the first map.** Merging 10 keys into a map of a million took 0.1 s, so at that pace, collecting 10,000 small maps would take 17 minutes. README.md says that a merge makes a new map, but doesn't give its time.

### What else was tried
All of it went through programs that added the package with `stet add`.
- 150,000 random steps on pairs of small maps (`update`, `put`, `remove`, `retain`, `add_name`, `merge`, `subtract` and sending) agreed with a separate model, whose hash was written from README.md.
- Maps came back unchanged from JSON and bytes, with and without names. That covered each capacity up to 70,000 and around each power of two, extreme integers, odd text, UUIDs, pairs, records and variants as keys, optional and infinite values, and 3 million names.
- The maps from the damaged messages above took further calls without a panic.
- A key that holds a Set, and the JSON of a left join whose values are optional, could each give a wrong answer. The compiler refuses both.
- Turnover, naming every key, and calls on an emptied map took time in proportion to the work, at 100,000 keys and a million. A long history isn't copied by other calls.
- README.md's three programs prove and run, and its figures for the accounts are right.

## 2027-01-09, second review, at e05ce03
Two bugs were found, both in using the package from another project. The release from before there were names (17a68ef) is "the old release" below. No kept key had a wrong value, and nothing panicked.

### Bug 1: a program that adds the package and puts a key in a map can't be released
**Input.** Make a project, add the package, copy README.md's first program into src/main.stet, and release it:

```sh
stet new user tool empty && cd user
stet add PATH/TO/samplemap acme/samplemap
# Write src/main.stet.
stet release
```

**The right answer.** The program is released to out/main. SPEC.md asks for "a package that other programs import", and these are README.md's own steps. With the old release, the same program is released.

**What it did.** Nothing was built. The errors end with "This is in package `acme/samplemap`. Its author needs to fix it."

```text
estimates.stet:37:41: error: unproved: This value may not satisfy its `where` clause, and `must only panic explicitly` covers it.
samplemap.stet:256:10: error: unproved: This arithmetic may overflow, and `must only panic explicitly` covers it.
```

- All three of README.md's programs fail, and the one that calls `add_name` also fails at samplemap.stet:149:12. So do programs that just call `new` and `put`, with Text keys or records. One that only calls `new` and `covers` is released.
- `--thorough`, `--no-tests`, running `stet prove deps` first, and `must only panic explicitly` in the program don't help. It already failed at 588e51f, before `add_name`.
- **The gate doesn't see it.** `stet add`, `stet prove` and `stet build` pass in the new project, and `stet release` passes here, for the package and for the demo.

### Bug 2: a project that saves a map as JSON can't confirm the upgrade from the old release
**Input.** Add the old release to a new project with this src/main.stet, and run `stet accept`. Then add today's package in its place, and run `stet check`.

```stet
import acme/samplemap { SampleMap }
import json { Json }

data State { spent: SampleMap<Int, Int> }
State is Json { is_saved = true }

fn main() {
  saved = json.encode(State { spent: SampleMap.new(1000, 7) })
  Console.print("{json.try_decode<State>(saved) is not none}")
}
```

**The right answer.** Confirming is enough. "Messages" in README.md says that "`stet check` will ask you to confirm that old data reads as it did, which it does".

**What it did.** Check gives two errors, and only one can be confirmed. The other stops `check`, `test`, `build` and `release`:

```text
old-bytes: `Snapshot.capacity` may have been saved as `Int`, which `Places<Int>` may reject or misread.
```

`stet accept` records nothing, even with `:same` for `SampleMap`, `Snapshot`, `Places`, `State` and `saved` together. The error offers a new version of the record, which is the package's own, or `State:lost`, or deleting saved/ if it never shipped. `State:lost` gets past it, but declares that nothing has to read the saved data. That data is in fact unchanged.

A project that saves only bytes can confirm, though it also needs `saved:same`, which vouches for all of its types at once.

### The first review's bug goes lower
It's still there, and gets worse with more turnover. The key 0 stays, and each round puts a batch of new keys (from 1000 up) and then removes them. With a capacity of 2, and 400 batches of two, the range held for 92.3% of 200,000 seeds. With a capacity of 3, and 10,000 batches of three, it held for **91.6%** of 50,000. Groups of 3 to 100 keys held for 94.5% or more.

### For the owner to decide
These add to the first review's list, and use its accounts. None is counted as a bug.
1. **A burst of keys empties a map for good.** A map of capacity 1,000 held 500 customers. After a million visitors came and were removed, it kept no key, and put its size at 0, from 0 to 4,483. SPEC.md asks for this, since the threshold never rises.
2. **One small map shrinks a whole merge.** Merging the accounts with a map of capacity 1 that saw the same customers left one key, even in a map with room for a million. A message with a threshold of 1 and no entries is accepted too.
3. **Someone who knows the seed can push everyone out.** Finding 1,001 keys with low hashes took 1.3 s. Putting them in evicted every real account, and the size became 104 million. README.md says to keep the seed private, but each message has it.
4. **A random seed doesn't survive a JSON tool that rounds.** jq 1.6 turns the seed 12345678901234567891 into 12345678901234567000. A map that had overflowed was then refused. One that hadn't was accepted with the wrong seed, and failed later with `SeedMismatch`. README.md recommends a random seed, and doesn't say to keep it under 2^53.
5. **Names picked from a sample give a confident wrong answer.** Naming the 500 largest accounts that the map had kept, in a new map with the same seed, put the 100,000 customers at 50,612, from 46,380 to 55,230.
6. **Leaving a field out of `add_to` ruins ranges.** With 1,000 numbers in each of 20 regions, and the region left out, the size's range held for 328 of 1,000 seeds.
7. **`update` pays for `start` even when the key is outside the sample.** With a list of 10,000 zeros as `start`, and a capacity of 1,000, a million keys took 1.9 s. README.md says that a key outside costs about 10 ns.

### What else was tried
- **Against the old release,** in one program: 20,000 random pairs of maps with no names gave the same messages, combinations and estimates. Each release read the other's bytes, and the old one refused all 20,000 maps with names, in both forms. Thirteen kinds of call took about as long as before, at capacities of 1,000 and a million, on a noisy machine.
- **Known sizes** came through `merge`, `join`, `left_join`, `subtract` and `compare`, with different names and with removals. Over 20,000 seeds, each range held for 95.8% or more, and each mean was within 0.3% of the truth.
- **Four shards,** merged in two orders, gave the keys, values and threshold of one map that saw every event, for 2,000 seeds.
- **Maps inside records, variants, optionals, Maps and other maps** came back from JSON and bytes, as did a million maps in one message, and several read from one stream. Handwritten JSON with its fields reordered was read, and with a repeated field or key was refused.
- **Sums** of Decimals, distinct Ints, u8s, u64s, i128s and F32s were right.
- **Misuse.** The compiler refuses a caller that edits `entries` or `names`, or uses a map inside its own `update` or `retain`. A key that adds no part is refused in a project that added the package, too.
