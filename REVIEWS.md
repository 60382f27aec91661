# Reviews

## 2027-01-09, at 171453a
One small bug was found, in the ranges of counts. No kept key had a wrong value, and nothing panicked.

### Bug: in a small map whose keys come and go, a count's range holds for under 94% of seeds
**Input.** One key stays, and 30 others come and go, one at a time. For each seed in `0..1_000_000`:

```stet
var map = SampleMap<Int, Int>.new(1, u64(seed))
map.put(0, 1)
for visitor in 1000..1030 {
  map.put(visitor, 1)
  map.remove(visitor)
}

count = map.estimate_size()  // The population is just the key 0.
```

**The right answer.** `count.low <= 1.0 <= count.high` for at least 94% of seeds. Rule 10 in NOTES.md and "Estimates" in README.md promise that "however few of its keys were kept or evicted", and README.md gives 94.5% as the worst case measured.

**What it did.** The range held for 929,103 seeds, or **92.9%**. Chance accounts for about 0.03 points. It also falls short in these cases, each over the same seeds:

| Case | Held |
|-|-|
| Capacity 3. The keys 0 and 1 stay. 30 times, put two new keys (from 1000 up), and then remove both. | 93.6% |
| Capacity 4. The keys 0 and 1 stay. 150 times, put three new keys, and then remove all three. | 93.4% |
| No removals. For each i in `0..30`, a map of capacity 1 gets the keys 0 and 1000 + i. Merge them all into an empty map of capacity 1,000, and count the key 0 with `estimate_count`. | 92.9% |

I only saw it for groups of one or two keys, with a map of capacity 4 or less. Capacities of 6 and 10 held, with up to 100 batches of up to three visitors.

### For the owner to decide
README.md or NOTES.md gives each of these, so they aren't counted as bugs, but each could hurt a user. "The accounts" are README.md's 100,000 customers, who spend $120.9 million, in a map of capacity 1,000 with the seed 7.
1. **A busy map can't take a name.** On the accounts, `add_name` fails with `AlreadySampling` even for a kept key. So the replay that the ticket wanted to avoid is still needed once a map has overflowed. This is the open question in NOTES.md.
2. **Combining with a map that has no names silently drops the named accounts,** even if that map has evicted nothing. With 1 to 200 named, subtracting a map that holds only the key 5000 leaves 1 of those 200, and the sum goes from $115 million to $151 million. Merging into an empty `new(1_000_000, 7)` does the same. Should a name survive when the other map covers every key?
3. **A damaged message can be accepted.** With `[6,70]` cut from the JSON of a map that names 6, the copy says that 6 is absent. Of the 11,475 ways to change one byte of that map's 45 bytes, 2,853 were accepted.
4. **Without names, a skewed sum's standard error is too small.** On the accounts, the truth was more than two standard errors away for 469 of 1,000 seeds.
5. **Merging a map in twice counts it twice,** so a message that's delivered again doubles its amounts: 70 became 140.
6. **Each merge rebuilds the first map.** Merging 10 keys into a map of a million took 0.1 s, so at that pace, collecting 10,000 small maps would take 17 minutes. README.md says that a merge makes a new map, but doesn't give its time.

### What else was tried
All of it went through programs that added the package with `stet add`.
- 150,000 random steps on pairs of small maps (`update`, `put`, `remove`, `retain`, `add_name`, `merge`, `subtract` and sending) agreed with a separate model, whose hash was written from README.md.
- Maps came back unchanged from JSON and bytes, with and without names. That covered each capacity up to 70,000 and around each power of two, extreme integers, odd text, UUIDs, pairs, records and variants as keys, optional and infinite values, and 3 million names.
- The maps from the damaged messages above took further calls without a panic.
- A key that holds a Set, and the JSON of a left join whose values are optional, could each give a wrong answer. The compiler refuses both.
- Turnover, naming every key, and calls on an emptied map took time in proportion to the work, at 100,000 keys and a million. A long history isn't copied by other calls.
- README.md's three programs prove and run, and its figures for the accounts are right.
