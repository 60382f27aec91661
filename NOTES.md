# Notes

## Open questions
None.

## Rules that must always hold
1. A kept key has never missed an update.
2. The threshold never rises, even after removals.
3. A key is only called absent if it really is. If the map can't know, it says that the key is outside the sample.
4. A map never holds more keys than its capacity, named ones included. Each name reserves a place, and the ordinary keys share the rest, of which there's at least one. A map gives up an ordinary key only to make room among those, largest hash first.
5. Maps with the same seed give a key the same hash, in every process and every release.
6. Combining maps uses the lowest threshold, and names just the keys that both maps name. Its result is exact for every key that it covers. A merge whose ordinary keys don't fit their places goes below that threshold, only as far as it must.
7. Maps with different seeds are never combined.
8. A map's JSON and bytes never change, since other builds read them. A map with no names is written as it was before there were names, and a release from then refuses a map that has any.
9. Each key's hash depends on the seed, so that no ordinary key is sure to be kept.
10. A count's range holds the true number for at least 94% of seeds, however keys came, went or were merged, and however few of them were kept or evicted.
11. A count is exact while the rate is 1.
12. Each kept ordinary key stands for 1 / rate keys, at any rate.
13. A named key is never evicted or outside the sample, never misses an update, and counts as itself alone in every estimate.
14. A map with no names gives the answers that it did before there were names, apart from the ends of ranges, at the same speed.
15. A map's names can grow, but none is ever dropped from it. Whether it takes a name never depends on a hash.
16. A call that fails leaves the map as it was.
17. A program that adds the package can be released, whichever calls it makes.
18. A project that saved maps with an earlier version can upgrade by confirming alone, and loses no data.
19. A map whose rate is under 1 refuses new names, even for a key that it keeps, since honest estimates matter more than saving a replay.

## Other rules
- Ordinary keys with the same hash are evicted together, so a map can have fewer keys than its capacity just after an eviction.
- A key that's removed and then updated starts a new history.
- A merge treats its maps as separate streams of events. Merging the same map in twice counts it twice, and a key that's removed from one map still comes from the other.
- Subtracting takes away keys, not amounts.
- A combination with a map that has no names, even an empty one, names nothing.
- If a new name would leave no ordinary place and the rate is also under 1, the failure is `TooManyNames`, since a replay at that capacity would fail too.
- A message has no checksum, since its format can't change. The transport has to protect it.
- A message that lists a name twice is refused. One with an empty list of names is read as a map with none.
- While the rate is under 1, a count's range is the named keys that match, plus a 95% score interval for the ordinary ones that allows for a whole kept key more at each end. `low` is never below the number of keys that were kept, and is 0 if none was.
- A sum is an estimate in floating point, and may round even at a rate of 1, as it does with cents or above 2^53. For an exact total, add up the entries. It's infinite if the running total of the named or the ordinary keys overflows an F64, and NaN if the two overflow in opposite directions.
- `estimate_sum`'s standard error is 0 at a rate of 1. Otherwise it's none only if every kept ordinary key's amount is 0, and not if they merely cancel out.
