# Notes

## Open questions
None.

## Rules that must always hold
1. A kept key, named or ordinary, has never missed an update. A named key is never evicted or outside the sample.
2. The threshold never rises, even after removals.
3. A key is only called absent if it really is. If the map can't know, it says that the key is outside the sample.
4. A map never holds more keys than its capacity, named ones included. Each name reserves a place, and the ordinary keys share the rest, of which there's at least one. A map gives up an ordinary key only to make room among those, largest hash first.
5. Maps with the same seed give a key the same hash, in every process and every release. Each key's hash depends on the seed, so that no ordinary key is sure to be kept.
6. Combining maps refuses different seeds, uses the lowest threshold, and names just the keys that both maps name. Its result is exact for every key that it covers. A merge whose ordinary keys don't fit their places goes below that threshold, only as far as it must.
7. In every estimate, a named key counts as itself alone, and a kept ordinary key as 1 / rate keys. A count is exact while the rate is 1.
8. A count's range holds the true number for at least 94% of seeds, however keys came, went or were merged, and however few of them were kept or evicted.
9. A map's names can grow, but none is ever dropped from it. Whether it takes a name never depends on a hash, so once its rate is under 1 it refuses every new name, even for a key that it keeps. Honest estimates matter more than saving a replay.
10. A call that fails leaves the map as it was.
11. A map's JSON and bytes never change, since other builds read them. A release from before there were names reads a map that has none, and refuses a map that has any.
12. A program that adds the package can be released, whichever calls it makes. If it saved maps with an earlier version, it has at most to confirm the upgrade, and loses no data.

## Other rules
- Ordinary keys with the same hash are evicted together, so a map can have fewer keys than its capacity just after an eviction.
- A key that's removed and then updated starts a new history.
- A merge treats its maps as separate streams of events. Merging the same map in twice counts it twice, and a key that's removed from one map still comes from the other.
- A message that lists a name twice is refused. One with an empty list of names is read as a map with none.
- While the rate is under 1, a count's range is the named keys that match, plus a 95% score interval for the ordinary ones. `low` is never below the number of keys that were kept, and is 0 if none was.
- A sum is infinite if the running total of the named or the ordinary keys overflows an F64, and NaN if the two overflow in opposite directions.
- While the rate is under 1, a sum's standard error is none only if every kept ordinary key's amount is 0, and not if they merely cancel out.
