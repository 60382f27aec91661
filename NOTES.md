# Notes

## Open questions
- **What if a merge doesn't fit?** The spec says that a map is size-limited, and that combining uses the lowest threshold. The union of two full maps can't always have both. Here a merge starts from the lowest threshold, and lowers it further only if the keys under it exceed the capacity.
- **Does subtracting take away keys or amounts?** Here it takes away keys, as with sets. For a difference of amounts, use `left_join` and subtract in each pair.
- **Should a sum be exact while the rate is 1?** Today it adds in floating point, so ten amounts of 0.10 come to 0.9999999999999999, with a standard error of 0. An exact sum would need a result of the amounts' own type. Until then, add up `entries` yourself.
- **Should a message carry a checksum?** Today a map that loses an entry on the way is accepted, and calls that key absent. A checksum would change the format, against rule 8, so the transport has to protect the message.

## Rules that must always hold
1. A kept key has never missed an update.
2. The threshold never rises, even after removals.
3. A key is only called absent if it really is. If the map can't know, it says that the key is outside the sample.
4. A map never holds more keys than its capacity, and gives up a key only to make room, largest hash first.
5. Maps with the same seed give a key the same hash, in every process and every release.
6. Combining maps uses the lowest threshold, and its result is exact for every key that it covers.
7. Maps with different seeds are never combined.
8. A map's JSON and bytes never change, since other builds read them.
9. Each key's hash depends on the seed, so that no key is sure to be kept.
10. A count's range holds the true number for at least 94% of seeds, however few of its keys were kept or evicted.
11. A count is exact while the rate is 1.
12. Each kept key stands for 1 / rate keys, at any rate.

## Other rules
- Keys with the same hash are evicted together, so a map can have fewer keys than its capacity just after an eviction.
- A key that's removed and then updated starts a new history.
- A merge treats its maps as separate streams of events. Merging the same map in twice counts it twice, and a key that's removed from one map still comes from the other.
- While the rate is under 1, a count's range is a 95% score interval that allows for half a kept key more at each end. `low` is never below the number of keys that were kept, and is 0 if none was.
- `estimate_sum` adds in floating point, so even at a rate of 1 it may round, as it does with cents or above 2^53. It's infinite if the running total overflows an F64.
- `estimate_sum`'s standard error is 0 at a rate of 1. Otherwise it's none only if every kept amount is 0, and not if they merely cancel out.
