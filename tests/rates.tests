// Tries the estimates across the whole span of rates, from one key in 2^53 to every key.
import ../hashing { PlacedKey }
import ../samplemap { Count, SampleMap, Snapshot, Threshold }

const full = 1 << 53

// A map that has kept these keys, each with its number as its value. They all have the lowest hash,
// so every threshold but 1 covers them.
fn map_at(threshold: Threshold, start: Int, end: Int) -> SampleMap<PlacedKey, Int> {
  var entries = Map<PlacedKey, Int>()
  for number in start..end { entries[PlacedKey { hash: 1, number }] = number }
  snapshot = Snapshot { capacity: max(entries.size, 1), seed: 7, threshold, entries }
  SampleMap<PlacedKey, Int>.from_stand_in(snapshot) else panic("the threshold covers its keys")
}

fn rate_at(threshold: Threshold) -> F64 { F64(threshold) * F64.epsilon() / 2.0 }

// Each thousandth of the rates under 1, and steps of about a tenth toward each end.
fn thresholds() -> List<Threshold> {
  var all = List<Threshold>(), gap = 1
  for thousandths in 1..1000 { all.push(full / 1000 * thousandths) }
  while gap < full / 2 {
    all.extend([1 + gap, full - gap])
    gap += gap.ceil_div(10)
  }

  all
}

// The chance of a range that includes the truth, if each key is kept with a chance of `rate`.
// `counts` has the answer for each number of kept keys, and any larger number is taken as a miss.
fn chance_of_holding(truth: F64, rate: F64, counts: [Count]) -> F64 {
  // The binomial distribution's terms can be too small for an F64, so this follows their logarithm.
  var chance = 0.0, term = truth * (1.0 - rate).ln()
  for kept, count in counts {
    if F64(kept) > truth { break }
    if count.low <= truth <= count.high { chance += term.exp() }
    term += ((truth - F64(kept)) / F64(kept + 1) * rate / (1.0 - rate)).ln()
  }

  chance
}

// This works the chance out, and so has no sampling error to allow for.
test "a range has a 94.5% chance of holding, at any rate and however few keys are kept or evicted" {
  for threshold in thresholds() {
    map = map_at(threshold, 0, 80)
    counts = List.filled_by(81, kept => map.estimate_count((_, number) => number < kept))

    // The chance is lowest for a truth that one of the ranges has only just missed.
    for count in counts[..30] {
      for truth in [max(count.low.ceil() - 1.0, 0.0), count.high.floor() + 1.0] {
        expect chance_of_holding(truth, rate_at(threshold), counts) >= 0.945
      }
    }
  }
}
