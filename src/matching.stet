// Decides which truck each bucket went into. Being in the zone isn't enough, since queuing trucks
// are there too: the truck's payload has to rise at about the same time.
part specs/matching, proofs/matching

import ./history { Filling }
import ./logs { Bucket }

// A bucket that could have caused a rise. These are indexes of buckets, fillings and its rises,
// and the delay is the rise's time less the bucket's.
pub data Candidate { bucket: Size, filling: Size, rise: Size, delay: Duration }

fn Candidate.rise_id(self) -> (Size, Size) { (@filling, @rise) }

// Returns, for each filling, the indexes of the buckets that went into it, in rising order.
pub fn assign(buckets: [Bucket], fillings: [Filling], max_lag: Duration) -> List<List<Size>> {
  claim result.size == fillings.size

  // No bucket goes to two trucks, or to one truck twice.
  claim every a, ours in result {
    every b, theirs in result {
      a == b or every bucket in ours { not theirs.has(bucket) }
    }
  }

  claim every taken in result {
    every i in 1..taken.size { taken[i - 1] < taken[i] }
  }

  // Soil that's moved with no truck alongside goes to no truck.
  claim every index, taken in result {
    every bucket in taken {
      bucket < buckets.size and was_alongside(fillings[index], buckets[bucket], max_lag)
    }
  }

  // One rise accounts for only one bucket, so a truck never has more buckets than rises.
  claim every index, taken in result { have_own_rises(taken, index, buckets, fillings, max_lag) }
  claim every index, taken in result { taken.size <= fillings[index].rises.size }

  // A load comes from just one excavator.
  claim every taken in result {
    every bucket in taken { buckets[bucket].excavator == buckets[taken[0]].excavator }
  }

  // It's one that no other beats.
  claim every index, taken in result {
    every bucket in taken {
      matches_most(buckets[bucket].excavator, index, buckets, fillings, max_lag)
    }
  }

  var candidates = find_candidates(buckets, fillings, max_lag)
  candidates.sort_by(candidate => {
    (candidate.delay.abs(), candidate.delay < 0s, fillings[candidate.filling].present.start)
  })

  // Where excavators share a zone, a neighbor's bucket is often the closest by chance. So each
  // filling's excavators are settled first, and only then do the trucks compete for buckets.
  loaders = choose_excavators(candidates, buckets, fillings, proof_only(max_lag))
  pairs = compete(candidates, loaders, buckets)
  assigned = by_filling(owners_of(pairs, buckets.size), fillings.size)
  prove every index, taken in assigned {
    have_own_rises(taken, index, buckets, fillings, max_lag)
      and taken.size <= fillings[index].rises.size
  } by {
    each_has_own_rise(taken, index, pairs, buckets, fillings, max_lag)
  }

  assigned
}

fn find_candidates(buckets: [Bucket], fillings: [Filling], max_lag: Duration) -> List<Candidate> {
  claim every found in result { found.is_possible(buckets, fillings, max_lag) }
  claim every wanted: Candidate {
    if wanted.is_possible(buckets, fillings, max_lag) { result.has(wanted) }
  }

  by_place = List
    .filled_by(buckets.size, index => Size(index))
    .sorted_by(index => (buckets[index].zone[..], buckets[index].time))

  prove every index in 0..buckets.size { by_place.has(Size(index)) }
  prove every index in by_place { index < buckets.size }

  var candidates = List<Candidate>()
  for filling_index, filling in fillings {
    invariant every wanted: Candidate {
      if wanted.is_possible(buckets, fillings, max_lag) and wanted.filling < filling_index {
        candidates.has(wanted)
      }
    }

    for rise_index, rise in filling.rises {
      invariant every wanted: Candidate {
        if wanted.is_possible(buckets, fillings, max_lag)
            and (wanted.filling < filling_index
              or (wanted.filling == filling_index and wanted.rise < rise_index)) {
          candidates.has(wanted)
        }
      }

      if filling.is_emptying_at(rise) { continue }

      earliest = (filling.zone[..], rise - max_lag)
      first =
        by_place.partition_point(index => (buckets[index].zone[..], buckets[index].time) < earliest)
      prove every place in 0..first {
        not could_cause(buckets[by_place[place]], rise, filling, max_lag)
      }

      for seen, index in by_place[first..] {
        invariant every place in 0..first + seen {
          if could_cause(buckets[by_place[place]], rise, filling, max_lag) {
            any found in candidates {
              found.bucket == by_place[place]
                and found.filling == filling_index
                and found.rise == rise_index
            }
          }
        }

        invariant every found in candidates { found.is_possible(buckets, fillings, max_lag) }

        bucket = buckets[index]
        if bucket.zone != filling.zone or (bucket.time - rise).abs() > max_lag { break }

        if filling.present.start <= bucket.time <= filling.present.end {
          candidates.push(Candidate {
            bucket: index,
            filling: filling_index,
            rise: rise_index,
            delay: rise - bucket.time,
          })
        }
      }

      prove every index in by_place {
        if could_cause(buckets[index], rise, filling, max_lag) {
          any found in candidates {
            found.bucket == index and found.filling == filling_index and found.rise == rise_index
          }
        }
      }
    }
  }

  candidates
}

// Returns the excavators that each filling may try, best first.
fn choose_excavators(
  candidates: [Candidate],
  buckets: [Bucket],
  fillings: [Filling],
  max_lag: ProofOnly<Duration>,
) -> List<List<Text>> {
  proved require is_closest_first(candidates)
  proved require every found in candidates { found.is_possible(buckets, fillings, max_lag) }
  proved require every wanted: Candidate {
    if wanted.is_possible(buckets, fillings, max_lag) { candidates.has(wanted) }
  }

  claim result.size == fillings.size
  claim every filling, choices in result {
    every best in choices { matches_most(best, filling, buckets, fillings, max_lag) }
  }

  var loaders = List.filled(fillings.size, List<Text>())
  for filling, own in candidates.group_by(candidate => candidate.filling) {
    loaders[filling] = best_excavators(own, buckets)
    prove every best in loaders[filling] {
      matches_most(best, filling, buckets, fillings, max_lag)
    } by {
      most_among_all(best, filling, own, candidates, buckets, fillings, max_lag)
    }
  }

  loaders
}

// How well one excavator would explain one filling's rises, with nothing else in the zone.
data Fit {
  excavator: Text,
  matches: Size,
  spread: Duration,   // the largest delay less the smallest
  closest: Duration,  // the least delay that any pair could have, without its sign
}

// `candidates` are one filling's, closest first.
fn best_excavators(candidates: [Candidate], buckets: [Bucket]) -> List<Text> {
  require every candidate in candidates { candidate.bucket < buckets.size }
  claim result.is_empty() == candidates.is_empty()

  // No other excavator matches more of the rises.
  claim every best in result { pairs_off_most(best, candidates, buckets) }

  groups = candidates.group_by(candidate => buckets[candidate.bucket].excavator)
  fits = groups.map((excavator, own) => fit_alone(excavator, own))
  prove every fit in fits {
    pairs_off_to(fit.matches, dug_by(fit.excavator, candidates, buckets))
  }

  most = fits.max_by(fit => fit.matches)?.matches
  fits
    .filter(fit => fit.matches == most)
    .sorted_by(fit => (fit.spread, fit.closest, fit.excavator[..]))
    .map(fit => fit.excavator)
}

fn fit_alone(excavator: Str, candidates: [Candidate]) -> Fit {
  claim result.excavator == excavator and pairs_off_to(result.matches, candidates)

  pairs = best_pairing(candidates)
  Fit { excavator, matches: pairs.size, spread: spread(pairs), closest: candidates[0].delay.abs() }
}

// In each round, the fillings that have no buckets yet try their next excavators' free ones.
fn compete(
  take candidates: List<Candidate>,
  loaders: [List<Text>],
  buckets: [Bucket],
) -> List<Candidate> {
  require every found in candidates { found.bucket < buckets.size and found.filling < loaders.size }
  claim is_one_to_one(result) and every pair in result { (old candidates).has(pair) }
  claim has_one_loader_each(result, loaders, buckets)

  // A filling only goes without if others took all that its excavators could have given it.
  claim every found in old candidates {
    not loaders[found.filling].has(buckets[found.bucket].excavator) or is_settled(found, result)
  }

  rounds = loaders.map(choices => choices.size).max() else 0
  var pairs = List<Candidate>()
  for round in 0..rounds {
    invariant every found in old candidates { candidates.has(found) or is_settled(found, pairs) }
    invariant every found in candidates {
      every tried in 0..round {
        loaders[found.filling].get(tried) != buckets[found.bucket].excavator
      }
    }

    // What's been won so far is sound, and nothing that's left clashes with it.
    invariant is_one_to_one(pairs) and every pair in pairs { (old candidates).has(pair) }
    invariant has_one_loader_each(pairs, loaders, buckets)
    invariant every found in candidates {
      (old candidates).has(found) and not is_settled(found, pairs)
    }

    won = best_pairing(candidates.filter(found => {
      loaders[found.filling].get(round) == buckets[found.bucket].excavator
    }))

    taken = Set.of(won.map(pair => pair.bucket))
    loaded = Set.of(won.map(pair => pair.filling))
    candidates.retain(found => not loaded.has(found.filling) and not taken.has(found.bucket))
    pairs.append(won)
  }

  pairs
}

// A reading that's over half a swing late is closest to the next bucket, which leaves each load's
// first bucket out. So rises prefer the buckets before them, if that fits the candidates better.
fn best_pairing(candidates: [Candidate]) -> List<Candidate> {
  claim is_one_to_one(result) and every pair in result { candidates.has(pair) }
  claim every found in candidates { is_settled(found, result) }
  claim pairs_off_to(result.size, candidates)

  closest = pair_off(candidates)
  preferring_earlier = pair_off(put_off_early_readings(candidates))
  prove is_paired_off(closest, false, candidates)
  prove is_paired_off(preferring_earlier, true, candidates)
  is_better =
    (-preferring_earlier.size, spread(preferring_earlier)) < (-closest.size, spread(closest))
  if is_better { preferring_earlier } else { closest }
}

// Moves to the end each pair whose reading comes before its bucket, if that reading could instead
// be late for another.
fn put_off_early_readings(candidates: [Candidate]) -> List<Candidate> {
  claim every found in result { candidates.has(found) }
  claim every found in candidates { result.has(found) }
  claim if is_closest_first(candidates) {
    every later, found in result {
      every earlier in 0..later {
        result[earlier].goes_before(
          found,
          result[earlier].is_put_off(candidates),
          found.is_put_off(candidates),
        )
      }
    }
  }

  could_be_late =
    Set.of(candidates.filter(found => found.delay >= 0s).map(found => found.rise_id()))

  prove every place in could_be_late {
    any found in candidates { found.delay >= 0s and (found.filling, found.rise) == place }
  }

  prove every found in candidates {
    found.is_put_off(candidates)
      == (found.delay < 0s and could_be_late.has((found.filling, found.rise)))
  }

  candidates.sorted_by(found => found.delay < 0s and could_be_late.has(found.rise_id()))
}

// Returns the largest delay less the smallest.
fn spread(pairs: [Candidate]) -> Duration {
  delays = pairs.map(pair => pair.delay)
  (delays.max() else 0s) - (delays.min() else 0s)
}

// Accepts each candidate in turn, unless its bucket or its rise is already accounted for.
fn pair_off(candidates: [Candidate]) -> List<Candidate> {
  claim is_one_to_one(result) and every pair in result { candidates.has(pair) }
  claim every at, other in candidates {
    any pair in result { pair.clashes_with(other) and candidates[..=at].has(pair) }
  }

  var pairs = List<Candidate>(), used = Set<Size>(), explained = Set<(Size, Size)>()
  for at, candidate in candidates {
    invariant every pair in pairs { candidates[..at].has(pair) }
    invariant every bucket in used {
      any pair in pairs { pair.bucket == bucket }
    }

    invariant every place in explained {
      any pair in pairs { (pair.filling, pair.rise) == place }
    }

    invariant every seen, other in candidates[..at] {
      any pair in pairs { pair.clashes_with(other) and candidates[..=seen].has(pair) }
    }

    invariant every pair in pairs {
      used.has(pair.bucket) and explained.has((pair.filling, pair.rise))
    }

    invariant is_one_to_one(pairs)

    rise = candidate.rise_id()
    if not used.has(candidate.bucket) and not explained.has(rise) {
      pairs.push(candidate)
      used.add(candidate.bucket)
      explained.add(rise)
    }
  }

  pairs
}

// Returns each bucket's filling.
fn owners_of(pairs: [Candidate], bucket_count: Size) -> List<Size?> {
  claim result.size == bucket_count
  claim every bucket, owner in result {
    owner is none or any found in pairs { found.bucket == bucket and owner == found.filling }
  }

  var owners = List<Size?>.filled(bucket_count, none)
  for pair in pairs { owners[pair.bucket] = pair.filling }
  owners
}

fn by_filling(owners: [Size?], filling_count: Size) -> List<List<Size>> {
  claim result.size == filling_count
  claim every filling, taken in result {
    every bucket in taken { bucket < owners.size and owners[bucket] == filling }
  }

  claim every taken in result {
    every i in 1..taken.size { taken[i - 1] < taken[i] }
  }

  var taken = List.filled(filling_count, List<Size>())
  for bucket, owner in owners {
    if owner is some(filling) { taken[filling].push(bucket) }
  }

  taken
}
