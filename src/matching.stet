// Decides which truck each bucket went into. Being in the zone isn't enough, since queuing trucks
// are there too: the truck's payload has to rise at about the same time.
part proofs/matching

import ./fleet { Filling }
import ./logs { Bucket }

// A bucket that could have caused a rise. These are indexes of buckets, fillings and its rises,
// and the delay is the rise's time less the bucket's.
pub data Candidate { bucket: Size, filling: Size, rise: Size, delay: Duration }

// How well one excavator would explain one filling's rises, with nothing else in the zone.
data Fit {
  excavator: Text,
  matches: Size,
  spread: Duration,   // the largest delay less the smallest
  closest: Duration,  // the delay that's nearest to zero, without its sign
}

pub spec fn was_alongside(filling: Filling, bucket: Bucket, max_lag: Duration) -> Bool {
  filling.zone == bucket.zone
    and filling.present.start <= bucket.time <= filling.present.end
    and any rise in filling.rises {
      rise - bucket.time <= max_lag and bucket.time - rise <= max_lag
    }
}

pub spec fn could_cause(bucket: Bucket, rise: Moment, filling: Filling, max_lag: Duration) -> Bool {
  filling.zone == bucket.zone
    and filling.present.start <= bucket.time <= filling.present.end
    and rise - bucket.time <= max_lag
    and bucket.time - rise <= max_lag
}

pub spec fn Candidate.is_possible(
  self,
  buckets: [Bucket],
  fillings: [Filling],
  max_lag: Duration,
) -> Bool {
  @bucket < buckets.size
    and @filling < fillings.size
    and @rise < fillings[@filling].rises.size
    and could_cause(buckets[@bucket], fillings[@filling].rises[@rise], fillings[@filling], max_lag)
    and @delay == fillings[@filling].rises[@rise] - buckets[@bucket].time
}

pub spec fn Candidate.clashes_with(self, other: Candidate) -> Bool {
  @bucket == other.bucket or (@filling == other.filling and @rise == other.rise)
}

pub spec fn is_one_to_one(pairs: [Candidate]) -> Bool {
  every later, pair in pairs {
    every earlier in 0..later { not pairs[earlier].clashes_with(pair) }
  }
}

// The buckets can be paired with rises of this filling so that no two have the same one.
pub spec fn have_own_rises(
  taken: [Size],
  filling: Int,
  buckets: [Bucket],
  fillings: [Filling],
  max_lag: Duration,
) -> Bool {
  opaque
  any pairs: List<Candidate> {
    is_one_to_one(pairs) and every bucket in taken {
      any pair in pairs {
        pair.bucket == bucket
          and pair.filling == filling
          and pair.is_possible(buckets, fillings, max_lag)
      }
    }
  }
}

// Returns, for each filling, the indexes of the buckets that went into it, in rising order.
pub fn assign(buckets: [Bucket], fillings: [Filling], max_lag: Duration) -> List<List<Size>> {
  claim result.size == fillings.size

  // No bucket goes to two trucks, or to one truck twice.
  claim every a, ours in result {
    every b, theirs in result {
      a == b or every bucket in ours { not theirs.has(bucket) }
    }
  }

  claim every taken in result {
    every i in 1..taken.size { taken[i - 1] < taken[i] }
  }

  // Soil that's moved with no truck alongside goes to no truck.
  claim every index, taken in result {
    every bucket in taken {
      bucket < buckets.size and was_alongside(fillings[index], buckets[bucket], max_lag)
    }
  }

  // One rise accounts for only one bucket, so a truck never has more buckets than rises.
  claim every index, taken in result { have_own_rises(taken, index, buckets, fillings, max_lag) }
  claim every index, taken in result { taken.size <= fillings[index].rises.size }

  // A load comes from just one excavator.
  claim every taken in result {
    every bucket in taken { buckets[bucket].excavator == buckets[taken[0]].excavator }
  }

  var candidates = find_candidates(buckets, fillings, max_lag)
  candidates.sort_by(candidate => {
    (candidate.delay.abs(), candidate.delay < 0s, fillings[candidate.filling].present.start)
  })

  // Where excavators share a zone, a neighbor's bucket is often the closest by chance. So each
  // filling's excavator is settled first, and only then do the trucks compete for buckets.
  var loaders = List<Text?>.filled(fillings.size, none)
  for filling, own in candidates.group_by(candidate => candidate.filling) {
    loaders[filling] = best_excavator(own, buckets)
  }

  candidates.retain(candidate => loaders[candidate.filling] == buckets[candidate.bucket].excavator)
  pairs = pair_off(candidates)
  assigned = by_filling(owners_of(pairs, buckets.size), fillings.size)
  prove every pair in pairs { pair.is_possible(buckets, fillings, max_lag) }
  prove every index, taken in assigned {
    have_own_rises(taken, index, buckets, fillings, max_lag)
      and taken.size <= fillings[index].rises.size
  } by {
    each_has_own_rise(taken, index, pairs, buckets, fillings, max_lag)
  }

  assigned
}

fn find_candidates(buckets: [Bucket], fillings: [Filling], max_lag: Duration) -> List<Candidate> {
  claim every found in result {
    found.bucket < buckets.size
      and found.filling < fillings.size
      and was_alongside(fillings[found.filling], buckets[found.bucket], max_lag)
  }

  claim every found in result { found.is_possible(buckets, fillings, max_lag) }

  by_place = List
    .filled_by(buckets.size, index => Size(index))
    .sorted_by(index => (buckets[index].zone[..], buckets[index].time))

  var candidates = List<Candidate>()
  for filling_index, filling in fillings {
    for rise_index, rise in filling.rises {
      earliest = (filling.zone[..], rise - max_lag)
      first =
        by_place.partition_point(index => (buckets[index].zone[..], buckets[index].time) < earliest)
      for index in by_place[first..] {
        bucket = buckets[index]
        if bucket.zone != filling.zone or (bucket.time - rise).abs() > max_lag { break }
        if filling.present.start <= bucket.time <= filling.present.end {
          candidates.push(Candidate {
            bucket: index,
            filling: filling_index,
            rise: rise_index,
            delay: rise - bucket.time,
          })
        }
      }
    }
  }

  candidates
}

spec fn match_count(excavator: Str, candidates: [Candidate], buckets: [Bucket]) -> Int {
  require every candidate in candidates { candidate.bucket < buckets.size }

  pair_off(candidates.filter(candidate => buckets[candidate.bucket].excavator == excavator)).size
}

// `candidates` are one filling's, closest first.
fn best_excavator(candidates: [Candidate], buckets: [Bucket]) -> Text? {
  require every candidate in candidates { candidate.bucket < buckets.size }
  claim (result is none) == candidates.is_empty()

  // No other excavator matches more of the rises.
  claim if result is some(best) {
    every rival in candidates {
      match_count(buckets[rival.bucket].excavator, candidates, buckets)
        <= match_count(best, candidates, buckets)
    }
  }

  groups = candidates.group_by(candidate => buckets[candidate.bucket].excavator)
  fits = groups.map((excavator, own) => fit_alone(excavator, own))
  fits.min_by(fit => (-fit.matches, fit.spread, fit.closest, fit.excavator[..]))?.excavator
}

fn fit_alone(excavator: Str, candidates: [Candidate]) -> Fit {
  delays = pair_off(candidates).map(pair => pair.delay).sorted()
  Fit {
    excavator,
    matches: delays.size,
    spread: delays[delays.size - 1] - delays[0],
    closest: candidates[0].delay.abs(),
  }
}

// Accepts each candidate in turn, unless its bucket or its rise is already accounted for.
fn pair_off(candidates: [Candidate]) -> List<Candidate> {
  claim every pair in result { candidates.has(pair) }
  claim is_one_to_one(result)

  var pairs = List<Candidate>(), used = Set<Size>(), explained = Set<(Size, Size)>()
  for candidate in candidates {
    invariant every pair in pairs {
      used.has(pair.bucket) and explained.has((pair.filling, pair.rise))
    }

    invariant is_one_to_one(pairs)

    rise = (candidate.filling, candidate.rise)
    if not used.has(candidate.bucket) and not explained.has(rise) {
      pairs.push(candidate)
      used.add(candidate.bucket)
      explained.add(rise)
    }
  }

  pairs
}

// Returns each bucket's filling.
fn owners_of(pairs: [Candidate], bucket_count: Size) -> List<Size?> {
  claim result.size == bucket_count
  claim every bucket, owner in result {
    owner is none or any found in pairs { found.bucket == bucket and owner == found.filling }
  }

  var owners = List<Size?>.filled(bucket_count, none)
  for pair in pairs { owners[pair.bucket] = pair.filling }
  owners
}

fn by_filling(owners: [Size?], filling_count: Size) -> List<List<Size>> {
  claim result.size == filling_count
  claim every filling, taken in result {
    every bucket in taken { bucket < owners.size and owners[bucket] == filling }
  }

  claim every taken in result {
    every i in 1..taken.size { taken[i - 1] < taken[i] }
  }

  var taken = List.filled(filling_count, List<Size>())
  for bucket, owner in owners {
    if owner is some(filling) { taken[filling].push(bucket) }
  }

  taken
}
