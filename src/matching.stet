// Decides which truck each bucket went into. Being in the zone isn't enough, since queuing trucks
// are there too: the truck's payload has to rise at about the same time.
import ./fleet { Filling }
import ./logs { Bucket }

// A bucket that could have caused a rise. These are indexes of buckets, fillings and its rises.
data Candidate { bucket: Size, filling: Size, rise: Size }

pub spec fn was_alongside(filling: Filling, bucket: Bucket, max_lag: Duration) -> Bool {
  filling.zone == bucket.zone
    and filling.present.start <= bucket.time <= filling.present.end
    and any rise in filling.rises {
      rise - bucket.time <= max_lag and bucket.time - rise <= max_lag
    }
}

// Returns, for each filling, the indexes of the buckets that went into it, in rising order.
pub fn assign(buckets: [Bucket], fillings: [Filling], max_lag: Duration) -> List<List<Size>> {
  claim result.size == fillings.size

  // No bucket goes to two trucks, or to one truck twice.
  claim every a, ours in result {
    every b, theirs in result {
      a == b or every bucket in ours { not theirs.has(bucket) }
    }
  }

  claim every taken in result {
    every i in 1..taken.size { taken[i - 1] < taken[i] }
  }

  // Soil that's moved with no truck alongside goes to no truck.
  claim every index, taken in result {
    every bucket in taken {
      bucket < buckets.size and was_alongside(fillings[index], buckets[bucket], max_lag)
    }
  }

  var candidates = find_candidates(buckets, fillings, max_lag)
  candidates.sort_by(candidate => {
    lag = fillings[candidate.filling].rises[candidate.rise] - buckets[candidate.bucket].time
    (lag.abs(), lag < 0s, fillings[candidate.filling].present.start)
  })

  // Where two excavators share a zone, a neighbor's bucket is sometimes the closest by chance. So
  // the first round only finds each truck's excavator, and the second matches just its buckets.
  first_round = by_filling(pair_off(candidates, buckets.size), fillings.size)
  loaders = first_round.map(taken => main_excavator(taken, buckets))
  candidates.retain(candidate => loaders[candidate.filling] == buckets[candidate.bucket].excavator)
  by_filling(pair_off(candidates, buckets.size), fillings.size)
}

fn find_candidates(buckets: [Bucket], fillings: [Filling], max_lag: Duration) -> List<Candidate> {
  claim every found in result {
    found.bucket < buckets.size
      and found.filling < fillings.size
      and was_alongside(fillings[found.filling], buckets[found.bucket], max_lag)
  }

  by_place = List
    .filled_by(buckets.size, index => Size(index))
    .sorted_by(index => (buckets[index].zone[..], buckets[index].time))

  var candidates = List<Candidate>()
  for filling_index, filling in fillings {
    for rise_index, rise in filling.rises {
      earliest = (filling.zone[..], rise - max_lag)
      first =
        by_place.partition_point(index => (buckets[index].zone[..], buckets[index].time) < earliest)
      for index in by_place[first..] {
        bucket = buckets[index]
        if bucket.zone != filling.zone or (bucket.time - rise).abs() > max_lag { break }
        if filling.present.start <= bucket.time <= filling.present.end {
          candidates.push(Candidate { bucket: index, filling: filling_index, rise: rise_index })
        }
      }
    }
  }

  candidates
}

// Accepts each candidate in turn, unless its bucket or its rise is already accounted for. Returns
// each bucket's filling.
fn pair_off(candidates: [Candidate], bucket_count: Size) -> List<Size?> {
  claim result.size == bucket_count
  claim every bucket, owner in result {
    owner is none or any found in candidates { found.bucket == bucket and owner == found.filling }
  }

  var owners = List<Size?>.filled(bucket_count, none), explained = Set<(Size, Size)>()
  for candidate in candidates {
    rise = (candidate.filling, candidate.rise)
    if owners[candidate.bucket] is none and not explained.has(rise) {
      owners[candidate.bucket] = candidate.filling
      explained.add(rise)
    }
  }

  owners
}

fn by_filling(owners: [Size?], filling_count: Size) -> List<List<Size>> {
  claim result.size == filling_count
  claim every filling, taken in result {
    every bucket in taken { bucket < owners.size and owners[bucket] == filling }
  }

  claim every taken in result {
    every i in 1..taken.size { taken[i - 1] < taken[i] }
  }

  var taken = List.filled(filling_count, List<Size>())
  for bucket, owner in owners {
    if owner is some(filling) { taken[filling].push(bucket) }
  }

  taken
}

fn main_excavator(taken: [Size], buckets: [Bucket]) -> Text? {
  groups = taken.group_by(index => buckets[index].excavator).entry_list()
  groups.max_by(group => group.value.size)?.key
}
