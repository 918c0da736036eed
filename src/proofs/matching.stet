// What holds after each of `assign`'s steps, and why that gives its claims.
part of matching

spec fn is_closest_first(candidates: [Candidate]) -> Bool {
  every later, candidate in candidates {
    every earlier in 0..later { candidates[earlier].is_as_close_as(candidate) }
  }
}

spec fn Candidate.is_put_off(self, candidates: [Candidate]) -> Bool {
  opaque
  @delay < 0s and any earlier in candidates {
    earlier.filling == @filling and earlier.rise == @rise and earlier.delay >= 0s
  }
}

spec fn is_paired_off(pairs: [Candidate], prefers_earlier: Bool, candidates: [Candidate]) -> Bool {
  is_one_to_one(pairs)
    and (every pair in pairs { candidates.has(pair) })
    and if is_closest_first(candidates) {
      every other in candidates {
        any pair in pairs {
          pair.clashes_with(other)
            and pair.goes_before(
              other,
              prefers_earlier and pair.is_put_off(candidates),
              prefers_earlier and other.is_put_off(candidates),
            )
        }
      }
    }
}

spec fn pairs_off_to(best: Int, candidates: [Candidate]) -> Bool {
  opaque
  any closest: List<Candidate> {
    any preferring_earlier: List<Candidate> {
      is_paired_off(closest, false, candidates)
        and is_paired_off(preferring_earlier, true, candidates)
        and best == max(closest.size, preferring_earlier.size)
    }
  }
}

spec fn dug_by(excavator: Str, candidates: [Candidate], buckets: [Bucket]) -> [Candidate] {
  require every candidate in candidates { candidate.bucket < buckets.size }

  candidates.filter(candidate => buckets[candidate.bucket].excavator == excavator)
}

spec fn pairs_off_most(best: Str, candidates: [Candidate], buckets: [Bucket]) -> Bool {
  require every candidate in candidates { candidate.bucket < buckets.size }

  any most: Size {
    pairs_off_to(most, dug_by(best, candidates, buckets)) and every rival in candidates {
      any count in 0..=most {
        pairs_off_to(count, dug_by(buckets[rival.bucket].excavator, candidates, buckets))
      }
    }
  }
}

// A filling's buckets all come from just one of its excavators.
spec fn has_one_loader_each(pairs: [Candidate], loaders: [List<Text>], buckets: [Bucket]) -> Bool {
  require every pair in pairs { pair.bucket < buckets.size and pair.filling < loaders.size }

  every pair in pairs {
    excavator = buckets[pair.bucket].excavator
    loaders[pair.filling].has(excavator) and every other in pairs {
      other.filling != pair.filling or buckets[other.bucket].excavator == excavator
    }
  }
}

// The bucket is taken, or the filling has got some.
spec fn is_settled(found: Candidate, pairs: [Candidate]) -> Bool {
  any pair in pairs { pair.bucket == found.bucket or pair.filling == found.filling }
}

proof fn each_has_own_rise(
  taken: [Size],
  filling: Int,
  pairs: List<Candidate>,
  buckets: [Bucket],
  fillings: [Filling],
  max_lag: Duration,
) {
  require 0 <= filling < fillings.size and is_one_to_one(pairs)
  require every pair in pairs { pair.is_possible(buckets, fillings, max_lag) }
  require every bucket in taken {
    any pair in pairs { pair.bucket == bucket and pair.filling == filling }
  }

  require every i in 1..taken.size { taken[i - 1] < taken[i] }
  claim have_own_rises(taken, filling, buckets, fillings, max_lag)
  claim taken.size <= fillings[filling].rises.size

  prove every later in 0..taken.size {
    every earlier in 0..later { taken[earlier] < taken[later] }
  }

  pigeonhole_in_range(taken, bucket => rise_of(bucket, pairs), 0, fillings[filling].rises.size)
}

spec fn rise_of(bucket: Size, pairs: [Candidate]) -> Int {
  match pairs.find_where(pair => pair.bucket == bucket) {
    some(at) => pairs[at].rise
    none => -1
  }
}

// What's best among one filling's candidates is best in the whole log, since none was missed.
proof fn most_among_all(
  best: Str,
  filling: Size,
  own: [Candidate],
  candidates: [Candidate],
  buckets: [Bucket],
  fillings: [Filling],
  max_lag: Duration,
) {
  require is_closest_first(candidates)
  require every found in candidates { found.is_possible(buckets, fillings, max_lag) }
  require every wanted: Candidate {
    if wanted.is_possible(buckets, fillings, max_lag) { candidates.has(wanted) }
  }

  require identical(own, candidates.filter(candidate => candidate.filling == filling))
  require pairs_off_most(best, own, buckets)
  claim matches_most(best, filling, buckets, fillings, max_lag)

  prove is_closest_first(own)
  prove every found in own {
    found.is_possible(buckets, fillings, max_lag) and found.filling == filling
  }

  prove every wanted: Candidate {
    if wanted.is_possible(buckets, fillings, max_lag) and wanted.filling == filling {
      own.has(wanted)
    }
  }

  prove every count: Size {
    if pairs_off_to(count, dug_by(best, own, buckets)) {
      matches_at_best(count, best, filling, buckets, fillings, max_lag)
    }
  } by {
    paired_alone(count, best, filling, own, buckets, fillings, max_lag)
  }

  prove every rival in buckets {
    every count: Size {
      if pairs_off_to(count, dug_by(rival.excavator, own, buckets)) {
        matches_at_best(count, rival.excavator, filling, buckets, fillings, max_lag)
      }
    }
  } by {
    paired_alone(count, rival.excavator, filling, own, buckets, fillings, max_lag)
  }

  prove every rival in buckets {
    if every found in own { buckets[found.bucket].excavator != rival.excavator } {
      matches_at_best(0, rival.excavator, filling, buckets, fillings, max_lag)
    }
  } by {
    prove matches_alone(0, false, rival.excavator, filling, buckets, fillings, max_lag)
    prove matches_alone(0, true, rival.excavator, filling, buckets, fillings, max_lag)
  }
}

proof fn paired_alone(
  count: Size,
  excavator: Str,
  filling: Size,
  own: [Candidate],
  buckets: [Bucket],
  fillings: [Filling],
  max_lag: Duration,
) {
  require is_closest_first(own)
  require every found in own {
    found.is_possible(buckets, fillings, max_lag) and found.filling == filling
  }

  require every wanted: Candidate {
    if wanted.is_possible(buckets, fillings, max_lag) and wanted.filling == filling {
      own.has(wanted)
    }
  }

  require pairs_off_to(count, dug_by(excavator, own, buckets))
  claim matches_at_best(count, excavator, filling, buckets, fillings, max_lag)

  dug = dug_by(excavator, own, buckets)

  prove every pairs: List<Candidate> {
    every prefers_earlier: Bool {
      if is_paired_off(pairs, prefers_earlier, dug) {
        matches_alone(pairs.size, prefers_earlier, excavator, filling, buckets, fillings, max_lag)
      }
    }
  } by {
    paired_one_way(pairs, prefers_earlier, dug, excavator, filling, buckets, fillings, max_lag)
  }
}

proof fn paired_one_way(
  pairs: List<Candidate>,
  prefers_earlier: Bool,
  dug: [Candidate],
  excavator: Str,
  filling: Size,
  buckets: [Bucket],
  fillings: [Filling],
  max_lag: Duration,
) {
  require is_closest_first(dug) and is_paired_off(pairs, prefers_earlier, dug)
  require every found in dug { found.joins(excavator, filling, buckets, fillings, max_lag) }
  require every found: Candidate {
    if found.joins(excavator, filling, buckets, fillings, max_lag) { dug.has(found) }
  }

  claim matches_alone(pairs.size, prefers_earlier, excavator, filling, buckets, fillings, max_lag)

  prove every found in dug {
    found.is_put_off(dug) == found.passes_over_earlier(excavator, buckets, fillings, max_lag)
  }
}
