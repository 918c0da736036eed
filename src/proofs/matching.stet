part of matching

proof fn each_has_own_rise(
  taken: [Size],
  filling: Int,
  pairs: List<Candidate>,
  buckets: [Bucket],
  fillings: [Filling],
  max_lag: Duration,
) {
  require 0 <= filling < fillings.size and is_one_to_one(pairs)
  require every pair in pairs { pair.is_possible(buckets, fillings, max_lag) }
  require every bucket in taken {
    any pair in pairs { pair.bucket == bucket and pair.filling == filling }
  }

  require every i in 1..taken.size { taken[i - 1] < taken[i] }
  claim have_own_rises(taken, filling, buckets, fillings, max_lag)
  claim taken.size <= fillings[filling].rises.size

  prove every later in 0..taken.size {
    every earlier in 0..later { taken[earlier] < taken[later] }
  }

  pigeonhole_in_range(taken, bucket => rise_of(bucket, pairs), 0, fillings[filling].rises.size)
}

spec fn rise_of(bucket: Size, pairs: [Candidate]) -> Int {
  match pairs.find_where(pair => pair.bucket == bucket) {
    some(at) => pairs[at].rise
    none => -1
  }
}

// What's best among one filling's candidates is best in the whole log, since none was missed.
proof fn most_among_all(
  best: Str,
  filling: Size,
  own: [Candidate],
  candidates: [Candidate],
  buckets: [Bucket],
  fillings: [Filling],
  max_lag: Duration,
) {
  require is_closest_first(candidates)
  require every found in candidates { found.is_possible(buckets, fillings, max_lag) }
  require every wanted: Candidate {
    if wanted.is_possible(buckets, fillings, max_lag) { candidates.has(wanted) }
  }

  require identical(own, candidates.filter(candidate => candidate.filling == filling))
  require pairs_off_most(best, own, buckets)
  claim matches_most(best, filling, buckets, fillings, max_lag)

  prove is_closest_first(own)
  prove every found in own {
    found.is_possible(buckets, fillings, max_lag) and found.filling == filling
  }

  prove every wanted: Candidate {
    if wanted.is_possible(buckets, fillings, max_lag) and wanted.filling == filling {
      own.has(wanted)
    }
  }

  prove every count: Size {
    if pairs_off_to(count, dug_by(best, own, buckets)) {
      matches_at_best(count, best, filling, buckets, fillings, max_lag)
    }
  } by {
    paired_alone(count, best, filling, own, buckets, fillings, max_lag)
  }

  prove every rival in buckets {
    every count: Size {
      if pairs_off_to(count, dug_by(rival.excavator, own, buckets)) {
        matches_at_best(count, rival.excavator, filling, buckets, fillings, max_lag)
      }
    }
  } by {
    paired_alone(count, rival.excavator, filling, own, buckets, fillings, max_lag)
  }

  prove every rival in buckets {
    if every found in own { buckets[found.bucket].excavator != rival.excavator } {
      matches_at_best(0, rival.excavator, filling, buckets, fillings, max_lag)
    }
  } by {
    prove matches_alone(0, false, rival.excavator, filling, buckets, fillings, max_lag)
    prove matches_alone(0, true, rival.excavator, filling, buckets, fillings, max_lag)
  }
}

proof fn paired_alone(
  count: Size,
  excavator: Str,
  filling: Size,
  own: [Candidate],
  buckets: [Bucket],
  fillings: [Filling],
  max_lag: Duration,
) {
  require is_closest_first(own)
  require every found in own {
    found.is_possible(buckets, fillings, max_lag) and found.filling == filling
  }

  require every wanted: Candidate {
    if wanted.is_possible(buckets, fillings, max_lag) and wanted.filling == filling {
      own.has(wanted)
    }
  }

  require pairs_off_to(count, dug_by(excavator, own, buckets))
  claim matches_at_best(count, excavator, filling, buckets, fillings, max_lag)

  dug = dug_by(excavator, own, buckets)

  prove every pairs: List<Candidate> {
    every prefers_earlier: Bool {
      if is_paired_off(pairs, prefers_earlier, dug) {
        matches_alone(pairs.size, prefers_earlier, excavator, filling, buckets, fillings, max_lag)
      }
    }
  } by {
    paired_one_way(pairs, prefers_earlier, dug, excavator, filling, buckets, fillings, max_lag)
  }
}

proof fn paired_one_way(
  pairs: List<Candidate>,
  prefers_earlier: Bool,
  dug: [Candidate],
  excavator: Str,
  filling: Size,
  buckets: [Bucket],
  fillings: [Filling],
  max_lag: Duration,
) {
  require is_closest_first(dug) and is_paired_off(pairs, prefers_earlier, dug)
  require every found in dug { found.joins(excavator, filling, buckets, fillings, max_lag) }
  require every found: Candidate {
    if found.joins(excavator, filling, buckets, fillings, max_lag) { dug.has(found) }
  }

  claim matches_alone(pairs.size, prefers_earlier, excavator, filling, buckets, fillings, max_lag)

  prove every found in dug {
    found.is_put_off(dug) == found.passes_over_earlier(excavator, buckets, fillings, max_lag)
  }
}
