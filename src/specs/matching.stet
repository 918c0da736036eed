// The terms in which `assign` makes its claims. None of this is built, and it calls nothing that
// does the matching.
part of matching

pub spec fn was_alongside(filling: Filling, bucket: Bucket, max_lag: Duration) -> Bool {
  filling.zone == bucket.zone
    and filling.present.start <= bucket.time <= filling.present.end
    and any rise in filling.rises {
      rise - bucket.time <= max_lag and bucket.time - rise <= max_lag
    }
}

pub spec fn could_cause(bucket: Bucket, rise: Moment, filling: Filling, max_lag: Duration) -> Bool {
  filling.zone == bucket.zone
    and filling.present.start <= bucket.time <= filling.present.end
    and rise - bucket.time <= max_lag
    and bucket.time - rise <= max_lag
    and if filling.emptying_until is some(until) { until < rise }
}

pub spec fn Candidate.is_possible(
  self,
  buckets: [Bucket],
  fillings: [Filling],
  max_lag: Duration,
) -> Bool {
  @bucket < buckets.size
    and @filling < fillings.size
    and @rise < fillings[@filling].rises.size
    and could_cause(buckets[@bucket], fillings[@filling].rises[@rise], fillings[@filling], max_lag)
    and @delay == fillings[@filling].rises[@rise] - buckets[@bucket].time
}

pub spec fn Candidate.clashes_with(self, other: Candidate) -> Bool {
  @bucket == other.bucket or (@filling == other.filling and @rise == other.rise)
}

pub spec fn is_one_to_one(pairs: [Candidate]) -> Bool {
  every later, pair in pairs {
    every earlier in 0..later { not pairs[earlier].clashes_with(pair) }
  }
}

// The buckets can be paired with rises of this filling so that no two have the same one.
pub spec fn have_own_rises(
  taken: [Size],
  filling: Int,
  buckets: [Bucket],
  fillings: [Filling],
  max_lag: Duration,
) -> Bool {
  opaque
  any pairs: List<Candidate> {
    is_one_to_one(pairs) and every bucket in taken {
      any pair in pairs {
        pair.bucket == bucket
          and pair.filling == filling
          and pair.is_possible(buckets, fillings, max_lag)
      }
    }
  }
}

// Of two that are equally close, a reading that follows its bucket comes first.
pub spec fn Candidate.is_as_close_as(self, other: Candidate) -> Bool {
  @delay.abs() < other.delay.abs() or (@delay.abs() == other.delay.abs() and @delay >= other.delay)
}

// Pairs are made closest first. If rises prefer the buckets before them, a bucket after a rise is
// put off until last, unless that rise could have none before it.
pub spec fn Candidate.goes_before(
  self,
  other: Candidate,
  is_put_off: Bool,
  is_other_put_off: Bool,
) -> Bool {
  if is_put_off == is_other_put_off { @is_as_close_as(other) } else { is_other_put_off }
}

pub spec fn Candidate.passes_over_earlier(
  self,
  excavator: Str,
  buckets: [Bucket],
  fillings: [Filling],
  max_lag: Duration,
) -> Bool {
  opaque
  @delay < 0s and any earlier: Candidate {
    earlier.joins(excavator, @filling, buckets, fillings, max_lag)
      and earlier.rise == @rise
      and earlier.delay >= 0s
  }
}

// Pairing one excavator with one filling, with nothing else in the zone, gives `count` matches.
// That leaves a bucket and a rise apart only if one has a match that goes before theirs.
pub spec fn matches_alone(
  count: Int,
  prefers_earlier: Bool,
  excavator: Str,
  filling: Int,
  buckets: [Bucket],
  fillings: [Filling],
  max_lag: Duration,
) -> Bool {
  opaque
  any pairs: List<Candidate> {
    pairs.size == count
      and is_one_to_one(pairs)
      and (every pair in pairs { pair.joins(excavator, filling, buckets, fillings, max_lag) })
      and every other: Candidate {
        if other.joins(excavator, filling, buckets, fillings, max_lag) {
          any pair in pairs {
            pair.clashes_with(other)
              and pair.goes_before(
                other,
                prefers_earlier and pair.passes_over_earlier(excavator, buckets, fillings, max_lag),
                prefers_earlier
                  and other.passes_over_earlier(excavator, buckets, fillings, max_lag),
              )
          }
        }
      }
  }
}

pub spec fn Candidate.joins(
  self,
  excavator: Str,
  filling: Int,
  buckets: [Bucket],
  fillings: [Filling],
  max_lag: Duration,
) -> Bool {
  @is_possible(buckets, fillings, max_lag)
    and @filling == filling
    and buckets[@bucket].excavator == excavator
}

// The better of the two pairings gives `best` matches.
pub spec fn matches_at_best(
  best: Int,
  excavator: Str,
  filling: Int,
  buckets: [Bucket],
  fillings: [Filling],
  max_lag: Duration,
) -> Bool {
  opaque
  any closest: Size {
    any preferring_earlier: Size {
      matches_alone(closest, false, excavator, filling, buckets, fillings, max_lag)
        and matches_alone(preferring_earlier, true, excavator, filling, buckets, fillings, max_lag)
        and best == max(closest, preferring_earlier)
    }
  }
}

// No excavator in the log matches more of the filling's rises than this one does.
pub spec fn matches_most(
  excavator: Str,
  filling: Int,
  buckets: [Bucket],
  fillings: [Filling],
  max_lag: Duration,
) -> Bool {
  opaque
  any most: Size {
    matches_at_best(most, excavator, filling, buckets, fillings, max_lag)
      and every rival in buckets {
        any count in 0..=most {
          matches_at_best(count, rival.excavator, filling, buckets, fillings, max_lag)
        }
      }
  }
}
