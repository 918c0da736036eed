part of matching

proof fn each_has_own_rise(
  taken: [Size],
  filling: Int,
  pairs: List<Candidate>,
  buckets: [Bucket],
  fillings: [Filling],
  max_lag: Duration,
) {
  require 0 <= filling < fillings.size and is_one_to_one(pairs)
  require every pair in pairs { pair.is_possible(buckets, fillings, max_lag) }
  require every bucket in taken {
    any pair in pairs { pair.bucket == bucket and pair.filling == filling }
  }

  require every i in 1..taken.size { taken[i - 1] < taken[i] }
  claim have_own_rises(taken, filling, buckets, fillings, max_lag)
  claim taken.size <= fillings[filling].rises.size

  prove every later in 0..taken.size {
    every earlier in 0..later { taken[earlier] < taken[later] }
  }

  pigeonhole_in_range(taken, bucket => rise_of(bucket, pairs), 0, fillings[filling].rises.size)
}

spec fn rise_of(bucket: Size, pairs: [Candidate]) -> Int {
  match pairs.find_where(pair => pair.bucket == bucket) {
    some(at) => pairs[at].rise
    none => -1
  }
}
