// Finds the buckets that a payload reading could be showing, whichever excavator emptied them.
import ./logs { Bucket }

pub type Digging { times_by_zone: Map<Text, List<Moment>>, max_lag: Duration }

pub fn Digging.new(buckets: [Bucket], max_lag: Duration) -> Digging {
  var times_by_zone = Map<Text, List<Moment>>()
  for bucket in buckets {
    times_by_zone.get_or_insert(bucket.zone, []).push(bucket.time)
  }

  for _, edit times in times_by_zone { times.sort() }
  Digging { times_by_zone, max_lag }
}

// Returns the time of the zone's first bucket, from `since` on, that's within the lag of a reading.
pub fn Digging.first_near(self, reading: Moment, zone: Str, since: Moment) -> Moment? {
  times = try @times_by_zone.get(zone)
  earliest = max(since, reading - @max_lag)
  first = try times.get(times.partition_point(time => time < earliest))
  if first <= reading + @max_lag { first } else { none }
}
