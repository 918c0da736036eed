// Checks which excavator a load is credited to, when several work in one zone.
import random
import ./cycles
import ./fleet { Filling }
import ./loads
import ./logs { Bucket }
import ./samples { cycles_of, dig, trucks, usual }

type Start = Int where 30 <= it <= 180
type Swing = Int where 22 <= it <= 40
type Lateness = Int where -10 <= it <= 10

// An excavator fills one truck with five evenly spaced buckets. These are all in seconds.
data Loading { start: Start, swing: Swing, lateness: Lateness }

fn Loading.bucket_times(self) -> List<Int> { List.filled_by(5, count => @start + count * @swing) }

fn Loading.script(self) -> Text {
  var script = "0 arrive Cut"
  for index, time in @bucket_times() { script += "; {time + @lateness} payload {6 * (index + 1)}" }
  "{script}; 400 leave Cut"
}

// The logs can't tell apart two excavators that swing in step.
data Neighbors { first: Loading, second: Loading } where first.swing != second.swing

test "each truck gets all of its own excavator's buckets" (neighbors: Neighbors) {
  Neighbors { first, second } = neighbors
  buckets = dig("EX1", "Cut", first.bucket_times()) + dig("EX2", "Cut", second.bucket_times())
  found = cycles_of(buckets, [first.script(), second.script()])
  expect found.map(cycle => "{cycle.truck} {cycle.excavator} {cycle.bucket_count}")
    == ["T1 EX1 5", "T2 EX2 5"]
  expect found.all(cycle => not cycle.timeline.unclear.has(:load))
}

// A slow model of README.md's rule follows. It calls none of the program's matching.
data Match { bucket: Bucket, rise: Size, delay: Duration }

const excavators: List<Text> = ["EX1", "EX2", "EX3"]

// Takes the closest bucket and rise, again and again, until no more are close enough.
fn matches_alone(filling: Filling, excavator: Str, buckets: [Bucket]) -> List<Match> {
  var possible = List<Match>()
  for rise, time in filling.rises {
    for bucket in buckets {
      if bucket.excavator == excavator
          and bucket.zone == filling.zone
          and filling.present.start <= bucket.time <= filling.present.end
          and (time - bucket.time).abs() <= usual.max_lag {
        possible.push(Match { bucket, rise, delay: time - bucket.time })
      }
    }
  }

  var matches = List<Match>()
  while possible.min_by(pair => (pair.delay.abs(), pair.delay < 0s)) is some(closest) {
    matches.push(closest)
    possible = possible.filter(pair => pair.bucket != closest.bucket and pair.rise != closest.rise)
  }

  matches
}

// `ours` and `theirs` are two excavators' matches with one load.
fn beats(ours: [Match], theirs: [Match]) -> Bool {
  if ours.size != theirs.size or ours.is_empty() { return ours.size > theirs.size }
  if variation(ours) != variation(theirs) { return variation(ours) < variation(theirs) }
  ours[0].delay.abs() < theirs[0].delay.abs()
}

fn variation(matches: [Match]) -> Duration {
  delays = matches.map(pair => pair.delay).sorted()
  delays[delays.size - 1] - delays[0]
}

// The times are all close together, so that every kind of tie is common.
fn crowded_logs(seed: u64) -> (List<Bucket>, List<Text>) {
  var rng = random.new(seed), buckets = List<Bucket>(), scripts = List<Text>()
  for excavator in excavators {
    times = Set.of(List.filled_by(rng.below(7), _ => rng.below(30) * 2)).keys().sorted()
    buckets += dig(excavator, if rng.chance(0.9) { "Cut" } else { "Pit" }, times)
  }

  for _ in 0..rng.between(1, 3) {
    var now = rng.below(10) * 2
    var script = "{now} arrive Cut"
    for count in 1..=rng.between(1, 4) {
      now += rng.below(10) * 2
      script += "; {now} payload {count * 6}"
    }

    scripts.push("{script}; {now + rng.below(10) * 2} leave Cut")
  }

  (buckets, scripts)
}

test "a load goes to the excavator that a plain model picks" (seed: u64) {
  (buckets, scripts) = crowded_logs(seed +% u64(each(0..20)))
  site = fleet.replay(trucks(scripts), usual.min_rise)
  followed = loads.follow(buckets, site.fillings, usual.max_lag)
  rebuilt = cycles.rebuild(buckets, site, usual)
  hauled = followed.flat_map(load => load.buckets.map(index => buckets[index]))

  for index, filling in site.fillings {
    matches = excavators.map(excavator => matches_alone(filling, excavator, buckets))
    var best = 0
    for rival in 1..excavators.size {
      if beats(matches[rival], matches[best]) { best = rival }
    }

    if followed.find_where(load => load.filling == index) is some(position) {
      expect rebuilt[position].excavator == excavators[best]
      expect followed[position].buckets.all(taken => buckets[taken].excavator == excavators[best])
    } else {
      // A truck only goes without if others took all that its excavator could have given it.
      expect matches[best].all(pair => hauled.has(pair.bucket))
    }
  }
}
