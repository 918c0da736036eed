// Checks which excavator a load is credited to, when several work in one zone.
import random
import ./history { Filling }
import ./loads
import ./logs { Bucket }
import ./samples { analysis_of, cycles_of, dig, usual }

type Start = Int where 30 <= it <= 180
type Swing = Int where 22 <= it <= 40
type Lateness = Int where -10 <= it <= 10

// An excavator fills one truck with five evenly spaced buckets. These are all in seconds.
data Loading { start: Start, swing: Swing, lateness: Lateness }

fn Loading.bucket_times(self) -> List<Int> { List.filled_by(5, count => @start + count * @swing) }

fn Loading.script(self, lateness: Int) -> Text {
  var script = "0 arrive Cut"
  for index, time in @bucket_times() { script += "; {time + lateness} payload {6 * (index + 1)}" }
  "{script}; 400 leave Cut"
}

// The logs can't tell apart two excavators that swing in step.
data Neighbors { first: Loading, second: Loading } where first.swing != second.swing

test "each truck gets all of its own excavator's buckets" (neighbors: Neighbors) {
  Neighbors { first, second } = neighbors
  buckets = dig("EX1", "Cut", first.bucket_times()) + dig("EX2", "Cut", second.bucket_times())
  found = cycles_of(buckets, [first.script(first.lateness), second.script(second.lateness)])
  expect found.map(cycle => "{cycle.truck} {cycle.excavator} {cycle.bucket_count}")
    == ["T1 EX1 5", "T2 EX2 5"]
  expect found.all(cycle => not cycle.timeline.unclear.has(:load))
}

type Percent = Int where 0 <= it <= 99

test "each truck gets its own excavator's buckets, with readings late by under a swing" (
  neighbors: Neighbors,
  first_late: Percent,
  second_late: Percent,
) {
  loadings = [(neighbors.first, first_late), (neighbors.second, second_late)]
  var buckets = List<Bucket>(), scripts = List<Text>(), latest = 0
  for index, (loading, share) in loadings {
    lateness = loading.swing * share / 100
    latest = max(latest, lateness)
    buckets += dig("EX{index + 1}", "Cut", loading.bucket_times())
    scripts.push(loading.script(lateness))
  }

  found = cycles_of(buckets, scripts, max_lag: (latest + 1) * 1s)
  expect found.map(cycle => (cycle.excavator, cycle.bucket_count)) == [("EX1", 5), ("EX2", 5)]
}

// A slow model of README.md's rule follows. It calls none of the program's matching.
data Match { bucket: Bucket, filling: Size, rise: Size, delay: Duration }

const excavators: List<Text> = ["EX1", "EX2", "EX3"]

fn possible(index: Size, fillings: [Filling], excavator: Str, buckets: [Bucket]) -> List<Match> {
  filling = fillings[index]
  var found = List<Match>()
  for rise, time in filling.rises {
    for bucket in buckets {
      if bucket.excavator == excavator
          and bucket.zone == filling.zone
          and filling.present.start <= bucket.time <= filling.present.end
          and (time - bucket.time).abs() <= usual.max_lag {
        found.push(Match { bucket, filling: index, rise, delay: time - bucket.time })
      }
    }
  }

  found
}

fn Match.has_rise_of(self, other: Match) -> Bool {
  @filling == other.filling and @rise == other.rise
}

// Takes the closest bucket and rise, again and again, until none is left. Those in `put_off` wait
// until the others have had their turn.
fn closest_first(offered: [Match], fillings: [Filling], put_off: [Match] = []) -> List<Match> {
  var left = copy offered, matches = List<Match>()
  while left.min_by(pair => {
    (put_off.has(pair), pair.delay.abs(), pair.delay < 0s, fillings[pair.filling].present.start)
  }) is some(closest) {
    matches.push(closest)
    left = left.filter(pair => pair.bucket != closest.bucket and not pair.has_rise_of(closest))
  }

  matches
}

// `ours` and `theirs` are all that two excavators could match with one load.
fn beats(ours: [Match], theirs: [Match], fillings: [Filling]) -> Bool {
  (our_best, their_best) = (best_pairing(ours, fillings), best_pairing(theirs, fillings))
  if our_best.size != their_best.size { return our_best.size > their_best.size }
  if variation(our_best) != variation(their_best) {
    return variation(our_best) < variation(their_best)
  }

  closest_first(ours, fillings)[0].delay.abs() < closest_first(theirs, fillings)[0].delay.abs()
}

fn variation(matches: [Match]) -> Duration {
  delays = matches.map(pair => pair.delay).sorted()
  delays[delays.size - 1] - delays[0]
}

// Returns the excavators that match most of a filling's rises, in the tie rule's order.
fn choices(index: Size, fillings: [Filling], buckets: [Bucket]) -> List<Text> {
  var left = excavators.map(excavator => possible(index, fillings, excavator, buckets))
  most = left.map(own => best_pairing(own, fillings).size).max() else panic("there are excavators")
  left.retain(own => 0 < best_pairing(own, fillings).size == most)

  var in_order = List<Text>()
  while left.find_where(ours => not left.any(theirs => beats(theirs, ours, fillings)))
      is some(best) {
    in_order.push(left.remove(best)[0].bucket.excavator)
  }

  in_order
}

// Rises prefer earlier buckets only if that makes more pairs, or as many with steadier delays.
fn best_pairing(offered: [Match], fillings: [Filling]) -> List<Match> {
  early = offered.filter(pair => {
    pair.delay < 0s and offered.any(other => other.has_rise_of(pair) and other.delay >= 0s)
  })

  closest = closest_first(offered, fillings)
  preferring_earlier = closest_first(offered, fillings, put_off: early)
  is_steadier = 0 < preferring_earlier.size == closest.size
    and variation(preferring_earlier) < variation(closest)
  if preferring_earlier.size > closest.size or is_steadier { preferring_earlier } else { closest }
}

// In each turn, the trucks that have no buckets yet try their next excavators' free ones.
fn compete(fillings: [Filling], buckets: [Bucket]) -> List<Match> {
  var won = List<Match>()
  for turn in 0..excavators.size {
    var offered = List<Match>()
    for index in 0..fillings.size {
      if won.any(pair => pair.filling == index) { continue }
      excavator = choices(index, fillings, buckets).get(turn) else continue
      free = buckets.filter(bucket => not won.any(pair => pair.bucket == bucket))
      offered += possible(index, fillings, excavator, free)
    }

    won += best_pairing(offered, fillings)
  }

  won
}

// The times are all close together, so that every kind of tie is common.
fn crowded_logs(seed: u64) -> (List<Bucket>, List<Text>) {
  var rng = random.new(seed), buckets = List<Bucket>(), scripts = List<Text>()
  for excavator in excavators {
    times = Set.of(List.filled_by(rng.below(7), _ => rng.below(30) * 2)).keys().sorted()
    buckets += dig(excavator, if rng.chance(0.9) { "Cut" } else { "Pit" }, times)
  }

  for _ in 0..rng.between(1, 6) {
    var now = rng.below(10) * 2
    var script = "{now} arrive Cut"
    for count in 1..=rng.between(1, 4) {
      now += rng.below(10) * 2
      script += "; {now} payload {count * 6}"
    }

    scripts.push("{script}; {now + rng.below(10) * 2} leave Cut")
  }

  (buckets, scripts)
}

test "a load gets the excavator and the buckets that a plain model picks" (seed: u64) {
  set_time_limit(120s)
  (buckets, scripts) = crowded_logs(seed +% u64(each(0..20)))
  analysis = analysis_of(buckets, scripts)
  fillings = analysis.history.fillings
  followed = loads.follow(buckets, fillings, usual.max_lag)
  hauled = followed.flat_map(load => load.buckets.map(index => buckets[index]))
  modeled = compete(fillings, buckets)

  for index in 0..fillings.size {
    own = modeled.filter(pair => pair.filling == index).map(pair => pair.bucket)
    if followed.find_where(load => load.filling == index) is some(position) {
      expect followed[position].buckets.map(taken => buckets[taken])
        == own.sorted_by(bucket => bucket.time)
      expect analysis.cycles[position].excavator == own[0].excavator
    } else {
      // A truck only goes without if others took all that its excavators could have given it.
      for excavator in choices(index, fillings, buckets) {
        expect possible(index, fillings, excavator, buckets).all(pair => hauled.has(pair.bucket))
      }

      expect own.is_empty()
    }
  }
}
