// Works out each load's timeline, from joining the queue until the truck is back for another.
part proofs/cycles

import ./history { Filling, History, Visit, is_back_within_a_minute, is_nearly_empty, longest_tip }
import ./loads { Fate, Load }
import ./logs { Bucket, Kilograms }
import ./span { Span }
import ./timeline { Phase, Stretch, Timeline }

// A scale can take this long to show the true weight after loading or tipping.
const scale_settling = 1m

pub data Tolerances {
  max_lag: Duration,       // between a bucket and the payload reading that shows it
  min_rise: Kilograms,     // a smaller rise in a payload is the scale's noise
  max_payload: Kilograms,  // a higher reading is wild
  max_pause: Duration,     // an excavator that takes longer over a bucket has stopped
  off_shift: Duration,     // a machine that takes longer over anything has gone off shift
}

pub data Cycle {
  filling: Size,  // an index into the history's fillings
  truck: Text,
  excavator: Text,
  origin: Text,
  destination: Text?,
  fate: Fate,
  bucket_count: Size,
  payload: Kilograms,  // without any soil that had stuck in the body
  timeline: Timeline,
}

pub fn Cycle.is_loading_unclear(self) -> Bool { @timeline.unclear.has(:load) }

pub spec fn Cycle.reports(self, load: Load, buckets: [Bucket], history: History) -> Bool {
  @filling == load.filling
    and history.fillings.get(load.filling) is some(filling)
    and history.truck_of(filling) == @truck
    and @origin == filling.zone
    and @payload == load.payload
    and @fate == load.fate
    and @bucket_count == load.buckets.size
    and every bucket in load.buckets { buckets.get(bucket)?.excavator == @excavator }
}

pub spec fn have_own_tips(cycles: [Cycle], tip_count: Int) -> Bool {
  every later, cycle in cycles {
    if cycle.fate is :tipped(tip) {
      tip < tip_count and every earlier in 0..later { cycles[earlier].fate != cycle.fate }
    }
  }
}

// The excavator emptied no bucket during the span, apart from those in `own`.
pub spec fn has_no_other_work(span: Span, excavator: Str, own: [Size], buckets: [Bucket]) -> Bool {
  opaque
  every index, bucket in buckets {
    if bucket.excavator == excavator and span.start < bucket.time < span.end { own.has(index) }
  }
}

// The truck arrived nowhere during the span, and wasn't in any zone that it was logged as leaving.
pub spec fn is_on_the_road(span: Span, truck: Str, history: History) -> Bool {
  opaque
  every visit in history.visits {
    if visit.truck == truck {
      span.end <= visit.stay.start
        or (visit.stay.start <= span.start
          and (not visit.has_leave or visit.stay.end <= span.start))
    }
  }
}

// The span is the logged tip, or runs from a tip whose rows have one time until the truck left.
pub spec fn is_tipping(span: Span, tip_index: Size, history: History) -> Bool {
  tip = history.tips.get(tip_index) else return false
  span == tip.span
    or (tip.has_start
      and tip.has_end
      and span.start == tip.span.start == tip.span.end
      and tip.visit is some(index)
      and history.visits.get(index) is some(visit)
      and visit.has_leave
      and span.end == visit.stay.end)
}

// None of the waiting that the logs show is in a reusable time.
pub spec fn keeps_waits_out(
  timeline: Timeline,
  load: Load,
  buckets: [Bucket],
  history: History,
) -> Bool {
  require load.buckets.size > 0 and load.buckets[0] < buckets.size
  require load.filling < history.fillings.size
    and history.fillings[load.filling].visit < history.visits.size

  excavator = buckets[load.buckets[0]].excavator
  truck = history.visits[history.fillings[load.filling].visit].truck
  every stretch in timeline.stretches {
    match stretch.phase {
      :spot => has_no_other_work(stretch.span, excavator, [], buckets)
      :load => timeline.unclear.has(:load)
        or has_no_other_work(stretch.span, excavator, load.buckets, buckets)
      :haul | :return_trip => is_on_the_road(stretch.span, truck, history)
      :tip => load.fate is :tipped(tip) and is_tipping(stretch.span, tip, history)
      :load_queue | :tip_queue | :other_stops => true
    }
  }
}

pub fn rebuild(buckets: [Bucket], history: History, tolerances: Tolerances) -> List<Cycle> {
  proved require history.is_orderly() and logs.is_by_excavator_and_time(buckets)

  // There's one cycle for each load, so all that's claimed of the loads holds for what's reported.
  claim if loads.follow(buckets, history.fillings, tolerances.max_lag) returns followed {
    result.size == followed.size
      and every index, cycle in result { cycle.reports(followed[index], buckets, history) }
  }

  // Queuing is kept out of every finished cycle's reusable times.
  claim if loads.follow(buckets, history.fillings, tolerances.max_lag) returns followed {
    result.size == followed.size and every index, cycle in result {
      keeps_waits_out(cycle.timeline, followed[index], buckets, history)
    }
  }

  claim have_own_tips(result, history.tips.size)

  // A truck's cycles don't overlap, so one's queue is never another's travel or loading.
  claim every later, cycle in result {
    every earlier in 0..later {
      result[earlier].truck != cycle.truck
        or cycle.timeline.starts_from(result[earlier].timeline.end)
    }
  }

  followed = loads.follow(buckets, history.fillings, tolerances.max_lag)
  unlogged = unlogged_buckets(followed, history.fillings, buckets, tolerances.max_lag)
  left_late = visits_left_late(history.visits)
  var cycles = List<Cycle>()
  for index, load in followed {
    invariant cycles.size == index and every at, cycle in cycles {
      cycle.truck == history.truck_of(history.fillings[followed[at].filling])
        and cycle.timeline.starts_from(history.fillings[followed[at].filling].present.start)
        and ends_before_next(cycle.timeline.end, at, followed, history)
    }

    filling = history.fillings[load.filling]
    var timeline = time_loading(load, history.fillings, buckets, unlogged, tolerances)
    prove timeline.starts_from(filling.present.start)
      and ends_before_next(timeline.end, index, followed, history)
    if load.fate is :tipped(tip)
        and history.tips[tip].visit is some(visit)
        and visit > filling.visit {
      next_load = followed.get(index + 1).map(next => history.fillings[next.filling].visit)
      tip_end = end_of_tip(load, tip, next_load, left_late, history)
      add_delivery(edit timeline, history, filling, tip, tip_end, tolerances)
      prove ends_before_next(timeline.end, index, followed, history)
      add_return(edit timeline, history, filling.zone, tip, next_load, tolerances.off_shift)
    }

    cycles.push(Cycle {
      filling: load.filling,
      truck: history.visits[filling.visit].truck,
      excavator: buckets[load.buckets[0]].excavator,
      origin: filling.zone,
      destination: load.destination(history),
      fate: load.fate,
      bucket_count: load.buckets.size,
      payload: load.payload,
      timeline,
    })
  }

  cycles
}

spec fn ends_before_next(end: Moment, index: Int, followed: [Load], history: History) -> Bool {
  require 0 <= index < followed.size
    and every load in followed { load.filling < history.fillings.size }

  every later in index + 1..followed.size {
    next = history.fillings[followed[later].filling]
    history.truck_of(next) != history.truck_of(history.fillings[followed[index].filling])
      or end <= next.present.start
  }
}

fn time_loading(
  load: Load,
  fillings: [Filling],
  buckets: [Bucket],
  unlogged: TimesByZone,
  tolerances: Tolerances,
) -> Timeline {
  proved require logs.is_by_excavator_and_time(buckets) and load.buckets.size > 0
  proved require every index in load.buckets { index < buckets.size }
  proved require every i in 1..load.buckets.size { load.buckets[i - 1] < load.buckets[i] }
  proved require every index in load.buckets {
    buckets[index].excavator == buckets[load.buckets[0]].excavator
  }

  claim every stretch in result.stretches {
    excavator = buckets[load.buckets[0]].excavator
    match stretch.phase {
      :spot => has_no_other_work(stretch.span, excavator, [], buckets)
      :load => result.unclear.has(:load)
        or has_no_other_work(stretch.span, excavator, load.buckets, buckets)
      else => stretch.phase is :load_queue
    }
  }

  claim load.filling < fillings.size and result.starts_from(fillings[load.filling].present.start)
  claim any bucket in load.buckets { bucket < buckets.size and result.end == buckets[bucket].time }

  proof has_no_gaps(load.buckets)

  filling = fillings[load.filling]
  first_index = load.buckets[0]
  first = buckets[first_index]
  busy_until = match buckets.get(first_index - 1) {
    some(previous) if previous.excavator == first.excavator => some(previous.time)
    else => none
  }

  ready = queue_end(filling.present.start, busy_until, first.time, tolerances.max_pause)
  spot = Span { start: ready, end: first.time }

  var timeline = Timeline(filling.present.start)
  timeline.add(:load_queue, spot.start)
  timeline.add(:spot, spot.end)
  timeline.add(:load, buckets[load.buckets[load.buckets.size - 1]].time)
  if spot.length() == 0s { timeline.mark_unclear([:spot]) }

  // What looks like spotting may be a wait while an unlogged bucket went into the truck ahead.
  if has_time_near(unlogged.get(filling.zone) else [], spot, tolerances.max_lag) {
    timeline.mark_unclear([:load_queue, :spot])
  }

  // If a truck is filled twice in one stay, nothing shows when it joined the queue. It may have
  // been on its way back, so this counts against a verdict on scarcity, as unclear loading.
  is_filled_twice = fillings.get(load.filling - 1)?.visit == filling.visit
  if is_filled_twice or not is_steady(load, filling, buckets, tolerances) {
    timeline.mark_unclear([:load_queue, :spot, :load])
  }

  timeline
}

// A truck queues until the excavator has emptied its last bucket for anything else. If the first
// bucket is then slow to come, the excavator had stopped, and the truck was waiting all along.
fn queue_end(
  arrived: Moment,
  busy_until: Moment?,
  first_bucket: Moment,
  max_pause: Duration,
) -> Moment {
  require arrived <= first_bucket and (busy_until else first_bucket) <= first_bucket
  claim arrived <= result <= first_bucket

  // Spotting never includes time that the excavator spent on other work, or stopped.
  claim if busy_until is some(busy) { busy <= result }
  claim result == first_bucket or first_bucket - result <= max_pause

  ready = max(arrived, busy_until else arrived)
  if first_bucket - ready > max_pause { first_bucket } else { ready }
}

// Returns true if the excavator filled an empty truck in one go, and both logs show all of it.
fn is_steady(load: Load, filling: Filling, buckets: [Bucket], tolerances: Tolerances) -> Bool {
  run = buckets[load.buckets[0]..=load.buckets[load.buckets.size - 1]]
  is_nearly_empty(filling.payload_before, filling.payload)
    and run.size == load.buckets.size
    and run.size >= 2
    and (every i in 1..run.size { run[i].time - run[i - 1].time <= tolerances.max_pause })
    and unexplained_rises(filling, load.buckets, buckets, tolerances.max_lag).is_empty()
    and not may_lack_a_bucket(load, filling, buckets, tolerances.max_lag)
}

// A rise that's left over is usually the scale settling. But if the excavator's bucket just before
// or after the load is near a rise too, each reading may have been paired a bucket out.
fn may_lack_a_bucket(load: Load, filling: Filling, buckets: [Bucket], max_lag: Duration) -> Bool {
  first = load.buckets[0]
  last = load.buckets[load.buckets.size - 1]
  filling.rises.size > load.buckets.size and [first - 1, last + 1].any(index => {
    buckets.get(index) is some(adjacent)
      and adjacent.excavator == buckets[first].excavator
      and has_time_near(filling.rises, Span.at(adjacent.time), max_lag)
  })
}

// Each zone's times are in order.
type TimesByZone = Map<Text, List<Moment>>

// Returns when a payload rose with no bucket to explain it.
fn unlogged_buckets(
  followed: [Load],
  fillings: [Filling],
  buckets: [Bucket],
  max_lag: Duration,
) -> TimesByZone {
  taken = Map.of(followed, load => (load.filling, load.buckets))
  var by_zone: TimesByZone = Map()
  for index, filling in fillings {
    rises = unexplained_rises(filling, taken.get(index) else [], buckets, max_lag)
    by_zone.get_or_insert(filling.zone, []).append(rises)
  }

  for _, edit rises in by_zone { rises.sort() }
  by_zone
}

// A scale that settles can rise twice for one bucket, so any bucket nearby explains a rise.
fn unexplained_rises(
  filling: Filling,
  taken: [Size],
  buckets: [Bucket],
  max_lag: Duration,
) -> List<Moment> {
  times = taken.map(index => buckets[index].time)
  filling.rises.filter(rise => not has_time_near(times, Span.at(rise), max_lag))
}

fn has_time_near(sorted_times: [Moment], span: Span, max_lag: Duration) -> Bool {
  next = sorted_times.partition_point(time => time < span.start - max_lag)
  next < sorted_times.size and sorted_times[next] <= span.end + max_lag
}

// When a load's tip phase ends. If that's unknown, the phase isn't timed.
type TipEnd = as_logged | on_leaving | unknown

// `next_load` is the visit in which the next load was filled.
fn end_of_tip(
  load: Load,
  tip_index: Size,
  next_load: Size?,
  left_late: Set<Size>,
  history: History,
) -> TipEnd {
  proved require history.is_orderly() and load.filling < history.fillings.size

  // Only a tip with one time runs on. It does so if its stay has a `leave` row, unless the truck is
  // loaded again there.
  claim history.tips.get(tip_index) is some(tip) and tip.visit is some(visit) and {
    (result is :on_leaving)
      == (tip.has_one_time()
        and history.visits[visit].has_leave
        and not (next_load is some(next) and next <= visit)
        and not shows_refilling(load, tip.span.start, visit, history))
  }

  tip = history.tips[tip_index]
  visit = tip.visit else panic("only a tip in a known visit is timed")
  if not tip.has_start or not tip.has_end { return :unknown }
  if not tip.has_one_time() { return :as_logged }

  // Running on would take in the next load's queue and loading.
  is_reloaded = (next_load is some(next) and next <= visit)
    or shows_refilling(load, tip.span.start, visit, history)
  if is_reloaded { return :unknown }
  if history.visits[visit].has_leave { return :on_leaving }

  // With no `leave` row, the tip's time is in the return. With one that came too late, it's not.
  if left_late.has(visit) { :unknown } else { :as_logged }
}

// Returns true if the truck's scale shows it filled again in the visit where it tipped, with or
// without buckets. One rise may be only the first reading of soil that hasn't come out yet.
fn shows_refilling(load: Load, tipped: Moment, tip_visit: Size, history: History) -> Bool {
  for filling in history.fillings[load.filling + 1..] {
    if filling.visit > tip_visit { break }
    settled = tipped + if filling.rises.size > 1 { scale_settling } else { longest_tip }
    if filling.rises.any(rise => rise > settled)
        and not is_nearly_empty(filling.payload, load.payload) {
      return true
    }
  }

  false
}

// Returns the visits whose `leave` row came too late to count, but before the truck next arrived
// there. That row made a visit of its own, with no arrival.
fn visits_left_late(visits: [Visit]) -> Set<Size> {
  var latest = Map<(Str, Str), Size>(), left_late = Set<Size>()
  for index, visit in visits {
    place = (visit.truck[..], visit.zone[..])
    if not visit.has_arrival
        and latest.get(place) is some(earlier)
        and not visits[earlier].has_leave {
      left_late.add(earlier)
    }

    latest[place] = index
  }

  left_late
}

fn add_delivery(
  edit timeline: Timeline,
  history: History,
  filling: Filling,
  tip_index: Size,
  tip_end: TipEnd,
  tolerances: Tolerances,
) {
  proved require history.is_orderly()
    and history.is_next_tip(tip_index, filling)
    and filling.visit < history.visits.size
  proved require history.visits[filling.visit].stay.start <= timeline.end
  proved require if tip_end is :on_leaving and history.tips[tip_index].visit is some(index) {
    history.tips[tip_index].has_one_time() and history.visits[index].has_leave
  }

  claim every stretch in timeline.stretches[(old timeline).stretches.size..] {
    match stretch.phase {
      :haul => is_on_the_road(stretch.span, history.tips[tip_index].truck, history)
      :tip => is_tipping(stretch.span, tip_index, history)
      else => stretch.phase is :tip_queue | :other_stops
    }
  }

  claim timeline.continues(old timeline)
  claim history.tips.get(tip_index) is some(tip) and tip.visit is some(index) and {
    timeline.end
      == if tip_end is :on_leaving { history.visits[index].stay.end } else { tip.span.end }
  }

  loaded_by = timeline.end + tolerances.max_lag
  tip = history.tips[tip_index]
  tip_visit = tip.visit else panic("only a tip in a known visit is timed")

  route = history.visits[filling.visit..=tip_visit]
  arrival = first_visit_to(history.visits[tip_visit].zone, route) else panic("the route ends there")
  is_loading_end_known = filling.rises.all(rise => rise <= loaded_by)
  add_trip(edit timeline, :haul, route[..=arrival], is_loading_end_known)

  // If the truck came back to its loading zone, or its payload changed on the road, it may have
  // tipped meanwhile with those rows lost.
  may_have_tipped = first_visit_to(filling.zone, route) is not none
    or route[arrival].steady_since > loaded_by + scale_settling
  if may_have_tipped or second_arrival(route[arrival..], tolerances.off_shift) is not none {
    timeline.mark_unclear([:haul, :tip_queue, :other_stops])
  }

  timeline.add(:tip_queue, tip.span.start)
  if not tip.has_start or not route[arrival].has_arrival { timeline.mark_unclear([:tip_queue]) }

  left = history.visits[tip_visit].stay.end
  timeline.add(:tip, if tip_end is :on_leaving { left } else { tip.span.end })
  if tip_end is :unknown { timeline.mark_unclear([:tip]) }
}

// A trip belongs to this route only if it goes back to `origin`, with no other work on the way.
fn add_return(
  edit timeline: Timeline,
  history: History,
  origin: Str,
  tip_index: Size,
  next_load: Size?,
  off_shift: Duration,
) {
  proved require history.is_orderly() and tip_index < history.tips.size
  claim every stretch in timeline.stretches[(old timeline).stretches.size..] {
    stretch.phase is :other_stops
      or (stretch.phase is :return_trip
        and is_on_the_road(stretch.span, history.tips[tip_index].truck, history))
  }

  claim timeline.continues(old timeline)

  // It ends at an arrival after the tip's visit, and no later than the visit of the next load.
  claim timeline.end == old timeline.end or any index, visit in history.visits {
    visit.stay.start == timeline.end
      and history.tips[tip_index].visit is some(from)
      and from < index <= (next_load else index)
  }

  // A driver may raise the body again, to shake out what has stuck.
  var last = tip_index
  while history.tips.get(last + 1) is some(next) and next.visit == history.tips[tip_index].visit {
    last += 1
  }

  tip = history.tips[last]
  tip_visit = tip.visit else panic("only a tip in a known visit is timed")

  onward = history.visits[tip_visit..=(next_load else history.visits.size - 1)]
  arrival = first_visit_to(origin, onward) else return
  if not is_idle_until(onward[arrival], last, history) { return }

  timeline.add(:other_stops, max(tip.span.end, timeline.end))
  add_trip(edit timeline, :return_trip, onward[..=arrival], tip.has_end)
  if second_arrival(onward[arrival..], off_shift) is some(again)
      and is_idle_until(again, last, history) {
    timeline.mark_unclear([:return_trip, :other_stops])
  }
}

// Returns true if the tip's truck came to this visit without having carried or tipped anything
// more.
fn is_idle_until(visit: Visit, tip_index: Size, history: History) -> Bool {
  tip = history.tips[tip_index]
  stayed_empty = visit.empty_since is some(since) and since <= tip.span.end + scale_settling
  tipped_again = history.tips.get(tip_index + 1) is some(next)
    and next.truck == tip.truck
    and next.span.start <= visit.stay.start
  visit.truck == tip.truck and stayed_empty and not tipped_again
}

// Returns the visit in which the truck comes back to the first one's zone, in the same shift. It
// may have only crossed the zone at first, or gone out to wait, so nothing shows when its trip
// ended.
//
// The replay has already joined the stays that only flickered. Unlike those, a truck may be back
// within a minute here by way of another zone, and with no `leave` row, the minute runs from its
// arrival.
fn second_arrival(visits: [Visit], off_shift: Duration) -> read Visit? {
  first = visits[0]
  var last_there = first.stay.start
  for visit in visits {
    if visit.truck != first.truck or visit.stay.start - first.stay.start > off_shift { break }
    if visit.zone != first.zone { continue }
    if not is_back_within_a_minute(last_there, visit.stay.start) { return visit }
    last_there = if visit.has_leave { visit.stay.end } else { visit.stay.start }
  }

  none
}

// The route's first visit is where the trip starts, so it isn't searched.
fn first_visit_to(zone: Str, route: [Visit]) -> Size? {
  1 + try route[1..].find_where(visit => visit.zone == zone)
}

spec fn is_leg(span: Span, route: [Visit]) -> Bool {
  any leg in 1..route.size {
    span.end == route[leg].stay.start
      and route[leg - 1].stay.start <= span.start
      and (route[leg - 1].stay.end <= span.start or not route[leg - 1].has_leave)
  }
}

// Only the time between zones is travel, since a truck can queue in any zone that it passes. With
// no `leave` row, a truck sets off when its work ends, and a stop on the way has no known length.
fn add_trip(edit timeline: Timeline, phase: Phase, route: [Visit], is_work_end_known: Bool) {
  require phase is :haul | :return_trip
  proved require route.size > 0 and route[0].stay.start <= timeline.end
  claim every stretch in timeline.stretches[(old timeline).stretches.size..] {
    stretch.phase == phase or stretch.phase is :other_stops
  }

  claim timeline.continues(old timeline)
  claim route.size < 2 or timeline.end == route[route.size - 1].stay.start

  // Each stretch of travel that's added is clear of the zones at both of its ends.
  claim every index, stretch in timeline.stretches {
    index < (old timeline).stretches.size or stretch.phase != phase or is_leg(stretch.span, route)
  }

  // A trip is timed only if every stop on the way has a known start and end.
  claim timeline.unclear.has(phase) or every stop in 1..route.size {
    route[stop].has_arrival and (route[stop].has_leave or stop == route.size - 1)
  }

  for leg in 1..route.size {
    from = route[leg - 1]
    to = route[leg]
    if from.has_leave { timeline.add(:other_stops, max(from.stay.end, timeline.end)) }
    timeline.add(phase, to.stay.start)

    is_start_known = from.has_leave or (leg == 1 and is_work_end_known)
    if not is_start_known or not to.has_arrival { timeline.mark_unclear([phase, :other_stops]) }
  }
}
