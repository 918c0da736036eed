// Replays each truck's log, to find where it was, when it was filled and when it tipped. The
// excavators' buckets only decide which stay a late reading counts for.
part proofs/fleet

import ./digging { Digging }
import ./evidence
import ./logs { Bucket, Event, Kilograms, TruckRow }
import ./span { Span }

// A position that wanders over a zone's edge makes stray rows, for about this long.
pub const edge_flicker = 1m

// A `tip_end` row that comes any later may belong to another tip, with the rows between them lost.
pub const longest_tip = 5m

// After a tip with one time, the scale may still show that load for this long.
const emptying_time = 1m

// A truck's stay in one zone. With no `leave` row, it lasts until the truck arrives somewhere else,
// or its log ends.
pub data Visit {
  truck: Text,
  zone: Text,
  stay: Span,
  empty_since: Moment?,  // as of its arrival, and none if it came loaded
  steady_since: Moment,  // the last time before it arrived that its payload changed by a quarter
  has_arrival: Bool,
  has_leave: Bool,
}

pub data Tip {
  truck: Text,
  visit: Size?,       // none if the truck wasn't known to be in the tip's zone
  named_zone: Text?,  // the zone that the tip's own rows gave
  span: Span,         // only an instant, if one of its two rows is missing
  has_start: Bool,
  has_end: Bool,
}

// Some loggers record only the moment that the body goes up.
pub fn Tip.has_one_time(self) -> Bool { @has_start and @has_end and @span.start == @span.end }

// A run of rising payload readings that count for one visit. It's a load only if buckets are
// matched to it, since a scale that wobbles makes one too.
pub data Filling {
  visit: Size,
  zone: Text,
  present: Span,  // while the truck was in the zone, and could take this soil
  rises: List<Moment>,
  rise_rows: ProofOnly<List<Size>> = proof_only([]),  // where each rise is in the log
  reading_before: Kilograms,  // the last before the first rise, or zero if the truck tipped since
  payload_before: Kilograms,  // the level that it rose from, which small changes don't move
  payload: Kilograms,
  emptying_until: Moment?,  // a minute after the visit's last tip with one time, before this soil
  tip: Size? = none,        // the first tip that came while this soil was aboard
}

// Such a rise may be only the soil that was just tipped, so it takes no bucket.
pub fn Filling.is_emptying_at(self, rise: Moment) -> Bool {
  @emptying_until is some(until) and rise <= until
}

// Each truck's items are together in each list, in order of time.
pub data Fleet { visits: List<Visit> = [], tips: List<Tip> = [], fillings: List<Filling> = [] }

pub spec fn Fleet.truck_of(self, filling: Filling) -> Str? { @visits.get(filling.visit)?.truck }

// No truck does two things at once.
pub spec fn Fleet.is_orderly(self) -> Bool {
  @has_orderly_visits() and @has_orderly_fillings() and @has_orderly_tips()
}

pub spec fn Fleet.has_orderly_visits(self) -> Bool {
  every later, visit in @visits {
    every earlier in 0..later {
      @visits[earlier].truck <= visit.truck
        and if @visits[earlier].truck == visit.truck {
          @visits[earlier].stay.end <= visit.stay.start
            and (earlier < later - 1
              or @visits[earlier].has_leave
              or @visits[earlier].stay.end == visit.stay.start)
        }
    }
  }
}

// Each filling is within its visit, and ends before the next begins.
pub spec fn Fleet.has_orderly_fillings(self) -> Bool {
  every later, filling in @fillings {
    filling.visit < @visits.size
      and filling.zone == @visits[filling.visit].zone
      and @visits[filling.visit].stay.start <= filling.present.start
      and filling.present.end <= @visits[filling.visit].stay.end
      and every earlier in 0..later {
        @fillings[earlier].visit < filling.visit
          or (@fillings[earlier].visit == filling.visit
            and @fillings[earlier].present.end <= filling.present.start)
      }
  }
}

pub spec fn Fleet.has_orderly_tips(self) -> Bool {
  (every tip in @tips {
    if tip.visit is some(visit) {
      visit < @visits.size
        and @visits[visit].truck == tip.truck
        and @visits[visit].stay.start <= tip.span.start
    }
  })
    and every index, filling in @fillings {
      if filling.tip is some(tip) {
        @is_next_tip(tip, filling) and @ends_before_refilling(tip, index)
      }
    }
}

// The tip is the same truck's first since it was filled.
pub spec fn Fleet.is_next_tip(self, tip: Size, filling: Filling) -> Bool {
  tip < @tips.size
    and @truck_of(filling) == @tips[tip].truck
    and filling.present.end <= @tips[tip].span.start
    and every earlier in 0..tip {
      @tips[earlier].truck != @tips[tip].truck or @tips[earlier].span.start <= filling.present.start
    }
}

// What the truck takes on later is either in the same tip, or comes after it if it can be timed.
pub spec fn Fleet.ends_before_refilling(self, tip: Size, filling: Int) -> Bool {
  require tip < @tips.size and filling >= 0

  @tips[tip].visit is none or every later in filling + 1..@fillings.size {
    @truck_of(@fillings[later]) != @tips[tip].truck
      or @fillings[later].tip == tip
      or @tips[tip].span.end <= @fillings[later].present.start
  }
}

pub spec fn Visit.is_shown_by(self, rows: [TruckRow]) -> Bool {
  evidence.stayed_in(@zone, @truck, @stay, rows)
    and (not @has_arrival or evidence.arrived_in(@zone, @truck, @stay.start, rows))
    and (not @has_leave or evidence.left(@zone, @truck, @stay.end, rows))
}

pub spec fn Fleet.has_arrivals_of(self, rows: [TruckRow]) -> Bool {
  every row in rows {
    row.event is not :arrive(_) or any visit in @visits {
      visit.truck == row.truck
        and row.is_arrival(visit.zone)
        and visit.stay.start <= row.time <= visit.stay.end
    }
  }
}

// Each rise is a row of its own, in which this truck's payload rose. The rows give the reading
// before the first one too.
pub spec fn Filling.is_shown_by(self, truck: Str, min_rise: Int, rows: [TruckRow]) -> Bool {
  0 < @rise_rows.size == @rises.size and every index, at in @rise_rows {
    at < rows.size
      and rows[at].truck == truck
      and rows[at].time == @rises[index]
      and evidence.is_rise(at, min_rise, rows)
      and if index == 0 {
        @reading_before == evidence.last_reading(at, truck, rows)
      } else {
        @rise_rows[index - 1] < at
      }
  }
}

pub spec fn Fleet.has_rises_in(self, rows: [TruckRow], min_rise: Int) -> Bool {
  every filling in @fillings {
    filling.visit < @visits.size
      and filling.is_shown_by(@visits[filling.visit].truck, min_rise, rows)
  }
}

pub spec fn Tip.is_shown_by(self, rows: [TruckRow]) -> Bool {
  (@has_start or @has_end)
    and (not @has_start or evidence.began_tipping(@truck, @span.start, rows))
    and (not @has_end or evidence.finished_tipping(@truck, @span.end, rows))
}

pub spec fn Fleet.counts_tips_of(self, rows: [TruckRow]) -> Bool {
  @tips.count(tip => tip.has_start) == rows.count(row => row.event is :tip_start(_))
    and @tips.count(tip => tip.has_end) == rows.count(row => row.event is :tip_end(_))
}

pub fn replay(
  rows: [TruckRow],
  buckets: [Bucket],
  min_rise: Kilograms,
  max_lag: Duration,
) -> Fleet {
  proved require logs.is_by_truck_and_time(rows)
  claim result.is_orderly()

  // The truck's own rows show each of its stays, and no arrival is left out.
  claim every visit in result.visits { visit.is_shown_by(rows) }
  claim result.has_arrivals_of(rows)

  // They show each of its rises and tips too, and there are as many starts and ends as were logged.
  claim result.has_rises_in(rows, min_rise)
  claim every tip in result.tips { tip.is_shown_by(rows) }
  claim result.counts_tips_of(rows)

  var fleet = Fleet {}
  if rows.is_empty() { return fleet }

  dug = Digging(buckets, max_lag)
  var truck = Truck(rows, 0, min_rise)
  for at, row in rows {
    invariant truck.fits(fleet, truck.last_heard) and truck.agrees_with(fleet, at)
    invariant identical(truck.log, rows) and truck.rows_read == at and truck.min_rise == min_rise
    invariant truck.name == rows[max(at - 1, 0)].truck
      and truck.last_heard == rows[max(at - 1, 0)].time

    // This is what each new filling takes as the reading before it.
    invariant truck.last_reading == evidence.last_reading(at, truck.name, rows)

    if row.truck != truck.name { truck = Truck(rows, at, min_rise) }
    truck.apply(row, truck.late_for(rows[at..], fleet, dug), edit fleet)
  }

  fleet
}

// A little soil sticks in the body after a tip.
pub fn is_nearly_empty(payload: Kilograms, full: Kilograms) -> Bool { payload * 10 <= full }

// What's known of a truck, partway through its log. Its indexes are into the Fleet's lists.
type Truck {
  name: Text,
  min_rise: Kilograms,
  log: ProofOnly<List<TruckRow>>,  // every truck's rows
  rows_read: ProofOnly<Size>,
  last_heard: Moment,
  free_since: Moment,  // when it tipped, lost what it had taken on, or came to where it was weighed
  visit: Size? = none,
  tips_before_visit: Size = 0,
  filling: Size? = none,  // which stays open after its visit, until a reading counts for another
  unfinished_tip: Size? = none,
  one_time_tip: (Size?, Moment)? = none,  // the visit and the time of the latest
  aboard: List<Size> = [],                // the fillings that the next tip would deliver
  peak: Kilograms = 0,                    // the highest reading since it was last empty
  heaviest: Kilograms = 0,                // the highest reading so far
  last_reading: Kilograms = 0,            // or zero, if a tip's row came after it
  empty_since: Moment?,
  steady_since: Moment,
  has_risen: Bool = false,  // since it last got rid of a load
}

fn Truck.new(rows: [TruckRow], first_row: Size, min_rise: Kilograms) -> Truck {
  first = rows[first_row]
  Truck {
    name: first.truck,
    min_rise,
    log: proof_only(rows),
    rows_read: proof_only(first_row),
    last_heard: first.time,
    free_since: first.time,
    empty_since: first.time,
    steady_since: first.time,
  }
}

// If the first of `rows` is a reading that counts for the visit that the truck has just left,
// returns that visit.
fn Truck.late_for(self, rows: [TruckRow], fleet: Fleet, dug: Digging) -> Size? {
  proved require rows.size > 0 and @fits(fleet, @last_heard)
  claim if result is some(visit) { @can_be_late_for(visit, rows[0].time, fleet) }

  if rows[0].event is not :payload(_) { return none }
  now = rows[0].time
  index = try @visit_just_left(fleet)
  left = fleet.visits[index]

  // It has tipped since, or been weighed in its new stay, or its body is still raised.
  if @free_since >= left.stay.end { return none }
  if fleet.tips.last() is some(tip)
      and tip.visit == index
      and not tip.has_end
      and now - tip.span.start <= longest_tip {
    return none
  }

  bucket = try dug.first_near(now, left.zone, max(left.stay.start, @free_since))
  if bucket > left.stay.end { return none }

  if @open_visit(fleet) is some(open)
      and dug.first_near(now, fleet.visits[open].zone, fleet.visits[open].stay.start) is some(rival)
      and is_still_in(fleet.visits[open].zone, rival, rows) {
    return none
  }

  index
}

// A truck leaves by a `leave` row or by entering another zone, and not by arriving in the same one.
fn Truck.visit_just_left(self, fleet: Fleet) -> Size? {
  open = @open_visit(fleet) else return @visit
  previous = try fleet.visits.get(open - 1)
  has_left = previous.has_leave or previous.zone != fleet.visits[open].zone
  if has_left and previous.truck == @name { open - 1 } else { none }
}

// Returns true if a truck that's in the zone at the first of `rows` hasn't left it before `time`.
fn is_still_in(zone: Str, time: Moment, rows: [TruckRow]) -> Bool {
  var out_since: Moment? = none
  for row in rows {
    if row.truck != rows[0].truck or row.time - (out_since else row.time) > edge_flicker { break }
    if row.event is :arrive(entered) and entered == zone { out_since = none }
    if out_since is none and row.time >= time { return true }
    if row.event is :arrive(entered) and entered != zone { break }
    if row.event is :leave(left) and left == zone { out_since = out_since else row.time }
  }

  false
}

fn Truck.apply(edit self, row: TruckRow, late_for: Size?, edit fleet: Fleet) {
  proved require @is_next(row.event, row.time) and @last_heard <= row.time
  proved require if late_for is some(visit) { @can_be_late_for(visit, row.time, fleet) }
  proved require @fits(fleet, @last_heard) and @agrees_with(fleet, @rows_read)
  proved require @last_reading == evidence.last_reading(@rows_read, @name, @log)
  claim @last_reading == evidence.last_reading(@rows_read, @name, @log)
  claim @last_heard == row.time and @rows_read == old @rows_read + 1
  claim @fits(fleet, row.time) and @agrees_with(fleet, @rows_read)

  now = row.time
  @stay_until(now, edit fleet)
  if @unfinished_tip is some(tip) and now - fleet.tips[tip].span.start > longest_tip {
    @unfinished_tip = none
  }

  prove @is_ready_for(row.event, now, fleet)
  match row.event {
    :arrive(zone) => @arrive(zone, now, edit fleet)
    :leave(zone) => @leave(zone, now, edit fleet)
    :payload(reading) => @weigh(reading, now, late_for, edit fleet)
    :tip_start(zone) => @start_tip(zone, now, edit fleet)
    :tip_end(zone) => @end_tip(zone, now, edit fleet)
  }

  @last_reading = match row.event {
    :payload(reading) => reading
    :tip_start(_) | :tip_end(_) => 0
    :arrive(_) | :leave(_) => @last_reading
  }

  @heaviest = max(@heaviest, @peak)
  @empty_since = if is_nearly_empty(@peak, @heaviest) { @empty_since else now } else { none }

  // The soil that a late reading shows was aboard when the truck came to its new zone.
  if late_for is not none and @open_visit(fleet) is some(visit) {
    fleet.visits[visit].empty_since = @empty_since
  }

  @last_heard = now
  @rows_read = proof_only(@rows_read + 1)
}

// Returns the visit that the truck hasn't yet left.
fn Truck.open_visit(self, fleet: Fleet) -> Size? {
  visit = try @visit
  if fleet.visits[visit].has_leave { none } else { visit }
}

fn Truck.stay_until(self, now: Moment, edit fleet: Fleet) {
  visit = @open_visit(fleet) else return
  fleet.visits[visit].stay.end = now
  if @filling is some(filling) and fleet.fillings[filling].visit == visit {
    fleet.fillings[filling].present.end = now
  }
}

fn Truck.arrive(edit self, zone: Str, now: Moment, edit fleet: Fleet) {
  proved require @is_ready_for(:arrive(zone), now, fleet)
  claim @fits(fleet, now)
  claim @agrees_with(fleet, @rows_read + 1)

  if @visit is some(visit) and @is_flicker(fleet.visits[visit], zone, now) {
    fleet.visits[visit].has_leave = false
    @stay_until(now, edit fleet)
  } else {
    @add_visit(zone, now, has_arrival: true, edit fleet)
  }
}

// Once a truck has left, its later rows don't show that it's still nearby.
fn Truck.is_flicker(self, visit: Visit, zone: Str, now: Moment) -> Bool {
  last_there = if visit.has_leave { visit.stay.end } else { @last_heard }
  visit.zone == zone and now - last_there <= edge_flicker
}

fn Truck.leave(edit self, zone: Str, now: Moment, edit fleet: Fleet) {
  proved require @is_ready_for(:leave(zone), now, fleet)
  claim @fits(fleet, now)
  claim @agrees_with(fleet, @rows_read + 1)

  if @open_visit(fleet) is some(visit) {
    if fleet.visits[visit].zone == zone {
      fleet.visits[visit].has_leave = true
      return
    }

    if @is_late_leave(zone, visit, now, fleet) {
      fleet.visits[visit - 1].has_leave = true
      return
    }
  }

  // The arrival was lost. The visit is kept, since the truck may have queued there.
  @add_visit(zone, now, has_arrival: false, edit fleet)
}

// Where two zones touch, a truck can arrive in the second just before it leaves the first. Where
// they overlap, it can queue in both for any time.
fn Truck.is_late_leave(self, zone: Str, visit: Size, now: Moment, fleet: Fleet) -> Bool {
  previous = fleet.visits.get(visit - 1) else return false
  if previous.truck != @name or previous.zone != zone { return false }
  if now - fleet.visits[visit].stay.start <= edge_flicker { return true }

  has_worked = fleet.fillings.last()?.visit == visit
    or fleet.tips[@tips_before_visit..].any(tip => tip.visit == visit)
  not previous.has_leave and not has_worked
}

fn Truck.add_visit(edit self, zone: Str, now: Moment, has_arrival: Bool, edit fleet: Fleet) {
  // A load that's gone from the scale with no tip mustn't be credited to a later one.
  if not @has_risen { @aboard.clear() }
  @unfinished_tip = none
  @visit = fleet.visits.size
  @tips_before_visit = fleet.tips.size
  fleet.visits.push(Visit {
    truck: @name,
    zone,
    stay: Span.at(now),
    empty_since: @empty_since,
    steady_since: @steady_since,
    has_arrival,
    has_leave: not has_arrival,
  })
}

fn Truck.weigh(edit self, reading: Kilograms, now: Moment, late_for: Size?, edit fleet: Fleet) {
  proved require @is_ready_for(:payload(reading), now, fleet)
  proved require if late_for is some(visit) { @can_be_late_for(visit, now, fleet) }
  claim @fits(fleet, now)
  claim @agrees_with(fleet, @rows_read + 1)

  // A raised body gives no true weight.
  if @unfinished_tip is some(tip) and fleet.tips[tip].visit == @open_visit(fleet) { return }

  if (late_for else @visit) is some(visit) {
    @free_since = max(@free_since, fleet.visits[visit].stay.start)
    if @filling is some(open) and fleet.fillings[open].visit != visit { @filling = none }
  }

  if (reading - @peak).abs() * 4 >= @peak { @steady_since = now }
  if reading - @peak >= @min_rise {
    @add_rise(now, late_for else @open_visit(fleet), edit fleet)
    @peak = reading
  } else if @peak - reading >= @min_rise and reading < @peak / 2 {
    // An empty scale drifts, so unless the truck was filled here, its wait goes on.
    @become_empty(if @filling is none { @free_since } else { now })
    @peak = max(reading, 0)
  }

  if @filling is some(filling) { fleet.fillings[filling].payload = reading }
}

// With no filling open, a rise starts one only if it counts for a visit.
fn Truck.add_rise(edit self, now: Moment, counts_for: Size?, edit fleet: Fleet) {
  if not @has_risen { @aboard.clear() }
  @has_risen = true

  if @filling is some(filling) {
    edit open = fleet.fillings[filling]
    open.rises.push(now)
    open.rise_rows = proof_only(open.rise_rows + [@rows_read])
  } else if counts_for is some(visit) {
    @filling = fleet.fillings.size
    @aboard.push(fleet.fillings.size)
    emptying_until = match @one_time_tip {
      some((tip_visit, tipped)) if tip_visit == visit => some(tipped + emptying_time)
      else => none
    }

    fleet.fillings.push(Filling {
      visit,
      zone: fleet.visits[visit].zone,
      present: Span { start: @free_since, end: fleet.visits[visit].stay.end },
      rises: [now],
      rise_rows: proof_only([@rows_read]),
      reading_before: @last_reading,
      payload_before: @peak,
      payload: @peak,
      emptying_until,
    })
  }
}

// `aboard` is kept, since a scale can drop to zero just before the tip is logged.
fn Truck.become_empty(edit self, free_since: Moment) {
  @has_risen = false
  @peak = 0
  @filling = none
  @free_since = free_since
}

fn Truck.start_tip(edit self, zone: Text?, now: Moment, edit fleet: Fleet) {
  proved require @is_ready_for(:tip_start(zone), now, fleet)
  claim @fits(fleet, now)
  claim @agrees_with(fleet, @rows_read + 1)

  // A tip that has one time may have its two rows in either order.
  if edit fleet.tips.last() is some(last)
      and last.truck == @name
      and not last.has_start
      and last.span.start == now {
    last.has_start = true
    last.name_zone(zone, fleet.visits)
    @one_time_tip = (@visit, now)

    // A reading that came between the two rows is after the tip too.
    if @filling is some(open) { fleet.fillings[open].emptying_until = now + emptying_time }
    @become_empty(now)
    return
  }

  @unfinished_tip = @add_tip(zone, now, has_start: true, edit fleet)
  proof tips_in_order(old self, old fleet, fleet, now)
}

fn Truck.end_tip(edit self, zone: Text?, now: Moment, edit fleet: Fleet) {
  proved require @is_ready_for(:tip_end(zone), now, fleet)
  claim @fits(fleet, now)
  claim @agrees_with(fleet, @rows_read + 1)

  tip = @unfinished_tip.take() else @add_tip(zone, now, has_start: false, edit fleet)
  fleet.tips[tip].span.end = now
  fleet.tips[tip].has_end = true
  fleet.tips[tip].name_zone(zone, fleet.visits)
  if fleet.tips[tip].has_one_time() { @one_time_tip = (@visit, now) }
  @become_empty(now)
  proof {
    if old @unfinished_tip is none { tips_in_order(old self, old fleet, fleet, now) }
  }
}

fn Truck.add_tip(
  edit self,
  named_zone: Text?,
  now: Moment,
  has_start: Bool,
  edit fleet: Fleet,
) -> Size {
  tip = fleet.tips.size
  fleet.tips.push(Tip {
    truck: @name,
    visit: @open_visit(fleet),
    named_zone: none,
    span: Span.at(now),
    has_start,
    has_end: false,
  })

  fleet.tips[tip].name_zone(named_zone, fleet.visits)

  deliver(@aboard, tip, edit fleet.fillings)
  @aboard.clear()
  @become_empty(now)
  tip
}

// The first of a tip's rows to name a zone says where it was.
fn Tip.name_zone(edit self, named: Text?, visits: [Visit]) {
  if @named_zone is none and named is some(zone) {
    @named_zone = zone
    if @visit is some(visit) and visits[visit].zone != zone { @visit = none }
  }
}

fn deliver(aboard: [Size], tip: Size, edit fillings: [Filling]) {
  claim every index, filling in fillings {
    identical(
      filling,
      if aboard.has(index) {
        Filling { ..(old fillings)[index], tip }
      } else {
        (old fillings)[index]
      },
    )
  }

  for index in aboard { fillings[index].tip = tip }
}
