// Replays each truck's log, to find where it was, when it was filled and when it tipped. The
// excavators' buckets only decide which stay a late reading counts for.
part proofs/replay

import ./digging { Digging }
import ./evidence
import ./history { Filling, History, Tip, Visit, edge_flicker, is_nearly_empty, longest_tip }
import ./logs { Bucket, Event, Kilograms, TruckRow }
import ./span { Span }

// After a tip with one time, the scale may still show that load for this long.
const emptying_time = 1m

pub fn run(rows: [TruckRow], buckets: [Bucket], min_rise: Kilograms, max_lag: Duration) -> History {
  proved require logs.is_by_truck_and_time(rows)
  claim result.is_orderly()

  // The truck's own rows show each of its stays, and no arrival is left out.
  claim every visit in result.visits { visit.is_shown_by(rows) }
  claim result.has_arrivals_of(rows)

  // They show each of its rises and tips too, and there are as many starts and ends as were logged.
  claim result.has_rises_in(rows, min_rise)
  claim every tip in result.tips { tip.is_shown_by(rows) }
  claim result.counts_tips_of(rows)

  var history = History {}
  if rows.is_empty() { return history }

  dug = Digging(buckets, max_lag)
  var truck = Truck(rows, 0, min_rise)
  for at, row in rows {
    invariant truck.fits(history, truck.last_heard) and truck.agrees_with(history, at)
    invariant identical(truck.log, rows) and truck.rows_read == at and truck.min_rise == min_rise
    invariant truck.name == rows[max(at - 1, 0)].truck
      and truck.last_heard == rows[max(at - 1, 0)].time

    // This is what each new filling takes as the reading before it.
    invariant truck.last_reading == evidence.last_reading(at, truck.name, rows)

    if row.truck != truck.name { truck = Truck(rows, at, min_rise) }
    truck.apply(row, truck.late_for(rows[at..], history, dug), edit history)
  }

  history
}

// What's known of a truck, partway through its log. Its indexes are into the History's lists.
type Truck {
  name: Text,
  min_rise: Kilograms,
  log: ProofOnly<List<TruckRow>>,  // every truck's rows
  rows_read: ProofOnly<Size>,
  last_heard: Moment,
  free_since: Moment,  // when it tipped, lost what it had taken on, or came to where it was weighed
  visit: Size? = none,
  tips_before_visit: Size = 0,
  filling: Size? = none,  // which stays open after its visit, until a reading counts for another
  unfinished_tip: Size? = none,
  one_time_tip: (Size?, Moment)? = none,  // the visit and the time of the latest
  aboard: List<Size> = [],                // the fillings that the next tip would deliver
  peak: Kilograms = 0,                    // the highest reading since it was last empty
  heaviest: Kilograms = 0,                // the highest reading so far
  last_reading: Kilograms = 0,            // or zero, if a tip's row came after it
  empty_since: Moment?,
  steady_since: Moment,
  has_risen: Bool = false,  // since it last got rid of a load
}

fn Truck.new(rows: [TruckRow], first_row: Size, min_rise: Kilograms) -> Truck {
  first = rows[first_row]
  Truck {
    name: first.truck,
    min_rise,
    log: proof_only(rows),
    rows_read: proof_only(first_row),
    last_heard: first.time,
    free_since: first.time,
    empty_since: first.time,
    steady_since: first.time,
  }
}

// If the first of `rows` is a reading that counts for the visit that the truck has just left,
// returns that visit.
fn Truck.late_for(self, rows: [TruckRow], history: History, dug: Digging) -> Size? {
  proved require rows.size > 0 and @fits(history, @last_heard)
  claim if result is some(visit) { @can_be_late_for(visit, rows[0].time, history) }

  if rows[0].event is not :payload(_) { return none }
  now = rows[0].time
  index = try @visit_just_left(history)
  left = history.visits[index]

  // It has tipped since, or been weighed in its new stay, or its body is still raised.
  if @free_since >= left.stay.end { return none }
  if history.tips.last() is some(tip)
      and tip.visit == index
      and not tip.has_end
      and now - tip.span.start <= longest_tip {
    return none
  }

  bucket = try dug.first_near(now, left.zone, max(left.stay.start, @free_since))
  if bucket > left.stay.end { return none }

  if @open_visit(history) is some(open)
      and dug.first_near(now, history.visits[open].zone, history.visits[open].stay.start)
        is some(rival)
      and is_still_in(history.visits[open].zone, rival, rows) {
    return none
  }

  index
}

// A truck leaves by a `leave` row or by entering another zone, and not by arriving in the same one.
fn Truck.visit_just_left(self, history: History) -> Size? {
  open = @open_visit(history) else return @visit
  previous = try history.visits.get(open - 1)
  has_left = previous.has_leave or previous.zone != history.visits[open].zone
  if has_left and previous.truck == @name { open - 1 } else { none }
}

// Returns true if a truck that's in the zone at the first of `rows` hasn't left it before `time`.
fn is_still_in(zone: Str, time: Moment, rows: [TruckRow]) -> Bool {
  var out_since: Moment? = none
  for row in rows {
    if row.truck != rows[0].truck or row.time - (out_since else row.time) > edge_flicker { break }
    if row.event is :arrive(entered) and entered == zone { out_since = none }
    if out_since is none and row.time >= time { return true }
    if row.event is :arrive(entered) and entered != zone { break }
    if row.event is :leave(left) and left == zone { out_since = out_since else row.time }
  }

  false
}

fn Truck.apply(edit self, row: TruckRow, late_for: Size?, edit history: History) {
  proved require @is_next(row.event, row.time) and @last_heard <= row.time
  proved require if late_for is some(visit) { @can_be_late_for(visit, row.time, history) }
  proved require @fits(history, @last_heard) and @agrees_with(history, @rows_read)
  proved require @last_reading == evidence.last_reading(@rows_read, @name, @log)
  claim @last_reading == evidence.last_reading(@rows_read, @name, @log)
  claim @last_heard == row.time and @rows_read == old @rows_read + 1
  claim @fits(history, row.time) and @agrees_with(history, @rows_read)

  now = row.time
  @stay_until(now, edit history)
  if @unfinished_tip is some(tip) and now - history.tips[tip].span.start > longest_tip {
    @unfinished_tip = none
  }

  prove @is_ready_for(row.event, now, history)
  match row.event {
    :arrive(zone) => @arrive(zone, now, edit history)
    :leave(zone) => @leave(zone, now, edit history)
    :payload(reading) => @weigh(reading, now, late_for, edit history)
    :tip_start(zone) => @start_tip(zone, now, edit history)
    :tip_end(zone) => @end_tip(zone, now, edit history)
  }

  @last_reading = match row.event {
    :payload(reading) => reading
    :tip_start(_) | :tip_end(_) => 0
    :arrive(_) | :leave(_) => @last_reading
  }

  @heaviest = max(@heaviest, @peak)
  @empty_since = if is_nearly_empty(@peak, @heaviest) { @empty_since else now } else { none }

  // The soil that a late reading shows was aboard when the truck came to its new zone.
  if late_for is not none and @open_visit(history) is some(visit) {
    history.visits[visit].empty_since = @empty_since
  }

  @last_heard = now
  @rows_read = proof_only(@rows_read + 1)
}

// Returns the visit that the truck hasn't yet left.
fn Truck.open_visit(self, history: History) -> Size? {
  visit = try @visit
  if history.visits[visit].has_leave { none } else { visit }
}

fn Truck.stay_until(self, now: Moment, edit history: History) {
  visit = @open_visit(history) else return
  history.visits[visit].stay.end = now
  if @filling is some(filling) and history.fillings[filling].visit == visit {
    history.fillings[filling].present.end = now
  }
}

fn Truck.arrive(edit self, zone: Str, now: Moment, edit history: History) {
  proved require @is_ready_for(:arrive(zone), now, history)
  claim @fits(history, now)
  claim @agrees_with(history, @rows_read + 1)

  if @visit is some(visit) and @is_flicker(history.visits[visit], zone, now) {
    history.visits[visit].has_leave = false
    @stay_until(now, edit history)
  } else {
    @add_visit(zone, now, has_arrival: true, edit history)
  }
}

// Once a truck has left, its later rows don't show that it's still nearby.
fn Truck.is_flicker(self, visit: Visit, zone: Str, now: Moment) -> Bool {
  last_there = if visit.has_leave { visit.stay.end } else { @last_heard }
  visit.zone == zone and now - last_there <= edge_flicker
}

fn Truck.leave(edit self, zone: Str, now: Moment, edit history: History) {
  proved require @is_ready_for(:leave(zone), now, history)
  claim @fits(history, now)
  claim @agrees_with(history, @rows_read + 1)

  if @open_visit(history) is some(visit) {
    if history.visits[visit].zone == zone {
      history.visits[visit].has_leave = true
      return
    }

    if @is_late_leave(zone, visit, now, history) {
      history.visits[visit - 1].has_leave = true
      return
    }
  }

  // The arrival was lost. The visit is kept, since the truck may have queued there.
  @add_visit(zone, now, has_arrival: false, edit history)
}

// Where two zones touch, a truck can arrive in the second just before it leaves the first. Where
// they overlap, it can queue in both for any time.
fn Truck.is_late_leave(self, zone: Str, visit: Size, now: Moment, history: History) -> Bool {
  previous = history.visits.get(visit - 1) else return false
  if previous.truck != @name or previous.zone != zone { return false }
  if now - history.visits[visit].stay.start <= edge_flicker { return true }

  has_worked = history.fillings.last()?.visit == visit
    or history.tips[@tips_before_visit..].any(tip => tip.visit == visit)
  not previous.has_leave and not has_worked
}

fn Truck.add_visit(edit self, zone: Str, now: Moment, has_arrival: Bool, edit history: History) {
  // A load that's gone from the scale with no tip mustn't be credited to a later one.
  if not @has_risen { @aboard.clear() }
  @unfinished_tip = none
  @visit = history.visits.size
  @tips_before_visit = history.tips.size
  history.visits.push(Visit {
    truck: @name,
    zone,
    stay: Span.at(now),
    empty_since: @empty_since,
    steady_since: @steady_since,
    has_arrival,
    has_leave: not has_arrival,
  })
}

fn Truck.weigh(edit self, reading: Kilograms, now: Moment, late_for: Size?, edit history: History) {
  proved require @is_ready_for(:payload(reading), now, history)
  proved require if late_for is some(visit) { @can_be_late_for(visit, now, history) }
  claim @fits(history, now)
  claim @agrees_with(history, @rows_read + 1)

  // A raised body gives no true weight.
  if @unfinished_tip is some(tip) and history.tips[tip].visit == @open_visit(history) { return }

  if (late_for else @visit) is some(visit) {
    @free_since = max(@free_since, history.visits[visit].stay.start)
    if @filling is some(open) and history.fillings[open].visit != visit { @filling = none }
  }

  if (reading - @peak).abs() * 4 >= @peak { @steady_since = now }
  if reading - @peak >= @min_rise {
    @add_rise(now, late_for else @open_visit(history), edit history)
    @peak = reading
  } else if @peak - reading >= @min_rise and reading < @peak / 2 {
    // An empty scale drifts, so unless the truck was filled here, its wait goes on.
    @become_empty(if @filling is none { @free_since } else { now })
    @peak = max(reading, 0)
  }

  if @filling is some(filling) { history.fillings[filling].payload = reading }
}

// With no filling open, a rise starts one only if it counts for a visit.
fn Truck.add_rise(edit self, now: Moment, counts_for: Size?, edit history: History) {
  if not @has_risen { @aboard.clear() }
  @has_risen = true

  if @filling is some(filling) {
    edit open = history.fillings[filling]
    open.rises.push(now)
    open.rise_rows = proof_only(open.rise_rows + [@rows_read])
  } else if counts_for is some(visit) {
    @filling = history.fillings.size
    @aboard.push(history.fillings.size)
    emptying_until = match @one_time_tip {
      some((tip_visit, tipped)) if tip_visit == visit => some(tipped + emptying_time)
      else => none
    }

    history.fillings.push(Filling {
      visit,
      zone: history.visits[visit].zone,
      present: Span { start: @free_since, end: history.visits[visit].stay.end },
      rises: [now],
      rise_rows: proof_only([@rows_read]),
      reading_before: @last_reading,
      payload_before: @peak,
      payload: @peak,
      emptying_until,
    })
  }
}

// `aboard` is kept, since a scale can drop to zero just before the tip is logged.
fn Truck.become_empty(edit self, free_since: Moment) {
  @has_risen = false
  @peak = 0
  @filling = none
  @free_since = free_since
}

fn Truck.start_tip(edit self, zone: Text?, now: Moment, edit history: History) {
  proved require @is_ready_for(:tip_start(zone), now, history)
  claim @fits(history, now)
  claim @agrees_with(history, @rows_read + 1)

  // A tip that has one time may have its two rows in either order.
  if edit history.tips.last() is some(last)
      and last.truck == @name
      and not last.has_start
      and last.span.start == now {
    last.has_start = true
    last.name_zone(zone, history.visits)
    @one_time_tip = (@visit, now)

    // A reading that came between the two rows is after the tip too.
    if @filling is some(open) { history.fillings[open].emptying_until = now + emptying_time }
    @become_empty(now)
    return
  }

  @unfinished_tip = @add_tip(zone, now, has_start: true, edit history)
  proof tips_in_order(old self, old history, history, now)
}

fn Truck.end_tip(edit self, zone: Text?, now: Moment, edit history: History) {
  proved require @is_ready_for(:tip_end(zone), now, history)
  claim @fits(history, now)
  claim @agrees_with(history, @rows_read + 1)

  tip = @unfinished_tip.take() else @add_tip(zone, now, has_start: false, edit history)
  history.tips[tip].span.end = now
  history.tips[tip].has_end = true
  history.tips[tip].name_zone(zone, history.visits)
  if history.tips[tip].has_one_time() { @one_time_tip = (@visit, now) }
  @become_empty(now)
  proof {
    if old @unfinished_tip is none { tips_in_order(old self, old history, history, now) }
  }
}

fn Truck.add_tip(
  edit self,
  named_zone: Text?,
  now: Moment,
  has_start: Bool,
  edit history: History,
) -> Size {
  tip = history.tips.size
  history.tips.push(Tip {
    truck: @name,
    visit: @open_visit(history),
    named_zone: none,
    span: Span.at(now),
    has_start,
    has_end: false,
  })

  history.tips[tip].name_zone(named_zone, history.visits)

  deliver(@aboard, tip, edit history.fillings)
  @aboard.clear()
  @become_empty(now)
  tip
}

fn deliver(aboard: [Size], tip: Size, edit fillings: [Filling]) {
  claim every index, filling in fillings {
    identical(
      filling,
      if aboard.has(index) {
        Filling { ..(old fillings)[index], tip }
      } else {
        (old fillings)[index]
      },
    )
  }

  for index in aboard { fillings[index].tip = tip }
}
