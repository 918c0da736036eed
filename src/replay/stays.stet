// Makes a truck's visits from its `arrive` and `leave` rows.
part of replay

data Stays {
  latest: Size? = none,   // the truck's latest visit, which it may have left
  tips_before: Size = 0,  // how many tips the history had when that began
}

// Returns the visit that the truck hasn't yet left.
fn Truck.open_visit(self, history: History) -> Size? {
  visit = try @stays.latest
  if history.visits[visit].has_leave { none } else { visit }
}

fn Truck.stay_until(self, now: Moment, edit history: History) {
  visit = @open_visit(history) else return
  history.visits[visit].stay.end = now
  if @cargo.filling is some(filling) and history.fillings[filling].visit == visit {
    history.fillings[filling].present.end = now
  }
}

fn Truck.arrive(edit self, zone: Str, now: Moment, edit history: History) {
  proved require @is_ready_for(:arrive(zone), now, history)
  claim @fits(history, now)
  claim @agrees_with(history, @rows_read + 1)

  if @stays.latest is some(visit) and @is_flicker(history.visits[visit], zone, now) {
    history.visits[visit].has_leave = false
    @stay_until(now, edit history)
  } else {
    @add_visit(zone, now, has_arrival: true, edit history)
  }
}

// Returns true if an arrival continues the latest visit, so no other zone can come between. With no
// `leave` row, the minute runs from the truck's last row of any kind. Once it has left, its later
// rows don't show that it's still nearby.
fn Truck.is_flicker(self, visit: Visit, zone: Str, now: Moment) -> Bool {
  last_there = if visit.has_leave { visit.stay.end } else { @last_heard }
  visit.zone == zone and is_back_within_a_minute(last_there, now)
}

fn Truck.leave(edit self, zone: Str, now: Moment, edit history: History) {
  proved require @is_ready_for(:leave(zone), now, history)
  claim @fits(history, now)
  claim @agrees_with(history, @rows_read + 1)

  if @open_visit(history) is some(visit) {
    if history.visits[visit].zone == zone {
      history.visits[visit].has_leave = true
      return
    }

    if @is_late_leave(zone, visit, now, history) {
      history.visits[visit - 1].has_leave = true
      return
    }
  }

  // The arrival was lost. The visit is kept, since the truck may have queued there.
  @add_visit(zone, now, has_arrival: false, edit history)
}

// Where two zones touch, a truck can arrive in the second just before it leaves the first. Where
// they overlap, it can queue in both for any time.
fn Truck.is_late_leave(self, zone: Str, visit: Size, now: Moment, history: History) -> Bool {
  previous = history.visits.get(visit - 1) else return false
  if previous.truck != @name or previous.zone != zone { return false }
  if now - history.visits[visit].stay.start <= edge_flicker { return true }

  has_worked = history.fillings.last()?.visit == visit
    or history.tips[@stays.tips_before..].any(tip => tip.visit == visit)
  not previous.has_leave and not has_worked
}

fn Truck.add_visit(edit self, zone: Str, now: Moment, has_arrival: Bool, edit history: History) {
  // A load that's gone from the scale with no tip mustn't be credited to a later one.
  if not @scale.has_risen { @cargo.aboard.clear() }
  @body.unfinished_tip = none
  @stays.latest = history.visits.size
  @stays.tips_before = history.tips.size
  history.visits.push(Visit {
    truck: @name,
    zone,
    stay: Span.at(now),
    empty_since: @scale.empty_since,
    steady_since: @scale.steady_since,
    has_arrival,
    has_leave: not has_arrival,
  })
}
