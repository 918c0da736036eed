// A truck can drive off before the reading for its last bucket comes. That reading then counts for
// the visit that it has just left.
part of replay

// If the first of `rows` is a reading that counts for the visit that the truck has just left,
// returns that visit.
fn Truck.late_for(self, rows: [TruckRow], history: History, dug: Digging) -> Size? {
  proved require rows.size > 0 and @fits(history, @last_heard)
  claim if result is some(visit) { @can_be_late_for(visit, rows[0].time, history) }

  if rows[0].event is not :payload(_) { return none }
  now = rows[0].time
  index = try @visit_just_left(history)
  left = history.visits[index]

  // It has tipped since, or been weighed in its new stay, or its body is still raised.
  if @cargo.free_since >= left.stay.end { return none }
  if history.tips.last() is some(tip)
      and tip.visit == index
      and not tip.has_end
      and now - tip.span.start <= longest_tip {
    return none
  }

  bucket = try dug.first_near(now, left.zone, max(left.stay.start, @cargo.free_since))
  if bucket > left.stay.end { return none }

  if @open_visit(history) is some(open)
      and dug.first_near(now, history.visits[open].zone, history.visits[open].stay.start)
        is some(rival)
      and is_still_in(history.visits[open].zone, rival, rows) {
    return none
  }

  index
}

// A truck leaves by a `leave` row or by entering another zone, and not by arriving in the same one.
fn Truck.visit_just_left(self, history: History) -> Size? {
  open = @open_visit(history) else return @stays.latest
  previous = try history.visits.get(open - 1)
  has_left = previous.has_leave or previous.zone != history.visits[open].zone
  if has_left and previous.truck == @name { open - 1 } else { none }
}

// Returns true if a truck that's in the zone at the first of `rows` hasn't left it before `time`.
fn is_still_in(zone: Str, time: Moment, rows: [TruckRow]) -> Bool {
  var out_since: Moment? = none
  for row in rows {
    if row.truck != rows[0].truck or row.time - (out_since else row.time) > edge_flicker { break }
    if row.event is :arrive(entered) and entered == zone { out_since = none }
    if out_since is none and row.time >= time { return true }
    if row.event is :arrive(entered) and entered != zone { break }
    if row.event is :leave(left) and left == zone { out_since = out_since else row.time }
  }

  false
}
