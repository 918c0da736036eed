// A truck can drive off before the reading for its last bucket comes. That reading then counts for
// the visit that it has just left.
part of replay

// If a reading at `now` counts for the visit that the truck has just left, returns that visit.
fn Truck.late_for(
  self,
  now: Moment,
  later_rows: [TruckRow],
  dug: Digging,
  history: History,
) -> Size? {
  proved require @fits(history, now)
  claim if result is some(visit) { @can_be_late_for(visit, now, history) }

  index = try @visit_just_left(history)
  left = history.visits[index]

  // It has tipped since, or been weighed in its new stay, or its body is still raised.
  if @cargo.free_since >= left.stay.end { return none }
  if history.tips.last() is some(tip)
      and tip.visit == index
      and not tip.has_end
      and now - tip.span.start <= longest_tip {
    return none
  }

  bucket = try dug.first_near(now, left.zone, max(left.stay.start, @cargo.free_since))
  if bucket > left.stay.end { return none }

  // A bucket in the new stay has the better claim to the reading.
  if @open_visit(history) is some(open)
      and dug.first_near(now, history.visits[open].zone, history.visits[open].stay.start)
        is some(rival)
      and (rival <= now or @is_still_in(history.visits[open].zone, rival, later_rows)) {
    return none
  }

  index
}

fn Truck.weigh_late(edit self, reading: Kilograms, now: Moment, left: Size, edit history: History) {
  @cargo.turn_to(left, history)
  @add_reading(reading, now, left, edit history)

  // The soil that it shows was aboard when the truck came to its new zone.
  if @open_visit(history) is some(open) { history.visits[open].empty_since = @scale.empty_since }
}

// A truck leaves by a `leave` row or by entering another zone, and not by arriving in the same one.
fn Truck.visit_just_left(self, history: History) -> Size? {
  open = @open_visit(history) else return @stays.latest
  previous = try history.visits.get(open - 1)
  has_left = previous.has_leave or previous.zone != history.visits[open].zone
  if has_left and previous.truck == @name { open - 1 } else { none }
}

// Returns true if the truck, which is in the zone now, hasn't left it before `time`. A reading can
// come before its bucket, so this reads ahead, to rows that the replay hasn't yet made visits of.
// As in `is_flicker`, entering another zone ends the stay. But here only a `leave` row starts the
// minute, so with none, a truck that arrives again is still there however long it was silent.
fn Truck.is_still_in(self, zone: Str, time: Moment, later_rows: [TruckRow]) -> Bool {
  var out_since: Moment? = none
  for row in later_rows {
    if row.truck != @name { break }
    if out_since is some(since) and not is_back_within_a_minute(since, row.time) { break }
    if row.event is :arrive(entered) and entered == zone { out_since = none }
    if out_since is none and row.time >= time { return true }
    if row.event is :arrive(entered) and entered != zone { break }
    if row.event is :leave(left) and left == zone { out_since = out_since else row.time }
  }

  false
}
