// Makes a truck's fillings from its payload readings.
part of replay

data Cargo {
  filling: Size? = none,  // which stays open after its visit, until a reading counts for another
  aboard: List<Size> = [],  // the fillings that the next tip would deliver
  free_since: Moment,  // when it tipped, lost what it had taken on, or came to where it was weighed
}

// A reading that counts for this visit can't add to another's filling.
fn Cargo.turn_to(edit self, visit: Size, history: History) {
  @free_since = max(@free_since, history.visits[visit].stay.start)
  if @filling is some(open) and history.fillings[open].visit != visit { @filling = none }
}

// `aboard` is kept, since a scale can drop to zero just before the tip is logged.
fn Cargo.end_filling(edit self, now: Moment) {
  @filling = none
  @free_since = now
}

fn Truck.weigh(
  edit self,
  reading: Kilograms,
  now: Moment,
  later_rows: [TruckRow],
  dug: Digging,
  edit history: History,
) {
  proved require @is_ready_for(:payload(reading), now, history)
  claim @fits(history, now)
  claim @agrees_with(history, @rows_read + 1)

  // A raised body gives no true weight.
  if @body.unfinished_tip is some(tip) and history.tips[tip].visit == @open_visit(history) {
    @scale.record_while_tipping(reading)
    return
  }

  if @late_for(now, later_rows, dug, history) is some(left) {
    @weigh_late(reading, now, left, edit history)
  } else {
    // On the road, a reading can add to the last visit's filling, but can't start one.
    if @stays.latest is some(visit) { @cargo.turn_to(visit, history) }
    @add_reading(reading, now, @open_visit(history), edit history)
  }
}

fn Truck.add_reading(
  edit self,
  reading: Kilograms,
  now: Moment,
  counts_for: Size?,
  edit history: History,
) {
  match @scale.change_to(reading) {
    :rise => @add_rise(now, counts_for, edit history)
    // An empty scale drifts, so unless the truck was filled here, its wait goes on.
    :emptied => if @cargo.filling is not none { @cargo.end_filling(now) }
    :noise => {}
  }

  // This comes second, since a new filling takes the level that it rose from.
  @scale.record(reading, now)
  if @cargo.filling is some(filling) { history.fillings[filling].payload = reading }
}

// With no filling open, a rise starts one only if it counts for a visit.
fn Truck.add_rise(edit self, now: Moment, counts_for: Size?, edit history: History) {
  if not @scale.has_risen { @cargo.aboard.clear() }

  if @cargo.filling is some(filling) {
    edit open = history.fillings[filling]
    open.rises.push(now)
    open.rise_rows = proof_only(open.rise_rows + [@rows_read])
  } else if counts_for is some(visit) {
    @cargo.filling = history.fillings.size
    @cargo.aboard.push(history.fillings.size)
    history.fillings.push(Filling {
      visit,
      zone: history.visits[visit].zone,
      present: Span { start: @cargo.free_since, end: history.visits[visit].stay.end },
      rises: [now],
      rise_rows: proof_only([@rows_read]),
      reading_before: @scale.last_reading,
      payload_before: @scale.peak,
      payload: @scale.peak,
    })

    if @has_emptied_in(visit) { @mark_as_emptying(edit history) }
  }
}
