// Makes a truck's fillings from its payload readings.
part of replay

fn Truck.weigh(edit self, reading: Kilograms, now: Moment, late_for: Size?, edit history: History) {
  proved require @is_ready_for(:payload(reading), now, history)
  proved require if late_for is some(visit) { @can_be_late_for(visit, now, history) }
  claim @fits(history, now)
  claim @agrees_with(history, @rows_read + 1)

  // A raised body gives no true weight.
  if @unfinished_tip is some(tip) and history.tips[tip].visit == @open_visit(history) {
    @scale.record_while_tipping(reading)
    return
  }

  if (late_for else @visit) is some(visit) {
    @free_since = max(@free_since, history.visits[visit].stay.start)
    if @filling is some(open) and history.fillings[open].visit != visit { @filling = none }
  }

  match @scale.change_to(reading) {
    :rise => @add_rise(now, late_for else @open_visit(history), edit history)
    // An empty scale drifts, so unless the truck was filled here, its wait goes on.
    :emptied => if @filling is not none { @end_filling(now) }
    :noise => {}
  }

  @scale.record(reading, now)
  if @filling is some(filling) { history.fillings[filling].payload = reading }
}

// With no filling open, a rise starts one only if it counts for a visit.
fn Truck.add_rise(edit self, now: Moment, counts_for: Size?, edit history: History) {
  if not @scale.has_risen { @aboard.clear() }

  if @filling is some(filling) {
    edit open = history.fillings[filling]
    open.rises.push(now)
    open.rise_rows = proof_only(open.rise_rows + [@rows_read])
  } else if counts_for is some(visit) {
    @filling = history.fillings.size
    @aboard.push(history.fillings.size)
    emptying_until = match @one_time_tip {
      some((tip_visit, tipped)) if tip_visit == visit => some(tipped + emptying_time)
      else => none
    }

    history.fillings.push(Filling {
      visit,
      zone: history.visits[visit].zone,
      present: Span { start: @free_since, end: history.visits[visit].stay.end },
      rises: [now],
      rise_rows: proof_only([@rows_read]),
      reading_before: @scale.last_reading,
      payload_before: @scale.peak,
      payload: @scale.peak,
      emptying_until,
    })
  }
}

// `aboard` is kept, since a scale can drop to zero just before the tip is logged.
fn Truck.end_filling(edit self, now: Moment) {
  @filling = none
  @free_since = now
}
