// Makes a truck's tips from its `tip_start` and `tip_end` rows, and gives each what was aboard.
part of replay

data Body {
  unfinished_tip: Size? = none,  // one whose `tip_end` row may still come
  emptying: Emptying? = none,    // after the latest tip with one time
}

fn Body.give_up_on_tip_end(edit self, now: Moment, history: History) {
  if @unfinished_tip is some(tip) and now - history.tips[tip].span.start > longest_tip {
    @unfinished_tip = none
  }
}

fn Truck.start_tip(edit self, zone: Text?, now: Moment, edit history: History) {
  proved require @is_ready_for(:tip_start(zone), now, history)
  claim @fits(history, now)
  claim @agrees_with(history, @rows_read + 1)

  // A tip that has one time may have its two rows in either order.
  if edit history.tips.last() is some(last)
      and last.truck == @name
      and not last.has_start
      and last.span.start == now {
    last.has_start = true
    last.name_zone(zone, history.visits)
    @start_emptying(now)

    // A reading that came between the two rows is after the tip too.
    @mark_as_emptying(edit history)
    @become_empty(now)
    return
  }

  @body.unfinished_tip = @add_tip(zone, now, has_start: true, edit history)
  proof tips_in_order(old self, old history, history, now)
}

fn Truck.end_tip(edit self, zone: Text?, now: Moment, edit history: History) {
  proved require @is_ready_for(:tip_end(zone), now, history)
  claim @fits(history, now)
  claim @agrees_with(history, @rows_read + 1)

  tip = @body.unfinished_tip.take() else @add_tip(zone, now, has_start: false, edit history)
  history.tips[tip].span.end = now
  history.tips[tip].has_end = true
  history.tips[tip].name_zone(zone, history.visits)
  if history.tips[tip].has_one_time() { @start_emptying(now) }
  @become_empty(now)
  proof {
    if old @body.unfinished_tip is none { tips_in_order(old self, old history, history, now) }
  }
}

fn Truck.add_tip(
  edit self,
  named_zone: Text?,
  now: Moment,
  has_start: Bool,
  edit history: History,
) -> Size {
  tip = history.tips.size
  history.tips.push(Tip {
    truck: @name,
    visit: @open_visit(history),
    named_zone: none,
    span: Span.at(now),
    has_start,
    has_end: false,
  })

  history.tips[tip].name_zone(named_zone, history.visits)

  deliver(@cargo.aboard, tip, edit history.fillings)
  @cargo.aboard.clear()
  @become_empty(now)
  tip
}

// Each of a tip's rows does this.
fn Truck.become_empty(edit self, now: Moment) {
  @cargo.end_filling(now)
  @scale.record_tip(now)
}

fn deliver(aboard: [Size], tip: Size, edit fillings: [Filling]) {
  claim every index, filling in fillings {
    identical(
      filling,
      if aboard.has(index) {
        Filling { ..(old fillings)[index], tip }
      } else {
        (old fillings)[index]
      },
    )
  }

  for index in aboard { fillings[index].tip = tip }
}
