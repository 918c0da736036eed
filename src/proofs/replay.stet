// What holds of a truck and the history after each row, so that run's claims hold at the end.
part of replay

// The truck's state agrees with the history, and nothing of its is later than `now`.
spec fn Truck.fits(self, history: History, now: Moment) -> Bool {
  history.is_orderly()
    and @cargo.free_since <= now
    and @fits_visits(history, now)
    and @fits_fillings(history)
    and @fits_tips(history)
}

spec fn Truck.fits_visits(self, history: History, now: Moment) -> Bool {
  (every visit in history.visits { visit.truck <= @name }) and match @stays.latest {
    none => every visit in history.visits { visit.truck != @name }
    some(latest) => latest == history.visits.size - 1
      and history.visits[latest].truck == @name
      and history.visits[latest].stay.end <= now
      and (history.visits[latest].has_leave or history.visits[latest].stay.end == now)
  }
}

spec fn Truck.fits_fillings(self, history: History) -> Bool {
  (if @cargo.filling is some(open) {
    open == history.fillings.size - 1
      and history.truck_of(history.fillings[open]) == @name
      and history.fillings[open].tip is none
  })
    and (every index, filling in history.fillings {
      history.truck_of(filling) != @name
        or filling.present.end <= @cargo.free_since
        or (@cargo.filling == index and filling.present.start <= @cargo.free_since)
    })
    and every at, index in @cargo.aboard {
      index == history.fillings.size - @cargo.aboard.size + at
        and history.truck_of(history.fillings[index]) == @name
        and history.fillings[index].tip is none
        and every tip in history.tips {
          tip.truck != @name or tip.span.start <= history.fillings[index].present.start
        }
    }
}

spec fn Truck.fits_tips(self, history: History) -> Bool {
  (every tip in history.tips {
    tip.truck <= @name and (tip.truck != @name or tip.span.end <= @cargo.free_since)
  })
    and if @body.unfinished_tip is some(raised) {
      raised == history.tips.size - 1
        and history.tips[raised].truck == @name
        and history.tips[raised].has_start
        and not history.tips[raised].has_end
        and if history.tips[raised].visit is some(visit) {
          @stays.latest == visit and every later, filling in history.fillings {
            every earlier in 0..later {
              history.fillings[earlier].tip != raised or filling.tip == raised
            }
          }
        }
    }
}

// The truck could still be filled in this visit, as it has done nothing since.
spec fn Truck.can_be_late_for(self, visit: Size, now: Moment, history: History) -> Bool {
  visit < history.visits.size
    and history.visits[visit].truck == @name
    and @cargo.free_since < history.visits[visit].stay.end
    and if @body.unfinished_tip is some(raised) and now - history.tips[raised].span.start <= 5m {
      if history.tips[raised].visit is some(tipping) { not history.visits[tipping].has_leave }
    }
}

spec fn Truck.is_next(self, event: Event, now: Moment) -> Bool {
  logs.is_by_truck_and_time(@log)
    and @rows_read < @log.size <= 1 << 56
    and @log[@rows_read].truck == @name
    and @log[@rows_read].time == now
    and @log[@rows_read].event == event
}

spec fn Truck.is_ready_for(self, event: Event, now: Moment, history: History) -> Bool {
  @is_next(event, now)
    and @fits(history, now)
    and @agrees_with(history, @rows_read)
    and @scale.last_reading == evidence.last_reading(@rows_read, @name, @log)
    and if @body.unfinished_tip is some(raised) { now - history.tips[raised].span.start <= 5m }
}

// The history is as the first `done` rows of the log show it.
spec fn Truck.agrees_with(self, history: History, done: Int) -> Bool {
  opaque
  0 <= done <= @log.size
    and (every visit in history.visits { visit.is_shown_by(@log) })
    and history.has_arrivals_of(@log[..done])
    and history.has_rises_in(@log, @scale.min_rise)
    and (every filling in history.fillings {
      every at in filling.rise_rows { at < done }
    })
    and @has_peak_of(done)
    and (every tip in history.tips { tip.is_shown_by(@log) })
    and history.counts_tips_of(@log[..done])
    and if @stays.latest is some(latest) {
      latest < history.visits.size and can_go_on(history.visits[latest], @log, done)
    }
}

// No row so far shows the truck gone, unless it's the one that has closed the visit for now.
spec fn can_go_on(visit: Visit, rows: [TruckRow], done: Int) -> Bool {
  require 0 <= done <= rows.size

  any entry in 0..done {
    rows[entry].truck == visit.truck
      and rows[entry].time == visit.stay.start
      and (rows[entry].is_arrival(visit.zone) or rows[entry].is_leaving(visit.zone))
      and every at in entry..done {
        rows[at].truck == visit.truck
          and (not evidence.shows_it_gone(visit.zone, at, rows)
            or (visit.has_leave
              and rows[at].is_leaving(visit.zone)
              and rows[at].time == visit.stay.end))
      }
  }
}

// The next reading that's `min_rise` above the peak will be a rise.
spec fn Truck.has_peak_of(self, done: Int) -> Bool {
  require 0 <= done <= @log.size

  any since in 0..=done {
    evidence.carried_before(since, @name, @log) is some(carried)
      and carried <= @scale.peak
      and every at in since..done { evidence.is_below(@scale.peak + @scale.min_rise, at, @log) }
  }
}

// A new tip takes the fillings that are aboard, and they're the truck's latest.
proof fn tips_in_order(truck: Truck, before: History, after: History, now: Moment) {
  require truck.fits(before, now) and identical(after.visits, before.visits)
  require after.tips.size == before.tips.size + 1 and every index, tip in after.tips {
    if index < before.tips.size {
      tip == before.tips[index]
    } else {
      tip.truck == truck.name
        and tip.span.start == now
        and (tip.visit is none or tip.visit == truck.stays.latest)
    }
  }

  require after.fillings.size == before.fillings.size and every index, filling in after.fillings {
    filling.visit == before.fillings[index].visit
      and filling.present == before.fillings[index].present
      and if truck.cargo.aboard.has(index) {
        filling.tip == before.tips.size
      } else {
        filling.tip == before.fillings[index].tip
      }
  }

  claim after.has_orderly_tips()
  claim every index, filling in after.fillings {
    (filling.tip == before.tips.size) == (index >= after.fillings.size - truck.cargo.aboard.size)
  }

  first = before.fillings.size - truck.cargo.aboard.size
  prove every index in 0..before.fillings.size {
    truck.cargo.aboard.has(index) == (index >= first)
  } by {
    prove index < first or truck.cargo.aboard[index - first] == index
  }
}
