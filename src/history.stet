// What the trucks' log shows, once it's replayed: where each truck was, when it was filled and when
// it tipped.
import ./evidence
import ./logs { Kilograms, TruckRow }
import ./span { Span }

// A position that wanders over a zone's edge makes stray rows, for about this long.
pub const edge_flicker = 1m

// A truck that's back in a zone this soon hasn't left it. The three callers differ in when they
// take it to have been there last, and in whether it may enter another zone meanwhile.
pub fn is_back_within_a_minute(last_there: Moment, back: Moment) -> Bool {
  back - last_there <= edge_flicker
}

// A `tip_end` row that comes any later may belong to another tip, with the rows between them lost.
pub const longest_tip = 5m

// A little soil sticks in the body after a tip.
pub fn is_nearly_empty(payload: Kilograms, full: Kilograms) -> Bool { payload * 10 <= full }

// A truck's stay in one zone. With no `leave` row, it lasts until the truck arrives somewhere else,
// or its log ends.
pub data Visit {
  truck: Text,
  zone: Text,
  stay: Span,
  empty_since: Moment?,  // as of its arrival, and none if it came loaded
  steady_since: Moment,  // the last time before it arrived that its payload changed by a quarter
  has_arrival: Bool,
  has_leave: Bool,
}

pub data Tip {
  truck: Text,
  visit: Size?,       // none if the truck wasn't known to be in the tip's zone
  named_zone: Text?,  // the zone that the tip's own rows gave
  span: Span,         // only an instant, if one of its two rows is missing
  has_start: Bool,
  has_end: Bool,
}

// Some loggers record only the moment that the body goes up.
pub fn Tip.has_one_time(self) -> Bool { @has_start and @has_end and @span.start == @span.end }

// The first of a tip's rows to name a zone says where it was.
pub fn Tip.name_zone(edit self, named: Text?, visits: [Visit]) {
  if @named_zone is none and named is some(zone) {
    @named_zone = zone
    if @visit is some(visit) and visits[visit].zone != zone { @visit = none }
  }
}

// A run of rising payload readings that count for one visit. It's a load only if buckets are
// matched to it, since a scale that wobbles makes one too.
pub data Filling {
  visit: Size,
  zone: Text,
  present: Span,  // while the truck was in the zone, and could take this soil
  rises: List<Moment>,
  rise_rows: ProofOnly<List<Size>> = proof_only([]),  // where each rise is in the log
  reading_before: Kilograms,  // the last before the first rise, or zero if the truck tipped since
  payload_before: Kilograms,  // the level that it rose from, which small changes don't move
  payload: Kilograms,
  emptying_until: Moment? = none,  // a minute after its visit's last tip with one time
  tip: Size? = none,               // the first tip that came while this soil was aboard
}

// Such a rise may be only the soil that was just tipped, so it takes no bucket.
pub fn Filling.is_emptying_at(self, rise: Moment) -> Bool {
  @emptying_until is some(until) and rise <= until
}

// Each truck's items are together in each list, in order of time.
pub data History { visits: List<Visit> = [], tips: List<Tip> = [], fillings: List<Filling> = [] }

pub spec fn History.truck_of(self, filling: Filling) -> Str? { @visits.get(filling.visit)?.truck }

// No truck does two things at once.
pub spec fn History.is_orderly(self) -> Bool {
  @has_orderly_visits() and @has_orderly_fillings() and @has_orderly_tips()
}

pub spec fn History.has_orderly_visits(self) -> Bool {
  every later, visit in @visits {
    every earlier in 0..later {
      @visits[earlier].truck <= visit.truck
        and if @visits[earlier].truck == visit.truck {
          @visits[earlier].stay.end <= visit.stay.start
            and (earlier < later - 1
              or @visits[earlier].has_leave
              or @visits[earlier].stay.end == visit.stay.start)
        }
    }
  }
}

// Each filling is within its visit, and ends before the next begins.
pub spec fn History.has_orderly_fillings(self) -> Bool {
  every later, filling in @fillings {
    filling.visit < @visits.size
      and filling.zone == @visits[filling.visit].zone
      and @visits[filling.visit].stay.start <= filling.present.start
      and filling.present.end <= @visits[filling.visit].stay.end
      and every earlier in 0..later {
        @fillings[earlier].visit < filling.visit
          or (@fillings[earlier].visit == filling.visit
            and @fillings[earlier].present.end <= filling.present.start)
      }
  }
}

pub spec fn History.has_orderly_tips(self) -> Bool {
  (every tip in @tips {
    if tip.visit is some(visit) {
      visit < @visits.size
        and @visits[visit].truck == tip.truck
        and @visits[visit].stay.start <= tip.span.start
    }
  })
    and every index, filling in @fillings {
      if filling.tip is some(tip) {
        @is_next_tip(tip, filling) and @ends_before_refilling(tip, index)
      }
    }
}

// The tip is the same truck's first since it was filled.
pub spec fn History.is_next_tip(self, tip: Size, filling: Filling) -> Bool {
  tip < @tips.size
    and @truck_of(filling) == @tips[tip].truck
    and filling.present.end <= @tips[tip].span.start
    and every earlier in 0..tip {
      @tips[earlier].truck != @tips[tip].truck or @tips[earlier].span.start <= filling.present.start
    }
}

// What the truck takes on later is either in the same tip, or comes after it if it can be timed.
pub spec fn History.ends_before_refilling(self, tip: Size, filling: Int) -> Bool {
  require tip < @tips.size and filling >= 0

  @tips[tip].visit is none or every later in filling + 1..@fillings.size {
    @truck_of(@fillings[later]) != @tips[tip].truck
      or @fillings[later].tip == tip
      or @tips[tip].span.end <= @fillings[later].present.start
  }
}

pub spec fn Visit.is_shown_by(self, rows: [TruckRow]) -> Bool {
  evidence.stayed_in(@zone, @truck, @stay, rows)
    and (not @has_arrival or evidence.arrived_in(@zone, @truck, @stay.start, rows))
    and (not @has_leave or evidence.left(@zone, @truck, @stay.end, rows))
}

pub spec fn History.has_arrivals_of(self, rows: [TruckRow]) -> Bool {
  every row in rows {
    row.event is not :arrive(_) or any visit in @visits {
      visit.truck == row.truck
        and row.is_arrival(visit.zone)
        and visit.stay.start <= row.time <= visit.stay.end
    }
  }
}

// Each rise is a row of its own, in which this truck's payload rose. The rows give the reading
// before the first one too.
pub spec fn Filling.is_shown_by(self, truck: Str, min_rise: Int, rows: [TruckRow]) -> Bool {
  0 < @rise_rows.size == @rises.size and every index, at in @rise_rows {
    at < rows.size
      and rows[at].truck == truck
      and rows[at].time == @rises[index]
      and evidence.is_rise(at, min_rise, rows)
      and if index == 0 {
        @reading_before == evidence.last_reading(at, truck, rows)
      } else {
        @rise_rows[index - 1] < at
      }
  }
}

pub spec fn History.has_rises_in(self, rows: [TruckRow], min_rise: Int) -> Bool {
  every filling in @fillings {
    filling.visit < @visits.size
      and filling.is_shown_by(@visits[filling.visit].truck, min_rise, rows)
  }
}

pub spec fn Tip.is_shown_by(self, rows: [TruckRow]) -> Bool {
  (@has_start or @has_end)
    and (not @has_start or evidence.began_tipping(@truck, @span.start, rows))
    and (not @has_end or evidence.finished_tipping(@truck, @span.end, rows))
}

pub spec fn History.counts_tips_of(self, rows: [TruckRow]) -> Bool {
  @tips.count(tip => tip.has_start) == rows.count(row => row.event is :tip_start(_))
    and @tips.count(tip => tip.has_end) == rows.count(row => row.event is :tip_end(_))
}
