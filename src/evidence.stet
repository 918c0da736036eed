// What a truck's own rows show, for claims to be made against. None of this is built, and it calls
// nothing that replays the rows. Its limits come from NOTES.md.
import ./logs { Bucket, TruckRow }
import ./span { Span }

// The truck was in the bucket's zone as it was emptied, and got heavier at about that time.
pub spec fn was_alongside(
  truck: Str,
  bucket: Bucket,
  rows: [TruckRow],
  min_rise: Int,
  max_lag: Duration,
) -> Bool {
  (any stay: Span {
    stay.start <= bucket.time <= stay.end and stayed_in(bucket.zone, truck, stay, rows)
  })
    and any at, row in rows {
      row.truck == truck
        and is_rise(at, min_rise, rows)
        and row.time - bucket.time <= max_lag
        and bucket.time - row.time <= max_lag
    }
}

// The truck has a row for the zone as the span starts, and no row shows it gone before the end.
pub spec fn stayed_in(zone: Str, truck: Str, span: Span, rows: [TruckRow]) -> Bool {
  opaque
  any entry, first in rows {
    first.truck == truck
      and first.time == span.start
      and (first.is_arrival(zone) or first.is_leaving(zone))
      and every at in entry..rows.size {
        rows[at].truck != truck or rows[at].time >= span.end or not shows_it_gone(zone, at, rows)
      }
  }
}

// The truck arrived somewhere else, or left and wasn't back within a minute.
pub spec fn shows_it_gone(zone: Str, at: Int, rows: [TruckRow]) -> Bool {
  require 0 <= at < rows.size

  row = rows[at]
  (row.event is :arrive(other) and other != zone)
    or (row.is_leaving(zone) and every later in at + 1..rows.size {
      rows[later].truck != row.truck
        or not rows[later].is_arrival(zone)
        or rows[later].time - row.time > 1m
    })
}

pub spec fn arrived_in(zone: Str, truck: Str, time: Moment, rows: [TruckRow]) -> Bool {
  opaque
  any row in rows {
    row.truck == truck and row.time == time and row.is_arrival(zone)
  }
}

// Where zones touch, the row for leaving one can come a minute after the arrival in the next. Where
// they overlap, it can come for as long as the truck stays in the next.
pub spec fn left(zone: Str, truck: Str, time: Moment, rows: [TruckRow]) -> Bool {
  opaque
  any row in rows {
    row.truck == truck
      and row.is_leaving(zone)
      and time <= row.time
      and (row.time - time <= 1m or any next: Text {
        stayed_in(next, truck, Span { start: time, end: row.time }, rows)
      })
  }
}

// The reading is at least `min_rise` above what the truck carried at some earlier point, and above
// every true reading since.
pub spec fn is_rise(at: Int, min_rise: Int, rows: [TruckRow]) -> Bool {
  opaque
  0 <= at < rows.size and rows[at].event is :payload(reading) and any since in 0..=at {
    carried_before(since, rows[at].truck, rows) is some(carried)
      and reading >= carried + min_rise
      and every between in since..at { is_below(reading, between, rows) }
  }
}

// A truck is taken to be empty at the start of its log, and once it tips.
pub spec fn carried_before(at: Int, truck: Str, rows: [TruckRow]) -> Int? {
  previous = rows.get(at - 1) else return 0
  if previous.truck != truck { return 0 }
  match previous.event {
    :payload(reading) => reading
    :tip_start(_) | :tip_end(_) => 0
    :arrive(_) | :leave(_) => none
  }
}

// The truck's last reading before this row, or zero if it has none since its last tip row.
pub spec fn last_reading(at: Int, truck: Str, rows: [TruckRow]) -> Int {
  if at <= 0 { return 0 }
  carried_before(at, truck, rows) else last_reading(at - 1, truck, rows)
}

// For five minutes after a tip starts, the body may be raised, and then it gives no true weight.
pub spec fn is_below(limit: Int, at: Int, rows: [TruckRow]) -> Bool {
  require 0 <= at < rows.size

  if rows[at].event is :payload(reading) {
    reading < limit or any tip in rows {
      tip.truck == rows[at].truck
        and tip.event is :tip_start(_)
        and 0s <= rows[at].time - tip.time <= 5m
    }
  }
}

pub spec fn began_tipping(truck: Str, time: Moment, rows: [TruckRow]) -> Bool {
  opaque
  any row in rows {
    row.truck == truck and row.time == time and row.event is :tip_start(_)
  }
}

pub spec fn finished_tipping(truck: Str, time: Moment, rows: [TruckRow]) -> Bool {
  opaque
  any row in rows {
    row.truck == truck and row.time == time and row.event is :tip_end(_)
  }
}
