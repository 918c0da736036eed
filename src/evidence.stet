// What a truck's own rows show, for claims to be made against. None of this is built, and it calls
// nothing that replays the rows. Its limits come from NOTES.md.
import ./logs { TruckRow }
import ./span { Span }

// The truck has a row for the zone as the span starts, and no row shows it gone before the end.
pub spec fn stayed_in(zone: Str, truck: Str, span: Span, rows: [TruckRow]) -> Bool {
  opaque
  any entry, first in rows {
    first.truck == truck
      and first.time == span.start
      and (first.is_arrival(zone) or first.is_leaving(zone))
      and every at in entry..rows.size {
        rows[at].truck != truck or rows[at].time >= span.end or not shows_it_gone(zone, at, rows)
      }
  }
}

// The truck arrived somewhere else, or left and wasn't back within a minute.
pub spec fn shows_it_gone(zone: Str, at: Int, rows: [TruckRow]) -> Bool {
  require 0 <= at < rows.size

  row = rows[at]
  (row.event is :arrive(other) and other != zone)
    or (row.is_leaving(zone) and every later in at + 1..rows.size {
      rows[later].truck != row.truck
        or not rows[later].is_arrival(zone)
        or rows[later].time - row.time > 1m
    })
}

pub spec fn arrived_in(zone: Str, truck: Str, time: Moment, rows: [TruckRow]) -> Bool {
  opaque
  any row in rows {
    row.truck == truck and row.time == time and row.is_arrival(zone)
  }
}

// Where zones touch, the row for leaving one can come a minute after the arrival in the next.
pub spec fn left(zone: Str, truck: Str, time: Moment, rows: [TruckRow]) -> Bool {
  opaque
  any row in rows {
    row.truck == truck and row.is_leaving(zone) and 0s <= row.time - time <= 1m
  }
}
