// Drops the payload readings that can't be true. That's done before the rows are replayed, so that
// no other step can see them.
import ./logs { Kilograms, TruckRow }

// Returns how many were dropped.
pub fn remove(edit rows: List<TruckRow>, min_rise: Kilograms, max_payload: Kilograms) -> Size {
  proved require logs.is_by_truck_and_time(rows)
  claim logs.is_by_truck_and_time(rows)
  claim rows.size + result == (old rows).size

  // No reading above the limit is left, no row is made up, and only readings are dropped.
  claim every row in rows {
    (old rows).has(row) and if row.event is :payload(reading) { reading <= max_payload }
  }

  claim every row in old rows { row.event is :payload(_) or rows.has(row) }

  logged = rows.size
  rows.retain(row => not (row.event is :payload(reading) and reading > max_payload))

  dips = List.filled_by(rows.size, at => is_dip(at, rows, min_rise))
  if dips.has(true) {
    possible = replace(edit rows, [])
    for at, row in take possible {
      if not dips[at] { rows.push(row) }
    }
  }

  logged - rows.size
}

// A fall is real if the truck arrived somewhere or tipped, or its next reading doesn't come back.
fn is_dip(at: Size, rows: [TruckRow], min_rise: Kilograms) -> Bool {
  row = rows[at]
  :payload(reading) = row.event else return false
  before = rows[..at].last_where(other => other.event is not :leave(_)) else return false
  after = rows[at + 1..].first_where(other => other.event is not :leave(_)) else return false
  before.event is :payload(earlier)
    and after.event is :payload(next)
    and reading * 2 < earlier
    and earlier - reading >= min_rise
    and (next - earlier).abs() * 4 <= earlier.abs()
    and before.truck == row.truck
    and after.truck == row.truck
}
