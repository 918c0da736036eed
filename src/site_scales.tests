// Spoils the readings of the made-up site's trucks, and checks that its figures stay true.
import random
import ./site { Conditions, analyze, run_site }
import ./site_logs { Row, in_order }

// The site's lightest load is 18 t, so what sticks is never over a tenth.
fn with_stuck_soil(truck_rows: [Row], edit rng: random.Rng) -> List<Row> {
  var rows = List<Row>(), stuck = Map<Text, F64>()
  for row in in_order(truck_rows) {
    if row.event is :payload(hauled) {
      rows.push(Row { ..row, event: :payload(hauled + (stuck.get(row.truck) else 0.0)) })
      continue
    }

    rows.push(row)
    if row.event is :tip_end(_) {
      stuck[row.truck] = F64(rng.between(0, 18)) / 10.0
      rows.push(Row { ..row, time: row.time + 1, event: :payload(stuck[row.truck]) })
    }
  }

  rows
}

test "however much soil sticks after each tip, the report is the same" (drawn: Conditions) {
  // A scale that drifts in the queue no longer shows what's stuck.
  conditions = Conditions { ..drawn, weighs_in_queue: false }
  site = run_site(conditions)
  var rng = random.new(conditions.seed)
  rows = with_stuck_soil(site.truck_rows, edit rng)
  (found, report) = analyze(site.bucket_rows, rows, conditions.time_off())
  expect found.map(cycle => Int(cycle.payload)).sorted()
    == site.truths.map(truth => truth.buckets * 6000).sorted()

  (_, expected) = analyze(site.bucket_rows, site.truck_rows, conditions.time_off())
  expect report == expected
}

// Puts spikes after any rows, and dips between two readings of 24 t or more, which on this site are
// within a quarter of each other.
fn with_wild_readings(truck_rows: [Row], edit rng: random.Rng) -> List<Row> {
  by_truck = in_order(truck_rows).sorted_by(row => row.truck[..])
  var rows = List<Row>()
  for index, row in by_truck {
    rows.push(row)
    if rng.chance(0.05) { rows.push(reading_after(row, 501 + index)) }
    if rng.chance(0.05) { rows.push(reading_after(row, 4_294_967_295 + index)) }

    next = by_truck[index + 1..].first_where(later => later.event is not :leave(_)) else continue
    is_heavy = row.event is :payload(tonnes) and tonnes >= 24.0
    if is_heavy and next.event is :payload(_) and rng.chance(0.3) {
      rows.push(reading_after(row, rng.between(-1, 11)))
    }
  }

  rows
}

fn reading_after(row: Row, tonnes: Int) -> Row { Row { ..row, event: :payload(F64(tonnes)) } }

test "wild readings change nothing but their count" (conditions: Conditions) {
  site = run_site(conditions)
  var rng = random.new(conditions.seed)
  rows = with_wild_readings(site.truck_rows, edit rng)
  (found, report) = analyze(site.bucket_rows, rows, conditions.time_off())
  delivered = found.filter(cycle => cycle.fate is :tipped(_)).sum(cycle => Int(cycle.payload))
  expect delivered == site.truths.sum(truth => truth.buckets * 6000)

  (cycles, expected) = analyze(site.bucket_rows, site.truck_rows, conditions.time_off())
  expect found == cycles

  var lines = report.lines()
  if rows.size > site.truck_rows.size {
    expect lines.remove(9).words().list().join(" ")
      == "Wild readings (ignored) {rows.size - site.truck_rows.size}"
  }

  expect lines == expected.lines()
}
