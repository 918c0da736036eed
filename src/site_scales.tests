// Spoils the readings of the made-up site's trucks, and checks that its figures stay true.
import random
import time
import ./site { Conditions, analyze, run_site }

// The site's lightest load is 18 t, so what sticks is never over a tenth.
fn with_stuck_soil(truck_rows: [Text], edit rng: random.Rng) -> List<Text> {
  var rows = List<Text>(), stuck = Map<Text, F64>()
  for row in truck_rows.sorted() {
    [stamp, truck, event, _, tonnes] = row.split(',').list() else panic("it has five cells")
    if tonnes.to_float() is some(hauled) {
      rows.push("{stamp},{truck},payload,,{hauled + (stuck.get(truck) else 0.0)}")
      continue
    }

    rows.push(row)
    if event == "tip_end" {
      stuck[truck] = F64(rng.between(0, 18)) / 10.0
      weighed = (time.parse(stamp) else panic("it's a time")) + 1s
      rows.push("{time.format(weighed)},{truck},payload,,{stuck[truck]}")
    }
  }

  rows
}

test "however much soil sticks after each tip, the report is the same" (drawn: Conditions) {
  // A scale that drifts in the queue no longer shows what's stuck.
  conditions = Conditions { ..drawn, weighs_in_queue: false }
  site = run_site(conditions)
  var rng = random.new(conditions.seed)
  rows = with_stuck_soil(site.truck_rows, edit rng)
  (found, report) = analyze(site.bucket_rows, rows, conditions.time_off())
  expect found.map(cycle => Int(cycle.payload)).sorted()
    == site.truths.map(truth => truth.buckets * 6000).sorted()

  (_, expected) = analyze(site.bucket_rows, site.truck_rows, conditions.time_off())
  expect report == expected
}

// Puts spikes after any rows, and dips between two readings of 24 t or more, which on this site are
// within a quarter of each other.
fn with_wild_readings(truck_rows: [Text], edit rng: random.Rng) -> List<Text> {
  in_order = truck_rows.sorted().map(row => row.split(',').list()).sorted_by(cells => cells[1])
  var rows = List<Text>()
  for index, cells in in_order {
    [stamp, truck, _, _, tonnes] = cells else panic("it has five cells")
    rows.push(cells.join(","))
    if rng.chance(0.05) { rows.push("{stamp},{truck},payload,,{501 + index}") }
    if rng.chance(0.05) {
      rows.push("{stamp},{truck},payload,,{4_294_967_295 + index}")
    }

    next = in_order[index + 1..].first_where(later => later[2] != "leave") else continue
    if (tonnes.to_int() else 0) >= 24 and next[2] == "payload" and rng.chance(0.3) {
      rows.push("{stamp},{truck},payload,,{rng.between(-1, 11)}")
    }
  }

  rows
}

test "wild readings change nothing but their count" (conditions: Conditions) {
  site = run_site(conditions)
  var rng = random.new(conditions.seed)
  rows = with_wild_readings(site.truck_rows, edit rng)
  (found, report) = analyze(site.bucket_rows, rows, conditions.time_off())
  delivered = found.filter(cycle => cycle.fate is :tipped(_)).sum(cycle => Int(cycle.payload))
  expect delivered == site.truths.sum(truth => truth.buckets * 6000)

  (cycles, expected) = analyze(site.bucket_rows, site.truck_rows, conditions.time_off())
  expect found == cycles

  var lines = report.lines()
  if rows.size > site.truck_rows.size {
    expect lines.remove(9).words().list().join(" ")
      == "Wild readings (ignored) {rows.size - site.truck_rows.size}"
  }

  expect lines == expected.lines()
}
