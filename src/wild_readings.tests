import ./samples { trucks }

// Returns the tonnes of each reading that's ignored.
fn ignored(scripts: [Str]) -> List<F64> {
  logged = trucks(scripts)
  var kept = copy logged
  count = remove(edit kept, min_rise: 500, max_payload: 40_000)
  expect count == logged.size - kept.size

  logged.filter(row => not kept.has(row)).map(row => {
    :payload(reading) = row.event else panic("only readings are ignored")
    logs.tonnes(reading)
  })
}

fn ignored_among(readings: Str) -> Text {
  var rows = List<Text>()
  for time, tonnes in readings.words().list() { rows.push("{time} payload {tonnes}") }
  ignored([rows.join("; ")]).map(tonnes => "{tonnes}").join(" ")
}

test "a reading at the limit is kept" { expect ignored_among("40 40.001") == "40.001" }

test "a dip is under half, at least the least rise lower, and comes back to within a quarter" {
  expect ignored_among("30 14.999 30") == "14.999" and ignored_among("30 15 30") == ""
  expect ignored_among("0.8 0.3 0.8") == "0.3" and ignored_among("0.8 0.301 0.8") == ""
  expect ignored_among("30 0 22.5") == "0" and ignored_among("30 0 22.499") == ""
  expect ignored_among("30 0 37.5") == "0" and ignored_among("30 0 37.501") == ""
  expect ignored_among("0 -0.6 0") == "-0.6" and ignored_among("-0.6 -5 -0.6") == "-5"
}

test "a dip is one reading, with another on each side" {
  expect ignored_among(each("30 0 0 30", "0 30", "30 0")) == ""
  expect ignored_among("30 0 29 1 28") == "0 1"
}

test "a reading above the limit neither hides a dip nor makes one" {
  expect ignored_among("30 99 0 98 30") == "99 0 98"
  expect ignored_among("99 30 98") == "99 98"
}

test "a fall is real if an arrival or a tip's row is on either side of it, but not a leave row" {
  row = each("arrive Fill", "tip_start", "tip_end", "leave Cut")
  script = each(
    "0 payload 30; 5 {row}; 10 payload 0; 20 payload 30",
    "0 payload 30; 10 payload 0; 15 {row}; 20 payload 30",
  )
  expect ignored([script]).size == if row == "leave Cut" { 1 } else { 0 }
}

test "another truck's reading doesn't make a dip" {
  expect ignored(["0 payload 30", "10 payload 0; 20 payload 30"]) == []
  expect ignored(["0 payload 30; 10 payload 0", "20 payload 30"]) == []
}
