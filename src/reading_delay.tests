// Checks the loads when the payload readings come well before or after their buckets.
import ./cycles { Tolerances }
import ./loads
import ./samples { at, cycles_of, dig, history_of, no_breaks, usual }
import ./site { Conditions, analyze, run_site }

// The site's own readings are up to 8 s late, and its swings take at least 22 s.
type ExtraDelay = Int where 0 <= it <= 13

test "readings that are late by less than a swing change no load" (
  drawn: Conditions,
  extra: ExtraDelay,
) {
  // In a shared zone, a wider lag lets the neighbor match as well.
  conditions = Conditions { ..drawn, layout: each(:alone, :apart) }
  site = run_site(conditions)
  late = run_site(conditions, extra_delay: extra)
  tolerances = Tolerances { ..usual, max_lag: usual.max_lag + extra * 1s }
  (_, report) = analyze(late.bucket_rows, late.truck_rows, conditions.time_off(), tolerances)
  (_, expected) = analyze(site.bucket_rows, site.truck_rows, conditions.time_off())
  expect report == expected
}

type Swing = Int where 12 <= it <= 40
type Delay = Int where -40 <= it <= 40
type Slack = Int where 1 <= it <= 30

test "whatever the delay, a load that's timed is timed rightly" (
  swing: Swing,
  delay: Delay,
  slack: Slack,
) {
  times = List.filled_by(5, count => 60 + count * swing)
  var script = "0 arrive Cut"
  for count, time in times { script += "; {time + delay} payload {6 * (count + 1)}" }

  buckets = dig("EX1", "Cut", times)
  max_lag = (delay.abs() + slack) * 1s
  [cycle] = cycles_of(buckets, ["{script}; 400 leave Cut"], max_lag) else panic("it's one load")
  if 0 <= delay < swing { expect not cycle.is_loading_unclear() }
  if not cycle.is_loading_unclear() {
    expect cycle.bucket_count == 5
    expect cycle.timeline.time_in(:spot, no_breaks) == 60s
    expect cycle.timeline.time_in(:load, no_breaks) == swing * 4s
  }
}

// Under half of the shortest swing.
type Lead = Int where 1 <= it <= 5

// Pairing each reading with the bucket before it would make as many pairs as the truth does.
test "with soil cast aside at either end, steady readings get their own buckets" (
  first: Swing,
  second: Swing,
  third: Swing,
  lead: Lead,
) {
  times = [60, 60 + first, 60 + first + second, 60 + first + second + third]

  // Late readings here are closest to the next bucket, so only their steadiness shows the truth.
  is_late = each(false, true) and (first != second or second != third)
  own = if is_late { times[..3] } else { times[1..] }
  delay = if is_late { min(first, min(second, third)) - 1 } else { -lead }

  var script = "0 arrive Cut"
  for count, time in own { script += "; {time + delay} payload {10 * (count + 1)}" }

  buckets = dig("EX1", "Cut", times)
  history = history_of(buckets, ["{script}; 400 leave Cut"], max_lag: 40s)
  [load] = loads.follow(buckets, history.fillings, 40s) else panic("it's one load")
  expect load.buckets.map(index => times[index]) == own
}

type Seconds = Int where 0 <= it <= 10

test "however soon a truck drives off, it delivers its own buckets and no later one" (
  swing: Swing,
  delay: Seconds,
  lingers: Seconds,
  has_one_reading: Bool,
) {
  exit = each("leave Cut", "arrive Ramp", "leave Cut; {90 + lingers} arrive Ramp")
  own = [90 - 2 * swing, 90 - swing, 90]
  var rows: List<(Int, Text)> = [
    (0, "arrive Cut"),
    (90 + lingers, exit),
    (90 + delay, "payload 30"),
  ]
  if not has_one_reading {
    rows += [(own[0] + delay, "payload 10"), (own[1] + delay, "payload 20")]
  }

  // The excavator empties its next bucket just after the truck has gone.
  script = rows.sorted_by(row => row.0).map(((time, event)) => "{time} {event}").join("; ")
  buckets = dig("EX1", "Cut", [own[0], own[1], own[2], 91 + lingers])
  [cycle] = cycles_of(buckets, ["{script}; 300 arrive Fill; 330 tip_start"]) else {
    panic("it's one load")
  }

  expect cycle.destination == "Fill" and cycle.payload == 30_000
  expect cycle.bucket_count == if has_one_reading { 1 } else { 3 }
  expect cycle.timeline.stretches[2].span.end == at(90)
}
