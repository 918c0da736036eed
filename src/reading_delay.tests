// Checks the loads when the payload readings come well before or after their buckets.
import ./breaks { Breaks }
import ./cycles { Tolerances }
import ./fleet
import ./loads
import ./samples { dig, trucks, usual }
import ./site { Plan, analyze, run_site }

// The site's own readings are up to 8 s late, and its swings take at least 22 s.
type ExtraDelay = Int where 0 <= it <= 13

test "readings that are late by less than a swing change no load" (drawn: Plan, extra: ExtraDelay) {
  // In a shared zone, a wider lag lets the neighbor match as well.
  plan = Plan { ..drawn, layout: each(:alone, :apart) }
  site = run_site(plan)
  late = run_site(plan, extra_delay: extra)
  tolerances = Tolerances { ..usual, max_lag: usual.max_lag + extra * 1s }
  (_, report) = analyze(late.bucket_rows, late.truck_rows, plan.breaks(), tolerances)
  (_, expected) = analyze(site.bucket_rows, site.truck_rows, plan.breaks())
  expect report == expected
}

type Swing = Int where 12 <= it <= 40
type Delay = Int where -40 <= it <= 40
type Slack = Int where 1 <= it <= 30

test "whatever the delay, a load that's timed is timed rightly" (
  swing: Swing,
  delay: Delay,
  slack: Slack,
) {
  times = List.filled_by(5, count => 60 + count * swing)
  var script = "0 arrive Cut"
  for count, time in times { script += "; {time + delay} payload {6 * (count + 1)}" }

  site = fleet.replay(trucks(["{script}; 400 leave Cut"]), usual.min_rise)
  tolerances = Tolerances { ..usual, max_lag: (delay.abs() + slack) * 1s }
  [cycle] = cycles.rebuild(dig("EX1", "Cut", times), site, tolerances) else panic("it's one load")
  if 0 <= delay < swing { expect not cycle.is_loading_unclear() }
  if not cycle.is_loading_unclear() {
    expect cycle.bucket_count == 5
    expect cycle.timeline.time_in(:spot, Breaks([]), 2h) == 60s
    expect cycle.timeline.time_in(:load, Breaks([]), 2h) == swing * 4s
  }
}

// Under half of the shortest swing.
type Lead = Int where 1 <= it <= 5

// Pairing each reading with the bucket before it would make as many pairs as the truth does.
test "with soil cast aside at either end, steady readings get their own buckets" (
  first: Swing,
  second: Swing,
  third: Swing,
  lead: Lead,
) {
  times = [60, 60 + first, 60 + first + second, 60 + first + second + third]

  // Late readings here are closest to the next bucket, so only their steadiness shows the truth.
  is_late = each(false, true) and (first != second or second != third)
  own = if is_late { times[..3] } else { times[1..] }
  delay = if is_late { min(first, min(second, third)) - 1 } else { -lead }

  var script = "0 arrive Cut"
  for count, time in own { script += "; {time + delay} payload {10 * (count + 1)}" }

  site = fleet.replay(trucks(["{script}; 400 leave Cut"]), usual.min_rise)
  [load] = loads.follow(dig("EX1", "Cut", times), site.fillings, 40s) else panic("it's one load")
  expect load.buckets.map(index => times[index]) == own
}
