// Feeds the program rows that make no sense, with many ties, and checks the rules that must hold
// for any logs at all.
import random
import time
import ./analysis { Analysis }
import ./history { Filling, Visit }
import ./load_sheet
import ./logs { Distances, Job }
import ./plan_sheet
import ./report
import ./samples { at, between, usual, with_breaks }
import ./scarcity { FaceName }
import ./site_clock { SiteClock }
import ./span { Span }
import ./time_off { TimeOff }

fn pick(edit rng: random.Rng, choices: [Str]) -> Text {
  rng.choice(choices) else panic("there's a choice")
}

// Every time is a multiple of `step` seconds, and at most 60 steps after the start.
fn draw_nonsense(seed: u64, step: Int) -> (Analysis, TimeOff) {
  var rng = random.new(seed)
  var bucket_log = "time,excavator,zone\n", truck_log = "time,truck,event,zone,tonnes\n"
  for _ in 0..rng.below(60) {
    stamp = time.format(at(rng.below(60) * step))
    bucket_log += "{stamp},{pick(edit rng, ["EX1", "EX2"])},{pick(edit rng, ["A", "A", "B"])}\n"
  }

  for _ in 0..rng.below(90) {
    stamp = time.format(at(rng.below(60) * step))
    event = pick(edit rng, [
      "arrive", "arrive", "leave", "payload", "payload", "payload", "tip_start", "tip_end",
    ])
    zone = pick(edit rng, ["A", "A", "B", "C"])
    named = if event.starts_with("tip") and rng.chance(0.7) { "" } else { zone }
    truck_log += "{stamp},{pick(edit rng, ["T1", "T2"])},{event},{named},{rng.between(-1, 12)}\n"
  }

  var pauses = List<Span>()
  for _ in 0..rng.below(3) {
    start = rng.below(50)
    pauses.push(between(start * step, (start + rng.between(1, 10)) * step))
  }

  var clock = SiteClock()
  buckets = logs.read_buckets(bucket_log, edit clock)
  rows = logs.read_trucks(truck_log, edit clock).rows
  (Analysis.of_rows(buckets, rows, 0, usual), with_breaks(pauses))
}

test "nothing is counted twice, and everything can be printed" (seed: u64) {
  (analysis, time_off) = draw_nonsense(seed, each(1, 10, 100))
  Analysis { buckets, history, cycles, .. } = analysis
  expect cycles.sum(cycle => cycle.bucket_count) <= buckets.size
  expect cycles.count(cycle => cycle.fate is :tipped(_)) <= history.tips.size

  // A truck's cycles don't overlap each other, so one's queue is never another's travel.
  for index in 1..cycles.size {
    if cycles[index].truck == cycles[index - 1].truck {
      expect cycles[index - 1].timeline.end <= cycles[index].timeline.stretches[0].span.start
    }
  }

  text = report.write(analysis, Map(), Map(), time_off, SiteClock())
  expect not text.contains("NaN") and not text.contains("inf")
  expect load_sheet.write(cycles, none, time_off, SiteClock()).lines().size == cycles.size + 1
}

test "every route can be given a distance, and a job" (seed: u64) {
  (analysis, time_off) = draw_nonsense(seed, each(1, 10, 100))
  cycles = analysis.cycles
  var distances: Distances = Map(), jobs = List<Job>()
  for cycle in cycles {
    destination = cycle.destination else continue
    distances[(cycle.origin, destination)] = 1000
    jobs.push(Job {
      name: "Job",
      origin: cycle.origin,
      destination,
      excavator: cycle.excavator,
      truck_type: none,
      km: 1500,
      m3: 1000,
      density: 2000,
      trucks: none,
    })
  }

  text = report.write(analysis, Map(), distances, time_off, SiteClock())
  expect text.count("Haul speed") == text.count("ROUTE") - text.count("unknown place")

  rows = plan_sheet.write(jobs, cycles, Map(), distances, time_off, 100).lines()
  expect rows.size == jobs.size + 1
  expect rows[1..].all(row => row.ends_with(",not timed") or row.contains(",excavator,"))
}

fn covers(span: Span, moment: Moment) -> Bool { span.start <= moment < span.end }

test "scarcity agrees with looking at the site every 100 seconds" (seed: u64) {
  (analysis, time_off) = draw_nonsense(seed, 100)
  Analysis { buckets, history, cycles, .. } = analysis
  payloads = cycles.map(cycle => history.fillings[cycle.filling].payload).sorted()
  var loaded = List<Filling>(), unmatched = List<Filling>()
  for index, filling in history.fillings {
    if cycles.any(cycle => cycle.filling == index) {
      loaded.push(filling)
    } else if filling.payload * 10 > (payloads.get(payloads.size / 2) else 0) {
      unmatched.push(filling)
    }
  }

  for face in scarcity.survey(analysis, time_off, SiteClock()) {
    FaceName { excavator, zone } = face.name
    own = buckets.filter(bucket => bucket.excavator == excavator)
    stretches = cycles
      .filter(cycle => cycle.excavator == excavator and cycle.origin == zone)
      .flat_map(cycle => cycle.timeline.stretches)

    filled = unmatched.filter(filling => {
      filling.zone == zone and filling.payload_before * 10 <= filling.payload
    })

    var unlogged = filled.filter(filling => {
      last_rise = filling.rises[filling.rises.size - 1]
      not own.any(bucket => bucket.zone == zone and filling.rises[0] <= bucket.time <= last_rise)
    })

    if unlogged.size * 10 < filled.size * 9 { unlogged.clear() }

    var worked = 0s, no_truck = 0s, with_queue = 0s
    for now in List.filled_by(60, step => at(step * 100)) {
      before = own.last_where(bucket => bucket.time <= now) else continue
      after = own.first_where(bucket => bucket.time > now) else continue
      if before.zone != zone or after.zone != zone { continue }
      if time_off.breaks.spans.any(pause => covers(pause, now)) { continue }
      if unlogged.any(filling => before.time < filling.rises[0] < after.time) { continue }

      var never_filled = List<Visit>()
      for index, visit in history.visits {
        if visit.zone == zone
            and covers(visit.stay, now)
            and visit.empty_since is not none
            and not (loaded + unmatched).any(filling => filling.visit == index)
            and not history.tips.any(tip => tip.visit == index) {
          never_filled.push(visit)
        }
      }

      if never_filled.any(visit => not visit.has_leave) { continue }

      phases = stretches.filter(stretch => covers(stretch.span, now)).map(stretch => stretch.phase)
      has_unlogged_wait = unlogged.any(filling => filling.present.start <= now < filling.rises[0])
      has_queue = phases.has(:load_queue) or has_unlogged_wait or not never_filled.is_empty()

      worked += 100s
      if has_queue { with_queue += 100s }
      if not has_queue and not phases.has(:spot) and not phases.has(:load) { no_truck += 100s }
    }

    expect face.periods.sum(period => period.worked.seconds()) == worked.seconds()
    expect face.periods.sum(period => period.no_truck.seconds()) == no_truck.seconds()
    expect face.periods.sum(period => period.with_queue.seconds()) == with_queue.seconds()
  }
}
