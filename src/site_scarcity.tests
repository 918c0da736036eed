// Sets the printed verdicts on scarcity beside what really happened on the made-up site.
import random
import time
import ./site {
  Conditions, Excavator, Site, Truth, analyze, lunch_end, lunch_start, run_site, with_gaps,
}
import ./site_logs { Row, in_order }

// What was happening at one excavator, in one second.
data Second { is_working: Bool, loading: Int = 0, queuing: Int = 0 }

fn Site.seconds_at(self, excavator: Excavator) -> List<Second> {
  last_bucket = excavator.bucket_times[excavator.bucket_times.size - 1]
  var seconds = List.filled_by(last_bucket, now => {
    is_lunch = @conditions.has_lunch and lunch_start <= now < lunch_end
    Second { is_working: excavator.bucket_times[0] <= now and not is_lunch }
  })

  for truth in @truths.filter(truth => truth.excavator == excavator.name) {
    // The logs don't say when a stop ended, so the swing after it is put down to queuing.
    is_first_bucket_late = truth.stalled_bucket == 1 or truth.meets_lunch(@conditions, :spot)
    for step in truth.steps[..3] {
      is_queuing = step.is_waiting or (step.phase is :spot and is_first_bucket_late)
      for edit second in seconds[step.start..step.end] {
        if is_queuing { second.queuing += 1 } else { second.loading += 1 }
      }
    }
  }

  seconds
}

// Returns the words that a row should have after its times, starting with the verdict.
fn true_figures(seconds: [Second]) -> List<Text> {
  worked = seconds.filter(second => second.is_working)
  idle = worked.count(second => second.loading == 0 and second.queuing == 0)
  queued = worked.count(second => second.queuing > 0)
  verdict = if (idle - queued) * 10 >= worked.size {
    "trucks"
  } else if (queued - idle) * 10 >= worked.size {
    "excavator"
  } else {
    "neither"
  }

  longest = worked.map(second => second.queuing).max() else panic("it worked")
  [verdict, percent(idle, worked.size), percent(queued, worked.size), "{longest}"]
}

fn percent(part: Int, whole: Int) -> Text { "{(100.0 * F64(part) / F64(whole)).to_fixed(0)}%" }

// Returns the lines below the title of an excavator's section.
fn section(report: Str, excavator: Excavator) -> List<Text> {
  title = "SCARCITY at {excavator.name} in {excavator.zone}\n"
  [found] = report.split_text("\n\n").filter_map(part => part.strip_prefix(title)) else {
    panic("each excavator has one section")
  }

  found.lines().map(line => "{line}")
}

fn words(line: Str) -> List<Text> { line.words().map(word => "{word}") }

fn second_of(date: Str, clock: Str) -> Int {
  (time.parse("{date}T{clock}Z") else panic("it's a time")).seconds()
}

const no_verdict = "Too much of its loading was unclear to tell."

// Returns true if a stall or lunch split the loading of half or more of these loads.
fn are_too_unclear(loads: [Truth], conditions: Conditions) -> Bool {
  loads.count(truth => truth.time_in(conditions, :load) is none) * 2 >= loads.size
}

// `loads` are those of the excavator's that are in its log.
fn expect_overall(lines: [Text], seconds: [Second], loads: [Truth], conditions: Conditions) {
  if are_too_unclear(loads, conditions) {
    expect lines == [no_verdict]
  } else {
    expect words(lines[lines.size - 1]) == ["Overall"] + true_figures(seconds)
  }
}

fn Site.loads_of(self, excavator: Excavator) -> List<Truth> {
  @truths.filter(truth => truth.excavator == excavator.name)
}

test "every row on scarcity gives the waiting that really happened" (conditions: Conditions) {
  site = run_site(conditions)
  (_, report) = analyze(site.bucket_rows, site.truck_rows, conditions.time_off())
  for excavator in site.excavators {
    lines = section(report, excavator)
    seconds = site.seconds_at(excavator)
    expect_overall(lines, seconds, site.loads_of(excavator), conditions)
    if lines == [no_verdict] { continue }

    var covered_until = 0
    for line in lines[1..lines.size - 1] {
      row = words(line)
      (from, to) = (second_of(row[0], row[1]), second_of(row[2], row[3]))
      expect not seconds[covered_until..from].any(second => second.is_working)
      expect row[4..] == true_figures(seconds[from..to])
      covered_until = to

      // A row's verdict holds for each of its hours.
      for hour in from / 3600..=(to - 1) / 3600 {
        in_hour = seconds[max(from, hour * 3600)..min(to, (hour + 1) * 3600)]
        expect row[4] == true_figures(in_hour)[0]
      }
    }

    expect not seconds[covered_until..].any(second => second.is_working)
  }
}

type LoadCount = Int where 1 <= it <= 10

test "a hole in an excavator's log is left out, and the rest is as it really happened" (
  drawn: Conditions,
  before: LoadCount,
  lost: LoadCount,
) {
  // In a shared zone, the neighbor's buckets would match some of the lost ones' rises.
  conditions = Conditions { ..drawn, layout: each(:alone, :apart) }
  site = run_site(conditions)
  from = site.truths[before - 1].steps[2].end
  to = site.truths[before + lost].steps[2].start
  rows = site.bucket_rows.filter(row => not (row.excavator == "EX1" and from < row.time < to))

  (_, report) = analyze(rows, site.truck_rows, conditions.time_off())
  for excavator in site.excavators {
    var seconds = site.seconds_at(excavator), loads = site.loads_of(excavator)
    if excavator.name == "EX1" {
      for edit second in seconds[from..to] { second.is_working = false }
      loads.remove_range(before, before + lost)
    }

    expect_overall(section(report, excavator), seconds, loads, conditions)
  }
}

test "passing trucks' time is left out, and the rest is as it really happened" (
  conditions: Conditions,
) {
  check_passing_trucks(conditions)
}

test "passing trucks give no verdict to an excavator that stalled in half of its loads" {
  conditions = Conditions {
    seed: 0,
    layout: :apart,
    trucks: 3,
    logs_leaving: true,
    weighs_on_road: false,
    weighs_in_queue: true,
    has_instant_tips: false,
    has_lunch: true,
    casts_aside: true,
    has_gate: true,
    stalls: true,
  }

  site = run_site(conditions)
  expect are_too_unclear(site.loads_of(site.excavators[1]), conditions)
  check_passing_trucks(conditions)
}

fn check_passing_trucks(conditions: Conditions) {
  site = run_site(conditions)
  var rng = random.new(conditions.seed), rows = copy site.truck_rows, passes = List<(Int, Int)>()
  for count in 0..rng.between(1, 8) {
    entered = rng.below(6000)
    seen_elsewhere = entered + rng.between(1, 300)
    rows.push(Row { time: entered, truck: "P{count}", event: :arrive("Cut") })
    rows.push(Row { time: seen_elsewhere, truck: "P{count}", event: :arrive("Yard") })
    passes.push((entered, seen_elsewhere))
  }

  (_, report) = analyze(site.bucket_rows, rows, conditions.time_off())
  for excavator in site.excavators {
    var seconds = site.seconds_at(excavator)
    for now, edit second in seconds {
      if excavator.zone == "Cut" and passes.any(((from, to)) => from <= now < to) {
        second.is_working = false
      }
    }

    expect_overall(section(report, excavator), seconds, site.loads_of(excavator), conditions)
  }
}

// A round trip takes as long as loading about six trucks.
test "far too few trucks, or far too many, get the right blame, even if rows are lost" (
  drawn: Conditions,
  loses_rows: Bool,
) {
  (trucks, scarce) = each((1, "trucks"), (12, "excavator"))
  conditions = Conditions { ..drawn, trucks }
  site = run_site(conditions)
  var rng = random.new(conditions.seed)
  rows = if loses_rows { with_gaps(site.truck_rows, conditions, edit rng) } else { site.truck_rows }
  (found, report) = analyze(site.bucket_rows, rows, conditions.time_off())
  for excavator in site.excavators {
    lines = section(report, excavator)
    own = found.filter(cycle => cycle.excavator == excavator.name)
    if own.count(cycle => cycle.is_loading_unclear()) * 2 >= own.size {
      expect lines == [no_verdict]
    } else {
      expect words(lines[lines.size - 1])[..2] == ["Overall", scarce]
    }
  }
}

// A truck that tips in the zone where it's loaded logs only its first arrival.
test "if the cut and the tip are one zone, there's no verdict" (conditions: Conditions) {
  site = run_site(conditions)
  var has_arrived = Set<Text>(), rows = List<Row>()
  for row in in_order(site.truck_rows) {
    if row.event is :payload(_) | :tip_start(_) | :tip_end(_) {
      rows.push(row)
    } else if row.event is :arrive("Cut" | "Cut 2") and not has_arrived.has(row.truck) {
      has_arrived.add(row.truck)
      rows.push(row)
    }
  }

  (_, report) = analyze(site.bucket_rows, rows, conditions.time_off())
  for excavator in site.excavators { expect section(report, excavator) == [no_verdict] }
}
