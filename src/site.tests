// Runs a made-up site, which knows what really happened, and checks that the program finds the
// same from its logs. The site calls none of the program's code.
import random
import time
import ./breaks { Breaks }
import ./cycles { Cycle }
import ./fleet
import ./logs
import ./report
import ./samples { at, between, usual }
import ./site_clock { SiteClock }
import ./timeline { Phase }

type FleetSize = Int where 1 <= it <= 8

data Plan { seed: u64, trucks: FleetSize, logs_leaving: Bool, has_lunch: Bool, casts_aside: Bool }

const lunch_start = 3000
const lunch_end = 4800

// `marks` are the times at which each of `phases` starts, and then the time at which the last ends.
data Truth { truck: Text, destination: Text, buckets: Int, marks: List<Int> }

const phases: [Phase; 7] = [:load_queue, :spot, :load, :haul, :tip_queue, :tip, :return_trip]

data Site {
  plan: Plan,
  rng: random.Rng,
  bucket_rows: List<Text> = [],
  cast_aside: List<Text> = [],  // the bucket rows that went into no truck
  truck_rows: List<Text> = [],
  excavator_free: Int = 0,
  truths: List<Truth> = [],
}

// Everyone stops for lunch, and then carries on with what they were doing.
fn Site.after(edit self, start: Int, least: Int, most: Int) -> Int {
  end = start + @rng.between(least, most)
  if @plan.has_lunch and start <= lunch_start < end { end + lunch_end - lunch_start } else { end }
}

fn Site.log(edit self, seconds: Int, truck: Str, rest: Str) {
  @truck_rows.push("{time.format(at(seconds))},{truck},{rest}")
}

fn Site.swing(edit self, from: Int) -> Int {
  @excavator_free = @after(from, 22, 40)
  @bucket_rows.push("{time.format(at(@excavator_free))},EX1,Cut")
  @excavator_free
}

// Takes one truck from its arrival in the cut to its next, and returns the time of that.
fn Site.cycle(edit self, truck: Str, arrived: Int) -> Int {
  @log(arrived, truck, "arrive,Cut,")
  if @plan.casts_aside and @rng.chance(0.3) {
    _ = @swing(@excavator_free)
    @cast_aside.extend(@bucket_rows.last_items(1))
  }

  ready = max(arrived, @excavator_free)

  buckets = @rng.between(3, 6)
  var times = List<Int>()
  for count in 1..=buckets {
    times.push(@swing(times.last() else ready))
    @log(@excavator_free + @rng.between(-3, 8), truck, "payload,,{count * 6}")
  }

  loaded = @excavator_free
  destination = if @rng.chance(0.7) { "Fill" } else { "Spoil" }
  at_tip = @after(loaded, 200, 400)
  tip_start = @after(at_tip, 1, 200)
  tip_end = @after(tip_start, 40, 70)
  back = @after(tip_end, 150, 300)

  if @plan.logs_leaving { @log(loaded + 9, truck, "leave,Cut,") }
  @log(at_tip, truck, "arrive,{destination},")
  @log(tip_start, truck, "tip_start,,")
  @log(tip_end, truck, "tip_end,,")
  if @plan.logs_leaving { @log(tip_end + 9, truck, "leave,{destination},") }

  marks: List<Int> = [arrived, ready, times[0], loaded, at_tip, tip_start, tip_end, back]
  @truths.push(Truth { truck, destination, buckets, marks })
  back
}

fn run_site(plan: Plan) -> Site {
  var site = Site { plan, rng: random.new(plan.seed) }
  var arrivals = List.filled_by(plan.trucks, truck => truck * 20)
  for _ in 0..25 {
    next = arrivals.find_min_by(arrival => arrival) else panic("there's a truck")
    arrivals[next] = site.cycle("T{next}", arrivals[next])
  }

  for truck, arrival in arrivals { site.log(arrival, "T{truck}", "arrive,Cut,") }
  site.rng.shuffle(edit site.bucket_rows)
  site.rng.shuffle(edit site.truck_rows)
  site
}

// Runs the whole program but main, and returns the cycles in order of loading.
fn rebuild(bucket_rows: [Text], truck_rows: [Text]) -> List<Cycle> {
  var clock = SiteClock()
  buckets = logs.read_buckets("time,excavator,zone\n{bucket_rows.join("\n")}", edit clock)
  rows = logs.read_trucks("time,truck,event,zone,tonnes\n{truck_rows.join("\n")}", edit clock)
  trucks = fleet.replay(rows, usual.min_rise)
  found = cycles.rebuild(buckets, trucks, usual)
  expect not report.write(buckets, trucks, found, Breaks([]), 2h, clock).contains("NaN")
  found.sorted_by(cycle => cycle.timeline.stretches[2].span.start)
}

fn Plan.breaks(self) -> Breaks {
  Breaks(if @has_lunch { [between(lunch_start, lunch_end)] } else { [] })
}

fn Truth.meets_lunch(self, plan: Plan, phase: Int) -> Bool {
  plan.has_lunch and @marks[phase] < lunch_end and lunch_start < @marks[phase + 1]
}

fn Truth.length(self, plan: Plan, phase: Int) -> Duration {
  pulling_out = if plan.logs_leaving and phases[phase] is :haul | :return_trip { 9 } else { 0 }
  (@marks[phase + 1] - @marks[phase] - pulling_out) * 1s
}

test "every load and every phase is found as it really happened" (plan: Plan) {
  site = run_site(plan)
  found = rebuild(site.bucket_rows, site.truck_rows)
  expect found.size == site.truths.size

  for index, truth in site.truths {
    cycle = found[index]
    expect cycle.truck == truth.truck and cycle.destination == truth.destination
    expect cycle.bucket_count == truth.buckets and cycle.payload == truth.buckets * 6000

    // Lunch in the midst of loading hides where the queuing ended.
    is_loading_split = truth.meets_lunch(plan, 1) or truth.meets_lunch(plan, 2)
    for position, phase in phases {
      time = cycle.timeline.time_in(phase, plan.breaks(), 2h)
      if truth.meets_lunch(plan, position) {
        expect time is none
      } else if position <= 2 and is_loading_split {
        expect time is none or time == truth.length(plan, position)
      } else {
        expect time == truth.length(plan, position)
      }
    }
  }
}

// Loses a fifth of the rows, but never a whole tip along with an arrival in the cut next to it.
fn with_gaps(truck_rows: [Text], edit rng: random.Rng) -> List<Text> {
  var kept = List<Text>(), landmarks_lost = Map<Text, Int>()
  for row in truck_rows.sorted() {
    edit lost = landmarks_lost.get_or_insert(row.split(',').get(1) else panic("no truck"), 0)
    var is_lost = rng.chance(0.2)
    if row.contains("arrive,Cut") or row.contains("tip_") {
      is_lost = is_lost and lost < 2
      lost = if is_lost { lost + 1 } else { 0 }
    }

    if not is_lost { kept.push(row) }
  }

  kept
}

// Some losses can leave no trace, so that no program could tell them from slow work, and they're
// left out here: a bucket that was cast aside, a bucket along with its payload reading, and a whole
// cycle of a truck's.
test "when rows are lost, no real queuing or break gets into a reusable time" (
  plan: Plan,
  loses_buckets: Bool,
) {
  var site = run_site(plan)
  var rng = random.new(plan.seed)
  if loses_buckets {
    site.bucket_rows.retain(row => site.cast_aside.has(row) or not rng.chance(0.1))
  } else {
    site.truck_rows = with_gaps(site.truck_rows, edit rng)
  }

  found = rebuild(site.bucket_rows, site.truck_rows)
  expect found.count(cycle => cycle.fate is :tipped(_)) <= site.truths.size
  for cycle in found {
    for stretch in cycle.timeline.stretches {
      is_timed = cycle.timeline.time_in(stretch.phase, plan.breaks(), 2h) is not none
      if not stretch.phase.is_reusable or not is_timed { continue }

      if plan.has_lunch {
        expect stretch.span.end <= at(lunch_start) or at(lunch_end) <= stretch.span.start
      }

      for truth in site.truths.filter(truth => truth.truck == cycle.truck) {
        for position, phase in phases {
          start = max(stretch.span.start, at(truth.marks[position]))
          end = min(stretch.span.end, at(truth.marks[position + 1]))
          if start < end { expect phase.is_reusable }
        }
      }
    }
  }
}
