// Runs a made-up site, which knows what really happened, and checks that the program finds the
// same from its logs. The site calls none of the program's code.
import random
import ./analysis { Analysis }
import ./cycles { Cycle, Tolerances }
import ./logs { Distances, TruckTypes }
import ./report
import ./samples { at, between, no_breaks, usual, with_breaks }
import ./site_clock { SiteClock }
import ./site_logs { BucketRow, Event, Row, bucket_csv, in_order, truck_csv }
import ./span { Span }
import ./time_off { TimeOff }
import ./timeline { Phase }

pub type FleetSize = Int where 1 <= it <= 12

// Each excavator has its own trucks, and is given by the name of its zone.
pub table Layout | zones: List<Text> {
  alone          | ["Cut"]
  apart          | ["Cut", "Cut 2"]
  together       | ["Cut", "Cut"]
}

// How one run of the site works, and what its machines log.
pub data Conditions {
  seed: u64,
  layout: Layout,
  trucks: FleetSize,  // for each excavator
  logs_leaving: Bool,
  weighs_on_road: Bool,
  weighs_in_queue: Bool,   // an empty truck's reading falls while it waits
  has_instant_tips: Bool,  // a tip's two rows have the same time
  has_lunch: Bool,
  casts_aside: Bool,
  has_gate: Bool,  // a zone on the way, where trucks queue in both directions
  stalls: Bool,    // the excavator sometimes stops for longer than `max_pause`
}

pub const lunch_start = 3000
pub const lunch_end = 4800

// What a truck really did, from one second to another.
pub data Step { phase: Phase, start: Int, end: Int, is_waiting: Bool = false }

pub data Truth {
  truck: Text,
  excavator: Text,
  destination: Text,
  buckets: Int,
  stalled_bucket: Int?,  // the one that came after a stall, counting from 1
  steps: List<Step>,
}

fn Truth.now(self) -> Int { @steps[@steps.size - 1].end }

pub fn Truth.row(self, time: Int, event: Event) -> Row { Row { time, truck: @truck, event } }

fn Truth.add(edit self, phase: Phase, end: Int, is_waiting: Bool = false) {
  @steps.push(Step { phase, start: @now(), end, is_waiting })
}

pub data Excavator {
  name: Text,
  zone: Text,
  parity: Int,  // of the seconds between its buckets
  bucket_times: List<Int> = [],
}

fn Excavator.free_from(self) -> Int { @bucket_times.last() else 0 }

pub data Site {
  conditions: Conditions,
  extra_delay: Int,  // in seconds, before the reading for each bucket
  rng: random.Rng,
  bucket_rows: List<BucketRow> = [],
  cast_aside: List<BucketRow> = [],  // those that went into no truck
  truck_rows: List<Row> = [],
  excavators: List<Excavator> = [],
  truths: List<Truth> = [],
}

// Everyone stops for lunch, and then carries on with what they were doing.
fn Site.after(edit self, start: Int, least: Int, most: Int) -> Int {
  end = start + @rng.between(least, most)
  if @conditions.has_lunch and start <= lunch_start < end {
    end + lunch_end - lunch_start
  } else {
    end
  }
}

fn Site.log(edit self, time: Int, truck: Str, event: Event) {
  @truck_rows.push(Row { time, truck, event })
}

// One excavator's buckets are an even time apart and the other's an odd time, since the logs can't
// tell apart two that swing in step.
fn Site.swing(edit self, edit excavator: Excavator, from: Int) -> Int {
  var now = @after(from, 22, 39)
  if (now - excavator.free_from()) % 2 != excavator.parity { now = @after(now, 1, 1) }
  excavator.bucket_times.push(now)
  @bucket_rows.push(BucketRow { time: now, excavator: excavator.name, zone: excavator.zone })
  now
}

// Queues a truck at the excavator, and fills it.
fn Site.fill(edit self, edit excavator: Excavator, truck: Str, arrived: Int) -> Truth {
  @log(arrived, truck, :arrive(excavator.zone))
  if @conditions.casts_aside and @rng.chance(0.3) {
    _ = @swing(edit excavator, excavator.free_from())
    @cast_aside.extend(@bucket_rows.last_items(1))
  }

  buckets = @rng.between(3, 6)
  stalled_bucket: Int? = if @conditions.stalls and @rng.chance(0.2) {
    @rng.between(1, buckets)
  } else {
    none
  }

  // In a shared zone, only a steady delay tells a truck's own excavator from its neighbor.
  steady_delay = @rng.between(-3, 8)

  var ready = max(arrived, excavator.free_from()), times = List<Int>()
  for count in 1..=buckets {
    var from = times.last() else ready
    if stalled_bucket == count { from = @after(from, 181, 600) }
    if count == 1 { ready = from }
    times.push(@swing(edit excavator, from))
    delay = if @conditions.layout is :together { steady_delay } else { @rng.between(-3, 8) }
    @log(excavator.free_from() + delay + @extra_delay, truck, :payload(F64(count * 6)))
  }

  if @conditions.weighs_in_queue {
    if @rng.chance(0.5) { @log(arrived - 100, truck, :payload(0.8)) }
    @log(@rng.between(arrived + 1, times[0] - 4), truck, :payload(F64(-@rng.below(2))))
  }

  Truth {
    truck,
    excavator: excavator.name,
    destination: if @rng.chance(0.7) { "Fill" } else { "Spoil" },
    buckets,
    stalled_bucket,
    steps: [
      Step { phase: :load_queue, start: arrived, end: ready, is_waiting: true },
      Step { phase: :spot, start: ready, end: times[0] },
      Step { phase: :load, start: times[0], end: excavator.free_from() },
    ],
  }
}

fn Site.drive(edit self, edit truth: Truth, phase: Phase, from: Str) {
  if @conditions.logs_leaving {
    // It pulls out of the zone, which is part of a tip that has one time.
    is_tipping = phase is :return_trip and @conditions.has_instant_tips
    truth.add(if is_tipping { :tip } else { :other_stops }, @after(truth.now(), 9, 9))
    @log(truth.now(), truth.truck, :leave(from))
  }

  if @conditions.has_gate {
    truth.add(phase, @after(truth.now(), 70, 100))
    @log(truth.now(), truth.truck, :arrive("Gate"))
    truth.add(:other_stops, @after(truth.now(), 1, 200), is_waiting: true)
    if @conditions.logs_leaving { @log(truth.now(), truth.truck, :leave("Gate")) }
  }

  truth.add(phase, @after(truth.now(), 150, 400))
  if @conditions.weighs_on_road {
    tonnes = if phase is :haul { truth.buckets * 6 } else { 0 }
    @log(truth.now() - @rng.between(1, 90), truth.truck, :payload(F64(tonnes)))
  }
}

// Takes one truck from its arrival in the cut to its next, and returns the time of that.
fn Site.cycle(edit self, edit excavator: Excavator, truck: Str, arrived: Int) -> Int {
  var truth = @fill(edit excavator, truck, arrived)
  @drive(edit truth, :haul, excavator.zone)
  @log(truth.now(), truck, :arrive(truth.destination))
  truth.add(:tip_queue, @after(truth.now(), 1, 200), is_waiting: true)
  @log(truth.now(), truck, :tip_start(""))
  body_down = @after(truth.now(), 40, 70)
  @log(if @conditions.has_instant_tips { truth.now() } else { body_down }, truck, :tip_end(""))

  // With one time and no `leave` row, nothing parts the tip from the return.
  is_in_return = @conditions.has_instant_tips and not @conditions.logs_leaving
  truth.add(if is_in_return { :return_trip } else { :tip }, body_down)
  @drive(edit truth, :return_trip, truth.destination)
  @truths.push(truth)
  truth.now()
}

fn Site.work(edit self, take excavator: Excavator) {
  names = List.filled_by(@conditions.trucks, truck => "{excavator.name}-T{truck}")
  var arrivals = List.filled_by(@conditions.trucks, truck => truck * 20)
  for _ in 0..25 {
    next = arrivals.find_min_by(arrival => arrival) else panic("there's a truck")
    arrivals[next] = @cycle(edit excavator, names[next], arrivals[next])
  }

  for truck, arrival in arrivals { @log(arrival, names[truck], :arrive(excavator.zone)) }
  @excavators.push(excavator)
}

pub fn run_site(conditions: Conditions, extra_delay: Int = 0) -> Site {
  var site = Site { conditions, extra_delay, rng: random.new(conditions.seed) }
  for index, zone in conditions.layout.zones {
    site.work(Excavator { name: "EX{index + 1}", zone, parity: index })
  }

  site.rng.shuffle(edit site.bucket_rows)
  site.rng.shuffle(edit site.truck_rows)
  site
}

// Gives the rows to the program as CSV, and returns its cycles and its report.
pub fn analyze(
  bucket_rows: [BucketRow],
  truck_rows: [Row],
  time_off: TimeOff,
  tolerances: Tolerances = usual,
  types: TruckTypes = Map(),
  distances: Distances = Map(),
) -> (List<Cycle>, Text) {
  var clock = SiteClock()
  buckets = logs.read_buckets(bucket_csv(bucket_rows), edit clock)
  log = logs.read_trucks(truck_csv(truck_rows), edit clock)
  analysis = Analysis(buckets, log, tolerances)
  (analysis.cycles, report.write(analysis, types, distances, time_off, clock))
}

// Returns the cycles in order of excavator, and then of loading.
fn rebuild(bucket_rows: [BucketRow], truck_rows: [Row]) -> List<Cycle> {
  (found, text) = analyze(bucket_rows, truck_rows, no_breaks)
  expect not text.contains("NaN")
  found.sorted_by(cycle => (cycle.excavator[..], cycle.timeline.stretches[2].span.start))
}

pub fn Conditions.time_off(self) -> TimeOff {
  with_breaks(if @has_lunch { [between(lunch_start, lunch_end)] } else { [] })
}

pub fn Truth.steps_in(self, phase: Phase) -> List<Step> {
  @steps.filter(step => step.phase == phase)
}

pub fn Truth.meets_lunch(self, conditions: Conditions, phase: Phase) -> Bool {
  conditions.has_lunch
    and @steps_in(phase).any(step => step.start < lunch_end and lunch_start < step.end)
}

// A tip whose rows are on either side of lunch looks like two, with a stop between them.
pub fn Truth.has_split_tip(self, conditions: Conditions) -> Bool {
  not conditions.has_instant_tips and @meets_lunch(conditions, :tip)
}

fn Truth.length(self, phase: Phase) -> Duration {
  @steps_in(phase).sum(step => step.end - step.start) * 1s
}

// Returns the time that complete logs should give a phase, or none if they can't give a fair one.
pub fn Truth.time_in(self, conditions: Conditions, phase: Phase) -> Duration? {
  is_loading_split = @meets_lunch(conditions, :load) or (@stalled_bucket else 1) > 1
  is_gate_stop_unknown = conditions.has_gate and not conditions.logs_leaving
  is_hidden = match phase {
    :load_queue => is_loading_split or @meets_lunch(conditions, :spot)
    :spot => is_loading_split or @stalled_bucket == 1
    :load => is_loading_split
    :haul | :return_trip => is_gate_stop_unknown
    :other_stops => is_gate_stop_unknown or @has_split_tip(conditions)
    :tip_queue | :tip => false
  }

  if is_hidden or @meets_lunch(conditions, phase) { return none }

  // The logs don't say when a stall ended, so the swing after it is put down to queuing.
  if phase is :load_queue and @stalled_bucket == 1 { return @length(:load_queue) + @length(:spot) }

  @length(phase)
}

// Every load has to be as it really was, and so does every phase but those in its `untimed`, if
// that's given.
pub fn expect_truth(site: Site, truck_rows: [Row], untimed: [List<Phase>] = []) {
  found = rebuild(site.bucket_rows, truck_rows)
  expect found.size == site.truths.size

  time_off = site.conditions.time_off()
  for index, truth in site.truths {
    cycle = found[index]
    expect cycle.truck == truth.truck and cycle.excavator == truth.excavator
    expect cycle.destination == truth.destination
    expect cycle.bucket_count == truth.buckets and cycle.payload == truth.buckets * 6000
    for phase in Phase.all {
      is_untimed = not untimed.is_empty() and untimed[index].has(phase)
      expect cycle.timeline.time_in(phase, time_off)
        == if is_untimed { none } else { truth.time_in(site.conditions, phase) }
    }
  }
}

test "every load and every phase is found as it really happened" (conditions: Conditions) {
  site = run_site(conditions)
  expect_truth(site, site.truck_rows)
}

test "with no zone around a tip, either of its rows can say where the load went" (
  conditions: Conditions,
) {
  (start_names_zone, end_names_zone) = each((true, false), (false, true), (true, true))
  site = run_site(conditions)
  var destinations = Map<Text, Text>(), rows = List<Row>()
  for row in in_order(site.truck_rows) {
    match row.event {
      :arrive(zone) | :leave(zone) if zone is "Fill" | "Spoil" => destinations[row.truck] = zone
      :tip_start(_) if start_names_zone =>
        rows.push(Row { ..row, event: :tip_start(destinations[row.truck]) })
      :tip_end(_) if end_names_zone =>
        rows.push(Row { ..row, event: :tip_end(destinations[row.truck]) })
      else => rows.push(row)
    }
  }

  // With no row to show it gone, a truck's stuck soil can match a bucket, as README.md's limits
  // say.
  found = rebuild(site.bucket_rows, rows).filter(cycle => cycle.fate is :tipped(_))
  expect found.size == site.truths.size
  for index, truth in site.truths {
    // A tip that lunch splits looks like two, and only the first has the load.
    if not start_names_zone and truth.has_split_tip(conditions) { continue }
    expect found[index].destination == truth.destination
    expect found[index].timeline.time_in(:haul, conditions.time_off()) is none
  }
}

test "a zone that overlaps the cut or the tip changes nothing, however long the queue" (
  conditions: Conditions,
) {
  site = run_site(conditions)
  var rng = random.new(conditions.seed), entries = List<Row>(), exits = List<Row>()
  for truth in site.truths {
    // A reading can come 3 s before its bucket.
    at_cut = (truth.steps[0].start, truth.steps[1].end - 3)
    at_tip = truth.steps_in(:tip_queue)[0]
    for (arrived, work_starts) in [at_cut, (at_tip.start, at_tip.end)] {
      left = rng.between(arrived, work_starts - 1)
      entries.push(truth.row(arrived, :arrive("Ramp")))
      exits.push(truth.row(left, :leave("Ramp")))
    }
  }

  (found, report) =
    analyze(site.bucket_rows, entries + site.truck_rows + exits, conditions.time_off())
  expect found.count(cycle => cycle.fate is :tipped(_)) == site.truths.size

  (_, expected) = analyze(site.bucket_rows, site.truck_rows, conditions.time_off())
  expect report == expected
}

// Loses a fifth of the rows, but never a whole tip along with an arrival in the cut next to it, nor
// every row of a stop at the gate, nor every zone's row between the stops on either side of a tip
// with one time.
pub fn with_gaps(truck_rows: [Row], conditions: Conditions, edit rng: random.Rng) -> List<Row> {
  var kept = List<Row>(), landmarks_lost = Map<Text, Int>(), is_at_gate_unseen = Map<Text, Bool>()
  var zones_lost = Map<Text, Text>()  // since each truck's last arrival or leave row that was kept
  for row in in_order(truck_rows) {
    Row { truck, event, .. } = row
    edit zones = zones_lost.get_or_insert(truck, "")
    edit lost = landmarks_lost.get_or_insert(truck, 0)
    var is_lost = rng.chance(0.2)
    if event is :arrive("Cut" | "Cut 2") | :tip_start(_) | :tip_end(_) {
      is_lost = is_lost and lost < 2
      lost = if is_lost { lost + 1 } else { 0 }
    } else if event is :arrive("Gate") {
      would_join_stops =
        conditions.has_instant_tips and zones is "Gate Fill Fill " | "Gate Spoil Spoil "
      is_lost = is_lost and conditions.logs_leaving and not would_join_stops
      is_at_gate_unseen[truck] = is_lost
    } else if event is :leave("Gate") {
      is_lost = is_lost and not is_at_gate_unseen[truck]
    }

    if event is :arrive(zone) | :leave(zone) {
      zones = if is_lost { "{zones}{zone} " } else { "" }
    }

    if not is_lost { kept.push(row) }
  }

  kept
}

fn Truth.found_in(self, found: [Cycle]) -> List<Cycle> {
  found.filter(cycle => {
    cycle.truck == @truck
      and at(@steps[0].start) <= cycle.timeline.stretches[2].span.start <= at(@now())
  })
}

fn Truth.is_miscredited(self, found: [Cycle]) -> Bool {
  @found_in(found).any(cycle => cycle.excavator != @excavator)
}

fn Step.overlap(self, span: Span) -> Duration {
  min(span.end, at(@end)) - max(span.start, at(@start))
}

// Some losses can leave no trace, so that no program could tell them from slow work, and they're
// left out here: a bucket that was cast aside, a bucket along with its payload reading, a whole
// stop at the gate, a whole cycle of a truck's, and the four rows whose loss makes a tip with one
// time seem to be at the gate.
test "when rows are lost, no real queuing or break gets into a reusable time" (
  conditions: Conditions,
  loses_buckets: Bool,
) {
  _ = waits_counted_as_work(conditions, loses_buckets)
}

test "a load that a lost bucket gives to the neighbor can count a short wait as work" {
  conditions = Conditions {
    seed: 5,
    layout: :together,
    trucks: 5,
    logs_leaving: true,
    weighs_on_road: false,
    weighs_in_queue: false,
    has_instant_tips: false,
    has_lunch: false,
    casts_aside: true,
    has_gate: false,
    stalls: true,
  }

  expect waits_counted_as_work(conditions, loses_buckets: true) == [6s]
}

test "with rows lost, a reading that falls in the queue doesn't make a wait look like work" {
  conditions = Conditions {
    seed: 9,
    layout: :apart,
    trucks: 6,
    logs_leaving: true,
    weighs_on_road: false,
    weighs_in_queue: true,
    has_instant_tips: false,
    has_lunch: false,
    casts_aside: false,
    has_gate: false,
    stalls: true,
  }

  expect waits_counted_as_work(conditions, loses_buckets: each(false, true)) == []
}

test "with rows lost, a tip with one time doesn't run through a queue at the gate" {
  conditions = Conditions {
    seed: 15,
    layout: :apart,
    trucks: 3,
    logs_leaving: true,
    weighs_on_road: false,
    weighs_in_queue: true,
    has_instant_tips: true,
    has_lunch: false,
    casts_aside: true,
    has_gate: true,
    stalls: false,
  }

  expect waits_counted_as_work(conditions, loses_buckets: false) == []
}

// Loses some rows, and checks that the only such waits are those that README.md's limits allow.
fn waits_counted_as_work(conditions: Conditions, loses_buckets: Bool) -> List<Duration> {
  var site = run_site(conditions)
  var rng = random.new(conditions.seed)
  if loses_buckets {
    site.bucket_rows.retain(row => site.cast_aside.has(row) or not rng.chance(0.1))
  } else {
    site.truck_rows = with_gaps(site.truck_rows, conditions, edit rng)
  }

  found = rebuild(site.bucket_rows, site.truck_rows)
  expect found.count(cycle => cycle.fate is :tipped(_)) <= site.truths.size

  var waits = List<Duration>()
  for cycle in found {
    for stretch in cycle.timeline.stretches {
      is_timed = cycle.timeline.time_in(stretch.phase, conditions.time_off()) is not none
      if not stretch.phase.is_reusable or not is_timed { continue }

      if conditions.has_lunch {
        expect stretch.span.end <= at(lunch_start) or at(lunch_end) <= stretch.span.start
      }

      for index, truth in site.truths {
        if truth.truck != cycle.truck { continue }
        for step in truth.steps.filter(step => step.is_waiting) {
          wait = step.overlap(stretch.span)
          if wait <= 0s { continue }

          // In a shared zone, a lost row can leave the neighbor with the most matches, and it then
          // has to get the load. So that load, or the next, can count a short wait as work.
          expect conditions.layout is :together and stretch.phase is :spot | :load
          expect site.truths[max(index - 1, 0)..=index].any(load => load.is_miscredited(found))
          expect wait <= usual.max_pause
          waits.push(wait)
        }
      }
    }
  }

  waits
}

test "when rows are lost, no return from a known load is timed as queuing or spotting" (
  conditions: Conditions,
) {
  site = run_site(conditions)
  var rng = random.new(conditions.seed)
  found = rebuild(site.bucket_rows, with_gaps(site.truck_rows, conditions, edit rng))
  for truth in site.truths.filter(truth => not truth.found_in(found).is_empty()) {
    for cycle in found.filter(cycle => cycle.truck == truth.truck) {
      for stretch in cycle.timeline.stretches {
        if stretch.phase is :load_queue | :spot
            and truth.steps_in(:return_trip).any(step => step.overlap(stretch.span) > 0s) {
          expect cycle.timeline.time_in(stretch.phase, conditions.time_off()) is none
        }
      }
    }
  }
}
