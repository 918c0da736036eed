// Sets the printed totals, times, rates and plans beside what really happened on the made-up site.
import random
import ./logs { Distances, Job, TruckTypes }
import ./plan_sheet
import ./site { Conditions, Site, Truth, analyze, run_site }
import ./timeline { Phase }

fn median(values: [Int]) -> F64? {
  if values.is_empty() { return none }
  in_order = values.sorted()
  F64(in_order[(values.size - 1) / 2] + in_order[values.size / 2]) / 2.0
}

fn seconds_in(phase: Phase, truths: [Truth], conditions: Conditions) -> List<Int> {
  truths.filter_map(truth => truth.time_in(conditions, phase).map(time => time.seconds()))
}

fn typical_total(phases: [Phase], truths: [Truth], conditions: Conditions) -> F64? {
  var total = 0.0
  for phase in phases { total += try median(seconds_in(phase, truths, conditions)) }
  total
}

fn as_time(seconds: F64?) -> Text {
  whole = ((seconds else return "-") + 0.5).floor().to_int() else panic("it's small")
  "{whole / 60}:{(whole % 60).zero_pad(2)}"
}

fn as_ratio(above: F64?, below: F64?) -> Text {
  ((above else return "-") / (below else return "-")).to_fixed(1)
}

// Returns the report's lines, with no padding or commas.
fn plain_lines(report: Str) -> List<Text> {
  report.replace(",", "").lines().map(line => line.words().list().join(" "))
}

test "the totals count each real bucket, load and tonne once" (conditions: Conditions) {
  site = run_site(conditions)
  (_, report) = analyze(site.bucket_rows, site.truck_rows, conditions.time_off())
  lines = plain_lines(report)
  hauled = site.truths.sum(truth => truth.buckets)
  expect lines.has("Buckets into trucks {hauled}")
  expect lines.has("Buckets with no truck (not hauling) {site.cast_aside.size}")
  expect lines.has("Loads tipped {site.truths.size}")

  // A tip that lunch splits looks like two.
  split_tips = site.truths.count(truth => truth.has_split_tip(conditions))
  expect lines.has("Tips with no load (not hauling) {split_tips}")
  expect lines.has("Tonnes delivered {hauled * 6}.0")
}

// Gives most trucks a type, and leaves the others unlisted.
fn draw_types(site: Site) -> TruckTypes {
  var rng = random.new(site.conditions.seed), types: TruckTypes = Map()
  for truck in Set.of(site.truths.map(truth => truth.truck)) {
    if rng.chance(0.7) { types[truck] = "ADT{rng.between(3, 4)}0" }
  }

  types
}

// Only the roads to Fill have been measured.
const roads: Distances = Map.of_pairs([(("Cut", "Fill"), 1250), (("Cut 2", "Fill"), 1250)])

test "types change nothing but the routes" (conditions: Conditions) {
  site = run_site(conditions)
  (_, typed) =
    analyze(site.bucket_rows, site.truck_rows, conditions.time_off(), types: draw_types(site))
  (_, untyped) = analyze(site.bucket_rows, site.truck_rows, conditions.time_off())
  expect typed.cut_text("ROUTE").0 == untyped.cut_text("ROUTE").0
  expect typed.contains("SCARCITY")
    and typed.cut_text("SCARCITY").1 == untyped.cut_text("SCARCITY").1
}

test "each route's times and rates come from the real work, with no waiting" (
  conditions: Conditions,
) {
  site = run_site(conditions)
  types = each(Map(), draw_types(site))
  (_, report) = analyze(
    site.bucket_rows,
    site.truck_rows,
    conditions.time_off(),
    types: types,
    distances: roads,
  )
  lines = plain_lines(report)
  routes = site.truths.group_by(
    truth => (truth.excavator, truth.destination, types.get(truth.truck) else "")
  )
  expect lines.count(line => line.starts_with("ROUTE")) == routes.size

  for (name, destination, truck_type), truths in routes {
    excavator = site.excavators.first_where(each => each.name == name) else panic("it loaded")
    into = if truck_type == "" { "" } else { " into {truck_type}" }
    title = lines.find("ROUTE {excavator.zone} to {destination} loaded by {name}{into}")
    section = lines[(title else panic("the route is missing")) + 1..]

    tonnes = truths.map(truth => truth.buckets * 6)
    typical_load = median(tonnes) else panic("it has a load")
    loads = truths.size.with_noun("load", "loads")
    expect section[0].starts_with(
      "{loads} {tonnes.sum()}.0 t. A typical load is {typical_load.to_fixed(1)} t"
    )

    for phase in Phase.all {
      seconds = seconds_in(phase, truths, conditions)
      row = section[3 + Int(phase)]
      is_reusable = if phase is :load_queue | :tip_queue | :other_stops { "no" } else { "yes" }
      expect row.starts_with("{phase.title} {as_time(median(seconds))} ")
      expect row.ends_with(" {seconds.size} {is_reusable}")
    }

    cycle = typical_total([:spot, :load, :haul, :tip, :return_trip], truths, conditions)
    service = typical_total([:spot, :load], truths, conditions)
    expect section[12..16] == [
      "Cycle with no waiting (min:s) {as_time(cycle)}",
      "One truck (t/h) {as_ratio(typical_load * 3600.0, cycle)}",
      "Excavator if never short of trucks (t/h) {as_ratio(typical_load * 3600.0, service)}",
      "Trucks to keep it busy {as_ratio(cycle, service)}",
    ]

    if destination == "Fill" {
      expect section[16..18] == [
        "Haul speed (km/h) {as_ratio(4500.0, typical_total([:haul], truths, conditions))}",
        "Return speed (km/h) {as_ratio(4500.0, typical_total([:return_trip], truths, conditions))}",
      ]
    } else {
      expect section[16] == ""
    }
  }
}

fn draw_job(truth: Truth, site: Site, types: TruckTypes, edit rng: random.Rng) -> Job {
  excavator = site.excavators.first_where(each => each.name == truth.excavator)
  Job {
    name: "Job",
    origin: excavator?.zone else panic("it loaded"),
    destination: truth.destination,
    excavator: truth.excavator,
    truck_type: types.get(truth.truck),
    km: if rng.chance(0.3) { none } else { rng.between(1, 24) * 125 },
    m3: rng.between(1, 400) * 7500,
    density: rng.between(15, 24) * 100,
    trucks: if rng.chance(0.3) { none } else { rng.between(1, 16) },
  }
}

fn as_tenths(above: i128, below: i128) -> Text {
  tenths = (above * 20 + below) / (below * 2)
  "{tenths / 10}.{tenths % 10}"
}

// Works out a job's row by README.md's rules, in whole numbers and by counting up.
fn expected_row(job: Job, truths: [Truth], conditions: Conditions, efficiency: Int) -> Text {
  var halves = List<Int>(), loads_timed = truths.size
  for phase in [Phase.spot, Phase.load, Phase.haul, Phase.tip, Phase.return_trip] {
    seconds = seconds_in(phase, truths, conditions)
    typical = median(seconds) else return "Job,,,,,,,,,not timed"
    halves.push((typical * 2.0).to_int() else panic("it's small"))
    loads_timed = min(loads_timed, seconds.size)
  }

  if job.km is not none and job.destination != "Fill" { return "Job,,,,,,,,,no distance" }

  // These times are in 2,500ths of a second, since the roads are 1,250 m long.
  [spot, loading, haul, tip, back] = halves else panic("there are five")
  metres: Int = job.km else 1250
  service = (spot + loading) * 1250
  cycle = service + tip * 1250 + (haul + back) * metres

  var trucks: Int = job.trucks else 1
  while job.trucks is none and trucks * service < cycle { trucks += 1 }

  load = median(truths.map(truth => truth.buckets * 6))?.to_int() else panic("it's whole")
  grams = job.m3 * job.density
  var loads = 0
  while loads * load * 1_000_000 < grams { loads += 1 }

  // The rates, with this many trucks and one more, are in tonnes for each `hours`.
  hours = i128(cycle) * service * 100
  [tonnes, with_one_more] = [trucks, trucks + 1].map(count => {
    i128(min(count * service, cycle)) * load * 3600 * 2500 * efficiency
  }) else panic("there are two")

  scarce = if with_one_more > tonnes { "trucks" } else { "excavator" }
  note = if metres < 625 or metres > 2500 { "far from logged distance" } else { "" }
  "Job,{trucks},{loads},{as_tenths(cycle, 2500)},{as_tenths(tonnes, hours)},"
    + "{as_tenths(tonnes * 1000, hours * job.density)},"
    + "{as_tenths(hours * grams, tonnes * 1_000_000)},{scarce},{loads_timed},{note}"
}

test "each job is priced from the real work of its route, with no waiting" (
  conditions: Conditions,
) {
  site = run_site(conditions)
  types = draw_types(site)
  var rng = random.new(conditions.seed)
  efficiency = rng.between(1, 100)
  jobs = site.truths.map(truth => draw_job(truth, site, types, edit rng))
  (found, _) = analyze(site.bucket_rows, site.truck_rows, conditions.time_off())
  rows = plan_sheet.write(jobs, found, types, roads, conditions.time_off(), efficiency).lines()
  expect rows.size == jobs.size + 1

  for index, job in jobs {
    alike = site.truths.filter(truth => {
      truth.excavator == job.excavator
        and truth.destination == job.destination
        and types.get(truth.truck) == job.truck_type
    })

    expect rows[index + 1] == expected_row(job, alike, conditions, efficiency)
  }
}
