// Writes the report that an estimator reads.
part proofs/report

import printf
import unicode
import ./analysis { Analysis }
import ./cycles { Cycle, have_own_tips }
import ./logs { Distances, TruckTypes }
import ./routes { Route }
import ./scarcity { Face, Period }
import ./site_clock { SiteClock }
import ./time_off { TimeOff }
import ./timeline { Phase }

pub fn write(
  analysis: Analysis,
  types: TruckTypes,
  distances: Distances,
  time_off: TimeOff,
  clock: SiteClock,
) -> Text {
  // Each route that's written sums up its own tipped loads, with these breaks left out.
  claim before route_section(route, _) {
    route.sums_up(analysis.cycles.filter(cycle => route.has_load(cycle, types)), time_off)
  }

  var sections: List<Text> = [totals(analysis, time_off.breaks.spans.size)]
  for route in routes.summarize(analysis.cycles, types, time_off) {
    sections.push(route_section(route, distances))
  }

  for face in scarcity.survey(analysis, time_off, clock) {
    sections.push(face_section(face, clock))
  }

  sections.join("\n")
}

spec fn delivered_by(tip: Int, cycles: [Cycle]) -> Int {
  cycles.first_where(cycle => cycle.fate is :tipped(own) and own == tip)?.payload else 0
}

// Accounts for every bucket, load and tip, so that a reader can see how much the rates rest on.
fn totals(analysis: Analysis, break_count: Size) -> Text {
  // The tonnes delivered count each tip once, with one load's payload or with nothing.
  claim before logs.tonnes(kilograms) {
    kilograms
      == range_list(0, analysis.history.tips.size).sum(tip => delivered_by(tip, analysis.cycles))
  }

  cycles = analysis.cycles
  tip_count = analysis.history.tips.size
  proof sum_by_tip(cycles, tip_count)

  loaded = cycles.sum(cycle => cycle.bucket_count)
  tipped = cycles.filter(cycle => cycle.fate is :tipped(_))
  counts: List<(Str, Int)> = [
    ("Buckets into trucks", loaded),
    ("Buckets with no truck (not hauling)", analysis.buckets.size - loaded),
    ("Loads tipped", tipped.size),
    ("Loads with no tip logged", cycles.count(cycle => cycle.fate is :not_tipped)),
    ("Part loads, topped up later", cycles.count(cycle => cycle.fate is :topped_up)),
    ("Tips with no load (not hauling)", tip_count - tipped.size),
    ("Loads whose loading was unclear", cycles.count(cycle => cycle.is_loading_unclear())),
    ("Scheduled breaks given", break_count),
  ]

  var figures = counts.map(((title, count)) => (title, some(count.with_commas())))
  if analysis.ignored_readings > 0 {
    figures.push(("Wild readings (ignored)", analysis.ignored_readings.with_commas()))
  }

  figures.push(("Tonnes delivered", decimal(logs.tonnes(tipped.sum(cycle => Int(cycle.payload))))))
  "TOTALS\n{figure_table(figures)}"
}

fn route_section(route: Route, distances: Distances) -> Text {
  destination = route.destination else "an unknown place"
  var title = "ROUTE {route.origin} to {destination}, loaded by {route.excavator}"
  if route.truck_type is some(name) { title += " into {name}" }
  loads = route.payload.samples.with_noun("load", "loads")
  median = route.buckets.median
  buckets = if median == 1.0 { "1 bucket" } else { "{median} buckets" }
  payload = decimal(route.payload.median)
  """
    {printf.replace_control_chars(title)}
    {loads}, {decimal(logs.tonnes(route.kilograms))} t. A typical load is {payload} t, in {buckets}.

    {phase_table(route)}
    {rate_table(route, distances)}
    """
}

fn phase_table(route: Route) -> Text {
  var rows: List<List<Text>> = [
    ["Phase (min:s)", "Typical", "Middle half", "Loads timed", "Reusable"],
  ]
  for phase in Phase.all {
    is_reusable = if phase.is_reusable { "yes" } else { "no" }
    if route.seconds.get(phase) is some(seconds) {
      middle_half = "{minutes(seconds.low)} to {minutes(seconds.high)}"
      samples = seconds.samples.with_commas()
      rows.push([phase.title, minutes(seconds.median), middle_half, samples, is_reusable])
    } else {
      rows.push([phase.title, "-", "-", "0", is_reusable])
    }
  }

  unicode.format_table(rows, [:left, :right, :right, :right])
}

fn rate_table(route: Route, distances: Distances) -> Text {
  var figures: List<(Str, Text?)> = [
    ("Cycle with no waiting (min:s)", route.cycle_seconds().map(total => minutes(total))),
    ("One truck (t/h)", route.truck_tonnes_per_hour().map(rate => decimal(rate))),
    (
      "Excavator, if never short of trucks (t/h)",
      route.excavator_tonnes_per_hour().map(rate => decimal(rate)),
    ),
    ("Trucks to keep it busy", route.trucks_to_keep_busy().map(trucks => decimal(trucks))),
  ]
  if route.distance(distances) is some(km) {
    (haul, back) = route.speeds(km)
    for (title, speed) in [("Haul speed (km/h)", haul), ("Return speed (km/h)", back)] {
      figures.push((title, speed.map(known => known.to_one_decimal().with_commas())))
    }
  }

  figure_table(figures)
}

fn face_section(face: Face, clock: SiteClock) -> Text {
  // No row with a verdict is written where half or more of the loading was unclear.
  claim if face.loads.all > 0 and face.loads.unclear >= face.loads.all - face.loads.unclear {
    period_row never called
  }

  title = printf.replace_control_chars("SCARCITY at {face.name.excavator} in {face.name.zone}")
  var overall = face.periods.first() else return "{title}\nIt did too little work to tell.\n"
  if face.is_too_unclear() {
    return "{title}\nToo much of its loading was unclear to tell.\n"
  }

  for period in face.periods[1..] { overall.extend(period) }

  var rows: List<List<Text>> = [
    ["From", "To", "Scarce", "No truck", "Trucks queuing", "Longest queue"],
  ]
  for period in face.periods {
    rows.push(period_row(clock.show(period.span.start), clock.show(period.span.end), period))
  }

  rows.push(period_row("Overall", "", overall))
  "{title}\n{unicode.format_table(rows, [:left, :left, :left, :right, :right, :right])}"
}

fn period_row(from: Str, to: Str, period: Period) -> List<Text> {
  [
    from,
    to,
    period.scarce().name,
    percent(period.no_truck, period.worked),
    percent(period.with_queue, period.worked),
    "{period.longest_queue}",
  ]
}

fn percent(part: Duration, whole: Duration) -> Text {
  "{(100.0 * part.float_seconds() / whole.float_seconds()).to_fixed(0)}%"
}

fn figure_table(figures: [(Str, Text?)]) -> Text {
  var rows = List<List<Text>>()
  for (title, figure) in figures { rows.push([title, figure else "-"]) }
  unicode.format_table(rows, [:left, :right])
}

fn decimal(number: F64) -> Text { number.to_fixed(1).with_commas() }

// Returns text such as "12:05", for 12 minutes and 5 seconds.
fn minutes(seconds: F64) -> Text {
  whole = seconds.round().to_int() else panic("it's the length of a Duration")
  "{whole / 60}:{(whole % 60).zero_pad(2)}"
}

expect [0.0, 59.5, 3725.0].map(seconds => minutes(seconds)) == ["0:00", "1:00", "62:05"]
