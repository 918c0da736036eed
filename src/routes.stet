// Sums up the delivered loads by route, and works out the rates that an estimator can reuse.
import sorted
import ./breaks { Breaks }
import ./cycles { Cycle }
import ./logs
import ./timeline { Phase }

// The median and the quartiles, which an odd load hardly moves.
pub data Typical { samples: Size, low: F64, median: F64, high: F64 }

// A loading time only holds for its excavator, so each excavator has its own routes.
pub data Route {
  origin: Text,
  destination: Text?,
  excavator: Text,
  tonnes: F64,
  payload: Typical,
  buckets: Typical,
  seconds: Map<Phase, Typical>,  // has only the phases that were timed at least once
}

pub fn summarize(cycles: [Cycle], breaks: Breaks, off_shift: Duration) -> List<Route> {
  delivered = cycles.filter(cycle => cycle.fate is :tipped(_))
  groups = delivered.group_by(cycle => (cycle.origin, cycle.destination, cycle.excavator))
  groups
    .map((_, group) => summarize_route(group, breaks, off_shift))
    .sorted_by(route => (route.origin, route.destination else "", route.excavator))
}

fn summarize_route(cycles: [Cycle], breaks: Breaks, off_shift: Duration) -> Route {
  var seconds = Map<Phase, Typical>()
  for phase in Phase.all {
    times = cycles.filter_map(cycle => cycle.timeline.time_in(phase, breaks, off_shift))
    if not times.is_empty() {
      seconds[phase] = typical(times.map(time => time.float_seconds()))
    }
  }

  Route {
    origin: cycles[0].origin,
    destination: cycles[0].destination,
    excavator: cycles[0].excavator,
    tonnes: logs.tonnes(cycles.sum(cycle => Int(cycle.payload))),
    payload: typical(cycles.map(cycle => logs.tonnes(cycle.payload))),
    buckets: typical(cycles.map(cycle => F64(cycle.bucket_count))),
    seconds,
  }
}

fn typical(values: [F64]) -> Typical {
  some([low, median, high]) =
    sorted.quantiles(values, [0.25, 0.5, 0.75]) else panic("there's a value, and none is NaN")
  Typical { samples: values.size, low, median, high }
}

// Returns none if any of the phases was never timed, since a rate without it would be too high.
fn Route.total_seconds(self, phases: [Phase]) -> F64? {
  var total = 0.0
  for phase in phases { total += (try @seconds.get(phase)).median }
  total
}

// A truck's round trip, if it never had to wait.
pub fn Route.cycle_seconds(self) -> F64? {
  @total_seconds(Phase.all.filter(phase => phase.is_reusable))
}

// The excavator's time for each load, if there were always a truck ready.
fn Route.service_seconds(self) -> F64? { @total_seconds([:spot, :load]) }

pub fn Route.truck_tonnes_per_hour(self) -> F64? {
  @payload.median * 3600.0 / (try @cycle_seconds())
}

pub fn Route.excavator_tonnes_per_hour(self) -> F64? {
  @payload.median * 3600.0 / (try @service_seconds())
}

pub fn Route.trucks_to_keep_busy(self) -> F64? { (try @cycle_seconds()) / (try @service_seconds()) }
