// Sums up the delivered loads by route, and works out the rates that an estimator can reuse.
part proofs/routes

import sorted
import ./cycles { Cycle }
import ./fraction { Fraction }
import ./logs { Distances, Thousandths, TruckTypes }
import ./time_off { TimeOff }
import ./timeline { Phase }

const reusable_phases: List<Phase> = Phase.all.filter(phase => phase.is_reusable)

// The median and the quartiles, which an odd load hardly moves.
pub data Typical { samples: Size, low: F64, median: F64, high: F64 }

// A loading time only holds for its excavator, so each excavator has its own routes. So does each
// type of truck.
pub data Route {
  origin: Text,
  destination: Text?,
  excavator: Text,
  truck_type: Text?,  // none for the trucks that aren't listed
  kilograms: Int,
  payload: Typical,
  buckets: Typical,
  seconds: Map<Phase, Typical>,  // has only the phases that were timed at least once
}

// The origin, destination, excavator and type of truck.
pub type RouteKey = (Text, Text?, Text, Text?)

pub fn Route.key(self) -> RouteKey { (@origin, @destination, @excavator, @truck_type) }

fn key_of(cycle: Cycle, types: TruckTypes) -> RouteKey {
  (cycle.origin, cycle.destination, cycle.excavator, types.get(cycle.truck))
}

pub spec fn Route.has_load(self, cycle: Cycle, types: TruckTypes) -> Bool {
  cycle.fate is :tipped(_)
    and cycle.origin == @origin
    and cycle.destination == @destination
    and cycle.excavator == @excavator
    and types.get(cycle.truck) == @truck_type
}

// Each figure comes from these loads alone.
pub spec fn Route.sums_up(self, loads: [Cycle], time_off: TimeOff) -> Bool {
  opaque
  @kilograms == loads.sum(load => load.payload)
    and @payload.describes(loads.map(load => logs.tonnes(load.payload)))
    and every phase: Phase { is_typical_of(phase, @seconds.get(phase), loads, time_off) }
}

// A phase's figures come from just the loads in which it was timed.
pub spec fn is_typical_of(
  phase: Phase,
  seconds: Typical?,
  loads: [Cycle],
  time_off: TimeOff,
) -> Bool {
  opaque
  times = loads.filter_map(load => load.timeline.time_in(phase, time_off))
  match seconds {
    some(known) => known.describes(times.map(time => time.float_seconds()))
    none => times.is_empty()
  }
}

pub spec fn Typical.describes(self, values: [F64]) -> Bool {
  @samples == values.size
    and sorted.quantiles(values, [0.25, 0.5, 0.75]) is some(found)
    and identical(found, [@low, @median, @high])
}

pub fn summarize(cycles: [Cycle], types: TruckTypes, time_off: TimeOff) -> List<Route> {
  claim every route in result {
    route.sums_up(cycles.filter(cycle => route.has_load(cycle, types)), time_off)
  }

  // Each tipped load is on just one route, so the routes' tonnes add up to what was delivered.
  claim every cycle in cycles {
    cycle.fate is not :tipped(_) or any route in result { route.has_load(cycle, types) }
  }

  claim every later, route in result {
    every other in result[..later] {
      (route.origin, route.destination, route.excavator, route.truck_type)
        != (other.origin, other.destination, other.excavator, other.truck_type)
    }
  }

  claim result.sum(route => route.kilograms)
    == cycles.filter(cycle => cycle.fate is :tipped(_)).sum(cycle => cycle.payload)

  delivered = cycles.filter(cycle => cycle.fate is :tipped(_))
  groups = delivered.group_by(cycle => key_of(cycle, types))
  routes = groups.map((_, group) => summarize_route(group, types, time_off))

  spec entries = groups.entry_list()
  prove every i, route in routes { route.key() == entries[i].key }

  prove every i, route in routes {
    route.sums_up(cycles.filter(cycle => route.has_load(cycle, types)), time_off)
  } by {
    loads_are_group(route, cycles, types)
    prove identical(cycles.filter(cycle => route.has_load(cycle, types)), entries[i].value)
  }

  proof sum_by_groups(delivered, cycle => key_of(cycle, types), groups, cycle => cycle.payload)
  proof kilograms_add_up(routes, entries)
  prove every cycle in cycles {
    if cycle.fate is :tipped(_) {
      any route in routes { route.has_load(cycle, types) }
    }
  } by {
    prove delivered.has(cycle)
    prove any entry in entries { entry.key == key_of(cycle, types) }
  }

  routes.sorted_by(
    route => (route.origin, route.destination else "", route.excavator, route.truck_type else "")
  )
}

fn summarize_route(cycles: [Cycle], types: TruckTypes, time_off: TimeOff) -> Route {
  claim result.sums_up(cycles, time_off)
  claim result.kilograms == cycles.sum(cycle => cycle.payload)
  claim cycles.size > 0 and result.key() == key_of(cycles[0], types)

  var seconds = Map<Phase, Typical>()
  for index, phase in Phase.all {
    invariant every other: Phase {
      if Int(other) < index {
        is_typical_of(other, seconds.get(other), cycles, time_off)
      } else {
        not seconds.has(other)
      }
    }

    times = cycles.filter_map(cycle => cycle.timeline.time_in(phase, time_off))
    if not times.is_empty() {
      seconds[phase] = typical(times.map(time => time.float_seconds()))
    }

    prove is_typical_of(phase, seconds.get(phase), cycles, time_off)
  }

  Route {
    origin: cycles[0].origin,
    destination: cycles[0].destination,
    excavator: cycles[0].excavator,
    truck_type: types.get(cycles[0].truck),
    kilograms: cycles.sum(cycle => Int(cycle.payload)),
    payload: typical(cycles.map(cycle => logs.tonnes(cycle.payload))),
    buckets: typical(cycles.map(cycle => F64(cycle.bucket_count))),
    seconds,
  }
}

fn typical(values: [F64]) -> Typical {
  claim result.describes(values)

  some([low, median, high]) =
    sorted.quantiles(values, [0.25, 0.5, 0.75]) else panic("there's a value, and none is NaN")
  Typical { samples: values.size, low, median, high }
}

// Returns none if any of the phases was never timed, since a rate without it would be too high.
fn Route.total_seconds(self, phases: [Phase]) -> F64? {
  var total = 0.0
  for phase in phases { total += (try @seconds.get(phase)).median }
  total
}

pub spec fn Route.total_of_work(self) -> F64? {
  var total = 0.0
  total += (try @seconds.get(:spot)).median
  total += (try @seconds.get(:load)).median
  total += (try @seconds.get(:haul)).median
  total += (try @seconds.get(:tip)).median
  total + (try @seconds.get(:return_trip)).median
}

// A truck's round trip, if it never had to wait.
pub fn Route.cycle_seconds(self) -> F64? {
  // Each of the five kinds of work counts once, and nothing else does.
  claim identical(result, @total_of_work())

  @total_seconds(reusable_phases)
}

// The excavator's time for each load, if there were always a truck ready.
fn Route.service_seconds(self) -> F64? { @total_seconds([:spot, :load]) }

pub fn Route.truck_tonnes_per_hour(self) -> F64? {
  @payload.median * 3600.0 / (try @cycle_seconds())
}

pub fn Route.excavator_tonnes_per_hour(self) -> F64? {
  @payload.median * 3600.0 / (try @service_seconds())
}

pub fn Route.trucks_to_keep_busy(self) -> F64? { (try @cycle_seconds()) / (try @service_seconds()) }

// A median is one value or halfway between two, so it's a whole number of half steps. Rounding to
// that undoes the float's error.
fn Typical.exact_median(self, steps_per_unit: Int) -> Fraction {
  halves = (@median * F64(2 * steps_per_unit)).round().to_int() else panic("it's a time or a load")
  Fraction(halves, 2 * steps_per_unit)
}

// Times are logged to the microsecond.
pub fn Route.exact_seconds(self, phase: Phase) -> Fraction? {
  (try @seconds.get(phase)).exact_median(1_000_000)
}

// Loads are weighed to the kilogram.
pub fn Route.exact_tonnes(self) -> Fraction { @payload.exact_median(1000) }

pub fn Route.least_loads_timed(self) -> Size {
  counts = reusable_phases.map(phase => @seconds.get(phase)?.samples else 0)
  counts.min() else panic("there's a reusable phase")
}

// A route to an unknown place has no distance.
pub fn Route.distance(self, distances: Distances) -> Thousandths? {
  try distances.get((@origin, try @destination))
}

// Returns the speeds of the haul and the return, in km/h.
pub fn Route.speeds(self, km: Thousandths) -> (Fraction?, Fraction?) {
  (@speed(:haul, km), @speed(:return_trip, km))
}

fn Route.speed(self, trip: Phase, km: Thousandths) -> Fraction? {
  seconds = try @exact_seconds(trip)
  if seconds.is_zero() { none } else { Fraction(km * 3600, 1000).over(seconds) }
}

pub spec fn Route.differs_only_in_waiting(self, other: Route) -> Bool {
  identical(@payload, other.payload) and every phase: Phase {
    phase is :load_queue | :tip_queue | :other_stops
      or identical(@seconds.get(phase), other.seconds.get(phase))
  }
}

// However long the trucks queued or stopped, no rate or speed changes.
pub proof fn rates_ignore_waiting(a: Route, b: Route, km: Thousandths) {
  require a.differs_only_in_waiting(b)

  claim identical(a.cycle_seconds(), b.cycle_seconds())
  claim identical(a.truck_tonnes_per_hour(), b.truck_tonnes_per_hour())
  claim identical(a.excavator_tonnes_per_hour(), b.excavator_tonnes_per_hour())
  claim identical(a.trucks_to_keep_busy(), b.trucks_to_keep_busy())
  claim if a.speeds(km) returns first {
    if b.speeds(km) returns second { first == second }
  }
}
