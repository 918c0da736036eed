// Prices a job to come from the logged route that it's like.
import big { Integer }
import ./fraction { Fraction }
import ./logs { Job, Thousandths }
import ./routes { Route }

pub type Percent = Int where 1 <= it <= 100

pub table Refusal | note: Str {
  no_such_route   | "no such route"
  not_timed       | "not timed"
  no_distance     | "no distance"
}

pub type Scarce = trucks | excavator

pub data Price {
  trucks: Integer,
  loads: Integer,
  cycle_seconds: Fraction,
  tonnes_per_hour: Fraction,
  m3_per_hour: Fraction,
  hours: Fraction,
  scarce: Scarce,
  loads_timed: Size,
  is_far_from_logged: Bool,
}

// A route's typical load in tonnes, and its typical work in seconds. It has none of the waiting.
data Pace {
  load: Fraction,
  service: Fraction,  // spot and load, which are the excavator's time
  tip: Fraction,
  travel: Fraction,  // haul and return
  loads_timed: Size,
}

fn pace_of(route: Route) -> Pace? {
  Pace {
    load: route.exact_tonnes(),
    service: (try route.exact_seconds(:spot)).plus(try route.exact_seconds(:load)),
    tip: try route.exact_seconds(:tip),
    travel: (try route.exact_seconds(:haul)).plus(try route.exact_seconds(:return_trip)),
    loads_timed: route.least_loads_timed(),
  }
}

pub fn price(job: Job, route: Route, logged_km: Thousandths?, efficiency: Percent) -> Price {
  pace = pace_of(route) else fail Refusal.not_timed

  // Loads that weighed nothing would never finish the job.
  if pace.load.is_zero() { fail Refusal.not_timed }

  var scale = Fraction(1)
  if job.km is some(km) {
    scale = Fraction(km, logged_km else fail Refusal.no_distance)
  }

  cycle = pace.cycle(scale)
  enough = cycle.over(pace.service).rounded_up()
  trucks = job.trucks.map(count => Integer.from_int(count)) else enough
  rate = pace.rate(cycle, Fraction.whole(trucks), efficiency)
  density = Fraction(job.density, 1000)
  tonnes = Fraction(job.m3, 1000).times(density)
  Price {
    trucks,
    loads: tonnes.over(pace.load).rounded_up(),
    cycle_seconds: cycle,
    tonnes_per_hour: rate,
    m3_per_hour: rate.over(density),
    hours: tonnes.over(rate),
    scarce: if trucks.compare(enough) < 0 { :trucks } else { :excavator },
    loads_timed: pace.loads_timed,
    is_far_from_logged: scale.is_below(Fraction(1, 2)) or Fraction(2).is_below(scale),
  }
}

// The seconds that a round trip takes with no waiting, on a road that's `scale` times as long.
fn Pace.cycle(self, scale: Fraction) -> Fraction { @service.plus(@tip).plus(@travel.times(scale)) }

// In tonnes an hour. Loads leave as often as a truck comes round, or as the excavator can fill
// one, whichever is slower.
fn Pace.rate(self, cycle: Fraction, trucks: Fraction, efficiency: Percent) -> Fraction {
  between_trucks = cycle.over(trucks)
  between_loads = if @service.is_below(between_trucks) { between_trucks } else { @service }
  working_seconds = Fraction(3600 * efficiency, 100)
  @load.times(working_seconds).over(between_loads)
}
