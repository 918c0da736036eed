// Prices a job to come from the logged route that it's like.
part proofs/pricing

import big { Integer }
import ./fraction { Fraction, Ratio }
import ./logs { Job, Thousandths }
import ./routes { Route }

pub type Percent = Int where 1 <= it <= 100

pub table Refusal | note: Str {
  no_such_route   | "no such route"
  not_timed       | "not timed"
  no_distance     | "no distance"
}

pub type Scarce = trucks | excavator

pub data Price {
  trucks: Integer,
  loads: Integer,
  cycle_seconds: Fraction,
  tonnes_per_hour: Fraction,
  m3_per_hour: Fraction,
  hours: Fraction,
  scarce: Scarce,
  loads_timed: Size,
  is_far_from_logged: Bool,
}

// A route's typical load in tonnes, and its typical work in seconds. It has none of the waiting.
data Pace {
  load: Fraction,
  service: Fraction,  // spot and load, which are the excavator's time
  tip: Fraction,
  travel: Fraction,  // haul and return
  loads_timed: Size,
}

fn pace_of(route: Route) -> Pace? {
  Pace {
    load: route.exact_tonnes(),
    service: (try route.exact_seconds(:spot)).plus(try route.exact_seconds(:load)),
    tip: try route.exact_seconds(:tip),
    travel: (try route.exact_seconds(:haul)).plus(try route.exact_seconds(:return_trip)),
    loads_timed: route.least_loads_timed(),
  }
}

// The tonnes an hour that `count` machines could move, if each takes `seconds` over a `load`.
spec fn capacity(count: Int, load: Ratio, seconds: Ratio, efficiency: Int) -> Ratio {
  Ratio {
    top: count * load.top * 3600 * efficiency * seconds.bottom,
    bottom: load.bottom * 100 * seconds.top,
  }
}

// The rate is the lesser of what the trucks and the excavator could move.
spec fn Pace.gives_rate(self, price: Price, efficiency: Percent) -> Bool {
  rate = price.tonnes_per_hour.value()
  by_trucks = capacity(price.trucks.value(), @load.value(), price.cycle_seconds.value(), efficiency)
  by_excavator = capacity(1, @load.value(), @service.value(), efficiency)
  by_trucks.bottom > 0
    and by_excavator.bottom > 0
    and rate.is_at_most(by_trucks)
    and rate.is_at_most(by_excavator)
    and (by_trucks.is_at_most(rate) or by_excavator.is_at_most(rate))
}

// Filling this many trucks takes at least as long as one's cycle.
spec fn Pace.is_kept_busy(self, cycle: Fraction, trucks: Int) -> Bool {
  cycle.value()
    .is_at_most(Ratio { top: trucks * @service.value().top, bottom: @service.value().bottom })
}

pub fn price(job: Job, route: Route, logged_km: Thousandths?, efficiency: Percent) -> Price {
  claim if succeeds {
    pace_of(route) is some(pace) and pace.gives_rate(result, efficiency)
  }

  // A job is refused only for one of these reasons.
  claim succeeds
    == (route.total_of_work() is not none
      and not route.exact_tonnes().is_zero()
      and (job.km is none or logged_km is not none))

  pace = pace_of(route) else fail Refusal.not_timed

  // Loads that weighed nothing would never finish the job.
  if pace.load.is_zero() { fail Refusal.not_timed }

  scale = scale_of(job, logged_km) else fail Refusal.no_distance
  pace.price(job, scale, efficiency)
}

// Returns the job's distance over the route's.
fn scale_of(job: Job, logged_km: Thousandths?) -> Fraction? {
  km = job.km else return Fraction(1)
  Fraction(km, try logged_km)
}

fn Pace.price(self, job: Job, scale: Fraction, efficiency: Percent) -> Price {
  claim result.cycle_seconds == @cycle(scale) and @gives_rate(result, efficiency)

  // The trucks are those that were asked for, or else the fewest that keep the excavator busy.
  claim match job.trucks {
    some(count) => result.trucks.value() == count
    none => @is_kept_busy(result.cycle_seconds, result.trucks.value())
      and not @is_kept_busy(result.cycle_seconds, result.trucks.value() - 1)
  }

  cycle = @cycle(scale)
  enough = cycle.over(@service).rounded_up()
  trucks = if job.trucks is some(count) { Integer.from_int(count) } else { enough }
  by_trucks = hourly_rate(trucks, @load, cycle, efficiency)
  by_excavator = hourly_rate(Integer.from_int(1), @load, @service, efficiency)
  is_short_of_trucks = by_trucks.is_below(by_excavator)
  rate = if is_short_of_trucks { by_trucks } else { by_excavator }

  density = Fraction(job.density, 1000)
  tonnes = Fraction(job.m3, 1000).times(density)
  Price {
    trucks,
    loads: tonnes.over(@load).rounded_up(),
    cycle_seconds: cycle,
    tonnes_per_hour: rate,
    m3_per_hour: rate.over(density),
    hours: tonnes.over(rate),
    scarce: if is_short_of_trucks { :trucks } else { :excavator },
    loads_timed: @loads_timed,
    is_far_from_logged: scale.is_below(Fraction(1, 2)) or Fraction(2).is_below(scale),
  }
}

// The seconds that a round trip takes with no waiting, on a road that's `scale` times as long.
fn Pace.cycle(self, scale: Fraction) -> Fraction { @service.plus(@tip).plus(@travel.times(scale)) }

fn hourly_rate(count: Integer, load: Fraction, seconds: Fraction, efficiency: Percent) -> Fraction {
  claim result.value() == capacity(count.value(), load.value(), seconds.value(), efficiency)

  Fraction.whole(count).times(load).times(Fraction(3600 * efficiency, 100)).over(seconds)
}

// A job's rate never falls with more trucks or a shorter haul. Leaving the trucks blank counts as
// more than any number.
pub proof fn rate_never_falls(
  a: Job,
  b: Job,
  route: Route,
  logged_km: Thousandths?,
  efficiency: Percent,
) {
  require b.trucks is none or (a.trucks is some(few) and b.trucks is some(many) and few <= many)
  require a.km == b.km or (logged_km is some(km) and (b.km else km) <= (a.km else km))
  claim if price(a, route, logged_km, efficiency) returns before {
    if price(b, route, logged_km, efficiency) returns after {
      before.tonnes_per_hour.value().is_at_most(after.tonnes_per_hour.value())
    }
  }

  if price(a, route, logged_km, efficiency) returns before {
    if price(b, route, logged_km, efficiency) returns after {
      if pace_of(route) is some(pace)
          and scale_of(a, logged_km) is some(far)
          and scale_of(b, logged_km) is some(near) {
        cycle_grows_with_scale(pace, near, far)
        rate_grows(pace, before, after, efficiency)
      }
    }
  }
}

// However long the trucks queued or stopped, no price changes.
pub proof fn price_ignores_waiting(
  job: Job,
  a: Route,
  b: Route,
  logged_km: Thousandths?,
  efficiency: Percent,
) {
  require a.differs_only_in_waiting(b)
  claim if price(job, a, logged_km, efficiency) returns first {
    price(job, b, logged_km, efficiency) returns second and first == second
  }

  prove if pace_of(a) returns pace { pace_of(b) == pace }
}
