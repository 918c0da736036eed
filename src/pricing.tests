import ./routes { Typical }
import ./timeline { Phase }

// A typical load in tonnes, and the typical seconds of spot, load, haul, tip and return.
fn route_with(tonnes: F64, work: [F64]) -> Route {
  var seconds = Map<Phase, Typical>()
  phases: List<Phase> = [:spot, :load, :haul, :tip, :return_trip]
  for index, median in work { seconds[phases[index]] = always_at(median) }
  Route {
    origin: "Cut",
    destination: "Fill",
    excavator: "EX1",
    truck_type: none,
    kilograms: 0,
    payload: always_at(tonnes),
    buckets: always_at(3.0),
    seconds,
  }
}

fn always_at(median: F64) -> Typical { Typical { samples: 9, low: median, median, high: median } }

// Six trucks keep the excavator busy.
fn usual() -> Route { route_with(30.0, [40.0, 50.0, 230.0, 40.0, 180.0]) }

const job = Job {
  name: "Job",
  origin: "Cut",
  destination: "Fill",
  excavator: "EX1",
  truck_type: none,
  km: none,
  m3: 1_500_000,
  density: 2200,
  trucks: none,
}

test "a count that comes out exactly whole isn't rounded up" {
  expect price(job, usual(), none, 100).loads.to_int() == 110
  expect price(Job { ..job, m3: 1_500_001 }, usual(), none, 100).loads.to_int() == 111

  // None of these times is exact as a float.
  priced = price(job, route_with(3.3, [0.1, 0.7, 1.1, 0.2, 0.3]), none, 100)
  expect priced.trucks.to_int() == 3 and priced.loads.to_int() == 1000
  expect priced.scarce == :excavator
  expect price(job, route_with(3.3, [0.1, 0.7, 1.1000005, 0.2, 0.3]), none, 100).trucks.to_int()
    == 4
}

test "trucks are scarce just while one more would raise the rate" {
  (trucks, rate, scarce) = each(
    (5, "1000.0", Scarce.trucks),
    (6, "1200.0", Scarce.excavator),
    (7, "1200.0", Scarce.excavator),
  )
  priced = price(Job { ..job, trucks }, usual(), none, 100)
  expect priced.tonnes_per_hour.to_one_decimal() == rate and priced.scarce == scarce
}

test "a job is far from the logged distance if it's under half or over twice that" {
  far = [599, 600, 2400, 2401].map(
    km => price(Job { ..job, km }, usual(), 1200, 100).is_far_from_logged
  )
  expect far == [true, false, false, true]
  expect not price(job, usual(), 1200, 100).is_far_from_logged
}

test "each of the five reusable phases has to be timed, and the least timed counts" {
  phase: Phase = each(:spot, :load, :haul, :tip, :return_trip)
  var route = usual()
  route.seconds[:tip_queue] = Typical { ..always_at(99.0), samples: 1 }
  route.seconds[phase].samples = 2
  expect price(job, route, none, 100).loads_timed == 2

  _ = route.seconds.swap_remove(phase)
  expect price(Job { ..job, km: 1000 }, route, none, 100) fails :not_timed
}

test "only a job with a km needs a distance" {
  expect price(Job { ..job, km: 1000 }, usual(), none, 100) fails :no_distance
  expect price(job, usual(), each(none, 5000), 100).cycle_seconds.to_one_decimal() == "540.0"
}

expect price(job, route_with(0.0, [40.0, 50.0, 230.0, 40.0, 180.0]), none, 100) fails :not_timed

test "the largest numbers give exact figures" {
  most = 100_000_000_000
  route = route_with(0.0005, [0.000001, 0.0, 7200.0, 0.0, 7200.0])
  priced = price(Job { ..job, km: most, m3: most, density: most }, route, 1, 1)
  expect priced.loads.decimal() == "20000000000000000000"
  expect priced.trucks.decimal() == "1440000000000000000001"
  expect priced.hours.to_one_decimal() == "555555555555.6"
}
