import ./samples { between, cycles_of, dig, with_breaks }
import ./span { Span }

// One truck, which is loaded from `start` to `start + 100`, and then queues to tip.
fn round(start: Int, destination: Str, haul: Int, queue: Int) -> Text {
  arrival = start + 100 + haul
  """
    {start} arrive Cut; {start + 40} payload 15; {start + 100} payload 30
    {arrival} arrive {destination}; {arrival + queue} tip_start; {arrival + queue + 50} tip_end
    {arrival + queue + 200} arrive Cut
    """
}

fn routes_of(scripts: [Text], breaks: [Span] = [], types: TruckTypes = Map()) -> List<Route> {
  times = List.filled_by(scripts.size, truck => [truck * 1000 + 40, truck * 1000 + 100])
  buckets = dig("EX1", "Cut", times.flat_map(pair => copy pair[..]))
  summarize(cycles_of(buckets, scripts.map(script => script[..])), types, with_breaks(breaks))
}

test "the rates come from the typical times, whatever the queues" {
  queue = each(0, 300)
  route = routes_of([
    round(0, "Fill", 300, queue),
    round(1000, "Fill", 280, queue),
    round(2000, "Fill", 900, queue),
  ])[0]
  expect route.seconds[:haul] == Typical { samples: 3, low: 290.0, median: 300.0, high: 600.0 }
  expect route.seconds[:tip_queue].median == F64(queue)
  expect route.kilograms == 90_000 and route.cycle_seconds() == 600.0
  expect route.truck_tonnes_per_hour() == 180.0 and route.excavator_tonnes_per_hour() == 1080.0
  expect route.trucks_to_keep_busy() == 6.0
}

test "each destination is a route, and a load that's never tipped is on none" {
  routes = routes_of([
    round(0, "Spoil", 300, 0),
    round(1000, "Fill", 200, 0),
    "2000 arrive Cut; 2040 payload 15; 2100 payload 30; 2400 arrive Fill",
  ])
  expect routes.map(route => (route.destination, route.kilograms))
    == [("Fill", 30_000), ("Spoil", 30_000)]
}

test "a haul through a break still delivers, but gives no truck rate" {
  route = routes_of([round(0, "Fill", 700, 0)], [between(200, 600)])[0]
  expect route.kilograms == 30_000 and not route.seconds.has(:haul)
  expect route.truck_tonnes_per_hour() is none and route.excavator_tonnes_per_hour() == 1080.0
}

test "each type has its own route, by name and after the unlisted trucks" {
  types: TruckTypes =
    Map.of_pairs([("T1", "Small"), ("T2", "Large"), ("T4", "Small"), ("T9", "Huge")])
  scripts = List.filled_by(4, truck => round(truck * 1000, "Fill", 100 + truck * 100, 0))
  expect routes_of(scripts, types: types)
      .map(route => (route.truck_type, route.seconds[:haul].median))
    == [(none, 300.0), ("Large", 200.0), ("Small", 250.0)]
}
