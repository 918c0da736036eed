// Lists the price of each job in a plan as CSV.
import csv
import printf
import ./cycles { Cycle }
import ./logs { Distances, Job, TruckTypes }
import ./pricing { Percent, Price, Refusal }
import ./routes { RouteKey }
import ./time_off { TimeOff }

const figure_titles: List<Text> = [
  "trucks", "loads", "cycle_s", "t_per_h", "m3_per_h", "hours", "scarce", "loads_timed",
]

pub fn write(
  jobs: [Job],
  cycles: [Cycle],
  types: TruckTypes,
  distances: Distances,
  time_off: TimeOff,
  efficiency: Percent,
) -> Text {
  // A job is priced only from the route that it names, whose figures come from its own tipped
  // loads, with these breaks left out.
  claim before pricing.price(job, route, logged_km, _) {
    route.key() == (job.origin, some(job.destination), job.excavator, job.truck_type)
      and logged_km == distances.get((job.origin, job.destination))
      and route.sums_up(cycles.filter(cycle => route.has_load(cycle, types)), time_off)
  }

  logged = routes.summarize(cycles, types, time_off)
  by_key = Map.of(logged, route => (route.key(), route))

  var sheet = csv.Writer.for_people(',', line_ending: :lf)
  sheet.write_row(row("job", figure_titles, "note"))
  for job in jobs {
    key: RouteKey = (job.origin, job.destination, job.excavator, job.truck_type)
    cells = {
      route = by_key.get(key) else fail Refusal.no_such_route
      price = pricing.price(job, route, route.distance(distances), efficiency)
      row(
        job.name,
        figures(price),
        if price.is_far_from_logged { "far from logged distance" } else { "" },
      )
    } catch refusal {
      row(job.name, List.filled(figure_titles.size, Text("")), refusal.note)
    }

    sheet.write_row(cells)
  }

  sheet.take_text()
}

fn row(name: Str, figures: [Text], note: Str) -> List<Text> {
  var cells: List<Text> = [printf.replace_control_chars(name)]
  cells.extend(figures)
  cells.push(note)
  cells
}

fn figures(price: Price) -> List<Text> {
  [
    price.trucks.decimal(),
    price.loads.decimal(),
    price.cycle_seconds.to_one_decimal(),
    price.tonnes_per_hour.to_one_decimal(),
    price.m3_per_hour.to_one_decimal(),
    price.hours.to_one_decimal(),
    price.scarce.name,
    "{price.loads_timed}",
  ]
}
