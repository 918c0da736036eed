// Lists every load as CSV, so that the report's figures can be checked in a spreadsheet.
import csv
import printf
import ./cycles { Cycle }
import ./loads { Fate }
import ./logs { TruckTypes }
import ./site_clock { SiteClock }
import ./time_off { TimeOff }
import ./timeline { Phase }

// A phase has a blank cell if it was unclear, ran into a break or spanned shifts. There's a
// column for the type only if types were given.
pub fn write(cycles: [Cycle], types: TruckTypes?, time_off: TimeOff, clock: SiteClock) -> Text {
  var sheet = csv.Writer.for_people(',', line_ending: :lf)
  var titles: List<Text> = [
    "arrived", "truck", "excavator", "from", "to", "fate", "buckets", "tonnes",
  ]
  titles += Phase.all.map(phase => "{phase.name}_s")
  if types is not none { titles.push("type") }
  sheet.write_row(titles)

  for cycle in cycles.sorted_by(cycle => arrival(cycle)) {
    var cells: List<Text> = [
      clock.show(arrival(cycle)),
      printf.replace_control_chars(cycle.truck),
      printf.replace_control_chars(cycle.excavator),
      printf.replace_control_chars(cycle.origin),
      printf.replace_control_chars(cycle.destination else ""),
      fate_name(cycle.fate),
      "{cycle.bucket_count}",
      "{logs.tonnes(cycle.payload)}",
    ]
    times = Phase.all.map(phase => cycle.timeline.time_in(phase, time_off))
    cells += times.map(time => time.map(known => "{known.float_seconds()}") else "")
    if types is some(listed) {
      cells.push(printf.replace_control_chars(listed.get(cycle.truck) else ""))
    }

    sheet.write_row(cells)
  }

  sheet.take_text()
}

fn arrival(cycle: Cycle) -> Moment { cycle.timeline.stretches[0].span.start }

table fate_name(fate: Fate) -> Str {
  :tipped(_)  => "tipped"
  :topped_up  => "topped_up"
  :not_tipped => "not_tipped"
}
