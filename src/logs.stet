// Reads the CSV files. Their rows may be in any order, and a row that's repeated counts once,
// except in a plan.
import csv
import decimal
import ./site_clock { SiteClock }
import ./span { Span }

// A scale can read below zero when it's empty. No truck comes near these limits.
pub type Kilograms = Int where -1_000_000_000 <= it <= 1_000_000_000

// The moment at which an excavator emptied its bucket.
pub data Bucket { excavator: Text, time: Moment, zone: Text }

pub type Event =
  | arrive(zone: Text)
  | leave(zone: Text)
  | payload(Kilograms)  // all that the truck now carries
  | tip_start(zone: Text?)
  | tip_end(zone: Text?)

pub data TruckRow { truck: Text, time: Moment, event: Event }

pub spec fn TruckRow.is_arrival(self, zone: Str) -> Bool { @event is :arrive(own) and own == zone }

pub spec fn TruckRow.is_leaving(self, zone: Str) -> Bool { @event is :leave(own) and own == zone }

// `off_scale` counts the readings of over a million tonnes, which are wild whatever the options.
pub data TruckLog { rows: List<TruckRow>, off_scale: Size }

// The type of each truck that's listed.
pub type TruckTypes = Map<Text, Text>

// A distance, a volume or a density, in thousandths of its unit.
pub type Thousandths = Int where 1 <= it <= 100_000_000_000

// The length in km of each road, from a loading zone to a tip.
pub type Distances = Map<(Text, Text), Thousandths>

pub type TruckCount = Int where 1 <= it <= 100_000_000

// A job to come, which names the logged route that it's like.
pub data Job {
  name: Text,
  origin: Text,
  destination: Text,
  excavator: Text,
  truck_type: Text?,  // none for the trucks that aren't listed
  km: Thousandths?,   // none if it's as far as the route
  m3: Thousandths,
  density: Thousandths,
  trucks: TruckCount?,  // none for the fewest that keep the excavator busy
}

pub data BadLog { line: Int, message: Text }

pub spec fn is_by_excavator_and_time(buckets: [Bucket]) -> Bool {
  every later, bucket in buckets {
    every earlier in 0..later {
      buckets[earlier].excavator <= bucket.excavator
        and (buckets[earlier].excavator != bucket.excavator or buckets[earlier].time <= bucket.time)
    }
  }
}

pub fn read_buckets(text: Str, edit clock: SiteClock) -> List<Bucket> {
  claim if succeeds { is_by_excavator_and_time(result) }

  var buckets = Set<Bucket>()
  each_row(text, ["time", "excavator", "zone"], row => {
    buckets.add(Bucket {
      time: read_time(row, "time", edit clock),
      excavator: required(row, "excavator"),
      zone: required(row, "zone"),
    })
  })

  buckets.keys().sorted_by(bucket => (bucket.excavator[..], bucket.time, bucket.zone[..]))
}

pub spec fn is_by_truck_and_time(rows: [TruckRow]) -> Bool {
  every later, row in rows {
    every earlier in 0..later {
      rows[earlier].truck <= row.truck
        and (rows[earlier].truck != row.truck or rows[earlier].time <= row.time)
    }
  }
}

// Rows with the same truck and time keep the file's order.
pub fn read_trucks(text: Str, edit clock: SiteClock) -> TruckLog {
  claim if succeeds { is_by_truck_and_time(result.rows) }

  var rows = Set<TruckRow>(), off_scale = Set<(Text, Moment, Digits)>()
  each_row(text, ["time", "truck", "event", "zone", "tonnes"], row => {
    time = read_time(row, "time", edit clock)
    truck = required(row, "truck")
    match read_event(row) {
      some(event) => rows.add(TruckRow { time, truck, event })
      none => off_scale.add((truck, time, read_off_scale(row)))
    }
  })

  TruckLog {
    rows: rows.keys().sorted_by(row => (row.truck[..], row.time)),
    off_scale: off_scale.size,
  }
}

pub fn read_breaks(text: Str, edit clock: SiteClock) -> List<Span> {
  var spans = Set<Span>()
  each_row(text, ["start", "end"], row => {
    start = read_time(row, "start", edit clock)
    end = read_time(row, "end", edit clock)
    if end <= start { fail bad_cell(row, "end", "must be after the start") }
    spans.add(Span { start, end })
  })

  spans.keys()
}

pub fn read_types(text: Str) -> TruckTypes {
  var types: TruckTypes = Map()
  each_row(text, ["truck", "type"], row => {
    truck = required(row, "truck")
    truck_type = required(row, "type")
    if types.get_or_insert(truck, truck_type) != truck_type {
      fail bad_cell(row, "type", "an earlier row gives this truck another type")
    }
  })

  types
}

pub fn read_distances(text: Str) -> Distances {
  var distances: Distances = Map()
  each_row(text, ["from", "to", "km"], row => {
    road = (required(row, "from"), required(row, "to"))
    km = read_number(row, "km")
    if distances.get_or_insert(road, km) != km {
      fail bad_cell(row, "km", "an earlier row gives this road another distance")
    }
  })

  distances
}

// Each row is a job, in the file's order.
pub fn read_jobs(text: Str) -> List<Job> {
  var jobs = List<Job>()
  columns = ["job", "from", "to", "excavator", "type", "km", "m3", "density", "trucks"]
  each_row(text, columns, row => {
    jobs.push(Job {
      name: required(row, "job"),
      origin: required(row, "from"),
      destination: required(row, "to"),
      excavator: required(row, "excavator"),
      truck_type: optional(row, "type"),
      km: optional(row, "km").map(_ => read_number(row, "km")),
      m3: read_number(row, "m3"),
      density: read_number(row, "density"),
      trucks: optional(row, "trucks").map(cell => {
        parse_count(cell)
          else fail bad_cell(row, "trucks", "must be a whole number from 1 to 100 million")
      }),
    })
  })

  jobs
}

pub fn tonnes(kilograms: Int) -> F64 { F64(kilograms) / 1000.0 }

pub fn parse_tonnes(text: Str) -> Kilograms? {
  number = try text.to_float()
  Kilograms.of(try (number * 1000.0).round().to_int())
}

// Returns none for a payload that isn't a number of Kilograms.
fn read_event(row: csv.Reader) -> Event? {
  match required(row, "event").lower_ascii() {
    "arrive" => :arrive(required(row, "zone"))
    "leave" => :leave(required(row, "zone"))
    "payload" => :payload(try parse_tonnes(required(row, "tonnes")))
    "tip_start" => :tip_start(optional(row, "zone"))
    "tip_end" => :tip_end(optional(row, "zone"))
    else => fail bad_cell(row, "event", "must be arrive, leave, payload, tip_start or tip_end")
  }
}

// A number's significant digits and its power of ten, which tell a repeated one however large it
// is.
type Digits = (Text, Int)

// Reads a payload that didn't fit in Kilograms. Only one that's too high is allowed.
fn read_off_scale(row: csv.Reader) -> Digits {
  text = required(row, "tonnes")
  match decimal.split(text) {
    some(number) if not number.is_negative => number.significant()
    else => fail bad_cell(row, "tonnes", "must be a number, and not below minus a million")
  }
}

fn each_row(text: Str, columns: [Str], handle: fn(csv.Reader) fails BadLog) {
  {
    var reader = csv.named_reader(text, ',')
    reader.rename_columns(name => name.trim().lower_ascii())
    if columns.first_where(column => not reader.names.has(column)) is some(missing) {
      fail BadLog { line: 1, message: "there's no column named {missing}" }
    }

    while reader.next() {
      if not reader.row.all(cell => cell.is_blank()) { handle(reader) }
    }
  } catch csv.ParseError(e) {
    fail BadLog { line: e.line, message: "{e.kind.message()}" }
  }
}

fn optional(row: csv.Reader, column: Str) -> Text? {
  cell = row.get(column) else panic("each_row checked the header")
  if cell.is_blank() { none } else { cell.trim() }
}

fn required(row: csv.Reader, column: Str) -> Text {
  optional(row, column) else fail bad_cell(row, column, "can't be blank")
}

fn read_number(row: csv.Reader, column: Str) -> Thousandths {
  parse_thousandths(required(row, column)) else fail bad_cell(
    row,
    column,
    "must be from 0.001 to 100 million, with three decimals at most",
  )
}

fn parse_thousandths(text: Str) -> Thousandths? { Thousandths.of(try decimal.read(text, 3)) }

fn parse_count(text: Str) -> TruckCount? { TruckCount.of(try decimal.read(text, 0)) }

fn read_time(row: csv.Reader, column: Str, edit clock: SiteClock) -> Moment {
  text = required(row, column)
  clock.read(text) catch problem { fail bad_cell(row, column, problem.message) }
}

fn bad_cell(row: csv.Reader, column: Str, message: Str) -> BadLog {
  BadLog { line: row.line, message: "{column}: {message}" }
}
