import ./logs { Bucket }
import ./samples { analysis_of, dig, no_breaks }

type Excavator = ex1 | ex2
type Zone = cut | pit

// Each kind of work has buckets at some times, and a truck's readings at others, in seconds.
table Work    | buckets: List<Int> | readings: List<Int> | is_unclear: Bool {
  steady      | [30, 60, 90]       | [32, 62, 92]        | false
  slow_start  | [230, 260]         | [232, 262]          | false
  cast_aside  | [30, 60]           | []                  | false
  one_reading | [30, 60, 90]       | [92]                | true
  one_bucket  | [30]               | [32]                | true
  paused      | [30, 260]          | [32, 262]           | true
}

data Turn { excavator: Excavator, zone: Zone, work: Work, is_tipped: Bool }
type Turns = List<Turn> where it.size <= 12

// Each turn has its own truck, and ten minutes to itself.
fn report_on(turns: [Turn]) -> Text {
  var buckets = List<Bucket>(), scripts = List<Text>()
  for index, turn in turns {
    start = index * 600
    buckets += dig(turn.excavator.name, turn.zone.name, turn.work.buckets.map(time => start + time))

    var script = "{start} arrive {turn.zone.name}"
    for count, time in turn.work.readings { script += "; {start + time} payload {9 * (count + 1)}" }
    script += "; {start + 300} arrive fill"
    if turn.is_tipped { script += "; {start + 310} tip_start; {start + 350} tip_end" }
    scripts.push(script)
  }

  buckets.sort_by(bucket => (bucket.excavator[..], bucket.time))
  write(analysis_of(buckets, scripts), Map(), Map(), no_breaks, SiteClock())
}

test "a verdict is given just where most of an excavator's loading there was clear" (turns: Turns) {
  sections = report_on(turns).split_text("\n\n").list()
  for turn in turns {
    title = "SCARCITY at {turn.excavator.name} in {turn.zone.name}\n"
    found = sections.filter_map(section => section.strip_prefix(title))
    expect found.size == 1

    own = turns.filter(other => other.excavator == turn.excavator)
    stays = own.chunks_by(other => other.zone).filter(stay => stay[0].zone == turn.zone)
    loads = own.filter(other => other.zone == turn.zone and other.work != :cast_aside)
    unclear = loads.count(load => load.work.is_unclear)

    // A truck that's never filled has no `leave` row here, so its turn's buckets are left out.
    if stays.all(stay => stay.size == 1 and stay[0].work is :one_bucket | :cast_aside) {
      expect found[0].trim() == "It did too little work to tell."
    } else if unclear > 0 and unclear >= loads.size - unclear {
      expect found[0].trim() == "Too much of its loading was unclear to tell."
    } else {
      expect found[0].starts_with("From") and found[0].contains("\nOverall")
    }
  }
}
