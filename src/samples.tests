// Lets a test write a log briefly, with its times in seconds.
import ./analysis { Analysis }
import ./breaks { Breaks }
import ./cycles { Cycle, Tolerances }
import ./history { History }
import ./logs { Bucket, Event, TruckRow }
import ./replay
import ./span { Span }
import ./time_off { TimeOff }

pub const usual = Tolerances {
  max_lag: 10s,
  min_rise: 500,
  max_payload: 500_000,
  max_pause: 3m,
  off_shift: 2h,
}

pub fn with_breaks(breaks: [Span], off_shift: Duration = usual.off_shift) -> TimeOff {
  TimeOff { breaks: Breaks(breaks), off_shift }
}

pub const no_breaks = with_breaks([])

// These three take scripts as far as different steps. They drop no reading as wild, so a script
// reaches those steps just as it's written.
pub fn history_of(buckets: [Bucket], scripts: [Str], max_lag: Duration = usual.max_lag) -> History {
  replay.run(trucks(scripts), buckets, usual.min_rise, max_lag)
}

pub fn analysis_of(
  buckets: [Bucket],
  scripts: [Str],
  max_lag: Duration = usual.max_lag,
) -> Analysis {
  Analysis.of_rows(buckets, trucks(scripts), 0, Tolerances { ..usual, max_lag })
}

pub fn cycles_of(
  buckets: [Bucket],
  scripts: [Str],
  max_lag: Duration = usual.max_lag,
) -> List<Cycle> {
  analysis_of(buckets, scripts, max_lag).cycles
}

pub fn at(seconds: Int) -> Moment { Moment.from_seconds(seconds) }

pub fn between(start: Int, end: Int) -> Span { Span { start: at(start), end: at(end) } }

pub fn dig(excavator: Str, zone: Str, times: [Int]) -> List<Bucket> {
  times.map(seconds => Bucket { excavator, zone, time: at(seconds) })
}

// Each script is for one truck, and the trucks are named T1, T2 and so on.
pub fn trucks(scripts: [Str]) -> List<TruckRow> {
  var rows = List<TruckRow>()
  for index, script in scripts { rows += truck_rows("T{index + 1}", script) }
  rows
}

// Reads rows such as "0 arrive Cut; 30 payload 10; 400 tip_start".
fn truck_rows(truck: Str, script: Str) -> List<TruckRow> {
  script.replace("\n", ";").split(';').map(row => {
    words = row.words().list()
    TruckRow { truck, time: at(number(words[0])), event: event(words[1], words.get(2)) }
  })
}

fn event(name: Str, detail: Str?) -> Event {
  match (name, detail) {
    ("arrive", some(zone)) => :arrive(zone)
    ("leave", some(zone)) => :leave(zone)
    ("payload", some(tonnes)) => :payload(logs.parse_tonnes(tonnes) else panic("bad tonnes"))
    ("tip_start", _) => :tip_start(detail)
    ("tip_end", _) => :tip_end(detail)
    else => panic("bad event")
  }
}

fn number(word: Str) -> Int { word.to_int() else panic("bad number") }
