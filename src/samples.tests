// Lets a test write a log briefly, with its times in seconds.
import ./logs { Event, TruckRow }
import ./span { Span }

pub fn at(seconds: Int) -> Moment { Moment.from_seconds(seconds) }

pub fn between(start: Int, end: Int) -> Span { Span { start: at(start), end: at(end) } }

// Reads rows such as "0 arrive Cut; 30 payload 10; 400 tip_start".
pub fn truck_rows(truck: Str, script: Str) -> List<TruckRow> {
  script.replace("\n", ";").split(';').map(row => {
    words = row.words().list()
    TruckRow { truck, time: at(number(words[0])), event: event(words[1], words.get(2)) }
  })
}

fn event(name: Str, detail: Str?) -> Event {
  match (name, detail) {
    ("arrive", some(zone)) => :arrive(zone)
    ("leave", some(zone)) => :leave(zone)
    ("payload", some(tonnes)) => :payload(logs.parse_tonnes(tonnes) else panic("bad tonnes"))
    ("tip_start", _) => :tip_start(detail)
    ("tip_end", _) => :tip_end(detail)
    else => panic("bad event")
  }
}

fn number(word: Str) -> Int { word.to_int() else panic("bad number") }
