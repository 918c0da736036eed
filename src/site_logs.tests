// The rows of the made-up site's logs, with their times in seconds. They only become CSV as they're
// given to the program, and share no type with it.
import time
import ./samples { at }

pub data BucketRow { time: Int, excavator: Text, zone: Text }

pub type Event =
  | arrive(zone: Text)
  | leave(zone: Text)
  | payload(tonnes: F64)
  | tip_start(zone: Text)  // which may be blank
  | tip_end(zone: Text)

pub data Row { time: Int, truck: Text, event: Event }

// Returns the rows by time, in an order that doesn't depend on how they were shuffled.
pub fn in_order(rows: [Row]) -> List<Row> {
  rows.sorted_by(row => (row.time, row.truck[..], cells(row.event)))
}

pub fn bucket_csv(rows: [BucketRow]) -> Text {
  lines = rows.map(row => "{time.format(at(row.time))},{row.excavator},{row.zone}")
  "time,excavator,zone\n{lines.join("\n")}"
}

pub fn truck_csv(rows: [Row]) -> Text {
  lines = rows.map(row => "{time.format(at(row.time))},{row.truck},{cells(row.event)}")
  "time,truck,event,zone,tonnes\n{lines.join("\n")}"
}

fn cells(event: Event) -> Text {
  match event {
    :arrive(zone) => "arrive,{zone},"
    :leave(zone) => "leave,{zone},"
    :payload(tonnes) => "payload,,{tonnes}"
    :tip_start(zone) => "tip_start,{zone},"
    :tip_end(zone) => "tip_end,{zone},"
  }
}
