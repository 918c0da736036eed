// Ordinary trips and their parts, in the short form of samples.tests. The command sorts its rows,
// so a test can add the one that matters at the end of a script.
import ../logs { Bucket }
import ../samples { dig }

// A round trip, in four parts that a test can replace. Its buckets come at 30, 60 and 90 s.
pub const filled = "0 arrive Cut; 32 payload 10; 62 payload 20; 92 payload 30"
pub const hauled = "100 leave Cut; 300 arrive Fill"
pub const tipped = "330 tip_start; 370 tip_end"
pub const returned = "420 leave Fill; 600 arrive Cut"
pub const round_trip = "{filled}; {hauled}; {tipped}; {returned}"

// Returns the script with each of its times `start` seconds later.
pub fn shifted(start: Int, script: Str) -> Text {
  rows = script.replace("\n", ";").split(';').map(row => {
    (time, some(event)) = row.trim().cut(' ') else panic("a row has an event")
    "{start + (time.to_int() else panic("a row has a time"))} {event}"
  })

  rows.join("; ")
}

// Returns EX1's buckets in Cut, which come at these times after each start.
pub fn buckets_for(starts: [Int], times: [Int] = [30, 60, 90]) -> List<Bucket> {
  dig("EX1", "Cut", starts.flat_map(start => times.map(time => start + time)))
}

// The times of a `one_way_trip`'s buckets.
pub const one_way_buckets: List<Int> = [40, 66, 92]

// A truck is loaded in Cut and tips in Fill, and its log ends there.
pub fn one_way_trip(start: Int, tonnes: Str = "10 20 30") -> Text {
  shifted(start, "0 arrive Cut; {weighed(42, tonnes)}; 100 leave Cut; {delivery(340)}")
}

// Returns a reading for each word of `tonnes`, a swing apart.
pub fn weighed(first: Int, tonnes: Str, swing: Int = 26) -> Text {
  var rows = List<Text>()
  for count, reading in tonnes.words().list() {
    rows.push("{first + count * swing} payload {reading}")
  }

  rows.join("; ")
}

// A truck queues for 10 s, tips for 40 s, and drives out.
pub fn delivery(arrived: Int, zone: Str = "Fill", driving_out: Int = 10) -> Text {
  shifted(arrived, "0 arrive {zone}; 10 tip_start; 50 tip_end; {50 + driving_out} leave {zone}")
}
