import ./samples { dig, history_of, usual }

// Returns the times of each filling's buckets.
fn matched(buckets: [Bucket], scripts: [Str]) -> List<List<Int>> {
  fillings = history_of(buckets, scripts).fillings
  assign(buckets, fillings, usual.max_lag)
    .map(taken => taken.map(index => buckets[index].time.seconds()))
}

test "buckets go to the truck that gets heavier, and not the one that came first" {
  expect matched(dig("EX1", "Cut", [30, 60, 100, 130]), [
    "0 arrive Cut; 102 payload 9; 132 payload 18",
    "5 arrive Cut; 32 payload 9; 62 payload 18",
  ]) == [[100, 130], [30, 60]]
}

test "soil that's cast aside while a truck waits goes to no truck" {
  expect matched(dig("EX1", "Cut", [20, 40, 60, 80]), [
    "0 arrive Cut; 21 payload 0.3; 62 payload 9",
  ]) == [[60]]
}

test "a truck that's elsewhere, or hasn't arrived, or has left, gets nothing" {
  script = each(
    "0 arrive Pit; 62 payload 9",
    "61 arrive Cut; 62 payload 9",
    "-900 arrive Cut; -800 leave Cut; 30 payload 0; 61 arrive Cut; 62 payload 9",
    "0 arrive Cut; 58 payload 9; 59 leave Cut",
    "0 arrive Cut; 58 payload 9; 59 arrive Gate",
  )
  expect matched(dig("EX1", "Cut", [60]), [script]) == [[]]
}

test "a reading may be up to the lag early or late" {
  reading = each(49, 50, 70, 71)
  taken = matched(dig("EX1", "Cut", [60]), ["0 arrive Cut; {reading} payload 9; 99 leave Cut"])
  expect taken[0].size == if 50 <= reading <= 70 { 1 } else { 0 }
}

test "in a tie, the bucket goes to the truck that has waited longer" {
  expect matched(dig("EX1", "Cut", [60]), [
    "9 arrive Cut; 62 payload 9",
    "0 arrive Cut; 62 payload 9",
  ]) == [[], [60]]
}

test "one rise accounts for only one bucket" {
  expect matched(dig("EX1", "Cut", [55, 63]), ["0 arrive Cut; 64 payload 9"]) == [[63]]
}

test "a neighboring excavator's bucket isn't taken just because it's closer" {
  expect matched(dig("EX1", "Cut", [30, 60, 90]) + dig("EX2", "Cut", [42, 63, 84]), [
    "0 arrive Cut; 34 payload 9; 64 payload 18; 94 payload 27",
    "0 arrive Cut; 46 payload 9; 67 payload 18; 88 payload 27",
  ]) == [[30, 60, 90], [42, 63, 84]]
}

test "if the delays vary equally, the closest match decides, and then the name" {
  script = "0 arrive Cut; 34 payload 9; 64 payload 18; 99 leave Cut"
  ours = dig("EX1", "Cut", [30, 60])
  expect matched(ours + dig("EX2", "Cut", [37, 67]), [script]) == [[37, 67]]
  expect matched(ours + dig("EX2", "Cut", [39, 69]), [script]) == [[30, 60]]
  expect matched(ours + dig("EX2", "Cut", [38, 68]), [script]) == [[30, 60]]
  expect matched(dig("EX0", "Cut", [38, 68]) + ours, [script]) == [[38, 68]]
}

test "the closest match decides a tie even if the better pairing leaves it out" {
  script = "0 arrive Cut; 39 payload 9; 55 payload 18; 99 leave Cut"
  expect matched(dig("EX1", "Cut", [31, 47]) + dig("EX2", "Cut", [30, 46]), [script]) == [[30, 46]]
}

test "an early reading and a late one vary by the sum of their delays" {
  expect matched(dig("EX1", "Cut", [32, 66]) + dig("EX2", "Cut", [29, 56]), [
    "0 arrive Cut; 34 payload 9; 64 payload 18; 99 leave Cut",
  ]) == [[29, 56]]
}

test "one bucket near two rises is one match" {
  expect matched(dig("EX1", "Cut", [32]) + dig("EX2", "Cut", [22, 44]), [
    "0 arrive Cut; 30 payload 9; 35 payload 18; 99 leave Cut",
  ]) == [[22, 44]]
}

test "a load tries an excavator that's as good when another truck takes all its buckets" {
  expect matched(dig("EX1", "Cut", [30, 60]) + dig("EX2", "Cut", [26, 56]), [
    "0 arrive Cut; 31 payload 9; 61 payload 18",
    "0 arrive Cut; 32 payload 9; 62 payload 18",
  ]) == [[30, 60], [26, 56]]
}

test "a load that got any bucket keeps its excavator" {
  expect matched(dig("EX1", "Cut", [30, 60]) + dig("EX2", "Cut", [26, 56]), [
    "0 arrive Cut; 31 payload 9; 40 leave Cut",
    "0 arrive Cut; 32 payload 9; 62 payload 18",
  ]) == [[30], [60]]
}

test "a load never tries an excavator that matches fewer of its rises" {
  expect matched(dig("EX1", "Cut", [30, 60]) + dig("EX2", "Cut", [26]), [
    "0 arrive Cut; 31 payload 9; 61 payload 18",
    "0 arrive Cut; 32 payload 9; 62 payload 18",
  ]) == [[30, 60], []]
}

test "a load goes on to its third excavator, though nobody won in the second round" {
  buckets = dig("EX1", "Cut", [30]) + dig("EX2", "Cut", [26]) + dig("EX3", "Cut", [23])
  expect matched(buckets, [
    "0 arrive Cut; 30 payload 9",
    "0 arrive Cut; 27 payload 9",
    "0 arrive Cut; 32 payload 9",
  ]) == [[30], [26], [23]]
}

test "a second choice doesn't take a bucket from a first one, even if it's closer" {
  expect matched(dig("EX1", "Cut", [30]) + dig("EX2", "Cut", [35]), [
    "0 arrive Cut; 30 payload 9; 50 leave Cut",
    "0 arrive Cut; 32 payload 9; 50 leave Cut",
    "0 arrive Cut; 44 payload 9; 50 leave Cut",
  ]) == [[30], [], [35]]
}

const tipped = "0 arrive Fill; 30 tip_start; 30 tip_end"

test "for a minute after a tip with one time, a reading in that stay takes no bucket" {
  rows = each(
    tipped,
    "0 arrive Fill; 30 tip_end; 30 tip_start",
    "0 arrive Fill; 30 tip_start Spoil; 30 tip_end",
    "0 arrive Fill; 25 leave Fill; 30 tip_start; 30 tip_end; 35 arrive Fill",
    "0 arrive Fill; 5 tip_start; 5 tip_end; 30 tip_start; 30 tip_end",
    "{tipped}; 40 tip_start; 50 tip_end",
    "{tipped}; 86 leave Fill",
    "{tipped}; 86 arrive Ramp",
  )
  expect matched(dig("EX1", "Fill", [85]), ["{rows}; 90 payload 30"]) == [[]]
  expect matched(dig("EX1", "Fill", [85]), ["{rows}; 91 payload 30"]) == [[85]]
}

test "a reading between the rows of a tip with one time takes no bucket, but one before does" {
  buckets = dig("EX1", "Fill", [30])
  expect matched(buckets, ["0 arrive Fill; 30 tip_end; 30 payload 30; 30 tip_start"]) == [[]]
  expect matched(buckets, ["0 arrive Fill; 30 payload 30; 30 tip_end; 30 tip_start"]) == [[30]]
}

test "a reading can take a bucket at once if the tip didn't have one time, or in the next stay" {
  rows = each(
    "0 arrive Fill; 29 tip_start; 30 tip_end",
    "0 arrive Fill; 30 tip_end",
    "0 arrive Spoil; 30 tip_start; 30 tip_end; 30 arrive Fill",
  )
  expect matched(dig("EX1", "Fill", [40]), ["{rows}; 42 payload 30"]) == [[40]]
}

test "a truck that's tipping leaves the bucket to one that's being loaded" {
  expect matched(dig("EX1", "Fill", [40]), [
    "{tipped}; 41 payload 30",
    "0 arrive Fill; 45 payload 9",
  ]) == [[], [40]]
}
