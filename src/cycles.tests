import ./samples { cycles_of, dig, no_breaks }

// Returns the seconds in each phase of each cycle, in the order of Phase, with - for an untimed
// one.
fn phases(bucket_times: [Int], scripts: [Str]) -> List<Text> {
  cycles_of(dig("EX1", "Cut", bucket_times), scripts).map(cycle => {
    times = Phase.all.map(phase => cycle.timeline.time_in(phase, no_breaks))
    times.map(time => if time is some(known) { "{known.seconds()}" } else { "-" }).join(" ")
  })
}

const loaded = "0 arrive Cut; 32 payload 10; 62 payload 20; 92 payload 30"
const tipped = "400 arrive Fill; 420 tip_start; 470 tip_end"

// Returns the phases from the haul on, for a truck that gets its last bucket at 90 s.
fn trip(rest: Str) -> Text {
  phases([30, 60, 90], ["{loaded}; {rest}"])[0].strip_prefix("0 30 60 ") else panic("it's loaded")
}

test "the second truck queues until the first has its last bucket" {
  expect phases([30, 60, 90, 130, 155], [loaded, "10 arrive Cut; 132 payload 15; 157 payload 30"])
    == ["0 30 60 - - - - -", "80 40 25 - - - - -"]
}

test "waiting for an excavator that's casting soil aside, or has stopped, is queuing" {
  script = "0 arrive Cut; 232 payload 15; 262 payload 30"
  expect phases([100, 200, 230, 260], [script]) == ["200 30 30 - - - - -"]
  expect phases([230, 260], [script]) == ["230 - 30 - - - - -"]
}

test "if the last bucket for the truck ahead was lost, the wait for it isn't spotting" {
  expect phases([30, 60, 130, 155], [loaded, "10 arrive Cut; 132 payload 15; 157 payload 30"])[1]
    == "- - 25 - - - - -"
}

test "a truck that's loaded twice in one stay has lost an arrival, so its loading is unclear" {
  again = "500 payload 15; 530 payload 30"
  expect phases([30, 60, 90, 498, 528], ["{loaded}; 300 tip_start; 350 tip_end; {again}"])
    == ["0 30 60 - - - - -", "- - - - - - - -"]
}

test "loading is unclear if the truck's scale rose and fell back while it waited" {
  script = "10 arrive Cut; 45 payload 0.6; 110 payload 0; 132 payload 15; 157 payload 30"
  expect phases([30, 60, 90, 130, 155], [loaded, script])[1] == "- - - - - - - -"
}

test "an empty truck's falling reading doesn't restart its wait" {
  arrival = each(
    "10 arrive Cut; 110 payload -0.6",
    "-50 payload 0.8; 10 arrive Cut; 110 payload 0",
    "-50 payload 30; 10 arrive Cut; 110 payload 0",  // Its tip wasn't logged.
  )
  expect phases([30, 60, 90, 130, 155], [loaded, "{arrival}; 132 payload 15; 157 payload 30"])[1]
    == "80 40 25 - - - - -"
}

test "a truck that brings soil to the cut waits from the end of its tip" {
  script = "-9 payload 30; 0 arrive Cut; 10 tip_start; 60 tip_end; 102 payload 15; 132 payload 30"
  expect phases([100, 130], [script]) == ["0 40 30 - - - - -"]
}

test "a scale that settles in two steps doesn't spoil the loading time" {
  expect phases([30, 60], ["0 arrive Cut; 31 payload 9; 35 payload 15; 61 payload 30"])
    == ["0 30 30 - - - - -"]
}

test "a late reading isn't given to the next bucket, though that one is closer" {
  expect phases([40, 56, 72], ["0 arrive Cut; 49 payload 10; 65 payload 20; 81 payload 30"])
    == ["0 40 32 - - - - -"]
}

test "loading isn't timed if early readings may have left out its last bucket" {
  script = "0 arrive Cut; 31 payload 10; 47 payload 20; 63 payload 30; 80 leave Cut"
  expect phases([40, 56, 72], [script]) == ["- - - - - - - -"]
}

test "loading isn't timed unless it's one steady run that both logs show" {
  (times, script): (List<Int>, Str) = each(
    ([30, 45, 60, 90], loaded),
    ([30, 90], loaded),
    ([30, 60], loaded),
    ([30, 211], "0 arrive Cut; 32 payload 15; 213 payload 30"),
    ([30, 60, 90], "0 arrive Cut; 92 payload 30"),
    ([30, 60], "-9 payload 10; 0 arrive Cut; 32 payload 20; 62 payload 30"),
  )
  expect phases(times, [script]) == ["- - - - - - - -"]
}

test "a trip starts at the leave row, or else when the work ends" {
  expect trip("{tipped}; 700 arrive Cut") == "310 20 50 230 0"
  expect trip("100 leave Cut; {tipped}; 500 leave Fill; 700 arrive Cut") == "300 20 50 200 40"
}

test "a queue at a zone on the way is never travel" {
  expect trip("200 arrive Gate; 350 leave Gate; {tipped}; 700 arrive Cut") == "160 20 50 230 150"
  expect trip("200 arrive Gate; {tipped}; 700 arrive Cut") == "- 20 50 230 -"
  expect trip("350 leave Gate; {tipped}; 700 arrive Cut") == "- 20 50 230 -"
  expect trip("{tipped}; 500 arrive Fuel; 700 arrive Cut") == "310 20 50 - -"
}

test "a truck that pulls out of a queue and rejoins it looks like one that crossed the zone" {
  expect trip(
    "200 arrive Fill; 210 leave Fill; {tipped}; 700 arrive Cut; 710 leave Cut; 900 arrive Cut"
  ) == "- - 50 - -"
}

test "a second arrival counts for `off_shift` after the first" {
  crossed = "200 arrive Fill; 210 leave Fill"
  expect trip("{crossed}; 7400 arrive Fill; 7400 tip_start; 7450 tip_end") == "- - 50 - -"
  expect trip("{crossed}; 7401 arrive Fill; 7401 tip_start; 7451 tip_end") == "110 - 50 - -"
  expect trip("{tipped}; 700 arrive Cut; 710 leave Cut; 7900 arrive Cut") == "310 20 50 - -"
  expect trip("{tipped}; 700 arrive Cut; 710 leave Cut; 7901 arrive Cut") == "310 20 50 230 0"
}

test "a truck that's back within a minute hasn't left, even if it was in another zone" {
  out = each("710 leave Cut", "710 arrive Ramp; 715 leave Cut; 720 leave Ramp")
  expect trip("{tipped}; 700 arrive Cut; {out}; 770 arrive Cut") == "310 20 50 230 0"
  expect trip("{tipped}; 700 arrive Cut; {out}; 771 arrive Cut") == "310 20 50 - -"
  expect trip("{tipped}; 700 arrive Cut; {out}; 770 arrive Cut; 780 leave Cut; 900 arrive Cut")
    == "310 20 50 - -"
}

test "a truck can be seen to come back though a row is missing" {
  again = each("710 leave Cut; 900 leave Cut", "890 arrive Gate; 900 arrive Cut", "900 arrive Cut")
  expect trip("{tipped}; 700 arrive Cut; {again}") == "310 20 50 - -"
}

test "a truck that has worked since its return can come back" {
  work = each(
    "720 payload 30; 730 leave Cut",
    "710 leave Cut; 800 arrive Pit; 820 payload 30; 900 payload 0",
    "710 leave Cut; 800 tip_start",
  )
  expect trip("{tipped}; 700 arrive Cut; {work}; 1000 arrive Cut") == "310 20 50 230 0"
  expect phases([30, 60, 90], ["{loaded}; {tipped}; 700 arrive Cut", "900 arrive Cut"])
    == ["0 30 60 310 20 50 230 0"]
}

test "raising the body again isn't part of the return" {
  expect trip("{tipped}; 490 tip_start; 510 tip_end; 700 arrive Cut") == "310 20 50 190 40"
}

test "a tip with one time is one tip, whichever of its rows comes first" {
  rows = each("420 tip_start; 420 tip_end", "420 tip_end; 420 tip_start")
  expect trip("400 arrive Fill; {rows}; 700 arrive Cut") == "310 20 0 280 0"
}

const raised = "400 arrive Fill; 420 tip_start; 420 tip_end"

test "a tip with one time runs until the truck leaves, whether or not it returns" {
  expect trip("{raised}; 480 leave Fill; 700 arrive Cut") == "310 20 60 220 0"
  expect trip("{raised}; 480 leave Fill") == "310 20 60 - -"
  expect trip("{raised}; 420 leave Fill; 700 arrive Cut") == "310 20 0 280 0"
  expect trip("{raised}; 7620 leave Fill; 7900 arrive Cut") == "310 20 7200 280 0"
  expect trip("{raised}; 7621 leave Fill; 7900 arrive Cut") == "310 20 - 279 0"
}

test "a truck leaves a tip with one time just as its return starts" {
  back = "{raised}; 450 leave Fill"
  expect trip("{back}; 510 arrive Fill; 530 leave Fill; 700 arrive Cut") == "310 20 110 170 0"
  expect trip("{back}; 511 arrive Fill; 530 leave Fill; 700 arrive Cut") == "310 20 30 231 19"
  expect trip("{back}; 510 arrive Fill; 700 arrive Cut") == "310 20 0 280 0"
  expect trip("{raised}; 480 arrive Cut; 600 leave Fill") == "310 20 60 0 0"
  expect trip("200 arrive Fill; 210 leave Fill; {raised}; 480 leave Fill") == "- - 60 - -"
}

test "only the tip that delivered the load says whether the phase runs on" {
  rest = "500 leave Fill; 700 arrive Cut"
  again = each("480 tip_start; 480 tip_end", "480 tip_start; 490 tip_end", "480 tip_start")
  expect trip("{raised}; {again}; {rest}") == "310 20 80 200 0"
  expect trip("{tipped}; {again}; {rest}") == "310 20 50 200 30"
  expect trip("400 arrive Fill; 420 tip_start; {rest}") == "310 20 - 200 80"
  expect trip("400 arrive Fill; 420 tip_end; {rest}") == "310 - - 200 80"
}

test "a body that comes down after the truck has left still holds up the return" {
  expect trip("{raised}; 480 tip_start; 500 leave Fill; 520 tip_end; 700 arrive Cut")
    == "310 20 80 180 20"
}

test "a tip with one time isn't timed through the next load, in the same stay" {
  buckets = dig("EX1", "Cut", [30, 60, 90]) + dig("EX2", "Fill", [500, 530, 560])
  found = cycles_of(buckets, ["{loaded}; {raised}; 532 payload 15; 562 payload 30; 570 leave Fill"])
  expect found.size == 2
  expect found[0].timeline.time_in(:tip, no_breaks) is none
  expect found[1].timeline.time_in(:load_queue, no_breaks) == 80s
}

test "a tip with one time isn't timed through a filling whose buckets weren't logged" {
  readings = each("460 payload 15; 481 payload 30", "721 payload 30")
  expect trip("{raised}; {readings}; 730 leave Fill") == "310 20 - - -"
}

test "a tip with one time isn't timed through a cycle whose arrivals and leave rows were lost" {
  lost = "832 payload 15; 862 payload 30; 1200 tip_start; 1200 tip_end"
  expect trip("{raised}; {lost}; 1260 leave Fill; 1500 arrive Cut") == "310 20 - 240 840"
}

test "a leave row that's too late, or another load, leaves a tip with two times alone" {
  expect trip("{tipped}; 480 arrive Wash; 490 leave Wash; 500 leave Fill") == "310 20 50 - -"
  expect trip("{tipped}; 532 payload 15; 562 payload 30; 570 leave Fill") == "310 20 50 - -"
}

test "another truck's leave row says nothing of a tip" {
  expect phases([30, 60, 90], ["{loaded}; {raised}", "900 leave Fill"]) == ["0 30 60 310 20 0 - -"]
}

type Place = fill | wash | cut
type Move = enter(Place) | exit(Place) | get_loaded

table zone_of(place: Place) -> Str {
  :fill => "Fill"
  :wash => "Wash"
  :cut  => "Cut"
}

test "whatever follows a tip with one time, it's 0:00 only if nothing shows that it took longer" (
  drawn: List<Move>,
) {
  // The moves are 70 s apart, so that none is flicker.
  var moves = copy drawn
  moves.insert(0, each(:enter(:wash), :exit(:wash), :exit(:fill), :get_loaded))
  var script = "{loaded}; {raised}", buckets = dig("EX1", "Cut", [30, 60, 90])
  for index, move in moves {
    now = 490 + index * 70
    match move {
      :enter(place) => script += "; {now} arrive {zone_of(place)}"
      :exit(place) => script += "; {now} leave {zone_of(place)}"
      :get_loaded => {
        buckets += dig("EX2", "Fill", [now])
        script += "; {now} payload {10 + index}"
      }
    }
  }

  expected: Duration? = match moves {
    [:exit(:fill), ..] | [:enter(_), :exit(:fill), ..] => 70s
    [:get_loaded, ..] => none
    else => {
      next = moves.first_where(move => move is :enter(:fill) | :exit(:fill))
      if next == :exit(:fill) { none } else { 0s }
    }
  }

  expect cycles_of(buckets, [script])[0].timeline.time_in(:tip, no_breaks) == expected
}

test "a slow scale, or soil that's slow to come out, isn't another filling" {
  readings = each(
    "425 payload 30; 440 payload 12; 500 payload 0",
    "430 payload 5; 480 payload 12; 500 payload 0",
    "490 payload 0.8; 725 payload 3",
    "720 payload 30; 725 tip_start; 725 tip_end",
  )
  expect trip("{raised}; {readings}; 730 leave Fill") == "310 20 310 - -"
}

test "a filling after the truck has left doesn't cut its tip short" {
  expect trip("{raised}; 480 leave Fill; 700 arrive Pit; 732 payload 15; 762 payload 30")
    == "310 20 60 - -"
}

test "two stops at a gate with the rows between them lost look like a tip there" {
  expect trip("200 arrive Gate; 420 tip_start; 420 tip_end; 700 leave Gate") == "110 220 280 - -"
  expect trip("200 arrive Gate; 420 tip_start Fill; 420 tip_end; 700 leave Gate") == "- - - - -"
}

test "a phase whose start or end was lost isn't timed" {
  expect trip("400 arrive Fill; 420 tip_start; 700 arrive Cut") == "310 20 - - -"
  expect trip("400 arrive Fill; 470 tip_end; 700 arrive Cut") == "310 - - 230 0"
  expect trip("380 leave Fill; {tipped}; 700 arrive Cut") == "- - 50 230 -"
  expect trip("420 tip_start Fill; 470 tip_end; 700 arrive Cut") == "- - - - -"
  expect phases([30, 60], ["{loaded}; {tipped}; 700 arrive Cut"]) == ["- - - - 20 50 230 -"]
}

test "a return isn't timed across other work, or into another truck's log" {
  expect trip("{tipped}; 500 leave Fill; 900 tip_start; 1200 arrive Cut") == "310 20 50 - -"
  expect trip("400 arrive Fill; 420 tip_start; 480 leave Fill; 700 payload 6; 1300 arrive Cut")
    == "310 20 - - -"
  expect trip("{tipped}; 800 payload 30; 1500 arrive Cut") == "310 20 50 - -"
  expect trip("{tipped}; 800 payload 30; 1200 payload 0; 1500 arrive Cut") == "310 20 50 - -"
  expect phases([30, 60, 90], ["{loaded}; {tipped}", "900 arrive Cut"]) == ["0 30 60 310 20 50 - -"]
}

test "a slow scale, or soil that sticks in the body, doesn't spoil the return" {
  readings =
    each("475 payload 12; 490 payload 0", "480 payload 0.8", "480 payload 0.8; 600 payload 0")
  expect trip("{tipped}; {readings}; 700 arrive Cut") == "310 20 50 230 0"
}

test "a haul isn't timed if the payload shows that a whole cycle may be missing from it" {
  expect trip("200 payload 15; 230 payload 21; {tipped}; 700 arrive Cut") == "- - 50 230 -"
  expect trip("200 arrive Spoil; 250 leave Spoil; 300 payload 40; {tipped}") == "- - 50 - -"
  expect trip("200 payload 27; 230 payload 30; {tipped}; 700 arrive Cut") == "310 20 50 230 0"
}

test "a haul isn't timed if the truck came back to its loading zone on the way" {
  expect trip("100 leave Cut; 250 arrive Cut; 300 leave Cut; {tipped}") == "- - 50 - -"
}
