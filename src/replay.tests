import ./samples { at, between, dig, history_of }

fn stays(script: Str) -> List<Text> {
  history_of([], [script]).visits.map(visit => {
    start = if visit.has_arrival { "{visit.stay.start.seconds()}" } else { "?" }
    "{visit.zone} {start}-{visit.stay.end.seconds()}{if visit.has_leave { "" } else { "?" }}"
  })
}

test "a stay ends at its leave row, or else at the next arrival" {
  expect stays("0 arrive Cut; 100 leave Cut; 400 arrive Fill; 900 arrive Cut; 930 payload 9")
    == ["Cut 0-100", "Fill 400-900?", "Cut 900-930?"]
}

test "flicker at a zone's edge doesn't split a stay, but a real return does" {
  expect stays("0 arrive Cut; 10 leave Cut; 70 arrive Cut; 200 leave Cut") == ["Cut 0-200"]
  expect stays("0 arrive Cut; 10 leave Cut; 71 arrive Cut; 200 leave Cut")
    == ["Cut 0-10", "Cut 71-200"]
}

test "a reading on the road doesn't make a real return look like flicker" {
  expect stays("0 arrive Cut; 70 leave Cut; 1170 payload 0; 1200 arrive Cut; 1300 leave Cut")
    == ["Cut 0-70", "Cut 1200-1300"]
}

test "zones may overlap a little" {
  expect stays("0 arrive Cut; 50 arrive Gate; 55 leave Cut; 90 leave Gate")
    == ["Cut 0-50", "Gate 50-90"]
}

test "a truck that's waiting in the new zone stays there, however late it leaves the old one" {
  waiting = each(
    "60 payload 0.4",
    "60 leave Cut; 70 arrive Cut",
    "60 tip_start Ramp; 70 tip_end",  // It didn't tip in the cut.
  )
  expect stays("0 arrive Ramp; 50 arrive Cut; {waiting}; 9000 leave Ramp; 9100 leave Cut")
    == ["Ramp 0-50", "Cut 50-9100"]
}

test "a rise or a tip in the old zone doesn't keep its late leave row from counting" {
  work = each("10 payload 30", "10 tip_start; 50 tip_end")
  expect stays("0 arrive Ramp; {work}; 50 arrive Cut; 300 leave Ramp")
    == ["Ramp 0-50", "Cut 50-300?"]
}

test "after a rise or a tip in the new zone, a leave row has only a minute" {
  work = each(
    "60 payload 10",
    "60 payload 10; 70 payload 0",
    "60 tip_start",
    "60 tip_end",
    "60 tip_start; 70 tip_end; 80 tip_start Ramp",
  )
  script = "0 arrive Ramp; 50 arrive Cut; {work}"
  expect stays("{script}; 110 leave Ramp") == ["Ramp 0-50", "Cut 50-110?"]
  expect stays("{script}; 111 leave Ramp") == ["Ramp 0-50?", "Cut 50-111?", "Ramp ?-111"]
}

test "a late leave row that can't be an overlap shows that an arrival was lost" {
  expect stays("0 arrive Ramp; 40 leave Ramp; 50 arrive Cut; 300 leave Ramp")
    == ["Ramp 0-40", "Cut 50-300?", "Ramp ?-300"]
  expect stays("0 arrive Ramp; 50 arrive Cut; 200 leave Ramp; 300 leave Ramp")
    == ["Ramp 0-50", "Cut 50-300?", "Ramp ?-300"]
  expect stays("0 arrive Ramp; 20 arrive Gate; 50 arrive Cut; 300 leave Ramp")
    == ["Ramp 0-20?", "Gate 20-50?", "Cut 50-300?", "Ramp ?-300"]
  expect stays("0 arrive Ramp; 50 arrive Cut; 200 leave Cut; 300 leave Ramp")
    == ["Ramp 0-50?", "Cut 50-200", "Ramp ?-300"]
}

test "a leave row with no arrival is still a visit" {
  expect stays("0 arrive Cut; 50 leave Cut; 300 leave Gate") == ["Cut 0-50", "Gate ?-300"]
}

test "a filling has the rises, and not the wobbles, and ends at the last reading" {
  history = history_of(
    [],
    [
      """
        0 arrive Cut; 5 payload 0.4; 30 payload 10; 35 payload 9; 40 payload 10.2; 60 payload 20
        65 payload 19.8; 70 leave Cut; 400 arrive Fill; 410 tip_start; 420 payload 9; 450 tip_end
        """,
    ],
  )
  expect history.fillings.size == 1

  filling = history.fillings[0]
  expect filling.visit == 0 and filling.zone == "Cut" and filling.present == between(0, 70)
  expect filling.rises == [at(30), at(60)] and filling.tip == 0
  expect filling.payload_before == 0 and filling.payload == 19_800
  expect history.tips.map(tip => (tip.visit, tip.span)) == [(1, between(410, 450))]
}

test "a truck can't be filled until it has finished tipping" {
  history = history_of([], ["0 arrive Cut; 10 tip_start; 50 tip_end; 90 payload 10"])
  expect history.fillings.map(filling => filling.present) == [between(50, 90)]
}

test "a filling gets the first tip while it's aboard" {
  (rest, tip): (Str, Size?) = each(
    ("400 arrive Fill; 410 tip_start; 450 tip_end; 460 tip_start; 470 tip_end", 0),
    ("400 arrive Fill; 409 payload 0; 410 tip_start", 0),
    ("400 arrive Fill; 450 tip_end", 0),
    ("400 arrive Fill; 450 payload 0; 900 arrive Yard; 950 tip_start", none),
    ("400 payload 0; 500 payload 10; 950 tip_start", none),
  )
  expect history_of([], ["0 arrive Cut; 30 payload 30; {rest}"]).fillings[0].tip == tip
}

test "a tip's start isn't paired with an end that comes a whole cycle later" {
  expect history_of([], ["0 tip_start; 300 tip_end"]).tips.map(tip => tip.span) == [between(0, 300)]
  expect history_of(
    [],
    ["0 arrive Spoil; 80 tip_start; 140 leave Spoil; 460 payload 6; 1170 tip_end"],
  ).tips.map(tip => (tip.has_start, tip.has_end)) == [(true, false), (false, true)]
}

test "one truck's tip doesn't deliver another's soil" {
  history = history_of([], ["0 arrive Cut; 30 payload 30", "400 tip_start"])
  expect history.fillings[0].tip is none and history.tips[0].visit is none
}

// Buckets are emptied in Cut at 60 and 90 s, and in Pit at these times.
fn history_near(script: Str, in_pit: [Int] = []) -> History {
  history_of(dig("EX1", "Cut", [60, 90]) + dig("EX2", "Pit", in_pit), [script])
}

// Returns each filling's zone, when the truck could take its soil, and its tonnes.
fn filled(script: Str, in_pit: [Int] = []) -> List<Text> {
  history_near(script, in_pit).fillings.map(filling => {
    present = "{filling.present.start.seconds()}-{filling.present.end.seconds()}"
    "{filling.zone} {present} {logs.tonnes(filling.payload)}"
  })
}

const half_full = "0 arrive Cut; 62 payload 15"

test "a reading counts for the last stay only within the lag of a bucket in that stay" {
  expect filled("{half_full}; 90 arrive Pit; 100 payload 30") == ["Cut 0-90 30"]
  expect filled("{half_full}; 90 arrive Pit; 101 payload 30") == ["Cut 0-90 15", "Pit 90-101 30"]
  expect filled("{half_full}; 89 arrive Pit; 92 payload 30") == ["Cut 0-89 15", "Pit 89-92 30"]
  expect filled("90 arrive Cut; 91 leave Cut; 95 payload 30") == ["Cut 90-91 30"]
  expect filled("91 arrive Cut; 92 leave Cut; 95 payload 30") == []
}

test "a late reading gives the load's weight even if it's no rise, but the next may not" {
  expect filled("{half_full}; 91 payload 31; 92 arrive Pit; 98 payload 30; 110 payload 29")
    == ["Cut 0-92 30"]
}

test "a bucket in the new stay keeps the reading there, whether it's before it or after" {
  script = "{half_full}; 92 arrive Pit; 98 payload 30; 200 leave Pit"
  expect filled(script, [each(92, 98, 108)]) == ["Cut 0-92 15", "Pit 92-200 30"]
  expect filled(script, [each(91, 109)]) == ["Cut 0-92 30"]
}

test "a bucket that comes after the truck has gone again isn't in the new stay" {
  (rest, is_there): (Str, Bool) = each(
    ("105 leave Pit", true),
    ("104 leave Pit", false),
    ("105 arrive Gate", true),
    ("104 arrive Gate; 200 arrive Pit", false),
    ("100 leave Pit; 160 arrive Pit", true),
    ("100 leave Pit; 161 arrive Pit", false),
    ("100 leave Pit; 110 arrive Gate; 120 arrive Pit", false),
    ("100 leave Cut; 200 leave Pit", true),
  )
  expect filled("{half_full}; 92 arrive Pit; 98 payload 30; {rest}", [105])[0]
    == if is_there { "Cut 0-92 15" } else { "Cut 0-92 30" }
}

test "a late reading doesn't count once the truck has tipped, or while its body is raised" {
  rows = each(
    "92 leave Cut; 93 tip_start; 94 tip_end",
    "90 leave Cut; 90 tip_end",
    "91 tip_start; 92 tip_end; 93 leave Cut",
    "80 tip_start; 92 leave Cut",
    "80 tip_start; 92 arrive Pit",
    "92 arrive Pit; 93 tip_start; 94 tip_end",
  )
  expect not history_near("0 arrive Cut; {rows}; 98 payload 30").fillings
    .any(filling => filling.zone == "Cut")
}

test "a late reading counts only for the stay that this truck has just left" {
  expect filled("{half_full}; 92 arrive Pit; 94 leave Pit; 98 payload 30") == ["Cut 0-92 15"]
  expect filled("0 arrive Cut; 92 arrive Cut; 98 payload 30") == ["Cut 92-98 30"]

  scripts = ["0 arrive Cut; 92 leave Cut", "0 payload 0; 93 arrive Pit; 98 payload 30"]
  expect history_of(dig("EX1", "Cut", [90]), scripts).fillings.map(filling => filling.zone)
    == ["Pit"]
}

test "a truck whose reading is late came to its new zone loaded, and did no work there" {
  visits = history_near("0 arrive Cut; 92 arrive Pit; 98 payload 30; 200 leave Cut").visits
  expect visits.size == 2 and visits[0].has_leave and visits[1].empty_since is none
}
