import ./samples { at, between, no_breaks, with_breaks }

// A haul of 100 s and then 200 s, with a stop between.
fn broken_haul() -> Timeline {
  var timeline = Timeline(at(0))
  timeline.add(:haul, at(100))
  timeline.add(:other_stops, at(400))
  timeline.add(:haul, at(600))
  timeline
}

test "a phase's time is the sum of its stretches" {
  expect broken_haul().time_in(:haul, no_breaks) == 300s
  expect broken_haul().time_in(:tip, no_breaks) is none
}

test "a break spoils only the phase that it falls in" {
  lunch = with_breaks([between(100, 400)])
  expect broken_haul().time_in(:haul, lunch) == 300s
  expect broken_haul().time_in(:other_stops, lunch) is none
  expect broken_haul().time_in(:haul, with_breaks([between(599, 900)])) is none
}

test "a phase that's unclear, or long enough to span shifts, has no time" {
  var timeline = broken_haul()
  expect timeline.time_in(:haul, with_breaks([], off_shift: 200s)) == 300s
  expect timeline.time_in(:haul, with_breaks([], off_shift: 199s)) is none

  timeline.mark_unclear([:haul])
  expect timeline.time_in(:haul, no_breaks) is none
}
