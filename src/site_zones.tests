// Crowds the made-up site's zones with roads, ramps and other work, and checks that each figure is
// either true or left out.
import random
import ./site { Conditions, Site, Truth, expect_truth, lunch_end, lunch_start, run_site }
import ./site_logs { BucketRow }
import ./timeline { Phase }

fn Site.origin_of(self, truth: Truth) -> Text {
  @excavators.first_where(each => each.name == truth.excavator)?.zone else panic("it loaded")
}

test "where a road crosses the zone that it leads to, no trip is timed short" (
  conditions: Conditions,
) {
  site = run_site(conditions)
  var rng = random.new(conditions.seed), rows = copy site.truck_rows, untimed = List<List<Phase>>()
  for truth in site.truths {
    var spoiled = List<Phase>()
    for (trip, zone) in [
      (Phase.haul, truth.destination),
      (Phase.return_trip, site.origin_of(truth)),
    ] {
      if rng.chance(0.5) { continue }

      // The last leg takes at least 150 s, so the truck isn't back within a minute.
      leg = truth.steps_in(trip).last() else panic("it drove")
      entered = leg.start + rng.between(10, 25)
      rows.push(truth.row(entered, :arrive(zone)))

      // With no `leave` row, a reading on the road would make the two stays look like one.
      if conditions.logs_leaving or conditions.weighs_on_road or conditions.weighs_in_queue {
        rows.push(truth.row(entered + rng.between(1, 10), :leave(zone)))
      }

      spoiled += [trip, :other_stops]
      if trip is :haul { spoiled.push(:tip_queue) }
    }

    untimed.push(spoiled)
  }

  expect_truth(site, rows, untimed)
}

test "a ramp that starts beside the excavator takes nothing off a load" (conditions: Conditions) {
  site = run_site(conditions)
  var rng = random.new(conditions.seed), rows = copy site.truck_rows, untimed = List<List<Phase>>()
  for truth in site.truths {
    // The last reading is up to 8 s late, and the truck is out of the cut a second after that.
    entered = truth.steps[2].end + rng.between(0, 8)
    rows.push(truth.row(entered, :arrive("Ramp")))
    if conditions.logs_leaving {
      rows.push(truth.row(truth.steps[3].end, :leave("Ramp")))

      // The haul starts as the truck enters the ramp, so that can put it in a break.
      untimed.push(
        if conditions.has_lunch and lunch_start < entered < lunch_end { [:haul] } else { [] }
      )
    } else {
      // Nothing shows how long the truck was on the ramp.
      untimed.push([:haul, :other_stops])
    }
  }

  expect_truth(site, rows, untimed)
}

test "an excavator at the tip never loads a truck with the soil that it's tipping" (
  drawn: Conditions,
) {
  // With no `leave` row, a scale that drifts on the road seems to be at the tip, and can take a
  // bucket there, as README.md's limits say.
  weighs_in_queue = drawn.weighs_in_queue and drawn.logs_leaving
  conditions = Conditions { ..drawn, has_instant_tips: true, weighs_in_queue }
  var site = run_site(conditions), rng = random.new(conditions.seed)
  var rows = copy site.truck_rows, spread = List<BucketRow>()
  for truth in site.truths {
    tipped = truth.steps_in(:tip_queue)[0].end
    var now = tipped
    for _ in 0..rng.between(1, 3) {
      now += rng.between(1, 12)
      rows.push(truth.row(now, :payload(F64(rng.between(1, truth.buckets * 6)))))
      spread.push(BucketRow {
        time: now + rng.between(-10, 10),
        excavator: "EX9",
        zone: truth.destination,
      })
    }

    // The truck is empty before it leaves, which is at least 49 s after it tips. A single zero
    // could be a wild dip, if the scale then drifts up.
    rows += [truth.row(tipped + 40, :payload(0.0)), truth.row(tipped + 41, :payload(0.0))]
    if conditions.logs_leaving and rng.chance(0.5) {
      rows += [truth.row(tipped + 45, :tip_start("")), truth.row(tipped + 45, :tip_end(""))]
    }
  }

  site.bucket_rows += spread
  expect_truth(site, rows)
}

test "a wheel wash on the way out of the tip makes no tip look short" (drawn: Conditions) {
  conditions = Conditions { ..drawn, has_instant_tips: true, logs_leaving: true }
  site = run_site(conditions)
  var rng = random.new(conditions.seed), rows = copy site.truck_rows, untimed = List<List<Phase>>()
  for truth in site.truths {
    if rng.chance(0.5) {
      pulling_out = truth.steps_in(:tip)[1]
      rows.push(truth.row(pulling_out.start + rng.between(0, 4), :arrive("Wash")))
      rows.push(truth.row(pulling_out.start + rng.between(4, 8), :leave("Wash")))
      untimed.push([:tip, :return_trip, :other_stops])
    } else {
      untimed.push([])
    }
  }

  expect_truth(site, rows, untimed)
}
