// The report's verdicts on scarcity.
import server/scenarios { CommandResult, run_command }
import ../main { with_tool }
import ../samples { dig }
import ./helpers { write_logs }
import ./trips { buckets_for, delivery, one_way_buckets, round_trip, shifted, weighed }

// A truck takes on soil in a zone, and tips it 110 s down the road.
fn short_trip(zone: Str, readings: Str, leaves: Int = 150) -> Text {
  "0 arrive {zone}; {readings}; {leaves} leave {zone}; {delivery(leaves + 110, driving_out: 5)}"
}

const one_reading_report: Str = embed "../golden/one_reading_per_load.txt"

test "with one reading for each load, there's no verdict on scarcity" with scenarios {
  with_tool(() => {
    trip = short_trip("Cut", "146 payload 30")
    write_logs(buckets_for([0, 204, 408, 612], [40, 66, 92, 118, 144]), [
      "{trip}; {shifted(408, trip)}",
      "{shifted(204, trip)}; {shifted(612, trip)}",
    ])
    expect run_command("b t") == CommandResult { stdout: one_reading_report }
  })
}

const half_unclear_report: Str = embed "../golden/half_unclear.txt"

test "one unclear load in three leaves a verdict, but one in two doesn't" with scenarios {
  with_tool(() => {
    cut = dig("EX1", "Cut", [40, 66, 92, 118, 144, 244, 448, 474, 500, 526, 552])
    pit = dig("EX2", "Pit", [47, 73, 99, 125, 151, 251, 277, 303, 329, 355])
    five_readings = weighed(42, "6 12 18 24 30")
    write_logs(cut + pit, [
      short_trip("Cut", five_readings),
      shifted(204, short_trip("Cut", "42 payload 6", leaves: 46)),
      shifted(408, short_trip("Cut", five_readings)),
      shifted(7, short_trip("Pit", five_readings)),
      shifted(211, short_trip("Pit", "146 payload 30")),
    ])
    expect run_command("b t") == CommandResult { stdout: half_unclear_report }
  })
}

const passing_truck_report: Str = embed "../golden/passing_truck.txt"

test "an empty truck that drives through the cut with no leave row isn't queuing" with scenarios {
  with_tool(() => {
    trip = "0 arrive Cut; {weighed(42, "10 20 30")}; 340 arrive Fill; 350 tip_start; 390 tip_end"
    write_logs(buckets_for([0, 600], one_way_buckets), [
      "{trip}; {shifted(600, trip)}",
      "100 arrive Cut; 500 arrive Yard",
      "520 arrive Cut; 540 leave Cut",
    ])
    expect run_command("b t") == CommandResult { stdout: passing_truck_report }
  })
}

const parked_report: Str = embed "../golden/parked_before_a_hole.txt"

test "a truck that's parked until a hole in the excavator's log isn't queuing" with scenarios {
  with_tool(() => {
    write_logs(dig("EX1", "Cut", [30, 60, 90, 3600, 7200, 7800, 7830]), [
      round_trip,
      "120 arrive Cut; 7502 payload 15; 7532 payload 30; 7540 leave Cut",
    ])
    expect run_command("b t") == CommandResult { stdout: parked_report }
  })
}
