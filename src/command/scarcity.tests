// The report's verdicts on scarcity.
import server/scenarios { CommandResult, run_command }
import ../main { with_tool }
import ../samples { dig }
import ./helpers { write_logs }
import ./trips { reached_fill, three_buckets_after }

const one_reading_report: Str = embed "../golden/one_reading_per_load.txt"

test "with one reading for each load, there's no verdict on scarcity" with scenarios {
  with_tool(() => {
    times = List.filled_by(20, index => 40 + (index / 5) * 204 + (index % 5) * 26)
    write_logs(dig("EX1", "Cut", times), [
      """
        0 arrive Cut; 146 payload 30; 150 leave Cut
        260 arrive Fill; 270 tip_start; 310 tip_end; 315 leave Fill
        408 arrive Cut; 554 payload 30; 558 leave Cut
        668 arrive Fill; 678 tip_start; 718 tip_end; 723 leave Fill
        """,
      """
        204 arrive Cut; 350 payload 30; 354 leave Cut
        464 arrive Fill; 474 tip_start; 514 tip_end; 519 leave Fill
        612 arrive Cut; 758 payload 30; 762 leave Cut
        872 arrive Fill; 882 tip_start; 922 tip_end; 927 leave Fill
        """,
    ])
    expect run_command("b t") == CommandResult { stdout: one_reading_report }
  })
}

const half_unclear_report: Str = embed "../golden/half_unclear.txt"

test "one unclear load in three leaves a verdict, but one in two doesn't" with scenarios {
  with_tool(() => {
    cut = dig("EX1", "Cut", [40, 66, 92, 118, 144, 244, 448, 474, 500, 526, 552])
    pit = dig("EX2", "Pit", [47, 73, 99, 125, 151, 251, 277, 303, 329, 355])
    write_logs(cut + pit, [
      """
        0 arrive Cut; 42 payload 6; 68 payload 12; 94 payload 18; 120 payload 24; 146 payload 30
        150 leave Cut; 260 arrive Fill; 270 tip_start; 310 tip_end; 315 leave Fill
        """,
      """
        204 arrive Cut; 246 payload 6
        250 leave Cut; 360 arrive Fill; 370 tip_start; 410 tip_end; 415 leave Fill
        """,
      """
        408 arrive Cut; 450 payload 6; 476 payload 12; 502 payload 18; 528 payload 24
        554 payload 30; 558 leave Cut; 668 arrive Fill; 678 tip_start; 718 tip_end; 723 leave Fill
        """,
      """
        7 arrive Pit; 49 payload 6; 75 payload 12; 101 payload 18; 127 payload 24; 153 payload 30
        157 leave Pit; 267 arrive Fill; 277 tip_start; 317 tip_end; 322 leave Fill
        """,
      """
        211 arrive Pit; 357 payload 30
        361 leave Pit; 471 arrive Fill; 481 tip_start; 521 tip_end; 526 leave Fill
        """,
    ])
    expect run_command("b t") == CommandResult { stdout: half_unclear_report }
  })
}

const passing_truck_report: Str = embed "../golden/passing_truck.txt"

test "an empty truck that drives through the cut with no leave row isn't queuing" with scenarios {
  with_tool(() => {
    write_logs(dig("EX1", "Cut", three_buckets_after([0, 600])), [
      """
        0 arrive Cut; 42 payload 10; 68 payload 20; 94 payload 30
        340 arrive Fill; 350 tip_start; 390 tip_end
        600 arrive Cut; 642 payload 10; 668 payload 20; 694 payload 30
        940 arrive Fill; 950 tip_start; 990 tip_end
        """,
      "100 arrive Cut; 500 arrive Yard",
      "520 arrive Cut; 540 leave Cut",
    ])
    expect run_command("b t") == CommandResult { stdout: passing_truck_report }
  })
}

const parked_report: Str = embed "../golden/parked_before_a_hole.txt"

test "a truck that's parked until a hole in the excavator's log isn't queuing" with scenarios {
  with_tool(() => {
    write_logs(dig("EX1", "Cut", [30, 60, 90, 3600, 7200, 7800, 7830]), [
      "{reached_fill}; 330 tip_start; 370 tip_end; 420 leave Fill; 600 arrive Cut",
      "120 arrive Cut; 7502 payload 15; 7532 payload 30; 7540 leave Cut",
    ])
    expect run_command("b t") == CommandResult { stdout: parked_report }
  })
}
