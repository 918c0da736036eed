// Stuck soil, wild readings, and readings that come late or early.
import server/scenarios { CommandResult, run_command, write_file }
import ../main { truck_log, with_tool }
import ../samples { dig }
import ./helpers { printed, write_logs }
import ./trips { three_buckets_after }

const stuck_soil_report: Str = embed "../golden/stuck_soil.txt"

test "soil that's stuck in the body isn't delivered" with scenarios {
  with_tool(() => {
    write_logs(dig("EX1", "Cut", [280, 306, 332]), [
      """
        0 arrive Fill; 10 tip_start; 50 tip_end; 55 payload 2.5; 60 leave Fill
        240 arrive Cut; 282 payload 12.5; 308 payload 22.5; 334 payload 32.5; 340 leave Cut
        580 arrive Fill; 590 tip_start; 630 tip_end; 635 payload 2.5; 640 leave Fill
        820 arrive Cut; 830 leave Cut
        """,
    ])
    expect run_command("b t") == CommandResult { stdout: stuck_soil_report }
  })
}

test "stuck soil is the last reading since a tip, if that's a tenth or less" with scenarios {
  with_tool(() => {
    write_logs(dig("EX1", "Cut", three_buckets_after([200, 400, 600, 800, 1000])), [
      """
        0 payload 3
        200 arrive Cut; 242 payload 12; 268 payload 21; 294 payload 30; 300 leave Cut
        540 arrive Fill; 550 tip_start; 590 tip_end; 600 leave Fill
        """,
      """
        0 payload 3.1
        400 arrive Cut; 442 payload 12; 468 payload 21; 494 payload 30; 500 leave Cut
        740 arrive Fill; 750 tip_start; 790 tip_end; 800 leave Fill
        """,
      """
        0 payload -0.6
        600 arrive Cut; 642 payload 10; 668 payload 20; 694 payload 30; 700 leave Cut
        940 arrive Fill; 950 tip_start; 990 tip_end; 1000 leave Fill
        """,
      """
        0 payload 2.5; 5 tip_start; 45 tip_end
        800 arrive Cut; 842 payload 10; 868 payload 20; 894 payload 30; 900 leave Cut
        1140 arrive Fill; 1150 tip_start; 1190 tip_end; 1200 leave Fill
        """,
      """
        0 payload 2.5; 50 payload 2.25
        1000 arrive Cut; 1042 payload 12; 1068 payload 22; 1094 payload 32.25; 1100 leave Cut
        1340 arrive Fill; 1350 tip_start; 1390 tip_end; 1400 leave Fill
        """,
    ])
    expect printed("b t --loads")[1..] == [
      "2027-01-04 07:03:20,T1,EX1,Cut,Fill,tipped,3,27,0,40,52,240,10,40,,8",
      "2027-01-04 07:06:40,T2,EX1,Cut,Fill,tipped,3,30,,,,240,10,40,,8",
      "2027-01-04 07:10:00,T3,EX1,Cut,Fill,tipped,3,30,0,40,52,240,10,40,,8",
      "2027-01-04 07:13:20,T4,EX1,Cut,Fill,tipped,3,30,0,40,52,240,10,40,,8",
      "2027-01-04 07:16:40,T5,EX1,Cut,Fill,tipped,3,30,0,40,52,240,10,40,,8",
    ]
  })
}

const wild_readings_report: Str = embed "../golden/wild_readings.txt"

test "wild readings are counted, and spoil no tonnes" with scenarios {
  with_tool(() => {
    write_logs(dig("EX1", "Cut", three_buckets_after([0, 92])), [
      """
        0 arrive Cut; 42 payload 10; 68 payload 20; 94 payload 30; 100 leave Cut
        200 payload 65535
        340 arrive Fill; 350 tip_start; 390 tip_end; 400 leave Fill; 580 arrive Cut; 590 leave Cut
        """,
      """
        20 arrive Cut; 134 payload 10; 160 payload 20; 186 payload 30; 192 leave Cut
        300 payload 0; 310 payload 29
        432 arrive Fill; 442 tip_start; 482 tip_end; 492 leave Fill
        """,
    ])
    expect run_command("b t") == CommandResult { stdout: wild_readings_report }
  })
}

test "a reading is wild if it's above --max-payload, or a dip that comes back" with scenarios {
  with_tool(() => {
    write_logs(dig("EX1", "Cut", three_buckets_after([0, 200, 400, 600, 800])), [
      """
        0 arrive Cut; 42 payload 14; 68 payload 27; 94 payload 40; 100 leave Cut
        340 arrive Fill; 350 tip_start; 390 tip_end; 400 leave Fill
        """,
      """
        200 arrive Cut; 242 payload 10; 268 payload 20; 294 payload 30; 300 leave Cut
        400 payload 40.1
        540 arrive Fill; 550 tip_start; 590 tip_end; 600 leave Fill
        """,
      """
        400 arrive Cut; 442 payload 10; 468 payload 20; 494 payload 30; 500 leave Cut
        600 payload 0; 605 payload 99; 610 payload 22.5
        740 arrive Fill; 750 tip_start; 790 tip_end; 800 leave Fill
        """,
      """
        600 arrive Cut; 642 payload 10; 668 payload 20; 694 payload 30; 700 leave Cut
        800 payload 0; 810 payload 22.4
        940 arrive Fill; 950 tip_start; 990 tip_end; 1000 leave Fill
        """,
      """
        800 arrive Cut; 842 payload 10; 868 payload 20; 894 payload 30; 900 leave Cut
        1000 payload 0
        1140 arrive Fill; 1150 tip_start; 1190 tip_end; 1200 leave Fill
        """,
    ])
    expect printed("b t --loads --max-payload 40")[1..] == [
      "2027-01-04 07:00:00,T1,EX1,Cut,Fill,tipped,3,40,0,40,52,240,10,40,,8",
      "2027-01-04 07:03:20,T2,EX1,Cut,Fill,tipped,3,30,0,40,52,240,10,40,,8",
      "2027-01-04 07:06:40,T3,EX1,Cut,Fill,tipped,3,22.5,0,40,52,,,40,,",
      "2027-01-04 07:10:00,T4,EX1,Cut,,not_tipped,3,30,0,40,52,,,,,",
      "2027-01-04 07:13:20,T5,EX1,Cut,,not_tipped,3,30,0,40,52,,,,,",
    ]
  })
}

test "a payload over a million is wild, whatever --max-payload is" with scenarios {
  with_tool(() => {
    write_file("wild", truck_log.replace(",,30", ",,{each("1000000.001", "4294967295")}"))
    expect printed("b wild --max-payload 1000000")[9..11]
      == ["Wild readings (ignored) 1", "Tonnes delivered 20.0"]
  })
}

test "a load keeps its last bucket if the truck enters a ramp before that reading" with scenarios {
  with_tool(() => {
    write_logs(dig("EX1", "Cut", [30, 60, 90, 1230, 1260, 1290]), [
      """
        0 arrive Cut; 38 payload 10; 68 payload 20; 96 arrive Ramp; 98 payload 30; 100 leave Cut
        120 leave Ramp; 300 arrive Fill; 330 tip_start; 370 tip_end; 420 leave Fill; 600 arrive Cut
        """,
      """
        1200 arrive Cut; 1240 payload 10; 1270 payload 20
        1296 arrive Ramp; 1300 payload 30; 1300 leave Cut; 1320 leave Ramp
        1500 arrive Fill; 1530 tip_start; 1570 tip_end; 1620 leave Fill; 1800 arrive Cut
        """,
    ])
    expect printed("b t --loads")[1..] == [
      "2027-01-04 07:00:00,T1,EX1,Cut,Fill,tipped,3,30,0,30,60,180,30,40,180,80",
      "2027-01-04 07:20:00,T2,EX1,Cut,Fill,tipped,3,30,0,30,60,180,30,40,180,80",
    ]
  })
}

test "a load's only reading may come after the truck has left" with scenarios {
  with_tool(() => {
    write_logs(dig("EX1", "Cut", [30, 60, 90, 99]), [
      """
        0 arrive Cut; 96 leave Cut; 98 payload 30
        300 arrive Fill; 330 tip_start; 370 tip_end; 420 leave Fill; 600 arrive Cut
        """,
    ])
    expect printed("b t --loads")[1..]
      == ["2027-01-04 07:00:00,T1,EX1,Cut,Fill,tipped,1,30,,,,204,30,40,180,56"]
  })
}

test "early readings aren't paired with soil that was cast aside before the load" with scenarios {
  with_tool(() => {
    write_logs(dig("EX1", "Cut", [22, 40, 56, 75]), [
      """
        0 arrive Cut; 39 payload 10; 55 payload 20; 74 payload 30; 85 leave Cut
        325 arrive Fill; 335 tip_start; 375 tip_end; 385 leave Fill
        """,
    ])
    expect printed("b t --loads --max-lag 20s")[1..]
      == ["2027-01-04 07:00:00,T1,EX1,Cut,Fill,tipped,3,30,22,18,35,240,10,40,,10"]
  })
}
