// These tests run the real main on a simulated machine.
import time
import server/scenarios { CommandResult, run_command, start_command, write_file }
import ./logs { Bucket }
import ./samples { at, dig }

const bucket_log = """
  time,excavator,zone
  2027-01-08 07:00:30,EX1,Cut
  2027-01-08 07:01:00,EX1,Cut
  2027-01-08 07:01:30,EX1,Cut
  2027-01-08 07:05:00,EX1,Cut
  """

const truck_log = """
  time,truck,event,zone,tonnes
  2027-01-08 07:00:00,T1,arrive,Cut,
  2027-01-08 07:00:32,T1,payload,,10
  2027-01-08 07:01:02,T1,payload,,20
  2027-01-08 07:01:32,T1,payload,,30
  2027-01-08 07:01:40,T1,leave,Cut,
  2027-01-08 07:06:40,T1,arrive,Fill,
  2027-01-08 07:08:40,T1,tip_start,,
  2027-01-08 07:09:40,T1,tip_end,,
  2027-01-08 07:14:10,T1,arrive,Cut,
  """

fn with_tool(scene: fn()) {
  scenarios.run(main, autostart: false, files: [("b", bucket_log), ("t", truck_log)], scene)
}

// Worked out by hand from the logs above.
const expected_report = """
  TOTALS
  Buckets into trucks                     3
  Buckets with no truck (not hauling)     1
  Loads tipped                            1
  Loads with no tip logged                0
  Part loads, topped up later             0
  Tips with no load (not hauling)         0
  Loads whose loading was unclear         0
  Scheduled breaks given                  0
  Tonnes delivered                     30.0

  ROUTE Cut to Fill, loaded by EX1
  1 load, 30.0 t. A typical load is 30.0 t, in 3 buckets.

  Phase (min:s)  Typical   Middle half  Loads timed  Reusable
  Queue to load     0:00  0:00 to 0:00            1  no
  Spot              0:30  0:30 to 0:30            1  yes
  Load              1:00  1:00 to 1:00            1  yes
  Haul              5:00  5:00 to 5:00            1  yes
  Queue to tip      2:00  2:00 to 2:00            1  no
  Tip               1:00  1:00 to 1:00            1  yes
  Return            4:30  4:30 to 4:30            1  yes
  Other stops       0:10  0:10 to 0:10            1  no

  Cycle with no waiting (min:s)                12:00
  One truck (t/h)                              150.0
  Excavator, if never short of trucks (t/h)  1,200.0
  Trucks to keep it busy                         8.0

  SCARCITY at EX1 in Cut
  From                 To                   Scarce  No truck  Trucks queuing  Longest queue
  2027-01-08 07:00:30  2027-01-08 07:05:00  trucks       78%              0%              0
  Overall                                   trucks       78%              0%              0

  """

// Returns what the command prints, with the tables' padding removed.
fn printed(arguments: Str) -> List<Text> {
  outcome = run_command(arguments)
  expect outcome.exit_code == 0 and outcome.stderr == ""
  outcome.stdout.lines().map(line => line.words().list().join(" "))
}

test "reports on one cycle" with scenarios {
  with_tool(() => {
    expect run_command("b t") == CommandResult { stdout: expected_report }
  })
}

test "a haul that runs into a break isn't timed" with scenarios {
  with_tool(() => {
    write_file("lunch", "start,end\n2027-01-08 07:03:00,2027-01-08 07:04:00\n")
    lines = printed("b t --breaks lunch")
    expect lines.has("Haul - - 0 yes") and lines.has("One truck (t/h) -")
    expect lines.has("Tonnes delivered 30.0")
  })
}

test "--loads lists each load, and leaves an untimed phase blank" with scenarios {
  with_tool(() => {
    expect printed("b t --loads") == [
      "arrived,truck,excavator,from,to,fate,buckets,tonnes,load_queue_s,spot_s,load_s,haul_s,"
        + "tip_queue_s,tip_s,return_trip_s,other_stops_s",
      "2027-01-08 07:00:00,T1,EX1,Cut,Fill,tipped,3,30,0,30,60,300,120,60,270,10",
    ]

    write_file("cut_short", truck_log.lines()[..7].join("\n"))
    expect printed("b cut_short --loads")[1]
      == "2027-01-08 07:00:00,T1,EX1,Cut,,not_tipped,3,30,0,30,60,,,,,"
  })
}

test "--loads gives no time to a phase that runs into a break or spans shifts" with scenarios {
  with_tool(() => {
    write_file("lunch", "start,end\n2027-01-08 07:03:00,2027-01-08 07:04:00\n")
    options = each("--breaks lunch", "--off-shift 299s")
    expect printed("b t --loads {options}")[1]
      == "2027-01-08 07:00:00,T1,EX1,Cut,Fill,tipped,3,30,0,30,60,,120,60,270,10"
  })
}

test "each tolerance can be set" with scenarios {
  with_tool(() => {
    expect printed("b t --max-lag 1s").has("Buckets into trucks 0")
    expect printed("b t --min-rise 10.001").has("Buckets into trucks 1")
    expect printed("b t --max-pause 29s").has("Load - - 0 yes")
    expect printed("b t --off-shift 299s").has("Haul - - 0 yes")
    expect run_command("b t --min-rise 0").exit_code == 2
    expect run_command("b t --max-lag 0s").exit_code == 2
  })
}

test "--max-payload is 500 unless it's set, and has the bounds of --min-rise" with scenarios {
  with_tool(() => {
    write_file("heavy", truck_log.replace(",,30", ",,500"))
    expect printed("b heavy").has("Tonnes delivered 500.0")
    write_file("wild", truck_log.replace(",,30", ",,500.001"))
    expect printed("b wild")[9..11] == ["Wild readings (ignored) 1", "Tonnes delivered 20.0"]
    expect printed("b wild --max-payload 1000000").has("Tonnes delivered 500.0")
    expect run_command("b t --max-payload {each("0", "1000000.001")}").exit_code == 2
  })
}

test "a payload over a million is wild, whatever --max-payload is" with scenarios {
  with_tool(() => {
    write_file("wild", truck_log.replace(",,30", ",,{each("1000000.001", "4294967295")}"))
    expect printed("b wild --max-payload 1000000")[9..11]
      == ["Wild readings (ignored) 1", "Tonnes delivered 20.0"]
  })
}

test "a name can't put control characters on the terminal" with scenarios {
  with_tool(() => {
    write_file("odd", bucket_log.replace("EX1", "E\u{1b}X"))
    expect printed("odd t").has("ROUTE Cut to Fill, loaded by E\u{fffd}X")
    expect printed("odd t --loads")[1].contains("E\u{fffd}X")
  })
}

test "a bad log exits with 1, and a bad command line with 2" with scenarios {
  with_tool(() => {
    expect run_command("t b") == CommandResult {
      exit_code: 1,
      stderr: "haulcycles: t, line 1: there's no column named excavator\n",
    }

    expect run_command("b x")
      == CommandResult { exit_code: 2, stderr: "haulcycles: x: no such file or folder\n" }
    expect run_command("b").exit_code == 2
    expect run_command("--help").stdout.contains("usage")
  })
}

test "logs on different kinds of clock are refused" with scenarios {
  with_tool(() => {
    write_file("utc", truck_log.replace(",T1", "Z,T1"))
    expect run_command("b utc") == CommandResult {
      exit_code: 1,
      stderr: "haulcycles: utc, line 2: time: "
        + "either every time in every file must have a UTC offset, or none\n",
    }
  })
}

test "a reader that goes away ends the tool with 141" with scenarios {
  with_tool(() => {
    process = start_command("b t")
    process.close_output()
    expect process.wait_for_exit(1m) == 141
  })
}

// Replaces the files b and t with logs in the short form of samples.tests, whose times are now
// seconds after 07:00.
fn write_logs(buckets: [Bucket], scripts: [Str]) {
  start = time.parse("2027-01-04T07:00:00Z") else panic("it's a time")
  var bucket_rows = "time,excavator,zone\n", truck_rows = "time,truck,event,zone,tonnes\n"
  for bucket in buckets {
    stamp = time.format(start + (bucket.time - at(0)))
    bucket_rows += "{stamp},{bucket.excavator},{bucket.zone}\n"
  }

  for row in samples.trucks(scripts) {
    cells = match row.event {
      :arrive(zone) => "arrive,{zone},"
      :leave(zone) => "leave,{zone},"
      :payload(reading) => "payload,,{logs.tonnes(reading)}"
      :tip_start(zone) => "tip_start,{zone else ""},"
      :tip_end(zone) => "tip_end,{zone else ""},"
    }

    truck_rows += "{time.format(start + (row.time - at(0)))},{row.truck},{cells}\n"
  }

  write_file("b", bucket_rows)
  write_file("t", truck_rows)
}

test "the totals account for every load and tip, but count only delivered tonnes" with scenarios {
  with_tool(() => {
    write_logs(dig("EX1", "Cut", [30, 130, 230, 900]) + dig("EX2", "Pit", [330]), [
      "0 arrive Cut; 30 payload 20; 300 arrive Pit; 330 payload 30; 600 arrive Fill; 610 tip_start",
      "100 arrive Cut; 130 payload 7",
      "200 arrive Cut; 230 payload 8",
      "0 payload 40; 100 arrive Fill; 110 tip_start; 500 tip_start; 900 tip_start",
    ])
    expect printed("b t")[..10] == [
      "TOTALS",
      "Buckets into trucks 4",
      "Buckets with no truck (not hauling) 1",
      "Loads tipped 1",
      "Loads with no tip logged 2",
      "Part loads, topped up later 1",
      "Tips with no load (not hauling) 3",
      "Loads whose loading was unclear 4",
      "Scheduled breaks given 0",
      "Tonnes delivered 30.0",
    ]
  })
}

const two_excavators_report: Str = embed "golden/two_excavators.txt"

test "two excavators in one zone each get their own load" with scenarios {
  with_tool(() => {
    write_logs(
      dig("EX1", "Cut", [40, 66, 92, 118, 144]) + dig("EX2", "Cut", [97, 125, 153, 181, 209]),
      [
        """
          0 arrive Cut; 46 payload 6; 72 payload 12; 98 payload 18; 124 payload 24; 150 payload 30
          154 leave Cut; 394 arrive Fill; 404 tip_start; 444 tip_end; 449 leave Fill; 649 arrive Cut
          """,
        """
          60 arrive Cut; 103 payload 6; 131 payload 12; 159 payload 18; 187 payload 24
          215 payload 30; 219 leave Cut; 369 arrive Spoil; 379 tip_start; 419 tip_end
          424 leave Spoil; 544 arrive Cut
          """,
      ],
    )
    expect printed("b t --loads")[1..] == [
      "2027-01-04 07:00:00,T1,EX1,Cut,Fill,tipped,5,30,0,40,104,240,10,40,200,15",
      "2027-01-04 07:01:00,T2,EX2,Cut,Spoil,tipped,5,30,0,37,112,150,10,40,120,15",
    ]
    expect run_command("b t") == CommandResult { stdout: two_excavators_report }
  })
}

test "five matches beat a neighbor's four exact ones" with scenarios {
  with_tool(() => {
    write_logs(dig("EX1", "Cut", [45, 71, 97, 123]) + dig("EX2", "Cut", [40, 66, 92, 118, 144]), [
      """
        0 arrive Cut; 45 payload 6; 71 payload 12; 97 payload 18; 123 payload 24; 149 payload 30
        153 leave Cut; 393 arrive Fill; 403 tip_start; 443 tip_end; 448 leave Fill; 648 arrive Cut
        """,
    ])
    expect printed("b t --loads")[1..]
      == ["2027-01-04 07:00:00,T1,EX2,Cut,Fill,tipped,5,30,0,40,104,240,10,40,200,14"]
  })
}

test "with equally many matches, steady delays beat short ones" with scenarios {
  with_tool(() => {
    write_logs(dig("EX1", "Cut", [46, 70, 99]) + dig("EX2", "Cut", [40, 66, 92]), [
      """
        0 arrive Cut; 46 payload 6; 73 payload 12; 98 payload 18
        102 leave Cut; 342 arrive Fill; 352 tip_start; 392 tip_end; 397 leave Fill; 597 arrive Cut
        """,
    ])
    expect printed("b t --loads")[1..]
      == ["2027-01-04 07:00:00,T1,EX2,Cut,Fill,tipped,3,18,0,40,52,240,10,40,200,15"]
  })
}

const one_reading_report: Str = embed "golden/one_reading_per_load.txt"

test "with one reading for each load, there's no verdict on scarcity" with scenarios {
  with_tool(() => {
    times = List.filled_by(20, index => 40 + (index / 5) * 204 + (index % 5) * 26)
    write_logs(dig("EX1", "Cut", times), [
      """
        0 arrive Cut; 146 payload 30; 150 leave Cut
        260 arrive Fill; 270 tip_start; 310 tip_end; 315 leave Fill
        408 arrive Cut; 554 payload 30; 558 leave Cut
        668 arrive Fill; 678 tip_start; 718 tip_end; 723 leave Fill
        """,
      """
        204 arrive Cut; 350 payload 30; 354 leave Cut
        464 arrive Fill; 474 tip_start; 514 tip_end; 519 leave Fill
        612 arrive Cut; 758 payload 30; 762 leave Cut
        872 arrive Fill; 882 tip_start; 922 tip_end; 927 leave Fill
        """,
    ])
    expect run_command("b t") == CommandResult { stdout: one_reading_report }
  })
}

const half_unclear_report: Str = embed "golden/half_unclear.txt"

test "one unclear load in three leaves a verdict, but one in two doesn't" with scenarios {
  with_tool(() => {
    cut = dig("EX1", "Cut", [40, 66, 92, 118, 144, 244, 448, 474, 500, 526, 552])
    pit = dig("EX2", "Pit", [47, 73, 99, 125, 151, 251, 277, 303, 329, 355])
    write_logs(cut + pit, [
      """
        0 arrive Cut; 42 payload 6; 68 payload 12; 94 payload 18; 120 payload 24; 146 payload 30
        150 leave Cut; 260 arrive Fill; 270 tip_start; 310 tip_end; 315 leave Fill
        """,
      """
        204 arrive Cut; 246 payload 6
        250 leave Cut; 360 arrive Fill; 370 tip_start; 410 tip_end; 415 leave Fill
        """,
      """
        408 arrive Cut; 450 payload 6; 476 payload 12; 502 payload 18; 528 payload 24
        554 payload 30; 558 leave Cut; 668 arrive Fill; 678 tip_start; 718 tip_end; 723 leave Fill
        """,
      """
        7 arrive Pit; 49 payload 6; 75 payload 12; 101 payload 18; 127 payload 24; 153 payload 30
        157 leave Pit; 267 arrive Fill; 277 tip_start; 317 tip_end; 322 leave Fill
        """,
      """
        211 arrive Pit; 357 payload 30
        361 leave Pit; 471 arrive Fill; 481 tip_start; 521 tip_end; 526 leave Fill
        """,
    ])
    expect run_command("b t") == CommandResult { stdout: half_unclear_report }
  })
}

const stuck_soil_report: Str = embed "golden/stuck_soil.txt"

test "soil that's stuck in the body isn't delivered" with scenarios {
  with_tool(() => {
    write_logs(dig("EX1", "Cut", [280, 306, 332]), [
      """
        0 arrive Fill; 10 tip_start; 50 tip_end; 55 payload 2.5; 60 leave Fill
        240 arrive Cut; 282 payload 12.5; 308 payload 22.5; 334 payload 32.5; 340 leave Cut
        580 arrive Fill; 590 tip_start; 630 tip_end; 635 payload 2.5; 640 leave Fill
        820 arrive Cut; 830 leave Cut
        """,
    ])
    expect run_command("b t") == CommandResult { stdout: stuck_soil_report }
  })
}

// The times of three buckets for each truck that arrives in the cut at one of these times.
fn three_buckets_after(arrivals: [Int]) -> List<Int> {
  var times = List<Int>()
  for arrival in arrivals { times += [arrival + 40, arrival + 66, arrival + 92] }
  times
}

test "stuck soil is the last reading since a tip, if that's a tenth or less" with scenarios {
  with_tool(() => {
    write_logs(dig("EX1", "Cut", three_buckets_after([200, 400, 600, 800, 1000])), [
      """
        0 payload 3
        200 arrive Cut; 242 payload 12; 268 payload 21; 294 payload 30; 300 leave Cut
        540 arrive Fill; 550 tip_start; 590 tip_end; 600 leave Fill
        """,
      """
        0 payload 3.1
        400 arrive Cut; 442 payload 12; 468 payload 21; 494 payload 30; 500 leave Cut
        740 arrive Fill; 750 tip_start; 790 tip_end; 800 leave Fill
        """,
      """
        0 payload -0.6
        600 arrive Cut; 642 payload 10; 668 payload 20; 694 payload 30; 700 leave Cut
        940 arrive Fill; 950 tip_start; 990 tip_end; 1000 leave Fill
        """,
      """
        0 payload 2.5; 5 tip_start; 45 tip_end
        800 arrive Cut; 842 payload 10; 868 payload 20; 894 payload 30; 900 leave Cut
        1140 arrive Fill; 1150 tip_start; 1190 tip_end; 1200 leave Fill
        """,
      """
        0 payload 2.5; 50 payload 2.25
        1000 arrive Cut; 1042 payload 12; 1068 payload 22; 1094 payload 32.25; 1100 leave Cut
        1340 arrive Fill; 1350 tip_start; 1390 tip_end; 1400 leave Fill
        """,
    ])
    expect printed("b t --loads")[1..] == [
      "2027-01-04 07:03:20,T1,EX1,Cut,Fill,tipped,3,27,0,40,52,240,10,40,,8",
      "2027-01-04 07:06:40,T2,EX1,Cut,Fill,tipped,3,30,,,,240,10,40,,8",
      "2027-01-04 07:10:00,T3,EX1,Cut,Fill,tipped,3,30,0,40,52,240,10,40,,8",
      "2027-01-04 07:13:20,T4,EX1,Cut,Fill,tipped,3,30,0,40,52,240,10,40,,8",
      "2027-01-04 07:16:40,T5,EX1,Cut,Fill,tipped,3,30,0,40,52,240,10,40,,8",
    ]
  })
}

test "a truck keeps its load if it logs leaving the last zone late" with scenarios {
  with_tool(() => {
    write_logs(dig("EX1", "Cut", three_buckets_after([0, 92, 184])), [
      """
        0 arrive Cut; 42 payload 10; 68 payload 20; 94 payload 30; 100 leave Cut
        340 arrive Fill; 350 tip_start; 390 tip_end; 400 leave Fill
        """,
      """
        0 arrive Ramp; 20 arrive Cut; 120 leave Ramp
        134 payload 10; 160 payload 20; 186 payload 30; 192 leave Cut
        420 arrive Gate; 432 arrive Fill; 510 leave Gate; 520 tip_start; 560 tip_end; 570 leave Fill
        750 arrive Ramp; 770 arrive Cut; 900 leave Ramp; 950 leave Cut
        """,
      """
        100 arrive Ramp; 120 arrive Cut
        226 payload 10; 252 payload 20; 278 payload 30; 281 leave Ramp; 284 leave Cut
        600 arrive Fill; 610 tip_start; 650 tip_end; 660 leave Fill
        """,
    ])
    expect printed("b t --loads")[1..] == [
      "2027-01-04 07:00:00,T1,EX1,Cut,Fill,tipped,3,30,0,40,52,240,10,40,,8",
      "2027-01-04 07:00:20,T2,EX1,Cut,Fill,tipped,3,30,72,40,52,228,88,40,180,50",
      "2027-01-04 07:02:00,T3,EX1,Cut,Fill,tipped,3,30,64,40,52,,,40,,",
    ]
  })
}

const passing_truck_report: Str = embed "golden/passing_truck.txt"

test "an empty truck that drives through the cut with no leave row isn't queuing" with scenarios {
  with_tool(() => {
    write_logs(dig("EX1", "Cut", three_buckets_after([0, 600])), [
      """
        0 arrive Cut; 42 payload 10; 68 payload 20; 94 payload 30
        340 arrive Fill; 350 tip_start; 390 tip_end
        600 arrive Cut; 642 payload 10; 668 payload 20; 694 payload 30
        940 arrive Fill; 950 tip_start; 990 tip_end
        """,
      "100 arrive Cut; 500 arrive Yard",
      "520 arrive Cut; 540 leave Cut",
    ])
    expect run_command("b t") == CommandResult { stdout: passing_truck_report }
  })
}

const wild_readings_report: Str = embed "golden/wild_readings.txt"

test "wild readings are counted, and spoil no tonnes" with scenarios {
  with_tool(() => {
    write_logs(dig("EX1", "Cut", three_buckets_after([0, 92])), [
      """
        0 arrive Cut; 42 payload 10; 68 payload 20; 94 payload 30; 100 leave Cut
        200 payload 65535
        340 arrive Fill; 350 tip_start; 390 tip_end; 400 leave Fill; 580 arrive Cut; 590 leave Cut
        """,
      """
        20 arrive Cut; 134 payload 10; 160 payload 20; 186 payload 30; 192 leave Cut
        300 payload 0; 310 payload 29
        432 arrive Fill; 442 tip_start; 482 tip_end; 492 leave Fill
        """,
    ])
    expect run_command("b t") == CommandResult { stdout: wild_readings_report }
  })
}

test "a reading is wild if it's above --max-payload, or a dip that comes back" with scenarios {
  with_tool(() => {
    write_logs(dig("EX1", "Cut", three_buckets_after([0, 200, 400, 600, 800])), [
      """
        0 arrive Cut; 42 payload 14; 68 payload 27; 94 payload 40; 100 leave Cut
        340 arrive Fill; 350 tip_start; 390 tip_end; 400 leave Fill
        """,
      """
        200 arrive Cut; 242 payload 10; 268 payload 20; 294 payload 30; 300 leave Cut
        400 payload 40.1
        540 arrive Fill; 550 tip_start; 590 tip_end; 600 leave Fill
        """,
      """
        400 arrive Cut; 442 payload 10; 468 payload 20; 494 payload 30; 500 leave Cut
        600 payload 0; 605 payload 99; 610 payload 22.5
        740 arrive Fill; 750 tip_start; 790 tip_end; 800 leave Fill
        """,
      """
        600 arrive Cut; 642 payload 10; 668 payload 20; 694 payload 30; 700 leave Cut
        800 payload 0; 810 payload 22.4
        940 arrive Fill; 950 tip_start; 990 tip_end; 1000 leave Fill
        """,
      """
        800 arrive Cut; 842 payload 10; 868 payload 20; 894 payload 30; 900 leave Cut
        1000 payload 0
        1140 arrive Fill; 1150 tip_start; 1190 tip_end; 1200 leave Fill
        """,
    ])
    expect printed("b t --loads --max-payload 40")[1..] == [
      "2027-01-04 07:00:00,T1,EX1,Cut,Fill,tipped,3,40,0,40,52,240,10,40,,8",
      "2027-01-04 07:03:20,T2,EX1,Cut,Fill,tipped,3,30,0,40,52,240,10,40,,8",
      "2027-01-04 07:06:40,T3,EX1,Cut,Fill,tipped,3,22.5,0,40,52,,,40,,",
      "2027-01-04 07:10:00,T4,EX1,Cut,,not_tipped,3,30,0,40,52,,,,,",
      "2027-01-04 07:13:20,T5,EX1,Cut,,not_tipped,3,30,0,40,52,,,,,",
    ]
  })
}

test "a truck that loses a tie gets the other excavator's bucket, if it's as good" with scenarios {
  with_tool(() => {
    write_logs(dig("EX1", "Cut", [100, 640, 666]) + dig("EX2", "Cut", [96, 636]), [
      """
        0 arrive Cut; 101 payload 30; 110 leave Cut
        350 arrive Fill; 360 tip_start; 400 tip_end; 410 leave Fill
        """,
      """
        10 arrive Cut; 102 payload 30; 120 leave Cut
        420 arrive Fill; 430 tip_start; 470 tip_end; 480 leave Fill
        """,
      """
        600 arrive Cut; 641 payload 15; 667 payload 30; 675 leave Cut
        915 arrive Fill; 925 tip_start; 965 tip_end; 975 leave Fill
        """,
      """
        610 arrive Cut; 643 payload 15; 669 payload 30; 680 leave Cut
        990 arrive Fill; 1000 tip_start; 1040 tip_end; 1050 leave Fill
        """,
    ])
    expect printed("b t --loads")[1..] == [
      "2027-01-04 07:00:00,T1,EX1,Cut,Fill,tipped,1,30,,,,240,10,40,,10",
      "2027-01-04 07:00:10,T2,EX2,Cut,Fill,tipped,1,30,,,,300,10,40,,24",
      "2027-01-04 07:10:00,T3,EX1,Cut,Fill,tipped,2,30,,,26,240,10,40,,9",
    ]
  })
}

test "early readings aren't paired with soil that was cast aside before the load" with scenarios {
  with_tool(() => {
    write_logs(dig("EX1", "Cut", [22, 40, 56, 75]), [
      """
        0 arrive Cut; 39 payload 10; 55 payload 20; 74 payload 30; 85 leave Cut
        325 arrive Fill; 335 tip_start; 375 tip_end; 385 leave Fill
        """,
    ])
    expect printed("b t --loads --max-lag 20s")[1..]
      == ["2027-01-04 07:00:00,T1,EX1,Cut,Fill,tipped,3,30,22,18,35,240,10,40,,10"]
  })
}

const first_haul =
  "0 arrive Cut; 42 payload 10; 72 payload 20; 102 payload 30; 110 leave Cut; 350 arrive Fill"

test "a tip with one time runs until the truck leaves, even on its last trip" with scenarios {
  with_tool(() => {
    write_logs(dig("EX1", "Cut", [40, 70, 100, 675, 705, 735]), [
      """
        {first_haul}; 380 tip_start; 380 tip_end; 435 leave Fill
        635 arrive Cut; 677 payload 10; 707 payload 20; 737 payload 30; 745 leave Cut
        995 arrive Fill; 1015 tip_end; 1015 tip_start; 1050 payload 0; 1080 leave Fill
        """,
    ])
    expect printed("b t --loads")[1..] == [
      "2027-01-04 07:00:00,T1,EX1,Cut,Fill,tipped,3,30,0,40,60,240,30,55,200,10",
      "2027-01-04 07:10:35,T1,EX1,Cut,Fill,tipped,3,30,0,40,60,250,20,65,,10",
    ]

    write_file("lunch", "start,end\n2027-01-04 07:06:30Z,2027-01-04 07:07:00Z\n")
    expect printed("b t --loads --breaks lunch")[1].ends_with(",240,30,,200,10")
  })
}

const one_time_tips_report: Str = embed "golden/one_time_tips.txt"

test "tips with one time count in a route's cycle and rates, and in a plan" with scenarios {
  with_tool(() => {
    write_logs(dig("EX1", "Cut", [40, 70, 100, 670, 700, 730, 1310, 1340, 1370]), [
      """
        {first_haul}; 380 tip_start; 380 tip_end; 430 leave Fill
        630 arrive Cut; 672 payload 10; 702 payload 20; 732 payload 30; 740 leave Cut
        980 arrive Fill; 1010 tip_start; 1010 tip_end; 1070 leave Fill
        1270 arrive Cut; 1312 payload 10; 1342 payload 20; 1372 payload 30; 1380 leave Cut
        1620 arrive Fill; 1650 tip_start; 1650 tip_end; 1730 leave Fill; 1930 arrive Cut
        """,
    ])
    write_file("roads", "from,to,km\nCut,Fill,1.2\n")
    expect run_command("b t --distances roads") == CommandResult { stdout: one_time_tips_report }

    write_plan([
      "Same road,Cut,Fill,EX1,,,9000,2,3",
      "Same road,Cut,Fill,EX1,,,9000,2,3",
      "Enough trucks,Cut,Fill,EX1,,,9000,2,",
      "Half as far,Cut,Fill,EX1,,0.6,9000,2,2",
    ])
    expect priced("--distances roads") == [
      "Same road,3,600,600.0,540.0,270.0,33.3,trucks,3,",
      "Same road,3,600,600.0,540.0,270.0,33.3,trucks,3,",
      "Enough trucks,6,600,600.0,1080.0,540.0,16.7,excavator,3,",
      "Half as far,2,600,380.0,568.4,284.2,31.7,trucks,3,",
    ]
  })
}

test "a tip doesn't run on if it has two times, or there's no leave row" with scenarios {
  with_tool(() => {
    write_logs(dig("EX1", "Cut", [40, 70, 100, 190, 220, 250, 340, 370, 400]), [
      "{first_haul}; 380 tip_start; 425 tip_end; 440 leave Fill; 640 arrive Cut",
      """
        150 arrive Cut; 192 payload 10; 222 payload 20; 252 payload 30; 260 leave Cut
        500 arrive Fill; 530 tip_start; 530 tip_end; 590 leave Fill; 790 arrive Cut
        """,
      """
        300 arrive Cut; 342 payload 10; 372 payload 20; 402 payload 30
        650 arrive Fill; 680 tip_start; 680 tip_end; 940 arrive Cut
        """,
    ])
    expect printed("b t --loads")[1..] == [
      "2027-01-04 07:00:00,T1,EX1,Cut,Fill,tipped,3,30,0,40,60,240,30,45,200,25",
      "2027-01-04 07:02:30,T2,EX1,Cut,Fill,tipped,3,30,0,40,60,240,30,60,200,10",
      "2027-01-04 07:05:00,T3,EX1,Cut,Fill,tipped,3,30,0,40,60,250,30,0,260,0",
    ]
  })
}

test "a tip with one time runs past a second tip, and a brief exit" with scenarios {
  with_tool(() => {
    write_logs(dig("EX1", "Cut", [40, 70, 100, 695, 725, 755]), [
      """
        {first_haul}; 380 tip_start; 380 tip_end; 415 tip_start; 415 tip_end; 455 leave Fill
        655 arrive Cut; 697 payload 10; 727 payload 20; 757 payload 30; 765 leave Cut
        1005 arrive Fill; 1035 tip_start; 1035 tip_end; 1055 leave Fill; 1075 arrive Fill
        1105 leave Fill; 1305 arrive Cut
        """,
    ])
    expect printed("b t --loads")[1..] == [
      "2027-01-04 07:00:00,T1,EX1,Cut,Fill,tipped,3,30,0,40,60,240,30,75,200,10",
      "2027-01-04 07:10:55,T1,EX1,Cut,Fill,tipped,3,30,0,40,60,240,30,70,200,10",
    ]
    expect printed("b t").has("Tips with no load (not hauling) 1")
  })
}

test "a tip with one time ends at an overlapping zone, and isn't timed overnight" with scenarios {
  with_tool(() => {
    write_logs(dig("EX1", "Cut", [40, 70, 100, 680, 710, 740]), [
      """
        {first_haul}; 380 tip_start; 380 tip_end; 430 arrive Ramp; 440 leave Fill; 460 leave Ramp
        640 arrive Cut; 682 payload 10; 712 payload 20; 742 payload 30; 750 leave Cut
        990 arrive Fill; 1020 tip_start; 1020 tip_end; 86400 leave Fill
        """,
    ])
    expect printed("b t --loads")[1..] == [
      "2027-01-04 07:00:00,T1,EX1,Cut,Fill,tipped,3,30,0,40,60,240,30,50,180,40",
      "2027-01-04 07:10:40,T1,EX1,Cut,Fill,tipped,3,30,0,40,60,240,30,,,10",
    ]
  })
}

test "a trip isn't timed if the truck reaches its end, leaves and comes back" with scenarios {
  with_tool(() => {
    write_logs(
      dig("EX1", "Cut", [30, 60, 90, 1230, 1260, 1290, 2430, 2460, 2490, 3630, 3660, 3690]),
      [
        """
          0 arrive Cut; 32 payload 10; 62 payload 20; 92 payload 30; 100 leave Cut
          150 arrive Fill; 160 leave Fill
          300 arrive Fill; 330 tip_start; 370 tip_end; 420 leave Fill; 600 arrive Cut
          """,
        """
          1200 arrive Cut; 1232 payload 10; 1262 payload 20; 1292 payload 30; 1300 leave Cut
          1500 arrive Fill; 1530 tip_start; 1570 tip_end; 1620 leave Fill
          1670 arrive Cut; 1680 leave Cut; 1800 arrive Cut
          """,
        """
          2400 arrive Cut; 2432 payload 10; 2462 payload 20; 2492 payload 30; 2500 leave Cut
          2700 arrive Fill; 2705 leave Fill; 2720 arrive Fill; 2730 tip_start; 2770 tip_end
          2820 leave Fill; 3000 arrive Cut; 3010 leave Cut; 3050 arrive Cut
          """,
        """
          3600 arrive Cut; 3632 payload 10; 3662 payload 20; 3692 payload 30; 3700 leave Cut
          3900 arrive Fill; 3930 tip_start; 3970 tip_end; 4020 leave Fill
          4200 arrive Cut; 4220 leave Cut; 12000 arrive Cut
          """,
      ],
    )
    expect printed("b t --loads")[1..] == [
      "2027-01-04 07:00:00,T1,EX1,Cut,Fill,tipped,3,30,0,30,60,,,40,180,",
      "2027-01-04 07:20:00,T2,EX1,Cut,Fill,tipped,3,30,0,30,60,200,30,40,,",
      "2027-01-04 07:40:00,T3,EX1,Cut,Fill,tipped,3,30,0,30,60,200,30,40,180,60",
      "2027-01-04 08:00:00,T4,EX1,Cut,Fill,tipped,3,30,0,30,60,200,30,40,180,60",
    ]
  })
}

test "a load keeps its last bucket if the truck enters a ramp before that reading" with scenarios {
  with_tool(() => {
    write_logs(dig("EX1", "Cut", [30, 60, 90, 1230, 1260, 1290]), [
      """
        0 arrive Cut; 38 payload 10; 68 payload 20; 96 arrive Ramp; 98 payload 30; 100 leave Cut
        120 leave Ramp; 300 arrive Fill; 330 tip_start; 370 tip_end; 420 leave Fill; 600 arrive Cut
        """,
      """
        1200 arrive Cut; 1240 payload 10; 1270 payload 20
        1296 arrive Ramp; 1300 payload 30; 1300 leave Cut; 1320 leave Ramp
        1500 arrive Fill; 1530 tip_start; 1570 tip_end; 1620 leave Fill; 1800 arrive Cut
        """,
    ])
    expect printed("b t --loads")[1..] == [
      "2027-01-04 07:00:00,T1,EX1,Cut,Fill,tipped,3,30,0,30,60,180,30,40,180,80",
      "2027-01-04 07:20:00,T2,EX1,Cut,Fill,tipped,3,30,0,30,60,180,30,40,180,80",
    ]
  })
}

test "a load's only reading may come after the truck has left" with scenarios {
  with_tool(() => {
    write_logs(dig("EX1", "Cut", [30, 60, 90, 99]), [
      """
        0 arrive Cut; 96 leave Cut; 98 payload 30
        300 arrive Fill; 330 tip_start; 370 tip_end; 420 leave Fill; 600 arrive Cut
        """,
    ])
    expect printed("b t --loads")[1..]
      == ["2027-01-04 07:00:00,T1,EX1,Cut,Fill,tipped,1,30,,,,204,30,40,180,56"]
  })
}

const reached_fill =
  "0 arrive Cut; 32 payload 10; 62 payload 20; 92 payload 30; 100 leave Cut; 300 arrive Fill"

const shaken_out = """
  {reached_fill}; 330 tip_start; 330 tip_end; 335 payload 30; 360 payload 0
  380 tip_start; 380 tip_end; 420 leave Fill; 600 arrive Cut
  """

test "soil that's still aboard after a tip with one time isn't a second load" with scenarios {
  with_tool(() => {
    write_logs(
      dig("EX1", "Cut", [30, 60, 90, 1230, 1260, 1290]) + dig("EX2", "Fill", [333, 1533]),
      [
        shaken_out,
        """
          1200 arrive Cut; 1232 payload 10; 1262 payload 20; 1292 payload 30; 1300 leave Cut
          1500 arrive Fill; 1530 tip_start; 1530 tip_end; 1535 payload 30; 1560 payload 0
          1620 leave Fill; 1800 arrive Cut
          """,
      ],
    )
    expect printed("b t --loads")[1..] == [
      "2027-01-04 07:00:00,T1,EX1,Cut,Fill,tipped,3,30,0,30,60,200,30,90,180,10",
      "2027-01-04 07:20:00,T2,EX1,Cut,Fill,tipped,3,30,0,30,60,200,30,90,180,10",
    ]
  })
}

const shaken_out_report: Str = embed "golden/shaken_out.txt"

test "shaking the body out doesn't deliver that soil again" with scenarios {
  with_tool(() => {
    write_logs(dig("EX1", "Cut", [30, 60, 90]) + dig("EX2", "Fill", [333]), [shaken_out])
    expect run_command("b t") == CommandResult { stdout: shaken_out_report }
  })
}

test "readings over half a swing late don't give a load to the neighbor" with scenarios {
  with_tool(() => {
    ours = dig("EX1", "Cut", [30, 60, 90, 1230, 1260, 1290])
    write_logs(ours + dig("EX2", "Cut", [40, 65, 95, 1244, 1274]), [
      """
        0 arrive Cut; 46 payload 10; 76 payload 20; 100 leave Cut; 106 payload 30
        300 arrive Fill; 330 tip_start; 370 tip_end; 420 leave Fill; 600 arrive Cut
        """,
      """
        1200 arrive Cut; 1246 payload 10; 1276 payload 20; 1300 leave Cut; 1306 payload 30
        1500 arrive Fill; 1530 tip_start; 1570 tip_end; 1620 leave Fill; 1800 arrive Cut
        """,
    ])
    expect printed("b t --loads --max-lag 17s")[1..] == [
      "2027-01-04 07:00:00,T1,EX1,Cut,Fill,tipped,3,30,0,30,60,200,30,40,180,60",
      "2027-01-04 07:20:00,T2,EX1,Cut,Fill,tipped,3,30,0,30,60,200,30,40,180,60",
    ]
  })
}

test "a tip with one time isn't timed if its leave row is too late to count" with scenarios {
  with_tool(() => {
    write_logs(dig("EX1", "Cut", [30, 60, 90, 1230, 1260, 1290, 2430, 2460, 2490]), [
      """
        {reached_fill}; 330 tip_start; 330 tip_end
        380 arrive Wash; 400 leave Wash; 420 leave Fill; 600 arrive Cut
        """,
      """
        1200 arrive Cut; 1232 payload 10; 1262 payload 20; 1292 payload 30; 1300 leave Cut
        1500 arrive Fill; 1530 tip_start; 1530 tip_end; 1800 arrive Cut
        """,
      """
        2400 arrive Cut; 2432 payload 10; 2462 payload 20; 2492 payload 30; 2500 leave Cut
        2700 arrive Fill; 2730 tip_start; 2730 tip_end
        2780 arrive Wash; 2820 leave Fill; 2821 leave Wash; 3000 arrive Cut
        """,
    ])
    expect printed("b t --loads")[1..] == [
      "2027-01-04 07:00:00,T1,EX1,Cut,Fill,tipped,3,30,0,30,60,200,30,,,",
      "2027-01-04 07:20:00,T2,EX1,Cut,Fill,tipped,3,30,0,30,60,200,30,0,270,10",
      "2027-01-04 07:40:00,T3,EX1,Cut,Fill,tipped,3,30,0,30,60,200,30,50,179,51",
    ]
  })
}

test "nor is it if the truck is loaded again in that stay" with scenarios {
  with_tool(() => {
    write_logs(dig("EX1", "Cut", [30, 60, 90]) + dig("EX2", "Fill", [420, 450, 480]), [
      """
        {reached_fill}; 330 tip_start; 330 tip_end
        422 payload 10; 452 payload 20; 482 payload 30; 490 leave Fill
        660 arrive Stock; 680 tip_start; 680 tip_end; 735 leave Stock
        """,
    ])
    expect printed("b t --loads")[1..] == [
      "2027-01-04 07:00:00,T1,EX1,Cut,Fill,tipped,3,30,0,30,60,200,30,,,10",
      "2027-01-04 07:05:30,T1,EX2,Fill,Stock,tipped,3,30,0,90,60,170,20,55,,10",
    ]
  })
}

test "the first of a tip's rows to name a zone says where the load went" with scenarios {
  with_tool(() => {
    write_logs(dig("EX1", "Cut", [30, 60, 90, 1230, 1260, 1290]), [
      "{reached_fill}; 330 tip_start Fill; 370 tip_end Spoil; 420 leave Fill; 600 arrive Cut",
      """
        1200 arrive Cut; 1232 payload 10; 1262 payload 20; 1292 payload 30; 1300 leave Cut
        1500 arrive Fill; 1530 tip_start Spoil; 1570 tip_end Fill; 1620 leave Fill; 1800 arrive Cut
        """,
    ])
    expect printed("b t --loads")[1..] == [
      "2027-01-04 07:00:00,T1,EX1,Cut,Fill,tipped,3,30,0,30,60,200,30,40,180,60",
      "2027-01-04 07:20:00,T2,EX1,Cut,Spoil,tipped,3,30,0,30,60,,,,,",
    ]
  })
}

const parked_report: Str = embed "golden/parked_before_a_hole.txt"

test "a truck that's parked until a hole in the excavator's log isn't queuing" with scenarios {
  with_tool(() => {
    write_logs(dig("EX1", "Cut", [30, 60, 90, 3600, 7200, 7800, 7830]), [
      "{reached_fill}; 330 tip_start; 370 tip_end; 420 leave Fill; 600 arrive Cut",
      "120 arrive Cut; 7502 payload 15; 7532 payload 30; 7540 leave Cut",
    ])
    expect run_command("b t") == CommandResult { stdout: parked_report }
  })
}

const mixed_buckets: Str = embed "golden/mixed_fleet/buckets.csv"
const mixed_trucks: Str = embed "golden/mixed_fleet/trucks.csv"
const mixed_breaks: Str = embed "golden/mixed_fleet/breaks.csv"

// A1, A2 and C1 carry 30 t, and B1 carries 40 t. C1 tips at Spoil, and never comes back.
fn with_mixed_fleet(scene: fn()) {
  with_tool(() => {
    write_file("b", mixed_buckets)
    write_file("t", mixed_trucks)
    write_file("lunch", mixed_breaks)
    write_file("fleet", "truck,type\nA1,ADT30\nA2,ADT30\nB1,ADT40\nZ9,ADT40\n")
    scene()
  })
}

test "with --fleet, --loads ends with each truck's type" with scenarios {
  with_mixed_fleet(() => {
    expect printed("b t --breaks lunch --fleet fleet --loads") == [
      "arrived,truck,excavator,from,to,fate,buckets,tonnes,load_queue_s,spot_s,load_s,haul_s,"
        + "tip_queue_s,tip_s,return_trip_s,other_stops_s,type",
      "2027-01-04 07:00:00,A1,EX1,Cut,Fill,tipped,3,30,0,40,50,220,30,40,180,20,ADT30",
      "2027-01-04 07:00:30,B1,EX1,Cut,Fill,tipped,4,40,60,45,75,270,10,50,220,20,ADT40",
      "2027-01-04 07:01:00,A2,EX1,Cut,Fill,tipped,3,30,150,40,50,240,10,40,180,20,ADT30",
      "2027-01-04 07:06:40,C1,EX1,Cut,Spoil,tipped,3,30,0,40,50,150,10,40,,10,",
      "2027-01-04 07:09:40,A1,EX1,Cut,Fill,tipped,3,30,0,40,50,,20,40,180,20,ADT30",
    ]
  })
}

test "a fleet that lists no truck adds a blank column, and changes no route" with scenarios {
  with_tool(() => {
    write_file("fleet", "truck,type\n")
    rows = printed("b t --fleet fleet --loads")
    expect rows[0].ends_with(",type") and rows[1].ends_with(",270,10,")
    expect run_command("b t --fleet fleet") == CommandResult { stdout: expected_report }
  })
}

test "a type can't put control characters on the terminal" with scenarios {
  with_tool(() => {
    write_file("fleet", "truck,type\nT1,A\u{1b}B\n")
    expect printed("b t --fleet fleet").has("ROUTE Cut to Fill, loaded by EX1 into A\u{fffd}B")
    expect printed("b t --fleet fleet --loads")[1].ends_with(",A\u{fffd}B")
  })
}

const by_type_report: Str = embed "golden/mixed_fleet/by_type.txt"

test "routes are split by type, and those with a distance have speeds" with scenarios {
  with_mixed_fleet(() => {
    write_file("fleet", "truck,type\nA1,ADT30\nA2,ADT30\nC1,ADT30\nZ9,ADT40\n")
    write_file("roads", "from,to,km\nCut,Fill,1.2\nSpoil,Cut,0.5\n")
    expect run_command("b t --breaks lunch --fleet fleet --distances roads")
      == CommandResult { stdout: by_type_report }
  })
}

const one_road_report: Str = embed "golden/mixed_fleet/one_road.txt"

test "a trip that was never timed has no speed" with scenarios {
  with_mixed_fleet(() => {
    write_file("t", mixed_trucks + "2027-01-04 07:03:20,A1,payload,,4294967295\n")
    write_file("roads", "from,to,km\nCut,Spoil,0.5\n")
    expect run_command("b t --breaks lunch --distances roads --efficiency 50")
      == CommandResult { stdout: one_road_report }
  })
}

test "a trip that took no time has no speed, and a half is rounded up" with scenarios {
  with_tool(() => {
    write_logs(dig("EX1", "Cut", [30, 60]), [
      """
        0 arrive Cut; 32 payload 15; 62 payload 30; 70 leave Cut
        70 arrive Fill; 80 tip_start; 120 tip_end; 130 leave Fill; 490 arrive Cut
        """,
    ])
    write_file("roads", "from,to,km\nCut,Fill,1.005\n")
    lines = printed("b t --distances roads")
    expect lines.has("Haul 0:00 0:00 to 0:00 1 yes") and lines.has("Haul speed (km/h) -")
    expect lines.has("Return speed (km/h) 10.1")
  })
}

test "a second distance for a road is a bad row" with scenarios {
  with_mixed_fleet(() => {
    write_file("roads", "from,to,km\nCut,Fill,1.2\nCut,Fill,1.20\nCut,Fill,1.3\n")
    expect run_command("b t --breaks lunch --distances roads") == CommandResult {
      exit_code: 1,
      stderr: "haulcycles: roads, line 4: km: an earlier row gives this road another distance\n",
    }
  })
}

fn write_plan(jobs: [Text]) {
  write_file("plan", "job,from,to,excavator,type,km,m3,density,trucks\n{jobs.join("\n")}")
}

// Returns the rows that are printed for the plan.
fn priced(options: Str) -> List<Text> {
  var rows = printed("b t --plan plan {options}")
  expect rows.remove(0) == "job,trucks,loads,cycle_s,t_per_h,m3_per_h,hours,scarce,loads_timed,note"
  rows
}

test "a plan needs no types or distances" with scenarios {
  with_mixed_fleet(() => {
    write_plan([
      "Four trucks,Cut,Fill,EX1,,,10000,2,4",
      "Six trucks,Cut,Fill,EX1,,,10000,2,6",
      "Enough trucks,Cut,Fill,EX1,,,10000,2,",
      "Too many,Cut,Fill,EX1,,,3000,2.2,12",
    ])
    expect priced("--breaks lunch") == [
      "Four trucks,4,667,550.0,785.5,392.7,25.5,trucks,3,",
      "Six trucks,6,667,550.0,1178.2,589.1,17.0,trucks,3,",
      "Enough trucks,7,667,550.0,1200.0,600.0,16.7,excavator,3,",
      "Too many,12,220,550.0,1200.0,545.5,5.5,excavator,3,",
    ]
  })
}

test "a plan scales the haul and return of each type's route" with scenarios {
  with_mixed_fleet(() => {
    write_file("roads", "from,to,km\nCut,Fill,1.2\n")
    write_plan([
      "Same road,Cut,Fill,EX1,ADT30,1.2,1500,2.2,",
      "Twice as far,Cut,Fill,EX1,ADT30,2.4,45000,1.8,6",
      "Large trucks,Cut,Fill,EX1,ADT40,2.4,45000,1.8,6",
      "Long haul,Cut,Fill,EX1,ADT40,3,45000,1.8,",
      "Half as far,Cut,Fill,EX1,ADT30,0.6,1000.5,1.9,3",
      "Next door,Cut,Fill,EX1,ADT30,0.5,1000.5,1.9,4",
    ])
    expect priced("--breaks lunch --fleet fleet --distances roads --efficiency 80") == [
      "Same road,6,110,540.0,960.0,436.4,3.4,excavator,2,",
      "Twice as far,6,2700,950.0,545.7,303.2,148.4,trucks,2,",
      "Large trucks,6,2025,1150.0,601.0,333.9,134.8,trucks,1,",
      "Long haul,12,2025,1395.0,960.0,533.3,84.4,excavator,1,far from logged distance",
      "Half as far,3,64,335.0,773.7,407.2,2.5,trucks,2,",
      "Next door,4,64,300.8,960.0,505.3,2.0,excavator,2,far from logged distance",
    ]
  })
}

test "a job that can't be priced has the first note that applies" with scenarios {
  with_mixed_fleet(() => {
    write_plan([
      "Other excavator,Cut,Fill,EX2,ADT30,,1000,2,3",
      "No unlisted trucks,Cut,Fill,EX1,,,1000,2,3",
      "Never came back,Cut,Spoil,EX1,,2,1000,2,3",
      "Road not measured,Cut,Fill,EX1,ADT30,2,1000,2,3",
      "As logged,Cut,Fill,EX1,ADT30,,1000,2,3",
    ])
    expect priced("--breaks lunch --fleet fleet") == [
      "Other excavator,,,,,,,,,no such route",
      "No unlisted trucks,,,,,,,,,no such route",
      "Never came back,,,,,,,,,not timed",
      "Road not measured,,,,,,,,,no distance",
      "As logged,3,67,540.0,600.0,300.0,3.3,trucks,2,",
    ]
  })
}

test "a route to an unknown place can't be named or given a distance" with scenarios {
  with_tool(() => {
    write_file("t", truck_log.replace("2027-01-08 07:06:40,T1,arrive,Fill,", ""))
    write_file("roads", "from,to,km\nCut,an unknown place,1\n")
    lines = printed("b t --distances roads")
    expect lines.has("ROUTE Cut to an unknown place, loaded by EX1")
    expect not lines.any(line => line.contains("speed"))

    write_plan(["Lost,Cut,an unknown place,EX1,,,1000,2,"])
    expect priced("--distances roads") == ["Lost,,,,,,,,,no such route"]
  })
}

test "each row of a plan is printed, with a name that's safe to open" with scenarios {
  with_tool(() => {
    names = ["Twice", "Twice", `"North, top"`, "Cut-off 0+100", "A\u{1b}B"]
    write_plan(names.map(name => "{name},Cut,Fill,EX1,,,150,2,1"))
    expect priced("").map(row => row.trim_suffix(",1,10,720.0,150.0,75.0,2.0,trucks,1,"))
      == ["Twice", "Twice", `"North, top"`, "Cut-off 0+100", "A\u{fffd}B"]

    // The writer quotes the whole of a row that has anything like a formula in it.
    write_plan(["=1+1,Cut,Fill,EX1,,,150,2,1"])
    expect priced("") == [`"'=1+1","1","10","720.0","150.0","75.0","2.0","trucks","1",""`]

    write_plan([])
    expect priced("") == []
  })
}

test "a plan's largest figures are printed in full" with scenarios {
  with_tool(() => {
    write_file("roads", "from,to,km\nCut,Fill,0.001\n")
    write_plan(["Huge,Cut,Fill,EX1,,100000000,100000000,100000000,1"])
    expect priced("--distances roads --efficiency 1") == [
      "Huge,1,333333333333334,57000000000150.0,0.0,0.0,527777777779166666666666666.7,trucks,1,"
        + "far from logged distance",
    ]
  })
}

test "--plan can't go with --loads, and --efficiency is from 1 to 100" with scenarios {
  with_mixed_fleet(() => {
    write_plan(["Four trucks,Cut,Fill,EX1,,,10000,2,4"])
    outcome = run_command("b t --breaks lunch --plan plan --loads")
    expect outcome.exit_code == 2 and outcome.stdout == "" and outcome.stderr.contains("--plan")
    expect run_command("b t --plan plan --efficiency {each("0", "101", "80.5")}").exit_code == 2
  })
}

test "a fleet, distances or plan that's bad exits with 1, and a missing one with 2" with scenarios {
  with_tool(() => {
    option = each("--fleet", "--distances", "--plan")
    expect run_command("b t {option} b").exit_code == 1
    expect run_command("b t {option} x").exit_code == 2
  })
}
