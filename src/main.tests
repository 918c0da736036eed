// Runs the real main on a simulated machine, with one cycle's logs. The tests in command/ run it
// too, a topic to a file.
import server/scenarios { CommandResult, run_command, write_file }
import ./samples { at, dig }
import ./command/helpers { printed, write_logs }

pub const bucket_log = """
  time,excavator,zone
  2027-01-08 07:00:30,EX1,Cut
  2027-01-08 07:01:00,EX1,Cut
  2027-01-08 07:01:30,EX1,Cut
  2027-01-08 07:05:00,EX1,Cut
  """

pub const truck_log = """
  time,truck,event,zone,tonnes
  2027-01-08 07:00:00,T1,arrive,Cut,
  2027-01-08 07:00:32,T1,payload,,10
  2027-01-08 07:01:02,T1,payload,,20
  2027-01-08 07:01:32,T1,payload,,30
  2027-01-08 07:01:40,T1,leave,Cut,
  2027-01-08 07:06:40,T1,arrive,Fill,
  2027-01-08 07:08:40,T1,tip_start,,
  2027-01-08 07:09:40,T1,tip_end,,
  2027-01-08 07:14:10,T1,arrive,Cut,
  """

pub fn with_tool(scene: fn()) {
  scenarios.run(main, autostart: false, files: [("b", bucket_log), ("t", truck_log)], scene)
}

// Worked out by hand from the logs above.
pub const expected_report = """
  TOTALS
  Buckets into trucks                     3
  Buckets with no truck (not hauling)     1
  Loads tipped                            1
  Loads with no tip logged                0
  Part loads, topped up later             0
  Tips with no load (not hauling)         0
  Loads whose loading was unclear         0
  Scheduled breaks given                  0
  Tonnes delivered                     30.0

  ROUTE Cut to Fill, loaded by EX1
  1 load, 30.0 t. A typical load is 30.0 t, in 3 buckets.

  Phase (min:s)  Typical   Middle half  Loads timed  Reusable
  Queue to load     0:00  0:00 to 0:00            1  no
  Spot              0:30  0:30 to 0:30            1  yes
  Load              1:00  1:00 to 1:00            1  yes
  Haul              5:00  5:00 to 5:00            1  yes
  Queue to tip      2:00  2:00 to 2:00            1  no
  Tip               1:00  1:00 to 1:00            1  yes
  Return            4:30  4:30 to 4:30            1  yes
  Other stops       0:10  0:10 to 0:10            1  no

  Cycle with no waiting (min:s)                12:00
  One truck (t/h)                              150.0
  Excavator, if never short of trucks (t/h)  1,200.0
  Trucks to keep it busy                         8.0

  SCARCITY at EX1 in Cut
  From                 To                   Scarce  No truck  Trucks queuing  Longest queue
  2027-01-08 07:00:30  2027-01-08 07:05:00  trucks       78%              0%              0
  Overall                                   trucks       78%              0%              0

  """

test "reports on one cycle" with scenarios {
  with_tool(() => {
    expect run_command("b t") == CommandResult { stdout: expected_report }
  })
}

test "a haul that runs into a break isn't timed" with scenarios {
  with_tool(() => {
    write_file("lunch", "start,end\n2027-01-08 07:03:00,2027-01-08 07:04:00\n")
    lines = printed("b t --breaks lunch")
    expect lines.has("Haul - - 0 yes") and lines.has("One truck (t/h) -")
    expect lines.has("Tonnes delivered 30.0")
  })
}

test "--loads lists each load, and leaves an untimed phase blank" with scenarios {
  with_tool(() => {
    expect printed("b t --loads") == [
      "arrived,truck,excavator,from,to,fate,buckets,tonnes,load_queue_s,spot_s,load_s,haul_s,"
        + "tip_queue_s,tip_s,return_trip_s,other_stops_s",
      "2027-01-08 07:00:00,T1,EX1,Cut,Fill,tipped,3,30,0,30,60,300,120,60,270,10",
    ]

    write_file("cut_short", truck_log.lines()[..7].join("\n"))
    expect printed("b cut_short --loads")[1]
      == "2027-01-08 07:00:00,T1,EX1,Cut,,not_tipped,3,30,0,30,60,,,,,"
  })
}

test "--loads gives no time to a phase that runs into a break or spans shifts" with scenarios {
  with_tool(() => {
    write_file("lunch", "start,end\n2027-01-08 07:03:00,2027-01-08 07:04:00\n")
    options = each("--breaks lunch", "--off-shift 299s")
    expect printed("b t --loads {options}")[1]
      == "2027-01-08 07:00:00,T1,EX1,Cut,Fill,tipped,3,30,0,30,60,,120,60,270,10"
  })
}

test "the totals account for every load and tip, but count only delivered tonnes" with scenarios {
  with_tool(() => {
    write_logs(dig("EX1", "Cut", [30, 130, 230, 900]) + dig("EX2", "Pit", [330]), [
      "0 arrive Cut; 30 payload 20; 300 arrive Pit; 330 payload 30; 600 arrive Fill; 610 tip_start",
      "100 arrive Cut; 130 payload 7",
      "200 arrive Cut; 230 payload 8",
      "0 payload 40; 100 arrive Fill; 110 tip_start; 500 tip_start; 900 tip_start",
    ])
    expect printed("b t")[..10] == [
      "TOTALS",
      "Buckets into trucks 4",
      "Buckets with no truck (not hauling) 1",
      "Loads tipped 1",
      "Loads with no tip logged 2",
      "Part loads, topped up later 1",
      "Tips with no load (not hauling) 3",
      "Loads whose loading was unclear 4",
      "Scheduled breaks given 0",
      "Tonnes delivered 30.0",
    ]
  })
}

test "times with offsets are timed rightly across a change of the clocks" with scenarios {
  with_tool(() => {
    write_file(
      "b",
      """
        time,excavator,zone
        2027-10-31 01:57:30+01:00,EX1,Cut
        2027-10-31 01:58:00+01:00,EX1,Cut
        2027-10-31 01:58:30+01:00,EX1,Cut
        """,
    )
    write_file(
      "t",
      """
        time,truck,event,zone,tonnes
        2027-10-31 01:57:00+01:00,T1,arrive,Cut,
        2027-10-31 01:57:32+01:00,T1,payload,,10
        2027-10-31 01:58:02+01:00,T1,payload,,20
        2027-10-31 01:58:32+01:00,T1,payload,,30
        2027-10-31 01:58:40+01:00,T1,leave,Cut,
        2027-10-31 01:02:00+00:00,T1,arrive,Fill,
        2027-10-31 01:02:30+00:00,T1,tip_start,,
        2027-10-31 01:03:10+00:00,T1,tip_end,,
        2027-10-31 01:04:00+00:00,T1,leave,Fill,
        2027-10-31 01:07:00+00:00,T1,arrive,Cut,
        """,
    )
    expect printed("b t --loads")[1..]
      == ["2027-10-31 01:57:00,T1,EX1,Cut,Fill,tipped,3,30,0,30,60,200,30,40,180,60"]
  })
}

test "a name can't put control characters on the terminal" with scenarios {
  with_tool(() => {
    write_file("odd", bucket_log.replace("EX1", "E\u{1b}X"))
    expect printed("odd t").has("ROUTE Cut to Fill, loaded by E\u{fffd}X")
    expect printed("odd t --loads")[1].contains("E\u{fffd}X")
  })
}
