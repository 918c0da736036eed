// These tests run the real main on a simulated machine.
import server/scenarios { CommandResult, run_command, start_command, write_file }

const bucket_log = """
  time,excavator,zone
  2027-01-08 07:00:30,EX1,Cut
  2027-01-08 07:01:00,EX1,Cut
  2027-01-08 07:01:30,EX1,Cut
  2027-01-08 07:05:00,EX1,Cut
  """

const truck_log = """
  time,truck,event,zone,tonnes
  2027-01-08 07:00:00,T1,arrive,Cut,
  2027-01-08 07:00:32,T1,payload,,10
  2027-01-08 07:01:02,T1,payload,,20
  2027-01-08 07:01:32,T1,payload,,30
  2027-01-08 07:01:40,T1,leave,Cut,
  2027-01-08 07:06:40,T1,arrive,Fill,
  2027-01-08 07:08:40,T1,tip_start,,
  2027-01-08 07:09:40,T1,tip_end,,
  2027-01-08 07:14:10,T1,arrive,Cut,
  """

fn with_tool(scene: fn()) {
  scenarios.run(main, autostart: false, files: [("b", bucket_log), ("t", truck_log)], scene)
}

// Worked out by hand from the logs above.
const expected_report = """
  TOTALS
  Buckets into trucks                     3
  Buckets with no truck (not hauling)     1
  Loads tipped                            1
  Loads with no tip logged                0
  Part loads, topped up later             0
  Tips with no load (not hauling)         0
  Loads whose loading was unclear         0
  Scheduled breaks given                  0
  Tonnes delivered                     30.0

  ROUTE Cut to Fill, loaded by EX1
  1 load, 30.0 t. A typical load is 30.0 t, in 3 buckets.

  Phase (min:s)  Typical   Middle half  Loads timed  Reusable
  Queue to load     0:00  0:00 to 0:00            1  no
  Spot              0:30  0:30 to 0:30            1  yes
  Load              1:00  1:00 to 1:00            1  yes
  Haul              5:00  5:00 to 5:00            1  yes
  Queue to tip      2:00  2:00 to 2:00            1  no
  Tip               1:00  1:00 to 1:00            1  yes
  Return            4:30  4:30 to 4:30            1  yes
  Other stops       0:10  0:10 to 0:10            1  no

  Cycle with no waiting (min:s)                12:00
  One truck (t/h)                              150.0
  Excavator, if never short of trucks (t/h)  1,200.0
  Trucks to keep it busy                         8.0

  SCARCITY at EX1 in Cut
  From                 To                   Scarce  No truck  Trucks queuing  Longest queue
  2027-01-08 07:00:30  2027-01-08 07:05:00  trucks       78%              0%              0
  Overall                                   trucks       78%              0%              0

  """

// Returns what the command prints, with the tables' padding removed.
fn printed(arguments: Str) -> List<Text> {
  outcome = run_command(arguments)
  expect outcome.exit_code == 0 and outcome.stderr == ""
  outcome.stdout.lines().map(line => line.words().list().join(" "))
}

test "reports on one cycle" with scenarios {
  with_tool(() => {
    expect run_command("b t") == CommandResult { stdout: expected_report }
  })
}

test "a haul that runs into a break isn't timed" with scenarios {
  with_tool(() => {
    write_file("lunch", "start,end\n2027-01-08 07:03:00,2027-01-08 07:04:00\n")
    lines = printed("b t --breaks lunch")
    expect lines.has("Haul - - 0 yes") and lines.has("One truck (t/h) -")
    expect lines.has("Tonnes delivered 30.0")
  })
}

test "--loads lists each load, and leaves an untimed phase blank" with scenarios {
  with_tool(() => {
    expect printed("b t --loads") == [
      "arrived,truck,excavator,from,to,fate,buckets,tonnes,load_queue_s,spot_s,load_s,haul_s,"
        + "tip_queue_s,tip_s,return_trip_s,other_stops_s",
      "2027-01-08 07:00:00,T1,EX1,Cut,Fill,tipped,3,30,0,30,60,300,120,60,270,10",
    ]

    write_file("cut_short", truck_log.lines()[..7].join("\n"))
    expect printed("b cut_short --loads")[1]
      == "2027-01-08 07:00:00,T1,EX1,Cut,,not_tipped,3,30,0,30,60,,,,,"
  })
}

test "each tolerance can be set" with scenarios {
  with_tool(() => {
    expect printed("b t --max-lag 1s").has("Buckets into trucks 0")
    expect printed("b t --min-rise 10.001").has("Buckets into trucks 1")
    expect printed("b t --max-pause 29s").has("Load - - 0 yes")
    expect printed("b t --off-shift 299s").has("Haul - - 0 yes")
    expect run_command("b t --min-rise 0").exit_code == 2
    expect run_command("b t --max-lag 0s").exit_code == 2
  })
}

test "a name can't put control characters on the terminal" with scenarios {
  with_tool(() => {
    write_file("odd", bucket_log.replace("EX1", "E\u{1b}X"))
    expect printed("odd t").has("ROUTE Cut to Fill, loaded by E\u{fffd}X")
  })
}

test "a bad log exits with 1, and a bad command line with 2" with scenarios {
  with_tool(() => {
    expect run_command("t b") == CommandResult {
      exit_code: 1,
      stderr: "haulcycles: t, line 1: there's no column named excavator\n",
    }

    expect run_command("b x")
      == CommandResult { exit_code: 2, stderr: "haulcycles: x: no such file or folder\n" }
    expect run_command("b").exit_code == 2
    expect run_command("--help").stdout.contains("usage")
  })
}

test "logs on different kinds of clock are refused" with scenarios {
  with_tool(() => {
    write_file("utc", truck_log.replace(",T1", "Z,T1"))
    expect run_command("b utc") == CommandResult {
      exit_code: 1,
      stderr: "haulcycles: utc, line 2: time: "
        + "either every time in every file must have a UTC offset, or none\n",
    }
  })
}

test "a reader that goes away ends the tool with 141" with scenarios {
  with_tool(() => {
    process = start_command("b t")
    process.close_output()
    expect process.wait_for_exit(1m) == 141
  })
}
