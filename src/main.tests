// These tests run the real main on a simulated machine.
import server/scenarios { CommandResult, run_command, start_command, write_file }

const bucket_log = """
  time,excavator,zone
  2027-01-08 07:00:30,EX1,Cut
  2027-01-08 07:01:00,EX1,Cut
  2027-01-08 07:01:30,EX1,Cut
  2027-01-08 07:05:00,EX1,Cut
  """

const truck_log = """
  time,truck,event,zone,tonnes
  2027-01-08 07:00:00,T1,arrive,Cut,
  2027-01-08 07:00:32,T1,payload,,10
  2027-01-08 07:01:02,T1,payload,,20
  2027-01-08 07:01:32,T1,payload,,30
  2027-01-08 07:01:40,T1,leave,Cut,
  2027-01-08 07:06:40,T1,arrive,Fill,
  2027-01-08 07:08:40,T1,tip_start,,
  2027-01-08 07:09:40,T1,tip_end,,
  2027-01-08 07:14:10,T1,arrive,Cut,
  """

fn with_tool(scene: fn()) {
  scenarios.run(main, autostart: false, files: [("b", bucket_log), ("t", truck_log)], scene)
}

test "reports on one cycle" with scenarios {
  with_tool(() => {
    expect run_command("b t") == CommandResult { stdout: "1 of 1 loads tipped\n" }
  })
}

test "a bad log exits with 1, and a bad command line with 2" with scenarios {
  with_tool(() => {
    expect run_command("t b") == CommandResult {
      exit_code: 1,
      stderr: "haulcycles: t, line 1: there's no column named excavator\n",
    }

    expect run_command("b x")
      == CommandResult { exit_code: 2, stderr: "haulcycles: x: no such file or folder\n" }
    expect run_command("b").exit_code == 2
    expect run_command("--help").stdout.contains("usage")
  })
}

test "logs on different kinds of clock are refused" with scenarios {
  with_tool(() => {
    write_file("utc", truck_log.replace(",T1", "Z,T1"))
    expect run_command("b utc") == CommandResult {
      exit_code: 1,
      stderr: "haulcycles: utc, line 2: time: "
        + "either every time in every file must have a UTC offset, or none\n",
    }
  })
}

test "a reader that goes away ends the tool with 141" with scenarios {
  with_tool(() => {
    process = start_command("b t")
    process.close_output()
    expect process.wait_for_exit(1m) == 141
  })
}
