// The command line, and the exit codes.
import server/scenarios { CommandResult, run_command, start_command, write_file }
import ../main { truck_log, with_tool }
import ./helpers { printed, with_mixed_fleet, write_plan }

test "each tolerance can be set" with scenarios {
  with_tool(() => {
    expect printed("b t --max-lag 1s").has("Buckets into trucks 0")
    expect printed("b t --min-rise 10.001").has("Buckets into trucks 1")
    expect printed("b t --max-pause 29s").has("Load - - 0 yes")
    expect printed("b t --off-shift 299s").has("Haul - - 0 yes")
    expect run_command("b t --min-rise 0").exit_code == 2
    expect run_command("b t --max-lag 0s").exit_code == 2
  })
}

test "--max-payload is 500 unless it's set, and has the bounds of --min-rise" with scenarios {
  with_tool(() => {
    write_file("heavy", truck_log.replace(",,30", ",,500"))
    expect printed("b heavy").has("Tonnes delivered 500.0")
    write_file("wild", truck_log.replace(",,30", ",,500.001"))
    expect printed("b wild")[9..11] == ["Wild readings (ignored) 1", "Tonnes delivered 20.0"]
    expect printed("b wild --max-payload 1000000").has("Tonnes delivered 500.0")
    expect run_command("b t --max-payload {each("0", "1000000.001")}").exit_code == 2
  })
}

test "--plan can't go with --loads, and --efficiency is from 1 to 100" with scenarios {
  with_mixed_fleet(() => {
    write_plan(["Four trucks,Cut,Fill,EX1,,,10000,2,4"])
    outcome = run_command("b t --breaks lunch --plan plan --loads")
    expect outcome.exit_code == 2 and outcome.stdout == "" and outcome.stderr.contains("--plan")
    expect run_command("b t --plan plan --efficiency {each("0", "101", "80.5")}").exit_code == 2
  })
}

test "a bad log exits with 1, and a bad command line with 2" with scenarios {
  with_tool(() => {
    expect run_command("t b") == CommandResult {
      exit_code: 1,
      stderr: "haulcycles: t, line 1: there's no column named excavator\n",
    }

    expect run_command("b x")
      == CommandResult { exit_code: 2, stderr: "haulcycles: x: no such file or folder\n" }
    expect run_command("b").exit_code == 2
    expect run_command("--help").stdout.contains("usage")
  })
}

test "a fleet, distances or plan that's bad exits with 1, and a missing one with 2" with scenarios {
  with_tool(() => {
    option = each("--fleet", "--distances", "--plan")
    expect run_command("b t {option} b").exit_code == 1
    expect run_command("b t {option} x").exit_code == 2
  })
}

test "a second distance for a road is a bad row" with scenarios {
  with_mixed_fleet(() => {
    write_file("roads", "from,to,km\nCut,Fill,1.2\nCut,Fill,1.20\nCut,Fill,1.3\n")
    expect run_command("b t --breaks lunch --distances roads") == CommandResult {
      exit_code: 1,
      stderr: "haulcycles: roads, line 4: km: an earlier row gives this road another distance\n",
    }
  })
}

test "logs on different kinds of clock are refused" with scenarios {
  with_tool(() => {
    write_file("utc", truck_log.replace(",T1", "Z,T1"))
    expect run_command("b utc") == CommandResult {
      exit_code: 1,
      stderr: "haulcycles: utc, line 2: time: "
        + "either every time in every file must have a UTC offset, or none\n",
    }
  })
}

test "a reader that goes away ends the tool with 141" with scenarios {
  with_tool(() => {
    process = start_command("b t")
    process.close_output()
    expect process.wait_for_exit(1m) == 141
  })
}
