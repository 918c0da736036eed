// What --fleet and --distances add to the report and to --loads.
import server/scenarios { CommandResult, run_command, write_file }
import ../main { expected_report, with_tool }
import ../samples { dig }
import ./helpers { mixed_trucks, printed, with_mixed_fleet, write_logs }

test "with --fleet, --loads ends with each truck's type" with scenarios {
  with_mixed_fleet(() => {
    expect printed("b t --breaks lunch --fleet fleet --loads") == [
      "arrived,truck,excavator,from,to,fate,buckets,tonnes,load_queue_s,spot_s,load_s,haul_s,"
        + "tip_queue_s,tip_s,return_trip_s,other_stops_s,type",
      "2027-01-04 07:00:00,A1,EX1,Cut,Fill,tipped,3,30,0,40,50,220,30,40,180,20,ADT30",
      "2027-01-04 07:00:30,B1,EX1,Cut,Fill,tipped,4,40,60,45,75,270,10,50,220,20,ADT40",
      "2027-01-04 07:01:00,A2,EX1,Cut,Fill,tipped,3,30,150,40,50,240,10,40,180,20,ADT30",
      "2027-01-04 07:06:40,C1,EX1,Cut,Spoil,tipped,3,30,0,40,50,150,10,40,,10,",
      "2027-01-04 07:09:40,A1,EX1,Cut,Fill,tipped,3,30,0,40,50,,20,40,180,20,ADT30",
    ]
  })
}

test "a fleet that lists no truck adds a blank column, and changes no route" with scenarios {
  with_tool(() => {
    write_file("fleet", "truck,type\n")
    rows = printed("b t --fleet fleet --loads")
    expect rows[0].ends_with(",type") and rows[1].ends_with(",270,10,")
    expect run_command("b t --fleet fleet") == CommandResult { stdout: expected_report }
  })
}

test "a type can't put control characters on the terminal" with scenarios {
  with_tool(() => {
    write_file("fleet", "truck,type\nT1,A\u{1b}B\n")
    expect printed("b t --fleet fleet").has("ROUTE Cut to Fill, loaded by EX1 into A\u{fffd}B")
    expect printed("b t --fleet fleet --loads")[1].ends_with(",A\u{fffd}B")
  })
}

const by_type_report: Str = embed "../golden/mixed_fleet/by_type.txt"

test "routes are split by type, and those with a distance have speeds" with scenarios {
  with_mixed_fleet(() => {
    write_file("fleet", "truck,type\nA1,ADT30\nA2,ADT30\nC1,ADT30\nZ9,ADT40\n")
    write_file("roads", "from,to,km\nCut,Fill,1.2\nSpoil,Cut,0.5\n")
    expect run_command("b t --breaks lunch --fleet fleet --distances roads")
      == CommandResult { stdout: by_type_report }
  })
}

const one_road_report: Str = embed "../golden/mixed_fleet/one_road.txt"

test "a trip that was never timed has no speed" with scenarios {
  with_mixed_fleet(() => {
    write_file("t", mixed_trucks + "2027-01-04 07:03:20,A1,payload,,4294967295\n")
    write_file("roads", "from,to,km\nCut,Spoil,0.5\n")
    expect run_command("b t --breaks lunch --distances roads --efficiency 50")
      == CommandResult { stdout: one_road_report }
  })
}

test "a trip that took no time has no speed, and a half is rounded up" with scenarios {
  with_tool(() => {
    write_logs(dig("EX1", "Cut", [30, 60]), [
      """
        0 arrive Cut; 32 payload 15; 62 payload 30; 70 leave Cut
        70 arrive Fill; 80 tip_start; 120 tip_end; 130 leave Fill; 490 arrive Cut
        """,
    ])
    write_file("roads", "from,to,km\nCut,Fill,1.005\n")
    lines = printed("b t --distances roads")
    expect lines.has("Haul 0:00 0:00 to 0:00 1 yes") and lines.has("Haul speed (km/h) -")
    expect lines.has("Return speed (km/h) 10.1")
  })
}
