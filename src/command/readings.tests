// Stuck soil, wild readings, and readings that come late or early.
import server/scenarios { CommandResult, run_command, write_file }
import ../main { truck_log, with_tool }
import ../samples { dig }
import ./helpers { printed, write_logs }
import ./trips {
  buckets_for, delivery, hauled, one_way_buckets, one_way_trip, returned, shifted, tipped, weighed,
}

const stuck_soil_report: Str = embed "../golden/stuck_soil.txt"

test "soil that's stuck in the body isn't delivered" with scenarios {
  with_tool(() => {
    write_logs(buckets_for([240], one_way_buckets), [
      """
        {delivery(0)}; 55 payload 2.5
        {one_way_trip(240, "12.5 22.5 32.5")}; 635 payload 2.5
        820 arrive Cut; 830 leave Cut
        """,
    ])
    expect run_command("b t") == CommandResult { stdout: stuck_soil_report }
  })
}

test "stuck soil is the last reading since a tip, if that's a tenth or less" with scenarios {
  with_tool(() => {
    write_logs(buckets_for([200, 400, 600, 800, 1000], one_way_buckets), [
      "0 payload 3; {one_way_trip(200, "12 21 30")}",
      "0 payload 3.1; {one_way_trip(400, "12 21 30")}",
      "0 payload -0.6; {one_way_trip(600)}",
      "0 payload 2.5; 5 tip_start; 45 tip_end; {one_way_trip(800)}",
      "0 payload 2.5; 50 payload 2.25; {one_way_trip(1000, "12 22 32.25")}",
    ])
    expect printed("b t --loads")[1..] == [
      "2027-01-04 07:03:20,T1,EX1,Cut,Fill,tipped,3,27,0,40,52,240,10,40,,8",
      "2027-01-04 07:06:40,T2,EX1,Cut,Fill,tipped,3,30,,,,240,10,40,,8",
      "2027-01-04 07:10:00,T3,EX1,Cut,Fill,tipped,3,30,0,40,52,240,10,40,,8",
      "2027-01-04 07:13:20,T4,EX1,Cut,Fill,tipped,3,30,0,40,52,240,10,40,,8",
      "2027-01-04 07:16:40,T5,EX1,Cut,Fill,tipped,3,30,0,40,52,240,10,40,,8",
    ]
  })
}

const wild_readings_report: Str = embed "../golden/wild_readings.txt"

test "wild readings are counted, and spoil no tonnes" with scenarios {
  with_tool(() => {
    write_logs(buckets_for([0, 92], one_way_buckets), [
      "{one_way_trip(0)}; 200 payload 65535; 580 arrive Cut; 590 leave Cut",
      """
        20 arrive Cut; {weighed(134, "10 20 30")}; 192 leave Cut
        300 payload 0; 310 payload 29; {delivery(432)}
        """,
    ])
    expect run_command("b t") == CommandResult { stdout: wild_readings_report }
  })
}

test "a reading is wild if it's above --max-payload, or a dip that comes back" with scenarios {
  with_tool(() => {
    write_logs(buckets_for([0, 200, 400, 600, 800], one_way_buckets), [
      one_way_trip(0, "14 27 40"),
      "{one_way_trip(200)}; 400 payload 40.1",
      "{one_way_trip(400)}; 600 payload 0; 605 payload 99; 610 payload 22.5",
      "{one_way_trip(600)}; 800 payload 0; 810 payload 22.4",
      "{one_way_trip(800)}; 1000 payload 0",
    ])
    expect printed("b t --loads --max-payload 40")[1..] == [
      "2027-01-04 07:00:00,T1,EX1,Cut,Fill,tipped,3,40,0,40,52,240,10,40,,8",
      "2027-01-04 07:03:20,T2,EX1,Cut,Fill,tipped,3,30,0,40,52,240,10,40,,8",
      "2027-01-04 07:06:40,T3,EX1,Cut,Fill,tipped,3,22.5,0,40,52,,,40,,",
      "2027-01-04 07:10:00,T4,EX1,Cut,,not_tipped,3,30,0,40,52,,,,,",
      "2027-01-04 07:13:20,T5,EX1,Cut,,not_tipped,3,30,0,40,52,,,,,",
    ]
  })
}

test "a payload over a million is wild, whatever --max-payload is" with scenarios {
  with_tool(() => {
    write_file("wild", truck_log.replace(",,30", ",,{each("1000000.001", "4294967295")}"))
    expect printed("b wild --max-payload 1000000")[9..11]
      == ["Wild readings (ignored) 1", "Tonnes delivered 20.0"]
  })
}

test "a load keeps its last bucket if the truck enters a ramp before that reading" with scenarios {
  with_tool(() => {
    rest = "96 arrive Ramp; {hauled}; 120 leave Ramp; {tipped}; {returned}"
    write_logs(buckets_for([0, 1200]), [
      "0 arrive Cut; {weighed(38, "10 20 30", swing: 30)}; {rest}",
      shifted(1200, "0 arrive Cut; {weighed(40, "10 20 30", swing: 30)}; {rest}"),
    ])
    expect printed("b t --loads")[1..] == [
      "2027-01-04 07:00:00,T1,EX1,Cut,Fill,tipped,3,30,0,30,60,180,30,40,180,80",
      "2027-01-04 07:20:00,T2,EX1,Cut,Fill,tipped,3,30,0,30,60,180,30,40,180,80",
    ]
  })
}

test "a late reading goes to a bucket in the new zone, as a top-up" with scenarios {
  with_tool(() => {
    write_logs(buckets_for([0]) + dig("EX2", "Pit", [97]), [
      """
        0 arrive Cut; {weighed(38, "10 20 30", swing: 30)}; 96 arrive Pit; 120 leave Pit
        {hauled}; {tipped}; {returned}
        """,
    ])
    expect printed("b t --loads")[1..] == [
      "2027-01-04 07:00:00,T1,EX1,Cut,,topped_up,2,20,0,30,30,,,,,",
      "2027-01-04 07:01:36,T1,EX2,Pit,Fill,tipped,1,30,,,,180,30,40,,23",
    ]
  })
}

test "a load's only reading may come after the truck has left" with scenarios {
  with_tool(() => {
    write_logs(dig("EX1", "Cut", [30, 60, 90, 99]), [
      "0 arrive Cut; 96 leave Cut; 98 payload 30; 300 arrive Fill; {tipped}; {returned}",
    ])
    expect printed("b t --loads")[1..]
      == ["2027-01-04 07:00:00,T1,EX1,Cut,Fill,tipped,1,30,,,,204,30,40,180,56"]
  })
}

test "early readings aren't paired with soil that was cast aside before the load" with scenarios {
  with_tool(() => {
    write_logs(dig("EX1", "Cut", [22, 40, 56, 75]), [
      "0 arrive Cut; 39 payload 10; 55 payload 20; 74 payload 30; 85 leave Cut; {delivery(325)}",
    ])
    expect printed("b t --loads --max-lag 20s")[1..]
      == ["2027-01-04 07:00:00,T1,EX1,Cut,Fill,tipped,3,30,22,18,35,240,10,40,,10"]
  })
}
