// Zones that overlap, and roads that cross them.
import server/scenarios
import ../main { with_tool }
import ./helpers { printed, write_logs }
import ./trips {
  buckets_for, delivery, one_way_buckets, one_way_trip, round_trip, shifted, weighed,
}

test "a truck keeps its load if it logs leaving the last zone late" with scenarios {
  with_tool(() => {
    write_logs(buckets_for([0, 92, 184], one_way_buckets), [
      one_way_trip(0),
      """
        0 arrive Ramp; 20 arrive Cut; 120 leave Ramp; {weighed(134, "10 20 30")}; 192 leave Cut
        420 arrive Gate; 432 arrive Fill; 510 leave Gate; 520 tip_start; 560 tip_end; 570 leave Fill
        750 arrive Ramp; 770 arrive Cut; 900 leave Ramp; 950 leave Cut
        """,
      """
        100 arrive Ramp; 120 arrive Cut; {weighed(226, "10 20 30")}; 281 leave Ramp; 284 leave Cut
        {delivery(600)}
        """,
    ])
    expect printed("b t --loads")[1..] == [
      "2027-01-04 07:00:00,T1,EX1,Cut,Fill,tipped,3,30,0,40,52,240,10,40,,8",
      "2027-01-04 07:00:20,T2,EX1,Cut,Fill,tipped,3,30,72,40,52,228,88,40,180,50",
      "2027-01-04 07:02:00,T3,EX1,Cut,Fill,tipped,3,30,64,40,52,,,40,,",
    ]
  })
}

test "a trip isn't timed if the truck reaches its end, leaves and comes back" with scenarios {
  with_tool(() => {
    write_logs(buckets_for([0, 1200, 2400, 3600]), [
      "{round_trip}; 150 arrive Fill; 160 leave Fill",
      shifted(1200, "{round_trip}; 470 arrive Cut; 480 leave Cut"),
      shifted(2400, "{round_trip}; 305 leave Fill; 320 arrive Fill; 610 leave Cut; 650 arrive Cut"),
      shifted(3600, "{round_trip}; 620 leave Cut; 8400 arrive Cut"),
    ])
    expect printed("b t --loads")[1..] == [
      "2027-01-04 07:00:00,T1,EX1,Cut,Fill,tipped,3,30,0,30,60,,,40,180,",
      "2027-01-04 07:20:00,T2,EX1,Cut,Fill,tipped,3,30,0,30,60,200,30,40,,",
      "2027-01-04 07:40:00,T3,EX1,Cut,Fill,tipped,3,30,0,30,60,200,30,40,180,60",
      "2027-01-04 08:00:00,T4,EX1,Cut,Fill,tipped,3,30,0,30,60,200,30,40,180,60",
    ]
  })
}

test "a lone leave row is a second arrival, but a minute on a ramp isn't" with scenarios {
  with_tool(() => {
    ramp = "610 arrive Ramp; 615 leave Cut; 620 leave Ramp; 670 arrive Cut"
    write_logs(buckets_for([0, 1200]), [
      "{round_trip}; 610 leave Cut; 780 leave Cut",
      shifted(1200, "{round_trip}; {ramp}"),
    ])
    expect printed("b t --loads")[1..] == [
      "2027-01-04 07:00:00,T1,EX1,Cut,Fill,tipped,3,30,0,30,60,200,30,40,,",
      "2027-01-04 07:20:00,T2,EX1,Cut,Fill,tipped,3,30,0,30,60,200,30,40,180,60",
    ]
  })
}
