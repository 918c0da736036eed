// Zones that overlap, and roads that cross them.
import server/scenarios
import ../main { with_tool }
import ../samples { dig }
import ./helpers { printed, write_logs }
import ./trips { three_buckets_after }

test "a truck keeps its load if it logs leaving the last zone late" with scenarios {
  with_tool(() => {
    write_logs(dig("EX1", "Cut", three_buckets_after([0, 92, 184])), [
      """
        0 arrive Cut; 42 payload 10; 68 payload 20; 94 payload 30; 100 leave Cut
        340 arrive Fill; 350 tip_start; 390 tip_end; 400 leave Fill
        """,
      """
        0 arrive Ramp; 20 arrive Cut; 120 leave Ramp
        134 payload 10; 160 payload 20; 186 payload 30; 192 leave Cut
        420 arrive Gate; 432 arrive Fill; 510 leave Gate; 520 tip_start; 560 tip_end; 570 leave Fill
        750 arrive Ramp; 770 arrive Cut; 900 leave Ramp; 950 leave Cut
        """,
      """
        100 arrive Ramp; 120 arrive Cut
        226 payload 10; 252 payload 20; 278 payload 30; 281 leave Ramp; 284 leave Cut
        600 arrive Fill; 610 tip_start; 650 tip_end; 660 leave Fill
        """,
    ])
    expect printed("b t --loads")[1..] == [
      "2027-01-04 07:00:00,T1,EX1,Cut,Fill,tipped,3,30,0,40,52,240,10,40,,8",
      "2027-01-04 07:00:20,T2,EX1,Cut,Fill,tipped,3,30,72,40,52,228,88,40,180,50",
      "2027-01-04 07:02:00,T3,EX1,Cut,Fill,tipped,3,30,64,40,52,,,40,,",
    ]
  })
}

test "a trip isn't timed if the truck reaches its end, leaves and comes back" with scenarios {
  with_tool(() => {
    write_logs(
      dig("EX1", "Cut", [30, 60, 90, 1230, 1260, 1290, 2430, 2460, 2490, 3630, 3660, 3690]),
      [
        """
          0 arrive Cut; 32 payload 10; 62 payload 20; 92 payload 30; 100 leave Cut
          150 arrive Fill; 160 leave Fill
          300 arrive Fill; 330 tip_start; 370 tip_end; 420 leave Fill; 600 arrive Cut
          """,
        """
          1200 arrive Cut; 1232 payload 10; 1262 payload 20; 1292 payload 30; 1300 leave Cut
          1500 arrive Fill; 1530 tip_start; 1570 tip_end; 1620 leave Fill
          1670 arrive Cut; 1680 leave Cut; 1800 arrive Cut
          """,
        """
          2400 arrive Cut; 2432 payload 10; 2462 payload 20; 2492 payload 30; 2500 leave Cut
          2700 arrive Fill; 2705 leave Fill; 2720 arrive Fill; 2730 tip_start; 2770 tip_end
          2820 leave Fill; 3000 arrive Cut; 3010 leave Cut; 3050 arrive Cut
          """,
        """
          3600 arrive Cut; 3632 payload 10; 3662 payload 20; 3692 payload 30; 3700 leave Cut
          3900 arrive Fill; 3930 tip_start; 3970 tip_end; 4020 leave Fill
          4200 arrive Cut; 4220 leave Cut; 12000 arrive Cut
          """,
      ],
    )
    expect printed("b t --loads")[1..] == [
      "2027-01-04 07:00:00,T1,EX1,Cut,Fill,tipped,3,30,0,30,60,,,40,180,",
      "2027-01-04 07:20:00,T2,EX1,Cut,Fill,tipped,3,30,0,30,60,200,30,40,,",
      "2027-01-04 07:40:00,T3,EX1,Cut,Fill,tipped,3,30,0,30,60,200,30,40,180,60",
      "2027-01-04 08:00:00,T4,EX1,Cut,Fill,tipped,3,30,0,30,60,200,30,40,180,60",
    ]
  })
}
