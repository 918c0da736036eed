// Which excavator gets a load, where several work in one zone.
import server/scenarios { CommandResult, run_command }
import ../main { with_tool }
import ../samples { dig }
import ./helpers { printed, write_logs }

const two_excavators_report: Str = embed "../golden/two_excavators.txt"

test "two excavators in one zone each get their own load" with scenarios {
  with_tool(() => {
    write_logs(
      dig("EX1", "Cut", [40, 66, 92, 118, 144]) + dig("EX2", "Cut", [97, 125, 153, 181, 209]),
      [
        """
          0 arrive Cut; 46 payload 6; 72 payload 12; 98 payload 18; 124 payload 24; 150 payload 30
          154 leave Cut; 394 arrive Fill; 404 tip_start; 444 tip_end; 449 leave Fill; 649 arrive Cut
          """,
        """
          60 arrive Cut; 103 payload 6; 131 payload 12; 159 payload 18; 187 payload 24
          215 payload 30; 219 leave Cut; 369 arrive Spoil; 379 tip_start; 419 tip_end
          424 leave Spoil; 544 arrive Cut
          """,
      ],
    )
    expect printed("b t --loads")[1..] == [
      "2027-01-04 07:00:00,T1,EX1,Cut,Fill,tipped,5,30,0,40,104,240,10,40,200,15",
      "2027-01-04 07:01:00,T2,EX2,Cut,Spoil,tipped,5,30,0,37,112,150,10,40,120,15",
    ]
    expect run_command("b t") == CommandResult { stdout: two_excavators_report }
  })
}

test "five matches beat a neighbor's four exact ones" with scenarios {
  with_tool(() => {
    write_logs(dig("EX1", "Cut", [45, 71, 97, 123]) + dig("EX2", "Cut", [40, 66, 92, 118, 144]), [
      """
        0 arrive Cut; 45 payload 6; 71 payload 12; 97 payload 18; 123 payload 24; 149 payload 30
        153 leave Cut; 393 arrive Fill; 403 tip_start; 443 tip_end; 448 leave Fill; 648 arrive Cut
        """,
    ])
    expect printed("b t --loads")[1..]
      == ["2027-01-04 07:00:00,T1,EX2,Cut,Fill,tipped,5,30,0,40,104,240,10,40,200,14"]
  })
}

test "with equally many matches, steady delays beat short ones" with scenarios {
  with_tool(() => {
    write_logs(dig("EX1", "Cut", [46, 70, 99]) + dig("EX2", "Cut", [40, 66, 92]), [
      """
        0 arrive Cut; 46 payload 6; 73 payload 12; 98 payload 18
        102 leave Cut; 342 arrive Fill; 352 tip_start; 392 tip_end; 397 leave Fill; 597 arrive Cut
        """,
    ])
    expect printed("b t --loads")[1..]
      == ["2027-01-04 07:00:00,T1,EX2,Cut,Fill,tipped,3,18,0,40,52,240,10,40,200,15"]
  })
}

test "a truck that loses a tie gets the other excavator's bucket, if it's as good" with scenarios {
  with_tool(() => {
    write_logs(dig("EX1", "Cut", [100, 640, 666]) + dig("EX2", "Cut", [96, 636]), [
      """
        0 arrive Cut; 101 payload 30; 110 leave Cut
        350 arrive Fill; 360 tip_start; 400 tip_end; 410 leave Fill
        """,
      """
        10 arrive Cut; 102 payload 30; 120 leave Cut
        420 arrive Fill; 430 tip_start; 470 tip_end; 480 leave Fill
        """,
      """
        600 arrive Cut; 641 payload 15; 667 payload 30; 675 leave Cut
        915 arrive Fill; 925 tip_start; 965 tip_end; 975 leave Fill
        """,
      """
        610 arrive Cut; 643 payload 15; 669 payload 30; 680 leave Cut
        990 arrive Fill; 1000 tip_start; 1040 tip_end; 1050 leave Fill
        """,
    ])
    expect printed("b t --loads")[1..] == [
      "2027-01-04 07:00:00,T1,EX1,Cut,Fill,tipped,1,30,,,,240,10,40,,10",
      "2027-01-04 07:00:10,T2,EX2,Cut,Fill,tipped,1,30,,,,300,10,40,,24",
      "2027-01-04 07:10:00,T3,EX1,Cut,Fill,tipped,2,30,,,26,240,10,40,,9",
    ]
  })
}

test "readings over half a swing late don't give a load to the neighbor" with scenarios {
  with_tool(() => {
    ours = dig("EX1", "Cut", [30, 60, 90, 1230, 1260, 1290])
    write_logs(ours + dig("EX2", "Cut", [40, 65, 95, 1244, 1274]), [
      """
        0 arrive Cut; 46 payload 10; 76 payload 20; 100 leave Cut; 106 payload 30
        300 arrive Fill; 330 tip_start; 370 tip_end; 420 leave Fill; 600 arrive Cut
        """,
      """
        1200 arrive Cut; 1246 payload 10; 1276 payload 20; 1300 leave Cut; 1306 payload 30
        1500 arrive Fill; 1530 tip_start; 1570 tip_end; 1620 leave Fill; 1800 arrive Cut
        """,
    ])
    expect printed("b t --loads --max-lag 17s")[1..] == [
      "2027-01-04 07:00:00,T1,EX1,Cut,Fill,tipped,3,30,0,30,60,200,30,40,180,60",
      "2027-01-04 07:20:00,T2,EX1,Cut,Fill,tipped,3,30,0,30,60,200,30,40,180,60",
    ]
  })
}
