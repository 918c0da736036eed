// Which excavator gets a load, where several work in one zone.
import server/scenarios { CommandResult, run_command }
import ../main { with_tool }
import ../samples { dig }
import ./helpers { printed, write_logs }
import ./trips { buckets_for, delivery, hauled, returned, shifted, tipped, weighed }

const two_excavators_report: Str = embed "../golden/two_excavators.txt"

test "two excavators in one zone each get their own load" with scenarios {
  with_tool(() => {
    write_logs(
      dig("EX1", "Cut", [40, 66, 92, 118, 144]) + dig("EX2", "Cut", [97, 125, 153, 181, 209]),
      [
        """
          0 arrive Cut; {weighed(46, "6 12 18 24 30")}; 154 leave Cut
          {delivery(394, driving_out: 5)}; 649 arrive Cut
          """,
        """
          60 arrive Cut; {weighed(103, "6 12 18 24 30", swing: 28)}; 219 leave Cut
          {delivery(369, "Spoil", driving_out: 5)}; 544 arrive Cut
          """,
      ],
    )
    expect printed("b t --loads")[1..] == [
      "2027-01-04 07:00:00,T1,EX1,Cut,Fill,tipped,5,30,0,40,104,240,10,40,200,15",
      "2027-01-04 07:01:00,T2,EX2,Cut,Spoil,tipped,5,30,0,37,112,150,10,40,120,15",
    ]
    expect run_command("b t") == CommandResult { stdout: two_excavators_report }
  })
}

test "five matches beat a neighbor's four exact ones" with scenarios {
  with_tool(() => {
    write_logs(dig("EX1", "Cut", [45, 71, 97, 123]) + dig("EX2", "Cut", [40, 66, 92, 118, 144]), [
      """
        0 arrive Cut; {weighed(45, "6 12 18 24 30")}; 153 leave Cut
        {delivery(393, driving_out: 5)}; 648 arrive Cut
        """,
    ])
    expect printed("b t --loads")[1..]
      == ["2027-01-04 07:00:00,T1,EX2,Cut,Fill,tipped,5,30,0,40,104,240,10,40,200,14"]
  })
}

test "with equally many matches, steady delays beat short ones" with scenarios {
  with_tool(() => {
    write_logs(dig("EX1", "Cut", [46, 70, 99]) + dig("EX2", "Cut", [40, 66, 92]), [
      """
        0 arrive Cut; 46 payload 6; 73 payload 12; 98 payload 18; 102 leave Cut
        {delivery(342, driving_out: 5)}; 597 arrive Cut
        """,
    ])
    expect printed("b t --loads")[1..]
      == ["2027-01-04 07:00:00,T1,EX2,Cut,Fill,tipped,3,18,0,40,52,240,10,40,200,15"]
  })
}

test "the closest match breaks a tie, though the better pairing leaves it out" with scenarios {
  with_tool(() => {
    write_logs(dig("EX1", "Cut", [31, 47]) + dig("EX2", "Cut", [30, 46]), [
      "0 arrive Cut; 39 payload 15; 55 payload 30; {hauled}; {tipped}; {returned}",
    ])
    expect printed("b t --loads")[1..]
      == ["2027-01-04 07:00:00,T1,EX2,Cut,Fill,tipped,2,30,0,30,16,200,30,40,180,104"]
  })
}

test "a truck that loses a tie gets the other excavator's bucket, if it's as good" with scenarios {
  with_tool(() => {
    write_logs(dig("EX1", "Cut", [100, 640, 666]) + dig("EX2", "Cut", [96, 636]), [
      "0 arrive Cut; 101 payload 30; 110 leave Cut; {delivery(350)}",
      "10 arrive Cut; 102 payload 30; 120 leave Cut; {delivery(420)}",
      "600 arrive Cut; 641 payload 15; 667 payload 30; 675 leave Cut; {delivery(915)}",
      "610 arrive Cut; 643 payload 15; 669 payload 30; 680 leave Cut; {delivery(990)}",
    ])
    expect printed("b t --loads")[1..] == [
      "2027-01-04 07:00:00,T1,EX1,Cut,Fill,tipped,1,30,,,,240,10,40,,10",
      "2027-01-04 07:00:10,T2,EX2,Cut,Fill,tipped,1,30,,,,300,10,40,,24",
      "2027-01-04 07:10:00,T3,EX1,Cut,Fill,tipped,2,30,,,26,240,10,40,,9",
    ]
  })
}

test "readings over half a swing late don't give a load to the neighbor" with scenarios {
  with_tool(() => {
    trip = "0 arrive Cut; {weighed(46, "10 20 30", swing: 30)}; {hauled}; {tipped}; {returned}"
    neighbor = dig("EX2", "Cut", [40, 65, 95, 1244, 1274])
    write_logs(buckets_for([0, 1200]) + neighbor, [trip, shifted(1200, trip)])
    expect printed("b t --loads --max-lag 17s")[1..] == [
      "2027-01-04 07:00:00,T1,EX1,Cut,Fill,tipped,3,30,0,30,60,200,30,40,180,60",
      "2027-01-04 07:20:00,T2,EX1,Cut,Fill,tipped,3,30,0,30,60,200,30,40,180,60",
    ]
  })
}
