// Where a load is tipped, and how a tip with one time is timed.
import server/scenarios { CommandResult, run_command, write_file }
import ../main { with_tool }
import ../samples { dig }
import ./helpers { priced, printed, write_logs, write_plan }
import ./trips { first_haul, reached_fill }

test "the first of a tip's rows to name a zone says where the load went" with scenarios {
  with_tool(() => {
    write_logs(dig("EX1", "Cut", [30, 60, 90, 1230, 1260, 1290]), [
      "{reached_fill}; 330 tip_start Fill; 370 tip_end Spoil; 420 leave Fill; 600 arrive Cut",
      """
        1200 arrive Cut; 1232 payload 10; 1262 payload 20; 1292 payload 30; 1300 leave Cut
        1500 arrive Fill; 1530 tip_start Spoil; 1570 tip_end Fill; 1620 leave Fill; 1800 arrive Cut
        """,
    ])
    expect printed("b t --loads")[1..] == [
      "2027-01-04 07:00:00,T1,EX1,Cut,Fill,tipped,3,30,0,30,60,200,30,40,180,60",
      "2027-01-04 07:20:00,T2,EX1,Cut,Spoil,tipped,3,30,0,30,60,,,,,",
    ]
  })
}

test "a tip with one time runs until the truck leaves, even on its last trip" with scenarios {
  with_tool(() => {
    write_logs(dig("EX1", "Cut", [40, 70, 100, 675, 705, 735]), [
      """
        {first_haul}; 380 tip_start; 380 tip_end; 435 leave Fill
        635 arrive Cut; 677 payload 10; 707 payload 20; 737 payload 30; 745 leave Cut
        995 arrive Fill; 1015 tip_end; 1015 tip_start; 1050 payload 0; 1080 leave Fill
        """,
    ])
    expect printed("b t --loads")[1..] == [
      "2027-01-04 07:00:00,T1,EX1,Cut,Fill,tipped,3,30,0,40,60,240,30,55,200,10",
      "2027-01-04 07:10:35,T1,EX1,Cut,Fill,tipped,3,30,0,40,60,250,20,65,,10",
    ]

    write_file("lunch", "start,end\n2027-01-04 07:06:30Z,2027-01-04 07:07:00Z\n")
    expect printed("b t --loads --breaks lunch")[1].ends_with(",240,30,,200,10")
  })
}

const one_time_tips_report: Str = embed "../golden/one_time_tips.txt"

test "tips with one time count in a route's cycle and rates, and in a plan" with scenarios {
  with_tool(() => {
    write_logs(dig("EX1", "Cut", [40, 70, 100, 670, 700, 730, 1310, 1340, 1370]), [
      """
        {first_haul}; 380 tip_start; 380 tip_end; 430 leave Fill
        630 arrive Cut; 672 payload 10; 702 payload 20; 732 payload 30; 740 leave Cut
        980 arrive Fill; 1010 tip_start; 1010 tip_end; 1070 leave Fill
        1270 arrive Cut; 1312 payload 10; 1342 payload 20; 1372 payload 30; 1380 leave Cut
        1620 arrive Fill; 1650 tip_start; 1650 tip_end; 1730 leave Fill; 1930 arrive Cut
        """,
    ])
    write_file("roads", "from,to,km\nCut,Fill,1.2\n")
    expect run_command("b t --distances roads") == CommandResult { stdout: one_time_tips_report }

    write_plan([
      "Same road,Cut,Fill,EX1,,,9000,2,3",
      "Same road,Cut,Fill,EX1,,,9000,2,3",
      "Enough trucks,Cut,Fill,EX1,,,9000,2,",
      "Half as far,Cut,Fill,EX1,,0.6,9000,2,2",
    ])
    expect priced("--distances roads") == [
      "Same road,3,600,600.0,540.0,270.0,33.3,trucks,3,",
      "Same road,3,600,600.0,540.0,270.0,33.3,trucks,3,",
      "Enough trucks,6,600,600.0,1080.0,540.0,16.7,excavator,3,",
      "Half as far,2,600,380.0,568.4,284.2,31.7,trucks,3,",
    ]
  })
}

test "a tip doesn't run on if it has two times, or there's no leave row" with scenarios {
  with_tool(() => {
    write_logs(dig("EX1", "Cut", [40, 70, 100, 190, 220, 250, 340, 370, 400]), [
      "{first_haul}; 380 tip_start; 425 tip_end; 440 leave Fill; 640 arrive Cut",
      """
        150 arrive Cut; 192 payload 10; 222 payload 20; 252 payload 30; 260 leave Cut
        500 arrive Fill; 530 tip_start; 530 tip_end; 590 leave Fill; 790 arrive Cut
        """,
      """
        300 arrive Cut; 342 payload 10; 372 payload 20; 402 payload 30
        650 arrive Fill; 680 tip_start; 680 tip_end; 940 arrive Cut
        """,
    ])
    expect printed("b t --loads")[1..] == [
      "2027-01-04 07:00:00,T1,EX1,Cut,Fill,tipped,3,30,0,40,60,240,30,45,200,25",
      "2027-01-04 07:02:30,T2,EX1,Cut,Fill,tipped,3,30,0,40,60,240,30,60,200,10",
      "2027-01-04 07:05:00,T3,EX1,Cut,Fill,tipped,3,30,0,40,60,250,30,0,260,0",
    ]
  })
}

test "a tip with one time runs past a second tip, and a brief exit" with scenarios {
  with_tool(() => {
    write_logs(dig("EX1", "Cut", [40, 70, 100, 695, 725, 755]), [
      """
        {first_haul}; 380 tip_start; 380 tip_end; 415 tip_start; 415 tip_end; 455 leave Fill
        655 arrive Cut; 697 payload 10; 727 payload 20; 757 payload 30; 765 leave Cut
        1005 arrive Fill; 1035 tip_start; 1035 tip_end; 1055 leave Fill; 1075 arrive Fill
        1105 leave Fill; 1305 arrive Cut
        """,
    ])
    expect printed("b t --loads")[1..] == [
      "2027-01-04 07:00:00,T1,EX1,Cut,Fill,tipped,3,30,0,40,60,240,30,75,200,10",
      "2027-01-04 07:10:55,T1,EX1,Cut,Fill,tipped,3,30,0,40,60,240,30,70,200,10",
    ]
    expect printed("b t").has("Tips with no load (not hauling) 1")
  })
}

test "a tip with one time ends at an overlapping zone, and isn't timed overnight" with scenarios {
  with_tool(() => {
    write_logs(dig("EX1", "Cut", [40, 70, 100, 680, 710, 740]), [
      """
        {first_haul}; 380 tip_start; 380 tip_end; 430 arrive Ramp; 440 leave Fill; 460 leave Ramp
        640 arrive Cut; 682 payload 10; 712 payload 20; 742 payload 30; 750 leave Cut
        990 arrive Fill; 1020 tip_start; 1020 tip_end; 86400 leave Fill
        """,
    ])
    expect printed("b t --loads")[1..] == [
      "2027-01-04 07:00:00,T1,EX1,Cut,Fill,tipped,3,30,0,40,60,240,30,50,180,40",
      "2027-01-04 07:10:40,T1,EX1,Cut,Fill,tipped,3,30,0,40,60,240,30,,,10",
    ]
  })
}

test "a tip with one time isn't timed if its leave row is too late to count" with scenarios {
  with_tool(() => {
    write_logs(dig("EX1", "Cut", [30, 60, 90, 1230, 1260, 1290, 2430, 2460, 2490]), [
      """
        {reached_fill}; 330 tip_start; 330 tip_end
        380 arrive Wash; 400 leave Wash; 420 leave Fill; 600 arrive Cut
        """,
      """
        1200 arrive Cut; 1232 payload 10; 1262 payload 20; 1292 payload 30; 1300 leave Cut
        1500 arrive Fill; 1530 tip_start; 1530 tip_end; 1800 arrive Cut
        """,
      """
        2400 arrive Cut; 2432 payload 10; 2462 payload 20; 2492 payload 30; 2500 leave Cut
        2700 arrive Fill; 2730 tip_start; 2730 tip_end
        2780 arrive Wash; 2820 leave Fill; 2821 leave Wash; 3000 arrive Cut
        """,
    ])
    expect printed("b t --loads")[1..] == [
      "2027-01-04 07:00:00,T1,EX1,Cut,Fill,tipped,3,30,0,30,60,200,30,,,",
      "2027-01-04 07:20:00,T2,EX1,Cut,Fill,tipped,3,30,0,30,60,200,30,0,270,10",
      "2027-01-04 07:40:00,T3,EX1,Cut,Fill,tipped,3,30,0,30,60,200,30,50,179,51",
    ]
  })
}

test "nor is it if the truck is loaded again in that stay" with scenarios {
  with_tool(() => {
    write_logs(dig("EX1", "Cut", [30, 60, 90]) + dig("EX2", "Fill", [420, 450, 480]), [
      """
        {reached_fill}; 330 tip_start; 330 tip_end
        422 payload 10; 452 payload 20; 482 payload 30; 490 leave Fill
        660 arrive Stock; 680 tip_start; 680 tip_end; 735 leave Stock
        """,
    ])
    expect printed("b t --loads")[1..] == [
      "2027-01-04 07:00:00,T1,EX1,Cut,Fill,tipped,3,30,0,30,60,200,30,,,10",
      "2027-01-04 07:05:30,T1,EX2,Fill,Stock,tipped,3,30,0,90,60,170,20,55,,10",
    ]
  })
}

const shaken_out = """
  {reached_fill}; 330 tip_start; 330 tip_end; 335 payload 30; 360 payload 0
  380 tip_start; 380 tip_end; 420 leave Fill; 600 arrive Cut
  """

test "soil that's still aboard after a tip with one time isn't a second load" with scenarios {
  with_tool(() => {
    write_logs(
      dig("EX1", "Cut", [30, 60, 90, 1230, 1260, 1290]) + dig("EX2", "Fill", [333, 1533]),
      [
        shaken_out,
        """
          1200 arrive Cut; 1232 payload 10; 1262 payload 20; 1292 payload 30; 1300 leave Cut
          1500 arrive Fill; 1530 tip_start; 1530 tip_end; 1535 payload 30; 1560 payload 0
          1620 leave Fill; 1800 arrive Cut
          """,
      ],
    )
    expect printed("b t --loads")[1..] == [
      "2027-01-04 07:00:00,T1,EX1,Cut,Fill,tipped,3,30,0,30,60,200,30,90,180,10",
      "2027-01-04 07:20:00,T2,EX1,Cut,Fill,tipped,3,30,0,30,60,200,30,90,180,10",
    ]
  })
}

const shaken_out_report: Str = embed "../golden/shaken_out.txt"

test "shaking the body out doesn't deliver that soil again" with scenarios {
  with_tool(() => {
    write_logs(dig("EX1", "Cut", [30, 60, 90]) + dig("EX2", "Fill", [333]), [shaken_out])
    expect run_command("b t") == CommandResult { stdout: shaken_out_report }
  })
}
