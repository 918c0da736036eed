// Where a load is tipped, and how a tip with one time is timed.
import server/scenarios { CommandResult, run_command, write_file }
import ../main { with_tool }
import ../samples { dig }
import ./helpers { priced, printed, write_logs, write_plan }
import ./trips { buckets_for, filled, hauled, returned, shifted, weighed }

// The ordinary round trip, as far as a tip with one time.
const raised = "{filled}; {hauled}; 330 tip_start; 330 tip_end"

// After that, the scale shows the soil coming out, and the driver raises the body again.
const emptied_slowly = "{raised}; 335 payload 30; 360 payload 0; {returned}"
const shaken_out = "{emptied_slowly}; 380 tip_start; 380 tip_end"

// A longer trip, up to its last reading, its arrival and its tip with one time.
const long_buckets: List<Int> = [40, 70, 100]
const long_loading = "0 arrive Cut; {weighed(42, "10 20 30", swing: 30)}"
const long_haul = "{long_loading}; 110 leave Cut; 350 arrive Fill"
const long_raised = "{long_haul}; 380 tip_start; 380 tip_end"

test "the first of a tip's rows to name a zone says where the load went" with scenarios {
  with_tool(() => {
    write_logs(buckets_for([0, 1200]), [
      "{filled}; {hauled}; 330 tip_start Fill; 370 tip_end Spoil; {returned}",
      shifted(1200, "{filled}; {hauled}; 330 tip_start Spoil; 370 tip_end Fill; {returned}"),
    ])
    expect printed("b t --loads")[1..] == [
      "2027-01-04 07:00:00,T1,EX1,Cut,Fill,tipped,3,30,0,30,60,200,30,40,180,60",
      "2027-01-04 07:20:00,T2,EX1,Cut,Spoil,tipped,3,30,0,30,60,,,,,",
    ]
  })
}

test "a tip with one time runs until the truck leaves, even on its last trip" with scenarios {
  with_tool(() => {
    write_logs(buckets_for([0, 635], long_buckets), [
      """
        {long_raised}; 435 leave Fill
        {shifted(635, long_loading)}; 745 leave Cut
        995 arrive Fill; 1015 tip_end; 1015 tip_start; 1050 payload 0; 1080 leave Fill
        """,
    ])
    expect printed("b t --loads")[1..] == [
      "2027-01-04 07:00:00,T1,EX1,Cut,Fill,tipped,3,30,0,40,60,240,30,55,200,10",
      "2027-01-04 07:10:35,T1,EX1,Cut,Fill,tipped,3,30,0,40,60,250,20,65,,10",
    ]

    write_file("lunch", "start,end\n2027-01-04 07:06:30Z,2027-01-04 07:07:00Z\n")
    expect printed("b t --loads --breaks lunch")[1].ends_with(",240,30,,200,10")
  })
}

const one_time_tips_report: Str = embed "../golden/one_time_tips.txt"

test "tips with one time count in a route's cycle and rates, and in a plan" with scenarios {
  with_tool(() => {
    write_logs(buckets_for([0, 630, 1270], long_buckets), [
      """
        {long_raised}; 430 leave Fill
        {shifted(630, "{long_raised}; 440 leave Fill")}
        {shifted(1270, "{long_raised}; 460 leave Fill; 660 arrive Cut")}
        """,
    ])
    write_file("roads", "from,to,km\nCut,Fill,1.2\n")
    expect run_command("b t --distances roads") == CommandResult { stdout: one_time_tips_report }

    write_plan([
      "Same road,Cut,Fill,EX1,,,9000,2,3",
      "Same road,Cut,Fill,EX1,,,9000,2,3",
      "Enough trucks,Cut,Fill,EX1,,,9000,2,",
      "Half as far,Cut,Fill,EX1,,0.6,9000,2,2",
    ])
    expect priced("--distances roads") == [
      "Same road,3,600,600.0,540.0,270.0,33.3,trucks,3,",
      "Same road,3,600,600.0,540.0,270.0,33.3,trucks,3,",
      "Enough trucks,6,600,600.0,1080.0,540.0,16.7,excavator,3,",
      "Half as far,2,600,380.0,568.4,284.2,31.7,trucks,3,",
    ]
  })
}

test "a tip doesn't run on if it has two times, or there's no leave row" with scenarios {
  with_tool(() => {
    write_logs(buckets_for([0, 150, 300], long_buckets), [
      "{long_haul}; 380 tip_start; 425 tip_end; 440 leave Fill; 640 arrive Cut",
      shifted(150, "{long_raised}; 440 leave Fill; 640 arrive Cut"),
      shifted(300, "{long_loading}; 350 arrive Fill; 380 tip_start; 380 tip_end; 640 arrive Cut"),
    ])
    expect printed("b t --loads")[1..] == [
      "2027-01-04 07:00:00,T1,EX1,Cut,Fill,tipped,3,30,0,40,60,240,30,45,200,25",
      "2027-01-04 07:02:30,T2,EX1,Cut,Fill,tipped,3,30,0,40,60,240,30,60,200,10",
      "2027-01-04 07:05:00,T3,EX1,Cut,Fill,tipped,3,30,0,40,60,250,30,0,260,0",
    ]
  })
}

test "a tip with one time runs past a second tip, and a brief exit" with scenarios {
  with_tool(() => {
    second_tip = "{long_raised}; 415 tip_start; 415 tip_end; 455 leave Fill"
    brief_exit = "{long_raised}; 400 leave Fill; 420 arrive Fill; 450 leave Fill; 650 arrive Cut"
    write_logs(buckets_for([0, 655], long_buckets), ["{second_tip}; {shifted(655, brief_exit)}"])
    expect printed("b t --loads")[1..] == [
      "2027-01-04 07:00:00,T1,EX1,Cut,Fill,tipped,3,30,0,40,60,240,30,75,200,10",
      "2027-01-04 07:10:55,T1,EX1,Cut,Fill,tipped,3,30,0,40,60,240,30,70,200,10",
    ]
    expect printed("b t").has("Tips with no load (not hauling) 1")
  })
}

test "a tip with one time ends at an overlapping zone, and isn't timed overnight" with scenarios {
  with_tool(() => {
    overlap = "{long_raised}; 430 arrive Ramp; 440 leave Fill; 460 leave Ramp"
    overnight = "{shifted(640, long_raised)}; 86400 leave Fill"
    write_logs(buckets_for([0, 640], long_buckets), ["{overlap}; {overnight}"])
    expect printed("b t --loads")[1..] == [
      "2027-01-04 07:00:00,T1,EX1,Cut,Fill,tipped,3,30,0,40,60,240,30,50,180,40",
      "2027-01-04 07:10:40,T1,EX1,Cut,Fill,tipped,3,30,0,40,60,240,30,,,10",
    ]
  })
}

test "a tip with one time isn't timed if its leave row is too late to count" with scenarios {
  with_tool(() => {
    write_logs(buckets_for([0, 1200, 2400]), [
      "{raised}; 380 arrive Wash; 400 leave Wash; {returned}",
      shifted(1200, "{raised}; 600 arrive Cut"),
      shifted(2400, "{raised}; 380 arrive Wash; 421 leave Wash; {returned}"),
    ])
    expect printed("b t --loads")[1..] == [
      "2027-01-04 07:00:00,T1,EX1,Cut,Fill,tipped,3,30,0,30,60,200,30,,,",
      "2027-01-04 07:20:00,T2,EX1,Cut,Fill,tipped,3,30,0,30,60,200,30,0,270,10",
      "2027-01-04 07:40:00,T3,EX1,Cut,Fill,tipped,3,30,0,30,60,200,30,50,179,51",
    ]
  })
}

test "a tip with one time isn't timed if the truck is loaded again there" with scenarios {
  with_tool(() => {
    write_logs(buckets_for([0]) + dig("EX2", "Fill", [420, 450, 480]), [
      """
        {raised}; {weighed(422, "10 20 30", swing: 30)}; 490 leave Fill
        660 arrive Stock; 680 tip_start; 680 tip_end; 735 leave Stock
        """,
    ])
    expect printed("b t --loads")[1..] == [
      "2027-01-04 07:00:00,T1,EX1,Cut,Fill,tipped,3,30,0,30,60,200,30,,,10",
      "2027-01-04 07:05:30,T1,EX2,Fill,Stock,tipped,3,30,0,90,60,170,20,55,,10",
    ]
  })
}

test "a truck that's loaded just after a tip with one time keeps its tonnes" with scenarios {
  with_tool(() => {
    write_logs(buckets_for([0]) + dig("EX2", "Fill", [388, 418, 448]), [
      """
        {raised}; {weighed(390, "10 20 30", swing: 30)}; 460 leave Fill
        660 arrive Stock; 680 tip_start; 720 tip_end; 730 leave Stock
        """,
    ])
    expect printed("b t --loads")[1..] == [
      "2027-01-04 07:00:00,T1,EX1,Cut,Fill,tipped,3,30,0,30,60,200,30,,,10",
      "2027-01-04 07:05:30,T1,EX2,Fill,Stock,tipped,2,30,,,,200,20,40,,12",
    ]
  })
}

test "a refill with no buckets spoils a tip with one time, but slow soil doesn't" with scenarios {
  with_tool(() => {
    write_logs(buckets_for([0, 1200]), [
      "{raised}; 422 payload 15; 452 payload 30; 460 leave Fill",
      shifted(1200, "{raised}; 335 payload 30; 350 payload 12; 380 payload 0; {returned}"),
    ])
    expect printed("b t --loads")[1..] == [
      "2027-01-04 07:00:00,T1,EX1,Cut,Fill,tipped,3,30,0,30,60,200,30,,,10",
      "2027-01-04 07:20:00,T2,EX1,Cut,Fill,tipped,3,30,0,30,60,200,30,90,180,10",
    ]
  })
}

test "soil that's still aboard after a tip with one time isn't a second load" with scenarios {
  with_tool(() => {
    buckets = buckets_for([0, 1200]) + dig("EX2", "Fill", [333, 1533])
    write_logs(buckets, [shaken_out, shifted(1200, emptied_slowly)])
    expect printed("b t --loads")[1..] == [
      "2027-01-04 07:00:00,T1,EX1,Cut,Fill,tipped,3,30,0,30,60,200,30,90,180,10",
      "2027-01-04 07:20:00,T2,EX1,Cut,Fill,tipped,3,30,0,30,60,200,30,90,180,10",
    ]
  })
}

const shaken_out_report: Str = embed "../golden/shaken_out.txt"

test "shaking the body out doesn't deliver that soil again" with scenarios {
  with_tool(() => {
    write_logs(buckets_for([0]) + dig("EX2", "Fill", [333]), [shaken_out])
    expect run_command("b t") == CommandResult { stdout: shaken_out_report }
  })
}
