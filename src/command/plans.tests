// The jobs that --plan prices.
import server/scenarios { write_file }
import ../main { truck_log, with_tool }
import ./helpers { priced, printed, with_mixed_fleet, write_plan }

test "a plan needs no types or distances" with scenarios {
  with_mixed_fleet(() => {
    write_plan([
      "Four trucks,Cut,Fill,EX1,,,10000,2,4",
      "Six trucks,Cut,Fill,EX1,,,10000,2,6",
      "Enough trucks,Cut,Fill,EX1,,,10000,2,",
      "Too many,Cut,Fill,EX1,,,3000,2.2,12",
    ])
    expect priced("--breaks lunch") == [
      "Four trucks,4,667,550.0,785.5,392.7,25.5,trucks,3,",
      "Six trucks,6,667,550.0,1178.2,589.1,17.0,trucks,3,",
      "Enough trucks,7,667,550.0,1200.0,600.0,16.7,excavator,3,",
      "Too many,12,220,550.0,1200.0,545.5,5.5,excavator,3,",
    ]
  })
}

test "a plan scales the haul and return of each type's route" with scenarios {
  with_mixed_fleet(() => {
    write_file("roads", "from,to,km\nCut,Fill,1.2\n")
    write_plan([
      "Same road,Cut,Fill,EX1,ADT30,1.2,1500,2.2,",
      "Twice as far,Cut,Fill,EX1,ADT30,2.4,45000,1.8,6",
      "Large trucks,Cut,Fill,EX1,ADT40,2.4,45000,1.8,6",
      "Long haul,Cut,Fill,EX1,ADT40,3,45000,1.8,",
      "Half as far,Cut,Fill,EX1,ADT30,0.6,1000.5,1.9,3",
      "Next door,Cut,Fill,EX1,ADT30,0.5,1000.5,1.9,4",
    ])
    expect priced("--breaks lunch --fleet fleet --distances roads --efficiency 80") == [
      "Same road,6,110,540.0,960.0,436.4,3.4,excavator,2,",
      "Twice as far,6,2700,950.0,545.7,303.2,148.4,trucks,2,",
      "Large trucks,6,2025,1150.0,601.0,333.9,134.8,trucks,1,",
      "Long haul,12,2025,1395.0,960.0,533.3,84.4,excavator,1,far from logged distance",
      "Half as far,3,64,335.0,773.7,407.2,2.5,trucks,2,",
      "Next door,4,64,300.8,960.0,505.3,2.0,excavator,2,far from logged distance",
    ]
  })
}

test "a job that can't be priced has the first note that applies" with scenarios {
  with_mixed_fleet(() => {
    write_plan([
      "Other excavator,Cut,Fill,EX2,ADT30,,1000,2,3",
      "No unlisted trucks,Cut,Fill,EX1,,,1000,2,3",
      "Never came back,Cut,Spoil,EX1,,2,1000,2,3",
      "Road not measured,Cut,Fill,EX1,ADT30,2,1000,2,3",
      "As logged,Cut,Fill,EX1,ADT30,,1000,2,3",
    ])
    expect priced("--breaks lunch --fleet fleet") == [
      "Other excavator,,,,,,,,,no such route",
      "No unlisted trucks,,,,,,,,,no such route",
      "Never came back,,,,,,,,,not timed",
      "Road not measured,,,,,,,,,no distance",
      "As logged,3,67,540.0,600.0,300.0,3.3,trucks,2,",
    ]
  })
}

test "a route to an unknown place can't be named or given a distance" with scenarios {
  with_tool(() => {
    write_file("t", truck_log.replace("2027-01-08 07:06:40,T1,arrive,Fill,", ""))
    write_file("roads", "from,to,km\nCut,an unknown place,1\n")
    lines = printed("b t --distances roads")
    expect lines.has("ROUTE Cut to an unknown place, loaded by EX1")
    expect not lines.any(line => line.contains("speed"))

    write_plan(["Lost,Cut,an unknown place,EX1,,,1000,2,"])
    expect priced("--distances roads") == ["Lost,,,,,,,,,no such route"]
  })
}

test "each row of a plan is printed, with a name that's safe to open" with scenarios {
  with_tool(() => {
    names = ["Twice", "Twice", `"North, top"`, "Cut-off 0+100", "A\u{1b}B"]
    write_plan(names.map(name => "{name},Cut,Fill,EX1,,,150,2,1"))
    expect priced("").map(row => row.trim_suffix(",1,10,720.0,150.0,75.0,2.0,trucks,1,"))
      == ["Twice", "Twice", `"North, top"`, "Cut-off 0+100", "A\u{fffd}B"]

    // The writer quotes the whole of a row that has anything like a formula in it.
    write_plan(["=1+1,Cut,Fill,EX1,,,150,2,1"])
    expect priced("") == [`"'=1+1","1","10","720.0","150.0","75.0","2.0","trucks","1",""`]

    write_plan([])
    expect priced("") == []
  })
}

test "a plan's largest figures are printed in full" with scenarios {
  with_tool(() => {
    write_file("roads", "from,to,km\nCut,Fill,0.001\n")
    write_plan(["Huge,Cut,Fill,EX1,,100000000,100000000,100000000,1"])
    expect priced("--distances roads --efficiency 1") == [
      "Huge,1,333333333333334,57000000000150.0,0.0,0.0,527777777779166666666666666.7,trucks,1,"
        + "far from logged distance",
    ]
  })
}
