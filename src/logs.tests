fn buckets_in(text: Str) -> List<Bucket> {
  var clock = SiteClock()
  read_buckets(text, edit clock)
}

fn trucks_in(rows: Str) -> TruckLog {
  var clock = SiteClock()
  read_trucks("time,truck,event,zone,tonnes\n{rows}", edit clock)
}

test "buckets are sorted, and repeats, blank rows and other columns are dropped" {
  text = """
    \u{feff}Zone, Excavator ,operator,TIME
    Cut,EX2,Ann,1970-01-01 00:00:01
    Cut,EX1,Bo,1970-01-01 00:00:09
    ,,,
    Cut, EX1 ,Bo,1970-01-01 00:00:05
    Cut,EX1,Bo,1970-01-01 00:00:09
    """
  expect buckets_in(text).map(bucket => "{bucket.excavator} {bucket.time.seconds()}")
    == ["EX1 5", "EX1 9", "EX2 1"]
}

test "a truck's rows are sorted by time, and ties keep their order" {
  rows = """
    1970-01-01 00:00:09,T1,tip_end,Fill,
    1970-01-01 00:00:09,T1,leave,Fill,
    1970-01-01 00:00:05,T1,Arrive,Fill,
    1970-01-01 00:00:05,T1,tip_start,,
    1970-01-01 00:00:05,T1,Arrive,Fill,
    1970-01-01 00:00:01,T1,payload,,29.9996
    """
  expect trucks_in(rows).rows.map(row => row.event)
    == [:payload(30_000), :arrive("Fill"), :tip_start(none), :tip_end("Fill"), :leave("Fill")]
}

test "a bad row is refused, with its line and column" {
  (row, column) = each(
    ("noon,T1,arrive,Cut,", "time"),
    ("2027-01-08 07:00:00,,arrive,Cut,", "truck"),
    ("2027-01-08 07:00:00,T1,park,Cut,", "event"),
    ("2027-01-08 07:00:00,T1,arrive,,", "zone"),
    ("2027-01-08 07:00:00,T1,payload,,", "tonnes"),
    ("2027-01-08 07:00:00,T1,payload,,NaN", "tonnes"),
    ("2027-01-08 07:00:00,T1,payload,,inf", "tonnes"),
    ("2027-01-08 07:00:00,T1,payload,,-1e300", "tonnes"),
    ("2027-01-08 07:00:00,T1,payload,,-1000000.001", "tonnes"),
    ("2027-01-08 07:00:00,T1,payload,,4294967295t", "tonnes"),
    ("noon,T1,payload,,4294967295", "time"),
    ("2027-01-08 07:00:00,,payload,,4294967295", "truck"),
  )
  _ = trucks_in(row) catch e {
    expect e.line == 2 and e.message.starts_with("{column}: ")
    return
  }

  panic("the row was accepted")
}

test "a payload over a million is counted, and isn't a row" {
  tonnes = each("1000000.001", "4294967295", "+1e300", "1e400", "9".repeat(400))
  expect trucks_in("2027-01-08 07:00:00,T1,payload,,{tonnes}")
    == TruckLog { rows: [], off_scale: 1 }
}

test "a payload of up to a million is a row" {
  log = trucks_in("2027-01-08 07:00:00,T1,payload,,{each("1000000", "-1000000", "1e-400")}")
  expect log.rows.size == 1 and log.off_scale == 0
}

test "a payload over a million that's repeated counts once" {
  rows = """
    1970-01-01 00:00:01,T1,payload,,4294967295
    1970-01-01 00:00:01,T1,payload,,4294967295.0
    1970-01-01 00:00:01,T1,payload,,4294967294
    1970-01-01 00:00:01,T2,payload,,4294967295
    1970-01-01 00:00:02,T1,payload,,4294967295
    """
  expect trucks_in(rows).off_scale == 4
}

test "a break has to end after it starts" {
  var clock = SiteClock()
  start = "start,end\n2027-01-08 12:00:00"
  expect read_breaks("{start},2027-01-08 12:30:00", edit clock).map(span => span.length()) == [30m]
  expect read_breaks("{start},2027-01-08 12:00:00", edit clock) fails BadLog { line: 2, .. }
}

expect buckets_in("") fails BadLog { line: 1, message: "there's no column named time" }
expect buckets_in("time,excavator,zone\n\na,b") fails BadLog { line: 3, .. }
expect parse_tonnes("-0.2") == -200

test "a truck may be listed twice, but with only one type" {
  listed = " Type ,truck,owner\nADT30,T1,Ann\n,,\n ADT30 ,T1,Bo\nADT40,t1,Bo\n"
  expect read_types(listed) == Map.of_pairs([("T1", "ADT30"), ("t1", "ADT40")])
  expect read_types(listed + each("adt30,T1,", ",T2,", "ADT30,,")) fails BadLog { line: 6, .. }
}

test "a road may be listed twice, but with only one distance" {
  listed = "from,to,km\nCut,Fill,1.2\nCut,Fill,1.2000\nFill,Cut,0.001\nCut,Tip,100000000\n"
  expect read_distances(listed).values() == [1200, 1, 100_000_000_000]
  expect read_distances(listed + each("Cut,Fill,1.201", ",Fill,1", "Cut,,1")) fails BadLog {
    line: 6,
    ..,
  }
}

test "a distance is from 0.001 to 100 million, with three decimals at most" {
  km = each("", "0", "-1", "0.0009", "1.2345", "100000000.001", "1e30", "NaN", "1km")
  expect read_distances("from,to,km\nCut,Fill,{km}") fails BadLog { line: 2, .. }
}

const plan_titles = "job,from,to,excavator,type,km,m3,density,trucks"

test "only a job's type, km and trucks may be blank" {
  var cells = ["Job", "Cut", "Fill", "EX1", "ADT30", "1.2", "1000", "2", "4"]
  blank = each(0..9)
  cells[blank] = " "
  text = "{plan_titles}\n{cells.join(",")}"
  if blank is 4 | 5 | 8 {
    job = read_jobs(text)[0]
    expect (job.truck_type is none, job.km is none, job.trucks is none)
      == (blank == 4, blank == 5, blank == 8)
  } else {
    expect read_jobs(text) fails BadLog { line: 2, .. }
  }
}

test "a job's numbers have the bounds of a distance, and its trucks are whole" {
  start = "{plan_titles}\nJob,Cut,Fill,EX1,,"
  expect read_jobs(start + "1,1,1,4.0")[0].trucks == 4
  expect read_jobs(start + "1,1,1,100000000")[0].trucks == 100_000_000

  bad = each("0", "-1", "1.0001", "100000001", "many")
  numbers = each("{bad},1,1,1", "1,{bad},1,1", "1,1,{bad},1", "1,1,1,{bad}", "1,1,1,2.5")
  expect read_jobs(start + numbers) fails BadLog { line: 2, .. }
}
