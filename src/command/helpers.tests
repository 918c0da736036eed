// Writes the files that the command is given, and reads what it prints.
import time
import server/scenarios { run_command, write_file }
import ../logs { Bucket }
import ../main { with_tool }
import ../samples { at }

// Returns what the command prints, with the tables' padding removed.
pub fn printed(arguments: Str) -> List<Text> {
  outcome = run_command(arguments)
  expect outcome.exit_code == 0 and outcome.stderr == ""
  outcome.stdout.lines().map(line => line.words().list().join(" "))
}

// Replaces the files b and t with logs in the short form of samples.tests, whose times are now
// seconds after 07:00.
pub fn write_logs(buckets: [Bucket], scripts: [Str]) {
  start = time.parse("2027-01-04T07:00:00Z") else panic("it's a time")
  var bucket_rows = "time,excavator,zone\n", truck_rows = "time,truck,event,zone,tonnes\n"
  for bucket in buckets {
    stamp = time.format(start + (bucket.time - at(0)))
    bucket_rows += "{stamp},{bucket.excavator},{bucket.zone}\n"
  }

  for row in samples.trucks(scripts) {
    cells = match row.event {
      :arrive(zone) => "arrive,{zone},"
      :leave(zone) => "leave,{zone},"
      :payload(reading) => "payload,,{logs.tonnes(reading)}"
      :tip_start(zone) => "tip_start,{zone else ""},"
      :tip_end(zone) => "tip_end,{zone else ""},"
    }

    truck_rows += "{time.format(start + (row.time - at(0)))},{row.truck},{cells}\n"
  }

  write_file("b", bucket_rows)
  write_file("t", truck_rows)
}

pub fn write_plan(jobs: [Text]) {
  write_file("plan", "job,from,to,excavator,type,km,m3,density,trucks\n{jobs.join("\n")}")
}

// Returns the rows that are printed for the plan.
pub fn priced(options: Str) -> List<Text> {
  var rows = printed("b t --plan plan {options}")
  expect rows.remove(0) == "job,trucks,loads,cycle_s,t_per_h,m3_per_h,hours,scarce,loads_timed,note"
  rows
}

const mixed_buckets: Str = embed "../golden/mixed_fleet/buckets.csv"
pub const mixed_trucks: Str = embed "../golden/mixed_fleet/trucks.csv"
const mixed_breaks: Str = embed "../golden/mixed_fleet/breaks.csv"

// A1, A2 and C1 carry 30 t, and B1 carries 40 t. C1 tips at Spoil, and never comes back.
pub fn with_mixed_fleet(scene: fn()) {
  with_tool(() => {
    write_file("b", mixed_buckets)
    write_file("t", mixed_trucks)
    write_file("lunch", mixed_breaks)
    write_file("fleet", "truck,type\nA1,ADT30\nA2,ADT30\nB1,ADT40\nZ9,ADT40\n")
    scene()
  })
}
