// haulcycles BUCKETS TRUCKS
//
// Reads the files and prints the result. No other module uses a port.
import cli
import io
import system
import ./fleet
import ./loads
import ./logs
import ./site_clock { SiteClock }

// Rebuilds digging and hauling cycles from excavator and truck logs.
data Options {
  buckets: cli.File,  // the excavators' log, as CSV: time,excavator,zone
  trucks: cli.File,   // the trucks' log, as CSV: time,truck,event,zone,tonnes
}

Options is cli.Cli { buckets as "BUCKETS", trucks as "TRUCKS" }

type Failure = bad_log(Text) | read_failed(Text) | write_failed(Text)

fn read_log<T: Owned>(file: cli.File, parse: fn(Str) -> List<T> fails logs.BadLog) -> List<T> {
  text = io.read_text(file.path()) catch e { fail Failure.read_failed(e.unquoted()) }
  parse(text) catch e {
    fail Failure.bad_log("{file.text()}, line {e.line}: {e.message}")
  }
}

fn run(options: Options) {
  var clock = SiteClock()
  buckets = read_log(options.buckets, text => logs.read_buckets(text, edit clock))
  rows = read_log(options.trucks, text => logs.read_trucks(text, edit clock))
  trucks = fleet.replay(rows, min_rise: 500)
  followed = loads.follow(buckets, trucks.fillings, max_lag: 10s)
  output = "{followed.count(load => load.fate is :tipped(_))} of {followed.size} loads tipped\n"
  io.with_stdout(add => add(output)) catch e {
    fail Failure.write_failed("the output is incomplete: {e.unquoted()}")
  }
}

fn report_error(exit_code: u8, message: Str) -> u8 {
  io.report(exit_code, "haulcycles: {system.unquoted_line(message)}")
}

fn main() -> u8 {
  options = cli.read<Options>("haulcycles") catch e { return cli.report(e) }
  run(options) catch failure {
    return match failure {
      :bad_log(message) => report_error(1, message)
      :read_failed(message) => report_error(2, message)
      :write_failed(message) => report_error(3, message)
    }
  }

  0
}
