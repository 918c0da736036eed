// haulcycles BUCKETS TRUCKS [OPTIONS] [--loads | --plan FILE]
//
// Reads the files and prints the result. No other module uses a port.
import cli
import io
import system
import ./analysis { Analysis }
import ./breaks { Breaks }
import ./cycles { Tolerances }
import ./load_sheet
import ./logs
import ./plan_sheet
import ./pricing { Percent }
import ./report
import ./site_clock { SiteClock }
import ./time_off { TimeOff }

type Positive = Duration where it > 0s, "must be more than zero"
type Tonnes = Decimal(3)
type Weight = Tonnes where 0 < it <= 1_000_000

// Rebuilds digging and hauling cycles from excavator and truck logs.
data Options {
  buckets: cli.File,          // the excavators' log, as CSV: time,excavator,zone
  trucks: cli.File,           // the trucks' log, as CSV: time,truck,event,zone,tonnes
  breaks: cli.File?,          // the scheduled breaks, as CSV: start,end
  fleet: cli.File?,           // the trucks' types, as CSV: truck,type
  distances: cli.File?,       // the roads' lengths, as CSV: from,to,km
  loads: Bool,                // list every load as CSV, in place of the report
  plan: cli.File?,            // price the jobs in this CSV, in place of the report
  efficiency: Percent = 100,  // the share of each hour that a plan's jobs are worked
  max_lag: Positive = 10s,    // how far a payload reading may be from its bucket
  min_rise: Weight = 0.5,     // the least rise in a payload that isn't noise
  max_payload: Weight = 500,  // a reading above this is wild, and is ignored
  max_pause: Positive = 3m,   // an excavator that takes longer over a bucket has stopped
  off_shift: Positive = 2h,   // a machine that takes longer over anything is off shift
} where not loads or plan is none, "--plan can't be used with --loads"

Options is cli.Cli {
  buckets as "BUCKETS",
  trucks as "TRUCKS",
  efficiency as "--efficiency PERCENT",
  min_rise as "--min-rise TONNES",
  max_payload as "--max-payload TONNES"
}

fn Options.tolerances(self) -> Tolerances {
  Tolerances {
    max_lag: @max_lag,
    min_rise: @min_rise.units,
    max_payload: @max_payload.units,
    max_pause: @max_pause,
    off_shift: @off_shift,
  }
}

type Failure = bad_log(Text) | read_failed(Text) | write_failed(Text)

fn read_log<T: Owned>(file: cli.File, parse: fn(Str) -> T fails logs.BadLog) -> T {
  text = io.read_text(file.path()) catch e { fail Failure.read_failed(e.unquoted()) }
  parse(text) catch e {
    fail Failure.bad_log("{file.text()}, line {e.line}: {e.message}")
  }
}

fn run(options: Options) {
  var clock = SiteClock()
  buckets = read_log(options.buckets, text => logs.read_buckets(text, edit clock))
  log = read_log(options.trucks, text => logs.read_trucks(text, edit clock))
  breaks = Breaks(match options.breaks {
    some(file) => read_log(file, text => logs.read_breaks(text, edit clock))
    none => []
  })

  types = options.fleet.map(file => read_log(file, text => logs.read_types(text)))
  distances = options.distances.map(file => read_log(file, text => logs.read_distances(text)))
  plan = options.plan.map(file => read_log(file, text => logs.read_jobs(text)))

  analysis = Analysis(buckets, log, options.tolerances())
  time_off = TimeOff { breaks, off_shift: options.off_shift }
  output = if options.loads {
    load_sheet.write(analysis.cycles, types, time_off, clock)
  } else if plan is some(jobs) {
    plan_sheet.write(
      jobs,
      analysis.cycles,
      types else Map(),
      distances else Map(),
      time_off,
      options.efficiency,
    )
  } else {
    report.write(analysis, types else Map(), distances else Map(), time_off, clock)
  }

  io.with_stdout(add => add(output)) catch e {
    fail Failure.write_failed("the output is incomplete: {e.unquoted()}")
  }
}

fn report_error(exit_code: u8, message: Str) -> u8 {
  io.report(exit_code, "haulcycles: {system.unquoted_line(message)}")
}

fn main() -> u8 {
  options = cli.read<Options>("haulcycles") catch e { return cli.report(e) }
  run(options) catch failure {
    return match failure {
      :bad_log(message) => report_error(1, message)
      :read_failed(message) => report_error(2, message)
      :write_failed(message) => report_error(3, message)
    }
  }

  0
}
