// Takes the logs through each step, from their rows to the cycles that every output is written
// from.
import ./cycles { Cycle, Tolerances, have_own_tips }
import ./history { History }
import ./logs { Bucket, TruckLog, TruckRow }
import ./replay
import ./wild_readings

pub type Analysis {
  pub readonly buckets: List<Bucket>,  // in order of excavator, and then of time
  pub readonly history: History,
  pub readonly cycles: List<Cycle>,
  pub readonly ignored_readings: Size,
}
  claim have_own_tips(@cycles, @history.tips.size)

pub fn Analysis.new(
  take buckets: List<Bucket>,
  take log: TruckLog,
  tolerances: Tolerances,
) -> Analysis {
  proved require logs.is_by_excavator_and_time(buckets) and logs.is_by_truck_and_time(log.rows)

  wild = wild_readings.remove(edit log.rows, tolerances.min_rise, tolerances.max_payload)
  Analysis.of_rows(buckets, log.rows, log.off_scale + wild, tolerances)
}

// This believes every reading in the rows.
pub fn Analysis.of_rows(
  take buckets: List<Bucket>,
  take rows: List<TruckRow>,
  ignored_readings: Size,
  tolerances: Tolerances,
) -> Analysis {
  proved require logs.is_by_excavator_and_time(buckets) and logs.is_by_truck_and_time(rows)

  history = replay.run(rows, buckets, tolerances.min_rise, tolerances.max_lag)
  drop(rows)  // On a long job, keeping them would raise the peak of memory.
  rebuilt = cycles.rebuild(buckets, history, tolerances)
  Analysis { buckets, history, cycles: rebuilt, ignored_readings }
}
