part of pricing

proof fn cycle_grows_with_scale(pace: Pace, near: Fraction, far: Fraction) {
  require near.value().is_at_most(far.value())
  claim pace.cycle(near).value().is_at_most(pace.cycle(far).value())

  fraction.times_keeps_order(pace.travel, near, far)
  fraction.plus_keeps_order(
    pace.service.plus(pace.tip),
    pace.travel.times(near),
    pace.travel.times(far),
  )
}

// Machines that finish a load at least as often move at least as much.
proof fn capacity_grows(
  load: Ratio,
  few: Int,
  slow: Ratio,
  many: Int,
  quick: Ratio,
  efficiency: Percent,
) {
  require load.top >= 0 and load.bottom > 0
  require few * quick.top * slow.bottom <= many * slow.top * quick.bottom
  claim capacity(few, load, slow, efficiency).is_at_most(capacity(many, load, quick, efficiency))
}

proof fn rate_grows(pace: Pace, before: Price, after: Price, efficiency: Percent) {
  require pace.gives_rate(before, efficiency) and pace.gives_rate(after, efficiency)
  require after.cycle_seconds.value().is_at_most(before.cycle_seconds.value())
  require 0 <= before.trucks.value() <= after.trucks.value()
    or pace.is_kept_busy(after.cycle_seconds, after.trucks.value())
  claim before.tonnes_per_hour.value().is_at_most(after.tonnes_per_hour.value())

  load = pace.load.value()
  few = before.trucks.value()
  many = after.trucks.value()
  slow = before.cycle_seconds.value()
  quick = after.cycle_seconds.value()
  rate = before.tonnes_per_hour.value()
  by_excavator = capacity(1, load, pace.service.value(), efficiency)
  by_many = capacity(many, load, quick, efficiency)

  // The old rate is within both of the new limits, and the new rate is one of those.
  if 0 <= few <= many {
    mul_monotonic(quick.top * slow.bottom, slow.top * quick.bottom, few)
    mul_monotonic(few, many, slow.top * quick.bottom)
    capacity_grows(load, few, slow, many, quick, efficiency)
    fraction.order_is_transitive(rate, capacity(few, load, slow, efficiency), by_many)
  } else {
    capacity_grows(load, 1, pace.service.value(), many, quick, efficiency)
    fraction.order_is_transitive(rate, by_excavator, by_many)
  }
}
