// Follows one truck's payload, and tells a real rise or fall from its scale's noise.
import ./history { is_nearly_empty }
import ./logs { Kilograms }

pub type Scale {
  pub readonly min_rise: Kilograms,
  pub readonly last_reading: Kilograms = 0,  // or zero, if a tip's row came after it
  pub readonly peak: Kilograms = 0,          // the highest reading since it was last empty
  pub readonly has_risen: Bool = false,      // since it last got rid of a load
  pub readonly empty_since: Moment?,         // none while it's loaded
  pub readonly steady_since: Moment,         // the last time that it changed by a quarter
  heaviest: Kilograms = 0,                   // the highest peak so far
}

pub type Change = rise | emptied | noise

// A truck is taken to be empty at the start of its log.
pub fn Scale.new(min_rise: Kilograms, start: Moment) -> Scale {
  Scale { min_rise, empty_since: start, steady_since: start }
}

pub fn Scale.change_to(self, reading: Kilograms) -> Change {
  if reading - @peak >= @min_rise {
    :rise
  } else if @peak - reading >= @min_rise and reading < @peak / 2 {
    :emptied
  } else {
    :noise
  }
}

pub fn Scale.record(edit self, reading: Kilograms, now: Moment) {
  if (reading - @peak).abs() * 4 >= @peak { @steady_since = now }
  match @change_to(reading) {
    :rise => @set_peak(reading, has_risen: true, now)
    :emptied => @set_peak(max(reading, 0), has_risen: false, now)
    :noise => {}
  }

  @last_reading = reading
}

// Such a reading isn't believed, but it can still show the next load's stuck soil.
pub fn Scale.record_while_tipping(edit self, reading: Kilograms) { @last_reading = reading }

pub fn Scale.record_tip(edit self, now: Moment) {
  @set_peak(0, has_risen: false, now)
  @last_reading = 0
}

fn Scale.set_peak(edit self, peak: Kilograms, has_risen: Bool, now: Moment) {
  @peak = peak
  @has_risen = has_risen
  @heaviest = max(@heaviest, peak)
  @empty_since = if is_nearly_empty(peak, @heaviest) { @empty_since else now } else { none }
}
