// Reads the logs' times, and shows times on the clock that the logs were written by.
import time

pub table Problem | message: Str {
  malformed       | "must be a date and time, such as 2027-01-08 07:30:00"
  mixed_offsets   | "either every time in every file must have a UTC offset, or none"
}

type Style = local | offset(time.Offset)

// The first time that's read sets the style.
pub type SiteClock { style: Style? }

pub fn SiteClock.new() -> SiteClock { SiteClock { style: none } }

// A time with no offset can't be lined up against one that has one, so a mix is refused.
pub fn SiteClock.read(edit self, text: Str) -> Moment {
  (moment, style) = parse(text) else fail Problem.malformed
  first = @style else style
  if (first is :local) != (style is :local) { fail Problem.mixed_offsets }
  @style = first
  moment
}

fn parse(text: Str) -> (Moment, Style)? {
  if time.parse("{text}Z") is some(moment) { return (moment, :local) }
  (stamp, offset) = time.Timestamp.parse_zoned(text) catch _ { return none }
  (stamp.moment(), :offset(offset))
}

fn SiteClock.offset(self) -> time.Offset {
  if @style is some(:offset(minutes)) { minutes } else { 0 }
}

pub fn SiteClock.hour_start(self, moment: Moment) -> Moment {
  (moment + @offset() * 1m).round_down(1h) - @offset() * 1m
}

// Returns text such as "2027-01-08 07:30:00".
pub fn SiteClock.show(self, moment: Moment) -> Text {
  time.format_ms(moment + @offset() * 1m).first_bytes(19).replace("T", " ")
}

test "times are shown in the first one's offset" {
  var clock = SiteClock()
  first = clock.read("2027-01-08T07:30:00+09:30")
  second = clock.read("2027-01-07T22:00:05.5Z")
  expect second - first == 5.5s
  expect clock.show(second) == "2027-01-08 07:30:05"
  expect clock.show(clock.hour_start(second)) == "2027-01-08 07:00:00"
  expect clock.read("2027-01-08 07:30:00") fails :mixed_offsets
}

test "times with no offset are shown as they were written" {
  var clock = SiteClock()
  moment = clock.read("2027-01-08 07:30:00")
  expect clock.show(moment) == "2027-01-08 07:30:00"
  expect clock.read("2027-01-08 07:30:00Z") fails :mixed_offsets
  expect clock.read(each("", "07:30:00", "2027-02-30 07:30:00")) fails :malformed
}
