// The hours of each day, in Jordan, in which nothing is released.
import time
import ./jordan

// They include `start` but not `end`, and run past midnight if `end` is the earlier.
pub data QuietHours { start: time.TimeOfDay, end: time.TimeOfDay } where start != end

pub const usual: QuietHours = QuietHours.read("21:00-08:00") else panic("these hours are valid")

pub QuietHours is Shown, FromText {
  fn text(self) -> Text { "{clock_text(@start)}-{clock_text(@end)}" }

  fn read(text: Str) -> QuietHours? {
    (first, second) = text.cut('-')
    start = try jordan.parse_time_of_day(first)
    end = try jordan.parse_time_of_day(try second)
    if start == end { return none }  // It could mean no time or all day.
    QuietHours { start, end }
  }
}

fn clock_text(at: time.TimeOfDay) -> Text { "{at.hour.zero_pad(2)}:{at.minute.zero_pad(2)}" }

pub fn QuietHours.include(self, moment: Moment) -> Bool { @include_time(jordan.local(moment).time) }

fn QuietHours.include_time(self, at: time.TimeOfDay) -> Bool {
  // It's quiet exactly when the hours last began more recently than they last ended.
  claim result == (ms_since(@start, at) < ms_since(@end, at))

  if @start < @end { @start <= at and at < @end } else { @start <= at or at < @end }
}

spec fn ms_since(earlier: time.TimeOfDay, at: time.TimeOfDay) -> Int {
  (at.ms_since_midnight() - earlier.ms_since_midnight()).floor_mod(86_400_000)
}

// When the quiet hours next begin.
pub fn QuietHours.next_start(self, now: Moment) -> Moment {
  today = jordan.local(now).date
  start_today = jordan.moment_of(today, @start)
  if now < start_today { return start_today }
  jordan.moment_of(today.plus_days(1) else panic("the clock is before the year 9999"), @start)
}
