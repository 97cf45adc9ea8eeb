// The hours of each day, in Jordan, in which nothing is released.
import time
import ./jordan

// They include `start` but not `end`, and run past midnight if `end` is the earlier.
pub data QuietHours { start: time.TimeOfDay, end: time.TimeOfDay } where start != end

pub const usual: QuietHours = QuietHours.read("21:00-08:00") else panic("these hours are valid")

pub QuietHours is Shown, FromText {
  fn text(self) -> Text { "{clock_text(@start)}-{clock_text(@end)}" }

  fn read(text: Str) -> QuietHours? {
    (first, second) = text.cut('-')
    start = try jordan.parse_time_of_day(first)
    end = try jordan.parse_time_of_day(try second)
    if start == end { return none }  // It could mean no time or all day.
    QuietHours { start, end }
  }
}

fn clock_text(at: time.TimeOfDay) -> Text { "{at.hour.zero_pad(2)}:{at.minute.zero_pad(2)}" }

pub fn QuietHours.include(self, moment: Moment) -> Bool {
  claim if jordan.is_fixed_offset(moment) { result == @cover(moment) }

  @include_time(jordan.local(moment).time)
}

fn QuietHours.include_time(self, at: time.TimeOfDay) -> Bool {
  if @start < @end { @start <= at and at < @end } else { @start <= at or at < @end }
}

// It's quiet exactly when the hours last began more recently than they last ended.
pub spec fn QuietHours.cover(self, moment: Moment) -> Bool {
  ms_since(@start, moment) < ms_since(@end, moment)
}

spec fn ms_since(earlier: time.TimeOfDay, moment: Moment) -> Int {
  (jordan.clock_ms(moment) - earlier.ms_since_midnight()).floor_mod(86_400_000)
}

// No moment from `from` until just before `until` is quiet.
pub spec fn QuietHours.leave_free(self, from: Moment, until: Moment) -> Bool {
  every moment: Moment {
    if from <= moment < until { not @cover(moment) }
  }
}

// When the quiet hours next begin.
pub fn QuietHours.next_start(self, now: Moment) -> Moment {
  claim if jordan.is_covered(now) { now < result <= now + 24h and @cover(result) }
  claim if jordan.is_covered(now) and not @cover(now) { @leave_free(now, result) }

  next_time_of_day(@start, now)
}

// When the quiet hours next end.
pub fn QuietHours.next_end(self, now: Moment) -> Moment {
  // Once it's quiet, it stays so until then.
  claim if jordan.is_covered(now) {
    every first: Moment {
      every later: Moment {
        if now <= first <= later < result and @cover(first) { @cover(later) }
      }
    }
  }

  next_time_of_day(@end, now)
}

fn next_time_of_day(at: time.TimeOfDay, now: Moment) -> Moment {
  today = jordan.local(now).date
  at_today = jordan.moment_of(today, at)
  if now < at_today { return at_today }
  jordan.moment_of(today.plus_days(1) else panic("the clock is before the year 9999"), at)
}
