// Time in Jordan. Every date and time that staff or households see is local, whatever zone the
// server's machine is in.
import time
import tzdata
import zone

const amman: zone.Zone = tzdata.load("Asia/Amman") else panic("tzdata has no Asia/Amman")

pub fn local(moment: Moment) -> zone.LocalTime { amman.to_local(moment) }

pub fn format(pattern: Str, moment: Moment) -> Text { amman.format(pattern, moment) }

// The result is used as a deadline, so a change of the clocks gives the earlier choice.
pub fn moment_of(date: time.Date, time_of_day: time.TimeOfDay) -> Moment {
  match amman.to_moment(zone.LocalTime { date, time: time_of_day }) {
    :unique(moment) | :ambiguous(moment, _) | :skipped(moment, _) => moment
  }
}

// Reads a time such as "09:30".
pub fn parse_time_of_day(text: Str) -> time.TimeOfDay? {
  [hour, minute] = text.split(':').list() else return none
  if hour.size != 2 or minute.size != 2 { return none }
  time.TimeOfDay.of(try hour.parse_digits(10), try minute.parse_digits(10), 0)
}

// Reads a date and time such as "2027-03-14 09:30".
pub fn parse(text: Str) -> Moment? {
  (date, time_of_day) = text.cut(' ')
  moment_of(try time.Date.parse(date), try parse_time_of_day(try time_of_day))
}

pub fn show(moment: Moment) -> Text { format("%Y-%m-%d %H:%M", moment) }
