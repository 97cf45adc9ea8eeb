// Time in Jordan. Every date and time that staff or households see is local, whatever zone the
// server's machine is in.
import time
import tzdata
import zone

const amman: zone.Zone = tzdata.load("Asia/Amman") else panic("tzdata has no Asia/Amman")

pub fn local(moment: Moment) -> zone.LocalTime {
  claim if is_fixed_offset(moment) {
    result.date.at(result.time).ms() == moment.ms() + offset_ms
      and result.time.ms_since_midnight() == clock_ms(moment)
      and 2022 <= result.date.year <= 9000
  }

  proof offset_is_fixed()
  amman.to_local(moment)
}

pub fn format(pattern: Str, moment: Moment) -> Text { amman.format(pattern, moment) }

// The result is used as a deadline, so a change of the clocks gives the earlier choice.
pub fn moment_of(date: time.Date, time_of_day: time.TimeOfDay) -> Moment {
  claim if is_fixed_offset(date.at(time_of_day) - 3h) { result == date.at(time_of_day) - 3h }

  prove if is_fixed_offset(date.at(time_of_day) - 3h) {
    0 < date.year < 9999
      and amman.shows(date.at(time_of_day) - 3h, zone.LocalTime { date, time: time_of_day })
  }

  match amman.to_moment(zone.LocalTime { date, time: time_of_day }) {
    :unique(moment) | :ambiguous(moment, _) | :skipped(moment, _) => moment
  }
}

// Reads a time such as "09:30".
pub fn parse_time_of_day(text: Str) -> time.TimeOfDay? {
  [hour, minute] = text.split(':').list() else return none
  if hour.size != 2 or minute.size != 2 { return none }
  time.TimeOfDay.of(try hour.parse_digits(10), try minute.parse_digits(10), 0)
}

// Reads a date and time such as "2027-03-14 09:30".
pub fn parse(text: Str) -> Moment? {
  (date, time_of_day) = text.cut(' ')
  moment_of(try time.Date.parse(date), try parse_time_of_day(try time_of_day))
}

pub fn show(moment: Moment) -> Text { format("%Y-%m-%d %H:%M", moment) }

// ## Jordan's clocks, for claims
// They've been three hours ahead of UTC all year since October 2022. If a later tzdata changes
// that, the code above follows it, but these proofs fail and have to be written again.

const offset_ms = 3 * 3_600_000
const fixed_from: Moment = Moment.from_ms(1_669_852_800_000)  // 2022-12-01

const has_fixed_offset: Bool =
  amman.offset_at(fixed_from).seconds == 3 * 3_600 and amman.next_change(fixed_from) is none

pub spec fn is_fixed_offset(moment: Moment) -> Bool {
  1_671_000_000_000 <= moment.ms() < 221_846_000_000_000
}

// The claims on quiet hours cover the years 2023 to 8999, which leaves days to spare on each side.
pub spec fn is_covered(now: Moment) -> Bool { 1_672_531_200_000 <= now.ms() < 221_845_392_000_000 }

// The time that Jordan's clocks show, in milliseconds since midnight.
pub spec fn clock_ms(moment: Moment) -> Int { (moment.ms() + offset_ms).floor_mod(86_400_000) }

proof fn offset_is_fixed() {
  claim every t: Moment {
    if t >= fixed_from { amman.offset_at(t).seconds == 3 * 3_600 }
  }

  prove has_fixed_offset
}
