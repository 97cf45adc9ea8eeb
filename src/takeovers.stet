// When a gateway may take a notice over from another that has left it uncollected for an hour.
import ./jordan
import ./quiet_hours { QuietHours }

pub const gateway_wait = 1h

// A notice that has been due since this moment was left too long by its gateway, which may be down.
// Just after quiet hours there's no such moment, since no gateway has had its chance yet.
pub fn overdue_cutoff(quiet: QuietHours, now: Moment) -> Moment? {
  claim result is none or result == now - 1h
  claim if jordan.is_covered(now) and jordan.is_covered(now - 1h) {
    (result is not none) == (quiet.leave_free(now - 1h, now) and not quiet.cover(now))
  }

  cutoff = now - gateway_wait
  if cutoff + gateway_wait != now { return none }  // Subtracting stops at the earliest Moment.
  if quiet.include(cutoff) or quiet.next_start(cutoff) <= now { none } else { cutoff }
}

// The first moment at which a notice that's been on standby since then can be taken over. That it's
// no earlier than it should be is only tested.
pub fn first_takeover(quiet: QuietHours, since: Moment) -> Moment {
  claim if jordan.is_covered(since) and jordan.is_covered(since + 1h) {
    every then: Moment {
      if can_take_over(quiet, since, then) { result <= then }
    }
  }

  hour_end = since + gateway_wait
  if overdue_cutoff(quiet, hour_end) is not none { return hour_end }
  end = quiet.next_end(since)

  // Quiet hours cut into that first hour, so no hour that begins before they end is free of them.
  prove if jordan.is_covered(since) and jordan.is_covered(hour_end) {
    every then: Moment {
      if hour_end <= then and then - 1h < end {
        quiet.cover(then - 1h) or not quiet.leave_free(then - 1h, then) or quiet.cover(then)
      }
    }
  }

  end + gateway_wait
}

// A full hour has gone by since, and the last one had no quiet moment.
pub spec fn can_take_over(quiet: QuietHours, since: Moment, now: Moment) -> Bool {
  since + 1h <= now and quiet.leave_free(now - 1h, now) and not quiet.cover(now)
}
