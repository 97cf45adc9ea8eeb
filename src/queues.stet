// Which notice a gateway serves next: one from its own queue, or one that it takes over.
import ./ids { Id }
import ./jordan
import ./quiet_hours { QuietHours }
import ./state { State }
import ./takeovers

// The notice that has waited longest for this gateway. One that it can take over has waited since
// it first could, and on a tie the gateway's own goes first.
pub fn next_notice_for(state: State, gateway: Id, quiet: QuietHours, now: Moment) -> Id? {
  claim if result is some(found) { is_offered(state, found, gateway, quiet, now) }

  // If a notice is due and it's this gateway's turn, it's found, or one that has waited as long is,
  // or one that could be taken over before it fell due.
  claim every id: Id {
    if queued_since(state, id, gateway) is some(since) and since <= now {
      result is some(found)
        and ((queued_since(state, found, gateway) is some(first) and first <= since)
          or (standby_since(state, found, gateway) is some(first)
            and takeovers.first_takeover(quiet, first) < since))
    }
  }

  // The first that it may take over never waits behind one that fell due after it first could. That
  // `first_overdue` finds the first is only tested, as is when a gateway first had a number.
  claim if first_overdue(state, gateway, quiet, now) is some(other)
      and jordan.is_covered(other.since)
      and jordan.is_covered(other.since + 1h) {
    result is some(found) and state.notices.row(found) is some(first) and every then: Moment {
      if takeovers.can_take_over(quiet, other.since, then) { first.due <= then }
    }
  }

  overdue = first_overdue(state, gateway, quiet, now)
  own = first_in_queue(state, gateway) else return overdue?.id
  due = state.notices.read(own, notice => notice.due)
    else panic("the index has only notices that exist")
  if due > now { return overdue?.id }
  if overdue is some(other) and takeovers.first_takeover(quiet, other.since) < due {
    other.id
  } else {
    own
  }
}

fn first_in_queue(state: State, gateway: Id) -> Id? {
  claim if result is some(found) { queued_since(state, found, gateway) is not none }
  claim every id: Id {
    if queued_since(state, id, gateway) is some(since) {
      result is some(found)
        and queued_since(state, found, gateway) is some(first)
        and first <= since
    }
  }

  try state.notices.all_by(it => it.queue).under(gateway).limit(1).keys().first()
}

// `since` is its `standby_since`.
data Overdue { id: Id, since: Moment }

// The notice that this gateway has been able to take over for longest.
fn first_overdue(state: State, gateway: Id, quiet: QuietHours, now: Moment) -> Overdue? {
  claim if result is some(first) {
    standby_since(state, first.id, gateway) == first.since
      and is_offered(state, first.id, gateway, quiet, now)
  }

  cutoff = try takeovers.overdue_cutoff(quiet, now)
  id = try state.notices.all_by(it => it.standby).under(gateway).limit(1).keys().first()
  since = state.notices.read(id, notice => {
    if not notice.is_on_standby(gateway) { panic("the index has only notices on standby") }
    notice.standby_since(gateway)
  }) else panic("the index has only notices that exist")

  if since <= cutoff { Overdue { id, since } } else { none }
}

// When a notice is due, if its next number is on this gateway.
pub spec fn queued_since(state: State, id: Id, gateway: Id) -> Moment? {
  notice = try state.notices.row(id)
  if notice.next_contact()?.gateway == gateway { notice.due } else { none }
}

// The start of the hour that this gateway has to wait before it takes a notice over. It's none
// unless the notice has a number to try on this gateway, and it's another's turn.
spec fn standby_since(state: State, id: Id, gateway: Id) -> Moment? {
  notice = try state.notices.row(id)
  if notice.is_on_standby(gateway) { notice.standby_since(gateway) } else { none }
}

// It's due in this gateway's turn, or this gateway may take it over.
spec fn is_offered(state: State, id: Id, gateway: Id, quiet: QuietHours, now: Moment) -> Bool {
  state.notices.row(id) is some(notice) and notice.is_due_for(gateway, quiet, now)
}
