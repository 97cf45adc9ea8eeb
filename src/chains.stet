// What has to be true of every chain of notices. State.rules has it proved of every command. That
// it holds through a crash, and with simultaneous clients, rests on the store and is only tested.
import ./ids { Id }
import ./notices { Notice }
import ./state { State }

// A chain goes by the id of its first notice.
pub spec fn chain_of(state: State, id: Id) -> Id? {
  notice = try state.notices.row(id)
  notice.order.correction?.first else id
}

// `latest` is in the same chain as `id`, and isn't replaced.
pub spec fn is_latest_for(state: State, latest: Id, id: Id) -> Bool {
  state.notices.row(latest) is some(notice)
    and notice.closure is not some(:replaced(_))
    and chain_of(state, latest) == chain_of(state, id)
}

// Each chain begins with a plain notice, and each correction is in the chain of the one it
// replaced.
pub spec fn are_linked(state: State) -> Bool {
  every id: Id {
    if state.notices.row(id) is some(notice) and notice.order.correction is some(correction) {
      chain_of(state, correction.first) == correction.first
        and chain_of(state, correction.replaces) == correction.first
        and state.notices.row(correction.replaces)?.closure == :replaced(id)
    }
  }
}

// Each chain has a notice that isn't replaced.
pub spec fn have_a_latest(state: State) -> Bool {
  every id: Id {
    if state.notices.row(id) is not none {
      any latest: Id { is_latest_for(state, latest, id) }
    }
  }
}

// Every other notice in that one's chain is replaced, and was last tried at least ten minutes
// before that one may be.
pub spec fn are_superseded(state: State) -> Bool {
  every id: Id {
    every latest: Id {
      if id != latest
          and is_latest_for(state, latest, id)
          and state.notices.row(id) is some(earlier)
          and state.notices.row(latest) is some(notice) {
        earlier.closure is some(:replaced(_))
          and earlier.order.household == notice.order.household
          and earlier.has_lapsed_by(notice.order.not_before())
      }
    }
  }
}

// The latest notice's `tell_by` is no later than any appointment in its chain that's still ahead.
// It's proved from when the correction was made, so not for a clock that's put back to before then.
// That `tell_by` is no earlier than it should be is only tested.
pub spec fn are_told_in_time(state: State, now: Moment) -> Bool {
  every id: Id {
    every latest: Id {
      if is_latest_for(state, latest, id)
          and state.notices.row(id) is some(earlier)
          and state.notices.row(latest) is some(notice)
          and now < earlier.order.appointment {
        notice.order.tell_by() <= earlier.order.appointment
      }
    }
  }
}

pub spec fn are_sound(state: State) -> Bool {
  are_linked(state) and have_a_latest(state) and are_superseded(state)
}

pub proof fn new_state_is_sound(now: Moment) {
  claim are_sound(State {}) and are_told_in_time(State {}, now)
}

// In the 24 hours before any appointment in a chain, its household has the latest notice or needs a
// call about it, unless staff ended that notice. A phone that's withdrawn after a delivered
// notice's own appointment still counts as approved here.
pub proof fn nobody_is_left_expecting(state: State, id: Id, latest: Id, now: Moment) {
  require are_sound(state) and are_told_in_time(state, now) and is_latest_for(state, latest, id)
  claim if state.notices.row(id) is some(earlier)
      and state.notices.row(latest) is some(notice)
      and earlier.order.appointment - 24h <= now < earlier.order.appointment {
    notice.order.household == earlier.order.household
      and (notice.closure is some(:called | :canceled)
        or notice.needs_call(now)
        or notices.is_whole_on_approved_phone(notice.attempts, notice.contacts))
  }
}
