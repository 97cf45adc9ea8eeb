// The commands that gateways send. Each edits a draft of the State, which is discarded if it fails.
import json { Json }
import ./attempts { Message }
import ./chains
import ./households { Phone }
import ./ids { Id }
import ./jordan
import ./notices { Notice, Outcome, max_hold }
import ./orders { earliest_moment }
import ./parts
import ./queues
import ./quiet_hours { QuietHours }
import ./rejection { Rejection }
import ./state { State, enough_bytes }

// These keep one COLLECT short. The rest is left for the next.
const max_notices_visited = 1_000
const enough_parts = 1_000

pub type NoticeCount = Int where 1 <= it <= 100
pub data CollectRequest is Json { max_notices: NoticeCount = 10 }

// The parts of one notice that a phone still lacks. Attempts and parts count from 1.
pub data Batch {
  notice: Id,
  attempt: Size,
  phone: Phone,
  send_before: Moment,
  parts: List<Message>,
  not_before: Moment = earliest_moment,
}

pub Batch is Json { skip not_before }

pub fn collect(
  edit state: State,
  gateway: Id,
  request: CollectRequest,
  quiet: QuietHours,
  now: Moment,
) -> List<Batch> {
  // Each batch is wanted, goes to an approved phone, fits, and is in time until its `send_before`.
  // Its time is proved for a clock in the years 2023 to 8999, with Jordan three hours ahead of UTC.
  // What a gateway does with it is up to the gateway.
  claim if succeeds {
    every batch in result { is_allowed(batch, old state, gateway, quiet, now) }
  }

  // Whatever staff withdraw or end from now on, no part may be sent over ten minutes after that.
  claim if succeeds {
    every batch in result { batch.send_before <= now + 10m }
  }

  // An old date never follows a new one: every other notice in a batch's chain is replaced, and the
  // ten minutes in which its parts could be sent are over.
  claim if succeeds and chains.are_sound(old state) {
    every batch in result { batch.not_before <= now and comes_last(batch, old state) }
  }

  // It has just the missing parts of a saved attempt, which is the one that its receipts will name.
  claim if succeeds {
    every batch in result { is_saved(batch, state, gateway, now) }
  }

  // No try is used up without a batch.
  claim if succeeds {
    every id: Id { is_untried_or_in(result, id, state, old state) }
  }

  // A known gateway is never refused, and outside quiet hours it gets something if it has work.
  // Clearing expired or unsplittable notices, and how many batches it gets, are only tested.
  claim fails == ((old state).gateways.row(gateway) is none)
  spec has_work = not quiet.include(now) and has_only_live_work(old state, gateway, quiet, now)
  claim if succeeds and has_work { not result.is_empty() }

  claim every id: Id {
    is_only_sent(state.notices.row(id), (old state).notices.row(id))
  }

  limits = state.gateways.get(gateway) else fail rejection.missing("gateway", gateway)
  if quiet.include(now) { return [] }

  var batches = List<Batch>(), handled = 0, bytes_rewritten = 0
  for visited in 0..max_notices_visited {
    invariant every key: Id {
      is_only_sent(state.notices.row(key), (old state).notices.row(key))
    }

    invariant every batch in batches { is_allowed(batch, old state, gateway, quiet, now) }

    // A notice that's released isn't due again, so no later visit changes its batch's attempt.
    invariant every batch in batches { is_saved(batch, state, gateway, now) }

    invariant every key: Id { is_untried_or_in(batches, key, state, old state) }
    invariant if has_work {
      not batches.is_empty() or (visited == 0 and identical(state, old state))
    }

    id = queues.next_notice_for(state, gateway, quiet, now) else break
    var notice = state.notice(id)
    if notice.release(gateway, limits, quiet, now) is some(index) {
      batches.push(batch_of(id, notice, index, min(quiet.next_start(now), now + max_hold)))
    }

    // A notice that can't be split took as much work as any other, but an expired one didn't.
    if now < notice.order.appointment { handled += 1 }
    bytes_rewritten += notice.saved_size()
    state.notices.put(id, notice)
    if handled == request.max_notices or bytes_rewritten >= enough_bytes { break }
    if batches.sum(batch => batch.parts.size) >= enough_parts { break }
  }

  batches
}

spec fn is_allowed(
  batch: Batch,
  state: State,
  gateway: Id,
  quiet: QuietHours,
  now: Moment,
) -> Bool {
  notice = state.notices.row(batch.notice) else return false
  limits = state.gateways.row(gateway) else return false
  is_wanted = notice.delivered_at is none and notice.closure is none
  is_approved = not state.is_valid()
    or (state.households.row(notice.order.household) is some(household)
      and household.approves(batch.phone, gateway))
  is_in_time = not jordan.is_covered(now)
    or is_deadline(batch.send_before, notice.order.appointment, quiet, now)

  is_wanted
    and is_approved
    and is_in_time
    and batch.not_before == notice.order.not_before()
    and batch.not_before <= now
    and every message in batch.parts { limits.accept(message.text) }
}

// It's the earliest of the appointment, the start of quiet hours and ten minutes from now, and is
// still to come.
spec fn is_deadline(deadline: Moment, appointment: Moment, quiet: QuietHours, now: Moment) -> Bool {
  now < deadline <= min(appointment, now + 10m)
    and quiet.leave_free(now, deadline)
    and (deadline == appointment or quiet.cover(deadline) or deadline == now + 10m)
}

spec fn comes_last(batch: Batch, state: State) -> Bool {
  every id: Id {
    if id != batch.notice
        and chains.chain_of(state, id) == chains.chain_of(state, batch.notice)
        and state.notices.row(id) is some(earlier) {
      earlier.closure is some(:replaced(_)) and earlier.has_lapsed_by(batch.not_before)
    }
  }
}

spec fn is_saved(batch: Batch, state: State, gateway: Id, now: Moment) -> Bool {
  notice = state.notices.row(batch.notice) else return false
  attempt = notice.attempts.get(batch.attempt - 1) else return false
  attempt.contact.phone == batch.phone
    and attempt.contact.gateway == gateway
    and attempt.last_try == now
    and notice.due > now
    and attempt.lacks_just(batch.parts)
}

spec fn is_untried_or_in(batches: [Batch], id: Id, after: State, before: State) -> Bool {
  after.notices.row(id)?.attempts == before.notices.row(id)?.attempts
    or any batch in batches { batch.notice == id }
}

// Some notice is due in this gateway's queue, and none that it could be given has expired or can't
// be split. Clearing those may take up a whole COLLECT.
spec fn has_only_live_work(state: State, gateway: Id, quiet: QuietHours, now: Moment) -> Bool {
  limits = state.gateways.row(gateway) else return false
  (any id: Id {
    queues.queued_since(state, id, gateway) is some(since) and since <= now
  })
    and every id: Id {
      if state.notices.row(id) is some(notice) and notice.is_due_for(gateway, quiet, now) {
        now < notice.order.appointment and not parts.has_oversized_character(notice.text, limits)
      }
    }
}

// Collecting doesn't add, remove, deliver or end a notice, or change its numbers.
spec fn is_only_sent(after: Notice?, before: Notice?) -> Bool {
  was = before else return after is none
  after is some(notice)
    and notice.continues(was)
    and notice.contacts == was.contacts
    and notice.delivered_at == was.delivered_at
}

fn batch_of(id: Id, notice: Notice, index: Size, deadline: Moment) -> Batch {
  attempt = notice.attempts[index]
  Batch {
    notice: id,
    attempt: index + 1,
    phone: attempt.contact.phone,
    send_before: min(notice.order.appointment, deadline),
    parts: attempt.missing_messages(),
    not_before: notice.order.not_before(),
  }
}

// Saving a collection takes time, in which a batch's deadline may pass. And the store's time runs
// ahead of a clock that has been put back, perhaps into quiet hours or a correction's wait, which
// mustn't give a gateway longer to send.
pub fn still_in_time(batches: [Batch], quiet: QuietHours, now: Moment) -> List<Batch> {
  claim every batch in result {
    batch.not_before <= now < batch.send_before <= now + 10m and batch.is_one_of(batches, now)
  }

  claim if quiet.include(now) {
    result.is_empty()
  } else {
    every batch in batches {
      now < batch.not_before or now >= batch.send_before or result.has(batch.held_from(now))
    }
  }

  if quiet.include(now) { return [] }
  batches
    .map(batch => batch.held_from(now))
    .filter(batch => batch.not_before <= now < batch.send_before)
}

// Like the store's times, the deadline is in whole milliseconds.
fn Batch.held_from(self, now: Moment) -> Batch {
  claim Batch { ..result, send_before: @send_before } == self
  claim result.send_before == min(@send_before, now.round_down(1ms) + 10m)

  Batch { ..self, send_before: min(@send_before, now.round_down(1ms) + max_hold) }
}

pub spec fn Batch.is_one_of(self, collected: [Batch], now: Moment) -> Bool {
  any batch in collected { self == batch.held_from(now) }
}

pub type Position = Int where it >= 1
pub data Receipt is Json { notice: Id, attempt: Position, part: Position, outcome: Outcome }

pub fn record_receipt(edit state: State, gateway: Id, receipt: Receipt, now: Moment) {
  // A receipt is taken just if this gateway was given that part. The refusal is always the same, so
  // it tells a gateway nothing about other gateways' notices.
  claim if was_given(old state, gateway, receipt) {
    succeeds
  } else {
    fails Rejection { code: :missing, message: "this gateway wasn't given that part" }
  }

  // It counts for the part that it names, and for no other part or notice.
  claim state.notices.differs_only_at((old state).notices, receipt.notice)
  claim if succeeds {
    every a: Int {
      every p: Int {
        has_arrived(state, receipt.notice, a, p)
          == (has_arrived(old state, receipt.notice, a, p)
            or (a == receipt.attempt and p == receipt.part and receipt.outcome is :delivered))
      }
    }
  }

  (attempt, part) = (receipt.attempt - 1, receipt.part - 1)
  not_given = Rejection(:missing, "this gateway wasn't given that part")
  var notice = state.notices.get(receipt.notice) else fail not_given
  sent = notice.attempts.get(attempt) else fail not_given
  if sent.contact.gateway != gateway or part >= sent.parts.size { fail not_given }

  notice.record(attempt, part, receipt.outcome, now)
  state.notices.put(receipt.notice, notice)
}

spec fn was_given(state: State, gateway: Id, receipt: Receipt) -> Bool {
  state.notices.row(receipt.notice) is some(notice)
    and notice.attempts.get(receipt.attempt - 1) is some(attempt)
    and attempt.contact.gateway == gateway
    and receipt.part <= attempt.parts.size
}

spec fn has_arrived(state: State, id: Id, attempt: Int, part: Int) -> Bool {
  state.notices.row(id) is some(notice)
    and notices.has_arrived(notice.attempts, attempt - 1, part - 1)
}
