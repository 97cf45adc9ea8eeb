// The commands that staff send. Those that write edit a draft of the State, which is discarded if
// they fail.
import json { Json }
import ./alphabets { Limits }
import ./drafting
import ./households { Contact, Household, Numbers }
import ./ids { Id }
import ./jordan
import ./notices { Closure, Notice }
import ./orders { Order }
import ./rejection { Rejection }
import ./state { State, enough_bytes }
import ./templates { Bilingual, Details, Languages, Words }

// A change needs spare memory for each notice that it rewrites, however small.
const enough_notices = 5_000

pub data GatewayRequest is Json { id: Id, limits: Limits }

// Returns false if more notices come back than one change can hold, and then has to be repeated.
// The limits are saved last, so a request that's sent again after a crash still raises them.
pub fn save_gateway(edit state: State, request: GatewayRequest, now: Moment) -> Bool {
  claim state.gateways.row(request.id)
    == if result { some(request.limits) } else { (old state).gateways.row(request.id) }

  // Once either limit is raised, no notice is left stopped. Nothing else touches a notice. That it
  // finishes when thousands come back is only tested.
  spec raises = (old state).gateways.row(request.id) is some(was)
    and not (request.limits.gsm7 <= was.gsm7 and request.limits.ucs2 <= was.ucs2)
  claim raises or result
  claim every id: Id {
    after = state.notices.row(id)
    before = (old state).notices.row(id)
    if raises and (old state).is_stopped(id, request.id, now) {
      is_restored(after, before, request.id) or (not result and identical(after, before))
    } else {
      identical(after, before)
    }
  }

  GatewayRequest { id, limits } = request
  is_raised =
    state.gateways.get(id) is some(was) and (limits.gsm7 > was.gsm7 or limits.ucs2 > was.ucs2)
  if is_raised and not restore_notices(edit state, id, now) { return false }
  state.gateways.put(id, limits)
  true
}

// Gives the notices that a gateway's limits stopped their numbers back. Returns whether it got
// through them all.
fn restore_notices(edit state: State, gateway: Id, now: Moment) -> Bool {
  ids = state.notices_stopped_by(gateway, now)
  var bytes_rewritten = 0
  for done, id in ids {
    invariant every key: Id {
      if ids[..done].has(key) {
        is_restored(state.notices.row(key), (old state).notices.row(key), gateway)
      } else {
        identical(state.notices.row(key), (old state).notices.row(key))
      }
    }

    if done >= enough_notices or bytes_rewritten >= enough_bytes { return false }
    var notice = state.notices.get(id) else panic("the index has only notices that exist")
    notice.restore_numbers(gateway, now)
    bytes_rewritten += notice.saved_size()
    state.notices.put(id, notice)
  }

  true
}

// It's still wanted, and has back just the numbers that didn't fit this gateway.
spec fn is_restored(after: Notice?, before: Notice?, gateway: Id) -> Bool {
  after is some(notice)
    and before is some(was)
    and notice.continues(was)
    and notice.contacts == was.contacts
    and notice.delivered_at is none
    and notice.closure is none
    and not notice.is_stopped_by(gateway)
    and every entry in was.dropped {
      notice.dropped.has(entry)
        or (entry.contact.gateway == gateway and entry.reason is :does_not_fit)
    }
}

pub data TemplateRequest is Json { id: Id, arabic: Words, english: Words }

pub fn save_template(edit state: State, request: TemplateRequest) {
  template = Bilingual { arabic: request.arabic, english: request.english }
  templates.check_template(template)
  state.templates.put(request.id, template)
}

pub data HouseholdRequest is Json {
  id: Id,
  languages: Languages = :both,
  details: Details = Map(),
  numbers: Numbers,
}

pub fn save_household(edit state: State, request: HouseholdRequest, now: Moment) {
  claim if succeeds { state.households.row(request.id)?.numbers == request.numbers }

  HouseholdRequest { id, languages, details, numbers } = request
  templates.check_details(details)
  for number in numbers {
    if not state.gateways.has(number.gateway) { fail rejection.missing("gateway", number.gateway) }
    if numbers.count(other => other.phone == number.phone) > 1 {
      fail Rejection(:bad, "{number.phone} is listed twice")
    }
  }

  household = Household { languages, details, numbers }
  update_contacts(edit state, id, household.contacts(), now)
  state.households.put(id, household)
}

// Gives a household's new numbers to each notice that follows them, and touches no other.
fn update_contacts(edit state: State, household: Id, contacts: [Contact], now: Moment) {
  claim every id: Id {
    if (old state).is_following(id, household, now) {
      has_new_contacts(state.notices.row(id), (old state).notices.row(id), contacts)
    } else {
      identical(state.notices.row(id), (old state).notices.row(id))
    }
  }

  ids = state.notices_following(household, now)
  for done, id in ids {
    invariant every key: Id {
      if ids[..done].has(key) {
        has_new_contacts(state.notices.row(key), (old state).notices.row(key), contacts)
      } else {
        identical(state.notices.row(key), (old state).notices.row(key))
      }
    }

    if state.notices.read(id, notice => notice.contacts == contacts) == true { continue }
    _ = state.notices.update(id, notice => notice.set_contacts(contacts, now))
  }
}

spec fn has_new_contacts(after: Notice?, before: Notice?, contacts: [Contact]) -> Bool {
  after is some(notice)
    and before is some(was)
    and notice.continues(was)
    and notice.contacts == contacts
}

pub data NoticeRequest is Json {
  id: Id,
  household: Id,
  template: Id,
  appointment: Text,
  details: Details = Map(),
}

// Repeating a request changes nothing, so it's safe to send again if its reply was lost.
pub fn add_notice(edit state: State, request: NoticeRequest, now: Moment) {
  // Once it's confirmed, the notice is there, for the household and appointment that were named.
  claim if succeeds {
    state.notices.row(request.id) is some(notice)
      and notice.order.household == request.household
      and notice.order.appointment == jordan.parse(request.appointment)
  }

  // A new one is due at once, and may go to any of its numbers.
  claim if succeeds and (old state).notices.row(request.id) is none {
    state.notices.row(request.id) is some(notice)
      and notice.due == now
      and notice.delivered_at is none
      and notice.closure is none
      and every contact in notice.contacts { notice.may_try(contact) }
  }

  order = Order {
    household: request.household,
    template: request.template,
    appointment: drafting.parse_appointment(request.appointment),
    details: request.details,
  }

  if state.notices.get(request.id) is some(existing) {
    if existing.order == order { return }
    fail rejection.taken(request.id)
  }

  text =
    drafting.text_for(state, order.household, order.template, order.appointment, order.details, now)
  drafting.insert_notice(edit state, request.id, order, text, now)
}

pub data NoticeId is Json { notice: Id }

pub fn close_notice(edit state: State, request: NoticeId, closure: Closure) {
  claim if succeeds { state.notices.row(request.notice)?.closure == closure }
  claim state.notices.differs_only_at((old state).notices, request.notice)

  var notice = state.unreplaced_notice(request.notice)
  notice.close(closure)
  state.notices.put(request.notice, notice)
}

// A notice that's already sending is left alone, so it's safe to repeat this if its reply was lost.
pub fn retry_notice(edit state: State, request: NoticeId, now: Moment) {
  // It's accepted just for a notice that's sending, or has run out and has a number to bring back.
  // That a notice is `missed` from its appointment on, and so is refused, is only tested, as is
  // which error a refusal gets.
  spec before = (old state).notices.row(request.notice)
  spec is_sending = before is some(was) and was.status(now) is :sending
  claim succeeds
    == (is_sending
      or before is some(was)
        and was.status(now) is :no_number_left
        and any contact in was.contacts { was.can_retry_number(contact) })

  // If it's refused or finds the notice sending, nothing changes.
  claim if fails or is_sending { identical(state, old state) }
  claim state.notices.differs_only_at((old state).notices, request.notice)

  // Afterward the notice is sending, and has lost nothing that had arrived.
  claim if succeeds {
    state.notices.row(request.notice) is some(notice)
      and before is some(was)
      and notice.status(now) is :sending
      and notice.attempts.size == was.attempts.size
      and every index, attempt in was.attempts { notice.attempts[index].parts == attempt.parts }
  }

  id = request.notice
  var notice = state.unreplaced_notice(id)
  status = notice.status(now)
  if status is :sending { return }
  if status is not :no_number_left { fail Rejection(:bad, "{id} is {status.name}") }
  if notice.numbers_to_retry().is_empty() {
    fail Rejection(:bad, "{id} has no number to bring back")
  }

  notice.retry(now)
  state.notices.put(id, notice)
}
