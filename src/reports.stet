// What staff can read.
import json { Json }
import ./attempts { PartState }
import ./call_list { needs_call_about }
import ./households { Phone }
import ./ids { Id }
import ./jordan
import ./notices { CallReason, DropReason, Status }
import ./orders { Kind, Place }
import ./rejection
import ./state { State }
import ./templates { Details, Languages }

const households_per_page = 100

pub data NoticeReport is Json {
  status: Status,
  kind: Kind,
  replaces: Id?,
  replaced_by: Id?,
  household: Id,
  appointment: Text,
  tell_by: Text,
  text: Text,
  attempts: List<AttemptReport>,
  dropped: List<DropReport>,
}

pub data AttemptReport { phone: Phone, gateway: Id, tries: Size, parts: List<PartState> }
pub data DropReport { phone: Phone, reason: DropReason }

pub fn status(state: State, id: Id, now: Moment) -> NoticeReport {
  notice = state.notice(id)
  NoticeReport {
    status: notice.status(now),
    kind: notice.order.kind(),
    replaces: notice.order.correction?.replaces,
    replaced_by: notice.replaced_by(),
    household: notice.order.household,
    appointment: jordan.show(notice.order.appointment),
    tell_by: jordan.show(notice.order.tell_by()),
    text: notice.text,
    attempts: notice.attempts.map(attempt => AttemptReport {
      phone: attempt.contact.phone,
      gateway: attempt.contact.gateway,
      tries: attempt.tries,
      parts: attempt.parts.map(part => part.state),
    }),
    dropped: notice.dropped.map(dropped => DropReport {
      phone: dropped.contact.phone,
      reason: dropped.reason,
    }),
  }
}

// ## The call list

// A page's `next` is the following request's `after`. It names a notice, whose `tell_by` and
// household mark a place in the list however the list changes.
pub data CallsRequest is Json { after: Id? = none }

// Counting takes as long as the list is, so only the first page has a `total`.
pub data CallList is Json { total: Size?, households: List<Call>, next: Id? }

pub data Call {
  household: Id,
  languages: Languages,
  details: Details,
  phones: List<Phone>,
  notices: List<CallTopic>,
}

pub data CallTopic {
  notice: Id,
  kind: Kind,
  appointment: Text,
  tell_by: Text,
  reason: CallReason,
  untold: Text? = none,
  text: Text,
}

pub fn calls(state: State, request: CallsRequest, now: Moment) -> CallList {
  claim fails == (request.after is some(id) and state.notices.row(id) is none)
  claim if succeeds {
    result.total == if request.after is none { call_list.everyone(state, now).size } else { none }
  }

  // Whatever the request, the page passes over no household that comes after its place.
  spec start = if request.after is some(id) { state.notices.row(id)?.order.place() } else { none }
  spec rest = call_list.places_after(state, start, 101, now)
  claim if succeeds { result.households.size == min(rest.size, 100) }
  claim if succeeds {
    every index, call in result.households {
      call.household == rest[index].household and is_right(call, state, now)
    }
  }

  // There's a next page just if some are left, and it begins after this page's last household.
  claim if succeeds {
    if rest.size > 100 {
      result.next is some(id) and call_list.place_of_need(state, id, now) == rest[99]
    } else {
      result.next is none
    }
  }

  var after: Place? = none
  if request.after is some(id) {
    after = state.notices.read(id, notice => notice.order.place())
      else fail rejection.missing("notice", id)
  }

  places = call_list.places_after(state, after, households_per_page + 1, now)
  page = places.first_items(households_per_page).map(place => call_to(state, place.household, now))
  CallList {
    total: if after is none { call_list.everyone(state, now).size } else { none },
    next: if places.size > page.size { page.last()?.notices.first()?.notice } else { none },
    households: page,
  }
}

fn call_to(state: State, id: Id, now: Moment) -> Call {
  claim result.household == id
  claim result.notices.map(topic => topic.notice) == call_list.notices_to_call_about(state, id, now)
  claim if any notice: Id { needs_call_about(id, notice, state, now) } {
    is_right(result, state, now)
  }

  household = state.households.get(id) else panic("a household is never removed")
  Call {
    household: id,
    languages: household.languages,
    details: household.details,
    phones: household.contacts().map(contact => contact.phone),
    notices: call_list.notices_to_call_about(state, id, now)
      .map(notice => topic_of(state, notice, now)),
  }
}

fn topic_of(state: State, id: Id, now: Moment) -> CallTopic {
  topic = state.notices.read(id, notice => CallTopic {
    notice: id,
    kind: notice.order.kind(),
    appointment: jordan.show(notice.order.appointment),
    tell_by: jordan.show(notice.order.tell_by()),
    reason: notice.call_reason(now) else panic("it needs a call"),
    untold: notice.order.untold().map(appointment => jordan.show(appointment)),
    text: notice.text,
  })

  topic else panic("a notice is never removed")
}

// It has the household's approved phones, and just the notices that it needs a call about. The
// order of its later notices, and the dates and details beside the texts, are only tested.
spec fn is_right(call: Call, state: State, now: Moment) -> Bool {
  household = state.households.row(call.household) else return false
  call.phones == household.contacts().map(contact => contact.phone)
    and call.notices.size > 0
    and (every topic in call.notices {
      needs_call_about(call.household, topic.notice, state, now)
        and state.notices.row(topic.notice) is some(notice)
        and topic.reason == notice.reason_to_call(now)
        and (topic.untold is none) == (notice.order.untold() is none)
        and topic.kind == notice.order.kind()
        and topic.text == notice.text
    })
    and every id: Id {
      if needs_call_about(call.household, id, state, now) {
        any topic in call.notices { topic.notice == id }
      }
    }
}
