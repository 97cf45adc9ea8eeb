// What staff can read.
import json { Json }
import ./attempts { PartState }
import ./households { Phone }
import ./ids { Id }
import ./jordan
import ./notices { CallReason, DropReason, Status }
import ./orders { Kind }
import ./rejection
import ./state { State }
import ./templates { Details, Languages }

const households_per_page = 100

pub data NoticeReport is Json {
  status: Status,
  kind: Kind,
  replaces: Id?,
  replaced_by: Id?,
  household: Id,
  appointment: Text,
  tell_by: Text,
  text: Text,
  attempts: List<AttemptReport>,
  dropped: List<DropReport>,
}

pub data AttemptReport { phone: Phone, gateway: Id, tries: Size, parts: List<PartState> }
pub data DropReport { phone: Phone, reason: DropReason }

pub fn status(state: State, id: Id, now: Moment) -> NoticeReport {
  notice = state.notice(id)
  NoticeReport {
    status: notice.status(now),
    kind: notice.order.kind(),
    replaces: notice.order.correction?.replaces,
    replaced_by: notice.replaced_by(),
    household: notice.order.household,
    appointment: jordan.show(notice.order.appointment),
    tell_by: jordan.show(notice.order.tell_by()),
    text: notice.text,
    attempts: notice.attempts.map(attempt => AttemptReport {
      phone: attempt.contact.phone,
      gateway: attempt.contact.gateway,
      tries: attempt.tries,
      parts: attempt.parts.map(part => part.state),
    }),
    dropped: notice.dropped.map(dropped => DropReport {
      phone: dropped.contact.phone,
      reason: dropped.reason,
    }),
  }
}

// ## The call list

// A page's `next` is the following request's `after`. It names a notice, whose `tell_by` and
// household mark a place in the list however the list changes.
pub data CallsRequest is Json { after: Id? = none }

pub data CallList is Json { total: Size, households: List<Call>, next: Id? }

pub data Call {
  household: Id,
  languages: Languages,
  details: Details,
  phones: List<Phone>,
  notices: List<CallTopic>,
}

pub data CallTopic {
  notice: Id,
  kind: Kind,
  appointment: Text,
  tell_by: Text,
  reason: CallReason,
  untold: Text? = none,
  text: Text,
}

data Need { household: Id, notice: Id, tell_by: Moment, reason: CallReason }

// Returns one page of `households_to_call`.
pub fn calls(state: State, request: CallsRequest, now: Moment) -> CallList {
  claim fails == (request.after is some(id) and state.notices.row(id) is none)

  spec everyone = households_to_call(state, now)
  spec rest = everyone.filter(group => comes_after(group.value, request.after, state))
  claim if succeeds { result.total == everyone.size }

  // Whatever the request, the page passes over no household that comes after its place.
  claim if succeeds { result.households.size == min(rest.size, 100) }
  claim if succeeds {
    every index, call in result.households {
      call.household == rest[index].key and is_right(call, state, now)
    }
  }

  // There's a next page just if some are left, and it begins after this page's last household.
  claim if succeeds {
    if rest.size > 100 {
      result.next == rest[99].value.first()?.notice
    } else {
      result.next is none
    }
  }

  if request.after is some(id) and not state.notices.has(id) {
    fail rejection.missing("notice", id)
  }

  groups = households_to_call(state, now)
  later = groups.filter(group => comes_after(group.value, request.after, state))
  page = later.first_items(households_per_page)
  CallList {
    total: groups.size,
    households: page.map(group => call_to(state, group.key, group.value)),
    next: if later.size > page.size { page.last()?.value.first()?.notice } else { none },
  }
}

// A household's place in the list is that of its first need.
fn comes_after(needs: [Need], after: Id?, state: State) -> Bool {
  id = after else return true
  first = needs.first() else panic("a listed household has a need")
  is_later = state.notices.read(id, notice => {
    (first.tell_by, first.household[..]) > (notice.order.tell_by(), notice.order.household[..])
  })

  is_later else panic("calls checked that the notice exists")
}

// Lists each household once, in the order of their earliest `tell_by`.
fn households_to_call(state: State, now: Moment) -> List<MapEntry<Id, List<Need>>> {
  // No household is forgotten.
  claim every id: Id {
    if state.notices.row(id) is some(notice) and notice.needs_call(now) {
      any group in result { group.key == notice.order.household }
    }
  }

  // None is listed without a need, or twice.
  claim every group in result { are_needs_of(group.key, group.value, state, now) }
  claim every i in 0..result.size {
    every j in 0..i { result[i].key != result[j].key }
  }

  var needs = find_needs(state, now)
  needs.sort_by(need => (need.tell_by, need.household[..]))
  prove every need in needs { is_real(need, state, now) }
  needs.group_by(need => need.household).entry_list()
}

fn find_needs(state: State, now: Moment) -> List<Need> {
  claim every need in result { is_real(need, state, now) }
  claim every id: Id {
    if state.notices.row(id) is some(notice) and notice.needs_call(now) {
      any need in result { need.notice == id }
    }
  }

  state.notices_to_call(now).map(id => need_of(state, id, now))
}

fn need_of(state: State, id: Id, now: Moment) -> Need {
  claim result.notice == id and is_real(result, state, now)

  need = state.notices.read(id, notice => Need {
    household: notice.order.household,
    notice: id,
    tell_by: notice.order.tell_by(),
    reason: notice.call_reason(now) else panic("the index has notices that need a call"),
  })

  need else panic("the index has only notices that exist")
}

fn call_to(state: State, id: Id, needs: [Need]) -> Call {
  claim result.household == id
  claim every now: Moment {
    if are_needs_of(id, needs, state, now) { is_right(result, state, now) }
  }

  household = state.households.get(id) else panic("a household is never removed")
  Call {
    household: id,
    languages: household.languages,
    details: household.details,
    phones: household.contacts().map(contact => contact.phone),
    notices: needs.map(need => topic_of(state, need)),
  }
}

// A Need has no text, so that only those on the page are copied.
fn topic_of(state: State, need: Need) -> CallTopic {
  topic = state.notices.read(need.notice, notice => CallTopic {
    notice: need.notice,
    kind: notice.order.kind(),
    appointment: jordan.show(notice.order.appointment),
    tell_by: jordan.show(need.tell_by),
    reason: need.reason,
    untold: notice.order.untold().map(appointment => jordan.show(appointment)),
    text: notice.text,
  })

  topic else panic("a notice is never removed")
}

// ## What the list has to say

spec fn is_real(need: Need, state: State, now: Moment) -> Bool {
  state.notices.row(need.notice) is some(notice)
    and notice.needs_call(now)
    and need.household == notice.order.household
    and need.tell_by == notice.order.tell_by()
    and need.reason == notice.reason_to_call(now)
}

spec fn needs_call_about(household: Id, id: Id, state: State, now: Moment) -> Bool {
  state.notices.row(id) is some(notice)
    and notice.order.household == household
    and notice.needs_call(now)
}

spec fn are_needs_of(household: Id, needs: [Need], state: State, now: Moment) -> Bool {
  needs.size > 0
    and (every need in needs { need.household == household and is_real(need, state, now) })
    and every id: Id {
      if needs_call_about(household, id, state, now) {
        any need in needs { need.notice == id }
      }
    }
}

// It has the household's approved phones, and just the notices that it needs a call about.
spec fn is_right(call: Call, state: State, now: Moment) -> Bool {
  household = state.households.row(call.household) else return false
  call.phones == household.contacts().map(contact => contact.phone)
    and call.notices.size > 0
    and (every topic in call.notices {
      needs_call_about(call.household, topic.notice, state, now)
        and state.notices.row(topic.notice) is some(notice)
        and topic.reason == notice.reason_to_call(now)
        and (topic.untold is none) == (notice.order.untold() is none)
        and topic.kind == notice.order.kind()
        and topic.text == notice.text
    })
    and every id: Id {
      if needs_call_about(call.household, id, state, now) {
        any topic in call.notices { topic.notice == id }
      }
    }
}
