// What staff can read.
import json { Json }
import ./attempts { PartState }
import ./households { Phone }
import ./ids { Id }
import ./jordan
import ./notices { CallReason, DropReason, Status }
import ./state { State }
import ./templates { Details, Languages }

const households_per_page = 100

pub data NoticeReport is Json {
  status: Status,
  household: Id,
  appointment: Text,
  text: Text,
  attempts: List<AttemptReport>,
  dropped: List<DropReport>,
}

pub data AttemptReport { phone: Phone, gateway: Id, tries: Size, parts: List<PartState> }
pub data DropReport { phone: Phone, reason: DropReason }

pub fn status(state: State, id: Id, now: Moment) -> NoticeReport {
  notice = state.notice(id)
  NoticeReport {
    status: notice.status(now),
    household: notice.order.household,
    appointment: jordan.show(notice.order.appointment),
    text: notice.text,
    attempts: notice.attempts.map(attempt => AttemptReport {
      phone: attempt.contact.phone,
      gateway: attempt.contact.gateway,
      tries: attempt.tries,
      parts: attempt.parts.map(part => part.state),
    }),
    dropped: notice.dropped.map(dropped => DropReport {
      phone: dropped.contact.phone,
      reason: dropped.reason,
    }),
  }
}

// ## The call list

pub data CallsRequest is Json { skip: Size = 0 }

pub data CallList is Json { total: Size, households: List<Call> }

pub data Call {
  household: Id,
  languages: Languages,
  details: Details,
  phones: List<Phone>,
  notices: List<CallTopic>,
}

pub data CallTopic { notice: Id, appointment: Text, reason: CallReason }

data Need { household: Id, notice: Id, appointment: Moment, reason: CallReason }

// Lists each household once, in the order of their earliest appointments.
pub fn calls(state: State, request: CallsRequest, now: Moment) -> CallList {
  var needs = List<Need>()
  for row in state.notices.all_by(it => it.call_from).through(now) {
    notice = row.value()
    needs.push(Need {
      household: notice.order.household,
      notice: row.key(),
      appointment: notice.order.appointment,
      reason: notice.call_reason(now) else panic("the index has notices that need a call"),
    })
  }

  needs.sort_by(need => (need.appointment, need.household[..]))
  groups = needs.group_by(need => need.household).entry_list()
  page = groups[min(request.skip, groups.size)..].first_items(households_per_page)
  CallList {
    total: groups.size,
    households: page.map(group => call_to(state, group.key, group.value)),
  }
}

fn call_to(state: State, id: Id, needs: [Need]) -> Call {
  household = state.households.get(id) else panic("a household is never removed")
  Call {
    household: id,
    languages: household.languages,
    details: household.details,
    phones: household.contacts().map(contact => contact.phone),
    notices: needs.map(need => CallTopic {
      notice: need.notice,
      appointment: jordan.show(need.appointment),
      reason: need.reason,
    }),
  }
}
