// What staff can read.
import json { Json }
import ./attempts { PartState }
import ./households { Phone }
import ./ids { Id }
import ./jordan
import ./notices { DropReason, Status }
import ./state { State }

pub data NoticeReport is Json {
  status: Status,
  household: Id,
  appointment: Text,
  text: Text,
  attempts: List<AttemptReport>,
  dropped: List<DropReport>,
}

pub data AttemptReport { phone: Phone, gateway: Id, tries: Size, parts: List<PartState> }
pub data DropReport { phone: Phone, reason: DropReason }

pub fn status(state: State, id: Id, now: Moment) -> NoticeReport {
  notice = state.notice(id)
  NoticeReport {
    status: notice.status(now),
    household: notice.order.household,
    appointment: jordan.show(notice.order.appointment),
    text: notice.text,
    attempts: notice.attempts.map(attempt => AttemptReport {
      phone: attempt.contact.phone,
      gateway: attempt.contact.gateway,
      tries: attempt.tries,
      parts: attempt.parts.map(part => part.state),
    }),
    dropped: notice.dropped.map(dropped => DropReport {
      phone: dropped.contact.phone,
      reason: dropped.reason,
    }),
  }
}
