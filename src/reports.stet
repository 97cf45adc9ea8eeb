// What staff can read.
import json { Json }
import ./ids { Id }
import ./jordan
import ./state { State }

pub data NoticeReport is Json { household: Id, appointment: Text, text: Text }

pub fn status(state: State, id: Id) -> NoticeReport {
  notice = state.notice(id)
  NoticeReport {
    household: notice.order.household,
    appointment: jordan.show(notice.order.appointment),
    text: notice.text,
  }
}
