// The stored data, and the rules that every change to it has to follow.
import server/saved_state
import server/store
import ./alphabets { Limits }
import ./households { Household }
import ./ids { Id }
import ./notices { Notice }
import ./rejection
import ./templates { Bilingual }

pub data NoticeIndexes {
  queue: store.Index<(Id, Moment)>,  // The gateway whose turn it is, and since when.
}

pub NoticeIndexes is store.Indexes<Id, Notice> {
  fn add_keys(edit self, _id: Id, notice: Notice) {
    if notice.next_contact() is some(next) { @queue.add((next.gateway, notice.due)) }
  }
}

pub data State {
  gateways: store.Table<Id, Limits> = store.Table(),
  templates: store.Table<Id, Bilingual> = store.Table(),
  households: store.Table<Id, Household> = store.Table(),
  notices: store.Table<Id, Notice, store.InMemory, NoticeIndexes> = store.Table(),
}

pub State is store.Tables

pub const database = saved_state.Database<State>.new()

pub State is saved_state.Stored {
  fn rules(_before: State, _after: State, edit _tx: saved_state.Tx) {}
}

pub fn State.notice(self, id: Id) -> Notice {
  @notices.get(id) else fail rejection.missing("notice", id)
}

// The notice that has waited longest for this gateway.
pub fn State.next_notice_for(self, gateway: Id, now: Moment) -> Id? {
  try @notices.all_by(it => it.queue).under(gateway).through((gateway, now)).limit(1).keys().first()
}
