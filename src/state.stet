// The stored data, and the rules that every change to it has to follow.
import server/saved_state
import server/store
import ./alphabets { Limits }
import ./households { Household }
import ./ids { Id }
import ./notices { Notice }
import ./rejection
import ./templates { Bilingual }

pub data State {
  gateways: store.Table<Id, Limits> = store.Table(),
  templates: store.Table<Id, Bilingual> = store.Table(),
  households: store.Table<Id, Household> = store.Table(),
  notices: store.Table<Id, Notice> = store.Table(),
}

pub State is store.Tables

pub const database = saved_state.Database<State>.new()

pub State is saved_state.Stored {
  fn rules(_before: State, _after: State, edit _tx: saved_state.Tx) {}
}

pub fn State.notice(self, id: Id) -> Notice {
  @notices.get(id) else fail rejection.missing("notice", id)
}
