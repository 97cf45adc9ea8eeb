// The stored data, and the rules that every change to it has to follow.
import server/saved_state
import server/store
import ./alphabets { Limits }
import ./households { Household }
import ./ids { Id }
import ./notices { Notice }
import ./quiet_hours { QuietHours }
import ./rejection
import ./templates { Bilingual }

pub data NoticeIndexes {
  queue: store.Index<(Id, Moment)>,    // The gateway whose turn it is, and since when.
  standby: store.Index<(Id, Moment)>,  // Each other gateway that could take over.
  undelivered: store.Index<Id>,        // By household.
  call_from: store.Index<Moment>,
}

pub NoticeIndexes is store.Indexes<Id, Notice> {
  fn add_keys(edit self, _id: Id, notice: Notice) {
    if notice.next_contact() is some(next) {
      @queue.add((next.gateway, notice.due))
      for other in notice.remaining_contacts() {
        if other.gateway != next.gateway { @standby.add((other.gateway, notice.due)) }
      }
    }

    if notice.delivered_at is none { @undelivered.add(notice.order.household) }
    if notice.call_from() is some(moment) { @call_from.add(moment) }
  }
}

pub data State {
  gateways: store.Table<Id, Limits> = store.Table(),
  templates: store.Table<Id, Bilingual> = store.Table(),
  households: store.Table<Id, Household> = store.Table(),
  notices: store.Table<Id, Notice, store.InMemory, NoticeIndexes> = store.Table(),
}

pub State is store.Tables

pub const database = saved_state.Database<State>.new()

pub State is saved_state.Stored {
  // This runs after every change, and nothing is saved if a rule is broken.
  fn rules(before: State, after: State, edit tx: saved_state.Tx) {
    numbers_match = after.notices.all_changes(
      before.notices,
      (id, _, _) => after.has_current_numbers(id),
    )
      and after.households.all_changes(before.households, (household, _, _) => {
        after.undelivered_notices(household).all(id => after.has_current_numbers(id))
      })

    tx.guard_rule("an undelivered notice has its household's approved numbers", numbers_match)

    notices_are_kept = after.notices.all_changes(before.notices, (_, was, now) => {
      was is none or (now?.order == was?.order and now?.text == was?.text)
    })

    tx.guard_rule("a notice is never removed or reworded", notices_are_kept)
  }
}

fn State.has_current_numbers(self, id: Id) -> Bool {
  notice = @notices.get(id) else return false
  household = @households.get(notice.order.household) else return false
  notice.delivered_at is not none or notice.contacts == household.contacts()
}

pub fn State.undelivered_notices(self, household: Id) -> List<Id> {
  @notices.all_with_key(it => it.undelivered, household).keys()
}

pub fn State.notice(self, id: Id) -> Notice {
  @notices.get(id) else fail rejection.missing("notice", id)
}

// The notice that has waited longest for this gateway, or else one that it can take over.
pub fn State.next_notice_for(self, gateway: Id, quiet: QuietHours, now: Moment) -> Id? {
  own = @notices.all_by(it => it.queue).under(gateway).through((gateway, now))
  if own.limit(1).keys() is [id] { return id }

  cutoff = try notices.overdue_cutoff(quiet, now)
  overdue = @notices.all_by(it => it.standby).under(gateway).through((gateway, cutoff))
  try overdue.limit(1).keys().first()
}
