// The stored data, the rules that every change to it has to follow, and lookups of its rows.
import server/saved_state
import server/store
import ./alphabets { Limits }
import ./chains
import ./households { Household }
import ./ids { Id }
import ./notices { Notice }
import ./orders { Place, start_of_last_day }
import ./rejection { Rejection }
import ./templates { Bilingual }

// A command that rewrites many notices stops here, as the store refuses a change of over 64 MiB.
pub const enough_bytes = 16 << 20

pub data NoticeIndexes {
  queue: store.Index<(Id, Moment)>,      // The gateway whose turn it is, and when it's due.
  standby: store.Index<(Id, Moment)>,    // Each other gateway, and when its hour of waiting began.
  unfit: store.Index<Id>,                // Each gateway whose limits cost it a number.
  chain: store.Index<Id>,                // For a correction, the first notice in its chain.
  household: store.Index<(Id, Moment)>,  // Its household, and then its `tell_by`.

  // A page of the call list is read from `place` and `early_place`, which are in the list's order,
  // but also have notices that need no call yet. So the list's `total` comes from `call_from`,
  // which finds just those that need one now.
  call_from: store.Index<Moment>,   // When it needs a call, if nothing changes.
  place: store.Index<Place>,        // Where it would be listed, if it may come to need a call.
  early_place: store.Index<Place>,  // The same, if that's to be before its last day.
}

pub NoticeIndexes is store.Indexes<Id, Notice> {
  fn add_keys(edit self, _id: Id, notice: Notice) {
    if notice.next_contact() is some(next) {
      @queue.add((next.gateway, notice.due))
      add_standbys(edit @standby, notice, next.gateway)
    }

    add_unfit(edit @unfit, notice)
    if notice.order.correction is some(correction) { @chain.add(correction.first) }
    @household.add((notice.order.household, notice.order.tell_by()))
    if notice.call_from() is some(moment) {
      @call_from.add(moment)
      @place.add(notice.order.place())
      if moment < start_of_last_day(notice.order.tell_by()) {
        @early_place.add(notice.order.place())
      }
    }
  }
}

// A proof can follow the indexes only while these loops are kept out of add_keys.
fn add_standbys(edit standby: store.Index<(Id, Moment)>, notice: Notice, in_turn: Id) {
  claim every key: (Id, Moment) {
    standby.has(key) == ((old standby).has(key) or is_standby_key(key, notice, in_turn))
  }

  remaining = notice.remaining_contacts()
  for done, other in remaining {
    invariant every key: (Id, Moment) {
      standby.has(key)
        == ((old standby).has(key)
          or (key.0 != in_turn
            and key.1 == notice.standby_since(key.0)
            and any i in 0..done { remaining[i].gateway == key.0 }))
    }

    if other.gateway != in_turn {
      standby.add((other.gateway, notice.standby_since(other.gateway)))
    }
  }
}

// It's on standby for each other gateway that has a number to try, and no more.
spec fn is_standby_key(key: (Id, Moment), notice: Notice, in_turn: Id) -> Bool {
  opaque
  key.0 != in_turn and notice.has_route_by(key.0) and key.1 == notice.standby_since(key.0)
}

fn add_unfit(edit unfit: store.Index<Id>, notice: Notice) {
  claim every key: Id {
    unfit.has(key) == ((old unfit).has(key) or notice.is_stopped_by(key))
  }

  gateways = notice.unfit_gateways()
  for done, gateway in gateways {
    invariant every key: Id {
      unfit.has(key) == ((old unfit).has(key) or gateways[..done].has(key))
    }

    unfit.add(gateway)
  }
}

pub data State {
  gateways: store.Table<Id, Limits> = store.Table(),
  templates: store.Table<Id, Bilingual> = store.Table(),
  households: store.Table<Id, Household> = store.Table(),
  notices: store.Table<Id, Notice, store.InMemory, NoticeIndexes> = store.Table(),
}

pub State is store.Tables

pub const database = saved_state.Database<State>.new()

pub State is saved_state.Stored {
  // This runs after every change, and nothing is saved if a rule is broken. Each rule is also
  // proved of every command, including any that's added later.
  fn rules(before: State, after: State, edit tx: saved_state.Tx) {
    // A delivered notice that an older build saved may have old numbers until its household is
    // saved.
    numbers_match = after.notices.all_changes(
      before.notices,
      (id, _, notice) => notice?.delivered_at is not none or after.has_current_numbers(id),
    )
      and after.households.all_changes(before.households, (household, _, _) => {
        after.notices_following(household, tx.now).all(id => after.has_current_numbers(id))
      })

    tx.guard_rule("a notice has its household's approved numbers", numbers_match)

    notices_are_kept = after.notices.all_changes(before.notices, (_, was, now) => {
      was is none or (now?.order == was?.order and now?.text == was?.text)
    })

    kept_notices = tx.keeps_rule("a notice is never removed or reworded", notices_are_kept)
    proved require kept_notices

    deliveries_stand = after.notices.all_changes(before.notices, (_, was, now) => {
      was?.delivered_at is none or now?.delivered_at == was?.delivered_at
    })

    kept_deliveries = tx.keeps_rule("a delivery is never undone", deliveries_stand)
    proved require kept_deliveries

    if not tx.skips_proof {
      proved require if before.is_valid() { after.is_valid() }
      proved require if before.is_valid() { numbers_match }
      proved require every now: Moment {
        if now >= tx.now and before.is_up_to_date(now) { after.is_up_to_date(now) }
      }

      proved require if chains.are_sound(before) { chains.are_sound(after) }
      proved require every now: Moment {
        if now >= tx.now and chains.are_sound(before) and chains.are_told_in_time(before, now) {
          chains.are_told_in_time(after, now)
        }
      }
    }
  }
}

// Each notice has a household, and until it's delivered it has that household's approved numbers.
// Each of those is on a gateway whose limits are known.
pub spec fn State.is_valid(self) -> Bool {
  (every id: Id {
    if @notices.row(id) is some(notice) {
      @households.row(notice.order.household) is some(household)
        and (notice.delivered_at is not none or notice.contacts == household.contacts())
    }
  })
    and every id: Id {
      if @households.row(id) is some(household) {
        every number in household.numbers { @gateways.row(number.gateway) is not none }
      }
    }
}

// Each notice that still follows its household's numbers has them, even if it's delivered. Every
// command keeps this true, but it may be false of a delivered notice that an older build saved, or
// if the clock is put back from after an appointment.
pub spec fn State.is_up_to_date(self, now: Moment) -> Bool {
  every id: Id {
    if @notices.row(id) is some(notice) and notice.follows_numbers(now) {
      @households.row(notice.order.household) is some(household)
        and notice.contacts == household.contacts()
    }
  }
}

pub proof fn new_state_is_valid(now: Moment) {
  claim State {}.is_valid() and State {}.is_up_to_date(now)
}

// If a notice has reached only phones that are no longer its household's, it needs a call. This
// leaves out the same cases as `is_up_to_date`.
pub proof fn wrong_number_gets_a_call(state: State, id: Id, now: Moment) {
  require state.is_up_to_date(now)
  claim if state.notices.row(id) is some(notice)
      and state.households.row(notice.order.household) is some(household)
      and notice.closure is none
      and now < notice.order.appointment
      and only_strangers_have(notice, household) {
    notice.needs_call(now)
  }
}

spec fn only_strangers_have(notice: Notice, household: Household) -> Bool {
  (any attempt in notice.attempts { attempt.is_complete() }) and every attempt in notice.attempts {
    every number in household.numbers {
      not (number.approved and number.phone == attempt.contact.phone and attempt.is_complete())
    }
  }
}

fn State.has_current_numbers(self, id: Id) -> Bool {
  notice = @notices.get(id) else return false
  household = @households.get(notice.order.household) else return false
  notice.contacts == household.contacts()
}

// ## Lookups

// The notices that a change to this household's numbers applies to.
pub fn State.notices_following(self, household: Id, now: Moment) -> List<Id> {
  claim every id: Id { result.has(id) == @is_following(id, household, now) }

  @notices_of(household)
    .filter(id => @notices.read(id, notice => notice.follows_numbers(now)) == true)
}

pub fn State.notices_of(self, household: Id) -> List<Id> {
  claim every id: Id {
    result.has(id) == (@notices.row(id) is some(notice) and notice.order.household == household)
  }

  @notices.all_by(it => it.household).under(household).keys()
}

pub spec fn State.is_following(self, id: Id, household: Id, now: Moment) -> Bool {
  @notices.row(id) is some(notice)
    and notice.order.household == household
    and notice.follows_numbers(now)
}

// The notices that lost a number to this gateway's limits, and could still be sent.
pub fn State.notices_stopped_by(self, gateway: Id, now: Moment) -> List<Id> {
  claim every id: Id { result.has(id) == @is_stopped(id, gateway, now) }

  @notices
    .all_with_key(it => it.unfit, gateway)
    .keys()
    .filter(id => @notices.read(id, notice => now < notice.order.appointment) == true)
}

pub spec fn State.is_stopped(self, id: Id, gateway: Id, now: Moment) -> Bool {
  @notices.row(id) is some(notice)
    and notice.is_stopped_by(gateway)
    and now < notice.order.appointment
}

pub fn State.notices_to_call(self, now: Moment) -> List<Id> {
  claim every id: Id {
    result.has(id) == (@notices.row(id) is some(notice) and notice.needs_call(now))
  }

  @notices.all_by(it => it.call_from).through(now).keys()
}

pub fn State.household(self, id: Id) -> Household {
  @households.get(id) else fail rejection.missing("household", id)
}

pub fn State.notice(self, id: Id) -> Notice {
  @notices.get(id) else fail rejection.missing("notice", id)
}

// A plain notice and all of its corrections.
pub fn State.chain_from(self, first: Id) -> List<Id> {
  claim every id: Id {
    result.has(id) == (id == first or chains.chain_of(self, id) == first)
  }

  [first] + @notices.all_with_key(it => it.chain, first).keys()
}

// Staff can act only on the latest notice in a chain.
pub fn State.unreplaced_notice(self, id: Id) -> Notice {
  notice = @notice(id)
  if notice.replaced_by() is some(next) { fail Rejection(:exists, "{id} was replaced by {next}") }
  notice
}
