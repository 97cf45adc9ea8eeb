// One notice on its way to a household, and the rules for changing it. Nothing here waits or reads
// the clock, and other modules can't write a notice's fields. This file has the fields and what's
// always true of them, and each of its parts has one job.
part notices/turns, notices/releases, notices/receipts, notices/numbers, notices/retry
part notices/endings, notices/status

import bytes
import server/store
import ./alphabets { Limits }
import ./attempts { Attempt }
import ./households { Contact, Phone }
import ./ids { Id }
import ./orders { Order, earliest_moment, start_of_last_day }
import ./parts
import ./quiet_hours { QuietHours }
import ./takeovers { gateway_wait, overdue_cutoff }

const max_tries = 3
const receipt_wait = 10m

// Nothing recalls the parts that a gateway holds, so it may hold them only this long.
pub const max_hold = 10m

// Why a number is no longer tried.
pub type DropReason = out_of_tries | unreachable | does_not_fit
pub data Dropped { contact: Contact, reason: DropReason }

fn is_dropped(contact: Contact, dropped: [Dropped]) -> Bool {
  dropped.any(entry => entry.contact == contact)
}

// How staff ended a notice.
pub type Closure = called | canceled | replaced(Id)

pub type Notice {
  pub readonly order: Order,
  pub readonly text: Text,
  pub readonly contacts: List<Contact>,  // The household's approved numbers, while it follows them.
  pub readonly dropped: List<Dropped> = [],
  pub readonly attempts: List<Attempt> = [],
  latest: Contact? = none,   // Where the last release went.
  pub readonly due: Moment,  // Nothing is released before this.
  pub readonly delivered_at: Moment? = none,
  pub readonly closure: Closure? = none,
  has_expired: Bool = false,      // This takes it out of the gateways' queues.
  stays_withdrawn: Bool = false,  // Receipts came too late to take it off the call list.
  // For each gateway, the moment that staff first gave this notice a number on it, since it can't
  // take over before then. That's `earliest_moment` for the numbers that the notice began with. The
  // map is empty until the numbers first change.
  joined: Map<Id, Moment> = Map(),
} where not text.is_empty()
  // It counts as delivered only when every part has reached the same number.
  claim if @delivered_at is not none { is_whole_on_one_phone(@attempts) }

  // Each attempt's parts rejoin to the exact text.
  claim every attempt in @attempts { attempt.bodies().join("") == @text }

  // A number is out of tries after its third, and not before.
  // allow(slow-guard): a notice has only a few attempts and dropped numbers
  claim every attempt in @attempts {
    attempt.tries < 3 or (attempt.tries == 3 and is_out_of_tries(@dropped, attempt.contact))
  }

  // allow(slow-guard): as above
  claim every entry in @dropped {
    if entry.reason is :out_of_tries {
      any attempt in @attempts { attempt.contact == entry.contact and attempt.tries == 3 }
    }
  }

  // It isn't due within ten minutes of a try at a number that it may go to again. Just after RETRY,
  // a number behind the first needn't have waited yet, as a takeover is still an hour off.
  // allow(slow-guard): as above
  claim every attempt in @attempts {
    if attempt.last_try is some(tried) and is_open(attempt.contact, @contacts, @dropped) {
      tried + 10m <= @due
        or (tried <= @due
          and @latest is none
          and follows_open_number(attempt.contact, @contacts, @dropped))
    }
  }

  // Whatever changes, it isn't due at any number while an earlier notice's parts may be sent.
  claim @contacts.is_empty() or @order.not_before() <= @due

  // Nothing that staff or a receipt can do sends it to the back of its gateway's queue.
  claim every method except [release] { @keeps_its_place(old self) }

  // Only a release counts as a try, and only RETRY starts the count again.
  claim every method except [release] { @has_tries_of(old self) }
  claim every method except [release, retry] {
    every index, attempt in old @attempts { @attempts.get(index)?.tries == attempt.tries }
  }

  // A number that was tried keeps its turn for as long as it may be tried, and only a try gives
  // one.
  claim every method except [release, restore_numbers, retry] {
    @latest == old @latest or (@latest is none and old @latest is some(was) and not @may_try(was))
  }

  // A number that was dropped stays dropped, unless a higher limit or RETRY brings it back.
  claim every method except [restore_numbers, retry] { (old @dropped).is_prefix_of(@dropped) }

  // A phone that RETRY brought back, with its tries at 0, is tried again before it's dropped for
  // anything but a gateway's limits.
  claim every method {
    every entry in @dropped {
      (old @dropped).has(entry)
        or entry.reason is :does_not_fit
        or has_counted_try(@attempts, entry.contact.phone)
    }
  }

  // A new attempt breaks no character, and its parts are never cut again.
  claim every method {
    every index, attempt in @attempts {
      match (old @attempts).get(index) {
        some(earlier) => attempt.bodies() == earlier.bodies()
        none => parts.keep_whole(attempt.bodies(), parts.characters_of(@text))
      }
    }
  }

  // An attempt never moves to another number, so parts on different phones can't add up.
  claim every method {
    every index, attempt in old @attempts { @attempts.get(index)?.contact == attempt.contact }
  }

  // Only a release finds that it has expired.
  claim every method except [release] { @has_expired == old @has_expired }

  // Only a receipt can come too late.
  claim every method except [record] { @stays_withdrawn == old @stays_withdrawn }

  // Only staff end a notice.
  claim every method except [close] { @closure == old @closure }

  // Nothing undoes a delivery.
  claim every method {
    if old @delivered_at is not none { @delivered_at == old @delivered_at }
  }

  // Reaching only a withdrawn phone isn't a delivery.
  claim every method {
    if old @delivered_at is none and @delivered_at is not none {
      is_whole_on_approved_phone(@attempts, @contacts)
    }
  }

  // Only a change to the household changes the numbers, and nothing changes what was asked for.
  claim every method except [set_contacts] { @contacts == old @contacts }
  claim every method { identical(@order, old @order) and @text == old @text }

pub spec fn is_whole_on_approved_phone(sent: [Attempt], approved: [Contact]) -> Bool {
  any attempt in sent {
    (every part in attempt.parts { part.state is :delivered })
      and any contact in approved { contact.phone == attempt.contact.phone }
  }
}

spec fn is_whole_on_one_phone(sent: [Attempt]) -> Bool {
  any attempt in sent {
    every part in attempt.parts { part.state is :delivered }
  }
}

spec fn is_out_of_tries(dropped: [Dropped], contact: Contact) -> Bool {
  any entry in dropped { entry.contact == contact and entry.reason is :out_of_tries }
}

// The phone has been tried, on some gateway, since any RETRY that brought it back.
spec fn has_counted_try(sent: [Attempt], phone: Phone) -> Bool {
  any attempt in sent { attempt.contact.phone == phone and attempt.tries > 0 }
}

spec fn is_open(contact: Contact, approved: [Contact], dropped: [Dropped]) -> Bool {
  approved.has(contact) and every entry in dropped { entry.contact != contact }
}

// The staff's order puts another number that may be tried before this one.
spec fn follows_open_number(contact: Contact, approved: [Contact], dropped: [Dropped]) -> Bool {
  any index, other in approved {
    (every entry in dropped { entry.contact != other })
      and every earlier in 0..=index { approved[earlier] != contact }
  }
}

// It's due at `from`, unless it has to wait out the ten minutes of its chain's last try, or of some
// number's.
spec fn Notice.is_due_soonest(self, from: Moment) -> Bool {
  @due == from
    or (@due > from and @due == @order.not_before() and not @contacts.is_empty())
    or @due > from and any attempt in @attempts {
      is_open(attempt.contact, @contacts, @dropped)
        and attempt.last_try is some(tried)
        and @due == tried + 10m
    }
}

// While the turn stays with one gateway, the notice isn't put off, except to wait out a try.
spec fn Notice.keeps_its_place(self, earlier: Notice) -> Bool {
  @turn() != earlier.turn() or @due <= earlier.due or @is_due_soonest(earlier.due)
}

// This is the same notice as `earlier`, and it's still delivered if that was. Staff haven't ended
// it since, and if they had before, it hasn't been tried since.
pub spec fn Notice.continues(self, earlier: Notice) -> Bool {
  identical(@order, earlier.order)
    and @text == earlier.text
    and (earlier.delivered_at is none or @delivered_at == earlier.delivered_at)
    and @closure == earlier.closure
    and (@closure is none or @has_tries_of(earlier))
}

pub spec fn Notice.has_tries_of(self, earlier: Notice) -> Bool {
  @attempts.size == earlier.attempts.size
    and every index, attempt in @attempts { attempt.last_try == earlier.attempts[index].last_try }
}

// Each of its tries was at least ten minutes before this moment. This leaves out tries that an
// older build saved without their time.
pub spec fn Notice.has_lapsed_by(self, moment: Moment) -> Bool {
  every attempt in @attempts {
    if attempt.last_try is some(tried) { tried + 10m <= moment }
  }
}

pub Notice is store.Row

pub fn Notice.new(order: Order, text: Str, contacts: [Contact], now: Moment) -> Notice {
  require not text.is_empty()
  claim result.contacts == contacts and identical(result.order, order)
  claim result.due == if contacts.is_empty() { now } else { max(now, order.not_before()) }
  claim result.attempts.is_empty() and result.dropped.is_empty()
  claim result.delivered_at is none and result.closure is none and not result.has_expired
  claim not result.stays_withdrawn

  Notice { order, text, contacts, due: end_of_chain_wait(now, order, contacts) }
}

// A correction waits until its chain's parts have lapsed. With no number to go to, it needs a call
// at once, and waits only when it's given one.
fn end_of_chain_wait(from: Moment, order: Order, contacts: [Contact]) -> Moment {
  if contacts.is_empty() { from } else { max(from, order.not_before()) }
}

// Roughly how many bytes it takes to save.
pub fn Notice.saved_size(self) -> Int {
  bytes.memory_size(self) else panic("a notice holds nothing that can't be measured")
}
