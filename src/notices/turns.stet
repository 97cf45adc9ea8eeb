// Which number a notice goes to next, by which gateway, and when.
part of notices

// The notice is still wanted, and this number is approved and hasn't been dropped.
pub spec fn Notice.may_try(self, contact: Contact) -> Bool {
  @delivered_at is none
    and @closure is none
    and not @has_expired
    and is_open(contact, @contacts, @dropped)
}

// It's this gateway's turn, or it has a number to try and the other has been silent for an hour.
pub spec fn Notice.is_due_for(self, gateway: Id, quiet: QuietHours, now: Moment) -> Bool {
  (@next_contact()?.gateway == gateway and @due <= now)
    or (overdue_cutoff(quiet, now) is some(cutoff) and @due <= cutoff and @has_route_by(gateway))
}

pub spec fn Notice.has_route_by(self, gateway: Id) -> Bool {
  any contact in @contacts { contact.gateway == gateway and @may_try(contact) }
}

pub fn Notice.remaining_contacts(self) -> List<Contact> {
  claim every contact: Contact { result.has(contact) == @may_try(contact) }

  if @delivered_at is not none or @closure is not none or @has_expired { return [] }
  @contacts.filter(contact => not is_dropped(contact, @dropped))
}

// A number keeps its turn until it's dropped.
pub fn Notice.next_contact(self) -> Contact? {
  claim match result {
    some(contact) => @may_try(contact)
    none => every contact in @contacts { not @may_try(contact) }
  }

  // It's the number that was tried last, or else the household's first choice of those left.
  claim if @latest is some(latest) and @may_try(latest) {
    result == latest
  } else {
    result == @contacts.first_where(contact => @may_try(contact))
  }

  remaining = @remaining_contacts()
  if @latest is some(latest) and remaining.has(latest) { return latest }
  try remaining.first()
}

// The gateway whose turn it is.
fn Notice.turn(self) -> Id? { @next_contact()?.gateway }

// This gateway has a number to try, but it's another's turn.
pub fn Notice.is_on_standby(self, gateway: Id) -> Bool {
  claim result == (@has_route_by(gateway) and @turn() != gateway)

  @turn() != gateway and @remaining_contacts().any(contact => contact.gateway == gateway)
}

// The start of the hour after which this gateway can take over. It's when the notice falls due, or
// an hour before the gateway had one of its numbers if that's later.
pub fn Notice.standby_since(self, gateway: Id) -> Moment {
  joined = @joined.get(gateway) else return @due
  max(@due, joined - gateway_wait)
}

fn Notice.contact_for(self, gateway: Id, quiet: QuietHours, now: Moment) -> Contact? {
  // If the notice is due, that number has waited out its last try.
  claim if result is some(contact) and @due <= now {
    every attempt in @attempts {
      if attempt.contact == contact and attempt.last_try is some(tried) { tried + 10m <= now }
    }
  }

  next = try @next_contact()
  proof first_follows_none(@contacts, @dropped)
  prove @latest is not none or not follows_open_number(next, @contacts, @dropped)
  if next.gateway == gateway { return next }
  if @due > try overdue_cutoff(quiet, now) { return none }
  try @remaining_contacts().first_where(contact => contact.gateway == gateway)
}

proof fn first_follows_none(approved: [Contact], dropped: [Dropped]) {
  claim if approved.first_where(other => is_open(other, approved, dropped)) is some(first) {
    not follows_open_number(first, approved, dropped)
  }
}

// ## Changing whose turn it is

// The fields that decide which number is next.
data Routing { contacts: List<Contact>, dropped: List<Dropped>, latest: Contact? }

fn Notice.routing(self) -> Routing {
  Routing { contacts: @contacts, dropped: @dropped, latest: @latest }
}

// Gives a notice its new routing, and makes it due at `from` or as soon after as its waits allow.
// If that passes the turn to another gateway, that one's hour begins no earlier than now.
//
// Each caller has its own limits on what it may change, so Notice's claims about every method are
// proved of the callers, and this isn't a method.
fn reroute(edit notice: Notice, take routing: Routing, from: Moment, now: Moment) {
  proved require every entry: Dropped {
    entry.reason is not :out_of_tries or routing.dropped.has(entry) == notice.dropped.has(entry)
  }

  turn = notice.turn()
  Routing { contacts, dropped, latest } = take routing
  has_new_contacts = contacts != notice.contacts
  notice.due = end_of_waits(from, notice.order, notice.attempts, contacts, dropped)
  notice.contacts = contacts
  notice.dropped = dropped
  notice.latest = latest

  // A phone that's approved again may have every part already, and then nobody has the turn.
  if has_new_contacts { notice.check_delivery(now) }
  if notice.turn() != turn { notice.due = max(notice.due, now) }
}

// A number that's approved again may have been tried a moment ago. This puts `from` off until each
// number that may still be tried has had its time for receipts.
fn end_of_waits(
  from: Moment,
  order: Order,
  sent: [Attempt],
  contacts: [Contact],
  dropped: [Dropped],
) -> Moment {
  // It's the earliest moment that's late enough.
  spec start = end_of_chain_wait(from, order, contacts)
  claim result >= start and every attempt in sent {
    if attempt.last_try is some(tried) and is_open(attempt.contact, contacts, dropped) {
      tried + 10m <= result
    }
  }

  claim result == start or any attempt in sent {
    is_open(attempt.contact, contacts, dropped)
      and attempt.last_try is some(tried)
      and result == tried + 10m
  }

  var end = end_of_chain_wait(from, order, contacts)
  for attempt in sent {
    is_remaining = contacts.has(attempt.contact) and not is_dropped(attempt.contact, dropped)
    if is_remaining and attempt.last_try is some(tried) { end = max(end, tried + receipt_wait) }
  }

  end
}

// The wait for receipts goes on or is cut short, and a new gateway's wait begins now.
spec fn Notice.is_rescheduled(self, earlier: Notice, ends_wait: Bool, now: Moment) -> Bool {
  @is_due_soonest(if ends_wait { min(earlier.due, now) } else { earlier.due })
    or (@turn() != earlier.turn() and earlier.due < now and @due == now)
}

// A gateway that has just got its turn isn't blamed for the time before.
spec fn Notice.starts_turn_afresh(self, earlier: Notice, now: Moment) -> Bool {
  @turn() is none or @turn() == earlier.turn() or @due >= now
}
