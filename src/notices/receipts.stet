// What a gateway's receipts do to a notice.
part of notices

// A part that `failed` is tried again. `unreachable` means that the number is out of service.
pub type Outcome = delivered | failed | unreachable

// A receipt counts however late it is, even if the notice has moved on to another number.
pub fn Notice.record(edit self, attempt: Size, part: Size, outcome: Outcome, now: Moment) {
  require attempt < @attempts.size and part < @attempts[attempt].parts.size

  // A part has arrived exactly if it had before, or if this receipt says so.
  claim every a: Int {
    every p: Int {
      has_arrived(@attempts, a, p)
        == (has_arrived(old @attempts, a, p)
          or (a == attempt and p == part and outcome is :delivered))
    }
  }

  // The last part to reach an approved phone delivers the notice, and no other receipt does.
  claim if old @delivered_at is none {
    if is_whole_on_approved_phone(@attempts, @contacts) {
      @delivered_at == now
    } else {
      @delivered_at is none
    }
  }

  // From the appointment on, it doesn't change why a delivered notice is listed, or whether it is.
  // That no HOUSEHOLD does is only tested.
  claim if now < @order.appointment {
    @stays_withdrawn == old @stays_withdrawn
  } else {
    old @delivered_at is none or @went_astray() == (old self).went_astray()
  }

  // It ends the wait only if it drops the number that's being tried.
  spec drops =
    outcome is :unreachable and has_counted_try(old @attempts, old @attempts[attempt].contact.phone)
  spec ends_wait = drops and old @latest == old @attempts[attempt].contact
  claim @is_rescheduled(old self, ends_wait, now)
  claim @starts_turn_afresh(old self, now)

  // It drops a number just if it says that it's unreachable, and RETRY isn't still to try it again.
  claim every entry in @dropped[old @dropped.size..] {
    drops and entry.contact == @attempts[attempt].contact
  }

  claim if drops {
    any entry in @dropped { entry.contact == @attempts[attempt].contact }
  }

  if now >= @order.appointment and @delivered_at is not none { @stays_withdrawn = @is_withdrawn() }
  @attempts[attempt].record(part, outcome is :delivered)
  if outcome is :unreachable { @drop_unreachable(@attempts[attempt].contact, now) }
  @check_delivery(now)
}

fn Notice.drop_unreachable(edit self, contact: Contact, now: Moment) {
  if @is_owed_a_try(contact.phone) { return }

  var routing = @routing()
  routing.dropped.push_unique(Dropped { contact, reason: :unreachable })
  if @latest == contact {
    routing.latest = none
    reroute(edit self, routing, min(@due, now), now)
  } else if @contacts.first_where(other => not is_dropped(other, @dropped)) == contact {
    reroute(edit self, routing, @due, now)
  } else {
    @dropped = routing.dropped  // It wasn't next, so neither the turn nor the wait changes.
  }
}

// RETRY has brought this phone back and it hasn't been tried since, so any receipt from it is for a
// try that staff have already written off.
fn Notice.is_owed_a_try(self, phone: Phone) -> Bool {
  @attempts.all(attempt => attempt.contact.phone != phone or attempt.tries == 0)
}

// A phone whose approval was withdrawn may be a stranger's, so reaching it doesn't count.
fn Notice.check_delivery(edit self, now: Moment) {
  if @has_reached_household() and @delivered_at is none { @delivered_at = now }
}

fn Notice.has_reached_household(self) -> Bool {
  claim result == is_whole_on_approved_phone(@attempts, @contacts)

  @attempts.any(attempt => attempt.is_complete() and @is_approved(attempt.contact.phone))
}

fn Notice.is_approved(self, phone: Phone) -> Bool {
  @contacts.any(contact => contact.phone == phone)
}

pub spec fn has_arrived(sent: [Attempt], attempt: Int, part: Int) -> Bool {
  0 <= attempt < sent.size
    and 0 <= part < sent[attempt].parts.size
    and sent[attempt].parts[part].state is :delivered
}
