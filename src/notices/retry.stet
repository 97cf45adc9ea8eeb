// RETRY, by which staff bring back the numbers that a notice has run out of.
part of notices

// The approved numbers that RETRY would bring back, in the staff's order.
pub fn Notice.numbers_to_retry(self) -> List<Contact> {
  claim every contact: Contact { result.has(contact) == @can_retry_number(contact) }
  claim result.first() == @contacts.first_where(contact => @can_retry_number(contact))

  if @has_expired { return [] }
  @contacts.filter(contact => {
    not @dropped.any(entry => entry.contact == contact and entry.reason is :does_not_fit)
  })
}

// RETRY would bring back this phone on this gateway.
pub spec fn Notice.can_retry_number(self, contact: Contact) -> Bool {
  not @has_expired and @contacts.has(contact) and every entry in @dropped {
    entry.contact != contact or entry.reason is :out_of_tries | :unreachable
  }
}

// RETRY would bring back this phone on some gateway, and so clears its tries on all of them.
spec fn Notice.can_retry_phone(self, phone: Phone) -> Bool {
  any contact in @contacts { contact.phone == phone and @can_retry_number(contact) }
}

// Gives those numbers three new tries at their missing parts.
pub fn Notice.retry(edit self, now: Moment) {
  require @status(now) is :no_number_left and not @numbers_to_retry().is_empty()

  // Just those phones come back, on every gateway, each with its count at 0. Only a drop for a
  // gateway's limits stays. Every attempt keeps its parts.
  claim every entry: Dropped {
    @dropped.has(entry)
      == ((old @dropped).has(entry)
        and (entry.reason is :does_not_fit or not (old self).can_retry_phone(entry.contact.phone)))
  }

  claim @attempts.size == old @attempts.size and every index, earlier in old @attempts {
    @attempts[index]
      == if (old self).can_retry_phone(earlier.contact.phone) {
        Attempt { ..earlier, tries: 0, is_retried: true }
      } else {
        earlier
      }
  }

  // It's sending, and the first of them in the staff's order has the turn.
  claim @status(now) is :sending and @delivered_at is none
  claim @next_contact() == @contacts.first_where(contact => (old self).can_retry_number(contact))

  // It's due at once, unless a wait isn't over. Then it's that number's, if the clock is right.
  claim @is_due_soonest(now)
  claim if (every attempt in @attempts { (attempt.last_try else now) <= now })
      and @due > max(now, @order.not_before()) {
    any attempt in @attempts {
      attempt.contact == @next_contact() and attempt.last_try is some(tried) and @due == tried + 10m
    }
  }

  // It leaves the call list, unless the household would then be forgotten.
  claim @needs_call(now)
    == (now >= @order.tell_by() - 24h or (old self).went_astray() or @order.untold() is not none)

  returning = @numbers_to_retry()
  phones = returning.map(contact => contact.phone)
  prove every phone: Phone { phones.has(phone) == (old self).can_retry_phone(phone) }
  reset_attempts(edit @attempts, phones)
  @dropped.retain(entry => entry.reason is :does_not_fit or not phones.has(entry.contact.phone))
  @latest = none
  prove every contact: Contact {
    is_open(contact, @contacts, @dropped) == returning.has(contact)
  }

  prove @contacts.first_where(contact => is_open(contact, @contacts, @dropped)) == returning[0]
  prove every contact in returning {
    contact == returning[0] or follows_open_number(contact, @contacts, @dropped)
  } by {
    others_follow_first(contact, @contacts, @dropped)
  }

  // The numbers behind the first wait when their turn comes. If the clock was put back, an hour
  // from now may be too soon for a takeover, so they wait now.
  is_put_back = @attempts.any(attempt => attempt.last_try is some(tried) and now < tried)
  waiting = if is_put_back { returning[..] } else { returning.first_items(1) }
  @due = end_of_waits(now, @order, @attempts, waiting, @dropped)
  prove @next_contact() == returning[0]
}

fn reset_attempts(edit sent: List<Attempt>, phones: [Phone]) {
  claim sent.size == old sent.size and every index, earlier in old sent {
    sent[index]
      == if phones.has(earlier.contact.phone) {
        Attempt { ..earlier, tries: 0, is_retried: true }
      } else {
        earlier
      }
  }

  for edit attempt in sent {
    if phones.has(attempt.contact.phone) { attempt.reset_for_retry() }
  }
}

proof fn others_follow_first(contact: Contact, approved: [Contact], dropped: [Dropped]) {
  claim if approved.first_where(other => is_open(other, approved, dropped)) is some(first) {
    contact == first
      or not is_open(contact, approved, dropped)
      or follows_open_number(contact, approved, dropped)
  }
}
