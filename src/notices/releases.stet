// A try, which gives a gateway the parts that a number still lacks.
part of notices

// Returns the index of the attempt whose missing parts this gateway is to send now, if any.
pub fn Notice.release(
  edit self,
  gateway: Id,
  limits: Limits,
  quiet: QuietHours,
  now: Moment,
) -> Size? {
  // Nothing is released during quiet hours or after the appointment, or once the notice has ended.
  claim if result is not none { not quiet.include(now) and now < old @order.appointment }
  claim if result is not none { old @delivered_at is none and old @closure is none }

  // A correction waits for the earlier notices in its chain.
  claim if result is not none { @order.not_before() <= now }

  // It goes to an approved number, by that number's gateway, in parts that fit.
  claim if result is some(index) {
    index < @attempts.size
      and (old @contacts).has(@attempts[index].contact)
      and @attempts[index].contact.gateway == gateway
      and @attempts[index].is_accepted(limits)
  }

  // Each release is counted as one try, at a number that hasn't been dropped.
  claim every index: Size {
    tries_of(@attempts, index)
      == tries_of(old @attempts, index) + if result == index { 1 } else { 0 }
  }

  claim if result is some(index) {
    every entry in old @dropped { entry.contact != @attempts[index].contact }
  }

  // Tries at one number are at least ten minutes apart, and the next is due after exactly ten.
  claim if result is some(index) {
    @attempts[index].last_try == now
      and @due == now + 10m
      and old @due <= now
      and every earlier in old @attempts {
        if earlier.contact == @attempts[index].contact and earlier.last_try is some(tried) {
          tried + 10m <= now
        }
      }
  }

  claim every index, earlier in old @attempts { result == index or @attempts[index] == earlier }

  // A number is sent the whole text again only if its last parts no longer fit. After RETRY, one of
  // those has to be missing. That this still holds once a receipt has come is only tested.
  claim if result is some(index) and index >= old @attempts.size {
    last_attempt =
      (old @attempts).find_last_where(attempt => attempt.contact == @attempts[index].contact)
    if last_attempt is some(earlier) {
      not (old @attempts)[earlier].is_accepted(limits)
    } else {
      true
    }
  }

  // It drops a number only for its third try, or for a character that can't fit.
  claim every entry in @dropped[old @dropped.size..] {
    entry.contact.gateway == gateway and match entry.reason {
      :out_of_tries => result is not none
      :does_not_fit => parts.has_oversized_character(@text, limits)
      :unreachable => false
    }
  }

  // A gateway gets the parts just when they're due for it, unless they can't be made to fit.
  spec is_due = (old self).is_due_for(gateway, quiet, now)
  claim if result is not none { is_due }
  claim if is_due and not quiet.include(now) and now < @order.appointment {
    result is not none
      or (parts.has_oversized_character(@text, limits) and @dropped.size > old @dropped.size)
  }

  // It goes to the number whose turn it is, unless this gateway is taking over.
  claim if result is some(index)
      and (old self).next_contact() is some(next)
      and next.gateway == gateway {
    @attempts[index].contact == next
  }

  // A gateway that takes over uses the household's first choice of its own numbers.
  claim if result is some(index) and (old self).turn() != gateway {
    @attempts[index].contact
      == (old self).remaining_contacts().first_where(contact => contact.gateway == gateway)
  }

  // The number that was tried keeps its turn. If none was, it's put off only to wait out a try.
  claim match result {
    some(index) => @latest == @attempts[index].contact
    none => @latest == old @latest and (@due == old @due or (is_due and @is_due_soonest(now)))
  }

  claim @starts_turn_afresh(old self, now)
  claim if result is none and (old self).turn() != gateway { @keeps_its_place(old self) }

  // It leaves the queues at its appointment, and not before.
  claim @has_expired == (old @has_expired or now >= @order.appointment)

  // Sending a part doesn't make it count as arrived, or undo its arrival.
  claim @delivered_at == old @delivered_at
  claim every a: Int {
    every p: Int {
      has_arrived(@attempts, a, p) == has_arrived(old @attempts, a, p)
    }
  }

  if now >= @order.appointment { @has_expired = true }
  if @has_expired or quiet.include(now) or now < @due { return none }
  contact = try @contact_for(gateway, quiet, now)
  is_in_turn = @turn() == gateway

  index = resend_or_start(edit @attempts, contact, @text, limits, now) else {
    @dropped.push(Dropped { contact, reason: :does_not_fit })
    if is_in_turn {
      @due = end_of_waits(now, @order, @attempts, @contacts, @dropped)
    }

    return none
  }

  if @attempts[index].tries >= max_tries {
    @dropped.push(Dropped { contact, reason: :out_of_tries })
  }

  @latest = contact
  @due = now + receipt_wait
  index
}

fn resend_or_start(
  edit sent: List<Attempt>,
  contact: Contact,
  text: Str,
  limits: Limits,
  now: Moment,
) -> Size? {
  if sent.find_last_where(attempt => attempt.contact == contact) is some(index)
      and sent[index].fits(limits) {
    sent[index].resend(now)
    return index
  }

  sent.push(try attempts.start(contact, text, limits, now))
  sent.size - 1
}

spec fn tries_of(sent: [Attempt], index: Int) -> Int { sent.get(index)?.tries else 0 }
