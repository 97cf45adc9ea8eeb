// What happens to a notice when staff change its household's numbers or raise a gateway's limits.
part of notices

// Whether a change to the household's numbers applies to it. Once it's delivered, they only decide
// whether it needs a call, and that's settled at the appointment.
pub fn Notice.follows_numbers(self, now: Moment) -> Bool {
  @delivered_at is none or (@closure is none and now < @order.appointment)
}

pub fn Notice.set_contacts(edit self, contacts: [Contact], now: Moment) {
  claim @contacts == contacts and @attempts == old @attempts and @dropped == old @dropped

  // The wait goes on if the number that's being tried is still approved, and otherwise ends.
  spec goes_on = contacts == old @contacts or (old @latest is some(latest) and contacts.has(latest))
  claim @is_rescheduled(old self, not goes_on, now)
  claim @starts_turn_afresh(old self, now)

  // Approving a phone again delivers the notice if every part has already reached it.
  claim if old @delivered_at is none and contacts != old @contacts {
    if is_whole_on_approved_phone(@attempts, contacts) {
      @delivered_at == now
    } else {
      @delivered_at is none
    }
  }

  if contacts == @contacts { return }
  note_gateways(edit @joined, @contacts, earliest_moment)
  note_gateways(edit @joined, contacts, now)

  var routing = Routing { ..@routing(), contacts }
  if @latest is some(latest) and contacts.has(latest) {
    reroute(edit self, routing, @due, now)
  } else {
    routing.latest = none
    reroute(edit self, routing, min(@due, now), now)
  }
}

fn note_gateways(edit joined: Map<Id, Moment>, contacts: [Contact], since: Moment) {
  for contact in contacts { _ = joined.get_or_insert(contact.gateway, since) }
}

// The gateways whose limits cost it a number, if it's neither delivered nor ended.
pub fn Notice.unfit_gateways(self) -> List<Id> {
  claim every gateway: Id { result.has(gateway) == @is_stopped_by(gateway) }

  if @delivered_at is not none or @closure is not none { return [] }
  @dropped.filter(entry => entry.reason is :does_not_fit).map(entry => entry.contact.gateway)
}

pub spec fn Notice.is_stopped_by(self, gateway: Id) -> Bool {
  opaque
  @delivered_at is none and @closure is none and any entry in @dropped {
    entry.contact.gateway == gateway and entry.reason is :does_not_fit
  }
}

// Brings back the numbers that didn't fit this gateway's limits.
pub fn Notice.restore_numbers(edit self, gateway: Id, now: Moment) {
  // They all come back, with their parts and tries, and no other number does.
  claim not @is_stopped_by(gateway) and @attempts == old @attempts
  claim every entry: Dropped {
    @dropped.has(entry)
      == ((old @dropped).has(entry)
        and (entry.contact.gateway != gateway or entry.reason is :unreachable | :out_of_tries))
  }

  // A number that's being tried keeps its turn. Otherwise the staff's order decides.
  claim if old @latest is some(latest) and (old self).may_try(latest) {
    @next_contact() == latest
  } else {
    @next_contact() == @contacts.first_where(contact => @may_try(contact))
  }

  // No wait is cut short, and a gateway that gets the turn back has its full hour.
  claim @due >= old @due and @is_rescheduled(old self, false, now)
  claim @starts_turn_afresh(old self, now)

  var routing = @routing()
  if @dropped.any(entry => entry.is_unfit_on(gateway) and entry.contact == @latest) {
    routing.latest = none  // It lost its turn when it was dropped.
  }

  routing.dropped.retain(entry => not entry.is_unfit_on(gateway))
  reroute(edit self, routing, @due, now)
}

fn Dropped.is_unfit_on(self, gateway: Id) -> Bool {
  @reason is :does_not_fit and @contact.gateway == gateway
}
