// Where a notice stands, and when and why its household needs a call.
part of notices

pub type Status = sending | delivered | no_number_left | missed | called | canceled | replaced

pub fn Notice.status(self, now: Moment) -> Status {
  claim if result is :delivered { is_whole_on_one_phone(@attempts) }
  claim (result is :delivered) == (@delivered_at is not none and @closure is none | some(:called))
  claim (result is :replaced) == (@closure is some(:replaced(_)))

  if @replaced_by() is not none { return :replaced }
  if @closure is some(:canceled) { return :canceled }
  if @delivered_at is not none { return :delivered }
  if @closure is some(:called) { return :called }
  if now >= @order.appointment { return :missed }
  if @next_contact() is none and now >= @due { :no_number_left } else { :sending }
}

fn Notice.is_withdrawn(self) -> Bool {
  claim result == @went_astray()

  @stays_withdrawn
    or (@attempts.any(attempt => attempt.is_complete()) and not @has_reached_household())
}

// When the household goes on the call list if nothing changes, or none if it needs no call.
pub fn Notice.call_from(self) -> Moment? {
  claim every now: Moment { @needs_call(now) == (result is some(from) and from <= now) }

  if @closure is not none { return none }

  // These are listed even if the clock is put back.
  if @is_withdrawn() or @order.untold() is not none { return earliest_moment }
  if @delivered_at is some(arrival) and arrival < @order.appointment { return none }

  last_day = start_of_last_day(@order.tell_by())
  if @next_contact() is none { min(@due, last_day) } else { last_day }
}

pub type CallReason =
  | no_number_left
  | appointment_near
  | missed
  | delivered_late
  | number_withdrawn
  | date_untold

pub fn Notice.call_reason(self, now: Moment) -> CallReason? {
  // No household is forgotten, whatever the gateways did or didn't do.
  claim if (now >= @order.appointment - 24h or now >= @order.tell_by() - 24h)
      and @delivered_at is none {
    result is not none or @closure is not none
  }

  claim if @delivered_at is some(arrival) and arrival < @order.appointment {
    result is none or @went_astray() or @order.untold() is not none
  }

  // A household that may expect a date that's gone is listed until staff end the correction.
  claim if @order.untold() is not none { (result is none) == (@closure is not none) }

  // It's on the list just when it needs a call, and with the right reason.
  claim (result is not none) == @needs_call(now)
  claim result is none or result == @reason_to_call(now)

  if now < try @call_from() { return none }
  if @delivered_at is some(arrival) {
    if @is_withdrawn() { return :number_withdrawn }
    return if arrival >= @order.appointment { :delivered_late } else { :date_untold }
  }

  if now >= @order.appointment { return :missed }
  if @status(now) is :no_number_left { return :no_number_left }
  if now >= start_of_last_day(@order.tell_by()) { return :appointment_near }
  if @is_withdrawn() { :number_withdrawn } else { :date_untold }
}

// Staff haven't ended it. Either it went astray or left a date untold, or it didn't arrive before
// the appointment and time or numbers have run out.
pub spec fn Notice.needs_call(self, now: Moment) -> Bool {
  arrived_in_time = @delivered_at is some(arrival) and arrival < @order.appointment
  has_run_out = now >= @order.tell_by() - 24h or @has_no_number_left(now)
  @closure is none
    and (@went_astray() or @order.untold() is not none or (not arrived_in_time and has_run_out))
}

// The only phones that have the whole of it aren't the household's, or that was so at the
// appointment.
spec fn Notice.went_astray(self) -> Bool {
  @stays_withdrawn
    or (is_whole_on_one_phone(@attempts) and not is_whole_on_approved_phone(@attempts, @contacts))
}

// There's nothing more to try, and the wait for the last try's receipts is over.
spec fn Notice.has_no_number_left(self, now: Moment) -> Bool {
  now >= @due and every contact in @contacts { not @may_try(contact) }
}

pub spec fn Notice.reason_to_call(self, now: Moment) -> CallReason {
  if @delivered_at is some(arrival) {
    if @went_astray() { return :number_withdrawn }
    return if arrival < @order.appointment { :date_untold } else { :delivered_late }
  }

  if now >= @order.appointment { return :missed }
  if @has_no_number_left(now) { return :no_number_left }
  if now >= @order.tell_by() - 24h { return :appointment_near }
  if @went_astray() { :number_withdrawn } else { :date_untold }
}
