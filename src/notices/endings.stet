// How staff end a notice, and what a correction needs from the one that it replaces.
part of notices

pub fn Notice.close(edit self, closure: Closure) { @closure = closure }

pub fn Notice.replaced_by(self) -> Id? {
  if @closure is some(:replaced(id)) { id } else { none }
}

// The appointment of the latest notice in its chain that was tried or told by phone, or else of the
// first. A mistyped date that never went out is passed over.
pub fn Notice.announced_appointment(self) -> Moment {
  if not @attempts.is_empty() or @closure is some(:called) { return @order.appointment }
  @order.correction?.old_appointment else @order.appointment
}

// Ten minutes after the last try of this notice, or of an earlier one in its chain.
pub fn Notice.parts_lapse_at(self, now: Moment) -> Moment {
  claim @order.not_before() <= result and @has_lapsed_by(result)

  var end = @order.not_before()
  for attempt in @attempts {
    tried = attempt.last_try else min(@due, now)  // An older build's try was no later than this.
    end = max(end, tried + max_hold)
  }

  end
}
