// How staff end a notice, and what a correction needs from the one that it replaces.
part of notices

pub fn Notice.close(edit self, closure: Closure) { @closure = closure }

pub fn Notice.replaced_by(self) -> Id? {
  if @closure is some(:replaced(id)) { id } else { none }
}

// Ten minutes after the last try of this notice, or of an earlier one in its chain. That it's no
// later than that is only tested.
pub fn Notice.parts_lapse_at(self, now: Moment) -> Moment {
  claim @order.not_before() <= result and @has_lapsed_by(result)

  var end = @order.not_before()
  for attempt in @attempts {
    tried = attempt.last_try else min(@due, now)  // An older build's try was no later than this.
    end = max(end, tried + max_hold)
  }

  end
}
