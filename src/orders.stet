// What staff asked for. None of it changes once a notice is made.
import ./ids { Id }
import ./templates { Details, overridden }

pub const earliest_moment: Moment =
  Moment.checked_from_micros(-(1 << 59)) else panic("it is in range")

pub data Order {
  household: Id,
  template: Id,
  appointment: Moment,
  details: Details,  // Just the request's, so that a repeat can be recognized.
  correction: Correction? = none,
} where (correction?.tell_by else appointment) <= appointment

// What a move or a call-off keeps from the earlier notices in its chain.
pub data Correction {
  is_calloff: Bool,
  replaces: Id,
  first: Id,                   // The plain notice that the chain began with.
  inherited: Details,          // The replaced notice's own details.
  old_appointment: Moment,     // The last one that the household may have heard of.
  tell_by: Moment,             // The earliest in the chain that was still ahead, including its own.
  not_before: Moment,          // Until then, a gateway may still send an earlier notice's parts.
  follows_call: Bool = false,  // The replaced notice stood as CALLED.
  untold: Moment? = none,      // An appointment that may be expected, but isn't in the text.
}

pub type Kind = notice | move | calloff

pub fn Order.kind(self) -> Kind {
  correction = @correction else return :notice
  if correction.is_calloff { :calloff } else { :move }
}

// The household has to know by then, or it may travel for nothing or miss its appointment.
pub fn Order.tell_by(self) -> Moment { @correction?.tell_by else @appointment }

// A notice's last day is the 24 hours before its `tell_by`. From its start, a household that lacks
// the notice needs a call.
pub fn start_of_last_day(tell_by: Moment) -> Moment { tell_by - 24h }

// The call list is in order of `tell_by`, and then of household.
pub data Place { tell_by: Moment, household: Id }
pub Place is Ordered

pub fn Order.place(self) -> Place { Place { tell_by: @tell_by(), household: @household } }

pub fn Order.not_before(self) -> Moment { @correction?.not_before else earliest_moment }

pub fn Order.untold(self) -> Moment? { @correction?.untold }

pub fn Order.own_details(self) -> Details {
  correction = @correction else return @details
  overridden(correction.inherited, @details)
}
