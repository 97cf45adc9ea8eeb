// MOVE and CALLOFF, which each replace a notice with a correction. They edit a draft of the State,
// which is discarded if they fail.
import json { Json }
import ./chains
import ./drafting
import ./heard
import ./ids { Id }
import ./orders { Correction, Kind, Order }
import ./rejection { Rejection }
import ./state { State }
import ./templates { Details, overridden }

pub data MoveRequest is Json {
  id: Id,
  notice: Id,
  template: Id,
  appointment: Text,
  details: Details = Map(),
}

pub data CalloffRequest is Json { id: Id, notice: Id, template: Id, details: Details = Map() }

// Either of those. A call-off has no appointment of its own.
data Request { id: Id, notice: Id, template: Id, appointment: Moment?, details: Details }

pub fn move(edit state: State, request: MoveRequest, now: Moment) {
  MoveRequest { id, notice, template, details, .. } = request
  appointment = drafting.parse_appointment(request.appointment)
  correct(edit state, Request { id, notice, template, appointment, details }, now)
}

pub fn call_off(edit state: State, request: CalloffRequest, now: Moment) {
  CalloffRequest { id, notice, template, details } = request
  correct(edit state, Request { id, notice, template, appointment: none, details }, now)
}

fn Request.kind(self) -> Kind {
  if @appointment is none { :calloff } else { :move }
}

fn Request.repeats(self, order: Order) -> Bool {
  order.kind() == @kind()
    and order.correction?.replaces == @notice
    and order.template == @template
    and order.details == @details
    and (@appointment is none or @appointment == order.appointment)
}

fn correct(edit state: State, request: Request, now: Moment) {
  // A repeat is accepted whatever has happened since, and neither it nor a refusal changes
  // anything. Telling a repeat from another use of the id is only tested.
  spec taken = (old state).notices.row(request.id)
  claim if taken is some(notice) { succeeds == request.repeats(notice.order) }
  claim if fails or taken is not none { identical(state, old state) }

  // Otherwise it ends the notice that was named, and makes one that may go to any of its numbers.
  claim if succeeds and taken is none {
    state.notices.row(request.notice)?.closure == :replaced(request.id)
      and state.notices.row(request.id) is some(notice)
      and request.repeats(notice.order)
      and notice.closure is none
      and notice.due <= max(now, notice.order.not_before())
      and every contact in notice.contacts { notice.may_try(contact) }
  }

  claim if chains.are_sound(old state) { chains.are_sound(state) }
  claim every later: Moment {
    if later >= now and chains.are_sound(old state) and chains.are_told_in_time(old state, later) {
      chains.are_told_in_time(state, later)
    }
  }

  if state.notices.get(request.id) is some(existing) {
    if request.repeats(existing.order) { return }
    fail rejection.taken(request.id)
  }

  var replaced = state.unreplaced_notice(request.notice)
  if request.kind() is :calloff and replaced.order.kind() is :calloff {
    fail Rejection(:bad, "{request.notice} is already a call-off")
  }

  household = replaced.order.household
  appointment = request.appointment else replaced.order.appointment
  first = replaced.order.correction?.first else request.notice
  inherited = replaced.order.own_details()
  old_appointment = heard.announced_appointment(replaced)

  // The text comes first, since whether a date is untold depends on what it says.
  details = overridden(
    overridden(inherited, request.details),
    templates.old_appointment_details(old_appointment),
  )
  text = drafting.text_for(state, household, request.template, appointment, details, now)
  order = Order {
    household,
    template: request.template,
    appointment,
    details: request.details,
    correction: Correction {
      is_calloff: request.kind() is :calloff,
      replaces: request.notice,
      first,
      inherited,
      old_appointment,
      tell_by: earliest_ahead(state, first, appointment, now),
      not_before: replaced.parts_lapse_at(now),
      follows_call: replaced.closure is some(:called),
      untold: heard.untold_appointment(state, first, text, now),
    },
  }

  drafting.insert_notice(edit state, request.id, order, text, now)
  replaced.close(:replaced(request.id))
  state.notices.put(request.notice, replaced)
}

// The earliest of a new appointment and those in its chain that are still ahead. The replaced
// notice's `tell_by` won't do, since it may have passed and left a later one to come.
fn earliest_ahead(state: State, first: Id, appointment: Moment, now: Moment) -> Moment {
  claim result <= appointment
  claim every id: Id {
    if chains.chain_of(state, id) == first and state.notices.row(id) is some(notice) {
      notice.order.appointment <= now or result <= notice.order.appointment
    }
  }

  var earliest = appointment
  for id in state.chain_from(first) {
    other = state.notices.read(id, notice => notice.order.appointment)
      else panic("a notice is never removed")
    if now < other { earliest = min(earliest, other) }
  }

  earliest
}
