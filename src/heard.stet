// What a household has heard of a chain. The server can't know, so it makes two guesses, which err
// in opposite directions:
//
// - `announced_appointment` is the latest date that they *may* have heard. It fills {old_date}, so
//   any try counts, since a text can arrive with no receipt.
// - `known_notice` is the latest notice that they *surely* had, or else the first that was tried.
//   It decides whether they need a call, so a later try with no receipt doesn't count, since that
//   text may never have arrived.
//
// When the two differ, a text that gives only {old_date} may leave the known date untold. All of
// this is only tested, against the model in corrections.tests.
import ./ids { Id }
import ./notices { Notice }
import ./state { State }
import ./templates

// The appointment of the latest notice that was tried or told by phone, in the chain up to this
// one, or else of the first. A mistyped date that never went out is passed over.
pub fn announced_appointment(notice: Notice) -> Moment {
  order = notice.order
  if not notice.attempts.is_empty() or notice.closure is some(:called) { return order.appointment }
  order.correction?.old_appointment else order.appointment
}

// The appointment that a chain's household may still expect, if its next correction has this text.
pub fn untold_appointment(state: State, first: Id, text: Str, now: Moment) -> Moment? {
  known = state.notices.get(try known_notice(state, first)) else panic("a notice is never removed")
  is_being_replaced = known.replaced_by() is none
  if is_being_replaced or known.order.kind() is :calloff { return none }

  appointment = known.order.appointment
  if now < appointment and not templates.names_date(text, appointment) { appointment } else { none }
}

// The latest notice in a chain that was delivered or stood as CALLED, or else the first that was
// tried. One that left a date untold counts only if it stood as CALLED.
fn known_notice(state: State, first: Id) -> Id? {
  var known: Id? = none, next: Id? = first
  while next is some(id) {
    (counts, replaced_by) = state.notices.read(id, notice => {
      may_be_read =
        notice.delivered_at is not none or (known is none and not notice.attempts.is_empty())
      is_known = stood_as_called(state, notice) or (may_be_read and notice.order.untold() is none)
      (is_known, notice.replaced_by())
    }) else panic("a notice is never removed")

    if counts { known = id }
    next = replaced_by
  }

  known
}

// Replacing a notice overwrites its CALLED, so the correction records that. In one that an older
// build saved, the only sign is an old date that wouldn't otherwise have been announced.
fn stood_as_called(state: State, notice: Notice) -> Bool {
  next = notice.replaced_by() else return notice.closure is some(:called)
  state.notices.read(next, later => {
    later.order.correction is some(correction)
      and (correction.follows_call or correction.old_appointment != announced_appointment(notice))
  }) else panic("a notice is never removed")
}
