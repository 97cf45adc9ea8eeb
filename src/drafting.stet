// The steps that NOTICE, MOVE and CALLOFF share in making a notice.
import ./ids { Id }
import ./jordan
import ./notices { Notice }
import ./orders { Order }
import ./rejection { Rejection }
import ./state { State }
import ./templates { Details, overridden }

pub fn parse_appointment(text: Str) -> Moment {
  jordan.parse(text)
    else fail Rejection(:bad, "the appointment must be a date and time like 2027-03-14 09:30")
}

// Checks what staff asked for, and fills the template. `details` override the household's.
pub fn text_for(
  state: State,
  household_id: Id,
  template_id: Id,
  appointment: Moment,
  details: Details,
  now: Moment,
) -> Text {
  if appointment <= now { fail Rejection(:bad, "the appointment has passed") }
  templates.check_details(details)
  household = state.household(household_id)
  template = state.templates.get(template_id) else fail rejection.missing("template", template_id)
  templates.fill(template, household.languages, overridden(household.details, details), appointment)
}

// Queues a notice or a correction, under an id that's free.
pub fn insert_notice(edit state: State, id: Id, order: Order, text: Str, now: Moment) {
  contacts = state.household(order.household).contacts()
  state.notices.insert(id, Notice(order, text, contacts, now))
}
