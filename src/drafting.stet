// The steps that NOTICE, MOVE and CALLOFF share in making a notice.
import ./ids { Id }
import ./jordan
import ./notices { Notice }
import ./orders { Order }
import ./rejection { Rejection }
import ./state { State }
import ./templates

pub fn parse_appointment(text: Str) -> Moment {
  jordan.parse(text)
    else fail Rejection(:bad, "the appointment must be a date and time like 2027-03-14 09:30")
}

// Checks the order for a notice or a correction, and fills its template.
pub fn text_for(state: State, order: Order, now: Moment) -> Text {
  if order.appointment <= now { fail Rejection(:bad, "the appointment has passed") }
  templates.check_details(order.details)
  household = state.household(order.household)
  template =
    state.templates.get(order.template) else fail rejection.missing("template", order.template)

  details = order.all_details(household.details)
  templates.fill(template, household.languages, details, order.appointment)
}

// Queues a notice or a correction, under an id that's free.
pub fn insert_notice(edit state: State, id: Id, order: Order, text: Str, now: Moment) {
  contacts = state.household(order.household).contacts()
  state.notices.insert(id, Notice(order, text, contacts, now))
}
