// Set-up that the tests share. It works on a State directly, while scenes/ goes through the server.
import sim
import ./alphabets { Limits }
import ./households { Number, Phone }
import ./ids { Id }
import ./jordan
import ./notices { Closure }
import ./orders { Order }
import ./staff
import ./state { State }
import ./templates { Details, Words }

pub const usual_limits = Limits { gsm7: 160, ucs2: 70 }
pub const gateway_ids: [Id] = ["north", "south"]
pub const phones: [Phone] = ["+962700000001", "+962700000002", "+962700000003"]

// The moment at a date and time in Jordan.
pub fn at(text: Str) -> Moment { jordan.parse(text) else panic("that isn't a date and time") }

pub fn noon() -> Moment { at("2027-03-10 12:00") }

// Both gateways have the usual limits, and there's a template of one part, "t".
pub fn new_state() -> State {
  var state = State {}
  for id in gateway_ids { state.gateways.put(id, usual_limits) }
  save_template(edit state, "t", "Come")
  state
}

pub fn save_template(edit state: State, id: Id, english: Words, arabic: Words = "غدا") {
  staff.save_template(edit state, staff.TemplateRequest { id, arabic, english })
}

pub fn save_household(edit state: State, id: Id, numbers: [Number], now: Moment) {
  staff.save_household(edit state, staff.HouseholdRequest { id, numbers }, now)
}

// Puts each of the first `count` phones on either gateway, and now and then doesn't approve it.
pub fn random_numbers(count: Size, withdrawn_one_in: Size) -> List<Number> {
  phones[..count].map(phone => Number {
    phone,
    gateway: gateway_ids[Sim.below(2)],
    approved: Sim.below(withdrawn_one_in) < withdrawn_one_in - 1,
  })
}

// Makes a notice with the template "t".
pub fn book(edit state: State, id: Id, household: Id, appointment: Str, now: Moment) {
  staff.add_notice(
    edit state,
    staff.NoticeRequest { id, household, template: "t", appointment },
    now,
  )
}

pub fn close(edit state: State, notice: Id, closure: Closure) {
  staff.close_notice(edit state, staff.NoticeId { notice }, closure)
}

// For a notice that a test makes without NOTICE.
pub fn plain_order(household: Id, appointment: Moment, details: Details = Map()) -> Order {
  Order { household, template: "t", appointment, details }
}
