// The commands that staff send. Those that write edit a draft of the State, which is discarded if
// they fail.
import json { Json }
import ./alphabets { Limits }
import ./households { Household, Numbers }
import ./ids { Id }
import ./rejection { Rejection }
import ./state { State }
import ./templates { Bilingual, Details, Languages, Words }

pub data GatewayRequest is Json { id: Id, limits: Limits }

pub fn save_gateway(edit state: State, request: GatewayRequest) {
  state.gateways.put(request.id, request.limits)
}

pub data TemplateRequest is Json { id: Id, arabic: Words, english: Words }

pub fn save_template(edit state: State, request: TemplateRequest) {
  template = Bilingual { arabic: request.arabic, english: request.english }
  templates.check_template(template)
  state.templates.put(request.id, template)
}

pub data HouseholdRequest is Json {
  id: Id,
  languages: Languages = :both,
  details: Details = Map(),
  numbers: Numbers,
}

pub fn save_household(edit state: State, request: HouseholdRequest) {
  HouseholdRequest { id, languages, details, numbers } = request
  templates.check_details(details)
  for number in numbers {
    if not state.gateways.has(number.gateway) { fail rejection.missing("gateway", number.gateway) }
    if numbers.count(other => other.phone == number.phone) > 1 {
      fail Rejection(:bad, "{number.phone} is listed twice")
    }
  }

  state.households.put(id, Household { languages, details, numbers })
}
