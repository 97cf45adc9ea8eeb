// The commands that staff send. Those that write edit a draft of the State, which is discarded if
// they fail.
import json { Json }
import ./alphabets { Limits }
import ./ids { Id }
import ./state { State }
import ./templates { Bilingual, Words }

pub data GatewayRequest is Json { id: Id, limits: Limits }

pub fn save_gateway(edit state: State, request: GatewayRequest) {
  state.gateways.put(request.id, request.limits)
}

pub data TemplateRequest is Json { id: Id, arabic: Words, english: Words }

pub fn save_template(edit state: State, request: TemplateRequest) {
  template = Bilingual { arabic: request.arabic, english: request.english }
  templates.check_template(template)
  state.templates.put(request.id, template)
}
