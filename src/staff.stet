// The commands that staff send. Those that write edit a draft of the State, which is discarded if
// they fail.
import json { Json }
import ./alphabets { Limits }
import ./ids { Id }
import ./state { State }

pub data GatewayRequest is Json { id: Id, limits: Limits }

pub fn save_gateway(edit state: State, request: GatewayRequest) {
  state.gateways.put(request.id, request.limits)
}
