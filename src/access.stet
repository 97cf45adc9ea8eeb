// Who a client is. Staff and gateways have separate tokens, and neither can use the other's
// commands.
import net
import server/auth_throttle
import server/config
import ./ids { Id }
import ./rejection { Rejection }

pub type Caller = stranger | staff | gateway(Id)

pub type Tokens { staff: config.Tokens, gateways: config.Tokens }

pub fn read_tokens() -> Tokens {
  staff = config.tokens_from_env("STAFF_TOKENS")
  gateways = config.tokens_from_env("GATEWAY_TOKENS")
  if staff.overlaps(gateways) {
    fail config.exit_error(2, "a token can't be in both STAFF_TOKENS and GATEWAY_TOKENS")
  }

  if gateways.names().any(name => Id.of(name) is none) {
    fail config.exit_error(2, "each name in GATEWAY_TOKENS has to be a gateway's id")
  }

  Tokens { staff, gateways }
}

pub fn Tokens.identify(self, socket: net.Conn, token: Str) -> Caller {
  if auth_throttle.verify_token_text(socket, token, @gateways) is :valid(name) {
    return :gateway(Id.of(name) else panic("read_tokens checked the gateways' names"))
  }

  match auth_throttle.verify_token_text(socket, token, @staff) {
    :valid(_) => :staff
    :invalid => fail Rejection(:denied, "that token isn't valid")
    :try_later => fail Rejection(:denied, "too many wrong tokens, so try again later")
  }
}
