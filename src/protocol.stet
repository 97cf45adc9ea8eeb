// The form of requests and replies. A request is one line: a verb, and then its arguments as JSON.
import json { Json }
import ./rejection { Rejection }

pub type Verb = login | staff(StaffVerb) | gateway(GatewayVerb)

pub type StaffVerb =
  | gateway
  | template
  | household
  | notice
  | move
  | calloff
  | retry
  | status
  | calls
  | called
  | cancel

pub type GatewayVerb = collect | receipt

pub data Request { verb: Verb, body: List<u8> }

pub fn parse(line: [u8]) -> Request {
  (word, body) = line.trim().cut(' ')
  verb = parse_verb(word.utf8_lossy().lower_ascii())
    else fail Rejection(:unknown, "there's no such command")
  Request { verb, body: body else "\{}".bytes }
}

fn parse_verb(name: Str) -> Verb? {
  if name == "login" { return :login }
  if GatewayVerb.from_name(name) is some(verb) { return :gateway(verb) }
  :staff(try StaffVerb.from_name(name))
}

// Unknown fields are refused, so that a misspelled one isn't silently ignored.
pub fn Request.arguments<T: Json + Owned>(self) -> T {
  json.decode_strict<T>(@body) catch e { fail Rejection(:bad, e.public_message()) }
}

// The message is quoted, since it may repeat a line break from the request.
pub fn error_reply(code: Str, message: Str) -> Text { "ERR {code} {json.quote(message)}" }

pub fn ok_reply<T: Json>(value: T) -> Text { "OK {json.encode(value)}" }
