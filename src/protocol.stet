// The form of requests and replies. A request is one line: a verb, and then its arguments as JSON.
import json { Json }
import ./rejection { Rejection }

pub type Verb = gateway

pub data Request { verb: Verb, body: List<u8> }

pub fn parse(line: [u8]) -> Request {
  (word, body) = line.trim().cut(' ')
  verb = Verb.all.first_where(verb => word.equals_no_case_ascii(verb.name))
    else fail Rejection(:unknown, "there's no such command")
  Request { verb, body: body else "\{}".bytes }
}

// Unknown fields are refused, so that a misspelled one isn't silently ignored.
pub fn Request.arguments<T: Json + Owned>(self) -> T {
  json.decode_strict<T>(@body) catch e { fail Rejection(:bad, e.public_message()) }
}

// The message is quoted, since it may repeat a line break from the request.
pub fn error_reply(code: Str, message: Str) -> Text { "ERR {code} {json.quote(message)}" }
