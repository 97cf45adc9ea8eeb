// Why a request was rejected. A rejected request changes nothing.

pub type Code =
  | unknown  // There's no such command.
  | denied   // The client hasn't logged in as someone who may do that.
  | bad      // The request is malformed, or a value is out of range.
  | missing  // The request names something that isn't there.
  | exists   // A different notice already has that id, or has replaced the one that was named.

pub data Rejection { code: Code, message: Text }

pub fn Rejection.new(code: Code, take message: Text) -> Rejection { Rejection { code, message } }

pub fn missing(kind: Str, id: Str) -> Rejection { Rejection(:missing, "there's no {kind} {id}") }

pub fn taken(id: Str) -> Rejection {
  Rejection(:exists, "there's already a different notice {id}")
}
