// What the scenes send to the server and read from it, as staff and as gateways.
import json
import server/scenarios { checkpoint, move_clock, power_loss, start, write_bytes }
import ../gateways { Batch, Position, Receipt }
import ../helpers { at }
import ../households { Number }
import ../ids { Id }
import ../notices { Outcome }
import ../reports

// Sends a request on the named connection, which stays open. Returns the reply, which is empty if
// there wasn't one.
pub fn send(connection: Str, request: Str) -> Text {
  write_bytes(connection, "{request}\n", 10s).bytes().utf8_lossy().trim_end()
}

// Sends one of the staff's requests, which has to get `OK`.
pub fn accept(request: Str) { expect send("staff", request) == "OK" }

// Sends a request that has to succeed, and returns the JSON in its reply.
pub fn ask<T: json.Json + Owned>(connection: Str, request: Str) -> T {
  reply = send(connection, request)
  expect reply.starts_with("OK ")
  json.try_decode<T>(reply[3..]) else panic("the reply has the wrong form")
}

pub fn log_in(connection: Str, who: Str) {
  expect send(connection, `LOGIN {"token":"test-token-of-WHO"}`.replace("WHO", who)) == "OK"
}

pub fn log_everyone_in() {
  for name in ["staff", "north", "south"] { log_in(name, name) }
}

pub fn set_clock(local_time: Str) { move_clock(at(local_time) - Moment.from_ms(checkpoint().at)) }

// Cuts the power, starts the server again and logs everyone back in.
pub fn restart() {
  power_loss()
  start([])
  for name in ["staff", "north", "south"] { scenarios.close(name) }
  log_everyone_in()
}

// ## Requests by staff

pub fn about(verb: Str, notice: Str) -> Text { "{verb} \{\"notice\":\"{notice}\"}" }

pub fn save_limits(gateway: Str, gsm7: Int, ucs2: Int) {
  accept("GATEWAY \{\"id\":\"{gateway}\",\"limits\":\{\"gsm7\":{gsm7},\"ucs2\":{ucs2}}}")
}

pub fn save_template(id: Str, english: Str, arabic: Str = "موعد") {
  accept("TEMPLATE \{\"id\":\"{id}\",\"arabic\":\"{arabic}\",\"english\":\"{english}\"}")
}

const amal_details = `{"name":{"arabic":"أمل","english":"Amal"}}`

pub fn save_household(
  numbers: [Number],
  id: Str = "h1",
  languages: Str? = none,
  details: Str = amal_details,
) {
  choice = if languages is some(name) { ",\"languages\":\"{name}\"" } else { "" }
  accept(
    with_details("HOUSEHOLD \{\"id\":\"{id}\",\"numbers\":{json.encode(numbers)}{choice}}", details)
  )
}

pub fn book(id: Str, appointment: Str, template: Str = "visit", household: Str = "h1") -> Text {
  "NOTICE \{\"id\":\"{id}\",\"household\":\"{household}\",\"template\":\"{template}\","
    + "\"appointment\":\"{appointment}\"}"
}

pub fn move(notice: Str, id: Str, appointment: Str, template: Str = "moved") -> Text {
  "MOVE \{\"id\":\"{id}\",\"notice\":\"{notice}\",\"template\":\"{template}\","
    + "\"appointment\":\"{appointment}\"}"
}

pub fn call_off(notice: Str, id: Str, template: Str = "off") -> Text {
  "CALLOFF \{\"id\":\"{id}\",\"notice\":\"{notice}\",\"template\":\"{template}\"}"
}

pub fn with_details(request: Str, details: Str) -> Text {
  "{request.trim_suffix("}")},\"details\":{details}}"
}

// ## What staff see

pub fn report(notice: Str = "n1") -> reports.NoticeReport { ask("staff", about("STATUS", notice)) }

pub fn call_list() -> reports.CallList { ask("staff", "CALLS") }

// Each listed notice, with its household and reason.
pub fn listed(request: Str = "CALLS") -> List<Text> {
  list: reports.CallList = ask("staff", request)
  list.households.flat_map(call => {
    call.notices.map(topic => "{call.household} {topic.notice} {topic.reason.name}")
  })
}

pub const no_calls = `OK {"total":0,"households":[]}`

// ## Gateways

pub fn collect(connection: Str) -> List<Batch> { ask(connection, "COLLECT") }

pub fn collected() -> List<Text> { collect("north").map(batch => Text(batch.notice)) }

// Requests take a few milliseconds, so each try is a little past its minute. Giving each later
// COLLECT a second more for every ten minutes since 09:00 makes up for that.
pub fn collected_at(time: Str) -> List<Text> {
  set_clock("2027-03-10 {time}")
  move_clock((at("2027-03-10 {time}") - at("2027-03-10 09:00")) / 600)
  collected()
}

pub fn part_numbers(batches: [Batch]) -> List<Size> {
  batches.flat_map(batch => batch.parts.map(message => message.part))
}

// Collects this many times, ten minutes apart, and then lets the last wait end. Each time, the
// gateway has to get just these parts.
pub fn expect_tries(count: Size, gateway: Str, attempt: Size, parts: [Size]) {
  for _ in 0..count {
    batches = collect(gateway)
    expect batches.map(batch => batch.attempt) == [attempt] and part_numbers(batches) == parts
    move_clock(10m)
  }
}

pub fn receipt(
  notice: Id,
  attempt: Position,
  part: Position,
  outcome: Outcome = :delivered,
) -> Text {
  "RECEIPT {json.encode(Receipt { notice, attempt, part, outcome })}"
}

// Sends a receipt that has to get `OK`.
pub fn send_receipt(
  gateway: Str,
  notice: Id,
  attempt: Position,
  part: Position,
  outcome: Outcome = :delivered,
) {
  expect send(gateway, receipt(notice, attempt, part, outcome)) == "OK"
}

// The gateway collects just this notice, with this many parts, and its receipts deliver it.
pub fn deliver(notice: Id, gateway: Str = "north", attempt: Position = 1, parts: Size = 2) {
  expect collect(gateway).map(batch => (batch.notice, batch.attempt, batch.parts.size))
    == [(notice, attempt, parts)]
  for part in 1..=parts { send_receipt(gateway, notice, attempt, part) }
  expect report(notice).status == :delivered
}
