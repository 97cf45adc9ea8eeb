// The scenes run the real main on a simulated network, disk and clock. This file has their set-up
// and the scenes about connections, and scenes/ has the rest, by subject.
import server/scenarios { checkpoint, send_sigterm, set_disk_fault, write_bytes }
import ./alphabets { Limits }
import ./gateways { Batch }
import ./helpers { usual_limits }
import ./households { Number }
import ./protocol
import ./scenes/client {
  accept, ask, report, book, listed, log_everyone_in, log_in, save_household, save_limits,
  save_template, send, set_clock,
}

with scenarios

const settings: [Str] = [
  "--listen",
  "127.0.0.1:8090",
  "STAFF_TOKENS=rana:test-token-of-staff",
  "GATEWAY_TOKENS=north:test-token-of-north,south:test-token-of-south,east:test-token-of-east",
]

// Runs the scenario with a connection each for staff, north and south, all logged in.
pub fn with_server(scenario: fn()) {
  scenarios.run(main, settings: settings, () => {
    log_everyone_in()
    scenario()
  })
}

pub const number_a = Number { phone: "+962700000001", gateway: "north", approved: true }
pub const number_b = Number { phone: "+962700000002", gateway: "south", approved: true }
pub const number_c = Number { phone: "+962700000003", gateway: "south", approved: true }

pub fn withdrawn(number: Number) -> Number { Number { ..number, approved: false } }

pub const near_visit = "2027-03-14 09:30"
pub const far_visit = "2027-03-31 09:30"

pub const near_text = "أمل، موعدكم يوم الأحد 14/03/2027 الساعة 09:30.\n"
  + "Amal, your appointment is on Sunday 14/03/2027 at 09:30."

// By default, h1 and north are as in README.md, and n1 has two parts.
pub data Setup {
  numbers: List<Number> = [number_a],
  languages: Text? = none,
  north: Limits = usual_limits,
  appointment: Text = far_visit,
}

pub const in_one_part = Setup { languages: "english", appointment: near_visit }

// It has three parts on north. The second number isn't approved, and the third is on south.
pub const in_three_parts = Setup {
  numbers: [number_a, Number { ..number_b, gateway: "north", approved: false }, number_c],
  north: Limits { gsm7: 60, ucs2: 40 },
  appointment: near_visit,
}

// Runs the scenario at 09:00 on 2027-03-10, with a household, h1, and its new notice, n1.
pub fn with_notice(setup: Setup = Setup {}, scenario: fn()) {
  with_server(() => {
    set_clock("2027-03-10 09:00")
    save_limits("north", setup.north.gsm7, setup.north.ucs2)
    save_limits("south", usual_limits.gsm7, usual_limits.ucs2)
    save_template(
      "visit",
      `{name}, your appointment is on {weekday} {date} at {time}.`,
      `{name}، موعدكم يوم {weekday} {date} الساعة {time}.`,
    )
    save_template(
      "moved",
      `{name}, your appointment of {old_date} has moved to {date} at {time}.`,
      `{name}، تم نقل موعدكم من {old_date} إلى {date} الساعة {time}.`,
    )
    save_template("off", `Your appointment on {date} is called off.`, `تم إلغاء موعدكم يوم {date}.`)
    save_household(setup.numbers, languages: setup.languages)
    accept(book("n1", setup.appointment))
    scenario()
  })
}

// ## Connections

const north_gateway = `GATEWAY {"id":"north","limits":{"gsm7":40,"ucs2":30}}`

test "a bad request is told what's wrong, and the connection stays open" {
  with_server(() => {
    bad = each(
      "GATEWAY",
      "GATEWAY north",
      north_gateway.replace("40", "0"),
      north_gateway.replace("north", "no rth"),
      north_gateway.replace("ucs2", `utf\n8`),
    )
    reply = send("staff", bad)
    expect reply.starts_with("ERR bad ") and reply.lines().size == 1
    accept(north_gateway)
  })
}

test "a line that isn't a command closes the connection, and the lines after it aren't run" {
  with_server(() => {
    reply = write_bytes("staff", "HELLO\n{north_gateway}\n", 1s)
    expect reply.bytes() == "ERR unknown \"there's no such command\"\n"
    expect reply.is_closed()
  })
}

test "a line that's too long is refused" {
  with_server(() => {
    expect send("staff", "x".repeat(65_540)) == `ERR bad "a line may have at most 65536 bytes"`
  })
}

test "a write that can't be saved isn't confirmed" {
  with_server(() => {
    set_disk_fault(:full)
    expect send("staff", north_gateway).starts_with("ERR down ")
    set_disk_fault(:ok)
    accept(north_gateway)
  })
}

test "a shutdown doesn't wait for an idle client" {
  with_server(() => {
    accept(north_gateway)
    since = checkpoint()
    send_sigterm()
    expect since.exit_codes() == [0]
    expect checkpoint().at - since.at < 1000
  })
}

test "a client that hasn't logged in, or has the wrong token, is turned away" {
  with_server(() => {
    first_line = each(north_gateway, `LOGIN {"token":"test-token-of-nobody"}`, `LOGIN {"token":""}`)
    reply = write_bytes("stranger", "{first_line}\n{north_gateway}\n", 1s)
    expect reply.bytes().starts_with("ERR denied ") and not reply.bytes().contains("OK")
    expect reply.is_closed()
  })
}

test "a LOGIN with no token doesn't let a stranger keep its connection" {
  with_server(() => {
    reply = write_bytes("stranger", "LOGIN\n", 1s)
    expect reply.bytes().starts_with("ERR bad ") and reply.is_closed()
  })
}

test "whatever a client without a token sends, it gets one refusal and is cut off" (body: Text) {
  with_server(() => {
    verbs = protocol.StaffVerb.all.map(verb => Text(verb.name))
      + protocol.GatewayVerb.all.map(verb => Text(verb.name))
      + ["login", ""]
    for verb in verbs {
      reply = write_bytes("stranger-{verb}", "{verb} {body}\nLOGIN\n", 1s)
      expect reply.is_closed()
      if body.contains("HTTP/") and reply.bytes().is_empty() { continue }  // See the next test.
      expect reply.bytes().starts_with("ERR ") and reply.bytes().utf8_lossy().lines().size == 1
    }
  })
}

test "a first line that looks like HTTP is cut off with no reply" {
  with_server(() => {
    reply = write_bytes("stranger", each("gateway  HTTP/", "POST / HTTP/1.1") + "\nLOGIN\n", 1s)
    expect reply.bytes().is_empty() and reply.is_closed()
  })
}

test "a gateway can't use any of the staff's commands" {
  with_server(() => {
    for verb in protocol.StaffVerb.all {
      log_in("north", "north")
      expect send("north", verb.name) == `ERR denied "your token doesn't allow that command"`
    }
  })
}

test "a gateway that has a token but no limits is refused, and keeps its connection" {
  with_notice(() => {
    log_in("east", "east")
    expect send("east", "COLLECT") == `ERR missing "there's no gateway east"`
    save_limits("east", 160, 70)
    expect send("east", "COLLECT") == "OK []"
  })
}

test "max_notices is 1 to 100, and a verb may be in small letters on a line that ends in CR LF" {
  with_notice(() => {
    for request in [`COLLECT {"max_notices":0}`, `COLLECT {"max_notices":101}`] {
      expect send("north", request).starts_with("ERR bad ")
    }

    expect report().attempts.is_empty()
    batches: List<Batch> = ask("north", "collect\r")
    expect batches.map(batch => batch.notice) == ["n1"]
  })
}
