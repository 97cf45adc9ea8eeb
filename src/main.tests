// These tests run the real main on a simulated network, disk and clock.
import server/scenarios { checkpoint, send_sigterm, set_disk_fault, write_bytes }
import ./protocol

with scenarios

const settings: [Str] = [
  "--listen",
  "127.0.0.1:8090",
  "STAFF_TOKENS=rana:test-token-of-staff",
  "GATEWAY_TOKENS=north:test-token-of-north,south:test-token-of-south",
]

// Runs the scenario with a connection for staff and one for each gateway, all logged in.
fn with_server(scenario: fn()) {
  scenarios.run(main, settings: settings, () => {
    log_everyone_in()
    scenario()
  })
}

fn log_everyone_in() {
  for name in ["staff", "north", "south"] { log_in(name, name) }
}

fn log_in(connection: Str, who: Str) {
  expect send(connection, `LOGIN {"token":"test-token-of-WHO"}`.replace("WHO", who)) == "OK"
}

// Sends a request on the named connection, which stays open. Returns the reply, which is empty if
// there wasn't one.
fn send(connection: Str, request: Str) -> Text {
  write_bytes(connection, "{request}\n", 10s).bytes().utf8_lossy().trim_end()
}

const north_gateway = `GATEWAY {"id":"north","limits":{"gsm7":40,"ucs2":30}}`

test "a bad request is told what's wrong, and the connection stays open" {
  with_server(() => {
    bad = each(
      "GATEWAY",
      "GATEWAY north",
      north_gateway.replace("40", "0"),
      north_gateway.replace("north", "no rth"),
      north_gateway.replace("ucs2", `utf\n8`),
    )
    reply = send("staff", bad)
    expect reply.starts_with("ERR bad ") and reply.lines().size == 1
    expect send("staff", north_gateway) == "OK"
  })
}

test "a line that isn't a command closes the connection, and the lines after it aren't run" {
  with_server(() => {
    reply = write_bytes("staff", "HELLO\n{north_gateway}\n", 1s)
    expect reply.bytes() == "ERR unknown \"there's no such command\"\n"
    expect reply.is_closed()
  })
}

test "a line that's too long is refused" {
  with_server(() => {
    expect send("staff", "x".repeat(65_540)) == `ERR bad "a line may have at most 65536 bytes"`
  })
}

test "a write that can't be saved isn't confirmed" {
  with_server(() => {
    set_disk_fault(:full)
    expect send("staff", north_gateway).starts_with("ERR down ")
    set_disk_fault(:ok)
    expect send("staff", north_gateway) == "OK"
  })
}

test "a shutdown doesn't wait for an idle client" {
  with_server(() => {
    expect send("staff", north_gateway) == "OK"
    since = checkpoint()
    send_sigterm()
    expect since.exit_codes() == [0]
    expect checkpoint().at - since.at < 1000
  })
}

test "a client that hasn't logged in, or has the wrong token, is turned away" {
  with_server(() => {
    first_line = each(north_gateway, `LOGIN {"token":"test-token-of-nobody"}`, `LOGIN {"token":""}`)
    reply = write_bytes("stranger", "{first_line}\n{north_gateway}\n", 1s)
    expect reply.bytes().starts_with("ERR denied ") and not reply.bytes().contains("OK")
    expect reply.is_closed()
  })
}

test "a gateway can't use any of the staff's commands" {
  with_server(() => {
    for verb in protocol.StaffVerb.all {
      log_in("north", "north")
      expect send("north", verb.name) == `ERR denied "your token doesn't allow that command"`
    }
  })
}

test "a household's numbers are checked" {
  with_server(() => {
    expect send("staff", north_gateway) == "OK"
    household = `HOUSEHOLD {"id":"h1","numbers":[NUMBERS]}`
    number = `{"phone":"+962700000001","gateway":"north","approved":true}`
    for (numbers, reply) in [
      (number.replace("north", "west"), `ERR missing "there's no gateway west"`),
      (number.replace("+962", "0"), "ERR bad "),
      (number.replace(`,"approved":true`, ""), "ERR bad "),
      ("{number},{number.replace("true", "false")}", `ERR bad "+962700000001 is listed twice"`),
    ] {
      expect send("staff", household.replace("NUMBERS", numbers)).starts_with(reply)
    }

    expect send("staff", household.replace("NUMBERS", number)) == "OK"
  })
}
