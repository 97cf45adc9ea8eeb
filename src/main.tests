// These tests run the real main on a simulated network, disk and clock.
import json
import tasks
import server/scenarios {
  checkpoint, move_clock, power_loss, send_sigterm, set_disk_fault, start, write_bytes,
}
import ./client {
  about, accept, ask, book, call_list, call_off, collect, collected, collected_at, deliver, receipt,
  send_receipt, save_limits, save_template, save_household, expect_tries, listed, log_everyone_in,
  log_in, move, no_calls, part_numbers, report, restart, send, set_clock, with_details,
}
import ./gateways { Batch }
import ./notices
import ./protocol
import ./reports
import ./households { Number }
import ./alphabets { Limits }
import ./helpers { usual_limits }

with scenarios

const settings: [Str] = [
  "--listen",
  "127.0.0.1:8090",
  "STAFF_TOKENS=rana:test-token-of-staff",
  "GATEWAY_TOKENS=north:test-token-of-north,south:test-token-of-south",
]

// Runs the scenario with a connection for staff and one for each gateway, all logged in.
fn with_server(scenario: fn()) {
  scenarios.run(main, settings: settings, () => {
    log_everyone_in()
    scenario()
  })
}

const number_a = Number { phone: "+962700000001", gateway: "north", approved: true }
const number_b = Number { phone: "+962700000002", gateway: "south", approved: true }
const number_c = Number { phone: "+962700000003", gateway: "south", approved: true }

fn withdrawn(number: Number) -> Number { Number { ..number, approved: false } }

const near_visit = "2027-03-14 09:30"
const far_visit = "2027-03-31 09:30"

// By default, h1 and north are as in README.md, and n1 has two parts.
data Setup {
  numbers: List<Number> = [number_a],
  languages: Text? = none,
  north: Limits = usual_limits,
  appointment: Text = far_visit,
}

const in_one_part = Setup { languages: "english", appointment: near_visit }

// It has three parts on north. The second number isn't approved, and the third is on south.
const in_three_parts = Setup {
  numbers: [number_a, Number { ..number_b, gateway: "north", approved: false }, number_c],
  north: Limits { gsm7: 60, ucs2: 40 },
  appointment: near_visit,
}

// Runs the scenario at 09:00 on 2027-03-10, with a household, h1, and its new notice, n1.
fn with_notice(setup: Setup = Setup {}, scenario: fn()) {
  with_server(() => {
    set_clock("2027-03-10 09:00")
    save_limits("north", setup.north.gsm7, setup.north.ucs2)
    save_limits("south", usual_limits.gsm7, usual_limits.ucs2)
    save_template(
      "visit",
      `{name}, your appointment is on {weekday} {date} at {time}.`,
      `{name}، موعدكم يوم {weekday} {date} الساعة {time}.`,
    )
    save_template(
      "moved",
      `{name}, your appointment of {old_date} has moved to {date} at {time}.`,
      `{name}، تم نقل موعدكم من {old_date} إلى {date} الساعة {time}.`,
    )
    save_template("off", `Your appointment on {date} is called off.`, `تم إلغاء موعدكم يوم {date}.`)
    save_household(setup.numbers, languages: setup.languages)
    accept(book("n1", setup.appointment))
    scenario()
  })
}

// ## Connections

const north_gateway = `GATEWAY {"id":"north","limits":{"gsm7":40,"ucs2":30}}`

test "a bad request is told what's wrong, and the connection stays open" {
  with_server(() => {
    bad = each(
      "GATEWAY",
      "GATEWAY north",
      north_gateway.replace("40", "0"),
      north_gateway.replace("north", "no rth"),
      north_gateway.replace("ucs2", `utf\n8`),
    )
    reply = send("staff", bad)
    expect reply.starts_with("ERR bad ") and reply.lines().size == 1
    accept(north_gateway)
  })
}

test "a line that isn't a command closes the connection, and the lines after it aren't run" {
  with_server(() => {
    reply = write_bytes("staff", "HELLO\n{north_gateway}\n", 1s)
    expect reply.bytes() == "ERR unknown \"there's no such command\"\n"
    expect reply.is_closed()
  })
}

test "a line that's too long is refused" {
  with_server(() => {
    expect send("staff", "x".repeat(65_540)) == `ERR bad "a line may have at most 65536 bytes"`
  })
}

test "a write that can't be saved isn't confirmed" {
  with_server(() => {
    set_disk_fault(:full)
    expect send("staff", north_gateway).starts_with("ERR down ")
    set_disk_fault(:ok)
    accept(north_gateway)
  })
}

test "a shutdown doesn't wait for an idle client" {
  with_server(() => {
    accept(north_gateway)
    since = checkpoint()
    send_sigterm()
    expect since.exit_codes() == [0]
    expect checkpoint().at - since.at < 1000
  })
}

test "a client that hasn't logged in, or has the wrong token, is turned away" {
  with_server(() => {
    first_line = each(north_gateway, `LOGIN {"token":"test-token-of-nobody"}`, `LOGIN {"token":""}`)
    reply = write_bytes("stranger", "{first_line}\n{north_gateway}\n", 1s)
    expect reply.bytes().starts_with("ERR denied ") and not reply.bytes().contains("OK")
    expect reply.is_closed()
  })
}

test "a LOGIN with no token doesn't let a stranger keep its connection" {
  with_server(() => {
    reply = write_bytes("stranger", "LOGIN\n", 1s)
    expect reply.bytes().starts_with("ERR bad ") and reply.is_closed()
  })
}

test "whatever a client without a token sends, it gets one refusal and is cut off" (body: Text) {
  with_server(() => {
    verbs = protocol.StaffVerb.all.map(verb => Text(verb.name))
      + protocol.GatewayVerb.all.map(verb => Text(verb.name))
      + ["login", ""]
    for verb in verbs {
      reply = write_bytes("stranger-{verb}", "{verb} {body}\nLOGIN\n", 1s)
      expect reply.is_closed()
      if body.contains("HTTP/") and reply.bytes().is_empty() { continue }  // See the next test.
      expect reply.bytes().starts_with("ERR ") and reply.bytes().utf8_lossy().lines().size == 1
    }
  })
}

test "a first line that looks like HTTP is cut off with no reply" {
  with_server(() => {
    reply = write_bytes("stranger", each("gateway  HTTP/", "POST / HTTP/1.1") + "\nLOGIN\n", 1s)
    expect reply.bytes().is_empty() and reply.is_closed()
  })
}

test "a gateway can't use any of the staff's commands" {
  with_server(() => {
    for verb in protocol.StaffVerb.all {
      log_in("north", "north")
      expect send("north", verb.name) == `ERR denied "your token doesn't allow that command"`
    }
  })
}

test "a household's numbers are checked" {
  with_server(() => {
    accept(north_gateway)
    household = `HOUSEHOLD {"id":"h1","numbers":[NUMBERS]}`
    number = `{"phone":"+962700000001","gateway":"north","approved":true}`
    for (numbers, reply) in [
      (number.replace("north", "west"), `ERR missing "there's no gateway west"`),
      (number.replace("+962", "0"), "ERR bad "),
      (number.replace(`,"approved":true`, ""), "ERR bad "),
      ("{number},{number.replace("true", "false")}", `ERR bad "+962700000001 is listed twice"`),
    ] {
      expect send("staff", household.replace("NUMBERS", numbers)).starts_with(reply)
    }

    accept(household.replace("NUMBERS", number))
  })
}

// ## Notices

const near_text = "أمل، موعدكم يوم الأحد 14/03/2027 الساعة 09:30.\n"
  + "Amal, your appointment is on Sunday 14/03/2027 at 09:30."

test "a notice is filled once, and repeating its request changes nothing" {
  with_notice(in_three_parts, () => {
    save_template("visit", "Stay at home")
    accept(book("n1", near_visit))
    expect send("staff", book("n1", "2027-03-14 10:30")).starts_with("ERR exists ")
    expect report().text == near_text
    expect report().appointment == "2027-03-14 09:30"
  })
}

test "a notice's own details take the place of its household's" {
  with_notice(in_three_parts, () => {
    accept(with_details(book("n2", near_visit), `{"name":"Omar"}`))
    expect send("staff", `STATUS {"notice":"n2"}`).contains("Omar, your appointment")
  })
}

test "a notice needs a household, a template and an appointment that's still to come" {
  with_notice(in_three_parts, () => {
    for (request, reply) in [
      (book("n2", near_visit, household: "h2"), `ERR missing "there's no household h2"`),
      (book("n2", near_visit, "call"), `ERR missing "there's no template call"`),
      (book("n2", "2027-03-10 08:30"), `ERR bad "the appointment has passed"`),
    ] {
      expect send("staff", request) == reply
    }

    expect send("staff", `STATUS {"notice":"n2"}`) == `ERR missing "there's no notice n2"`
  })
}

// ## Gateways

test "a notice is collected, retried and delivered" {
  with_notice(in_three_parts, () => {
    expect collect("south").is_empty()
    asked = Moment.from_ms(checkpoint().at)
    reply = send("north", "COLLECT")
    deadline = json.decode<List<Batch>>(reply[3..])[0].send_before
    expect asked <= deadline - 10m <= Moment.from_ms(checkpoint().at)
    expect reply.replace("{deadline}", "DEADLINE")
      == `OK [{"notice":"n1","attempt":1,"phone":"+962700000001",`
        + `"send_before":"DEADLINE","parts":[`
        + `{"part":1,"alphabet":"ucs2","text":"(1/3) أمل، موعدكم يوم الأحد 14/03/2027 "},`
        + `{"part":2,"alphabet":"ucs2","text":"(2/3) الساعة 09:30.\nAmal, your "},`
        + `{"part":3,"alphabet":"gsm7",`
        + `"text":"(3/3) appointment is on Sunday 14/03/2027 at 09:30."}]}]`
    send_receipt("north", "n1", 1, 3)
    send_receipt("north", "n1", 1, 1, :failed)
    expect report().attempts[0].parts == [:failed, :sent, :delivered]
    expect collect("north").is_empty()

    move_clock(10m)
    expect part_numbers(collect("north")) == [1, 2]
    send_receipt("north", "n1", 1, 2)
    expect report().status == :sending
    send_receipt("north", "n1", 1, 1)
    expect report().status == :delivered
  })
}

test "the fallback skips a number that isn't approved, and uses the next gateway's limits" {
  with_notice(in_three_parts, () => {
    expect part_numbers(collect("north")) == [1, 2, 3]
    send_receipt("north", "n1", 1, 2, :unreachable)
    expect collect("north").is_empty()
    batches = collect("south")
    expect batches.map(batch => batch.phone) == ["+962700000003"]
    expect part_numbers(batches) == [1, 2]
  })
}

test "only the gateway that was given a part can send its receipt" {
  with_notice(in_three_parts, () => {
    expect send("north", receipt("n1", 1, 1)).starts_with("ERR missing ")
    expect collect("north").size == 1
    expect send("south", receipt("n1", 1, 1)).starts_with("ERR missing ")
    expect send("north", receipt("n1", 1, 4)).starts_with("ERR missing ")
    expect send("north", receipt("n1", Int.max_value(), Int.max_value()))
      .starts_with("ERR missing ")
    expect report().attempts[0].parts == [:sent, :sent, :sent]
    expect send("staff", receipt("n1", 1, 1)).starts_with("ERR denied ")
  })
}

test "a gateway can't tell from a refusal whether another gateway has that notice" {
  with_notice(in_three_parts, () => {
    expect collect("north").size == 1
    for request in [
      receipt("n1", 1, 1),
      receipt("n1", 2, 1),
      receipt("n1", 1, 9),
      receipt("n9", 1, 1),
    ] {
      expect send("south", request) == `ERR missing "this gateway wasn't given that part"`
    }
  })
}

test "nothing is collected in quiet hours or after the appointment" {
  with_notice(in_three_parts, () => {
    set_clock(each("2027-03-10 21:00", "2027-03-11 07:59", "2027-03-14 09:30"))
    expect collect("north").is_empty()
  })
}

test "parts are held back if their time runs out while the disk is slow" {
  with_notice(in_three_parts, () => {
    set_clock(each("2027-03-10 21:00", "2027-03-14 09:30"))
    move_clock(-1s)
    set_disk_fault(:slow(2s))
    expect collect("north").is_empty()
    expect report().attempts.size == 1
  })
}

test "nothing is released if the clock is put back into quiet hours" {
  with_notice(in_three_parts, () => {
    set_clock("2027-03-11 08:00")
    save_limits("north", 61, 40)
    move_clock(-30s)
    expect collect("north").is_empty()
  })
}

test "a gateway gets the oldest notices first, and an expired one doesn't take a place" {
  with_notice(in_three_parts, () => {
    for id in ["n4", "n3", "n2"] { accept(book(id, far_visit)) }

    set_clock("2027-03-15 12:00")
    batches: List<Batch> = ask("north", `COLLECT {"max_notices":2}`)
    expect batches.map(batch => batch.notice) == ["n4", "n3"]
    expect report().status == :missed
  })
}

test "a notice keeps its place in the queue when its household gets another number" {
  with_notice(in_three_parts, () => {
    save_household(in_three_parts.numbers, "h2")
    accept(book("n2", near_visit, household: "h2"))
    save_household([number_a, Number { ..number_b, gateway: "north" }, number_c])
    expect collect("north").map(batch => batch.notice) == ["n1", "n2"]
  })
}

test "when a gateway's connections act at once, one gets the parts and every receipt counts" {
  with_notice(in_three_parts, () => {
    for i in 0..3 { log_in("north-{i}", "north") }
    simulate(only: [], () => {
      expect tasks.map_index(3, i => collect("north-{i}").size).sorted() == [0, 0, 1]
      expect tasks.map_index(3, i => send("north-{i}", receipt("n1", 1, i + 1)))
        == ["OK", "OK", "OK"]
    })

    expect report().status == :delivered
  })
}

test "after a power failure, the retry has just the parts that were missing" {
  with_notice(in_three_parts, () => {
    expect collect("north").size == 1
    send_receipt("north", "n1", 1, 2)

    power_loss()
    start([])
    log_in("again", "north")
    expect collect("again").is_empty()
    move_clock(10m)
    expect part_numbers(collect("again")) == [1, 3]
  })
}

test "whatever fails, a confirmed receipt is kept and no other part is lost" {
  with_notice(in_three_parts, () => {
    reply = simulate(() => {
      if send("north", "COLLECT").contains("n1") { send("north", receipt("n1", 1, 2)) } else { "" }
    })

    log_in("again", "north")
    set_clock("2027-03-11 12:00")
    missing = part_numbers(collect("again"))
    expect missing == [1, 3] or (missing == [1, 2, 3] and reply != "OK")
  })
}

test "withdrawing a number's approval stops a notice that's already on its way there" {
  with_notice(in_three_parts, () => {
    expect collect("north").size == 1
    save_household([withdrawn(number_a), withdrawn(number_b), number_c])
    move_clock(10m)
    expect collect("north").is_empty()
    expect collect("south").size == 1
  })
}

test "a silent gateway loses its turn after an hour, and gets it back if the other number fails" {
  with_notice(in_three_parts, () => {
    save_household([number_a, number_b, number_c])
    move_clock(59m)
    expect collect("south").is_empty()
    move_clock(1m)
    expect collect("south").map(batch => batch.phone) == ["+962700000002"]
    expect collect("north").is_empty()

    send_receipt("south", "n1", 1, 1, :unreachable)
    expect collect("north").map(batch => batch.phone) == ["+962700000001"]
  })
}

// ## Calls

test "a household is listed once, with its approved numbers and each notice that it lacks" {
  with_notice(in_three_parts, () => {
    accept(book("n2", "2027-03-13 09:30"))
    expect send("staff", "CALLS") == no_calls
    set_clock("2027-03-13 10:00")
    saturday_text = "أمل، موعدكم يوم السبت 13/03/2027 الساعة 09:30.\n"
      + "Amal, your appointment is on Saturday 13/03/2027 at 09:30."
    expect send("staff", "CALLS")
      == `OK {"total":1,"households":[{"household":"h1","languages":"both",`
        + `"details":{"name":{"arabic":"أمل","english":"Amal"}},`
        + `"phones":["+962700000001","+962700000003"],"notices":[`
        + `{"notice":"n2","kind":"notice","appointment":"2027-03-13 09:30",`
        + `"tell_by":"2027-03-13 09:30","reason":"missed",`
        + "\"text\":{json.quote(saturday_text)}},"
        + `{"notice":"n1","kind":"notice","appointment":"2027-03-14 09:30",`
        + `"tell_by":"2027-03-14 09:30","reason":"appointment_near",`
        + "\"text\":{json.quote(near_text)}}]}]}"
  })
}

test "the household with the earliest appointment is listed first" {
  with_notice(in_three_parts, () => {
    save_household(in_three_parts.numbers.map(withdrawn))
    accept(`HOUSEHOLD {"id":"h2","details":{"name":"Omar"},"numbers":[]}`)
    accept(book("n2", "2027-03-13 09:30", household: "h2"))
    for (place, expected) in [(`{}`, "h2 h1"), (`{"after":"n2"}`, "h1"), (`{"after":"n1"}`, "")] {
      list: reports.CallList = ask("staff", "CALLS {place}")
      expect list.households.map(call => call.household).join(" ") == expected
      expect list.total == if place == `{}` { 2 } else { none }
    }

    accept(`CALLED {"notice":"n2"}`)
    rest: reports.CallList = ask("staff", `CALLS {"after":"n2"}`)
    expect rest.households.map(call => call.household) == ["h1"] and rest.next is none
    expect send("staff", `CALLS {"after":"n3"}`) == `ERR missing "there's no notice n3"`
  })
}

test "CALLS refuses a field that it doesn't know, and the connection stays open" {
  with_notice(in_three_parts, () => {
    for request in [`CALLS {"skip":0}`, `CALLS {"skip":100}`, `CALLS {"aftr":"n1"}`] {
      expect send("staff", request).starts_with("ERR bad ")
    }

    expect send("staff", "CALLS") == no_calls
  })
}

test "a notice that was told by phone or canceled isn't sent or listed" {
  with_notice(in_three_parts, () => {
    (verb, status) = each(("CALLED", notices.Status.called), ("CANCEL", notices.Status.canceled))
    set_clock("2027-03-13 10:00")
    expect send("staff", verb + ` {"notice":"n2"}`).starts_with("ERR missing ")
    accept(verb + ` {"notice":"n1"}`)
    expect report().status == status
    expect collect("north").is_empty() and collect("south").is_empty()
    expect send("staff", "CALLS") == no_calls
  })
}

// ## Withdrawn numbers

fn expect_withdrawn(phones: [households.Phone]) {
  [call] = call_list().households else panic("one household should be listed")
  expect call.household == "h1" and call.phones == phones
  expect call.notices.map(topic => "{topic.notice} {topic.reason.name}") == ["n1 number_withdrawn"]
}

test "a household is called if the number that got its notice is replaced" {
  with_notice(() => {
    deliver("n1")
    save_household([number_b])
    for _ in 0..2 {
      expect_withdrawn(["+962700000002"])
      expect report().status == :delivered and collect("south").is_empty()
      restart()
    }

    set_clock(far_visit)
    save_household([number_a, number_b])
    expect_withdrawn(["+962700000001", "+962700000002"])
    accept(each("CALLED", "CANCEL") + ` {"notice":"n1"}`)
    expect send("staff", "CALLS") == no_calls
  })
}

test "approving the phone on any gateway ends the call, and a withdrawal after the visit makes none" {
  with_notice(() => {
    deliver("n1")
    save_household([withdrawn(number_a)])
    expect_withdrawn([])
    save_household([Number { ..number_a, gateway: "south" }])
    expect send("staff", "CALLS") == no_calls

    set_clock(far_visit)
    save_household([])
    send_receipt("north", "n1", 1, 1)
    expect send("staff", "CALLS") == no_calls
  })
}

test "a late receipt that completes another approved phone ends the call, until the appointment" {
  with_notice(Setup { numbers: [number_a, number_b] }, () => {
    for _ in 0..3 {
      expect collect("north").size == 1
      move_clock(10m)
    }

    deliver("n1", "south", attempt: 2)
    save_household([number_a])
    is_too_late = each(false, true)
    if is_too_late { set_clock(far_visit) }
    for part in 1..=2 {
      expect_withdrawn(["+962700000001"])
      send_receipt("north", "n1", 1, part)
    }

    if is_too_late { expect_withdrawn(["+962700000001"]) } else { expect call_list().total == 0 }
  })
}

test "if the receipts come after the withdrawal, the household is listed until its new number has it" {
  with_notice(() => {
    expect collect("north").size == 1
    save_household([number_b])
    for part in 1..=2 {
      expect send("staff", "CALLS") == no_calls
      send_receipt("north", "n1", 1, part)
    }

    expect_withdrawn(["+962700000002"])
    expect report().status == :sending
    deliver("n1", "south", attempt: 2)
    expect send("staff", "CALLS") == no_calls
  })
}

test "a withdrawal is still listed if the clock is put back" {
  with_notice(() => {
    deliver("n1")
    save_household([])
    move_clock(each(-30s, -2h))
    expect_withdrawn([])
  })
}

// ## Corrected limits

test "correcting a mistyped limit lets every notice that it stopped go out" {
  set_time_limit(120s)
  with_notice(() => {
    for index in 2..=500 {
      save_household([number_a], "h{index}")
      accept(book("n{index}", far_visit, household: "h{index}"))
    }

    collect_100 = `COLLECT {"max_notices":100}`
    save_limits("north", 160, 7)
    for _ in 0..5 { expect send("north", collect_100) == "OK []" }
    expect call_list().total == 500
    save_limits("north", 160, 7)
    expect call_list().total == 500

    save_limits("north", 160, 70)
    expect call_list().total == 0 and report().status == :sending and report().dropped.is_empty()
    var batches = List<Batch>()
    for _ in 0..5 { batches.append(ask("north", collect_100)) }
    expect Set.of(batches.map(batch => batch.notice)).size == 500
    expect batches.all(batch => batch.attempt == 1 and batch.parts.size == 2)
  })
}

test "a number that comes back waits for the one being tried, and then gets its missing parts" {
  with_notice(Setup { numbers: [number_a, number_b] }, () => {
    expect collect("north").size == 1
    send_receipt("north", "n1", 1, 1)
    save_limits("north", 160, 7)
    for round in 0..3 {
      move_clock(10m)
      expect collect("north").is_empty()
      expect collect("south").map(batch => (batch.attempt, batch.parts.size)) == [(2, 2)]
      if round == 0 { save_limits("north", 160, 70) }
    }

    move_clock(10m)
    batches = collect("north")
    expect part_numbers(batches) == [2] and batches[0].attempt == 1
    expect report().attempts[0].tries == 2
  })
}

test "raising a limit doesn't bring back a number that's unreachable" {
  with_notice(() => {
    expect collect("north").size == 1
    send_receipt("north", "n1", 1, 1, :unreachable)
    save_limits("north", 200, 100)
    move_clock(10m)
    expect collect("north").is_empty() and report().status == :no_number_left
    expect report().dropped == [reports.DropReport { phone: "+962700000001", reason: :unreachable }]
  })
}

// ## Deadlines

// The request takes a few milliseconds to arrive, which this leaves out.
fn deadlines_at(local_time: Str) -> List<Text> {
  set_clock(local_time)
  batches = collect("north")
  expect batches.all(batch => batch.send_before == batch.send_before.round_down(1ms))
  batches.map(batch => "{batch.notice} {batch.send_before.round_down(1s)}")
}

test "parts have to be sent within ten minutes, and before the appointment and quiet hours" {
  with_notice(() => {
    accept(book("n2", "2027-03-10 09:04"))
    expect deadlines_at("2027-03-10 09:00")
      == ["n1 2027-03-10T06:10:00.000Z", "n2 2027-03-10T06:04:00.000Z"]
    expect deadlines_at("2027-03-10 20:55") == ["n1 2027-03-10T18:00:00.000Z"]
  })
}

test "putting the clock back before a COLLECT gives the gateway no longer" {
  with_notice(() => {
    set_clock("2027-03-10 10:00")
    move_clock(30s)
    save_limits("south", 161, 70)
    expect deadlines_at("2027-03-10 10:00") == ["n1 2027-03-10T07:10:00.000Z"]
  })
}

// ## Moves and call-offs

const new_visit = "2027-03-28 11:00"
const moved_text = "Amal, your appointment of 14/03/2027 has moved to 28/03/2027 at 11:00."

test "a refused correction changes nothing" {
  with_notice(in_one_part, () => {
    save_template("desk", `Desk {desk}`)
    for (request, code) in [
      (move("n1", "m1", "2027-03-09 11:00"), "bad"),
      (move("n1", "m1", "soon"), "bad"),
      (with_details(move("n1", "m1", new_visit), `{"date":"today"}`), "bad"),
      (move("n1", "m1", new_visit, "unknown"), "missing"),
      (move("n9", "m1", new_visit), "missing"),
      (move("m1", "m1", new_visit), "missing"),
      (call_off("n1", "m1", "desk"), "missing"),
      (move("n1", "n1", new_visit), "exists"),
    ] {
      expect send("staff", request).starts_with("ERR {code} ")
    }

    expect report().status == :sending and report().replaced_by is none
    expect collected() == ["n1"]
  })
}

test "a replaced notice can't be ended or replaced again, but any request can be repeated" {
  with_notice(in_one_part, () => {
    for _ in 0..2 {
      for request in [move("n1", "m1", new_visit), call_off("m1", "c1"), book("n1", near_visit)] {
        accept(request)
      }
    }

    for request in [
      about("CALLED", "n1"),
      about("CANCEL", "n1"),
      move("n1", "m2", new_visit),
      call_off("n1", "m2"),
    ] {
      expect send("staff", request) == `ERR exists "n1 was replaced by m1"`
    }

    expect collected() == ["c1"]
    expect ["n1", "m1", "c1"].map(
      id => send("staff", about("STATUS", id)).cut_text(`,"household"`).0 + "}"
    )
      == [
        `OK {"status":"replaced","kind":"notice","replaced_by":"m1"}`,
        `OK {"status":"replaced","kind":"move","replaces":"n1","replaced_by":"c1"}`,
        `OK {"status":"sending","kind":"calloff","replaces":"m1"}`,
      ]
    expect report("c1").appointment == new_visit

    set_clock("2027-04-01 09:00")
    for request in [move("n1", "m1", new_visit), call_off("m1", "c1"), book("n1", near_visit)] {
      accept(request)
    }

    expect listed() == ["h1 c1 missed"]
  })
}

test "any other use of a taken id is refused, however alike the requests are" {
  with_notice(in_one_part, () => {
    accept(move("n1", "m1", near_visit, "visit"))
    for request in [
      move("n1", "m1", new_visit, "visit"),
      move("n1", "m1", near_visit),
      move("n9", "m1", near_visit, "visit"),
      with_details(move("n1", "m1", near_visit, "visit"), `{"name":"Amal"}`),
      call_off("n1", "m1", "visit"),
      book("m1", near_visit),
    ] {
      expect send("staff", request) == `ERR exists "there's already a different notice m1"`
    }
  })
}

test "a correction has its household's current details, then the replaced notice's, then its own" {
  with_notice(in_one_part, () => {
    at_desk_1 = `{"name":"Amal","place":"Amman","desk":"1"}`
    at_desk_2 = `{"name":"Amal","place":"Amman","desk":"2"}`
    save_household([number_a], languages: "english", details: at_desk_1)
    save_template("where", `{name}: {place}, desk {desk}`)
    accept(with_details(book("n2", near_visit, "where"), `{"place":"Irbid"}`))
    save_household([number_a], languages: "english", details: at_desk_2)
    accept(move("n2", "m1", near_visit, "where"))
    expect report("m1").text == "Amal: Irbid, desk 2"

    accept(with_details(move("m1", "m2", near_visit, "where"), `{"place":"Zarqa"}`))
    last = move("m2", "m3", near_visit, "where")
    for _ in 0..2 { accept(with_details(last, `{"desk":"5"}`)) }
    expect report("m3").text == "Amal: Zarqa, desk 5"
    expect send("staff", with_details(last, `{"desk":"5","place":"Zarqa"}`))
      .starts_with("ERR exists ")

    save_household([number_a], languages: "both", details: at_desk_1)
    accept(call_off("m3", "c1", "where"))
    expect report("c1").text == "موعد\nAmal: Zarqa, desk 5"
  })
}

test "a date that was never tried is mentioned only if it stood as CALLED" {
  with_notice(in_one_part, () => {
    (verbs, day) = each(("", 14), ("CALLED", 21), ("CALLED CANCEL", 14), ("CANCEL CALLED", 21))
    accept(move("n1", "m1", "2027-03-21 11:00"))
    for verb in verbs.words() { accept(about(verb, "m1")) }
    accept(move("m1", "m2", "2027-03-25 11:00"))
    accept(move("m2", "m3", new_visit))
    expect report("m3").text == moved_text.replace("14/", "{day}/")
  })
}

test "old_date overrides a detail in a correction, and is an ordinary one in a notice" {
  with_notice(in_one_part, () => {
    details = `{"old_date":"last week"}`
    notice = book("n2", near_visit, "moved")
    expect send("staff", notice) == `ERR missing "there's no detail for {old_date}"`
    accept(with_details(notice, details))
    expect report("n2").text.contains("of last week has moved")
    accept(with_details(move("n2", "m1", new_visit), each(details, `{}`)))
    expect report("m1").text == moved_text
  })
}

// Runs the scenario at 09:05, when n1 has been delivered by a try at 09:00.
fn after_delivery(scenario: fn()) {
  with_notice(in_one_part, () => {
    deliver("n1", parts: 1)
    move_clock(5m)
    scenario()
  })
}

test "an undelivered move is listed a day before the old appointment, and in that one's place" {
  after_delivery(() => {
    accept(move("n1", "m1", new_visit))
    save_household([number_a], "h0", languages: "english")
    accept(book("n0", "2027-03-14 10:00", household: "h0"))
    set_clock("2027-03-13 09:29")
    expect listed().is_empty()
    set_clock("2027-03-13 09:30")
    expect call_list().households.flat_map(call => call.notices) == [
      reports.CallTopic {
        notice: "m1",
        kind: :move,
        appointment: new_visit,
        tell_by: near_visit,
        reason: :appointment_near,
        text: moved_text,
      },
    ]

    set_clock("2027-03-13 10:00")
    expect listed() == ["h1 m1 appointment_near", "h0 n0 appointment_near"]
    expect listed(`CALLS {"after":"m1"}`) == ["h0 n0 appointment_near"]
    set_clock("2027-03-15 09:00")
    expect listed() == ["h1 m1 appointment_near", "h0 n0 missed"]
    deliver("m1", parts: 1)
    expect listed() == ["h0 n0 missed"]
  })
}

test "a missed appointment can be moved, but not called off" {
  with_notice(in_one_part, () => {
    set_clock(near_visit)
    expect listed() == ["h1 n1 missed"]
    expect send("staff", call_off("n1", "c1")) == `ERR bad "the appointment has passed"`
    accept(move("n1", "m1", new_visit))
    expect report("m1").text == moved_text and report("m1").tell_by == new_visit
    expect listed().is_empty() and collected() == ["m1"]
  })
}

test "once the earliest appointment in a chain has passed, tell_by is the next earliest" {
  with_notice(in_one_part, () => {
    accept(move("n1", "m1", "2027-03-21 11:00"))
    accept(move("m1", "m2", new_visit))
    set_clock("2027-03-15 09:00")
    accept(call_off("m2", "c1"))
    expect report("m2").tell_by == near_visit and report("c1").tell_by == "2027-03-21 11:00"
  })
}

test "a move waits ten minutes from the old try, through a restart and a change of number" {
  after_delivery(() => {
    accept(move("n1", "m1", new_visit))
    expect report().status == :replaced and report().replaced_by == "m1"
    m1 = report("m1")
    expect m1.status == :sending and m1.kind == :move and m1.replaces == "n1"
    expect m1.tell_by == near_visit

    restart()
    set_clock("2027-03-10 09:06")
    save_household([Number { ..number_b, gateway: "north" }], languages: "english")
    expect collected_at("09:09").is_empty()
    move_clock(1m)
    [batch] = collect("north") else panic("one notice should be due")
    expect batch.phone == "+962700000002"
    expect batch.parts.map(part => part.text) == ["(1/1) {moved_text}"]
    send_receipt("north", "m1", 1, 1)
    for appointment in [near_visit, new_visit] {
      set_clock(appointment)
      expect listed().is_empty()
    }
  })
}

test "a call-off that doesn't arrive is listed, and can be moved but not called off" {
  after_delivery(() => {
    save_template(
      "off",
      `{name}, your appointment of {old_weekday} {old_date} at {old_time} is called off.`,
    )
    accept(call_off("n1", "c1"))
    for time in ["09:10", "09:20", "09:30"] { expect collected_at(time) == ["c1"] }
    expect collected_at("09:40").is_empty() and listed() == ["h1 c1 no_number_left"]
    topic = call_list().households[0].notices[0]
    expect topic.kind == :calloff
    expect topic.text == "Amal, your appointment of Sunday 14/03/2027 at 09:30 is called off."
    expect send("staff", call_off("c1", "c2")) == `ERR bad "c1 is already a call-off"`
    accept(about("CALLED", "c1"))
    expect listed().is_empty()
    accept(move("c1", "m1", new_visit))
    expect collected() == ["m1"]
  })
}

test "a move of a move waits for the whole chain, and names the last date that went out" {
  after_delivery(() => {
    accept(move("n1", "m1", "2027-03-21 11:00"))
    move_clock(1m)
    accept(move("m1", "m2", new_visit))
    expect report("m2").text == moved_text and report("m2").tell_by == near_visit
    expect collected_at("09:09").is_empty() and collected_at("09:10") == ["m2"]

    move_clock(2m)
    accept(move("m2", "m3", "2027-03-11 08:30"))
    expect report("m3").text
      == "Amal, your appointment of 28/03/2027 has moved to 11/03/2027 at 08:30."
    expect report("m3").tell_by == "2027-03-11 08:30" and listed() == ["h1 m3 appointment_near"]
    expect collected_at("09:19").is_empty() and collected_at("09:20") == ["m3"]
  })
}

test "a replaced notice's late receipt is recorded, but it's never listed" {
  with_notice(in_one_part, () => {
    expect collected() == ["n1"]
    move_clock(1m)
    accept(call_off("n1", "c1"))
    move_clock(1m)
    send_receipt("north", "n1", 1, 1)
    expect report().attempts[0].parts == [:delivered] and report().status == :replaced
    expect report("c1").status == :sending and collected_at("09:10") == ["c1"]
    send_receipt("north", "c1", 1, 1)
    save_household([withdrawn(number_a)], languages: "english")
    expect listed() == ["h1 c1 number_withdrawn"]
  })
}

test "a correction isn't released if the clock is put back to when the old parts may be sent" {
  after_delivery(() => {
    accept(move("n1", "m1", new_visit))
    move_clock(5m)
    save_limits("north", 161, 70)
    move_clock(-30s)
    expect collected().is_empty() and collected_at("09:21") == ["m1"]
  })
}

test "of several corrections sent at once, one replaces the notice and only its repeat is accepted" {
  with_notice(in_one_part, () => {
    ids = ["m1", "m1", "m2", "c1"]
    requests = [
      move("n1", "m1", new_visit),
      move("n1", "m1", new_visit),
      move("n1", "m2", new_visit),
      call_off("n1", "c1"),
    ]
    for i in 0..4 { log_in("staff-{i}", "staff") }
    (replies, sent) = simulate(only: [], () => {
      tasks.all(() => tasks.map_index(4, i => send("staff-{i}", requests[i])), () => collected())
    })

    winner = report().replaced_by else panic("n1 should be replaced")
    for i, id in ids {
      expect replies[i]
        == if id == winner { "OK" } else { "ERR exists \"n1 was replaced by {winner}\"" }
      expect send("staff", about("STATUS", id)).starts_with("OK ") == (id == winner)
    }

    // If n1 got out first, its correction has to wait.
    all_sent = sent + collected()
    expect all_sent == ["n1"] or all_sent == [Text(winner)]
  })
}

test "whatever fails, a move is saved whole or not at all, and can be sent again" {
  with_notice(in_one_part, () => {
    reply = simulate(() => send("staff", move("n1", "m1", new_visit)))
    scenarios.close("staff")
    log_in("staff", "staff")
    is_saved = send("staff", about("STATUS", "m1")).starts_with("OK ")
    expect is_saved or reply != "OK"
    expect report().status == if is_saved { :replaced } else { :sending }

    accept(move("n1", "m1", new_visit))
    expect report().replaced_by == "m1" and report("m1").status == :sending
  })
}

// ## Trying again

const retry_n1 = `RETRY {"notice":"n1"}`

// Runs the scenario at 14:00, when n1 has run out with only its first part delivered.
fn after_running_out(scenario: fn()) {
  with_notice(() => {
    expect collected() == ["n1"]
    send_receipt("north", "n1", 1, 1)
    move_clock(10m)
    expect_tries(2, "north", 1, [2])
    expect listed() == ["h1 n1 no_number_left"]
    set_clock("2027-03-10 14:00")
    scenario()
  })
}

// The reply is as given, and staff see just what they did before.
fn expect_idle_retry(reply: Str, notice: Str = "n1") {
  before = (report(notice), send("staff", "CALLS"))
  expect send("staff", about("RETRY", notice)) == reply
  expect (report(notice), send("staff", "CALLS")) == before
}

test "RETRY takes a notice off the call list, and sends just its missing part" {
  after_running_out(() => {
    accept(retry_n1)
    n1 = report()
    expect n1.status == :sending and n1.dropped.is_empty() and listed().is_empty()
    expect n1.attempts.size == 1 and n1.attempts[0].tries == 0
    expect n1.attempts[0].parts == [:delivered, :sent]

    batches = collect("north")
    expect part_numbers(batches) == [2] and batches[0].attempt == 1
    expect "{batches[0].send_before.round_down(1s)}" == "2027-03-10T11:10:00.000Z"
    send_receipt("north", "n1", 1, 2)
    expect report().status == :delivered
  })
}

test "RETRY gives three tries, through a restart, and can be used again when they run out" {
  after_running_out(() => {
    accept(retry_n1)
    restart()
    expect_tries(3, "north", 1, [2])
    expect collected().is_empty() and listed() == ["h1 n1 no_number_left"]
    expect report().attempts[0].tries == 3
    expect report().dropped
      == [reports.DropReport { phone: "+962700000001", reason: :out_of_tries }]

    set_clock("2027-03-11 09:00")
    accept(retry_n1)
    expect_tries(1, "north", 1, [2])
  })
}

test "RETRY brings numbers back in the staff's order, each under its own attempt" {
  with_notice(Setup { numbers: [number_a, number_b] }, () => {
    expect collected() == ["n1"]
    send_receipt("north", "n1", 1, 1, :unreachable)
    expect_tries(3, "south", 2, [1, 2])
    set_clock("2027-03-10 14:00")
    accept(retry_n1)
    expect collect("south").is_empty()
    expect_tries(3, "north", 1, [1, 2])
    expect_tries(1, "south", 2, [1, 2])
  })
}

test "a RETRY that finds the notice sending changes nothing, even in its last try's wait" {
  after_running_out(() => {
    accept(retry_n1)
    for tries in 1..=3 {
      expect collected() == ["n1"]
      move_clock(5m)
      expect_idle_retry("OK")
      expect report().attempts[0].tries == tries and collected().is_empty()
      move_clock(5m)
    }

    expect collected().is_empty()
  })
}

test "a late receipt after RETRY delivers the notice, which can't then be retried" {
  after_running_out(() => {
    accept(retry_n1)
    send_receipt("north", "n1", 1, 2)
    expect report().status == :delivered and collected().is_empty()
    expect_idle_retry(`ERR bad "n1 is delivered"`)
  })
}

test "a correction can be retried, but the notice that it replaced can't" {
  with_notice(() => {
    deliver("n1")
    set_clock("2027-03-10 10:00")
    accept(move("n1", "m1", "2027-04-07 11:00"))
    expect_tries(3, "north", 1, [1, 2])
    before = report("m1")

    set_clock("2027-03-10 14:00")
    expect_idle_retry(`ERR exists "n1 was replaced by m1"`)
    accept(about("RETRY", "m1"))
    expect collected() == ["m1"]
    m1 = report("m1")
    expect (m1.text, m1.kind, m1.tell_by) == (before.text, before.kind, before.tell_by)
  })
}

test "RETRY is refused if the only number doesn't fit, or there's none" {
  with_notice(Setup { numbers: if each(true, false) { [number_a] } else { [] } }, () => {
    save_limits("north", 1, 1)
    expect collected().is_empty() and report().status == :no_number_left
    expect report().dropped.all(entry => entry.reason is :does_not_fit)
    expect_idle_retry(`ERR bad "n1 has no number to bring back"`)
    expect listed() == ["h1 n1 no_number_left"]
  })
}

test "RETRY is refused for an unknown notice, a gateway, or a notice that's ended or missed" {
  after_running_out(() => {
    expect send("staff", about("RETRY", "n9")) == `ERR missing "there's no notice n9"`
    expect send("north", retry_n1).starts_with("ERR denied ")
    (verb, status) = each(("CALLED", "called"), ("CANCEL", "canceled"), ("", "missed"))
    if verb.is_empty() { set_clock(far_visit) } else { accept(about(verb, "n1")) }
    expect_idle_retry("ERR bad \"n1 is {status}\"")
  })
}

test "after RETRY, a notice is split again only if its missing part no longer fits" {
  after_running_out(() => {
    save_limits("north", 160, each(7, 60))  // The part that arrived needs more than that.
    accept(retry_n1)
    expect_tries(2, "north", 1, [2])
    save_limits("north", 50, 70)
    expect_tries(3, "north", 2, [1, 2, 3])
    expect report().attempts[0].parts == [:delivered, :sent]
  })
}

test "a retried notice stays listed in the day before its appointment" {
  after_running_out(() => {
    set_clock("2027-03-30 22:00")
    accept(retry_n1)
    expect report().status == :sending and listed() == ["h1 n1 appointment_near"]
  })
}

test "a retried notice stays listed if only a withdrawn phone has it" {
  after_running_out(() => {
    save_household([number_b])
    send_receipt("north", "n1", 1, 2)
    expect_tries(3, "south", 2, [1, 2])
    accept(retry_n1)
    expect report().status == :sending and listed() == ["h1 n1 number_withdrawn"]
    deliver("n1", "south", attempt: 2)
    expect listed().is_empty()
  })
}

test "RETRY doesn't send to a number within ten minutes of its last try" {
  with_notice(() => {
    expect collected() == ["n1"]
    send_receipt("north", "n1", 1, 1, :unreachable)
    accept(retry_n1)
    expect report().status == :sending and listed().is_empty()
    expect collected_at("09:09").is_empty() and collected_at("09:10") == ["n1"]
  })
}

test "after RETRY, an unreachable receipt drops a number only once it has been tried again" {
  with_notice(() => {
    expect collected() == ["n1"]
    send_receipt("north", "n1", 1, 1, :unreachable)
    set_clock("2027-03-10 09:02")
    accept(retry_n1)
    if each(false, true) { restart() }
    send_receipt("north", "n1", 1, 2, :unreachable)
    expect report().status == :sending and report().dropped.is_empty() and listed().is_empty()

    expect collected_at("09:09").is_empty()
    move_clock(1m)
    batches = collect("north")
    expect part_numbers(batches) == [1, 2] and batches[0].attempt == 1
    send_receipt("north", "n1", 1, 1, :unreachable)
    expect listed() == ["h1 n1 no_number_left"]
  })
}

test "RETRY brings a phone back on its earlier gateway too" {
  with_notice(() => {
    expect_tries(3, "north", 1, [1, 2])
    set_clock("2027-03-10 10:00")
    save_household([Number { ..number_a, gateway: "south" }])
    expect_tries(3, "south", 2, [1, 2])

    set_clock("2027-03-10 14:00")
    accept(retry_n1)
    expect report().dropped.is_empty() and report().attempts.map(attempt => attempt.tries) == [0, 0]
    save_household([number_a])
    expect_tries(3, "north", 1, [1, 2])
    expect collected().is_empty()
  })
}

test "a notice that's retried, canceled and then found unreachable still opens after a restart" {
  with_notice(Setup { numbers: [number_a, number_b] }, () => {
    expect_tries(3, "north", 1, [1, 2])
    expect collect("south").size == 1
    send_receipt("south", "n1", 2, 1, :unreachable)
    for request in [retry_n1, about("CANCEL", "n1")] { accept(request) }
    send_receipt("north", "n1", 1, 1, :unreachable)
    restart()
    expect report().status == :canceled
  })
}

test "several RETRYs at once, with a gateway collecting, give the notice one new round" {
  after_running_out(() => {
    for i in 0..3 { log_in("staff-{i}", "staff") }
    (replies, sent) = simulate(only: [], () => {
      tasks.all(() => tasks.map_index(3, i => send("staff-{i}", retry_n1)), () => collected())
    })

    expect replies == ["OK", "OK", "OK"] and sent + collected() == ["n1"]
    expect report().attempts[0].tries == 1
  })
}

test "whatever fails, a RETRY is saved whole or not at all, and can be sent again" {
  after_running_out(() => {
    reply = simulate(() => send("staff", retry_n1))
    scenarios.close("staff")
    log_in("staff", "staff")
    n1 = report()
    is_saved = n1.status is :sending
    expect is_saved or reply != "OK"
    expect (n1.attempts[0].tries, n1.dropped.size) == if is_saved { (0, 0) } else { (3, 1) }

    accept(retry_n1)
    expect report().status == :sending and report().attempts[0].parts == [:delivered, :sent]
  })
}

// ## Untold dates

const april_7 = "2027-04-07 11:00"
const april_14 = "2027-04-14 11:00"

// The list has only this notice, with this reason and `untold`.
fn expect_only_call(notice: Str, reason: Str, untold: Str? = far_visit) {
  expect listed() == ["h1 {notice} {reason}"]
  reply = send("staff", "CALLS")
  match untold {
    some(appointment) => expect reply.contains("\"untold\":\"{appointment}\"")
    none => expect not reply.contains(`"untold"`)
  }
}

test "a call-off that names only a date that never went out is listed until staff end it" {
  with_notice(() => {
    if each(true, false) { deliver("n1") } else { expect collected() == ["n1"] }
    set_clock("2027-03-10 10:00")
    for request in [move("n1", "m1", april_7), call_off("m1", "c1")] { accept(request) }
    expect_only_call("c1", "date_untold")

    deliver("c1")
    restart()
    for time in ["2027-03-31 09:00", "2027-04-08 09:00"] {
      set_clock(time)
      expect report("c1").status == :delivered
      expect_only_call("c1", "date_untold")
    }

    accept(about("CALLED", "c1"))
    expect send("staff", "CALLS") == no_calls
  })
}

test "a date stays untold through later moves, until staff have phoned" {
  with_notice(() => {
    deliver("n1")
    set_clock("2027-03-10 10:00")
    accept(move("n1", "m1", april_7))
    expect collected() == ["m1"]
    send_receipt("north", "m1", 1, 1, :unreachable)
    expect_only_call("m1", "no_number_left", none)

    set_clock("2027-03-10 11:00")
    accept(move("m1", "m2", april_14))
    deliver("m2")
    expect report("m2").text.contains("of 07/04/2027 has moved")
    expect_only_call("m2", "date_untold")

    has_phoned = each(false, true)
    if has_phoned { accept(about("CALLED", "m2")) }
    set_clock("2027-03-10 12:00")
    accept(move("m2", "m3", "2027-04-21 11:00"))
    if has_phoned { expect listed().is_empty() } else { expect_only_call("m3", "date_untold") }
  })
}

test "no date is untold if the text names it, its notice is the one replaced, or none went out" {
  with_notice(() => {
    run = each(1..=4)
    if run != 4 { deliver("n1") }
    set_clock("2027-03-10 10:00")
    accept(move("n1", "m1", april_7, if run == 1 { "visit" } else { "moved" }))
    expect listed().is_empty()
    if run == 2 { accept(move("m1", "m2", april_14)) }
    if run == 3 { deliver("m1") }
    if run >= 3 { accept(call_off("m1", "c1")) }
    expect listed().is_empty()
  })
}

test "a missed call-off of a mistyped date shows the date that the household expects" {
  with_notice(() => {
    mistyped = "2027-03-11 07:30"
    deliver("n1")
    set_clock("2027-03-10 20:00")
    accept(move("n1", "m1", mistyped))
    set_clock("2027-03-10 21:30")
    accept(call_off("m1", "c1"))
    set_clock("2027-03-11 08:00")
    expect collected().is_empty()
    expect_only_call("c1", "missed")
    topic = call_list().households[0].notices[0]
    expect topic.appointment == mistyped and topic.tell_by == mistyped
  })
}

test "any other reason comes before date_untold, and RETRY leaves the correction listed" {
  with_notice(() => {
    deliver("n1")
    set_clock("2027-03-10 10:00")
    for request in [move("n1", "m1", april_7), call_off("m1", "c1")] { accept(request) }
    expect_tries(3, "north", 1, [1, 2])
    expect_only_call("c1", "no_number_left")
    accept(about("RETRY", "c1"))
    expect_only_call("c1", "date_untold")

    set_clock("2027-03-30 09:30")
    expect_only_call("c1", "appointment_near")
    is_late = each(false, true)
    if is_late { set_clock(april_7) }
    for part in 1..=2 { send_receipt("north", "c1", 1, part) }

    expect_only_call("c1", if is_late { "delivered_late" } else { "date_untold" })
    save_household([])
    expect_only_call("c1", if is_late { "delivered_late" } else { "number_withdrawn" })
  })
}
