// MOVE and CALLOFF.
import tasks
import server/scenarios { move_clock }
import ../households { Number }
import ../main { far_visit, in_one_part, near_visit, number_a, number_b, with_notice, withdrawn }
import ../reports
import ./client {
  about, accept, book, call_list, call_off, collect, collected, collected_at, deliver, expect_tries,
  listed, log_in, move, no_calls, report, restart, save_household, save_limits, save_template, send,
  send_receipt, set_clock, with_details,
}

with scenarios

const new_visit = "2027-03-28 11:00"
const moved_text = "Amal, your appointment of 14/03/2027 has moved to 28/03/2027 at 11:00."

test "a refused correction changes nothing" {
  with_notice(in_one_part, () => {
    save_template("desk", `Desk {desk}`)
    for (request, code) in [
      (move("n1", "m1", "2027-03-09 11:00"), "bad"),
      (move("n1", "m1", "soon"), "bad"),
      (with_details(move("n1", "m1", new_visit), `{"date":"today"}`), "bad"),
      (move("n1", "m1", new_visit, "unknown"), "missing"),
      (move("n9", "m1", new_visit), "missing"),
      (move("m1", "m1", new_visit), "missing"),
      (call_off("n1", "m1", "desk"), "missing"),
      (move("n1", "n1", new_visit), "exists"),
    ] {
      expect send("staff", request).starts_with("ERR {code} ")
    }

    expect report().status == :sending and report().replaced_by is none
    expect collected() == ["n1"]
  })
}

test "a replaced notice can't be ended or replaced again, but any request can be repeated" {
  with_notice(in_one_part, () => {
    for _ in 0..2 {
      for request in [move("n1", "m1", new_visit), call_off("m1", "c1"), book("n1", near_visit)] {
        accept(request)
      }
    }

    for request in [
      about("CALLED", "n1"),
      about("CANCEL", "n1"),
      move("n1", "m2", new_visit),
      call_off("n1", "m2"),
    ] {
      expect send("staff", request) == `ERR exists "n1 was replaced by m1"`
    }

    expect collected() == ["c1"]
    expect ["n1", "m1", "c1"].map(
      id => send("staff", about("STATUS", id)).cut_text(`,"household"`).0 + "}"
    )
      == [
        `OK {"status":"replaced","kind":"notice","replaced_by":"m1"}`,
        `OK {"status":"replaced","kind":"move","replaces":"n1","replaced_by":"c1"}`,
        `OK {"status":"sending","kind":"calloff","replaces":"m1"}`,
      ]
    expect report("c1").appointment == new_visit

    set_clock("2027-04-01 09:00")
    for request in [move("n1", "m1", new_visit), call_off("m1", "c1"), book("n1", near_visit)] {
      accept(request)
    }

    expect listed() == ["h1 c1 missed"]
  })
}

test "any other use of a taken id is refused, however alike the requests are" {
  with_notice(in_one_part, () => {
    accept(move("n1", "m1", near_visit, "visit"))
    for request in [
      move("n1", "m1", new_visit, "visit"),
      move("n1", "m1", near_visit),
      move("n9", "m1", near_visit, "visit"),
      with_details(move("n1", "m1", near_visit, "visit"), `{"name":"Amal"}`),
      call_off("n1", "m1", "visit"),
      book("m1", near_visit),
    ] {
      expect send("staff", request) == `ERR exists "there's already a different notice m1"`
    }
  })
}

test "a correction has its household's current details, then the replaced notice's, then its own" {
  with_notice(in_one_part, () => {
    at_desk_1 = `{"name":"Amal","place":"Amman","desk":"1"}`
    at_desk_2 = `{"name":"Amal","place":"Amman","desk":"2"}`
    save_household([number_a], languages: "english", details: at_desk_1)
    save_template("where", `{name}: {place}, desk {desk}`)
    accept(with_details(book("n2", near_visit, "where"), `{"place":"Irbid"}`))
    save_household([number_a], languages: "english", details: at_desk_2)
    accept(move("n2", "m1", near_visit, "where"))
    expect report("m1").text == "Amal: Irbid, desk 2"

    accept(with_details(move("m1", "m2", near_visit, "where"), `{"place":"Zarqa"}`))
    last = move("m2", "m3", near_visit, "where")
    for _ in 0..2 { accept(with_details(last, `{"desk":"5"}`)) }
    expect report("m3").text == "Amal: Zarqa, desk 5"
    expect send("staff", with_details(last, `{"desk":"5","place":"Zarqa"}`))
      .starts_with("ERR exists ")

    save_household([number_a], languages: "both", details: at_desk_1)
    accept(call_off("m3", "c1", "where"))
    expect report("c1").text == "موعد\nAmal: Zarqa, desk 5"
  })
}

test "a date that was never tried is mentioned only if it stood as CALLED" {
  with_notice(in_one_part, () => {
    (verbs, day) = each(("", 14), ("CALLED", 21), ("CALLED CANCEL", 14), ("CANCEL CALLED", 21))
    accept(move("n1", "m1", "2027-03-21 11:00"))
    for verb in verbs.words() { accept(about(verb, "m1")) }
    accept(move("m1", "m2", "2027-03-25 11:00"))
    accept(move("m2", "m3", new_visit))
    expect report("m3").text == moved_text.replace("14/", "{day}/")
  })
}

test "old_date overrides a detail in a correction, and is an ordinary one in a notice" {
  with_notice(in_one_part, () => {
    details = `{"old_date":"last week"}`
    notice = book("n2", near_visit, "moved")
    expect send("staff", notice) == `ERR missing "there's no detail for {old_date}"`
    accept(with_details(notice, details))
    expect report("n2").text.contains("of last week has moved")
    accept(with_details(move("n2", "m1", new_visit), each(details, `{}`)))
    expect report("m1").text == moved_text
  })
}

// Runs the scenario at 09:05, when n1 has been delivered by a try at 09:00.
fn after_delivery(scenario: fn()) {
  with_notice(in_one_part, () => {
    deliver("n1", parts: 1)
    move_clock(5m)
    scenario()
  })
}

test "an undelivered move is listed a day before the old appointment, and in that one's place" {
  after_delivery(() => {
    accept(move("n1", "m1", new_visit))
    save_household([number_a], "h0", languages: "english")
    accept(book("n0", "2027-03-14 10:00", household: "h0"))
    set_clock("2027-03-13 09:29")
    expect listed().is_empty()
    set_clock("2027-03-13 09:30")
    expect call_list().households.flat_map(call => call.notices) == [
      reports.CallTopic {
        notice: "m1",
        kind: :move,
        appointment: new_visit,
        tell_by: near_visit,
        reason: :appointment_near,
        text: moved_text,
      },
    ]

    set_clock("2027-03-13 10:00")
    expect listed() == ["h1 m1 appointment_near", "h0 n0 appointment_near"]
    expect listed(`CALLS {"after":"m1"}`) == ["h0 n0 appointment_near"]
    set_clock("2027-03-15 09:00")
    expect listed() == ["h1 m1 appointment_near", "h0 n0 missed"]
    deliver("m1", parts: 1)
    expect listed() == ["h0 n0 missed"]
  })
}

test "a missed appointment can be moved, but not called off" {
  with_notice(in_one_part, () => {
    set_clock(near_visit)
    expect listed() == ["h1 n1 missed"]
    expect send("staff", call_off("n1", "c1")) == `ERR bad "the appointment has passed"`
    accept(move("n1", "m1", new_visit))
    expect report("m1").text == moved_text and report("m1").tell_by == new_visit
    expect listed().is_empty() and collected() == ["m1"]
  })
}

test "once the earliest appointment in a chain has passed, tell_by is the next earliest" {
  with_notice(in_one_part, () => {
    accept(move("n1", "m1", "2027-03-21 11:00"))
    accept(move("m1", "m2", new_visit))
    set_clock("2027-03-15 09:00")
    accept(call_off("m2", "c1"))
    expect report("m2").tell_by == near_visit and report("c1").tell_by == "2027-03-21 11:00"
  })
}

test "a move waits ten minutes from the old try, through a restart and a change of number" {
  after_delivery(() => {
    accept(move("n1", "m1", new_visit))
    expect report().status == :replaced and report().replaced_by == "m1"
    m1 = report("m1")
    expect m1.status == :sending and m1.kind == :move and m1.replaces == "n1"
    expect m1.tell_by == near_visit

    restart()
    set_clock("2027-03-10 09:06")
    save_household([Number { ..number_b, gateway: "north" }], languages: "english")
    expect collected_at("09:09").is_empty()
    move_clock(1m)
    [batch] = collect("north") else panic("one notice should be due")
    expect batch.phone == "+962700000002"
    expect batch.parts.map(part => part.text) == ["(1/1) {moved_text}"]
    send_receipt("north", "m1", 1, 1)
    for appointment in [near_visit, new_visit] {
      set_clock(appointment)
      expect listed().is_empty()
    }
  })
}

test "a call-off that doesn't arrive is listed, and can be moved but not called off" {
  after_delivery(() => {
    save_template(
      "off",
      `{name}, your appointment of {old_weekday} {old_date} at {old_time} is called off.`,
    )
    accept(call_off("n1", "c1"))
    for time in ["09:10", "09:20", "09:30"] { expect collected_at(time) == ["c1"] }
    expect collected_at("09:40").is_empty() and listed() == ["h1 c1 no_number_left"]
    topic = call_list().households[0].notices[0]
    expect topic.kind == :calloff
    expect topic.text == "Amal, your appointment of Sunday 14/03/2027 at 09:30 is called off."
    expect send("staff", call_off("c1", "c2")) == `ERR bad "c1 is already a call-off"`
    accept(about("CALLED", "c1"))
    expect listed().is_empty()
    accept(move("c1", "m1", new_visit))
    expect collected() == ["m1"]
  })
}

test "a move of a move waits for the whole chain, and names the last date that went out" {
  after_delivery(() => {
    accept(move("n1", "m1", "2027-03-21 11:00"))
    move_clock(1m)
    accept(move("m1", "m2", new_visit))
    expect report("m2").text == moved_text and report("m2").tell_by == near_visit
    expect collected_at("09:09").is_empty() and collected_at("09:10") == ["m2"]

    move_clock(2m)
    accept(move("m2", "m3", "2027-03-11 08:30"))
    expect report("m3").text
      == "Amal, your appointment of 28/03/2027 has moved to 11/03/2027 at 08:30."
    expect report("m3").tell_by == "2027-03-11 08:30" and listed() == ["h1 m3 appointment_near"]
    expect collected_at("09:19").is_empty() and collected_at("09:20") == ["m3"]
  })
}

test "a replaced notice's late receipt is recorded, but it's never listed" {
  with_notice(in_one_part, () => {
    expect collected() == ["n1"]
    move_clock(1m)
    accept(call_off("n1", "c1"))
    move_clock(1m)
    send_receipt("north", "n1", 1, 1)
    expect report().attempts[0].parts == [:delivered] and report().status == :replaced
    expect report("c1").status == :sending and collected_at("09:10") == ["c1"]
    send_receipt("north", "c1", 1, 1)
    save_household([withdrawn(number_a)], languages: "english")
    expect listed() == ["h1 c1 number_withdrawn"]
  })
}

test "a correction isn't released if the clock is put back to when the old parts may be sent" {
  after_delivery(() => {
    accept(move("n1", "m1", new_visit))
    move_clock(5m)
    save_limits("north", 161, 70)
    move_clock(-30s)
    expect collected().is_empty() and collected_at("09:21") == ["m1"]
  })
}

test "of several corrections sent at once, one replaces the notice and only its repeat is accepted" {
  with_notice(in_one_part, () => {
    ids = ["m1", "m1", "m2", "c1"]
    requests = [
      move("n1", "m1", new_visit),
      move("n1", "m1", new_visit),
      move("n1", "m2", new_visit),
      call_off("n1", "c1"),
    ]
    for i in 0..4 { log_in("staff-{i}", "staff") }
    (replies, sent) = simulate(only: [], () => {
      tasks.all(() => tasks.map_index(4, i => send("staff-{i}", requests[i])), () => collected())
    })

    winner = report().replaced_by else panic("n1 should be replaced")
    for i, id in ids {
      expect replies[i]
        == if id == winner { "OK" } else { "ERR exists \"n1 was replaced by {winner}\"" }
      expect send("staff", about("STATUS", id)).starts_with("OK ") == (id == winner)
    }

    // If n1 got out first, its correction has to wait.
    all_sent = sent + collected()
    expect all_sent == ["n1"] or all_sent == [Text(winner)]
  })
}

test "whatever fails, a move is saved whole or not at all, and can be sent again" {
  with_notice(in_one_part, () => {
    reply = simulate(() => send("staff", move("n1", "m1", new_visit)))
    scenarios.close("staff")
    log_in("staff", "staff")
    is_saved = send("staff", about("STATUS", "m1")).starts_with("OK ")
    expect is_saved or reply != "OK"
    expect report().status == if is_saved { :replaced } else { :sending }

    accept(move("n1", "m1", new_visit))
    expect report().replaced_by == "m1" and report("m1").status == :sending
  })
}

// ## Untold dates

const april_7 = "2027-04-07 11:00"
const april_14 = "2027-04-14 11:00"

// The list has only this notice, with this reason and `untold`.
fn expect_only_call(notice: Str, reason: Str, untold: Str? = far_visit) {
  expect listed() == ["h1 {notice} {reason}"]
  reply = send("staff", "CALLS")
  match untold {
    some(appointment) => expect reply.contains("\"untold\":\"{appointment}\"")
    none => expect not reply.contains(`"untold"`)
  }
}

test "a call-off that names only a date that never went out is listed until staff end it" {
  with_notice(() => {
    if each(true, false) { deliver("n1") } else { expect collected() == ["n1"] }
    set_clock("2027-03-10 10:00")
    for request in [move("n1", "m1", april_7), call_off("m1", "c1")] { accept(request) }
    expect_only_call("c1", "date_untold")

    deliver("c1")
    restart()
    for time in ["2027-03-31 09:00", "2027-04-08 09:00"] {
      set_clock(time)
      expect report("c1").status == :delivered
      expect_only_call("c1", "date_untold")
    }

    accept(about("CALLED", "c1"))
    expect send("staff", "CALLS") == no_calls
  })
}

test "a date stays untold through later moves, until staff have phoned" {
  with_notice(() => {
    deliver("n1")
    set_clock("2027-03-10 10:00")
    accept(move("n1", "m1", april_7))
    expect collected() == ["m1"]
    send_receipt("north", "m1", 1, 1, :unreachable)
    expect_only_call("m1", "no_number_left", none)

    set_clock("2027-03-10 11:00")
    accept(move("m1", "m2", april_14))
    deliver("m2")
    expect report("m2").text.contains("of 07/04/2027 has moved")
    expect_only_call("m2", "date_untold")

    has_phoned = each(false, true)
    if has_phoned { accept(about("CALLED", "m2")) }
    set_clock("2027-03-10 12:00")
    accept(move("m2", "m3", "2027-04-21 11:00"))
    if has_phoned { expect listed().is_empty() } else { expect_only_call("m3", "date_untold") }
  })
}

test "no date is untold if the text names it, its notice is the one replaced, or none went out" {
  with_notice(() => {
    run = each(1..=4)
    if run != 4 { deliver("n1") }
    set_clock("2027-03-10 10:00")
    accept(move("n1", "m1", april_7, if run == 1 { "visit" } else { "moved" }))
    expect listed().is_empty()
    if run == 2 { accept(move("m1", "m2", april_14)) }
    if run == 3 { deliver("m1") }
    if run >= 3 { accept(call_off("m1", "c1")) }
    expect listed().is_empty()
  })
}

test "a missed call-off of a mistyped date shows the date that the household expects" {
  with_notice(() => {
    mistyped = "2027-03-11 07:30"
    deliver("n1")
    set_clock("2027-03-10 20:00")
    accept(move("n1", "m1", mistyped))
    set_clock("2027-03-10 21:30")
    accept(call_off("m1", "c1"))
    set_clock("2027-03-11 08:00")
    expect collected().is_empty()
    expect_only_call("c1", "missed")
    topic = call_list().households[0].notices[0]
    expect topic.appointment == mistyped and topic.tell_by == mistyped
  })
}

test "any other reason comes before date_untold, and RETRY leaves the correction listed" {
  with_notice(() => {
    deliver("n1")
    set_clock("2027-03-10 10:00")
    for request in [move("n1", "m1", april_7), call_off("m1", "c1")] { accept(request) }
    expect_tries(3, "north", 1, [1, 2])
    expect_only_call("c1", "no_number_left")
    accept(about("RETRY", "c1"))
    expect_only_call("c1", "date_untold")

    set_clock("2027-03-30 09:30")
    expect_only_call("c1", "appointment_near")
    is_late = each(false, true)
    if is_late { set_clock(april_7) }
    for part in 1..=2 { send_receipt("north", "c1", 1, part) }

    expect_only_call("c1", if is_late { "delivered_late" } else { "date_untold" })
    save_household([])
    expect_only_call("c1", if is_late { "delivered_late" } else { "number_withdrawn" })
  })
}

test "a receipt that comes after a correction was made doesn't change its untold date" {
  with_notice(() => {
    deliver("n1")
    set_clock("2027-03-10 10:00")
    accept(move("n1", "m1", april_7))
    expect collected() == ["m1"]
    set_clock("2027-03-10 10:01")
    accept(call_off("m1", "c1"))
    expect_only_call("c1", "date_untold")
    for part in 1..=2 { send_receipt("north", "m1", 1, part) }
    expect report("m1").attempts[0].parts == [:delivered, :delivered]
    expect_only_call("c1", "date_untold")
  })
}

test "a detail tells the old date only if it's written as the date placeholder writes it" {
  with_notice(() => {
    (details, is_told) = each((`{"gone":"31-03-2027"}`, false), (`{"gone":"31/03/2027"}`, true))
    deliver("n1")
    set_clock("2027-03-10 10:00")
    save_template("both-off", `{date} and {gone} are called off.`, `تم إلغاء {date} و {gone}.`)
    accept(move("n1", "m1", april_7))
    accept(with_details(call_off("m1", "c1", "both-off"), details))
    if is_told { expect listed().is_empty() } else { expect_only_call("c1", "date_untold") }
  })
}
