// Who is on the call list.
import json
import server/scenarios { move_clock }
import ../households { Number, Phone }
import ../main {
  Setup, far_visit, in_three_parts, near_text, number_a, number_b, with_notice, withdrawn,
}
import ../notices
import ../reports
import ./client {
  about, accept, ask, book, call_list, collect, deliver, listed, no_calls, report, restart,
  save_household, send, send_receipt, set_clock,
}

with scenarios

test "a household is listed once, with its approved numbers and each notice that it lacks" {
  with_notice(in_three_parts, () => {
    accept(book("n2", "2027-03-13 09:30"))
    expect send("staff", "CALLS") == no_calls
    set_clock("2027-03-13 10:00")
    saturday_text = "أمل، موعدكم يوم السبت 13/03/2027 الساعة 09:30.\n"
      + "Amal, your appointment is on Saturday 13/03/2027 at 09:30."
    expect send("staff", "CALLS")
      == `OK {"total":1,"households":[{"household":"h1","languages":"both",`
        + `"details":{"name":{"arabic":"أمل","english":"Amal"}},`
        + `"phones":["+962700000001","+962700000003"],"notices":[`
        + `{"notice":"n2","kind":"notice","appointment":"2027-03-13 09:30",`
        + `"tell_by":"2027-03-13 09:30","reason":"missed",`
        + "\"text\":{json.quote(saturday_text)}},"
        + `{"notice":"n1","kind":"notice","appointment":"2027-03-14 09:30",`
        + `"tell_by":"2027-03-14 09:30","reason":"appointment_near",`
        + "\"text\":{json.quote(near_text)}}]}]}"
  })
}

test "the household with the earliest appointment is listed first" {
  with_notice(in_three_parts, () => {
    save_household(in_three_parts.numbers.map(withdrawn))
    accept(`HOUSEHOLD {"id":"h2","details":{"name":"Omar"},"numbers":[]}`)
    accept(book("n2", "2027-03-13 09:30", household: "h2"))
    for (place, expected) in [(`{}`, "h2 h1"), (`{"after":"n2"}`, "h1"), (`{"after":"n1"}`, "")] {
      list: reports.CallList = ask("staff", "CALLS {place}")
      expect list.households.map(call => call.household).join(" ") == expected
      expect list.total == if place == `{}` { 2 } else { none }
    }

    accept(`CALLED {"notice":"n2"}`)
    rest: reports.CallList = ask("staff", `CALLS {"after":"n2"}`)
    expect rest.households.map(call => call.household) == ["h1"] and rest.next is none
    expect send("staff", `CALLS {"after":"n3"}`) == `ERR missing "there's no notice n3"`
  })
}

test "CALLS refuses a field that it doesn't know, and the connection stays open" {
  with_notice(in_three_parts, () => {
    for request in [`CALLS {"skip":0}`, `CALLS {"skip":100}`, `CALLS {"aftr":"n1"}`] {
      expect send("staff", request).starts_with("ERR bad ")
    }

    expect send("staff", "CALLS") == no_calls
  })
}

test "a notice that was told by phone or canceled isn't sent or listed" {
  with_notice(in_three_parts, () => {
    (verb, status) = each(("CALLED", notices.Status.called), ("CANCEL", notices.Status.canceled))
    set_clock("2027-03-13 10:00")
    expect send("staff", verb + ` {"notice":"n2"}`).starts_with("ERR missing ")
    accept(verb + ` {"notice":"n1"}`)
    expect report().status == status
    expect collect("north").is_empty() and collect("south").is_empty()
    expect send("staff", "CALLS") == no_calls
  })
}

test "STATUS goes by the later of CALLED and CANCEL, but CALLED doesn't hide a delivery" {
  with_notice(() => {
    is_delivered = each(false, true)
    if is_delivered { deliver("n1") }
    after_call = if is_delivered { "delivered" } else { "called" }
    for (verb, status) in [("CANCEL", "canceled"), ("CALLED", after_call), ("CANCEL", "canceled")] {
      accept(about(verb, "n1"))
      expect report().status.name == status
      expect send("staff", "CALLS") == no_calls and collect("north").is_empty()
    }
  })
}

// ## Withdrawn phones

fn expect_withdrawn(phones: [Phone]) {
  [call] = call_list().households else panic("one household should be listed")
  expect call.household == "h1" and call.phones == phones
  expect call.notices.map(topic => "{topic.notice} {topic.reason.name}") == ["n1 number_withdrawn"]
}

test "a household is called if the phone that got its notice is replaced" {
  with_notice(() => {
    deliver("n1")
    save_household([number_b])
    for _ in 0..2 {
      expect_withdrawn(["+962700000002"])
      expect report().status == :delivered and collect("south").is_empty()
      restart()
    }

    set_clock(far_visit)
    save_household([number_a, number_b])
    expect_withdrawn(["+962700000001", "+962700000002"])
    accept(each("CALLED", "CANCEL") + ` {"notice":"n1"}`)
    expect send("staff", "CALLS") == no_calls
  })
}

test "approving the phone on any gateway ends the call, and a withdrawal after the visit makes none" {
  with_notice(() => {
    deliver("n1")
    save_household([withdrawn(number_a)])
    expect_withdrawn([])
    save_household([Number { ..number_a, gateway: "south" }])
    expect send("staff", "CALLS") == no_calls

    set_clock(far_visit)
    save_household([])
    send_receipt("north", "n1", 1, 1)
    expect send("staff", "CALLS") == no_calls
  })
}

test "a late receipt that completes another approved phone ends the call, until the appointment" {
  with_notice(Setup { numbers: [number_a, number_b] }, () => {
    for _ in 0..3 {
      expect collect("north").size == 1
      move_clock(10m)
    }

    deliver("n1", "south", attempt: 2)
    save_household([number_a])
    is_too_late = each(false, true)
    if is_too_late { set_clock(far_visit) }
    for part in 1..=2 {
      expect_withdrawn(["+962700000001"])
      send_receipt("north", "n1", 1, part)
    }

    if is_too_late { expect_withdrawn(["+962700000001"]) } else { expect call_list().total == 0 }
  })
}

test "if the receipts come after the withdrawal, the household is listed until its new number has it" {
  with_notice(() => {
    expect collect("north").size == 1
    save_household([number_b])
    for part in 1..=2 {
      expect send("staff", "CALLS") == no_calls
      send_receipt("north", "n1", 1, part)
    }

    expect_withdrawn(["+962700000002"])
    expect report().status == :sending
    deliver("n1", "south", attempt: 2)
    expect send("staff", "CALLS") == no_calls
  })
}

test "a withdrawal is still listed if the clock is put back" {
  with_notice(() => {
    deliver("n1")
    save_household([])
    move_clock(each(-30s, -2h))
    expect_withdrawn([])
  })
}
