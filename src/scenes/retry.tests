// RETRY.
import tasks
import server/scenarios { move_clock }
import ../households { Number }
import ../main { Setup, far_visit, number_a, number_b, with_notice }
import ../reports
import ./client {
  about, accept, collect, collected, collected_at, deliver, expect_tries, listed, log_in, move,
  part_numbers, report, restart, save_household, save_limits, send, send_receipt, set_clock,
}

with scenarios

const retry_n1 = `RETRY {"notice":"n1"}`

// Runs the scenario at 14:00, when n1 has run out with only its first part delivered.
fn after_running_out(scenario: fn()) {
  with_notice(() => {
    expect collected() == ["n1"]
    send_receipt("north", "n1", 1, 1)
    move_clock(10m)
    expect_tries(2, "north", 1, [2])
    expect listed() == ["h1 n1 no_number_left"]
    set_clock("2027-03-10 14:00")
    scenario()
  })
}

// The reply is as given, and staff see just what they did before.
fn expect_idle_retry(reply: Str, notice: Str = "n1") {
  before = (report(notice), send("staff", "CALLS"))
  expect send("staff", about("RETRY", notice)) == reply
  expect (report(notice), send("staff", "CALLS")) == before
}

test "RETRY takes a notice off the call list, and sends just its missing part" {
  after_running_out(() => {
    accept(retry_n1)
    n1 = report()
    expect n1.status == :sending and n1.dropped.is_empty() and listed().is_empty()
    expect n1.attempts.size == 1 and n1.attempts[0].tries == 0
    expect n1.attempts[0].parts == [:delivered, :sent]

    batches = collect("north")
    expect part_numbers(batches) == [2] and batches[0].attempt == 1
    expect "{batches[0].send_before.round_down(1s)}" == "2027-03-10T11:10:00.000Z"
    send_receipt("north", "n1", 1, 2)
    expect report().status == :delivered
  })
}

test "RETRY gives three tries, through a restart, and can be used again when they run out" {
  after_running_out(() => {
    accept(retry_n1)
    restart()
    expect_tries(3, "north", 1, [2])
    expect collected().is_empty() and listed() == ["h1 n1 no_number_left"]
    expect report().attempts[0].tries == 3
    expect report().dropped
      == [reports.DropReport { phone: "+962700000001", reason: :out_of_tries }]

    set_clock("2027-03-11 09:00")
    accept(retry_n1)
    expect_tries(1, "north", 1, [2])
  })
}

test "RETRY brings numbers back in the staff's order, each under its own attempt" {
  with_notice(Setup { numbers: [number_a, number_b] }, () => {
    expect collected() == ["n1"]
    send_receipt("north", "n1", 1, 1, :unreachable)
    expect_tries(3, "south", 2, [1, 2])
    set_clock("2027-03-10 14:00")
    accept(retry_n1)
    expect collect("south").is_empty()
    expect_tries(3, "north", 1, [1, 2])
    expect_tries(1, "south", 2, [1, 2])
  })
}

test "a RETRY that finds the notice sending changes nothing, even in its last try's wait" {
  after_running_out(() => {
    accept(retry_n1)
    for tries in 1..=3 {
      expect collected() == ["n1"]
      move_clock(5m)
      expect_idle_retry("OK")
      expect report().attempts[0].tries == tries and collected().is_empty()
      move_clock(5m)
    }

    expect collected().is_empty()
  })
}

test "a late receipt after RETRY delivers the notice, which can't then be retried" {
  after_running_out(() => {
    accept(retry_n1)
    send_receipt("north", "n1", 1, 2)
    expect report().status == :delivered and collected().is_empty()
    expect_idle_retry(`ERR bad "n1 is delivered"`)
  })
}

test "a correction can be retried, but the notice that it replaced can't" {
  with_notice(() => {
    deliver("n1")
    set_clock("2027-03-10 10:00")
    accept(move("n1", "m1", "2027-04-07 11:00"))
    expect_tries(3, "north", 1, [1, 2])
    before = report("m1")

    set_clock("2027-03-10 14:00")
    expect_idle_retry(`ERR exists "n1 was replaced by m1"`)
    accept(about("RETRY", "m1"))
    expect collected() == ["m1"]
    m1 = report("m1")
    expect (m1.text, m1.kind, m1.tell_by) == (before.text, before.kind, before.tell_by)
  })
}

test "RETRY is refused if the only number doesn't fit, or there's none" {
  with_notice(Setup { numbers: if each(true, false) { [number_a] } else { [] } }, () => {
    save_limits("north", 1, 1)
    expect collected().is_empty() and report().status == :no_number_left
    expect report().dropped.all(entry => entry.reason is :does_not_fit)
    expect_idle_retry(`ERR bad "n1 has no number to bring back"`)
    expect listed() == ["h1 n1 no_number_left"]
  })
}

test "RETRY is refused for an unknown notice, a gateway, or a notice that's ended or missed" {
  after_running_out(() => {
    expect send("staff", about("RETRY", "n9")) == `ERR missing "there's no notice n9"`
    expect send("north", retry_n1).starts_with("ERR denied ")
    (verb, status) = each(("CALLED", "called"), ("CANCEL", "canceled"), ("", "missed"))
    if verb.is_empty() { set_clock(far_visit) } else { accept(about(verb, "n1")) }
    expect_idle_retry("ERR bad \"n1 is {status}\"")
  })
}

test "after RETRY, a notice is split again only if its missing part no longer fits" {
  after_running_out(() => {
    save_limits("north", 160, each(7, 60))  // The part that arrived needs more than that.
    accept(retry_n1)
    expect_tries(2, "north", 1, [2])
    save_limits("north", 50, 70)
    expect_tries(3, "north", 2, [1, 2, 3])
    expect report().attempts[0].parts == [:delivered, :sent]
  })
}

test "a retried notice stays listed in the day before its appointment" {
  after_running_out(() => {
    set_clock("2027-03-30 22:00")
    accept(retry_n1)
    expect report().status == :sending and listed() == ["h1 n1 appointment_near"]
  })
}

test "a retried notice stays listed if only a withdrawn phone has it" {
  after_running_out(() => {
    save_household([number_b])
    send_receipt("north", "n1", 1, 2)
    expect_tries(3, "south", 2, [1, 2])
    accept(retry_n1)
    expect report().status == :sending and listed() == ["h1 n1 number_withdrawn"]
    deliver("n1", "south", attempt: 2)
    expect listed().is_empty()
  })
}

test "RETRY doesn't send to a number within ten minutes of its last try" {
  with_notice(() => {
    expect collected() == ["n1"]
    send_receipt("north", "n1", 1, 1, :unreachable)
    accept(retry_n1)
    expect report().status == :sending and listed().is_empty()
    expect collected_at("09:09").is_empty() and collected_at("09:10") == ["n1"]
  })
}

test "after RETRY, an unreachable receipt drops a number only once it has been tried again" {
  with_notice(() => {
    expect collected() == ["n1"]
    send_receipt("north", "n1", 1, 1, :unreachable)
    set_clock("2027-03-10 09:02")
    accept(retry_n1)
    if each(false, true) { restart() }
    send_receipt("north", "n1", 1, 2, :unreachable)
    expect report().status == :sending and report().dropped.is_empty() and listed().is_empty()

    expect collected_at("09:09").is_empty()
    move_clock(1m)
    batches = collect("north")
    expect part_numbers(batches) == [1, 2] and batches[0].attempt == 1
    send_receipt("north", "n1", 1, 1, :unreachable)
    expect listed() == ["h1 n1 no_number_left"]
  })
}

test "RETRY brings a phone back on its earlier gateway too" {
  with_notice(() => {
    expect_tries(3, "north", 1, [1, 2])
    set_clock("2027-03-10 10:00")
    save_household([Number { ..number_a, gateway: "south" }])
    expect_tries(3, "south", 2, [1, 2])

    set_clock("2027-03-10 14:00")
    accept(retry_n1)
    expect report().dropped.is_empty() and report().attempts.map(attempt => attempt.tries) == [0, 0]
    save_household([number_a])
    expect_tries(3, "north", 1, [1, 2])
    expect collected().is_empty()
  })
}

test "a notice that's retried, canceled and then found unreachable still opens after a restart" {
  with_notice(Setup { numbers: [number_a, number_b] }, () => {
    expect_tries(3, "north", 1, [1, 2])
    expect collect("south").size == 1
    send_receipt("south", "n1", 2, 1, :unreachable)
    for request in [retry_n1, about("CANCEL", "n1")] { accept(request) }
    send_receipt("north", "n1", 1, 1, :unreachable)
    restart()
    expect report().status == :canceled
  })
}

test "several RETRYs at once, with a gateway collecting, give the notice one new round" {
  after_running_out(() => {
    for i in 0..3 { log_in("staff-{i}", "staff") }
    (replies, sent) = simulate(only: [], () => {
      tasks.all(() => tasks.map_index(3, i => send("staff-{i}", retry_n1)), () => collected())
    })

    expect replies == ["OK", "OK", "OK"] and sent + collected() == ["n1"]
    expect report().attempts[0].tries == 1
  })
}

test "whatever fails, a RETRY is saved whole or not at all, and can be sent again" {
  after_running_out(() => {
    reply = simulate(() => send("staff", retry_n1))
    scenarios.close("staff")
    log_in("staff", "staff")
    n1 = report()
    is_saved = n1.status is :sending
    expect is_saved or reply != "OK"
    expect (n1.attempts[0].tries, n1.dropped.size) == if is_saved { (0, 0) } else { (3, 1) }

    accept(retry_n1)
    expect report().status == :sending and report().attempts[0].parts == [:delivered, :sent]
  })
}
