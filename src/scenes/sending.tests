// Notices on their way to a household.
import json
import tasks
import server/scenarios { checkpoint, move_clock, power_loss, set_disk_fault, start }
import ../gateways { Batch }
import ../households { Number }
import ../main {
  Setup, far_visit, in_three_parts, near_text, near_visit, number_a, number_b, number_c,
  with_notice, with_server, withdrawn,
}
import ../reports
import ./client {
  accept, ask, book, call_list, collect, collected_at, log_in, part_numbers, receipt, report,
  save_household, save_limits, save_template, send, send_receipt, set_clock, with_details,
}

with scenarios

// ## Households

test "a household's numbers are checked" {
  with_server(() => {
    save_limits("north", 160, 70)
    household = `HOUSEHOLD {"id":"h1","numbers":[NUMBERS]}`
    number = `{"phone":"+962700000001","gateway":"north","approved":true}`
    for (numbers, reply) in [
      (number.replace("north", "west"), `ERR missing "there's no gateway west"`),
      (number.replace("+962", "0"), "ERR bad "),
      (number.replace(`,"approved":true`, ""), "ERR bad "),
      ("{number},{number.replace("true", "false")}", `ERR bad "+962700000001 is listed twice"`),
    ] {
      expect send("staff", household.replace("NUMBERS", numbers)).starts_with(reply)
    }

    accept(household.replace("NUMBERS", number))
  })
}

test "a household may have ten numbers, but not eleven" {
  with_notice(() => {
    numbers = List.filled_by(11, index => Number { ..number_a, phone: "+9627000000{10 + index}" })
    expect send("staff", "HOUSEHOLD \{\"id\":\"h1\",\"numbers\":{json.encode(numbers)}}")
      .starts_with("ERR bad ")
    save_household(numbers[..10])
  })
}

test "HOUSEHOLD puts back the defaults for what it leaves out, and rewords no notice" {
  with_notice(Setup { languages: "english" }, () => {
    accept("HOUSEHOLD \{\"id\":\"h1\",\"numbers\":[{json.encode(number_a)}]}")
    expect send("staff", book("n2", far_visit)) == `ERR missing "there's no detail for {name}"`
    accept(with_details(book("n2", far_visit), `{"name":"Omar"}`))
    expect report("n2").text
      == "Omar، موعدكم يوم الأربعاء 31/03/2027 الساعة 09:30.\n"
        + "Omar, your appointment is on Wednesday 31/03/2027 at 09:30."
    expect report().text == "Amal, your appointment is on Wednesday 31/03/2027 at 09:30."
  })
}

// ## Notices

test "a notice is filled once, and repeating its request changes nothing" {
  with_notice(in_three_parts, () => {
    save_template("visit", "Stay at home")
    accept(book("n1", near_visit))
    expect send("staff", book("n1", "2027-03-14 10:30")).starts_with("ERR exists ")
    expect report().text == near_text
    expect report().appointment == "2027-03-14 09:30"
  })
}

test "a notice's own details take the place of its household's" {
  with_notice(in_three_parts, () => {
    accept(with_details(book("n2", near_visit), `{"name":"Omar"}`))
    expect send("staff", `STATUS {"notice":"n2"}`).contains("Omar, your appointment")
  })
}

test "a notice needs a household, a template and an appointment that's still to come" {
  with_notice(in_three_parts, () => {
    for (request, reply) in [
      (book("n2", near_visit, household: "h2"), `ERR missing "there's no household h2"`),
      (book("n2", near_visit, "call"), `ERR missing "there's no template call"`),
      (book("n2", "2027-03-10 08:30"), `ERR bad "the appointment has passed"`),
    ] {
      expect send("staff", request) == reply
    }

    expect send("staff", `STATUS {"notice":"n2"}`) == `ERR missing "there's no notice n2"`
  })
}

// ## Gateways

test "a notice is collected, sent again and delivered" {
  with_notice(in_three_parts, () => {
    expect collect("south").is_empty()
    asked = Moment.from_ms(checkpoint().at)
    reply = send("north", "COLLECT")
    deadline = json.decode<List<Batch>>(reply[3..])[0].send_before
    expect asked <= deadline - 10m <= Moment.from_ms(checkpoint().at)
    expect reply.replace("{deadline}", "DEADLINE")
      == `OK [{"notice":"n1","attempt":1,"phone":"+962700000001",`
        + `"send_before":"DEADLINE","parts":[`
        + `{"part":1,"alphabet":"ucs2","text":"(1/3) أمل، موعدكم يوم الأحد 14/03/2027 "},`
        + `{"part":2,"alphabet":"ucs2","text":"(2/3) الساعة 09:30.\nAmal, your "},`
        + `{"part":3,"alphabet":"gsm7",`
        + `"text":"(3/3) appointment is on Sunday 14/03/2027 at 09:30."}]}]`
    send_receipt("north", "n1", 1, 3)
    send_receipt("north", "n1", 1, 1, :failed)
    expect report().attempts[0].parts == [:failed, :sent, :delivered]
    expect collect("north").is_empty()

    move_clock(10m)
    expect part_numbers(collect("north")) == [1, 2]
    send_receipt("north", "n1", 1, 2)
    expect report().status == :sending
    send_receipt("north", "n1", 1, 1)
    expect report().status == :delivered
  })
}

test "the fallback skips a number that isn't approved, and uses the next gateway's limits" {
  with_notice(in_three_parts, () => {
    expect part_numbers(collect("north")) == [1, 2, 3]
    send_receipt("north", "n1", 1, 2, :unreachable)
    expect collect("north").is_empty()
    batches = collect("south")
    expect batches.map(batch => batch.phone) == ["+962700000003"]
    expect part_numbers(batches) == [1, 2]
  })
}

test "only the gateway that was given a part can send its receipt" {
  with_notice(in_three_parts, () => {
    expect send("north", receipt("n1", 1, 1)).starts_with("ERR missing ")
    expect collect("north").size == 1
    expect send("south", receipt("n1", 1, 1)).starts_with("ERR missing ")
    expect send("north", receipt("n1", 1, 4)).starts_with("ERR missing ")
    expect send("north", receipt("n1", Int.max_value(), Int.max_value()))
      .starts_with("ERR missing ")
    expect report().attempts[0].parts == [:sent, :sent, :sent]
    expect send("staff", receipt("n1", 1, 1)).starts_with("ERR denied ")
  })
}

test "a gateway can't tell from a refusal whether another gateway has that notice" {
  with_notice(in_three_parts, () => {
    expect collect("north").size == 1
    for request in [
      receipt("n1", 1, 1),
      receipt("n1", 2, 1),
      receipt("n1", 1, 9),
      receipt("n9", 1, 1),
    ] {
      expect send("south", request) == `ERR missing "this gateway wasn't given that part"`
    }
  })
}

test "nothing is collected in quiet hours or after the appointment" {
  with_notice(in_three_parts, () => {
    set_clock(each("2027-03-10 21:00", "2027-03-11 07:59", "2027-03-14 09:30"))
    expect collect("north").is_empty()
  })
}

test "parts are held back if their time runs out while the disk is slow" {
  with_notice(in_three_parts, () => {
    set_clock(each("2027-03-10 21:00", "2027-03-14 09:30"))
    move_clock(-1s)
    set_disk_fault(:slow(2s))
    expect collect("north").is_empty()
    expect report().attempts.size == 1
  })
}

test "nothing is released if the clock is put back into quiet hours" {
  with_notice(in_three_parts, () => {
    set_clock("2027-03-11 08:00")
    save_limits("north", 61, 40)
    move_clock(-30s)
    expect collect("north").is_empty()
  })
}

test "a gateway gets the oldest notices first, and an expired one doesn't take a place" {
  with_notice(in_three_parts, () => {
    for id in ["n4", "n3", "n2"] { accept(book(id, far_visit)) }

    set_clock("2027-03-15 12:00")
    batches: List<Batch> = ask("north", `COLLECT {"max_notices":2}`)
    expect batches.map(batch => batch.notice) == ["n4", "n3"]
    expect report().status == :missed
  })
}

test "a notice keeps its place in the queue when its household gets another number" {
  with_notice(in_three_parts, () => {
    save_household(in_three_parts.numbers, "h2")
    accept(book("n2", near_visit, household: "h2"))
    save_household([number_a, Number { ..number_b, gateway: "north" }, number_c])
    expect collect("north").map(batch => batch.notice) == ["n1", "n2"]
  })
}

test "when a gateway's connections act at once, one gets the parts and every receipt counts" {
  with_notice(in_three_parts, () => {
    for i in 0..3 { log_in("north-{i}", "north") }
    simulate(only: [], () => {
      expect tasks.map_index(3, i => collect("north-{i}").size).sorted() == [0, 0, 1]
      expect tasks.map_index(3, i => send("north-{i}", receipt("n1", 1, i + 1)))
        == ["OK", "OK", "OK"]
    })

    expect report().status == :delivered
  })
}

test "after a power failure, the next try has just the parts that were missing" {
  with_notice(in_three_parts, () => {
    expect collect("north").size == 1
    send_receipt("north", "n1", 1, 2)

    power_loss()
    start([])
    log_in("again", "north")
    expect collect("again").is_empty()
    move_clock(10m)
    expect part_numbers(collect("again")) == [1, 3]
  })
}

test "whatever fails, a confirmed receipt is kept and no other part is lost" {
  with_notice(in_three_parts, () => {
    reply = simulate(() => {
      if send("north", "COLLECT").contains("n1") { send("north", receipt("n1", 1, 2)) } else { "" }
    })

    log_in("again", "north")
    set_clock("2027-03-11 12:00")
    missing = part_numbers(collect("again"))
    expect missing == [1, 3] or (missing == [1, 2, 3] and reply != "OK")
  })
}

test "withdrawing a number's approval stops a notice that's already on its way there" {
  with_notice(in_three_parts, () => {
    expect collect("north").size == 1
    save_household([withdrawn(number_a), withdrawn(number_b), number_c])
    move_clock(10m)
    expect collect("north").is_empty()
    expect collect("south").size == 1
  })
}

test "a silent gateway loses its turn after an hour, and gets it back if the other number fails" {
  with_notice(in_three_parts, () => {
    save_household([number_a, number_b, number_c])
    move_clock(59m)
    expect collect("south").is_empty()
    move_clock(1m)
    expect collect("south").map(batch => batch.phone) == ["+962700000002"]
    expect collect("north").is_empty()

    send_receipt("south", "n1", 1, 1, :unreachable)
    expect collect("north").map(batch => batch.phone) == ["+962700000001"]
  })
}

test "a phone starts afresh on another gateway, and goes on where it was if it's moved back" {
  with_notice(() => {
    expect part_numbers(collect("north")) == [1, 2]
    send_receipt("north", "n1", 1, 1)
    set_clock("2027-03-10 09:01")
    save_household([Number { ..number_a, gateway: "south" }])
    by_south = collect("south")
    expect part_numbers(by_south) == [1, 2] and by_south[0].attempt == 2

    set_clock("2027-03-10 09:02")
    save_household([number_a])
    expect collected_at("09:09").is_empty()
    move_clock(1m)
    by_north = collect("north")
    expect part_numbers(by_north) == [2] and by_north[0].attempt == 1
    expect report().attempts.map(attempt => attempt.tries) == [2, 1]
  })
}

// ## Raised limits

test "raising a mistyped limit lets every notice that it stopped go out" {
  set_time_limit(120s)
  with_notice(() => {
    for index in 2..=500 {
      save_household([number_a], "h{index}")
      accept(book("n{index}", far_visit, household: "h{index}"))
    }

    collect_100 = `COLLECT {"max_notices":100}`
    save_limits("north", 160, 7)
    for _ in 0..5 { expect send("north", collect_100) == "OK []" }
    expect call_list().total == 500
    save_limits("north", 160, 7)
    expect call_list().total == 500

    save_limits("north", 160, 70)
    expect call_list().total == 0 and report().status == :sending and report().dropped.is_empty()
    var batches = List<Batch>()
    for _ in 0..5 { batches.append(ask("north", collect_100)) }
    expect Set.of(batches.map(batch => batch.notice)).size == 500
    expect batches.all(batch => batch.attempt == 1 and batch.parts.size == 2)
  })
}

test "a number that comes back waits for the one being tried, and then gets its missing parts" {
  with_notice(Setup { numbers: [number_a, number_b] }, () => {
    expect collect("north").size == 1
    send_receipt("north", "n1", 1, 1)
    save_limits("north", 160, 7)
    for round in 0..3 {
      move_clock(10m)
      expect collect("north").is_empty()
      expect collect("south").map(batch => (batch.attempt, batch.parts.size)) == [(2, 2)]
      if round == 0 { save_limits("north", 160, 70) }
    }

    move_clock(10m)
    batches = collect("north")
    expect part_numbers(batches) == [2] and batches[0].attempt == 1
    expect report().attempts[0].tries == 2
  })
}

test "raising a limit doesn't bring back a number that's unreachable" {
  with_notice(() => {
    expect collect("north").size == 1
    send_receipt("north", "n1", 1, 1, :unreachable)
    save_limits("north", 200, 100)
    move_clock(10m)
    expect collect("north").is_empty() and report().status == :no_number_left
    expect report().dropped == [reports.DropReport { phone: "+962700000001", reason: :unreachable }]
  })
}

// ## Deadlines

// The request takes a few milliseconds to arrive, which this leaves out.
fn deadlines_at(local_time: Str) -> List<Text> {
  set_clock(local_time)
  batches = collect("north")
  expect batches.all(batch => batch.send_before == batch.send_before.round_down(1ms))
  batches.map(batch => "{batch.notice} {batch.send_before.round_down(1s)}")
}

test "parts have to be sent within ten minutes, and before the appointment and quiet hours" {
  with_notice(() => {
    accept(book("n2", "2027-03-10 09:04"))
    expect deadlines_at("2027-03-10 09:00")
      == ["n1 2027-03-10T06:10:00.000Z", "n2 2027-03-10T06:04:00.000Z"]
    expect deadlines_at("2027-03-10 20:55") == ["n1 2027-03-10T18:00:00.000Z"]
  })
}

test "putting the clock back before a COLLECT gives the gateway no longer" {
  with_notice(() => {
    set_clock("2027-03-10 10:00")
    move_clock(30s)
    save_limits("south", 161, 70)
    expect deadlines_at("2027-03-10 10:00") == ["n1 2027-03-10T07:10:00.000Z"]
  })
}
