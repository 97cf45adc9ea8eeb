import ./helpers { at, noon, plain_order, usual_limits }

const first = Contact { phone: "+962700000001", gateway: "north" }
const second = Contact { phone: "+962700000002", gateway: "south" }

// With these limits, each word of the text is a part.
const narrow = Limits { gsm7: 11, ucs2: 11 }

fn appointment() -> Moment { at("2027-03-14 09:30") }

fn new_notice(contacts: [Contact]) -> Notice {
  Notice(plain_order("h1", appointment()), "one two three", contacts, noon())
}

// Returns the texts that the gateway is given.
fn Notice.collect(edit self, gateway: Id, now: Moment, limits: Limits = narrow) -> List<Text> {
  index = @release(gateway, limits, quiet_hours.usual, now) else return []
  @attempts[index].missing_messages().map(message => message.text)
}

const all_parts: List<Text> = ["(1/3) one ", "(2/3) two ", "(3/3) three"]

test "each number gets three tries, ten minutes apart, in order" {
  var notice = new_notice([first, second]), releases = List<Text>()
  for minute in 0..120 {
    for contact in [second, first] {
      texts = notice.collect(contact.gateway, noon() + 1m * minute)
      if texts.is_empty() { continue }
      expect texts == all_parts
      releases.push("{contact.gateway} {minute}")
    }
  }

  expect releases == ["north 0", "north 10", "north 20", "south 30", "south 40", "south 50"]
}

test "a try that falls in quiet hours waits for the morning" {
  var notice = new_notice([first])
  expect notice.collect("north", at("2027-03-10 20:50")) == all_parts
  expect notice.collect("north", at("2027-03-10 21:00")).is_empty()
  expect notice.collect("north", at("2027-03-11 07:59")).is_empty()
  expect notice.collect("north", at("2027-03-11 08:00")) == all_parts
}

test "nothing is released from the moment of the appointment" {
  (offset, count) = each((-1ms, 3), (0ms, 0), (24h, 0))
  var notice = new_notice([first])
  expect notice.collect("north", appointment() + offset).size == count
}

test "if a gateway's limits are lowered, the text is split again as a new attempt" {
  var notice = new_notice([first])
  expect notice.collect("north", noon(), usual_limits) == ["(1/1) one two three"]
  expect notice.collect("north", noon() + 10m) == all_parts
  expect notice.attempts.size == 2
}

test "a gateway that can't fit a single character is passed over" {
  var notice = new_notice([first, second])
  expect notice.collect("north", noon(), Limits { gsm7: 6, ucs2: 6 }).is_empty()
  expect notice.collect("south", noon()) == all_parts
}

test "quiet hours aren't held against a gateway" {
  var notice = new_notice([first, second])
  expect notice.collect("north", at("2027-03-10 20:55")) == all_parts
  expect notice.collect("south", at("2027-03-11 08:59")).is_empty()
  expect notice.collect("south", at("2027-03-11 09:00")) == all_parts
}

test "a gateway has its full hour after quiet hours, however short they are" {
  prayers = QuietHours.read("12:30-13:00") else panic("these hours are valid")
  var notice = new_notice([first, second])
  expect notice.release("south", narrow, prayers, at("2027-03-10 " + each("13:00", "13:59")))
    is none
  expect notice.release("south", narrow, prayers, at("2027-03-10 14:00")) == 0
}

// ## Receipts

// A notice whose parts have just gone to the first number.
fn sent_notice() -> Notice {
  var notice = new_notice([first, second])
  expect notice.collect("north", noon()) == all_parts
  notice
}

fn Notice.deliver(edit self, attempt: Size, indexes: [Size], now: Moment) {
  for index in indexes { @record(attempt, index, :delivered, now) }
}

test "a notice is delivered by its last missing receipt, in any order, and then isn't sent again" {
  var notice = sent_notice()
  last = each(0..3)
  notice.deliver(0, [(last + 2) % 3, (last + 1) % 3, (last + 2) % 3], noon())
  expect notice.delivered_at is none
  notice.deliver(0, [last], noon() + 1m)
  expect notice.delivered_at == noon() + 1m
  expect notice.collect(each(first, second).gateway, noon() + 2h).is_empty()
}

test "only the missing parts are sent again" {
  var notice = sent_notice()
  notice.record(0, 0, :failed, noon())
  notice.record(0, 1, :delivered, noon())
  notice.record(0, 1, :failed, noon())
  expect notice.collect("north", noon() + 10m) == ["(1/3) one ", "(3/3) three"]
}

test "parts on different phones don't add up, but a late receipt can finish the first phone" {
  var notice = sent_notice()
  notice.deliver(0, [0, 1], noon())
  notice.record(0, 2, :unreachable, noon())
  expect notice.collect("south", noon()) == all_parts
  notice.deliver(1, [2], noon())
  expect notice.delivered_at is none

  notice.deliver(0, [2], noon() + 1h)
  expect notice.delivered_at == noon() + 1h
}

test "a repeated receipt from the first number doesn't hurry the second" {
  var notice = sent_notice()
  notice.record(0, 0, :unreachable, noon())
  expect notice.collect("south", noon()) == all_parts
  notice.record(0, 0, :unreachable, noon() + 1m)
  expect notice.collect("south", noon() + 2m).is_empty()
}

// ## Changes by staff

test "a withdrawn phone gets nothing more, and reaching it isn't a delivery" {
  var notice = sent_notice()
  notice.set_contacts([second], noon() + 1m)
  notice.deliver(0, [0, 1, 2], noon() + 1m)
  expect notice.delivered_at is none
  expect notice.collect("south", noon() + 1m) == all_parts
  expect notice.collect("north", noon() + 5h).is_empty()
}

test "parts that reached a withdrawn phone deliver the notice once it's approved again" {
  var notice = sent_notice()
  notice.set_contacts([], noon())
  notice.deliver(0, [0, 1, 2], noon() + 1m)
  expect notice.call_reason(noon() + 1m) == :no_number_left

  notice.set_contacts([Contact { ..first, gateway: each("north", "south") }], noon() + 2m)
  expect notice.delivered_at == noon() + 2m
}

test "a number keeps its turn and its wait when another is put before it" {
  var notice = sent_notice()
  notice.set_contacts([second, first], noon())
  expect notice.collect("north", noon()).is_empty()
  expect notice.collect("south", noon() + 10m).is_empty()
  expect notice.collect("north", noon() + 10m) == all_parts
}

test "withdrawing a number and approving it again doesn't bring its next try forward" {
  var notice = sent_notice()
  notice.set_contacts([], noon() + 1m)
  notice.set_contacts([first], noon() + 2m)
  expect notice.collect("north", noon() + 10m - 1ms).is_empty()
  expect notice.collect("north", noon() + 10m) == all_parts
}

test "a number that's approved again waits out its ten minutes, even if the next one is unreachable" {
  var notice = sent_notice()
  notice.set_contacts([second], noon() + 1m)
  expect notice.collect("south", noon() + 1m) == all_parts
  notice.set_contacts([first, second], noon() + 2m)
  notice.record(1, 0, :unreachable, noon() + 3m)
  expect notice.collect("north", noon() + 10m - 1ms).is_empty()
  expect notice.collect("north", noon() + 10m) == all_parts
}

test "a notice that has no number is sent once one is approved" {
  var notice = new_notice([])
  expect notice.status(noon()) == :no_number_left
  notice.set_contacts([second], noon() + 1h)
  expect notice.collect("south", noon() + 1h) == all_parts
}

// ## A gateway's hour

const third = Contact { phone: "+962700000003", gateway: "west" }

// A notice whose three tries at the first number, from 12:00 to 12:20, had no receipt.
fn tried_out_notice(contacts: [Contact]) -> Notice {
  var notice = new_notice(contacts)
  for wait in [0m, 10m, 20m] { expect notice.collect("north", noon() + wait) == all_parts }
  notice
}

// The gateway gets the notice at this moment, and no sooner.
fn Notice.expect_first_release(edit self, gateway: Id, moment: Moment) {
  expect @collect(gateway, moment - 1ms).is_empty()
  expect @collect(gateway, moment) == all_parts
}

test "when staff add numbers hours later, the first one's gateway has its hour" {
  var notice = tried_out_notice([first])
  notice.set_contacts([first, second, third], noon() + 3h)
  notice.expect_first_release("west", noon() + 4h)
}

test "a gateway that gets its turn by a late receipt has its hour" {
  var notice = new_notice([first])
  expect notice.collect("north", noon()) == all_parts
  notice.set_contacts([], noon())
  notice.set_contacts([first, second, third], noon())
  notice.record(0, 0, :unreachable, noon() + 3h)
  notice.expect_first_release("west", noon() + 4h)
}

test "adding a number doesn't give a silent gateway another hour" {
  var notice = new_notice([first])
  notice.set_contacts([first, second], noon() + 50m)
  notice.expect_first_release("south", noon() + 1h)
}

test "a late receipt from a number that's out of tries doesn't give the next gateway another hour" {
  var notice = tried_out_notice([first, second, third])
  notice.record(0, 0, :unreachable, noon() + 80m)
  notice.expect_first_release("west", noon() + 90m)
}

test "a takeover that doesn't fit doesn't give a silent gateway another hour" {
  var notice = new_notice([first, second, third])
  expect notice.collect("south", noon() + 1h, Limits { gsm7: 6, ucs2: 6 }).is_empty()
  notice.expect_first_release("west", noon() + 1h)
}

// ## Numbers that come back

const mistyped = Limits { gsm7: 6, ucs2: 6 }

test "a gateway that gets the turn back has its hour" {
  var notice = new_notice([first, second])
  expect notice.collect("north", noon(), mistyped).is_empty()
  notice.restore_numbers("north", noon() + 3h)
  notice.expect_first_release("south", noon() + 4h)
}

test "a number that comes back on standby doesn't give a silent gateway another hour" {
  var notice = new_notice([first, second])
  expect notice.collect("south", noon() + 1h, mistyped).is_empty()
  notice.restore_numbers("south", noon() + 61m)
  expect notice.collect("south", noon() + 61m) == all_parts
}

test "a number that comes back doesn't cut short the wait for another's last try" {
  var notice = new_notice([first, second])
  expect notice.collect("north", noon(), mistyped).is_empty()
  for wait in [0m, 10m, 20m] { expect notice.collect("south", noon() + wait) == all_parts }
  notice.restore_numbers("north", noon() + 21m)
  notice.expect_first_release("north", noon() + 30m)
}

test "a number that comes back takes its place in the staff's order, even if it was tried last" {
  var notice = sent_notice()
  notice.set_contacts([second, first], noon())
  expect notice.collect("north", noon() + 10m, mistyped).is_empty()
  notice.restore_numbers("north", noon() + 11m)
  expect notice.collect("north", noon() + 11m).is_empty()
  expect notice.collect("south", noon() + 11m) == all_parts
}

test "a number that still doesn't fit is dropped again" {
  var notice = new_notice([first])
  for _ in 0..2 {
    expect notice.collect("north", noon(), mistyped).is_empty()
    expect notice.dropped == [Dropped { contact: first, reason: :does_not_fit }]
    notice.restore_numbers("north", noon())
  }
}

test "a number that didn't fit gets nothing if it has since been withdrawn or found unreachable" {
  var notice = sent_notice()
  later = noon() + 10m
  expect notice.collect("north", later, mistyped).is_empty()
  if each(true, false) {
    notice.set_contacts([second], later)
  } else {
    notice.record(0, 0, :unreachable, later)
  }

  notice.restore_numbers("north", later)
  expect notice.dropped.all(entry => entry.reason is :unreachable)
  expect notice.collect("north", noon() + 5h).is_empty()
}

// ## Trying again

test "after RETRY, the first number's gateway has its hour" {
  var notice = tried_out_notice([first, second])
  for wait in [30m, 40m, 50m] { expect notice.collect("south", noon() + wait) == all_parts }
  notice.retry(noon() + 3h)
  notice.expect_first_release("south", noon() + 4h)
}

// The first number is out of tries, and the second was tried at 12:30 and is unreachable.
fn just_spent_notice() -> Notice {
  var notice = tried_out_notice([first, second])
  expect notice.collect("south", noon() + 30m) == all_parts
  notice.record(1, 0, :unreachable, noon() + 30m)
  notice
}

test "after RETRY, the first number doesn't wait for the second's ten minutes" {
  var notice = just_spent_notice()
  notice.retry(noon() + 31m)
  expect notice.collect("north", noon() + 31m) == all_parts
}

test "after RETRY, the second number waits out its ten minutes however it gets the turn" {
  var notice = just_spent_notice()
  now = noon() + 31m
  notice.retry(now)
  match each(0..3) {
    0 => {
      expect notice.collect("north", now) == all_parts
      notice.record(0, 0, :unreachable, now)
    }
    1 => expect notice.collect("north", now, mistyped).is_empty()
    else => notice.set_contacts([second, first], now)
  }

  notice.expect_first_release("south", noon() + 40m)
}

test "after RETRY, an old unreachable receipt drops no number until that one's own next try" {
  var notice = just_spent_notice()
  now = noon() + 31m
  notice.retry(now)
  notice.record(0, 0, :unreachable, now)
  expect notice.collect("north", now) == all_parts
  notice.record(1, 0, :unreachable, now)
  expect notice.dropped.is_empty()
}

test "after RETRY, a try that splits the notice again lets a receipt for the old parts drop it" {
  var notice = tried_out_notice([first])
  later = noon() + 1h
  notice.retry(later)
  expect notice.collect("north", later, Limits { gsm7: 9, ucs2: 9 }).size > 3
  notice.record(0, 0, :unreachable, later)
  expect notice.dropped == [Dropped { contact: first, reason: :unreachable }]
}

test "a RETRY after the clock is put back allows no takeover within ten minutes of a try" {
  var notice = new_notice([first, second])
  for attempt, gateway in ["north", "south"] {
    expect notice.collect(gateway, noon() + 3h * attempt) == all_parts
    notice.record(attempt, 0, :unreachable, noon())
  }

  notice.retry(noon() + 1h)
  expect notice.collect("south", noon() + 3h + 9m).is_empty()
}

test "RETRY brings back a number that's both out of tries and unreachable" {
  var notice = tried_out_notice([first])
  notice.record(0, 0, :unreachable, noon() + 21m)
  notice.retry(noon() + 1h)
  expect notice.dropped.is_empty() and notice.collect("north", noon() + 1h) == all_parts
}

test "RETRY leaves alone a number that's withdrawn or doesn't fit, even if it's unreachable too" {
  var notice = sent_notice()
  later = noon() + 10m
  if each(true, false) {
    notice.set_contacts([second], later)
  } else {
    expect notice.collect("north", later, mistyped).is_empty()
  }

  notice.record(0, 0, :unreachable, later)
  dropped = copy notice.dropped
  expect notice.collect("south", later) == all_parts
  notice.record(1, 0, :unreachable, later)
  notice.retry(noon() + 1h)
  expect notice.dropped == dropped and notice.attempts.map(attempt => attempt.tries) == [1, 0]
}

test "on a phone's earlier gateway, RETRY leaves only its drop for that gateway's limits" {
  var notice = sent_notice()
  later = noon() + 10m
  expect notice.collect("north", later, mistyped).is_empty()
  notice.record(0, 0, :unreachable, later)
  notice.set_contacts([Contact { ..first, gateway: "south" }], later)
  expect notice.collect("south", later) == all_parts
  notice.record(1, 0, :unreachable, later)
  notice.retry(noon() + 1h)
  expect notice.dropped == [Dropped { contact: first, reason: :does_not_fit }]
  expect notice.attempts.map(attempt => attempt.tries) == [0, 0]
}

test "after RETRY, a number that was split twice goes on with its last attempt" {
  var notice = new_notice([first])
  expect notice.collect("north", noon(), usual_limits).size == 1
  expect notice.collect("north", noon() + 10m) == all_parts
  notice.deliver(1, [0, 1], noon() + 10m)
  notice.record(1, 2, :unreachable, noon() + 10m)
  notice.retry(noon() + 1h)
  expect notice.collect("north", noon() + 1h) == ["(3/3) three"]
  expect notice.attempts.map(attempt => attempt.tries) == [0, 1]
}

test "a notice that was found expired has no number to retry if the clock is put back" {
  var notice = new_notice([first])
  expect notice.collect("north", appointment()).is_empty()
  expect notice.status(noon()) == :no_number_left and notice.numbers_to_retry().is_empty()
}

test "RETRY doesn't let a correction forget that its notice was just tried" {
  var notice = new_notice([first])
  expect notice.collect("north", noon()) == all_parts
  notice.record(0, 0, :unreachable, noon())
  notice.retry(noon() + 1m)
  expect notice.parts_lapse_at(noon() + 2m) == noon() + 10m
}

// ## Corrections

// A move that's made at noon, five minutes after a try of the notice that it replaces.
fn new_correction(contacts: [Contact]) -> Notice {
  correction = orders.Correction {
    is_calloff: false,
    replaces: "n1",
    first: "n1",
    inherited: Map(),
    old_appointment: appointment(),
    tell_by: appointment(),
    not_before: noon() + 5m,
  }

  Notice(Order { ..new_notice([]).order, correction }, "one two three", contacts, noon())
}

test "a gateway's hour begins when its correction's wait ends" {
  var notice = new_correction([first, second])
  notice.expect_first_release("south", noon() + 65m)
}

test "a correction with no number needs a call at once, and still waits when it's given one" {
  var notice = new_correction(if each(true, false) { [first] } else { [] })
  notice.set_contacts([], noon())
  expect notice.call_reason(noon()) == :no_number_left
  notice.set_contacts([second], noon() + 1m)
  notice.expect_first_release("south", noon() + 5m)
}

test "a correction still waits if its number is unreachable after the clock is put back" {
  var notice = new_correction([first, second])
  expect notice.collect("north", noon() + 5m) == all_parts
  notice.record(0, 0, :unreachable, noon())
  notice.expect_first_release("south", noon() + 5m)
}

test "parts lapse ten minutes after their try, even if the notice stopped waiting for them" {
  var notice = sent_notice()
  notice.record(0, 0, :unreachable, noon() + 1m)
  expect notice.parts_lapse_at(noon() + 2m) == noon() + 10m
  expect notice.collect("south", noon() + 3m) == all_parts
  notice.set_contacts([], noon() + 4m)
  expect notice.parts_lapse_at(noon() + 5m) == noon() + 13m
}

test "a try that an older build saved without its time is waited for too" {
  var notice = sent_notice()
  notice.attempts[0].last_try = none
  expect notice.parts_lapse_at(noon() + 5m) == noon() + 15m
  expect notice.parts_lapse_at(noon() + 5h) == noon() + 20m
}

// ## Calls

test "a household needs a call once its last try has had no receipt for ten minutes" {
  var notice = new_notice([first])
  for wait in [0m, 10m, 20m] { expect notice.collect("north", noon() + wait) == all_parts }
  expect notice.call_reason(noon() + 29m) is none
  expect notice.call_reason(noon() + 30m) == :no_number_left

  notice.deliver(0, [0, 1, 2], noon() + 2h)
  expect notice.call_reason(appointment() + 24h) is none
}

test "a household needs a call a day ahead, even if no gateway ever came" {
  notice = new_notice([first])
  expect notice.call_reason(at("2027-03-13 09:29")) is none
  expect notice.call_reason(at("2027-03-13 09:30")) == :appointment_near
  expect notice.call_reason(appointment()) == :missed
}

test "a notice that arrives after the appointment still needs a call" {
  var notice = sent_notice()
  notice.deliver(0, [0, 1, 2], appointment())
  expect notice.status(appointment()) == :delivered
  expect notice.call_reason(appointment()) == :delivered_late
}
