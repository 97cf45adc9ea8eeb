import ./helpers { at }

const first = Contact { phone: "+962700000001", gateway: "north" }
const second = Contact { phone: "+962700000002", gateway: "south" }

// With these limits, each word of the text is a part.
const narrow = Limits { gsm7: 11, ucs2: 11 }

fn noon() -> Moment { at("2027-03-10 12:00") }
fn appointment() -> Moment { at("2027-03-14 09:30") }

fn new_notice(contacts: [Contact]) -> Notice {
  order = Order { household: "h1", template: "visit", appointment: appointment(), details: Map() }
  Notice(order, "one two three", contacts, noon())
}

// Returns the texts that the gateway is given.
fn Notice.collect(edit self, gateway: Id, now: Moment, limits: Limits = narrow) -> List<Text> {
  index = @release(gateway, limits, quiet_hours.usual, now) else return []
  @attempts[index].missing_messages().map(message => message.text)
}

const all_parts: List<Text> = ["(1/3) one ", "(2/3) two ", "(3/3) three"]

test "each number gets three tries, ten minutes apart, in order" {
  var notice = new_notice([first, second]), releases = List<Text>()
  for minute in 0..120 {
    for contact in [second, first] {
      texts = notice.collect(contact.gateway, noon() + 1m * minute)
      if texts.is_empty() { continue }
      expect texts == all_parts
      releases.push("{contact.gateway} {minute}")
    }
  }

  expect releases == ["north 0", "north 10", "north 20", "south 30", "south 40", "south 50"]
}

test "a retry that falls in quiet hours waits for the morning" {
  var notice = new_notice([first])
  expect notice.collect("north", at("2027-03-10 20:50")) == all_parts
  expect notice.collect("north", at("2027-03-10 21:00")).is_empty()
  expect notice.collect("north", at("2027-03-11 07:59")).is_empty()
  expect notice.collect("north", at("2027-03-11 08:00")) == all_parts
}

test "nothing is released from the moment of the appointment" {
  (offset, count) = each((-1ms, 3), (0ms, 0), (24h, 0))
  var notice = new_notice([first])
  expect notice.collect("north", appointment() + offset).size == count
}

test "if a gateway's limits are lowered, the text is split again as a new attempt" {
  var notice = new_notice([first])
  expect notice.collect("north", noon(), Limits { gsm7: 160, ucs2: 70 }) == ["(1/1) one two three"]
  expect notice.collect("north", noon() + 10m) == all_parts
  expect notice.attempts.size == 2
}

test "a gateway that can't fit a single character is passed over" {
  var notice = new_notice([first, second])
  expect notice.collect("north", noon(), Limits { gsm7: 6, ucs2: 6 }).is_empty()
  expect notice.collect("south", noon()) == all_parts
}
