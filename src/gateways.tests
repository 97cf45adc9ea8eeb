// Runs the commands in random orders, and judges them only by what gateways and staff would see.
import bytes
import sim
import time
import ./alphabets { Limits }
import ./helpers {
  at, book, close, gateway_ids, new_state, noon, phones, plain_order, random_numbers,
  save_household, save_template, usual_limits,
}
import ./households { Number }
import ./orders
import ./reports
import ./staff
import ./templates

const notice_ids: [Id] = ["n1", "n2", "n3"]  // Staff may end the last.
const wording = "موعدكم غدا\nCome tomorrow"

// A part that a gateway was given.
data Given { gateway: Id, notice: Id, attempt: Size, part: Size, phone: Phone }

type World {
  state: State = State {},
  now: Moment,
  numbers: List<Number> = [],
  limits: Map<Id, Limits> = Map(),
  given: List<Given> = [],
  counted: List<Given> = [],          // Those given since their phone last came back by RETRY.
  retried: Set<(Id, Size)> = Set(),   // The attempts that RETRY brought back, by notice.
  untried: Set<(Id, Phone)> = Set(),  // The phones that RETRY brought back, until their next try.
  batches: List<Batch> = [],
  arrived: List<Given> = [],
  last_tries: Map<(Id, Phone, Id), Moment> = Map(),  // By notice, phone and gateway.
  delivered_at: Map<Id, Moment> = Map(),
  ended: Set<Id> = Set(),
  only_strangers_have: Map<Id, Bool> = Map(),  // By notice, as of now or its appointment.
}

fn appointment() -> Moment { at("2027-03-12 10:00") }

fn World.new() -> World {
  var world = World { now: at("2027-03-10 19:00") }
  for id in gateway_ids { world.change_limits(id) }
  world.change_numbers()
  save_template(edit world.state, "t", "Come tomorrow", "موعدكم غدا")
  for id in notice_ids {
    book(edit world.state, id, "h", "2027-03-12 10:00", world.now)
  }

  world
}

// Now and then it's mistyped, and leaves no room beside the label.
fn any_limit() -> alphabets.Limit {
  if Sim.below(5) == 4 { 6 } else { 14 + Sim.below(20) }
}

fn World.change_limits(edit self, id: Id) {
  limits = Limits { gsm7: any_limit(), ucs2: any_limit() }
  is_raised = @limits.get(id) is some(was) and (limits.gsm7 > was.gsm7 or limits.ucs2 > was.ucs2)
  before = @state.notices.all().to_list()
  @limits[id] = limits
  expect staff.save_gateway(edit @state, staff.GatewayRequest { id, limits }, @now)

  for (notice, was) in before {
    is_wanted = not @delivered_at.has(notice) and not @ended.has(notice) and @now < appointment()
    expect @state.notice(notice).dropped == was.dropped.filter(entry => {
      not (is_raised
        and is_wanted
        and entry.contact.gateway == id
        and entry.reason is :does_not_fit)
    })
  }
}

fn World.end(edit self, notice: Id) {
  closure: notices.Closure = if Sim.below(2) == 0 { :called } else { :canceled }
  close(edit @state, notice, closure)
  @ended.add(notice)
}

fn World.retry(edit self, id: Id) {
  was = @state.notice(id)
  status = reports.status(@state, id, @now).status
  returning = @numbers
    .filter(number => number.approved)
    .map(number => households.Contact { phone: number.phone, gateway: number.gateway })
    .filter(contact => not was.dropped.has(notices.Dropped { contact, reason: :does_not_fit }))

  request = staff.NoticeId { notice: id }
  if status is :sending or (status is :no_number_left and not returning.is_empty()) {
    staff.retry_notice(edit @state, request, @now)
  } else {
    expect staff.retry_notice(edit @state, request, @now) fails Rejection { code: :bad, .. }
  }

  notice = @state.notice(id)
  if status is not :no_number_left or returning.is_empty() {
    expect notice == was
    return
  }

  expect notice.status(@now) == :sending and notice.next_contact() == returning[0]
  back = returning.map(contact => contact.phone)
  for phone in back { @untried.add((id, phone)) }
  expect notice.dropped == was.dropped.filter(
    entry => entry.reason is :does_not_fit or not back.has(entry.contact.phone)
  )
  tried = @last_tries.get((id, returning[0].phone, returning[0].gateway))
  expect notice.due == max(@now, tried.map(moment => moment + 10m) else @now)

  for index, earlier in was.attempts {
    is_back = back.has(earlier.contact.phone)
    expect notice.attempts[index].parts == earlier.parts
    expect notice.attempts[index].tries == if is_back { 0 } else { earlier.tries }
    if is_back {
      @counted.retain(part => part.notice != id or part.attempt != index + 1)
      @retried.add((id, index + 1))
    }
  }
}

// If this batch starts again at a number that RETRY brought back, a missing part no longer fitted.
fn World.check_new_attempt(self, batch: Batch, gateway: Id, limits: Limits) {
  last = @given.last_where(part => {
    part.notice == batch.notice and part.phone == batch.phone and part.gateway == gateway
  }) else return

  if not @retried.has((last.notice, last.attempt)) { return }
  sent = @batches.first_where(
    first => first.notice == last.notice and first.attempt == last.attempt
  ) else panic("each part was given in a batch")
  expect sent.parts.any(message => {
    not @arrived.has(Given { ..last, part: message.part }) and not fits(message.text, limits)
  })
}

fn fits(text: Str, limits: Limits) -> Bool {
  text.char_count() <= if text.is_ascii() { limits.gsm7 } else { limits.ucs2 }
}

fn World.change_numbers(edit self) {
  @numbers = random_numbers(3, withdrawn_one_in: 4)
  save_household(edit @state, "h", @numbers, @now)
}

fn World.collect(edit self, gateway: Id) {
  for batch in collect(edit @state, gateway, CollectRequest {}, quiet_hours.usual, @now) {
    for moment in [@now, batch.send_before - 1ms] {
      expect 8 <= time.time_of_day(moment + 3h).hour < 21 and @now <= moment < appointment()
    }

    is_evening = time.time_of_day(batch.send_before + 3h).hour == 21
    expect batch.send_before == min(@now + 10m, appointment()) or is_evening
    expect @numbers.has(Number { phone: batch.phone, gateway, approved: true })
    expect not @delivered_at.has(batch.notice) and not @ended.has(batch.notice)
    route = (batch.notice, batch.phone, gateway)
    if @last_tries.get(route) is some(tried) { expect @now - tried >= 10m }
    @last_tries[route] = @now
    @untried.swap_remove((batch.notice, batch.phone))
    @batches.push(batch)

    limits = @limits.get(gateway) else panic("every gateway has limits")
    if not @given.any(part => part.notice == batch.notice and part.attempt == batch.attempt) {
      @check_new_attempt(batch, gateway, limits)
      expect batch.parts
          .map(message => message.text.trim_prefix("({message.part}/{batch.parts.size}) "))
          .join("")
        == wording
    }

    for message in batch.parts {
      expect (message.alphabet is :gsm7) == message.text.is_ascii()
      expect fits(message.text, limits)

      part = Given {
        gateway,
        notice: batch.notice,
        attempt: batch.attempt,
        part: message.part,
        phone: batch.phone,
      }

      expect not @arrived.has(part) and @counted.count(earlier => earlier == part) < 3
      @given.push(part)
      @counted.push(part)
    }
  }

  @check_nothing_is_left_for(gateway)
}

// Asks each notice directly, to find any that the queues or a takeover passed over.
fn World.check_nothing_is_left_for(self, gateway: Id) {
  limits = @limits.get(gateway) else panic("every gateway has limits")
  for id in notice_ids {
    var notice = @state.notice(id)
    expect notice.release(gateway, limits, quiet_hours.usual, @now) is none
  }
}

fn World.send_receipt(edit self, outcome: Outcome) {
  if @given.is_empty() { return }
  given = @given[Sim.below(@given.size)]
  receipt = Receipt { notice: given.notice, attempt: given.attempt, part: given.part, outcome }
  record_receipt(edit @state, given.gateway, receipt, @now)
  if outcome is :delivered { @arrived.push(given) }
  if outcome is :unreachable and not @untried.has((given.notice, given.phone)) {
    contact = households.Contact { phone: given.phone, gateway: given.gateway }
    expect @state.notice(given.notice).dropped
      .has(notices.Dropped { contact, reason: :unreachable })
  }
}

// The phones that have every part of one attempt.
fn World.phones_reached(self, notice: Id) -> List<Phone> {
  sent = @given.filter(part => part.notice == notice)
  sent
    .filter(one => sent.all(other => other.attempt != one.attempt or @arrived.has(other)))
    .map(one => one.phone)
}

fn World.check_reports(edit self) {
  topics =
    reports.calls(@state, reports.CallsRequest {}, @now).households.flat_map(call => call.notices)
  for id in notice_ids {
    reason = topics.first_where(topic => topic.notice == id)?.reason
    if @ended.has(id) {
      expect reason is none
      continue
    }

    reached = @phones_reached(id)
    has_it = @numbers.any(number => number.approved and reached.has(number.phone))
    if has_it and not @delivered_at.has(id) { @delivered_at[id] = @now }
    expect (reports.status(@state, id, @now).status is :delivered) == @delivered_at.has(id)

    if @now < appointment() {
      @only_strangers_have[id] = not reached.is_empty() and not has_it
    }

    went_astray = @only_strangers_have.get(id) == true
    if @delivered_at.get(id) is some(arrival) and arrival >= appointment() {
      expect reason == :delivered_late
    } else if @delivered_at.has(id) {
      expect if went_astray { reason == :number_withdrawn } else { reason is none }
    } else if went_astray
        or @now >= appointment() - 24h
        or @numbers.all(number => not number.approved) {
      expect reason is not none
    }
  }
}

fn World.check_retried_phones(self) {
  for (id, phone) in @untried {
    dropped = reports.status(@state, id, @now).dropped
    expect dropped.all(entry => entry.phone != phone or entry.reason is :does_not_fit)
  }
}

fn World.check_deadlines(self) {
  for batch in @batches {
    is_approved = @numbers.any(number => number.approved and number.phone == batch.phone)
    if @ended.has(batch.notice) or not is_approved { expect batch.send_before <= @now + 10m }
  }
}

test "the rules hold in any order of collections, receipts, changes and waits" {
  simulate(() => {
    var world = World.new()
    for _ in 0..150 {
      match Sim.below(29) {
        0..=6 => world.collect(gateway_ids[Sim.below(2)])
        7..=9 => world.send_receipt(:delivered)
        10 => world.send_receipt(:failed)
        11 => world.send_receipt(:unreachable)
        12 => world.change_numbers()
        13..=15 => world.change_limits(gateway_ids[Sim.below(2)])
        16..=23 => world.now += 5m
        24..=25 => world.now += 3h
        26..=27 => world.retry(notice_ids[Sim.below(3)])
        else => world.end("n3")
      }

      world.check_reports()
      world.check_retried_phones()
      world.check_deadlines()
    }
  })
}

test "the rules hold when numbers keep running out and staff keep trying again" {
  simulate(() => {
    var world = World.new()
    world.now = at("2027-03-11 08:00")
    for _ in 0..150 {
      match Sim.below(30) {
        0..=8 => world.collect(gateway_ids[Sim.below(2)])
        9..=14 => world.retry(notice_ids[Sim.below(3)])
        15 => world.send_receipt(:delivered)
        16..=20 => world.send_receipt(:unreachable)
        21 => world.change_numbers()
        22 => world.change_limits(gateway_ids[Sim.below(2)])
        23..=28 => world.now += 5m * (1 + Sim.below(2))
        else => world.now += 1h
      }

      world.check_reports()
      world.check_retried_phones()
      world.check_deadlines()
    }
  })
}

// ## Takeovers

// Gives the household a number on each of these gateways.
fn route_by(edit state: State, id: Id, routes: [Id], now: Moment) {
  numbers = List.filled_by(routes.size, index => Number {
    phone: phones[index],
    gateway: routes[index],
    approved: true,
  })

  save_household(edit state, id, numbers, now)
}

// Makes a household and a notice, both with this id.
fn book_on(edit state: State, id: Id, routes: [Id], now: Moment) {
  route_by(edit state, id, routes, now)
  book(edit state, id, id, "2027-03-31 09:30", now)
}

fn deliver_by_south(
  edit state: State,
  quiet: QuietHours,
  now: Moment,
  max_notices: NoticeCount = 10,
) -> List<Id> {
  batches = collect(edit state, "south", CollectRequest { max_notices }, quiet, now)
  for batch in batches {
    receipt = Receipt { notice: batch.notice, attempt: 1, part: 1, outcome: :delivered }
    record_receipt(edit state, "south", receipt, now)
  }

  batches.map(batch => batch.notice)
}

test "a busy gateway takes a notice over before those that were made after its hour was up" {
  var state = new_state()
  book_on(edit state, "n1", ["north", "south"], at("2027-03-10 09:00"))
  for index in 0..100 {
    book_on(edit state, "early-{index}", ["south"], at("2027-03-10 09:59"))
  }

  for minute in 0..=10 {
    now = at("2027-03-10 10:00") + 1m * minute
    if minute == 5 {
      for index in 0..1_000 { book_on(edit state, "late-{index}", ["south"], now) }
    }

    sent = deliver_by_south(edit state, quiet_hours.usual, now).map(id => Text(id.cut('-').0))
    expect sent.join(" ")
      == if minute < 10 { "early" + " early".repeat(9) } else { "n1" + " late".repeat(9) }
  }
}

// Asks the notice itself, and not the queues.
fn south_may_have(state: State, id: Id, quiet: QuietHours, now: Moment) -> Bool {
  var notice = state.notice(id)
  notice.release("south", usual_limits, quiet, now) is not none
}

// North never comes, and south falls behind. Everything happens on the half hour, so asking each
// half hour finds just when south could first take a notice over.
test "whatever the quiet hours, a takeover has its place from when it was first possible" {
  simulate(() => {
    hours = ["21:00-08:00", "12:30-13:00", "21:00-19:30", "21:00-20:00", "00:00-03:00"]
    quiet = QuietHours.read(hours[Sim.below(hours.size)]) else panic("these hours are valid")
    var state = new_state(), now = at("2027-03-10 09:00")
    var waiting = List<Id>(), places = Map<Id, (Moment, Bool)>()  // True for a takeover.
    for step in 0..250 {
      id: Id = "n{step}"
      other = waiting.get(Sim.below(waiting.size + 1))
      match Sim.below(14) {
        0..=1 => {
          book_on(edit state, id, ["south"], now)
          places[id] = (now, false)
        }
        2 => book_on(edit state, id, ["north", "south"], now)
        3 => book_on(edit state, id, ["north"], now)
        4 if other is some(late) and places.get(late)?.1 != false =>
          route_by(edit state, late, ["north", "south"], now)
        5 if other is some(gone) and places.get(gone)?.1 == true =>
          route_by(edit state, gone, ["north"], now)
        6 => {
          offered = waiting.filter(notice => south_may_have(state, notice, quiet, now))
          sent = deliver_by_south(edit state, quiet, now, 1).first()
          expect sent.map(notice => places[notice]) == offered.map(notice => places[notice]).min()
          waiting.retain(notice => notice != sent)
        }
        else => now += 30m
      }

      if state.notices.has(id) { waiting.push(id) }
      for notice in waiting {
        if not places.has(notice) and south_may_have(state, notice, quiet, now) {
          places[notice] = (now, true)
        }
      }
    }
  })
}

// ## The size of a change

// A notice with the longest text, that has this much in its details and has been split this often.
fn large_notice(detail_size: Size, splits: Size) -> Notice {
  details: templates.Details = Map.of_pairs([("note", :same("a".repeat(detail_size)))])
  order = plain_order("h", appointment(), details)
  contact = households.Contact { phone: phones[0], gateway: "north" }
  var notice = Notice(order, "a".repeat(8_000), [contact], noon())
  for index in 0..splits {
    limits = Limits { gsm7: 160 - index, ucs2: 70 }
    expect notice.release("north", limits, quiet_hours.usual, noon() + 10m * index) == index
  }

  notice
}

test "wherever notices have their bulk, one COLLECT rewrites at most half of what a change may" {
  (detail_size, splits) = each((64_000, 0), (1, 10), (30_000, 4))
  notice = large_notice(detail_size, splits)
  var state = new_state()
  for index in 0..1_000 { state.notices.put("n{index}", notice) }

  _ = collect(edit state, "north", CollectRequest {}, quiet_hours.usual, appointment())
  rewritten = state.notices.size() - state.notices.all_by(it => it.queue).keys().size
  size = bytes.memory_size(notice) else panic("a notice can be measured")
  expect 0 < rewritten * size <= 32 << 20
}

test "raising a limit for many notices takes several changes, and saves the limits only with the last" {
  mistyped = Limits { gsm7: 1, ucs2: 70 }
  var notice = large_notice(64_000, 0), state = State {}
  count = each(1_000, 6_000)
  if count == 6_000 {
    notice = Notice(orders.Order { ..notice.order, details: Map() }, "a", notice.contacts, noon())
  }

  expect notice.release("north", mistyped, quiet_hours.usual, noon()) is none
  state.gateways.put("north", mistyped)
  for index in 0..count { state.notices.put("n{index}", notice) }

  request = staff.GatewayRequest { id: "north", limits: usual_limits }
  var stopped = count
  while stopped > 0 {
    expect state.gateways.get("north") == mistyped
    is_saved = staff.save_gateway(edit state, request, noon())
    left = state.notices_to_call(noon()).size
    expect is_saved == (left == 0) and 0 < (stopped - left) * notice.saved_size() <= 32 << 20
    expect stopped - left <= 5_000
    stopped = left
  }

  expect state.gateways.get("north") == request.limits
}
