// Grows two chains by commands in random orders, and compares them with a slow model that looks at
// a chain's whole history each time.
import sim
import ./gateways { Batch }
import ./helpers {
  at, book, close, gateway_ids, new_state, noon, random_numbers, save_household, save_template,
}
import ./households { Number, Phone }
import ./jordan
import ./notices { Closure, Notice, Outcome }
import ./quiet_hours
import ./reports
import ./staff

// One notice in a chain. Each text is one part.
data Link {
  id: Id,
  appointment: Moment,
  is_calloff: Bool = false,
  last_try: Moment? = none,
  ended: Closure? = none,
  reached: List<Phone> = [],
  has_arrived: Bool = false,    // On an approved phone, as of now or its appointment.
  was_delivered: Bool = false,  // On a phone that was approved at any time since.
  untold: Moment? = none,
}

fn Link.is_on_one_of(self, numbers: [Number]) -> Bool {
  numbers.any(number => number.approved and @reached.has(number.phone))
}

type World {
  state: State,
  now: Moment,
  numbers: List<Number> = [],
  chains: List<List<Link>> = [],
  given: List<(Id, Batch)> = [],
  accepted: List<Request> = [],
}

fn any_appointment() -> Moment { noon() + 12h * Sim.below(10) }

fn World.new() -> World {
  var world = World { state: new_state(), now: at("2027-03-10 09:00") }
  world.change_numbers()
  save_template(edit world.state, "old", `{old_date} {old_time}`)
  save_template(edit world.state, "own", `{date} {time}`)
  for index in 0..2 {
    link = Link { id: "n{index}", appointment: any_appointment() }
    book(edit world.state, link.id, "h", jordan.show(link.appointment), world.now)
    world.chains.push([link])
  }

  world
}

fn World.change_numbers(edit self) {
  @numbers = random_numbers(2, withdrawn_one_in: 3)
  save_household(edit @state, "h", @numbers, @now)
}

fn World.replace(edit self, is_calloff: Bool) {
  edit chain = @chains[Sim.below(2)]
  position = if Sim.below(4) < 3 { chain.size - 1 } else { Sim.below(chain.size) }
  target = chain[position]
  appointment = if is_calloff { target.appointment } else { any_appointment() }
  request = Request {
    id: "c{@accepted.size}",
    notice: target.id,
    template: if Sim.below(2) == 0 { "old" } else { "own" },
    appointment: if is_calloff { none } else { appointment },
    details: Map(),
  }

  if position < chain.size - 1 {
    expect correct(edit @state, request, @now) fails Rejection { code: :exists, .. }
    return
  }

  if appointment <= @now or (is_calloff and target.is_calloff) {
    expect correct(edit @state, request, @now) fails Rejection { code: :bad, .. }
    return
  }

  correct(edit @state, request, @now)
  @accepted.push(request)
  report = reports.status(@state, request.id, @now)
  told = chain.find_last_where(link => link.last_try is not none or link.ended == :called) else 0
  named = if request.template == "old" { chain[told].appointment } else { appointment }
  expect report.text == "غدا\n" + jordan.format("%d/%m/%Y %H:%M", named)

  untold = untold_after(chain, named, @now)
  chain.push(Link { id: request.id, appointment, is_calloff, untold })
  ahead = chain.map(link => link.appointment).filter(moment => moment > @now)
  expect at(report.tell_by) == ahead.min()
}

// What's left untold by a correction to this chain, whose text has only the date of `named`.
fn untold_after(chain: [Link], named: Moment, now: Moment) -> Moment? {
  counted = chain.filter(link => link.untold is none or link.ended == :called)
  known = try (counted.last_where(link => link.was_delivered or link.ended == :called)
    else counted.first_where(link => link.last_try is not none))
  if known.is_calloff or known.id == chain.last()?.id or known.appointment <= now { return none }
  if jordan.local(known.appointment).date == jordan.local(named).date { return none }
  known.appointment
}

fn World.repeat(edit self) {
  if @accepted.is_empty() { return }
  before = @state.notices.all().to_list()
  correct(edit @state, @accepted[Sim.below(@accepted.size)], @now)
  expect @state.notices.all().to_list() == before
}

fn World.end(edit self, closure: Closure) {
  edit chain = @chains[Sim.below(2)]
  edit latest = chain[chain.size - 1]
  close(edit @state, latest.id, closure)
  latest.ended = closure
}

fn World.retry(edit self) {
  chain = @chains[Sim.below(2)]
  position = if Sim.below(4) < 3 { chain.size - 1 } else { Sim.below(chain.size) }
  request = staff.NoticeId { notice: chain[position].id }
  status = reports.status(@state, request.notice, @now).status
  has_number = @numbers.any(number => number.approved)
  if position < chain.size - 1 {
    expect staff.retry_notice(edit @state, request, @now) fails Rejection { code: :exists, .. }
  } else if status is :sending or (status is :no_number_left and has_number) {
    staff.retry_notice(edit @state, request, @now)
  } else {
    expect staff.retry_notice(edit @state, request, @now) fails Rejection { code: :bad, .. }
  }
}

fn World.collect(edit self, gateway: Id) {
  request = gateways.CollectRequest {}
  for batch in gateways.collect(edit @state, gateway, request, quiet_hours.usual, @now) {
    edit chain = @chains.first_where(links => links.last()?.id == batch.notice)
      else panic("a replaced notice was sent")
    for earlier in chain[..chain.size - 1] {
      if earlier.last_try is some(tried) { expect tried + 10m <= @now }
      expect @given.all(((_, held)) => held.notice != earlier.id or held.send_before <= @now)
    }

    chain[chain.size - 1].last_try = @now
    @given.push((gateway, batch))
  }
}

// Once both gateways have come, a notice is still untried only if something stands in its way.
fn World.collect_all(edit self) {
  for gateway in gateway_ids { @collect(gateway) }
  if quiet_hours.usual.include(@now) or not @numbers.any(number => number.approved) { return }
  for chain in @chains {
    latest = chain[chain.size - 1]
    must_wait = chain.any(link => link.last_try is some(tried) and @now < tried + 10m)
    if must_wait or latest.ended is not none or @now >= latest.appointment { continue }
    expect latest.last_try is not none
  }
}

fn World.send_receipt(edit self, outcome: Outcome) {
  if @given.is_empty() { return }
  (gateway, batch) = @given[@given.size - 1 - Sim.below(min(@given.size, 4))]
  receipt = gateways.Receipt { notice: batch.notice, attempt: batch.attempt, part: 1, outcome }
  gateways.record_receipt(edit @state, gateway, receipt, @now)
  for edit chain in @chains {
    for edit link in chain {
      if link.id == batch.notice and outcome is :delivered { link.reached.push(batch.phone) }
    }
  }
}

fn World.check(edit self) {
  calls = reports.calls(@state, reports.CallsRequest {}, @now)
  topics = calls.households.flat_map(call => call.notices)
  listed = topics.map(topic => topic.notice)
  expect @state.notices.size() == @chains.sum(chain => chain.size)
  for edit chain in @chains {
    for position, link in chain {
      report = reports.status(@state, link.id, @now)
      expect report.replaced_by == chain.get(position + 1)?.id
      expect report.replaces == chain.get(position - 1)?.id
      expect (report.status is :replaced) == (position < chain.size - 1)
      expect report.status is not :replaced or not listed.has(link.id)
    }

    for edit link in chain {
      if link.is_on_one_of(@numbers) { link.was_delivered = true }
    }

    is_near = chain.any(link => link.appointment - 24h <= @now < link.appointment)
    edit latest = chain[chain.size - 1]
    if @now < latest.appointment { latest.has_arrived = latest.is_on_one_of(@numbers) }

    if is_near and latest.ended is none { expect latest.has_arrived or listed.has(latest.id) }

    topic = topics.first_where(other => other.notice == latest.id)
    if latest.untold is none {
      expect topic?.reason.name != "date_untold"
    } else {
      expect (topic is not none) == (latest.ended is none)
    }

    if topic is some(shown) { expect shown.untold.map(text => at(text)) == latest.untold }
  }
}

test "the rules for chains hold in any order of corrections, collections, changes and waits" {
  simulate(() => {
    var world = World.new()
    for _ in 0..120 {
      match Sim.below(28) {
        0..=4 => world.replace(false)
        5..=6 => world.replace(true)
        7 => world.repeat()
        8 => world.end(:called)
        9 => world.end(:canceled)
        10 => world.collect(gateway_ids[Sim.below(2)])
        11..=14 => world.collect_all()
        15..=16 => world.send_receipt(:delivered)
        17 => world.send_receipt(:unreachable)
        18..=19 => world.change_numbers()
        20..=23 => world.now += 5m
        24..=25 => world.retry()
        else => world.now += 8h
      }

      world.check()
    }
  })
}

test "whatever a household has had of a chain, it's listed just when the rule leaves a date untold" {
  simulate(() => {
    var world = World.new()
    for _ in 0..80 {
      match Sim.below(24) {
        0..=5 => world.replace(false)
        6 => world.replace(true)
        7..=8 => world.end(:called)
        9 => world.end(:canceled)
        10..=14 => world.collect_all()
        15..=18 => world.send_receipt(:delivered)
        19 => world.change_numbers()
        else => world.now += 10m
      }

      world.check()
    }
  })
}

test "CALLED counts in a chain that an older build saved, if the next old date shows it" {
  was_called = each(true, false)
  now = at("2027-03-10 09:00")
  var state = new_state()
  save_household(edit state, "h", [], now)
  book(edit state, "n1", "h", "2027-03-31 09:30", now)

  m1 = MoveRequest { id: "m1", notice: "n1", template: "t", appointment: "2027-04-07 11:00" }
  move(edit state, m1, now)
  if was_called { close(edit state, "m1", :called) }
  move(edit state, MoveRequest { ..m1, id: "m2", notice: "m1" }, now)

  m2 = state.notice("m2")
  correction = m2.order.correction.map(saved => Correction { ..saved, follows_call: false })
  state.notices.put("m2", Notice(Order { ..m2.order, correction }, m2.text, [], now))
  call_off(edit state, CalloffRequest { id: "c1", notice: "m2", template: "t" }, now)
  expect state.notice("c1").order.untold() == if was_called { at(m1.appointment) } else { none }
}
