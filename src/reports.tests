import sim
import ./helpers { book, close, new_state, noon, phones, plain_order, save_household, usual_limits }
import ./drafting
import ./households { Number }
import ./quiet_hours

// Each household has no number, so it needs a call. It has a notice with the same id.
fn state_with_calls(count: Size, day_of: fn(Int) -> Int) -> State {
  var state = new_state()
  for index in 0..count {
    id: Id = "h{index}"
    save_household(edit state, id, [], noon())
    book(edit state, id, id, "2027-03-{day_of(index)} 09:30", noon())
  }

  state
}

// Reads the call list a page at a time, as README.md says to, and lets staff act on each page.
fn read_pages(edit state: State, act: fn(edit State, CallList)) -> List<Id> {
  var listed = List<Id>(), request = CallsRequest {}
  loop {
    page = calls(state, request, noon())
    for call in page.households { listed.push(call.household) }
    act(edit state, page)
    request.after = page.next else return listed
  }
}

test "staff who mark each household as called before they turn the page reach them all" {
  var state = state_with_calls(250, _ => 14)
  listed = read_pages(edit state, (draft, page) => {
    for call in page.households { close(edit draft, call.notices[0].notice, :called) }
  })

  expect listed.size == 250
}

test "whoever leaves the list between pages, each household that stays is listed once, in order" {
  simulate(() => {
    var state = state_with_calls(101 + Sim.below(150), _ => 11 + Sim.below(3))
    listed = read_pages(edit state, (draft, _) => {
      for _ in 0..Sim.below(40) {
        close(edit draft, "h{Sim.below(draft.notices.size())}", :called)
      }
    })

    places = listed.map(id => (state.notice(id).order.appointment, id))
    expect places.is_sorted() and Set.of(listed).size == listed.size
    for index in 0..state.notices.size() {
      expect listed.has("h{index}") or state.notice("h{index}").closure is not none
    }
  })
}

// The whole list, found by asking every notice. Each household comes with its notices.
fn plain_list(state: State, now: Moment) -> List<MapEntry<Id, List<Id>>> {
  state.notices.all()
    .to_list()
    .filter(((_, notice)) => notice.call_reason(now) is not none)
    .sorted_by(((id, notice)) => (place_of(notice), notice.call_from() else now, Text(id)))
    .map(((id, _)) => id)
    .group_by(id => notice_at(state, id).order.household)
    .entry_list()
}

fn notice_at(state: State, id: Id) -> notices.Notice {
  state.notices.get(id) else panic("the test made that notice")
}

fn place_of(notice: notices.Notice) -> (Moment, Text) {
  (notice.order.tell_by(), notice.order.household)
}

// Households have several notices, near and far, that are unsent, waiting, run out or ended.
fn mixed_state() -> State {
  var state = new_state()
  (start, count) = (noon(), 1 + Sim.below(300))
  for index in 0..count {
    number = Number { phone: phones[0], gateway: "north", approved: Sim.below(2) == 0 }
    id: Id = "h{["", "-", "_"][index % 3]}{index / 3}"
    save_household(edit state, id, [number], start)
  }

  households = state.households.all().keys()
  for index in 0..2 * count {
    id: Id = "n{index}"
    household = households[Sim.below(count)]
    appointment = start + 12h * (1 + Sim.below(5))
    order = plain_order(household, appointment)
    drafting.insert_notice(edit state, id, order, "Come", start - 1m * Sim.below(2))
    if Sim.below(8) == 7 { close(edit state, id, :called) }
    for tries in 0..Sim.below(4) {
      _ = state.notices.update(id, notice => {
        _ = notice.release("north", usual_limits, quiet_hours.usual, start + 10m * tries)
      })
    }
  }

  state
}

test "from any place, a page is the next 100 of the whole list" {
  simulate(() => {
    state = mixed_state()
    now = noon() + [0m, 25m, 30m, 12h, 48h][Sim.below(5)]
    everyone = plain_list(state, now)
    places = everyone.map(group => place_of(notice_at(state, group.value[0])))
    for round in 0..4 {
      after: Id? = if round == 0 { none } else { "n{Sim.below(state.notices.size())}" }
      start = after.map(id => place_of(notice_at(state, id)))
      rest = everyone[places.count(place => start is some(last) and place <= last)..]
      page = calls(state, CallsRequest { after }, now)
      expect page.total == if after is none { everyone.size } else { none }
      expect page.households.map(call => (call.household, call.notices.map(topic => topic.notice)))
        == rest.first_items(100).map(group => (group.key, group.value))
      expect page.next == if rest.size > 100 { rest[99].value[0] } else { none }
    }
  })
}
