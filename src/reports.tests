import sim
import ./helpers { at }
import ./staff

fn noon() -> Moment { at("2027-03-10 12:00") }

// Each household has no number, so it needs a call. It has a notice with the same id.
fn state_with_calls(count: Size, day_of: fn(Int) -> Int) -> State {
  var state = State {}
  staff.save_template(edit state, staff.TemplateRequest { id: "t", arabic: "غدا", english: "Come" })
  for index in 0..count {
    id: Id = "h{index}"
    appointment = "2027-03-{day_of(index)} 09:30"
    staff.save_household(edit state, staff.HouseholdRequest { id, numbers: [] }, noon())
    request = staff.NoticeRequest { id, household: id, template: "t", appointment }
    staff.add_notice(edit state, request, noon())
  }

  state
}

fn mark_called(edit state: State, notice: Id) {
  staff.close_notice(edit state, staff.NoticeId { notice }, :called)
}

// Reads the call list a page at a time, as README.md says to, and lets staff act on each page.
fn read_pages(edit state: State, act: fn(edit State, CallList)) -> List<Id> {
  var listed = List<Id>(), request = CallsRequest {}
  loop {
    page = calls(state, request, noon())
    for call in page.households { listed.push(call.household) }
    act(edit state, page)
    request.after = page.next else return listed
  }
}

test "staff who mark each household as called before they turn the page reach them all" {
  var state = state_with_calls(250, _ => 14)
  listed = read_pages(edit state, (draft, page) => {
    for call in page.households { mark_called(edit draft, call.notices[0].notice) }
  })

  expect listed.size == 250
}

test "whoever leaves the list between pages, each household that stays is listed once, in order" {
  simulate(() => {
    var state = state_with_calls(101 + Sim.below(150), _ => 11 + Sim.below(3))
    listed = read_pages(edit state, (draft, _) => {
      for _ in 0..Sim.below(40) {
        mark_called(edit draft, "h{Sim.below(draft.notices.size())}")
      }
    })

    places = listed.map(id => (state.notice(id).order.appointment, id))
    expect places.is_sorted() and Set.of(listed).size == listed.size
    for index in 0..state.notices.size() {
      expect listed.has("h{index}") or state.notice("h{index}").closure is not none
    }
  })
}
