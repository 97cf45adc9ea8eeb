import ./helpers { at }
import ./staff

fn noon() -> Moment { at("2027-03-10 12:00") }

// Each household has no number, so it needs a call. It has a notice with the same id.
fn state_with_calls(count: Size, day_of: fn(Int) -> Int) -> State {
  var state = State {}
  staff.save_template(edit state, staff.TemplateRequest { id: "t", arabic: "غدا", english: "Come" })
  for index in 0..count {
    id: Id = "h{index}"
    appointment = "2027-03-{day_of(index)} 09:30"
    staff.save_household(edit state, staff.HouseholdRequest { id, numbers: [] }, noon())
    request = staff.NoticeRequest { id, household: id, template: "t", appointment }
    staff.add_notice(edit state, request, noon())
  }

  state
}

fn mark_called(edit state: State, notice: Id) {
  staff.close_notice(edit state, staff.NoticeId { notice }, :called)
}

// Reads the call list a page at a time, as README.md says to, and lets staff act on each page.
fn read_pages(edit state: State, act: fn(edit State, CallList)) -> List<Id> {
  var listed = List<Id>()
  loop {
    page = calls(state, CallsRequest { skip: listed.size }, noon())
    if page.households.is_empty() { return listed }
    for call in page.households { listed.push(call.household) }
    act(edit state, page)
  }
}

test "staff who mark each household as called before they turn the page reach them all" {
  var state = state_with_calls(250, _ => 14)
  listed = read_pages(edit state, (draft, page) => {
    for call in page.households { mark_called(edit draft, call.notices[0].notice) }
  })

  expect listed.size == 250
}
