// These tests break each rule in `State.rules` on purpose, which the commands never do.
import ./helpers { at, new_state, noon, plain_order, save_household, usual_limits }
import ./households { Number }
import ./quiet_hours

fn household_with(approved: Bool) -> Household {
  number = Number { phone: "+962700000001", gateway: "north", approved }
  Household { languages: :both, details: Map(), numbers: [number] }
}

fn notice_saying(text: Str, household: Household) -> Notice {
  Notice(plain_order("h1", at("2027-03-14 09:30")), text, household.contacts(), Moment.epoch())
}

fn delivered_notice() -> Notice {
  var notice = notice_saying("Come", household_with(true))
  _ = notice.release("north", usual_limits, quiet_hours.usual, noon())
  notice.record(0, 0, :delivered, noon())
  notice
}

fn is_allowed(make_edit: fn(edit State)) -> Bool {
  var before = State {}
  before.households.put("h1", household_with(true))
  before.notices.put("n1", notice_saying("Come", household_with(true)))
  before.notices.put("delivered", delivered_notice())

  var after = copy before, tx = saved_state.fake_tx("", Moment.epoch())
  make_edit(edit after)
  saved_state.run_rules(before, after, edit tx)
  tx.broken_rule is none
}

test "a notice's numbers can't differ from its household's" {
  expect is_allowed(state => state.notices.put("n2", notice_saying("Come", household_with(true))))
  expect not is_allowed(
    state => state.notices.put("n2", notice_saying("Come", household_with(false)))
  )
  expect not is_allowed(state => state.households.put("h1", household_with(false)))
}

test "a change of numbers can't pass over a delivered notice" {
  expect not is_allowed(state => {
    state.households.put("h1", household_with(false))
    state.notices.put("n1", notice_saying("Come", household_with(false)))
  })
}

test "a withdrawal that an older build saved blocks no receipt, and the next HOUSEHOLD lists it" {
  now = at("2027-03-10 13:00")
  var before = new_state()
  before.households.put("h1", household_with(false))
  before.notices.put("n1", delivered_notice())

  var after = copy before, tx = saved_state.fake_tx("", now)
  expect after.notices.update("n1", notice => notice.record(0, 0, :unreachable, now))
  saved_state.run_rules(before, after, edit tx)
  expect tx.broken_rule is none

  save_household(edit after, "h1", household_with(false).numbers, now)
  expect after.notices_to_call(now) == ["n1"]
}

test "a notice can't be removed or reworded" {
  expect not is_allowed(state => state.notices.remove("n1"))
  expect not is_allowed(
    state => state.notices.put("n1", notice_saying("Stay", household_with(true)))
  )
}

test "a delivered notice can't be replaced by one that isn't" {
  expect is_allowed(state => state.notices.put("n1", delivered_notice()))
  expect not is_allowed(
    state => state.notices.put("delivered", notice_saying("Come", household_with(true)))
  )
}
