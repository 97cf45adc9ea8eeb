// These tests break each rule in `State.rules` on purpose, which the commands never do.
import ./households { Number }

fn household_with(approved: Bool) -> Household {
  number = Number { phone: "+962700000001", gateway: "north", approved }
  Household { languages: :both, details: Map(), numbers: [number] }
}

fn notice_saying(text: Str, household: Household) -> Notice {
  order = notices.Order {
    household: "h1",
    template: "visit",
    appointment: Moment.epoch(),
    details: Map(),
  }

  Notice(order, text, household.contacts(), Moment.epoch())
}

fn is_allowed(make_edit: fn(edit State)) -> Bool {
  var before = State {}
  before.households.put("h1", household_with(true))
  before.notices.put("n1", notice_saying("Come", household_with(true)))

  var after = copy before, tx = saved_state.fake_tx("", Moment.epoch())
  make_edit(edit after)
  saved_state.run_rules(before, after, edit tx)
  tx.broken_rule is none
}

test "a notice's numbers can't differ from its household's" {
  expect is_allowed(state => state.notices.put("n2", notice_saying("Come", household_with(true))))
  expect not is_allowed(
    state => state.notices.put("n2", notice_saying("Come", household_with(false)))
  )
  expect not is_allowed(state => state.households.put("h1", household_with(false)))
}

test "a notice can't be removed or reworded" {
  expect not is_allowed(state => state.notices.remove("n1"))
  expect not is_allowed(
    state => state.notices.put("n1", notice_saying("Stay", household_with(true)))
  )
}
