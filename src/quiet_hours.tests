import ./helpers { at }

test "the usual quiet hours run from 21:00 to 08:00 in Jordan" {
  expect not usual.include(at("2027-01-10 21:00") - 1ms)
  expect usual.include(at("2027-01-10 21:00"))
  expect usual.include(at("2027-01-11 00:00"))
  expect usual.include(at("2027-01-11 08:00") - 1ms)
  expect not usual.include(at("2027-01-11 08:00"))
}

test "quiet hours needn't cross midnight" {
  midday = QuietHours.read("12:00-13:30") else panic("these hours are valid")
  (clock, is_quiet) = each(("11:59", false), ("12:00", true), ("13:29", true), ("13:30", false))
  expect midday.include(at("2027-01-10 {clock}")) == is_quiet
}

test "the next quiet hours begin today or tomorrow" {
  expect usual.next_start(at("2027-01-10 20:59")) == at("2027-01-10 21:00")
  small_hours = QuietHours.read("00:00-06:00") else panic("these hours are valid")
  expect small_hours.next_start(at("2027-12-31 23:59")) == at("2028-01-01 00:00")
}

test "quiet hours are two different times" {
  expect usual.text() == "21:00-08:00"
  expect QuietHours.read(each("", "21:00", "21-08", "21:00-24:00", "08:00-08:00")) is none
}
