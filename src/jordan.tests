test "Jordan is three hours ahead of UTC, in winter and in summer" {
  expect parse("2027-01-10 09:30") == time.parse("2027-01-10T06:30:00Z")
  expect parse("2027-07-10 01:00") == time.parse("2027-07-09T22:00:00Z")
  expect parse("2027-07-10 01:00").map(show) == "2027-07-10 01:00"
}

test "only a real date and time is read" {
  expect parse(
    each(
      "",
      "2027-01-10",
      "2027-02-30 09:30",
      "2027-01-10 24:00",
      "2027-01-10 9:3",
      "2027-01-10 09:30Z",
    )
  ) is none
}
