test "a household's contacts are its approved numbers, in order, each with its own gateway" {
  numbers: Numbers = [
    Number { phone: "+962700000003", gateway: "south", approved: true },
    Number { phone: "+962700000002", gateway: "south", approved: false },
    Number { phone: "+962700000001", gateway: "north", approved: true },
  ]

  expect Household { languages: :both, details: Map(), numbers }.contacts() == [
    Contact { phone: "+962700000003", gateway: "south" },
    Contact { phone: "+962700000001", gateway: "north" },
  ]
}
