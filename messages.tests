test "a map prints a line for each pin" {
  expect "{PinMap { signals: ["power", "data[0]"] }}" == "1: power\n2: data[0]"
}

test "a refusal's messages name every field and pin" {
  refusal = Refusal {
    bad_fields: [
      BadField { path: "wake", problem: :no_single_pin },
      BadField { path: "lanes", problem: :no_run_of_pins(4) },
      BadField { path: "ports", problem: :compound_items },
    ],
    shared: [
      ClaimedPin { pin: 2, signals: ["a", "b"] },
      ClaimedPin { pin: 4, signals: ["c", "d", "e[1]"] },
    ],
    out_of_range: [ClaimedPin { pin: 7, signals: ["f"] }],
    unassigned: [1, 5, 6],
  }

  expect refusal.messages() == [
    "wake needs a range rule that allows one pin number, such as `where it == 1`",
    "the items of lanes need a range rule that gives its first pin, or exactly its 4 pins",
    "the items of ports have to be integers, since each takes one pin",
    "pin 2 is claimed by a and b",
    "pin 4 is claimed by c, d and e[1]",
    "the connector has no pin 7 for f",
    "no signal is assigned to pins 1, 5 and 6",
  ]
}

test "a refusal prints on one line" {
  refusal = Refusal {
    bad_fields: [],
    shared: [ClaimedPin { pin: 1, signals: ["a", "b"] }],
    out_of_range: [],
    unassigned: [2],
  }

  expect "{refusal}" == "pin 1 is claimed by a and b; no signal is assigned to pin 2"
}

test "a report prints a line for each fault" {
  report = Report {
    open: [1, 9],
    shorts: [[2, 3]],
    miswired: [Miswire { pin: 4, expected: "ground", found: ["ground\r", "shield"] }],
  }

  expect "{report}".lines() == [
    "pin 1 is open",
    "pin 9 is open",
    "pins 2 and 3 are shorted",
    `pin 4 should carry ground, but is wired to "ground\r" and "shield"`,
  ]

  expect "{Report { open: [], shorts: [], miswired: [] }}" == "no faults"
  expect "{UnknownPin { pin: 12 }}" == "the table has pin 12, which the connector doesn't"
}
