import ./tests/helpers { One, Power, Two, no_faults, no_mistakes, outcome, report_lines }

test "a map prints a line for each pin" {
  expect "{PinMap { signals: ["power", "data[0]"] }}" == "1: power\n2: data[0]"
}

test "a refusal's messages name every field and pin" {
  refusal = Refusal {
    bad_fields: [
      BadField { path: "wake", problem: :no_single_pin },
      BadField { path: "lanes", problem: :no_run_of_pins(4) },
      BadField { path: "ports", problem: :compound_items },
    ],
    shared: [
      ClaimedPin { pin: 2, signals: ["a", "b"] },
      ClaimedPin { pin: 4, signals: ["c", "d", "e[1]"] },
    ],
    out_of_range: [ClaimedPin { pin: 7, signals: ["f"] }],
    unassigned: [1, 5, 6],
  }

  expect refusal.messages() == [
    "wake needs a range rule that allows one pin number, such as `where it == 1`",
    "the items of lanes need a range rule that gives its first pin, or exactly its 4 pins",
    "the items of ports have to be integers, since each takes one pin",
    "pin 2 is claimed by a and b",
    "pin 4 is claimed by c, d and e[1]",
    "the connector has no pin 7 for f",
    "no signal is assigned to pins 1, 5 and 6",
  ]
}

test "a refusal prints on one line" {
  refusal = Refusal {
    ..no_mistakes,
    shared: [ClaimedPin { pin: 1, signals: ["a", "b"] }],
    unassigned: [2],
  }

  expect "{refusal}" == "pin 1 is claimed by a and b; no signal is assigned to pin 2"
}

data Gap { a: [One; 2], b: Two, z: Int where it == 9, bare: Int } where b < z

Gap is Signals { b as :net("A0") }

test "a refusal gives rules, then fields, then nets, and then pins" {
  expect outcome<Gap>(4).split_text("; ").list() == [
    "Gap has the rule `b < z`, which isn't a range",
    "bare needs a range rule that allows one pin number, such as `where it == 1`",
    `net "A0" has just one signal, b`,
    `net "A0" has the same name as a signal's label`,
    "pin 2 is claimed by a[1] and b",
    "the connector has no pin 9 for z",
    "no signal is assigned to pins 3 and 4",
  ]
}

test "a report prints a line for each fault" {
  report = Report {
    open: [1, 9],
    shorts: [[2, 3]],
    miswired: [Miswire { pin: 4, expected: "ground", found: ["ground\r", "shield"] }],
  }

  expect "{report}".lines() == [
    "pin 1 is open",
    "pin 9 is open",
    "pins 2 and 3 are shorted",
    `pin 4 should carry ground, but is wired to "ground\r" and "shield"`,
  ]

  expect "{no_faults}" == "no faults"
  expect "{UnknownPin { pin: 12 }}" == "the table has pin 12, which the connector doesn't"
}

// Returns the numbers that the text has, in order.
fn numbers_in(text: Str) -> List<Int> {
  text.split_in(not_digits).filter_map(word => word.to_int())
}

const not_digits = ascii_set_where(c => c is not '0'..='9')

// Each signal's path has a number, so a text's numbers show what it names.
fn paths_for(numbers: [u16]) -> List<Text> { numbers.map(number => "s{number}") }

fn claimed_pins(claims: [(u16, List<u16>)]) -> List<ClaimedPin> {
  claims.map(((pin, signals)) => ClaimedPin { pin, signals: paths_for(signals) })
}

fn as_ints(numbers: [u16]) -> List<Int> { numbers.map(number => Int(number)) }

test "a refusal's text leaves out no rule, field or pin" (
  rules: List<(u16, u16)>,
  bad: List<u16>,
  conflicts: List<(u16, List<u16>)>,
  lone_nets: List<(u16, u16)>,
  shared: List<(u16, List<u16>)>,
  out_of_range: List<(u16, List<u16>)>,
  unassigned: List<u16>,
) {
  refusal = Refusal {
    bad_rules: rules.map(((path, number)) => BadRule {
      path: "s{path}",
      source: "it != {number}",
      problem: :not_a_range,
    }),
    bad_fields: paths_for(bad).map(path => BadField { path, problem: :compound_items }),
    conflicts: conflicts.map(((signal, nets)) => {
      MarkConflict { signal: "s{signal}", marks: nets.map(net => Mark.net("n{net}")) }
    }),
    bad_nets: lone_nets.map(((net, signal)) => {
      BadNet { name: "n{net}", problem: :one_signal("s{signal}") }
    }),
    shared: claimed_pins(shared),
    out_of_range: claimed_pins(out_of_range),
    unassigned: as_ints(unassigned),
  }

  var named = rules.flat_map(((path, number)) => as_ints([path, number])) + as_ints(bad)
  for (signal, nets) in conflicts { named += as_ints([signal]) + as_ints(nets) }
  for (net, signal) in lone_nets { named += as_ints([net, signal]) }
  for (pin, signals) in shared + out_of_range {
    named.push(pin)
    named += as_ints(signals)
  }

  expect numbers_in("{refusal}") == named + as_ints(unassigned)
}

test "a report's text leaves out no pin or signal" (
  open: List<u16>,
  shorts: List<List<u16>>,
  miswired: List<(u16, u16, List<u16>)>,
  broken_nets: List<(u16, List<u16>, List<u16>)>,
  shared_labels: List<(u16, List<u16>)>,
) {
  report = Report {
    open: as_ints(open),
    shorts: shorts.map(pins => as_ints(pins)),
    miswired: miswired.map(((pin, expected, found)) => {
      Miswire { pin, expected: "s{expected}", found: paths_for(found) }
    }),
    broken_nets: broken_nets.map(((net, pins, missing)) => {
      BrokenNet { net: "n{net}", pins: as_ints(pins), missing: paths_for(missing) }
    }),
    shared_labels: shared_labels.map(((label, signals)) => {
      SharedLabel { label: "L{label}", signals: paths_for(signals) }
    }),
  }

  var named = as_ints(open)
  for pins in shorts { named += as_ints(pins) }
  for (pin, expected, found) in miswired { named += as_ints([pin, expected]) + as_ints(found) }
  for (net, pins, missing) in broken_nets {
    named += as_ints([net]) + as_ints(pins) + as_ints(missing)
  }

  for (label, signals) in shared_labels { named += as_ints([label]) + as_ints(signals) }

  expect numbers_in("{report}") == named
}

test "a long list of unassigned pins isn't cut short" {
  unassigned = List.filled_by(1_000, at => at + 1)
  refusal = Refusal { ..no_mistakes, unassigned }
  expect numbers_in("{refusal}") == unassigned
}

fn with_pin_3(name: Str) -> List<Text> {
  report_lines(pin_map<Power>(), [(1, "GND"), (2, "GND"), (3, name), (4, "GND")])
}

test "a character that can't be seen, or isn't ASCII, is escaped in a report" {
  start = "pin 3 should carry sda, but is wired to "
  expect with_pin_3("sda\u{a0}") == [start + `"sda\u00a0"`]
  expect with_pin_3("sda\u{200b}") == [start + `"sda\u200b"`]
  expect with_pin_3("\u{feff}sda") == [start + `"\ufeffsda"`]
  expect with_pin_3("µC") == [start + `"\u00b5C"`]
  expect with_pin_3("\u{1f50c}") == [start + `"\ud83d\udd0c"`]
}

// Returns how the name is quoted by each message that quotes one.
fn quotings_of(name: Str) -> List<Text> {
  report = Report {
    ..no_faults,
    miswired: [Miswire { pin: 1, expected: "a", found: [name] }],
    shared_labels: [SharedLabel { label: name, signals: ["a", "b"] }],
  }

  refusal = Refusal {
    ..no_mistakes,
    conflicts: [MarkConflict { signal: "a", marks: [:spare, :net(name)] }],
    bad_nets: [BadNet { name, problem: :name_is_like_another }],
  }

  ("{report}".lines().map(line => Text(line)) + refusal.messages()).map(line => {
    first = line.find('"') else panic("nothing is quoted")
    last = line.find_last('"') else panic("nothing is quoted")
    Text(line[first..last + 1])
  })
}

// If the name can be read back from characters that are all visible, no other name looks the same.
fn is_legible(name: Str) -> Bool {
  quotings_of(name)
    .all(shown => shown.bytes.all(byte => byte is ' '..='~') and json.unquote(shown) == name)
}

test "two different names never look the same when quoted" (name: Text) { expect is_legible(name) }

test "JSON's own escapes stay, and the rest begin just after `~`" {
  expect quoted(" ~\"\\\n\r\t\u{8}\u{c}\u{1f}\u{7f}\u{ffff}\u{10000}")
    == `" ~\"\\\n\r\t\b\f\u001f\u007f\uffff\ud800\udc00"`
}

test "every character is legible when quoted" {
  for block in 0..0x1100 {
    var name = ""
    for code in block * 0x100..(block + 1) * 0x100 {
      if Char.of(u32(code)) is some(char) { name.push_char(char) }
    }

    expect is_legible(name)
  }
}
