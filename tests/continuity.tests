// What a report says of a connector that has no marks, for a table of paths.

import pinouts { Miswire, Reading, Report, UnknownPin, derive, pin_map }
import ./helpers { One, Row, no_faults, report_lines, subset }

type DataPin = Int where 2 <= it <= 3
data Link { power: Int where it == 1, data: [DataPin; 2], ground: Int where it == 4 }

Link is pinouts.Connector { pin_count = 4 }

// Checks a table that's given as the signals that each pin reaches, starting from pin 1.
fn check_link(reached: [[Str]]) -> Report {
  var table = List<Reading>()
  for at, signals in reached {
    for signal in signals { table.push(Reading { pin: at + 1, signal }) }
  }

  pin_map<Link>().check(table)
}

test "a matching table gives an empty report" {
  expect check_link([["power"], ["data[0]"], ["data[1]"], ["ground"]]).is_empty()
}

test "a pin with no row, or a row with no signal, is open" {
  table = [
    Reading { pin: 4, signal: "ground" },
    Reading { pin: 3, signal: none },
    Reading { pin: 2, signal: "data[0]" },
  ]
  expect pin_map<Link>().check(table) == Report { ..no_faults, open: [1, 3] }
  expect check_link([]) == Report { ..no_faults, open: [1, 2, 3, 4] }
}

test "a short between neighbors is reported once, and not as a miswire" {
  expect check_link([["power"], ["data[0]", "data[1]"], ["data[1]", "data[0]"], ["ground"]])
    == Report { ..no_faults, shorts: [[2, 3]] }
}

test "a short is reported between distant pins, even if only one side recorded it" {
  expect check_link([["power"], ["data[0]"], ["data[1]"], ["ground", "power"]])
    == Report { ..no_faults, shorts: [[1, 4]] }
}

test "swapped wires are both miswired" {
  expect check_link([["power"], ["data[1]"], ["data[0]"], ["ground"]]) == Report {
    ..no_faults,
    miswired: [
      Miswire { pin: 2, expected: "data[0]", found: ["data[1]"] },
      Miswire { pin: 3, expected: "data[1]", found: ["data[0]"] },
    ],
  }
}

test "a second wire on a pin is a miswire, even if the map doesn't know its signal" {
  expect check_link([["shield", "power"], ["data[0]"], ["data[1]", "ground"], []]) == Report {
    open: [4],
    shorts: [],
    miswired: [
      Miswire { pin: 1, expected: "power", found: ["power", "shield"] },
      Miswire { pin: 3, expected: "data[1]", found: ["data[1]", "ground"] },
    ],
  }
}

test "a pin can be both shorted and miswired" {
  expect check_link([["power"], ["power"], ["data[1]"], ["ground"]]) == Report {
    open: [],
    shorts: [[1, 2]],
    miswired: [Miswire { pin: 2, expected: "data[0]", found: ["power"] }],
  }
}

test "a signal that's spelled any other way is a wrong one" {
  spelling = each("Power", "power ", " power", "power\r", "pow", "NC", "\u{a0}", "\u{200b}")
  expect check_link([[spelling], ["data[0]"], ["data[1]"], ["ground"]])
    == Report { ..no_faults, miswired: [Miswire { pin: 1, expected: "power", found: [spelling] }] }
}

data Pair { p: Int where it == 1, n: Int where it == 2 }

Pair is pinouts.Connector { pin_count = 2 }

const pair = pin_map<Pair>()

test "a pin that was open in one run is open, in any order of rows" {
  var rows: List<Row> = [(1, "p"), (2, "n")]
  rows.insert(each(0..=2), (1, if each(false, true) { "" } else { none }))
  expect report_lines(pair, rows) == ["pin 1 is open"]
  expect report_lines(pair, rows.reversed()) == ["pin 1 is open"]
}

test "an open pin's other rows still count toward shorts and miswires" {
  expect report_lines(pair, [(1, "n"), (1, none), (2, "n")])
    == ["pin 1 is open", "pins 1 and 2 are shorted", `pin 1 should carry p, but is wired to "n"`]
}

test "empty cells are open pins, and not a short" {
  blank = each("", "  ", "\t", "\r\n", " \t\n")
  expect report_lines(pair, [(1, ""), (2, blank)]) == ["pin 1 is open", "pin 2 is open"]
}

test "any other name is compared exactly" {
  expect report_lines(pair, [(1, "p "), (2, "NC")])
    == [`pin 1 should carry p, but is wired to "p "`, `pin 2 should carry n, but is wired to "NC"`]
}

test "a tester's word for an open pin is a name, so two pins that have it are shorted" {
  expect report_lines(pair, [(1, "OPEN"), (2, "OPEN")]) == [
    "pins 1 and 2 are shorted",
    `pin 1 should carry p, but is wired to "OPEN"`,
    `pin 2 should carry n, but is wired to "OPEN"`,
  ]
}

test "an empty cell is still rejected on a pin that the connector lacks" {
  expect report_lines(pair, [(3, "")]) fails UnknownPin { pin: 3 }
}

test "a table with a pin that the connector lacks is rejected" {
  pin = each(Int.min_value(), 0, 5, Int.max_value())
  expect pin_map<Link>().check([Reading { pin, signal: none }]) fails UnknownPin { pin }
}

test "the pin that's named is the first that the connector lacks, among any other rows" {
  table = [
    Reading { pin: 1, signal: "power" },
    Reading { pin: 9, signal: "ground" },
    Reading { pin: 0, signal: "power" },
    Reading { pin: 12, signal: none },
    Reading { pin: 4, signal: "ground" },
  ]
  expect pin_map<Link>().check(table) fails UnknownPin { pin: 9 }
}

data Jack { tip: Int where it == 1, ring: Int where it == 2, sleeve: Int where it == 3 }

Jack is pinouts.Connector { pin_count = 3 }

// The report for a Jack, worked out by searching the table for each question.
fn plain_report(table: [Reading]) -> Report {
  pins = [1, 2, 3]
  sorted_names = ["ring", "shield", "sleeve", "tip"]
  var report = no_faults
  for name in sorted_names {
    joined = pins.filter(pin => table.has(Reading { pin, signal: name }))
    if joined.size > 1 { report.shorts.push_unique(joined) }
  }

  report.shorts.sort()
  for (pin, expected) in [(1, "tip"), (2, "ring"), (3, "sleeve")] {
    found: List<Text> =
      sorted_names.filter(name => table.has(Reading { pin, signal: name })).map(name => Text(name))
    only_here = found.filter(name => table.all(row => row.signal != name or row.pin == pin))
    if found.is_empty() or table.has(Reading { pin, signal: none }) { report.open.push(pin) }
    if found.is_empty() { continue }
    if not found.has(expected) or only_here.any(name => name != expected) {
      report.miswired.push(Miswire { pin, expected, found })
    }
  }

  report
}

test "every table of three pins and four signals gets the plain report, in any order" {
  map = pin_map<Jack>()
  names = ["tip", "ring", "sleeve", "shield"]
  rows = List.filled_by(12, at => Reading { pin: at / 4 + 1, signal: names[at % 4] })
  var empty_reports = 0
  for chosen in 0..1 << 12 {
    table = subset(rows, chosen)
    report = map.check(table)
    expect report == plain_report(table)
    expect map.check(table.reversed() + table) == report
    if report.is_empty() { empty_reports += 1 }
  }

  expect empty_reports == 1
}

type JackPin = Int where 1 <= it <= 3
type Cell = tip | ring | sleeve | shield | no_signal | empty | spaces

fn Cell.signal(self) -> Text? {
  match self {
    :no_signal => none
    :empty => ""
    :spaces => " \t\r\n"
    else => Text(@name)
  }
}

test "a table that has open rows gets the plain report" (rows: List<(JackPin, Cell)>) {
  table = rows.map(((pin, cell)) => Reading { pin, signal: cell.signal() })
  with_no_blanks = rows.map(((pin, cell)) => Reading {
    pin,
    signal: if cell is :empty | :spaces { none } else { cell.signal() },
  })

  expect pin_map<Jack>().check(table) == plain_report(with_no_blanks)
}

data Backplane { lane: [One; 10_000] }

test "each fault on a large connector is found, and no other" {
  var table = List.filled_by(10_000, at => Reading { pin: at + 1, signal: "lane[{at}]" })
  table[9_999].signal = none
  table[9].signal = "lane[99]"
  table[99].signal = "lane[9]"
  for pin in [9_000, 2, 300] { table.push(Reading { pin, signal: "lane[4999]" }) }
  table.push(Reading { pin: 12, signal: "lane[10]" })

  expect derive<Backplane>(10_000).check(table.reversed()) == Report {
    open: [10_000],
    shorts: [[2, 300, 5_000, 9_000], [11, 12]],
    miswired: [
      Miswire { pin: 10, expected: "lane[9]", found: ["lane[99]"] },
      Miswire { pin: 100, expected: "lane[99]", found: ["lane[9]"] },
    ],
  }
}
