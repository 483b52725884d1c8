// What a report says of pins that should reach nothing.

import pinouts { Connector, Miswire, Reading, Signals, pin_map }
import ./helpers { Row, report_lines }

type SparePin = Int where 2 <= it <= 3
data Probe { sda: Int where it == 1, nc: [SparePin; 2] }

Probe is Signals { nc as :spare }
Probe is Connector { pin_count = 3 }

const probe = pin_map<Probe>()
const good: List<Row> = [(1, "sda")]

test "a spare pin with no row, or only rows with no signal, is right" {
  expect report_lines(probe, good) == ["no faults"]
  expect report_lines(probe, good + [(2, none), (3, ""), (3, " ")]) == ["no faults"]
}

test "a spare pin that reaches any signal is miswired, even if it's its own" {
  signal = each("nc[0]", "nc[1]", "chassis")
  expect report_lines(probe, good + [(2, signal)])
    == ["pin 2 is spare, but is wired to \"{signal}\""]
  expect probe.check([Reading { pin: 2, signal }]).miswired
    == [Miswire { pin: 2, expected: "nc[0]", found: [signal], is_spare: true }]
}

test "a spare pin isn't open, even if it's wired in only some runs" {
  expect report_lines(probe, good + [(2, none), (2, "chassis")])
    == [`pin 2 is spare, but is wired to "chassis"`]
}

test "a spare pin's rows count toward shorts" {
  expect report_lines(probe, good + [(3, "sda")])
    == ["pins 1 and 3 are shorted", `pin 3 is spare, but is wired to "sda"`]
  expect report_lines(probe, good + [(2, "nc[0]"), (3, "nc[0]")]) == [
    "pins 2 and 3 are shorted",
    `pin 2 is spare, but is wired to "nc[0]"`,
    `pin 3 is spare, but is wired to "nc[0]"`,
  ]
}
