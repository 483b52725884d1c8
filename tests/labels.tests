// What a report says of a table that gives labels in place of paths.

import pinouts { Miswire, Reading, SharedLabel, Signals, derive }
import ./helpers { Five, Four, One, Power, Row, Six, Three, Two, readings, report_lines }

data Sensor { power: One, ground: Two, data: [Three; 2] }

// Returns the report's lines for a Sensor whose first two pins are right, and have labels.
fn sensor_with(rows: [Row]) -> List<Text> {
  good: List<Row> = [(1, "POWER"), (2, "GROUND")]
  report_lines(derive<Sensor>(4), good + rows)
}

test "a good table can have labels, or mix them with paths" {
  expect sensor_with([(3, "DATA0"), (4, "DATA1")]) == ["no faults"]

  mixed: List<Row> = [(1, "power"), (2, "GROUND"), (3, "DATA0"), (3, "data[0]"), (4, "data[1]")]
  expect report_lines(derive<Sensor>(4), mixed) == ["no faults"]
}

test "swapped labels are reported by their paths" {
  expect sensor_with([(3, "DATA1"), (4, "DATA0")]) == [
    `pin 3 should carry data[0], but is wired to "data[1]"`,
    `pin 4 should carry data[1], but is wired to "data[0]"`,
  ]
  expect derive<Sensor>(4).check(readings([(3, "DATA1"), (3, "data[1]")])).miswired
    == [Miswire { pin: 3, expected: "data[0]", found: ["data[1]"] }]
}

test "a label on one pin and its path on another are a short" {
  expect sensor_with([(3, "DATA0"), (4, "DATA1"), (4, "data[0]")]) == ["pins 3 and 4 are shorted"]
}

test "a label is compared exactly" {
  rows: List<Row> = [(1, "Power"), (2, "GROUND"), (3, "DATA[0]"), (4, "DATA1"), (4, "DATA2")]
  expect report_lines(derive<Sensor>(4), rows) == [
    `pin 1 should carry power, but is wired to "Power"`,
    `pin 3 should carry data[0], but is wired to "DATA[0]"`,
    `pin 4 should carry data[1], but is wired to "DATA2" and "data[1]"`,
  ]

  name = each("Data0", "DATA00", "data0", "DATA_0", "DATA0 ", "DATA")
  expect sensor_with([(3, name), (4, "DATA1")])
    == ["pin 3 should carry data[0], but is wired to \"{name}\""]
}

test "a pin with a label is still open if it was ever found open" {
  expect sensor_with([(3, "DATA0"), (3, ""), (4, "DATA1"), (4, none)])
    == ["pin 3 is open", "pin 4 is open"]
}

test "labels mix with nets' names, and a spare signal has one" {
  good: List<Row> = [(1, "GND"), (2, "GND"), (3, "SDA"), (4, "GND")]
  expect report_lines(derive<Power>(5), good) == ["no faults"]
  expect report_lines(derive<Power>(5), good + [(5, "NC")])
    == [`pin 5 is spare, but is wired to "nc"`]
}

test "a net's signals have labels, and a broken net lists their paths" {
  var rows: List<Row> = [(3, "SDA"), (4, "AUX_SHIELD")]
  for pin in [1, 2] { rows += [(pin, "GROUND0"), (pin, "GROUND1")] }
  expect report_lines(derive<Power>(5), rows) == [
    "net GND is broken: pins 1 and 2 don't reach aux.shield",
    "net GND is broken: pin 4 doesn't reach ground[0] and ground[1]",
  ]
}

data Return { a: One, b: Two }

Return is Signals { a as :net("rtn.0"), b as :net("rtn.0") }

test "a net's name has no label" {
  expect report_lines(derive<Return>(2), [(1, "rtn.0"), (2, "RTN_0")])
    == [`pin 2 should carry rtn.0, but is wired to "RTN_0"`]
}

data Lanes { az_2: [Two; 1] }
data Nested { serial: (One, Lanes), vBus: Three }

test "a label is formed from the whole path" {
  expect report_lines(derive<Nested>(3), [(1, "SERIAL_0"), (2, "SERIAL_1_AZ_20"), (3, "VBUS")])
    == ["no faults"]
  expect report_lines(derive<[One; 2]>(2), [(1, "0"), (2, "1")]) == ["no faults"]
  expect report_lines(derive<(One, [Two; 1])>(2), [(1, "0"), (2, "10")]) == ["no faults"]
}

data Shared { data: [One; 2], data0: Three }

const data0_is_shared = `the label "DATA0" is shared by data[0] and data0, so their rows need paths`

test "a shared label makes no short, and the report says whose it is" {
  expect report_lines(derive<Shared>(3), [(1, "DATA0"), (2, "DATA1"), (3, "DATA0")]) == [
    `pin 1 should carry data[0], but is wired to "DATA0"`,
    `pin 3 should carry data0, but is wired to "DATA0"`,
    data0_is_shared,
  ]
  expect report_lines(derive<Shared>(3), [(1, "data[0]"), (2, "DATA1"), (3, "data0")])
    == ["no faults"]
}

test "a pin with a shared label is miswired even if it has its own path, beside any real short" {
  rows: List<Row> = [
    (1, "DATA0"),
    (1, "data[0]"),
    (2, "DATA1"),
    (2, "data0"),
    (3, "DATA0"),
    (3, "data0"),
  ]
  expect report_lines(derive<Shared>(3), rows) == [
    "pins 2 and 3 are shorted",
    `pin 1 should carry data[0], but is wired to "DATA0" and "data[0]"`,
    `pin 3 should carry data0, but is wired to "DATA0" and "data0"`,
    data0_is_shared,
  ]
}

test "any other unknown name on two pins is a short" {
  expect report_lines(derive<Shared>(3), [(1, "VBAT"), (2, "DATA1"), (3, "VBAT")]) == [
    "pins 1 and 3 are shorted",
    `pin 1 should carry data[0], but is wired to "VBAT"`,
    `pin 3 should carry data0, but is wired to "VBAT"`,
  ]
}

data SharedWithSpare { data: [One; 2], data0: Three }

SharedWithSpare is Signals { data0 as :spare }

test "a label is shared even if its other signal is spare" {
  expect report_lines(derive<SharedWithSpare>(3), [(1, "data[0]"), (2, "DATA1")]) == ["no faults"]
  expect report_lines(derive<SharedWithSpare>(3), [(1, "DATA0"), (2, "DATA1")])
    == [`pin 1 should carry data[0], but is wired to "DATA0"`, data0_is_shared]
}

data Split { b: [Three; 1] }

// Every signal but sda has the label A_B0.
data Alike { a_b0: One, a_b: [Two; 1], a: Split, sda: Four }

test "a label that signals share counts as none of them, so a swap can't pass" {
  shared = `the label "A_B0" is shared by a_b0, a_b[0] and a.b[0], so their rows need paths`
  expect report_lines(derive<Alike>(4), [(1, "A_B0"), (2, "A_B0"), (3, "A_B0"), (4, "SDA")]) == [
    `pin 1 should carry a_b0, but is wired to "A_B0"`,
    `pin 2 should carry a_b[0], but is wired to "A_B0"`,
    `pin 3 should carry a.b[0], but is wired to "A_B0"`,
    shared,
  ]

  paths = ["a_b0", "a_b[0]", "a.b[0]"]
  var rows: List<Row> = [(1, paths[0]), (2, paths[1]), (3, paths[2]), (4, "SDA")]
  expect report_lines(derive<Alike>(4), rows) == ["no faults"]

  at = each(0..3)
  rows[at].1 = "A_B0"
  expect report_lines(derive<Alike>(4), rows)
    == ["pin {at + 1} should carry {paths[at]}, but is wired to \"A_B0\"", shared]
}

data Joined { g: [One; 1], g0: Two }

Joined is Signals { g as :net("GND"), g0 as :net("GND") }

test "a label that a net's signals share can't hide a missing join" {
  expect report_lines(derive<Joined>(2), [(1, "G0"), (2, "G0")]) == [
    `pin 1 should carry GND, but is wired to "G0"`,
    `pin 2 should carry GND, but is wired to "G0"`,
    `the label "G0" is shared by g[0] and g0, so their rows need paths`,
  ]
}

// Neither the fields nor the labels are in pin order.
data Crossed { a: [Four; 1], a0: Three, z0: Two, z: [One; 1], m: [Five; 1], m0: Six }

Crossed is Signals { a as :net("GND"), a0 as :net("GND"), z0 as :spare }

test "the table's shared labels come last, once each and sorted, with their signals in pin order" {
  rows: List<Row> = [
    (1, "Z0"),
    (2, "Z0"),
    (3, "GND"),
    (4, "a[0]"),
    (5, "m[0]"),
    (6, "m0"),
    (6, "A0"),
  ]
  expect report_lines(derive<Crossed>(6), rows) == [
    `pin 1 should carry z[0], but is wired to "Z0"`,
    `pin 2 is spare, but is wired to "Z0"`,
    `pin 6 should carry m0, but is wired to "A0" and "m0"`,
    "net GND is broken: pin 4 doesn't reach a0",
    `the label "A0" is shared by a0 and a[0], so their rows need paths`,
    `the label "Z0" is shared by z[0] and z0, so their rows need paths`,
  ]
  expect derive<Crossed>(6).check(readings(rows)).shared_labels == [
    SharedLabel { label: "A0", signals: ["a0", "a[0]"] },
    SharedLabel { label: "Z0", signals: ["z[0]", "z0"] },
  ]
}

data Renamed { gnd: One, shield: Two }

Renamed is Signals { gnd as :net("GROUND"), shield as :net("GROUND") }

test "a missing join shows in a table of labels" {
  expect report_lines(derive<Renamed>(2), [(1, "GND"), (2, "GND"), (2, "SHIELD")])
    == ["net GROUND is broken: pin 1 doesn't reach shield"]
}

// The paths are 1[0] and 10.
type Wide = ((), [One; 1], (), (), (), (), (), (), (), (), Two)

test "a path means its own signal, even if it's also another's label" {
  expect report_lines(derive<Wide>(2), [(1, "1[0]"), (2, "10")]) == ["no faults"]
  expect report_lines(derive<Wide>(2), [(1, "10")])
    == ["pin 2 is open", `pin 1 should carry 1[0], but is wired to "10"`]
  expect report_lines(derive<Wide>(2), [(1, "1[0]"), (1, "10"), (2, "10")])
    == ["pins 1 and 2 are shorted"]
}

// Some labels of these buses are shared, such as D10 by d[10] and d1[0], and the rest aren't.
type AfterD = Int where it == 1_001
data Buses { d: [One; 1_000], d1: [AfterD; 20] }

test "on a large connector, just the shared labels are wrong, and no swap passes" {
  map = derive<Buses>(1_020)
  labels = List.filled_by(1_000, at => "D{at}") + List.filled_by(20, at => "D1{at}")
  pins = List.filled_by(1_020, at => at + 1)
  shared = pins.filter(pin => labels.count(label => label == labels[pin - 1]) > 1)
  expect shared.size == 40

  var table = pins.map(pin => Reading { pin, signal: labels[pin - 1] })
  report = map.check(table)
  expect report.miswired.map(each => each.pin) == shared
  expect report.shorts == [] and report.shared_labels.size == 20

  for pin in shared { table[pin - 1].signal = map.signal(pin) }
  expect map.check(table).is_empty()

  table[10].signal = labels[1_000]
  table[1_000].signal = labels[10]
  expect map.check(table).miswired.map(each => each.pin) == [11, 1_001]
}
