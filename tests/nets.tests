// What a report says of pins that are joined on purpose.

import pinouts { BrokenNet, Reading, Report, Signals, derive, pin_map }
import ./helpers { GroundPin, One, Power, Row, Three, readings, report_lines }

const power = pin_map<Power>()
const good: List<Row> = [(1, "GND"), (2, "GND"), (3, "sda"), (4, "GND")]

fn good_with(rows: [Row]) -> List<Text> { report_lines(power, good + rows) }

test "a good table can have the net's name, or each of its signals" {
  expect good_with([]) == ["no faults"]
  expect good_with([(5, none)]) == ["no faults"]
  expect good_with([(5, "")]) == ["no faults"]

  var rows: List<Row> = [(3, "sda")]
  for pin in [1, 2, 4] {
    for signal in ["ground[0]", "ground[1]", "aux.shield"] { rows.push((pin, signal)) }
  }

  expect report_lines(power, rows) == ["no faults"]
  expect good_with(rows) == ["no faults"]
}

test "a spare pin can be wired beside a net" {
  expect good_with([(5, "sda")])
    == ["pins 3 and 5 are shorted", `pin 5 is spare, but is wired to "sda"`]
  expect good_with([(5, "nc")]) == [`pin 5 is spare, but is wired to "nc"`]
}

test "a net's pin that was ever found open is open" {
  expect good_with([(2, none)]) == ["pin 2 is open"]
  expect report_lines(power, [(1, "GND"), (2, "GND"), (3, "sda")]) == ["pin 4 is open"]
}

test "a short to a net lists the net's pins too" {
  expect good_with([(3, "GND"), (1, "sda"), (2, "sda"), (4, "sda")])
    == ["pins 1, 2, 3 and 4 are shorted"]
  expect good_with([(3, "ground[1]")]) == ["pins 1, 2, 3 and 4 are shorted"]
}

test "a stray signal on only a net's pins is a miswire, and not a short" {
  found = `"aux.shield", "chassis", "ground[0]" and "ground[1]"`
  expect good_with([(1, "chassis"), (2, "chassis")]) == [
    "pin 1 should carry GND, but is wired to {found}",
    "pin 2 should carry GND, but is wired to {found}",
  ]
}

test "a net's name counts as its signals on any pin" {
  expect good_with([(5, "GND")]) == [
    "pins 1, 2, 4 and 5 are shorted",
    `pin 5 is spare, but is wired to "aux.shield", "ground[0]" and "ground[1]"`,
  ]
}

test "a net's name is compared exactly" {
  name = each("Gnd", "GND ", "ground")
  expect report_lines(power, [(1, "GND"), (2, "GND"), (3, "sda"), (4, name)])
    == ["pin 4 should carry GND, but is wired to \"{name}\""]
}

test "a missing jumper breaks the net" {
  var rows: List<Row> = [(3, "sda"), (4, "aux.shield")]
  for pin in [1, 2] { rows += [(pin, "ground[0]"), (pin, "ground[1]")] }
  expect report_lines(power, rows) == [
    "net GND is broken: pins 1 and 2 don't reach aux.shield",
    "net GND is broken: pin 4 doesn't reach ground[0] and ground[1]",
  ]
  expect power.check(readings(rows)).broken_nets == [
    BrokenNet { net: "GND", pins: [1, 2], missing: ["aux.shield"] },
    BrokenNet { net: "GND", pins: [4], missing: ["ground[0]", "ground[1]"] },
  ]
}

test "a pin can have a broken net along with other faults, and its line comes last" {
  expect report_lines(power, [(1, "GND"), (2, "ground[1]"), (2, none), (3, "GND"), (4, "sda")]) == [
    "pin 2 is open",
    "pins 1, 2 and 3 are shorted",
    "pins 1 and 3 are shorted",
    `pin 3 should carry sda, but is wired to "aux.shield", "ground[0]" and "ground[1]"`,
    `pin 4 should carry GND, but is wired to "sda"`,
    "net GND is broken: pin 2 doesn't reach ground[0] and aux.shield",
  ]
}

test "a good run hides an open pin that has no row in the run that it's joined to" {
  loose: List<Row> = [(1, "GND"), (2, "GND"), (4, "GND")]
  expect report_lines(power, loose) == ["pin 3 is open"]
  expect good_with(loose) == ["no faults"]
}

data Channel<Pin> { ret: [Pin; 2] }
data Stereo { left: Channel<GroundPin>, right: Channel<Three> }

Channel<Pin: Signals> is Signals { ret as :net("RET") }

test "a record that's used twice shares its nets between both uses" {
  var rows = List<Row>()
  for pin in [1, 2] { rows += [(pin, "left.ret[0]"), (pin, "left.ret[1]")] }
  for pin in [3, 4] { rows += [(pin, "right.ret[0]"), (pin, "right.ret[1]")] }
  expect report_lines(derive<Stereo>(4), rows) == [
    "net RET is broken: pins 1 and 2 don't reach right.ret[0] and right.ret[1]",
    "net RET is broken: pins 3 and 4 don't reach left.ret[0] and left.ret[1]",
  ]
}

data Micro { ground: [GroundPin; 2], shield: [Three; 2] }

Micro is Signals { ground as :net("GND"), shield as :net("µC_GND") }

test "a net's name may have any characters, which are only escaped where they're quoted" {
  map = derive<Micro>(4)
  expect "{map}".lines()[2] == "3: shield[0] (net µC_GND)"
  expect report_lines(map, [(1, "GND"), (2, "GND"), (3, "µC_GND"), (4, "µC_GND ")])
    == [`pin 4 should carry µC_GND, but is wired to "\u00b5C_GND "`]
}

type FromHalfway = Int where it == 20_001
data Planes { ground: [One; 20_000], power: [FromHalfway; 20_000] }

Planes is Signals { ground as :net("GND"), power as :net("VCC") }

// With a row for each pair of a net's pins, these tables wouldn't fit in memory.
test "large nets are checked by their names" {
  map = derive<Planes>(40_000)
  pins = List.filled_by(40_000, at => at + 1)
  named = pins.map(pin => Reading { pin, signal: map.net(pin) })
  with_paths = named + pins.map(pin => Reading { pin, signal: map.signal(pin) })
  expect map.check(named).is_empty() and map.check(with_paths).is_empty()

  bridged = pins.map(pin => Reading { pin, signal: if pin <= 20_000 { "VCC" } else { "GND" } })
  expect map.check(with_paths + bridged) == Report { open: [], shorts: [pins], miswired: [] }

  first_only = pins[..20_000].map(pin => Reading { pin, signal: "ground[0]" })
  missing = List.filled_by(19_999, at => "ground[{at + 1}]")
  expect map.check(first_only + named[20_000..]).broken_nets
    == [BrokenNet { net: "GND", pins: pins[..20_000], missing }]
}
