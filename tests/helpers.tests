// The types and helpers that several files of tests share.

import pinouts { Connector, PinMap, Reading, Refusal, Report, Signals }

pub type One = Int where it == 1
pub type Two = Int where it == 2
pub type Three = Int where it == 3
pub type Four = Int where it == 4
pub type Five = Int where it == 5
pub type Six = Int where it == 6
pub type Seven = Int where it == 7
pub type Eight = Int where it == 8
pub type Nine = Int where it == 9

pub type GroundPin = Int where 1 <= it <= 2

pub data Aux { shield: Four }

// This is the connector in README.md.
pub data Power { ground: [GroundPin; 2], sda: Three, aux: Aux, nc: Five }

pub Aux is Signals { shield as :net("GND") }
pub Power is Signals { ground as :net("GND"), nc as :spare }
pub Power is Connector { pin_count = 5 }

// Returns the text of T's map, or of its refusal.
pub fn outcome<T: Signals>(pin_count: Size) -> Text {
  map = pinouts.derive<T>(pin_count) catch refusal { return "{refusal}" }
  "{map}"
}

pub fn refusal_of<T: Signals>(pin_count: Size) -> Refusal {
  _ = pinouts.derive<T>(pin_count) catch refusal { return refusal }
  panic("the type was accepted")
}

pub const no_mistakes = Refusal { bad_fields: [], shared: [], out_of_range: [], unassigned: [] }
pub const no_faults = Report { open: [], shorts: [], miswired: [] }

// A short way to write a Reading.
pub type Row = (Int, Text?)

pub fn readings(rows: [Row]) -> List<Reading> {
  rows.map(((pin, signal)) => Reading { pin, signal })
}

pub fn report_lines(map: PinMap, rows: [Row]) -> List<Text> {
  "{map.check(readings(rows))}".lines().map(line => Text(line))
}

// Returns the rows whose bits are set in `chosen`, so that counting up tries every table.
pub fn subset(rows: [Reading], chosen: Int) -> List<Reading> {
  var table = List<Reading>()
  for at, row in rows {
    if ((chosen >> at) & 1) == 1 { table.push(row) }
  }

  table
}
