// Compares the table that a continuity tester recorded with a pin map.

part of pinouts

// One row of a tester's table: this pin has continuity with the wire of this signal. A pin has a
// row for each signal that it reaches. One that reaches nothing has no row, or one with no signal.
pub data Reading { pin: Int, signal: Text? }

// The faults in a harness, in pin order.
pub data Report {
  // The pins that reach no signal.
  open: List<Int>,
  // Each is a group of pins that reach the same signal.
  shorts: List<List<Int>>,
  miswired: List<Miswire>,
}

// A pin that's wired, but not to its own signal, or also to one that no short accounts for. `found`
// is every signal that it reaches, sorted.
pub data Miswire { pin: Int, expected: Text, found: List<Text> }

// The table has a pin that the connector doesn't, so it's probably of another connector. `pin` is
// from the first such row.
pub data UnknownPin { pin: Int }

pub fn Report.is_empty(self) -> Bool {
  @open.is_empty() and @shorts.is_empty() and @miswired.is_empty()
}

spec fn reaches(table: [Reading], pin: Int, signal: Str) -> Bool {
  any row in table { row.pin == pin and row.signal == signal }
}

spec fn is_wired(table: [Reading], pin: Int) -> Bool {
  any row in table { row.pin == pin and row.signal is not none }
}

// Every pin reaches its own signal, and nothing else.
spec fn matches(map: PinMap, table: [Reading]) -> Bool {
  (every at, signal in map.signals { reaches(table, at + 1, signal) }) and every row in table {
    if row.signal is some(signal) { map.signal(row.pin) == signal }
  }
}

// The rows may come in any order, and may repeat.
pub fn PinMap.check(self, table: [Reading]) -> Report fails UnknownPin {
  claim fails == any row in table { row.pin < 1 or row.pin > @pin_count() }
  claim if fails UnknownPin(unknown) {
    table.first_where(row => row.pin < 1 or row.pin > @pin_count()) is some(stray)
      and unknown.pin == stray.pin
  }

  claim if succeeds { result.is_empty() == matches(self, table) }
  claim if succeeds {
    every pin: Int {
      result.open.has(pin) == (1 <= pin <= @pin_count() and not is_wired(table, pin))
    }
  }

  if table.first_where(row => @signal(row.pin) is none) is some(row) {
    fail UnknownPin { pin: row.pin }
  }

  signals_on = signals_reached(table)
  pins_on = pins_reached(table)

  // A signal on the wrong pin always shows up as a short or as a miswire.
  prove every row in table {
    if row.signal is some(signal) and @signal(row.pin) != signal {
      pins_on.get(signal) is some(pins)
        and pins.has(row.pin)
        and signals_on.get(row.pin) is some(found)
        and found.has(signal)
        and (is_short(self, signal, pins) or is_miswired(@signals[row.pin - 1], found, pins_on))
    }
  }

  // A matching table has neither.
  prove if matches(self, table) {
    every signal, pins in pins_on { not is_short(self, signal, pins) }
  }

  prove if matches(self, table) {
    every at, expected in @signals {
      signals_on.get(at + 1) is some(found)
        and found.has(expected)
        and found.all(signal => signal == expected)
    }
  }

  // A pin that's neither open nor miswired has its own signal.
  prove every at, expected in @signals {
    if signals_on.get(at + 1) is some(found) and not is_miswired(expected, found, pins_on) {
      reaches(table, at + 1, expected)
    }
  }

  Report {
    open: missing_pins(signals_on, @pin_count()),
    shorts: find_shorts(self, pins_on),
    miswired: find_miswires(self, signals_on, pins_on),
  }
}

// The table, looked up from each end. Neither has an entry for what reaches nothing.
type SignalsOnPin = Map<Int, Set<Text>>
type PinsOnSignal = Map<Text, Set<Int>>

fn signals_reached(table: [Reading]) -> SignalsOnPin {
  claim every pin: Int { result.has(pin) == is_wired(table, pin) }
  claim every pin, signals in result {
    every signal: Text { signals.has(signal) == reaches(table, pin, signal) }
  }

  var signals_on = SignalsOnPin()
  for at, row in table {
    invariant every pin: Int { signals_on.has(pin) == is_wired(table[..at], pin) }
    invariant every pin, signals in signals_on {
      every signal: Text { signals.has(signal) == reaches(table[..at], pin, signal) }
    }

    if row.signal is some(signal) { signals_on.get_or_insert(row.pin, Set()).add(signal) }
  }

  signals_on
}

fn pins_reached(table: [Reading]) -> PinsOnSignal {
  claim every row in table {
    if row.signal is some(signal) { result.has(signal) }
  }

  claim every signal, pins in result {
    every pin: Int { pins.has(pin) == reaches(table, pin, signal) }
  }

  var pins_on = PinsOnSignal()
  for at, row in table {
    invariant every done in table[..at] {
      if done.signal is some(signal) { pins_on.has(signal) }
    }

    invariant every signal, pins in pins_on {
      every pin: Int { pins.has(pin) == reaches(table[..at], pin, signal) }
    }

    if row.signal is some(signal) { pins_on.get_or_insert(signal, Set()).add(row.pin) }
  }

  pins_on
}

// A signal shows a short if it reaches several pins, and they aren't all its own.
fn is_short(map: PinMap, signal: Str, pins: Set<Int>) -> Bool {
  pins.size > 1 and pins.any(pin => map.signal(pin) != signal)
}

fn find_shorts(map: PinMap, pins_on: PinsOnSignal) -> List<List<Int>> {
  claim result.is_empty() == every signal, pins in pins_on { not is_short(map, signal, pins) }

  var shorts = List<List<Int>>()
  for signal, pins in pins_on {
    if is_short(map, signal, pins) { shorts.push(pins.keys().sorted()) }
  }

  // A short shows up once for each signal that passes through it.
  shorts.sort()
  shorts.dedup()
  shorts
}

// If a pin has its own signal, and shares each of its others with another pin, the short explains
// them, and its wire is in the right place.
fn is_miswired(expected: Str, found: Set<Text>, pins_on: PinsOnSignal) -> Bool {
  not found.has(expected)
    or found.any(signal => signal != expected and not is_shared(signal, pins_on))
}

fn is_shared(signal: Str, pins_on: PinsOnSignal) -> Bool {
  pins_on.get(signal) is some(pins) and pins.size > 1
}

fn find_miswires(map: PinMap, signals_on: SignalsOnPin, pins_on: PinsOnSignal) -> List<Miswire> {
  claim result.is_empty() == every at, expected in map.signals {
    if signals_on.get(at + 1) is some(found) { not is_miswired(expected, found, pins_on) }
  }

  var miswired = List<Miswire>()
  for at, expected in map.signals {
    pin = at + 1
    if signals_on.get(pin) is some(found) and is_miswired(expected, found, pins_on) {
      miswired.push(Miswire { pin, expected, found: found.keys().sorted() })
    }
  }

  miswired
}
