// Compares the table that a continuity tester recorded with a pin map.

part of pinouts

// One row of a tester's table: this pin has continuity with the wire of this signal. A pin has a
// row for each signal that it reaches. One that reaches nothing has no row, or one with no signal.
// A signal that's empty, or has only spaces, tabs and line breaks, means the same as none.
pub data Reading { pin: Int, signal: Text? }

fn Reading.reached(self) -> Str? {
  claim result == signal_of(self)

  if @signal is some(signal) and not names_nothing(signal) { signal } else { none }
}

// The faults in a harness, in pin order.
pub data Report {
  // The pins that have no row, or have one with no signal, and aren't spare.
  open: List<Int>,
  // Each is a group of pins that reach the same signal.
  shorts: List<List<Int>>,
  miswired: List<Miswire>,
}

// A pin that's wired, but not to its own signal, or also to one that no short accounts for. `found`
// is every signal that it reaches, sorted. A spare pin is miswired if it reaches anything, even
// `expected`.
pub data Miswire { pin: Int, expected: Text, found: List<Text>, is_spare: Bool = false }

// The table has a pin that the connector doesn't, so it's probably of another connector. `pin` is
// from the first such row.
pub data UnknownPin { pin: Int }

pub fn Report.is_empty(self) -> Bool {
  @open.is_empty() and @shorts.is_empty() and @miswired.is_empty()
}

// A blank signal means the same as none.
spec fn signal_of(row: Reading) -> Text? {
  if row.signal is some(signal) and not is_blank(signal) { signal } else { none }
}

spec fn reaches(table: [Reading], pin: Int, signal: Str) -> Bool {
  any row in table { row.pin == pin and signal_of(row) == signal }
}

spec fn is_wired(table: [Reading], pin: Int) -> Bool {
  any row in table { row.pin == pin and signal_of(row) is not none }
}

spec fn was_found_open(table: [Reading], pin: Int) -> Bool {
  any row in table { row.pin == pin and signal_of(row) is none }
}

// Every pin reaches its own signal, and no row says anything else.
spec fn matches(map: PinMap, table: [Reading]) -> Bool {
  (every at, signal in map.signals { reaches(table, at + 1, signal) })
    and every row in table { row.signal is some(signal) and map.signal(row.pin) == signal }
}

spec fn reaches_another(table: [Reading], pin: Int, signal: Str) -> Bool {
  any row in table { row.pin != pin and signal_of(row) == signal }
}

// The signal reaches a pin that isn't its own, and another pin too.
spec fn shows_short(map: PinMap, table: [Reading], signal: Str) -> Bool {
  any row in table {
    signal_of(row) == signal
      and map.signal(row.pin) != signal
      and reaches_another(table, row.pin, signal)
  }
}

// Says that `pins` has every pin that reaches the signal, and no other.
spec fn are_pins_on(table: [Reading], signal: Str, pins: [Int]) -> Bool {
  every pin: Int { pins.has(pin) == reaches(table, pin, signal) }
}

// The pin reaches a signal that isn't its own. Either it lacks its own, or no other pin has that
// one.
spec fn shows_miswire(map: PinMap, table: [Reading], pin: Int) -> Bool {
  map.signal(pin) is some(own) and any row in table {
    row.pin == pin
      and signal_of(row) is some(signal)
      and signal != own
      and not (reaches(table, pin, own) and reaches_another(table, pin, signal))
  }
}

// Says that the miswire has its pin's own signal, and each one that the pin reaches, in order.
spec fn is_accurate(map: PinMap, table: [Reading], miswire: Miswire) -> Bool {
  map.signal(miswire.pin) == miswire.expected and rises(miswire.found) and every signal: Text {
    miswire.found.has(signal) == reaches(table, miswire.pin, signal)
  }
}

// The pin and its own signal always reach each other, and neither reaches anything else.
spec fn is_sound(map: PinMap, table: [Reading], pin: Int) -> Bool {
  map.signal(pin) is some(own)
    and reaches(table, pin, own)
    and every row in table { (row.pin == pin) == (signal_of(row) == own) }
}

spec fn Report.blames(self, pin: Int) -> Bool {
  @open.has(pin) or @shorts.any(pins => pins.has(pin)) or @miswired.any(each => each.pin == pin)
}

// The rows may come in any order, and may repeat.
pub fn PinMap.check(self, table: [Reading]) -> Report fails UnknownPin {
  claim fails == any row in table { row.pin < 1 or row.pin > @pin_count() }
  claim if fails UnknownPin(unknown) {
    table.first_where(row => row.pin < 1 or row.pin > @pin_count()) is some(stray)
      and unknown.pin == stray.pin
  }

  claim if succeeds { result.is_empty() == matches(self, table) }
  claim if succeeds {
    every pin: Int {
      result.open.has(pin)
        == (1 <= pin <= @pin_count()
          and (was_found_open(table, pin) or not table.any(row => row.pin == pin)))
    }
  }

  // Every short is listed with all its pins, and nothing else is.
  claim if succeeds {
    every signal: Text {
      if shows_short(self, table, signal) {
        any pins in result.shorts { are_pins_on(table, signal, pins) }
      }
    }
  }

  claim if succeeds {
    every pins in result.shorts {
      any signal: Text {
        shows_short(self, table, signal) and are_pins_on(table, signal, pins)
      }
    }
  }

  // Every miswired pin is listed, and no other is.
  claim if succeeds {
    every pin: Int {
      result.miswired.any(each => each.pin == pin) == shows_miswire(self, table, pin)
    }
  }

  claim if succeeds {
    every miswire in result.miswired { is_accurate(self, table, miswire) }
  }

  claim if succeeds {
    rises(result.open) and rises(result.shorts) and rises(result.miswired.map(each => each.pin))
  }

  claim if succeeds {
    every pins in result.shorts { rises(pins) }
  }

  // However faults are sorted into kinds, nobody is sent to rework a sound pin, and no pin with a
  // wrong signal is passed over.
  claim if succeeds {
    every pin: Int {
      if is_sound(self, table, pin) { not result.blames(pin) }
    }
  }

  claim if succeeds {
    every row in table {
      if signal_of(row) is some(signal) and @signal(row.pin) != signal { result.blames(row.pin) }
    }
  }

  // No other row can hide that the tester once found a pin open.
  claim if succeeds {
    every row in table {
      if signal_of(row) is none { result.open.has(row.pin) }
    }
  }

  // Nobody is sent looking for a bridge or a wire at a pin that only had empty cells.
  claim if succeeds {
    every pin: Int {
      if table.all(row => row.pin != pin or is_blank(row.signal else "")) {
        not result.shorts.any(pins => pins.has(pin))
          and not result.miswired.any(each => each.pin == pin)
      }
    }
  }

  if table.first_where(row => @signal(row.pin) is none) is some(row) {
    fail UnknownPin { pin: row.pin }
  }

  signals_on = signals_reached(table)
  pins_on = pins_reached(table)

  // The index shows the same shorts as the rows do.
  prove every signal, pins in pins_on {
    is_short(self, signal, pins) == shows_short(self, table, signal)
  } by {
    short_in_table(self, table, signal, pins)
  }

  prove every signal: Text {
    if shows_short(self, table, signal) { pins_on.has(signal) }
  }

  shorts = find_shorts(self, pins_on)
  prove every signal, pins in pins_on {
    every short in shorts {
      if lists(pins, short) { are_pins_on(table, signal, short) }
    }
  }

  // The indexes show the same miswires too.
  prove every at, expected in @signals {
    (signals_on.get(at + 1) is some(found) and is_miswired(expected, found, pins_on))
      == shows_miswire(self, table, at + 1)
  } by {
    miswire_in_table(self, table, at + 1, signals_on, pins_on)
  }

  miswired = find_miswires(self, signals_on, pins_on)

  // A signal on the wrong pin always shows up as a short or as a miswire.
  prove every row in table {
    if signal_of(row) is some(signal) and @signal(row.pin) != signal {
      pins_on.get(signal) is some(pins)
        and pins.has(row.pin)
        and signals_on.get(row.pin) is some(found)
        and found.has(signal)
        and (is_short(self, signal, pins) or is_miswired(@signals[row.pin - 1], found, pins_on))
    }
  }

  // A matching table has neither.
  prove if matches(self, table) {
    every signal, pins in pins_on { not is_short(self, signal, pins) }
  }

  prove if matches(self, table) {
    every at, expected in @signals {
      signals_on.get(at + 1) is some(found)
        and found.has(expected)
        and found.all(signal => signal == expected)
    }
  }

  // A pin that's neither open nor miswired has its own signal.
  prove every at, expected in @signals {
    if signals_on.get(at + 1) is some(found) and not is_miswired(expected, found, pins_on) {
      reaches(table, at + 1, expected)
    }
  }

  Report { open: find_opens(self, table, signals_on), shorts, miswired }
}

// The table, looked up from each end. Neither has an entry for what reaches nothing.
type SignalsOnPin = Map<Int, Set<Text>>
type PinsOnSignal = Map<Text, Set<Int>>

fn signals_reached(table: [Reading]) -> SignalsOnPin {
  claim every pin: Int { result.has(pin) == is_wired(table, pin) }
  claim every pin, signals in result {
    every signal: Text { signals.has(signal) == reaches(table, pin, signal) }
  }

  var signals_on = SignalsOnPin()
  for at, row in table {
    invariant every pin: Int { signals_on.has(pin) == is_wired(table[..at], pin) }
    invariant every pin, signals in signals_on {
      every signal: Text { signals.has(signal) == reaches(table[..at], pin, signal) }
    }

    if row.reached() is some(signal) { signals_on.get_or_insert(row.pin, Set()).add(signal) }
  }

  signals_on
}

fn pins_reached(table: [Reading]) -> PinsOnSignal {
  claim every row in table {
    if signal_of(row) is some(signal) { result.has(signal) }
  }

  claim every signal, pins in result {
    every pin: Int { pins.has(pin) == reaches(table, pin, signal) }
  }

  var pins_on = PinsOnSignal()
  for at, row in table {
    invariant every done in table[..at] {
      if signal_of(done) is some(signal) { pins_on.has(signal) }
    }

    invariant every signal, pins in pins_on {
      every pin: Int { pins.has(pin) == reaches(table[..at], pin, signal) }
    }

    if row.reached() is some(signal) { pins_on.get_or_insert(signal, Set()).add(row.pin) }
  }

  pins_on
}

// One row with no signal is enough, since a loose contact is only open in some runs.
fn find_opens(map: PinMap, table: [Reading], signals_on: SignalsOnPin) -> List<Int> {
  claim every pin: Int {
    result.has(pin)
      == (1 <= pin <= map.pin_count()
        and not map.is_spare(pin)
        and (was_found_open(table, pin) or not signals_on.has(pin)))
  }

  claim rises(result)

  found_open = Set.of(table.filter(row => row.reached() is none).map(row => row.pin))
  var pins = List<Int>()
  for pin in 1..map.pin_count() + 1 {
    if map.is_spare(pin) { continue }
    if found_open.has(pin) or not signals_on.has(pin) { pins.push(pin) }
  }

  pins
}

// A signal shows a short if it reaches several pins, and they aren't all its own.
fn is_short(map: PinMap, signal: Str, pins: Set<Int>) -> Bool {
  pins.size > 1 and pins.any(pin => map.signal(pin) != signal)
}

// Says that the list has the set's items, in rising order.
spec fn lists<T: Copy + Key + Ordered>(set: Set<T>, items: [T]) -> Bool {
  rises(items) and every item: T { items.has(item) == set.has(item) }
}

fn in_order<T: Copy + Key + Ordered>(set: Set<T>) -> List<T> {
  claim lists(set, result)

  set.keys().sorted()
}

spec fn is_listed_short(map: PinMap, pins_on: PinsOnSignal, short: [Int]) -> Bool {
  any signal, pins in pins_on { is_short(map, signal, pins) and lists(pins, short) }
}

fn find_shorts(map: PinMap, pins_on: PinsOnSignal) -> List<List<Int>> {
  claim result.is_empty() == every signal, pins in pins_on { not is_short(map, signal, pins) }
  claim every signal, pins in pins_on {
    if is_short(map, signal, pins) {
      any short in result { lists(pins, short) }
    }
  }

  claim every short in result { is_listed_short(map, pins_on, short) }
  claim rises(result)

  var shorts = List<List<Int>>()
  for signal, pins in pins_on {
    invariant every short in shorts { is_listed_short(map, pins_on, short) }
    invariant every done, its_pins in pins_on {
      if not _rest.has(done) and is_short(map, done, its_pins) {
        any short in shorts { lists(its_pins, short) }
      }
    }

    if is_short(map, signal, pins) { shorts.push(in_order(pins)) }
  }

  // A short shows up once for each signal that passes through it.
  sort_without_repeats(edit shorts)
  shorts
}

fn sort_without_repeats(edit groups: List<List<Int>>) {
  claim every group in old groups { groups.has(group) }
  claim every group in groups { (old groups).has(group) }
  claim rises(groups)

  // The prover doesn't assume that `<` on lists is an order that can be sorted by.
  prove is_strict_weak_order(groups, (a, b) => a < b)
  groups.sort()
  groups.dedup()
}

// If a pin has its own signal, and shares each of its others with another pin, the short explains
// them, and its wire is in the right place.
fn is_miswired(expected: Str, found: Set<Text>, pins_on: PinsOnSignal) -> Bool {
  not found.has(expected)
    or found.any(signal => signal != expected and not is_shared(signal, pins_on))
}

fn is_shared(signal: Str, pins_on: PinsOnSignal) -> Bool {
  pins_on.get(signal) is some(pins) and pins.size > 1
}

fn find_miswires(map: PinMap, signals_on: SignalsOnPin, pins_on: PinsOnSignal) -> List<Miswire> {
  claim result.is_empty() == every at, expected in map.signals {
    if signals_on.get(at + 1) is some(found) { not is_miswired(expected, found, pins_on) }
  }

  claim every at, expected in map.signals {
    if signals_on.get(at + 1) is some(found) and is_miswired(expected, found, pins_on) {
      result.any(each => each.pin == at + 1)
    }
  }

  claim every each in result {
    map.signal(each.pin) == each.expected
      and signals_on.get(each.pin) is some(found)
      and is_miswired(each.expected, found, pins_on)
      and lists(found, each.found)
  }

  claim rises(result.map(each => each.pin))

  var miswired = List<Miswire>()
  for at, expected in map.signals {
    invariant every each in miswired { each.pin <= at }

    pin = at + 1
    is_spare = map.is_spare(pin)
    if signals_on.get(pin) is some(found) and (is_spare or is_miswired(expected, found, pins_on)) {
      miswired.push(Miswire { pin, expected, found: in_order(found), is_spare })
    }
  }

  miswired
}
