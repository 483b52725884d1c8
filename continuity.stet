// Compares the table that a continuity tester recorded with a pin map.

part of pinouts

// One row of a tester's table: this pin has continuity with the wire of this signal. A pin has a
// row for each signal that it reaches. One that reaches nothing has no row, or one with no signal.
// A row with a net's name counts as one for each of that net's signals. One with a signal's label,
// such as DATA0 for data[0], counts as one with its path, unless two signals share that label.
// A signal that's empty, or has only spaces, tabs and line breaks, means the same as none.
pub data Reading { pin: Int, signal: Text? }

fn Reading.reached(self) -> Str? {
  claim result == signal_of(self)

  if @signal is some(signal) and not names_nothing(signal) { signal } else { none }
}

// The faults in a harness, in pin order.
pub data Report {
  // The pins that have no row, or have one with no signal, and aren't spare.
  open: List<Int>,
  // Each is a group of pins that reach the same signal, and aren't all on one net.
  shorts: List<List<Int>>,
  miswired: List<Miswire>,
  broken_nets: List<BrokenNet> = [],
  // These are sorted by label. Each pin that has one is in `miswired`.
  shared_labels: List<SharedLabel> = [],
}

// A pin that's wired, but not to its own signal, or also to one that no short accounts for.
// `expected` is the name of its net, or else its path. `found` is every signal that it reaches,
// sorted. A spare pin is miswired if it reaches anything, even its own path.
pub data Miswire { pin: Int, expected: Text, found: List<Text>, is_spare: Bool = false }

// The pins of a net that reach some of its signals, and lack exactly those in `missing`. Both lists
// are in pin order.
pub data BrokenNet { net: Text, pins: List<Int>, missing: List<Text> }

// A label in the table that could mean any of these signals, which are in pin order.
pub data SharedLabel { label: Text, signals: List<Text> }

// The table has a pin that the connector doesn't, so it's probably of another connector. `pin` is
// from the first such row.
pub data UnknownPin { pin: Int }

pub fn Report.is_empty(self) -> Bool {
  @open.is_empty()
    and @shorts.is_empty()
    and @miswired.is_empty()
    and @broken_nets.is_empty()
    and @shared_labels.is_empty()
}

// A blank signal means the same as none.
spec fn signal_of(row: Reading) -> Text? {
  if row.signal is some(signal) and not is_blank(signal) { signal } else { none }
}

// A row's name is a signal's path, a net's name, or one that the map doesn't know.
spec fn has_row(table: [Reading], pin: Int, name: Str) -> Bool {
  any row in table { row.pin == pin and signal_of(row) == name }
}

// A net's name counts as each of the net's signals, and any other name as itself.
spec fn counts_as(map: PinMap, name: Str, signal: Str) -> Bool {
  if map.nets.has(name) { map.net_of(signal) == name } else { signal == name }
}

spec fn reaches(map: PinMap, table: [Reading], pin: Int, signal: Str) -> Bool {
  any row in table {
    row.pin == pin and signal_of(row) is some(name) and counts_as(map, name, signal)
  }
}

spec fn is_wired(table: [Reading], pin: Int) -> Bool {
  any row in table { row.pin == pin and signal_of(row) is not none }
}

spec fn was_found_open(table: [Reading], pin: Int) -> Bool {
  any row in table { row.pin == pin and signal_of(row) is none }
}

spec fn shows_open(map: PinMap, table: [Reading], pin: Int) -> Bool {
  1 <= pin <= map.pin_count()
    and not map.is_spare(pin)
    and (was_found_open(table, pin) or not is_wired(table, pin))
}

// A spare pin has no signal of its own, and a net's pin has all of that net's.
spec fn is_own(map: PinMap, pin: Int, signal: Str) -> Bool {
  match map.net(pin) {
    some(net) => map.net_of(signal) == net
    none => map.signal(pin) == signal and not map.is_spare(pin)
  }
}

// They're the same pin, or are on one net.
spec fn are_joined(map: PinMap, pin: Int, other: Int) -> Bool {
  pin == other or (map.net(pin) is some(net) and map.net(other) == net)
}

// Every pin reaches its own signals and no others, and only a spare one was ever found open.
spec fn matches(map: PinMap, table: [Reading]) -> Bool {
  (every pin: Int {
    every signal: Text { reaches(map, table, pin, signal) == is_own(map, pin, signal) }
  }) and every row in table { signal_of(row) is not none or map.is_spare(row.pin) }
}

// The signal reaches another pin, which isn't on this one's net. A shared label can't show that,
// since it may mean a different wire on each.
spec fn reaches_outsider(map: PinMap, table: [Reading], pin: Int, signal: Str) -> Bool {
  not is_shared_label(map, signal) and any other: Int {
    reaches(map, table, other, signal) and not are_joined(map, pin, other)
  }
}

// The signal reaches a pin that shouldn't carry it, and another that isn't on that pin's net.
spec fn shows_short(map: PinMap, table: [Reading], signal: Str) -> Bool {
  any pin: Int {
    reaches(map, table, pin, signal)
      and not is_own(map, pin, signal)
      and reaches_outsider(map, table, pin, signal)
  }
}

// Says that `pins` has every pin that reaches the signal, and no other.
spec fn are_pins_on(map: PinMap, table: [Reading], signal: Str, pins: [Int]) -> Bool {
  every pin: Int { pins.has(pin) == reaches(map, table, pin, signal) }
}

spec fn reaches_own(map: PinMap, table: [Reading], pin: Int) -> Bool {
  any signal: Text {
    reaches(map, table, pin, signal) and is_own(map, pin, signal)
  }
}

// The pin reaches a signal that isn't its own. Either it has none of its own, or no other pin off
// its net has that one.
spec fn shows_miswire(map: PinMap, table: [Reading], pin: Int) -> Bool {
  any signal: Text {
    reaches(map, table, pin, signal)
      and not is_own(map, pin, signal)
      and not (reaches_own(map, table, pin) and reaches_outsider(map, table, pin, signal))
  }
}

// Says that the miswire has its pin's net or path, and each signal that the pin reaches, in order.
spec fn is_accurate(map: PinMap, table: [Reading], miswire: Miswire) -> Bool {
  (map.net(miswire.pin) else map.signal(miswire.pin)) == miswire.expected
    and miswire.is_spare == map.is_spare(miswire.pin)
    and rises(miswire.found)
    and every signal: Text {
      miswire.found.has(signal) == reaches(map, table, miswire.pin, signal)
    }
}

// The signals of the net that the pin doesn't reach, in pin order.
spec fn lacked_by(map: PinMap, table: [Reading], pin: Int, net: Str) -> [Text] {
  map.signals.filter(signal => map.net_of(signal) == net and not reaches(map, table, pin, signal))
}

// The pin reaches some of its net's signals, but not all.
spec fn shows_break(map: PinMap, table: [Reading], pin: Int) -> Bool {
  map.net(pin) is some(net)
    and reaches_own(map, table, pin)
    and not lacked_by(map, table, pin, net).is_empty()
}

// Says that the pin belongs in an entry for this net and these missing signals.
spec fn is_broken_at(map: PinMap, table: [Reading], pin: Int, net: Str, missing: [Text]) -> Bool {
  shows_break(map, table, pin)
    and map.net(pin) == net
    and lacked_by(map, table, pin, net) == missing
}

// Says that there are pins, which are in order, and are just those that lack these signals.
spec fn are_broken_pins(
  map: PinMap,
  table: [Reading],
  net: Str,
  missing: [Text],
  pins: [Int],
) -> Bool {
  not pins.is_empty()
    and rises(pins)
    and every pin: Int { pins.has(pin) == is_broken_at(map, table, pin, net, missing) }
}

spec fn first_pins_rise(groups: [List<Int>]) -> Bool {
  every at in 1..groups.size {
    groups[at - 1].first() is some(earlier)
      and groups[at].first() is some(later)
      and earlier < later
  }
}

// The pin reaches just its own signals, and no other pin off its net reaches those. It was never
// found open, unless it's spare.
spec fn is_sound(map: PinMap, table: [Reading], pin: Int) -> Bool {
  (map.is_spare(pin) or not was_found_open(table, pin)) and every signal: Text {
    reaches(map, table, pin, signal) == is_own(map, pin, signal)
      and not (is_own(map, pin, signal) and reaches_outsider(map, table, pin, signal))
  }
}

spec fn Report.blames(self, pin: Int) -> Bool {
  @open.has(pin)
    or @shorts.any(pins => pins.has(pin))
    or @miswired.any(each => each.pin == pin)
    or @broken_nets.any(each => each.pins.has(pin))
}

// The rows may come in any order, and may repeat.
pub fn PinMap.check(self, table: [Reading]) -> Report fails UnknownPin {
  spec rows = rows_by_path(self, table)

  claim fails == any row in table { row.pin < 1 or row.pin > @pin_count() }
  claim if fails UnknownPin(unknown) {
    table.first_where(row => row.pin < 1 or row.pin > @pin_count()) is some(stray)
      and unknown.pin == stray.pin
  }

  claim if succeeds { result.is_empty() == matches(self, rows) }
  claim if succeeds {
    every pin: Int {
      result.open.has(pin)
        == (1 <= pin <= @pin_count()
          and not @is_spare(pin)
          and (was_found_open(table, pin) or not table.any(row => row.pin == pin)))
    }
  }

  // Every short is listed with all its pins, and nothing else is.
  claim if succeeds {
    every signal: Text {
      if shows_short(self, rows, signal) {
        any pins in result.shorts { are_pins_on(self, rows, signal, pins) }
      }
    }
  }

  claim if succeeds {
    every pins in result.shorts {
      any signal: Text {
        shows_short(self, rows, signal) and are_pins_on(self, rows, signal, pins)
      }
    }
  }

  // Every miswired pin is listed, and no other is.
  claim if succeeds {
    every pin: Int {
      result.miswired.any(each => each.pin == pin) == shows_miswire(self, rows, pin)
    }
  }

  claim if succeeds {
    every miswire in result.miswired { is_accurate(self, rows, miswire) }
  }

  // Every pin where a net is broken is listed, along with those that lack the same signals.
  claim if succeeds {
    every pin: Int {
      if shows_break(self, rows, pin) { result.broken_nets.any(each => each.pins.has(pin)) }
    }
  }

  claim if succeeds {
    every each in result.broken_nets {
      are_broken_pins(self, rows, each.net, each.missing, each.pins)
    }
  }

  claim if succeeds { first_pins_rise(result.broken_nets.map(each => each.pins)) }
  claim if succeeds {
    rises(result.open) and rises(result.shorts) and rises(result.miswired.map(each => each.pin))
  }

  claim if succeeds {
    every pins in result.shorts { rises(pins) }
  }

  // However faults are sorted into kinds, nobody is sent to rework a sound pin, and no pin with a
  // wrong signal is passed over.
  claim if succeeds {
    every pin: Int {
      if is_sound(self, rows, pin) { not result.blames(pin) }
    }
  }

  claim if succeeds {
    every pin: Int {
      every signal: Text {
        if reaches(self, rows, pin, signal) and not is_own(self, pin, signal) { result.blames(pin) }
      }
    }
  }

  // A missing join never passes.
  claim if succeeds {
    every pin: Int {
      every at, signal in @signals {
        if @net(pin) is some(net) and @net(at + 1) == net and not reaches(self, rows, pin, signal) {
          result.blames(pin)
        }
      }
    }
  }

  // Nobody is sent to cut a join that was made on purpose.
  claim if succeeds {
    every pins in result.shorts {
      every net: Text { not pins.all(pin => @net(pin) == net) }
    }
  }

  // Nor to hunt for a bridge, unless its pins all reach something that isn't a shared label.
  claim if succeeds {
    every pins in result.shorts {
      any signal: Text {
        not is_shared_label(self, signal) and are_pins_on(self, rows, signal, pins)
      }
    }
  }

  // No other row can hide that the tester once found a pin open.
  claim if succeeds {
    every row in table {
      if signal_of(row) is none and not @is_spare(row.pin) { result.open.has(row.pin) }
    }
  }

  // Nobody is sent looking for a bridge or a wire at a pin that only had empty cells.
  claim if succeeds {
    every pin: Int {
      if table.all(row => row.pin != pin or is_blank(row.signal else "")) {
        not result.shorts.any(pins => pins.has(pin))
          and not result.miswired.any(each => each.pin == pin)
      }
    }
  }

  // A label that could be either of two wires never passes, whatever else its pin reaches.
  claim if succeeds {
    every row in table {
      if signal_of(row) is some(name) and is_shared_label(self, name) {
        result.miswired.any(each => each.pin == row.pin)
      }
    }
  }

  claim if succeeds { lists_shared(self, table, result.shared_labels) }

  // A report has no label that stands for a path, and quotes any other name as it was recorded.
  claim if succeeds {
    every miswire in result.miswired {
      every name in miswire.found {
        @signals.has(name) or is_unknown_on(self, table, miswire.pin, name)
      }
    }
  }

  if table.first_where(row => @signal(row.pin) is none) is some(row) {
    fail UnknownPin { pin: row.pin }
  }

  // A table with no labels is neither copied nor slowed down by working out the map's.
  has_labels = table.any(row => @may_have_label(row))
  owners = if has_labels { @owners_by_label() } else { OwnersByLabel() }
  by_path = if has_labels { replace_labels(self, table, owners)[..] } else { table }
  shared = shared_labels_in(self, table, owners)
  prove by_path == rows
  index = Index {
    table: by_path,
    names_on: names_on_pins(by_path),
    pins_on: pins_on_names(by_path),
  }

  proof shared_labels_in_index(self, table, index, shared)
  shorts = find_shorts(self, index, shared)
  report = Report {
    open: find_opens(self, index),
    shorts: shorts.groups,
    miswired: find_miswires(self, index, shorts.names),
    broken_nets: find_broken_nets(self, index),
    shared_labels: list_shared(self, table, owners, shared),
  }

  proof same_pins(self, table)
  prove every row in rows { 1 <= row.pin <= @pin_count() }
  prove every row in table {
    if signal_of(row) is some(name) and is_shared_label(self, name) {
      shows_miswire(self, rows, row.pin)
    }
  } by {
    if signal_of(row) is some(name) { shared_label_is_miswire(self, table, row, name) }
  }

  proof miswired_if_shared(self, table, shared, report.miswired)
  proof blames_faults(self, rows, report)
  proof matches_if_faultless(self, rows)
  prove every pin: Int {
    if is_sound(self, rows, pin) { not is_at_fault(self, rows, pin) }
  } by {
    sound_pin_has_no_fault(self, rows, pin)
  }

  prove every pin: Int {
    every signal: Text {
      if reaches(self, rows, pin, signal) != is_own(self, pin, signal) {
        is_at_fault(self, rows, pin)
      }
    }
  } by {
    mismatches_are_faults(self, rows, pin)
  }

  prove every miswire in report.miswired {
    every name in miswire.found {
      @signals.has(name) or is_unknown_on(self, table, miswire.pin, name)
    }
  } by {
    if not @signals.has(name) { other_name_is_as_recorded(self, table, miswire.pin, name) }
  }

  report
}
