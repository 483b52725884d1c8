// Defines what a table says, and what each kind of fault is, for the claims on `PinMap.check`.

part of pinouts

spec fn has_known_pins(map: PinMap, table: [Reading]) -> Bool {
  every row in table { 1 <= row.pin <= map.pin_count() }
}

// A row's name is a signal's path, a net's name, or one that the map doesn't know.
spec fn has_row(table: [Reading], pin: Int, name: Str) -> Bool {
  any row in table { row.pin == pin and name_of_spec(row) == name }
}

// A net's name counts as each of the net's signals, and any other name as itself.
spec fn counts_as(map: PinMap, name: Str, signal: Str) -> Bool {
  if map.nets.has(name) { map.net_of(signal) == name } else { signal == name }
}

spec fn reaches(map: PinMap, table: [Reading], pin: Int, signal: Str) -> Bool {
  any row in table {
    row.pin == pin and name_of_spec(row) is some(name) and counts_as(map, name, signal)
  }
}

spec fn is_wired(table: [Reading], pin: Int) -> Bool {
  any row in table { row.pin == pin and name_of_spec(row) is not none }
}

spec fn was_found_open(table: [Reading], pin: Int) -> Bool {
  any row in table { row.pin == pin and name_of_spec(row) is none }
}

// A spare pin has no signal of its own, and a net's pin has all of that net's.
spec fn is_own(map: PinMap, pin: Int, signal: Str) -> Bool {
  match map.net(pin) {
    some(net) => map.net_of(signal) == net
    none => map.signal(pin) == signal and not map.is_spare(pin)
  }
}

spec fn reaches_own(map: PinMap, table: [Reading], pin: Int) -> Bool {
  any signal: Text {
    reaches(map, table, pin, signal) and is_own(map, pin, signal)
  }
}

// They're the same pin, or are on one net.
spec fn are_joined(map: PinMap, pin: Int, other: Int) -> Bool {
  pin == other or (map.net(pin) is some(net) and map.net(other) == net)
}

// The signal reaches another pin, which isn't on this one's net. A shared label can't show that,
// since it may mean a different wire on each.
spec fn reaches_outsider(map: PinMap, table: [Reading], pin: Int, signal: Str) -> Bool {
  not is_shared_label(map, signal) and any other: Int {
    reaches(map, table, other, signal) and not are_joined(map, pin, other)
  }
}

spec fn shows_open(map: PinMap, table: [Reading], pin: Int) -> Bool {
  1 <= pin <= map.pin_count()
    and not map.is_spare(pin)
    and (was_found_open(table, pin) or not is_wired(table, pin))
}

spec fn lists_opens(map: PinMap, table: [Reading], open: [Int]) -> Bool {
  opaque
  rises(open) and every pin: Int { open.has(pin) == shows_open(map, table, pin) }
}

// The signal reaches a pin that shouldn't carry it, and another that isn't on that pin's net.
spec fn shows_short(map: PinMap, table: [Reading], signal: Str) -> Bool {
  any pin: Int {
    reaches(map, table, pin, signal)
      and not is_own(map, pin, signal)
      and reaches_outsider(map, table, pin, signal)
  }
}

// Says that `pins` has every pin that reaches the signal, and no other.
spec fn lists_pins_reaching(map: PinMap, table: [Reading], signal: Str, pins: [Int]) -> Bool {
  every pin: Int { pins.has(pin) == reaches(map, table, pin, signal) }
}

// Says that `pins` has just the pins that reach some signal that shows a short, in order.
spec fn lists_pins_of_a_short(map: PinMap, table: [Reading], pins: [Int]) -> Bool {
  rises(pins) and any signal: Text {
    shows_short(map, table, signal) and lists_pins_reaching(map, table, signal, pins)
  }
}

// Says that every short is listed with all its pins, and nothing else is.
spec fn lists_shorts(map: PinMap, table: [Reading], shorts: [List<Int>]) -> Bool {
  opaque
  rises(shorts)
    and (every pins in shorts { lists_pins_of_a_short(map, table, pins) })
    and every signal: Text {
      if shows_short(map, table, signal) {
        any pins in shorts { lists_pins_reaching(map, table, signal, pins) }
      }
    }
}

// The pin reaches a signal that isn't its own. Either it has none of its own, or no other pin off
// its net has that one.
spec fn shows_miswire(map: PinMap, table: [Reading], pin: Int) -> Bool {
  any signal: Text {
    reaches(map, table, pin, signal)
      and not is_own(map, pin, signal)
      and not (reaches_own(map, table, pin) and reaches_outsider(map, table, pin, signal))
  }
}

// Says that the miswire has its pin's net or path, and each signal that the pin reaches, in order.
spec fn is_accurate(map: PinMap, table: [Reading], miswire: Miswire) -> Bool {
  (map.net(miswire.pin) else map.signal(miswire.pin)) == miswire.expected
    and miswire.is_spare == map.is_spare(miswire.pin)
    and rises(miswire.found)
    and every signal: Text {
      miswire.found.has(signal) == reaches(map, table, miswire.pin, signal)
    }
}

// Says that every miswired pin is listed, and no other is.
spec fn lists_miswires(map: PinMap, table: [Reading], miswired: [Miswire]) -> Bool {
  opaque
  rises(miswired.map(each => each.pin))
    and (every each in miswired { is_accurate(map, table, each) })
    and every pin: Int {
      miswired.any(each => each.pin == pin) == shows_miswire(map, table, pin)
    }
}

// The signals of the net that the pin doesn't reach, in pin order.
spec fn lacked_by(map: PinMap, table: [Reading], pin: Int, net: Str) -> [Text] {
  map.signals.filter(signal => map.net_of(signal) == net and not reaches(map, table, pin, signal))
}

// The pin reaches some of its net's signals, but not all.
spec fn shows_break(map: PinMap, table: [Reading], pin: Int) -> Bool {
  map.net(pin) is some(net)
    and reaches_own(map, table, pin)
    and not lacked_by(map, table, pin, net).is_empty()
}

// Says that the pin belongs in an entry for this net and these missing signals.
spec fn is_broken_at(map: PinMap, table: [Reading], pin: Int, net: Str, missing: [Text]) -> Bool {
  shows_break(map, table, pin)
    and map.net(pin) == net
    and lacked_by(map, table, pin, net) == missing
}

// Says that there are pins, which are in order, and are just those that lack these signals.
spec fn lists_pins_lacking(
  map: PinMap,
  table: [Reading],
  net: Str,
  missing: [Text],
  pins: [Int],
) -> Bool {
  not pins.is_empty()
    and rises(pins)
    and every pin: Int { pins.has(pin) == is_broken_at(map, table, pin, net, missing) }
}

spec fn first_pins_rise(groups: [List<Int>]) -> Bool {
  every at in 1..groups.size {
    groups[at - 1].first() is some(earlier)
      and groups[at].first() is some(later)
      and earlier < later
  }
}

// Says that every pin where a net is broken is listed, along with those that lack the same signals.
spec fn lists_broken_nets(map: PinMap, table: [Reading], broken_nets: [BrokenNet]) -> Bool {
  opaque
  first_pins_rise(broken_nets.map(each => each.pins))
    and (every each in broken_nets {
      lists_pins_lacking(map, table, each.net, each.missing, each.pins)
    })
    and every pin: Int {
      if shows_break(map, table, pin) { broken_nets.any(each => each.pins.has(pin)) }
    }
}

spec fn has_shared_label(map: PinMap, table: [Reading], name: Str) -> Bool {
  is_shared_label(map, name) and any row in table { name_of_spec(row) == name }
}

// Says that the list has just the table's shared labels, sorted, each with all its signals.
spec fn lists_shared_labels(map: PinMap, table: [Reading], shared: [SharedLabel]) -> Bool {
  opaque
  (every name: Text {
    shared.any(each => each.label == name) == has_shared_label(map, table, name)
  })
    and (every each in shared { each.signals == owners_of(map, each.label) })
    and rises(shared.map(each => each.label))
}

// Says that the pin has a fault of some kind. A report blames just these pins, and a table matches
// the map just if there are none, which is how its rules follow from its definition.
spec fn is_at_fault(map: PinMap, table: [Reading], pin: Int) -> Bool {
  opaque
  shows_open(map, table, pin)
    or (any signal: Text {
      shows_short(map, table, signal) and reaches(map, table, pin, signal)
    })
    or shows_miswire(map, table, pin)
    or shows_break(map, table, pin)
}
