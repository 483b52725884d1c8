// States the rules that NOTES.md gives for tables, for the claims on `PinMap.check`.

part of pinouts

// Every pin reaches its own signals and no others, and only a spare one was ever found open.
spec fn matches(map: PinMap, table: [Reading]) -> Bool {
  (every pin: Int {
    every signal: Text { reaches(map, table, pin, signal) == is_own(map, pin, signal) }
  }) and every row in table { name_of_spec(row) is not none or map.is_spare(row.pin) }
}

spec fn Report.blames(self, pin: Int) -> Bool {
  @open.has(pin)
    or @shorts.any(pins => pins.has(pin))
    or @miswired.any(each => each.pin == pin)
    or @broken_nets.any(each => each.pins.has(pin))
}

// No pin with a wrong signal is passed over.
spec fn blames_wrong_signals(map: PinMap, table: [Reading], report: Report) -> Bool {
  every pin: Int {
    every signal: Text {
      if reaches(map, table, pin, signal) and not is_own(map, pin, signal) { report.blames(pin) }
    }
  }
}

// A missing join never passes.
spec fn blames_missing_joins(map: PinMap, table: [Reading], report: Report) -> Bool {
  every pin: Int {
    every at, signal in map.signals {
      if map.net(pin) is some(net)
          and map.net(at + 1) == net
          and not reaches(map, table, pin, signal) {
        report.blames(pin)
      }
    }
  }
}

// A label that could be either of two wires never passes, whatever else its pin reaches.
spec fn blames_shared_labels(map: PinMap, table: [Reading], report: Report) -> Bool {
  every row in table {
    if name_of_spec(row) is some(name) and is_shared_label(map, name) {
      report.miswired.any(each => each.pin == row.pin)
    }
  }
}

// The pin reaches just its own signals, and no other pin off its net reaches those. It was never
// found open, unless it's spare.
spec fn is_sound(map: PinMap, table: [Reading], pin: Int) -> Bool {
  (map.is_spare(pin) or not was_found_open(table, pin)) and every signal: Text {
    reaches(map, table, pin, signal) == is_own(map, pin, signal)
      and not (is_own(map, pin, signal) and reaches_outsider(map, table, pin, signal))
  }
}

// Nobody is sent to rework a sound pin.
spec fn blames_no_sound_pin(map: PinMap, table: [Reading], report: Report) -> Bool {
  every pin: Int {
    if is_sound(map, table, pin) { not report.blames(pin) }
  }
}

// No other row can hide that the tester once found a pin open.
spec fn hides_no_open_pin(map: PinMap, table: [Reading], report: Report) -> Bool {
  every row in table {
    if name_of_spec(row) is none and not map.is_spare(row.pin) { report.open.has(row.pin) }
  }
}

// Nobody is sent looking for a bridge or a wire at a pin that only had empty cells.
spec fn takes_no_blank_for_a_wire(table: [Reading], report: Report) -> Bool {
  every pin: Int {
    if table.all(row => row.pin != pin or is_blank_spec(row.signal else "")) {
      not report.shorts.any(pins => pins.has(pin))
        and not report.miswired.any(each => each.pin == pin)
    }
  }
}

// Nobody is sent to cut a join that was made on purpose.
spec fn takes_no_net_for_a_short(map: PinMap, report: Report) -> Bool {
  every pins in report.shorts {
    every net: Text { not pins.all(pin => map.net(pin) == net) }
  }
}

// Nor to hunt for a bridge, unless its pins all reach something that isn't a shared label.
spec fn takes_no_shared_label_for_a_short(map: PinMap, table: [Reading], report: Report) -> Bool {
  every pins in report.shorts {
    any signal: Text {
      not is_shared_label(map, signal) and lists_pins_reaching(map, table, signal, pins)
    }
  }
}

// The pin has a row with just this name, which stands for no path.
spec fn is_unknown_on(map: PinMap, table: [Reading], pin: Int, name: Str) -> Bool {
  has_row(table, pin, name) and owners_of(map, name).size != 1
}

// A report has no label that stands for a path, and quotes any other name as it was recorded.
spec fn names_signals_by_path(map: PinMap, table: [Reading], report: Report) -> Bool {
  every miswire in report.miswired {
    every name in miswire.found {
      map.signals.has(name) or is_unknown_on(map, table, miswire.pin, name)
    }
  }
}
