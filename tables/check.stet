// Compares the table that a continuity tester recorded with a pin map.

part of pinouts

fn Reading.reached(self) -> Str? {
  claim result == signal_of(self)

  if @signal is some(signal) and not names_nothing(signal) { signal } else { none }
}

// The rows may come in any order, and may repeat.
pub fn PinMap.check(self, table: [Reading]) -> Report fails UnknownPin {
  spec rows = rows_by_path(self, table)

  claim fails == any row in table { row.pin < 1 or row.pin > @pin_count() }
  claim if fails UnknownPin(unknown) {
    table.first_where(row => row.pin < 1 or row.pin > @pin_count()) is some(stray)
      and unknown.pin == stray.pin
  }

  claim if succeeds { result.is_empty() == matches(self, rows) }
  claim if succeeds {
    every pin: Int {
      result.open.has(pin)
        == (1 <= pin <= @pin_count()
          and not @is_spare(pin)
          and (was_found_open(table, pin) or not table.any(row => row.pin == pin)))
    }
  }

  // Every short is listed with all its pins, and nothing else is.
  claim if succeeds {
    every signal: Text {
      if shows_short(self, rows, signal) {
        any pins in result.shorts { are_pins_on(self, rows, signal, pins) }
      }
    }
  }

  claim if succeeds {
    every pins in result.shorts {
      any signal: Text {
        shows_short(self, rows, signal) and are_pins_on(self, rows, signal, pins)
      }
    }
  }

  // Every miswired pin is listed, and no other is.
  claim if succeeds {
    every pin: Int {
      result.miswired.any(each => each.pin == pin) == shows_miswire(self, rows, pin)
    }
  }

  claim if succeeds {
    every miswire in result.miswired { is_accurate(self, rows, miswire) }
  }

  // Every pin where a net is broken is listed, along with those that lack the same signals.
  claim if succeeds {
    every pin: Int {
      if shows_break(self, rows, pin) { result.broken_nets.any(each => each.pins.has(pin)) }
    }
  }

  claim if succeeds {
    every each in result.broken_nets {
      are_broken_pins(self, rows, each.net, each.missing, each.pins)
    }
  }

  claim if succeeds { first_pins_rise(result.broken_nets.map(each => each.pins)) }
  claim if succeeds {
    rises(result.open) and rises(result.shorts) and rises(result.miswired.map(each => each.pin))
  }

  claim if succeeds {
    every pins in result.shorts { rises(pins) }
  }

  // However faults are sorted into kinds, nobody is sent to rework a sound pin, and no pin with a
  // wrong signal is passed over.
  claim if succeeds {
    every pin: Int {
      if is_sound(self, rows, pin) { not result.blames(pin) }
    }
  }

  claim if succeeds {
    every pin: Int {
      every signal: Text {
        if reaches(self, rows, pin, signal) and not is_own(self, pin, signal) { result.blames(pin) }
      }
    }
  }

  // A missing join never passes.
  claim if succeeds {
    every pin: Int {
      every at, signal in @signals {
        if @net(pin) is some(net) and @net(at + 1) == net and not reaches(self, rows, pin, signal) {
          result.blames(pin)
        }
      }
    }
  }

  // Nobody is sent to cut a join that was made on purpose.
  claim if succeeds {
    every pins in result.shorts {
      every net: Text { not pins.all(pin => @net(pin) == net) }
    }
  }

  // Nor to hunt for a bridge, unless its pins all reach something that isn't a shared label.
  claim if succeeds {
    every pins in result.shorts {
      any signal: Text {
        not is_shared_label(self, signal) and are_pins_on(self, rows, signal, pins)
      }
    }
  }

  // No other row can hide that the tester once found a pin open.
  claim if succeeds {
    every row in table {
      if signal_of(row) is none and not @is_spare(row.pin) { result.open.has(row.pin) }
    }
  }

  // Nobody is sent looking for a bridge or a wire at a pin that only had empty cells.
  claim if succeeds {
    every pin: Int {
      if table.all(row => row.pin != pin or is_blank(row.signal else "")) {
        not result.shorts.any(pins => pins.has(pin))
          and not result.miswired.any(each => each.pin == pin)
      }
    }
  }

  // A label that could be either of two wires never passes, whatever else its pin reaches.
  claim if succeeds {
    every row in table {
      if signal_of(row) is some(name) and is_shared_label(self, name) {
        result.miswired.any(each => each.pin == row.pin)
      }
    }
  }

  claim if succeeds { lists_shared(self, table, result.shared_labels) }

  // A report has no label that stands for a path, and quotes any other name as it was recorded.
  claim if succeeds {
    every miswire in result.miswired {
      every name in miswire.found {
        @signals.has(name) or is_unknown_on(self, table, miswire.pin, name)
      }
    }
  }

  if table.first_where(row => @signal(row.pin) is none) is some(row) {
    fail UnknownPin { pin: row.pin }
  }

  // A table with no labels is neither copied nor slowed down by working out the map's.
  has_labels = table.any(row => @may_have_label(row))
  owners = if has_labels { @owners_by_label() } else { OwnersByLabel() }
  by_path = if has_labels { replace_labels(self, table, owners)[..] } else { table }
  shared = shared_labels_in(self, table, owners)
  prove by_path == rows
  index = Index {
    table: by_path,
    names_on: names_on_pins(by_path),
    pins_on: pins_on_names(by_path),
  }

  proof shared_labels_in_index(self, table, index, shared)
  shorts = find_shorts(self, index, shared)
  report = Report {
    open: find_opens(self, index),
    shorts: shorts.groups,
    miswired: find_miswires(self, index, shorts.names),
    broken_nets: find_broken_nets(self, index),
    shared_labels: list_shared(self, table, owners, shared),
  }

  proof same_pins(self, table)
  prove every row in rows { 1 <= row.pin <= @pin_count() }
  prove every row in table {
    if signal_of(row) is some(name) and is_shared_label(self, name) {
      shows_miswire(self, rows, row.pin)
    }
  } by {
    if signal_of(row) is some(name) { shared_label_is_miswire(self, table, row, name) }
  }

  proof miswired_if_shared(self, table, shared, report.miswired)
  proof blames_faults(self, rows, report)
  proof matches_if_faultless(self, rows)
  prove every pin: Int {
    if is_sound(self, rows, pin) { not is_at_fault(self, rows, pin) }
  } by {
    sound_pin_has_no_fault(self, rows, pin)
  }

  prove every pin: Int {
    every signal: Text {
      if reaches(self, rows, pin, signal) != is_own(self, pin, signal) {
        is_at_fault(self, rows, pin)
      }
    }
  } by {
    mismatches_are_faults(self, rows, pin)
  }

  prove every miswire in report.miswired {
    every name in miswire.found {
      @signals.has(name) or is_unknown_on(self, table, miswire.pin, name)
    }
  } by {
    if not @signals.has(name) { other_name_is_as_recorded(self, table, miswire.pin, name) }
  }

  report
}
