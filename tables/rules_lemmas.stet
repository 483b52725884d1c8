// These lemmas show that the rules of NOTES.md follow from the definition of a report. The main
// step is that a pin has a fault of some kind whenever it doesn't match the map.

part of pinouts

proof fn rules_follow(map: PinMap, table: [Reading], report: Report) {
  spec rows = rows_by_path_spec(map, table)

  require has_known_pins(map, table)
  require lists_opens(map, rows, report.open), lists_shorts(map, rows, report.shorts)
  require lists_miswires(map, rows, report.miswired)
  require lists_broken_nets(map, rows, report.broken_nets)
  require lists_shared_labels(map, table, report.shared_labels)

  claim report.is_empty() == matches(map, rows)
  claim blames_wrong_signals(map, rows, report)
  claim blames_missing_joins(map, rows, report)
  claim blames_shared_labels(map, table, report)
  claim blames_no_sound_pin(map, rows, report)
  claim hides_no_open_pin(map, table, report)
  claim takes_no_blank_for_a_wire(table, report)
  claim takes_no_net_for_a_short(map, report)
  claim takes_no_shared_label_for_a_short(map, rows, report)
  claim names_signals_by_path(map, table, report)

  replacing_labels_keeps(map, table)
  prove every row in table {
    if name_of_spec(row) is some(name) and is_shared_label(map, name) {
      shows_miswire(map, rows, row.pin)
    }
  } by {
    if name_of_spec(row) is some(name) { shared_label_is_miswire(map, table, row, name) }
  }

  if report.shared_labels.first() is some(each) { prove has_shared_label(map, table, each.label) }
  blames_faults(map, rows, report)
  matches_if_faultless(map, rows)
  prove every pin: Int {
    if is_sound(map, rows, pin) { not is_at_fault(map, rows, pin) }
  } by {
    sound_pin_has_no_fault(map, rows, pin)
  }

  prove every pin: Int {
    every signal: Text {
      if reaches(map, rows, pin, signal) != is_own(map, pin, signal) { is_at_fault(map, rows, pin) }
    }
  } by {
    mismatches_are_faults(map, rows, pin)
  }

  prove every miswire in report.miswired {
    every name in miswire.found {
      map.signals.has(name) or is_unknown_on(map, table, miswire.pin, name)
    }
  } by {
    if not map.signals.has(name) { other_name_is_as_recorded(map, table, miswire.pin, name) }
  }
}

proof fn wrong_signal_is_fault(map: PinMap, table: [Reading], pin: Int, signal: Str) {
  require reaches(map, table, pin, signal), not is_own(map, pin, signal)

  claim is_at_fault(map, table, pin)

  // It's a short if a pin off this one's net has the signal too, and otherwise a miswire.
  prove shows_short(map, table, signal) or shows_miswire(map, table, pin)
}

proof fn lacked_signal_is_fault(map: PinMap, table: [Reading], pin: Int, signal: Str) {
  require is_own(map, pin, signal), not reaches(map, table, pin, signal)

  claim is_at_fault(map, table, pin)

  net_of_signal(map, signal)
  if table.first_where(row => row.pin == pin and name_of_spec(row) is not none) is some(row)
      and name_of_spec(row) is some(name) {
    other = example_of(map, name)
    prove reaches(map, table, pin, other)
    if not is_own(map, pin, other) {
      wrong_signal_is_fault(map, table, pin, other)
    } else if map.net(pin) is some(net) {
      prove lacked_by(map, table, pin, net).has(signal)
      prove shows_break(map, table, pin)
    }
  } else {
    prove shows_open(map, table, pin)
  }
}

proof fn sound_pin_has_no_fault(map: PinMap, table: [Reading], pin: Int) {
  require is_sound(map, table, pin)

  claim not is_at_fault(map, table, pin)
}

proof fn mismatches_are_faults(map: PinMap, table: [Reading], pin: Int) {
  claim every signal: Text {
    if reaches(map, table, pin, signal) != is_own(map, pin, signal) { is_at_fault(map, table, pin) }
  } by {
    if is_own(map, pin, signal) { lacked_signal_is_fault(map, table, pin, signal) }
  }
}

proof fn matches_if_faultless(map: PinMap, table: [Reading]) {
  require has_known_pins(map, table)

  claim matches(map, table) == every pin: Int { not is_at_fault(map, table, pin) }

  if every pin: Int { not is_at_fault(map, table, pin) } {
    prove every pin: Int {
      every signal: Text { reaches(map, table, pin, signal) == is_own(map, pin, signal) }
    } by {
      mismatches_are_faults(map, table, pin)
    }
  }
}

proof fn blames_faults(map: PinMap, table: [Reading], report: Report) {
  require lists_opens(map, table, report.open), lists_shorts(map, table, report.shorts)
  require lists_miswires(map, table, report.miswired)
  require lists_broken_nets(map, table, report.broken_nets)
  require report.shared_labels.is_empty() or not report.miswired.is_empty()

  claim every pin: Int { report.blames(pin) == is_at_fault(map, table, pin) }
  claim report.is_empty() == every pin: Int { not is_at_fault(map, table, pin) }
}
